// Searches for the pivot with the lowest Markowitz cost, which is the number of other entries in
// its row times the number of other entries in its column.

part terms/search

import ./arithmetic { Arithmetic }
import ./gauges { Gauge }
import ./grid { Grid }
import ./terms/visits { is_among, none_visited }

pub data Pivot { row: Size, column: Size, cost: Int }

// Up to this size, reading a row again is about as quick as remembering its largest entry.
const longest_to_reread = 32

// Tells which entries are large enough. A long row is only measured once, however many of its
// entries are refused. Most searches only measure one, so the first is kept apart.
type Sieve { first: (Size, F64)? = none, others: Map<Size, F64> = Map(), work: Int = 0 }

// The cheapest entry that's accepted, and isn't tiny beside the rest of its row. At a threshold of
// 0, none is tiny.
//
// A tie goes to the favorite row's entry in its `favorite_column`. It adds the number of entries
// that it reads to `work`.
pub fn cheapest<A: Arithmetic>(
  grid: Grid<A.Value>,
  favorite: Size?,
  edit work: Int,
  gauge: Gauge<A>,
  accepts: fn(Size, Size, A.Value) -> Bool,
) -> Pivot? {
  spec is_ready = grid.is_sound()

  claim if is_ready { is_candidate(grid, result, gauge, accepts) }
  claim if is_ready {
    every row: Int {
      every column: Int { is_no_worse(grid, result, row, column, gauge, accepts) }
    }
  }

  // These go from the emptiest to the fullest.
  (rows, columns) = (grid.row_groups.nonempty(), grid.column_groups.nonempty())
  var best: Pivot? = none, rows_done: Size = 0, columns_done: Size = 0
  var read_by_row = 0, read_by_column = 0, sieve = Sieve {}
  proof if is_ready { grid.entries_are_counted() }

  if (favorite else rows.first()) is some(row) {
    large_column = if gauge.threshold == 0.0 { row } else { sieve.start_with(grid, row, gauge) }
    column = favorite_column(grid, row, large_column)
    if column < grid.column_count() {
      best = better(grid, best, row, column, edit sieve, gauge, accepts)
    }
  }

  is_all_dense = grid.is_all_dense()
  while rows_done < rows.size and columns_done < columns.size {
    // The best so far is a candidate, and nothing in the lines that were searched is cheaper.
    invariant rows_done <= rows.size and columns_done <= columns.size
    invariant if is_ready {
      sieve.is_sound(grid, gauge) and is_candidate(grid, best, gauge, accepts)
    }

    invariant if is_ready {
      every at in 0..rows_done {
        every c: Int { is_no_worse(grid, best, rows[at], c, gauge, accepts) }
      }
    }

    invariant if is_ready {
      every at in 0..columns_done {
        every r: Int { is_no_worse(grid, best, r, columns[at], gauge, accepts) }
      }
    }

    (row, column) = (rows[rows_done], columns[columns_done])

    // An entry that hasn't been seen has a row and a column that are at least as full as these.
    if not beats(cost_at(grid, row, column), best) {
      prove every i in rows_done..rows.size {
        every j in columns_done..columns.size {
          cost_of(grid, row, column) <= cost_of(grid, rows[i], columns[j])
        }
      } by {
        cost_grows(grid, row, column, rows[i], columns[j])
      }

      break
    }

    if is_all_dense {
      best = probe_row(grid, best, row, edit read_by_row, edit sieve, gauge, accepts)
      rows_done += 1
      continue
    }

    // Either side may be the one that ends the search soon, so they get equal shares of the work.
    if read_by_row + grid.row_size(row) <= read_by_column + grid.column_size(column) {
      grid.prefetch_rows(rows[rows_done..])
      best = search_row(grid, best, row, edit sieve, gauge, accepts)
      read_by_row += grid.row_size(row)
      rows_done += 1
    } else {
      grid.prefetch_columns(columns[columns_done..])
      best = search_column(grid, best, column, edit sieve, gauge, accepts)
      read_by_column += grid.column_size(column)
      columns_done += 1
    }
  }

  work += read_by_row + read_by_column + sieve.work
  best
}

// The column that wins a tie within a row, given the column of the row's largest entry.
//
// A pivot on the diagonal keeps a symmetric pattern symmetric. That creates far fewer entries
// later, and lets the next search end at once too. With no symmetry to keep, the largest entry is
// better. It rounds least, and if the equations were only put in another order, it's usually the
// one that was on the diagonal.
pub inline fn favorite_column<T: Owned + Copy>(
  grid: Grid<T>,
  row: Size,
  large_column: Size,
) -> Size {
  is_symmetric = large_column != row
    and max(row, large_column) < min(grid.row_count(), grid.column_count())
    and grid.get(row, row) is not none
    and grid.get(large_column, row) is not none
  if is_symmetric { row } else { large_column }
}

// Measures the search's first row, and returns the column of its largest entry.
inline fn Sieve.start_with<A: Arithmetic>(
  edit self,
  grid: Grid<A.Value>,
  row: Size,
  gauge: Gauge<A>,
) -> Size {
  claim if (old self).is_sound(grid, gauge) { @is_sound(grid, gauge) }

  (largest, column) = largest_in_row(grid, row, gauge)
  @first = (row, largest)
  @work += grid.row_size(row)
  column
}

inline fn Sieve.passes<A: Arithmetic>(
  edit self,
  grid: Grid<A.Value>,
  row: Size,
  value: A.Value,
  gauge: Gauge<A>,
) -> Bool {
  claim if (old self).is_sound(grid, gauge) {
    @is_sound(grid, gauge) and result == is_large_enough(grid, row, gauge.size_of(value), gauge)
  }

  if gauge.threshold == 0.0 { return true }
  largest = if @first is some((known, found)) and known == row {
    found
  } else {
    @measure(grid, row, gauge)
  }

  size = gauge.magnitude(value)
  proof if (old self).is_sound(grid, gauge) { largest_decides(grid, row, largest, size, gauge) }

  not is_tiny(size, gauge.threshold, largest)
}

fn Sieve.measure<A: Arithmetic>(edit self, grid: Grid<A.Value>, row: Size, gauge: Gauge<A>) -> F64 {
  claim if (old self).is_sound(grid, gauge) {
    @is_sound(grid, gauge) and is_largest(grid, row, result, gauge)
  }

  if @others.get(row) is some(known) { return known }
  @work += grid.row_size(row)
  (largest, _) = largest_in_row(grid, row, gauge)
  if grid.row_size(row) > longest_to_reread { @others[row] = largest }
  largest
}

// A NaN isn't tiny, so it shows in the answer, and the matrix doesn't just look singular.
pub inline fn is_tiny(magnitude: F64, threshold: F64, largest: F64) -> Bool {
  magnitude < threshold * largest
}

// The largest magnitude in a row, leaving out any NaN, and its column. If that's 0, the column is
// the diagonal's, which may be outside the matrix.
pub inline fn largest_in_row<A: Arithmetic>(
  grid: Grid<A.Value>,
  row: Size,
  gauge: Gauge<A>,
) -> (F64, Size) {
  claim if grid.is_sound() { is_largest(grid, row, result.0, gauge) }

  var largest = 0.0, found = row, visited = none_visited()
  grid.each_in_row(row, edit visited, (number, value) => {
    invariant largest >= 0.0
    invariant if grid.is_sound() {
      (every column in visited { not (magnitude_at(grid, row, column, gauge) > largest) })
        and (largest == 0.0
          or any column in visited { identical(magnitude_at(grid, row, column, gauge), largest) })
    }

    size = gauge.magnitude(value)
    found = if size > largest { number } else { found }
    largest = if size > largest { size } else { largest }
  })

  (largest, found)
}

fn search_row<A: Arithmetic>(
  grid: Grid<A.Value>,
  earlier: Pivot?,
  row: Size,
  edit sieve: Sieve,
  gauge: Gauge<A>,
  accepts: fn(Size, Size, A.Value) -> Bool,
) -> Pivot? {
  spec is_ready = (old sieve).is_sound(grid, gauge)

  claim if is_ready {
    sieve.is_sound(grid, gauge) and can_replace(grid, result, earlier, gauge, accepts)
  }

  claim if is_ready {
    every column: Int { is_no_worse(grid, result, row, column, gauge, accepts) }
  }

  var best = earlier, visited = none_visited()
  grid.each_in_row(row, edit visited, (column, value) => {
    invariant if is_ready {
      sieve.is_sound(grid, gauge) and can_replace(grid, best, earlier, gauge, accepts)
    }

    invariant if is_ready {
      every seen in visited { is_no_worse(grid, best, row, seen, gauge, accepts) }
    }

    cost = cost_at(grid, row, column)
    if beats(cost, best) and sieve.passes(grid, row, value, gauge) and accepts(row, column, value) {
      best = Pivot { row, column, cost }
    }
  })

  best
}

// Where most places have an entry, it's quicker to try the emptiest columns than to read the row.
fn probe_row<A: Arithmetic>(
  grid: Grid<A.Value>,
  earlier: Pivot?,
  row: Size,
  edit work: Int,
  edit sieve: Sieve,
  gauge: Gauge<A>,
  accepts: fn(Size, Size, A.Value) -> Bool,
) -> Pivot? {
  spec is_ready = (old sieve).is_sound(grid, gauge) and grid.row_groups.count_of(row) > 0

  claim if is_ready {
    sieve.is_sound(grid, gauge) and can_replace(grid, result, earlier, gauge, accepts)
  }

  claim if is_ready {
    every column: Int { is_no_worse(grid, result, row, column, gauge, accepts) }
  }

  proof if is_ready { grid.entries_are_counted() }
  var best = earlier
  columns = grid.column_groups.nonempty()
  for done, column in columns {
    invariant if is_ready {
      sieve.is_sound(grid, gauge) and can_replace(grid, best, earlier, gauge, accepts)
    }

    invariant if is_ready {
      every at in 0..done { is_no_worse(grid, best, row, columns[at], gauge, accepts) }
    }

    if not beats(cost_at(grid, row, column), best) {
      prove every at in done..columns.size {
        if is_ready {
          cost_of(grid, row, column) <= cost_of(grid, row, columns[at])
        }
      } by {
        if is_ready { cost_grows(grid, row, column, row, columns[at]) }
      }

      break
    }

    best = better(grid, best, row, column, edit sieve, gauge, accepts)
    work += 1
  }

  best
}

fn search_column<A: Arithmetic>(
  grid: Grid<A.Value>,
  earlier: Pivot?,
  column: Size,
  edit sieve: Sieve,
  gauge: Gauge<A>,
  accepts: fn(Size, Size, A.Value) -> Bool,
) -> Pivot? {
  spec is_ready = (old sieve).is_sound(grid, gauge)

  claim if is_ready {
    sieve.is_sound(grid, gauge) and can_replace(grid, result, earlier, gauge, accepts)
  }

  claim if is_ready {
    every row: Int { is_no_worse(grid, result, row, column, gauge, accepts) }
  }

  // The emptiest row goes first, so that the user's test is seldom asked about a very long one.
  emptiest = emptiest_row_in(grid, column) else return earlier
  var best = better(grid, earlier, emptiest, column, edit sieve, gauge, accepts)
  if not beats(cost_at(grid, emptiest, column), best) { return best }
  var visited = none_visited()
  grid.each_in_column(column, edit visited, row => {
    invariant if is_ready {
      sieve.is_sound(grid, gauge) and can_replace(grid, best, earlier, gauge, accepts)
    }

    invariant if is_ready {
      is_no_worse(grid, best, emptiest, column, gauge, accepts)
        and every seen in visited { is_no_worse(grid, best, seen, column, gauge, accepts) }
    }

    if row != emptiest {
      best = better(grid, best, row, column, edit sieve, gauge, accepts)
    }
  })

  best
}

inline fn emptiest_row_in<T: Owned + Copy>(grid: Grid<T>, column: Size) -> Size? {
  claim if grid.is_sound() {
    every row: Int {
      if grid.has(row, column) {
        result is some(emptiest) and cost_of(grid, emptiest, column) <= cost_of(grid, row, column)
      }
    }
  }

  var emptiest: Size = 0, fewest = Int.max_value(), visited = none_visited()
  grid.each_in_column(column, edit visited, row => {
    invariant visited.is_empty() == (fewest == Int.max_value())
    invariant visited.is_empty()
      or (is_among(visited, emptiest) and fewest == max(grid.row_groups.count_of(emptiest), 0))
    invariant every seen in visited { fewest <= max(grid.row_groups.count_of(seen), 0) }

    emptiest = if grid.row_size(row) < fewest { row } else { emptiest }
    fewest = min(fewest, grid.row_size(row))
  })

  prove every row in visited {
    if grid.is_sound() {
      cost_of(grid, emptiest, column) <= cost_of(grid, row, column)
    }
  } by {
    if grid.is_sound() {
      grid.entries_are_counted()
      cost_grows(grid, emptiest, column, row, column)
    }
  }

  if fewest == Int.max_value() { none } else { emptiest }
}

// The user's test may be slow, so it's only asked about an entry that would be an improvement.
inline fn better<A: Arithmetic>(
  grid: Grid<A.Value>,
  best: Pivot?,
  row: Size,
  column: Size,
  edit sieve: Sieve,
  gauge: Gauge<A>,
  accepts: fn(Size, Size, A.Value) -> Bool,
) -> Pivot? {
  claim if (old sieve).is_sound(grid, gauge) {
    sieve.is_sound(grid, gauge)
      and can_replace(grid, result, best, gauge, accepts)
      and is_no_worse(grid, result, row, column, gauge, accepts)
  }

  cost = cost_at(grid, row, column)
  if beats(cost, best)
      and grid.get(row, column) is some(value)
      and sieve.passes(grid, row, value, gauge)
      and accepts(row, column, value) {
    return Pivot { row, column, cost }
  }

  best
}

fn beats(cost: Int, best: Pivot?) -> Bool {
  if best is some(pivot) { cost < pivot.cost } else { true }
}

fn cost_at<T: Owned + Copy>(grid: Grid<T>, row: Size, column: Size) -> Int {
  claim result == cost_of(grid, row, column)

  cost_by_sizes(grid.row_size(row), grid.column_size(column))
}

pub inline fn cost_by_sizes(row_size: Int, column_size: Int) -> Int {
  claim result == cost_for(row_size, column_size)

  (row_size - 1) * (column_size - 1)
}

// Searches for the pivot with the lowest Markowitz cost, which is the number of other entries in
// its row times the number of other entries in its column.

part terms/search

import ./grid { Grid }
import ./terms/visits { none_visited }

pub data Pivot { row: Size, column: Size, cost: Int }

// The share of its row's largest entry that a stable pivot has, unless the caller names another.
pub const usual_threshold = 0.1

// Up to this size, reading a row again is about as quick as remembering its largest entry.
const longest_to_reread = 32

// A tie goes to the favorite row's entry on the diagonal. It adds the number of entries that it
// reads to `work`.
pub fn cheapest<T: Owned + Copy>(
  grid: Grid<T>,
  favorite: Size?,
  edit work: Int,
  accepts: fn(Size, Size, T) -> Bool,
) -> Pivot? {
  tested claim is_accepted(grid, result, accepts)
  tested claim if grid.is_sound() {
    every row in 0..grid.row_count() {
      every column in 0..grid.column_count() { is_no_worse(grid, result, row, column, accepts) }
    }
  }

  // These go from the emptiest to the fullest.
  (rows, columns) = (grid.row_groups.nonempty(), grid.column_groups.nonempty())
  var best: Pivot? = none, rows_done: Size = 0, columns_done: Size = 0
  var read_by_row = 0, read_by_column = 0

  // Of equally cheap pivots, one on the diagonal keeps a symmetric pattern symmetric. That creates
  // far fewer entries later, and lets the next search end at once too.
  if (favorite else rows.first()) is some(row) and row < grid.column_count() {
    best = better(grid, best, row, row, accepts)
  }

  is_all_dense = grid.is_all_dense()
  while rows_done < rows.size and columns_done < columns.size {
    (row, column) = (rows[rows_done], columns[columns_done])

    // An entry that hasn't been seen has a row and a column that are at least as full as these.
    if not beats(cost_at(grid, row, column), best) { break }

    if is_all_dense {
      best = probe_row(grid, best, row, columns, edit read_by_row, accepts)
      rows_done += 1
      continue
    }

    // Either side may be the one that ends the search soon, so they get equal shares of the work.
    if read_by_row + grid.row_size(row) <= read_by_column + grid.column_size(column) {
      grid.prefetch_rows(rows[rows_done..])
      best = search_row(grid, best, row, accepts)
      read_by_row += grid.row_size(row)
      rows_done += 1
    } else {
      grid.prefetch_columns(columns[columns_done..])
      best = search_column(grid, best, column, accepts)
      read_by_column += grid.column_size(column)
      columns_done += 1
    }
  }

  work += read_by_row + read_by_column
  best
}

// The cheapest entry that isn't tiny beside the rest of its row.
pub fn cheapest_stable<T: Owned + Copy>(
  grid: Grid<T>,
  favorite: Size?,
  threshold: F64,
  edit work: Int,
  magnitude: fn(T) -> F64,
) -> Pivot? {
  // A long row is only measured once, however many of its entries are refused. Most searches only
  // measure one, so the first is kept apart.
  var first: (Size, F64)? = none, others = Map<Size, F64>(), measured = 0
  best = cheapest(grid, favorite, edit work, (row, _, value) => {
    if first is some((known, largest)) and known == row {
      return not is_tiny(magnitude(value), threshold, largest)
    }

    largest = others.get(row) else {
      measured += grid.row_size(row)
      found = largest_in_row(grid, row, magnitude)
      if first is none {
        first = (row, found)
      } else if grid.row_size(row) > longest_to_reread {
        others[row] = found
      }

      found
    }

    not is_tiny(magnitude(value), threshold, largest)
  })

  work += measured
  best
}

// A NaN isn't tiny, so it shows in the answer, and the matrix doesn't just look singular.
pub inline fn is_tiny(magnitude: F64, threshold: F64, largest: F64) -> Bool {
  magnitude < threshold * largest
}

// The largest magnitude in a row, leaving out any NaN.
pub fn largest_in_row<T: Owned + Copy>(grid: Grid<T>, row: Size, magnitude: fn(T) -> F64) -> F64 {
  var largest = 0.0
  var visited = none_visited()
  grid.each_in_row(row, edit visited, (_, value) => {
    largest = if magnitude(value) > largest { magnitude(value) } else { largest }
  })

  largest
}

fn search_row<T: Owned + Copy>(
  grid: Grid<T>,
  earlier: Pivot?,
  row: Size,
  accepts: fn(Size, Size, T) -> Bool,
) -> Pivot? {
  tested claim can_replace(grid, result, earlier, accepts)
  tested claim every column in 0..grid.column_count() {
    is_no_worse(grid, result, row, column, accepts)
  }

  var best = earlier
  var visited = none_visited()
  grid.each_in_row(row, edit visited, (column, value) => {
    cost = cost_at(grid, row, column)
    if beats(cost, best) and accepts(row, column, value) { best = Pivot { row, column, cost } }
  })

  best
}

// Where most places have an entry, it's quicker to try the emptiest columns than to read the row.
fn probe_row<T: Owned + Copy>(
  grid: Grid<T>,
  earlier: Pivot?,
  row: Size,
  columns: [Size],
  edit work: Int,
  accepts: fn(Size, Size, T) -> Bool,
) -> Pivot? {
  var best = earlier
  for column in columns {
    if not beats(cost_at(grid, row, column), best) { break }
    best = better(grid, best, row, column, accepts)
    work += 1
  }

  best
}

fn search_column<T: Owned + Copy>(
  grid: Grid<T>,
  earlier: Pivot?,
  column: Size,
  accepts: fn(Size, Size, T) -> Bool,
) -> Pivot? {
  tested claim can_replace(grid, result, earlier, accepts)
  tested claim every row in 0..grid.row_count() { is_no_worse(grid, result, row, column, accepts) }

  // The emptiest row goes first, so that the user's test is seldom asked about a very long one.
  var emptiest: Size = 0, fewest = Int.max_value()
  var visited = none_visited()
  grid.each_in_column(column, edit visited, row => {
    emptiest = if grid.row_size(row) < fewest { row } else { emptiest }
    fewest = min(fewest, grid.row_size(row))
  })

  if fewest == Int.max_value() { return earlier }
  var best = better(grid, earlier, emptiest, column, accepts)
  if beats(cost_at(grid, emptiest, column), best) {
    var seen = none_visited()
    grid.each_in_column(column, edit seen, row => {
      if row != emptiest { best = better(grid, best, row, column, accepts) }
    })
  }

  best
}

// The user's test may be slow, so it's only asked about an entry that would be an improvement.
inline fn better<T: Owned + Copy>(
  grid: Grid<T>,
  best: Pivot?,
  row: Size,
  column: Size,
  accepts: fn(Size, Size, T) -> Bool,
) -> Pivot? {
  tested claim can_replace(grid, result, best, accepts)
    and is_no_worse(grid, result, row, column, accepts)

  cost = cost_at(grid, row, column)
  if beats(cost, best) and grid.get(row, column) is some(value) and accepts(row, column, value) {
    return Pivot { row, column, cost }
  }

  best
}

fn beats(cost: Int, best: Pivot?) -> Bool {
  if best is some(pivot) { cost < pivot.cost } else { true }
}

fn cost_at<T: Owned + Copy>(grid: Grid<T>, row: Size, column: Size) -> Int {
  (grid.row_size(row) - 1) * (grid.column_size(column) - 1)
}

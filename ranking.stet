// Ranks the rows by their cheapest stable entries, and keeps that up as the matrix changes.
//
// The plain search starts afresh each time, so where many cheap entries are tiny, or the emptiest
// rows don't meet the emptiest columns, it reads the same lines over and over. Here each row has a
// key that's never above the cost of its cheapest stable entry. A change lowers keys without
// reading the rows, and a row is only read when its key is the lowest.

part terms/ranking, proofs/ranking

import ./arithmetic { Arithmetic }
import ./block { swapped }
import ./gauges { Gauge }
import ./grid { Grid }
import ./markowitz { Pivot, cost_by_sizes, cost_for, cost_grows_with, cost_of, is_largest, is_tiny }
import ./terms/visits { is_among, none_visited }
import ./tournament { Tournament, absent }

// What's known of a row's entries. Its key is worked out from this.
type Bounds {
  // No entry's column is shorter than this, apart from the lone entries.
  shortest: Size = 1,

  // Nor is a stable entry's column shorter than this. It's forgotten when the row's values change.
  shortest_stable: Size = 1,

  // An entry that's alone in its column costs nothing, and a very long row can have one that's tiny
  // for thousands of steps. To see that it still is, it's enough to look at one large entry.
  largest_lone: F64 = no_lone_entry,
  large_column: Size = 0,
}

const no_lone_entry = -1.0

// This is more than twice any column's size.
const tiny_penalty = 1 << 60

pub type Ranking {
  keys: Tournament,
  bounds: List<Bounds>,

  // For each column, the greatest size that any of its rows' bounds take it to have.
  assumed: List<Size>,

  // Since the last search, entries have only changed where these cross. Columns may be repeated.
  changed_rows: List<Size> = [],
  changed_columns: List<Size> = [],
  is_changed: List<Bool>,
}

// What `Ranking.cheapest` finds, but by the plain search.
pub fn search_afresh<A: Arithmetic>(
  gauge: Gauge<A>,
  grid: Grid<A.Value>,
  favorite: Size?,
  edit work: Int,
) -> Pivot? {
  claim if grid.is_sound() and result is some(pivot) { is_cheapest_stable(gauge, grid, pivot) }

  proof if grid.is_sound() { grid.entries_are_counted() }
  markowitz.cheapest(grid, favorite, edit work, gauge, (_, _, _) => true)
}

// Every row starts with a key of 0, so the first search reads them until it finds a free pivot.
pub fn Ranking.new<A: Arithmetic>(_gauge: Gauge<A>, grid: Grid<A.Value>) -> Ranking {
  claim if grid.is_sound() { result.is_sound(_gauge, grid) }

  var keys = Tournament.new(grid.row_count())
  rows = grid.row_groups.nonempty()
  for done, row in rows {
    invariant every other: Int {
      keys.key_of(other) == if is_among(rows[..done], other) { 0 } else { absent }
    }

    keys.set(row, 0)
  }

  proof if grid.is_sound() { grid.entries_are_counted() }
  Ranking {
    keys,
    bounds: List.filled(grid.row_count(), Bounds {}),
    assumed: List.filled(grid.column_count(), Size(1)),
    is_changed: List.filled(grid.row_count(), false),
  }
}

pub inline fn Ranking.note_row(edit self, row: Size) {
  claim @has_notes_of(old self) and @has_noted_row(row) and @changed_columns == old @changed_columns

  if replace(edit @is_changed[row], true) { return }
  @changed_rows.push(row)
  @bounds.prefetch(row)
  @keys.prefetch(row)
}

pub inline fn Ranking.note_column(edit self, column: Size) {
  claim @has_notes_of(old self) and @has_noted_column(column)

  @changed_columns.push(column)
}

pub inline fn Ranking.note_columns_of<T: Owned + Copy>(edit self, grid: Grid<T>, row: Size) {
  claim @has_notes_of(old self)
  claim if grid.is_sound() {
    every column: Int {
      if grid.has(row, column) { @has_noted_column(column) }
    }
  }

  var visited = none_visited()
  grid.each_in_row(row, edit visited, (column, _) => {
    invariant @has_notes_of(old self) and every seen in visited { @has_noted_column(seen) }

    @note_column(column)
  })
}

pub inline fn Ranking.note_rows_of<T: Owned + Copy>(edit self, grid: Grid<T>, column: Size) {
  claim @has_notes_of(old self)
  claim if grid.is_sound() {
    every row: Int {
      if grid.has(row, column) { @has_noted_row(row) }
    }
  }

  var visited = none_visited()
  grid.each_in_column(column, edit visited, row => {
    invariant @has_notes_of(old self) and every seen in visited { @has_noted_row(seen) }

    @note_row(row)
  })
}

pub fn Ranking.change_count(self) -> Int { @changed_rows.size + @changed_columns.size }

// The cheapest entry that's stable at the gauge's threshold. It adds the number of entries that it
// reads to `work`.
pub fn Ranking.cheapest<A: Arithmetic>(
  edit self,
  gauge: Gauge<A>,
  grid: Grid<A.Value>,
  edit work: Int,
) -> Pivot? {
  spec is_ready = grid.is_sound() and (old self).is_sound(gauge, grid)

  claim if is_ready { @is_sound(gauge, grid) }
  claim if is_ready and result is some(pivot) { is_cheapest_stable(gauge, grid, pivot) }

  @apply_changes(gauge, grid, edit work)

  // Reading a row makes its key exact, so this returns by the time that a row wins again.
  for _ in 0..=grid.row_count() {
    invariant if is_ready { @is_settled(gauge, grid) }

    row = try @keys.winner()
    pivot = @read_row(gauge, grid, row)
    work += grid.row_size(row)
    if @keys.lowest_key() == pivot.cost {
      proof if is_ready { @keys_are_low(gauge, grid) }
      return pivot
    }
  }

  none
}

fn Ranking.apply_changes<A: Arithmetic>(
  edit self,
  gauge: Gauge<A>,
  grid: Grid<A.Value>,
  edit work: Int,
) {
  spec is_ready = grid.is_sound() and (old self).is_sound(gauge, grid)

  claim if is_ready { @is_settled(gauge, grid) }

  // Any changed row may now have an entry in any changed column.
  shortest = shortest_of(grid, @changed_columns)
  @widen_changed_rows(gauge, grid, shortest)
  has_block_changed = grid.block.rows.lines.all(row => @is_changed[row])
  prove if is_ready and has_block_changed { @has_widened_block(grid, shortest) }
  var columns = @changed_columns.take()
  for done, column in columns {
    invariant if is_ready {
      @is_tidy(grid) and if has_block_changed { @has_widened_block(grid, shortest) }
    }

    invariant if is_ready {
      every c in 0..grid.column_count() {
        @fits_column(gauge, grid, c)
          or (is_among(columns[done..], c) and @awaits_column(gauge, grid, c, shortest))
      }
    }

    spec before = self
    @apply_column(gauge, grid, column, shortest, has_block_changed, edit work)
    proof if is_ready { @other_columns_stay(before, gauge, grid, column, shortest) }
  }

  @key_changed_rows(gauge, grid)
  columns.clear()
  @changed_columns = columns
}

// The size of the shortest of these columns that has more than one entry.
inline fn shortest_of<T: Owned + Copy>(grid: Grid<T>, columns: [Size]) -> Size {
  claim result >= 1
  claim every column in columns {
    column < grid.column_groups.counts.size and is_lone_or_at_least(grid, column, result)
  }

  var shortest: Size = max(grid.row_count(), 1)
  for column in columns {
    size = grid.column_size(column)
    if size > 1 { shortest = min(shortest, size) }
  }

  shortest
}

inline fn Ranking.widen_changed_rows<A: Arithmetic>(
  edit self,
  _gauge: Gauge<A>,
  _grid: Grid<A.Value>,
  shortest: Size,
) {
  spec is_ready = (old self).is_sound(_gauge, _grid) and shortest >= 1

  claim @changed_columns == old @changed_columns
  claim if is_ready {
    @is_tidy(_grid)
      and every row, is_changed in @is_changed { not is_changed or @is_widened(row, shortest) }
  }

  claim if is_ready {
    every c in 0..@assumed.size {
      if @has_noted_column(c) {
        @awaits_column(_gauge, _grid, c, shortest)
      } else {
        @fits_column(_gauge, _grid, c)
      }
    }
  }

  for done, row in @changed_rows {
    invariant @bounds.size == old @bounds.size and every other, was in old @bounds {
      least = min(was.shortest, shortest)
      identical(
        @bounds[other],
        if is_among(@changed_rows[..done], other) {
          Bounds { ..was, shortest: least, shortest_stable: least }
        } else {
          was
        },
      )
    }

    edit bounds = @bounds[row]
    bounds.shortest = min(bounds.shortest, shortest)
    bounds.shortest_stable = bounds.shortest
  }
}

// Brings the bounds of a changed column's rows into line with its size.
inline fn Ranking.apply_column<A: Arithmetic>(
  edit self,
  gauge: Gauge<A>,
  grid: Grid<A.Value>,
  column: Size,
  shortest: Size,
  has_block_changed: Bool,
  edit work: Int,
) {
  spec before = old self
  spec is_ready = grid.is_sound()
    and before.is_tidy(grid)
    and is_lone_or_at_least(grid, column, shortest)
    and (before.fits_column(gauge, grid, column)
      or before.awaits_column(gauge, grid, column, shortest))
    and if has_block_changed { before.has_widened_block(grid, shortest) }

  claim @changed_columns == before.changed_columns
  claim if is_ready {
    @is_lowering_of(before, grid, column) and @fits_column(gauge, grid, column)
  }

  proof if is_ready { grid.entries_are_counted() }
  size = grid.column_size(column)
  if size == 1 {
    @note_lone_column(gauge, grid, column)
  } else if has_block_changed and grid.is_dense_column(column) {
    // All of its rows have just been given new bounds.
    @assumed[column] = 1
  } else if size < @assumed[column] {
    @lower_bounds_in(grid, column)
    work += size
  }

  @assumed[column] = max(@assumed[column], min(shortest, size))
}

inline fn Ranking.note_lone_column<A: Arithmetic>(
  edit self,
  gauge: Gauge<A>,
  grid: Grid<A.Value>,
  column: Size,
) {
  spec before = old self
  spec is_ready = grid.is_sound() and before.is_tidy(grid)

  claim @changed_columns == before.changed_columns
  claim if is_ready {
    @is_lowering_of(before, grid, column) and every row: Int {
      if grid.has(row, column) {
        @has_noted_row(row) and covers_lone(@bounds[row], magnitude_at(gauge, grid, row, column))
      }
    }
  }

  var visited = none_visited()
  grid.each_in_column(column, edit visited, row => {
    invariant if is_ready {
      @is_lowering_of(before, grid, column) and every seen in visited {
        @has_noted_row(seen) and covers_lone(@bounds[seen], magnitude_at(gauge, grid, seen, column))
      }
    }

    value = grid.get(row, column) else panic("rows and columns agree")
    @bounds[row].note_lone_entry(gauge.magnitude(value))
    @note_row(row)
  })
}

fn Bounds.note_lone_entry(edit self, size: F64) {
  claim identical(self, Bounds { ..old self, largest_lone: @largest_lone })
  claim if old @largest_lone >= no_lone_entry {
    @largest_lone >= old @largest_lone and covers_lone(self, size)
  }

  // Like a NaN, an infinity is never tiny.
  @largest_lone = if size.is_nan() { F64.infinity() } else { max(@largest_lone, size) }
}

// Tells a column's rows that it's shorter than some of them took it to be.
fn Ranking.lower_bounds_in<T: Owned + Copy>(edit self, grid: Grid<T>, column: Size) {
  spec before = old self
  spec is_ready = grid.is_sound() and before.is_tidy(grid)

  claim @changed_columns == before.changed_columns
  claim if is_ready {
    @is_lowering_of(before, grid, column) and every row: Int {
      if grid.has(row, column) {
        0 <= row < @bounds.size and @bounds[row].shortest_stable <= @limit(grid, column)
      }
    }
  }

  proof if is_ready { grid.entries_are_counted() }
  size = grid.column_size(column)
  var assumed: Size = 1, visited = none_visited()
  grid.each_in_column(column, edit visited, row => {
    invariant if is_ready {
      @is_lowering_of(before, grid, column) and every seen in visited {
        seen < @bounds.size and @bounds[seen].shortest_stable <= min(size, assumed)
      }
    }

    edit bounds = @bounds[row]
    if bounds.shortest_stable > size {
      bounds.shortest = min(bounds.shortest, size)
      bounds.shortest_stable = size
      @keys.set(row, min(@keys.key(row), cost_by_sizes(grid.row_size(row), size)))
    }

    assumed = max(assumed, bounds.shortest_stable)
  })

  @assumed[column] = assumed
}

inline fn Ranking.key_changed_rows<A: Arithmetic>(edit self, gauge: Gauge<A>, grid: Grid<A.Value>) {
  spec before = old self
  spec is_ready = grid.is_sound()
    and before.is_tidy(grid)
    and every c in 0..grid.column_count() { before.fits_column(gauge, grid, c) }

  claim @changed_columns == before.changed_columns
  claim if is_ready { @fits(gauge, grid) }

  for done, row in @changed_rows {
    invariant @is_changed.size == before.is_changed.size
      and @keys.capacity() == before.keys.capacity()
    invariant every other, is_changed in @is_changed {
      is_changed == (before.is_changed[other] and not is_among(@changed_rows[..done], other))
    }

    invariant if is_ready {
      every other: Int {
        if is_among(@changed_rows[..done], other) {
          is_key_for(gauge, grid, other, @bounds[other], @keys.key_of(other))
        } else {
          @keys.key_of(other) == before.keys.key_of(other)
        }
      }
    }

    @is_changed[row] = false
    @keys.set(row, key_for(gauge, grid, row, @bounds[row]))
  }

  @changed_rows.clear()
}

fn key_for<A: Arithmetic>(gauge: Gauge<A>, grid: Grid<A.Value>, row: Size, bounds: Bounds) -> Int {
  claim if grid.is_sound() and bounds.shortest_stable >= 1 {
    is_key_for(gauge, grid, row, bounds, result)
  }

  proof if grid.is_sound() { grid.entries_are_counted() }

  size = grid.row_size(row)
  if size == 0 { return absent }
  if bounds.largest_lone != no_lone_entry {
    large = grid.get(row, bounds.large_column) else return 0
    if not is_tiny(bounds.largest_lone, gauge.threshold, gauge.magnitude(large)) { return 0 }
  }

  cost_by_sizes(size, bounds.shortest_stable)
}

// Returns a row's cheapest stable entry, and makes its key and its bounds exact. The row can't be
// empty.
fn Ranking.read_row<A: Arithmetic>(
  edit self,
  gauge: Gauge<A>,
  grid: Grid<A.Value>,
  row: Size,
) -> Pivot {
  spec before = old self
  spec is_ready =
    grid.is_sound() and before.is_settled(gauge, grid) and grid.row_groups.count_of(row) > 0

  claim if is_ready { @is_settled(gauge, grid) }
  claim if is_ready {
    is_stable(gauge, grid, result.row, result.column)
      and result.cost == cost_of(grid, result.row, result.column)
  }

  proof if is_ready { grid.entries_are_counted() }
  (bounds, best) = measure_row(gauge, grid, row)
  sizes = grid.column_groups.counts[..]
  edit assumed = @assumed[..]
  var visited = none_visited()
  grid.each_in_row(row, edit visited, (column, _) => {
    invariant assumed.size == before.assumed.size
      and every c, size in assumed { size >= before.assumed[c] }
    invariant every seen in visited {
      seen < assumed.size
        and assumed[seen] >= min(bounds.shortest_stable, grid.column_groups.count_of(seen))
    }

    assumed[column] = max(assumed[column], min(bounds.shortest_stable, sizes[column]))
  })

  cost = cost_by_sizes(grid.row_size(row), sizes[best])
  proof cost_grows_with(
    grid.row_groups.count_of(row),
    grid.column_groups.count_of(best),
    grid.row_groups.count_of(row),
    bounds.shortest_stable,
  )
  @bounds[row] = bounds
  @keys.set(row, cost)
  proof if is_ready {
    prove every column: Int {
      if grid.has(row, column) {
        @limit(grid, column) >= min(bounds.shortest_stable, grid.column_groups.count_of(column))
      }
    }

    prove every column: Int {
      if grid.has(row, column) {
        allows_for(gauge, grid, row, column, bounds, cost, @limit(grid, column))
      }
    }
  }

  Pivot { row, column: best, cost }
}

// A row's exact bounds, and the column of its cheapest stable entry.
inline fn measure_row<A: Arithmetic>(
  gauge: Gauge<A>,
  grid: Grid<A.Value>,
  row: Size,
) -> (Bounds, Size) {
  spec is_ready = grid.is_sound() and grid.row_groups.count_of(row) > 0

  claim if is_ready { are_exact(gauge, grid, row, result.0, result.1) }

  sizes = grid.column_groups.counts[..]
  (largest, large_column) = markowitz.largest_in_row(grid, row, gauge)
  proof if is_ready {
    grid.entries_are_counted()
    largest_is_stable(gauge, grid, row, largest)
  }

  favorite = markowitz.favorite_column(grid, row, large_column)
  var bounds = Bounds { shortest: grid.row_count() }
  var best: Size = 0, best_score = Int.max_value(), visited = none_visited()
  grid.each_in_row(row, edit visited, (column, value) => {
    invariant if is_ready {
      bounds.shortest >= 1 and bounds.largest_lone >= no_lone_entry
    }

    invariant if is_ready {
      every seen in visited {
        is_within(bounds, magnitude_at(gauge, grid, row, seen), grid.column_groups.count_of(seen))
          and best_score <= score_of(gauge, grid, row, seen, favorite)
      }
    }

    invariant if is_ready {
      if visited.is_empty() {
        best_score == Int.max_value()
      } else {
        best_score == score_of(gauge, grid, row, best, favorite) and grid.has(row, best)
      }
    }

    (size, weight) = (sizes[column], gauge.magnitude(value))
    if size == 1 {
      bounds.note_lone_entry(weight)
    } else {
      bounds.shortest = min(bounds.shortest, size)
    }

    // A tiny entry loses to any other, and no branch depends on it.
    penalty = Int(is_tiny(weight, gauge.threshold, largest)) * tiny_penalty
    score = penalty + size * 2 + Int(column != favorite)
    prove if is_ready {
      identical(weight, magnitude_at(gauge, grid, row, column))
        and score == score_of(gauge, grid, row, column, favorite)
    }

    best = if score < best_score { column } else { best }
    best_score = min(best_score, score)
  })

  bounds.shortest_stable = max(sizes[best], bounds.shortest)
  proof if is_ready {
    prove every column: Int { grid.has(row, column) == is_among(visited, column) }
    prove every column: Int {
      if grid.has(row, column) {
        best_score <= score_of(gauge, grid, row, column, favorite)
          and 1 <= grid.column_groups.count_of(column) <= 1 << 56
      }
    }

    prove is_stable(gauge, grid, row, best)
    prove are_exact(gauge, grid, row, bounds, best)
  }

  if largest > 0.0 { bounds.large_column = large_column }
  (bounds, best)
}

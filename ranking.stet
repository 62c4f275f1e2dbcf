// Ranks the rows by their cheapest stable entries, and keeps that up as the matrix changes.
//
// The plain search starts afresh each time, so where many cheap entries are tiny, or the emptiest
// rows don't meet the emptiest columns, it reads the same lines over and over. Here each row has a
// key that's never above the cost of its cheapest stable entry. A change lowers keys without
// reading the rows, and a row is only read when its key is the lowest.

import ./grid { Grid }
import ./markowitz { Pivot, is_tiny, usual_threshold }
import ./tournament { Tournament, absent }
import ./terms/visits { none_visited }

// What's known of a row's entries. Its key is worked out from this.
type Bounds {
  // No entry's column is shorter than this, apart from the lone entries.
  shortest: Size = 1,

  // Nor is a stable entry's column shorter than this. It's forgotten when the row's values change.
  shortest_stable: Size = 1,

  // An entry that's alone in its column costs nothing, and a very long row can have one that's tiny
  // for thousands of steps. To see that it still is, it's enough to look at one large entry.
  largest_lone: F64 = no_lone_entry,
  large_column: Size = 0,
}

const no_lone_entry = -1.0

pub type Ranking {
  keys: Tournament,
  bounds: List<Bounds>,

  // For each column, the greatest size that any of its rows' bounds take it to have.
  assumed: List<Size>,

  // Since the last search, entries have only changed where these cross. Columns may be repeated.
  changed_rows: List<Size> = [],
  changed_columns: List<Size> = [],
  is_changed: List<Bool>,
}

// Every row starts with a key of 0, so the first search reads them until it finds a free pivot.
pub fn Ranking.new<T: Owned + Copy>(grid: Grid<T>) -> Ranking {
  var keys = Tournament.new(grid.row_count())
  for row in grid.row_groups.nonempty() { keys.set(row, 0) }
  Ranking {
    keys,
    bounds: List.filled(grid.row_count(), Bounds {}),
    assumed: List.filled(grid.column_count(), Size(1)),
    is_changed: List.filled(grid.row_count(), false),
  }
}

pub inline fn Ranking.note_row(edit self, row: Size) {
  if replace(edit @is_changed[row], true) { return }
  @changed_rows.push(row)
  @bounds.prefetch(row)
  @keys.prefetch(row)
}

pub inline fn Ranking.note_column(edit self, column: Size) { @changed_columns.push(column) }
pub fn Ranking.change_count(self) -> Int { @changed_rows.size + @changed_columns.size }

// The cheapest entry that's stable at the usual threshold. It adds the number of entries that it
// reads to `work`.
pub fn Ranking.cheapest<T: Owned + Copy>(
  edit self,
  grid: Grid<T>,
  edit work: Int,
  magnitude: fn(T) -> F64,
) -> Pivot? {
  @apply_changes(grid, edit work, magnitude)
  loop {
    row = try @keys.winner()
    pivot = @read_row(grid, row, magnitude)
    work += grid.row_size(row)
    @keys.set(row, pivot.cost)
    if @keys.lowest_key() == pivot.cost { return pivot }
  }
}

fn Ranking.apply_changes<T: Owned + Copy>(
  edit self,
  grid: Grid<T>,
  edit work: Int,
  magnitude: fn(T) -> F64,
) {
  var columns = @changed_columns.take()

  // Any changed row may now have an entry in any changed column.
  var shortest = grid.row_count()
  for column in columns {
    size = grid.column_size(column)
    if size > 1 { shortest = min(shortest, size) }
  }

  for row in @changed_rows {
    edit bounds = @bounds[row]
    bounds.shortest = min(bounds.shortest, shortest)
    bounds.shortest_stable = bounds.shortest
  }

  has_block_changed = grid.block.rows.lines.all(row => @is_changed[row])
  for column in columns {
    size = grid.column_size(column)
    if size == 1 {
      var visited = none_visited()
      grid.each_in_column(column, edit visited, row => {
        @bounds[row].note_lone_entry(
          magnitude(grid.get(row, column) else panic("rows and columns agree"))
        )
        @note_row(row)
      })
    } else if has_block_changed and grid.is_dense_column(column) {
      // All of its rows have just been given new bounds.
      @assumed[column] = 1
    } else if size < @assumed[column] {
      @lower_bounds_in(grid, column)
      work += size
    }

    @assumed[column] = max(@assumed[column], min(shortest, size))
  }

  for row in @changed_rows {
    @is_changed[row] = false
    @keys.set(row, @key_of(grid, row, magnitude))
  }

  @changed_rows.clear()
  columns.clear()
  @changed_columns = columns
}

fn Bounds.note_lone_entry(edit self, magnitude: F64) {
  // Like a NaN, an infinity is never tiny.
  @largest_lone = if magnitude.is_nan() { F64.infinity() } else { max(@largest_lone, magnitude) }
}

// Tells a column's rows that it's shorter than some of them took it to be.
fn Ranking.lower_bounds_in<T: Owned + Copy>(edit self, grid: Grid<T>, column: Size) {
  size = grid.column_size(column)
  var assumed: Size = 1
  var visited = none_visited()
  grid.each_in_column(column, edit visited, row => {
    edit bounds = @bounds[row]
    if bounds.shortest_stable > size {
      bounds.shortest = min(bounds.shortest, size)
      bounds.shortest_stable = size
      @keys.set(row, min(@keys.key(row), (grid.row_size(row) - 1) * (size - 1)))
    }

    assumed = max(assumed, bounds.shortest_stable)
  })

  @assumed[column] = assumed
}

fn Ranking.key_of<T: Owned + Copy>(self, grid: Grid<T>, row: Size, magnitude: fn(T) -> F64) -> Int {
  size = grid.row_size(row)
  bounds = @bounds[row]
  if size == 0 { return absent }
  if bounds.largest_lone != no_lone_entry {
    large = grid.get(row, bounds.large_column) else return 0
    if not is_tiny(bounds.largest_lone, usual_threshold, magnitude(large)) { return 0 }
  }

  (size - 1) * (bounds.shortest_stable - 1)
}

// Returns a row's cheapest stable entry, and makes its bounds exact. The row can't be empty.
fn Ranking.read_row<T: Owned + Copy>(
  edit self,
  grid: Grid<T>,
  row: Size,
  magnitude: fn(T) -> F64,
) -> Pivot {
  sizes = grid.column_groups.counts[..]
  largest = markowitz.largest_in_row(grid, row, magnitude)
  var bounds = Bounds { shortest: grid.row_count() }

  // As in the plain search, a tie goes to the diagonal.
  var best: Size = 0, best_score = Int.max_value()
  var visited = none_visited()
  grid.each_in_row(row, edit visited, (column, value) => {
    size = sizes[column]
    if size == 1 {
      bounds.note_lone_entry(magnitude(value))
    } else {
      bounds.shortest = min(bounds.shortest, size)
    }

    // A tiny entry loses to any other, and no branch depends on it.
    penalty = Int(is_tiny(magnitude(value), usual_threshold, largest)) << 60
    score = penalty + size * 2 + Int(column != row)
    best = if score < best_score { column } else { best }
    best_score = min(best_score, score)
  })

  bounds.shortest_stable = max(sizes[best], bounds.shortest)
  if bounds.largest_lone != no_lone_entry {
    var seen = none_visited()
    grid.each_in_row(row, edit seen, (column, value) => {
      if magnitude(value) == largest { bounds.large_column = column }
    })
  }

  edit assumed = @assumed[..]
  var reread = none_visited()
  grid.each_in_row(row, edit reread, (column, _) => {
    assumed[column] = max(assumed[column], min(bounds.shortest_stable, sizes[column]))
  })

  @bounds[row] = bounds
  Pivot { row, column: best, cost: (grid.row_size(row) - 1) * (sizes[best] - 1) }
}

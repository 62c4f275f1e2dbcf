// Ranks the rows by their cheapest stable entries, and keeps that up as the matrix changes.
//
// The plain search starts afresh each time, so where many cheap entries are tiny, or the emptiest
// rows don't meet the emptiest columns, it reads the same lines over and over. Here each row has a
// key that's never above the cost of its cheapest stable entry. A change lowers keys without
// reading the rows, and a row is only read when its key is the lowest.

import ./grid { Grid }
import ./markowitz { Pivot, is_tiny, usual_threshold }
import ./tournament { Tournament, absent }

// What's known of a row's entries. Its key is worked out from this.
type Bounds {
  // No entry's column is shorter than this, apart from the lone entries.
  shortest: Size = 1,

  // Nor is a stable entry's column shorter than this. It's forgotten when the row's values change.
  shortest_stable: Size = 1,

  // An entry that's alone in its column costs nothing, and a very long row can have one that's tiny
  // for thousands of steps. To see that it still is, it's enough to look at one large entry.
  largest_lone: F64 = no_lone_entry,
  large_column: Size = 0,
}

const no_lone_entry = -1.0

pub type Ranking {
  keys: Tournament,
  bounds: List<Bounds>,

  // For each column, the greatest size that any of its rows' bounds take it to have.
  assumed: List<Size>,

  // Since the last search, entries have only changed where these cross. They may have repeats.
  changed_rows: List<Size> = [],
  changed_columns: List<Size> = [],
}

// Every row starts with a key of 0, so the first search reads them until it finds a free pivot.
pub fn Ranking.new<T: Owned + Copy>(grid: Grid<T>) -> Ranking {
  var keys = Tournament.new(grid.row_count())
  for row in grid.row_groups.nonempty() { keys.set(row, 0) }
  Ranking {
    keys,
    bounds: List.filled(grid.row_count(), Bounds {}),
    assumed: List.filled(grid.column_count(), Size(1)),
  }
}

pub inline fn Ranking.note_row(edit self, row: Size) { @changed_rows.push(row) }
pub inline fn Ranking.note_column(edit self, column: Size) { @changed_columns.push(column) }
pub fn Ranking.change_count(self) -> Int { @changed_rows.size + @changed_columns.size }

// The cheapest entry that's stable at the usual threshold. It adds the number of entries that it
// reads to `work`.
pub fn Ranking.cheapest<T: Owned + Copy>(
  edit self,
  grid: Grid<T>,
  edit work: Int,
  magnitude: fn(T) -> F64,
) -> Pivot? {
  @apply_changes(grid, edit work, magnitude)
  loop {
    row = try @keys.winner()
    pivot = @read_row(grid, row, magnitude)
    work += grid.row_size(row)
    @keys.set(row, pivot.cost)
    if @keys.lowest_key() == pivot.cost { return pivot }
  }
}

fn Ranking.apply_changes<T: Owned + Copy>(
  edit self,
  grid: Grid<T>,
  edit work: Int,
  magnitude: fn(T) -> F64,
) {
  var rows = @changed_rows.take(), columns = @changed_columns.take()

  // Any changed row may now have an entry in any changed column.
  var shortest = grid.row_count()
  for column in columns {
    size = grid.column_size(column)
    if size > 1 { shortest = min(shortest, size) }
  }

  for row in rows {
    edit bounds = @bounds[row]
    bounds.shortest = min(bounds.shortest, shortest)
    bounds.shortest_stable = bounds.shortest
  }

  for column in columns {
    size = grid.column_size(column)
    if size == 1 {
      grid.each_in_column(column, row => {
        @note_lone_entry(row, magnitude(grid.get(row, column) else panic("rows and columns agree")))
        rows.push(row)
      })
    } else if size < @assumed[column] {
      @lower_bounds_in(grid, column)
      work += size
    }

    @assumed[column] = max(@assumed[column], min(shortest, size))
  }

  for row in rows { @keys.set(row, @key_of(grid, row, magnitude)) }
  rows.clear()
  columns.clear()
  (@changed_rows, @changed_columns) = (rows, columns)
}

fn Ranking.note_lone_entry(edit self, row: Size, magnitude: F64) {
  edit largest = @bounds[row].largest_lone

  // Like a NaN, an infinity is never tiny.
  largest = if magnitude.is_nan() { F64.infinity() } else { max(largest, magnitude) }
}

// Tells a column's rows that it's shorter than some of them took it to be.
fn Ranking.lower_bounds_in<T: Owned + Copy>(edit self, grid: Grid<T>, column: Size) {
  size = grid.column_size(column)
  var assumed: Size = 1
  grid.each_in_column(column, row => {
    edit bounds = @bounds[row]
    if bounds.shortest_stable > size {
      bounds.shortest = min(bounds.shortest, size)
      bounds.shortest_stable = size
      @keys.set(row, min(@keys.key(row), (grid.row_size(row) - 1) * (size - 1)))
    }

    assumed = max(assumed, bounds.shortest_stable)
  })

  @assumed[column] = assumed
}

fn Ranking.key_of<T: Owned + Copy>(self, grid: Grid<T>, row: Size, magnitude: fn(T) -> F64) -> Int {
  size = grid.row_size(row)
  bounds = @bounds[row]
  if size == 0 { return absent }
  if bounds.largest_lone != no_lone_entry {
    large = grid.get(row, bounds.large_column) else return 0
    if not is_tiny(bounds.largest_lone, usual_threshold, magnitude(large)) { return 0 }
  }

  (size - 1) * (bounds.shortest_stable - 1)
}

// Returns a row's cheapest stable entry, and makes its bounds exact. The row can't be empty.
fn Ranking.read_row<T: Owned + Copy>(
  edit self,
  grid: Grid<T>,
  row: Size,
  magnitude: fn(T) -> F64,
) -> Pivot {
  var largest = 0.0, large_column: Size = 0
  grid.each_in_row(row, (column, value) => {
    if magnitude(value) > largest { (largest, large_column) = (magnitude(value), column) }
  })

  @bounds[row] = Bounds { large_column }
  var shortest = grid.row_count(), shortest_stable = grid.row_count() + 1, best: Size = 0
  grid.each_in_row(row, (column, value) => {
    size = grid.column_size(column)
    if size == 1 { @note_lone_entry(row, magnitude(value)) } else { shortest = min(shortest, size) }

    // As in the plain search, a tie goes to the diagonal.
    if size < shortest_stable + Int(column == row)
        and not is_tiny(magnitude(value), usual_threshold, largest) {
      (shortest_stable, best) = (size, column)
    }
  })

  @bounds[row].shortest = shortest
  @bounds[row].shortest_stable = max(shortest_stable, shortest)
  grid.each_in_row(row, (column, _) => {
    @assumed[column] =
      max(@assumed[column], min(max(shortest_stable, shortest), grid.column_size(column)))
  })

  Pivot { row, column: best, cost: (grid.row_size(row) - 1) * (shortest_stable - 1) }
}

// Searches for the pivot with the lowest Markowitz cost, which is the number of other entries in
// its row times the number of other entries in its column.

part terms/search

import ./grid { Grid }

pub data Pivot { row: Size, column: Size, cost: Int }

// `rows` and `columns` list those that have entries, from the emptiest to the fullest.
pub fn cheapest<T: Owned + Copy>(
  grid: Grid<T>,
  rows: [Size],
  columns: [Size],
  accepts: fn(Size, Size, T) -> Bool,
) -> Pivot? {
  // This isn't a `proved require`, since every importer would have to prove that again.
  spec are_in_order =
    lists_by_size(rows, grid.row_sizes()) and lists_by_size(columns, grid.column_sizes())

  tested claim is_accepted(grid, result, accepts)
  tested claim if are_in_order {
    every row in 0..grid.row_count() {
      every column in 0..grid.column_count() { is_no_worse(grid, result, row, column, accepts) }
    }
  }

  var best: Pivot? = none, rows_done: Size = 0, columns_done: Size = 0
  var read_by_row = 0, read_by_column = 0
  while rows_done < rows.size and columns_done < columns.size {
    (row, column) = (rows[rows_done], columns[columns_done])

    // An entry that hasn't been seen has a row and a column that are at least as full as these.
    if not beats(cost_at(grid, row, column), best) { break }

    // Of equally cheap pivots, one on the diagonal keeps a symmetric pattern symmetric. That
    // creates far fewer entries later, and lets the next search end here too.
    if row < grid.column_count() { best = better(grid, best, row, row, accepts) }
    if not beats(cost_at(grid, row, column), best) { break }

    // Either side may be the one that ends the search soon, so they get equal shares of the work.
    if read_by_row + grid.row_size(row) <= read_by_column + grid.column_size(column) {
      best = search_row(grid, best, row, accepts)
      read_by_row += grid.row_size(row)
      rows_done += 1
    } else {
      best = search_column(grid, best, column, accepts)
      read_by_column += grid.column_size(column)
      columns_done += 1
    }
  }

  best
}

fn search_row<T: Owned + Copy>(
  grid: Grid<T>,
  earlier: Pivot?,
  row: Size,
  accepts: fn(Size, Size, T) -> Bool,
) -> Pivot? {
  tested claim can_replace(grid, result, earlier, accepts)
  tested claim every column in 0..grid.column_count() {
    is_no_worse(grid, result, row, column, accepts)
  }

  var best = earlier
  grid.each_in_row(row, (column, value) => {
    cost = cost_at(grid, row, column)
    if beats(cost, best) and accepts(row, column, value) { best = Pivot { row, column, cost } }
  })

  best
}

fn search_column<T: Owned + Copy>(
  grid: Grid<T>,
  earlier: Pivot?,
  column: Size,
  accepts: fn(Size, Size, T) -> Bool,
) -> Pivot? {
  tested claim can_replace(grid, result, earlier, accepts)
  tested claim every row in 0..grid.row_count() { is_no_worse(grid, result, row, column, accepts) }

  // The emptiest row goes first, so that the user's test is seldom asked about a very long one.
  var best = earlier, emptiest: Size? = none
  grid.each_in_column(column, row => {
    if emptiest is not some(other) or grid.row_size(row) < grid.row_size(other) { emptiest = row }
  })

  if emptiest is some(row) { best = better(grid, best, row, column, accepts) }
  grid.each_in_column(column, row => { best = better(grid, best, row, column, accepts) })
  best
}

// The user's test may be slow, so it's only asked about an entry that would be an improvement.
inline fn better<T: Owned + Copy>(
  grid: Grid<T>,
  best: Pivot?,
  row: Size,
  column: Size,
  accepts: fn(Size, Size, T) -> Bool,
) -> Pivot? {
  tested claim can_replace(grid, result, best, accepts)
    and is_no_worse(grid, result, row, column, accepts)

  cost = cost_at(grid, row, column)
  if beats(cost, best) and grid.get(row, column) is some(value) and accepts(row, column, value) {
    return Pivot { row, column, cost }
  }

  best
}

fn beats(cost: Int, best: Pivot?) -> Bool {
  if best is some(pivot) { cost < pivot.cost } else { true }
}

fn cost_at<T: Owned + Copy>(grid: Grid<T>, row: Size, column: Size) -> Int {
  (grid.row_size(row) - 1) * (grid.column_size(column) - 1)
}

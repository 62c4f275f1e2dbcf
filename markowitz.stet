// Searches for the pivot with the lowest Markowitz cost, which is the number of other entries in
// its row times the number of other entries in its column.

import ./grid { Grid }

pub data Pivot { row: Size, column: Size, cost: Int }

// `rows` and `columns` list those that have entries, from the emptiest to the fullest.
pub fn cheapest<T: Owned + Copy>(
  grid: Grid<T>,
  rows: [Size],
  columns: [Size],
  accepts: fn(Size, Size, T) -> Bool,
) -> Pivot? {
  var best: Pivot? = none, rows_done: Size = 0, columns_done: Size = 0
  while rows_done < rows.size and columns_done < columns.size {
    (row, column) = (rows[rows_done], columns[columns_done])

    // An entry that hasn't been seen has a row and a column that are at least as full as these.
    if not beats(cost_at(grid, row, column), best) { break }

    if grid.row_size(row) <= grid.column_size(column) {
      for at in 0..grid.row_size(row) {
        best = better(grid, best, row, grid.column_at(row, at), accepts)
      }

      rows_done += 1
    } else {
      for other in grid.rows_in(column) { best = better(grid, best, other, column, accepts) }
      columns_done += 1
    }
  }

  best
}

// The user's test may be slow, so it's only asked about an entry that would be an improvement.
fn better<T: Owned + Copy>(
  grid: Grid<T>,
  best: Pivot?,
  row: Size,
  column: Size,
  accepts: fn(Size, Size, T) -> Bool,
) -> Pivot? {
  cost = cost_at(grid, row, column)
  if beats(cost, best) and grid.get(row, column) is some(value) and accepts(row, column, value) {
    return Pivot { row, column, cost }
  }

  best
}

fn beats(cost: Int, best: Pivot?) -> Bool {
  if best is some(pivot) { cost < pivot.cost } else { true }
}

fn cost_at<T: Owned + Copy>(grid: Grid<T>, row: Size, column: Size) -> Int {
  (grid.row_size(row) - 1) * (grid.column_size(column) - 1)
}

// The terms that the claims in markowitz.stet are written in. None of this is compiled.
part of markowitz

spec fn markowitz_cost<T: Owned + Copy>(grid: Grid<T>, row: Size, column: Size) -> Int {
  (grid.row_size(row) - 1) * (grid.column_size(column) - 1)
}

// If there's a pivot, it's an entry that's accepted, and its cost is right.
spec fn is_accepted<T: Owned + Copy>(
  grid: Grid<T>,
  best: Pivot?,
  accepts: fn(Size, Size, T) -> Bool,
) -> Bool {
  pivot = best else return true
  pivot.row < grid.row_count()
    and pivot.column < grid.column_count()
    and pivot.cost == markowitz_cost(grid, pivot.row, pivot.column)
    and grid.get(pivot.row, pivot.column) is some(value)
    and accepts(pivot.row, pivot.column, value)
}

// If there's an accepted entry at this place, then there's a pivot, and it costs no more.
spec fn is_no_worse<T: Owned + Copy>(
  grid: Grid<T>,
  best: Pivot?,
  row: Size,
  column: Size,
  accepts: fn(Size, Size, T) -> Bool,
) -> Bool {
  value = grid.get(row, column) else return true
  not accepts(row, column, value)
    or (best is some(pivot) and pivot.cost <= markowitz_cost(grid, row, column))
}

// It's the earlier pivot, or else an accepted one that's cheaper.
spec fn can_replace<T: Owned + Copy>(
  grid: Grid<T>,
  best: Pivot?,
  earlier: Pivot?,
  accepts: fn(Size, Size, T) -> Bool,
) -> Bool {
  best == earlier
    or (best is some(pivot)
      and (if earlier is some(other) { pivot.cost < other.cost })
      and is_accepted(grid, best, accepts))
}

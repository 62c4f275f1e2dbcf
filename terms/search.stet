// The terms that the claims in markowitz.stet are written in. None of this is compiled.
part of markowitz

pub spec fn cost_of<T: Owned + Copy>(grid: Grid<T>, row: Int, column: Int) -> Int {
  cost_for(max(grid.row_groups.count_of(row), 0), max(grid.column_groups.count_of(column), 0))
}

// The cost of an entry whose row and column have these sizes.
pub spec fn cost_for(row_size: Int, column_size: Int) -> Int {
  opaque

  claim if row_size >= 1 and column_size >= 1 { result >= 0 }
  claim if column_size == 1 { result == 0 }

  (row_size - 1) * (column_size - 1)
}

pub proof fn cost_grows_with(row_size: Int, column_size: Int, larger_row: Int, larger_column: Int) {
  claim if 1 <= row_size <= larger_row and 1 <= column_size <= larger_column {
    cost_for(row_size, column_size) <= cost_for(larger_row, larger_column)
  }
}

proof fn cost_grows<T: Owned + Copy>(
  grid: Grid<T>,
  row: Int,
  column: Int,
  fuller_row: Int,
  fuller_column: Int,
) {
  require 1 <= grid.row_groups.count_of(row) <= grid.row_groups.count_of(fuller_row)
  require 1 <= grid.column_groups.count_of(column) <= grid.column_groups.count_of(fuller_column)
  claim cost_of(grid, row, column) <= cost_of(grid, fuller_row, fuller_column)
}

// Stability

// A place with no entry counts as 0.
pub spec fn magnitude_at<T: Owned + Copy>(
  grid: Grid<T>,
  row: Int,
  column: Int,
  magnitude: fn(T) -> F64,
) -> F64 {
  if grid.at(row, column) is some(value) { magnitude(value) } else { 0.0 }
}

pub spec fn is_largest<T: Owned + Copy>(
  grid: Grid<T>,
  row: Int,
  largest: F64,
  magnitude: fn(T) -> F64,
) -> Bool {
  largest >= 0.0
    and (every column: Int { not (magnitude_at(grid, row, column, magnitude) > largest) })
    and (largest == 0.0 or any column: Int {
      identical(magnitude_at(grid, row, column, magnitude), largest)
    })
}

// This magnitude isn't less than the threshold times any in the row.
pub spec fn is_large_enough<T: Owned + Copy>(
  grid: Grid<T>,
  row: Int,
  size: F64,
  threshold: F64,
  magnitude: fn(T) -> F64,
) -> Bool {
  threshold == 0.0 or every column: Int {
    not (size < threshold * magnitude_at(grid, row, column, magnitude))
  }
}

// It's enough to compare a magnitude with the largest.
pub proof fn largest_decides<T: Owned + Copy>(
  grid: Grid<T>,
  row: Int,
  largest: F64,
  size: F64,
  threshold: F64,
  magnitude: fn(T) -> F64,
) {
  require grid.is_sound(), 0.0 < threshold <= 1.0, is_largest(grid, row, largest, magnitude)
  claim is_large_enough(grid, row, size, threshold, magnitude) == not (size < threshold * largest)

  prove not grid.has(row, -1) and identical(magnitude_at(grid, row, -1, magnitude), 0.0)
  prove every column: Int {
    if size < threshold * magnitude_at(grid, row, column, magnitude) { size < threshold * largest }
  } by {
    tiny_stays_tiny(size, threshold, magnitude_at(grid, row, column, magnitude), largest)
  }
}

pub proof fn tiny_stays_tiny(size: F64, threshold: F64, other: F64, larger: F64) {
  claim if 0.0 < threshold <= 1.0 and other <= larger and size < threshold * other {
    size < threshold * larger
  }
}

pub spec fn can_search<T: Owned + Copy>(grid: Grid<T>, threshold: F64) -> Bool {
  grid.is_sound() and 0.0 <= threshold <= 1.0
}

spec fn Sieve.is_sound<T: Owned + Copy>(self, grid: Grid<T>, magnitude: fn(T) -> F64) -> Bool {
  can_search(grid, @threshold)
    and (if @first is some((row, largest)) { is_largest(grid, row, largest, magnitude) })
    and every row, largest in @others { is_largest(grid, row, largest, magnitude) }
}

// Candidates

// There's an entry at this place, which is large enough and accepted.
pub spec fn is_wanted<T: Owned + Copy>(
  grid: Grid<T>,
  row: Int,
  column: Int,
  threshold: F64,
  magnitude: fn(T) -> F64,
  accepts: fn(Size, Size, T) -> Bool,
) -> Bool {
  0 <= row < grid.row_count()
    and 0 <= column < grid.column_count()
    and grid.at(row, column) is some(value)
    and is_large_enough(grid, row, magnitude(value), threshold, magnitude)
    and accepts(row, column, value)
}

// If there's a pivot, it's an entry that's wanted, and its cost is right.
pub spec fn is_candidate<T: Owned + Copy>(
  grid: Grid<T>,
  best: Pivot?,
  threshold: F64,
  magnitude: fn(T) -> F64,
  accepts: fn(Size, Size, T) -> Bool,
) -> Bool {
  pivot = best else return true
  pivot.cost == cost_of(grid, pivot.row, pivot.column)
    and is_wanted(grid, pivot.row, pivot.column, threshold, magnitude, accepts)
}

// If there's a wanted entry at this place, then there's a pivot, and it costs no more.
pub spec fn is_no_worse<T: Owned + Copy>(
  grid: Grid<T>,
  best: Pivot?,
  row: Int,
  column: Int,
  threshold: F64,
  magnitude: fn(T) -> F64,
  accepts: fn(Size, Size, T) -> Bool,
) -> Bool {
  (best is some(pivot) and pivot.cost <= cost_of(grid, row, column))
    or not is_wanted(grid, row, column, threshold, magnitude, accepts)
}

// It's the earlier pivot, or else a candidate that's cheaper.
spec fn can_replace<T: Owned + Copy>(
  grid: Grid<T>,
  best: Pivot?,
  earlier: Pivot?,
  threshold: F64,
  magnitude: fn(T) -> F64,
  accepts: fn(Size, Size, T) -> Bool,
) -> Bool {
  best == earlier
    or (best is some(pivot)
      and (if earlier is some(other) { pivot.cost < other.cost })
      and is_candidate(grid, best, threshold, magnitude, accepts))
}

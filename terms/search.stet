// The terms that the claims in markowitz.stet are written in. None of this is compiled.
part of markowitz

pub spec fn cost_of<T: Owned + Copy>(grid: Grid<T>, row: Int, column: Int) -> Int {
  cost_for(max(grid.row_groups.count_of(row), 0), max(grid.column_groups.count_of(column), 0))
}

// The cost of an entry whose row and column have these sizes.
pub spec fn cost_for(row_size: Int, column_size: Int) -> Int {
  opaque

  claim if row_size >= 1 and column_size >= 1 { result >= 0 }
  claim if column_size == 1 { result == 0 }

  (row_size - 1) * (column_size - 1)
}

pub proof fn cost_grows_with(row_size: Int, column_size: Int, larger_row: Int, larger_column: Int) {
  claim if 1 <= row_size <= larger_row and 1 <= column_size <= larger_column {
    cost_for(row_size, column_size) <= cost_for(larger_row, larger_column)
  }
}

proof fn cost_grows<T: Owned + Copy>(
  grid: Grid<T>,
  row: Int,
  column: Int,
  fuller_row: Int,
  fuller_column: Int,
) {
  require 1 <= grid.row_groups.count_of(row) <= grid.row_groups.count_of(fuller_row)
  require 1 <= grid.column_groups.count_of(column) <= grid.column_groups.count_of(fuller_column)
  claim cost_of(grid, row, column) <= cost_of(grid, fuller_row, fuller_column)
}

// Stability

// A place with no entry counts as 0.
pub spec fn magnitude_at<A: Arithmetic>(
  grid: Grid<A.Value>,
  row: Int,
  column: Int,
  gauge: Gauge<A>,
) -> F64 {
  if grid.at(row, column) is some(value) { gauge.size_of(value) } else { 0.0 }
}

pub spec fn is_largest<A: Arithmetic>(
  grid: Grid<A.Value>,
  row: Int,
  largest: F64,
  gauge: Gauge<A>,
) -> Bool {
  largest >= 0.0
    and (every column: Int { not (magnitude_at(grid, row, column, gauge) > largest) })
    and (largest == 0.0
      or any column: Int { identical(magnitude_at(grid, row, column, gauge), largest) })
}

// This magnitude isn't less than the threshold times any in the row.
pub spec fn is_large_enough<A: Arithmetic>(
  grid: Grid<A.Value>,
  row: Int,
  size: F64,
  gauge: Gauge<A>,
) -> Bool {
  gauge.threshold == 0.0 or every column: Int {
    not (size < gauge.threshold * magnitude_at(grid, row, column, gauge))
  }
}

// It's enough to compare a magnitude with the largest.
pub proof fn largest_decides<A: Arithmetic>(
  grid: Grid<A.Value>,
  row: Int,
  largest: F64,
  size: F64,
  gauge: Gauge<A>,
) {
  require grid.is_sound(), gauge.threshold > 0.0, is_largest(grid, row, largest, gauge)
  claim is_large_enough(grid, row, size, gauge) == not (size < gauge.threshold * largest)

  prove not grid.has(row, -1) and identical(magnitude_at(grid, row, -1, gauge), 0.0)
  prove every column: Int {
    if size < gauge.threshold * magnitude_at(grid, row, column, gauge) {
      size < gauge.threshold * largest
    }
  } by {
    tiny_stays_tiny(size, gauge.threshold, magnitude_at(grid, row, column, gauge), largest)
  }
}

pub proof fn tiny_stays_tiny(size: F64, threshold: F64, other: F64, larger: F64) {
  claim if 0.0 < threshold <= 1.0 and other <= larger and size < threshold * other {
    size < threshold * larger
  }
}

spec fn Sieve.is_sound<A: Arithmetic>(self, grid: Grid<A.Value>, gauge: Gauge<A>) -> Bool {
  grid.is_sound()
    and (if @first is some((row, largest)) { is_largest(grid, row, largest, gauge) })
    and every row, largest in @others { is_largest(grid, row, largest, gauge) }
}

// Candidates

// There's an entry at this place, which is large enough and accepted.
pub spec fn is_wanted<A: Arithmetic>(
  grid: Grid<A.Value>,
  row: Int,
  column: Int,
  gauge: Gauge<A>,
  accepts: fn(Size, Size, A.Value) -> Bool,
) -> Bool {
  0 <= row < grid.row_count()
    and 0 <= column < grid.column_count()
    and grid.at(row, column) is some(value)
    and is_large_enough(grid, row, gauge.size_of(value), gauge)
    and accepts(row, column, value)
}

// If there's a pivot, it's an entry that's wanted, and its cost is right.
pub spec fn is_candidate<A: Arithmetic>(
  grid: Grid<A.Value>,
  best: Pivot?,
  gauge: Gauge<A>,
  accepts: fn(Size, Size, A.Value) -> Bool,
) -> Bool {
  pivot = best else return true
  pivot.cost == cost_of(grid, pivot.row, pivot.column)
    and is_wanted(grid, pivot.row, pivot.column, gauge, accepts)
}

// If there's a wanted entry at this place, then there's a pivot, and it costs no more.
pub spec fn is_no_worse<A: Arithmetic>(
  grid: Grid<A.Value>,
  best: Pivot?,
  row: Int,
  column: Int,
  gauge: Gauge<A>,
  accepts: fn(Size, Size, A.Value) -> Bool,
) -> Bool {
  (best is some(pivot) and pivot.cost <= cost_of(grid, row, column))
    or not is_wanted(grid, row, column, gauge, accepts)
}

// It's the earlier pivot, or else a candidate that's cheaper.
spec fn can_replace<A: Arithmetic>(
  grid: Grid<A.Value>,
  best: Pivot?,
  earlier: Pivot?,
  gauge: Gauge<A>,
  accepts: fn(Size, Size, A.Value) -> Bool,
) -> Bool {
  best == earlier
    or (best is some(pivot)
      and (if earlier is some(other) { pivot.cost < other.cost })
      and is_candidate(grid, best, gauge, accepts))
}

// The stages of bringing the ranking up to date, and lemmas about them.
part of ranking

// A noted row is about to get a new key, and until then it counts as having the lowest.
spec fn Ranking.key_so_far(self, row: Int) -> Int {
  if @has_noted_row(row) { 0 } else { @keys.key_of(row) }
}

spec fn Ranking.is_widened(self, row: Int, shortest: Int) -> Bool {
  @has_noted_row(row) and row < @bounds.size and @bounds[row].shortest_stable <= shortest
}

spec fn Ranking.has_widened_block<T: Owned + Copy>(self, grid: Grid<T>, shortest: Int) -> Bool {
  every row: Int { not grid.block.rows.has(row) or @is_widened(row, shortest) }
}

spec fn is_lone_or_at_least<T: Owned + Copy>(grid: Grid<T>, column: Int, size: Int) -> Bool {
  grid.column_groups.count_of(column) <= 1 or grid.column_groups.count_of(column) >= size
}

// The column's entries are allowed for, at the size that it has now.
spec fn Ranking.fits_column<A: Arithmetic>(
  self,
  gauge: Gauge<A>,
  grid: Grid<A.Value>,
  column: Int,
) -> Bool {
  every row, bounds in @bounds {
    not grid.has(row, column)
      or allows_for(gauge, grid, row, column, bounds, @key_so_far(row), @limit(grid, column))
  }
}

// They're allowed for at the size that was assumed, or else their rows' bounds have been widened.
spec fn Ranking.awaits_column<A: Arithmetic>(
  self,
  gauge: Gauge<A>,
  grid: Grid<A.Value>,
  column: Int,
  shortest: Int,
) -> Bool {
  every row, bounds in @bounds {
    not grid.has(row, column)
      or @is_widened(row, shortest)
      or allows_for(gauge, grid, row, column, bounds, @key_so_far(row), @assumed.get(column) else 0)
  }
}

spec fn Ranking.fits<A: Arithmetic>(self, gauge: Gauge<A>, grid: Grid<A.Value>) -> Bool {
  @is_tidy(grid)
    and @changed_rows.is_empty()
    and every column in 0..grid.column_count() { @fits_column(gauge, grid, column) }
}

// No change is waiting.
spec fn Ranking.is_settled<A: Arithmetic>(self, gauge: Gauge<A>, grid: Grid<A.Value>) -> Bool {
  @fits(gauge, grid) and @changed_columns.is_empty()
}

// Each row's bounds and key promise no more than they did, and only one column's assumption
// differs.
spec fn Ranking.is_lowering_of<T: Owned + Copy>(
  self,
  before: Ranking,
  grid: Grid<T>,
  column: Int,
) -> Bool {
  @is_tidy(grid)
    and before.bounds.size == @bounds.size
    and before.assumed.size == @assumed.size
    and (every other, size in @assumed { other == column or size == before.assumed[other] })
    and every row, bounds in @bounds {
      was = before.bounds[row]
      bounds.shortest <= was.shortest
        and bounds.shortest_stable <= was.shortest_stable
        and bounds.largest_lone >= was.largest_lone
        and (@has_noted_row(row) or not before.has_noted_row(row))
        and @key_so_far(row) <= max(before.key_so_far(row), 0)
        and (bounds.shortest_stable == was.shortest_stable
          or @key_so_far(row)
            <= max(cost_for(grid.row_groups.count_of(row), bounds.shortest_stable), 0))
    }
}

proof fn Ranking.other_columns_stay<A: Arithmetic>(
  self,
  before: Ranking,
  gauge: Gauge<A>,
  grid: Grid<A.Value>,
  column: Int,
  shortest: Int,
) {
  require @is_lowering_of(before, grid, column)
  claim every c in 0..@assumed.size {
    if c != column and before.fits_column(gauge, grid, c) { @fits_column(gauge, grid, c) }
  }

  claim every c in 0..@assumed.size {
    if c != column and before.awaits_column(gauge, grid, c, shortest) {
      @awaits_column(gauge, grid, c, shortest)
    }
  }
}

spec fn is_key_for<A: Arithmetic>(
  gauge: Gauge<A>,
  grid: Grid<A.Value>,
  row: Int,
  bounds: Bounds,
  key: Int,
) -> Bool {
  (grid.row_groups.count_of(row) > 0 or key == absent) and every column: Int {
    if is_stable(gauge, grid, row, column) {
      key <= max(cost_for(grid.row_groups.count_of(row), bounds.shortest_stable), 0)
        and if covers_lone(bounds, magnitude_at(gauge, grid, row, column)) { key <= 0 }
    }
  }
}

// A lower score is better.
spec fn score_of<A: Arithmetic>(
  gauge: Gauge<A>,
  grid: Grid<A.Value>,
  row: Int,
  column: Int,
  favorite: Int,
) -> Int {
  (if is_stable(gauge, grid, row, column) { 0 } else { tiny_penalty })
    + grid.column_groups.count_of(column) * 2
    + Int(column != favorite)
}

spec fn are_exact<A: Arithmetic>(
  gauge: Gauge<A>,
  grid: Grid<A.Value>,
  row: Int,
  bounds: Bounds,
  best: Int,
) -> Bool {
  sizes = grid.column_groups
  is_stable(gauge, grid, row, best)
    and bounds.shortest >= 1
    and bounds.largest_lone >= no_lone_entry
    and bounds.shortest_stable == max(sizes.count_of(best), bounds.shortest)
    and every column: Int {
      (if grid.has(row, column) {
        is_within(bounds, magnitude_at(gauge, grid, row, column), sizes.count_of(column))
      })
        and if is_stable(gauge, grid, row, column) {
          sizes.count_of(best) <= sizes.count_of(column)
        }
    }
}

// A row that has entries has a stable one.
proof fn largest_is_stable<A: Arithmetic>(
  gauge: Gauge<A>,
  grid: Grid<A.Value>,
  row: Size,
  largest: F64,
) {
  require grid.is_sound(), grid.row_groups.count_of(row) > 0
  require is_largest(grid, row, largest, gauge)
  claim every column: Int {
    is_stable(gauge, grid, row, column)
      == (grid.has(row, column)
        and not (magnitude_at(gauge, grid, row, column) < gauge.threshold * largest))
  } by {
    markowitz.largest_decides(grid, row, largest, magnitude_at(gauge, grid, row, column), gauge)
  }

  claim any column: Int { is_stable(gauge, grid, row, column) }

  grid.sizes_are_totals()
  prove any column in 0..grid.column_count() { grid.has(row, column) }
  prove not (largest < gauge.threshold * largest)
}

// No stable entry costs less than its row's key.
proof fn Ranking.keys_are_low<A: Arithmetic>(self, gauge: Gauge<A>, grid: Grid<A.Value>) {
  require grid.is_sound(), @is_settled(gauge, grid)
  claim every row: Int {
    every column: Int {
      if is_stable(gauge, grid, row, column) { @keys.key_of(row) <= cost_of(grid, row, column) }
    }
  } by {
    grid.entries_are_counted()
    if is_stable(gauge, grid, row, column) { prove @fits_column(gauge, grid, column) }
  }
}

pub proof fn all_are_stable<A: Arithmetic>(gauge: Gauge<A>, grid: Grid<A.Value>) {
  require not gauge.is_measured or gauge.threshold == 0.0
  claim every row: Int {
    every column: Int { is_stable(gauge, grid, row, column) == grid.has(row, column) }
  }
}

// A row that's unchanged has the same stable entries.
proof fn stability_stays<A: Arithmetic>(
  gauge: Gauge<A>,
  before: Grid<A.Value>,
  after: Grid<A.Value>,
  row: Int,
) {
  require every column: Int { identical(after.at(row, column), before.at(row, column)) }
  claim every column: Int {
    is_stable(gauge, after, row, column) == is_stable(gauge, before, row, column)
  } by {
    unfold is_stable(gauge, after, row, column)
    unfold is_stable(gauge, before, row, column)
  }
}

pub proof fn stability_follows_swaps<A: Arithmetic>(
  gauge: Gauge<A>,
  before: Grid<A.Value>,
  after: Grid<A.Value>,
  rows: (Int, Int),
  columns: (Int, Int),
) {
  require after.has_swapped(before, rows, columns)
  claim every row: Int {
    every column: Int {
      is_stable(gauge, after, row, column) == is_stable(
        gauge,
        before,
        swapped(row, rows.0, rows.1),
        swapped(column, columns.0, columns.1),
      )
    }
  } by {
    was = swapped(row, rows.0, rows.1)
    unfold is_stable(gauge, after, row, column)
    unfold is_stable(gauge, before, was, swapped(column, columns.0, columns.1))
    prove every c: Int {
      identical(before.at(was, c), after.at(row, swapped(c, columns.0, columns.1)))
    }
  }
}

// Each entry that has changed is in a noted row, and in a column that's noted or is now empty.
pub spec fn Ranking.has_noted_changes<T: Owned + Copy>(
  self,
  before: Grid<T>,
  after: Grid<T>,
) -> Bool {
  every row: Int {
    every column: Int {
      identical(after.at(row, column), before.at(row, column))
        or (@has_noted_row(row)
          and (@has_noted_column(column) or after.column_groups.count_of(column) <= 0))
    }
  }
}

pub proof fn Ranking.follows_edit<A: Arithmetic>(
  self,
  earlier: Ranking,
  gauge: Gauge<A>,
  before: Grid<A.Value>,
  after: Grid<A.Value>,
) {
  require before.is_sound(), after.is_sound(), after.has_size_of(before)
  require earlier.is_sound(gauge, before), @has_notes_of(earlier), @has_noted_changes(before, after)
  claim @is_sound(gauge, after)

  unfold earlier.is_sound(gauge, before)
  unfold @is_sound(gauge, after)
  before.sizes_are_totals()
  after.sizes_are_totals()
  after.entries_are_counted()
  prove every row in 0..after.row_count() {
    @has_noted_row(row) or after.row_total(row) == before.row_total(row)
  }

  prove every column in 0..after.column_count() {
    @has_noted_column(column)
      or after.column_groups.count_of(column) <= 0
      or after.column_total(column) == before.column_total(column)
  }

  prove every row in 0..after.row_count() {
    @has_noted_row(row) or every column: Int {
      is_stable(gauge, after, row, column) == is_stable(gauge, before, row, column)
    }
  } by {
    if not @has_noted_row(row) { stability_stays(gauge, before, after, row) }
  }

  prove @is_tidy(after)
}

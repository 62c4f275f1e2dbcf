// The terms and lemmas for claims about the forecast. None of this is compiled.
part of forecast

// The pivot is up to date, and the ranking has been told of every change since it last searched.
pub spec fn Forecast.is_sound<A: Arithmetic>(self, gauge: Gauge<A>, grid: Grid<A.Value>) -> Bool {
  (if @pivot is some(pivot) { is_cheapest_stable(gauge, grid, pivot) })
    and (if @ranking is some(ranking) { ranking.is_sound(gauge, grid) })
    and if @source is some(source) { @has_noted_columns_of(grid, source) }
}

// With no ranking, there's nothing to note.
pub spec fn Forecast.has_noted_row(self, row: Int) -> Bool {
  if @ranking is some(ranking) { ranking.has_noted_row(row) }
}

pub spec fn Forecast.has_noted_column(self, column: Int) -> Bool {
  if @ranking is some(ranking) { ranking.has_noted_column(column) }
}

pub spec fn Forecast.has_noted_columns_of<T: Owned + Copy>(self, grid: Grid<T>, row: Int) -> Bool {
  every column: Int {
    if grid.has(row, column) { @has_noted_column(column) }
  }
}

// The ranking has been dropped or has only gained notes.
pub spec fn Forecast.has_ranking_of(self, before: Forecast) -> Bool {
  if @ranking is some(ranking) {
    before.ranking is some(earlier) and ranking.has_notes_of(earlier)
  }
}

// It has the same pivot, but that these two rows and these two columns have changed places.
pub spec fn Forecast.has_moved_pivot(
  self,
  before: Forecast,
  rows: (Int, Int),
  columns: (Int, Int),
) -> Bool {
  was = before.pivot else return @pivot is none
  @pivot is some(pivot)
    and pivot.row == swapped(was.row, rows.0, rows.1)
    and pivot.column == swapped(was.column, columns.0, columns.1)
    and pivot.cost == was.cost
}

pub spec fn Forecast.has_notes_of(self, before: Forecast) -> Bool {
  @has_ranking_of(before) and @source == before.source
}

// Each entry that has changed is in a noted row, and in a column that's noted or is now empty.
pub spec fn Forecast.has_noted_changes<T: Owned + Copy>(
  self,
  before: Grid<T>,
  after: Grid<T>,
) -> Bool {
  if @ranking is some(ranking) { ranking.has_noted_changes(before, after) }
}

pub proof fn Forecast.follows_edit<A: Arithmetic>(
  self,
  earlier: Forecast,
  gauge: Gauge<A>,
  before: Grid<A.Value>,
  after: Grid<A.Value>,
) {
  require before.is_sound(),
    after.is_sound(),
    after.has_size_of(before),
    earlier.is_sound(gauge, before),
    @has_ranking_of(earlier)
  require @has_noted_changes(before, after)
  require @source == earlier.source
    or if @source is some(source) { @has_noted_columns_of(after, source) }
  require if @pivot is some(pivot) { is_cheapest_stable(gauge, after, pivot) }

  claim @is_sound(gauge, after)

  after.entries_are_counted()
  if @ranking is some(ranking) and earlier.ranking is some(was) {
    ranking.follows_edit(was, gauge, before, after)
  }
}

// The pivot is still the cheapest, if the entries have only moved with these two rows and columns.
pub proof fn Forecast.pivot_follows_swaps<A: Arithmetic>(
  self,
  earlier: Forecast,
  gauge: Gauge<A>,
  before: Grid<A.Value>,
  after: Grid<A.Value>,
  rows: (Int, Int),
  columns: (Int, Int),
) {
  require before.is_sound(), after.is_sound(), after.has_swapped(before, rows, columns)
  require earlier.is_sound(gauge, before), @has_moved_pivot(earlier, rows, columns)
  claim if @pivot is some(pivot) { is_cheapest_stable(gauge, after, pivot) }

  after.totals_follow_swaps(before, rows, columns)
  stability_follows_swaps(gauge, before, after, rows, columns)
  after.entries_are_counted()
  prove every row: Int {
    every column: Int {
      if after.has(row, column) {
        cost_of(after, row, column)
          == cost_of(before, swapped(row, rows.0, rows.1), swapped(column, columns.0, columns.1))
      }
    }
  }
}

// The entries are the same, though they may be laid out in another way, or empty lines be retired.
pub proof fn Forecast.follows_no_change<A: Arithmetic>(
  self,
  gauge: Gauge<A>,
  before: Grid<A.Value>,
  after: Grid<A.Value>,
) {
  require before.is_sound(),
    after.is_sound(),
    after.has_size_of(before),
    after.has_emptied(before, -1, -1)
  require @is_sound(gauge, before)
  claim @is_sound(gauge, after)

  @pivot_follows_swaps(self, gauge, before, after, (0, 0), (0, 0))
  @follows_edit(self, gauge, before, after)
}

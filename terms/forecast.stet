// The terms and lemmas for claims about the forecast. None of this is compiled.
part of forecast

// The pivot is up to date, and the ranking has been told of every change since it last searched.
pub spec fn Forecast.is_sound<A: Arithmetic>(self, arithmetic: A, grid: Grid<A.Value>) -> Bool {
  if has_no_negative_magnitude(arithmetic) {
    (if @pivot is some(pivot) { is_cheapest_stable(arithmetic, grid, pivot) })
      and (if @ranking is some(ranking) { ranking.is_sound(arithmetic, grid) })
      and if @source is some(source) { @has_noted_columns_of(grid, source) }
  }
}

// With no ranking, there's nothing to note.
pub spec fn Forecast.has_noted_row(self, row: Int) -> Bool {
  if @ranking is some(ranking) { ranking.has_noted_row(row) }
}

pub spec fn Forecast.has_noted_column(self, column: Int) -> Bool {
  if @ranking is some(ranking) { ranking.has_noted_column(column) }
}

pub spec fn Forecast.has_noted_columns_of<T: Owned + Copy>(self, grid: Grid<T>, row: Int) -> Bool {
  every column: Int {
    if grid.has(row, column) { @has_noted_column(column) }
  }
}

// The pivot is forgotten, and the ranking has been dropped or has only gained notes.
pub spec fn Forecast.has_ranking_of(self, before: Forecast) -> Bool {
  @pivot is none
    and if @ranking is some(ranking) {
      before.ranking is some(earlier) and ranking.has_notes_of(earlier)
    }
}

pub spec fn Forecast.has_notes_of(self, before: Forecast) -> Bool {
  @has_ranking_of(before) and @source == before.source
}

// Each entry that has changed is in a noted row, and in a column that's noted or is now empty.
pub spec fn Forecast.has_noted_changes<T: Owned + Copy>(
  self,
  before: Grid<T>,
  after: Grid<T>,
) -> Bool {
  if @ranking is some(ranking) { ranking.has_noted_changes(before, after) }
}

pub proof fn Forecast.follows_edit<A: Arithmetic>(
  self,
  earlier: Forecast,
  arithmetic: A,
  before: Grid<A.Value>,
  after: Grid<A.Value>,
) {
  require before.is_sound(),
    after.is_sound(),
    after.has_size_of(before),
    earlier.is_sound(arithmetic, before),
    @has_ranking_of(earlier)
  require if has_no_negative_magnitude(arithmetic) { @has_noted_changes(before, after) }
  require @source == earlier.source
    or if @source is some(source) { @has_noted_columns_of(after, source) }
  claim @is_sound(arithmetic, after)

  after.entries_are_counted()
  if has_no_negative_magnitude(arithmetic)
      and @ranking is some(ranking)
      and earlier.ranking is some(was) {
    ranking.follows_edit(was, arithmetic, before, after)
  }
}

proof fn Forecast.follows_layout<A: Arithmetic>(
  self,
  arithmetic: A,
  before: Grid<A.Value>,
  after: Grid<A.Value>,
) {
  require before.is_sound(), after.is_layout_of(before), @is_sound(arithmetic, before)
  claim @is_sound(arithmetic, after)

  prove every row: Int {
    every column: Int {
      is_stable(arithmetic, after, row, column) == is_stable(arithmetic, before, row, column)
    }
  } by {
    stability_stays(arithmetic, before, after, row)
  }

  if has_no_negative_magnitude(arithmetic) and @ranking is some(ranking) {
    ranking.follows_edit(ranking, arithmetic, before, after)
  }
}

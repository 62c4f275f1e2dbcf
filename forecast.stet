// Finds the next pivot as soon as an elimination ends.
//
// Suggesting a pivot and predicting its growth only read the matrix, so they can't keep anything
// for later, or lay anything out. That's done here instead, in case the caller asks. If the caller
// turns out to choose other pivots, it's done only as often as the caller's own edits pay for.

part terms/forecast

import ./arithmetic { Arithmetic }
import ./block { swapped }
import ./gauges { Gauge }
import ./grid { Entry, Grid }
import ./markowitz { Pivot, cost_of }
import ./ranking { Ranking, is_cheapest_stable, is_stable, search_afresh, stability_follows_swaps }
import ./recency { Recency }

// How much unwanted searching is forgiven for each row and column that an elimination changes.
const waste_per_line = 4

// A search may read this many entries for each of those lines, before it counts as strained.
const reads_per_line = 32

// In a matrix with fewer rows, it hardly matters how ties are broken.
const fewest_rows_for_recency = 64

pub type Forecast {
  // It's off while the pivots are known beforehand, and then never searches.
  is_on: Bool,

  // The cheapest entry that's stable at the matrix's threshold, until an entry next changes. If
  // values aren't measured, every entry counts as stable.
  pub readonly pivot: Pivot? = none,

  // The row of the last pivot that was found, whether the caller has retired it, and how many
  // entries were read to find it.
  expected_row: Size? = none,
  was_followed: Bool = false,
  last_work: Int = 0,

  // How much searching has gone unused, and hasn't been forgiven yet.
  waste: Int = 0,

  // The plain search is used while this is none. Once either kind has strained by twice what it
  // costs to rank every row, the other takes over.
  pub readonly ranking: Ranking? = none,
  strain: Int = 0,
  recency: Recency? = none,

  // The last source of `add_row`, whose columns the ranking has been told of.
  pub readonly source: Size? = none,

  // A caller who eliminates by hand has finished when it has retired a row, and has retired or
  // emptied a column. If it retires a line right after a search, and isn't starting on the pivot
  // that was found, that search came too soon, so neither is waited for.
  awaits_row: Bool = true,
  awaits_column: Bool = true,
  lines_changed: Int = 0,
}

pub fn Forecast.new(is_on: Bool = true) -> Forecast {
  claim result.pivot is none and result.ranking is none

  Forecast { is_on }
}

// Every edit to the matrix has to call one of the `note` methods, or the pivot would be out of
// date.

pub inline fn Forecast.note_entry<T: Owned + Copy>(
  edit self,
  grid: Grid<T>,
  row: Size,
  column: Size,
) {
  claim @pivot is none
  claim @has_notes_of(old self) and @has_noted_row(row) and @has_noted_column(column)

  if edit @ranking is some(ranking) {
    ranking.note_row(row)
    ranking.note_column(column)
  }

  @end_notes(grid)
}

pub fn Forecast.note_added_row<T: Owned + Copy>(
  edit self,
  grid: Grid<T>,
  target: Size,
  source: Size,
) {
  claim @pivot is none
  claim @has_ranking_of(old self) and @has_noted_row(target) and @source == source
  claim if grid.is_sound() and old @source != source { @has_noted_columns_of(grid, source) }

  if edit @recency is some(recency) { recency.note_row(target, grid.row_size(target)) }
  is_new_source = replace(edit @source, source) != source
  if edit @ranking is some(ranking) {
    ranking.note_row(target)
    if is_new_source { ranking.note_columns_of(grid, source) }
  }

  @end_notes(grid)
}

// The pivot and the ranking were both for the old gauge. So was any searching that went unused,
// which mustn't hold up the searches that are now wanted.
pub fn Forecast.note_new_gauge(edit self) {
  claim @pivot is none and @ranking is none

  (@pivot, @ranking) = (none, none)
  (@waste, @last_work) = (0, 0)
}

// A swap only gives two lines each other's numbers, so the pivot is kept under its new ones.
pub fn Forecast.note_swapped_rows<T: Owned + Copy>(edit self, grid: Grid<T>, a: Size, b: Size) {
  claim @has_notes_of(old self) and @has_moved_pivot(old self, (a, b), (0, 0))
  claim @has_noted_row(a) and @has_noted_row(b)
  claim if grid.is_sound() {
    @has_noted_columns_of(grid, a) and @has_noted_columns_of(grid, b)
  }

  kept = @pivot
  @note_row(grid, a)
  @note_row(grid, b)
  @pivot = kept.map(pivot => Pivot { ..pivot, row: renumbered(pivot.row, a, b) })
  @expected_row = @expected_row.map(row => renumbered(row, a, b))
  if edit @recency is some(recency) { recency.swap(a, b) }
}

pub fn Forecast.note_swapped_columns<T: Owned + Copy>(edit self, grid: Grid<T>, a: Size, b: Size) {
  claim @has_notes_of(old self) and @has_moved_pivot(old self, (0, 0), (a, b))
  claim @has_noted_column(a) and @has_noted_column(b)
  claim if grid.is_sound() {
    every row: Int {
      if grid.has(row, a) or grid.has(row, b) { @has_noted_row(row) }
    }
  }

  kept = @pivot
  @note_column(grid, a)
  @note_column(grid, b)
  @pivot = kept.map(pivot => Pivot { ..pivot, column: renumbered(pivot.column, a, b) })
}

fn renumbered(line: Size, a: Size, b: Size) -> Size {
  if line == a { b } else if line == b { a } else { line }
}

fn Forecast.note_row<T: Owned + Copy>(edit self, grid: Grid<T>, row: Size) {
  claim @has_notes_of(old self) and @has_noted_row(row)
  claim if grid.is_sound() { @has_noted_columns_of(grid, row) }

  if edit @ranking is some(ranking) {
    ranking.note_row(row)
    ranking.note_columns_of(grid, row)
  }

  @end_notes(grid)
}

fn Forecast.note_column<T: Owned + Copy>(edit self, grid: Grid<T>, column: Size) {
  claim @has_notes_of(old self) and @has_noted_column(column)
  claim if grid.is_sound() {
    every row: Int {
      if grid.has(row, column) { @has_noted_row(row) }
    }
  }

  if edit @ranking is some(ranking) {
    ranking.note_column(column)
    ranking.note_rows_of(grid, column)
  }

  @end_notes(grid)
}

pub fn Forecast.note_retired_row<T: Owned + Copy>(
  edit self,
  grid: Grid<T>,
  row: Size,
  entries: [Entry<T>],
) {
  claim @pivot is none
  claim @has_notes_of(old self) and @has_noted_row(row)
  claim every entry in entries { @has_noted_column(entry.column) }

  @awaits_row = false
  if @pivot is not none or entries.any(entry => grid.column_size(entry.column) == 0) {
    @awaits_column = false
  }

  if row == @expected_row { @was_followed = true }
  @lines_changed += entries.size + 1
  if edit @ranking is some(ranking) {
    ranking.note_row(row)
    for entry in entries { ranking.note_column(entry.column) }
  }

  @end_notes(grid)
}

pub fn Forecast.note_retired_column<T: Owned + Copy>(
  edit self,
  grid: Grid<T>,
  column: Size,
  entries: [Entry<T>],
) {
  claim @pivot is none and @has_notes_of(old self)
  claim every entry in entries { @has_noted_row(entry.row) }

  if edit @recency is some(recency) {
    for entry in entries { recency.note_row(entry.row, grid.row_size(entry.row)) }
  }

  @awaits_column = false
  if @pivot is some(pivot) and pivot.column != column { @awaits_row = false }
  @lines_changed += entries.size + 1
  if edit @ranking is some(ranking) {
    for entry in entries { ranking.note_row(entry.row) }
  }

  @end_notes(grid)
}

inline fn Forecast.end_notes<T: Owned + Copy>(edit self, grid: Grid<T>) {
  claim @pivot is none
    and @source == old @source
    and (@ranking is none or identical(@ranking, old @ranking))

  @pivot = none

  // By now it's quicker to rank the rows again, if there's ever another search.
  if @ranking is some(ranking) and ranking.change_count() > ranking_cost(grid) { @ranking = none }
}

fn ranking_cost<T: Owned + Copy>(grid: Grid<T>) -> Int {
  grid.size() + grid.row_count() + grid.column_count()
}

// Looks for the next pivot, if an elimination has just ended.
pub fn Forecast.update<A: Arithmetic>(edit self, gauge: Gauge<A>, edit grid: Grid<A.Value>) {
  claim if (old grid).is_sound() { grid.is_layout_of(old grid) }
  claim if (old grid).is_sound() and (old self).is_sound(gauge, old grid) { @is_sound(gauge, grid) }

  if @awaits_row or @awaits_column or not @is_on { return }
  (@awaits_row, @awaits_column, @expected_row) = (true, true, none)
  was_followed = replace(edit @was_followed, false)
  lines_changed = replace(edit @lines_changed, 0)
  if not was_followed { @waste += @last_work }
  @waste = max(@waste - lines_changed * waste_per_line, 0)
  @last_work = 0
  @source = none
  if @waste > ranking_cost(grid) {
    @ranking = none
    return
  }

  if grid.is_all_dense() {
    (@ranking, @strain) = (none, 0)
  } else if @strain > 2 * ranking_cost(grid) {
    @switch_searches(gauge, grid)
  }

  @search(gauge, grid)
  @strain = max(@strain + @last_work - lines_changed * reads_per_line, 0)
  pivot = @pivot else return
  @expected_row = pivot.row
  if was_followed { grid.prepare_for(pivot.row, pivot.column) }
  proof if (old grid).is_sound() and (old self).is_sound(gauge, old grid) {
    @follows_no_change(gauge, old grid, grid)
  }
}

inline fn Forecast.search<A: Arithmetic>(edit self, gauge: Gauge<A>, grid: Grid<A.Value>) {
  claim if grid.is_sound() and (old self).is_sound(gauge, grid) and old @source is none {
    @is_sound(gauge, grid)
  }

  if edit @ranking is some(ranking) {
    @pivot = ranking.cheapest(gauge, grid, edit @last_work)
    return
  }

  if @recency is none and grid.row_count() >= fewest_rows_for_recency {
    @recency = Recency.new(grid.row_count())
  }

  favorite = if edit @recency is some(recency) {
    recency.latest_of_emptiest(grid.row_groups)
  } else {
    none
  }

  @pivot = search_afresh(gauge, grid, favorite, edit @last_work)
}

pub fn Forecast.switch_searches<A: Arithmetic>(edit self, gauge: Gauge<A>, grid: Grid<A.Value>) {
  claim @source is none
  claim if grid.is_sound() and (old self).is_sound(gauge, grid) { @is_sound(gauge, grid) }

  @ranking = if @ranking is none { Ranking.new(gauge, grid) } else { none }
  (@strain, @source) = (0, none)
}

// Finds the next pivot as soon as an elimination ends.
//
// Suggesting a pivot and predicting its growth only read the matrix, so they can't keep anything
// for later, or lay anything out. That's done here instead, in case the caller asks. If the caller
// turns out to choose other pivots, it's done only as often as the caller's own edits pay for.

import ./arithmetic { Arithmetic }
import ./grid { Grid }
import ./markowitz { Pivot, usual_threshold }

// How much unwanted searching is forgiven for each row and column that an elimination changes.
const waste_per_line = 4

pub type Forecast {
  // The cheapest entry that's stable at the usual threshold, until the matrix next changes. If the
  // arithmetic has no `known_magnitude`, every entry counts as stable.
  pub readonly pivot: Pivot? = none,

  // The row of the last pivot that was found, and how many entries were read to find it.
  expected_row: Size? = none,
  last_work: Int = 0,

  // How much searching has gone unused, and hasn't been forgiven yet.
  waste: Int = 0,

  // A caller who eliminates by hand has finished when it has retired both a row and a column.
  retired_row: Size? = none,
  has_retired_column: Bool = false,
  lines_changed: Int = 0,
}

pub fn Forecast.new() -> Forecast { Forecast {} }

// Every edit to the matrix has to call one of these.

pub inline fn Forecast.note_edit(edit self) { @pivot = none }

pub fn Forecast.note_retired_row(edit self, row: Size, size: Size) {
  @pivot = none
  @retired_row = row
  @lines_changed += size + 1
}

pub fn Forecast.note_retired_column(edit self, size: Size) {
  @pivot = none
  @has_retired_column = true
  @lines_changed += size + 1
}

// Looks for the next pivot, if an elimination has just ended.
pub fn Forecast.update<A: Arithmetic>(edit self, arithmetic: A, edit grid: Grid<A.Value>) {
  if @retired_row is none or not @has_retired_column { return }
  was_followed = @expected_row.take() == @retired_row.take()
  lines_changed = replace(edit @lines_changed, 0)
  @has_retired_column = false
  if not was_followed { @waste += @last_work }
  @waste = max(@waste - lines_changed * waste_per_line, 0)
  @last_work = 0
  if @waste > grid.size { return }

  @pivot = markowitz.cheapest_stable(grid, usual_threshold, edit @last_work, value => {
    arithmetic.known_magnitude(value) else 0.0
  })

  pivot = @pivot else return
  @expected_row = pivot.row
  if was_followed { grid.prepare_for(pivot.row, pivot.column) }
}

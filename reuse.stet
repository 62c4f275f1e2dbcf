// Factors a matrix with the pivots of earlier factors, which saves searching for them.
part of elimination

// A pivot below this share of its row's largest entry loses more digits than refining is sure to
// win back. New values often put thousands below the usual threshold, and passing over all of those
// would create several times the entries.
const lenient_threshold = 1e-6

// Old pivots are given up for a fresh search if they multiply the factors' entries by more than
// this. With few entries there's little time to lose, so they're always kept.
const most_growth = 2
const few_entries = 1_000_000

// Takes the earlier factors' pivots in their order, but for any that are now zero or too small, and
// searches what's left. The two need as many rows and columns, and the same ones retired.
pub fn Matrix.factor_reusing<A: Solvable>(self, earlier: Factors<A>) -> Factors<A> {
  claim @has_rows(result.by_row) and @has_columns(result.by_column, @row_count())
  claim identical(result.triangles.arithmetic, @arithmetic)
  claim result.threshold == max(@threshold, earlier.threshold)

  // Factors of another shape never get through.
  claim @has_lines_of(earlier)

  by_row = @row_equations()
  by_column = @column_equations(by_row)
  if not (by_row.has_shape_of(earlier.by_row) and by_column.has_shape_of(earlier.by_column)) {
    panic("reused factors need as many rows and columns as the matrix, and the same ones retired")
  }

  threshold = max(@threshold, earlier.threshold)
  factored = @reuse(earlier.triangles, threshold) else @search_at(threshold)
  Factors { threshold, by_row, by_column, triangles: factored }
}

fn Matrix.search_at<A: Solvable>(take self, threshold: Threshold) -> Triangles<A> {
  claim identical(result.arithmetic, old @arithmetic)

  var matrix = take self
  matrix.set_threshold(threshold)
  matrix.eliminate_all()
}

// Where a column is left free, the pivots decide which of many solutions is given. Small ones could
// make it huge, which no refining would mend, so there they have to meet the threshold.
fn Matrix.reuse<A: Solvable>(self, earlier: Triangles<A>, threshold: Threshold) -> Triangles<A>? {
  claim if result is some(reused) { identical(reused.arithmetic, @arithmetic) }

  unknown_count = @active_columns().size
  if not A.is_exact and earlier.steps.size == unknown_count {
    lenient = try @replay(earlier, threshold, least: min(threshold, lenient_threshold))
    if lenient.steps.size == unknown_count { return lenient }
  }

  @replay(earlier, threshold, least: threshold)
}

// Takes each earlier pivot that's stable at `least`, and then searches at `threshold`. It returns
// none as soon as the pivots turn out to create too many entries.
fn Matrix.replay<A: Solvable>(
  take self,
  earlier: Triangles<A>,
  threshold: Threshold,
  least: Threshold,
) -> Triangles<A>? {
  claim if result is some(reused) { identical(reused.arithmetic, old @arithmetic) }

  var matrix = take self, steps = List<Step<A.Value>>(), taken_out = 0

  // This goes by the last search, or else the factors could double at each reuse.
  searched_size = earlier.searched_size else earlier.entry_count()
  most_entries = max(most_growth * (searched_size + matrix.entry_count()), few_entries)
  matrix.set_threshold(threshold)
  matrix.set_looking_ahead(false)
  for earlier_step in earlier.steps {
    (row, column) = (earlier_step.pivot.row, earlier_step.pivot.column)
    if not matrix.is_stable_entry(row, column, least) { continue }

    // A single step fills its whole front, which could take more memory than there is.
    front_size = matrix.row_size(row) * matrix.column_size(column)
    if taken_out + max(matrix.entry_count(), front_size) > most_entries { return none }
    step = matrix.eliminate(row, column)
    taken_out += entries_in(step)
    steps.push(step)
  }

  replayed_size = taken_out + matrix.entry_count()
  matrix.set_looking_ahead(true)
  whole = matrix.eliminate_all(steps)
  searched_growth = max(whole.entry_count() - replayed_size, 0)
  Triangles { ..whole, searched_size: searched_size + searched_growth }
}

fn Matrix.is_stable_entry<A: Solvable>(
  self,
  row: Size,
  column: Size,
  threshold: Threshold,
) -> Bool {
  value = @get(row, column) else return false
  if A.is_exact { return true }
  gauge = @gauge_at(threshold)
  (largest, _) = markowitz.largest_in_row(@grid, row, gauge)
  not markowitz.is_tiny(gauge.magnitude(value), threshold, largest)
}

fn Matrix.set_looking_ahead(edit self, is_on: Bool) { @forecast = Forecast.new(is_on) }

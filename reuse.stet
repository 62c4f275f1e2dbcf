// Factors a matrix with the pivots of earlier factors, which saves searching for them.
part of elimination

// A pivot below this share of its row's largest entry loses more digits than refining is sure to
// win back. New values often put thousands below the usual threshold, and passing over all of those
// would create several times the entries.
const lenient_threshold = 1e-6

// Takes the earlier factors' pivots in their order, but for any that are now zero or too small, and
// searches what's left. The two need as many rows and columns, and the same ones retired.
pub fn Matrix.factor_reusing<A: Solvable>(self, earlier: Factors<A>) -> Factors<A> {
  by_row = @row_equations()
  by_column = @column_equations(by_row)
  if not (by_row.has_shape_of(earlier.by_row) and by_column.has_shape_of(earlier.by_column)) {
    panic("reused factors need as many rows and columns as the matrix, and the same ones retired")
  }

  threshold = max(@threshold, earlier.threshold)
  Factors { threshold, by_row, by_column, triangles: @reuse(earlier.triangles.steps, threshold) }
}

// Where a column is left free, the pivots decide which of many solutions is given. Small ones could
// make it huge, which no refining would mend, so there they have to meet the threshold.
fn Matrix.reuse<A: Solvable>(self, earlier: [Step<A.Value>], threshold: Threshold) -> Triangles<A> {
  unknown_count = @active_columns().size
  if not A.is_exact and earlier.size == unknown_count {
    triangles = @replay(earlier, threshold, least: min(threshold, lenient_threshold))
    if triangles.steps.size == unknown_count { return triangles }
  }

  @replay(earlier, threshold, least: threshold)
}

// Takes each earlier pivot that's stable at `least`, and then searches at `threshold`.
fn Matrix.replay<A: Solvable>(
  take self,
  earlier: [Step<A.Value>],
  threshold: Threshold,
  least: Threshold,
) -> Triangles<A> {
  var matrix = take self, steps = List<Step<A.Value>>()
  matrix.set_threshold(threshold)
  matrix.set_looking_ahead(false)
  for step in earlier {
    (row, column) = (step.pivot.row, step.pivot.column)
    if matrix.is_stable_entry(row, column, least) { steps.push(matrix.eliminate(row, column)) }
  }

  matrix.set_looking_ahead(true)
  Triangles { ..matrix.eliminate_all(steps), is_reused: true }
}

fn Matrix.is_stable_entry<A: Solvable>(
  self,
  row: Size,
  column: Size,
  threshold: Threshold,
) -> Bool {
  value = @get(row, column) else return false
  if A.is_exact { return true }
  gauge = @gauge_at(threshold)
  (largest, _) = markowitz.largest_in_row(@grid, row, gauge)
  not markowitz.is_tiny(gauge.magnitude(value), threshold, largest)
}

fn Matrix.set_looking_ahead(edit self, is_on: Bool) { @forecast = Forecast.new(is_on) }

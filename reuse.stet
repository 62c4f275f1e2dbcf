// Factors a matrix with the pivots of earlier factors, which saves searching for them.
part of elimination

// Takes the earlier factors' pivots in their order, but for any that are now zero, and searches
// what's left. The two need as many rows and columns, and the same ones retired.
pub fn Matrix.factor_reusing<A: Solvable>(self, earlier: Factors<A>) -> Factors<A> {
  by_row = @row_equations()
  by_column = @column_equations(by_row)
  if not (by_row.has_shape_of(earlier.by_row) and by_column.has_shape_of(earlier.by_column)) {
    panic("reused factors need as many rows and columns as the matrix, and the same ones retired")
  }

  threshold = max(@threshold, earlier.threshold)
  Factors { threshold, by_row, by_column, triangles: @replay(earlier.triangles.steps, threshold) }
}

fn Matrix.replay<A: Solvable>(
  take self,
  earlier: [Step<A.Value>],
  threshold: Threshold,
) -> Triangles<A> {
  var matrix = take self, steps = List<Step<A.Value>>()
  matrix.set_threshold(threshold)
  matrix.set_looking_ahead(false)
  for step in earlier {
    (row, column) = (step.pivot.row, step.pivot.column)
    if matrix.has(row, column) { steps.push(matrix.eliminate(row, column)) }
  }

  matrix.set_looking_ahead(true)
  matrix.eliminate_all(steps)
}

fn Matrix.set_looking_ahead(edit self, is_on: Bool) { @forecast = Forecast.new(is_on) }

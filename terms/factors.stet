// The terms that the claims about solving are written in. None of this is compiled.
part of elimination

// There's an equation for each active row, which has that row's entries, once each.
spec fn Matrix.has_rows(self, system: Equations<A.Value>) -> Bool {
  system.rows.size == @row_count() and every row in 0..@row_count() {
    (system.rows[row] is not none) == @is_active_row(row)
      and if system.rows[row] is some(entries) { @grid.is_row_without(row, -1, entries) }
  }
}

// The same for the columns, up to this row. Their entries have their two numbers exchanged.
spec fn Matrix.has_columns(self, system: Equations<A.Value>, end: Int) -> Bool {
  system.rows.size == @column_count() and every column in 0..@column_count() {
    (system.rows[column] is not none) == @is_active_column(column)
      and if system.rows[column] is some(entries) { @is_column_until(column, entries, end) }
  }
}

spec fn Matrix.is_column_until(self, column: Int, entries: [Entry<A.Value>], end: Int) -> Bool {
  (every entry in entries {
    entry.row == column
      and entry.column < end
      and identical(@at(entry.column, column), some(entry.value))
  })
    and grid.has_distinct_columns(entries)
    and every row in 0..end {
      if @at(row, column) is not none {
        any entry in entries { entry.column == row }
      }
    }
}

// The factors have as many rows and columns, and the same ones are retired.
spec fn Matrix.has_lines_of<A: Solvable>(self, factors: Factors<A>) -> Bool {
  (rows, columns) = (factors.by_row.rows, factors.by_column.rows)
  rows.size == @row_count()
    and columns.size == @column_count()
    and (every row in 0..rows.size { (rows[row] is not none) == @is_active_row(row) })
    and every column in 0..columns.size {
      (columns[column] is not none) == @is_active_column(column)
    }
}

// No reused pivots or lax threshold can be to blame for a poor answer.
spec fn Factors.are_strictest(self) -> Bool {
  @threshold == 1.0 and @triangles.searched_size is none
}

// The two have the same equations and arithmetic.
spec fn Factors.has_system_of(self, before: Factors<A>) -> Bool {
  identical(@by_row, before.by_row)
    and identical(@by_column, before.by_column)
    and identical(@triangles.arithmetic, before.triangles.arithmetic)
}

// This is apart from the code's own choice, so that a slip there can't change both.
spec fn Factors.system(self, form: Form) -> Equations<A.Value> {
  if form is :plain { @by_row } else { @by_column }
}

// An answer passes the checks against the equations that were factored.
spec fn Factors.accepts(
  self,
  form: Form,
  right_side: [A.Value],
  tolerance: F64,
  answer: Answer<A.Value>,
) -> Bool {
  if A.is_exact { return @is_exact_answer(form, right_side, answer) }
  @is_close_answer(form, right_side, tolerance, answer)
}

spec fn Factors.is_exact_answer(
  self,
  form: Form,
  right_side: [A.Value],
  answer: Answer<A.Value>,
) -> Bool {
  (arithmetic, system) = (@triangles.arithmetic, @system(form))
  answer.error == 0.0
    and equations.first_unmet(arithmetic, system, answer.unknowns, right_side) returns _
    and equations.first_unmet(arithmetic, system, answer.unknowns, right_side) is none
}

spec fn Factors.is_close_answer(
  self,
  form: Form,
  right_side: [A.Value],
  tolerance: F64,
  answer: Answer<A.Value>,
) -> Bool {
  (arithmetic, system) = (@triangles.arithmetic, @system(form))
  @has_true_error(form, right_side, answer)
    and answer.error <= tolerance
    and equations.is_nearly_null(arithmetic, system, answer.unknowns, tolerance) returns _
    and not equations.is_nearly_null(arithmetic, system, answer.unknowns, tolerance)
}

spec fn Factors.has_true_error(
  self,
  form: Form,
  right_side: [A.Value],
  answer: Answer<A.Value>,
) -> Bool {
  (arithmetic, system) = (@triangles.arithmetic, @system(form))
  equations.error_of(arithmetic, system, answer.unknowns, right_side) returns _
    and identical(
      equations.error_of(arithmetic, system, answer.unknowns, right_side),
      some(answer.error),
    )
}

spec fn Factors.is_evidence(
  self,
  form: Form,
  right_side: [A.Value],
  multipliers: [A.Value],
) -> Bool {
  (arithmetic, transposed) =
    (@triangles.arithmetic, if form is :plain { @by_column } else { @by_row })
  equations.is_contradiction(arithmetic, transposed, multipliers, right_side) returns _
    and equations.is_contradiction(arithmetic, transposed, multipliers, right_side)
}

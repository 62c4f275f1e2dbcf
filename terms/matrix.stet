// The terms that the matrix's claims are written in. None of this is compiled.
part of elimination

// The value at a place, or none for a zero.
spec fn Matrix.at(self, row: Size, column: Size) -> A.Value? { @grid.get(row, column) }

// The two have the same arithmetic, and as many rows and columns.
spec fn Matrix.has_size_of(self, before: Matrix<A>) -> Bool {
  identical(@arithmetic, before.arithmetic)
    and @row_count() == before.row_count()
    and @column_count() == before.column_count()
}

// The same rows and columns are retired too.
spec fn Matrix.has_shape_of(self, before: Matrix<A>) -> Bool {
  @has_size_of(before)
    and (every row in 0..@row_count() { @is_active_row(row) == before.is_active_row(row) })
    and every column in 0..@column_count() {
      @is_active_column(column) == before.is_active_column(column)
    }
}

// This row and this column are now retired, as well as those that were before.
spec fn Matrix.has_retired(self, before: Matrix<A>, row: Size?, column: Size?) -> Bool {
  @has_size_of(before)
    and (every r in 0..@row_count() { @is_active_row(r) == (before.is_active_row(r) and row != r) })
    and every c in 0..@column_count() {
      @is_active_column(c) == (before.is_active_column(c) and column != c)
    }
}

spec fn Matrix.differs_only_at(self, before: Matrix<A>, row: Size, column: Size) -> Bool {
  @has_shape_of(before) and every r in 0..@row_count() {
    every c in 0..@column_count() {
      (r == row and c == column) or identical(@at(r, c), before.at(r, c))
    }
  }
}

// What the place (r, c) holds after an elimination with the pivot at (row, column).
spec fn Matrix.eliminated<A: Field>(self, row: Size, column: Size, r: Size, c: Size) -> A.Value? {
  if r == row or c == column { return none }
  if @at(row, column) is some(pivot)
      and @at(r, column) is some(below)
      and @at(row, c) is some(beside) {
    factor = @arithmetic.negate(@arithmetic.divide(below, pivot))
    return plus(@arithmetic, @at(r, c), @arithmetic.multiply(factor, beside))
  }

  @at(r, c)
}

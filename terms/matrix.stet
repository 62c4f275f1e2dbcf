// The terms that the matrix's claims are written in. None of this is compiled.
part of elimination

// The value at a place, or none for a zero.
pub spec fn Matrix.at(self, row: Int, column: Int) -> A.Value? { @grid.at(row, column) }

// The number of places in a line where there's a value.
spec fn Matrix.entries_in_row(self, row: Int) -> Int { @grid.row_total(row) }
spec fn Matrix.entries_in_column(self, column: Int) -> Int { @grid.column_total(column) }

// The two have the same arithmetic and threshold, and as many rows and columns.
spec fn Matrix.has_size_of(self, before: Matrix<A>) -> Bool {
  identical(@arithmetic, before.arithmetic)
    and @threshold == before.threshold
    and @row_count() == before.row_count()
    and @column_count() == before.column_count()
}

// The same rows and columns are retired too.
spec fn Matrix.has_shape_of(self, before: Matrix<A>) -> Bool {
  @has_size_of(before)
    and (every row in 0..@row_count() { @is_active_row(row) == before.is_active_row(row) })
    and every column in 0..@column_count() {
      @is_active_column(column) == before.is_active_column(column)
    }
}

// This row and this column are now retired, as well as those that were before.
spec fn Matrix.has_retired(self, before: Matrix<A>, row: Size?, column: Size?) -> Bool {
  @has_size_of(before)
    and (every r in 0..@row_count() { @is_active_row(r) == (before.is_active_row(r) and row != r) })
    and every c in 0..@column_count() {
      @is_active_column(c) == (before.is_active_column(c) and column != c)
    }
}

spec fn Matrix.differs_only_at(self, before: Matrix<A>, row: Size, column: Size) -> Bool {
  @has_shape_of(before) and every r in 0..@row_count() {
    every c in 0..@column_count() {
      (r == row and c == column) or identical(@at(r, c), before.at(r, c))
    }
  }
}

// What the place (r, c) holds after an elimination with the pivot at (row, column).
spec fn Matrix.eliminated<A: Field>(self, row: Size, column: Size, r: Size, c: Size) -> A.Value? {
  if r == row or c == column { return none }
  if @at(row, column) is some(pivot)
      and @at(r, column) is some(below)
      and @at(row, c) is some(beside) {
    factor = negation_of(@arithmetic, ratio_of(@arithmetic, below, pivot))
    return plus(@arithmetic, @at(r, c), product_of(@arithmetic, factor, beside))
  }

  @at(r, c)
}

// If the arithmetic has an `exact_inverse` of this entry, it really is exact.
spec fn Matrix.can_divide_by<A: Field>(self, row: Size, column: Size) -> Bool {
  if @at(row, column) is some(pivot) { has_true_inverse(@arithmetic, pivot) }
}

spec fn Matrix.are_multipliers<A: Field>(
  self,
  pivot: Entry<A.Value>,
  entries: [Entry<A.Value>],
) -> Bool {
  (every entry in entries {
    entry.column == pivot.column
      and entry.row != pivot.row
      and not counts_as_zero(@arithmetic, entry.value)
      and @at(entry.row, entry.column) is some(below)
      and identical(entry.value, ratio_of(@arithmetic, below, pivot.value))
  })
    and grid.has_distinct_rows(entries)
    and every row in 0..@row_count() {
      if row != pivot.row
          and @at(row, pivot.column) is some(below)
          and not counts_as_zero(@arithmetic, ratio_of(@arithmetic, below, pivot.value)) {
        any entry in entries { entry.row == row }
      }
    }
}

// Pivots

// What the forecast judges entries by.
spec fn Matrix.gauge(self) -> Gauge<A> {
  Gauge { arithmetic: @arithmetic, threshold: @threshold, is_measured: @is_measured == true }
}

// The number of other entries in a place's row, times the number of others in its column.
spec fn Matrix.cost(self, row: Int, column: Int) -> Int {
  (@entries_in_row(row) - 1) * (@entries_in_column(column) - 1)
}

// There's an entry at this place, and it isn't less than the threshold times any in its row.
spec fn Matrix.is_stable<A: Measured>(self, row: Int, column: Int, threshold: F64) -> Bool {
  @at(row, column) is some(value) and every c: Int {
    if @at(row, c) is some(other) {
      not (magnitude_of(@arithmetic, value) < threshold * magnitude_of(@arithmetic, other))
    }
  }
}

// The matrix's claims don't need these two, but an importer's own claims may name them.

// `known_magnitude` does what it promises, for an arithmetic that may not be `Measured`.
pub spec fn knows_all_magnitudes_or_none<A: Arithmetic>(arithmetic: A) -> Bool {
  (every value: A.Value { arithmetic.known_magnitude(value) is none }) or every value: A.Value {
    arithmetic.known_magnitude(value) is some(size) and not (size < 0.0)
  }
}

// No magnitude is negative, and `known_magnitude` returns each one or none at all.
pub spec fn has_true_magnitudes<A: Measured>(arithmetic: A) -> Bool {
  (every value: A.Value { not (arithmetic.magnitude(value) < 0.0) })
    and ((every value: A.Value { arithmetic.known_magnitude(value) is none })
      or every value: A.Value {
        identical(arithmetic.known_magnitude(value), some(arithmetic.magnitude(value)))
      })
}

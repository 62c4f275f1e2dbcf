// This file is only here for its proofs, and the package's users can't import it.
import ./arithmetic { Arithmetic, Field, Floats, Measured, Modulo, Solvable }
import ./elimination { Matrix, Pivot, has_true_magnitudes, knows_all_magnitudes_or_none }
import ./gauges { magnitude_of }
import ./terms/sums { has_true_inverse }

// A function that takes a closure is only proved for the closures that it's given. This one stands
// for every consistent test, since each of those accepts some set of places.
pub fn suggest_among<A: Arithmetic>(matrix: Matrix<A>, accepted: Set<(Size, Size)>) -> Pivot? {
  claim if result is some(pivot) { accepted.has((pivot.row, pivot.column)) }

  matrix.suggest_pivot((row, column, _) => accepted.has((row, column)))
}

// The same, for `any_in_row`.
pub fn has_any_of<A: Arithmetic>(matrix: Matrix<A>, row: Size, columns: Set<Size>) -> Bool {
  require row < matrix.row_count()
  claim result == any column in 0..matrix.column_count() {
    columns.has(column) and matrix.at(row, column) is not none
  }

  matrix.any_in_row(row, (column, _) => columns.has(column))
}

// The package's own arithmetics do what their optional members promise.

pub proof fn floats_keep_their_promises(divisor: F64) {
  claim knows_all_magnitudes_or_none(Floats {}) and has_true_magnitudes(Floats {})
  claim every value: F64 { identical(magnitude_of(Floats {}, value), value.abs()) }
  claim has_true_inverse(Floats {}, divisor)
}

pub proof fn remainders_keep_their_promises(field: Modulo, divisor: u32) {
  claim knows_all_magnitudes_or_none(field)
  claim if not field.is_zero(divisor) { has_true_inverse(field, divisor) }
}

// A generic proof assumes that an arithmetic never panics, but an importer has to prove the rules
// for its own. Each function of this one can overflow or divide by zero.
pub data Fragile { modulus: Int }

pub Fragile is Arithmetic, Field, Measured, Solvable {
  Value = Int

  fn is_zero(self, value: Int) -> Bool { value % @modulus == 0 }
  fn add(self, a: Int, b: Int) -> Int { a + b }
  fn multiply(self, a: Int, b: Int) -> Int { a * b }
  fn negate(self, value: Int) -> Int { -value }
  fn divide(self, dividend: Int, divisor: Int) -> Int { dividend * divisor.pow(@modulus - 2) }
  fn exact_inverse(self, divisor: Int) -> Int? { divisor.pow(@modulus - 2) }
  fn magnitude(self, value: Int) -> F64 { F64((value % @modulus).abs()) }
  fn known_magnitude(self, value: Int) -> F64? { F64(value.abs()) }
  fn zero(self) -> Int { 0 }
  fn one(self) -> Int { 1 % @modulus }
}

// Its `known_magnitude` is wrong too, and pivots are still judged by its `magnitude`.
pub proof fn known_magnitude_is_not_believed(fragile: Fragile, value: Int) {
  claim if fragile.magnitude(value) returns size { identical(magnitude_of(fragile, value), size) }
}

// It makes each call that uses the arithmetic, so that those are proved for this one.
pub fn use_fragile(edit matrix: Matrix<Fragile>, value: Int) {
  matrix.set(0, 0, value)
  matrix.add(1, 0, value)
  matrix.scale_row(0, value)
  matrix.add_row(1, 0, value)
  matrix.swap_rows(0, 1)
  matrix.swap_columns(0, 1)
  matrix.set_threshold(0.5)
  _ = matrix.eliminate(0, 0)
  _ = matrix.retire_row(1)
  _ = matrix.retire_column(1)
  _ = matrix.suggest_pivot((_, _, _) => true)
  _ = matrix.suggest_stable_pivot()
  var factors = matrix.factor_reusing(matrix.factor())
  _ = factors.solve(List.filled(factors.row_count(), value)) catch _ {}
  _ = factors.solve_transposed(List.filled(factors.column_count(), value)) catch _ {}
}

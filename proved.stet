// This file is only here for its proofs, and the package's users can't import it.
import ./arithmetic { Arithmetic }
import ./elimination { Matrix, Pivot }

// A function that takes a closure is only proved for the closures that it's given. This one stands
// for every consistent test, since each of those accepts some set of places.
pub fn suggest_among<A: Arithmetic>(matrix: Matrix<A>, accepted: Set<(Size, Size)>) -> Pivot? {
  tested claim if result is some(pivot) { accepted.has((pivot.row, pivot.column)) }

  matrix.suggest_pivot((row, column, _) => accepted.has((row, column)))
}

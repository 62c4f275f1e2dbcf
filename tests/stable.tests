// Checks `suggest_stable_pivot` against its definition, on short rows and long ones.
import elimination { Entry, Matrix }
import random
import elimination/arithmetic { Floats }

// Rows of anything from no entries to about 80, whose values differ widely in size.
fn uneven_matrix(seed: u64) -> Matrix<Floats> {
  var matrix = Matrix.new(6, 100, Floats {}), rng = random.new(seed)
  for row in 0..6 {
    for _ in 0..rng.below(160) {
      matrix.set(row, rng.below(100), (rng.float() - 0.5) * 10.0.powi(rng.below(8) - row))
    }
  }

  matrix
}

fn is_stable(matrix: Matrix<Floats>, entry: Entry<F64>, threshold: F64) -> Bool {
  matrix.row(entry.row).all(other => entry.value.abs() >= threshold * other.value.abs())
}

fn cost(matrix: Matrix<Floats>, entry: Entry<F64>) -> Int {
  (matrix.row(entry.row).size - 1) * (matrix.column(entry.column).size - 1)
}

test "a stable pivot is the cheapest entry that's large enough" (seed: u64) {
  var matrix = uneven_matrix(seed)
  threshold: elimination.Threshold = if seed % 2 == 0 { 0.1 } else { 1.0 }
  while matrix.suggest_stable_pivot(threshold) is some(pivot) {
    stable = matrix.active_rows()
      .flat_map(row => matrix.row(row))
      .filter(entry => is_stable(matrix, entry, threshold))
    expect stable.any(entry => entry.row == pivot.row and entry.column == pivot.column)
    expect stable.map(entry => cost(matrix, entry)).min() == pivot.cost
    _ = matrix.eliminate(pivot.row, pivot.column)
  }

  expect matrix.entry_count() == 0
}

// If each refusal read the row again, this would take minutes.
test "one large entry is found among many tiny ones" {
  // Trying the claims copies this whole matrix at each of the first few hundred edits.
  set_time_limit(30s)
  var matrix = Matrix.new(1, 1_000_000, Floats {})
  for column in 0..1_000_000 { matrix.set(0, column, 0.001) }
  matrix.set(0, 500_000, 1.0)
  expect matrix.suggest_stable_pivot()?.column == 500_000
}

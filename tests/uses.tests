// Uses the package as different kinds of solver would.
import big { Integer }
import elimination { Matrix, Pivot }
import random
import elimination/arithmetic { Arithmetic, Floats, Measured }

data Integers {}

Integers is Arithmetic {
  Value = Integer

  fn is_zero(self, value: Integer) -> Bool { value.is_zero() }
  fn add(self, a: Integer, b: Integer) -> Integer { a.add(b) }
  fn multiply(self, a: Integer, b: Integer) -> Integer { a.mul(b) }
}

test "big integers are eliminated without dividing" {
  large = Integer.from_int(1 << 62)
  var matrix = Matrix.new(2, 2, Integers {})
  matrix.set(0, 0, large)
  matrix.set(0, 1, Integer.from_int((1 << 62) + 1))
  matrix.set(1, 0, Integer.from_int((1 << 62) - 1))
  matrix.set(1, 1, large)
  matrix.scale_row(1, large)
  matrix.add_row(1, 0, Integer.from_int(1 - (1 << 62)))
  expect matrix.get(1, 0) is none and matrix.get(1, 1) == Integer.from_int(1)
}

data WholeNumbers {}

WholeNumbers is Arithmetic, Measured {
  Value = Int

  fn is_zero(self, value: Int) -> Bool { value == 0 }
  fn add(self, a: Int, b: Int) -> Int { a + b }
  fn multiply(self, a: Int, b: Int) -> Int { a * b }
  fn magnitude(self, value: Int) -> F64 { F64(value.abs()) }
  fn known_magnitude(self, value: Int) -> F64? { F64(value.abs()) }
}

test "whole numbers have stable pivots" {
  var matrix = Matrix.new(2, 2, WholeNumbers {}), pivots = List<Pivot>()
  matrix.set(0, 0, 1)
  matrix.set(0, 1, -20)
  matrix.set(1, 1, 3)
  while matrix.suggest_stable_pivot() is some(pivot) {
    pivots.push(pivot)
    _ = matrix.retire_row(pivot.row)
    _ = matrix.retire_column(pivot.column)
  }

  expect pivots == [Pivot { row: 1, column: 1, cost: 0 }, Pivot { row: 0, column: 0, cost: 0 }]
}

test "a short row is added to a much longer one" {
  var matrix = Matrix.new(2, 1000, Floats {})
  for column in 1..1000 { matrix.set(0, column, 1.0) }
  matrix.set(1, 0, 5.0)
  matrix.set(1, 500, -1.0)
  matrix.set(1, 999, 2.0)
  matrix.add_row(0, 1, 1.0)
  expect matrix.get(0, 0) == 5.0 and matrix.get(0, 500) is none and matrix.get(0, 999) == 3.0
  expect matrix.rows_of_size(999) == [0]
}

// Factors a random matrix in which a third of the entries are tiny, and returns the largest
// difference between it and L times U.
fn factoring_error(seed: u64, threshold: elimination.Threshold) -> F64 {
  var matrix = Matrix.new(30, 30, Floats {}), rng = random.new(seed)
  for _ in 0..150 {
    scale = if rng.below(3) == 0 { 1e-14 } else { 1.0 }
    matrix.set(rng.below(30), rng.below(30), (rng.float() - 0.5) * scale)
  }

  var difference = copy matrix
  while matrix.suggest_stable_pivot(threshold) is some(pivot) {
    step = matrix.eliminate(pivot.row, pivot.column)
    for upper in step.others + [step.pivot] {
      difference.add(pivot.row, upper.column, -upper.value)
      for lower in step.multipliers {
        difference.add(lower.row, upper.column, -lower.value * upper.value)
      }
    }
  }

  var largest = 0.0
  for row in 0..30 {
    for entry in difference.row(row) { largest = max(largest, entry.value.abs()) }
  }

  largest
}

test "stable pivots keep rounding errors small" (seed: u64) {
  expect factoring_error(seed, 0.1) < 1e-11
}

// This shows that the matrices above are hard enough to need the threshold.
test "with no threshold, most of those matrices come out wrong" {
  errors = List.filled_by(10, seed => factoring_error(u64(seed), 0.0))
  expect errors.count(error => error > 1e-6) > 5
}

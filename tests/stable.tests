// Checks `suggest_stable_pivot` against its definition, on short rows and long ones.
import elimination { Entry, Matrix, Pivot }
import random
import sim
import tasks
import elimination/arithmetic { Arithmetic, Field, Floats, Measured }

// Rows of anything from no entries to about 80, whose values differ widely in size.
fn uneven_matrix(seed: u64) -> Matrix<Floats> {
  var matrix = Matrix.new(6, 100, Floats {}), rng = random.new(seed)
  for row in 0..6 {
    for _ in 0..rng.below(160) {
      matrix.set(row, rng.below(100), (rng.float() - 0.5) * 10.0.powi(rng.below(8) - row))
    }
  }

  matrix
}

fn is_stable(matrix: Matrix<Floats>, entry: Entry<F64>, threshold: F64) -> Bool {
  matrix.row(entry.row).all(other => entry.value.abs() >= threshold * other.value.abs())
}

fn cost(matrix: Matrix<Floats>, entry: Entry<F64>) -> Int {
  (matrix.row(entry.row).size - 1) * (matrix.column(entry.column).size - 1)
}

test "a stable pivot is the cheapest entry that's large enough" (seed: u64) {
  var matrix = uneven_matrix(seed)
  threshold: elimination.Threshold = if seed % 2 == 0 { 0.1 } else { 1.0 }
  while matrix.suggest_stable_pivot(threshold) is some(pivot) {
    stable = matrix.active_rows()
      .flat_map(row => matrix.row(row))
      .filter(entry => is_stable(matrix, entry, threshold))
    expect stable.any(entry => entry.row == pivot.row and entry.column == pivot.column)
    expect stable.map(entry => cost(matrix, entry)).min() == pivot.cost
    _ = matrix.eliminate(pivot.row, pivot.column)
  }

  expect matrix.entry_count() == 0
}

// If each refusal read the row again, this would take minutes.
test "one large entry is found among many tiny ones" {
  // Trying the claims copies this whole matrix at each of the first few hundred edits.
  set_time_limit(30s)
  var matrix = Matrix.new(1, 1_000_000, Floats {})
  for column in 0..1_000_000 { matrix.set(0, column, 0.001) }
  matrix.set(0, 500_000, 1.0)
  expect matrix.suggest_stable_pivot()?.column == 500_000
}

// Once (0, 0) is eliminated, the first value of `second_row` is the only entry that costs nothing.
fn with_lone_entry<A: Field of F64>(take arithmetic: A, second_row: [F64]) -> Matrix<A> {
  var matrix = Matrix.new(4, 4, arithmetic)
  matrix.set(0, 0, 1.0)
  for at, value in second_row { matrix.set(1, 1 + at, value) }
  for at, value in [1.0, 2.0, 3.0, 1.0] { matrix.set(2 + at / 2, 2 + at % 2, value) }
  matrix
}

const lone_entry = Pivot { row: 1, column: 1, cost: 0 }

fn costs_two_at(found: Pivot?, places: [(Size, Size)]) -> Bool {
  found is some(pivot) and pivot.cost == 2 and places.has((pivot.row, pivot.column))
}

test "a matrix is told its threshold in the middle of a solve" {
  var matrix = with_lone_entry(Floats {}, [0.2, 1.0, 1.0])
  _ = matrix.eliminate(0, 0)
  expect matrix.threshold == 0.1 and matrix.suggest_stable_pivot() == lone_entry
  expect matrix.entry_count() == 7

  matrix.set_threshold(1.0)
  strict = copy matrix
  expect costs_two_at(matrix.suggest_stable_pivot(), [(2, 3), (3, 2)]) and matrix.entry_count() == 7

  matrix.set_threshold(0.2)
  expect matrix.suggest_stable_pivot() == lone_entry and matrix.entry_count() == 7
  expect strict.threshold == 1.0 and costs_two_at(strict.suggest_stable_pivot(), [(2, 3), (3, 2)])
}

test "a call's own threshold or test outranks the matrix's" {
  var matrix = with_lone_entry(Floats {}, [0.2, 1.0, 1.0])
  matrix.set_threshold(0.5)
  _ = matrix.eliminate(0, 0)
  expect costs_two_at(matrix.suggest_stable_pivot(), [(2, 2), (2, 3), (3, 2)])
  expect matrix.suggest_stable_pivot(0.1) == lone_entry and matrix.threshold == 0.5
  expect matrix.suggest_pivot((_, _, _) => true) == lone_entry
}

// It's like `Floats`, but for what its `known_magnitude` returns.
type Slipping = honest | signed | squared | only_tiny | only_large

Slipping is Arithmetic, Field, Measured {
  Value = F64

  fn is_zero(self, value: F64) -> Bool { value == 0.0 }
  fn add(self, a: F64, b: F64) -> F64 { a + b }
  fn multiply(self, a: F64, b: F64) -> F64 { a * b }
  fn negate(self, value: F64) -> F64 { -value }
  fn divide(self, dividend: F64, divisor: F64) -> F64 { dividend / divisor }
  fn magnitude(self, value: F64) -> F64 { value.abs() }

  fn known_magnitude(self, value: F64) -> F64? {
    match self {
      :honest => value.abs()
      :signed => value
      :squared => value * value
      :only_tiny => if value.abs() < 0.5 { value.abs() } else { none }
      :only_large => if value.abs() < 0.5 { none } else { value.abs() }
    }
  }
}

test "a slip in known_magnitude doesn't make a tiny entry stable" {
  var matrix = with_lone_entry(each(Slipping.all), [1e-20, -1.0, -1.0])
  _ = matrix.eliminate(0, 0)
  expect costs_two_at(matrix.suggest_stable_pivot(), [(2, 2), (2, 3), (3, 2), (3, 3)])
  expect matrix.suggest_pivot((_, _, _) => true) == lone_entry
}

test "a slip in known_magnitude doesn't hide a cheap pivot" {
  var matrix = with_lone_entry(each(Slipping.all), [0.2, 1.0, 1.0])
  _ = matrix.eliminate(0, 0)
  expect matrix.suggest_stable_pivot() == lone_entry
}

// Its `magnitude` takes on a slip in its `known_magnitude`.
data Signed {}

Signed is Arithmetic, Measured {
  Value = F64

  fn is_zero(self, value: F64) -> Bool { value == 0.0 }
  fn add(self, a: F64, b: F64) -> F64 { a + b }
  fn multiply(self, a: F64, b: F64) -> F64 { a * b }
  fn magnitude(self, value: F64) -> F64 { @known_magnitude(value) else 0.0 }
  fn known_magnitude(self, value: F64) -> F64? { value }
}

test "a negative magnitude is refused" {
  sim.allow_panics(1)
  var matrix = Matrix.new(1, 2, Signed {})
  matrix.set(0, 0, 1e-20)
  matrix.set(0, 1, -1.0)
  expect tasks.isolated(() => matrix.suggest_stable_pivot()) fails _
}

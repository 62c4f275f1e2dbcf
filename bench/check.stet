// Checks the answers to the benchmark's systems at their full size, which the tests are too slow
// for. Only a built program uses several cores, so it also prints a digest to compare between runs.
import elimination { Entry, Matrix, Pivot, Step }
import elimination/arithmetic { Field, Floats }
import ./systems

// The whole matrix is read this many times, to see that the suggested pivot is the cheapest.
const full_checks = 40

fn check(holds: Bool, rule: Str) {
  if not holds { panic("this doesn't hold: {rule}") }
}

fn lowest_cost<A: Field>(matrix: Matrix<A>, magnitude: fn(A.Value) -> F64) -> Int {
  var lowest = Int.max_value()
  for row in matrix.active_rows() {
    entries = matrix.row(row)
    var largest = 0.0
    for entry in entries { largest = max(largest, magnitude(entry.value)) }
    for entry in entries {
      if magnitude(entry.value) >= matrix.threshold * largest {
        lowest = min(lowest, (entries.size - 1) * (matrix.column_size(entry.column) - 1))
      }
    }
  }

  lowest
}

fn times<A: Field>(
  field: A,
  entries: [Entry<A.Value>],
  x: [A.Value],
  take zero: A.Value,
) -> A.Value {
  var sum = zero
  for entry in entries {
    sum = field.add(sum, field.multiply(entry.value, x[entry.column]))
  }

  sum
}

fn eliminate_by_hand<A: Field + Copy>(edit matrix: Matrix<A>, pivot: Pivot) -> Step<A.Value> {
  (row, column, field) = (pivot.row, pivot.column, matrix.arithmetic)
  value = copy (matrix.get(row, column) else panic("a pivot is an entry"))
  var multipliers = matrix.column(column).filter(entry => entry.row != row)
  for edit entry in multipliers {
    entry.value = field.divide(entry.value, value)
    matrix.add_row(entry.row, row, field.negate(entry.value))
  }

  others = matrix.retire_row(row).filter(entry => entry.column != column)
  check(matrix.retire_column(column).is_empty(), "exact arithmetic clears the column")
  Step { pivot: Entry { row, column, value }, others, multipliers }
}

// Returns the matrix times x, less L times U times x.
fn residuals<A: Field + Copy>(
  take system: Matrix<A>,
  x: [A.Value],
  zero: A.Value,
  is_by_hand: Bool,
  magnitude: fn(A.Value) -> F64,
  suggest: fn(Matrix<A>) -> Pivot?,
) -> List<A.Value> {
  var matrix = system, step_count = 0
  field = matrix.arithmetic
  var left = List.filled_by(matrix.row_count(), row => times(field, matrix.row(row), x, zero))
  while suggest(matrix) is some(pivot) {
    if step_count % (matrix.row_count() / full_checks) == 0 {
      check(pivot.cost == lowest_cost(matrix, magnitude), "the pivot is the cheapest")
    }

    taken = matrix.row_size(pivot.row) + matrix.column_size(pivot.column) - 1
    most = matrix.entry_count() - taken + matrix.predict_pivot_growth(pivot.row, pivot.column)
    step = if is_by_hand {
      eliminate_by_hand(edit matrix, pivot)
    } else {
      matrix.eliminate(pivot.row, pivot.column)
    }

    check(matrix.entry_count() <= most, "growth is no more than was predicted")

    upper = field.negate(times(field, step.others + [step.pivot], x, zero))
    left[pivot.row] = field.add(left[pivot.row], upper)
    for entry in step.multipliers {
      left[entry.row] = field.add(left[entry.row], field.multiply(entry.value, upper))
    }

    step_count += 1
  }

  check(matrix.entry_count() == 0, "no entry is left")
  left
}

fn check_floats(name: Str, take system: Matrix<Floats>) {
  x = List.filled_by(system.column_count(), at => F64(at).sin())
  left = residuals(system, x, 0.0, false, value => value.abs(), m => m.suggest_stable_pivot())
  check(left.all(value => value.abs() < 1e-7), "L times U is the matrix")
  var digest: u64 = 0
  for value in left { digest = (digest *% 31).rotate_left(7) +% value.bits() }
  Console.print("{name}: {digest.hex(16)}")
}

fn main() {
  check_floats("square", systems.mesh(300, 2))
  check_floats("cube", systems.mesh(25, 3))
  check_floats("circuit", systems.circuit(100_000))
  var strict = systems.circuit(100_000)
  strict.set_threshold(1.0)
  check_floats("circuit at 1", strict)
  x = List.filled_by(10_000, at => u32(at * at + 1))
  for is_by_hand in [false, true] {
    left = residuals(
      systems.random_rows(10_000),
      x,
      0,
      is_by_hand,
      _ => 0.0,
      m => m.suggest_pivot((_, _, _) => true),
    )
    check(left.all(value => value == 0), "L times U is the matrix")
  }
}

// Solves in arithmetic that rounds, and checks each answer against the matrix.
import elimination { Answer, Factors, Matrix, Tolerance }
import random
import sim
import tasks
import elimination/arithmetic { Floats }

fn matrix_of(rows: List<List<F64>>) -> Matrix<Floats> {
  var matrix = Matrix.new(rows.size, rows[0].size, Floats {})
  for row, values in rows {
    for column, value in values { matrix.set(row, column, value) }
  }

  matrix
}

fn times(matrix: Matrix<Floats>, unknowns: [F64]) -> List<F64> {
  List.filled_by(matrix.row_count(), row => {
    matrix.row(row).sum(entry => entry.value * unknowns[entry.column])
  })
}

fn transposed(matrix: Matrix<Floats>) -> Matrix<Floats> {
  var turned = Matrix.new(matrix.column_count(), matrix.row_count(), Floats {})
  for row in 0..matrix.row_count() {
    for entry in matrix.row(row) { turned.set(entry.column, row, entry.value) }
    if not matrix.is_active_row(row) { _ = turned.retire_column(row) }
  }

  for column in 0..matrix.column_count() {
    if not matrix.is_active_column(column) { _ = turned.retire_row(column) }
  }

  turned
}

// An answer's error, as the README defines it.
fn error_of(matrix: Matrix<Floats>, unknowns: [F64], right_side: [F64]) -> F64 {
  (totals, largest) = (times(matrix, unknowns), unknowns.map(value => value.abs()).max() else 0.0)
  errors = matrix.active_rows().map(row => {
    gap = (totals[row] - right_side[row]).abs()
    scale = matrix.row(row).sum(entry => entry.value.abs()) * largest + right_side[row].abs()
    if gap == 0.0 { 0.0 } else { gap / scale }
  })

  errors.max() else 0.0
}

fn expect_good(
  matrix: Matrix<Floats>,
  right_side: [F64],
  answer: Answer<F64>,
  tolerance: F64 = 1e-12,
) {
  expect answer.unknowns.size == matrix.column_count() and answer.error <= tolerance
  expect (error_of(matrix, answer.unknowns, right_side) - answer.error).abs() < 1e-15
  for column, value in answer.unknowns {
    expect value.is_finite() and (value == 0.0 or matrix.is_active_column(column))
  }
}

fn solve(
  edit factors: Factors<Floats>,
  is_transposed: Bool,
  right_side: [F64],
  tolerance: Tolerance = 1e-12,
) -> Answer<F64> {
  if is_transposed { return factors.solve_transposed(right_side, tolerance) }
  factors.solve(right_side, tolerance)
}

fn ungrounded_mesh(side: Size) -> Matrix<Floats> {
  var matrix = Matrix.new(side * side, side * side, Floats {})
  for node in 0..side * side {
    for other in [if node % side > 0 { node - 1 } else { -1 }, node - side] {
      if other < 0 { continue }
      matrix.add(node, node, 1.0)
      matrix.add(other, other, 1.0)
      matrix.set(node, other, -1.0)
      matrix.set(other, node, -1.0)
    }
  }

  matrix
}

test "a mesh with no ground is solved only if the currents balance" {
  matrix = ungrounded_mesh(30)
  var factors = matrix.factor(), currents = List.filled(900, 0.0)
  currents[0] = 1.0
  expect factors.solve(currents) fails :nearly_singular | :inaccurate(_)

  currents[899] = -1.0
  expect_good(matrix, currents, factors.solve(currents))

  answer = factors.solve(List.filled(900, 0.0))
  expect answer.error == 0.0
    and answer.unknowns.map(volts => volts.bits()) == List.filled(900, u64(0))
}

test "rows that are nearly the same are refused as nearly singular, at the usual tolerance" {
  var factors = matrix_of([[1.0, 1.0], [1.0, 1.00000000000001]]).factor()
  expect factors.solve([0.0, 1.0]) fails :nearly_singular
  expect factors.solve_transposed([0.0, 1.0]) fails :nearly_singular
  expect factors.solve([0.0, 1.0], 1e-15).unknowns[1] > 9e13
}

test "a tall system is solved only if its equations agree" {
  var factors = matrix_of([[1.0, 0.0], [0.0, 1.0], [1.0, 1.0]]).factor()
  expect factors.solve([1.0, 2.0, 4.0]) fails :inaccurate(some(error)) and 0.1 <= error <= 0.25
  expect factors.solve([1.0, each(F64.nan(), F64.infinity()), 3.0]) fails :inaccurate(none)
  expect factors.solve([1.0, 2.0, 3.0]) == Answer { unknowns: [1.0, 2.0], error: 0.0 }
  expect factors.solve([1.0, 2.0, 4.0], tolerance: 0.25).error >= 0.1
}

test "a multiplier that overflows gives no infinity" {
  var factors = matrix_of([[1e-200, 0.0], [1e200, 1e200]]).factor()
  unknowns: List<F64>? = factors.solve([1e-200, 2e200]).unknowns catch _ { none }
  expect unknowns is none
    or unknowns is some(values) and values.all(value => (value - 1.0).abs() <= 1e-10)
}

// Substitution gives (0, 1e-200), and in floats both sides of the first equation are then 0.
test "an answer that only underflow would let through is refused" {
  var factors = matrix_of([[1e-200, 1e-200], [0.0, 1.0]]).factor()
  expect factors.solve([0.0, 1e-200]) fails :inaccurate(some(error)) and error == 0.5
}

test "a matrix that holds a NaN or an infinity gives no answer" {
  var factors = matrix_of([[1.0, each(F64.nan(), F64.infinity())], [0.0, 1.0]]).factor()
  expect factors.solve([each(0.0, 1.0), 0.0]) fails :inaccurate(none)
}

test "a retired equation's right side is ignored, even if it's a NaN" {
  var matrix = matrix_of([[9.0, 2.0, 0.0], [9.0, 9.0, 9.0], [9.0, 0.0, 4.0]])
  _ = matrix.retire_row(1)
  _ = matrix.retire_column(0)
  var factors = matrix.factor()
  expect factors.solve([2.0, F64.nan(), 2.0]).unknowns == [0.0, 1.0, 0.5]
  expect factors.solve_transposed([F64.nan(), 2.0, 2.0]).unknowns == [1.0, 0.0, 0.5]
}

test "a tolerance that isn't from 0 to 1 panics" {
  sim.allow_panics(1)
  tolerance = each(-0.1, 1.1, F64.nan())
  expect tasks.isolated(() => {
    var factors = matrix_of([[1.0]]).factor()
    factors.solve([1.0], tolerance)
  }) fails tasks.StopReport { .. }
}

// Each step at the usual threshold doubles its rounding errors.
fn ring(size: Size) -> Matrix<Floats> {
  var matrix = Matrix.new(size, size, Floats {})
  for at in 0..size {
    matrix.set(at, (at + size - 1) % size, 2.0)
    matrix.set(at, at, 1.0)
    matrix.set(at, (at + 1) % size, 0.01)
  }

  matrix
}

fn known_answer(size: Size) -> List<F64> { List.filled_by(size, at => F64(1 + at % 7)) }

fn is_known_answer(answer: Answer<F64>) -> Bool {
  known = known_answer(answer.unknowns.size)
  List.filled_by(known.size, at => (answer.unknowns[at] - known[at]).abs()).all(gap => gap <= 1e-10)
}

test "a poor answer is refined" {
  matrix = ring(40)
  var factors = matrix.factor()
  right_side = times(matrix, known_answer(40))
  expect factors.solve(right_side, tolerance: 0.1).error > 1e-9
  expect is_known_answer(factors.solve(right_side))
  expect is_known_answer(factors.solve_transposed(times(transposed(matrix), known_answer(40))))
  expect factors.threshold == 0.1
}

test "a long ring is factored again, and the stricter factors serve later solves" {
  matrix = ring(1000)
  var factors = matrix.factor()
  expect factors.threshold == 0.1
  is_transposed_first = each(false, true)
  for is_transposed in [is_transposed_first, not is_transposed_first] {
    system = if is_transposed { transposed(matrix) } else { copy matrix }
    right_side = times(system, known_answer(1000))
    answer = solve(edit factors, is_transposed, right_side)

    expect_good(system, right_side, answer)
    expect is_known_answer(answer) and factors.threshold > 0.1 and matrix.threshold == 0.1
  }
}

test "factoring starts at the matrix's threshold, and gets only as strict as it has to" {
  var matrix = ring(200)
  for at in 0..200 { matrix.set(at, (at + 199) % 200, 5.0) }
  matrix.set_threshold(each(0.0, 0.001, 0.15, 0.7))
  var factors = matrix.factor()
  expect factors.threshold == matrix.threshold
  expect is_known_answer(factors.solve(times(matrix, known_answer(200))))
  expect factors.threshold == max(matrix.threshold, 0.5)
}

test "an inaccurate solve is refused only at a threshold of 1, unless its right side isn't finite" {
  var factors = matrix_of([[1.0], [1.0]]).factor()
  expect factors.solve([1.0, F64.nan()]) fails :inaccurate(none)
  expect factors.threshold == 0.1
  expect factors.solve([1.0, 2.0]) fails :inaccurate(some(_))
  expect factors.threshold == 1.0 and factors.solve([2.0, 2.0]).unknowns == [2.0]
}

test "the pivots that a solve made stricter are reused, with their threshold" {
  var matrix = ring(1000)
  var earlier = matrix.factor()
  _ = earlier.solve(times(matrix, known_answer(1000)))
  for row in 0..1000 { matrix.scale_row(row, 2.0) }
  var factors = matrix.factor_reusing(earlier)
  expect factors.threshold == earlier.threshold and factors.threshold > 0.1
  expect is_known_answer(factors.solve(times(matrix, known_answer(1000))))
  expect factors.threshold == earlier.threshold and matrix.threshold == 0.1
}

test "reused factors start at the higher threshold, and a later change reaches neither" {
  var matrix = matrix_of([[1.0], [1.0]])
  (first, second) = (each(0.0, 0.1, 0.7), each(0.0, 0.1, 0.7))
  matrix.set_threshold(first)
  var earlier = matrix.factor()
  matrix.set_threshold(second)
  var factors = matrix.factor_reusing(earlier)
  expect earlier.threshold == first and matrix.threshold == second

  matrix.set_threshold(1.0)
  expect earlier.solve([1.0, 2.0]) fails :inaccurate(_)
  expect earlier.threshold == 1.0 and factors.threshold == max(first, second)
  expect factors.solve([2.0, 2.0]).unknowns == [2.0]
}

fn diagonal(height: Size, width: Size) -> Matrix<Floats> {
  var matrix = Matrix.new(height, width, Floats {})
  for at in 0..min(height, width) { matrix.set(at, at, 1.0) }
  matrix
}

// The tolerance is loose enough to let the first answer through, with no refining.
test "an old pivot that's now tiny is passed over" {
  tiny = each(0.0, 1e-300, 1e-20, 1e-13)
  matrix = matrix_of([[tiny, 0.7], [0.3, tiny]])
  var factors = matrix.factor_reusing(diagonal(2, 2).factor())
  expect is_known_answer(factors.solve(times(matrix, known_answer(2)), tolerance: 0.4))
  expect factors.threshold == 0.1
}

test "if reused pivots give no good answer, a solve searches afresh at the same threshold" {
  var matrix = ring(1000)
  earlier = matrix.factor()
  matrix.set_threshold(each(0.7, 1.0))
  var factors = matrix.factor_reusing(earlier)
  is_transposed = each(false, true)
  system = if is_transposed { transposed(matrix) } else { copy matrix }
  expect is_known_answer(solve(edit factors, is_transposed, times(system, known_answer(1000))))
  expect factors.threshold == matrix.threshold
}

test "if that isn't enough either, reused factors get stricter" {
  matrix = ring(1000)
  var factors = matrix.factor_reusing(matrix.factor())
  expect is_known_answer(factors.solve(times(matrix, known_answer(1000))))
  expect factors.threshold > 0.1
}

// With its pivots on the diagonal, each unknown would be 100 times the next.
test "small old pivots don't make a solution huge where a column is free" {
  height = Size(each(19, 20))
  var matrix = Matrix.new(height, 20, Floats {}), right_side = List.filled(height, 0.0)
  for row in 0..19 {
    matrix.set(row, row, 0.01)
    matrix.set(row, row + 1, 1.0)
    right_side[row] = 1.0
  }

  var factors = matrix.factor_reusing(diagonal(height, 20).factor())
  answer = factors.solve(right_side)
  expect_good(matrix, right_side, answer)
  expect answer.unknowns.all(value => value.abs() <= 1.0)
}

test "stable old pivots decide which column is free" {
  matrix = matrix_of([[0.5, 1.0]])
  var left = matrix.factor_reusing(matrix_of([[1.0, 0.0]]).factor())
  var right = matrix.factor_reusing(matrix_of([[0.0, 1.0]]).factor())
  expect left.solve([3.0]).unknowns == [6.0, 0.0] and right.solve([3.0]).unknowns == [0.0, 3.0]
}

// Each unknown is 3 times the one before, plus its right side. So substitution multiplies a
// rounding error in the first equation by 3 to the power of 99, whatever the pivots.
fn amplifier() -> Matrix<Floats> {
  var matrix = Matrix.new(100, 100, Floats {})
  for at in 0..100 {
    matrix.set(at, at, 1.0)
    if at > 0 { matrix.set(at, at - 1, -3.0) }
  }

  matrix
}

test "a nearly singular answer is refused at once, even if the system has a modest one" {
  matrix = amplifier()
  var factors = matrix.factor()
  is_transposed_first = each(false, true)
  for is_transposed in [is_transposed_first, not is_transposed_first] {
    system = if is_transposed { transposed(matrix) } else { copy matrix }
    right_side = times(system, List.filled_by(100, at => F64(at).sin() + 2.0))
    expect solve(edit factors, is_transposed, right_side) fails :nearly_singular
    expect solve(edit factors, is_transposed, List.filled(100, 1.0)) fails :nearly_singular
    expect factors.threshold == 0.1
  }
}

// Many are singular, or have values that differ widely in size.
fn random_matrix(edit rng: random.Rng) -> Matrix<Floats> {
  (height, width, spread) = (1 + rng.below(10), 1 + rng.below(10), 1 + 10 * rng.below(3))
  var matrix = Matrix.new(height, width, Floats {})
  for _ in 0..rng.below(2 * height * width) {
    value = F64(rng.below(7) - 3) * 10.0.powi(-rng.below(spread))
    matrix.set(rng.below(height), rng.below(width), value)
  }

  if rng.below(3) == 0 { _ = matrix.retire_row(rng.below(height)) }
  if rng.below(3) == 0 { _ = matrix.retire_column(rng.below(width)) }
  matrix.set_threshold([0.0, 0.001, 0.1, 1.0][rng.below(4)])
  matrix
}

fn expect_good_or_refused(
  matrix: Matrix<Floats>,
  edit factors: Factors<Floats>,
  edit rng: random.Rng,
) {
  for is_transposed in [false, true, false, true] {
    system = if is_transposed { transposed(matrix) } else { copy matrix }
    tolerance: Tolerance = [0.0, 1e-16, 1e-12, 1e-12, 1e-3, 0.5][rng.below(6)]
    var right_side = times(system, List.filled_by(system.column_count(), _ => rng.float()))
    if rng.below(3) == 0 { right_side[rng.below(right_side.size)] = 1.0 }
    answer = solve(edit factors, is_transposed, right_side, tolerance) catch e {
      expect e is :nearly_singular or e is :inaccurate(some(error)) and error > tolerance
      expect e is :nearly_singular or factors.threshold == 1.0
      continue
    }

    expect_good(system, right_side, answer, tolerance)
    expect answer.unknowns.all(value => value == 0.0)
      or error_of(system, answer.unknowns, right_side.map(_ => 0.0)) > tolerance - 1e-15
  }
}

test "whatever the system, an answer is within the tolerance, and isn't nearly null" (seed: u64) {
  var rng = random.new(seed)
  matrix = random_matrix(edit rng)
  var factors = matrix.factor()
  expect_good_or_refused(matrix, edit factors, edit rng)
}

test "so is one from reused factors, whatever entries differ" (seed: u64) {
  var rng = random.new(seed)
  var matrix = random_matrix(edit rng)
  var factors = matrix.factor()
  for _ in 0..3 {
    for _ in 0..rng.below(matrix.row_count() * matrix.column_count() + 1) {
      (row, column) = (rng.below(matrix.row_count()), rng.below(matrix.column_count()))
      if not matrix.is_active_row(row) or not matrix.is_active_column(column) { continue }
      matrix.set(row, column, F64(rng.below(7) - 3) * 10.0.powi(-rng.below(10)))
    }

    factors = matrix.factor_reusing(factors)
    if rng.below(2) == 0 { expect_good_or_refused(matrix, edit factors, edit rng) }
  }
}

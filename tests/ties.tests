// Most of a system's pivots are as cheap as some others, so how ties are broken decides how far
// floats round and how much work is left.
import elimination { Matrix, Step }
import random
import elimination/arithmetic { Floats }

// Solves for a known answer, and returns the error in each unknown.
fn errors(take system: Matrix<Floats>, answer: [F64]) -> List<F64> {
  var matrix = system, steps = List<Step<F64>>()
  var totals = List.filled_by(matrix.row_count(), row => {
    matrix.row(row).sum(entry => entry.value * answer[entry.column])
  })

  while matrix.suggest_stable_pivot() is some(pivot) {
    step = matrix.eliminate(pivot.row, pivot.column)
    for entry in step.multipliers { totals[entry.row] -= entry.value * totals[pivot.row] }
    steps.push(step)
  }

  var x = List.filled(answer.size, 0.0)
  for step in reverse steps {
    rest = step.others.sum(entry => entry.value * x[entry.column])
    x[step.pivot.column] = (totals[step.pivot.row] - rest) / step.pivot.value
  }

  List.filled_by(x.size, at => (x[at] - answer[at]).abs())
}

// The total error, for an answer that's 0 after the first `size` unknowns.
fn solving_error(take system: Matrix<Floats>, size: Size) -> F64 {
  answer =
    List.filled_by(system.column_count(), at => if at < size { F64(at).sin() + 2.0 } else { 0.0 })
  errors(system, answer).sum()
}

// Each unknown is tied to the one that's `stride` places on, by `weight` times its own coefficient.
fn add_ring(edit matrix: Matrix<Floats>, size: Size, stride: Size, weight: F64) {
  for at in 0..size {
    matrix.add(at, at, 1.0)
    matrix.add(at, (at + stride) % size, weight)
  }
}

test "a ring of 60 equations is solved" {
  var matrix = Matrix.new(60, 60, Floats {})
  add_ring(edit matrix, 60, 59, 2.0)
  expect solving_error(matrix, 60) < 1e-9
}

test "a two-way ring that needs a stricter threshold is solved once it's told one" {
  var matrix = Matrix.new(1000, 1000, Floats {})
  add_ring(edit matrix, 1000, 999, 2.0)
  for at in 0..1000 { matrix.set(at, (at + 1) % 1000, 0.01) }
  matrix.set_threshold(1.0)
  expect errors(matrix, List.filled_by(1000, at => F64(1 + at % 7))).all(error => error <= 1e-12)
}

// Any weight that's well away from 1 and -1 makes a system that can be solved accurately.
test "one-way rings are solved, whatever their size, order and weight" (has_rail: Bool, seed: u64) {
  var rng = random.new(seed)
  (count, length) = (1 + rng.below(3), 3 + rng.below(80))
  size = Size(count * length)
  var matrix = Matrix.new(size + 3, size + 700, Floats {})
  weight = (1.5 + 10.0 * rng.float()).powi(1 - 2 * rng.below(2)) * F64(1 - 2 * rng.below(2))
  add_ring(
    edit matrix,
    size,
    count * [1, length - 1, 1 + rng.below(length - 1)][rng.below(3)],
    weight,
  )

  // Three full rows wait until the ring is done. Meanwhile one's many tiny entries slow the plain
  // search, so that the package ranks the rows.
  if has_rail {
    for at in size..matrix.column_count() { matrix.set(size, at, 0.01) }
    for row in size..size + 3 {
      for column in size..size + 3 {
        matrix.set(row, column, if row == column { 3.0 } else { 1.0 })
      }
    }
  }

  expect solving_error(matrix, size) < 1e-9
}

// A square mesh, in which the equation for each point is in the row that `rows` gives.
fn mesh(side: Size, rows: [Size]) -> Matrix<Floats> {
  var matrix = Matrix.new(rows.size, rows.size, Floats {})
  for at, row in rows {
    matrix.set(row, at, 4.0)
    for other in [if at % side > 0 { at - 1 } else { -1 }, at - side] {
      if other < 0 { continue }
      matrix.set(row, other, -1.0)
      matrix.set(rows[other], at, -1.0)
    }
  }

  matrix
}

// The number of multiplications that eliminating takes.
fn products(take system: Matrix<Floats>) -> Int {
  var matrix = system, total = 0
  while matrix.suggest_stable_pivot() is some(pivot) {
    total += pivot.cost
    _ = matrix.eliminate(pivot.row, pivot.column)
  }

  total
}

test "a mesh takes no more work with its equations in reverse order" {
  rows = List.filled_by(100 * 100, at => Size(at))
  expect products(mesh(100, rows.reversed())) < products(mesh(100, rows)) * 5 / 4
}

// A tie that's broken badly now and then can cost a few times as much, so this takes the median.
test "a mesh takes no more work with its equations shuffled or shifted" {
  rows = List.filled_by(80 * 80, at => Size(at))
  is_shifted = each(false, true)
  var rng = random.new(1), totals = List<Int>()
  for _ in 0..3 {
    shift = 1 + rng.below(rows.size - 1)
    var moved = rows[shift..] + rows[..shift]
    if not is_shifted { rng.shuffle(edit moved) }
    totals.push(products(mesh(80, moved)))
  }

  expect totals.sorted()[1] < products(mesh(80, rows)) * 5 / 4
}

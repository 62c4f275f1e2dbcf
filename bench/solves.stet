// Factors and solves the benchmark's systems at their full size. It fails if an answer is wrong, or
// if that takes far longer than it should.
import elimination { Factors, Matrix, Refusal, Threshold }
import elimination/arithmetic { Floats }
import ./answers { check, check_error, known_answer, times }
import ./systems

// Factoring takes about as long as a plain loop of eliminations. This leaves room for a busy
// machine.
const slowest_ratio = 4

fn time_loop(take system: Matrix<Floats>) -> Duration {
  var matrix = system
  start = Clock.monotonic()
  while matrix.suggest_stable_pivot() is some(pivot) {
    _ = matrix.eliminate(pivot.row, pivot.column)
  }

  Clock.monotonic() - start
}

// `loop_count` is how many plain loops the solves may take as long as, before the ratio.
fn solve_floats(name: Str, matrix: Matrix<Floats>, solve_count: Int, loop_count: Int) {
  plain = time_loop(copy matrix)
  start = Clock.monotonic()
  var factors = matrix.factor(), solving = 0s
  factoring = Clock.monotonic() - start
  for shift in 0..solve_count {
    right_side = times(matrix, known_answer(matrix.column_count(), shift))
    before = Clock.monotonic()
    answer = factors.solve(right_side)
    solving += Clock.monotonic() - before
    check_error(matrix, right_side, answer)
  }

  Console.print(
    "{name}: {plain.ms()} ms for a plain loop, {factoring.ms()} ms to factor, "
      + "{solving.ms()} ms to solve {solve_count}"
  )
  check(factoring < plain * slowest_ratio + 2s, "factoring is about as quick as a plain loop")
  check(solving < plain * loop_count * slowest_ratio + 2s, "solving is quick")
}

// Factors a system, and returns why it's refused. That may take as long as `loop_count` plain
// loops, before the ratio.
fn refuse(
  name: Str,
  matrix: Matrix<Floats>,
  right_side: [F64],
  loop_count: Int,
) -> (Factors<Floats>, Refusal<F64>) {
  plain = time_loop(copy matrix)
  start = Clock.monotonic()
  var factors = matrix.factor()
  _ = factors.solve(right_side) catch refusal {
    elapsed = Clock.monotonic() - start
    Console.print("{name}: {plain.ms()} ms for a plain loop, {elapsed.ms()} ms to say {refusal}")
    check(elapsed < plain * loop_count * slowest_ratio + 2s, "refusing is quick")
    return (factors, refusal)
  }

  panic("a nearly singular system was solved")
}

fn refuse_circuit(threshold: Threshold) {
  var circuit = systems.circuit(100_000)
  circuit.set_threshold(threshold)
  right_side = times(circuit, known_answer(circuit.column_count()))
  (_, refusal) = refuse("circuit at {threshold}", circuit, right_side, loop_count: 4)
  check(refusal is :nearly_singular, "the circuit is nearly singular")
}

fn solve_ungrounded() {
  mesh = systems.ungrounded_mesh(300)
  var currents = List.filled(90_000, 0.0)
  currents[0] = 1.0
  var (factors, _) = refuse("square with no ground", mesh, currents, loop_count: 1)
  currents[89_999] = -1.0
  check_error(mesh, currents, factors.solve(currents))
}

// Some of its columns are empty, so it's singular.
fn solve_modular() {
  matrix = systems.random_rows(10_000)
  var factors = matrix.factor()
  right_side = times(matrix, List.filled_by(10_000, at => u32(at * at + 1)))
  check(times(matrix, factors.solve(right_side).unknowns) == right_side, "each equation is met")
  free = factors.free_columns()
  check(factors.rank() + free.size == 10_000 and factors.determinant() == 0, "it's singular")
  for column in free {
    check(times(matrix, factors.null_vector(column)).all(total => total == 0), "it's null")
  }
}

fn main() {
  solve_floats("square", systems.mesh(300, 2), solve_count: 100, loop_count: 8)
  refuse_circuit(0.001)
  refuse_circuit(0.1)
  solve_ungrounded()
  solve_floats("arrow", systems.arrow(1_000_000), solve_count: 1, loop_count: 1)
  solve_modular() catch _ { panic("a system that has a solution was refused") }
}

// Factors large systems with old pivots. It fails if an answer is wrong, or if that takes far
// longer than it should.
import elimination { Factors, Matrix }
import elimination/arithmetic { Floats, Prime, Solvable }
import ./answers { check, check_error, known_answer, times }
import ./systems

fn factor<A: Solvable>(matrix: Matrix<A>) -> (Factors<A>, Duration) {
  start = Clock.monotonic()
  factors = matrix.factor()
  (factors, Clock.monotonic() - start)
}

fn reuse<A: Solvable>(matrix: Matrix<A>, earlier: Factors<A>) -> (Factors<A>, Duration) {
  start = Clock.monotonic()
  factors = matrix.factor_reusing(earlier)
  (factors, Clock.monotonic() - start)
}

// Returns how long the solve took.
fn check_solve(matrix: Matrix<Floats>, edit factors: Factors<Floats>) -> Duration {
  right_side = times(matrix, known_answer(matrix.column_count()))
  start = Clock.monotonic()
  answer = factors.solve(right_side)
  elapsed = Clock.monotonic() - start
  check_error(matrix, right_side, answer)
  elapsed
}

fn double_values() {
  var matrix = systems.random_mesh(100)
  earlier = matrix.factor()
  for row in 0..matrix.row_count() { matrix.scale_row(row, 2.0) }
  (_, afresh) = factor(matrix)

  // The quickest of three leaves room for a busy machine.
  var (factors, reusing) = reuse(matrix, earlier)
  for _ in 0..2 { reusing = min(reusing, reuse(matrix, earlier).1) }
  Console.print("random square: {afresh.ms()} ms afresh, {reusing.ms()} ms reusing")
  check(reusing * 3 <= afresh, "reusing is three times as fast")
  _ = check_solve(matrix, edit factors)
}

// The solves are timed too, since one that searched afresh would undo the saving.
fn sweep_frequencies(side: Size) {
  var (factors, afresh) = factor(systems.wave_mesh(side, 0.5)), total = 0s
  for step in 1..=10 {
    matrix = systems.wave_mesh(side, 0.5 + 0.013 * F64(step))
    (next, reusing) = reuse(matrix, factors)
    factors = next
    total += reusing + check_solve(matrix, edit factors)
  }

  Console.print("waves: {afresh.ms()} ms afresh, {(total / 10).ms()} ms to reuse and solve")
  check(total / 10 * 2 <= afresh, "new frequencies are quicker with old pivots")
}

// With small primes many pivots vanish, and each that's passed over creates entries.
fn change_primes(primes: [Prime]) {
  var (factors, afresh) = factor(systems.modular_mesh(100, primes[0])), slowest = 0s
  for prime in primes[1..] {
    matrix = systems.modular_mesh(100, prime)
    (next, reusing) = reuse(matrix, factors)
    (factors, slowest) = (next, max(slowest, reusing))
    right_side = times(matrix, List.filled_by(10_000, at => u32(at)))
    answer = factors.solve(right_side) catch _ { panic("a system that has a solution was refused") }
    check(times(matrix, answer.unknowns) == right_side, "each equation is met")
    check(factors.determinant() == matrix.factor().determinant(), "the determinant is the same")
  }

  Console.print("from {primes[0]}: {afresh.ms()} ms afresh, at most {slowest.ms()} ms reusing")
  check(slowest < afresh * 10 + 2s, "reusing doesn't get ever slower")
}

// A diagonal's pivots can come in any order, and the hub's would fill the rest of the arrow.
fn reuse_diagonal(size: Size) {
  var diagonal = Matrix.new(size, size, Floats {}), arrow = systems.arrow(size)
  for at in 0..size { diagonal.set(at, at, 1.0) }
  arrow.swap_rows(0, size / 2)
  arrow.swap_columns(0, size / 2)
  (earlier, afresh) = factor(arrow)
  (_, same) = reuse(arrow, earlier)
  var (factors, other) = reuse(arrow, diagonal.factor())
  Console.print(
    "arrow: {afresh.ms()} ms afresh, {same.ms()} ms reusing its own pivots, "
      + "{other.ms()} ms reusing a diagonal's"
  )
  check(max(same, other) < afresh * 6 + 2s, "reusing isn't far slower than a search")
  _ = check_solve(arrow, edit factors)
}

fn main() {
  double_values()
  sweep_frequencies(150)
  change_primes([2_147_483_647, 1_000_000_007, 998_244_353])
  change_primes([97, 101, 103, 107, 109, 113, 127, 131, 7, 2])
  reuse_diagonal(1_000_000)
}

// Times whole solves at several thresholds, and fails if one is far slower than at the usual one.
import elimination { Matrix, Pivot, Threshold }
import elimination/arithmetic { Floats }
import ./systems

type Solver = whole | by_hand | swapping

// Searching afresh at each step takes over 10 times as long. This leaves room for a busy machine.
const slowest_ratio = 5

fn eliminate(edit matrix: Matrix<Floats>, pivot: Pivot, solver: Solver, corner: Size) {
  match solver {
    :whole => _ = matrix.eliminate(pivot.row, pivot.column)
    :by_hand => {
      value = matrix.get(pivot.row, pivot.column) else panic("a pivot is an entry")
      for entry in matrix.retire_column(pivot.column) {
        if entry.row != pivot.row { matrix.add_row(entry.row, pivot.row, -entry.value / value) }
      }

      _ = matrix.retire_row(pivot.row)
    }
    :swapping => {
      matrix.swap_rows(corner, pivot.row)
      matrix.swap_columns(corner, pivot.column)
      _ = matrix.eliminate(corner, corner)
    }
  }
}

// At 0, it accepts every entry.
fn suggest(matrix: Matrix<Floats>) -> Pivot? {
  if matrix.threshold == 0.0 { return matrix.suggest_pivot((_, _, _) => true) }
  matrix.suggest_stable_pivot()
}

fn time_solve(take system: Matrix<Floats>, threshold: Threshold, solver: Solver) -> Duration {
  var matrix = system, pivot_count: Size = 0
  start = Clock.monotonic()
  matrix.set_threshold(threshold)
  while suggest(matrix) is some(pivot) {
    eliminate(edit matrix, pivot, solver, pivot_count)
    pivot_count += 1
  }

  // The other solvers break ties in other ways, and rounding can then cancel a whole row.
  if solver is :whole and pivot_count != matrix.row_count() { panic("a row got no pivot") }
  Clock.monotonic() - start
}

fn compare(name: Str, system: Matrix<Floats>) {
  for solver in Solver.all {
    usual = time_solve(copy system, 0.1, solver)
    for threshold in [0.0, 0.001, 0.5, 1.0] {
      elapsed = time_solve(copy system, threshold, solver)
      Console.print(
        "{name}, {solver.name}: {elapsed.ms()} ms at {threshold}, and {usual.ms()} ms at 0.1"
      )
      if elapsed > usual * slowest_ratio + 1s { panic("that's too slow") }
    }
  }
}

fn main() {
  compare("band", systems.band(50_000))
  compare("circuit", systems.circuit(100_000))
}

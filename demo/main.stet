// Solves a small system of equations, and shows what the choice of pivots saves.
//
// A hub is wired to five lamps, and every node is also wired to the ground. All the wires have a
// resistance of one ohm. If 7 amps flow into the first lamp, what's the voltage at each node?
import elimination { Matrix, Step }
import elimination/arithmetic { Floats }

const hub = 0
const node_count = 6

data Singular {}

fn circuit() -> Matrix<Floats> {
  var matrix = Matrix.new(node_count, node_count, Floats {})
  for node in 0..node_count { matrix.add(node, node, 1.0) }
  for lamp in 1..node_count {
    matrix.add(hub, hub, 1.0)
    matrix.add(lamp, lamp, 1.0)
    matrix.add(hub, lamp, -1.0)
    matrix.add(lamp, hub, -1.0)
  }

  matrix
}

// Returns the x for which `square` times x is `right_side`.
fn solve(take square: Matrix<Floats>, take right_side: List<F64>) -> List<F64> {
  var matrix = square, totals = right_side, steps = List<Step<F64>>()
  while matrix.suggest_stable_pivot() is some(pivot) {
    growth = matrix.predict_pivot_growth(pivot.row, pivot.column)
    Console.print("Pivot ({pivot.row}, {pivot.column}) creates at most {growth} entries.")

    step = matrix.eliminate(pivot.row, pivot.column)
    for entry in step.multipliers { totals[entry.row] -= entry.value * totals[pivot.row] }
    steps.push(step)
  }

  if steps.size < totals.size { fail Singular {} }

  var x = List.filled(totals.size, 0.0)
  for step in reverse steps {
    var total = totals[step.pivot.row]
    for entry in step.others { total -= entry.value * x[entry.column] }
    x[step.pivot.column] = total / step.pivot.value
  }

  x
}

fn main() {
  matrix = circuit()
  Console.print("Starting at the hub could create {matrix.predict_pivot_growth(hub, hub)} entries.")
  volts = solve(matrix, [0.0, 7.0, 0.0, 0.0, 0.0, 0.0])
  Console.print("Volts: {volts.map(volt => volt.to_fixed(2)).join(" ")}")
}

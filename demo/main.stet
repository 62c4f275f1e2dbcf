// Solves a small system of equations, and shows what the choice of pivots saves.
//
// A hub is wired to five lamps, and every node is also wired to the ground. All the wires have a
// resistance of one ohm. If 7 amps flow into the first lamp, what's the voltage at each node?
import elimination { Matrix }
import elimination/arithmetic { Floats }

const hub = 0
const node_count = 6

fn circuit() -> Matrix<Floats> {
  var matrix = Matrix.new(node_count, node_count, Floats {})
  for node in 0..node_count { matrix.add(node, node, 1.0) }
  for lamp in 1..node_count {
    matrix.add(hub, hub, 1.0)
    matrix.add(lamp, lamp, 1.0)
    matrix.add(hub, lamp, -1.0)
    matrix.add(lamp, hub, -1.0)
  }

  matrix
}

// Factoring chooses its pivots in this way.
fn show_pivots(take system: Matrix<Floats>) {
  var matrix = system
  Console.print("Starting at the hub could create {matrix.predict_pivot_growth(hub, hub)} entries.")
  while matrix.suggest_stable_pivot() is some(pivot) {
    growth = matrix.predict_pivot_growth(pivot.row, pivot.column)
    Console.print("Pivot ({pivot.row}, {pivot.column}) creates at most {growth} entries.")
    _ = matrix.eliminate(pivot.row, pivot.column)
  }
}

fn main() {
  matrix = circuit()
  show_pivots(matrix)

  var factors = matrix.factor()
  volts = factors.solve([0.0, 7.0, 0.0, 0.0, 0.0, 0.0]).unknowns
  Console.print("Volts: {volts.map(volt => volt.to_fixed(2)).join(" ")}")
}

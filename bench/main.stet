// Times a solver's whole job: assembling a system, and eliminating it until no entry is left.
//
// With no arguments, it runs the five jobs of the usual load. Otherwise it runs those that are
// named.
import elimination { Matrix, Pivot }
import elimination/arithmetic { Field, Floats, Modulo }
import ./systems

type Job = square | cube | circuit | modular | by_hand | arrow | bordered | band | tiny

const usual_load: List<Job> = [:square, :cube, :circuit, :modular, :by_hand]

// What a job did. The entries are those of L and U.
type Totals { pivots: Int = 0, entries: Int = 0, predicted: Int = 0, products: Int = 0 }

fn eliminate<A: Field>(edit matrix: Matrix<A>, pivot: Pivot, edit totals: Totals) {
  totals.predicted += matrix.predict_pivot_growth(pivot.row, pivot.column)
  step = matrix.eliminate(pivot.row, pivot.column)
  totals.pivots += 1
  totals.products += pivot.cost
  totals.entries += 1 + step.others.size + step.multipliers.size
}

fn solve_floats(take system: Matrix<Floats>, edit totals: Totals) {
  var matrix = system
  while matrix.suggest_stable_pivot() is some(pivot) { eliminate(edit matrix, pivot, edit totals) }
}

fn solve_modular(take system: Matrix<Modulo>, edit totals: Totals) {
  var matrix = system
  while matrix.suggest_pivot((_, _, _) => true) is some(pivot) {
    eliminate(edit matrix, pivot, edit totals)
  }
}

// The caller adds each row itself.
fn solve_by_hand(take system: Matrix<Modulo>, edit totals: Totals) {
  var matrix = system
  field = matrix.arithmetic
  while matrix.suggest_pivot((_, _, _) => true) is some(pivot) {
    value = matrix.get(pivot.row, pivot.column) else panic("a pivot is an entry")
    for entry in matrix.column(pivot.column) {
      if entry.row == pivot.row { continue }
      totals.predicted += matrix.predict_growth(target: entry.row, source: pivot.row)
      matrix.add_row(entry.row, pivot.row, field.negate(field.divide(entry.value, value)))
      totals.entries += 1
    }

    totals.pivots += 1
    totals.products += pivot.cost
    totals.entries += matrix.retire_row(pivot.row).size
    _ = matrix.retire_column(pivot.column)
  }
}

fn run(job: Job, edit totals: Totals) {
  match job {
    :square => solve_floats(systems.mesh(300, 2), edit totals)
    :cube => solve_floats(systems.mesh(25, 3), edit totals)
    :circuit => solve_floats(systems.circuit(100_000), edit totals)
    :modular => solve_modular(systems.random_rows(10_000), edit totals)
    :by_hand => solve_by_hand(systems.random_rows(10_000), edit totals)
    :arrow => solve_floats(systems.arrow(1_000_000), edit totals)
    :bordered => solve_floats(systems.bordered(500_000), edit totals)
    :band => solve_floats(systems.band(50_000), edit totals)
    :tiny => for _ in 0..100_000 { solve_floats(systems.mesh(3, 2), edit totals) }
  }
}

fn main() {
  named = Env.args().map(name => Job.from_name(name) else panic("there's no such job"))
  for job in if named.is_empty() { usual_load } else { named } {
    var totals = Totals {}
    start = Clock.monotonic()
    run(job, edit totals)
    elapsed = Clock.monotonic() - start
    Console.print(
      "{job.name}: {totals.pivots} pivots, {totals.entries} entries in L and U, "
        + "{totals.predicted} predicted, {elapsed.ms()} ms for {totals.products} products"
    )
  }
}

// The factors L and U, as the steps of a whole elimination, and the substitutions that use them.
// Nothing here checks an answer.

import ./arithmetic { Solvable }
import ./elimination { Step }

pub data Triangles<A: Solvable> {
  arithmetic: A,
  row_count: Size,
  column_count: Size,
  steps: List<Step<A.Value>>,
}

// Solves the equations that have pivots. Unknowns with no pivot are zero.
pub fn Triangles.substitute(self, take right_side: List<A.Value>) -> List<A.Value> {
  var totals = right_side
  for step in @steps {
    total = copy totals[step.pivot.row]
    if @arithmetic.is_zero(total) { continue }
    for entry in step.multipliers {
      totals[entry.row] = @minus_product(totals[entry.row], entry.value, total)
    }
  }

  var unknowns = List.filled(@column_count, @arithmetic.zero())
  for step in reverse @steps {
    var total = copy totals[step.pivot.row]
    for entry in step.others {
      total = @minus_product(total, entry.value, unknowns[entry.column])
    }

    if @arithmetic.is_zero(total) { continue }
    unknowns[step.pivot.column] = @arithmetic.divide(total, step.pivot.value)
  }

  unknowns
}

fn Triangles.minus_product(self, total: A.Value, a: A.Value, b: A.Value) -> A.Value {
  @arithmetic.add(total, @arithmetic.negate(@arithmetic.multiply(a, b)))
}

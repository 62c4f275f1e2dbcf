// Factors a matrix, and solves its equations. Every answer is checked before it's handed over.
part of elimination

pub data Answer<T: Owned + Copy> { unknowns: List<T> }

// Why a solve gave no answer.
pub type Refusal = no_solution

// A system of equations that's ready to solve, for any number of right sides.
pub type Factors<A: Solvable> { equations: Equations<A.Value>, triangles: Triangles<A> }

// Leaves the matrix as it was. Later edits don't reach the factors.
pub fn Matrix.factor<A: Solvable>(self) -> Factors<A> {
  _ = only_if_exact<A>
  Factors { equations: @equations(), triangles: @eliminate_all() }
}

const only_if_exact<A: Solvable>: Bool = require_exact(A.is_exact)

fn require_exact(is_exact: Bool) -> Bool {
  if not is_exact {
    fail Refused { message: "Only an exact arithmetic can be factored." }
  }

  true
}

fn Matrix.equations(self) -> Equations<A.Value> {
  var rows = List<List<Entry<A.Value>>?>()
  rows.reserve_exact(@row_count())
  for row in 0..@row_count() {
    var entries = @row(row)
    entries.sort_by(entry => entry.column)
    rows.push(if @is_active_row(row) { entries } else { none })
  }

  Equations { rows, unknown_count: @column_count() }
}

fn Matrix.eliminate_all<A: Solvable>(take self) -> Triangles<A> {
  var matrix = take self, steps = List<Step<A.Value>>()

  // Whatever the arithmetic's `known_magnitude`, the pivot that's kept ready is then the one
  // wanted.
  matrix.measure(not A.is_exact)
  while matrix.next_pivot() is some(pivot) { steps.push(matrix.eliminate(pivot.row, pivot.column)) }
  Triangles {
    arithmetic: matrix.arithmetic,
    row_count: matrix.row_count(),
    column_count: matrix.column_count(),
    steps,
  }
}

fn Matrix.measure(edit self, is_measured: Bool) {
  @is_measured = is_measured
  @forecast.note_new_gauge()
}

// The cheapest entry, or the cheapest stable one if values are measured.
fn Matrix.next_pivot(self) -> Pivot? {
  var work = 0
  gauge = Gauge {
    arithmetic: @arithmetic,
    threshold: @threshold,
    is_measured: @is_measured == true,
  }

  @forecast.pivot else markowitz.cheapest(@grid, none, edit work, gauge, (_, _, _) => true)
}

// Returns an unknown for each column, given a right side for each row.
pub fn Factors.solve(self, right_side: [A.Value]) -> Answer<A.Value> fails Refusal {
  require right_side.size == @equations.rows.size

  unknowns = @triangles.substitute(right_side)
  if equations.first_unmet(@triangles.arithmetic, @equations, unknowns, right_side) is not none {
    fail :no_solution
  }

  Answer { unknowns }
}

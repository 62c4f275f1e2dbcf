// Factors a matrix, and solves its equations. Every answer is checked before it's handed over.
part of elimination

// The largest error that an answer may have. It's from 0 to 1.
pub type Tolerance = F64 where 0.0 <= it <= 1.0

const usual_tolerance = 1e-12

// Refining usually takes a round or two. If it needs more than this, stricter factors are better.
const most_refinements = 10

// Factoring again goes to the next of these. A higher one can create many more entries.
const stricter_thresholds: List<Threshold> = [0.1, 0.5, 1.0]

pub data Answer<T: Owned + Copy> {
  unknowns: List<T>,

  // The largest of the equations' errors, which README.md defines. It's 0 in exact arithmetic.
  error: F64,
}

// Why a solve gave no answer.
pub type Refusal<T: Owned + Copy> =
  // In exact arithmetic. It holds a multiplier for each equation, such that the left sides sum to
  // zero and the right sides don't.
  | no_solution(List<T>)

  // No answer was within the tolerance. It holds the best error reached, if any was finite.
  | inaccurate(F64?)

  // The answer would also pass for a right side of zeros, so it says nothing about this one.
  | nearly_singular

Refusal<T: Owned + Copy> is Shown {
  fn text(self) -> LogLine {
    match self {
      :no_solution(_) => "the equations have no solution"
      :inaccurate(some(error)) =>
        "no answer is accurate enough, and the best has an error of {error}"
      :inaccurate(none) => "no answer is accurate enough, and none has a finite error"
      :nearly_singular => "the equations are nearly singular"
    }
  }
}

// A system of equations that's ready to solve, for any number of right sides.
pub type Factors<A: Solvable> {
  // It starts as the matrix's own, or that of reused factors if that's higher. It rises if a solve
  // needs stricter factors.
  pub readonly threshold: Threshold,
  by_row: Equations<A.Value>,
  by_column: Equations<A.Value>,
  triangles: Triangles<A>,
}

// Leaves the matrix as it was. Later edits don't reach the factors.
pub fn Matrix.factor<A: Solvable>(self) -> Factors<A> {
  claim @has_rows(result.by_row) and @has_columns(result.by_column, @row_count())
  claim identical(result.triangles.arithmetic, @arithmetic) and result.threshold == @threshold

  by_row = @row_equations()
  by_column = @column_equations(by_row)
  Factors { threshold: @threshold, by_row, by_column, triangles: @eliminate_all() }
}

fn Matrix.row_equations(self) -> Equations<A.Value> {
  claim @has_rows(result)

  Equations {
    rows: List.filled_by(@row_count(), row => if @is_active_row(row) {
      @sorted_row(row)
    } else {
      none
    }),
  }
}

fn Matrix.sorted_row(self, row: Size) -> List<Entry<A.Value>> {
  claim @grid.is_row_without(row, -1, result)

  var entries = @row(row)
  spec unsorted = entries
  entries.sort_by(entry => entry.column)
  proof permutation_distinct(entries, unsorted, entry => entry.column)
  entries
}

// Reading each column of the matrix would search a row for every entry.
fn Matrix.column_equations(self, by_row: Equations<A.Value>) -> Equations<A.Value> {
  proved require @has_rows(by_row)
  claim @has_columns(result, @row_count())

  var by_column = Equations<A.Value> {
    rows: List.filled_by(@column_count(), column => {
      var entries = List<Entry<A.Value>>()
      entries.reserve_exact(@column_size(column))
      if @is_active_column(column) { entries } else { none }
    }),
  }

  proof @grid.entries_are_counted()
  for row, equation in by_row.rows {
    invariant @has_columns(by_column, row)

    if equation is some(entries) { by_column.add_column(entries) }
  }

  by_column
}

// Searches for the rest of the pivots, after any steps that are done.
fn Matrix.eliminate_all<A: Solvable>(
  take self,
  take done: List<Step<A.Value>> = [],
) -> Triangles<A> {
  claim identical(result.arithmetic, old @arithmetic)

  var matrix = take self, steps = done

  // Whatever the arithmetic's `known_magnitude`, the pivot that's kept ready is then the one
  // wanted.
  matrix.measure(not A.is_exact)
  while matrix.next_pivot() is some(pivot) { steps.push(matrix.eliminate(pivot.row, pivot.column)) }
  Triangles {
    arithmetic: matrix.arithmetic,
    row_count: matrix.row_count(),
    column_count: matrix.column_count(),
    steps,
  }
}

fn Matrix.measure(edit self, is_measured: Bool) {
  @is_measured = is_measured
  @forecast.note_new_gauge()
}

// The cheapest entry, or the cheapest stable one if values are measured.
fn Matrix.next_pivot(self) -> Pivot? {
  var work = 0
  gauge = Gauge {
    arithmetic: @arithmetic,
    threshold: @threshold,
    is_measured: @is_measured == true,
  }

  @forecast.pivot else markowitz.cheapest(@grid, none, edit work, gauge, (_, _, _) => true)
}

pub fn Factors.row_count(self) -> Size { @by_row.rows.size }
pub fn Factors.column_count(self) -> Size { @by_column.rows.size }

fn Factors.equations(self, form: Form) -> read Equations<A.Value> {
  if form is :plain { @by_row } else { @by_column }
}

// Solving

// Returns an unknown for each column, given a right side for each row. Exact arithmetic has no use
// for the tolerance.
pub fn Factors.solve(
  edit self,
  right_side: [A.Value],
  tolerance: Tolerance = usual_tolerance,
) -> Answer<A.Value> fails Refusal<A.Value> {
  require right_side.size == @row_count()
  claim @has_system_of(old self) and @threshold >= old @threshold
  claim if succeeds { @accepts(:plain, right_side, tolerance, result) }
  claim if fails :inaccurate(some(_)) { @are_strictest() }
  claim if fails :no_solution(multipliers) {
    A.is_exact and @is_evidence(:plain, right_side, multipliers)
  }

  if A.is_exact { return @solve_exactly(:plain, right_side) }
  @solve_within(:plain, right_side, tolerance)
}

// Returns an unknown for each row, given a right side for each column.
pub fn Factors.solve_transposed(
  edit self,
  right_side: [A.Value],
  tolerance: Tolerance = usual_tolerance,
) -> Answer<A.Value> fails Refusal<A.Value> {
  require right_side.size == @column_count()
  claim @has_system_of(old self) and @threshold >= old @threshold
  claim if succeeds { @accepts(:transposed, right_side, tolerance, result) }
  claim if fails :inaccurate(some(_)) { @are_strictest() }
  claim if fails :no_solution(multipliers) {
    A.is_exact and @is_evidence(:transposed, right_side, multipliers)
  }

  if A.is_exact { return @solve_exactly(:transposed, right_side) }
  @solve_within(:transposed, right_side, tolerance)
}

fn Factors.solve_exactly(self, form: Form, right_side: [A.Value]) -> Answer<A.Value>
    fails Refusal<A.Value> {
  claim if succeeds { @is_exact_answer(form, right_side, result) }
  claim if fails {
    fails :no_solution(multipliers) and @is_evidence(form, right_side, multipliers)
  }

  arithmetic = @triangles.arithmetic
  unknowns = @triangles.substitute(form, right_side)
  unmet = equations.first_unmet(arithmetic, @equations(form), unknowns, right_side)
    else return Answer { unknowns, error: 0.0 }

  // That equation has no pivot, since multiples of those that do cancelled its left side.
  multipliers = @triangles.null_vector(form.other(), unmet)
  if not equations.is_contradiction(arithmetic, @equations(form.other()), multipliers, right_side) {
    panic("an arithmetic without magnitudes has to be exact")
  }

  fail :no_solution(multipliers)
}

fn Factors.solve_within(
  edit self,
  form: Form,
  right_side: [A.Value],
  tolerance: Tolerance,
) -> Answer<A.Value> fails Refusal<A.Value> {
  claim @has_system_of(old self) and @threshold >= old @threshold
  claim if succeeds { @is_close_answer(form, right_side, tolerance, result) }
  claim if fails :inaccurate(some(_)) { @are_strictest() }
  claim never (fails :no_solution(_))

  var best: F64? = none
  loop {
    invariant @has_system_of(old self) and @threshold >= old @threshold

    if @refined_answer(form, right_side, tolerance) is some(answer) {
      if answer.error <= tolerance {
        if @is_nearly_null(form, answer, tolerance) { fail :nearly_singular }
        return answer
      }

      best = min(answer.error, best else answer.error)
    } else if not equations.are_finite(@triangles.arithmetic, @equations(form), right_side) {
      // No other factors could help, and stricter ones would slow later solves down.
      fail :inaccurate(none)
    }

    // Reused pivots were chosen for other values, so this threshold hasn't had its turn yet.
    if not @triangles.is_reused() {
      @threshold =
        stricter_thresholds.first_where(next => next > @threshold) else fail :inaccurate(best)
    }

    @triangles = @matrix(@threshold).eliminate_all()
  }
}

fn Factors.is_nearly_null(self, form: Form, answer: Answer<A.Value>, tolerance: Tolerance) -> Bool {
  equations.is_nearly_null(@triangles.arithmetic, @equations(form), answer.unknowns, tolerance)
}

// A matrix of the equations that were factored.
fn Factors.matrix(self, threshold: Threshold) -> Matrix<A> {
  claim identical(result.arithmetic, @triangles.arithmetic)

  var matrix = Matrix.new(@row_count(), @column_count(), @triangles.arithmetic)
  for equation in @by_row.rows {
    entries = equation else continue
    for entry in entries { matrix.set(entry.row, entry.column, entry.value) }
  }

  matrix.set_threshold(threshold)
  matrix
}

// Corrects an answer by solving for its residuals, until it's within the tolerance or stops
// improving. It returns none if the first one has no finite error.
fn Factors.refined_answer(
  self,
  form: Form,
  right_side: [A.Value],
  tolerance: Tolerance,
) -> Answer<A.Value>? {
  claim if result is some(answer) { @has_true_error(form, right_side, answer) }

  (arithmetic, system) = (@triangles.arithmetic, @equations(form))
  first = @triangles.substitute(form, right_side)
  var best = Answer {
    error: try equations.error_of(arithmetic, system, first, right_side),
    unknowns: first,
  }

  for _ in 0..most_refinements {
    invariant @has_true_error(form, right_side, best)

    if best.error <= tolerance { break }
    residuals = equations.residuals(arithmetic, system, best.unknowns, right_side)
    var unknowns = @triangles.substitute(form, residuals)
    for at, unknown in best.unknowns { unknowns[at] = arithmetic.add(unknown, unknowns[at]) }
    error = equations.error_of(arithmetic, system, unknowns, right_side) else break
    if error >= best.error { break }
    best = Answer { unknowns, error }
  }

  best
}

// What only exact arithmetic can tell

// A program that reaches this for an arithmetic with magnitudes doesn't build.
const only_if_exact<A: Solvable>: Bool = require_exact(A.is_exact)

fn require_exact(is_exact: Bool) -> Bool {
  message = "Rank, determinant and null space need an exact arithmetic, since rounding spoils them."
  if not is_exact { fail Refused { message } }
  true
}

pub fn Factors.rank(self) -> Size {
  _ = only_if_exact<A>
  @triangles.steps.size
}

// The determinant of the active rows and columns, in the order of their numbers. It's none if their
// counts differ.
pub fn Factors.determinant(self) -> A.Value? {
  (rows, columns) = (@by_row.active(), @by_column.active())
  if rows.size != columns.size { return none }
  if @rank() < rows.size { return @triangles.arithmetic.zero() }
  @triangles.determinant(rows, columns)
}

// The active columns that have no pivot, in order. Their null vectors are a basis of the null
// space.
pub fn Factors.free_columns(self) -> List<Size> {
  _ = only_if_exact<A>
  var has_pivot = List.filled(@column_count(), false)
  for step in @triangles.steps { has_pivot[step.pivot.column] = true }
  @by_column.active().filter(column => not has_pivot[column])
}

// The null vector that holds one at this free column, and zero at the others.
pub fn Factors.null_vector(self, column: Size) -> List<A.Value> {
  if not @free_columns().has(column) { panic("only a free column has a null vector") }
  @triangles.null_vector(:plain, column)
}

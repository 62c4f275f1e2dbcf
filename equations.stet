// A copy of a matrix's equations, which answers are checked against.

import ./arithmetic { Solvable }
import ./gauges { Gauge }
import ./grid { Entry }
import ./wide { Wide }

// Rounding errors build up along a sum, so one with more terms than this is added in halves.
const longest_plain_sum = 32

pub data Equations<T: Owned + Copy> {
  // Each equation's entries, in the order of their columns, or none if it's retired.
  rows: List<List<Entry<T>>?>,
}

// The numbers of the equations that aren't retired, in order.
pub fn Equations.active(self) -> List<Size> {
  var numbers = List<Size>()
  for row, equation in @rows {
    if equation is not none { numbers.push(row) }
  }

  numbers
}

// Whether there are as many equations, and the same ones are retired.
pub fn Equations.has_shape_of(self, other: Equations<T>) -> Bool {
  claim result
    == (@rows.size == other.rows.size
      and every row in 0..@rows.size { (@rows[row] is none) == (other.rows[row] is none) })

  if @rows.size != other.rows.size { return false }
  for row, equation in @rows {
    if (equation is none) != (other.rows[row] is none) { return false }
  }

  true
}

// Adds a row of a matrix to the equations of its transpose.
pub fn Equations.add_column(edit self, entries: [Entry<T>]) {
  spec is_ready = grid.has_distinct_columns(entries)

  claim if is_ready { @has_added(old self, entries, entries.size) }

  for done, entry in entries {
    invariant if is_ready { @has_added(old self, entries, done) }

    edit equation = @rows[entry.column] else panic("a retired column is empty")
    equation.push(Entry { row: entry.column, column: entry.row, value: entry.value })
  }
}

// Each of the first `count` entries has been turned and put at the end of its equation.
pub spec fn Equations.has_added(
  self,
  before: Equations<T>,
  entries: [Entry<T>],
  count: Int,
) -> Bool {
  @rows.size == before.rows.size
    and (every at, entry in entries {
      if at < count {
        entry.column < @rows.size
          and before.rows[entry.column] is some(earlier)
          and @rows[entry.column] is some(later)
          and identical(
            later[..],
            earlier + [Entry { row: entry.column, column: entry.row, value: entry.value }],
          )
      }
    })
    and every row in 0..@rows.size {
      identical(@rows[row], before.rows[row])
        or any at, entry in entries { at < count and entry.column == row }
    }
}

// The first equation whose two sides aren't exactly equal.
pub fn first_unmet<A: Solvable>(
  arithmetic: A,
  equations: Equations<A.Value>,
  unknowns: [A.Value],
  right_side: [A.Value],
) -> Size? {
  claim every row, equation in equations.rows {
    if result is none and equation is some(entries) {
      arithmetic.is_zero(residual(arithmetic, entries, unknowns, right_side[row]))
    }
  }

  for row, equation in equations.rows {
    entries = equation else continue
    if not arithmetic.is_zero(residual(arithmetic, entries, unknowns, right_side[row])) {
      return row
    }
  }

  none
}

// Whether these multiples of some equations have left sides that sum to zero, and right sides that
// don't. It takes the transpose of those equations.
pub fn is_contradiction<A: Solvable>(
  arithmetic: A,
  transposed: Equations<A.Value>,
  multipliers: [A.Value],
  right_side: [A.Value],
) -> Bool {
  var sum = arithmetic.zero()
  for row, multiplier in multipliers {
    if arithmetic.is_zero(multiplier) { continue }
    sum = arithmetic.add(sum, arithmetic.multiply(multiplier, right_side[row]))
  }

  zeros = List.filled(transposed.rows.size, arithmetic.zero())
  not arithmetic.is_zero(sum) and first_unmet(arithmetic, transposed, multipliers, zeros) is none
}

// The largest of the equations' errors, or none if that or an unknown isn't finite.
pub fn error_of<A: Solvable>(
  arithmetic: A,
  equations: Equations<A.Value>,
  unknowns: [A.Value],
  right_side: [A.Value],
) -> F64? {
  claim every unknown in unknowns {
    if result is not none { magnitude(arithmetic, unknown).is_finite() }
  }

  claim if result is some(error) { error.is_finite() }

  var largest = 0.0, worst = 0.0
  for unknown in unknowns {
    largest = max(largest, try finite(magnitude(arithmetic, unknown)))
  }

  for row, equation in equations.rows {
    entries = equation else continue
    worst = max(worst, try equation_error(arithmetic, entries, unknowns, right_side[row], largest))
  }

  worst
}

// Whether unknowns that aren't all zeros would pass for a right side of zeros.
pub fn is_nearly_null<A: Solvable>(
  arithmetic: A,
  equations: Equations<A.Value>,
  unknowns: [A.Value],
  tolerance: F64,
) -> Bool {
  if unknowns.all(unknown => arithmetic.is_zero(unknown)) { return false }
  zeros = List.filled(equations.rows.size, arithmetic.zero())
  error_of(arithmetic, equations, unknowns, zeros) is some(error) and error <= tolerance
}

// Whether each equation that isn't retired has finite coefficients and a finite right side.
pub fn are_finite<A: Solvable>(
  arithmetic: A,
  equations: Equations<A.Value>,
  right_side: [A.Value],
) -> Bool {
  for row, equation in equations.rows {
    entries = equation else continue
    if not magnitude(arithmetic, right_side[row]).is_finite() { return false }
    if not entries.all(entry => magnitude(arithmetic, entry.value).is_finite()) { return false }
  }

  true
}

// `largest` is the largest magnitude among all the unknowns.
fn equation_error<A: Solvable>(
  arithmetic: A,
  entries: [Entry<A.Value>],
  unknowns: [A.Value],
  right: A.Value,
  largest: F64,
) -> F64? {
  difference = residual(arithmetic, entries, unknowns, right)
  var gap = Wide(magnitude(arithmetic, difference)), weight = Wide(0.0)
  for entry in entries {
    weight = weight.plus(Wide(magnitude(arithmetic, entry.value)))
    gap = gap.plus(underflow(arithmetic, entry.value, unknowns[entry.column]))
  }

  if gap.is_zero() and arithmetic.is_zero(difference) { return 0.0 }
  scale = weight.times(Wide(largest)).plus(Wide(magnitude(arithmetic, right)))
  if scale.is_finite() { finite(gap.over(scale)) } else { none }
}

// How much a product loses by being too small to hold. The residual can't show that, so an equation
// whose products all vanish would otherwise seem to be met by anything.
fn underflow<A: Solvable>(arithmetic: A, a: A.Value, b: A.Value) -> Wide {
  held = magnitude(arithmetic, arithmetic.multiply(a, b))
  if held >= F64.smallest_normal() { return Wide(0.0) }
  Wide(magnitude(arithmetic, a)).times(Wide(magnitude(arithmetic, b))).distance_from(Wide(held))
}

fn magnitude<A: Solvable>(arithmetic: A, value: A.Value) -> F64 {
  Gauge { arithmetic, threshold: 0.0, is_measured: true }.magnitude(value)
}

fn finite(number: F64) -> F64? {
  if number.is_finite() { number } else { none }
}

// Each equation's residual, or zero if it's retired.
pub fn residuals<A: Solvable>(
  arithmetic: A,
  equations: Equations<A.Value>,
  unknowns: [A.Value],
  right_side: [A.Value],
) -> List<A.Value> {
  List.filled_by(equations.rows.size, row => {
    entries = equations.rows[row] else return arithmetic.zero()
    residual(arithmetic, entries, unknowns, right_side[row])
  })
}

// An equation's right side, less its left side.
fn residual<A: Solvable>(
  arithmetic: A,
  entries: [Entry<A.Value>],
  unknowns: [A.Value],
  right: A.Value,
) -> A.Value {
  arithmetic.add(right, arithmetic.negate(left_side(arithmetic, entries, unknowns)))
}

fn left_side<A: Solvable>(
  arithmetic: A,
  entries: [Entry<A.Value>],
  unknowns: [A.Value],
) -> A.Value {
  decreases entries.size

  if entries.size > longest_plain_sum {
    half = entries.size / 2
    return arithmetic.add(
      left_side(arithmetic, entries[..half], unknowns),
      left_side(arithmetic, entries[half..], unknowns),
    )
  }

  var sum = arithmetic.zero()
  for entry in entries {
    sum = arithmetic.add(sum, arithmetic.multiply(entry.value, unknowns[entry.column]))
  }

  sum
}

import big { Integer }
import random
import ./arithmetic { Floats, Modulo }

fn equation<T: Owned + Copy>(values: [T]) -> Equations<T> {
  Equations {
    rows: [
      List.filled_by(values.size, column => Entry<T> { row: 0, column, value: values[column] }),
    ],
  }
}

fn one_error(values: [F64], unknowns: [F64], right: F64) -> F64? {
  error_of(Floats {}, equation(values), unknowns, [right])
}

test "an error is the gap between the sides, over the scale" {
  expect one_error([1.0, -2.0], [3.0, 1.0], 1.0) == 0.0
  expect one_error([1.0, -2.0], [3.0, 1.0], -1.0) == 0.2
  expect one_error([1.0], [1.0, -7.0], 3.0) == 0.2
  expect one_error([], [5.0], 0.0) == 0.0 and one_error([], [5.0], -3.0) == 1.0
}

test "an error isn't hidden by a scale that overflows, or by products that underflow" {
  expect one_error([1e308, 1e308], [1.0, 0.0], 0.0) == 0.5
  expect one_error([1e308], [1.0, 4.0], 0.0) == 0.25
  expect one_error([1e-200, 1e-200], [0.0, 1e-200], 0.0) == 0.5
  expect one_error([1.0], [5e-324], 5e-324) == 0.0
}

test "nothing that isn't finite has an error" {
  bad = each(F64.nan(), F64.infinity(), -F64.infinity())
  expect one_error([bad], [each(0.0, 1.0)], 0.0) is none
  expect one_error([1.0], [bad], bad) is none and one_error([1.0], [1.0], bad) is none
  expect one_error([1.0], [1.0, bad], 1.0) is none and one_error([], [], bad) is none
}

test "the worst equation counts, and a retired one doesn't" {
  row = equation([1.0]).rows[0]
  equations = Equations<F64> { rows: [row, none, row, row] }
  expect error_of(Floats {}, equations, [1.0], [1.0, F64.nan(), 3.0, 1.5]) == 0.5
}

// Added from left to right, these terms would be off by 2e-12 of their sum.
test "a long equation's error isn't lost in the rounding of its sum" {
  size = 100_000
  expect try one_error(List.filled(size, 1.0), List.filled(size, 0.1), 10_000.0) < 1e-15
}

test "evidence has to cancel the left sides, and not the right sides" {
  (field, transposed) = (Modulo { prime: 7 }, equation<u32>([1, 2]))
  expect is_contradiction(field, transposed, [5, 1], [1, 1])
  expect not is_contradiction(field, transposed, [5, 1], [1, 2])
  expect not is_contradiction(field, transposed, [1, 1], [1, 1])
  expect not is_contradiction(field, transposed, [0, 0], [1, 1])
}

// A float times 2 to the power of 1,200, which is always a whole number.
fn whole(value: F64) -> Integer {
  (fraction, exponent) = value.frexp()
  (Integer.from_float(fraction.ldexp(53)) else panic("it's finite")).shl(1147 + exponent)
}

// The error by its definition, with no rounding until the end.
fn true_error(values: [F64], unknowns: [F64], right: F64) -> F64? {
  var gap = whole(right).mul(whole(1.0))
  var scale = gap.abs()
  largest = whole(try unknowns.map(unknown => unknown.abs()).max())
  for at, value in values {
    gap = gap.sub(whole(value).mul(whole(unknowns[at])))
    scale = scale.add(whole(value).abs().mul(largest))
  }

  if gap.is_zero() { 0.0 } else { gap.abs().divide_to_float(scale) }
}

fn float_near(exponent: Int, edit rng: random.Rng) -> F64 {
  if rng.below(5) == 0 { 0.0 } else { (2.0 * rng.float() - 1.0).ldexp(exponent - rng.below(8)) }
}

test "an error is the true one, or more if products underflow, at any scale" (seed: u64) {
  var rng = random.new(seed)
  exponents = [-1066, -1020, -700, -530, -332, 0, 4, 335, 514, 1024]
  (of_values, of_unknowns) = (exponents[rng.below(10)], exponents[rng.below(10)])
  values = List.filled_by(1 + rng.below(40), _ => float_near(of_values, edit rng))
  unknowns = List.filled_by(values.size + 1, _ => float_near(of_unknowns, edit rng))
  left = List.filled_by(values.size, at => values[at] * unknowns[at]).sum()
  right = [0.0, left, left * 1.000001, float_near(exponents[rng.below(10)], edit rng)][rng.below(4)]
  found = one_error(values, unknowns, right) else {
    expect of_values + of_unknowns > 1018
    return
  }

  truth = try true_error(values, unknowns, right)
  expect found >= truth - 1e-14
  if of_values + of_unknowns > -900 { expect found <= truth + 1e-14 }
}

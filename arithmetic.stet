// What a matrix needs to know about its values, and two arithmetics that are ready to use.

pub module

import ./bits
import ./terms/sums { is_sum_at }
import ./terms/visits { no_progress }
import ./vectors

// An arithmetic is a value, so it can hold a setting such as a modulus. Each function has to give
// the same answer whenever it's given the same arguments.
pub trait Arithmetic: Owned {
  type Value: Owned + Copy

  is_zero(self, value: Self.Value) -> Bool uses nothing
  add(self, a: Self.Value, b: Self.Value) -> Self.Value uses nothing
  multiply(self, a: Self.Value, b: Self.Value) -> Self.Value uses nothing

  // A `Measured` arithmetic can return each value's `magnitude` here too. The matrix then keeps
  // track of stable pivots as it's edited, which can make `suggest_stable_pivot` much faster.
  // The matrix only looks at whether there's an answer, so a slip here can only cost time.
  known_magnitude(self, _value: Self.Value) -> F64? uses nothing { none }

  // This gives a `Measured` arithmetic's `magnitude` to code that works for any arithmetic. Another
  // arithmetic has no stable pivots, so its answer only breaks ties.
  internal magnitude_if_any(self, value: Self.Value) -> F64? uses nothing {
    @known_magnitude(value)
  }

  // Adds `factor` times one dense row to another. Replace it only to get the same answers sooner,
  // since your program then has to prove the claim below.
  //
  // Bit k % 64 of word k / 64 in a mask says whether place k has an entry. Any other place holds a
  // leftover value, which means nothing. The rows' size is a multiple of 16.
  add_dense_row(
    self,
    factor: Self.Value,
    source: [Self.Value],
    source_mask: [u64],
    edit target: [Self.Value],
    edit target_mask: [u64],
  ) uses nothing {
    claim if source.size == target.size and source_mask.size == target_mask.size {
      every place: Int {
        is_sum_at(
          self,
          factor,
          source,
          source_mask,
          old target,
          old target_mask,
          target,
          target_mask,
          place,
        )
      }
    }

    add_place_by_place(self, factor, source, source_mask, edit target, edit target_mask)
  }
}

inline fn add_place_by_place<A: Arithmetic>(
  arithmetic: A,
  factor: A.Value,
  source: [A.Value],
  source_mask: [u64],
  edit target: [A.Value],
  edit target_mask: [u64],
) {
  claim if source.size == target.size and source_mask.size == target_mask.size {
    every place: Int {
      is_sum_at(
        arithmetic,
        factor,
        source,
        source_mask,
        old target,
        old target_mask,
        target,
        target_mask,
        place,
      )
    }
  }

  var passed = no_progress()
  bits.each(source_mask, edit passed, at => {
    invariant every place: Int {
      if place < passed {
        is_sum_at(
          arithmetic,
          factor,
          source,
          source_mask,
          old target,
          old target_mask,
          target,
          target_mask,
          place,
        )
      } else {
        bits.is_set(target_mask, place) == bits.is_set(old target_mask, place)
          and identical(target.get(place), (old target).get(place))
      }
    }

    amount = arithmetic.multiply(factor, source[at])
    target[at] = if bits.has(target_mask, at) { arithmetic.add(target[at], amount) } else { amount }
    bits.put(edit target_mask, at, not arithmetic.is_zero(target[at]))
  })
}

// An arithmetic that can also work out which multiple of a row cancels an entry.
pub trait Field: Arithmetic {
  negate(self, value: Self.Value) -> Self.Value uses nothing

  // The matrix never passes a divisor that's zero.
  divide(self, dividend: Self.Value, divisor: Self.Value) -> Self.Value uses nothing

  // If multiplying by a value, on the right, always gives exactly what dividing by this divisor
  // does, returning it saves a division for each row that's eliminated.
  exact_inverse(self, _divisor: Self.Value) -> Self.Value? uses nothing { none }
}

// An arithmetic that rounds, so that the size of a pivot matters. No magnitude is negative.
pub trait Measured: Arithmetic { magnitude(self, value: Self.Value) -> F64 uses nothing }

// This takes the place of the default, so that no pivot is judged by `known_magnitude`.
every Measured is Arithmetic {
  fn magnitude_if_any(self, value: Self.Value) -> F64? { @magnitude(value) }
}

// An arithmetic whose equations can be factored and solved. Its multiplication has to commute.
// Unless it's `Measured`, it has to be exact.
pub trait Solvable: Field + Copy {
  zero(self) -> Self.Value uses nothing
  one(self) -> Self.Value uses nothing

  internal const is_exact: Bool = true
}

every Measured is Solvable {
  is_exact = false
}

// The usual arithmetic on F64. Only 0.0 and -0.0 are zero, so a rounding error is an entry.
pub data Floats {}

pub Floats is Arithmetic, Field, Measured {
  Value = F64

  fn is_zero(self, value: F64) -> Bool { value == 0.0 }
  fn add(self, a: F64, b: F64) -> F64 { a + b }
  fn multiply(self, a: F64, b: F64) -> F64 { a * b }
  fn negate(self, value: F64) -> F64 { -value }
  fn divide(self, dividend: F64, divisor: F64) -> F64 { dividend / divisor }
  fn magnitude(self, value: F64) -> F64 { value.abs() }
  fn known_magnitude(self, value: F64) -> F64? { value.abs() }

  fn add_dense_row(
    self,
    factor: F64,
    source: [F64],
    source_mask: [u64],
    edit target: [F64],
    edit target_mask: [u64],
  ) {
    vectors.add_floats(factor, source, source_mask, edit target, edit target_mask)
  }
}

pub Floats is Solvable {
  fn zero(self) -> F64 { 0.0 }
  fn one(self) -> F64 { 1.0 }
}

pub type Prime = u32 where it >= 2 and not has_factor(it)

fn has_factor(number: u32) -> Bool {
  claim if number > 2 and number % 2 == 0 { result }

  for factor in 2..=Int(number).isqrt() {
    if number % factor == 0 { return true }
  }

  false
}

// Exact arithmetic modulo a prime. Any u32 stands for its remainder, and results are reduced.
pub data Modulo { prime: Prime }

pub Modulo is Arithmetic, Field {
  Value = u32

  fn is_zero(self, value: u32) -> Bool {
    claim result == (value % @prime == 0)

    @reduce(value) == 0
  }

  fn add(self, a: u32, b: u32) -> u32 {
    claim result == (a + b) % @prime

    sum = Int(a) + b
    @reduce(u64(if sum >= @prime { sum - @prime } else { sum }))
  }

  fn multiply(self, a: u32, b: u32) -> u32 { u32(u64(a) * b % @prime) }

  fn negate(self, value: u32) -> u32 {
    claim result < @prime and (result + value) % @prime == 0

    @reduce(@prime - @reduce(value))
  }

  fn divide(self, dividend: u32, divisor: u32) -> u32 { @multiply(dividend, @invert(divisor)) }
  fn exact_inverse(self, divisor: u32) -> u32? { @invert(divisor) }

  fn add_dense_row(
    self,
    factor: u32,
    source: [u32],
    source_mask: [u64],
    edit target: [u32],
    edit target_mask: [u64],
  ) {
    negated = @negate(factor)
    vectors.subtract_remainders(@prime, negated, source, source_mask, edit target, edit target_mask)
    prove every place: Int {
      is_sum_at(
        self,
        factor,
        source,
        source_mask,
        old target,
        old target_mask,
        target,
        target_mask,
        place,
      )
    } by {
      if bits.held(source, source_mask, place) is some(added) {
        vectors.subtracting_adds(
          @prime,
          factor,
          negated,
          added,
          bits.held(old target, old target_mask, place) else 0,
        )
      }
    }
  }
}

pub Modulo is Solvable {
  fn zero(self) -> u32 { 0 }
  fn one(self) -> u32 { 1 }
}

// This is for numbers that are usually reduced already.
fn Modulo.reduce(self, number: u64) -> u32 {
  if number < @prime { u32(number) } else { u32(number % @prime) }
}

// Euclid's algorithm. Each remainder is the value times its coefficient, modulo the prime.
fn Modulo.invert(self, value: u32) -> u32 {
  var larger: u32 = @prime, smaller = @reduce(value), of_larger = 0, of_smaller = 1
  if smaller == 0 { panic("division by zero") }
  while smaller > 1 {
    quotient = larger / smaller
    (larger, smaller) = (smaller, larger % smaller)
    (of_larger, of_smaller) = (of_smaller, of_larger - quotient * of_smaller)
  }

  u32(if of_smaller < 0 { of_smaller + @prime } else { of_smaller })
}

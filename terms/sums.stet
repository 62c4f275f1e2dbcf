// The terms that claims about adding rows are written in. None of this is compiled.

import ../arithmetic { Arithmetic, Field }
import ../bits { held, is_set }

// Claims reach an arithmetic's operations only through these five. An importer proves the claims
// again for its own arithmetic, and these keep that arithmetic's code out of the proofs. They also
// have a value where it would panic, as by overflow. Which one doesn't matter, since the claims are
// about calls that return.

pub spec fn counts_as_zero<A: Arithmetic>(arithmetic: A, value: A.Value) -> Bool {
  opaque

  arithmetic.is_zero(value) returns _ and arithmetic.is_zero(value)
}

spec fn sum_of<A: Arithmetic>(arithmetic: A, a: A.Value, b: A.Value) -> A.Value {
  opaque

  if arithmetic.add(a, b) returns _ { arithmetic.add(a, b) } else { a }
}

pub spec fn product_of<A: Arithmetic>(arithmetic: A, a: A.Value, b: A.Value) -> A.Value {
  opaque

  if arithmetic.multiply(a, b) returns _ { arithmetic.multiply(a, b) } else { a }
}

pub spec fn negation_of<A: Field>(arithmetic: A, value: A.Value) -> A.Value {
  opaque

  if arithmetic.negate(value) returns _ { arithmetic.negate(value) } else { value }
}

pub spec fn ratio_of<A: Field>(arithmetic: A, a: A.Value, b: A.Value) -> A.Value {
  opaque

  if arithmetic.divide(a, b) returns _ { arithmetic.divide(a, b) } else { a }
}

// A value or a place that's ready to store: none stands for zero.
pub spec fn unless_zero<A: Arithmetic>(arithmetic: A, value: A.Value) -> A.Value? {
  if counts_as_zero(arithmetic, value) { none } else { value }
}

pub spec fn is_stored_zero<A: Arithmetic>(arithmetic: A, place: A.Value?) -> Bool {
  place is some(value) and counts_as_zero(arithmetic, value)
}

// What a place holds after an amount is added to it.
pub spec fn plus<A: Arithmetic>(arithmetic: A, place: A.Value?, amount: A.Value) -> A.Value? {
  unless_zero(
    arithmetic,
    if place is some(value) { sum_of(arithmetic, value, amount) } else { amount },
  )
}

// What the target holds after `factor` times the source is added to it.
pub spec fn plus_multiple<A: Arithmetic>(
  arithmetic: A,
  target: A.Value?,
  factor: A.Value,
  source: A.Value?,
) -> A.Value? {
  if source is some(value) {
    plus(arithmetic, target, product_of(arithmetic, factor, value))
  } else {
    target
  }
}

// An entry divided by the pivot, which is done with its `exact_inverse` if it has one.
pub spec fn quotient<A: Field>(arithmetic: A, below: A.Value, pivot: A.Value) -> A.Value {
  if arithmetic.exact_inverse(pivot) is some(inverse) {
    product_of(arithmetic, below, inverse)
  } else {
    ratio_of(arithmetic, below, pivot)
  }
}

// If the arithmetic has an `exact_inverse` of this value, it does what it promises.
pub spec fn has_true_inverse<A: Field>(arithmetic: A, divisor: A.Value) -> Bool {
  every dividend: A.Value {
    identical(quotient(arithmetic, dividend, divisor), ratio_of(arithmetic, dividend, divisor))
  }
}

// What a place holds after an elimination. `below` is in its row and the pivot's column, and
// `beside` is in its column and the pivot's row.
pub spec fn eliminated<A: Field>(
  arithmetic: A,
  pivot: A.Value?,
  place: A.Value?,
  below: A.Value?,
  beside: A.Value?,
) -> A.Value? {
  if pivot is some(divisor) and below is some(value) {
    plus_multiple(
      arithmetic,
      place,
      negation_of(arithmetic, quotient(arithmetic, value, divisor)),
      beside,
    )
  } else {
    place
  }
}

// One place of a dense row now has the sum, as long as it didn't hold a zero.
pub spec fn is_sum_at<A: Arithmetic>(
  arithmetic: A,
  factor: A.Value,
  source: [A.Value],
  source_mask: [u64],
  before: [A.Value],
  mask_before: [u64],
  after: [A.Value],
  mask_after: [u64],
  place: Int,
) -> Bool {
  was = held(before, mask_before, place)
  (if is_set(mask_after, place) { is_set(mask_before, place) or is_set(source_mask, place) })
    and if not is_stored_zero(arithmetic, was) {
      identical(
        held(after, mask_after, place),
        plus_multiple(arithmetic, was, factor, held(source, source_mask, place)),
      )
    }
}

// The terms and lemmas for the proofs in vectors.stet. None of this is worked out.
part of vectors

// For each place that `each_group` has passed, whether it has an entry now.
type Answers = ProofOnly<List<Bool>>

inline fn no_answers() -> Answers { proof_only([]) }

spec fn has_lane(found: u16, lane: Int) -> Bool { lane < lanes and has_bit(found, lane) }

// The answers for the earlier words are in the mask, and those for this one's first groups in
// `kept`.
spec fn is_gathering(answers: [Bool], mask: [u64], word: Int, kept: u64, groups: Int) -> Bool {
  0 <= word
    and answers.size == word * word_size + groups * lanes
    and (every place in 0..word * word_size {
      place < answers.size and is_set(mask, place) == answers[place]
    })
    and every k in 0..word_size {
      has_bit(kept, k) == (k < groups * lanes and answers[word * word_size + k])
    }
}

spec fn float_sum(factor: F64, added: F64, is_wanted: Bool, value: F64, is_held: Bool) -> F64 {
  (if is_held { value } else { 0.0 }) + (if is_wanted { factor * added } else { 0.0 })
}

// What one lane holds, and whether that's an entry.
spec fn is_float_sum(
  factor: F64,
  added: F64,
  is_wanted: Bool,
  value: F64,
  is_held: Bool,
  sum: F64,
  is_kept: Bool,
) -> Bool {
  if is_wanted {
    expected = if is_held { value + factor * added } else { factor * added }
    is_kept == (expected != 0.0) and if is_kept { identical(sum, expected) }
  } else if is_held {
    if value != 0.0 { is_kept and identical(sum, value) }
  } else {
    not is_kept
  }
}

// Remainders

const radix = 1 << 32

pub spec fn product_modulo(prime: Int, factor: Int, value: Int) -> Int {
  opaque

  claim if prime > 0 and factor >= 0 and value >= 0 { 0 <= result < prime }
  claim if value == 0 { result == 0 }

  if prime > 0 { factor * value % prime } else { 0 }
}

// What one lane holds before it's fully reduced, and whether that's an entry.
spec fn is_difference(
  prime: u32,
  factor: u32,
  added: u32,
  is_wanted: Bool,
  value: u32,
  is_held: Bool,
  sum: u32,
  is_kept: Bool,
  largest: u32,
) -> Bool {
  if is_wanted {
    exact = (if is_held { Int(value) } else { 0 }) - product_modulo(prime, factor, added)
    sum == (if exact < 0 { exact + prime } else { exact })
      and is_kept == (sum != 0)
      and sum <= largest
  } else if is_held {
    if value != 0 { is_kept and sum == value }
  } else {
    not is_kept
  }
}

spec fn is_difference_at(
  prime: u32,
  factor: u32,
  source: [u32],
  source_mask: [u64],
  before: [u32],
  mask_before: [u64],
  after: [u32],
  mask_after: [u64],
  place: Int,
  largest: u32,
) -> Bool {
  if 0 <= place < source.size and place < before.size and place < after.size {
    is_difference(
      prime,
      factor,
      source[place],
      is_set(source_mask, place),
      before[place],
      is_set(mask_before, place),
      after[place],
      is_set(mask_after, place),
      largest,
    )
  } else {
    is_set(mask_after, place) == is_set(mask_before, place) and not is_set(source_mask, place)
  }
}

// The same, once it's reduced.
pub spec fn is_remainder_at(
  prime: u32,
  factor: u32,
  source: [u32],
  source_mask: [u64],
  before: [u32],
  mask_before: [u64],
  after: [u32],
  mask_after: [u64],
  place: Int,
) -> Bool {
  (was, now) = (bits.held(before, mask_before, place), bits.held(after, mask_after, place))
  (if is_set(mask_after, place) { is_set(mask_before, place) or is_set(source_mask, place) })
    and if bits.held(source, source_mask, place) is some(added) {
      exact = (was else 0) - product_modulo(prime, factor, added)
      prime > 0
        and now != 0
        and (now else 0) == (if exact < 0 { exact + prime } else { exact }) % prime
    } else {
      was == 0 or now == was
    }
}

spec fn is_ratio(prime: Int, factor: Int, ratio: Int) -> Bool {
  0 < prime < 1 << 31 and ratio == factor * radix / prime
}

spec fn is_scaled(prime: Int, factor: Int, scaled: Int) -> Bool {
  prime % 2 == 1 and scaled == factor * radix % prime
}

pub proof fn is_remainder(number: Int, divisor: Int, quotient: Int, remainder: Int) {
  require number >= 0, 0 <= remainder < divisor, number == quotient * divisor + remainder
  claim number % divisor == remainder
}

proof fn shoup_is_close(prime: u32, factor: u32, ratio: u32, value: u32) {
  spec left = value * factor - value * ratio / radix * prime

  require is_ratio(prime, factor, ratio)

  claim 0 <= left < 2 * prime
  claim product_modulo(prime, factor, value) == if left < prime { left } else { left - prime }

  // The quotient is at most 1 too low, since each of two roundings loses less than 1.
  quotient = value * ratio / radix
  (lost, low) = (factor * radix % prime, value * ratio % radix)
  prove factor * radix == ratio * prime + lost
  prove left * radix == value * lost + low * prime
  prove 0 <= value * lost < radix * prime and 0 <= low * prime < radix * prime
  if left < prime {
    is_remainder(factor * value, prime, quotient, left)
  } else {
    is_remainder(factor * value, prime, quotient + 1, left - prime)
  }
}

proof fn odd_square(number: u32) {
  claim if number % 2 == 1 { number * number % 8 == 1 }
}

proof fn montgomery_is_exact(
  prime: u32,
  factor: u32,
  scaled: u32,
  inverse: u32,
  clearing: u32,
  value: u32,
) {
  spec left = value * scaled / radix - value * clearing % radix * prime / radix

  require is_scaled(prime, factor, scaled),
    prime * inverse % radix == 1,
    clearing == scaled * inverse % radix

  claim product_modulo(prime, factor, value) == if left < 0 { left + prime } else { left }

  // The two products have the same low half.
  multiple = value * clearing % radix
  (j, k, m, n) = (
    prime * inverse / radix,
    scaled * inverse / radix,
    value * clearing / radix,
    factor * radix / prime,
  )
  prove prime * inverse == j * radix + 1 and clearing == scaled * inverse - k * radix
  prove multiple == value * clearing - m * radix and scaled == factor * radix - n * prime
  prove multiple * prime
    == value * scaled + (value * scaled * j - value * k * prime - m * prime) * radix
  prove left * radix == value * scaled - multiple * prime
  prove 0 <= value * scaled < radix * prime and 0 <= multiple * prime < radix * prime
  prove -Int(prime) < left < prime

  // The prime divides the error times the radix, so it divides the error.
  (error, times) = (factor * value - left, value * n + multiple)
  prove error * radix == times * prime
  quotient = error * inverse - j * times
  prove error == quotient * prime
  if left < 0 {
    is_remainder(factor * value, prime, quotient - 1, left + prime)
  } else {
    is_remainder(factor * value, prime, quotient, left)
  }
}

// Subtracting the negated factor's product is the same as adding the factor's.
pub proof fn subtracting_adds(prime: u32, factor: u32, negated: u32, added: u32, value: u32) {
  spec exact = value - product_modulo(prime, negated, added)

  require prime > 0, (negated + factor) % prime == 0

  claim (if exact < 0 { exact + prime } else { exact }) % prime
    == (value + factor * added % prime) % prime
  claim factor * added % prime % prime == factor * added % prime

  // The two factors add up to a multiple of the prime, and so do their products.
  (up, down) = (factor * added % prime, product_modulo(prime, negated, added))
  times = (negated + factor) / prime * added - factor * added / prime - negated * added / prime
  prove negated + factor == (negated + factor) / prime * prime
  prove up + down == times * prime
  prove times == 0 or times == 1
  prove up + down == 0 or up + down == prime
}

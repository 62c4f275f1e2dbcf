// Adds dense rows of floats or of remainders with vector instructions. Each function gives exactly
// the answers of `Arithmetic.add_dense_row`.
//
// A word of the masks in which both rows are full takes a short path. In any other, a place with no
// entry is given a zero before it's used.

part proofs/vectors

import masks { Lane16 }
import ./arithmetic { Floats }
import ./bits { is_set, word_size }
import ./terms/sums { is_sum_at }
import ./terms/visits { no_progress }

// How many places are worked on together.
pub const lanes = 16

const full_word = u64.max_value()

// Calls `add(start, is_full, source_bits, target_bits)` for each group of places in which the
// source has entries. It returns the target's new bits, and isn't given any if the group is full.
inline fn each_group(
  source_mask: [u64],
  edit target_mask: [u64],
  edit answers: Answers,
  add: fn(Size, Bool, u16, u16) -> u16,
) {
  require source_mask.size == target_mask.size
  claim answers.size == target_mask.size * word_size
  claim every place, is_kept in answers { is_set(target_mask, place) == is_kept }

  answers = no_answers()
  for word, wanted in source_mask {
    invariant answers.size == word * word_size
    invariant every place, is_kept in answers { is_set(target_mask, place) == is_kept }

    held = target_mask[word]
    var kept: u64 = 0
    if wanted & held == full_word {
      for group in 0..word_size / lanes {
        invariant is_gathering(answers, target_mask, word, kept, group)

        start = word * word_size + group * lanes

        gather(edit kept, group, add(start, true, 0, 0), edit answers)
      }
    } else {
      for group in 0..word_size / lanes {
        invariant is_gathering(answers, target_mask, word, kept, group)

        start = word * word_size + group * lanes
        (wanted_here, held_here) = (group_of(wanted, group), group_of(held, group))

        kept_here = if wanted_here == 0 {
          held_here
        } else {
          add(start, false, wanted_here, held_here)
        }

        gather(edit kept, group, kept_here, edit answers)
      }
    }

    target_mask[word] = kept
  }
}

inline fn group_of(word: u64, group: Size) -> u16 {
  require group < word_size / lanes
  claim every lane in 0..lanes {
    has_lane(result, lane) == has_bit(word, group * lanes + lane)
  }

  u16.wrap(word >> (group * lanes))
}

inline fn gather(edit word: u64, group: Size, found: u16, edit answers: Answers) {
  require group < word_size / lanes
  claim answers.size == old answers.size + lanes
  claim every place, is_kept in answers {
    is_kept
      == if place < old answers.size {
        (old answers)[place]
      } else {
        has_lane(found, place - old answers.size)
      }
  }

  claim every k in 0..word_size {
    has_bit(word, k) == (has_bit(old word, k) or has_lane(found, k - group * lanes))
  }

  word |= u64(found) << (group * lanes)
  answers = proof_only(answers + range_list(0, lanes).map(lane => has_lane(found, lane)))
}

pub simd fn add_floats(
  factor: F64,
  source: [F64],
  source_mask: [u64],
  edit target: [F64],
  edit target_mask: [u64],
) {
  require source.size == target.size
  claim if source.size == target.size and source_mask.size == target_mask.size {
    every place: Int {
      is_sum_at(
        Floats {},
        factor,
        source,
        source_mask,
        old target,
        old target_mask,
        target,
        target_mask,
        place,
      )
    }
  }

  var answers = no_answers()
  each_group(source_mask, edit target_mask, edit answers, (start, is_full, wanted, held) => {
    invariant every place in answers.size..target.size {
      identical(target[place], (old target)[place])
    }

    invariant every place, is_kept in answers {
      if place < target.size {
        is_float_sum(
          factor,
          source[place],
          is_set(source_mask, place),
          (old target)[place],
          is_set(old target_mask, place),
          target[place],
          is_kept,
        )
      } else {
        is_kept == is_set(old target_mask, place)
      }
    }

    add_float_group(
      factor,
      source[start..start + lanes],
      edit target[start..start + lanes],
      is_full,
      wanted,
      held,
    )
  })
}

// It goes by halves, since eight floats fill a vector.
inline fn add_float_group(
  factor: F64,
  added: [F64],
  edit values: [F64],
  is_full: Bool,
  wanted: u16,
  held: u16,
) -> u16 {
  require added.size == lanes, values.size == lanes
  claim every lane in 0..lanes {
    is_float_sum(
      factor,
      added[lane],
      is_full or has_lane(wanted, lane),
      (old values)[lane],
      is_full or has_lane(held, lane),
      values[lane],
      has_lane(result, lane),
    )
  }

  var kept: u16 = 0
  for half in 0..2 {
    invariant every lane in 0..lanes {
      has_lane(kept, lane) == (lane < half * 8 and values[lane] != 0.0)
    }

    invariant every lane in 0..lanes {
      identical(
        values[lane],
        if lane < half * 8 {
          float_sum(
            factor,
            added[lane],
            is_full or has_lane(wanted, lane),
            (old values)[lane],
            is_full or has_lane(held, lane),
          )
        } else {
          (old values)[lane]
        },
      )
    }

    var sums = [0.0; 8], found: u16 = 0
    for k in 0..8 {
      invariant every j in 0..k {
        lane = half * 8 + j
        identical(
          sums[j],
          float_sum(
            factor,
            added[lane],
            is_full or has_lane(wanted, lane),
            values[lane],
            is_full or has_lane(held, lane),
          ),
        )
      }

      (value, amount) = (values[half * 8 + k], factor * added[half * 8 + k])
      bit = u64(1) << (half * 8 + k)
      sums[k] = (if is_full | (u64(held) & bit != 0) { value } else { 0.0 })
        + (if is_full | (u64(wanted) & bit != 0) { amount } else { 0.0 })
    }

    for k in 0..8 { values[half * 8 + k] = sums[k] }
    for k in 0..8 {
      invariant every j in 0..lanes { has_lane(found, j) == (j < k and sums[j] != 0.0) }

      found |= if sums[k] != 0.0 { u16(1) << k } else { 0 }
    }

    kept |= found << (half * 8)
  }

  kept
}

// Subtracts `factor` times the source. The factor has to be less than the prime.
pub fn subtract_remainders(
  prime: u32,
  factor: u32,
  source: [u32],
  source_mask: [u64],
  edit target: [u32],
  edit target_mask: [u64],
) {
  claim if factor < prime and (prime == 2 or prime % 2 == 1) {
    every place: Int {
      is_remainder_at(
        prime,
        factor,
        source,
        source_mask,
        old target,
        old target_mask,
        target,
        target_mask,
        place,
      )
    }
  }

  scaled = u64(factor) << 32
  largest = if prime < 1 << 31 {
    subtract_shoup(
      prime,
      factor,
      u32(scaled / prime),
      source,
      source_mask,
      edit target,
      edit target_mask,
    )
  } else {
    subtract_montgomery(
      prime,
      factor,
      u32(scaled % prime),
      source,
      source_mask,
      edit target,
      edit target_mask,
    )
  }

  // A value that its user stored without reducing it may still be too large.
  if largest >= prime {
    spec (unreduced, unreduced_mask) = (target, target_mask)
    var passed = no_progress()
    bits.each(source_mask, edit passed, at => {
      invariant every place, value in unreduced {
        target[place]
          == if place < passed and is_set(source_mask, place) { value % prime } else { value }
      }

      invariant every place: Int {
        is_set(target_mask, place)
          == if place < passed and is_set(source_mask, place) {
            target.get(place) != 0
          } else {
            is_set(unreduced_mask, place)
          }
      }

      target[at] %= prime
      bits.put(edit target_mask, at, target[at] != 0)
    })
  }
}

inline fn high_half(a: u32, b: u32) -> u32 { u32((u64(a) * u64(b)) >> 32) }

// Shoup's method. With `ratio` as factor / prime in 32 bits of fraction, the quotient is at most 1
// too small. So the remainder is under twice the prime, and the low halves of the products give it.
simd fn subtract_shoup(
  prime: u32,
  factor: u32,
  ratio: u32,
  source: [u32],
  source_mask: [u64],
  edit target: [u32],
  edit target_mask: [u64],
) -> u32 {
  claim if is_ratio(prime, factor, ratio) {
    every place: Int {
      is_difference_at(
        prime,
        factor,
        source,
        source_mask,
        old target,
        old target_mask,
        target,
        target_mask,
        place,
        result,
      )
    }
  }

  subtract_products(prime, factor, source, source_mask, edit target, edit target_mask, value => {
    shoup_product(prime, factor, ratio, value)
  })
}

inline fn shoup_product(prime: u32, factor: u32, ratio: u32, value: u32) -> u32 {
  claim if is_ratio(prime, factor, ratio) { result == product_modulo(prime, factor, value) }

  proof if is_ratio(prime, factor, ratio) { shoup_is_close(prime, factor, ratio, value) }
  remainder = value *% factor -% high_half(value, ratio) *% prime
  min(remainder, remainder -% prime)
}

// Montgomery's method, for a prime whose double doesn't fit in 32 bits. `scaled` is the factor
// times 2^32. Taking away the multiple of the prime that clears a product's low half divides it by
// that.
simd fn subtract_montgomery(
  prime: u32,
  factor: u32,
  scaled: u32,
  source: [u32],
  source_mask: [u64],
  edit target: [u32],
  edit target_mask: [u64],
) -> u32 {
  claim if is_scaled(prime, factor, scaled) {
    every place: Int {
      is_difference_at(
        prime,
        factor,
        source,
        source_mask,
        old target,
        old target_mask,
        target,
        target_mask,
        place,
        result,
      )
    }
  }

  inverse = inverse_of_odd(prime)
  clearing = scaled *% inverse
  subtract_products(prime, factor, source, source_mask, edit target, edit target_mask, value => {
    montgomery_product(prime, factor, scaled, inverse, clearing, value)
  })
}

// An odd number is its own inverse modulo 8, and each of Newton's steps doubles the right bits.
inline fn inverse_of_odd(number: u32) -> u32 {
  claim if number % 2 == 1 { number * result % radix == 1 }

  proof odd_square(number)
  improve(number, improve(number, improve(number, improve(number, number))))
}

inline fn improve(number: u32, inverse: u32) -> u32 {
  claim if number * inverse % 8 == 1 { number * result % 64 == 1 }
  claim if number * inverse % 64 == 1 { number * result % 256 == 1 }
  claim if number * inverse % 256 == 1 { number * result % 65_536 == 1 }
  claim if number * inverse % 65_536 == 1 { number * result % radix == 1 }

  inverse *% (2 -% number *% inverse)
}

inline fn montgomery_product(
  prime: u32,
  _factor: u32,
  scaled: u32,
  _inverse: u32,
  clearing: u32,
  value: u32,
) -> u32 {
  spec is_ready = is_scaled(prime, _factor, scaled)
    and prime * _inverse % radix == 1
    and clearing == scaled * _inverse % radix

  claim if is_ready { result == product_modulo(prime, _factor, value) }

  proof if is_ready {
    montgomery_is_exact(prime, _factor, scaled, _inverse, clearing, value)
  }

  difference(prime, high_half(value, scaled), high_half(value *% clearing, prime))
}

// This is reduced if both numbers are.
inline fn difference(prime: u32, a: u32, b: u32) -> u32 {
  if a < b { a -% b +% prime } else { a -% b }
}

inline fn lane_is_set(mask: u16, lane: Lane16) -> Bool {
  claim result == has_lane(mask, lane)

  mask & (u16(1) << lane) != 0
}

// Returns the largest value that it stored.
inline fn subtract_products(
  prime: u32,
  factor: u32,
  source: [u32],
  source_mask: [u64],
  edit target: [u32],
  edit target_mask: [u64],
  product: fn(u32) -> u32,
) -> u32 {
  spec is_product = prime > 0
    and every value: u32 { product(value) == product_modulo(prime, factor, value) }

  require source.size == target.size
  claim if is_product {
    every place: Int {
      is_difference_at(
        prime,
        factor,
        source,
        source_mask,
        old target,
        old target_mask,
        target,
        target_mask,
        place,
        result,
      )
    }
  }

  var highs = [u32(0); lanes], answers = no_answers()
  each_group(source_mask, edit target_mask, edit answers, (start, is_full, wanted, held) => {
    invariant every place in answers.size..target.size { target[place] == (old target)[place] }
    invariant if is_product {
      every place, is_kept in answers {
        if place < target.size {
          is_difference(
            prime,
            factor,
            source[place],
            is_set(source_mask, place),
            (old target)[place],
            is_set(old target_mask, place),
            target[place],
            is_kept,
            highs[place % lanes],
          )
        } else {
          is_kept == is_set(old target_mask, place) and not is_set(source_mask, place)
        }
      }
    }

    subtract_group(
      prime,
      factor,
      source[start..start + lanes],
      edit target[start..start + lanes],
      is_full,
      wanted,
      held,
      edit highs,
      product,
    )
  })

  var largest: u32 = 0
  for k in 0..lanes {
    invariant every lane in 0..k { highs[lane] <= largest }

    largest = max(largest, highs[k])
  }

  largest
}

inline fn subtract_group(
  prime: u32,
  _factor: u32,
  added: [u32],
  edit values: [u32],
  is_full: Bool,
  wanted: u16,
  held: u16,
  edit highs: [u32; lanes],
  product: fn(u32) -> u32,
) -> u16 {
  spec is_product = prime > 0
    and every value: u32 { product(value) == product_modulo(prime, _factor, value) }

  require added.size == lanes, values.size == lanes
  claim every lane in 0..lanes { highs[lane] >= (old highs)[lane] }
  claim if is_product {
    every lane in 0..lanes {
      is_difference(
        prime,
        _factor,
        added[lane],
        is_full or has_lane(wanted, lane),
        (old values)[lane],
        is_full or has_lane(held, lane),
        values[lane],
        has_lane(result, lane),
        highs[lane],
      )
    }
  }

  var sums = [u32(0); lanes]
  for k in 0..lanes {
    invariant if is_product {
      every lane in 0..k {
        is_difference(
          prime,
          _factor,
          added[lane],
          is_full or has_lane(wanted, lane),
          values[lane],
          is_full or has_lane(held, lane),
          sums[lane],
          sums[lane] != 0,
          highs[lane],
        )
      }
    }

    amount = product(if is_full or lane_is_set(wanted, k) { added[k] } else { 0 })
    sums[k] = difference(prime, if is_full or lane_is_set(held, k) { values[k] } else { 0 }, amount)
    highs[k] = max(highs[k], sums[k])
  }

  for k in 0..lanes { values[k] = sums[k] }
  masks.bitmask_x16(k => sums[k] != 0)
}

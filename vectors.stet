// Adds dense rows of floats or of remainders with vector instructions. Each function gives exactly
// the answers of `Arithmetic.add_dense_row`.
//
// A word of the masks in which both rows are full takes a short path. In any other, a place with no
// entry is given a zero before it's used.

import masks { Lane16 }
import ./bits { word_size }
import ./terms/visits { no_progress }

// How many places are worked on together.
pub const lanes = 16

const full_word = u64.max_value()

// Calls `add(start, is_full, source_bits, target_bits)` for each group of places in which the
// source has entries. It returns the target's new bits, and isn't given any if the group is full.
inline fn each_group(
  source_mask: [u64],
  edit target_mask: [u64],
  add: fn(Size, Bool, u16, u16) -> u16,
) {
  require source_mask.size == target_mask.size

  for word, wanted in source_mask {
    held = target_mask[word]
    var kept: u64 = 0
    if wanted & held == full_word {
      for shift in 0..word_size by lanes {
        kept |= u64(add(word * word_size + shift, true, 0, 0)) << shift
      }
    } else {
      for shift in 0..word_size by lanes {
        (wanted_here, held_here) = (u16.wrap(wanted >> shift), u16.wrap(held >> shift))
        kept_here = if wanted_here == 0 {
          held_here
        } else {
          add(word * word_size + shift, false, wanted_here, held_here)
        }

        kept |= u64(kept_here) << shift
      }
    }

    target_mask[word] = kept
  }
}

pub simd fn add_floats(
  factor: F64,
  source: [F64],
  source_mask: [u64],
  edit target: [F64],
  edit target_mask: [u64],
) {
  require source.size == target.size

  each_group(source_mask, edit target_mask, (start, is_full, wanted, held) => {
    added = source[start..start + lanes]
    edit values = target[start..start + lanes]

    // It goes by halves, since eight floats fill a vector.
    var kept: u16 = 0
    for half in 0..2 {
      var sums = [0.0; 8], found: u16 = 0
      for k in 0..8 {
        (value, amount) = (values[half * 8 + k], factor * added[half * 8 + k])
        bit = u64(1) << (half * 8 + k)
        sums[k] = (if is_full | (u64(held) & bit != 0) { value } else { 0.0 })
          + (if is_full | (u64(wanted) & bit != 0) { amount } else { 0.0 })
      }

      for k in 0..8 { values[half * 8 + k] = sums[k] }
      for k in 0..8 {
        found |= if sums[k] != 0.0 { u16(1) << k } else { 0 }
      }

      kept |= found << (half * 8)
    }

    kept
  })
}

// Subtracts `factor` times the source. The factor has to be less than the prime.
pub fn subtract_remainders(
  prime: u32,
  factor: u32,
  source: [u32],
  source_mask: [u64],
  edit target: [u32],
  edit target_mask: [u64],
) {
  scaled = u64(factor) << 32
  largest = if prime < 1 << 31 {
    subtract_shoup(
      prime,
      factor,
      u32(scaled / prime),
      source,
      source_mask,
      edit target,
      edit target_mask,
    )
  } else {
    subtract_montgomery(
      prime,
      u32(scaled % prime),
      source,
      source_mask,
      edit target,
      edit target_mask,
    )
  }

  // A value that its user stored without reducing it may still be too large.
  if largest >= prime {
    var passed = no_progress()
    bits.each(source_mask, edit passed, at => {
      target[at] %= prime
      bits.put(edit target_mask, at, target[at] != 0)
    })
  }
}

inline fn high_half(a: u32, b: u32) -> u32 { u32((u64(a) * u64(b)) >> 32) }

// Shoup's method. With `ratio` as factor / prime in 32 bits of fraction, the quotient is at most 1
// too small. So the remainder is under twice the prime, and the low halves of the products give it.
simd fn subtract_shoup(
  prime: u32,
  factor: u32,
  ratio: u32,
  source: [u32],
  source_mask: [u64],
  edit target: [u32],
  edit target_mask: [u64],
) -> u32 {
  subtract_products(prime, source, source_mask, edit target, edit target_mask, value => {
    remainder = value *% factor -% high_half(value, ratio) *% prime
    min(remainder, remainder -% prime)
  })
}

// Montgomery's method, for a prime whose double doesn't fit in 32 bits. `scaled` is the factor
// times 2^32. Taking away the multiple of the prime that clears a product's low half divides it by
// that.
simd fn subtract_montgomery(
  prime: u32,
  scaled: u32,
  source: [u32],
  source_mask: [u64],
  edit target: [u32],
  edit target_mask: [u64],
) -> u32 {
  // An odd number is its own inverse modulo 8, and each of Newton's steps doubles the right bits.
  var inverse = prime
  for _ in 0..4 { inverse = inverse *% (2 -% prime *% inverse) }
  clearing = scaled *% inverse
  subtract_products(prime, source, source_mask, edit target, edit target_mask, value => {
    difference(prime, high_half(value, scaled), high_half(value *% clearing, prime))
  })
}

// This is reduced if both numbers are.
inline fn difference(prime: u32, a: u32, b: u32) -> u32 {
  if a < b { a -% b +% prime } else { a -% b }
}

inline fn lane_is_set(mask: u16, lane: Lane16) -> Bool { mask & (u16(1) << lane) != 0 }

// Returns the largest value that it stored.
inline fn subtract_products(
  prime: u32,
  source: [u32],
  source_mask: [u64],
  edit target: [u32],
  edit target_mask: [u64],
  product: fn(u32) -> u32,
) -> u32 {
  require source.size == target.size

  var highs = [u32(0); lanes]
  each_group(source_mask, edit target_mask, (start, is_full, wanted, held) => {
    added = source[start..start + lanes]
    edit values = target[start..start + lanes]
    var sums = [u32(0); lanes]
    for k in 0..lanes {
      amount = product(if is_full or lane_is_set(wanted, k) { added[k] } else { 0 })
      sums[k] =
        difference(prime, if is_full or lane_is_set(held, k) { values[k] } else { 0 }, amount)
      highs[k] = max(highs[k], sums[k])
    }

    for k in 0..lanes { values[k] = sums[k] }
    masks.bitmask_x16(k => sums[k] != 0)
  })

  var largest: u32 = 0
  for k in 0..lanes { largest = max(largest, highs[k]) }
  largest
}

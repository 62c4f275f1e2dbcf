// Masks, which have one bit for each place in a dense row. Place k is bit k % 64 of word k / 64.

import masks

pub const word_size = 64

pub inline fn has(mask: [u64], place: Size) -> Bool {
  (mask[place / word_size] >> (place % word_size)) & 1 == 1
}

pub inline fn put(edit mask: [u64], place: Size, is_set: Bool) {
  edit word = mask[place / word_size]
  word = (word & ~(u64(1) << (place % word_size))) | (u64(is_set) << (place % word_size))
}

pub inline fn set(edit mask: [u64], place: Size) {
  mask[place / word_size] |= u64(1) << (place % word_size)
}

// Visits the places that are set, in order.
pub inline fn each(mask: [u64], visit: fn(Size)) {
  for at, word in mask {
    var rest = word
    while rest != 0 {
      visit(at * word_size + masks.first_set_bit(rest))
      rest = masks.clear_first_set_bit(rest)
    }
  }
}

pub inline fn any(mask: [u64], passes: fn(Size) -> Bool) -> Bool {
  for at, word in mask {
    var rest = word
    while rest != 0 {
      if passes(at * word_size + masks.first_set_bit(rest)) { return true }
      rest = masks.clear_first_set_bit(rest)
    }
  }

  false
}

// The number of places that are set in the source and not in the target.
pub simd fn count_missing(target: [u64], source: [u64]) -> Int {
  require target.size == source.size

  var count = 0
  for at in 0..source.size { count += (source[at] & ~target[at]).count_ones() }
  count
}

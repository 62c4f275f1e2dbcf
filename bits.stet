// Masks, which have one bit for each place in a dense row. Place k is bit k % 64 of word k / 64.

import masks
import ./terms/visits { Progress, no_progress }

pub const word_size = 64

pub inline fn has(mask: [u64], place: Size) -> Bool {
  claim result == is_set(mask, place)

  (mask[place / word_size] >> (place % word_size)) & 1 == 1
}

pub inline fn put(edit mask: [u64], place: Size, is_on: Bool) {
  claim is_edit_of(mask, old mask, place, is_on)

  edit word = mask[place / word_size]
  word = (word & ~(u64(1) << (place % word_size))) | (u64(is_on) << (place % word_size))
}

pub inline fn set(edit mask: [u64], place: Size) {
  claim is_edit_of(mask, old mask, place, true)

  mask[place / word_size] |= u64(1) << (place % word_size)
}

// Visits the places that are set, in order. Those before `passed` have been visited.
pub inline fn each(mask: [u64], edit passed: Progress, visit: fn(Size)) {
  claim every place: Int {
    if is_set(mask, place) { place < passed }
  }

  passed = no_progress()
  for at, word in mask {
    invariant 0 <= passed <= at * word_size and is_clear(mask, passed, at * word_size)

    var rest = word
    while rest != 0 {
      invariant 0 <= passed <= (at + 1) * word_size and is_clear(mask, passed, at * word_size)
      invariant every k in 0..word_size {
        has_bit(rest, k) == (has_bit(word, k) and at * word_size + k >= passed)
      }

      place = at * word_size + masks.first_set_bit(rest)
      prove is_set(mask, place) and place >= passed and is_clear(mask, passed, place)
      visit(place)
      passed = proof_only(place + 1)
      rest = masks.clear_first_set_bit(rest)
    }
  }
}

pub inline fn any(mask: [u64], passes: fn(Size) -> Bool) -> Bool {
  claim result == any place in 0..mask.size * word_size { is_set(mask, place) and passes(place) }

  for at, word in mask {
    invariant every place in 0..at * word_size { not (is_set(mask, place) and passes(place)) }

    var rest = word
    while rest != 0 {
      invariant every k in 0..word_size {
        if has_bit(rest, k) {
          has_bit(word, k)
        } else {
          not (has_bit(word, k) and passes(at * word_size + k))
        }
      }

      place = at * word_size + masks.first_set_bit(rest)
      prove is_set(mask, place)
      if passes(place) { return true }
      rest = masks.clear_first_set_bit(rest)
    }
  }

  false
}

// The number of places that are set. None is from `_end` on.
pub inline fn count(mask: [u64], _end: Size) -> Size {
  claim if ends_by(mask, _end) and _end <= mask.size * word_size { result == count_set(mask, _end) }

  var total: Size = 0
  for at, word in mask {
    invariant total == count_set(mask, at * word_size)

    proof count_word(word, at, place => is_set(mask, place))
    total += word.count_ones()
  }

  total
}

// The number of places that are set in the source and not in the target.
pub simd fn count_missing(target: [u64], source: [u64]) -> Int {
  require target.size == source.size
  claim result == range_list(0, source.size * word_size)
    .count(place => is_set(source, place) and not is_set(target, place))

  var total = 0
  for at in 0..source.size {
    proof count_word(
      source[at] & ~target[at],
      at,
      place => is_set(source, place) and not is_set(target, place),
    )
    total += (source[at] & ~target[at]).count_ones()
  }

  total
}

// Turns a mask's earlier bits into those that have changed since, and returns how many of those are
// now set and how many aren't. None is from `_end` on.
pub inline fn compare(mask: [u64], edit flips: [u64], _end: Size) -> (Size, Size) {
  require flips.size == mask.size
  claim every place: Int {
    is_set(flips, place) == (is_set(mask, place) != is_set(old flips, place))
  }

  claim result.0 + result.1 > 0 or ends_by(flips, 0)
  claim if ends_by(mask, _end) and ends_by(old flips, _end) and _end <= mask.size * word_size {
    count_set(mask, _end) == count_set(old flips, _end) + result.0 - result.1
  }

  var changed: u64 = 0
  for at, word in mask {
    invariant changed != 0 or every other in 0..at { flips[other] == 0 }

    flips[at] ^= word
    changed |= flips[at]
  }

  // Rows that have filled up seldom change, so that's worth a test.
  if changed == 0 { return (0, 0) }
  var filled: Size = 0, emptied: Size = 0
  for at, word in mask {
    invariant filled + emptied > 0 or every other in 0..at { flips[other] == 0 }
    invariant count_set(mask, at * word_size)
      == count_set(old flips, at * word_size) + filled - emptied

    proof count_word(word, at, place => is_set(mask, place))
    proof count_word((old flips)[at], at, place => is_set(old flips, place))
    proof flips_are_counted((old flips)[at], word)
    filled += (flips[at] & word).count_ones()
    emptied += (flips[at] & ~word).count_ones()
  }

  (filled, emptied)
}

// The terms for claims

pub spec fn is_set(mask: [u64], place: Int) -> Bool {
  0 <= place < mask.size * word_size and has_bit(mask[place / word_size], place % word_size)
}

pub spec fn is_clear(mask: [u64], start: Int, end: Int) -> Bool {
  every place in start..end { not is_set(mask, place) }
}

// No place is set from this one on.
pub spec fn ends_by(mask: [u64], end: Int) -> Bool {
  every place: Int {
    if is_set(mask, place) { place < end }
  }
}

pub spec fn is_edit_of(mask: [u64], before: [u64], place: Int, is_on: Bool) -> Bool {
  mask.size == before.size and every other: Int {
    is_set(mask, other) == if other == place { is_on } else { is_set(before, other) }
  }
}

// The number of places that are set, before this one.
pub spec fn count_set(mask: [u64], end: Int) -> Int {
  range_list(0, end).count(place => is_set(mask, place))
}

// What a dense row holds at a place.
pub spec fn held<T: Owned + Copy>(values: [T], mask: [u64], place: Int) -> T? {
  if 0 <= place < values.size and is_set(mask, place) { values[place] } else { none }
}

// A word's ones are the next 64 places' part of a count.
pub proof fn count_word(word: u64, at: Int, is_counted: fn(Int) -> Bool) {
  require at >= 0
  require every k in 0..word_size { has_bit(word, k) == is_counted(at * word_size + k) }
  claim range_list(0, (at + 1) * word_size).count(is_counted)
    == range_list(0, at * word_size).count(is_counted) + word.count_ones()

  ones_are_bits(word)
  prove every n in 0..=word_size {
    range_list(0, at * word_size + n).count(is_counted)
      == range_list(0, at * word_size).count(is_counted)
        + range_list(0, n).count(k => has_bit(word, k))
  }
}

proof fn flips_are_counted(before: u64, after: u64) {
  spec filled = (before ^ after) & after
  spec emptied = (before ^ after) & ~after

  claim after.count_ones() == before.count_ones() + filled.count_ones() - emptied.count_ones()
  claim before == after or filled.count_ones() + emptied.count_ones() > 0 by bits

  ones_are_bits(before)
  ones_are_bits(after)
  ones_are_bits(filled)
}

proof fn ones_are_bits(word: u64) {
  claim word.count_ones() == range_list(0, word_size).count(k => has_bit(word, k))
}

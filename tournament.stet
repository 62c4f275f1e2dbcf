// Keeps track of which of a fixed number of items has the lowest key.

// Each key in a level is the lowest of this many in the level below, which fill a cache line.
const fan_out = 8

// The key of an item that's out of the running.
pub const absent = Int.max_value()

// The first level has the items' own keys, and the last has one key.
pub type Tournament { levels: List<List<Int>> }
  claim are_sized(@levels) and @levels.size >= 2 and @levels[@levels.size - 2].size == fan_out
  claim every above in 1..@levels.size {
    every at, key in @levels[above] { key == lowest_below(@levels[above - 1], at) }
  }

pub fn Tournament.new(count: Size) -> Tournament {
  claim every item: Int { result.key_of(item) == absent }
  claim result.capacity() >= count

  var size = max(count, 2)
  var levels: List<List<Int>> = [List.filled(size.round_up(fan_out), absent)]
  while size > 1 {
    invariant size >= 1 and levels[levels.size - 1].size == size.round_up(fan_out)
    invariant every level in levels {
      every key in level { key == absent }
    }

    size = (size - 1) / fan_out + 1
    levels.push(List.filled(size.round_up(fan_out), absent))
  }

  Tournament { levels }
}

pub fn Tournament.key(self, item: Size) -> Int {
  claim result == @key_of(item)

  @levels[0][item]
}

pub fn Tournament.prefetch(self, item: Size) { @levels[0].prefetch(item) }

pub fn Tournament.lowest_key(self) -> Int {
  claim every item: Int { result <= @key_of(item) }

  prove every down in 1..@levels.size {
    every key in @levels[@levels.size - 1 - down] { @levels[@levels.size - 1][0] <= key }
  } by {
    lowest_is_lowest(@levels[@levels.size - 1 - down])
  }

  @levels[@levels.size - 1][0]
}

// The first item that has the lowest key, unless all are absent.
pub fn Tournament.winner(self) -> Size? {
  claim if result is some(item) { @key_of(item) == @lowest_key() and @key_of(item) != absent }

  lowest = @lowest_key()
  if lowest == absent { return none }
  var at: Size = 0
  for above in reverse 1..@levels.size {
    invariant at < @levels[above - 1].size and @levels[above - 1][at] == lowest

    at = at * fan_out + first_of(@levels[above - 1].chunk(at, fan_out), lowest)
  }

  at
}

// The first position that has this key.
inline fn first_of(keys: [Int], key: Int) -> Size {
  require keys.size == fan_out
  claim if keys.has(key) { result < fan_out and keys[result] == key }

  var ties: u32 = 0
  for k in 0..fan_out {
    ties |= if keys[k] == key { u32(1) << k } else { 0 }
  }

  ties.trailing_zeros()
}

pub fn Tournament.set(edit self, item: Size, key: Int) {
  claim @capacity() == old @capacity()
  claim every other: Int {
    @key_of(other) == if other == item { key } else { (old self).key_of(other) }
  }

  was = replace(edit @levels[0][item], key)
  spec keys = @levels[0]
  var at = item
  if key < was {
    for above in 1..@levels.size {
      invariant has_one_stale_key(@levels, old @levels, keys, above, at)
      invariant if above < @levels.size {
        lowest_below(@levels[above - 1], at / fan_out) == min(@levels[above][at / fan_out], key)
      }

      at /= fan_out
      if @levels[above][at] <= key { return }
      @levels[above][at] = key
    }
  } else if key > was {
    for above in 1..@levels.size {
      invariant has_one_stale_key(@levels, old @levels, keys, above, at)
      invariant if above < @levels.size {
        @levels[above][at / fan_out] == min(lowest_below(@levels[above - 1], at / fan_out), was)
      }

      at /= fan_out
      if @levels[above][at] < was { return }
      lowest = lowest_of(@levels[above - 1].chunk(at, fan_out))
      if lowest == was { return }
      @levels[above][at] = lowest
    }
  }
}

// This is written out, since a vector would have to wait for the key that was just stored.
inline fn lowest_of(keys: [Int]) -> Int {
  min(
    min(min(keys[0], keys[1]), min(keys[2], keys[3])),
    min(min(keys[4], keys[5]), min(keys[6], keys[7])),
  )
}

// The terms for claims

pub spec fn Tournament.capacity(self) -> Int { @levels[0].size }
pub spec fn Tournament.key_of(self, item: Int) -> Int { @levels[0].get(item) else absent }

spec fn are_sized(levels: [List<Int>]) -> Bool {
  levels.size >= 1
    and (every level in levels { level.size > 0 and level.size % fan_out == 0 })
    and every above in 1..levels.size { levels[above - 1].size <= levels[above].size * fan_out }
}

// The lowest of the keys below a position in the next level.
spec fn lowest_below(level: [Int], at: Int) -> Int {
  if at < 0 or (at + 1) * fan_out > level.size { return absent }
  start = at * fan_out
  min(
    min(min(level[start], level[start + 1]), min(level[start + 2], level[start + 3])),
    min(min(level[start + 4], level[start + 5]), min(level[start + 6], level[start + 7])),
  )
}

proof fn lowest_is_lowest(level: [Int]) {
  require level.size % fan_out == 0
  claim every at, key in level { lowest_below(level, at / fan_out) <= key }
}

// Every key is right, but for the one in this level that's above the position `at`.
spec fn has_one_stale_key(
  levels: [List<Int>],
  before: [List<Int>],
  keys: [Int],
  stale: Int,
  at: Int,
) -> Bool {
  levels.size == before.size
    and 1 <= stale <= levels.size
    and levels[0] == keys
    and 0 <= at < levels[stale - 1].size
    and (every height, level in levels { level.size == before[height].size })
    and every above in 1..levels.size {
      every position, key in levels[above] {
        (above == stale and position == at / fan_out)
          or key == lowest_below(levels[above - 1], position)
      }
    }
}

// Keeps track of which of a fixed number of items has the lowest key.

// Each key in a level is the lowest of this many in the level below, which fill a cache line.
const fan_out = 8

// The key of an item that's out of the running.
pub const absent = Int.max_value()

// The first level has the items' own keys, and the last has one key.
pub type Tournament { levels: List<List<Int>> }

pub fn Tournament.new(count: Size) -> Tournament {
  var levels = List<List<Int>>(), size = count
  loop {
    levels.push(List.filled(max(size, 1).round_up(fan_out), absent))
    if size <= 1 { break }
    size = size.ceil_div(fan_out)
  }

  Tournament { levels }
}

pub fn Tournament.key(self, item: Size) -> Int { @levels[0][item] }
pub fn Tournament.prefetch(self, item: Size) { @levels[0].prefetch(item) }
pub fn Tournament.lowest_key(self) -> Int { @levels[@levels.size - 1][0] }

// The first item that has the lowest key, unless all are absent.
pub fn Tournament.winner(self) -> Size? {
  lowest = @lowest_key()
  if lowest == absent { return none }
  var at: Size = 0
  for level in reverse @levels {
    keys = level.chunk(at, fan_out)
    var ties: u32 = 0
    for k in 0..fan_out {
      ties |= if keys[k] == lowest { u32(1) << k } else { 0 }
    }

    at = at * fan_out + ties.trailing_zeros()
  }

  at
}

pub fn Tournament.set(edit self, item: Size, key: Int) {
  was = @key(item)
  var at = item
  if key < was {
    for edit level in @levels {
      if level[at] <= key { return }
      level[at] = key
      at /= fan_out
    }
  } else if key > was {
    @levels[0][at] = key
    for above in 1..@levels.size {
      at /= fan_out
      if @levels[above][at] < was { return }
      lowest = lowest_of(@levels[above - 1].chunk(at, fan_out))
      if lowest == was { return }
      @levels[above][at] = lowest
    }
  }
}

// This is written out, since a vector would have to wait for the key that was just stored.
inline fn lowest_of(keys: [Int]) -> Int {
  min(
    min(min(keys[0], keys[1]), min(keys[2], keys[3])),
    min(min(keys[4], keys[5]), min(keys[6], keys[7])),
  )
}

// Keeps track of which of a fixed number of items has the lowest key.

// Each key in a level is the lowest of this many in the level below, which fill a cache line.
const fan_out = 8

// The key of an item that's out of the running.
pub const absent = Int.max_value()

// The first level has the items' own keys, and the last has one key.
pub type Tournament { levels: List<List<Int>> }

pub fn Tournament.new(count: Size) -> Tournament {
  var levels = List<List<Int>>(), size = count
  loop {
    levels.push(List.filled(max(size, 1).round_up(fan_out), absent))
    if size <= 1 { break }
    size = size.ceil_div(fan_out)
  }

  Tournament { levels }
}

pub fn Tournament.key(self, item: Size) -> Int { @levels[0][item] }
pub fn Tournament.lowest_key(self) -> Int { @levels[@levels.size - 1][0] }

// The first item that has the lowest key, unless all are absent.
pub fn Tournament.winner(self) -> Size? {
  lowest = @lowest_key()
  if lowest == absent { return none }
  var at: Size = 0
  for level in reverse @levels {
    at = at * fan_out + (level.chunk(at, fan_out).find(lowest) else panic("a key comes from below"))
  }

  at
}

pub fn Tournament.set(edit self, item: Size, key: Int) {
  var at = item, lowest = key
  for edit level in @levels {
    if level[at] == lowest { return }
    level[at] = lowest
    at /= fan_out
    for other in level.chunk(at, fan_out) { lowest = min(lowest, other) }
  }
}

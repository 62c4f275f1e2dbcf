// Keeps lines, which are a matrix's rows or its columns, grouped by their number of entries.
//
// All the lines are in one list that's sorted by count, so each group is a slice of it. A line
// moves to the next group with one swap: it goes to the edge of its own, and the border moves past
// it.

import ./terms/visits { are_distinct }

// The count of a retired line, which sorts it before every group.
pub const retired = -1

pub type Count = Int where retired <= it

pub type Groups {
  pub readonly counts: List<Count>,

  // The number of entries in all the lines.
  pub readonly total: Size,
  order: List<Size>,

  // Where each line is in the order.
  positions: List<Size>,

  // For each count, where its group starts in the order. The last of these groups is empty.
  starts: List<Size>,
}
  claim @order.size == @counts.size and @positions.size == @counts.size and @starts.size >= 2
  claim @total == @counts.sum(count => max(count, 0))
  claim are_inverse(@order, @positions)
  claim every count in @counts { count < @starts.size - 1 }
  claim every start in @starts { start <= @order.size }
  claim every line in 0..@counts.size {
    every count, start in @starts { (@positions[line] >= start) == (@counts[line] >= count) }
  }

// Every line starts with no entries.
pub fn Groups.new(line_count: Size) -> Groups {
  claim result.counts.size == line_count and every count in result.counts { count == 0 }

  Groups {
    counts: List.filled(line_count, Count(0)),
    total: 0,
    order: List.filled_by(line_count, line => Size(line)),
    positions: List.filled_by(line_count, line => Size(line)),
    starts: [0, line_count],
  }
}

pub inline fn Groups.prefetch(self, line: Size) {
  @counts.prefetch(line)
  @positions.prefetch(line)
}

pub fn Groups.is_retired(self, line: Size) -> Bool { @counts[line] == retired }

pub fn Groups.with_count(self, count: Size) -> [Size] {
  claim are_distinct(result)
  claim every line in result { line < @counts.size and @counts[line] == count }
  claim every line in 0..@counts.size {
    if @counts[line] == count { result.has(line) }
  }

  if count >= @starts.size - 1 { return [] }
  @order[@starts[count]..@starts[count + 1]]
}

// The lines that aren't retired, from the emptiest to the fullest.
pub fn Groups.active(self) -> [Size] {
  claim every line in result { line < @counts.size and @counts[line] != retired }
  claim every line in 0..@counts.size {
    if @counts[line] != retired { result.has(line) }
  }

  claim every j in 0..result.size {
    every i in 0..j {
      result[i] != result[j] and @counts[result[i]] <= @counts[result[j]]
    }
  }

  proof @is_in_order()
  @order[@starts[0]..]
}

// The lines that have entries, from the emptiest to the fullest.
pub fn Groups.nonempty(self) -> [Size] {
  claim every line in result { line < @counts.size and @counts[line] > 0 }
  claim every line in 0..@counts.size {
    if @counts[line] > 0 { result.has(line) }
  }

  claim every j in 0..result.size {
    every i in 0..j {
      result[i] != result[j] and @counts[result[i]] <= @counts[result[j]]
    }
  }

  proof @is_in_order()
  @order[@starts[1]..]
}

pub fn Groups.increment(edit self, line: Size) {
  claim @counts == (old @counts).with_item_at(line, old @counts[line] + 1)

  count = @counts[line] + 1
  if count == @starts.size - 1 { @starts.push(@order.size) }
  @starts[count] -= 1
  move(line, @starts[count], edit @order, edit @positions)
  @counts[line] = count
  @total += Int(count > 0)
}

pub fn Groups.decrement(edit self, line: Size) {
  claim @counts == (old @counts).with_item_at(line, old @counts[line] - 1)

  count = @counts[line]
  move(line, @starts[count], edit @order, edit @positions)
  @starts[count] += 1
  @counts[line] = count - 1
  @total -= Int(count > 0)
}

// Moves a line through the groups between its count and this one.
pub inline fn Groups.resize(edit self, line: Size, count: Count) {
  claim @counts == (old @counts).with_item_at(line, count)

  was = @counts[line]
  if count > was { @raise(line, count) } else if count < was { @lower(line, count) }
}

fn Groups.raise(edit self, line: Size, count: Count) {
  require count > @counts[line]
  claim @counts == (old @counts).with_item_at(line, count)

  if count >= @starts.size - 1 { @starts.grow_to(count + 2, @order.size) }
  edit order = @order[..]
  edit positions = @positions[..]
  edit starts = @starts[..]
  var position = positions[line]
  for above in @counts[line] + 1..count + 1 {
    invariant is_moving(@counts, order, positions, starts, line, position, above - 1)

    edit start = starts[above]
    start -= 1
    if start != position {
      other = order[start]
      order[position] = other
      positions[other] = position
      position = start
    }
  }

  order[position] = line
  positions[line] = position
  @total += max(count, 0) - max(@counts[line], 0)
  @counts[line] = count
}

fn Groups.lower(edit self, line: Size, count: Count) {
  require count < @counts[line]
  claim @counts == (old @counts).with_item_at(line, count)

  edit order = @order[..]
  edit positions = @positions[..]
  edit starts = @starts[..]
  var position = positions[line]
  for from in reverse count + 1..@counts[line] + 1 {
    invariant is_moving(@counts, order, positions, starts, line, position, from - 1)

    edit start = starts[from]
    if start != position {
      other = order[start]
      order[position] = other
      positions[other] = position
      position = start
    }

    start += 1
  }

  order[position] = line
  positions[line] = position
  @total += max(count, 0) - max(@counts[line], 0)
  @counts[line] = count
}

pub inline fn Groups.grow(edit self, line: Size, change: Int) {
  claim @counts == (old @counts).with_item_at(line, old @counts[line] + change)

  @resize(line, @counts[line] + change)
}

// Takes an empty line out of the groups.
pub fn Groups.retire(edit self, line: Size) {
  claim if old @counts[line] <= 0 { @counts == (old @counts).with_item_at(line, retired) }

  if not @is_retired(line) { @decrement(line) }
}

// Exchanges two lines' counts.
pub fn Groups.swap(edit self, a: Size, b: Size) {
  claim @counts == (old @counts).with_item_at(a, old @counts[b]).with_item_at(b, old @counts[a])

  move(a, @positions[b], edit @order, edit @positions)
  @counts.swap(a, b)
}

// Puts a line at a position, and the line that was there in its place.
fn move(line: Size, position: Size, edit order: [Size], edit positions: [Size]) {
  other = order[position]
  order.swap(position, positions[line])
  positions.swap(line, other)
}

// A line that's out of range counts as retired.
pub spec fn Groups.count_of(self, line: Int) -> Int {
  if 0 <= line < @counts.size { Int(@counts[line]) } else { retired }
}

pub spec fn Groups.is_active(self, line: Int) -> Bool { @count_of(line) != retired }

proof fn Groups.is_in_order(self) {
  claim every j in 0..@order.size {
    every i in 0..j { @counts[@order[i]] <= @counts[@order[j]] }
  } by {
    prove @positions[@order[j]] < @starts[@counts[@order[j]] + 1]
  }
}

spec fn are_inverse(order: [Size], positions: [Size]) -> Bool {
  (every position, line in order { line < positions.size and positions[line] == position })
    and every line, position in positions { position < order.size and order[position] == line }
}

// All is in order but for one line, which has reached this position and this count's group, and
// hasn't been written there yet.
spec fn is_moving(
  counts: [Count],
  order: [Size],
  positions: [Size],
  starts: [Size],
  line: Int,
  position: Int,
  reached: Int,
) -> Bool {
  order.size == counts.size
    and positions.size == counts.size
    and 0 <= position < order.size
    and (every at, other in order {
      at == position or (other < positions.size and other != line and positions[other] == at)
    })
    and (every other, at in positions {
      other == line or (at < order.size and at != position and order[at] == other)
    })
    and (every start in starts { start <= order.size })
    and (every count, start in starts { (position >= start) == (reached >= count) })
    and every other in 0..counts.size {
      every count, start in starts {
        other == line or (positions[other] >= start) == (counts[other] >= count)
      }
    }
}

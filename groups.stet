// Keeps lines, which are a matrix's rows or its columns, grouped by their number of entries.
//
// All the lines are in one list that's sorted by count, so each group is a slice of it. A line
// moves to the next group with one swap: it goes to the edge of its own, and the border moves past
// it.

// The count of a retired line, which sorts it before every group.
pub const retired = -1

pub type Count = Int where retired <= it

pub type Groups {
  pub readonly counts: List<Count>,
  order: List<Size>,

  // Where each line is in the order.
  positions: List<Size>,

  // For each count, where its group starts in the order. The last of these groups is empty.
  starts: List<Size>,
}
  claim @order.size == @counts.size and @positions.size == @counts.size and @starts.size >= 2
  claim are_inverse(@order, @positions)
  claim every count in @counts { count < @starts.size - 1 }
  claim every start in @starts { start <= @order.size }
  claim every line in 0..@counts.size {
    every count, start in @starts { (@positions[line] >= start) == (@counts[line] >= count) }
  }

// Every line starts with no entries.
pub fn Groups.new(line_count: Size) -> Groups {
  claim result.counts.size == line_count and every count in result.counts { count == 0 }

  Groups {
    counts: List.filled(line_count, Count(0)),
    order: List.filled_by(line_count, line => Size(line)),
    positions: List.filled_by(line_count, line => Size(line)),
    starts: [0, line_count],
  }
}

pub inline fn Groups.prefetch(self, line: Size) {
  @counts.prefetch(line)
  @positions.prefetch(line)
}

pub fn Groups.is_retired(self, line: Size) -> Bool { @counts[line] == retired }

pub fn Groups.with_count(self, count: Size) -> [Size] {
  claim every line in result { line < @counts.size and @counts[line] == count }
  claim every line in 0..@counts.size {
    if @counts[line] == count { result.has(line) }
  }

  if count >= @starts.size - 1 { return [] }
  @order[@starts[count]..@starts[count + 1]]
}

// The lines that aren't retired, from the emptiest to the fullest.
pub fn Groups.active(self) -> [Size] { @order[@starts[0]..] }

// The lines that have entries, from the emptiest to the fullest.
pub fn Groups.nonempty(self) -> [Size] {
  claim every line in result { line < @counts.size and @counts[line] > 0 }
  claim every line in 0..@counts.size {
    if @counts[line] > 0 { result.has(line) }
  }

  claim every j in 0..result.size {
    every i in 0..j { @counts[result[i]] <= @counts[result[j]] }
  }

  prove every j in @starts[1]..@order.size {
    every i in @starts[1]..j { @counts[@order[i]] <= @counts[@order[j]] }
  } by {
    prove @positions[@order[j]] < @starts[@counts[@order[j]] + 1]
  }

  @order[@starts[1]..]
}

pub fn Groups.increment(edit self, line: Size) {
  claim @counts == (old @counts).with_item_at(line, old @counts[line] + 1)

  count = @counts[line] + 1
  if count == @starts.size - 1 { @starts.push(@order.size) }
  @starts[count] -= 1
  move(line, @starts[count], edit @order, edit @positions)
  @counts[line] = count
}

pub fn Groups.decrement(edit self, line: Size) {
  claim @counts == (old @counts).with_item_at(line, old @counts[line] - 1)

  count = @counts[line]
  move(line, @starts[count], edit @order, edit @positions)
  @starts[count] += 1
  @counts[line] = count - 1
}

// Moves a line through the groups between its count and this one.
pub inline fn Groups.resize(edit self, line: Size, count: Count) {
  was = @counts[line]
  if count > was { @raise(line, count) } else if count < was { @lower(line, count) }
}

fn Groups.raise(edit self, line: Size, count: Count) {
  if count >= @starts.size - 1 { @starts.grow_to(count + 2, @order.size) }
  edit order = @order[..]
  edit positions = @positions[..]
  var position = positions[line]
  for edit start in @starts[@counts[line] + 1..count + 1] {
    start -= 1
    if start != position {
      other = order[start]
      order[position] = other
      positions[other] = position
      position = start
    }
  }

  order[position] = line
  positions[line] = position
  @counts[line] = count
}

fn Groups.lower(edit self, line: Size, count: Count) {
  edit order = @order[..]
  edit positions = @positions[..]
  var position = positions[line]
  for edit start in reverse @starts[count + 1..@counts[line] + 1] {
    if start != position {
      other = order[start]
      order[position] = other
      positions[other] = position
      position = start
    }

    start += 1
  }

  order[position] = line
  positions[line] = position
  @counts[line] = count
}

pub inline fn Groups.grow(edit self, line: Size, change: Int) {
  @resize(line, @counts[line] + change)
}

// Takes an empty line out of the groups.
pub fn Groups.retire(edit self, line: Size) {
  if not @is_retired(line) { @decrement(line) }
}

// Exchanges two lines' counts.
pub fn Groups.swap(edit self, a: Size, b: Size) {
  claim @counts == (old @counts).with_item_at(a, old @counts[b]).with_item_at(b, old @counts[a])

  move(a, @positions[b], edit @order, edit @positions)
  @counts.swap(a, b)
}

// Puts a line at a position, and the line that was there in its place.
fn move(line: Size, position: Size, edit order: [Size], edit positions: [Size]) {
  other = order[position]
  order.swap(position, positions[line])
  positions.swap(line, other)
}

spec fn are_inverse(order: [Size], positions: [Size]) -> Bool {
  (every position, line in order { line < positions.size and positions[line] == position })
    and every line, position in positions { position < order.size and order[position] == line }
}

// Keeps lines, which are a matrix's rows or its columns, grouped by their number of entries.
//
// All the lines are in one list that's sorted by count, so each group is a slice of it. A line
// moves to the next group with one swap: it goes to the edge of its own, and the border moves past
// it.

// The count of a retired line, which sorts it before every group.
const retired = -1

type Count = Int where retired <= it

pub type Groups {
  counts: List<Count>,
  order: List<Size>,

  // Where each line is in the order.
  positions: List<Size>,

  // For each count, where its group starts in the order. The last of these groups is empty.
  starts: List<Size>,
}

// Every line starts with no entries.
pub fn Groups.new(line_count: Size) -> Groups {
  Groups {
    counts: List.filled(line_count, Count(0)),
    order: List.filled_by(line_count, line => Size(line)),
    positions: List.filled_by(line_count, line => Size(line)),
    starts: [0, line_count],
  }
}

pub fn Groups.is_retired(self, line: Size) -> Bool { @counts[line] == retired }

pub fn Groups.with_count(self, count: Size) -> [Size] {
  if count >= @starts.size - 1 { return [] }
  @order[@starts[count]..@starts[count + 1]]
}

// The lines that aren't retired, from the emptiest to the fullest.
pub fn Groups.active(self) -> [Size] { @order[@starts[0]..] }

// The lines that have entries, from the emptiest to the fullest.
pub fn Groups.nonempty(self) -> [Size] { @order[@starts[1]..] }

pub fn Groups.increment(edit self, line: Size) {
  count = @counts[line] + 1
  if count == @starts.size - 1 { @starts.push(@order.size) }
  @starts[count] -= 1
  move(line, @starts[count], edit @order, edit @positions)
  @counts[line] = count
}

pub fn Groups.decrement(edit self, line: Size) {
  count = @counts[line]
  move(line, @starts[count], edit @order, edit @positions)
  @starts[count] += 1
  @counts[line] = count - 1
}

// Takes an empty line out of the groups.
pub fn Groups.retire(edit self, line: Size) {
  if not @is_retired(line) { @decrement(line) }
}

// Exchanges two lines' counts.
pub fn Groups.swap(edit self, a: Size, b: Size) {
  move(a, @positions[b], edit @order, edit @positions)
  @counts.swap(a, b)
}

// Puts a line at a position, and the line that was there in its place.
fn move(line: Size, position: Size, edit order: [Size], edit positions: [Size]) {
  other = order[position]
  order.swap(position, positions[line])
  positions.swap(line, other)
}

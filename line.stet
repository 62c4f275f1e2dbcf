// One row or one column: a list of cells in no particular order.
//
// A short line is searched by reading it. A long one gets an index, so that a small edit to it
// costs no more than one to a short line.

import ./positions { Positions }

// Reading this many cells takes about as long as keeping an index for one edit.
const cells_per_lookup = 40

// A line up to this size is quick to read, so a row operation never gives it an index.
const longest_short_line = 192
const longest_for_lookups = 64

// A longer line always has an index, which bounds the time that `find` takes.
const longest_without_index = 2048

// The room that this many extracted cells leave is kept, since they will soon be back.
const most_to_keep_room_for = 200

// A line grows to sizes that have only this many significant bits.
const step_bits = 3

// In a row, the number is the cell's column. In a column it's the row, and there's no value.
pub data Cell<T: Owned + Copy> { number: Size, value: T }

pub type Line<T: Owned + Copy> { pub readonly cells: List<Cell<T>>, index: Box<Positions>? }

pub fn Line.new() -> Line<T> { Line { cells: [], index: none } }
pub fn Line.size(self) -> Size { @cells.size }
pub fn Line.numbers(self) -> List<Size> { @cells.map(cell => cell.number) }
pub fn Line.is_indexed(self) -> Bool { @index is not none }

// Starts to load the first cells, for a line that's about to be read.
pub inline fn Line.prefetch(self) {
  for at in 0..min(@size(), 64) by 4 { @cells.prefetch(at) }
}

// The position of the cell that has this number.
pub inline fn Line.find(self, number: Size) -> Int? {
  if @index is some(index) { return index.find(number) }
  @cells.find_where(cell => cell.number == number)
}

// Adds or drops the index, whichever suits this many edits. The gap between the two tests keeps a
// line from going back and forth.
pub inline fn Line.expect_edits(edit self, count: Size) {
  if @index is none {
    if @size() > longest_short_line + count * cells_per_lookup { @add_index() }
  } else if @size() <= min(count * 4 + longest_short_line / 4, longest_without_index / 2) {
    @index = none
  }
}

// A caller who edits a row entry by entry is likely to read it that way too.
pub inline fn Line.expect_lookups(edit self) {
  if @index is none and @size() > longest_for_lookups { @add_index() }
}

fn Line.add_index(edit self) {
  @index = none  // This goes first, so that two aren't held at once.
  @index = Box.of(Positions.of(@numbers()))
}

pub inline fn Line.replace(edit self, position: Int, take value: T) {
  @cells[position].value = value
}

// A list would double. Growing by less wastes less, and using only a few sizes lets one line reuse
// what another has freed.
inline fn Line.make_room(edit self, size: Size) {
  step = 1 << max(u64(size).bit_width() - step_bits, 2)
  @cells.reserve_exact(((size + step - 1) & -step) - @size())
}

// The line mustn't have this number yet.
pub inline fn Line.push(edit self, number: Size, take value: T) {
  if @size() % 4 == 0 { @make_room(@size() + 1) }
  @cells.push(Cell { number, value })
  @index_from(@size() - 1)
}

// Brings the index up to date with the cells that were added from this position on.
inline fn Line.index_from(edit self, start: Size) {
  if edit @index is some(index) {
    for position in start..@cells.size {
      if not index.push(@cells[position].number, position) {
        @add_index()
        return
      }
    }
  } else if @size() > longest_without_index {
    @add_index()
  }
}

// Moves the last cell into the gap.
pub inline fn Line.remove_at(edit self, position: Int) -> ignorable T {
  cell = @cells.swap_remove(position)
  if edit @index is some(index) {
    index.swap_remove(cell.number, @cells.get(position)?.number else cell.number)
  }

  take cell.value
}

// The line has to have this number.
pub inline fn Line.remove(edit self, number: Size) -> ignorable T {
  @remove_at(@find(number) else panic("rows and columns agree"))
}

// Takes out the cells that have these numbers. For every number, `places` has its position among
// them plus 1, or 0. It calls `hand_over` with that and the value, and may do so for other cells
// too, since that's quicker than a branch.
pub inline fn Line.extract(edit self, numbers: [Size], places: [Size], hand_over: fn(Size, T)) {
  @expect_edits(numbers.size)
  if @is_indexed() and @size() > numbers.size * 4 {
    for position, number in numbers {
      if @find(number) is some(at) { hand_over(position + 1, @remove_at(at)) }
    }

    return
  }

  @index = none
  edit cells = @cells[..]
  var kept: Size = 0
  for at in 0..cells.size {
    cell = copy cells[at]
    place = places[cell.number]
    hand_over(place, cell.value)
    cells[kept] = cell
    kept += Int(place == 0)
  }

  @cells.truncate(kept)
  if numbers.size > most_to_keep_room_for { @cells.shrink_to_fit() }
  if @size() > longest_without_index { @add_index() }
}

// Lets `push_cells` bring the line up to this size, with numbers that it doesn't have yet.
pub inline fn Line.extend(edit self, size: Size, push_cells: fn(edit List<Cell<T>>)) {
  size_before = @size()
  @make_room(size)
  push_cells(edit @cells)
  @index_from(size_before)
}

// One row or one column: a list of cells in no particular order.
//
// A short line is searched by reading it. A long one gets an index, so that a small edit to it
// costs no more than one to a short line.

part terms/line

import ./positions { Positions }
import ./terms/visits { Visited, are_distinct, is_among, none_visited, note_visit }

// Reading this many cells takes about as long as keeping an index for one edit.
const cells_per_lookup = 40

// A line up to this size is quick to read, so a row operation never gives it an index.
const longest_short_line = 192
const longest_for_lookups = 64

// A longer line always has an index, which bounds the time that `find` takes.
const longest_without_index = 2048

// The room that this many extracted cells leave is kept, since they will soon be back.
const most_to_keep_room_for = 200

// A line grows to sizes that have only this many significant bits.
const step_bits = 3

// In a row, the number is the cell's column. In a column it's the row, and there's no value.
pub data Cell<T: Owned + Copy> { number: Size, value: T }

pub type Line<T: Owned + Copy> { pub readonly cells: List<Cell<T>>, index: Box<Positions>? }

pub fn Line.new() -> Line<T> {
  claim result.cells.is_empty() and result.is_sound()

  Line { cells: [], index: none }
}

pub fn Line.size(self) -> Size { @cells.size }

pub fn Line.numbers(self) -> List<Size> {
  claim result.size == @cells.size and every at, cell in @cells { result[at] == cell.number }
  claim every number: Int { is_among(result, number) == @has(number) }
  claim if has_no_repeats(@cells) { are_distinct(result) }

  @cells.map(cell => cell.number)
}

pub fn Line.is_indexed(self) -> Bool { @index is not none }

// Starts to load the first cells, for a line that's about to be read.
pub inline fn Line.prefetch(self) {
  for at in 0..min(@size(), 64) by 4 { @cells.prefetch(at) }
}

// The position of the cell that has this number.
pub inline fn Line.find(self, number: Size) -> Int? {
  claim if @is_sound() {
    (result else -1) == position_in(@cells, number) and result != -1
  }

  if @index is some(index) { return index.find(number) }
  @cells.find_where(cell => cell.number == number)
}

// Adds or drops the index, whichever suits this many edits. The gap between the two tests keeps a
// line from going back and forth.
pub inline fn Line.expect_edits(edit self, count: Size) {
  claim @is_like(old self)

  if @index is none {
    if @size() > longest_short_line + count * cells_per_lookup { @add_index() }
  } else if @size() <= min(count * 4 + longest_short_line / 4, longest_without_index / 2) {
    @index = none
  }
}

// A caller who edits a row entry by entry is likely to read it that way too.
pub inline fn Line.expect_lookups(edit self) {
  claim @is_like(old self)

  if @index is none and @size() > longest_for_lookups { @add_index() }
}

fn Line.add_index(edit self) {
  claim identical(@cells, old @cells) and if has_no_repeats(@cells) { @is_sound() }

  @index = none  // This goes first, so that two aren't held at once.
  @index = Box.of(Positions.of(@numbers()))
}

pub inline fn Line.replace(edit self, position: Int, take value: T) {
  claim identical(@cells, (old @cells).with_item_at(position, Cell {
    number: old @cells[position].number,
    value,
  }))

  claim every number: Int {
    position_in(@cells, number) == position_in(old @cells, number)
  }

  claim if (old self).is_sound() { @is_edit_of(old self, @cells[position].number, value) }

  @cells[position].value = value
}

// A list would double. Growing by less wastes less, and using only a few sizes lets one line reuse
// what another has freed.
pub inline fn Line.make_room(edit self, size: Size) {
  claim identical(self, old self)

  step = 1 << max(u64(size).bit_width() - step_bits, 2)
  @cells.reserve_exact(((size + step - 1) & -step) - @size())
}

// The line mustn't have this number yet.
pub inline fn Line.push(edit self, number: Size, take value: T) {
  claim identical(@cells, old @cells + [Cell { number, value }])
  claim every other: Int {
    if (old self).has(other) { position_in(@cells, other) == position_in(old @cells, other) }
  }

  claim if (old self).is_sound() and not (old self).has(number) {
    @is_edit_of(old self, number, value)
  }

  if @size() % 4 == 0 { @make_room(@size() + 1) }
  @cells.push(Cell { number, value })
  @index_from(@size() - 1)
}

// Brings the index up to date with the cells that were added from this position on.
pub inline fn Line.index_from(edit self, start: Size) {
  spec was_indexed = (old self).is_sound_up_to(start)

  claim identical(@cells, old @cells)
  claim if was_indexed { @is_sound() }

  if edit @index is some(index) {
    for position in start..@cells.size {
      if not index.push(@cells[position].number, position) {
        @add_index()
        return
      }
    }
  } else if @size() > longest_without_index {
    @add_index()
  }
}

// Moves the last cell into the gap.
pub inline fn Line.remove_at(edit self, position: Int) -> ignorable T {
  claim @cells.size == old @cells.size - 1 and identical(result, old @cells[position].value)
  claim if (old self).is_sound() { @is_edit_of(old self, old @cells[position].number, none) }

  cell = @cells.swap_remove(position)
  if edit @index is some(index) {
    index.swap_remove(cell.number, @cells.get(position)?.number else cell.number)
  }

  take cell.value
}

// The line has to have this number.
pub inline fn Line.remove(edit self, number: Size) -> ignorable T {
  claim @cells.size == old @cells.size - 1
  claim if (old self).is_sound() {
    @is_edit_of(old self, number, none) and identical((old self).at(number), some(result))
  }

  @remove_at(@find(number) else panic("rows and columns agree"))
}

// Takes out the cells that have these numbers. For every number, `places` has its position among
// them plus 1, or 0. It calls `hand_over` with that and the value, and may do so for other cells
// too, since that's quicker than a branch.
pub inline fn Line.extract(
  edit self,
  numbers: [Size],
  places: [Size],
  edit visited: Visited,
  hand_over: fn(Size, T),
) {
  spec before = old self
  spec is_ready = before.is_sound() and are_places_of(places, numbers)

  claim if is_ready {
    @is_sound() and every number: Int {
      identical(@at(number), if is_placed(places, number) { none } else { before.at(number) })
    }
  }

  claim if is_ready {
    every number in numbers { visited.has(number) == before.has(number) }
  }

  visited = none_visited()
  @expect_edits(numbers.size)
  if @is_indexed() and @size() > numbers.size * 4 {
    for position, number in numbers {
      invariant if is_ready {
        @is_sound() and every other: Int {
          identical(
            @at(other),
            if is_placed(places, other) and places[other] <= position {
              none
            } else {
              before.at(other)
            },
          )
        }
      }

      invariant if is_ready {
        every at, other in numbers { visited.has(other) == (at < position and before.has(other)) }
      }

      if @find(number) is some(at) {
        hand_over(position + 1, @remove_at(at))
        note_visit(edit visited, number)
      }
    }

    return
  }

  @index = none
  edit cells = @cells[..]
  var kept: Size = 0
  spec var moved_to = before.cells.map(_ => 0)
  for at in 0..cells.size {
    invariant every i in at..cells.size { identical(cells[i], before.cells[i]) }
    invariant if is_ready {
      every i in 0..kept {
        from = position_in(before.cells, cells[i].number)
        0 <= from < at
          and identical(cells[i], before.cells[from])
          and moved_to[from] == i
          and not is_placed(places, cells[i].number)
      }
    }

    invariant every i in 0..at {
      is_placed(places, before.cells[i].number)
        or (0 <= moved_to[i] < kept and identical(cells[moved_to[i]], before.cells[i]))
    }

    invariant if is_ready {
      every other in numbers {
        visited.has(other) == (0 <= position_in(before.cells, other) < at)
      }
    }

    cell = copy cells[at]
    place = places[cell.number]
    hand_over(place, cell.value)
    note_visit(edit visited, cell.number)
    spec moved_to = moved_to.with_item_at(at, kept)
    cells[kept] = cell
    kept += Int(place == 0)
  }

  @cells.truncate(kept)
  if numbers.size > most_to_keep_room_for { @cells.shrink_to_fit() }
  if @size() > longest_without_index { @add_index() }
}

// Adds one of many new cells. Nothing can be found until the caller has called `index_from`.
pub inline fn Line.push_unindexed(edit self, number: Size, take value: T) {
  claim identical(@cells, old @cells + [Cell { number, value }])
  claim every start: Size {
    if (old self).is_sound_up_to(start) and not (old self).has(number) { @is_sound_up_to(start) }
  }

  claim if not (old self).has(number) {
    every other: Int {
      identical(@at(other), if other == number { some(value) } else { (old self).at(other) })
    }
  }

  @cells.push(Cell { number, value })
}

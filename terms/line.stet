// The terms that claims about a line are written in. None of this is compiled.
part of line

// The position of the first cell that has this number, or -1.
pub spec fn position_in<T: Owned + Copy>(cells: [Cell<T>], number: Int) -> Int {
  opaque

  claim result == -1 or (0 <= result < cells.size and cells[result].number == number)
  claim every at, cell in cells { cell.number != number or 0 <= result <= at }

  cells.find_where(cell => cell.number == number) else -1
}

pub spec fn Line.has(self, number: Int) -> Bool { position_in(@cells, number) >= 0 }

// The number at a position, or -1.
pub spec fn Line.number_at(self, at: Int) -> Int {
  if 0 <= at < @cells.size { Int(@cells[at].number) } else { -1 }
}

pub spec fn Line.at(self, number: Int) -> T? {
  if @has(number) { @cells[position_in(@cells, number)].value } else { none }
}

// No number is listed twice.
pub spec fn has_no_repeats<T: Owned + Copy>(cells: [Cell<T>]) -> Bool {
  every at, cell in cells { position_in(cells, cell.number) == at }
}

// The index, if there is one, finds each cell before this position, and nothing else.
pub spec fn Line.is_sound_up_to(self, end: Int) -> Bool {
  has_no_repeats(@cells)
    and end <= @cells.size
    and if @index is some(index) { indexes(index, @cells, end) }
}

spec fn indexes<T: Owned + Copy>(index: Positions, cells: [Cell<T>], end: Int) -> Bool {
  index.suits(end) and every number: Size {
    index.at(number)
      == if position_in(cells, number) < end { position_in(cells, number) } else { -1 }
  }
}

pub spec fn Line.is_sound(self) -> Bool {
  opaque

  claim if result { has_no_repeats(@cells) }

  @is_sound_up_to(@cells.size)
}

// It's sound, and holds what it did before, apart from this value or lack of one at a number.
pub spec fn Line.is_edit_of(self, before: Line<T>, number: Int, value: T?) -> Bool {
  @is_sound() and every other: Int {
    identical(@at(other), if other == number { value } else { before.at(other) })
  }
}

// It's sound, and has just the same cells.
pub spec fn Line.is_like(self, before: Line<T>) -> Bool {
  identical(@cells, before.cells) and if before.is_sound() { @is_sound() }
}

// For every number, `places` has its position among the numbers plus 1, or 0.
pub spec fn are_places_of(places: [Size], numbers: [Size]) -> Bool {
  (every at, number in numbers { number < places.size and places[number] == at + 1 })
    and every number, place in places {
      place == 0 or (place <= numbers.size and numbers[place - 1] == number)
    }
}

pub spec fn is_placed(places: [Size], number: Int) -> Bool {
  0 <= number < places.size and places[number] > 0
}

pub spec fn are_sound<T: Owned + Copy>(lines: [Line<T>]) -> Bool {
  every line in lines { line.is_sound() }
}

pub proof fn Line.is_all_indexed(self) {
  require @is_sound()
  claim @is_sound_up_to(@cells.size)
}

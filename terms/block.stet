// The terms that claims about the block are written in. None of this is compiled.
part of block

// A line's slot, or -1.
pub spec fn Slots.slot(self, line: Int) -> Int {
  if 0 <= line < @numbers.size { @numbers[line] - 1 } else { -1 }
}

pub spec fn Slots.has(self, line: Int) -> Bool { @slot(line) >= 0 }

// The line in a slot, or -1.
pub spec fn Slots.line(self, slot: Int) -> Int {
  if 0 <= slot < @lines.size { Int(@lines[slot]) } else { -1 }
}

pub spec fn Slots.is_sound(self) -> Bool { are_places_of(@numbers, @lines) }

// The same lines have slots, apart from this one.
pub spec fn Slots.has_freed(self, before: Slots, line: Int) -> Bool {
  @numbers.size == before.numbers.size
    and every other: Int { @has(other) == (before.has(other) and other != line) }
}

pub spec fn Slots.is_swap_of(self, before: Slots, a: Size, b: Size) -> Bool {
  @is_sound()
    and @lines.size == before.lines.size
    and @numbers.size == before.numbers.size
    and every line: Int { @slot(line) == before.slot(swapped(line, a, b)) }
}

// Where a line is after lines a and b change places.
pub spec fn swapped(line: Int, a: Int, b: Int) -> Int {
  if line == a { b } else if line == b { a } else { line }
}

// One row of a table that's stored row after row.
spec fn row_of<T: Owned + Copy>(items: [T], stride: Int, row: Int) -> [T] {
  opaque

  claim result.size
    == if 0 <= row and 0 <= stride and (row + 1) * stride <= items.size { stride } else { 0 }

  if 0 <= row and 0 <= stride and (row + 1) * stride <= items.size {
    items[row * stride..][..stride]
  } else {
    []
  }
}

spec fn Block.mask_of(self, down: Int) -> [u64] { row_of(@masks, @words, down) }
spec fn Block.values_of(self, down: Int) -> [T] { row_of(@values, @stride, down) }

// What's at a place, by its slots.
pub spec fn Block.cell(self, down: Int, across: Int) -> T? {
  opaque

  held(@values_of(down), @mask_of(down), across)
}

pub spec fn Block.covers(self, row: Int, column: Int) -> Bool {
  @rows.has(row) and @columns.has(column)
}

// What's at a place, by its lines' numbers.
pub spec fn Block.at(self, row: Int, column: Int) -> T? {
  if @rows.has(row) and @columns.has(column) {
    @cell(@rows.slot(row), @columns.slot(column))
  } else {
    none
  }
}

pub spec fn Block.has_entry(self, row: Int, column: Int) -> Bool { @at(row, column) is not none }

pub spec fn Block.has_slots_of(self, before: Block<T>) -> Bool {
  identical(@rows, before.rows) and identical(@columns, before.columns)
}

spec fn Block.is_laid_out(self) -> Bool {
  @width() <= @stride
    and @width() <= @words * word_size
    and @height() * @stride <= @values.size
    and @height() * @words <= @masks.size
    and @height() * @words <= @flips.size
}

// The number of entries in a table's first rows.
spec fn count_table(masks: [u64], words: Int, height: Int, width: Int) -> Int {
  range_list(0, height).sum(down => count_set(row_of(masks, words, down), width))
}

pub spec fn Block.is_sound(self) -> Bool {
  opaque

  claim if result { @rows.is_sound() and @columns.is_sound() }

  @is_tidy() and @size == count_table(@masks, @words, @height(), @width())
}

// It's sound, but for its size.
spec fn Block.is_tidy(self) -> Bool {
  @rows.is_sound()
    and @columns.is_sound()
    and @is_laid_out()
    and every down in 0..@height() { @has_room_for(down) and ends_by(@mask_of(down), @width()) }
}

spec fn Block.has_room_for(self, down: Int) -> Bool {
  @values_of(down).size == @stride and @mask_of(down).size == @words
}

pub spec fn Block.is_closed(self) -> Bool { @rows.lines.is_empty() and @columns.lines.is_empty() }

// It's sound, and the same but for one place.
pub spec fn Block.is_edit_of(self, before: Block<T>, down: Size, across: Size, value: T?) -> Bool {
  @is_sound()
    and @has_slots_of(before)
    and @size == before.size + Int(value is not none) - Int(before.cell(down, across) is not none)
    and every d in 0..@height() {
      every a in 0..@width() {
        identical(@cell(d, a), if d == down and a == across { value } else { before.cell(d, a) })
      }
    }
}

// It's sound, and the same but that a column's first rows are empty.
pub spec fn Block.has_cleared(self, before: Block<T>, across: Size, height: Int) -> Bool {
  @is_sound() and every d in 0..@height() {
    every a in 0..@width() {
      identical(@cell(d, a), if a == across and d < height { none } else { before.cell(d, a) })
    }
  }
}

pub spec fn Block.has_entries_of(self, before: Block<T>) -> Bool {
  every row: Int {
    every column: Int { identical(@at(row, column), before.at(row, column)) }
  }
}

pub spec fn Block.row_total(self, row: Int) -> Int {
  range_list(0, @columns.numbers.size).count(column => @has_entry(row, column))
}

pub spec fn Block.column_total(self, column: Int) -> Int {
  range_list(0, @rows.numbers.size).count(row => @has_entry(row, column))
}

// The number of the source row's columns that the target row lacks.
pub spec fn Block.missing(self, target: Int, source: Int) -> Int {
  opaque

  range_list(0, @columns.numbers.size)
    .count(column => @has_entry(source, column) and not @has_entry(target, column))
}

// The same, but 0 unless the target has an entry in this column.
pub spec fn Block.missing_below(self, target: Int, column: Int, source: Int) -> Int {
  if @has_entry(target, column) { @missing(target, source) } else { 0 }
}

// These are the columns of a row's entries, as far as a slot, once each.
pub spec fn Block.has_visited_row(self, visited: [Size], down: Int, end: Int) -> Bool {
  are_distinct(visited) and every column: Int {
    is_among(visited, column)
      == (0 <= @columns.slot(column) < end and @cell(down, @columns.slot(column)) is not none)
  }
}

pub spec fn Block.has_visited_column(self, visited: [Size], across: Int, end: Int) -> Bool {
  are_distinct(visited) and every row: Int {
    is_among(visited, row)
      == (0 <= @rows.slot(row) < end and @cell(@rows.slot(row), across) is not none)
  }
}

// Moving in and out

// It's what's left of a line once the numbers that have slots are taken out.
pub spec fn is_rest_of<T: Owned + Copy>(line: Line<T>, whole: Line<T>, across: Slots) -> Bool {
  line.is_sound() and every number: Int {
    identical(line.at(number), if across.has(number) { none } else { whole.at(number) })
  }
}

pub spec fn are_rests_of<T: Owned + Copy>(
  lines: [Line<T>],
  whole: [Line<T>],
  own: Slots,
  across: Slots,
) -> Bool {
  lines.size == whole.size and every number, line in lines {
    if own.has(number) {
      is_rest_of(line, whole[number], across)
    } else {
      identical(line, whole[number])
    }
  }
}

// The line lists no number that has a slot.
pub spec fn is_apart<T: Owned + Copy>(line: Line<T>, across: Slots) -> Bool {
  line.is_sound() and every number: Int { not (line.has(number) and across.has(number)) }
}

pub spec fn are_apart<T: Owned + Copy>(lines: [Line<T>], own: Slots, across: Slots) -> Bool {
  every number, line in lines {
    if own.has(number) { is_apart(line, across) } else { line.is_sound() }
  }
}

// The block has what these rows had at its places.
pub spec fn Block.has_taken_from(self, rows: [Line<T>]) -> Bool {
  every row, line in rows {
    every column: Int {
      if @rows.has(row) and @columns.has(column) { identical(@at(row, column), line.at(column)) }
    }
  }
}

// The line has its entries from before, and the block's.
pub spec fn Block.has_filled_row(self, row: Int, before: Line<T>, line: Line<T>) -> Bool {
  line.is_sound() and every column: Int {
    identical(
      line.at(column),
      if @has_entry(row, column) { @at(row, column) } else { before.at(column) },
    )
  }
}

pub spec fn Block.has_filled_column(self, column: Int, before: Line<()>, line: Line<()>) -> Bool {
  line.is_sound() and every row: Int {
    line.has(row) == (before.has(row) or @has_entry(row, column))
  }
}

// Adding rows

pub spec fn has_no_zero<A: Arithmetic>(arithmetic: A, block: Block<A.Value>) -> Bool {
  every row: Int {
    every column: Int { not is_stored_zero(arithmetic, block.at(row, column)) }
  }
}

// The outcome has the multiplier for a row that held `below` in the pivot's column.
pub spec fn has_multiplier<A: Field>(
  arithmetic: A,
  outcome: Outcome<A.Value>,
  pivot: A.Value?,
  below: A.Value?,
) -> Bool {
  outcome.is_target == (below is not none)
    and if below is some(value) and pivot is some(divisor) {
      identical(outcome.multiplier, quotient(arithmetic, value, divisor))
    }
}

pub spec fn are_outcomes<A: Field>(
  arithmetic: A,
  outcomes: [Outcome<A.Value>],
  before: Block<A.Value>,
  after: Block<A.Value>,
  pivot: A.Value?,
  pivot_column: Int,
) -> Bool {
  outcomes.size == after.height() and every down, row in after.rows.lines {
    has_multiplier(arithmetic, outcomes[down], pivot, before.at(row, pivot_column))
      and outcomes[down].growth() == after.row_total(row) - before.row_total(row)
  }
}

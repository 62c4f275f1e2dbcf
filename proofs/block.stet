// Lemmas about the block's layout.
part of block

// Every row but one is the same in two tables.
spec fn differs_in_row<T: Owned + Copy>(before: [T], after: [T], stride: Int, row: Int) -> Bool {
  after.size == before.size and every other: Int {
    other == row or identical(row_of(after, stride, other), row_of(before, stride, other))
  }
}

proof fn row_is_edited<T: Owned + Copy>(before: [T], after: [T], stride: Int, row: Int) {
  require stride >= 0, after.size == before.size
  require every at, item in before {
    row * stride <= at < (row + 1) * stride or identical(after[at], item)
  }

  claim differs_in_row(before, after, stride, row)
  claim if 0 <= row and (row + 1) * stride <= after.size {
    identical(row_of(before, stride, row), before[row * stride..][..stride])
      and identical(row_of(after, stride, row), after[row * stride..][..stride])
  }
}

// The rows that one core takes.
spec fn part_of<T: Owned + Copy>(items: [T], stride: Size, share: Size, part: Size) -> [T] {
  items[min(part * (share * stride), items.size)..min((part + 1) * (share * stride), items.size)]
}

proof fn part_is_edited<T: Owned + Copy>(
  before: [T],
  after: [T],
  stride: Size,
  share: Size,
  part: Size,
) {
  require after.size == before.size
  require every at, item in before {
    part * (share * stride) <= at < (part + 1) * (share * stride) or identical(after[at], item)
  }

  claim every row: Int {
    if part * share <= row < (part + 1) * share {
      identical(
        row_of(before, stride, row),
        row_of(part_of(before, stride, share, part), stride, row - part * share),
      )
        and identical(
          row_of(after, stride, row),
          row_of(part_of(after, stride, share, part), stride, row - part * share),
        )
    } else {
      identical(row_of(after, stride, row), row_of(before, stride, row))
    }
  }
}

proof fn count_table_differs(
  before: [u64],
  after: [u64],
  words: Int,
  height: Size,
  width: Int,
  row: Int,
) {
  require 0 <= row < height, differs_in_row(before, after, words, row)
  claim count_table(after, words, height, width) - count_set(row_of(after, words, row), width)
    == count_table(before, words, height, width) - count_set(row_of(before, words, row), width)
}

proof fn Slots.count_by_slot(self, by_slot: fn(Int) -> Bool, by_line: fn(Int) -> Bool) {
  require @is_sound()
  require every slot, line in @lines { by_slot(slot) == by_line(line) }
  require every line in 0..@numbers.size { @has(line) or not by_line(line) }
  claim range_list(0, @lines.size).count(by_slot) == range_list(0, @numbers.size).count(by_line)

  count_by_pairing(
    @lines.size,
    @numbers.size,
    slot => @line(slot),
    line => @slot(line),
    by_slot,
    by_line,
  )
}

proof fn Slots.sum_by_slot(self, by_slot: fn(Int) -> Int, by_line: fn(Int) -> Int) {
  require @is_sound()
  require every slot, line in @lines { by_slot(slot) == by_line(line) }
  require every line in 0..@numbers.size { @has(line) or by_line(line) == 0 }
  claim range_list(0, @lines.size).sum(by_slot) == range_list(0, @numbers.size).sum(by_line)

  sum_by_pairing(
    @lines.size,
    @numbers.size,
    slot => @line(slot),
    line => @slot(line),
    by_slot,
    by_line,
  )
}

// A bit says whether a place has an entry.
proof fn Block.bits_tell(self) {
  require @is_sound()
  claim @is_tidy() and @size == count_table(@masks, @words, @height(), @width())
  claim every down in 0..@height() {
    every across in 0..@width() {
      (@cell(down, across) is not none) == is_set(@mask_of(down), across)
    }
  }
}

pub proof fn Block.get_returns(self, down: Size, across: Size) {
  require @is_sound(), down < @height(), across < @width()
  claim @get(down, across) returns _
}

proof fn Block.full_has_all(self) {
  require @is_sound(), @size == @height() * @width()
  claim every down in 0..@height() {
    every across in 0..@width() { is_set(@mask_of(down), across) }
  }

  @bits_tell()
  prove every down in 0..@height() { count_set(@mask_of(down), @width()) == @width() } by {
    sum_differs_at(
      range_list(0, @height()),
      down,
      d => count_set(@mask_of(d), @width()),
      d => if d == down { @width() } else { count_set(@mask_of(d), @width()) },
    )
    sum_le(
      range_list(0, @height()),
      d => if d == down { @width() } else { count_set(@mask_of(d), @width()) },
      _ => @width(),
    )
  }
}

proof fn Block.row_total_by_slot(self, down: Int) {
  require @is_sound(), 0 <= down < @height()
  claim @row_total(@rows.lines[down]) == count_set(@mask_of(down), @width())

  @columns.count_by_slot(
    across => is_set(@mask_of(down), across),
    column => @has_entry(@rows.line(down), column),
  )
}

proof fn Block.column_total_by_slot(self, across: Int) {
  require @is_sound(), 0 <= across < @width()
  claim @column_total(@columns.lines[across])
    == range_list(0, @height()).count(down => is_set(@mask_of(down), across))

  @rows.count_by_slot(
    down => is_set(@mask_of(down), across),
    row => @has_entry(row, @columns.line(across)),
  )
}

// Only one row of the tables has changed.
spec fn Block.differs_in_row(self, before: Block<T>, down: Int) -> Bool {
  @has_slots_of(before)
    and @stride == before.stride
    and @words == before.words
    and @flips.size == before.flips.size
    and differs_in_row(before.values, @values, @stride, down)
    and differs_in_row(before.masks, @masks, @words, down)
}

proof fn Block.follows_row(self, before: Block<T>, down: Size) {
  require before.is_sound(), down < before.height(), @differs_in_row(before, down)
  require ends_by(@mask_of(down), @width())
  require @size - count_set(@mask_of(down), @width())
    == before.size - count_set(before.mask_of(down), @width())
  claim @is_sound()
  claim every d in 0..@height() {
    every a in 0..@width() { d == down or identical(@cell(d, a), before.cell(d, a)) }
  }

  before.bits_tell()
  count_table_differs(before.masks, @masks, @words, @height(), @width(), down)
}

proof fn Block.place_is_edited(self, before: Block<T>, down: Size, across: Size, value: T?) {
  require before.is_sound(),
    down < before.height(),
    across < before.width(),
    @differs_in_row(before, down)
  require bits.is_edit_of(@mask_of(down), before.mask_of(down), across, value is not none)
  require across < before.values_of(down).size
  require identical(
    @values_of(down),
    if value is some(stored) {
      before.values_of(down).with_item_at(across, stored)
    } else {
      before.values_of(down)
    },
  )
  require @size == before.size + Int(value is not none) - Int(is_set(before.mask_of(down), across))
  claim @is_edit_of(before, down, across, value)

  before.bits_tell()
  count_differs_at(
    range_list(0, @width()),
    across,
    a => is_set(@mask_of(down), a),
    a => is_set(before.mask_of(down), a),
  )
  @follows_row(before, down)
}

spec fn Block.has_row_of(self, before: Block<T>, down: Int, from: Int) -> Bool {
  identical(@mask_of(down), before.mask_of(from))
    and @values_of(down).size == @stride
    and every a in 0..@width() {
      identical(@values_of(down).get(a), before.values_of(from).get(a))
    }
}

proof fn Block.row_is_dropped(self, before: Block<T>, row: Size) {
  spec last = @height()

  require before.is_sound(), row <= last, before.height() == last + 1, @size == before.size
  require @rows.is_sound(),
    identical(@columns, before.columns),
    @is_laid_out(),
    @words == before.words
  require every a in 0..@width() { before.cell(row, a) is none }
  require every d in 0..last {
    @has_row_of(before, d, if d == row { last } else { d })
  }

  claim @is_sound()
  claim every d in 0..last {
    every a in 0..@width() {
      identical(@cell(d, a), before.cell(if d == row { last } else { d }, a))
    }
  }

  before.bits_tell()
  prove count_set(before.mask_of(row), @width()) == 0
  sum_after_drop(
    last,
    row,
    d => count_set(row_of(before.masks, before.words, d), before.width()),
    d => count_set(row_of(@masks, @words, d), @width()),
  )
  prove @is_tidy()
}

spec fn is_gap_closed<T: Owned + Copy>(
  before: [T],
  mask_before: [u64],
  after: [T],
  mask_after: [u64],
  column: Size,
  last: Size,
) -> Bool {
  if column <= last and ends_by(mask_before, last + 1) {
    ends_by(mask_after, last)
      and count_set(mask_after, last)
        == count_set(mask_before, last + 1) - Int(is_set(mask_before, column))
      and every a in 0..last {
        identical(
          held(after, mask_after, a),
          held(before, mask_before, if a == column { last } else { a }),
        )
      }
  }
}

// Its lines have slots and its tables have room, but there's nothing in them yet.
spec fn Block.is_blank(self) -> Bool {
  @rows.is_sound() and @columns.is_sound() and @is_laid_out() and every word in @masks { word == 0 }
}

proof fn Block.blank_has_room(self) {
  require @is_blank()
  claim every down in 0..@height() { @has_room_for(down) and ends_by(@mask_of(down), 0) }
}

// A blank dense row now has what a line had in the block's columns, and the line has the rest.
spec fn is_taken<T: Owned + Copy>(
  whole: Line<T>,
  blank: [u64],
  columns: Slots,
  line: Line<T>,
  values: [T],
  mask: [u64],
) -> Bool {
  if whole.is_sound() and columns.is_sound() and ends_by(blank, 0) {
    is_rest_of(line, whole, columns)
      and ends_by(mask, columns.lines.size)
      and every across, column in columns.lines {
        identical(held(values, mask, across), whole.at(column))
      }
  }
}

// The lines in the first slots are on loan, and the others are where they were.
spec fn has_lent<T: Owned + Copy>(
  whole: [Line<T>],
  rest: [Line<T>],
  slots: Slots,
  lent: [Line<T>],
) -> Bool {
  rest.size == whole.size and every number, line in whole {
    identical(
      line,
      if 0 <= slots.slot(number) < lent.size { lent[slots.slot(number)] } else { rest[number] },
    )
  }
}

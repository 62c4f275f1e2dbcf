// Moves entries between the matrix's lists and the block.
part of block

// Moving an entry in or out takes about as long as adding this many.
const cost_of_moving = 8

// Gives slots to these lines, and moves the entries where they cross out of the matrix's lists.
// The first row can't be empty. The table's memory is kept from one use to the next.
pub fn Block.open(
  edit self,
  take chosen_rows: List<Size>,
  take chosen_columns: List<Size>,
  edit rows: [Line<T>],
  edit columns: [Line<()>],
) {
  spec is_ready = (old self).is_sound()
    and are_distinct(old chosen_rows)
    and are_distinct(old chosen_columns)
    and are_sound(old rows)
    and are_sound(old columns)

  claim @rows.lines == chosen_rows and @rows.numbers.size == max(old @rows.numbers.size, rows.size)
  claim @columns.lines == chosen_columns
    and @columns.numbers.size == max(old @columns.numbers.size, columns.size)
  claim if is_ready { @is_sound() and @has_taken_from(old rows) }
  claim if is_ready { are_rests_of(rows, old rows, @rows, @columns) }
  claim if is_ready { are_rests_of(columns, old columns, @columns, @rows) }

  @rows.assign(chosen_rows, rows.size)
  @columns.assign(chosen_columns, columns.size)
  @stride = (@width() + 1).round_up(lanes)
  @words = (@width() + 1).ceil_div(word_size)
  @masks.clear()
  @masks.grow_to(@height() * @words, 0)
  @flips.grow_to(@masks.size, 0)
  if @values.size < @height() * @stride {
    @values = []  // This goes first, so that the old table and the new aren't both held.
    @values = List.filled(@height() * @stride, rows[@rows.lines[0]].cells[0].value)
  }

  @take_rows(edit rows)
  @take_columns(edit columns)
}

fn Block.take_columns(self, edit columns: [Line<()>]) {
  claim if @rows.is_sound() and @columns.is_sound() and are_sound(old columns) {
    are_rests_of(columns, old columns, @columns, @rows)
  }

  var lines = borrow_lines(edit columns, @columns)
  spec whole = lines
  edit_each(edit lines, @height(), (slot, edit line) => {
    invariant lines.size == whole.size and every at, before in whole {
      if at < slot {
        if before.is_sound() and @rows.is_sound() { is_rest_of(lines[at], before, @rows) }
      } else {
        identical(lines[at], before)
      }
    }

    var visited = none_visited()
    line.extract(@rows.lines, @rows.numbers, edit visited, (_, _) => {})
  })

  return_lines(edit columns, @columns, lines)
}

fn Block.take_rows(edit self, edit rows: [Line<T>]) {
  spec is_ready = (old self).is_blank() and are_sound(old rows)

  claim @has_slots_of(old self)
  claim if is_ready {
    @is_sound() and @has_taken_from(old rows) and are_rests_of(rows, old rows, @rows, @columns)
  }

  (height, stride, words, columns) = (@height(), @stride, @words, @columns)
  var lines = borrow_lines(edit rows, @rows)
  spec (whole, blank) = (lines, @masks)
  share = share_of(height, @width() * cost_of_moving)
  edit all_values = @values[..]
  edit all_masks = @masks[..]
  parallel.each_index(height.ceil_div(share), part => {
    invariant lines.size == height
      and all_values.size == old @values.size
      and all_masks.size == blank.size
    invariant every row in 0..height {
      if row < part * share {
        is_taken(
          whole[row],
          row_of(blank, words, row),
          columns,
          lines[row],
          row_of(all_values, stride, row),
          row_of(all_masks, words, row),
        )
      } else {
        identical(lines[row], whole[row])
          and identical(row_of(all_masks, words, row), row_of(blank, words, row))
      }
    }

    spec (values_before, masks_before) = (all_values, all_masks)
    take_some_rows(
      edit lines.chunk_up_to(part, share),
      columns,
      edit all_values.chunk_up_to(part, share * stride),
      stride,
      edit all_masks.chunk_up_to(part, share * words),
      words,
    )
    proof part_is_edited(values_before, all_values, stride, share, part)
    proof part_is_edited(masks_before, all_masks, words, share, part)
  })

  proof if is_ready {
    (old self).blank_has_room()
    prove every row in 0..height { @has_room_for(row) and ends_by(@mask_of(row), @width()) }
    prove every row in 0..height {
      every across, column in columns.lines { identical(@cell(row, across), whole[row].at(column)) }
    }
  }

  return_lines(edit rows, @rows, lines)
  @size = count_entries(@masks, words, height, @width())
}

fn count_entries(masks: [u64], words: Size, height: Size, width: Size) -> Size {
  spec is_ready = width <= words * word_size
    and every row in 0..height { ends_by(row_of(masks, words, row), width) }

  claim if is_ready { result == count_table(masks, words, height, width) }

  var total: Size = 0
  for row in 0..height {
    mask = masks.chunk(row, words)
    prove identical(mask, row_of(masks, words, row))
    total += bits.count(mask, width)
  }

  total
}

inline fn take_some_rows<T: Owned + Copy>(
  edit lines: [Line<T>],
  columns: Slots,
  edit values: [T],
  stride: Size,
  edit masks: [u64],
  words: Size,
) {
  claim every row, line in lines {
    is_taken(
      (old lines)[row],
      row_of(old masks, words, row),
      columns,
      line,
      row_of(values, stride, row),
      row_of(masks, words, row),
    )
  }

  for row in 0..lines.size {
    invariant every at, line in lines {
      if at < row {
        is_taken(
          (old lines)[at],
          row_of(old masks, words, at),
          columns,
          line,
          row_of(values, stride, at),
          row_of(masks, words, at),
        )
      } else {
        identical(line, (old lines)[at])
          and identical(row_of(masks, words, at), row_of(old masks, words, at))
      }
    }

    if lines.get(row + 1) is some(next) { next.prefetch() }
    spec (values_before, masks_before) = (values, masks)
    take_row(edit lines[row], columns, edit values.chunk(row, stride), edit masks.chunk(row, words))
    proof row_is_edited(values_before, values, stride, row)
    proof row_is_edited(masks_before, masks, words, row)
  }
}

fn take_row<T: Owned + Copy>(
  edit line: Line<T>,
  columns: Slots,
  edit values: [T],
  edit mask: [u64],
) {
  spec is_ready = (old line).is_sound() and columns.is_sound() and ends_by(old mask, 0)

  claim is_taken(old line, old mask, columns, line, values, mask)

  // The entries that stay behind are written to a spare place.
  spare = columns.lines.size
  spec whole = line
  var visited = none_visited()
  line.extract(columns.lines, columns.numbers, edit visited, (place, value) => {
    invariant if is_ready {
      ends_by(mask, spare + 1) and every across, column in columns.lines {
        identical(
          held(values, mask, across),
          if visited.has(column) { whole.at(column) } else { none },
        )
      }
    }

    column = if place == 0 { spare } else { place - 1 }
    values[column] = value
    bits.set(edit mask, column)
  })

  bits.put(edit mask, spare, false)
}

// Puts the entries back in the lists. The sizes are those of the matrix's rows and columns.
pub fn Block.close(
  edit self,
  edit rows: [Line<T>],
  edit columns: [Line<()>],
  row_sizes: [Count],
  column_sizes: [Count],
) {
  spec before = old self
  spec is_ready = before.is_sound()
    and are_apart(old rows, before.rows, before.columns)
    and are_apart(old columns, before.columns, before.rows)

  claim @is_closed()
    and @rows.numbers.size == before.rows.numbers.size
    and @columns.numbers.size == before.columns.numbers.size
  claim if is_ready { @is_sound() }
  claim if is_ready {
    every row, line in rows { before.has_filled_row(row, (old rows)[row], line) }
  }

  claim if is_ready {
    every column, line in columns {
      before.has_filled_column(column, (old columns)[column], line)
    }
  }

  @fill_rows(edit rows, row_sizes)
  @fill_columns(edit columns, column_sizes)
  @rows.assign([], 0)
  @columns.assign([], 0)
  @size = 0
}

fn Block.fill_rows(self, edit rows: [Line<T>], sizes: [Count]) {
  claim if @is_sound() and are_apart(old rows, @rows, @columns) {
    every row, line in rows { @has_filled_row(row, (old rows)[row], line) }
  }

  var lines = borrow_lines(edit rows, @rows)
  spec listed = lines
  edit_each(edit lines, @width(), (slot, edit line) => {
    invariant lines.size == listed.size and every at, before in listed {
      if at < slot {
        if @is_sound() and is_apart(before, @columns) {
          @has_filled_row(@rows.line(at), before, lines[at])
        }
      } else {
        identical(lines[at], before)
      }
    }

    @fill_row(slot, edit line, sizes)
  })

  return_lines(edit rows, @rows, lines)
}

inline fn Block.fill_row(self, row: Size, edit line: Line<T>, sizes: [Count]) {
  spec is_ready = @is_sound() and row < @height() and is_apart(old line, @columns)

  claim if is_ready { @has_filled_row(@rows.line(row), old line, line) }

  spec before = line
  var visited = none_visited()
  start = line.size()
  line.make_room(sizes[@rows.lines[row]])
  proof if is_ready { line.is_all_indexed() }
  @each_in_row(row, edit visited, (number, value) => {
    invariant if is_ready {
      line.is_sound_up_to(start) and every column: Int {
        identical(
          line.at(column),
          if is_among(visited, column) { @at(@rows.line(row), column) } else { before.at(column) },
        )
      }
    }

    line.push_unindexed(number, value)
  })

  line.index_from(start)
}

fn Block.fill_columns(self, edit columns: [Line<()>], sizes: [Count]) {
  claim if @is_sound() and are_apart(old columns, @columns, @rows) {
    every column, line in columns { @has_filled_column(column, (old columns)[column], line) }
  }

  var lines = borrow_lines(edit columns, @columns)
  spec listed = lines
  edit_each(edit lines, @height(), (slot, edit line) => {
    invariant lines.size == listed.size and every at, before in listed {
      if at < slot {
        if @is_sound() and is_apart(before, @rows) {
          @has_filled_column(@columns.line(at), before, lines[at])
        }
      } else {
        identical(lines[at], before)
      }
    }

    @fill_column(slot, edit line, sizes)
  })

  return_lines(edit columns, @columns, lines)
}

inline fn Block.fill_column(self, column: Size, edit line: Line<()>, sizes: [Count]) {
  spec is_ready = @is_sound() and column < @width() and is_apart(old line, @rows)

  claim if is_ready { @has_filled_column(@columns.line(column), old line, line) }

  spec before = line
  var visited = none_visited()
  start = line.size()
  line.make_room(sizes[@columns.lines[column]])
  @each_row_in(column, edit visited, (_, number) => {
    invariant if is_ready {
      line.is_sound_up_to(start)
        and every row: Int { line.has(row) == (before.has(row) or is_among(visited, row)) }
    }

    line.push_unindexed(number, ())
  })

  line.index_from(start)
}

// A parallel loop can only edit neighbors, so these lines are put side by side for a while.
fn borrow_lines<T: Owned + Copy>(edit all: [Line<T>], slots: Slots) -> List<Line<T>> {
  claim result.size == slots.lines.size and every number in slots.lines { number < all.size }
  claim if slots.is_sound() { has_lent(old all, all, slots, result) }

  var lines = List<Line<T>>()
  lines.reserve_exact(slots.lines.size)
  for number in slots.lines { lines.push(replace(edit all[number], Line.new())) }

  lines
}

fn return_lines<T: Owned + Copy>(edit all: [Line<T>], slots: Slots, take lines: List<Line<T>>) {
  claim if slots.is_sound() { has_lent(all, old all, slots, lines) }

  for slot, line in take lines { all[slots.lines[slot]] = line }
}

// Calls `change` on each line, on several cores if lines of this size make enough work.
inline fn edit_each<T: Owned + Copy>(
  edit lines: [Line<T>],
  size: Size,
  change: pure fn(Int, edit Line<T>),
) {
  lines.parallel_chunks(share_of(lines.size, size * cost_of_moving), (start, edit part) => {
    for at in 0..part.size {
      if part.get(at + 1) is some(next) { next.prefetch() }
      change(start + at, edit part[at])
    }
  })
}

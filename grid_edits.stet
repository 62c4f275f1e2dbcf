// Edits a grid's entries one at a time, and takes out or exchanges whole lines.
part of grid

// Editing one entry

// Replaces a place's value with `change` of it. None stands for no entry.
pub inline fn Grid.update(edit self, row: Size, column: Size, change: fn(read T?) -> T?) {
  spec before = old self
  spec value = change(before.at(row, column))

  claim if before.is_sound() and before.can_hold(row, column, value) {
    @is_edit_of(before, row, column, value)
  }

  if @block.slots_of(row, column) is some((down, across)) {
    @put_in_block(down, across, change(@block.get(down, across)))
    return
  }

  @expect_lookups(row)
  if @rows[row].find(column) is some(position) {
    if take change(@rows[row].cells[position].value) is some(changed) {
      @replace_at(row, position, changed)
    } else {
      @remove_at(row, column, position)
    }
  } else if take change(none) is some(changed) {
    @insert(row, column, changed)
  }
}

inline fn Grid.expect_lookups(edit self, row: Size) {
  claim identical(@block, old @block)
  claim if (old self).is_sound() { @is_layout_of(old self) and @rows[row].is_sound() }
  claim if (old self).is_sound() {
    every column: Int {
      @block.covers(row, column) or identical(@rows[row].at(column), @at(row, column))
    }
  }

  @rows[row].expect_lookups()
  proof if (old self).is_sound() { @counts_stay(old self) }
}

fn Grid.put_in_block(edit self, down: Size, across: Size, take held: T?) {
  spec before = old self
  spec row = before.block.rows.line(down)
  spec column = before.block.columns.line(across)
  spec is_ready = before.is_sound() and row >= 0 and column >= 0

  claim if is_ready { @is_edit_of(before, row, column, held) }

  spec stored = held
  size_before = @block.size
  if take held is some(value) {
    @block.put(down, across, value)
  } else {
    @block.remove(down, across)
  }

  growth = @block.size - size_before
  @row_groups.grow(@block.rows.lines[down], growth)
  @column_groups.grow(@block.columns.lines[across], growth)
  proof if is_ready {
    prove @block.is_edit_of(before.block, down, across, stored)
    prove @differs_only_at(before, row, column, stored)
    @counts_follow_edit(before, row, column, stored)
  }
}

inline fn Grid.replace_at(edit self, row: Size, position: Int, take value: T) {
  spec before = old self
  spec column = before.rows[row].number_at(position)

  claim if before.is_sound() { @is_edit_of(before, row, column, value) }

  spec stored = value
  @rows[row].replace(position, value)
  proof if before.is_sound() {
    prove is_listed(before.rows, row, column)
    prove @differs_only_at(before, row, column, stored)
    @counts_stay(before)
  }
}

fn Grid.insert(edit self, row: Size, column: Size, take value: T) {
  spec before = old self
  spec is_ready = before.is_sound()
    and before.can_hold(row, column, old value)
    and not before.has(row, column)
    and not before.block.covers(row, column)

  claim if is_ready { @is_edit_of(before, row, column, value) }

  spec stored = value
  @notes.forget(row)
  @rows[row].push(column, value)
  @columns[column].push(row, ())
  @row_groups.increment(row)
  @column_groups.increment(column)
  proof if is_ready {
    prove not is_listed(before.rows, row, column) and not is_listed(before.columns, column, row)
    prove @differs_only_at(before, row, column, stored)
    @counts_follow_edit(before, row, column, stored)
  }
}

fn Grid.remove_at(edit self, row: Size, column: Size, position: Int) {
  spec before = old self
  spec is_ready =
    before.is_sound() and row < before.rows.size and before.rows[row].number_at(position) == column

  claim if is_ready { @is_edit_of(before, row, column, none) }

  @notes.forget(row)
  @rows[row].remove_at(position)
  unlist(edit @columns[column], row, 1)
  @row_groups.decrement(row)
  @column_groups.decrement(column)
  proof if is_ready {
    prove is_listed(before.rows, row, column)
    prove @differs_only_at(before, row, column, none)
    @counts_follow_edit(before, row, column, none)
  }
}

inline fn unlist<T: Owned + Copy>(edit line: Line<T>, number: Size, edits: Size) {
  claim if (old line).is_sound() { line.is_edit_of(old line, number, none) }

  line.expect_edits(edits)
  line.remove(number)
}

pub fn Grid.set(edit self, row: Size, column: Size, take value: T?) {
  claim if (old self).is_sound() and (old self).can_hold(row, column, value) {
    @is_edit_of(old self, row, column, value)
  }

  @update(row, column, _ => value)
}

// Editing whole lines

// Takes a line's number out of each line that it crosses, each of which is about to have this many
// edits.
inline fn unlist_from<T: Owned + Copy, U: Owned + Copy>(
  edit lines: [Line<T>],
  crossing: Line<U>,
  number: Size,
  edits: Size,
) {
  claim if are_sound(old lines) and crossing.is_sound() {
    are_unlisted(lines, old lines, crossing, crossing.cells.size, number)
  }

  for cell in crossing.cells { unlist(edit lines[cell.number], number, edits) }
}

// Takes all of a row's entries out.
fn Grid.take_row(edit self, row: Size) -> List<Entry<T>> {
  spec before = old self

  claim row < before.rows.size and @block.has_slots_of(before.block)
  claim if before.is_sound() {
    @is_sound() and @has_shape_of(before) and @has_emptied(before, row, -1)
  }

  claim if before.is_sound() { before.is_row(row, result) and @row_groups.counts[row] <= 0 }

  entries = @row(row)
  @notes.forget(row)
  line = replace(edit @rows[row], Line.new())
  unlist_from(edit @columns, line, row, 1)
  if @block.rows.of(row) is some(slot) { @block.clear_row(slot) }
  prove if before.is_sound() { @is_linked() and @has_emptied(before, row, -1) }
  for done, entry in entries {
    invariant if before.is_sound() {
      every column, count in before.column_groups.counts {
        @column_groups.counts[column]
          == count - Int(any at in 0..done { entries[at].column == column })
      }
    }

    @column_groups.decrement(entry.column)
  }

  @row_groups.grow(row, -entries.size)
  proof if before.is_sound() { @counts_follow_emptied_row(before, row) }
  entries
}

pub fn Grid.retire_row(edit self, row: Size) -> List<Entry<T>> {
  spec before = old self

  claim if before.is_sound() {
    @is_sound() and @has_retired(before, row, -1) and @has_emptied(before, row, -1)
  }

  claim if before.is_sound() { before.is_row(row, result) }

  entries = @take_row(row)
  spec emptied = self
  prove if before.is_sound() and @block.rows.has(row) {
    every at, column in @block.columns.lines {
      identical(@block.cell(@block.rows.slot(row), at), @at(row, column))
    }
  }

  if @block.rows.of(row) is some(slot) { @block.drop_row(slot) }
  @row_groups.retire(row)
  proof if before.is_sound() {
    prove @is_linked() and @has_emptied(emptied, -1, -1)
    @totals_stay(emptied)
  }

  entries
}

pub fn Grid.swap_rows(edit self, a: Size, b: Size) {
  spec before = old self

  claim if before.is_sound() { @is_sound() and @has_swapped_rows(before, a, b) }

  from_a = @take_row(a)
  from_b = @take_row(b)
  @swap_empty_rows(a, b)
  proof if before.is_sound() { before.entries_are_counted() }
  prove if before.is_sound() {
    every row: Int {
      every column: Int {
        identical(
          @at(row, column),
          if row == a or row == b { none } else { before.at(row, column) },
        )
      }
    }
  }

  @put_row(b, from_a)
  prove if before.is_sound() {
    every row: Int {
      every column: Int {
        identical(
          @at(row, column),
          if row == a and a != b { none } else { before.at(swapped(row, a, b), column) },
        )
      }
    }
  }

  @put_row(a, from_b)
}

inline fn Grid.swap_empty_rows(edit self, a: Size, b: Size) {
  spec before = old self
  spec is_ready =
    before.is_sound() and before.has_emptied(before, a, -1) and before.has_emptied(before, b, -1)

  claim if is_ready { @is_sound() and @has_swapped_rows(before, a, b) }

  @row_groups.swap(a, b)
  @block.swap_rows(a, b)
  proof if is_ready {
    prove before.is_linked()
    prove every column: Int {
      not is_listed(@rows, a, column) and not before.block.has_entry(a, column)
    } by {
      prove not before.has(a, column)
    }

    prove every column: Int {
      not is_listed(@rows, b, column) and not before.block.has_entry(b, column)
    } by {
      prove not before.has(b, column)
    }

    prove @block.has_entries_of(before.block)
    prove @is_linked() and @has_emptied(before, -1, -1)
    prove @row_total(a) == 0 and @row_total(b) == 0
    @totals_stay(before)
  }
}

// Writes entries to a row, whichever row they came from.
inline fn Grid.put_row(edit self, row: Size, take entries: List<Entry<T>>) {
  spec before = old self
  spec is_ready = before.is_sound()
    and has_distinct_columns(old entries)
    and every entry in old entries { before.can_hold(row, entry.column, entry.value) }

  claim if is_ready { @has_put_row(before, row, entries) }

  for done, entry in take entries {
    invariant if is_ready { @has_put_row(before, row, (old entries)[..done]) }

    @set(row, entry.column, entry.value)
  }
}

// Takes all of a column's entries out.
fn Grid.take_column(edit self, column: Size) -> List<Entry<T>> {
  spec before = old self

  claim column < before.columns.size and @block.has_slots_of(before.block)
  claim if before.is_sound() {
    @is_sound() and @has_shape_of(before) and @has_emptied(before, -1, column)
  }

  claim if before.is_sound() {
    before.is_column(column, result) and @column_groups.counts[column] <= 0
  }

  entries = @column(column)
  @notes.row = none
  line = replace(edit @columns[column], Line.new())
  unlist_from(edit @rows, line, column, 1)
  if @block.columns.of(column) is some(slot) { @block.clear_column(slot) }
  prove if before.is_sound() { @is_linked() and @has_emptied(before, -1, column) }
  for done, entry in entries {
    invariant if before.is_sound() {
      every row, count in before.row_groups.counts {
        @row_groups.counts[row] == count - Int(any at in 0..done { entries[at].row == row })
      }
    }

    @row_groups.decrement(entry.row)
  }

  @column_groups.grow(column, -entries.size)
  proof if before.is_sound() { @counts_follow_emptied_column(before, column) }
  entries
}

pub fn Grid.retire_column(edit self, column: Size) -> List<Entry<T>> {
  spec before = old self

  claim if before.is_sound() {
    @is_sound() and @has_retired(before, -1, column) and @has_emptied(before, -1, column)
  }

  claim if before.is_sound() { before.is_column(column, result) }

  entries = @take_column(column)
  spec emptied = self
  prove if before.is_sound() and @block.columns.has(column) {
    every at, row in @block.rows.lines {
      identical(@block.cell(at, @block.columns.slot(column)), @at(row, column))
    }
  }

  if @block.columns.of(column) is some(slot) { @block.drop_column(slot) }
  @column_groups.retire(column)
  proof if before.is_sound() {
    prove @is_linked() and @has_emptied(emptied, -1, -1)
    @totals_stay(emptied)
  }

  entries
}

pub fn Grid.swap_columns(edit self, a: Size, b: Size) {
  spec before = old self

  claim if before.is_sound() { @is_sound() and @has_swapped_columns(before, a, b) }

  from_a = @take_column(a)
  from_b = @take_column(b)
  @swap_empty_columns(a, b)
  proof if before.is_sound() { before.entries_are_counted() }
  prove if before.is_sound() {
    every row: Int {
      every column: Int {
        identical(
          @at(row, column),
          if column == a or column == b { none } else { before.at(row, column) },
        )
      }
    }
  }

  @put_column(b, from_a)
  prove if before.is_sound() {
    every row: Int {
      every column: Int {
        identical(
          @at(row, column),
          if column == a and a != b { none } else { before.at(row, swapped(column, a, b)) },
        )
      }
    }
  }

  @put_column(a, from_b)
}

inline fn Grid.swap_empty_columns(edit self, a: Size, b: Size) {
  spec before = old self
  spec is_ready =
    before.is_sound() and before.has_emptied(before, -1, a) and before.has_emptied(before, -1, b)

  claim if is_ready { @is_sound() and @has_swapped_columns(before, a, b) }

  @column_groups.swap(a, b)
  @block.swap_columns(a, b)
  proof if is_ready {
    prove before.is_linked()
    prove every row: Int {
      not is_listed(@rows, row, a) and not before.block.has_entry(row, a)
    } by {
      prove not before.has(row, a)
    }

    prove every row: Int {
      not is_listed(@rows, row, b) and not before.block.has_entry(row, b)
    } by {
      prove not before.has(row, b)
    }

    prove @block.has_entries_of(before.block)
    prove @is_linked() and @has_emptied(before, -1, -1)
    prove @column_total(a) == 0 and @column_total(b) == 0
    @totals_stay(before)
  }
}

// Writes entries to a column, whichever column they came from.
inline fn Grid.put_column(edit self, column: Size, take entries: List<Entry<T>>) {
  spec before = old self
  spec is_ready = before.is_sound()
    and has_distinct_rows(old entries)
    and every entry in old entries { before.can_hold(entry.row, column, entry.value) }

  claim if is_ready { @has_put_column(before, column, entries) }

  for done, entry in take entries {
    invariant if is_ready { @has_put_column(before, column, (old entries)[..done]) }

    @set(entry.row, column, entry.value)
  }
}

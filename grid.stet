// Stores values by row and column, so that each can be reached from either, and keeps the rows and
// the columns grouped by size.
//
// A value is kept once, in its row. A column only lists its rows.

part terms/links, row_operations

import ./arithmetic { Arithmetic, Field }
import ./groups { Groups, retired }
import ./line { Cell, Line }

pub data Entry<T: Owned + Copy> { row: Size, column: Size, value: T }

pub type Grid<T: Owned + Copy> {
  rows: List<Line<T>>,
  columns: List<Line<()>>,
  pub readonly row_groups: Groups,
  pub readonly column_groups: Groups,
  pub readonly size: Size,
  notes: Notes,
}

pub fn Grid.new(row_count: Size, column_count: Size) -> Grid<T> {
  claim result.row_count() == row_count and result.column_count() == column_count

  Grid {
    rows: List.filled_by(row_count, _ => Line<T>.new()),
    columns: List.filled_by(column_count, _ => Line<()>.new()),
    row_groups: Groups.new(row_count),
    column_groups: Groups.new(column_count),
    size: 0,
    notes: Notes.new(column_count),
  }
}

// Reading

pub fn Grid.row_count(self) -> Size { @rows.size }
pub fn Grid.column_count(self) -> Size { @columns.size }
pub fn Grid.row_size(self, row: Size) -> Size { max(@row_groups.counts[row], 0) }
pub fn Grid.column_size(self, column: Size) -> Size { max(@column_groups.counts[column], 0) }

pub fn Grid.get(self, row: Size, column: Size) -> read T? {
  @rows[row].cells[try @rows[row].find(column)].value
}

// Whether `passes(column, value)` is true of an entry in a row. It stops at the first.
pub inline fn Grid.any_in_row(self, row: Size, passes: fn(Size, T) -> Bool) -> Bool {
  @rows[row].cells.any(cell => passes(cell.number, cell.value))
}

pub inline fn Grid.each_in_row(self, row: Size, visit: fn(Size, T)) {
  for cell in @rows[row].cells { visit(cell.number, cell.value) }
}

// Visits the rows that have an entry in a column.
pub inline fn Grid.each_in_column(self, column: Size, visit: fn(Size)) {
  for cell in @columns[column].cells { visit(cell.number) }
}

pub fn Grid.row(self, row: Size) -> List<Entry<T>> {
  @rows[row].cells.map(cell => Entry { row, column: cell.number, value: cell.value })
}

pub fn Grid.column(self, column: Size) -> List<Entry<T>> {
  @columns[column].cells.map(cell => {
    value = @get(cell.number, column) else panic("rows and columns agree")
    Entry { row: cell.number, column, value }
  })
}

// Editing one entry

// Replaces a place's value with `change` of it. None stands for no entry.
pub inline fn Grid.update(edit self, row: Size, column: Size, change: fn(read T?) -> T?) {
  @rows[row].expect_edits(1)
  if @rows[row].find(column) is some(position) {
    if take change(@rows[row].cells[position].value) is some(value) {
      @rows[row].replace(position, value)
    } else {
      @remove_at(row, column, position)
    }
  } else if take change(none) is some(value) {
    @insert(row, column, value)
  }
}

fn Grid.insert(edit self, row: Size, column: Size, take value: T) {
  @notes.forget(row)
  @rows[row].push(column, value)
  @columns[column].push(row, ())
  @row_groups.increment(row)
  @column_groups.increment(column)
  @size += 1
}

fn Grid.remove_at(edit self, row: Size, column: Size, position: Int) {
  @notes.forget(row)
  @rows[row].remove_at(position)
  @columns[column].expect_edits(1)
  @columns[column].remove(row)
  @row_groups.decrement(row)
  @column_groups.decrement(column)
  @size -= 1
}

pub fn Grid.remove(edit self, row: Size, column: Size) { @update(row, column, _ => none) }

// Editing whole lines

// Takes all of a row's entries out.
fn Grid.take_row(edit self, row: Size) -> List<Entry<T>> {
  entries = @row(row)
  @notes.forget(row)
  @rows[row] = Line.new()
  for entry in entries {
    @columns[entry.column].expect_edits(1)
    @columns[entry.column].remove(row)
    @column_groups.decrement(entry.column)
    @row_groups.decrement(row)
  }

  @size -= entries.size
  entries
}

fn Grid.take_column(edit self, column: Size) -> List<Entry<T>> {
  listed = replace(edit @columns[column], Line.new())
  @size -= listed.size()
  listed.cells.map(cell => {
    row = cell.number
    @notes.forget(row)
    @row_groups.decrement(row)
    @column_groups.decrement(column)
    @rows[row].expect_edits(1)
    Entry { row, column, value: @rows[row].remove(column) }
  })
}

pub fn Grid.retire_row(edit self, row: Size) -> List<Entry<T>> {
  entries = @take_row(row)
  @row_groups.retire(row)
  entries
}

pub fn Grid.retire_column(edit self, column: Size) -> List<Entry<T>> {
  entries = @take_column(column)
  @column_groups.retire(column)
  entries
}

pub fn Grid.swap_rows(edit self, a: Size, b: Size) {
  (from_a, from_b) = (@take_row(a), @take_row(b))
  @row_groups.swap(a, b)
  for entry in take from_a { @insert(b, entry.column, entry.value) }
  for entry in take from_b { @insert(a, entry.column, entry.value) }
}

pub fn Grid.swap_columns(edit self, a: Size, b: Size) {
  (from_a, from_b) = (@take_column(a), @take_column(b))
  @column_groups.swap(a, b)
  for entry in take from_a { @insert(entry.row, b, entry.value) }
  for entry in take from_b { @insert(entry.row, a, entry.value) }
}

// Stores values by row and column, so that each can be reached from either, and keeps the rows and
// the columns grouped by size.
//
// A value is kept once. That's in the dense block if both its row and its column have slots there.
// Otherwise it's in its row's list, and its column lists the row.

part terms/links, fronts, row_operations

import ./arithmetic { Arithmetic, Field }
import ./block { Block }
import ./divisor { Divisor }
import ./groups { Groups, retired }
import ./line { Cell, Line }
import ./terms/visits { none_visited }

pub data Entry<T: Owned + Copy> { row: Size, column: Size, value: T }

pub type Grid<T: Owned + Copy> {
  rows: List<Line<T>>,
  columns: List<Line<()>>,
  pub readonly row_groups: Groups,
  pub readonly column_groups: Groups,
  notes: Notes,
  pub readonly block: Block<T>,

  // How many cells have been read from the lists or moved, less the work that the block has done.
  sparse_work: Int = 0,
}

pub fn Grid.new(row_count: Size, column_count: Size) -> Grid<T> {
  claim result.row_count() == row_count and result.column_count() == column_count

  Grid {
    rows: List.filled_by(row_count, _ => Line<T>.new()),
    columns: List.filled_by(column_count, _ => Line<()>.new()),
    row_groups: Groups.new(row_count),
    column_groups: Groups.new(column_count),
    notes: Notes.new(column_count),
    block: Block.new(),
  }
}

// Reading

pub fn Grid.row_count(self) -> Size { @rows.size }
pub fn Grid.column_count(self) -> Size { @columns.size }
pub fn Grid.size(self) -> Size { @row_groups.total }
pub fn Grid.row_size(self, row: Size) -> Size { max(@row_groups.counts[row], 0) }
pub fn Grid.column_size(self, column: Size) -> Size { max(@column_groups.counts[column], 0) }

// Whether all of a column's entries are in the block.
pub inline fn Grid.is_dense_column(self, column: Size) -> Bool {
  @block.columns.of(column) is not none and @columns[column].size() == 0
}

pub fn Grid.is_all_dense(self) -> Bool { @block.size == @size() }

// These two start to load lines that are a few places along in a list that's being read.
pub inline fn Grid.prefetch_rows(self, coming: [Size]) { prefetch_along(@rows, coming) }
pub inline fn Grid.prefetch_columns(self, coming: [Size]) { prefetch_along(@columns, coming) }

inline fn prefetch_along<T: Owned + Copy>(lines: [Line<T>], coming: [Size]) {
  if coming.size <= 8 { return }
  lines.prefetch(coming[8])
  lines[coming[4]].cells.prefetch(0)
}

pub fn Grid.get(self, row: Size, column: Size) -> read T? {
  if @block.slots_of(row, column) is some((down, across)) { return @block.get(down, across) }
  @rows[row].cells[try @rows[row].find(column)].value
}

// Whether `passes(column, value)` is true of an entry in a row. It stops at the first.
pub inline fn Grid.any_in_row(self, row: Size, passes: fn(Size, T) -> Bool) -> Bool {
  @rows[row].cells.any(cell => passes(cell.number, cell.value))
    or (@block.rows.of(row) is some(slot) and @block.any_in_row(slot, passes))
}

pub inline fn Grid.each_in_row(self, row: Size, visit: fn(Size, T)) {
  for cell in @rows[row].cells { visit(cell.number, cell.value) }
  var visited = none_visited()
  if @block.rows.of(row) is some(slot) { @block.each_in_row(slot, edit visited, visit) }
}

// Visits the rows that have an entry in a column.
pub inline fn Grid.each_in_column(self, column: Size, visit: fn(Size)) {
  for cell in @columns[column].cells { visit(cell.number) }
  var visited = none_visited()
  if @block.columns.of(column) is some(slot) {
    @block.each_row_in(slot, edit visited, (_, row) => visit(row))
  }
}

pub fn Grid.row(self, row: Size) -> List<Entry<T>> {
  var entries = List<Entry<T>>()
  entries.reserve_exact(@row_size(row))
  @each_in_row(row, (column, value) => entries.push(Entry { row, column, value }))
  entries
}

pub fn Grid.column(self, column: Size) -> List<Entry<T>> {
  var entries = List<Entry<T>>()
  entries.reserve_exact(@column_size(column))
  for cell in @columns[column].cells {
    line = @rows[cell.number]
    value = line.cells[line.find(column) else panic("rows and columns agree")].value
    entries.push(Entry { row: cell.number, column, value })
  }

  if @block.columns.of(column) is some(slot) {
    var visited = none_visited()
    @block.each_row_in(slot, edit visited, (down, row) => entries.push(Entry {
      row,
      column,
      value: @block.value(down, slot),
    }))
  }

  entries
}

// Editing one entry

// Replaces a place's value with `change` of it. None stands for no entry.
pub inline fn Grid.update(edit self, row: Size, column: Size, change: fn(read T?) -> T?) {
  if @block.slots_of(row, column) is some((down, across)) {
    @put_in_block(down, across, change(@block.get(down, across)))
    return
  }

  @rows[row].expect_lookups()
  if @rows[row].find(column) is some(position) {
    if take change(@rows[row].cells[position].value) is some(value) {
      @rows[row].replace(position, value)
    } else {
      @remove_at(row, column, position)
    }
  } else if take change(none) is some(value) {
    @insert(row, column, value)
  }
}

fn Grid.put_in_block(edit self, down: Size, across: Size, take held: T?) {
  size_before = @block.size
  if take held is some(value) {
    @block.put(down, across, value)
  } else {
    @block.remove(down, across)
  }

  growth = @block.size - size_before
  @row_groups.grow(@block.rows.lines[down], growth)
  @column_groups.grow(@block.columns.lines[across], growth)
}

fn Grid.insert(edit self, row: Size, column: Size, take value: T) {
  @notes.forget(row)
  @rows[row].push(column, value)
  @columns[column].push(row, ())
  @row_groups.increment(row)
  @column_groups.increment(column)
}

fn Grid.remove_at(edit self, row: Size, column: Size, position: Int) {
  @notes.forget(row)
  @rows[row].remove_at(position)
  @unlist(row, column)
  @row_groups.decrement(row)
  @column_groups.decrement(column)
}

inline fn Grid.unlist(edit self, row: Size, column: Size) {
  @columns[column].expect_edits(1)
  @columns[column].remove(row)
}

pub fn Grid.set(edit self, row: Size, column: Size, take value: T?) {
  @update(row, column, _ => value)
}

// Editing whole lines

// Takes all of a row's entries out.
fn Grid.take_row(edit self, row: Size) -> List<Entry<T>> {
  entries = @row(row)
  @notes.forget(row)
  for cell in replace(edit @rows[row], Line.new()).cells { @unlist(row, cell.number) }
  if @block.rows.of(row) is some(slot) { @block.clear_row(slot) }
  for entry in entries { @column_groups.decrement(entry.column) }
  @row_groups.grow(row, -entries.size)
  entries
}

fn Grid.take_column(edit self, column: Size) -> List<Entry<T>> {
  entries = @column(column)
  for cell in replace(edit @columns[column], Line.new()).cells {
    @notes.forget(cell.number)
    @rows[cell.number].expect_edits(1)
    @rows[cell.number].remove(column)
  }

  if @block.columns.of(column) is some(slot) { @block.clear_column(slot) }
  for entry in entries { @row_groups.decrement(entry.row) }
  @column_groups.grow(column, -entries.size)
  entries
}

pub fn Grid.retire_row(edit self, row: Size) -> List<Entry<T>> {
  entries = @take_row(row)
  if @block.rows.of(row) is some(slot) { @block.drop_row(slot) }
  @row_groups.retire(row)
  entries
}

pub fn Grid.retire_column(edit self, column: Size) -> List<Entry<T>> {
  entries = @take_column(column)
  if @block.columns.of(column) is some(slot) { @block.drop_column(slot) }
  @column_groups.retire(column)
  entries
}

pub fn Grid.swap_rows(edit self, a: Size, b: Size) {
  (from_a, from_b) = (@take_row(a), @take_row(b))
  @row_groups.swap(a, b)
  @block.swap_rows(a, b)
  for entry in take from_a { @set(b, entry.column, entry.value) }
  for entry in take from_b { @set(a, entry.column, entry.value) }
}

pub fn Grid.swap_columns(edit self, a: Size, b: Size) {
  (from_a, from_b) = (@take_column(a), @take_column(b))
  @column_groups.swap(a, b)
  @block.swap_columns(a, b)
  for entry in take from_a { @set(entry.row, b, entry.value) }
  for entry in take from_b { @set(entry.row, a, entry.value) }
}

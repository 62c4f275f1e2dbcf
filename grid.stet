// Stores values by row and column, so that each can be reached from either, and keeps the rows and
// the columns grouped by size.
//
// A value is kept once. That's in the dense block if both its row and its column have slots there.
// Otherwise it's in its row's list, and its column lists the row.

part grid_edits
part fronts
part row_operations
part terms/links
part proofs/grid
part proofs/growth
part proofs/row_operations

import ./arithmetic { Arithmetic, Field }
import ./block { Block, Outcome, Slots, are_apart, swapped }
import ./divisor { Divisor }
import ./groups { Count, Groups, retired }
import ./line { Cell, Line, are_sound, has_no_repeats, position_in }
import ./proofs/counting {
  count_adds, count_by_pairing, count_ends_early, count_over_range, sum_over_range,
}
import ./terms/sums { eliminated, is_stored_zero, plus_multiple, quotient }
import ./terms/visits { Visited, are_distinct, is_among, none_visited, note_visit }

pub data Entry<T: Owned + Copy> { row: Size, column: Size, value: T }

pub type Grid<T: Owned + Copy> {
  rows: List<Line<T>>,
  columns: List<Line<()>>,
  pub readonly row_groups: Groups,
  pub readonly column_groups: Groups,
  notes: Notes,
  pub readonly block: Block<T>,

  // How many cells have been read from the lists or moved, less the work that the block has done.
  sparse_work: Int = 0,
}

pub fn Grid.new(row_count: Size, column_count: Size) -> Grid<T> {
  claim result.row_count() == row_count and result.column_count() == column_count
  claim result.is_sound()
  claim every row in 0..row_count { result.row_groups.counts[row] == 0 }
  claim every column in 0..column_count { result.column_groups.counts[column] == 0 }
  claim every row: Int {
    every column: Int { not result.has(row, column) }
  }

  Grid {
    rows: List.filled_by(row_count, _ => Line<T>.new()),
    columns: List.filled_by(column_count, _ => Line<()>.new()),
    row_groups: Groups.new(row_count),
    column_groups: Groups.new(column_count),
    notes: Notes.new(column_count),
    block: Block.new(),
  }
}

// Reading

pub fn Grid.row_count(self) -> Size { @rows.size }
pub fn Grid.column_count(self) -> Size { @columns.size }
pub fn Grid.size(self) -> Size { @row_groups.total }
pub fn Grid.row_size(self, row: Size) -> Size { max(@row_groups.counts[row], 0) }
pub fn Grid.column_size(self, column: Size) -> Size { max(@column_groups.counts[column], 0) }

// Whether all of a column's entries are in the block.
pub inline fn Grid.is_dense_column(self, column: Size) -> Bool {
  claim if result and @is_sound() {
    every row: Int { not @has(row, column) or @block.rows.has(row) }
  }

  @block.columns.of(column) is not none and @columns[column].size() == 0
}

pub fn Grid.is_all_dense(self) -> Bool { @block.size == @size() }

// These two start to load lines that are a few places along in a list that's being read.
pub inline fn Grid.prefetch_rows(self, coming: [Size]) { prefetch_along(@rows, coming) }
pub inline fn Grid.prefetch_columns(self, coming: [Size]) { prefetch_along(@columns, coming) }

inline fn prefetch_along<T: Owned + Copy>(lines: [Line<T>], coming: [Size]) {
  if coming.size <= 8 { return }
  lines.prefetch(coming[8])
  lines[coming[4]].cells.prefetch(0)
}

pub fn Grid.get(self, row: Size, column: Size) -> read T? {
  claim if @is_sound() { identical(result, @at(row, column)) }

  if @block.slots_of(row, column) is some((down, across)) { return @block.get(down, across) }
  @rows[row].cells[try @rows[row].find(column)].value
}

// Whether `passes(column, value)` is true of an entry in a row. It stops at the first.
pub inline fn Grid.any_in_row(self, row: Size, passes: fn(Size, T) -> Bool) -> Bool {
  claim if @is_sound() {
    result == any column in 0..@column_count() {
      @at(row, column) is some(value) and passes(column, value)
    }
  }

  prove if @is_sound() and row < @rows.size {
    every cell in @rows[row].cells {
      cell.number < @column_count() and identical(@at(row, cell.number), some(cell.value))
    }
  }

  prove if @is_sound() and @block.rows.has(row) {
    every across, column in @block.columns.lines {
      column < @column_count()
        and identical(@at(row, column), @block.cell(@block.rows.slot(row), across))
    }
  }

  @rows[row].cells.any(cell => passes(cell.number, cell.value))
    or (@block.rows.of(row) is some(slot) and @block.any_in_row(slot, passes))
}

pub inline fn Grid.each_in_row(self, row: Size, edit visited: Visited, visit: fn(Size, T)) {
  claim if @is_sound() { @are_columns_of(row, visited) }

  visited = none_visited()
  line = @rows[row]
  for at, cell in line.cells {
    invariant has_visited(visited, line, at, [])

    proof if @is_sound() { @row_lists_entry(row, at) }
    proof visit_cell(visited, line, at)
    visit(cell.number, cell.value)
    note_visit(edit visited, cell.number)
  }

  var in_block = none_visited()
  if @block.rows.of(row) is some(slot) {
    @block.each_in_row(slot, edit in_block, (column, value) => {
      invariant if @is_sound() { has_visited(visited, line, line.cells.size, in_block) }

      proof if @is_sound() {
        @block_holds_entry(row, column)
        visit_in_block(visited, line, in_block, column)
      }

      visit(column, value)
      note_visit(edit visited, column)
    })
  }

  proof if @is_sound() { @row_is_visited(row, visited, in_block) }
}

// Visits the rows that have an entry in a column.
pub inline fn Grid.each_in_column(self, column: Size, edit visited: Visited, visit: fn(Size)) {
  claim if @is_sound() { @are_rows_of(column, visited) }

  @each_place_in(column, edit visited, (row, _) => visit(row))
}

// The same, with the row's slot if the entry is in the block.
inline fn Grid.each_place_in(self, column: Size, edit visited: Visited, visit: fn(Size, Size?)) {
  claim if @is_sound() { @are_rows_of(column, visited) }

  visited = none_visited()
  line = @columns[column]
  for at, cell in line.cells {
    invariant has_visited(visited, line, at, [])

    proof if @is_sound() { @column_lists_entry(column, at) }
    proof visit_cell(visited, line, at)
    visit(cell.number, none)
    note_visit(edit visited, cell.number)
  }

  var in_block = none_visited()
  if @block.columns.of(column) is some(slot) {
    @block.each_row_in(slot, edit in_block, (down, row) => {
      invariant if @is_sound() { has_visited(visited, line, line.cells.size, in_block) }

      proof if @is_sound() {
        @block_holds_entry(row, column)
        visit_in_block(visited, line, in_block, row)
      }

      visit(row, down)
      note_visit(edit visited, row)
    })
  }

  proof if @is_sound() { @column_is_visited(column, visited, in_block) }
}

pub fn Grid.row(self, row: Size) -> List<Entry<T>> {
  claim if @is_sound() { @is_row(row, result) }

  var entries = List<Entry<T>>(), visited = none_visited()
  entries.reserve_exact(@row_size(row))
  @each_in_row(row, edit visited, (column, value) => {
    invariant entries.size == visited.size
    invariant if @is_sound() {
      every at, entry in entries {
        entry.row == row and entry.column == visited[at] and @holds(entry)
      }
    }

    entries.push(Entry { row, column, value })
  })

  proof if @is_sound() { @visits_count_row(row, visited) }
  entries
}

pub fn Grid.column(self, column: Size) -> List<Entry<T>> {
  claim if @is_sound() { @is_column(column, result) }

  var entries = List<Entry<T>>(), visited = none_visited()
  entries.reserve_exact(@column_size(column))
  across = @block.columns.of(column)
  @each_place_in(column, edit visited, (row, slot) => {
    invariant entries.size == visited.size
    invariant if @is_sound() {
      every at, entry in entries {
        entry.row == visited[at] and entry.column == column and @holds(entry)
      }
    }

    if slot is some(down) and across is some(place) {
      entries.push(Entry { row, column, value: @block.value(down, place) })
    } else {
      line = @rows[row]
      entries.push(Entry {
        row,
        column,
        value: line.cells[line.find(column) else panic("rows and columns agree")].value,
      })
    }
  })

  proof if @is_sound() { @visits_count_column(column, visited) }
  entries
}

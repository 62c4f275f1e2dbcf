// Stores values by row and column, so that each can be reached from either. It knows nothing of
// arithmetic.
//
// A value is kept once, in its row. A row is a hash map, so that an edit to a long row costs no
// more than one to a short row. A column only lists its rows, and each cell knows its slot in that
// list, so that it can be unlinked without a search.

part terms/links

import ./proofs/sums { count_over_range, is_among, sum_over_range }

pub data Entry<T: Owned + Copy> { row: Size, column: Size, value: T }

type Cell<T: Owned + Copy> { value: T, slot: Size }

pub type Grid<T: Owned + Copy> {
  rows: List<Map<Size, Cell<T>>>,
  columns: List<List<Size>>,
  pub readonly size: Size,

  // For each column, its position in the last row that was noted. It's tested before it's used.
  notes: List<Size>,
}
  claim @size == @rows.sum(cells => cells.size)
  // Every cell is listed in its column, and everything that a column lists is such a cell.
  claim every row, cells in @rows {
    every column: Size {
      if cells.get(column) is some(cell) {
        column < @columns.size
          and cell.slot < @columns[column].size
          and @columns[column][cell.slot] == row
      }
    }
  }
  claim every column, listed in @columns {
    every slot, row in listed {
      row < @rows.size and @rows[row].get(column) is some(cell) and cell.slot == slot
    }
  }

pub fn Grid.new(row_count: Size, column_count: Size) -> Grid<T> {
  claim result.row_count() == row_count and result.column_count() == column_count

  Grid {
    rows: List.filled(row_count, Map<Size, Cell<T>>()),
    columns: List.filled(column_count, List<Size>()),
    size: 0,
    notes: List.filled(column_count, Size(0)),
  }
}

pub fn Grid.row_count(self) -> Size { @rows.size }
pub fn Grid.column_count(self) -> Size { @columns.size }
pub fn Grid.row_size(self, row: Size) -> Size { @rows[row].size }
pub fn Grid.column_size(self, column: Size) -> Size { @columns[column].size }

pub fn Grid.get(self, row: Size, column: Size) -> read T? { (try @rows[row].get(column)).value }

pub fn Grid.row(self, row: Size) -> List<Entry<T>> {
  claim @is_row(row, result)

  @rows[row].map((column, cell) => Entry { row, column, value: cell.value })
}

pub fn Grid.column(self, column: Size) -> List<Entry<T>> {
  claim @is_column(column, result)

  @columns[column].map(row => Entry { row, column, value: @rows[row][column].value })
}

pub fn Grid.any_in_row(self, row: Size, passes: fn(Size, T) -> Bool) -> Bool {
  @rows[row].any((column, cell) => passes(column, cell.value))
}

// The column of the entry at a position in a row.
pub fn Grid.column_at(self, row: Size, position: Size) -> Size { @rows[row].key_at(position) }

pub fn Grid.value_at(self, row: Size, position: Size) -> read T {
  @rows[row].value_at(position).value
}

pub fn Grid.put_at(edit self, row: Size, position: Size, take value: T) {
  spec column = (old self).column_at(row, position)

  claim identical(@get(row, column), some(old value))
  claim @differs_only_at(old self, row, column, 0)

  @rows[row].value_at(position).value = value
}

// Lets `noted_position` find this row's entries without hashing.
pub fn Grid.note_positions(edit self, row: Size) {
  cells = @rows[row]
  for position in 0..cells.size { @notes[cells.key_at(position)] = position }
}

// Returns none if there's no such entry, or its note is out of date.
pub fn Grid.noted_position(self, row: Size, column: Size) -> Size? {
  position = @notes[column]
  if position < @row_size(row) and @column_at(row, position) == column { position } else { none }
}

// The rows that have an entry in a column.
pub fn Grid.rows_in(self, column: Size) -> [Size] { @columns[column] }

// The number of columns in which the source row has an entry and the target row has none.
pub fn Grid.count_missing(self, target: Size, source: Size) -> Size {
  require target < @row_count()
  claim result == @missing(target, source)

  count = @rows[source].count((column, _) => not @rows[target].has(column))
  spec listed = @rows[source].entry_list().map(entry => entry.key)
  prove count == listed.count(column => not @has(target, column))
  prove every column in 0..@columns.size { is_among(listed, column) == @has(source, column) }
  proof count_over_range(listed, @columns.size, column => not @has(target, column))
  count
}

// The total of `count_missing`, with each row in a column as the target.
pub fn Grid.count_missing_across(self, column: Size, source: Size) -> Int {
  claim result == @missing_across(column, source)

  listed = @columns[column]
  var total = 0
  for target in listed { total += @count_missing(target, source) }

  prove every row in 0..@rows.size { is_among(listed, row) == @has(row, column) }
  proof sum_over_range(listed, @rows.size, row => @missing(row, source))
  total
}

// Returns whether the entry is new.
pub fn Grid.put(edit self, row: Size, column: Size, take value: T) -> Bool {
  claim result == not (old self).has(row, column)
  claim identical(@get(row, column), some(old value))
  claim @differs_only_at(old self, row, column, Int(result))

  if edit @rows[row].get(column) is some(cell) {
    cell.value = value
    return false
  }

  @rows[row][column] = Cell { value, slot: @columns[column].size }
  @columns[column].push(row)
  @size += 1
  true
}

// Returns whether there was an entry.
pub fn Grid.remove(edit self, row: Size, column: Size) -> Bool {
  claim result == (old self).has(row, column)
  claim not @has(row, column)
  claim @differs_only_at(old self, row, column, -Int(result))

  cell = @rows[row].swap_remove(column) else return false
  @columns[column].swap_remove(cell.slot)
  if @columns[column].get(cell.slot) is some(moved) { @rows[moved][column].slot = cell.slot }
  @size -= 1
  true
}

pub fn Grid.swap_rows(edit self, a: Size, b: Size) {
  claim @row_count() == old @row_count() and @column_count() == old @column_count()
  claim every row in 0..@row_count() { @row_size(row) == (old self).row_size(swapped(row, a, b)) }
  claim every column in 0..@column_count() {
    @column_size(column) == (old self).column_size(column)
  }

  claim every row in 0..@row_count() {
    every column in 0..@column_count() {
      identical(@get(row, column), (old self).get(swapped(row, a, b), column))
    }
  }

  relink(@rows[a], b, edit @columns)
  relink(@rows[b], a, edit @columns)
  @rows.swap(a, b)
}

// Makes the columns list these cells under another row.
fn relink<T: Owned + Copy>(cells: Map<Size, Cell<T>>, row: Size, edit columns: List<List<Size>>) {
  claim is_relinked(cells, cells.size, row, old columns, columns)

  for position in 0..cells.size {
    invariant is_relinked(cells, position, row, old columns, columns)

    columns[cells.key_at(position)][cells.value_at(position).slot] = row
  }
}

pub fn Grid.swap_columns(edit self, a: Size, b: Size) {
  require a < @column_count(), b < @column_count()
  claim @row_count() == old @row_count() and @column_count() == old @column_count()
  claim every row in 0..@row_count() { @row_size(row) == (old self).row_size(row) }
  claim every column in 0..@column_count() {
    @column_size(column) == (old self).column_size(swapped(column, a, b))
  }

  claim every row in 0..@row_count() {
    every column in 0..@column_count() {
      identical(@get(row, column), (old self).get(row, swapped(column, a, b)))
    }
  }

  // A row that's in both columns is left to the second loop, so that it isn't swapped twice.
  for done, row in @columns[b] {
    invariant @rows.size == old @rows.size
    invariant every r, before in old @rows {
      if not before.has(a) and before.get(b) is some(cell) and cell.slot < done {
        has_swapped_cells(before, @rows[r], a, b)
      } else {
        identical(before, @rows[r])
      }
    }

    if not @rows[row].has(a) { swap_cells(edit @rows[row], a, b) }
  }

  for done, row in @columns[a] {
    invariant @rows.size == old @rows.size
    invariant every r, before in old @rows {
      if (if before.get(a) is some(cell) { cell.slot < done } else { before.has(b) }) {
        has_swapped_cells(before, @rows[r], a, b)
      } else {
        identical(before, @rows[r])
      }
    }

    swap_cells(edit @rows[row], a, b)
  }

  prove every r, before in old @rows { has_swapped_cells(before, @rows[r], a, b) }
  @columns.swap(a, b)
}

fn swap_cells<T: Owned + Copy>(edit cells: Map<Size, Cell<T>>, a: Size, b: Size) {
  claim has_swapped_cells(old cells, cells, a, b)

  from_a = cells.swap_remove(a)
  from_b = cells.swap_remove(b)
  if from_a is some(cell) { cells[b] = cell }
  if from_b is some(cell) { cells[a] = cell }
}

// Frees the memory of a row that's empty.
pub fn Grid.release_row(edit self, row: Size) {
  require @row_size(row) == 0

  @rows[row] = Map()
}

pub fn Grid.release_column(edit self, column: Size) {
  require @column_size(column) == 0

  @columns[column] = []
}

// Stores values by row and column, so that each can be reached from either. It knows nothing of
// arithmetic.
//
// A value is kept once, in its row. A row is a hash map, so that an edit to a long row costs no
// more than one to a short row. A column only lists its rows, and each cell knows its slot in that
// list, so that it can be unlinked without a search.

pub data Entry<T: Owned + Copy> { row: Size, column: Size, value: T }

type Cell<T: Owned + Copy> { value: T, slot: Size }

pub type Grid<T: Owned + Copy> {
  rows: List<Map<Size, Cell<T>>>,
  columns: List<List<Size>>,
  pub readonly size: Size,

  // For each column, its position in the last row that was noted. It's tested before it's used.
  notes: List<Size>,
}

pub fn Grid.new(row_count: Size, column_count: Size) -> Grid<T> {
  Grid {
    rows: List.filled(row_count, Map<Size, Cell<T>>()),
    columns: List.filled(column_count, List<Size>()),
    size: 0,
    notes: List.filled(column_count, Size(0)),
  }
}

pub fn Grid.row_count(self) -> Size { @rows.size }
pub fn Grid.column_count(self) -> Size { @columns.size }
pub fn Grid.row_size(self, row: Size) -> Size { @rows[row].size }
pub fn Grid.column_size(self, column: Size) -> Size { @columns[column].size }

pub fn Grid.get(self, row: Size, column: Size) -> read T? { (try @rows[row].get(column)).value }

pub fn Grid.row(self, row: Size) -> List<Entry<T>> {
  @rows[row].map((column, cell) => Entry { row, column, value: cell.value })
}

pub fn Grid.column(self, column: Size) -> List<Entry<T>> {
  @columns[column].map(row => Entry { row, column, value: @rows[row][column].value })
}

pub fn Grid.any_in_row(self, row: Size, passes: fn(Size, T) -> Bool) -> Bool {
  @rows[row].any((column, cell) => passes(column, cell.value))
}

// The column of the entry at a position in a row.
pub fn Grid.column_at(self, row: Size, position: Size) -> Size { @rows[row].key_at(position) }

pub fn Grid.value_at(self, row: Size, position: Size) -> read T {
  @rows[row].value_at(position).value
}

pub fn Grid.put_at(edit self, row: Size, position: Size, take value: T) {
  @rows[row].value_at(position).value = value
}

// Lets `noted_position` find this row's entries without hashing.
pub fn Grid.note_positions(edit self, row: Size) {
  cells = @rows[row]
  for position in 0..cells.size { @notes[cells.key_at(position)] = position }
}

// Returns none if there's no such entry, or its note is out of date.
pub fn Grid.noted_position(self, row: Size, column: Size) -> Size? {
  position = @notes[column]
  if position < @row_size(row) and @column_at(row, position) == column { position } else { none }
}

// The rows that have an entry in a column.
pub fn Grid.rows_in(self, column: Size) -> [Size] { @columns[column] }

// The number of columns in which the source row has an entry and the target row has none.
pub fn Grid.count_missing(self, target: Size, source: Size) -> Size {
  @rows[source].count((column, _) => not @rows[target].has(column))
}

// Returns whether the entry is new.
pub fn Grid.put(edit self, row: Size, column: Size, take value: T) -> Bool {
  if edit @rows[row].get(column) is some(cell) {
    cell.value = value
    return false
  }

  @rows[row][column] = Cell { value, slot: @columns[column].size }
  @columns[column].push(row)
  @size += 1
  true
}

// Returns whether there was an entry.
pub fn Grid.remove(edit self, row: Size, column: Size) -> Bool {
  cell = @rows[row].swap_remove(column) else return false
  @columns[column].swap_remove(cell.slot)
  if @columns[column].get(cell.slot) is some(moved) { @rows[moved][column].slot = cell.slot }
  @size -= 1
  true
}

pub fn Grid.swap_rows(edit self, a: Size, b: Size) {
  for column, cell in @rows[a] { @columns[column][cell.slot] = b }
  for column, cell in @rows[b] { @columns[column][cell.slot] = a }
  @rows.swap(a, b)
}

pub fn Grid.swap_columns(edit self, a: Size, b: Size) {
  // A row that's in both columns is left to the second loop, so that it isn't swapped twice.
  for row in @columns[b] {
    if not @rows[row].has(a) { swap_cells(edit @rows[row], a, b) }
  }

  for row in @columns[a] { swap_cells(edit @rows[row], a, b) }
  @columns.swap(a, b)
}

fn swap_cells<T: Owned + Copy>(edit cells: Map<Size, Cell<T>>, a: Size, b: Size) {
  from_a = cells.swap_remove(a)
  from_b = cells.swap_remove(b)
  if from_a is some(cell) { cells[b] = cell }
  if from_b is some(cell) { cells[a] = cell }
}

// Frees the memory of a row that's empty.
pub fn Grid.release_row(edit self, row: Size) { @rows[row] = Map() }
pub fn Grid.release_column(edit self, column: Size) { @columns[column] = [] }

// An editable sparse matrix for Gaussian elimination, over an arithmetic that its user passes in.
//
// Rows and columns are numbered from 0. As with a List, a number that's out of range is the
// caller's mistake, and panics.

pub module

import ./arithmetic { Arithmetic }
import ./grid { Grid }

// A nonzero value with its place: `{ row: Size, column: Size, value: T }`.
pub type Entry<T: Owned + Copy> = grid.Entry<T>

pub type Matrix<A: Arithmetic> { pub readonly arithmetic: A, grid: Grid<A.Value> }

// Makes a matrix of zeros.
pub fn Matrix.new(row_count: Size, column_count: Size, take arithmetic: A) -> Matrix<A> {
  Matrix { arithmetic, grid: Grid.new(row_count, column_count) }
}

// Reading

pub fn Matrix.row_count(self) -> Size { @grid.row_count() }
pub fn Matrix.column_count(self) -> Size { @grid.column_count() }
pub fn Matrix.entry_count(self) -> Size { @grid.size }

// The number of entries in a row.
pub fn Matrix.row_size(self, row: Size) -> Size {
  require row < @row_count()

  @grid.row_size(row)
}

pub fn Matrix.column_size(self, column: Size) -> Size {
  require column < @column_count()

  @grid.column_size(column)
}

// Returns none where the matrix is zero.
pub fn Matrix.get(self, row: Size, column: Size) -> read A.Value? {
  require row < @row_count(), column < @column_count()

  @grid.get(row, column)
}

pub fn Matrix.has(self, row: Size, column: Size) -> Bool { @get(row, column) is not none }

// Returns a copy of a row's entries, in no particular order.
pub fn Matrix.row(self, row: Size) -> List<Entry<A.Value>> {
  require row < @row_count()

  @grid.row(row)
}

// Returns a copy of a column's entries, in no particular order.
pub fn Matrix.column(self, column: Size) -> List<Entry<A.Value>> {
  require column < @column_count()

  @grid.column(column)
}

// Editing one entry

// Stores a value, or removes the entry if the value is zero.
pub fn Matrix.set(edit self, row: Size, column: Size, take value: A.Value) {
  require row < @row_count(), column < @column_count()

  if @arithmetic.is_zero(value) { @grid.remove(row, column) } else { @grid.put(row, column, value) }
}

// Adds an amount to what's there, as when a matrix is assembled from overlapping parts.
pub fn Matrix.add(edit self, row: Size, column: Size, take amount: A.Value) {
  require row < @row_count(), column < @column_count()

  sum = if @get(row, column) is some(value) { @arithmetic.add(value, amount) } else { amount }
  @set(row, column, sum)
}

// Makes one place zero.
pub fn Matrix.remove(edit self, row: Size, column: Size) {
  require row < @row_count(), column < @column_count()

  @grid.remove(row, column)
}

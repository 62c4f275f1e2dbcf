// Compares the package with a dense matrix that's written from SPEC.md, and shares no code with it.
import elimination { Entry, Matrix }
import random
import elimination/arithmetic { Arithmetic }

const height = 5
const width = 6

// Modulo 6, sums often cancel, and even a product of two entries can be zero.
data ModuloSix {}

ModuloSix is Arithmetic {
  Value = Int

  fn is_zero(self, value: Int) -> Bool { value == 0 }
  fn add(self, a: Int, b: Int) -> Int { (a + b) % 6 }
  fn multiply(self, a: Int, b: Int) -> Int { a * b % 6 }
}

type Row = Int where 0 <= it < height
type Column = Int where 0 <= it < width
type Value = Int where 0 <= it < 6

type Step =
  | set(Row, Column, Value)
  | add(Row, Column, Value)
  | remove(Row, Column)
  | add_row(Row, Row, Value)
  | scale_row(Row, Value)
  | swap_rows(Row, Row)
  | swap_columns(Column, Column)
  | retire_row(Row)
  | retire_column(Column)

type Dense {
  values: [[Int; width]; height] = [[0; width]; height],
  is_active_row: [Bool; height] = [true; height],
  is_active_column: [Bool; width] = [true; width],
}

// Writing to a retired row or column is a caller's mistake, as is adding a row to itself.
fn Dense.allows(self, step: Step) -> Bool {
  match step {
    :set(row, column, _) | :add(row, column, _) => @is_active_row[row] and @is_active_column[column]
    :add_row(target, source, _) =>
      @is_active_row[target] and @is_active_row[source] and target != source
    :scale_row(row, _) => @is_active_row[row]
    else => true
  }
}

fn Dense.apply(edit self, step: Step) {
  match step {
    :set(row, column, value) => @values[row][column] = value
    :add(row, column, value) => @values[row][column] = (@values[row][column] + value) % 6
    :remove(row, column) => @values[row][column] = 0
    :add_row(target, source, factor) => for column in 0..width {
      @values[target][column] = (@values[target][column] + factor * @values[source][column]) % 6
    }
    :scale_row(row, factor) => for edit value in @values[row] { value = factor * value % 6 }
    :swap_rows(a, b) => {
      @values.swap(a, b)
      @is_active_row.swap(a, b)
    }
    :swap_columns(a, b) => {
      for edit values in @values { values.swap(a, b) }
      @is_active_column.swap(a, b)
    }
    :retire_row(row) => {
      @values[row] = [0; width]
      @is_active_row[row] = false
    }
    :retire_column(column) => {
      for edit values in @values { values[column] = 0 }
      @is_active_column[column] = false
    }
  }
}

fn Dense.entries(self) -> List<Entry<Int>> {
  var entries = List<Entry<Int>>()
  for row, values in @values {
    for column, value in values {
      if value != 0 { entries.push(Entry { row, column, value }) }
    }
  }

  entries
}

fn Dense.row_size(self, row: Int) -> Int { @values[row].count(value => value != 0) }
fn Dense.column_size(self, column: Int) -> Int { @values.count(values => values[column] != 0) }

fn Dense.cost(self, row: Int, column: Int) -> Int {
  others_in_row = numbers_below(width).count(other => other != column and @values[row][other] != 0)
  others_in_column =
    numbers_below(height).count(other => other != row and @values[other][column] != 0)
  others_in_row * others_in_column
}

fn apply(edit matrix: Matrix<ModuloSix>, step: Step) {
  match step {
    :set(row, column, value) => matrix.set(row, column, value)
    :add(row, column, value) => matrix.add(row, column, value)
    :remove(row, column) => matrix.remove(row, column)
    :add_row(target, source, factor) => {
      before = copy matrix
      matrix.add_row(target, source, factor)
      created = matrix.row(target).count(entry => not before.has(target, entry.column))
      expect created <= before.predict_growth(target, source)
      if factor == 1 { expect created == before.predict_growth(target, source) }
    }
    :scale_row(row, factor) => matrix.scale_row(row, factor)
    :swap_rows(a, b) => matrix.swap_rows(a, b)
    :swap_columns(a, b) => matrix.swap_columns(a, b)
    :retire_row(row) => {
      entries = matrix.row(row)
      expect matrix.retire_row(row) == entries
    }
    :retire_column(column) => {
      entries = matrix.column(column)
      expect matrix.retire_column(column) == entries
    }
  }
}

fn expect_same_entries(matrix: Matrix<ModuloSix>, dense: Dense) {
  entries = dense.entries()
  expect matrix.entry_count() == entries.size
  for row in 0..height {
    in_row = entries.filter(entry => entry.row == row)
    expect matrix.row(row).sorted_by(entry => entry.column) == in_row
    expect matrix.row_size(row) == in_row.size
    for column, value in dense.values[row] {
      expect matrix.any_in_row(row, (at, held) => at == column and held == value) == (value != 0)
      expect if value == 0 { not matrix.has(row, column) } else { matrix.get(row, column) == value }
    }
  }

  for column in 0..width {
    in_column = entries.filter(entry => entry.column == column)
    expect matrix.column(column).sorted_by(entry => entry.row) == in_column
    expect matrix.column_size(column) == in_column.size
  }
}

fn expect_same_groups(matrix: Matrix<ModuloSix>, dense: Dense) {
  rows = numbers_below(height).filter(row => dense.is_active_row[row])
  columns = numbers_below(width).filter(column => dense.is_active_column[column])
  expect numbers_below(height + 1).filter(row => matrix.is_active_row(row)) == rows
  expect numbers_below(width + 1).filter(column => matrix.is_active_column(column)) == columns
  expect matrix.active_rows().sorted() == rows and matrix.active_columns().sorted() == columns
  expect matrix.active_rows().map(row => dense.row_size(row)).is_sorted()
  expect matrix.active_columns().map(column => dense.column_size(column)).is_sorted()
  for size in 0..width + 2 {
    expect matrix.rows_of_size(size).sorted() == rows.filter(row => dense.row_size(row) == size)
    expect matrix.columns_of_size(size).sorted()
      == columns.filter(column => dense.column_size(column) == size)
  }
}

// Refuses each suggestion in turn, which has to go through all the entries in order of cost.
fn expect_cheapest_pivots(matrix: Matrix<ModuloSix>, dense: Dense) {
  var accepted = dense.entries()
  while matrix.suggest_pivot((row, column, value) => accepted.has(Entry { row, column, value }))
      is some(pivot) {
    expect pivot.cost == dense.cost(pivot.row, pivot.column)
    expect accepted.all(entry => pivot.cost <= dense.cost(entry.row, entry.column))
    size = accepted.size
    accepted.retain(entry => entry.row != pivot.row or entry.column != pivot.column)
    expect accepted.size == size - 1
  }

  expect accepted.is_empty()
}

fn numbers_below(end: Size) -> List<Size> { List.filled_by(end, n => Size(n)) }

// Fills anything from none of the matrix to most of it, so that the later steps have work to do.
fn opening_steps(seed: u64) -> List<Step> {
  var rng = random.new(seed)
  List.filled_by(rng.below(50), _ => Step.set(rng.below(height), rng.below(width), rng.below(6)))
}

test "it behaves like a dense matrix" (seed: u64, steps: List<Step>) {
  var matrix = Matrix.new(height, width, ModuloSix {}), dense = Dense {}
  for step in opening_steps(seed) + steps {
    if not dense.allows(step) { continue }
    apply(edit matrix, step)
    dense.apply(step)
    expect_same_entries(matrix, dense)
    expect_same_groups(matrix, dense)
  }

  expect_cheapest_pivots(matrix, dense)
}

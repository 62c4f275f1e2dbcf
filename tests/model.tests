// Compares the package with a dense matrix that's written from SPEC.md, and shares no code with it.
import elimination { Entry, Matrix }
import random
import elimination/arithmetic { Arithmetic }

const height = 5
const width = 6

// Modulo 6, sums often cancel, and even a product of two entries can be zero.
data ModuloSix {}

ModuloSix is Arithmetic {
  Value = Int

  fn is_zero(self, value: Int) -> Bool { value == 0 }
  fn add(self, a: Int, b: Int) -> Int { (a + b) % 6 }
  fn multiply(self, a: Int, b: Int) -> Int { a * b % 6 }
}

type Row = Int where 0 <= it < height
type Column = Int where 0 <= it < width
type Value = Int where 0 <= it < 6
type Step = set(Row, Column, Value) | add(Row, Column, Value) | remove(Row, Column)

type Dense { values: [[Int; width]; height] = [[0; width]; height] }

fn Dense.apply(edit self, step: Step) {
  match step {
    :set(row, column, value) => @values[row][column] = value
    :add(row, column, value) => @values[row][column] = (@values[row][column] + value) % 6
    :remove(row, column) => @values[row][column] = 0
  }
}

fn Dense.entries(self) -> List<Entry<Int>> {
  var entries = List<Entry<Int>>()
  for row, values in @values {
    for column, value in values {
      if value != 0 { entries.push(Entry { row, column, value }) }
    }
  }

  entries
}

fn apply(edit matrix: Matrix<ModuloSix>, step: Step) {
  match step {
    :set(row, column, value) => matrix.set(row, column, value)
    :add(row, column, value) => matrix.add(row, column, value)
    :remove(row, column) => matrix.remove(row, column)
  }
}

fn expect_same_entries(matrix: Matrix<ModuloSix>, dense: Dense) {
  entries = dense.entries()
  expect matrix.entry_count() == entries.size
  for row in 0..height {
    in_row = entries.filter(entry => entry.row == row)
    expect matrix.row(row).sorted_by(entry => entry.column) == in_row
    expect matrix.row_size(row) == in_row.size
    for column, value in dense.values[row] {
      expect if value == 0 { not matrix.has(row, column) } else { matrix.get(row, column) == value }
    }
  }

  for column in 0..width {
    in_column = entries.filter(entry => entry.column == column)
    expect matrix.column(column).sorted_by(entry => entry.row) == in_column
    expect matrix.column_size(column) == in_column.size
  }
}

// Fills anything from none of the matrix to most of it, so that the later steps have work to do.
fn opening_steps(seed: u64) -> List<Step> {
  var rng = random.new(seed)
  List.filled_by(rng.below(50), _ => Step.set(rng.below(height), rng.below(width), rng.below(6)))
}

test "it behaves like a dense matrix" (seed: u64, steps: List<Step>) {
  var matrix = Matrix.new(height, width, ModuloSix {}), dense = Dense {}
  for step in opening_steps(seed) + steps {
    apply(edit matrix, step)
    dense.apply(step)
    expect_same_entries(matrix, dense)
  }
}

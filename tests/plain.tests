// A plain sparse matrix, with a hash map for each row and nothing else. The tests compare the
// package with it on systems that are too large for the dense model.
import elimination { Entry, Step }
import elimination/arithmetic { Field }

pub data Plain<A: Field> { arithmetic: A, rows: List<Map<Size, A.Value>>, column_count: Size }

pub fn Plain.set(edit self, row: Size, column: Size, take value: A.Value) {
  if @arithmetic.is_zero(value) {
    @rows[row].swap_remove(column)
  } else {
    @rows[row][column] = value
  }
}

pub fn Plain.add(edit self, row: Size, column: Size, take amount: A.Value) {
  sum = if @rows[row].get(column) is some(value) { @arithmetic.add(value, amount) } else { amount }
  @set(row, column, sum)
}

pub fn Plain.row(self, row: Size) -> List<Entry<A.Value>> {
  @rows[row].map((column, value) => Entry { row, column, value }).sorted_by(entry => entry.column)
}

pub fn Plain.column(self, column: Size) -> List<Entry<A.Value>> {
  var entries = List<Entry<A.Value>>()
  for row, values in @rows {
    if values.get(column) is some(value) { entries.push(Entry { row, column, value }) }
  }

  entries
}

pub fn Plain.column_sizes(self) -> List<Int> {
  var sizes = List.filled(@column_count, 0)
  for values in @rows {
    for column, _ in values { sizes[column] += 1 }
  }

  sizes
}

pub fn Plain.predict_growth(self, target: Size, source: Size) -> Int {
  @rows[source].count((column, _) => not @rows[target].has(column))
}

pub fn Plain.predict_pivot_growth(self, row: Size, column: Size) -> Int {
  @column(column).sum(entry => @predict_growth(entry.row, row))
}

pub fn Plain.add_row(edit self, target: Size, source: Size, factor: A.Value) {
  for entry in @row(source) {
    @add(target, entry.column, @arithmetic.multiply(factor, entry.value))
  }
}

pub fn Plain.scale_row(edit self, row: Size, factor: A.Value) {
  for entry in @row(row) {
    @set(row, entry.column, @arithmetic.multiply(factor, entry.value))
  }
}

pub fn Plain.swap_columns(edit self, a: Size, b: Size) {
  for edit values in @rows {
    (from_a, from_b) = (values.swap_remove(a), values.swap_remove(b))
    if from_a is some(value) { values[b] = value }
    if from_b is some(value) { values[a] = value }
  }
}

pub fn Plain.retire_row(edit self, row: Size) -> List<Entry<A.Value>> {
  entries = @row(row)
  @rows[row].clear()
  entries
}

pub fn Plain.retire_column(edit self, column: Size) -> List<Entry<A.Value>> {
  entries = @column(column)
  for entry in entries { @rows[entry.row].swap_remove(column) }
  entries
}

pub fn Plain.eliminate(edit self, row: Size, column: Size) -> Step<A.Value> {
  value = @rows[row].swap_remove(column) else panic("a pivot can't be zero")
  var multipliers = @retire_column(column)
  for edit multiplier in multipliers {
    multiplier.value = @arithmetic.divide(multiplier.value, value)
    @add_row(multiplier.row, row, @arithmetic.negate(multiplier.value))
  }

  multipliers.retain(multiplier => not @arithmetic.is_zero(multiplier.value))
  Step { pivot: Entry { row, column, value }, others: @retire_row(row), multipliers }
}

// The lowest cost of an entry that's at least `threshold` times the largest in its row.
pub fn Plain.lowest_cost(self, threshold: F64, magnitude: fn(A.Value) -> F64) -> Int? {
  sizes = @column_sizes()
  var costs = List<Int>()
  for values in @rows {
    largest = largest_in(values, magnitude)
    for column, value in values {
      if not (magnitude(value) < threshold * largest) {
        costs.push((values.size - 1) * (sizes[column] - 1))
      }
    }
  }

  costs.min()
}

pub fn largest_in<T: Owned + Copy>(values: Map<Size, T>, magnitude: fn(T) -> F64) -> F64 {
  var largest = 0.0
  for _, value in values {
    if magnitude(value) > largest { largest = magnitude(value) }
  }

  largest
}

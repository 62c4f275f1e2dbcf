// Solves in exact arithmetic, and compares the results with a dense matrix's.
import elimination { Factors, Matrix }
import random
import sim
import tasks
import elimination/arithmetic { Arithmetic, Field, Modulo, Prime, Solvable }

type Dense = List<List<u32>>

fn matrix_of(rows: Dense, prime: Prime = 7) -> Matrix<Modulo> {
  var matrix = Matrix.new(rows.size, rows[0].size, Modulo { prime })
  for row, values in rows {
    for column, value in values { matrix.set(row, column, value) }
  }

  matrix
}

fn matrix_a() -> Matrix<Modulo> { matrix_of([[0, 2, 1], [1, 0, 3], [4, 1, 0]]) }
fn matrix_b() -> Matrix<Modulo> { matrix_of([[1, 2, 0, 1], [0, 1, 1, 0], [1, 3, 1, 1]]) }

test "factors solve many right sides, whatever then happens to the matrix" {
  var matrix = matrix_a()
  var factors = matrix.factor()
  expect matrix.entry_count() == 6
  for _ in 0..2 {
    expect factors.solve([0, 3, 6]).unknowns == [1, 2, 3]
    expect factors.solve([1, 0, 0]).unknowns == [1, 3, 2]
    expect factors.solve_transposed([0, 3, 6]).unknowns == [0, 2, 3]
    matrix.swap_rows(0, 1)
  }
}

test "a wide system has many solutions or none" {
  var factors = matrix_b().factor()
  unknowns = factors.solve([1, 2, 3]).unknowns
  expect System.of(matrix_b()).times(unknowns) == [1, 2, 3]
  expect unknowns.count(value => value != 0) <= 2
  expect factors.solve([1, 2, 4]) fails :no_solution([a, b, c])
    and a != 0
    and b == a
    and c == 6 * a % 7
}

test "retired lines keep their places" {
  var matrix = matrix_a()
  _ = matrix.retire_row(1)
  _ = matrix.retire_column(0)
  var factors = matrix.factor()
  expect factors.solve([1, each(5, 0), 3]).unknowns == [0, 3, 2]
}

test "a regular matrix has a determinant, which a swap negates" {
  var matrix = matrix_a()
  factors = matrix.factor()
  matrix.swap_rows(0, 1)
  expect factors.rank() == 3 and factors.determinant() == 4 and factors.free_columns().is_empty()
  expect matrix.factor().determinant() == 3
}

test "a wide matrix has null vectors, and no determinant" {
  factors = matrix_b().factor()
  expect factors.rank() == 2 and factors.determinant() is none
  basis = factors.free_columns().map(column => factors.null_vector(column).map(value => Int(value)))
  expect basis.size == 2 and rank_of(basis, 7) == 2
  expect rank_of(basis + [[5, 1, 6, 0], [6, 0, 0, 1]], 7) == 2
}

test "retired lines are no part of the rank, the determinant or the null space" {
  var matrix = matrix_a()
  _ = matrix.retire_row(1)
  _ = matrix.retire_column(0)
  factors = matrix.factor()
  expect factors.rank() == 2 and factors.determinant() == 6 and factors.free_columns().is_empty()
}

test "with no active lines, the determinant is one" {
  var matrix = Matrix.new(each(0, 1), each(0, 1), Modulo { prime: 7 })
  if matrix.row_count() == 1 { _ = matrix.retire_row(0) }
  if matrix.column_count() == 1 { _ = matrix.retire_column(0) }
  expect matrix.factor().determinant() == 1
}

test "a column that isn't free has no null vector" {
  sim.allow_panics(1)
  var matrix = matrix_of([[1, 1]])
  _ = matrix.retire_column(1)
  (factors, column) = (matrix.factor(), Size(each(0, 1, 2)))
  expect tasks.isolated(() => factors.null_vector(column)) fails tasks.StopReport { .. }
}

test "a right side of the wrong length panics" {
  sim.allow_panics(1)
  right_side = List.filled(each(0, 2, 4), u32(0))
  expect tasks.isolated(() => {
    var factors = matrix_b().factor()
    factors.solve(right_side)
  }) fails tasks.StopReport { .. }
}

test "so does one for the transpose" {
  sim.allow_panics(1)
  right_side = List.filled(each(0, 3, 5), u32(0))
  expect tasks.isolated(() => {
    var factors = matrix_b().factor()
    factors.solve_transposed(right_side)
  }) fails tasks.StopReport { .. }
}

test "reused pivots solve for new values, and the old factors still solve for the old" {
  var matrix = matrix_a()
  var earlier = matrix.factor()
  matrix.scale_row(0, 3)
  var factors = matrix.factor_reusing(earlier)
  expect System.of(matrix).values == [[0, 6, 3], [1, 0, 3], [4, 1, 0]]
  expect earlier.determinant() == 4 and earlier.solve([1, 0, 0]).unknowns == [1, 3, 2]

  matrix.swap_rows(0, 1)
  expect factors.rank() == 3 and factors.determinant() == 5
  expect factors.solve([3, 0, 0]).unknowns == [1, 3, 2]
}

test "pivots are reused modulo another prime" {
  matrix = matrix_of([[0, 2, 1], [1, 0, 3], [4, 1, 0]], prime: 11)
  var factors = matrix.factor_reusing(matrix_a().factor())
  expect factors.determinant() == 3 and factors.solve([7, 10, 6]).unknowns == [1, 2, 3]
  expect factors.solve_transposed([3, 5, 7]).unknowns == [1, 2, 3]
}

test "reused pivots decide which columns are free, and are passed on in turn" {
  matrix = matrix_of([[1, 1]])
  var left = matrix_of([[1, 0]]).factor(), right = matrix_of([[0, 1]]).factor()
  for _ in 0..2 {
    (left, right) = (matrix.factor_reusing(left), matrix.factor_reusing(right))
    expect left.solve([3]).unknowns == [3, 0] and left.free_columns() == [1]
    expect right.solve([3]).unknowns == [0, 3] and right.free_columns() == [0]
  }
}

test "a pivot that's now zero is passed over, and new entries get pivots of their own" {
  earlier = matrix_of([[1, 0, 0], [0, 1, 0], [0, 0, each(0, 1)]]).factor()
  var factors = matrix_a().factor_reusing(earlier)
  expect factors.determinant() == 4 and factors.solve([1, 0, 0]).unknowns == [1, 3, 2]

  // A's determinant is 25.
  singular = matrix_of([[0, 2, 1], [1, 0, 3], [4, 1, 0]], prime: 5).factor_reusing(factors)
  expect singular.rank() == 2 and singular.determinant() == 0
}

fn a_without(row: Size?, column: Size?) -> Matrix<Modulo> {
  var matrix = matrix_a()
  if row is some(number) { _ = matrix.retire_row(number) }
  if column is some(number) { _ = matrix.retire_column(number) }
  matrix
}

test "reusing factors panics unless the sizes and the retired lines are the same" {
  sim.allow_panics(1)
  var taller = Matrix.new(4, 3, Modulo { prime: 7 })
  _ = taller.retire_row(3)
  pairs = [
    (matrix_a(), matrix_b()),
    (taller, matrix_a()),
    (matrix_a(), a_without(row: 1, column: none)),
    (a_without(row: none, column: 1), matrix_a()),
    (a_without(row: 1, column: none), a_without(row: 2, column: none)),
    (a_without(row: none, column: 1), a_without(row: none, column: 2)),
  ]

  (before, after) = pairs[each(0..6)]
  earlier = before.factor()
  expect before.factor_reusing(earlier).rank() == earlier.rank()
  expect tasks.isolated(() => after.factor_reusing(earlier).rank()) fails tasks.StopReport { .. }
}

// Its division rounds, but it has no magnitudes.
data Truncating {}

Truncating is Arithmetic, Field, Solvable {
  Value = Int

  fn is_zero(self, value: Int) -> Bool { value == 0 }
  fn add(self, a: Int, b: Int) -> Int { a + b }
  fn multiply(self, a: Int, b: Int) -> Int { a * b }
  fn negate(self, value: Int) -> Int { -value }
  fn divide(self, dividend: Int, divisor: Int) -> Int { dividend / divisor }
  fn zero(self) -> Int { 0 }
  fn one(self) -> Int { 1 }
}

test "an arithmetic that only claims to be exact gives no wrong answer or evidence" {
  sim.allow_panics(1)
  var matrix = Matrix.new(1, 1, Truncating {})
  matrix.set(0, 0, 2)
  var factors = matrix.factor()
  expect factors.solve([4]).unknowns == [2]
  expect tasks.isolated(() => {
    var fresh = matrix.factor()
    fresh.solve([3])
  }) fails tasks.StopReport { .. }
}

// The dense model. It has a place for every line, and lists those that are active.
data System {
  prime: Int,
  values: List<List<Int>>,
  width: Size,
  rows: List<Int>,
  columns: List<Int>,
}

fn System.of(matrix: Matrix<Modulo>) -> System {
  (height, width) = (matrix.row_count(), matrix.column_count())
  prime = Int(matrix.arithmetic.prime)
  System {
    prime,
    values: List.filled_by(height, row => {
      List.filled_by(width, column => Int(matrix.get(row, column) else 0) % prime)
    }),
    width,
    rows: matrix.active_rows().map(row => Int(row)).sorted(),
    columns: matrix.active_columns().map(column => Int(column)).sorted(),
  }
}

fn System.transposed(self) -> System {
  values = List.filled_by(@width, column => @values.map(row => row[column]))
  System { prime: @prime, values, width: @values.size, rows: @columns, columns: @rows }
}

fn System.dot(self, a: [Int], b: [u32]) -> Int {
  List.filled_by(a.size, at => a[at] * b[at] % @prime).sum() % @prime
}

fn System.times(self, vector: [u32]) -> List<Int> { @values.map(row => @dot(row, vector)) }

// Clears each column in turn, without dividing.
fn rank_of(take rows: List<List<Int>>, prime: Int) -> Int {
  var rest = rows, rank = 0
  while rest.pop() is some(top) {
    column = top.find_where(value => value != 0) else continue
    rank += 1
    for edit row in rest {
      row = List.filled_by(top.size, at => {
        (row[at] * top[column] - top[at] * row[column]).floor_mod(prime)
      })
    }
  }

  rank
}

fn System.rank(self) -> Int { rank_of(@values, @prime) }

// Expands along the first row.
fn System.minor(self, rows: [Int], columns: [Int]) -> Int {
  row = rows.first() else return 1
  var sum = 0
  for at, column in columns {
    if @values[row][column] == 0 { continue }
    term = @values[row][column] * @minor(rows[1..], columns[..at] + columns[at + 1..])
    sum += if at % 2 == 0 { term } else { -term }
  }

  sum.floor_mod(@prime)
}

fn System.has_solution(self, right_side: [u32]) -> Bool {
  rank_of(@rows.map(row => @values[row] + [Int(right_side[row]) % @prime]), @prime) == @rank()
}

const primes: List<Prime> = [2, 3, 7, 65_521]

// With so few values, many are singular. Some lines are retired, and values aren't reduced.
fn random_matrix(height: Size, width: Size, edit rng: random.Rng) -> Matrix<Modulo> {
  var matrix = Matrix.new(height, width, Modulo { prime: primes[rng.below(4)] })
  if height == 0 or width == 0 { return matrix }
  for _ in 0..rng.below(2 * height * width) {
    matrix.set(rng.below(height), rng.below(width), u32.wrap(rng.next()))
  }

  for _ in 0..rng.below(3) {
    if rng.below(3) > 0 { _ = matrix.retire_row(rng.below(height)) }
    if rng.below(3) > 0 { _ = matrix.retire_column(rng.below(width)) }
  }

  matrix
}

// Half of them are made from a solution.
fn System.random_right_side(self, edit rng: random.Rng) -> List<u32> {
  var right_side = @values.map(_ => u32.wrap(rng.next()))
  if rng.below(2) == 0 {
    totals = @times(List.filled_by(@width, _ => u32.wrap(rng.next())))
    for row in @rows { right_side[row] = u32(totals[row]) }
  }

  right_side
}

fn System.expect_solution(self, right_side: [u32], unknowns: [u32]) {
  totals = @times(unknowns)
  expect unknowns.size == @width and @rows.all(row => totals[row] == right_side[row] % @prime)
  expect unknowns.count(value => value != 0) <= @rank()
  for column, value in unknowns { expect value == 0 or @columns.has(column) }
}

fn System.expect_evidence(self, right_side: [u32], multipliers: [u32]) {
  expect multipliers.size == @values.size
  expect @transposed().times(multipliers).all(total => total == 0)
  expect @dot(right_side.map(value => Int(value)), multipliers) != 0
  for row, value in multipliers { expect value == 0 or @rows.has(row) }
}

fn System.expect_solved(
  self,
  edit factors: Factors<Modulo>,
  is_transposed: Bool,
  right_side: [u32],
) {
  answer = (if is_transposed {
    factors.solve_transposed(right_side)
  } else {
    factors.solve(right_side)
  }) catch e {
    :no_solution(multipliers) = e else panic("an exact solve is refused for no other reason")
    expect not @has_solution(right_side)
    @expect_evidence(right_side, multipliers)
    return
  }

  expect answer.error == 0.0
  @expect_solution(right_side, answer.unknowns)
}

test "a system of any shape is solved, or shown to have no solution" (seed: u64) {
  var rng = random.new(seed)
  largest = if rng.below(8) == 0 { 48 } else { 8 }
  matrix = random_matrix(rng.below(largest), rng.below(largest), edit rng)
  var factors = matrix.factor()
  for is_transposed in [false, true, false, true] {
    system = if is_transposed { System.of(matrix).transposed() } else { System.of(matrix) }
    system.expect_solved(edit factors, is_transposed, system.random_right_side(edit rng))
  }
}

test "the rank and the null space are the dense matrix's" (seed: u64) {
  var rng = random.new(seed)
  largest = if rng.below(8) == 0 { 48 } else { 8 }
  matrix = random_matrix(rng.below(largest), rng.below(largest), edit rng)
  (system, factors) = (System.of(matrix), matrix.factor())
  free = factors.free_columns()
  expect factors.rank() == system.rank() and free.size == system.columns.size - system.rank()
  expect (factors.determinant() is none) == (system.rows.size != system.columns.size)
  for column in free {
    vector = factors.null_vector(column)
    expect vector.size == system.width and system.times(vector).all(total => total == 0)
    expect free.filter(other => vector[other] != 0) == [column] and vector[column] == 1
    for at, value in vector { expect value == 0 or system.columns.has(at) }
  }

  // Unknowns with no pivot are zero.
  var solver = factors
  right_side = system.times(List.filled_by(system.width, _ => u32.wrap(rng.next())))
  unknowns = solver.solve(right_side.map(total => u32(total))).unknowns
  expect free.all(column => unknowns[column] == 0)
}

test "the determinant is the dense matrix's" (seed: u64) {
  var rng = random.new(seed)
  var matrix = random_matrix(rng.below(8), rng.below(8), edit rng)
  while matrix.active_rows().size != matrix.active_columns().size {
    (rows, columns) = (copy matrix.active_rows(), copy matrix.active_columns())
    _ = if rows.size > columns.size {
      matrix.retire_row(rows[rng.below(rows.size)])
    } else {
      matrix.retire_column(columns[rng.below(columns.size)])
    }
  }

  system = System.of(matrix)
  expect matrix.factor().determinant() == u32(system.minor(system.rows, system.columns))
}

// The same numbers modulo any of the primes, with a few changed or with many.
fn with_new_values(matrix: Matrix<Modulo>, edit rng: random.Rng) -> Matrix<Modulo> {
  (height, width) = (matrix.row_count(), matrix.column_count())
  var next = Matrix.new(height, width, Modulo { prime: primes[rng.below(4)] })
  odds = [1, 3, 20][rng.below(3)]
  for row in 0..height {
    for column in 0..width {
      other = if rng.below(2) == 0 { 0 } else { u32.wrap(rng.next()) }
      next.set(
        row,
        column,
        if rng.below(odds) == 0 { other } else { matrix.get(row, column) else 0 },
      )
    }
  }

  for row in 0..height {
    if not matrix.is_active_row(row) { _ = next.retire_row(row) }
  }

  for column in 0..width {
    if not matrix.is_active_column(column) { _ = next.retire_column(column) }
  }

  next
}

test "whatever entries differ, reused factors are the new dense matrix's" (seed: u64) {
  var rng = random.new(seed)
  largest = if rng.below(8) == 0 { 40 } else { 7 }
  height = rng.below(largest)
  var matrix =
    random_matrix(height, if rng.below(2) == 0 { height } else { rng.below(largest) }, edit rng)
  var factors = matrix.factor()
  for _ in 0..3 {
    matrix = with_new_values(matrix, edit rng)
    factors = matrix.factor_reusing(factors)
    system = System.of(matrix)
    expect factors.rank() == system.rank()
    if system.rows.size == system.columns.size and height < 7 {
      expect factors.determinant() == u32(system.minor(system.rows, system.columns))
    }

    for column in factors.free_columns() {
      expect system.times(factors.null_vector(column)).all(total => total == 0)
    }

    turned = system.transposed()
    system.expect_solved(edit factors, false, system.random_right_side(edit rng))
    turned.expect_solved(edit factors, true, turned.random_right_side(edit rng))
  }
}

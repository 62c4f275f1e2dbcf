// Runs whole solves on the package and on a plain matrix, and expects the very same answers.
import elimination { Entry, Matrix, Pivot, Threshold }
import random
import elimination/arithmetic { Arithmetic, Field, Floats, Measured, Modulo }
import ./plain { Plain, largest_in }

type Shape = square | cube | circuit | scattered | bordered | crowded

// How the pivots are used. A meddler does it both ways, and makes other edits in between.
type Solver = whole | by_hand | meddling

type Pair<A: Field> { matrix: Matrix<A>, plain: Plain<A> }

// A user's own arithmetic, which has none of the package's shortcuts, or only one. That looks up
// each value's `known_magnitude` in a table, so it can be any function at all.
data Thirteen { known: List<F64?> }

Thirteen is Arithmetic, Field, Measured {
  Value = Int

  fn is_zero(self, value: Int) -> Bool { value == 0 }
  fn add(self, a: Int, b: Int) -> Int { (a + b) % 13 }
  fn multiply(self, a: Int, b: Int) -> Int { a * b % 13 }
  fn negate(self, value: Int) -> Int { (13 - value) % 13 }
  fn divide(self, dividend: Int, divisor: Int) -> Int { dividend * divisor.pow(11) % 13 }
  fn magnitude(self, value: Int) -> F64 { F64(value * value) }

  fn known_magnitude(self, value: Int) -> F64? { @known[value] }
}

// Small versions of the benchmark's systems. Some places are listed more than once.
fn places(shape: Shape, size: Size, edit rng: random.Rng) -> List<(Size, Size)> {
  var found = List<(Size, Size)>()
  for at in 0..size {
    linked: List<Int> = match shape {
      :square => [at, at - 1, at - size.isqrt()]
      :cube => [at, at - 1, at - 5, at - 25]
      :circuit => [at, at - 1 - rng.below(12), at - 1 - rng.below(12), rng.below(6) - 4]
      :bordered => [at, 0, 1]
      :scattered | :crowded => []
    }

    for other in linked.filter(other => other >= 0) { found.extend([(at, other), (other, at)]) }
    one_way = match shape {
      :square | :cube => 0
      :circuit | :bordered => Int(rng.below(3) == 0)
      :scattered => 4
      :crowded => rng.below(size / 3)
    }

    for _ in 0..one_way { found.push((at, rng.below(size))) }
  }

  found
}

// The matrix has a spare row, and this many spare columns.
fn assemble<A: Field + Copy>(
  arithmetic: A,
  shape: Shape,
  size: Size,
  spare_columns: Size,
  edit rng: random.Rng,
  draw: fn(edit random.Rng, Bool) -> A.Value,
) -> Pair<A> {
  (row_count, column_count) = (size + 1, size + spare_columns)
  var pair = Pair {
    matrix: Matrix.new(row_count, column_count, arithmetic),
    plain: Plain { arithmetic, rows: List.filled(row_count, Map<Size, A.Value>()), column_count },
  }

  for (row, column) in places(shape, size, edit rng) {
    pair.add(row, column, draw(edit rng, row == column))
  }

  pair
}

// Makes the spare row a supply rail, whose many tiny entries cost nothing and are refused. That
// slows the plain search, so that the package ranks the rows.
fn Pair.add_rail(edit self, tiny: A.Value, large: A.Value) {
  rail = @matrix.row_count() - 1
  for column in 0..rail by 3 { @add(rail, column, large) }
  for column in rail..@matrix.column_count() { @add(rail, column, tiny) }
}

fn Pair.add(edit self, row: Size, column: Size, amount: A.Value) {
  @matrix.add(row, column, amount)
  @plain.add(row, column, amount)
}

// The plain matrix lists entries in order. They're compared as text, so that a NaN equals a NaN.
fn expect_same<T: Owned + Copy + Shown>(found: [Entry<T>], expected: [Entry<T>]) {
  sorted = found.sorted_by(entry => (entry.row, entry.column))
  expect sorted.map(entry => (entry.row, entry.column, "{entry.value}"))
    == expected.map(entry => (entry.row, entry.column, "{entry.value}"))
}

fn Pair.expect_same_matrix<A: Field of Shown>(self) {
  expect @matrix.entry_count() == @plain.rows.sum(values => values.size)
  for row in 0..@matrix.row_count() {
    entries = @plain.row(row)
    expect_same(@matrix.row(row), entries)
    expect not @matrix.any_in_row(row, (column, _) => not @plain.rows[row].has(column))
    if entries.last() is some(entry) {
      expect @matrix.any_in_row(row, (column, _) => column == entry.column)
    }
  }

  for column in 0..min(@matrix.column_count(), @matrix.row_count() + 9) {
    expect_same(@matrix.column(column), @plain.column(column))
  }
}

fn Pair.expect_same_groups(self) {
  sizes = @plain.column_sizes()
  expect @matrix.active_rows().all(row => @matrix.row_size(row) == @plain.rows[row].size)
  expect @matrix.active_columns().all(column => @matrix.column_size(column) == sizes[column])
  expect @matrix.active_rows().is_sorted_by(row => @plain.rows[row].size)
  expect @matrix.active_columns().is_sorted_by(column => sizes[column])
}

fn Pair.eliminate<A: Field of Shown>(edit self, row: Size, column: Size) {
  expect @matrix.predict_pivot_growth(row, column) == @plain.predict_pivot_growth(row, column)
  (step, expected) = (@matrix.eliminate(row, column), @plain.eliminate(row, column))
  expect_same([step.pivot], [expected.pivot])
  expect_same(step.others, expected.others)
  expect_same(step.multipliers, expected.multipliers)
}

fn Pair.add_row(edit self, target: Size, source: Size, factor: A.Value) {
  expect @matrix.predict_growth(target, source) == @plain.predict_growth(target, source)
  @matrix.add_row(target, source, factor)
  @plain.add_row(target, source, factor)
}

fn Pair.eliminate_by_hand<A: Field of Shown>(
  edit self,
  row: Size,
  column: Size,
  is_row_first: Bool,
) {
  value = copy @plain.rows[row][column]
  for entry in @matrix.column(column).filter(entry => entry.row != row) {
    @add_row(entry.row, row, @plain.arithmetic.negate(@plain.arithmetic.divide(entry.value, value)))
  }

  if is_row_first { expect_same(@matrix.retire_row(row), @plain.retire_row(row)) }
  expect_same(@matrix.retire_column(column), @plain.retire_column(column))
  expect_same(@matrix.retire_row(row), @plain.retire_row(row))
}

fn any_threshold(edit rng: random.Rng) -> Threshold {
  [0.1, 0.1, 0.0, 0.01, 0.5, 1.0, rng.float()][rng.below(7)]
}

// Makes one edit that a solver wouldn't.
fn Pair.meddle<A: Field of Shown>(edit self, edit rng: random.Rng, value: A.Value) {
  row = rng.choice(@matrix.active_rows()) else return
  other_row = rng.below(@matrix.row_count())
  other_column = rng.below(min(@matrix.column_count(), @matrix.row_count() + 9))
  column = rng.choice(@matrix.active_columns().filter(number => number < @matrix.row_count() + 9))
    else return
  entry = rng.choice(@plain.row(row))
  match rng.below(10) {
    0 => @add(row, column, value)
    1 => if entry is some(held) { @add(row, held.column, @plain.arithmetic.negate(held.value)) }
    2 => {
      @matrix.scale_row(row, value)
      @plain.scale_row(row, value)
    }
    3 => {
      @matrix.swap_rows(row, other_row)
      @plain.rows.swap(row, other_row)
    }
    4 => {
      @matrix.swap_columns(column, other_column)
      @plain.swap_columns(column, other_column)
    }
    5 => if other_row != row and @matrix.is_active_row(other_row) {
      @add_row(row, other_row, value)
    }
    6 => if entry is some(held) { @eliminate(row, held.column) }
    7 => expect_same(@matrix.retire_row(row), @plain.retire_row(row))
    8 => @matrix.set_threshold(any_threshold(edit rng))
    else => expect_same(@matrix.retire_column(column), @plain.retire_column(column))
  }
}

// `suggest` has to accept the entries that are at least `threshold` times their row's largest. With
// no threshold, that's the matrix's own.
fn Pair.solve<A: Field of Shown>(
  edit self,
  solver: Solver,
  edit rng: random.Rng,
  threshold: F64?,
  magnitude: fn(A.Value) -> F64,
  suggest: fn(Matrix<A>) -> Pivot?,
) {
  if rng.below(3) > 0 { @matrix.set_threshold(any_threshold(edit rng)) }
  while suggest(@matrix) is some(pivot) {
    applied = threshold else @matrix.threshold
    values = @plain.rows[pivot.row]
    value = copy values[pivot.column]
    expect not (magnitude(value) < applied * largest_in(values, magnitude))
    expect pivot.cost == (values.size - 1) * (@plain.column(pivot.column).size - 1)
    expect pivot.cost == @plain.lowest_cost(applied, magnitude)

    // A pivot that was kept for one test mustn't be handed to another that it doesn't suit.
    if rng.below(4) == 0 {
      expect @matrix.suggest_pivot((_, _, _) => true)?.cost == @plain.lowest_cost(0.0, _ => 0.0)
      expect @matrix.suggest_pivot((row, _, _) => row != pivot.row)?.row != pivot.row
    }

    if solver is :meddling and rng.below(4) == 0 {
      @meddle(edit rng, value)
    } else if solver is :by_hand or (solver is :meddling and rng.below(2) == 0) {
      @eliminate_by_hand(pivot.row, pivot.column, rng.below(2) == 0)
    } else {
      @eliminate(pivot.row, pivot.column)
    }

    @expect_same_groups()
    if rng.below(20) == 0 { @expect_same_matrix() }
  }

  expect @plain.rows.all(values => values.is_empty()) and @matrix.entry_count() == 0
}

// Whole numbers often cancel, and the extreme ones underflow, overflow and make NaNs.
type Spread = dominant | wide | whole | extreme

fn any_float(edit rng: random.Rng, spread: Spread, is_diagonal: Bool) -> F64 {
  match spread {
    :dominant => if is_diagonal { 9.0 } else { -rng.float() }
    :wide => (rng.float() - 0.3) * 10.0.powi(rng.below(5))
    :whole => F64(rng.below(3) - 1)
    :extreme => (rng.float() - 0.5) * 10.0.powi(rng.below(620) - 310)
  }
}

fn solve_floats(shape: Shape, size: Size, rail: Size, spread: Spread, solver: Solver, seed: u64) {
  var rng = random.new(seed)
  var pair = assemble(Floats {}, shape, size, rail, edit rng, (edit drawn, is_diagonal) => {
    any_float(edit drawn, spread, is_diagonal)
  })

  if rail > 0 { pair.add_rail(0.05, 1.0) }
  threshold = rng.choice<Threshold?>([none, none, none, none, 0.1, 0.0, 0.01, 0.5]) else none
  pair.solve(
    solver,
    edit rng,
    threshold,
    value => value.abs(),
    m => m.suggest_stable_pivot(threshold),
  )
}

// The values aren't reduced, since `Modulo` stores them as they're given.
fn solve_modular(shape: Shape, size: Size, prime: u32, solver: Solver, seed: u64) {
  var rng = random.new(seed)
  var pair =
    assemble(Modulo { prime }, shape, size, 0, edit rng, (edit drawn, _) => u32.wrap(drawn.next()))
  pair.solve(solver, edit rng, 0.0, _ => 0.0, m => m.suggest_pivot((_, _, _) => true))
}

fn solve_thirteen(take field: Thirteen, has_rail: Bool, seed: u64) {
  (shape, size, solver) = any_job(seed)
  rail = if has_rail { 700 } else { 0 }
  var rng = random.new(seed)
  var pair = assemble(field, shape, size, rail, edit rng, (edit drawn, _) => drawn.below(13))
  if has_rail { pair.add_rail(1, 12) }
  pair.solve(solver, edit rng, none, value => F64(value * value), m => m.suggest_stable_pivot())
}

const primes: List<u32> = [2, 7, 65_521, 2_147_483_647, 2_147_483_659, 4_294_967_291]

// Each test takes its shape and size from its seed, since generated numbers lean toward small ones.
fn any_job(seed: u64) -> (Shape, Size, Solver) {
  var rng = random.new(seed)
  (Shape.all[rng.below(Shape.all.size)], 10 + rng.below(110), Solver.all[min(rng.below(4), 2)])
}

test "floats give the plain answers" (spread: Spread, seed: u64) {
  (shape, size, solver) = any_job(seed)
  solve_floats(shape, size, 0, spread, solver, seed)
}

test "floats give the plain answers while the rows are ranked" (spread: Spread, seed: u64) {
  (shape, size, solver) = any_job(seed)
  solve_floats(shape, size, 700, spread, solver, seed)
}

test "remainders give the plain answers" (seed: u64) {
  (shape, size, solver) = any_job(seed)
  solve_modular(shape, size, primes[Int(seed % 6)], solver, seed)
}

test "a user's arithmetic gives the plain answers" (has_rail: Bool, seed: u64) {
  known = List<F64?>.filled_by(13, value => if has_rail { F64(value * value) } else { none })
  solve_thirteen(Thirteen { known }, has_rail, seed)
}

test "it gives them whatever known_magnitude returns" (slips: List<(u8, F64?)>, seed: u64) {
  var known = List<F64?>.filled_by(13, value => F64(value * value))
  for (value, size) in slips { known[value % 13] = size }
  solve_thirteen(Thirteen { known }, seed % 2 == 0, seed)
}

test "meshes give the plain answers" {
  solve_floats(each(Shape.square, :cube), 150, 0, :dominant, each(Solver.whole, :by_hand), 1)
}

test "a very long row can be partly in the block" {
  solve_floats(:cube, 100, 2500, :dominant, :whole, 1)
}

test "a circuit gives the plain answers" { solve_floats(:circuit, 300, 700, :wide, :whole, 1) }

test "random rows give the plain answers" {
  solve_modular(:scattered, 400, 2_147_483_647, each(Solver.whole, :by_hand), 1)
}

test "a block that's wide enough to share among cores gives the plain answers" {
  solve_modular(:crowded, 210, 2_147_483_647, :whole, 1)
}

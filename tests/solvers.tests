// Runs whole solves on the package and on a plain matrix, and expects the very same answers.
import elimination { Entry, Matrix, Pivot }
import random
import elimination/arithmetic { Arithmetic, Field, Floats, Measured, Modulo }
import ./plain { Plain, largest_in }

type Shape = square | cube | circuit | scattered | bordered | crowded

// How the pivots are used. A meddler does it both ways, and makes other edits in between.
type Solver = whole | by_hand | meddling

type Pair<A: Field> { matrix: Matrix<A>, plain: Plain<A> }

// A user's own arithmetic, which has none of the package's shortcuts.
data Thirteen {}

Thirteen is Arithmetic, Field, Measured {
  Value = Int

  fn is_zero(self, value: Int) -> Bool { value == 0 }
  fn add(self, a: Int, b: Int) -> Int { (a + b) % 13 }
  fn multiply(self, a: Int, b: Int) -> Int { a * b % 13 }
  fn negate(self, value: Int) -> Int { (13 - value) % 13 }
  fn divide(self, dividend: Int, divisor: Int) -> Int { dividend * divisor.pow(11) % 13 }
  fn magnitude(self, value: Int) -> F64 { F64(value * value) }
}

// Small versions of the benchmark's systems. Some places are listed more than once.
fn places(shape: Shape, size: Size, edit rng: random.Rng) -> List<(Size, Size)> {
  var found = List<(Size, Size)>()
  for at in 0..size {
    linked: List<Int> = match shape {
      :square => [at, at - 1, at - size.isqrt()]
      :cube => [at, at - 1, at - 5, at - 25]
      :circuit => [at, at - 1 - rng.below(12), at - 1 - rng.below(12), rng.below(6) - 4]
      :bordered => [at, 0, 1]
      :scattered | :crowded => []
    }

    for other in linked.filter(other => other >= 0) { found.extend([(at, other), (other, at)]) }
    one_way = match shape {
      :square | :cube => 0
      :circuit | :bordered => Int(rng.below(3) == 0)
      :scattered => 4
      :crowded => rng.below(size / 3)
    }

    for _ in 0..one_way { found.push((at, rng.below(size))) }
  }

  found
}

fn assemble<A: Field + Copy>(
  arithmetic: A,
  shape: Shape,
  size: Size,
  edit rng: random.Rng,
  draw: fn(edit random.Rng, Bool) -> A.Value,
) -> Pair<A> {
  var pair = Pair {
    matrix: Matrix.new(size, size, arithmetic),
    plain: Plain { arithmetic, rows: List.filled(size, Map<Size, A.Value>()), column_count: size },
  }

  for (row, column) in places(shape, size, edit rng) {
    pair.add(row, column, draw(edit rng, row == column))
  }

  pair
}

fn Pair.add(edit self, row: Size, column: Size, amount: A.Value) {
  @matrix.add(row, column, amount)
  @plain.add(row, column, amount)
}

// The plain matrix lists entries in order. They're compared as text, so that a NaN equals a NaN.
fn expect_same<T: Owned + Copy + Shown>(found: [Entry<T>], expected: [Entry<T>]) {
  sorted = found.sorted_by(entry => (entry.row, entry.column))
  expect sorted.map(entry => (entry.row, entry.column, "{entry.value}"))
    == expected.map(entry => (entry.row, entry.column, "{entry.value}"))
}

fn Pair.expect_same_matrix<A: Field of Shown>(self) {
  expect @matrix.entry_count() == @plain.rows.sum(values => values.size)
  for line in 0..@matrix.row_count() {
    expect_same(@matrix.row(line), @plain.row(line))
    expect_same(@matrix.column(line), @plain.column(line))
  }
}

fn Pair.expect_same_groups(self) {
  sizes = @plain.column_sizes()
  expect @matrix.active_rows().all(row => @matrix.row_size(row) == @plain.rows[row].size)
  expect @matrix.active_columns().all(column => @matrix.column_size(column) == sizes[column])
  expect @matrix.active_rows().is_sorted_by(row => @plain.rows[row].size)
  expect @matrix.active_columns().is_sorted_by(column => sizes[column])
}

fn Pair.eliminate<A: Field of Shown>(edit self, row: Size, column: Size) {
  expect @matrix.predict_pivot_growth(row, column) == @plain.predict_pivot_growth(row, column)
  (step, expected) = (@matrix.eliminate(row, column), @plain.eliminate(row, column))
  expect_same([step.pivot], [expected.pivot])
  expect_same(step.others, expected.others)
  expect_same(step.multipliers, expected.multipliers)
}

fn Pair.add_row(edit self, target: Size, source: Size, factor: A.Value) {
  expect @matrix.predict_growth(target, source) == @plain.predict_growth(target, source)
  @matrix.add_row(target, source, factor)
  @plain.add_row(target, source, factor)
}

fn Pair.eliminate_by_hand<A: Field of Shown>(
  edit self,
  row: Size,
  column: Size,
  is_row_first: Bool,
) {
  value = copy @plain.rows[row][column]
  for entry in @matrix.column(column).filter(entry => entry.row != row) {
    @add_row(entry.row, row, @plain.arithmetic.negate(@plain.arithmetic.divide(entry.value, value)))
  }

  if is_row_first { expect_same(@matrix.retire_row(row), @plain.retire_row(row)) }
  expect_same(@matrix.retire_column(column), @plain.retire_column(column))
  expect_same(@matrix.retire_row(row), @plain.retire_row(row))
}

// Makes one edit that a solver wouldn't.
fn Pair.meddle<A: Field of Shown>(edit self, edit rng: random.Rng, value: A.Value) {
  row = rng.choice(@matrix.active_rows()) else return
  column = rng.choice(@matrix.active_columns()) else return
  (other_row, other_column) = (rng.below(@matrix.row_count()), rng.below(@matrix.column_count()))
  entry = rng.choice(@plain.row(row))
  match rng.below(9) {
    0 => @add(row, column, value)
    1 => if entry is some(held) { @add(row, held.column, @plain.arithmetic.negate(held.value)) }
    2 => {
      @matrix.scale_row(row, value)
      @plain.scale_row(row, value)
    }
    3 => {
      @matrix.swap_rows(row, other_row)
      @plain.rows.swap(row, other_row)
    }
    4 => {
      @matrix.swap_columns(column, other_column)
      @plain.swap_columns(column, other_column)
    }
    5 => if other_row != row and @matrix.is_active_row(other_row) {
      @add_row(row, other_row, value)
    }
    6 => if entry is some(held) { @eliminate(row, held.column) }
    7 => expect_same(@matrix.retire_row(row), @plain.retire_row(row))
    else => expect_same(@matrix.retire_column(column), @plain.retire_column(column))
  }
}

// `suggest` has to accept the entries that are at least `threshold` times their row's largest.
fn Pair.solve<A: Field of Shown>(
  edit self,
  solver: Solver,
  edit rng: random.Rng,
  threshold: F64,
  magnitude: fn(A.Value) -> F64,
  suggest: fn(Matrix<A>) -> Pivot?,
) {
  while suggest(@matrix) is some(pivot) {
    values = @plain.rows[pivot.row]
    value = copy values[pivot.column]
    expect not (magnitude(value) < threshold * largest_in(values, magnitude))
    expect pivot.cost == (values.size - 1) * (@plain.column(pivot.column).size - 1)
    expect pivot.cost == @plain.lowest_cost(threshold, magnitude)

    if solver is :meddling and rng.below(4) == 0 {
      @meddle(edit rng, value)
    } else if solver is :by_hand or (solver is :meddling and rng.below(2) == 0) {
      @eliminate_by_hand(pivot.row, pivot.column, rng.below(2) == 0)
    } else {
      @eliminate(pivot.row, pivot.column)
    }

    @expect_same_groups()
    if rng.below(20) == 0 { @expect_same_matrix() }
  }

  expect @plain.rows.all(values => values.is_empty()) and @matrix.entry_count() == 0
}

// Whole numbers often cancel, and the extreme ones underflow, overflow and make NaNs.
type Spread = dominant | wide | whole | extreme

fn any_float(edit rng: random.Rng, spread: Spread, is_diagonal: Bool) -> F64 {
  match spread {
    :dominant => if is_diagonal { 9.0 } else { -rng.float() }
    :wide => (rng.float() - 0.3) * 10.0.powi(rng.below(5))
    :whole => F64(rng.below(3) - 1)
    :extreme => (rng.float() - 0.5) * 10.0.powi(rng.below(620) - 310)
  }
}

fn solve_floats(shape: Shape, size: Size, spread: Spread, solver: Solver, seed: u64) {
  var rng = random.new(seed)
  var pair = assemble(Floats {}, shape, size, edit rng, (edit drawn, is_diagonal) => {
    any_float(edit drawn, spread, is_diagonal)
  })

  threshold = rng.choice<elimination.Threshold>([0.1, 0.1, 0.1, 0.0, 0.01, 0.5]) else 0.1
  pair.solve(
    solver,
    edit rng,
    threshold,
    value => value.abs(),
    m => m.suggest_stable_pivot(threshold),
  )
}

// The values aren't reduced, since `Modulo` stores them as they're given.
fn solve_modular(shape: Shape, size: Size, prime: u32, solver: Solver, seed: u64) {
  var rng = random.new(seed)
  field = Modulo { prime }
  var pair = assemble(field, shape, size, edit rng, (edit drawn, _) => u32.wrap(drawn.next()))
  pair.solve(solver, edit rng, 0.0, _ => 0.0, m => m.suggest_pivot((_, _, _) => true))
}

const primes: List<u32> = [2, 7, 65_521, 2_147_483_647, 2_147_483_659, 4_294_967_291]

type Extra = Int where 0 <= it <= 120

test "floats give the plain answers" (
  shape: Shape,
  spread: Spread,
  solver: Solver,
  extra: Extra,
  seed: u64,
) {
  solve_floats(shape, 10 + extra, spread, solver, seed)
}

test "remainders give the plain answers" (shape: Shape, solver: Solver, extra: Extra, seed: u64) {
  solve_modular(shape, 10 + extra, primes[Int(seed % 6)], solver, seed)
}

test "a user's arithmetic gives the plain answers" (
  shape: Shape,
  solver: Solver,
  extra: Extra,
  seed: u64,
) {
  var rng = random.new(seed)
  var pair = assemble(Thirteen {}, shape, 10 + extra, edit rng, (edit drawn, _) => drawn.below(13))
  pair.solve(solver, edit rng, 0.1, value => F64(value * value), m => m.suggest_stable_pivot())
}

test "each of the benchmark's jobs gives the plain answers" {
  solve_floats(each(Shape.square, :cube), 150, :dominant, :whole, 1)
  solve_floats(:circuit, 300, :wide, :whole, 1)
  solve_modular(:scattered, 300, 2_147_483_647, each(Solver.whole, :by_hand), 1)
}

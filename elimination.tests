import random
import sim
import tasks
import ./arithmetic { Floats, Modulo }

fn floats(rows: [List<F64>]) -> Matrix<Floats> {
  var matrix = Matrix.new(rows.size, rows[0].size, Floats {})
  for row, values in rows {
    for column, value in values { matrix.set(row, column, value) }
  }

  matrix
}

// Whether a change to a copy of the matrix panics.
fn is_refused(matrix: Matrix<Floats>, change: fn(edit Matrix<Floats>)) -> Bool {
  tasks.isolated(() => {
    var changed = copy matrix
    change(edit changed)
  }) catch _ {
    return true
  }

  false
}

test "an entry is found from its row and from its column" {
  matrix = floats([[0.0, 0.0, 7.0], [0.0, 0.0, 0.0]])
  entry = Entry { row: 0, column: 2, value: 7.0 }
  expect matrix.row(0) == [entry] and matrix.column(2) == [entry]
  expect matrix.get(0, 2) == 7.0 and matrix.get(1, 2) is none and matrix.entry_count() == 1
}

test "an entry vanishes when it becomes zero" {
  var matrix = floats([[1.0, 2.0]])
  matrix.set(0, 0, -0.0)
  matrix.add(0, 1, -2.0)
  expect matrix.entry_count() == 0 and matrix.row(0) == [] and matrix.column(1) == []
}

test "a place outside the matrix is refused, even for a zero" {
  sim.allow_panics(3)
  matrix = floats([[1.0, 2.0]])
  expect is_refused(matrix, (edit m) => m.set(1, 0, 1.0))
  expect is_refused(matrix, (edit m) => m.set(0, 2, 0.0))
  expect is_refused(matrix, (edit m) => { _ = m.has(0, 2) })
  expect not is_refused(matrix, (edit m) => m.set(0, 1, 0.0))
}

test "a retired row hands over its entries, and no longer counts in its columns" {
  var matrix = floats([[1.0, 0.0], [2.0, 3.0]])
  expect matrix.columns_of_size(2) == [0]
  expect matrix.retire_row(0) == [Entry { row: 0, column: 0, value: 1.0 }]
  expect matrix.columns_of_size(1).sorted() == [0, 1]
  expect matrix.active_rows() == [1] and matrix.rows_of_size(0).is_empty()
  expect matrix.retire_row(0) == []
}

test "nothing can be written to a retired row or column" {
  sim.allow_panics(2)
  var matrix = floats([[1.0, 2.0], [3.0, 4.0]])
  _ = matrix.retire_row(0)
  _ = matrix.retire_column(0)
  expect is_refused(matrix, (edit m) => m.set(0, 1, 1.0))
  expect is_refused(matrix, (edit m) => m.add(1, 0, 1.0))
}

test "adding a row makes entries appear and vanish" {
  var matrix = floats([[1.0, 2.0, 0.0], [3.0, 0.0, 4.0]])
  expect matrix.predict_growth(target: 1, source: 0) == 1
  matrix.add_row(target: 1, source: 0, factor: -3.0)
  expect matrix.get(1, 0) is none and matrix.get(1, 1) == -6.0 and matrix.get(1, 2) == 4.0
  expect matrix.columns_of_size(2) == [1]
}

test "a product that underflows isn't stored" {
  var matrix = floats([[1e-200], [0.0]])
  matrix.add_row(1, 0, 1e-200)
  matrix.scale_row(0, 1e-200)
  expect matrix.entry_count() == 0
}

test "the factor may be one of the entries that change" {
  var matrix = floats([[2.0, 3.0]])
  matrix.scale_row(0, try matrix.get(0, 0))
  expect matrix.get(0, 0) == 4.0 and matrix.get(0, 1) == 6.0
}

test "adding rows takes two different rows that aren't retired" {
  sim.allow_panics(3)
  var matrix = floats([[1.0], [2.0]])
  _ = matrix.retire_row(0)
  expect is_refused(matrix, (edit m) => m.add_row(1, 1, 1.0))
  expect is_refused(matrix, (edit m) => m.add_row(1, 0, 1.0))
  expect is_refused(matrix, (edit m) => m.add_row(0, 1, 1.0))
}

test "a swap moves a row's entries, and its retirement" {
  var matrix = floats([[1.0, 2.0], [3.0, 0.0]])
  _ = matrix.retire_row(0)
  matrix.swap_rows(0, 1)
  matrix.swap_columns(0, 1)
  expect matrix.column(1) == [Entry { row: 0, column: 1, value: 3.0 }]
  expect matrix.active_rows() == [0] and matrix.columns_of_size(0) == [0]
}

test "the cheapest pivot needn't be in the emptiest row or the emptiest column" {
  matrix = floats([
    [1.0, 1.0, 0.0, 0.0, 0.0, 0.0, 0.0],
    [1.0, 1.0, 1.0, 0.0, 0.0, 0.0, 0.0],
    [1.0, 1.0, 1.0, 1.0, 1.0, 1.0, 0.0],
    [1.0, 1.0, 1.0, 1.0, 1.0, 1.0, 0.0],
    [1.0, 1.0, 0.0, 1.0, 1.0, 1.0, 1.0],
    [1.0, 1.0, 0.0, 1.0, 1.0, 1.0, 1.0],
  ])

  expect matrix.rows_of_size(2) == [0] and matrix.columns_of_size(2) == [6]
  expect matrix.suggest_pivot((_, _, _) => true) == Pivot { row: 1, column: 2, cost: 4 }
}

test "only an accepted entry is suggested" {
  matrix = floats([[1.0, 0.0], [9.0, 1.0]])
  expect matrix.suggest_pivot((_, _, value) => value > 5.0) == Pivot { row: 1, column: 0, cost: 1 }
  expect matrix.suggest_pivot((_, _, _) => false) is none
}

// The pivot that was found as the elimination ended is (3, 3), since (1, 1) is tiny.
test "a tiny entry is suggested after an elimination, if it's accepted and cheapest" {
  var matrix = floats([
    [1.0, 0.0, 0.0, 0.0],
    [0.0, 0.01, 1.0, 1.0],
    [0.0, 0.0, 1.0, 1.0],
    [0.0, 0.0, 1.0, 1.0],
  ])

  _ = matrix.eliminate(0, 0)
  expect matrix.suggest_pivot((_, _, _) => true) == Pivot { row: 1, column: 1, cost: 0 }
  expect matrix.suggest_stable_pivot(0.01) == Pivot { row: 1, column: 1, cost: 0 }
  expect matrix.suggest_stable_pivot()?.cost == 2
}

test "the user isn't asked about a full row while its column has a cheaper entry" {
  matrix = floats([
    [1.0, 1.0, 1.0, 1.0, 1.0],
    [1.0, 1.0, 1.0, 0.0, 0.0],
    [1.0, 1.0, 0.0, 1.0, 0.0],
    [1.0, 1.0, 0.0, 0.0, 1.0],
  ])

  var asked = List<Size>()
  pivot = matrix.suggest_pivot((row, _, _) => {
    asked.push(row)
    true
  })

  expect pivot?.cost == 2 and not asked.has(0)
}

test "a matrix with no entries has no pivot" {
  matrix = Matrix.new(each(0, 2), each(0, 3), Floats {})
  expect matrix.suggest_pivot((_, _, _) => true) is none
}

test "eliminating clears the pivot's column, even where rounding wouldn't" {
  var matrix = floats([[49.0, 49.0], [1.0, 0.0]])
  expect 1.0 - 1.0 / 49.0 * 49.0 != 0.0
  expect matrix.predict_pivot_growth(0, 0) == 1
  expect matrix.eliminate(0, 0) == Step {
    pivot: Entry { row: 0, column: 0, value: 49.0 },
    others: [Entry { row: 0, column: 1, value: 49.0 }],
    multipliers: [Entry { row: 1, column: 0, value: 1.0 / 49.0 }],
  }

  expect matrix.entry_count() == 1 and matrix.has(1, 1)
  expect matrix.active_rows() == [1] and matrix.active_columns() == [1]
}

test "a multiplier that underflows isn't handed over" {
  var matrix = floats([[1e200], [1e-200]])
  expect matrix.eliminate(0, 0).multipliers == []
}

test "a zero can't be a pivot" {
  sim.allow_panics(2)
  expect is_refused(floats([[0.0, 1.0]]), (edit m) => { _ = m.eliminate(0, 0) })
  expect is_refused(floats([[0.0, 1.0]]), (edit m) => { _ = m.predict_pivot_growth(0, 0) })
}

test "a stable pivot isn't tiny, even if a tiny one is cheaper" {
  matrix = floats([[-0.01, 1.0, -1.0], [0.0, -1.0, 1e-9]])
  expect matrix.suggest_stable_pivot() == Pivot { row: 1, column: 1, cost: 1 }
  expect matrix.suggest_stable_pivot(1.0) == Pivot { row: 1, column: 1, cost: 1 }
  expect matrix.suggest_stable_pivot(0.01) == Pivot { row: 0, column: 0, cost: 0 }
}

test "there's a stable pivot while any entry is left" {
  odd = each(0.0 / 0.0, F64.infinity(), 5e-324)
  matrix = floats([[odd] + List.filled(each(1, 32), each(0.0, 1.0, odd))])
  expect matrix.suggest_stable_pivot(each(0.0, 0.1, 1.0)) is not none
}

test "a threshold is from 0 to 1" {
  sim.allow_panics(1)
  threshold = each(-0.1, 1.5, 0.0 / 0.0)
  expect is_refused(floats([[1.0]]), (edit m) => m.set_threshold(threshold))
}

// These often cancel, and are often tiny beside each other.
fn any_value(edit rng: random.Rng) -> F64 { [1.0, -1.0, 1.0, -1.0, 0.0625, -32.0][rng.below(6)] }

fn any_threshold(edit rng: random.Rng) -> Threshold {
  [0.0, 0.001, 0.0625, 0.1, 0.5, 1.0, rng.float()][rng.below(7)]
}

fn make_any_edit(edit matrix: Matrix<Floats>, edit rng: random.Rng) {
  row = rng.choice(matrix.active_rows()) else return
  other_row = rng.choice(matrix.active_rows()) else return
  column = rng.choice(matrix.active_columns()) else return
  held = rng.choice(matrix.row(row))?.column else column
  match rng.below(9) {
    0 => matrix.set(row, column, any_value(edit rng))
    1 => matrix.add(row, held, any_value(edit rng))
    2 => matrix.remove(row, held)
    3 => matrix.scale_row(row, any_value(edit rng))
    4 => matrix.swap_rows(row, rng.below(matrix.row_count()))
    5 => matrix.swap_columns(held, rng.below(matrix.column_count()))
    6 => matrix.set_threshold(any_threshold(edit rng))
    else => if row != other_row { matrix.add_row(row, other_row, any_value(edit rng)) }
  }
}

// It has a few full squares, which become fronts.
fn patchy_matrix(size: Size, patch: Size, edit rng: random.Rng) -> Matrix<Floats> {
  var matrix = Matrix.new(size, size, Floats {})
  for _ in 0..size * rng.below(4) {
    matrix.set(rng.below(size), rng.below(size), any_value(edit rng))
  }

  for _ in 0..rng.below(5) {
    (top, left) = (rng.below(size - patch + 1), rng.below(size - patch + 1))
    for row in top..top + patch {
      for column in left..left + patch {
        matrix.set(row, column, any_value(edit rng) + rng.float())
      }
    }
  }

  matrix
}

test "the ranking agrees with a fresh search, whatever edits come between" (seed: u64) {
  var rng = random.new(seed)
  for (size, patch) in [(12, 2), (20, 3), (30, 4), (70, 18)] {
    var matrix = patchy_matrix(size, patch, edit rng), work = 0
    while matrix.suggest_stable_pivot() is some(pivot) {
      fresh = markowitz.cheapest(
        matrix.grid,
        none,
        edit work,
        matrix.gauge_at(matrix.threshold),
        (_, _, _) => true,
      )
      expect pivot.cost == fresh?.cost

      if matrix.forecast.ranking is none {
        matrix.forecast.switch_searches(
          Gauge { arithmetic: Floats {}, threshold: matrix.threshold, is_measured: true },
          matrix.grid,
        )
      }

      if rng.below(2) == 0 {
        _ = matrix.eliminate(pivot.row, pivot.column)
      } else {
        for _ in 0..1 + rng.below(4) { make_any_edit(edit matrix, edit rng) }

        // This makes it look ahead, and changes little or nothing.
        _ = matrix.retire_row(rng.below(2))
        _ = matrix.retire_column(rng.below(2))
      }
    }

    expect matrix.entry_count() == 0
  }
}

// Longer tests use up the steps that are allowed for checking claims.
test "every claim is tried on a small matrix" (seed: u64) {
  var rng = random.new(seed)
  var matrix = patchy_matrix(3, 1, edit rng)
  make_any_edit(edit matrix, edit rng)
  (row, column) = (rng.below(3), rng.below(3))
  match rng.below(4) {
    0 => if matrix.suggest_pivot((r, _, _) => r != row) is some(pivot) {
      growth = matrix.predict_pivot_growth(pivot.row, pivot.column)
      step = matrix.eliminate(pivot.row, pivot.column)
      expect growth <= step.others.size * step.multipliers.size
    }
    1 => expect matrix.row(row) == matrix.retire_row(row)
    2 => expect matrix.column(column) == matrix.retire_column(column)
    else => {
      expect matrix.rows_of_size(matrix.row_size(row)).has(row)
      expect matrix.columns_of_size(matrix.column_size(column)).has(column)
      expect matrix.predict_growth(row, column) <= matrix.row_size(column)
    }
  }
}

// Random entries near the diagonal. Searching it afresh takes time in proportion to its size.
fn banded_matrix(size: Size, edit rng: random.Rng) -> Matrix<Floats> {
  var matrix = Matrix.new(size, size, Floats {})
  for row in 0..size {
    for _ in 0..3 {
      matrix.set(row, (row + rng.below(21) - 10).floor_mod(size), rng.float() + 0.5)
    }

    matrix.set(row, row, 5.0)
  }

  matrix
}

// Solves by calling `eliminate` with each suggestion, and counts those that had to search afresh.
fn fresh_searches(edit matrix: Matrix<Floats>, eliminate: fn(edit Matrix<Floats>, Pivot)) -> Int {
  var count = 0
  while matrix.suggest_stable_pivot() is some(pivot) {
    count += Int(not has_pivot_ready(matrix))
    eliminate(edit matrix, pivot)
  }

  count
}

fn has_pivot_ready<A: Measured>(matrix: Matrix<A>) -> Bool {
  matrix.forecast.pivot is some(pivot) and matrix.is_cheapest_stable(pivot, matrix.threshold)
}

test "a solver that raises the threshold only searches afresh once" {
  var rng = random.new(1)
  var matrix = banded_matrix(300, edit rng)
  matrix.set_threshold(0.5)
  expect fresh_searches(edit matrix, (edit m, pivot) => {
    _ = m.eliminate(pivot.row, pivot.column)
  }) == 1
}

test "a solver that swaps each pivot into the corner only searches afresh once" {
  var rng = random.new(1), corner: Size = 0
  var matrix = banded_matrix(2000, edit rng)
  count = fresh_searches(edit matrix, (edit m, pivot) => {
    m.swap_rows(corner, pivot.row)
    m.swap_columns(corner, pivot.column)
    _ = m.eliminate(corner, corner)
    corner += 1
  })

  expect count == 1
}

test "no swap makes a solver search afresh, before an elimination or after it" (seed: u64) {
  var rng = random.new(seed)
  size = Size(20 + rng.below(200))
  var matrix = banded_matrix(size, edit rng)
  count = fresh_searches(edit matrix, (edit m, pivot) => {
    row = if rng.below(2) == 0 { pivot.row } else { Size(rng.below(size)) }
    column = if rng.below(2) == 0 { pivot.column } else { Size(rng.below(size)) }
    m.swap_rows(pivot.row, row)
    m.swap_columns(column, pivot.column)
    _ = m.eliminate(row, column)
    for _ in 0..rng.below(3) { m.swap_rows(rng.below(size), rng.below(size)) }
    for _ in 0..rng.below(3) { m.swap_columns(rng.below(size), rng.below(size)) }
  })

  expect count == 1
}

// When a caller who adds the rows itself retires the pivot's column, if it ever does.
type Habit = column_first | column_then_row | row_then_column | row_only

fn eliminate_by_hand(edit matrix: Matrix<Floats>, pivot: Pivot, habit: Habit) {
  value = matrix.get(pivot.row, pivot.column) else panic("a pivot is an entry")
  targets = matrix.column(pivot.column).filter(entry => entry.row != pivot.row)
  if habit is :column_first { _ = matrix.retire_column(pivot.column) }
  for entry in targets {
    matrix.add_row(entry.row, pivot.row, -entry.value / value)
    if habit is :row_only { matrix.remove(entry.row, pivot.column) }
  }

  if habit is :column_then_row { _ = matrix.retire_column(pivot.column) }
  _ = matrix.retire_row(pivot.row)
  if habit is :row_then_column { _ = matrix.retire_column(pivot.column) }
}

test "a solver that only retires rows only searches afresh once" {
  var rng = random.new(1)
  var matrix = banded_matrix(300, edit rng)
  expect fresh_searches(edit matrix, (edit m, pivot) => eliminate_by_hand(edit m, pivot, :row_only))
    == 1
}

test "a solver that first retires a column of its own seldom searches afresh" {
  var rng = random.new(1)
  var matrix = banded_matrix(300, edit rng)
  _ = matrix.retire_column(7)
  expect fresh_searches(
    edit matrix,
    (edit m, pivot) => eliminate_by_hand(edit m, pivot, :row_then_column),
  ) <= 3
}

test "however a solver retires its lines, it seldom searches afresh" (habit: Habit, seed: u64) {
  var rng = random.new(seed), stray_count = 0
  size = Size(20 + rng.below(200))
  var matrix = banded_matrix(size, edit rng)
  count = fresh_searches(edit matrix, (edit m, pivot) => {
    eliminate_by_hand(edit m, pivot, habit)
    if rng.below(40) == 0 {
      stray_count += 1
      _ = if rng.below(2) == 0 {
        m.retire_row(rng.below(size))
      } else {
        m.retire_column(rng.below(size))
      }
    }
  })

  // A stray column may be the kept pivot's, and then it looks like the start of an elimination.
  expect count <= 1 + stray_count
}

test "however a solver works, it only searches afresh after a new threshold" (seed: u64) {
  var rng = random.new(seed), change_count = 0
  size = Size(20 + rng.below(200))
  var matrix = banded_matrix(size, edit rng)
  matrix.set_threshold(any_threshold(edit rng))
  habit = Habit.all.get(rng.below(2 * Habit.all.size))
  count = fresh_searches(edit matrix, (edit m, pivot) => {
    (row, column) = (Size(rng.below(size)), Size(rng.below(size)))
    m.swap_rows(pivot.row, row)
    m.swap_columns(pivot.column, column)
    if habit is some(by_hand) {
      eliminate_by_hand(edit m, Pivot { ..pivot, row, column }, by_hand)
    } else {
      _ = m.eliminate(row, column)
    }

    // Telling it the threshold that it has already costs nothing.
    threshold = if rng.below(30) == 0 { any_threshold(edit rng) } else { m.threshold }
    change_count += Int(threshold != m.threshold)
    m.set_threshold(threshold)
  })

  expect count <= 1 + change_count
}

// The rail's tiny entries make each search long. While the pivots that it finds go unused, the
// matrix skips most of its searches.
test "a solver that tells its threshold late only searches afresh once more" {
  var matrix = Matrix.new(101, 2000, Floats {})
  for column in 0..2000 {
    matrix.set(100, column, if column == 0 { 1.0 } else { 1e-6 })
  }

  for row in 0..100 {
    for step in 0..3 {
      matrix.set(row, (row + step) % 100, if step == 0 { 5.0 } else { 1.0 })
    }
  }

  for at in 1..10 { _ = matrix.eliminate(at * 10, at * 10) }
  matrix.set_threshold(1.0)
  count =
    fresh_searches(edit matrix, (edit m, pivot) => { _ = m.eliminate(pivot.row, pivot.column) })

  expect count == 1
}

// It has no `known_magnitude`.
data Integers {}

Integers is Arithmetic, Measured {
  Value = Int

  fn is_zero(self, value: Int) -> Bool { value == 0 }
  fn add(self, a: Int, b: Int) -> Int { a + b }
  fn multiply(self, a: Int, b: Int) -> Int { a * b }
  fn magnitude(self, value: Int) -> F64 { F64(value.abs()) }
}

test "without known_magnitude, a stable pivot is only got ready at an unusual threshold" {
  var matrix = Matrix.new(3, 4, Integers {})
  for (row, column, value) in [(0, 0, 1), (1, 1, 1), (1, 2, 20), (1, 3, 20), (2, 2, 1), (2, 3, 1)] {
    matrix.set(row, column, value)
  }

  threshold = each(0.1, 0.5)
  matrix.set_threshold(threshold)
  _ = matrix.retire_row(0)
  expect has_pivot_ready(matrix) == (threshold == 0.5) and matrix.suggest_stable_pivot()?.cost == 1
}

fn random_remainders(size: Size, edit rng: random.Rng) -> Matrix<Modulo> {
  var matrix = Matrix.new(size, size, Modulo { prime: 5 })
  for _ in 0..rng.below(6 * size) {
    matrix.set(rng.below(size), rng.below(size), u32(rng.below(5)))
  }

  matrix
}

test "reuse takes each old pivot that isn't zero by its turn, and those come first" (seed: u64) {
  var rng = random.new(seed)
  size = 1 + rng.below(20)
  earlier = random_remainders(size, edit rng).factor()
  var matrix = random_remainders(size, edit rng), by_hand = List<Entry<u32>>()
  pivots = matrix.factor_reusing(earlier).triangles.steps.map(step => step.pivot)
  for step in earlier.triangles.steps {
    (row, column) = (step.pivot.row, step.pivot.column)
    if matrix.has(row, column) { by_hand.push(matrix.eliminate(row, column).pivot) }
  }

  expect pivots.first_items(by_hand.size) == by_hand
}

test "an old pivot that's only below the threshold is reused, if every column gets one" {
  earlier = floats([[1.0, 0.0], [0.0, 1.0]]).factor()
  for (corner, is_reused) in [(0.01, true), (2e-6, true), (5e-7, false)] {
    first = floats([[corner, 1.0], [1.0, corner]]).factor_reusing(earlier).triangles.steps[0].pivot
    expect (first.row == first.column) == is_reused
  }
}

test "old pivots that would fill a large matrix are given up for a search" {
  var matrix = Matrix.new(1100, 1100, Floats {})
  for at in 0..1100 { matrix.set(at, at, 4.0) }
  earlier = matrix.factor()
  hub = earlier.triangles.steps[0].pivot.row
  for at in 0..1100 {
    matrix.add(hub, at, 1.0)
    matrix.add(at, hub, -1.0)
  }

  matrix.set_threshold(0.2)
  factors = matrix.factor_reusing(earlier)
  expect factors.triangles.entry_count() == matrix.entry_count() and factors.threshold == 0.2
  expect factors.triangles.steps == matrix.factor().triangles.steps
}

test "growth is measured from the last search, however often its pivots are reused" {
  earlier = floats([[1.0, 0.0], [0.0, 1.0]]).factor()
  full = floats([[2.0, 1.0], [1.0, 2.0]])
  expect full.factor_reusing(full.factor_reusing(earlier)).triangles.searched_size == 2
}

// Times whole eliminations, on shapes that each stress a different part of the package.
import elimination { Matrix }
import random
import elimination/arithmetic { Floats }

// One full row and one full column. Every step adds a short row to the full one.
fn arrow(size: Size) -> Matrix<Floats> {
  var matrix = Matrix.new(size, size, Floats {})
  for at in 0..size {
    matrix.set(0, at, 1.0)
    matrix.set(at, 0, -1.0)
    matrix.set(at, at, 4.0)
  }

  matrix
}

// With two more full columns, the search goes by columns, and each of them meets the full row.
fn bordered(size: Size) -> Matrix<Floats> {
  var matrix = arrow(size)
  for row in 0..size {
    matrix.add(row, 1, 0.5)
    matrix.add(row, 2, 0.25)
  }

  matrix
}

// A square mesh, whose rows fill up, so that most of the time goes on adding them.
fn mesh(side: Size) -> Matrix<Floats> {
  var matrix = Matrix.new(side * side, side * side, Floats {})
  for at in 0..side * side {
    matrix.set(at, at, 4.0)
    if at % side > 0 { connect(edit matrix, at, at - 1) }
    if at >= side { connect(edit matrix, at, at - side) }
  }

  matrix
}

fn connect(edit matrix: Matrix<Floats>, a: Size, b: Size) {
  matrix.set(a, b, -1.0)
  matrix.set(b, a, -1.0)
}

// Random entries near the diagonal. The emptiest rows seldom meet the emptiest columns, so most of
// the time goes on the search for pivots.
fn scattered(size: Size) -> Matrix<Floats> {
  var matrix = Matrix.new(size, size, Floats {}), rng = random.new(1)
  for row in 0..size {
    for _ in 0..3 {
      matrix.set(row, (row + rng.below(41) - 20).floor_mod(size), rng.float() + 0.5)
    }

    matrix.set(row, row, 5.0)
  }

  matrix
}

fn report(name: Str, take original: Matrix<Floats>) {
  var matrix = original, pivots = 0, entries = 0
  start = Clock.monotonic()
  while matrix.suggest_stable_pivot() is some(pivot) {
    step = matrix.eliminate(pivot.row, pivot.column)
    pivots += 1
    entries += 1 + step.others.size + step.multipliers.size
  }

  elapsed = Clock.monotonic() - start
  Console.print("{name}: {pivots} pivots, {entries} entries in L and U, {elapsed.ms()} ms")
}

fn main() {
  report("arrow", arrow(1_000_000))
  report("bordered", bordered(500_000))
  report("mesh", mesh(300))
  report("scattered", scattered(50_000))
}

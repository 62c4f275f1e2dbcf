// Square systems that each stress a different part of the package.
import elimination { Matrix }
import random
import elimination/arithmetic { Floats, Modulo, Prime }

const prime = 2_147_483_647
const rail_count = 4

// A square or a cube. Its rows fill up, so that most of the time goes on adding them.
pub fn mesh(side: Size, dimensions: Size) -> Matrix<Floats> {
  size = side.pow(dimensions)
  var matrix = Matrix.new(size, size, Floats {})
  for at in 0..size {
    matrix.add(at, at, 2.0 * F64(dimensions))
    var stride = 1
    for _ in 0..dimensions {
      if at / stride % side > 0 {
        matrix.add(at, at - stride, -1.0)
        matrix.add(at - stride, at, -1.0)
      }

      stride *= side
    }
  }

  matrix
}

// The square's pattern, with a random value from -1 to 1 in each entry. Many cheap ones are tiny,
// so most of the time goes on the search for pivots.
pub fn random_mesh(side: Size) -> Matrix<Floats> {
  var matrix = mesh(side, 2), rng = random.new(1)
  for row in 0..side * side {
    for entry in matrix.row(row) { matrix.set(row, entry.column, 2.0 * rng.float() - 1.0) }
  }

  matrix
}

// The square for a wave equation. `shift` is the square of the frequency.
pub fn wave_mesh(side: Size, shift: F64) -> Matrix<Floats> {
  var matrix = mesh(side, 2)
  for at in 0..side * side { matrix.add(at, at, -shift) }
  matrix
}

// The square's pattern, with the same random numbers whatever the prime.
pub fn modular_mesh(side: Size, modulus: Prime) -> Matrix<Modulo> {
  pattern = mesh(side, 2)
  var matrix = Matrix.new(side * side, side * side, Modulo { prime: modulus }), rng = random.new(1)
  for row in 0..side * side {
    for entry in pattern.row(row) { matrix.set(row, entry.column, u32.wrap(rng.next())) }
  }

  matrix
}

// A square of unequal resistors. It has no ground, so it's singular but for rounding.
pub fn ungrounded_mesh(side: Size) -> Matrix<Floats> {
  var matrix = Matrix.new(side * side, side * side, Floats {}), rng = random.new(1)
  for node in 0..side * side {
    if node % side > 0 {
      add_resistor(edit matrix, node, node - 1, 0.5 + 1.5 * rng.float())
    }

    if node >= side {
      add_resistor(edit matrix, node, node - side, 0.5 + 1.5 * rng.float())
    }
  }

  matrix
}

// A band of resistors with a few supply rails, which are very long rows and columns.
pub fn circuit(node_count: Size) -> Matrix<Floats> {
  size = node_count + rail_count + node_count / 100
  var matrix = Matrix.new(size, size, Floats {}), rng = random.new(1)
  for node in 0..node_count {
    matrix.add(node, node, 1e-6)
    if node < rail_count { continue }
    for _ in 0..1 + rng.below(2) {
      add_resistor(edit matrix, node, nearby(node, edit rng), conductance(edit rng))
    }

    if rng.below(10) < 3 {
      matrix.add(node, nearby(node, edit rng), conductance(edit rng))
    }

    if rng.below(5) == 0 {
      add_resistor(edit matrix, node, rng.below(rail_count), conductance(edit rng))
    }
  }

  for source in 0..size - node_count {
    node = if source < rail_count { source } else { (source - rail_count) * 100 + 50 }
    matrix.add(node, node_count + source, 1.0)
    matrix.add(node_count + source, node, 1.0)
  }

  matrix
}

fn nearby(node: Size, edit rng: random.Rng) -> Size { node - 1 - rng.below(min(node, 30)) }
fn conductance(edit rng: random.Rng) -> F64 { 10.0.pow(4.0 * rng.float() - 2.0) }

fn add_resistor(edit matrix: Matrix<Floats>, a: Size, b: Size, siemens: F64) {
  matrix.add(a, a, siemens)
  matrix.add(b, b, siemens)
  matrix.add(a, b, -siemens)
  matrix.add(b, a, -siemens)
}

// Four entries a row, in random columns. The last tenth or so of it becomes full.
pub fn random_rows(size: Size) -> Matrix<Modulo> {
  var matrix = Matrix.new(size, size, Modulo { prime }), rng = random.new(1)
  for row in 0..size {
    while matrix.row_size(row) < 4 {
      matrix.set(row, rng.below(size), u32(1 + rng.below(prime - 1)))
    }
  }

  matrix
}

// One full row and one full column. Every step adds a short row to the full one.
pub fn arrow(size: Size) -> Matrix<Floats> {
  var matrix = Matrix.new(size, size, Floats {})
  for at in 0..size {
    matrix.set(0, at, 1.0)
    matrix.set(at, 0, -1.0)
    matrix.set(at, at, 4.0)
  }

  matrix
}

// With two more full columns, the search goes by columns, and each of them meets the full row.
pub fn bordered(size: Size) -> Matrix<Floats> {
  var matrix = arrow(size)
  for row in 0..size {
    matrix.add(row, 1, 0.5)
    matrix.add(row, 2, 0.25)
  }

  matrix
}

// Random entries near the diagonal. The emptiest rows seldom meet the emptiest columns, so most of
// the time goes on the search for pivots.
pub fn band(size: Size) -> Matrix<Floats> {
  var matrix = Matrix.new(size, size, Floats {}), rng = random.new(1)
  for row in 0..size {
    for _ in 0..3 {
      matrix.set(row, (row + rng.below(41) - 20).floor_mod(size), rng.float() + 0.5)
    }

    matrix.set(row, row, 5.0)
  }

  matrix
}

// Solves in arithmetics that a user might write.
import big { Integer }
import elimination { Matrix }
import elimination/arithmetic { Arithmetic, Field, Measured, Solvable }

data Complex { real: F64, imaginary: F64 }

// It has no `known_magnitude`.
data Complexes {}

Complexes is Arithmetic, Field, Measured, Solvable {
  Value = Complex

  fn is_zero(self, value: Complex) -> Bool { value.real == 0.0 and value.imaginary == 0.0 }
  fn negate(self, value: Complex) -> Complex { complex(-value.real, -value.imaginary) }
  fn magnitude(self, value: Complex) -> F64 { value.real.hypot(value.imaginary) }
  fn zero(self) -> Complex { complex(0.0, 0.0) }
  fn one(self) -> Complex { complex(1.0, 0.0) }

  fn add(self, a: Complex, b: Complex) -> Complex {
    complex(a.real + b.real, a.imaginary + b.imaginary)
  }

  fn multiply(self, a: Complex, b: Complex) -> Complex {
    complex(
      a.real * b.real - a.imaginary * b.imaginary,
      a.real * b.imaginary + a.imaginary * b.real,
    )
  }

  fn divide(self, dividend: Complex, divisor: Complex) -> Complex {
    square = divisor.real * divisor.real + divisor.imaginary * divisor.imaginary
    @multiply(dividend, complex(divisor.real / square, -divisor.imaginary / square))
  }
}

fn complex(real: F64, imaginary: F64) -> Complex { Complex { real, imaginary } }

test "a complex ring is factored again, and its transpose isn't conjugated" {
  var matrix = Matrix.new(300, 300, Complexes {})
  for at in 0..300 {
    matrix.set(at, (at + 299) % 300, complex(0.0, 3.0))
    matrix.set(at, at, complex(1.0, 0.0))
    matrix.set(at, (at + 1) % 300, complex(0.01, 0.0))
  }

  // Each row and each column sums to 1.01 + 3i, so each unknown is i.
  var factors = matrix.factor()
  right_side = List.filled(300, complex(-3.0, 1.01))
  for answer in [factors.solve(right_side), factors.solve_transposed(right_side)] {
    expect answer.unknowns.all(value => value.real.hypot(value.imaginary - 1.0) < 1e-10)
  }

  expect factors.threshold == 0.5
}

// Remainders modulo 2^127 - 1, which own memory. With no `magnitude`, it counts as exact.
data Huge { prime: Integer }

Huge is Arithmetic, Field, Solvable {
  Value = Integer

  fn is_zero(self, value: Integer) -> Bool { value.is_zero() }
  fn add(self, a: Integer, b: Integer) -> Integer { @reduce(a.add(b)) }
  fn multiply(self, a: Integer, b: Integer) -> Integer { @reduce(a.mul(b)) }
  fn negate(self, value: Integer) -> Integer { @reduce(value.neg()) }
  fn known_magnitude(self, value: Integer) -> F64? { value.to_float() }
  fn zero(self) -> Integer { Integer.from_int(0) }
  fn one(self) -> Integer { Integer.from_int(1) }

  fn divide(self, dividend: Integer, divisor: Integer) -> Integer {
    inverse = big.pow_mod(divisor.magnitude, @prime.sub_int(2).magnitude, @prime.magnitude)
    @multiply(dividend, (inverse else panic("the prime isn't zero")).to_integer())
  }
}

fn Huge.reduce(self, value: Integer) -> Integer {
  (value.div_rem_floor(@prime) else panic("the prime isn't zero")).remainder
}

test "large remainders are solved exactly" {
  field = Huge { prime: Integer.from_int(1).shl(127).sub_int(1) }
  var matrix = Matrix.new(2, 2, field)
  for at, value in [1, 2, 3, 4] { matrix.set(at / 2, at % 2, Integer.from_int(value)) }
  var factors = matrix.factor()
  expect factors.rank() == 2 and factors.determinant() == field.prime.sub_int(2)

  // The unknowns are -1 and a half.
  unknowns = factors.solve([field.zero(), field.prime.sub_int(1)]).unknowns
  expect unknowns == [field.prime.sub_int(1), field.one().shl(126)]
}

// Floats with no limit on their exponents. They round as an F64 does, but can't overflow or
// underflow, either of which could make a large error look like none.

// The product or the quotient of two fractions in this range is a normal F64.
const smallest_fraction = 1e-100
const largest_fraction = 1e100

// It stands for `fraction` times 2 to the power of `exponent`.
pub type Wide { fraction: F64, exponent: Int }

// An ordinary number keeps the exponent 0, so that it costs little more than an F64.
pub inline fn Wide.new(value: F64, exponent: Int = 0) -> Wide {
  if value == 0.0 or smallest_fraction <= value.abs() <= largest_fraction {
    return Wide { fraction: value, exponent }
  }

  (fraction, shift) = value.frexp()
  Wide { fraction, exponent: exponent + shift }
}

pub fn Wide.is_zero(self) -> Bool { @fraction == 0.0 }
pub fn Wide.is_finite(self) -> Bool { @fraction.is_finite() }

pub inline fn Wide.plus(self, other: Wide) -> Wide {
  if @exponent == other.exponent { return Wide(@fraction + other.fraction, @exponent) }
  if @is_zero() { return other }
  if other.is_zero() { return self }
  top = max(@exponent, other.exponent)
  Wide(@fraction.ldexp(@exponent - top) + other.fraction.ldexp(other.exponent - top), top)
}

pub fn Wide.distance_from(self, other: Wide) -> Wide {
  difference = @plus(Wide(-other.fraction, other.exponent))
  Wide(difference.fraction.abs(), difference.exponent)
}

pub fn Wide.times(self, other: Wide) -> Wide {
  Wide(@fraction * other.fraction, @exponent + other.exponent)
}

// The quotient, as an F64.
pub fn Wide.over(self, divisor: Wide) -> F64 {
  (@fraction / divisor.fraction).ldexp(@exponent - divisor.exponent)
}

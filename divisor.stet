// A pivot's value, ready to divide a whole column by.

import ./arithmetic { Field }

pub type Divisor<A: Field> { value: A.Value, inverse: A.Value? }

pub fn Divisor.new(arithmetic: A, value: A.Value) -> Divisor<A> {
  Divisor { value, inverse: arithmetic.exact_inverse(value) }
}

pub inline fn Divisor.divide(self, arithmetic: A, dividend: A.Value) -> A.Value {
  inverse = @inverse else return arithmetic.divide(dividend, @value)
  arithmetic.multiply(dividend, inverse)
}

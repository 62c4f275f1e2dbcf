// A pivot's value, ready to divide a whole column by.

import ./arithmetic { Field }
import ./terms/sums { counts_as_zero, quotient }

pub type Divisor<A: Field> { pub readonly value: A.Value, inverse: A.Value? }

pub fn Divisor.new(arithmetic: A, value: A.Value) -> Divisor<A> {
  claim identical(result.value, value)
    and (counts_as_zero(arithmetic, value) or result.is_sound(arithmetic))

  Divisor { value, inverse: arithmetic.exact_inverse(value) }
}

pub inline fn Divisor.divide(self, arithmetic: A, dividend: A.Value) -> A.Value {
  claim if @is_sound(arithmetic) { identical(result, quotient(arithmetic, dividend, @value)) }

  inverse = @inverse else return arithmetic.divide(dividend, @value)
  arithmetic.multiply(dividend, inverse)
}

pub spec fn Divisor.is_sound(self, arithmetic: A) -> Bool {
  not counts_as_zero(arithmetic, @value) and identical(@inverse, arithmetic.exact_inverse(@value))
}

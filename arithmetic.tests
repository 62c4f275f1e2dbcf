const largest_prime = 4_294_967_291

test "only an exact zero is a zero float" {
  floats = Floats {}
  expect floats.is_zero(0.0) and floats.is_zero(-0.0)
  expect not floats.is_zero(each(5e-324, -1.0, F64.infinity(), 0.0 / 0.0))
}

test "a modulus has to be prime" {
  primes = List.filled_by(30, n => u32(n)).filter(n => Prime.of(n) is not none)
  expect primes == [2, 3, 5, 7, 11, 13, 17, 19, 23, 29]
  expect Prime.of(largest_prime) is not none
  expect Prime.of(65_521 * 65_521) is none
}

test "modular arithmetic agrees with wide integers" (a: u32, b: u32) {
  primes: List<Prime> = [2, 3, 65_521, largest_prime]
  for prime in primes {
    field = Modulo { prime }
    expect field.is_zero(a) == (Int(a).gcd(prime) != 1)
    expect field.add(a, b) == (i128(a) + b) % prime
    expect field.multiply(a, b) == (i128(a) * b) % prime
    expect field.negate(a) == (-Int(a)).floor_mod(prime)
    if b % prime != 0 { expect (i128(field.divide(a, b)) * b) % prime == a % prime }
  }
}

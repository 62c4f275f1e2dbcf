import random

const largest_prime = 4_294_967_291

test "only an exact zero is a zero float" {
  floats = Floats {}
  expect floats.is_zero(0.0) and floats.is_zero(-0.0)
  expect not floats.is_zero(each(5e-324, -1.0, F64.infinity(), 0.0 / 0.0))
}

test "a modulus has to be prime" {
  primes = List.filled_by(30, n => u32(n)).filter(n => Prime.of(n) is not none)
  expect primes == [2, 3, 5, 7, 11, 13, 17, 19, 23, 29]
  expect Prime.of(largest_prime) is not none
  expect Prime.of(65_521 * 65_521) is none
}

test "modular arithmetic agrees with wide integers" (a: u32, b: u32) {
  primes: List<Prime> = [2, 3, 65_521, 2_147_483_647, largest_prime]
  for prime in primes {
    field = Modulo { prime }
    expect field.is_zero(a) == (Int(a).gcd(prime) != 1)
    expect field.add(a, b) == (i128(a) + b) % prime
    expect field.multiply(a, b) == (i128(a) * b) % prime
    expect field.negate(a) == (-Int(a)).floor_mod(prime)
    if b % prime != 0 { expect (i128(field.divide(a, b)) * b) % prime == a % prime }
    if b % prime != 0 {
      expect field.multiply(a, try field.exact_inverse(b)) == field.divide(a, b)
    }
  }
}

// The same arithmetic, with the trait's own way to add dense rows.
data Unvectorized<A: Arithmetic> { inner: A }

Unvectorized<A: Arithmetic> is Arithmetic {
  Value = A.Value

  fn is_zero(self, value: A.Value) -> Bool { @inner.is_zero(value) }
  fn add(self, a: A.Value, b: A.Value) -> A.Value { @inner.add(a, b) }
  fn multiply(self, a: A.Value, b: A.Value) -> A.Value { @inner.multiply(a, b) }
}

// The mask is full, empty or mixed in each word.
fn dense_row<A: Arithmetic>(
  arithmetic: A,
  values: [A.Value],
  edit rng: random.Rng,
) -> (List<A.Value>, List<u64>) {
  var mask = List.filled_by(3, _ => [u64.max_value(), u64.max_value(), 0, rng.next()][rng.below(4)])
  mask[2] &= 0xffff_ffff
  entries = values.filter(value => not arithmetic.is_zero(value))
  row = List.filled_by(160, at => {
    rng.choice(if bits.has(mask, at) { entries[..] } else { values }) else values[0]
  })

  (row, mask)
}

fn expect_same_dense_sum<A: Copy + Arithmetic of Shown>(
  arithmetic: A,
  values: [A.Value],
  seed: u64,
) {
  var rng = random.new(seed)
  (source, source_mask) = dense_row(arithmetic, values, edit rng)
  (target, target_mask) = dense_row(arithmetic, values, edit rng)
  for factor in values {
    var fast = copy target
    var fast_mask = copy target_mask
    var plain = copy target
    var plain_mask = copy target_mask
    arithmetic.add_dense_row(factor, source, source_mask, edit fast, edit fast_mask)
    Unvectorized { inner: arithmetic }.add_dense_row(
      factor,
      source,
      source_mask,
      edit plain,
      edit plain_mask,
    )
    expect fast_mask == plain_mask
    var passed = no_progress()
    bits.each(plain_mask, edit passed, at => { expect "{fast[at]}" == "{plain[at]}" })
  }
}

test "vectors of floats give the plain sums" (a: F64, b: F64, seed: u64) {
  values = [1.0, -1.0, 0.0, -0.0, 0.1, 5e-324, 1e308, F64.infinity(), 0.0 / 0.0, a, b]
  expect_same_dense_sum(Floats {}, values, seed)
}

test "vectors of remainders give the plain sums" (a: u32, b: u32, seed: u64) {
  primes: List<Prime> = [2, 3, 65_521, 2_147_483_647, 2_147_483_659, largest_prime]
  for prime in primes {
    values = [1, 0, prime - 1, prime, prime + 1, u32.max_value(), a, b, u32.wrap(seed) % prime]
    expect_same_dense_sum(Modulo { prime }, values, seed)
  }
}

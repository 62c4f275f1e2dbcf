#!/bin/sh
# A program with an arithmetic of its own proves the matrix's rules again, and can't be released
# unless that passes. This tries such programs. Run it from the top folder after changing a proof.
set -e
package=$(pwd)
scratch=$(mktemp -d)
trap 'rm -rf "$scratch"' EXIT

# Takes a name, the arithmetic's traits and a value. Its members come from standard input.
prove_importer() {
  members=$(cat)
  stet new "$scratch/$1" tool empty > /dev/null
  cd "$scratch/$1"
  rm -f src/*.tests
  stet add "$package" local/elimination > /dev/null 2>&1
  case $2 in
    *Field*) last="matrix.eliminate(pivot.row, pivot.column)" ;;
    *) last="matrix.retire_row(pivot.row)" ;;
  esac

  case $2 in
    *Measured*) suggest="matrix.suggest_stable_pivot()" ;;
    *) suggest="matrix.suggest_pivot((_, _, _) => true)" ;;
  esac

  case $2 in
    *Solvable*) solve="var factors = matrix.factor_reusing(matrix.factor())
  _ = factors.solve([$3, $3]) catch _ {}
  _ = factors.solve_transposed([$3, $3]) catch _ {}" ;;
    *) solve="" ;;
  esac

  cat > src/main.stet <<END
import local/elimination { Matrix }
import local/elimination/arithmetic { $2 }

data Own {}

Own is $2 {
$members
}

fn main() {
  var matrix = Matrix.new(2, 2, Own {})
  matrix.set(0, 0, $3)
  matrix.add(1, 1, $3)
  matrix.scale_row(0, $3)
  matrix.add_row(1, 0, $3)
  matrix.swap_rows(0, 1)
  matrix.swap_columns(0, 1)
  _ = matrix.retire_column(1)
  $solve
  while $suggest is some(pivot) { _ = $last }
  Console.print("{matrix.entry_count()}")
}
END
  echo "$1"
  stet prove
}

prove_importer whole_numbers Arithmetic 2 <<END
  Value = Int

  fn is_zero(self, value: Int) -> Bool { value == 0 }
  fn add(self, a: Int, b: Int) -> Int { a + b }
  fn multiply(self, a: Int, b: Int) -> Int { a * b }
END

prove_importer sizes "Arithmetic, Measured" -20 <<END
  Value = Int

  fn is_zero(self, value: Int) -> Bool { value == 0 }
  fn add(self, a: Int, b: Int) -> Int { a + b }
  fn multiply(self, a: Int, b: Int) -> Int { a * b }
  fn magnitude(self, value: Int) -> F64 { F64(value.abs()) }
  fn known_magnitude(self, value: Int) -> F64? { F64(value.abs()) }
END

prove_importer remainders "Arithmetic, Field, Solvable" 2 <<END
  Value = Int

  fn is_zero(self, value: Int) -> Bool { value == 0 }
  fn add(self, a: Int, b: Int) -> Int { (a + b) % 13 }
  fn multiply(self, a: Int, b: Int) -> Int { a * b % 13 }
  fn negate(self, value: Int) -> Int { (13 - value) % 13 }
  fn divide(self, dividend: Int, divisor: Int) -> Int { dividend * divisor.pow(11) % 13 }
  fn exact_inverse(self, divisor: Int) -> Int? { divisor.pow(11) % 13 }
  fn zero(self) -> Int { 0 }
  fn one(self) -> Int { 1 }
END

# The field with nine values, each of which owns memory.
prove_importer polynomials "Arithmetic, Field, Solvable" "[2, 1]" <<END
  Value = List<Int>

  fn is_zero(self, value: List<Int>) -> Bool { value[0] == 0 and value[1] == 0 }
  fn add(self, a: List<Int>, b: List<Int>) -> List<Int> { [(a[0] + b[0]) % 3, (a[1] + b[1]) % 3] }
  fn negate(self, value: List<Int>) -> List<Int> { value.map(term => (3 - term) % 3) }
  fn zero(self) -> List<Int> { [0, 0] }
  fn one(self) -> List<Int> { [1, 0] }

  fn multiply(self, a: List<Int>, b: List<Int>) -> List<Int> {
    [(a[0] * b[0] + 2 * a[1] * b[1]) % 3, (a[0] * b[1] + a[1] * b[0]) % 3]
  }

  fn divide(self, dividend: List<Int>, divisor: List<Int>) -> List<Int> {
    var quotient = copy dividend
    for _ in 0..7 { quotient = @multiply(quotient, divisor) }
    quotient
  }
END

prove_importer floats "Arithmetic, Field" 2.0 <<END
  Value = F32

  fn is_zero(self, value: F32) -> Bool { value.abs() < 1e-30 }
  fn add(self, a: F32, b: F32) -> F32 { a + b }
  fn multiply(self, a: F32, b: F32) -> F32 { a * b }
  fn negate(self, value: F32) -> F32 { -value }
  fn divide(self, dividend: F32, divisor: F32) -> F32 { dividend / divisor }
  fn known_magnitude(self, value: F32) -> F64? { F64(value.abs()) }
END

prove_importer rounding "Arithmetic, Field, Measured, Solvable" 2.0 <<END
  Value = F32

  fn is_zero(self, value: F32) -> Bool { value == 0.0 }
  fn add(self, a: F32, b: F32) -> F32 { a + b }
  fn multiply(self, a: F32, b: F32) -> F32 { a * b }
  fn negate(self, value: F32) -> F32 { -value }
  fn divide(self, dividend: F32, divisor: F32) -> F32 { dividend / divisor }
  fn magnitude(self, value: F32) -> F64 { F64(value.abs()) }
  fn zero(self) -> F32 { 0.0 }
  fn one(self) -> F32 { 1.0 }
END

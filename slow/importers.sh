#!/bin/sh
# A program with an arithmetic of its own proves the matrix's rules again, and can't be released
# unless that passes. This tries such programs. Run it from the top folder after changing a proof.
set -e
package=$(pwd)
scratch=$(mktemp -d)
trap 'rm -rf "$scratch"' EXIT

# Takes a name, the arithmetic's traits and a value. Its members come from standard input.
prove_importer() {
  members=$(cat)
  stet new "$scratch/$1" tool empty > /dev/null
  cd "$scratch/$1"
  rm -f src/*.tests
  stet add "$package" local/elimination > /dev/null 2>&1
  case $2 in
    *Field*) last="matrix.eliminate(pivot.row, pivot.column)" ;;
    *) last="matrix.retire_row(pivot.row)" ;;
  esac

  cat > src/main.stet <<END
import local/elimination { Matrix }
import local/elimination/arithmetic { $2 }

data Own {}

Own is $2 {
$members
}

fn main() {
  var matrix = Matrix.new(2, 2, Own {})
  matrix.set(0, 0, $3)
  matrix.add(1, 1, $3)
  matrix.scale_row(0, $3)
  matrix.add_row(1, 0, $3)
  matrix.swap_rows(0, 1)
  matrix.swap_columns(0, 1)
  _ = matrix.retire_column(1)
  while matrix.suggest_pivot((_, _, _) => true) is some(pivot) { _ = $last }
  Console.print("{matrix.entry_count()}")
}
END
  echo "$1"
  stet prove
}

prove_importer whole_numbers Arithmetic 2 <<END
  Value = Int

  fn is_zero(self, value: Int) -> Bool { value == 0 }
  fn add(self, a: Int, b: Int) -> Int { a + b }
  fn multiply(self, a: Int, b: Int) -> Int { a * b }
END

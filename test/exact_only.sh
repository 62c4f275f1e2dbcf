#!/bin/sh
# Checks that a program which asks floats for a rank, a determinant or a null space doesn't build.
set -e
mkdir -p tmp
for call in 'rank()' 'determinant()' 'free_columns()' 'null_vector(0)'; do
  cat > tmp/exact_only.stet <<END
import elimination { Matrix }
import elimination/arithmetic { Floats }

fn main() { _ = Matrix.new(1, 1, Floats {}).factor().$call }
END
  if output=$(stet check tmp/exact_only.stet 2>&1); then exit 1; fi
  echo "$output" | grep -q 'need an exact arithmetic'
done

rm tmp/exact_only.stet

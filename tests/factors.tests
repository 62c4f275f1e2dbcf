// Eliminates whole matrices in exact arithmetic, and multiplies the factors back together.
import elimination { Entry, Matrix, Step }
import random
import elimination/arithmetic { Modulo }

// With so few values, entries often cancel and many matrices are singular.
const prime = 5

fn random_matrix(edit rng: random.Rng) -> Matrix<Modulo> {
  (height, width) = (1 + rng.below(24), 1 + rng.below(24))
  var matrix = Matrix.new(height, width, Modulo { prime })
  for _ in 0..rng.below(150) {
    matrix.set(rng.below(height), rng.below(width), u32(rng.below(prime)))
  }

  matrix
}

fn entries(matrix: Matrix<Modulo>) -> List<Entry<u32>> {
  matrix.active_rows().flat_map(row => matrix.row(row))
}

// Each step adds its column of L, which has a 1 in the pivot's row, times its row of U.
fn product(steps: [Step<u32>]) -> Map<(Size, Size), u32> {
  var sums = Map<(Size, Size), u32>()
  for step in steps {
    for lower in step.multipliers + [Entry { ..step.pivot, value: 1 }] {
      for upper in step.others + [step.pivot] {
        edit sum = sums.get_or_insert((lower.row, upper.column), 0)
        sum = (sum + lower.value * upper.value) % prime
      }
    }
  }

  sums.filter((_, sum) => sum != 0)
}

test "L times U is the matrix, and no step creates more than was predicted" (seed: u64) {
  var rng = random.new(seed)
  var matrix = random_matrix(edit rng), steps = List<Step<u32>>()
  original = Map.of(entries(matrix), entry => ((entry.row, entry.column), entry.value))
  while matrix.suggest_pivot((_, _, _) => true) is some(pivot) {
    before = copy matrix
    costs = entries(before)
      .map(entry => (before.row(entry.row).size - 1) * (before.column(entry.column).size - 1))
    expect costs.min() == pivot.cost

    // In a field, no product of entries is zero, so the prediction is exact.
    steps.push(matrix.eliminate(pivot.row, pivot.column))
    created = entries(matrix).count(entry => not before.has(entry.row, entry.column))
    expect created == before.predict_pivot_growth(pivot.row, pivot.column) and created <= pivot.cost
  }

  expect matrix.entry_count() == 0 and product(steps) == original
}

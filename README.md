# elimination

An editable sparse matrix for equation solvers, as a Stet package. Each nonzero entry can be reached from its row and from its column, under an arithmetic that you pass in. It adds rows, predicts how many entries that will create, and suggests the pivots that are likely to create few.

To use it, run `stet add DIR local/elimination` in your project, where DIR is this folder.

```stet
import local/elimination { Matrix }
import local/elimination/arithmetic { Floats }

fn main() {
  var matrix = Matrix.new(2, 3, Floats {})
  matrix.set(0, 0, 1.0)  // 1 2 .
  matrix.set(0, 1, 2.0)
  matrix.set(1, 0, 3.0)  // 3 . 4
  matrix.set(1, 2, 4.0)

  Console.print("at most {matrix.predict_growth(target: 1, source: 0)} new")  // at most 1 new
  matrix.add_row(target: 1, source: 0, factor: -3.0)  // . -6 4
  for entry in matrix.row(1) { Console.print("column {entry.column} holds {entry.value}") }

  while matrix.suggest_stable_pivot() is some(pivot) {
    step = matrix.eliminate(pivot.row, pivot.column)
    Console.print("eliminated with {step.pivot.value}")
  }
}
```

demo/main.stet is a whole solver to start from.

## Calls

| To | Call |
|-|-|
| Read | `get`, `has`, `row`, `column`, `any_in_row`. Entries come in no particular order. |
| Count | `row_size` and `column_size` for one line's entries, `entry_count`, `row_count`, `column_count` |
| Edit an entry | `set`, `add`, `remove`. An entry that becomes zero vanishes. |
| Edit rows | `add_row(target, source, factor)`, `scale_row`, `swap_rows`, `swap_columns` |
| Retire a line | `retire_row` and `retire_column` take its entries out, and return them. `is_active_row` and `is_active_column` are then false. |
| See how full lines are | `rows_of_size(n)`, `columns_of_size(n)`. `active_rows` and `active_columns` go from the emptiest to the fullest. |
| Choose a pivot | `suggest_pivot((row, column, value) => …)` returns the cheapest entry that you accept. The cost is the number of other entries in its row times that in its column. |
| Choose one for floats | `suggest_stable_pivot(threshold = 0.1)` accepts entries that are at least that share of the largest in their row. |
| Eliminate | `eliminate(row, column)` clears the pivot's column, retires both its lines, and returns a `Step` with a row of U and a column of L. |
| Predict new entries | `predict_growth(target, source)` for `add_row`, and `predict_pivot_growth(row, column)` for `eliminate` |

Rows and columns are numbered from 0. These mistakes are checked on every call, and panic: a number that's out of range, writing to a retired line, adding a row to itself or from a retired row, and a pivot where there's no entry.

## Arithmetic

`Floats {}` works on F64, and `Modulo { prime: 7 }` on u32. Only an exact zero vanishes, so with floats, rounding can make a singular matrix look regular. Use an exact arithmetic to find a rank.

Your own needs three functions:

```stet
import local/elimination { Matrix }
import local/elimination/arithmetic { Arithmetic }

data Bits {}

Bits is Arithmetic {
  Value = Bool

  fn is_zero(self, value: Bool) -> Bool { not value }
  fn add(self, a: Bool, b: Bool) -> Bool { a != b }
  fn multiply(self, a: Bool, b: Bool) -> Bool { a and b }
}

fn main() {
  var matrix = Matrix.new(2, 1, Bits {})
  matrix.set(0, 0, true)
  matrix.set(1, 0, true)
  matrix.add_row(1, 0, true)
  Console.print("{matrix.entry_count()}")  // 1
}
```

`eliminate` also needs `Field`, which has `negate` and `divide`. `suggest_stable_pivot` needs `Measured`, which has `magnitude`.

## Speed

On average, reading or editing an entry takes constant time, and adding a row takes time in proportion to the source row, however long the target is. The search for a pivot starts at the emptiest lines, and stops once nothing else could be cheaper. It's exact, so it can take as long as reading the whole matrix, if you refuse many entries or the emptiest rows don't meet the emptiest columns.

bench/main.stet eliminates these matrices completely, on one core and in under 300 MB:

| Matrix | Rows | Entries in L and U | Time |
|-|-:|-:|-:|
| A diagonal, with a full row and a full column | 1,000,000 | 3.0 million | 0.2 s |
| The same with three full columns | 500,000 | 2.5 million | 0.1 s |
| A 300 by 300 mesh | 90,000 | 6.3 million | 3 s |
| A random band, where the search takes most of the time | 50,000 | 0.6 million | 3 s |

## What's proved

These hold for every call that returns.

- Reading a row and reading a column each give just the entries that `get` finds there, once each, so the two always agree.
- No stored value is one that the arithmetic calls zero.
- Editing an entry, adding or scaling a row, swapping, retiring and eliminating leave the right value in each place, and change no other.
- `rows_of_size` and `columns_of_size` list just the lines that have that many entries and aren't retired. A retired line stays retired and empty.
- `suggest_pivot` returns an entry that you accept, none that you accept is cheaper, and it returns none only if you accept none.
- `add_row` and `eliminate` never create more entries than were predicted just before, with nothing taken off for those that cancel.

The proofs are checked for a sample arithmetic that the prover supplies. That of `suggest_pivot` is for any set of accepted places, and takes it that your test changes nothing.

## What's only tested

- That a correct call never panics and always ends. The tests compare random edits with a dense matrix.
- That the steps from `eliminate` multiply back to the original matrix.
- That `suggest_stable_pivot` returns the cheapest entry that's large enough. It uses the same search, but remembers what it has measured, which the proof doesn't cover.
- `active_rows`, `active_columns` and `any_in_row`.
- The arithmetic of `Floats` and `Modulo`.

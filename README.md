# elimination

An editable sparse matrix for equation solvers, as a Stet package. Each nonzero entry can be reached from its row and from its column, under an arithmetic that you pass in. It solves equations, and checks every answer. For a solver of your own, it adds rows, predicts how many entries that will create, and suggests the pivots that are likely to create few.

To use it, run `stet add DIR local/elimination` in your project, where DIR is this folder.

```stet
import local/elimination { Matrix }
import local/elimination/arithmetic { Floats }

fn main() {
  var matrix = Matrix.new(2, 2, Floats {})
  matrix.set(0, 0, 2.0)  // 2 x + y = 4
  matrix.set(0, 1, 1.0)
  matrix.set(1, 0, 1.0)  // x + 2 y = 5
  matrix.set(1, 1, 2.0)

  var factors = matrix.factor()
  answer = factors.solve([4.0, 5.0]) catch refusal {
    match refusal {
      :nearly_singular => Console.print("the equations don't settle the unknowns")
      else => Console.print("{refusal}")
    }

    return
  }

  Console.print("{answer.unknowns}, with an error of {answer.error}")  // [1, 2], with an error of 0
}
```

demo/main.stet solves a small circuit.

## Solving

`matrix.factor()` takes a matrix of any shape, and leaves it as it was. Later edits don't reach the factors, which solve any number of right sides.

| To | Call |
|-|-|
| Solve | `factors.solve(right_side)` returns an `Answer`, with `unknowns` and an `error`, or fails with a `Refusal`. You can go on using the factors after one. |
| Solve the transpose | `solve_transposed(right_side)`, under the same rules |
| Set the tolerance | `solve(right_side, tolerance: 1e-9)`. It's from 0 to 1, and 1e-12 unless you give one. |
| See how strict the factors are | `factors.threshold` |
| Read the rank and the determinant | `rank()` and `determinant()`. The determinant is of the active rows and columns, in the order of their numbers. It's none if their counts differ, and one if both are zero. |
| Get a basis of the null space | `free_columns()` lists the active columns that have no pivot. `null_vector(column)` holds one at that column, and zero at the other free ones. |

Retired lines are no part of the system, but keep their places. A retired equation's right side is ignored, and a retired unknown is zero. Where there are many solutions you get one, in which the unknowns with no pivot are zero. A right side of the wrong length panics, and so do a tolerance that's out of range and the null vector of a column that isn't free.

**An arithmetic without magnitudes counts as exact,** as `Modulo` does. Its answers have the error 0, and its only refusal is `:no_solution(multipliers)`. That has a multiplier for each equation, such that the left sides sum to zero and the right sides don't.

**One with magnitudes rounds,** as `Floats` does. That spoils the rank, the determinant and the null space, so a program that asks for them doesn't build. An answer's error is the largest of these, over your original equations:

    |left side - right side| / (sum of |coefficients| * largest |unknown| in the answer + |right side|)

An equation that's met exactly has the error 0. You get an answer only if it's finite and its error is within the tolerance. Factoring starts at the matrix's own threshold. A poor answer is refined, and if that isn't enough, the system is factored again at 0.1, 0.5 and 1, where those are stricter. The stricter factors serve later solves. There are two refusals:

- `:inaccurate(best)` means that all of that failed. It has the best error reached, if any was finite.
- `:nearly_singular` means that the answer isn't all zeros, and would also pass for a right side of zeros, as with a current into a mesh that has no ground. It's refused at once, with no look for a more modest one.

### Reusing pivots

To factor a system again with new values, call `matrix.factor_reusing(earlier)`. It takes the earlier factors' pivots in the same order, which saves the search.

```stet
import local/elimination { Matrix }
import local/elimination/arithmetic { Floats }

fn main() {
  var matrix = Matrix.new(2, 2, Floats {})
  matrix.set(0, 0, 2.0)  // 2 x + y = 4
  matrix.set(0, 1, 1.0)
  matrix.set(1, 1, 1.0)  // k y = 4
  var factors = matrix.factor()

  for k in [2.0, 4.0] {
    matrix.set(1, 1, k)
    factors = matrix.factor_reusing(factors)
    Console.print("{factors.solve([4.0, 4.0]).unknowns}")  // [1, 2], and then [1.5, 1]
  }
}
```

The matrix needs as many rows and columns as the old one, and the same ones retired, or the call panics. Any entry may differ, and so may a `Modulo`'s prime. Neither the matrix nor the earlier factors change, and you get ordinary factors that share nothing with them. Their threshold starts at the higher of the two. If a solve made the earlier factors stricter, it's the stricter pivots that are reused.

Old pivots may not suit the new values:

- **One that's now zero is passed over,** and whatever is left at the end is searched.
- **So is one that's now tiny,** in arithmetic that rounds. That means under a millionth of the largest in its row, and under the threshold. If some column has no pivot, in the old factors or the new, being under the threshold is enough, since small pivots could make the solution huge.
- **If refining doesn't get an answer within the tolerance,** the solve searches afresh at the factors' threshold, before it tries stricter ones.
- **Pivots that create far too many entries are all given up** for a search. That's once there are over a million, and over twice as many as in the matrix and the last search's factors together.

### Limits

- **A small error doesn't promise close unknowns.** It says that the equations are nearly met. If they're nearly singular, very different answers meet them equally well.
- **Unknowns of very different scales may be refused,** since the largest one sets every equation's scale. So may values whose products overflow or underflow. Choose units that keep them alike.
- **Spare equations are checked, and not fitted.** With more equations than the rank, those that get pivots are solved, and rounding can leave another outside the tolerance even though they all agree.
- **The two sides are worked out in your arithmetic,** so the error itself is only as precise as that. With floats, a tolerance much below 1e-15 says little.

## Eliminating step by step

```stet
import local/elimination { Matrix }
import local/elimination/arithmetic { Floats }

fn main() {
  var matrix = Matrix.new(2, 3, Floats {})
  matrix.set(0, 0, 1.0)  // 1 2 .
  matrix.set(0, 1, 2.0)
  matrix.set(1, 0, 3.0)  // 3 . 4
  matrix.set(1, 2, 4.0)

  Console.print("at most {matrix.predict_growth(target: 1, source: 0)} new")  // at most 1 new
  matrix.add_row(target: 1, source: 0, factor: -3.0)  // . -6 4
  for entry in matrix.row(1) { Console.print("column {entry.column} holds {entry.value}") }

  while matrix.suggest_stable_pivot() is some(pivot) {
    step = matrix.eliminate(pivot.row, pivot.column)
    Console.print("eliminated with {step.pivot.value}")
  }
}
```

| To | Call |
|-|-|
| Read | `get`, `has`, `row`, `column`, `any_in_row`. Entries come in no particular order. |
| Count | `row_size` and `column_size` for one line's entries, `entry_count`, `row_count`, `column_count` |
| Edit an entry | `set`, `add`, `remove`. An entry that becomes zero vanishes. |
| Edit rows | `add_row(target, source, factor)`, `scale_row`, `swap_rows`, `swap_columns` |
| Retire a line | `retire_row` and `retire_column` take its entries out, and return them. `is_active_row` and `is_active_column` are then false. |
| See how full lines are | `rows_of_size(n)`, `columns_of_size(n)`. `active_rows` and `active_columns` go from the emptiest to the fullest. |
| Choose a pivot | `suggest_pivot((row, column, value) => …)` returns the cheapest entry that you accept. The cost is the number of other entries in its row times that in its column. |
| Choose one for floats | `suggest_stable_pivot()` accepts entries that are at least the threshold times the largest in their row. It uses the matrix's threshold, unless you pass another. |
| Set the threshold | `set_threshold(0.5)` takes a number from 0 to 1, at any time, and changes no entry. `matrix.threshold` reads it back. It starts at 0.1, and a copy keeps it. |
| Eliminate | `eliminate(row, column)` clears the pivot's column, retires both its lines, and returns a `Step` with a row of U and a column of L. |
| Predict new entries | `predict_growth(target, source)` for `add_row`, and `predict_pivot_growth(row, column)` for `eliminate` |

Rows and columns are numbered from 0. These mistakes are checked on every call, and panic: a number that's out of range, writing to a retired line, adding a row to itself or from a retired row, a pivot where there's no entry, and a threshold that isn't from 0 to 1.

## Arithmetic

`Floats {}` works on F64, and `Modulo { prime: 7 }` on u32. Only an exact zero vanishes, so with floats, rounding can make a singular matrix look regular. Use an exact arithmetic to find a rank.

**If you substitute by hand with floats, check your answer against the equations.** A stable pivot limits how much one step magnifies rounding errors, and over many steps they can still swamp the answer. A ring of 60 equations `2 x[i-1] + x[i] + 0.01 x[i+1] = b[i]` gets no digit right at the usual threshold, and nearly every digit at a threshold of 1. To raise the threshold, tell the matrix, which is far quicker than passing it to each suggestion:

```stet
import local/elimination { Matrix }
import local/elimination/arithmetic { Floats }

fn main() {
  var matrix = Matrix.new(60, 60, Floats {})
  for at in 0..60 {
    matrix.set(at, (at + 59) % 60, 2.0)
    matrix.set(at, at, 1.0)
    matrix.set(at, (at + 1) % 60, 0.01)
  }

  matrix.set_threshold(1.0)
  while matrix.suggest_stable_pivot() is some(pivot) {
    step = matrix.eliminate(pivot.row, pivot.column)
    Console.print("eliminated with {step.pivot.value}")
  }
}
```

Your own arithmetic needs three functions:

```stet
import local/elimination { Matrix }
import local/elimination/arithmetic { Arithmetic }

data Bits {}

Bits is Arithmetic {
  Value = Bool

  fn is_zero(self, value: Bool) -> Bool { not value }
  fn add(self, a: Bool, b: Bool) -> Bool { a != b }
  fn multiply(self, a: Bool, b: Bool) -> Bool { a and b }
}

fn main() {
  var matrix = Matrix.new(2, 1, Bits {})
  matrix.set(0, 0, true)
  matrix.set(1, 0, true)
  matrix.add_row(1, 0, true)
  Console.print("{matrix.entry_count()}")  // 1
}
```

`eliminate` also needs `Field`, which has `negate` and `divide`. `suggest_stable_pivot` needs `Measured`, which has `magnitude`. A call that meets a negative magnitude panics. `factor` needs `Field` and `Solvable`, which has `zero` and `one`, and assumes that multiplication commutes. If your arithmetic rounds, make it `Measured`. Otherwise it counts as exact, and a solve panics if it can find neither an exact answer nor evidence that there's none. If your arithmetic is generic, its `is Measured` line can't ask more of its type parameters than its `is Arithmetic` line does.

Three more members are optional, and only add speed: `known_magnitude`, `exact_inverse` and `add_dense_row`. `Floats` and `Modulo` have those that suit them, and arithmetic.stet says what each has to do. If you write your own `add_dense_row`, `stet prove` asks you to prove that it gives the usual sums. Giving a `known_magnitude` only asks the matrix to get stable pivots ready. They're judged by `magnitude`, so a slip in `known_magnitude` can cost time, but can't give a wrong pivot.

## Speed

bench/main.stet times a solver's whole job: assembling a system, and then suggesting, predicting and eliminating until no entry is left. These times are from a shared machine with AVX-512, and vary by a third or so from hour to hour.

| System | Rows | Entries in L and U | Four cores | One core | Memory |
|-|-:|-:|-:|-:|-:|
| A 300 by 300 mesh | 90,000 | 5.5 million | 0.7 s | 0.8 s | 70 MB |
| A 25 by 25 by 25 mesh | 15,625 | 5.3 million | 0.7 s | 1.3 s | 97 MB |
| A circuit with supply rails | 101,004 | 2.2 million | 1.0 s | 1.0 s | 72 MB |
| Random rows, modulo a prime | 10,000 | 2.0 million | 0.3 s | 0.5 s | 35 MB |
| The same, by `add_row` | 10,000 | 2.0 million | 0.6 s | 0.6 s | 38 MB |
| A diagonal, with a full row and a full column | 1,000,000 | 3.0 million | 0.5 s | 0.5 s | 281 MB |

- **Rows and columns are lists.** A line of up to 2,048 entries may be searched by reading it, and a longer one always has an index. So a small edit to a very long row stays cheap.
- **The part that's filling up is kept as a dense block,** where rows are added with vector instructions. A large block is shared among the cores, unless you set `STET_CORES=1`. The answers are the same to the last bit.
- **The next pivot is found as each elimination ends,** which is after `eliminate`, or once you've retired a row and retired or emptied a column. It's kept through swaps, until an entry or the threshold changes.
  - It serves `suggest_stable_pivot` at the matrix's own threshold, whatever that is. The circuit takes 1.2 times as long at 1 as at 0.1, and less below 0.1. At 0.1 itself, this needs a `known_magnitude`, which `Floats` has.
  - It serves `suggest_pivot`, with any test that accepts the pivot it found, if the matrix's threshold is 0. It does so too if the arithmetic has no magnitudes, like `Modulo`, or has no `known_magnitude` and is left at 0.1.

`factor` is that loop, on a copy of the matrix, and it keeps L, U and the equations. The 300 by 300 mesh is factored in 0.9 s, and then takes 40 ms for each right side. Where eliminating is very cheap, as in the last system above, the copies double the time. A solve that has to factor again takes that much longer, once. The circuit is nearly singular, and is refused in 1 to 2 s.

`factor_reusing` saves the search, and still does the eliminating. A 200 by 200 mesh for a wave equation takes 23 s afresh, and 1 s at each new frequency. The circuit takes half as long as afresh, and the 300 by 300 mesh nearly as long, since its search is quick.

These can be much slower:

- **Reuse saves nothing if many of the old pivots vanish,** as they do modulo a small prime, or at a frequency where values cancel exactly. It can then take a few times as long as `factor`.
- **Any other suggestion searches afresh,** which can take as long as reading the whole matrix. So a solve can take time in proportion to the square of its size. Left at 0.1, the circuit takes 20 s if each call passes a threshold of 0.001, 90 s if it passes 0.5, and 9 s by `suggest_pivot`.
- **So does the first one after an edit or a new threshold.** The circuit takes 30 s if small entries are removed after each step.
- **Finished rows that are left in are read again by each suggestion.** A solver that goes on editing them, as Gauss-Jordan does, can refuse their entries as pivots, but 30,000 rows then take 10 s.
- **A large mesh of floats is slow if its pivots can't keep its pattern symmetric,** since the search is exact and most cheap entries are then tiny. A 200 by 200 mesh takes 70 s with random values, and 30 s with one column retired beforehand, where it otherwise takes 0.3 s.
- **A swap moves each entry of its two lines.** Swapping each pivot into the corner makes the 300 by 300 mesh take 3 s, and it's much worse to move a very long line at every step.

## What's proved

These hold at any size, after any series of edits, and whether an entry is in a list or in the dense block. The claims are on the functions in elimination.stet, in the terms of terms/matrix.stet.

- **Rows and columns agree.** `row` and `column` each give just the entries that `get` finds there, once each. `has` and `any_in_row` speak of the same entries.
- **No zero is stored.** No entry is a value that the arithmetic calls zero.
- **Edits are right.** A new matrix is empty. Editing an entry, adding or scaling a row, swapping, retiring and eliminating leave the right value in each place, and change no other.
- **What's taken out is handed over.** Retiring a line returns its entries. A `Step` has the pivot, the rest of its row, and each multiplier that isn't zero, once each.
- **Sizes are right.** `row_size`, `column_size` and `entry_count` count the entries. `rows_of_size` and `columns_of_size` list just the lines of that size that aren't retired. `active_rows` and `active_columns` list each line that isn't retired once, from the emptiest to the fullest. A retired line stays retired and empty.
- **A suggested pivot is the cheapest.** `suggest_pivot` returns an entry that you accept, with its true cost. None that you accept is cheaper, and it returns none only if you accept none. That includes the pivot that's kept from the last elimination, which is never out of date.
- **So is a stable one.** `suggest_stable_pivot` does the same for the entries that are large enough, at the threshold that you pass or else at the matrix's own, whenever you set that. It returns a pivot as long as any entry is left.
- **The threshold is the one that you set.** It starts at 0.1. Setting it changes no entry, and no other call changes it.
- **Growth is never underestimated.** `add_row` and `eliminate` never create more entries than were predicted just before, with nothing taken off for those that cancel. A prediction counts only the empty places that the operation could fill.
- **The fast arithmetic is the plain one.** The vector code of `Floats` and `Modulo` gives what their `add` and `multiply` give, place by place.
- **Reading never panics,** if its row and column are in range. That's `get`, `has`, `row`, `column`, `any_in_row`, the sizes, the lists of lines, `is_active_row` and `is_active_column`.

The claims on solving are in factors.stet and reuse.stet, in the terms of terms/factors.stet.

- **Factors keep a true copy of your equations,** to check answers against. It has each entry of the matrix, and knows which lines are retired. No solve changes it, or lowers the factors' threshold.
- **So do reused factors.** They have the new matrix's equations and arithmetic, and start at the higher threshold. Old factors with other sizes or other retired lines are never accepted.
- **An exact answer is checked on every call,** against each equation that isn't retired. So is the evidence that there's no solution.
- **A rounded answer is checked on every call.** It's finite, and the error that comes with it is the one that the check measured, and is within your tolerance. It has also passed the check for a nearly singular answer.
- **A refusal that reports a best error leaves the factors' threshold at 1.** That the solve really refined its answer and tried stricter factors first is only tested.

So it's proved that no answer skips its checks. It's only tested that the checks work out their sums and errors rightly, that L and U are right, and that a solvable system gets an answer. With floats, passing the checks doesn't show that a solution exists: REVIEWS.md has meshes with no ground that pass them.

### Where the proofs stop

- They're about calls that return. Reading entries, editing one, scaling, swapping, predicting and suggesting are proved not to go on forever. That isn't proved of `add_row`, retiring or `eliminate`.
- Your arithmetic's functions have to give the same answer for the same arguments. So does a test that you pass to `suggest_pivot` or `any_in_row`, which is proved for every test that accepts a fixed set of places. If one of those panics, as by overflow, so does the call, and nothing is proved of that call.
- Nothing is assumed of what `known_magnitude` returns. One line in arithmetic.stet passes your `magnitude` to the searches, and the claims speak of what it passes. That this is the `magnitude` is proved for `Floats` and for one arithmetic whose `known_magnitude` is wrong, and tested for others.
- The values that `eliminate` leaves and its multipliers rely on `exact_inverse` being exact. proved.stet proves that for `Floats` and `Modulo`. Nothing checks it for your own arithmetic.
- A right value is the one that your arithmetic gives. Nothing is proved about how far floats round.

The first time that you run `stet prove` on a program with a claim or an arithmetic of its own, it proves the matrix's rules again for that program. That takes a minute or two on four cores. slow/importers.sh checks that it passes for six kinds of arithmetic, so run that after you change a proof here.

## What's only tested

- That a correct call to make, edit, predict, suggest, eliminate, factor, reuse or solve never panics. The code keeps its run-time guards there, so a slip would panic and not give a wrong answer. `stet add` counts those guards in its warning.
- That `add_row`, retiring, `eliminate` and solving always end.
- That an exact solve always finds an answer or the evidence, and that the rank, the determinant and the null space are the dense matrix's.
- That reuse takes the old pivots in order, passes over or gives up just those described above, and gives factors with the new matrix's rank and determinant.
- That an answer has a place for each unknown, and is zero where one is retired or has no pivot.
- That the measured error is the one defined above, over all the equations, even where its scale overflows or products underflow. It's compared with one that's worked out in big integers.
- That refining and stricter factors get an answer for the systems in the tests, that a refusal is of the right kind, and that the check for a nearly singular answer is the one described above.
- That the steps from `eliminate` multiply back to the original matrix.
- That `multiply` in `Modulo` gives the product's remainder, and `divide` undoes it.
- That ties between pivots are broken well, so that one-way rings of equations are solved accurately, and a mesh's equations can come in another order.
- That a solver which swaps lines, retires them by hand or sets a threshold seldom has to search afresh.
- That several cores give the same bits as one, and break ties between pivots in the same way.

The tests compare random edits with a dense matrix, and whole solves with a plain sparse one. test/full_size.sh checks the first five systems above at their full size, on one core and on several. test/thresholds.sh checks that the circuit and a band are solved about as quickly at other thresholds as at 0.1. test/solves.sh factors four of the systems at their full size, and a mesh with no ground, and times their solves and refusals. test/reuse.sh does the same with old pivots, for new values, frequencies and primes.

# Reviews

## 2027-01-09, at 5b97f70

I called the package from a program of my own, and checked its answers outside it.

- **Exact arithmetic:** 24,000 solves on random matrices of any shape up to 100 by 100, with edits, swaps, retired lines and unreduced values. Factors were fresh, or reused from other values and primes, from 2 to the largest u32. Every answer, evidence, rank, determinant and null vector was right.
- **Floats:** 12,000 random solves, fresh and reused, plain and transposed. Every answer was within its tolerance, when worked out in fractions. I also tried empty matrices, NaNs, extreme values, a caller's mistakes, and one core against four.
- **Large systems,** most with a known answer: 27 kinds, such as flow, incidence, power-law, dense, bordered and shuffled ones, and meshes with no ground.

### Bug: a current into a mesh with no ground gets an answer

**Input.** A 100 by 100 mesh of ten-ohm resistors, in `Floats`. Each pair of neighbors adds 0.1 to both their diagonal entries, and has -0.1 between them. Call `factor()`, and `solve` with 1 on the right side at node 0 and 0 elsewhere. The threshold and the tolerance are the usual ones.

**Right answer.** A refusal. The current has nowhere to go: the left sides sum to zero, and the right sides to 1. README.md gives "a current into a mesh that has no ground" as its example of `:nearly_singular`. The ticket that asked for solving began with "A mesh with no ground gives 4e13 volts".

**What it did.** It returned an answer, with -2.4e12 volts at node 0 and an error of 1.3e-15. Reused factors and `solve_transposed` give an answer too. So do these, with the same right side:

| With no ground | Volts at node 0 | Error |
|-|-:|-:|
| 300 by 300, ten ohms | -2.5e11 | 2.2e-15 |
| 400 by 400, one ohm | 1.1e11 | 2.4e-15 |
| Three nodes, with conductances of 1e-7 between 0 and 1, and 0.1 between 1 and 2 | 3.5e17 | 0 |

A 500 by 500 mesh with random conductances from 0.5 to 2, which is the current ticket's case 8 made larger, gets about 7e10 volts. Case 8 itself was refused for all of 20 seeds, and so were 70 by 70 at ten ohms and 350 by 350 at one ohm.

These answers meet the letter of the ticket's rule, since none would quite pass for a right side of zeros. So the owner may have to change that rule.

### Known gaps that could hurt a user, for the owner to decide

README.md or NOTES.md allows each of these, so I don't count them as bugs. Worst first:

1. **One large unknown lets wrong small ones through.** README.md says that different scales "may be refused", but not that they may be accepted when wrong. Take the ring `2 x[i-1] + x[i] + 0.01 x[i+1] = b[i]` with 50 equations, whose true answer is `x[i] = 1 + i % 7`. Add the unrelated equation `z = 1e12`, and an unknown is off by 0.16, with an error of 1e-13. With `z = 1` it's off by 3e-15. Likewise `x = 1e13`, `y = 1`, `y = 2` gets the answer (1e13, 2).
2. **A spare equation can get an easy system refused.** The rows `3 1`, `1 0.1` and `3 0.3`, with the right side (5, 1.2, 3.6), have the answer (1, 2). They're refused as inaccurate, with a best error of 0.14. So are the 101 equations `x[i-1] + 2 x[i] = b[i]` in 100 unknowns, for the true answer `x[i] = 0.1 * (1 + i % 7)`, with a best error of 1.
3. **A spare unknown can too, or can make the answer huge.** The n spline equations `(x[i] + 4 x[i+1] + x[i+2]) / 6 = 1`, in n + 2 unknowns, are met by all ones and are far from singular. With 40 equations the answer has unknowns of 2.6e11, and with 50 it's refused as nearly singular.
4. **A mesh with one constraint takes minutes to factor.** Give a 300 by 300 mesh of one-ohm resistors with no ground an extra row and column of ones, with nothing in the corner. That's the usual way to fix its mean voltage. `factor` took 114 s, and over 130 s on another run. It takes 1.4 s at a threshold of 0.001, and 0.6 s with 1e-6 in place of the ones, and both solve it well. README.md warns of slow meshes, but a user wouldn't know that this is one.
5. **A looser tolerance can turn an answer into a refusal.** A chain of 10,000 nodes, joined by one-ohm resistors and grounded by another at one end, has 1 on every right side. It's solved with an error of 0 at the usual tolerance, and refused as nearly singular at 1e-6.
6. **Reused and fresh factors don't refuse the same systems.** Factor the rows `. .`, `2 3` and `3 2`, and reuse that for `0.1 1`, `0.3 3` and `. 3`. `solve_transposed` refuses (0.7, 16) as nearly singular, where fresh factors give (7, 0, 3). It also happens the other way around.

## 2027-01-09, at 2af91b6

The last review was about `factor` and `solve` in the package's own arithmetics. So I looked at a user's own arithmetic, a user's own pivots, and what a refusal does to later solves.

- **Exact arithmetic:** 13,300 matrices, each after a run of random edits, eliminations and new thresholds. They were in bits, bytes of GF(256), 127-bit remainders, fractions and `Modulo`. Fresh and reused factors had a dense elimination's rank and determinant, and their answers and null vectors were right.
- **Arithmetic that rounds:** 8,000 such runs, in complex numbers and in floats with NaNs and infinities, never panicked. I also solved meshes in F32, and in floats that drop tiny values. The last review's bug shows in F32 too: a 100 by 100 mesh with no ground gets 946 volts, at a tolerance of 1e-6.
- **Importers:** README.md's five examples run. `stet prove` passes for programs in seven arithmetics, in about a minute each.
- **Speed:** about 100 timings of large systems, eliminated in their own order, in reverse, by partial pivoting or by `add_row`, or retired line by line. A wave mesh reused through 19 frequencies stayed quick and accurate.

### Bug 1: eliminating a diagonal in order takes six minutes

**Input.** A matrix of `Floats` has 1,000,001 rows and columns, with 0.01 all along its diagonal and ones in the rest of its last row and last column. Call `eliminate(k, k)` for each k from 0 up. Never ask for a suggestion, and leave the threshold alone.

**Right answer.** It should take under a second. Each step changes one entry and creates none, and README.md gives 0.5 s for a system of this shape and size. Its list of slow cases has none that fits a caller who chooses the pivots and swaps nothing.

**What it did.** It took 362 s. The same calls take 0.16 s after `set_threshold(0.0)`, or with 1 on the diagonal. The time grows with the square of the size:

| Diagonal entries of 0.01 | Full rows and columns | By | Time | For comparison |
|-:|-:|-|-:|-|
| 100,000 | 1 | `eliminate` | 4.5 s | 0.02 s with 1 on the diagonal |
| 100,000 | 1 | `add_row` and retiring | 4.4 s | 0.02 s with 1 on the diagonal |
| 100,000 | 20 | `eliminate` | 57 s | 0.3 s at a threshold of 0 |

### Bug 2: a current into an unconnected node takes three minutes to refuse

**Input.** A 300 by 300 mesh of `Floats` models a flow. Each row has 4 on the diagonal, -6 for the neighbors to its left and above, and 4 for those to its right and below. One more node has an empty row and an empty column. The mesh's right side has the true answer `x[i] = 1 + i % 7`. Factor it, and solve with 1 on the last node's right side.

**Right answer.** A refusal in a few seconds at most, since the last equation is `0 = 1`. Factoring takes 0.5 s, and with 0 there the solve takes 24 ms. README.md says that a solve which has to factor again "takes that much longer, once". The current ticket objects to another refusal for taking three minutes.

**What it did.** It refused the solve as inaccurate after 172 s. Reusing those factors for the same matrix then took 6.7 s, which is 14 times as long as factoring afresh.

Trying every stricter threshold is the documented rule, and README.md warns that some meshes are slow to factor. But this one is quick at the user's threshold, and no threshold could have helped.

### A known gap that could hurt a user, for the owner to decide

**One refused right side can spoil the factors for one that they had solved.** Factor the rows `3 0.3 .`, `-1 0.2 0.2`, `1 0.1 .` and `4 . -1`, in `Floats`.

1. (16.2, -3.2, 5.4, 15) gives (5, 4, 5) to within rounding, with an error of 0.
2. (3, 4, 4, 4) has no solution, and is rightly refused.
3. The first right side is now refused as inaccurate, with a best error of 0.13. Factors that reuse these refuse it too.

NOTES.md says that stricter factors are kept after a refusal, and README.md that spare equations may be refused, so I don't count it as a bug. But README.md also says that you can go on using the factors after a refusal, and a user wouldn't expect one bad right side to change the verdict on a good one. It's rare: it happened in 78 of three million random systems of up to 5 by 5. All 78 had a spare equation.

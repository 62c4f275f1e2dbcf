# Reviews

## 2027-01-09, at 5b97f70

I called the package from a program of my own, and checked its answers outside it.

- **Exact arithmetic:** 24,000 solves on random matrices of any shape up to 100 by 100, with edits, swaps, retired lines and unreduced values. Factors were fresh, or reused from other values and primes, from 2 to the largest u32. Every answer, evidence, rank, determinant and null vector was right.
- **Floats:** 12,000 random solves, fresh and reused, plain and transposed. Every answer was within its tolerance, when worked out in fractions. I also tried empty matrices, NaNs, extreme values, a caller's mistakes, and one core against four.
- **Large systems,** most with a known answer: 27 kinds, such as flow, incidence, power-law, dense, bordered and shuffled ones, and meshes with no ground.

### Bug: a current into a mesh with no ground gets an answer

**Input.** A 100 by 100 mesh of ten-ohm resistors, in `Floats`. Each pair of neighbors adds 0.1 to both their diagonal entries, and has -0.1 between them. Call `factor()`, and `solve` with 1 on the right side at node 0 and 0 elsewhere. The threshold and the tolerance are the usual ones.

**Right answer.** A refusal. The current has nowhere to go: the left sides sum to zero, and the right sides to 1. README.md gives "a current into a mesh that has no ground" as its example of `:nearly_singular`. The ticket that asked for solving began with "A mesh with no ground gives 4e13 volts".

**What it did.** It returned an answer, with -2.4e12 volts at node 0 and an error of 1.3e-15. Reused factors and `solve_transposed` give an answer too. So do these, with the same right side:

| With no ground | Volts at node 0 | Error |
|-|-:|-:|
| 300 by 300, ten ohms | -2.5e11 | 2.2e-15 |
| 400 by 400, one ohm | 1.1e11 | 2.4e-15 |
| Three nodes, with conductances of 1e-7 between 0 and 1, and 0.1 between 1 and 2 | 3.5e17 | 0 |

A 500 by 500 mesh with random conductances from 0.5 to 2, which is the current ticket's case 8 made larger, gets about 7e10 volts. Case 8 itself was refused for all of 20 seeds, and so were 70 by 70 at ten ohms and 350 by 350 at one ohm.

These answers meet the letter of the ticket's rule, since none would quite pass for a right side of zeros. So the owner may have to change that rule.

### Known gaps that could hurt a user, for the owner to decide

README.md or NOTES.md allows each of these, so I don't count them as bugs. Worst first:

1. **One large unknown lets wrong small ones through.** README.md says that different scales "may be refused", but not that they may be accepted when wrong. Take the ring `2 x[i-1] + x[i] + 0.01 x[i+1] = b[i]` with 50 equations, whose true answer is `x[i] = 1 + i % 7`. Add the unrelated equation `z = 1e12`, and an unknown is off by 0.16, with an error of 1e-13. With `z = 1` it's off by 3e-15. Likewise `x = 1e13`, `y = 1`, `y = 2` gets the answer (1e13, 2).
2. **A spare equation can get an easy system refused.** The rows `3 1`, `1 0.1` and `3 0.3`, with the right side (5, 1.2, 3.6), have the answer (1, 2). They're refused as inaccurate, with a best error of 0.14. So are the 101 equations `x[i-1] + 2 x[i] = b[i]` in 100 unknowns, for the true answer `x[i] = 0.1 * (1 + i % 7)`, with a best error of 1.
3. **A spare unknown can too, or can make the answer huge.** The n spline equations `(x[i] + 4 x[i+1] + x[i+2]) / 6 = 1`, in n + 2 unknowns, are met by all ones and are far from singular. With 40 equations the answer has unknowns of 2.6e11, and with 50 it's refused as nearly singular.
4. **A mesh with one constraint takes minutes to factor.** Give a 300 by 300 mesh of one-ohm resistors with no ground an extra row and column of ones, with nothing in the corner. That's the usual way to fix its mean voltage. `factor` took 114 s, and over 130 s on another run. It takes 1.4 s at a threshold of 0.001, and 0.6 s with 1e-6 in place of the ones, and both solve it well. README.md warns of slow meshes, but a user wouldn't know that this is one.
5. **A looser tolerance can turn an answer into a refusal.** A chain of 10,000 nodes, joined by one-ohm resistors and grounded by another at one end, has 1 on every right side. It's solved with an error of 0 at the usual tolerance, and refused as nearly singular at 1e-6.
6. **Reused and fresh factors don't refuse the same systems.** Factor the rows `. .`, `2 3` and `3 2`, and reuse that for `0.1 1`, `0.3 3` and `. 3`. `solve_transposed` refuses (0.7, 16) as nearly singular, where fresh factors give (7, 0, 3). It also happens the other way around.

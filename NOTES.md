# Notes

## Open questions
- **Should a stable pivot put accuracy before speed?** Here a tie goes to the diagonal wherever the pattern looks symmetric, and the usual threshold is 0.1. Some easy systems then get a wrong answer with no warning, such as the ring in README.md. Always giving a tie to the largest entry makes some meshes over 50 times slower. A usual threshold of 1 is the other choice, and creates more entries. Neither rules out such systems altogether.
- **May suggesting a pivot change the matrix?** Here it only reads, so that a caller's test can read the matrix too. So only one kind of suggestion can be got ready beforehand, and the others can take minutes where seconds would do (README.md, Speed). The alternative is for the suggestions to take `edit self`, or for a matrix to be given its threshold when it's made.
- **Does a stable pivot have to be the very cheapest?** SPEC.md says so, and it is. On a large mesh with no symmetry, that search takes most of the time, which can be minutes. Other solvers look at only the few emptiest rows, which could be offered as another call.
- **Does a retired row stay in the matrix?** SPEC.md doesn't say. Here its entries are taken out and handed to the caller, so that a column's entries, its count and a pivot's cost all speak of the same rows. A solver that goes on editing finished rows, as Gauss-Jordan does, can leave them in and refuse their entries as pivots. Each suggestion then reads the finished rows again, so 30,000 rows take 10 s.
- **Is growth the number of new entries, or the change in the total?** Here it's the number of new entries, with nothing taken off for those that cancel. That's the larger of the two, so the prediction covers both.

## Rules that must always hold
1. Reading by rows and reading by columns give me the same entries.
2. No entry is ever an exact zero of my arithmetic.
3. A row operation or a swap gives what it would on a dense matrix, and touches nothing else.
4. Every row and column is in the group for its number of entries, until I retire it. From then on it's empty, and in no group.
5. A suggested pivot is an entry that I accept, and no other that I accept has a lower product of other entries in its row and column. If I accept any entry, I get a suggestion.
6. An operation never creates more entries than were predicted for it.

## Other rules
- Retiring a row or a column a second time changes nothing, and returns no entries.
- A retired row or column can be read and swapped. It's still retired under its new number.
- Which of several equally cheap pivots is suggested isn't specified. It can depend on the edits that led to the matrix, but not on the number of cores.
- A factor goes on the left of each product, which matters only if multiplication doesn't commute.
- A NaN is stored like any other value, and counts as a stable pivot, so it shows in the answer.
- `Modulo` stores a value as it's given, and reduces sums and products. A multiple of the prime is zero.

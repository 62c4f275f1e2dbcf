# Notes

## Open questions
- **What if an old pivot doesn't suit the new values?** Any entry may differ, so it may now be zero or tiny. One that's zero, or under a millionth of the largest in its row, is passed over, and what's left at the end is searched. One that's only below the threshold is still taken, unless some column is free, since a new frequency puts thousands there, and passing over them made the wave mesh up to ten times slower. So the threshold of reused factors says where a search would start, and not that each pivot meets it. A solve makes up for that by searching afresh before it refuses an answer as inaccurate. README.md has the details.
- **Should old pivots be kept however many entries they create?** They're given up for a fresh search once they've more than doubled a large system's factors. Otherwise a diagonal's pivots would fill all of an arrow of 100,000 rows, and each reuse with a small prime would be slower than the last.

## Rules that must always hold
1. Reading by rows and reading by columns give me the same entries.
2. No entry is ever an exact zero of my arithmetic.
3. A row operation or a swap gives what it would on a dense matrix, and touches nothing else.
4. Every row and column is in the group for its number of entries, until I retire it. From then on it's empty, and in no group.
5. A suggested pivot is an entry that I accept, and no other that I accept has a lower product of other entries in its row and column. If I accept any entry, I get a suggestion.
6. An operation never creates more entries than were predicted for it.
7. Whatever threshold I tell a matrix, and whenever I tell it, a stable pivot is the cheapest entry that's large enough at the threshold that applies to that call.
8. A slip in my `known_magnitude` never gives me a wrong pivot unnoticed.
9. Every answer satisfies the equations that I factored: exactly, or within my tolerance if the arithmetic rounds.
10. In exact arithmetic, I'm told there's no solution only when there's none, and the rank, determinant and null space are the dense matrix's.
11. Reusing factors changes neither them nor my matrix, and later changes to either don't reach the new factors.

## Other rules
- Suggesting only reads the matrix, and no call settles for a pivot that isn't the very cheapest.
- Telling a matrix the threshold that it already has does nothing, so it's free at every step.
- Retiring a row or a column a second time changes nothing, and returns no entries.
- A retired row or column can be read and swapped. It's still retired under its new number.
- Which of several equally cheap pivots is suggested isn't specified. It can depend on the edits and thresholds that led to the matrix, but not on the number of cores.
- A factor goes on the left of each product, which matters only if multiplication doesn't commute.
- A NaN is stored like any other value, and counts as a stable pivot, so it shows in the steps.
- `Modulo` stores a value as it's given, and reduces sums and products. A multiple of the prime is zero.
- A solve whose right side or matrix holds a NaN or an infinity is refused as inaccurate at once, and isn't factored again. A NaN on a retired equation's right side is ignored.
- Stricter factors are kept even if the solve that needed them is refused.
- An answer is refused as nearly singular only if it's within the tolerance. At a tolerance of 1 every answer passes for a right side of zeros, so only one that's all zeros can be relied on to come back.
- A nearly singular answer is refused at once, even if other pivots would have given a modest one.
- An answer's error is worked out in my arithmetic. So `3 x = 1` passes in floats at a tolerance of 0, though no float is a third.
- Reuse goes by the numbers of rows and columns. After a swap, the old pivots stay at their old numbers, and so must the retired lines.
- What a product loses by falling below the smallest normal F64 counts toward its equation's error.
- The transpose of a complex matrix isn't conjugated.

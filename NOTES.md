# Notes

## Open questions
- **Should a nearly singular system be solved when it has a modest answer?** The benchmark's circuit has to be, but it's nearly singular. At every threshold, its factors give unknowns of 1e80 or more, which would pass for a right side of zeros and so are refused. No solver can find its true answer, since others fit the same right side as well. To keep both rules, such a solve first tries once more, with one entry added to the factors. That answer is judged like any other, on the original equations. For the circuit it's within the tolerance, but about one unknown in twenty isn't near the true one. If a refusal would be better, remove `anchored_answer`.
- **Is an answer's error worked out in my arithmetic, or exactly?** It's worked out in my arithmetic, since nothing else can add its values. So `3 x = 1` is met exactly in floats, and passes at a tolerance of 0, though no float is a third.

## Rules that must always hold
1. Reading by rows and reading by columns give me the same entries.
2. No entry is ever an exact zero of my arithmetic.
3. A row operation or a swap gives what it would on a dense matrix, and touches nothing else.
4. Every row and column is in the group for its number of entries, until I retire it. From then on it's empty, and in no group.
5. A suggested pivot is an entry that I accept, and no other that I accept has a lower product of other entries in its row and column. If I accept any entry, I get a suggestion.
6. An operation never creates more entries than were predicted for it.
7. Whatever threshold I tell a matrix, and whenever I tell it, a stable pivot is the cheapest entry that's large enough at the threshold that applies to that call.
8. A slip in my `known_magnitude` never gives me a wrong pivot unnoticed.
9. Every answer satisfies the equations that I factored: exactly, or within my tolerance if the arithmetic rounds.
10. In exact arithmetic, I'm told there's no solution only when there's none, and the rank, determinant and null space are the dense matrix's.

## Other rules
- Suggesting only reads the matrix, and no call settles for a pivot that isn't the very cheapest.
- Telling a matrix the threshold that it already has does nothing, so it's free at every step.
- Retiring a row or a column a second time changes nothing, and returns no entries.
- A retired row or column can be read and swapped. It's still retired under its new number.
- Which of several equally cheap pivots is suggested isn't specified. It can depend on the edits and thresholds that led to the matrix, but not on the number of cores.
- A factor goes on the left of each product, which matters only if multiplication doesn't commute.
- A NaN is stored like any other value, and counts as a stable pivot, so it shows in the steps.
- `Modulo` stores a value as it's given, and reduces sums and products. A multiple of the prime is zero.
- A solve whose right side or matrix holds a NaN or an infinity is refused as inaccurate at once, and isn't factored again. A NaN on a retired equation's right side is ignored.
- Stricter factors are kept even if the solve that needed them is refused.
- An answer is refused as nearly singular only if it's within the tolerance. At a tolerance of 1 every answer passes for a right side of zeros, so only one that's all zeros can be relied on to come back.
- The extra factors that look for a modest answer are made once for each threshold, so which answer a nearly singular system gets, or whether it gets one, can depend on earlier solves.
- What a product loses by falling below the smallest normal F64 counts toward its equation's error.
- The transpose of a complex matrix isn't conjugated.

# Notes

## Open questions
None.

## Rules that must always hold
1. Reading by rows and reading by columns give me the same entries.
2. No entry is ever an exact zero of my arithmetic.
3. A row operation or a swap gives what it would on a dense matrix, and touches nothing else.
4. Every row and column is in the group for its number of entries, until I retire it. From then on it's empty, and in no group.
5. A suggested pivot is an entry that I accept, and no other that I accept has a lower product of other entries in its row and column. If I accept any entry, I get a suggestion.
6. An operation never creates more entries than were predicted for it.
7. Whatever threshold I tell a matrix, and whenever I tell it, a stable pivot is the cheapest entry that's large enough at the threshold that applies to that call.
8. A slip in my `known_magnitude` never gives me a wrong pivot unnoticed.

## Other rules
- Suggesting only reads the matrix, and no call settles for a pivot that isn't the very cheapest.
- A matrix's threshold is 0.1 until I tell it another, from 0 to 1. That changes no entry, and a copy keeps it.
- Retiring a row or a column a second time changes nothing, and returns no entries.
- A retired row or column can be read and swapped. It's still retired under its new number.
- Which of several equally cheap pivots is suggested isn't specified. It can depend on the edits that led to the matrix, but not on the number of cores.
- A factor goes on the left of each product, which matters only if multiplication doesn't commute.
- A NaN is stored like any other value, and counts as a stable pivot, so it shows in the answer.
- `Modulo` stores a value as it's given, and reduces sums and products. A multiple of the prime is zero.

# Notes

## Open questions
- **May a generic arithmetic be `Measured` for only some of its parameters?** One that says `Wrapper<A: Arithmetic> is Arithmetic` and also `Wrapper<A: Measured> is Measured` doesn't build, though the ticket that asked for rule 8 also asked that every correct program still should. It needs the same bounds on both lines, or two types. That's the price of reaching `magnitude` from calls that work for any arithmetic, which keeps rule 8 in every build. The other way is a claim that `known_magnitude` equals `magnitude`. That only protects a program that's proved, and refuses honest ones, such as `F64(value).abs()` beside `F64(value.abs())`.

## Rules that must always hold
1. Reading by rows and reading by columns give me the same entries.
2. No entry is ever an exact zero of my arithmetic.
3. A row operation or a swap gives what it would on a dense matrix, and touches nothing else.
4. Every row and column is in the group for its number of entries, until I retire it. From then on it's empty, and in no group.
5. A suggested pivot is an entry that I accept, and no other that I accept has a lower product of other entries in its row and column. If I accept any entry, I get a suggestion.
6. An operation never creates more entries than were predicted for it.
7. Whatever threshold I tell a matrix, and whenever I tell it, a stable pivot is the cheapest entry that's large enough at the threshold that applies to that call.
8. A slip in my `known_magnitude` never gives me a wrong pivot unnoticed.

## Other rules
- Suggesting only reads the matrix, and no call settles for a pivot that isn't the very cheapest.
- Telling a matrix the threshold that it already has does nothing, so it's free at every step.
- Retiring a row or a column a second time changes nothing, and returns no entries.
- A retired row or column can be read and swapped. It's still retired under its new number.
- Which of several equally cheap pivots is suggested isn't specified. It can depend on the edits and thresholds that led to the matrix, but not on the number of cores.
- A factor goes on the left of each product, which matters only if multiplication doesn't commute.
- A NaN is stored like any other value, and counts as a stable pivot, so it shows in the answer.
- `Modulo` stores a value as it's given, and reduces sums and products. A multiple of the prime is zero.

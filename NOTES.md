# Notes

## Open questions
- Do names that tie on letters, accents and case count as equal? SPEC.md doesn't say. Here their
  spelling decides, by code point, so that an atlas comes out the same whatever order its names
  were typed in. A caller who wants the tie can ask for a shallower level.
- Can a nation have numerals of its own? Here a digit is one of 0 to 9, in every nation.

## Rules that must always hold
1. Comparing two names gives the same answer as comparing their full keys.
2. Three names never form a cycle, whatever characters they have, even ones that the rules never
   mention.
3. Names are filed as the nation's rules say: the longest contraction wins, an expansion counts as
   its parts, and any difference of letter outweighs accents, which outweigh case.
4. Gate 9 comes before Gate 10, however many digits the numbers have.
5. Malformed or contradictory rules are refused, with the line and column at fault.
6. Sorting loses no name, half a million take seconds at most, and a comparison never allocates.

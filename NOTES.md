# Notes

## Open questions
- May an allowed range move backward? SPEC.md only says that it moves. For now it may: the answers
  stay right, and each step backward costs a new search.
- Which split wins when two ways of combining the curves tie? For now the curve that needn't be
  convex plays the partners, so the split that takes least from it wins.
- May a search's answer change, on costs that break the condition? SPEC.md promises nothing there.
  For now it may not: the searches make the plain version's comparisons, which limits their speed.
- Should curves of floats be combined too? For now they must be Ints, since rounded sums can break
  the uncrossing condition.

## Rules that must always hold
1. When uncrossing never costs more, I get the partner that a full scan would give me, and the
   earliest one if several tie.
2. Without allowed ranges, the calls of my cost function grow only in proportion to my lists.
3. An item never gets a partner outside its allowed range, and I'm never asked to price such a pair.
4. Each point of a combined curve is the cheapest way to split that amount. If my curve isn't
   convex, I'm told so, and get no wrong answer.
5. The check passes only if the condition holds, and a failed check names four pairings that
   really break it.

## Other rules
- There must be one range for each item, with 0 <= start <= end <= the number of partners. A range
  that reaches past the list is refused, and not trimmed.
- With no items, a search returns an empty list, even if there are no partners.
- If the cost function fails on several pairs, a call passes on the failure that the plain version
  meets first. One that can't fail may be given the pairs in another order.
- Combining with an empty curve gives an empty one. The first curve still has to be convex.
- If several sets of four pairings break the condition, the check names one with the earliest two
  neighboring partners.

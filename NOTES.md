# Notes

## Open questions
None.

## Rules that must always hold
1. When uncrossing never costs more, I get the partner that a full scan would give me, and the
   earliest one if several tie.
2. Without allowed ranges, the calls of my cost function grow only in proportion to my lists.
3. An item never gets or keeps a partner outside its allowed range, and I'm never asked to price
   such a pair.
4. Each point of a combined curve is the cheapest way to split that amount. If my curve isn't
   convex, I'm told so, and get no wrong answer.
5. The check passes only if the condition holds, and a failed check names four pairings that
   really break it.
6. Using the package never stops me from proving and releasing claims that don't depend on its
   answers. That takes seconds, with any call, any count and any cost function. It leaves out
   `never panics`, `must not panic` and `terminates` on a caller, which rest on the search's own
   proof.
7. With ranges, a call's time grows at most in proportion to my lists and the allowed pairs, however
   many pairs are forbidden. That leaves out a cutting with a count, which has rule 16.
8. A search never returns answers after my cost function gave it an infinite or NaN number. It tells
   me the pair. Only `cheapest_unexamined` doesn't look.
9. However my ranges move, a search's calls of my cost function stay within 15 (n + m) d, for n
   items and m partners, where m has d binary digits. When the allowed pairs meet the condition,
   each item gets what a scan of its range would give, with ties going to the earliest.
10. Whatever my costs, a call for a cutting that succeeds gives one exactly when one is allowed. It
    covers every item once, keeps to my ranges and count, and shows true costs. I'm never asked to
    price an empty or forbidden stretch.
11. When my stretches meet the condition, I get the cutting that trying them all would give. Of
    those that tie, it's the one whose last stretch starts earliest, and then likewise for the
    stretch before it, and so on.
12. To cut n items, my function is called at most 50n times, or 20kn with a count of k.
13. A replan runs a search, to which rules 1 and 9 apply. An item then keeps its current partner, if
    its range allows that, unless the search's saves more than the margin. So when the condition
    holds, no item pays more than the margin above its cheapest partner.
14. Every cost that a replan shows is that pair's true cost.
15. A replan makes at most one more evaluation for each item than the search alone. Those come on
    top of rule 9's limit.
16. With a count, a cutting is quick whenever each cut has only a few places where it could fall.
    With any count, its memory stays in proportion to my list.

## Other rules
- Ranges of partners may move backward, and curves hold only whole numbers.
- When two splits tie, the one that takes least from the other curve wins.
- On costs that break the condition, a search's answers or a cutting may change from one version to
  the next. Each is still allowed, and at its true cost.
- A search needs one range for each item, with 0 <= start <= end <= the number of partners. A
  range that reaches past the list is refused, and not trimmed.
- With no items, a search returns an empty list, even if there are no partners.
- If the cost function fails on several pairs, a search or a check passes on the failure that the
  plain version meets first. One that can't fail may be given the pairs in another order.
- If several priced pairs aren't finite, a search may name any of them. It stops at the one it
  names.
- Combining with an empty curve gives an empty one. The first curve still has to be convex.
- If several sets of four pairings break the condition, the check names one with the earliest two
  neighboring partners.
- A cutting's refusals come in this order: a negative number of items, a negative count, the number
  of ranges, their bounds, and their direction. All come before the none for a count above n.
- A cutting's empty ranges have to be in bounds too. If a range moves backward, the item at fault is
  the later of the two.
- A stretch may be priced more than once, and in any order. The first failure is passed on.
- A replan's refusals come in this order: a negative margin, the number of current partners, their
  positions, and then the search's own. So with no partners, any current partner is refused as such.
- A replan prices current partners after its search, in the items' order, and passes on the first
  failure. It doesn't price one that the search chose.
- On costs that break the condition, a current partner that's cheaper than the search's is kept.

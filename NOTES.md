# Notes

## Rules that must always hold
Here there are n items and m partners, and m has d binary digits.

1. When the allowed pairs meet the uncrossing condition, a search gives each item the partner that a
   full scan of its range would give, and the earliest one if several tie.
2. A replan runs a search, and each item then keeps its current partner, if its range allows that,
   unless the search's saves more than the margin. So when the condition holds, no item pays more
   than the margin above its cheapest partner.
3. Whatever my costs, a call for a cutting that succeeds gives one exactly when one is allowed, and
   it covers every item once. When my stretches meet the condition, it's the one that trying them
   all would give. Of those that tie, that's the one whose last stretch starts earliest, and then
   likewise for the stretch before it, and so on.
4. Each point of a combined curve is the cheapest way to split that amount. If my curve isn't
   convex, I'm told so, and get no wrong answer.
5. The check passes only if the condition holds, and a failed check names four pairings that
   really break it.
6. Whatever my costs, an answer keeps to my ranges and my count, and every cost that it shows is
   true. I'm never asked to price a forbidden pair, or an empty or forbidden stretch.
7. A search never returns answers after my cost function gave it an infinite or NaN number. It tells
   me the pair. Only `cheapest_unexamined` doesn't look.
8. The calls of my cost function are limited. A search without ranges makes a number in proportion
   to my lists, and one with ranges at most 15 (n + m) d, however they move. A replan makes at most
   one more for each item than its search alone. A cutting makes at most 50n, or 20kn with a count
   of k.
9. With ranges, a call's time grows at most in proportion to my lists and the allowed pairs, however
   many pairs are forbidden. The exception is a cutting with a count, which is quick whenever each
   cut has only a few places where it could fall. With any count, its memory stays in proportion to
   my list.
10. Using the package never stops me from proving and releasing claims that don't depend on its
    answers. That takes seconds, with any call, any count and any cost function. It leaves out
    `never panics`, `must not panic` and `terminates` on a caller, which rest on the search's own
    proof.

## Other rules
- On costs that break the condition, a search's answers or a cutting may change from one version to
  the next.
- With no items, a search returns an empty list, even if there are no partners.
- If the cost function fails on several pairs, a search or a check passes on the failure that the
  plain version meets first. One that can't fail may be given the pairs in another order.
- If several priced pairs aren't finite, a search may name any of them. It stops at the one it
  names.
- Combining with an empty curve gives an empty one. The first curve still has to be convex.
- If several sets of four pairings break the condition, the check names one with the earliest two
  neighboring partners.
- A cutting's refusals come in this order: a negative number of items, a negative count, the number
  of ranges, their bounds, and their direction. All come before the none for a count above n.
- If a cutting's range moves backward, the item at fault is the later of the two.
- A stretch may be priced more than once, and in any order.
- A replan's refusals come in this order: a negative margin, the number of current partners, their
  positions, and then the search's own. So with no partners, any current partner is refused as such.
- A replan prices current partners after its search, in the items' order, and passes on the first
  failure. It doesn't price one that the search chose.
- On costs that break the condition, a current partner that's cheaper than the search's is kept.

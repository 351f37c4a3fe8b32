# Reviews

## 2027-01-09, of 193497d
**No bug found.** I tried these from programs that import the package:

- Both searches and both replans against a full scan, on 30,000 inputs of up to 5,000 items, with
  many ties, seven layouts of ranges and margins up to the largest Int. I counted the evaluations,
  and watched for forbidden pairs.
- 100,000 cuttings, with and without a count, and 30,000 pairs of curves, against slow versions.
  Some curves were long enough for several cores, and some were near the ends of an Int.
- The check on 600,000 sets of four floats, tiny and huge, against exact fractions.
- Extreme positions, ranges and counts, items that can't be copied, cost functions that sleep or
  whose failures have the package's own names, calls in constants, and JavaScript and Wasm builds.
- Releasing importers that have claims: one with all ten calls, one whose cost function recurses,
  and two whose costs come from other calls of the package. The README's example tests pass too.
- Replans of a million items in eight layouts of ranges. Each took under a second.

### For the owner to decide
All of these are within what README.md says, but could hurt a user.

1. **A cutting with a large count takes minutes, even when its ranges leave one choice.** Take
   200,000 orders and trucks that hold four, so item i's range is from max(0, i - 3) to i + 1. A
   stretch costs its length squared, plus 100. With `count: 50_000`, only one cutting is allowed.
   The call finds it in 278 s and 33.7 billion evaluations, though just 799,994 stretches are
   allowed. With no count it finds one of the same total in 21 ms. Twice the orders take four times
   as long. That's within rule 12's 20kn, which the ticket asked for, so I don't call it a bug. But
   rule 7 of NOTES.md says that with ranges "a call's" time follows the allowed pairs. Is that rule
   meant to cover cuttings?
2. **A new site that's added at the end of the list can get a far partner, without warning.** Sites
   lie at km 2, 10, 31, 38 and 1, depots at 0, 20 and 40, and the cost is the distance. With the
   current partners 0, 0, 2, 2 and none, and a margin of 2, `replan` gives the new site depot 2, at
   39. Depot 0 costs 1. The list is out of order, so it breaks the condition, which isn't checked.
   But it's an easy slip in a replan: the README's example has its new site last, and that section
   never says that a new site has to go in its place along the road.
3. **A huge cost for "out of reach" hides cheaper partners, without warning.** Sites are 40 and 60,
   depots are 2, 22, 42 and 62, and any distance over 10 costs 1,000,000. `cheapest` and `replan`
   give the first site depot 0 at 1,000,000, where depot 2 costs 2. `cheapest_unexamined` does the
   same with an infinity in a tuple. README.md warns of both.
4. **A replan moves an item whose range forbids its current partner, whatever that costs.** A site
   at 10 has depot 0, at 10, and its range allows only depot 1, at 500. With a margin of 1,000 it
   moves, and pays 490 where it paid 0. This is NOTES.md's first open question. I'd keep it so.

Two other gaps did no harm when I tried them. On 1.3 million answers with rounded float costs, none
was dearer than a scan's by more than rounding. And on ranges built to be costly, `replan_within`
used at most two thirds of 15 (n + m) d, which bears on NOTES.md's second open question.

# Reviews

## 2027-01-09, of 193497d
**No bug found.** I tried these from programs that import the package:

- Both searches and both replans against a full scan, on 30,000 inputs of up to 5,000 items, with
  many ties, seven layouts of ranges and margins up to the largest Int. I counted the evaluations,
  and watched for forbidden pairs.
- 100,000 cuttings, with and without a count, and 30,000 pairs of curves, against slow versions.
  Some curves were long enough for several cores, and some were near the ends of an Int.
- The check on 600,000 sets of four floats, tiny and huge, against exact fractions.
- Extreme positions, ranges and counts, items that can't be copied, cost functions that sleep or
  whose failures have the package's own names, calls in constants, and JavaScript and Wasm builds.
- Releasing importers that have claims: one with all ten calls, one whose cost function recurses,
  and two whose costs come from other calls of the package. The README's example tests pass too.
- Replans of a million items in eight layouts of ranges. Each took under a second.

### For the owner to decide
All of these are within what README.md says, but could hurt a user.

1. **A cutting with a large count takes minutes, even when its ranges leave one choice.** Take
   200,000 orders and trucks that hold four, so item i's range is from max(0, i - 3) to i + 1. A
   stretch costs its length squared, plus 100. With `count: 50_000`, only one cutting is allowed.
   The call finds it in 278 s and 33.7 billion evaluations, though just 799,994 stretches are
   allowed. With no count it finds one of the same total in 21 ms. Twice the orders take four times
   as long. That's within rule 12's 20kn, which the ticket asked for, so I don't call it a bug. But
   rule 7 of NOTES.md says that with ranges "a call's" time follows the allowed pairs. Is that rule
   meant to cover cuttings?
2. **A new site that's added at the end of the list can get a far partner, without warning.** Sites
   lie at km 2, 10, 31, 38 and 1, depots at 0, 20 and 40, and the cost is the distance. With the
   current partners 0, 0, 2, 2 and none, and a margin of 2, `replan` gives the new site depot 2, at
   39. Depot 0 costs 1. The list is out of order, so it breaks the condition, which isn't checked.
   But it's an easy slip in a replan: the README's example has its new site last, and that section
   never says that a new site has to go in its place along the road.
3. **A huge cost for "out of reach" hides cheaper partners, without warning.** Sites are 40 and 60,
   depots are 2, 22, 42 and 62, and any distance over 10 costs 1,000,000. `cheapest` and `replan`
   give the first site depot 0 at 1,000,000, where depot 2 costs 2. `cheapest_unexamined` does the
   same with an infinity in a tuple. README.md warns of both.
4. **A replan moves an item whose range forbids its current partner, whatever that costs.** A site
   at 10 has depot 0, at 10, and its range allows only depot 1, at 500. With a margin of 1,000 it
   moves, and pays 490 where it paid 0. This is NOTES.md's first open question. I'd keep it so.

Two other gaps did no harm when I tried them. On 1.3 million answers with rounded float costs, none
was dearer than a scan's by more than rounding. And on ranges built to be costly, `replan_within`
used at most two thirds of 15 (n + m) d, which bears on NOTES.md's second open question.

## 2027-01-09, of 4bfdae0
**One bug found,** in what an importer can prove. I found no wrong answer on costs that meet the
condition.

### Bug: a cutting with a count stops an importer from releasing a claim about its own variable
This program pays for each price, and claims that it stays within its budget. Put it in a new
project that adds the package, and run `stet release`.

```stet
import local/best_partners { cheapest_cutting }

data OverBudget {}

fn quotes_bought(orders: Int) -> Int {
  claim if succeeds { result <= 1000 }

  var bought = 0
  _ = cheapest_cutting(orders, (start, end) => {
    invariant bought <= 1000

    if bought == 1000 { fail OverBudget {} }
    bought += 1
    (end - start) * (end - start) + 2
  }, count: 4)

  bought
}

fn main() { Console.print("{quotes_bought(5)}") }
```

- **The right answer** is a release, in seconds, that prints 24. The claim is true however the
  package calls the function, and depends on none of its answers. NOTES.md's rule 6 promises that
  for "any call and any cost function", and this isn't one of its three exceptions. README.md's
  "Your own claims" says the same.
- **What it did:** after about a minute, `release: FAILED: 2 claims aren't proved`, for the claim
  and the invariant. Of the invariant it says "the prover can't see every call of that closure".
  `stet prove --thorough` fails too, and so does a release with `cheapest_cutting_within`. A plain
  counter, with `invariant calls >= 0`, fails in the same way.
- **For comparison,** the program is released if `count: 4` is left out, or if the call is
  `cheapest`. The same claim is also proved beside `replan_within`.
- **A user can get around it** by putting the rule in a type, as in `var bought: Quotes`, where
  `type Quotes = Int where 0 <= it <= 1000`, and dropping the invariant. README.md doesn't say so.

### For the owner to decide
The last review's four are still open. Here's one more.

5. **With float costs, one item's large fee gives other items far partners, without warning.** Sites
   lie at km 38, 39 and 41, and depots at 0, 20 and 40. The cost is the distance, and the middle
   site also has a fixed fee. With F32 costs and a fee of a billion, `cheapest` gives the *first*
   site depot 1, at 18, where depot 2 costs 2. With F64 costs and a fee of 1e18, it gives depot 0,
   at 38. Among 1,000 random sites and 100 depots, a fee of 1e30 on site 511 gave 254 others the
   wrong depot, by up to 252 km. The rounded costs break the condition, so I don't call it a bug.
   But README.md says that the condition holds "even with a fixed fee for each item", and that
   rounding breaks it "by a hair". That's a hair of the largest cost, and it can fall on the
   smallest.

### What else I tried
All of it was from programs that import the package, and none of it went wrong.

- Twelve types of cost, out to the ends of the whole-number ones: u8, i8, u16, i32, u32, u64, Int,
  i128, F32, a Decimal, a distinct Int and Duration. I compared the three searches with a scan on
  3,600 inputs, and the check with exact sums on 1.6 million sets of four.
- About 80 small importers, with other kinds of claim beside the calls: rules on effects, inside
  and outside the cost function, a `proved require` in it, types' claims, loops, `terminates` and
  the `must` lines. Apart from the bug, three weren't proved. One lacked its invariant, one was
  `terminates` beside `combine`, as README.md warns, and one was a `same as` that compares answers.
- Five of the `with_proofs` calls that no script imports. Each proved a claim about its answers in
  about a minute or less. That a site gets its nearest depot took one step and `--thorough`.
- Cost functions that give a new answer on every call, up to the ends of an Int, and 10,000 that
  fail at a random call. Nothing panicked, and nothing was priced after a failure.
- 240 cuttings of a million items, with eight layouts of ranges, six kinds of cost, and no count or
  one of 1, 3, n - 3 or n. Each that was found covered its list, in its ranges, at true costs. The
  slowest took 7 s on a busy machine.
- 280 lopsided, flat or spiky pairs of curves of up to 4 million points, with a scan of 12 amounts
  in each, and 16 tasks that call `combine` at once.
- A search of 20 million by 20 million, checks of 5 million by 2, and the demo.

# Best partners in order

This Stet package finds every item's cheapest partner in a second ordered list, without pricing
every pair. Matching a million sites to a million depots along a road takes about 7 million
evaluations of your cost function, where a full scan would take a trillion. The same method, which
is called SMAWK, also does a few related jobs.

| If you want to | Call |
|-|-|
| Give each item its cheapest partner | `cheapest(items, partners, cost)` |
| Do that with costs that can only be compared, such as tuples | `cheapest_unexamined(items, partners, cost)` |
| Keep today's partners unless moving is worth it | `replan(items, partners, current, margin, cost)` |
| Cut one list into its cheapest stretches, such as loads or lines | `cheapest_cutting(size, cost)` |
| Split each amount between two cost curves | `combine(convex, other)` |
| Check on a small input that your costs suit the method | `find_violation(items, partners, cost)` |

To allow only some pairs, call `cheapest_within`, `replan_within`, `cheapest_cutting_within` or
`find_violation_within`. They take a range for each item, after the lists or the size.

## Getting started
Make a project, and add the package to it:

```sh
stet new roads tool empty
cd roads
stet add PATH_TO_THIS_FOLDER local/best_partners
```

Put this in src/main.stet:

```stet
import local/best_partners { cheapest, find_violation }

fn distance(site: Int, depot: Int) -> Int { (site - depot).abs() }

fn main() {
  // Both lists are in order along the road.
  sites = [2, 10, 31]
  depots = [0, 20, 40]

  // This prices every pair, so use it only to try your cost function on a small input.
  if find_violation(sites, depots, distance) is not none { panic("the costs don't suit a search") }

  // A partner is a position in depots. The site at 10 has a tie, and gets the earlier depot.
  for at, found in cheapest(sites, depots, distance) {
    Console.print("Site {sites[at]} uses depot {depots[found.partner]}, {found.cost} km away.")
  }
}
```

Then `stet run src/main.stet` prints:

```text
Site 2 uses depot 0, 2 km away.
Site 10 uses depot 0, 10 km away.
Site 31 uses depot 40, 9 km away.
```

demo/main.stet is a longer program, which also uses ranges and curves.

## What to watch for
The method needs your costs to meet the *uncrossing condition*. For an item `a` before an item `b`,
and a partner `x` before a partner `y`, that is:

    cost(a, x) + cost(b, y) <= cost(a, y) + cost(b, x)

It holds for distances and squared distances between two sorted lists of points on a line, even with
a fixed fee for each item or partner, so long as the sums aren't rounded. **Searches, replans and
cuttings don't check it.** Without it you get allowed answers at their true costs, but maybe not the
cheapest, and there's no warning.

- **Keep both lists in order.** A new item or partner goes in its place along the line, not at the
  end of its list. Otherwise an item can get a far partner.
- **Don't forbid pairs by a huge cost.** That usually breaks the condition, and hides cheaper
  partners. Use ranges.
- **Float rounding is relative to the largest cost, and the error can fall on other items.** An F32
  near a billion moves in steps of 64, so a fee that large on one site can give its neighbor a depot
  at 18 km where there's one at 2 km. An F64 does the same near 1e18. The check reports that as a
  violation. Whole units, such as meters or cents, avoid it. An item's own fee changes no choice, so
  leave it out of the cost function, and add it to the answer afterward.
- **An infinite or NaN cost is only seen if its pair is priced.** The call then fails with
  `NotFinite`, but a search skips most pairs, so success doesn't show that all your costs are
  finite. `cheapest_unexamined` never looks, and there such a cost can hide a cheaper partner.
- **A cutting into an exact number of stretches can take minutes,** if the count is large and leaves
  the cuts much freedom, even with narrow ranges. If any number will do, leave the count out. See
  [Speed](#speed).

## Using the calls
If your cost function fails, a call stops and passes that on. The package's own failures are
`NoPartners`, `BadRanges`, `NotFinite`, `BadReplan`, `BadCutting` and `BadCurves`.

### Searching and checking
Items and partners can be of any type, and costs can be integers, floats, Decimals or Durations.
`cheapest_unexamined` takes any plain value that has an order. A search gives each item a `partner`
and its `cost`, and a tie goes to the earliest partner.

A range holds the positions from `start` up to, but not including, `end`, so
`Range { start: 1, end: 3 }` allows partners 1 and 2. Each item needs one, with
`0 <= start <= end <= partners.size`. Ranges may move backward, and an item whose range is empty
gets none. Only the allowed pairs have to meet the condition.

A check returns none if the condition holds. Otherwise it returns two `uncrossed` pairings that cost
more than their two `crossed` ones.

### Replanning
A replan leaves each item with its current partner, unless its cheapest one saves more than the
margin. The margin and the costs are Ints, and costs may be negative.

```stet
// These are positions in the depots. The site at 24 is new, so it has none.
current: List<Int?> = [1, 1, none, 1]

// The first site saves 16, and moves. The second would save nothing, and the last just 2.
plan = replan([2, 10, 24, 31], [0, 20, 40], current, 2, distance)
expect plan.map(found => found.partner) == [0, 1, 1, 1]
```

- When the lists change, adjust `current` and any ranges to match. For a new item, insert none at
  its position. For a new partner at position p, add 1 to every entry that's p or more.
- An item that moves, or is new, gets what a search would give it. A saving that's too large for an
  Int still counts.
- An item can't keep a partner outside its range, whatever the margin.
- The call fails before anything is priced if the margin is negative, if `current` doesn't have one
  entry for each item, or if an entry isn't a position in `partners`.

### Cutting
Give the number of items, and a function that prices the stretch from `start` up to, but not
including, `end`. Costs are Ints, and may be negative. Add `count` for an exact number of stretches.

```stet
// A load costs its size squared, plus 2.
cutting = cheapest_cutting(5, (start, end) => (end - start).pow(2) + 2, count: 4)
  else panic("five orders can make four loads")
expect cutting.stretches.map(load => (load.start, load.end)) == [(0, 1), (1, 2), (2, 3), (3, 5)]
expect cutting.total == 15
```

- Of cuttings that tie, you get the one whose last stretch starts earliest, then likewise for the
  stretch before it, and so on.
- With ranges, a stretch whose last item is i has to start in `ranges[i]`, so an empty range means
  that none may end there. Each range needs `0 <= start <= end <= i + 1`, and neither end may move
  backward among those that aren't empty.
- If no cutting fits your ranges and count, you get none. The call fails before anything is priced
  if the ranges break their rules, or if the size or the count is negative. It also fails if the
  cutting's total doesn't fit in an Int.
- Here the condition is `cost(a, c) + cost(b, d) <= cost(a, d) + cost(b, c)` for a < b < c < d,
  wherever all four stretches are allowed. To check it, give `find_violation_within` the items'
  positions as both lists, your ranges, and `(last, start) => cost(start, last + 1)`. If you have no
  ranges, give each item i one from 0 to i + 1, since `find_violation` would price empty and
  reversed stretches.

### Combining
Each curve is a list of Ints, which are the costs of 0, 1, 2 and more units. The first has to be
convex, which means that its steps never shrink. You get the cheapest split of each amount, and of
those that tie, the one that takes least from the other curve.

```stet
splits = combine([0, 2, 5, 10], [0, 7, 8])
expect splits.map(split => split.cost) == [0, 2, 5, 10, 13, 18]
expect (splits[4].convex_share, splits[4].other_share) == (2, 2)
```

## Speed
These are the most times that a call evaluates your cost function, for n items and m partners, where
m has d binary digits.

| Call | Evaluations |
|-|-|
| A search with no ranges, or with ranges whose ends never move backward | 7n + 3m |
| A search with any ranges | 15 (n + m) d |
| A replan | n more than its search |
| A cutting | 50n, or 20kn with a count of k |
| A check | One for each allowed pair |

Forbidden pairs add no time, beyond one pass over the partners. `combine` takes time in proportion
to its curves, and uses every core on long ones. The other calls run your cost function on the
calling thread, and the searches are quickest with one that can't fail.

A count is quick if it's small, or if each cut has only a few places where it could fall. So any
count near the fewest or the most stretches that your ranges allow is quick. Memory stays in
proportion to the list, whatever the count, and no cutting below takes more than 110 MB.

These are the best times on a shared machine with four cores.

| Job | Time |
|-|-|
| Match or replan 2 million sites and 2 million depots, with no ranges or a sliding one | 50 to 60 ms |
| Match them when each site has its own radius, of 2,500 to 7,500 depots | 870 ms |
| Check 2,000 sites and 2,000 depots | 8 ms |
| Combine two curves of 2 million points | 20 ms |
| Cut a million items, with no ranges and no count | 70 to 100 ms |
| Cut them with a count of 10, 100 or 1,000 | 0.5 s, 8 s or 2 minutes |
| Cut 200,000 orders into 50,000, 50,010 or 199,990 loads of at most four | 0.1 to 0.4 s |
| Cut them into 50,100, 51,000 or 100,000 such loads | 1.4 s, 10 s or 8 minutes |

## What's proved
The module `with_proofs` has all ten calls, with their proofs switched on. The rules below are
proved of those, for lists of any length and any table of Int costs. The usual calls run the same
source with the proofs switched off, so **on them most of the rules are only tested.**

- **A search or a replan** gives each item an allowed partner at its true cost, whatever the costs,
  and gives none exactly when its range is empty.
- **A search** gives each item what a full scan of its range would, when the condition holds. It
  fails exactly when its ranges don't fit the lists or, without ranges, when there are items and no
  partners.
- **A replan** lets no item pay more than the margin above its cheapest allowed partner, when the
  condition holds. An item then keeps its current partner if that's allowed and within the margin,
  and otherwise gets a scan's. The call fails exactly when the search would, or when the margin or
  `current` is refused. Such a refusal prices nothing, and any item that it names is the first at
  fault.
- **A check** passes exactly when the allowed pairs meet the condition. Otherwise its four pairings
  are allowed, have their true costs, and break the condition. It fails exactly when its ranges
  don't fit the lists.
- **A cutting** that succeeds gives an answer exactly when one is allowed, and prices nothing if it
  gives none. The answer covers every item once, keeps to the ranges and the count, and shows its
  true costs and their total. When the condition holds, it's the cheapest, with ties broken as
  above. The call is refused exactly when the size, the count or the ranges break their rules. Its
  only other failure is for an allowed cutting whose total doesn't fit, which under the condition is
  the cheapest one.
- **`combine`** gives the cheapest split of every amount, with ties broken as above. It fails
  exactly when the first curve isn't convex, or a least cost doesn't fit in an Int.
- **No forbidden pair is priced,** and no empty or forbidden stretch. Searches and cuttings keep to
  their limits on evaluations, whatever the costs, and a replan to n more than its search's limit.
  This is proved of the package's requests for a price. It's only tested that each request becomes
  one call of your function, for the right pair, and that nothing else calls it.
- **No index is out of range, and no sum or saving overflows,** in any call but `combine`. That
  proof leaves out pricing a pair outside the lists, but others show that none is asked for. The
  rules on answers are about calls that end without a panic.

Of the usual calls, just three things are proved:

- A search, a replan or `combine` returns the right number of answers.
- A search or a replan fails, and a cutting is refused, exactly when the rules above say so.
- The two checks give the same results as those in `with_proofs`.

No rule depends on a check at run time. `stet add` reports 94 unproved guards and 3 panics, since it
counts without these proofs. For Int costs, they rule out all but a few in `combine`.

## What's only tested
Tests compare the calls with slow, plain versions, and run them on lists of a million. They are the
only check of these things:

- The usual calls give the same answers as those in `with_proofs`, and price the same pairs in the
  same order.
- The calls work with costs that aren't Ints, and with cost functions that fail or have effects.
- A search refuses an infinite or NaN cost, and names its pair.
- A refusal gives the right reason and names the right item, point or amount, beyond what's proved
  above. A cutting that's refused prices nothing first.
- A check prices each pair at most once, and names the expected violation if there are several.
- A replan's search is the same as the search alone, even on costs that break the condition.
- Most of `combine` can't panic.
- Forbidden pairs add no time, and a count that leaves its cuts few places is quick. Nothing about
  time or memory is proved.
- A program that has claims of its own can be proved and released, as the next section says.

## Your own claims
With the usual calls, a program that has claims is proved and released in seconds, whatever its cost
function. Its claims can rely on how many answers a search, a replan or `combine` returns, and on a
call's failing if there are no partners or the ranges don't fit. To claim something of a variable
that your cost function edits, such as a count of its calls, begin that function with an
`invariant`.

To rely on which partners, stretches or costs come back, make the call through `with_proofs`:

```stet
import local/best_partners { Match }
import local/best_partners/with_proofs

type Km = Int where 0 <= it <= 100_000

fn distance(site: Km, depot: Km) -> Int { (site - depot).abs() }

fn nearest(sites: [Km], depots: [Km]) -> List<Match<Int>> {
  claim if succeeds {
    every at, found in result {
      found.partner < depots.size and found.cost == distance(sites[at], depots[found.partner])
    }
  }

  with_proofs.cheapest(sites, depots, distance)
}
```

Your program then proves the search again, for your cost function. That takes about 10 seconds here,
or 35 for a cutting, and may take minutes. The function mustn't be able to panic, so bound its types
as above, since the proof gives up on plain Ints that may overflow. A claim about costs also needs a
function that edits no variable and uses no port.

Two other claims fail with the usual calls, because they need the search's own proof. One is `never
panics` on a caller of a search, a replan, a cutting or `combine`, and the other is `terminates` on
a caller of `combine`. Through `with_proofs`, the first has only been proved for `cheapest`, with
`--thorough`, in about three minutes. `must terminate` and `must only panic explicitly` pass, but
`must not panic` doesn't, even with the checks.

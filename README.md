# Best partners in order

A Stet package that finds every item's cheapest partner in a second ordered list, by the SMAWK
method. Matching a million sites to a million depots takes about 7 million cost evaluations, where
pricing every pair would take a trillion. It can [keep today's partners](#keeping-todays-partners)
unless moving is worth it, and also [cuts one list](#cutting-a-list) into its cheapest stretches.

Add it with `stet add PATH_TO_THIS_FOLDER local/best_partners`.

```stet
import local/best_partners { Range, cheapest, cheapest_within, combine, find_violation }

fn distance(site: Int, depot: Int) -> Int { (site - depot).abs() }

test "sites and depots along a road" {
  sites = [2, 10, 31]
  depots = [0, 20, 40]

  // Try your cost function on a small input first.
  expect find_violation(sites, depots, distance) is none

  // A partner is a position in depots. The site at 10 has a tie, and gets the earlier depot.
  nearest = cheapest(sites, depots, distance)
  expect nearest.map(found => (found.partner, found.cost)) == [(0, 2), (0, 10), (2, 9)]

  // Each site has its own range, which stops just before its end. The last one here is empty.
  ranges = [Range { start: 0, end: 2 }, Range { start: 1, end: 3 }, Range { start: 3, end: 3 }]
  allowed = cheapest_within(sites, depots, ranges, distance)
  expect allowed.map(found => found?.partner) == [some(0), some(1), none]
}

test "crates by van or by rail" {
  by_van = [0, 2, 5, 10]  // What 0, 1, 2 and 3 crates cost. It's convex: its steps never shrink.
  by_rail = [0, 7, 8]
  splits = combine(by_van, by_rail)
  expect splits.map(split => split.cost) == [0, 2, 5, 10, 13, 18]
  expect (splits[4].convex_share, splits[4].other_share) == (2, 2)
}
```

demo/main.stet is a whole program to start from. Build it with `stet build demo/main.stet -o tmp/demo`.

## The uncrossing condition
For an item `a` before an item `b`, and a partner `x` before a partner `y`:

    cost(a, x) + cost(b, y) <= cost(a, y) + cost(b, x)

It holds for distances and squared distances between two sorted lists of points on a line. It still
does with a fixed fee for each item or partner, so long as the sums aren't rounded. **The searches
don't check it,** since that takes pricing every pair. Without it you get real pairings at their
true costs, but maybe not the cheapest.

- **To forbid pairs, use ranges.** One huge cost for all of them usually breaks the condition, and a
  search then misses cheaper partners without warning.
- If a pair that's priced has an infinite or NaN cost, the call fails with `NotFinite`, and names
  the pair. But a search skips most pairs, and **one that's never priced is never seen.** So a
  search that succeeds doesn't show that all your costs are finite.
- **With float costs, rounding is relative to the largest cost, and the error can fall on other
  items.** An F32 near a billion moves in steps of 64, so a fee that large on one site can give its
  neighbor a depot at 18 km where there's one at 2 km. An F64 does the same near 1e18. The check
  reports that as a violation. Whole units, such as meters or cents, avoid it.
- **An item's own fee changes no choice,** since it pays that with every partner. It's best left out
  of the cost function, and added to the answer afterward.

## Calls
For n items and m partners, where m has d binary digits:

| Call | Returns | Cost evaluations |
|-|-|-|
| `cheapest(items, partners, cost)` | Each item's cheapest `partner`, and its `cost` | At most 7n + 3m |
| `cheapest_unexamined(items, partners, cost)` | The same, for costs that can't be subtracted, such as tuples | The same |
| `cheapest_within(items, partners, ranges, cost)` | The same within each item's range, or none if that's empty | The same while neither end moves backward. Otherwise at most 15 (n + m) d |
| `combine(convex, other)` | The cheapest split of each amount between two curves of Ints | In proportion to the curves' lengths |
| `find_violation(items, partners, cost)` | None, or two `uncrossed` pairings that cost more than their two `crossed` ones | At most nm |
| `find_violation_within(items, partners, ranges, cost)` | The same, among the allowed pairs | At most one for each allowed pair |

Each time that either end of the range moves backward, `cheapest_within` starts a new search. If
those searches could break its limit, as when each site has its own wide radius, it cuts the
partners into sections instead, and searches each once for all the items that need it. Forbidden
pairs never add to a call's time, beyond one pass over the partners.

Items and partners can be of any type, and costs can be integers, floats, Decimals or Durations.
`cheapest_unexamined` takes tuples of those, or any other plain value that has an order. **It
doesn't examine its costs,** so an infinity or a NaN in one can hide a cheaper partner without
warning. If your cost function fails, the call stops and passes that on. The package's own failures
are `NoPartners`, `BadRanges`, `BadCurves`, `NotFinite`, `BadReplan` and `BadCutting`.

## Speed
bench/road.stet times the calls on a road with random sites and depots, where a cost is the squared
distance plus a fee. These are the best times of a call on a shared machine with four cores.

| Call | Input | Time |
|-|-|-|
| `cheapest` | 2 million sites and 2 million depots, with Int or float costs | 50 ms |
| `cheapest` | 2 million of one and 2,000 of the other | 5 to 7 ms |
| `cheapest_within` | 2 million of each, and a sliding range of 10,000 | 60 ms |
| `cheapest_within` | 2 million of each, and each site has its own radius, of 2,500 to 7,500 | 870 ms |
| `replan` | 2 million of each, and every site has a current depot | 60 ms |
| `combine` | Two curves of 2 million points | 20 ms |
| `find_violation` | 2,000 sites and 2,000 depots | 8 ms |

`combine` uses every core on long curves. The other calls run your cost function on the calling
thread, and the searches are quickest with one that can't fail.

## Keeping today's partners
When fees change a little, a fresh search moves many items for a tiny saving. `replan` leaves each
item with its current partner, unless its cheapest one saves more than a margin. The margin and the
costs are Ints, and costs may be negative.

```stet
import local/best_partners { replan }

fn distance(site: Int, depot: Int) -> Int { (site - depot).abs() }

test "sites move only to save more than 2 km" {
  sites = [2, 10, 24, 31]
  depots = [0, 20, 40]

  // These are positions in depots. The site at 24 is new, and goes in its place along the road.
  current: List<Int?> = [1, 1, none, 1]

  // The first site saves 16, and moves. The second would save nothing, and the last just 2.
  plan = replan(sites, depots, current, 2, distance)
  expect plan.map(found => (found.partner, found.cost)) == [(0, 2), (1, 10), (1, 4), (1, 11)]

  // Next time, start from this plan.
  next: List<Int?> = plan.map(found => found.partner)
  expect replan(sites, depots, next, 2, distance) == plan
}
```

| Call | Cost evaluations |
|-|-|
| `replan(items, partners, current, margin, cost)` | At most n more than `cheapest` makes |
| `replan_within(items, partners, ranges, current, margin, cost)` | At most n more than `cheapest_within` makes |

- **A new item or partner goes in its place along the line, not at the end of its list.** A list
  that's out of order breaks the condition, and an item can then get a far partner without warning.
  Adjust `current` to match: for a new item, insert none at the same position, and for a new partner
  at position p, add 1 to every entry that's p or more. Any ranges have to match the new lists too.
- Saving exactly the margin isn't enough, so with a margin of 0 an item stays put on a tie. A saving
  that's too large for an Int still counts.
- An item that moves, or is new, gets what the search alone would give it.
- **An item can't keep a partner outside its range,** whatever the margin. It moves, or gets none if
  its range is empty, and the forbidden pair isn't priced.
- The call fails with `BadReplan`, before anything is priced, if the margin is negative, if
  `current` doesn't have one entry for each item, or if an entry isn't a position in `partners`.
  That last failure names the first item at fault. The search's own failures apply too.

## Cutting a list
Placing depots along a road, batching orders and breaking lines all cut one list into stretches.
Give the number of items, and a function that prices the stretch from `start` up to, but not
including, `end`. Costs are Ints, and may be negative.

```stet
import local/best_partners { Range, cheapest_cutting_within, find_violation_within }

const letters = [3, 2, 2, 5]

// A line holds 6, and costs the square of the room that its words and spaces leave.
fn line_cost(start: Int, end: Int) -> Int {
  room = 6 - (letters[start..end].sum() + end - start - 1)
  room * room
}

test "four words in lines" {
  // ranges[i] has the words that may start a line whose last word is i.
  ranges = [(0, 1), (0, 2), (1, 3), (3, 4)].map(((start, end)) => Range { start, end })

  // Try your costs on a small input first. The check's item is a stretch's last item, and its
  // partner is the start.
  words = [0, 1, 2, 3]
  expect find_violation_within(words, words, ranges, (last, start) => line_cost(start, last + 1))
    is none

  cutting = cheapest_cutting_within(4, ranges, line_cost) else panic("the words fit")
  expect cutting.stretches.map(line => (line.start, line.end, line.cost))
    == [(0, 1, 9), (1, 3, 1), (3, 4, 1)]
  expect cutting.total == 11

  // They don't fit in exactly two lines.
  expect cheapest_cutting_within(4, ranges, line_cost, count: 2) is none
}
```

| Call | Cost evaluations, for n items |
|-|-|
| `cheapest_cutting(n, cost)` | At most 50n |
| `cheapest_cutting_within(n, ranges, cost)` | The same |
| Either, with `count: k` for exactly k stretches | At most 20kn |

- **The condition isn't checked.** For a < b < c < d, wherever all four stretches are allowed, it's
  `cost(a, c) + cost(b, d) <= cost(a, d) + cost(b, c)`. Without it you get an allowed cutting at its
  true costs, but maybe not the cheapest.
- The example shows how to check it. If you have no ranges, give the check one from 0 to i + 1 for
  each item i, since `find_violation` would price empty and reversed stretches.
- Of cuttings that tie, you get the one whose last stretch starts earliest, then likewise for the
  stretch before it, and so on.
- If no cutting fits your ranges and count, you get none, and nothing is priced. An empty range
  means that no stretch may end with that item.
- Each item i needs a range with 0 <= start <= end <= i + 1, and neither end may move backward among
  those that aren't empty. Other ranges fail with `BadCutting` before anything is priced. So does a
  negative number of items, or a negative count.
- The call also fails with `BadCutting` if the cutting's own total doesn't fit in an Int. If your
  function fails, it stops and passes that on.

### Which counts are quick
**A count is quick if each cut has only a few places where it could fall,** as with a fleet that's
nearly full. Any count near the fewest or the most stretches that your ranges allow is quick, and so
is a small one. **A large count that leaves the cuts much freedom can take minutes,** even with
narrow ranges. So if any number of stretches will do, leave it out. Memory stays in proportion to
the list, whatever the count.

bench/trucks.stet loads 200,000 orders onto trucks that hold four. The times here and below are the
best on a shared machine with four cores, of which a call uses one.

| Count | Places for a cut | Time | Peak memory |
|-|-|-|-|
| 50,000 | 1 | 0.1 s | 10 MB |
| 50,010 | Up to 41 | 0.3 s | 10 MB |
| 50,100 | Up to 401 | 1.4 s | 10 MB |
| 51,000 | Up to 4,001 | 10 s | 10 MB |
| 100,000 | Up to 100,001 | 8 minutes | 22 MB |
| 199,990 | Up to 11 | 0.4 s | 19 MB |

bench/cutting.stet cuts a million items with no ranges, where a stretch costs its length squared,
plus a fee. There the cuts are free, so the time grows with the count.

| Count | Stretches | Time | Peak memory |
|-|-|-|-|
| None | 1,000 | 70 ms | 62 MB |
| None | A million | 100 ms | 96 MB |
| 10 | 10 | 0.5 s | 110 MB |
| 100 | 100 | 8 s | 110 MB |
| 1,000 | 1,000 | 2 minutes | 110 MB |

## Your own claims
A program that has claims of its own is proved and released in seconds, with any cost function. Its
claims can rely on how many answers a search, a replan or `combine` returns, and on a call's failing
if there are no partners or the ranges don't fit. To claim something of a variable that your cost
function edits, such as a count of its calls, begin that function with an `invariant`.

To rely on which partners, stretches or costs come back, make the call through `with_proofs`, which
has all ten:

```stet
import local/best_partners { Match }
import local/best_partners/with_proofs

type Km = Int where 0 <= it <= 100_000

fn distance(site: Km, depot: Km) -> Int { (site - depot).abs() }

fn nearest(sites: [Km], depots: [Km]) -> List<Match<Int>> {
  claim if succeeds {
    every at, found in result {
      found.partner < depots.size and found.cost == distance(sites[at], depots[found.partner])
    }
  }

  with_proofs.cheapest(sites, depots, distance)
}
```

Your program then proves the search again, for your cost function. That takes about 10 seconds here,
or 35 for a cutting, and may take minutes. The function mustn't be able to panic, so bound its types
as above: with plain Ints, which may overflow, the proof gives up. A claim about costs also needs a
function that edits no variable and uses no port.

Two other claims need the search's own proof, and so fail with the usual calls: `never panics` on a
caller of a search, a replan, a cutting or `combine`, and `terminates` on a caller of `combine`.
Through `with_proofs`, the first has only been proved for `cheapest`, with `--thorough`, in about
three minutes. `must terminate` and `must only panic explicitly` pass, but `must not panic` doesn't,
even with the checks.

## What's proved
These rules are proved of the calls in `with_proofs`, for lists of any length and any table of Int
costs. The usual calls run the same source with the proofs switched off, so **on them most of the
rules are only tested.** See [where the proofs stop](#where-the-proofs-stop). To read the claims,
start with with_proofs.stet, proved.stet and proved/.

Of the searches, where what's said of `cheapest` goes for `cheapest_unexamined` too:

- When the condition holds, each item gets the partner and cost that a full scan would give it, with
  ties going to the earliest. With ranges, that's a scan of its range, and only the allowed pairs
  have to meet the condition.
- Whatever the costs, each item gets a partner in its range, at its true cost, and gets none exactly
  when its range is empty. No forbidden pair is evaluated.
- Whatever the costs, `cheapest` makes at most 7n + 3m evaluations. So does `cheapest_within`, if
  neither end moves backward among the ranges that aren't empty. With any ranges, it makes at most
  15 (n + m) d.
- `cheapest` fails exactly when there are items and no partners, and `cheapest_within` exactly when
  the ranges don't fit the lists. So Int costs never fail with `NotFinite`.

Of both checks:

- A check passes exactly when the allowed pairs meet the condition. Otherwise its four pairings are
  allowed, have their true costs, and break the condition.
- No forbidden pair is evaluated, and a call fails exactly when its ranges don't fit the lists.

Of `combine`:

- It returns the cheapest split of every amount, and of those that tie, the one that takes least
  from `other`.
- It fails exactly when the first curve isn't convex, or a least cost doesn't fit in an Int.

Of both replans:

- When the condition holds, no item pays more than the margin above its cheapest allowed partner. It
  keeps its current partner if that's allowed and within the margin, and otherwise gets what a scan
  would give it.
- Whatever the costs, each item gets a partner in its range, at its true cost, and gets none exactly
  when its range is empty. No forbidden pair is evaluated.
- Whatever the costs, a call runs one search at most, and makes at most n evaluations besides. In
  all, that's at most n more than the search's limits above.
- A call fails exactly when the margin is negative, `current` doesn't fit the lists, or the search
  would fail.
- If the margin or `current` is refused, nothing is evaluated, and any item that the refusal names
  is the first at fault.

Of both cuttings, with or without a count:

- Whatever the costs, a call that succeeds gives a cutting exactly when one is allowed. It covers
  every item once, keeps to the ranges and the count, and shows its true costs and their total.
- When the condition holds, no allowed cutting is cheaper. Of those that tie, it's the one whose
  last stretch starts earliest, and so on back through the list.
- Whatever the costs, a call makes at most 50n evaluations, or 20kn with a count. If there's no
  cutting, it evaluates nothing. It never evaluates an empty or forbidden stretch.
- A call is refused exactly when the number of items or the count is negative, or the ranges break
  their rules. Its only other failure is for an allowed cutting whose total doesn't fit, and under
  the condition that's the cheapest one.

And in every call but `combine`, no index is out of range, and no sum or saving overflows.

### Where the proofs stop
- Only three things are proved of the usual calls, since importers would have to prove any more
  again:
  - how many answers a search, a replan or `combine` returns
  - exactly when a search or a replan fails, or a cutting is refused
  - that the two checks give the same results as those in `with_proofs`

  For the rest, tests check that both kinds of call give the same answers, and price the same pairs
  in the same order.
- The rules on evaluations, both how many and which, are proved of the package's one helper that
  asks for a price, `smawk.evaluate`. It's only tested that each request becomes one call of your
  function, for the right pair or stretch, and that nothing else calls it.
- The rules on answers are about calls that end without a panic. The proofs that nothing panics
  leave out two things:
  - a panic for pricing a pair outside the lists, though separate claims show that none is asked for
  - most of `combine`, which is only tested for panics

## What's only tested
- Costs that aren't Ints, and cost functions that fail or have effects.
- That a search refuses an infinite or NaN cost, and names its pair, in tests/not_finite.tests.
- The number of evaluations of the check, and which violation it names if there are several.
- Which refusal bad ranges get, and which item that names. Also which point or amount a failure of
  `combine` names, if several are at fault.
- Which refusal a cutting gets, which item that names, and that nothing is priced first.
- Which refusal a replan gets.
- That a replan's search is just the same as the search alone. So "at most n more evaluations than
  the search alone makes" is only tested, though n more than the search's limit is proved.
- That on costs that break the condition, an item that moves gets what the search alone would give.
- That forbidden pairs add no time, in tests/narrow_ranges.tests. No claim is about time or memory,
  so nothing proves that a search's or a cutting's time follows its evaluations, or that `combine`'s
  is in proportion to its curves.
- That a count is quick if each cut has few places to fall, in tests/tight_counts.tests. With at
  most w places and a count of d binary digits, that test allows 10 (w + 1) n d evaluations. The
  only limit that's proved is 20kn.
- plain/ has a plain version of every call but the replans and the cuttings, with the same answers
  proved of it, though for `cheapest_unexamined` only as `cheapest` calls it. Each real call gives
  that version's answers even on costs that break the condition, and the searches make just as many
  evaluations. That's tested in tests/plain.tests and convolution.tests.
- The cuttings are compared with trying them all, and on longer lists with a scan of every start.
  test/large_cutting.stet and tests/cutting_limits.tests cut lists of a million.
- test/large.stet runs both searches and `combine` on lists of a million, and compares every answer
  with the plain version's. For ranges that move backward, it compares them with `cheapest`'s. It
  also runs both replans on a million items.
- The scripts in test/ prove and release programs that have claims of their own, including claims
  about a variable that the cost function edits.

No rule depends on a check at run time. `stet add` reports 94 unproved guards and 3 panics, since it
counts without the proofs above. For Int costs, those rule out all but a few in `combine`.

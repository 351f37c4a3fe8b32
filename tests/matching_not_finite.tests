// A search mustn't answer once it has been given a cost that's infinite or NaN.
import best_partners { NotFinite, Range, cheapest, cheapest_within, find_violation_within }
import random
import best_partners/with_proofs
import ./helpers { ranges_of }
import ./tables { Movement, some_ranges, up_to }

fn refusal<T, E>(search: fn() -> T fails NotFinite | E) -> (Int, Int)? fails E {
  _ = search() catch NotFinite(pair) { return (pair.item, pair.partner) }
  none
}

const sites: List<F64> = [40.0, 60.0]
const depots: List<F64> = [2.0, 22.0, 42.0, 62.0]

fn within_reach(site: F64, depot: F64) -> F64 {
  if (site - depot).abs() > 10.0 { F64.infinity() } else { (site - depot).abs() }
}

test "an infinite cost for a depot that's out of reach is refused" {
  ranges = List.filled(2, Range { start: 0, end: 4 })
  named = each(
    refusal(() => cheapest(sites, depots, within_reach)),
    refusal(() => cheapest_within(sites, depots, ranges, within_reach)),
  )

  expect named is some((site, depot)) and within_reach(sites[site], depots[depot]) == F64.infinity()
}

test "an infinite cost that the ranges forbid is never seen" {
  ranges = [Range { start: 2, end: 3 }, Range { start: 3, end: 4 }]
  matches = cheapest_within(sites, depots, ranges, within_reach).filter_map(best => best)
  expect matches.map(found => (found.partner, found.cost)) == [(2, 2.0), (3, 2.0)]
}

test "in a range of one partner, the check passes over a NaN that a search refuses" {
  (costs, ranges) = ([[1.0, 0.0 / 0.0], [2.0, 3.0]], ranges_of([(1, 2), (0, 2)]))
  expect find_violation_within(costs, [0, 1], ranges, (row, at) => row[at]) is none
  expect refusal(() => cheapest_within(costs, [0, 1], ranges, (row, at) => row[at])) == (0, 1)
}

test "NaN and minus infinity are refused" {
  bad = each(0.0 / 0.0, -F64.infinity())
  expect refusal(() => cheapest([0], [1.0, bad, 0.0], (_, cost) => cost)) == (0, 1)
  expect refusal(() => cheapest([0], [1.0, bad, 0.0], (_, cost) => F32(cost))) == (0, 1)
}

test "a huge cost that's finite is accepted" {
  matches = cheapest([0], [1.0, each(1.0e308, F64.max_value()), 0.0], (_, cost) => cost)
  expect matches.map(found => (found.partner, found.cost)) == [(2, 0.0)]
}

type Call = usual | usual_within | proved | proved_within

fn Call.run(self, ranges: [Range], width: Int, cost: fn(Int, Int) -> F64) -> (Int, Int)? {
  (items, partners) = (up_to(ranges.size), up_to(width))
  match self {
    :usual => refusal(() => cheapest(items, partners, cost))
    :usual_within => refusal(() => cheapest_within(items, partners, ranges, cost))
    :proved => refusal(() => with_proofs.cheapest(items, partners, cost))
    :proved_within => refusal(() => with_proofs.cheapest_within(items, partners, ranges, cost))
  }
}

// It searches once to learn which pairs are priced, and again with one of those spoiled. So the bad
// cost turns up at every stage of a search, even on lists long enough to be answered in blocks.
test "whichever priced pair isn't finite, a search names it, and prices nothing extra" (
  call: Call,
  movement: Movement,
  is_long: Bool,
  seed: u64,
) {
  set_time_limit(120s)
  var rng = random.new(seed), priced = List<(Int, Int)>(), count = 0
  (height, width) = (1 + rng.below(if is_long { 2500 } else { 20 }), 1 + rng.below(300))
  ranges = some_ranges(height, width, movement, edit rng)
  fees = List.filled_by(width, _ => rng.below(5 * height))
  expect call.run(ranges, width, (item, partner) => {
    priced.push((item, partner))
    F64((item * width - partner * height).abs() + fees[partner])
  }) is none

  spoiled = rng.choice(priced) else return
  bad = [F64.infinity(), -F64.infinity(), 0.0 / 0.0][rng.below(3)]
  named = call.run(ranges, width, (item, partner) => {
    count += 1
    if (item, partner) == spoiled { return bad }
    F64((item * width - partner * height).abs() + fees[partner])
  })

  expect named == spoiled
  expect count <= priced.size
}

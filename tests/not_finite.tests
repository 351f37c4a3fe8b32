// A search mustn't answer once it has been given a cost that's infinite or NaN.
import best_partners { NotFinite, Range, cheapest, cheapest_within }

fn refusal<T, E>(search: fn() -> T fails NotFinite | E) -> (Int, Int)? fails E {
  _ = search() catch NotFinite(pair) { return (pair.item, pair.partner) }
  none
}

const sites: List<F64> = [40.0, 60.0]
const depots: List<F64> = [2.0, 22.0, 42.0, 62.0]

fn within_reach(site: F64, depot: F64) -> F64 {
  if (site - depot).abs() > 10.0 { F64.infinity() } else { (site - depot).abs() }
}

test "an infinite cost for a depot that's out of reach is refused" {
  ranges = List.filled(2, Range { start: 0, end: 4 })
  named = each(
    refusal(() => cheapest(sites, depots, within_reach)),
    refusal(() => cheapest_within(sites, depots, ranges, within_reach)),
  )

  expect named is some((site, depot)) and within_reach(sites[site], depots[depot]) == F64.infinity()
}

test "an infinite cost that the ranges forbid is never seen" {
  ranges = [Range { start: 2, end: 3 }, Range { start: 3, end: 4 }]
  matches = cheapest_within(sites, depots, ranges, within_reach).filter_map(best => best)
  expect matches.map(found => (found.partner, found.cost)) == [(2, 2.0), (3, 2.0)]
}

test "NaN and minus infinity are refused" {
  bad = each(0.0 / 0.0, -F64.infinity())
  expect refusal(() => cheapest([0], [1.0, bad, 0.0], (_, cost) => cost)) == (0, 1)
  expect refusal(() => cheapest([0], [1.0, bad, 0.0], (_, cost) => F32(cost))) == (0, 1)
}

test "a huge cost that's finite is accepted" {
  matches = cheapest([0], [1.0, each(1.0e308, F64.max_value()), 0.0], (_, cost) => cost)
  expect matches.map(found => (found.partner, found.cost)) == [(2, 0.0)]
}

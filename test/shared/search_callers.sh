# What the programs in the two scripts each_*_in_searches.sh share.

# Each call is made from a function that has a claim, so the prover reads its way into the package.
callers='
fn nearest<Cost: Ordered + Addable, E>(
  sites: [Int],
  depots: [Int],
  cost: fn(Int, Int) -> Cost fails E,
) -> List<Match<Cost>> fails NoPartners | NotFinite | E {
  claim if succeeds { result.size == sites.size }
  claim if sites.size > 0 and depots.size == 0 { fails }

  cheapest(sites, depots, cost)
}

fn allowed<Cost: Ordered + Addable, E>(
  sites: [Int],
  depots: [Int],
  ranges: [Range],
  cost: fn(Int, Int) -> Cost fails E,
) -> List<Match<Cost>?> fails BadRanges | NotFinite | E {
  claim if succeeds { result.size == sites.size == ranges.size }

  cheapest_within(sites, depots, ranges, cost)
}

fn violations<Cost: Ordered + Addable, E>(
  sites: [Int],
  depots: [Int],
  ranges: [Range],
  cost: fn(Int, Int) -> Cost fails E,
) -> Int fails BadRanges | NotFinite | E {
  claim if succeeds { 0 <= result <= 2 and ranges.size == sites.size }

  Int(find_violation(sites, depots, cost) is not none)
    + Int(find_violation_within(sites, depots, ranges, cost) is not none)
}

fn try_all<Cost: Ordered + Addable, E>(
  cost: fn(Int, Int) -> Cost fails E,
) fails NoPartners | BadRanges | NotFinite | E {
  (sites, depots) = ([2, 10, 31], [0, 20, 40])
  ranges = [Range { start: 1, end: 3 }, Range { start: 0, end: 2 }, Range { start: 3, end: 3 }]
  partners = nearest(sites, depots, cost).map(found => at_least_zero(found.partner))
  within = allowed(sites, depots, ranges, cost).filter_map(best => best?.partner)
  Console.print("{partners} {within} {violations(sites, depots, ranges, cost)}")
}'

header='must be proved

import local/best_partners {
  BadRanges, Match, NoPartners, NotFinite, Range, cheapest, cheapest_within, find_violation,
  find_violation_within,
}'

right='[0, 0, 2] [1, 0] 0'

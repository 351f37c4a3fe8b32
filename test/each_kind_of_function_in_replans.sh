#!/bin/sh
# Both replans, with every kind of cost function, let a caller prove what doesn't rely on an answer.
. test/shared/importer.sh

releases replans "[1, 1, 1] [1, 1]
[1, 1, 1] [1, 1]
[1, 1, 1] [1, 1]
[1, 1, 1] [1, 1]
[1, 1, 1] [1, 1]" <<'END'
must be proved
must terminate
must only panic explicitly

import local/best_partners {
  BadRanges, BadReplan, Match, NoPartners, NotFinite, Range, replan, replan_within,
}

type Km = Int where 0 <= it <= 100_000

data TooFar {}

fn anywhere<E>(
  sites: [Km],
  depots: [Km],
  current: [Int?],
  margin: Int,
  cost: fn(Km, Km) -> Int fails E,
) -> List<Match<Int>> fails BadReplan | NoPartners | NotFinite | E {
  claim if succeeds { result.size == sites.size == current.size and margin >= 0 }

  replan(sites, depots, current, margin, cost)
}

fn allowed<E>(
  sites: [Km],
  depots: [Km],
  ranges: [Range],
  current: [Int?],
  cost: fn(Km, Km) -> Int fails E,
) -> List<Match<Int>?> fails BadReplan | BadRanges | NotFinite | E {
  claim if succeeds { result.size == sites.size == ranges.size == current.size }

  replan_within(sites, depots, ranges, current, 16, cost)
}

fn try_all<E>(cost: fn(Km, Km) -> Int fails E)
    fails BadReplan | BadRanges | NoPartners | NotFinite | E {
  ranges = [Range { start: 0, end: 2 }, Range { start: 1, end: 3 }, Range { start: 3, end: 3 }]
  partners = anywhere([2, 10, 31], [0, 20, 40], [1, 1, 1], 16, cost).map(found => found.partner)
  within = allowed([2, 10, 31], [0, 20, 40], ranges, [1, 2, none], cost)
  Console.print("{partners} {within.filter_map(best => best?.partner)}")
}

fn distance(site: Km, depot: Km) -> Int { (site - depot).abs() }

fn main() {
  try_all(distance)

  var farthest = 0
  try_all((site, depot) => {
    farthest = max(farthest, distance(site, depot))
    distance(site, depot)
  })

  try_all((site, depot) => {
    Log.line("pricing {site} with {depot}")
    distance(site, depot)
  })

  try_all((site, depot) => {
    if site > 100 { fail TooFar {} }
    distance(site, depot)
  })

  // A cost may come from a replan of its own.
  try_all((site, depot) => {
    found = replan([site], [depot], [0], 0, distance).first() else panic("there's one site")
    found.cost
  })

  Log.line("the farthest was {at_least_zero(farthest)} km")
}
END

exit $status

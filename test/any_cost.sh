#!/bin/sh
# Every call, with every kind of cost function, lets its caller prove what doesn't rely on an answer.
. test/importers/release.sh

# Each call is made from a function that has a claim, so the prover reads its way into the package.
callers='
fn nearest<Cost: Ordered + Addable, E>(
  sites: [Int],
  depots: [Int],
  cost: fn(Int, Int) -> Cost fails E,
) -> List<Match<Cost>> fails NoPartners | NotFinite | E {
  claim if succeeds { result.size == sites.size }
  claim if sites.size > 0 and depots.size == 0 { fails }

  cheapest(sites, depots, cost)
}

fn allowed<Cost: Ordered + Addable, E>(
  sites: [Int],
  depots: [Int],
  ranges: [Range],
  cost: fn(Int, Int) -> Cost fails E,
) -> List<Match<Cost>?> fails BadRanges | NotFinite | E {
  claim if succeeds { result.size == sites.size == ranges.size }

  cheapest_within(sites, depots, ranges, cost)
}

fn violations<Cost: Ordered + Addable, E>(
  sites: [Int],
  depots: [Int],
  ranges: [Range],
  cost: fn(Int, Int) -> Cost fails E,
) -> Int fails BadRanges | NotFinite | E {
  claim if succeeds { 0 <= result <= 2 and ranges.size == sites.size }

  Int(find_violation(sites, depots, cost) is not none)
    + Int(find_violation_within(sites, depots, ranges, cost) is not none)
}

fn try_all<Cost: Ordered + Addable, E>(
  cost: fn(Int, Int) -> Cost fails E,
) fails NoPartners | BadRanges | NotFinite | E {
  (sites, depots) = ([2, 10, 31], [0, 20, 40])
  ranges = [Range { start: 1, end: 3 }, Range { start: 0, end: 2 }, Range { start: 3, end: 3 }]
  partners = nearest(sites, depots, cost).map(found => at_least_zero(found.partner))
  within = allowed(sites, depots, ranges, cost).filter_map(best => best?.partner)
  Console.print("{partners} {within} {violations(sites, depots, ranges, cost)}")
}'

header='must be proved

import local/best_partners {
  BadRanges, Match, NoPartners, NotFinite, Range, cheapest, cheapest_within, find_violation,
  find_violation_within,
}'

right='[0, 0, 2] [1, 0] 0'

releases kinds_of_cost "$right
$right
$right
$right
[0, 1, 2]" <<END
$header

type Usd = Decimal(2)

fn main() {
  try_all((site, depot) => (site - depot) * (site - depot))
  try_all((site, depot) => F64(site - depot).abs())
  try_all((site, depot) => Usd.units((site - depot).abs()))
  try_all((site, depot) => Duration.from_ms((site - depot).abs()))
  Console.print("{latest([2, 10, 31], [0, 20, 40]).map(found => found.partner)}")
}

fn latest(sites: [Int], depots: [Int]) -> List<Match<(Int, Int)>> {
  claim if succeeds { result.size == sites.size }
  claim if sites.size > 0 and depots.size == 0 { fails }

  best_partners.cheapest_unexamined(sites, depots, (site, depot) => ((site - depot).abs(), -depot))
}
$callers
END

releases kinds_of_function "$right
$right
$right
$right" <<END
$header

data TooFar {}

fn steps(from: Int, to: Int) -> Int {
  if from == to { 0 } else { 1 + steps(from + (to - from).sign(), to) }
}

fn main() {
  var calls = 0
  try_all((site, depot) => {
    calls += 1
    (site - depot).abs()
  })

  try_all((site, depot) => {
    Log.line("pricing {site} with {depot}")
    (site - depot).abs()
  })

  try_all((site, depot) => {
    if site > 100 { fail TooFar {} }
    if depot > 100 { panic("there's no such depot") }
    (site - depot).abs()
  })

  try_all(steps)
  Log.line("{calls} calls")
}
$callers
END

releases curves "6" <<'END'
must be proved

import local/best_partners { combine }

fn amount_count(by_van: [Int], by_rail: [Int]) -> Int {
  claim if succeeds and by_van.size > 0 and by_rail.size > 0 {
    result == by_van.size + by_rail.size - 1
  }

  combine(by_van, by_rail).size
}

fn main() { Console.print("{at_least_zero(amount_count([0, 2, 5, 10], [0, 7, 8]))}") }
END

releases checks_never_panic "true" <<'END'
import local/best_partners { Range, find_violation, find_violation_within }

type Km = Int where 0 <= it <= 100_000

fn distance(site: Km, depot: Km) -> Int { (site - depot).abs() }

fn both_pass(sites: [Km], depots: [Km], ranges: [Range]) -> Bool {
  claim never panics
  claim terminates

  find_violation(sites, depots, distance) is none
    and find_violation_within(sites, depots, ranges, distance) is none
}

fn main() {
  ranges = [Range { start: 1, end: 3 }, Range { start: 0, end: at_least_zero(3) }]
  Console.print("{both_pass([2, 10], [0, 20, 40], ranges)}")
}
END

exit $status

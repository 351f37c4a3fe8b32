// Runs each search on lists of a million. It compares some of its answers with a full scan's, and
// all of them with those of another search, or with answers that are known.
import best_partners { Match, Range, cheapest, cheapest_within, combine, replan, replan_within }
import random
import ../plain/plain
import ./shared/confirm { confirm }

const size = 1_000_000
const sample_step = 49_999

fn rising(edit rng: random.Rng) -> List<Int> {
  List.filled_by(size, _ => rng.below(10 * size)).sorted()
}

fn distance(site: Int, depot: Int) -> Int { (site - depot).abs() }

fn scan(site: Int, depots: [Int], range: Range) -> Match<Int>? {
  partner =
    range.start + try depots[range.start..range.end].find_min_by(depot => distance(site, depot))
  Match<Int> { partner, cost: distance(site, depots[partner]) }
}

fn timed<T, E>(name: Str, work: fn() -> T fails E) -> T fails E {
  started = Clock.monotonic()
  answer = work()
  Console.print("{name}: {Clock.monotonic() - started}")
  answer
}

fn try_cheapest(sites: [Int], depots: [Int]) {
  matches = timed("cheapest", () => cheapest(sites, depots, distance))
  for at in 0..size by sample_step {
    confirm(scan(sites[at], depots, Range { start: 0, end: size }) == matches[at], "site {at}")
  }

  confirm(matches == plain.cheapest(sites, depots, distance), "the plain matches")
}

fn try_sliding_window(sites: [Int], depots: [Int]) {
  ranges = List.filled_by(size, at => Range { start: at / 2, end: at / 2 + size / 4 })
  matches = timed("cheapest_within", () => cheapest_within(sites, depots, ranges, distance))
  for at in 0..size by sample_step {
    confirm(scan(sites[at], depots, ranges[at]) == matches[at], "site {at} within its range")
  }

  confirm(matches == plain.cheapest_within(sites, depots, ranges, distance), "the plain ranges")
}

// The plain version looks at every item for every section, so it's too slow for this one.
fn try_own_radius(sites: [Int], depots: [Int]) {
  ranges = List.filled_by(size, at => {
    radius = 20_000 + 7919 * at % 300_000
    Range { start: max(at - radius, 0), end: min(at + radius, size) }
  })

  matches = timed("backward ranges", () => cheapest_within(sites, depots, ranges, distance))
  for at in 0..size by sample_step {
    confirm(scan(sites[at], depots, ranges[at]) == matches[at], "site {at} within its radius")
  }

  // Every radius reaches the nearest depot.
  confirm(matches == cheapest(sites, depots, distance).map(found => some(found)), "the radii")
}

// Each site is halfway between two depots, and has the later one.
fn try_replan() {
  sites = List.filled_by(size, at => 10 * at + 5)
  depots = List.filled_by(size + 1, at => 10 * at)
  current = List<Int?>.filled_by(size, at => at + 1)
  matches = timed("replan", () => replan(sites, depots, current, 0, distance))
  confirm(matches.size == size, "the number of sites")
  for at, found in matches {
    confirm(found.partner == at + 1 and found.cost == 5, "site {at}")
  }

  // Every other site's range stops just short of its depot.
  ranges = List.filled_by(size, at => Range { start: at / 2, end: at + 1 + at % 2 })
  allowed = timed("replan_within", () => replan_within(sites, depots, ranges, current, 0, distance))
  for at in 0..size {
    confirm(allowed[at] == Match<Int> { partner: at + at % 2, cost: 5 }, "site {at} in its range")
  }
}

fn try_combine(other: [Int]) {
  convex = List.filled_by(size, units => units * units)
  splits = timed("combine", () => combine(convex, other))
  for amount in 0..size by sample_step {
    least = List.filled_by(amount + 1, share => convex[amount - share] + other[share]).min()
    confirm(least == splits[amount].cost, "the split of {amount}")
  }

  confirm(splits == plain.combine(convex, other), "the plain splits")
}

fn main() {
  var rng = random.new(1)
  (sites, depots) = (rising(edit rng), rising(edit rng))
  try_cheapest(sites, depots)
  try_sliding_window(sites, depots)
  try_own_radius(sites, depots)
  try_replan()
  try_combine(depots)
  try_combine(List.filled_by(size, units => units * size + rng.below(100 * size)))
}

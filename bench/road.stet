// Times ten rounds of the package's calls on sites and depots along a road.
//
// The first argument is the largest fee or bump, which decides how many depots ever win.
import best_partners { Match, Range, cheapest, cheapest_within, combine, find_violation, replan }
import random

const road = 100_000_000
const many = 2_000_000
const few = 2_000
const window = 10_000
const rounds = 10

data Depot<N> { place: N, fee: N }

fn whole_cost(site: Int, depot: Depot<Int>) -> Int {
  (site - depot.place) * (site - depot.place) + depot.fee
}

fn float_cost(site: F64, depot: Depot<F64>) -> F64 {
  (site - depot.place) * (site - depot.place) + depot.fee
}

fn places(count: Size, edit rng: random.Rng) -> List<Int> {
  List.filled_by(count, _ => rng.below(road)).sorted()
}

fn priced_places(count: Size, most_fee: Int, edit rng: random.Rng) -> List<Depot<Int>> {
  places(count, edit rng).map(place => Depot { place, fee: rng.below(most_fee + 1) })
}

// Prints a total of each call's answers, so that two builds can be compared, and logs its time.
fn time<T, E>(name: Str, call: fn() -> List<T> fails E, number: fn(T) -> Int) fails E {
  var spent = 0s, total = 0
  for round in 0..rounds {
    started = Clock.monotonic()
    answers = call()
    spent += Clock.monotonic() - started
    if round == 0 { total = answers.sum(number) }
  }

  Console.print("{name}: {total}")
  Log.line("{name}: {spent / rounds} a call")
}

fn partner_of<Cost>(found: Match<Cost>) -> Int { found.partner }

fn main() {
  most_fee = Env.args().first()?.to_int() else 100_000
  var rng = random.new(1)
  (sites, depots) = (places(many, edit rng), priced_places(many, most_fee, edit rng))
  (few_sites, few_depots) = (places(few, edit rng), priced_places(few, most_fee, edit rng))
  float_sites = sites.map(site => F64(site))
  float_depots = depots.map(depot => Depot { place: F64(depot.place), fee: F64(depot.fee) })
  ranges = List.filled_by(many, at => Range {
    start: max(at - window / 2, 0),
    end: min(at + window / 2, many),
  })

  radii = List.filled_by(many, at => {
    radius = window / 4 + 7919 * at % (window / 2)
    Range { start: max(at - radius, 0), end: min(at + radius, many) }
  })

  current = List<Int?>.filled_by(many, at => at)
  convex = List.filled_by(many, units => units * (units + 1) / 2)
  bumpy = List.filled_by(many, units => units * many / 4 + rng.below(most_fee + 1) * 100)

  time("whole costs", () => cheapest(sites, depots, whole_cost), partner_of)
  time("float costs", () => cheapest(float_sites, float_depots, float_cost), partner_of)
  time("few depots", () => cheapest(sites, few_depots, whole_cost), partner_of)
  time("few sites", () => cheapest(few_sites, depots, whole_cost), partner_of)
  time("ranges", () => cheapest_within(sites, depots, ranges, whole_cost), at => at?.partner else 0)
  time("radii", () => cheapest_within(sites, depots, radii, whole_cost), at => at?.partner else 0)
  time("replan", () => replan(sites, depots, current, most_fee / 10, whole_cost), partner_of)
  time("combine", () => combine(convex, bumpy), split => split.other_share)
  time("check", () => [find_violation(few_sites, few_depots, whole_cost)], at => Int(at is none))
}

#!/bin/sh
# A caller can prove how many answers it gets, and that it doesn't fail or panic.
. test/shared/importer.sh

releases claim_on_the_caller "3" <<'END'
import local/best_partners { cheapest }

fn distance(site: Int, depot: Int) -> Int { (site - depot).abs() }

fn answer_count(sites: [Int], depots: [Int]) -> Int {
  claim if succeeds { result >= 0 }

  cheapest(sites, depots, distance).size
}

fn main() { Console.print("{at_least_zero(answer_count([2, 10, 31], [0, 20, 40]))}") }
END

releases whole_costs_are_never_refused "1 1" <<'END'
import local/best_partners { Range, cheapest, cheapest_within }

fn distance(site: Int, depot: Int) -> Int { (site - depot).abs() }

fn answer_counts(site: Int, depots: [Int]) -> (Int, Int) {
  claim if depots.size > 0 { succeeds }

  ranges = [Range { start: 0, end: depots.size }]
  (cheapest([site], depots, distance).size, cheapest_within([site], depots, ranges, distance).size)
}

fn main() {
  (anywhere, within) = answer_counts(2, [0, 20, 40])
  Console.print("{anywhere} {at_least_zero(within)}")
}
END

releases curves "6" <<'END'
must be proved

import local/best_partners { combine }

fn amount_count(by_van: [Int], by_rail: [Int]) -> Int {
  claim if succeeds and by_van.size > 0 and by_rail.size > 0 {
    result == by_van.size + by_rail.size - 1
  }

  combine(by_van, by_rail).size
}

fn main() { Console.print("{at_least_zero(amount_count([0, 2, 5, 10], [0, 7, 8]))}") }
END

releases checks_never_panic "true" <<'END'
import local/best_partners { Range, find_violation, find_violation_within }

type Km = Int where 0 <= it <= 100_000

fn distance(site: Km, depot: Km) -> Int { (site - depot).abs() }

fn both_pass(sites: [Km], depots: [Km], ranges: [Range]) -> Bool {
  claim never panics
  claim terminates

  find_violation(sites, depots, distance) is none
    and find_violation_within(sites, depots, ranges, distance) is none
}

fn main() {
  ranges = [Range { start: 1, end: 3 }, Range { start: 0, end: at_least_zero(3) }]
  Console.print("{both_pass([2, 10], [0, 20, 40], ranges)}")
}
END

exit $status

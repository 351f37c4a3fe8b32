#!/bin/sh
# A program can rely on a replan's partners and costs in its own claims.
. test/shared/importer.sh

releases_with_proofs replan_costs "[0, 1, 1]" <<'END'
import local/best_partners { Match }
import local/best_partners/with_proofs

type Km = Int where 0 <= it <= 100_000

fn distance(site: Km, depot: Km) -> Int { (site - depot).abs() }

fn tomorrow(sites: [Km], depots: [Km], today: [Int?]) -> List<Match<Int>> {
  claim if succeeds {
    every at, found in result {
      found.partner < depots.size and found.cost == distance(sites[at], depots[found.partner])
    }
  }

  with_proofs.replan(sites, depots, today, 2, distance)
}

fn main() { Console.print("{tomorrow([2, 10, 31], [0, 20, 40], [1, 1, 1]).map(it => it.partner)}") }
END

exit $status

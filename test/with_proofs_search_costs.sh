#!/bin/sh
# A program can rely on the answers in its own claims, in the way that README.md shows.
. test/shared/importer.sh

releases_with_proofs search_costs "[0, 0, 2]" <<'END'
import local/best_partners { Match }
import local/best_partners/with_proofs

type Km = Int where 0 <= it <= 100_000

fn distance(site: Km, depot: Km) -> Int { (site - depot).abs() }

fn nearest(sites: [Km], depots: [Km]) -> List<Match<Int>> {
  claim if succeeds {
    every at, found in result {
      found.partner < depots.size and found.cost == distance(sites[at], depots[found.partner])
    }
  }

  with_proofs.cheapest(sites, depots, distance)
}

fn main() { Console.print("{nearest([2, 10, 31], [0, 20, 40]).map(found => found.partner)}") }
END

exit $status

#!/bin/sh
# A program can rely on the answers for float costs too, though a search may refuse those.
. test/shared/importer.sh

releases_with_proofs float_ranges "[1, 0]" <<'END'
import local/best_partners { Match, Range }
import local/best_partners/with_proofs

fn distance(site: F64, depot: F64) -> F64 { (site - depot).abs() }

fn allowed(sites: [F64], depots: [F64], ranges: [Range]) -> List<Match<F64>?> {
  claim if succeeds {
    every at, best in result {
      if best is some(found) { ranges[at].start <= found.partner < ranges[at].end }
    }
  }

  with_proofs.cheapest_within(sites, depots, ranges, distance)
}

fn main() {
  ranges = [Range { start: 1, end: 3 }, Range { start: 0, end: 2 }]
  Console.print("{allowed([2.0, 10.0], [0.0, 20.0, 40.0], ranges).filter_map(at => at?.partner)}")
}
END

exit $status

#!/bin/sh
# The searches and checks, with every kind of cost, let a caller prove what doesn't rely on
# an answer.
. test/shared/importer.sh
. test/shared/search_callers.sh

releases kinds_of_cost "$right
$right
$right
$right
[0, 1, 2]" <<END
$header

type Usd = Decimal(2)

fn main() {
  try_all((site, depot) => (site - depot) * (site - depot))
  try_all((site, depot) => F64(site - depot).abs())
  try_all((site, depot) => Usd.units((site - depot).abs()))
  try_all((site, depot) => Duration.from_ms((site - depot).abs()))
  Console.print("{latest([2, 10, 31], [0, 20, 40]).map(found => found.partner)}")
}

fn latest(sites: [Int], depots: [Int]) -> List<Match<(Int, Int)>> {
  claim if succeeds { result.size == sites.size }
  claim if sites.size > 0 and depots.size == 0 { fails }

  best_partners.cheapest_unexamined(sites, depots, (site, depot) => ((site - depot).abs(), -depot))
}
$callers
END

exit $status

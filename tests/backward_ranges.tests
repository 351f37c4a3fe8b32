// Ranges that move backward shouldn't make a search price nearly every allowed pair.
import best_partners { Match, Range, cheapest_within }
import ./tables { up_to }

fn distance(site: Int, depot: Int) -> Int { (site - depot).abs() }

test "ranges that move both ways get a scan's answers" {
  ends = [(0, 5), (1, 3), (0, 2), (2, 2), (0, 4)]
  ranges = ends.map(((start, end)) => Range { start, end })
  matches = cheapest_within([10, 20, 30, 40, 45], [0, 15, 25, 35, 50], ranges, distance)
  expect matches.map(best => best.map(found => (Int(found.partner), found.cost)))
    == [some((1, 5)), some((1, 5)), some((1, 15)), none, some((3, 10))]
}

const size = 100_000

// Each site is halfway between two depots.
fn search_road(ranges: [Range]) -> List<Match<Int>?> {
  (sites, depots) = (List.filled_by(size, at => 10 * at + 5), List.filled_by(size, at => 10 * at))
  var evaluations = 0
  cheapest_within(sites, depots, ranges, (site, depot) => {
    evaluations += 1
    if evaluations > 51_000_000 { panic("too many evaluations") }
    distance(site, depot)
  })
}

test "sites that each have their own radius take few evaluations" {
  set_time_limit(120s)
  ranges = up_to(size).map(site => {
    radius = 2000 + 7919 * site % 3000
    Range { start: max(0, site - radius), end: min(size, site + radius) }
  })

  for site, best in search_road(ranges) { expect best == Match<Int> { partner: site, cost: 5 } }
}

test "a range that shrinks with every site takes few evaluations" {
  set_time_limit(120s)
  ranges = up_to(size).map(site => Range { start: 0, end: size - site })
  for site, best in search_road(ranges) {
    expect best is some(found) and found.partner == min(site, size - 1 - site)
  }
}

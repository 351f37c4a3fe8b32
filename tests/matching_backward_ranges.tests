// Ranges that move backward shouldn't make a search price nearly every allowed pair.
import best_partners { Match, Range, cheapest_within }
import random
import ./helpers { distance, ranges_of }
import ./tables { Shape, any_table, scan, uncrossed_table, up_to, wide_ranges, wide_sizes }

test "ranges that move both ways get a scan's answers" {
  ranges = ranges_of([(0, 5), (1, 3), (0, 2), (2, 2), (0, 4)])
  matches = cheapest_within([10, 20, 30, 40, 45], [0, 15, 25, 35, 50], ranges, distance)
  expect matches.map(best => best.map(found => (Int(found.partner), found.cost)))
    == [some((1, 5)), some((1, 5)), some((1, 15)), none, some((3, 10))]
}

const size = 100_000

// Each site is halfway between two depots.
fn search_road(ranges: [Range]) -> List<Match<Int>?> {
  (sites, depots) = (List.filled_by(size, at => 10 * at + 5), List.filled_by(size, at => 10 * at))
  var evaluations = 0
  cheapest_within(sites, depots, ranges, (site, depot) => {
    evaluations += 1
    if evaluations > 51_000_000 { panic("too many evaluations") }
    distance(site, depot)
  })
}

test "sites that each have their own radius take few evaluations" {
  set_time_limit(120s)
  ranges = up_to(size).map(site => {
    radius = 2000 + 7919 * site % 3000
    Range { start: max(0, site - radius), end: min(size, site + radius) }
  })

  for site, best in search_road(ranges) { expect best == Match<Int> { partner: site, cost: 5 } }
}

test "a range that shrinks with every site takes few evaluations" {
  set_time_limit(120s)
  ranges = up_to(size).map(site => Range { start: 0, end: size - site })
  for site, best in search_road(ranges) {
    expect best is some(found) and found.partner == min(site, size - 1 - site)
  }
}

test "however the ranges move, a search keeps to its limit, and gets a scan's answers" (
  shape: Shape,
  is_uncrossed: Bool,
  seed: u64,
) {
  set_time_limit(120s)
  var rng = random.new(seed), evaluations = 0
  (height, width) = wide_sizes(edit rng)
  ranges = wide_ranges(height, width, shape, edit rng)
  costs = if is_uncrossed {
    uncrossed_table(height, width, edit rng)
  } else {
    any_table(height, width, edit rng)
  }

  matches = cheapest_within(up_to(height), up_to(width), ranges, (item, partner) => {
    expect ranges[item].start <= partner < ranges[item].end
    evaluations += 1
    costs[item][partner]
  })

  expect evaluations <= 15 * (height + width) * width.bit_width()
  for item, Range { start, end } in ranges {
    if is_uncrossed { expect matches[item] == scan(costs[item], start, end) }
    match matches[item] {
      some(found) =>
        expect start <= found.partner < end and found.cost == costs[item][found.partner]
      none => expect start == end
    }
  }
}

// Searching these in sections would take several times as many.
test "a few steps backward cost no more than a search for each" {
  (height, width, passes) = (20_000, 5_000, each(2, 4))
  ranges = up_to(height).map(site => {
    middle = site * passes % height * width / height
    Range { start: max(middle - 700, 0), end: min(middle + 700, width) }
  })

  var evaluations = 0
  _ = cheapest_within(up_to(height), up_to(width), ranges, (site, depot) => {
    evaluations += 1
    distance(site, 4 * depot)
  })

  expect evaluations <= 7 * height + 3 * width * passes
}

test "of partners that tie in different sections, the earliest wins" {
  ranges = up_to(1000).map(site => Range { start: 499 - site % 500, end: 1000 - site % 500 })
  matches = cheapest_within(ranges, up_to(1000), ranges, (_, depot) => [0.0, -0.0][depot % 3 % 2])
  for site, range in ranges {
    expect matches[site] is some(found) and found.partner == range.start
  }
}

import best_partners { BadRanges, BadReplan, Match, Range, cheapest_within, replan_within }
import random
import ./helpers { Margin, NoQuote, Pairs, distance, logged, never_priced, range, ranges_of }
import ./tables {
  Length, Movement, Shape, any_table, scan, some_current, some_ranges, uncrossed_table, up_to,
  wide_ranges, wide_sizes,
}

fn on_road(current: [Int?], margin: Int) -> List<(Int, Int)?> {
  ranges = [range(0, 2), range(1, 3), range(3, 3)]
  matches = replan_within([2, 10, 31], [0, 20, 40], ranges, current, margin, distance)
  matches.map(best => best.map(found => (Int(found.partner), found.cost)))
}

test "a site stays or moves within its range, and gets none if that's empty" {
  expect on_road([1, 2, none], 16) == [some((1, 18)), some((1, 10)), none]
}

test "no margin lets a site keep a depot outside its range" {
  expect on_road([2, 0, 2], each(0, Int.max_value())) == [some((0, 2)), some((1, 10)), none]
}

test "sites stay or move within ranges that move both ways" {
  (sites, depots) = ([10, 20, 30, 40, 45], [0, 15, 25, 35, 50])
  ranges = ranges_of([(0, 5), (1, 3), (0, 2), (2, 2), (0, 4)])
  matches = replan_within(sites, depots, ranges, [0, 2, 0, 2, 4], 5, distance)
  expect matches.map(best => best.map(found => (Int(found.partner), found.cost)))
    == [some((0, 10)), some((2, 5)), some((1, 15)), none, some((3, 10))]
}

test "with no partners, a new item gets none" {
  expect replan_within([1], up_to(0), [range(0, 0)], [none], 0, never_priced) is [none]
}

test "the refusals come in order, and before anything is priced" {
  (sites, depots) = ([2, 10], [0, 20, 40])
  (one, bad) = ([range(0, 3)], [range(0, 3), range(0, 4)])
  expect replan_within(sites, depots, one, [3], -1, never_priced) fails :negative_margin
  expect replan_within(sites, depots, one, [3], 0, never_priced) fails :wrong_current_count(1, 2)
  expect replan_within(sites, depots, one, [0, 3], 0, never_priced) fails :no_such_partner(1)
  expect replan_within(sites, depots, one, [0, 2], 0, never_priced) fails :wrong_count(1, 2)
  expect replan_within(sites, depots, bad, [0, 2], 0, never_priced) fails :out_of_bounds(1)
}

test "a current partner has to be in the list, even if the item's range is empty" {
  expect on_road([0, 1, each(-1, 3)], 0) fails :no_such_partner(2)
}

test "a saving counts even if it doesn't fit in an Int" {
  most = Int.max_value()
  expect replan_within([0], [-most, most], [range(0, 2)], [1], most, (_, cost) => cost)
    == [some(Match<Int> { partner: 0, cost: -most })]
}

test "no item pays more than the margin above a scan of its range, or moves for less" (
  height: Length,
  width: Length,
  movement: Movement,
  margin: Margin,
  seed: u64,
) {
  var rng = random.new(seed)
  costs = uncrossed_table(height, width, edit rng)
  ranges = some_ranges(height, width, movement, edit rng)
  current = some_current(height, width, edit rng)
  matches =
    replan_within(costs, up_to(width), ranges, current, margin, (row, partner) => row[partner])
  expect matches.size == height
  for item, Range { start, end } in ranges {
    row = costs[item]
    expect row[start..end].all(cost => matches[item] is some(found) and found.cost <= cost + margin)
    if current[item] is some(partner)
        and start <= partner < end
        and row[start..end].all(cost => row[partner] <= cost + margin) {
      expect matches[item] == Match<Int> { partner, cost: row[partner] }
    } else {
      expect matches[item] == scan(row, start, end)
    }
  }
}

fn compare_with_search(ranges: [Range], width: Int, margin: Int, edit rng: random.Rng) {
  var alone = Pairs(), priced = Pairs()
  (items, partners) = (up_to(ranges.size), up_to(width))
  costs = any_table(items.size, width, edit rng)
  current = some_current(items.size, width, edit rng)
  var expected = cheapest_within(items, partners, ranges, (item, partner) => {
    logged(edit alone, item, partner, costs[item][partner])
  })

  matches = replan_within(items, partners, ranges, current, margin, (item, partner) => {
    expect ranges[item].start <= partner < ranges[item].end
    logged(edit priced, item, partner, costs[item][partner])
  })

  var extra = Pairs()
  for item, row in costs {
    partner = current[item] else continue
    found = expected[item] else continue
    if partner < ranges[item].start or partner >= ranges[item].end { continue }
    if partner != found.partner { extra.push((item, partner)) }
    if row[partner] <= found.cost + margin {
      expected[item] = Match<Int> { partner, cost: row[partner] }
    }
  }

  expect matches == expected and priced == alone + extra
}

test "whatever the costs, it's the search and then at most one allowed pair for each item" (
  height: Length,
  width: Length,
  movement: Movement,
  margin: Margin,
  seed: u64,
) {
  var rng = random.new(seed)
  ranges = some_ranges(height, width, movement, edit rng)
  compare_with_search(ranges, width, margin, edit rng)
}

test "so it is on wide ranges that are searched in sections" {
  var rng = random.new(u64(each(0..3)))
  (height, width) = wide_sizes(edit rng)
  ranges = wide_ranges(height, width, each(Shape.all), edit rng)
  compare_with_search(ranges, width, 3, edit rng)
}

fn quote(site: Int, depot: Int) -> Int {
  if site == 0 and depot == 3 { fail NoQuote { pair: (site, depot) } }
  distance(site, depot)
}

test "a failure to price a current partner is passed on, though the search skips that pair" {
  (places, ranges) = (up_to(4), List.filled(4, range(0, 4)))
  expect replan_within(places, places, ranges, [2, 1, 2, 3], 0, quote).size == 4
  expect replan_within(places, places, ranges, [3, 1, 2, 3], 0, quote) fails NoQuote { .. }
}

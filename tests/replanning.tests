import best_partners { BadReplan, Match, NoPartners, cheapest, replan }
import random
import ./helpers { Margin, NoQuote, Pairs, distance, logged, never_priced }
import ./tables { Length, any_table, scan, some_current, uncrossed_table, up_to }

fn on_road(current: [Int?], margin: Int) -> List<(Int, Int)> {
  matches = replan([2, 10, 31], [0, 20, 40], current, margin, distance)
  matches.map(found => (Int(found.partner), found.cost))
}

test "with no margin, a site stays put on a tie, even with an earlier depot" {
  expect on_road([0, 1, 2], 0) == [(0, 2), (1, 10), (2, 9)]
}

test "a site moves only if it saves more than the margin" {
  expect on_road([1, 1, 1], 16) == [(1, 18), (1, 10), (1, 11)]
  expect on_road([1, 1, 1], 2) == [(0, 2), (1, 10), (1, 11)]
  expect on_road([1, 1, 1], 1) == [(0, 2), (1, 10), (2, 9)]
}

test "a site that moves or is new gets the earliest of its nearest depots" {
  expect on_road([none, 2, none], 5) == [(0, 2), (0, 10), (2, 9)]
}

test "a new site goes in its place along the road" {
  plan = replan([1, 2, 10, 31, 38], [0, 20, 40], [none, 0, 0, 2, 2], 2, distance)
  expect plan.map(found => (found.partner, found.cost)) == [(0, 1), (0, 2), (0, 10), (2, 9), (2, 2)]
}

test "so does a new depot, and the current partners after it move up by one" {
  plan = replan([2, 10, 31], [0, 9, 20, 40], [0, 2, 3], 2, distance)
  expect plan.map(found => (found.partner, found.cost)) == [(0, 2), (1, 1), (3, 9)]
}

test "one plan's answers can be the next one's current partners" {
  today = cheapest([2, 10, 31], [0, 20, 40], distance)
  expect replan([2, 10, 31], [0, 19, 40], today.map(found => found.partner), 1, distance) == today
}

test "bad current partners and a negative margin are refused before anything is priced" {
  (sites, depots) = ([2, 10, 31], [0, 20, 40])
  bad = each(3, -1, Int.min_value(), Int.max_value())
  expect replan(sites, depots, [0, bad, 7], 0, never_priced) fails :no_such_partner(1)
  expect replan(sites, depots, [0, 1], 0, never_priced) fails :wrong_current_count(2, 3)
  expect replan(sites, depots, [0, 1, 2, none], 0, never_priced) fails :wrong_current_count(4, 3)
  expect replan(sites, depots, [0, 1, 2], -1, never_priced) fails :negative_margin
}

test "the refusals come in order, and before the search's own" {
  expect replan([2], up_to(0), [0, 0], -1, never_priced) fails :negative_margin
  expect replan([2], up_to(0), [0, 0], 0, never_priced) fails :wrong_current_count(2, 1)
  expect replan([2], up_to(0), [0], 0, never_priced) fails :no_such_partner(0)
  expect replan([2], up_to(0), [none], 0, never_priced) fails NoPartners {}
}

test "with no items there are no answers, but the margin is still checked" {
  depots = up_to(each(0, 3))
  expect replan(up_to(0), depots, [], 0, never_priced).is_empty()
  expect replan(up_to(0), depots, [], -1, never_priced) fails :negative_margin
}

test "a saving counts even if it doesn't fit in an Int" {
  most = Int.max_value()
  (least, current, chosen) =
    each((-most, most, 0), (Int.min_value(), 0, 0), (-1, most, 0), (0, most, 1), (-most, 0, 1))
  costs = [least, current]
  expect replan([0], costs, [1], most, (_, cost) => cost)
    == [Match<Int> { partner: chosen, cost: costs[chosen] }]
}

test "no item pays more than the margin above a full scan's partner, or moves for less" (
  height: Length,
  extra_width: Length,
  margin: Margin,
  seed: u64,
) {
  var rng = random.new(seed)
  width = 1 + extra_width
  (costs, current) =
    (uncrossed_table(height, width, edit rng), some_current(height, width, edit rng))
  matches = replan(costs, up_to(width), current, margin, (row, partner) => row[partner])
  expect matches.size == height
  for item, row in costs {
    expect row.all(cost => matches[item].cost <= cost + margin)
    if current[item] is some(partner) and row.all(cost => row[partner] <= cost + margin) {
      expect matches[item] == Match<Int> { partner, cost: row[partner] }
    } else {
      expect scan(row, 0, width) == matches[item]
    }
  }
}

test "whatever the costs, it's the search and then at most one evaluation for each item" (
  height: Length,
  extra_width: Length,
  margin: Margin,
  seed: u64,
) {
  var rng = random.new(seed), alone = Pairs(), priced = Pairs()
  width = 1 + extra_width
  (costs, current) = (any_table(height, width, edit rng), some_current(height, width, edit rng))
  var expected = cheapest(up_to(height), up_to(width), (item, partner) => {
    logged(edit alone, item, partner, costs[item][partner])
  })

  matches = replan(up_to(height), up_to(width), current, margin, (item, partner) => {
    logged(edit priced, item, partner, costs[item][partner])
  })

  var extra = Pairs()
  for item, row in costs {
    partner = current[item] else continue
    if partner != expected[item].partner { extra.push((item, partner)) }
    if row[partner] <= expected[item].cost + margin {
      expected[item] = Match<Int> { partner, cost: row[partner] }
    }
  }

  expect matches == expected and priced == alone + extra
}

test "a replan stops at the cost function's first failure, in the search or after it" {
  (sites, depots, current) = (up_to(5), up_to(7), List<Int?>.filled(5, 6))
  var total = 0, evaluations = 0
  _ = replan(sites, depots, current, 0, (site, depot) => {
    total += 1
    distance(site, depot)
  })

  limit = each(1..=total)
  expect replan(sites, depots, current, 0, (site, depot) => {
    evaluations += 1
    if evaluations == limit { fail NoQuote { pair: (site, depot) } }
    distance(site, depot)
  }) fails NoQuote { .. }

  expect evaluations == limit
}

test "a million sites that are halfway between two depots all stay" {
  set_time_limit(120s)
  size = 1_000_000
  (sites, depots) =
    (List.filled_by(size, at => 10 * at + 5), List.filled_by(size + 1, at => 10 * at))
  var alone = 0, evaluations = 0
  _ = cheapest(sites, depots, (site, depot) => {
    alone += 1
    distance(site, depot)
  })

  matches = replan(sites, depots, List.filled_by(size, at => at + 1), 0, (site, depot) => {
    evaluations += 1
    distance(site, depot)
  })

  expect matches == List.filled_by(size, at => Match<Int> { partner: at + 1, cost: 5 })
  expect evaluations <= alone + size
}

import best_partners { BadRanges, Range, cheapest_within }
import random
import ./tables { Length, Movement, any_table, scan, some_ranges, uncrossed_table, up_to }

fn distance(site: Int, depot: Int) -> Int { (site - depot).abs() }
fn range(start: Int, end: Int) -> Range { Range { start, end } }

test "each site gets the nearest depot in its range, if it has any" {
  ranges = [range(1, 3), range(0, 0), range(1, 3), range(0, 1)]
  matches = cheapest_within([1, 5, 30, 40], [0, 10, 20, 30], ranges, distance)
  expect matches.map(found => found?.partner) == [some(1), none, some(2), some(0)]
}

test "with no partners, every item gets none" {
  expect cheapest_within([1], up_to(0), [range(0, 0)], distance) is [none]
}

test "ranges that don't fit the lists are refused" {
  expect cheapest_within([1, 2], [1], [range(0, 1)], distance) fails :wrong_count(1, 2)
  bad = each(range(-1, 1), range(0, 3), range(2, 1), range(Int.min_value(), Int.max_value()))
  expect cheapest_within([1, 2], [1, 2], [range(0, 2), bad], distance) fails :out_of_bounds(1)
}

test "no allowed cost is mistaken for a forbidden one" {
  cost = each(Int.min_value(), 0, Int.max_value())
  matches = cheapest_within([0, 1], up_to(5), [range(1, 3), range(3, 4)], (_, _) => cost)
  expect matches.map(found => found?.partner) == [some(1), some(3)]
}

test "the answers are a scan's of each range" (
  height: Length,
  width: Length,
  movement: Movement,
  seed: u64,
) {
  var rng = random.new(seed)
  costs = uncrossed_table(height, width, edit rng)
  ranges = some_ranges(height, width, movement, edit rng)
  matches = cheapest_within(costs, up_to(width), ranges, (row, partner) => row[partner])
  expect matches
    == up_to(height).map(item => scan(costs[item], ranges[item].start, ranges[item].end))
}

test "whatever the costs, no forbidden pair is priced or chosen" (
  height: Length,
  width: Length,
  movement: Movement,
  seed: u64,
) {
  var rng = random.new(seed), evaluations = 0
  costs = any_table(height, width, edit rng)
  ranges = some_ranges(height, width, movement, edit rng)
  matches = cheapest_within(up_to(height), up_to(width), ranges, (item, partner) => {
    expect ranges[item].start <= partner < ranges[item].end
    evaluations += 1
    costs[item][partner]
  })

  if movement is :forward { expect evaluations <= 7 * height + 3 * width }
  for item, Range { start, end } in ranges {
    match matches[item] {
      some(found) =>
        expect start <= found.partner < end and found.cost == costs[item][found.partner]
      none => expect start == end
    }
  }
}

test "empty ranges don't slow down a wide sliding window" {
  ranges =
    up_to(2000).map(item => if item % 2 == 0 { range(item, item + 1000) } else { range(0, 0) })
  var evaluations = 0
  _ = cheapest_within(up_to(2000), up_to(3000), ranges, (site, depot) => {
    evaluations += 1
    distance(2 * site, depot)
  })

  expect evaluations <= 7 * 1000 + 3 * 3000
}

test "even NaN and infinite costs leave each item a partner in its range" (
  height: Length,
  width: Length,
  movement: Movement,
  seed: u64,
) {
  var rng = random.new(seed)
  odd_costs = [0.0 / 0.0, F64.infinity(), -F64.infinity(), 0.0, 1.0]
  ranges = some_ranges(height, width, movement, edit rng)
  matches = cheapest_within(up_to(height), up_to(width), ranges, (_, _) => odd_costs[rng.below(5)])
  for item, Range { start, end } in ranges {
    match matches[item] {
      some(found) => expect start <= found.partner < end
      none => expect start == end
    }
  }
}

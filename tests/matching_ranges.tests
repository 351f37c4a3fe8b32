import best_partners { BadRanges, NotFinite, Range, cheapest_within }
import random
import ./helpers { distance, range }
import ./tables { Length, Movement, any_table, scan, some_ranges, uncrossed_table, up_to }

test "each site gets the nearest depot in its range, if it has any" {
  ranges = [range(1, 3), range(0, 0), range(1, 3), range(0, 1)]
  matches = cheapest_within([1, 5, 30, 40], [0, 10, 20, 30], ranges, distance)
  expect matches.map(found => found?.partner) == [some(1), none, some(2), some(0)]
}

test "with no partners, every item gets none" {
  expect cheapest_within([1], up_to(0), [range(0, 0)], distance) is [none]
}

test "ranges that don't fit the lists are refused" {
  expect cheapest_within([1, 2], [1], [range(0, 1)], distance) fails :wrong_count(1, 2)
  bad = each(range(-1, 1), range(0, 3), range(2, 1), range(Int.min_value(), Int.max_value()))
  expect cheapest_within([1, 2], [1, 2], [range(0, 2), bad], distance) fails :out_of_bounds(1)
}

test "no allowed cost is mistaken for a forbidden one" {
  cost = each(Int.min_value(), 0, Int.max_value())
  matches = cheapest_within([0, 1], up_to(5), [range(1, 3), range(3, 4)], (_, _) => cost)
  expect matches.map(found => found?.partner) == [some(1), some(3)]
}

test "the answers are a scan's of each range" (
  height: Length,
  width: Length,
  movement: Movement,
  seed: u64,
) {
  var rng = random.new(seed)
  costs = uncrossed_table(height, width, edit rng)
  ranges = some_ranges(height, width, movement, edit rng)
  matches = cheapest_within(costs, up_to(width), ranges, (row, partner) => row[partner])
  expect matches
    == up_to(height).map(item => scan(costs[item], ranges[item].start, ranges[item].end))
}

test "whatever the costs, no forbidden pair is priced or chosen" (
  height: Length,
  width: Length,
  movement: Movement,
  seed: u64,
) {
  var rng = random.new(seed), evaluations = 0
  costs = any_table(height, width, edit rng)
  ranges = some_ranges(height, width, movement, edit rng)
  matches = cheapest_within(up_to(height), up_to(width), ranges, (item, partner) => {
    expect ranges[item].start <= partner < ranges[item].end
    evaluations += 1
    costs[item][partner]
  })

  if movement is :forward { expect evaluations <= 7 * height + 3 * width }
  for item, Range { start, end } in ranges {
    match matches[item] {
      some(found) =>
        expect start <= found.partner < end and found.cost == costs[item][found.partner]
      none => expect start == end
    }
  }
}

test "empty ranges don't slow down a wide sliding window" {
  ranges =
    up_to(2000).map(item => if item % 2 == 0 { range(item, item + 1000) } else { range(0, 0) })
  var evaluations = 0
  _ = cheapest_within(up_to(2000), up_to(3000), ranges, (site, depot) => {
    evaluations += 1
    distance(2 * site, depot)
  })

  expect evaluations <= 7 * 1000 + 3 * 3000
}

test "NaN and infinite costs are refused, and otherwise each item has a partner in its range" (
  height: Length,
  width: Length,
  movement: Movement,
  seed: u64,
) {
  var rng = random.new(seed)
  odd_costs = [0.0 / 0.0, F64.infinity(), -F64.infinity(), 0.0, 1.0]
  ranges = some_ranges(height, width, movement, edit rng)
  var bad_pairs = List<(Int, Int)>()
  matches = cheapest_within(up_to(height), up_to(width), ranges, (item, partner) => {
    cost = odd_costs[rng.below(5)]
    if not cost.is_finite() { bad_pairs.push((item, partner)) }
    cost
  }) catch NotFinite(named) {
    expect bad_pairs.has((named.item, named.partner))
    return
  }

  expect bad_pairs.is_empty()
  for item, Range { start, end } in ranges {
    match matches[item] {
      some(found) => expect start <= found.partner < end
      none => expect start == end
    }
  }
}

// Rows are answered 1,024 at a time, and a block whose ranges allow it is swept without reading
// them. In these, such a block just fails to qualify, and the forbidden partner is the cheapest.
test "a range that moves by one partner inside a block is respected" {
  (height, turn) = (each(1024, 2048, 2100), each(1, 500, 1022, 1023))
  (before, after, slope) = each((range(0, 2), range(1, 2), 1), (range(0, 1), range(0, 2), -1))
  first_moved = height / 1024 * 1024 - 1024 + turn
  ranges = up_to(height).map(item => if item < first_moved { before } else { after })
  matches = cheapest_within(up_to(height), up_to(2), ranges, (item, partner) => {
    expect ranges[item].start <= partner < ranges[item].end
    slope * partner
  })

  expect matches.map(found => found?.partner)
    == up_to(height).map(item => some(Size(Int(item >= first_moved))))
}

// Ranges that stay put for hundreds of items, and then move one end by one partner.
fn creeping_ranges(height: Int, width: Int, edit rng: random.Rng) -> List<Range> {
  var start = 0, end = 1 + rng.below(width)
  List.filled_by(height, _ => {
    if rng.below(700) == 0 { end = min(end + 1, width) }
    if rng.below(700) == 0 { start = min(start + 1, end - 1) }
    range(start, end)
  })
}

test "on long lists with few partners, no forbidden pair is priced or chosen" (seed: u64) {
  set_time_limit(120s)
  var rng = random.new(seed), evaluations = 0
  (height, width, slope) = (1024 + rng.below(2200), 2 + rng.below(5), 4 * rng.below(3) - 4)
  ranges = creeping_ranges(height, width, edit rng)
  matches = cheapest_within(up_to(height), up_to(width), ranges, (item, partner) => {
    expect ranges[item].start <= partner < ranges[item].end
    evaluations += 1
    slope * partner + rng.below(5)
  })

  expect evaluations <= 7 * height + 3 * width
  for item, Range { start, end } in ranges {
    expect matches[item] is some(found) and start <= found.partner < end
  }
}

test "a sliding window over lists of a million takes few evaluations" {
  set_time_limit(120s)
  size = 1_000_000
  var rng = random.new(1), evaluations = 0
  sites = List.filled_by(size, _ => rng.below(10 * size)).sorted()
  depots = List.filled_by(size, _ => rng.below(10 * size)).sorted()
  ranges = List.filled_by(size, at => range(at / 2, at / 2 + size / 4))
  _ = cheapest_within(sites, depots, ranges, (site, depot) => {
    evaluations += 1
    distance(site, depot)
  })

  expect evaluations <= 10 * size
}

// A scan of these ranges takes 20,000 steps. Crossing the depots between them runs out of time.
test "items that take turns between two distant depots are matched quickly" {
  depots = up_to(1_000_000)
  chosen = up_to(20_000).map(item => item % 2 * (depots.size - 1))
  matches = cheapest_within(chosen, depots, chosen.map(at => range(at, at + 1)), distance)
  expect matches.map(found => Int(found?.partner else -1)) == chosen
}

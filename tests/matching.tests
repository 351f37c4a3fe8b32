import best_partners { Match, NoPartners, cheapest, cheapest_unexamined }
import random
import ./helpers { NoQuote, distance }
import ./tables { Length, any_table, scan, uncrossed_table, up_to }

test "each site gets its nearest depot, and the earlier of two that tie" {
  matches = cheapest([1, 5, 6, 40], [0, 10, 10, 30], distance)
  expect matches.map(found => (found.partner, found.cost)) == [(0, 1), (0, 5), (1, 4), (3, 10)]
}

test "only an item needs a partner" {
  expect cheapest(up_to(0), up_to(each(0, 3)), distance).is_empty()
  expect cheapest(up_to(1), up_to(0), distance) fails NoPartners {}
}

test "the answers are a full scan's" (height: Length, extra_width: Length, seed: u64) {
  var rng = random.new(seed)
  width = 1 + extra_width
  costs = uncrossed_table(height, width, edit rng)
  matches = cheapest(costs, up_to(width), (row, partner) => row[partner])
  expect matches.size == height
  for item, row in costs { expect scan(row, 0, width) == matches[item] }
}

test "any costs get real pairings, in few evaluations" (
  height: Length,
  extra_width: Length,
  seed: u64,
) {
  var rng = random.new(seed), evaluations = 0
  width = 1 + extra_width
  costs = any_table(height, width, edit rng)
  matches = cheapest(costs, up_to(width), (row, partner) => {
    evaluations += 1
    row[partner]
  })

  expect evaluations <= 7 * height + 3 * width
  for item, row in costs { expect matches[item].cost == row[matches[item].partner] }
}

test "long lists take few evaluations, whatever their shape" {
  height = each(1, 100, 4095, 4096)
  width = each(1, 100, 4097)
  var evaluations = 0
  _ = cheapest(up_to(height), up_to(width), (item, partner) => {
    evaluations += 1
    distance(item * width, partner * height)
  })

  expect evaluations <= 7 * height + 3 * width
}

test "lists of a million take few evaluations" {
  set_time_limit(120s)
  size = 1_000_000
  var rng = random.new(1), evaluations = 0
  sites = List.filled_by(size, _ => rng.below(10 * size)).sorted()
  depots = List.filled_by(size, _ => rng.below(10 * size)).sorted()
  _ = cheapest(sites, depots, (site, depot) => {
    evaluations += 1
    distance(site, depot)
  })

  expect evaluations <= 10 * size
}

test "the lists can hold anything, and costs can be floats or tuples" {
  words: List<Text> = ["a", "three", "seventeen"]
  by_size = cheapest(words, [0.5, 8.0], (word, size) => (F64(word.size) - size).abs())
  expect by_size.map(found => found.cost) == [0.5, 3.0, 1.0]

  latest = cheapest_unexamined([5], [0, 10], (site, depot) => (distance(site, depot), -depot))
  expect latest[0].partner == 1
}

test "the search stops at the cost function's first failure" {
  limit = each(1..=20)
  var evaluations = 0
  expect cheapest(up_to(9), up_to(12), (site, depot) => {
    evaluations += 1
    if evaluations == limit { fail NoQuote { pair: (site, depot) } }
    distance(site, depot)
  }) fails NoQuote { .. }

  expect evaluations == limit
}

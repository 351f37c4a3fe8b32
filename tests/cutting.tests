import best_partners { BadCutting, Cutting, Stretch, cheapest_cutting }
import random
import ./helpers { NoQuote }
import ./stretch_tables {
  Costs, Few, expect_allowed, is_allowed, scan_all, stretch_table, try_all, unlimited, words,
}

fn depot_cost(start: Int, end: Int) -> Int {
  sites = [1, 2, 4, 20, 21, 40, 41, 45]
  18 + sites[start..end].sum(site => (site - sites[(start + end) / 2]).abs())
}

test "depots go where the sites are close together" {
  expect words(cheapest_cutting(8, depot_cost)) == "0-3 at 21, 3-5 at 19, 5-8 at 23, for 63"
  expect words(cheapest_cutting(8, depot_cost, count: 2)) == "0-5 at 56, 5-8 at 23, for 79"
  expect words(cheapest_cutting(8, depot_cost, count: 4))
    == "0-3 at 21, 3-5 at 19, 5-7 at 19, 7-8 at 18, for 77"
}

test "of cuttings that tie, the last stretches start earliest" {
  expect words(cheapest_cutting(5, (start, end) => (end - start).pow(2) + 2))
    == "0-1 at 3, 1-3 at 6, 3-5 at 6, for 15"
  expect words(cheapest_cutting(5, (start, end) => (end - start).pow(2) + 2, count: 4))
    == "0-1 at 3, 1-2 at 3, 2-3 at 3, 3-5 at 6, for 15"
}

test "an empty list has one cutting, and a negative size is refused" {
  expect cheapest_cutting(0, depot_cost) == Cutting { stretches: [], total: 0 }
  expect cheapest_cutting(each(-1, Int.min_value()), depot_cost) fails :negative_size
}

test "only the cheapest cutting's total has to fit" {
  (least, most) = (Int.min_value(), Int.max_value())
  expect words(cheapest_cutting(40, (_, _) => most)) == "0-40 at {most}, for {most}"
  expect cheapest_cutting(1, (_, _) => least)?.total == least
  expect cheapest_cutting(2, (_, _) => least) fails :overflow
  expect cheapest_cutting(40, (_, _) => most, count: 2) fails :overflow
  expect cheapest_cutting(40, (start, _) => if start == 0 { least } else { most }, count: 3)?.total
    == most - 1
}

test "a failure of the cost function stops the call" {
  var calls = 0
  failing = each(1..=20)
  expect cheapest_cutting(20, (start, end) => {
    calls += 1
    if calls >= failing { fail NoQuote { pair: (start, end) } }
    (end - start).pow(2) + 9
  }, count: each(none, some(4))) fails NoQuote { .. }

  expect calls == failing
}

test "the cutting is the one that trying them all gives" (size: Few, seed: u64) {
  var rng = random.new(seed)
  table = stretch_table(size, each(:scattered_ties, :convex_lengths), edit rng)
  expected = try_all(table, unlimited(size))
  expect cheapest_cutting(size, (start, end) => table[end][start]) == expected
  expect scan_all(table, unlimited(size)) == expected
}

test "a longer list gets an allowed cutting in few evaluations, and a scan's if it can" (
  costs: Costs,
  seed: u64,
) {
  var rng = random.new(seed), evaluations = 0
  size = rng.below(150)
  (table, ranges) = (stretch_table(size, costs, edit rng), unlimited(size))
  cutting = cheapest_cutting(size, (start, end) => {
    expect is_allowed(ranges, start, end)
    evaluations += 1
    table[end][start]
  }) else panic("every list has a cutting")

  expect_allowed(cutting, table, ranges)
  expect evaluations <= 50 * size
  expect costs is :breaking or cutting == scan_all(table, ranges)
}

import best_partners { BadCutting, Cutting, Range, cheapest_cutting, cheapest_cutting_within }
import random
import ./helpers { never_priced, ranges_of }
import ./stretch_tables {
  Costs, Few, expect_allowed, is_allowed, scan_all, scan_exactly, some_starts, stretch_table,
  try_all, unlimited, words,
}

const trillion = 1_000_000_000_000

test "an empty list has a cutting only with no stretches" {
  expect cheapest_cutting(0, never_priced, count: 0) == Cutting { stretches: [], total: 0 }
  expect cheapest_cutting(0, never_priced, count: 1) is none
}

test "a count that the items can't make gets none at once, and a negative one is refused" {
  count = each(0, 4, trillion, Int.max_value())
  expect cheapest_cutting(3, never_priced, count) is none
  expect cheapest_cutting_within(3, unlimited(3), never_priced, count) is none
  expect cheapest_cutting(trillion, never_priced, count: each(0, trillion + 1)) is none
  expect cheapest_cutting(3, never_priced, count: -1) fails :negative_count
}

test "refusals come in order, and before the none for a count that's too large" {
  too_few = unlimited(1)
  expect cheapest_cutting_within(-1, too_few, never_priced, count: -1) fails :negative_size
  expect cheapest_cutting_within(3, too_few, never_priced, count: -1) fails :negative_count
  expect cheapest_cutting_within(3, too_few, never_priced, count: 4) fails :wrong_range_count(1, 3)
}

fn cut_past_dead_ends(count: Int?) -> Text {
  // A cut at 1 or 2 leads nowhere.
  ranges = ranges_of([(0, 1), (0, 1), (0, 1), (3, 4), (3, 4), (3, 6), (6, 7)])
  words(cheapest_cutting_within(7, ranges, (start, end) => (end - start).pow(2) - 10, count))
}

test "cuts that lead nowhere are passed over, whatever the count" {
  expect cut_past_dead_ends(3) == "0-3 at -1, 3-6 at -1, 6-7 at -9, for -11"
  expect cut_past_dead_ends(each(some(4), none))
    == "0-3 at -1, 3-4 at -9, 4-6 at -6, 6-7 at -9, for -25"
  expect cut_past_dead_ends(each(2, 5)) == "none"
}

test "with each count, the cutting is the one that trying them all gives" (size: Few, seed: u64) {
  var rng = random.new(seed)
  table = stretch_table(size, each(:scattered_ties, :convex_lengths), edit rng)
  ranges = some_starts(size, edit rng)
  for count in 0..=size + 1 {
    expected = try_all(table, ranges, count)
    expect cheapest_cutting_within(size, ranges, (start, end) => table[end][start], count)
      == expected
    expect scan_exactly(table, ranges, count) == expected
    expect cheapest_cutting(size, (start, end) => table[end][start], count)
      == try_all(table, unlimited(size), count)
  }
}

test "a longer list gets an allowed cutting with its count, and a scan's if it can" (
  costs: Costs,
  is_limited: Bool,
  seed: u64,
) {
  var rng = random.new(seed), evaluations = 0
  size = rng.below(70)
  table = stretch_table(size, costs, edit rng)
  ranges = if is_limited { some_starts(size, edit rng) } else { unlimited(size) }

  // Narrow ranges allow only a few counts, so this one is near one that fits.
  count = max(0, (scan_all(table, ranges)?.stretches.size else 2) + rng.below(9) - 4)
  expected = scan_exactly(table, ranges, count)
  found = cheapest_cutting_within(size, ranges, (start, end) => {
    expect is_allowed(ranges, start, end) and expected is not none
    evaluations += 1
    table[end][start]
  }, count)

  expect (found is none) == (expected is none) and evaluations <= 20 * count * size
  expect costs is :breaking or found == expected
  if found is some(cutting) {
    expect_allowed(cutting, table, ranges)
    expect cutting.stretches.size == count
  }
}

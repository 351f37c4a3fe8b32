import best_partners { BadCutting, Range, cheapest_cutting_within, find_violation_within }
import random
import ./helpers { never_priced, ranges_of }
import ./stretch_tables {
  Costs, Few, expect_allowed, is_allowed, scan_all, some_starts, stretch_table, try_all,
  with_lengths, words,
}
import ./tables { up_to }

fn line_cost(start: Int, end: Int) -> Int {
  letters = [3, 2, 2, 5]
  (6 - (letters[start..end].sum() + end - start - 1)).pow(2)
}

test "lines break where they leave the least room" {
  var ranges = ranges_of([(0, 1), (0, 2), (1, 3), (3, 4)])
  expect words(cheapest_cutting_within(4, ranges, line_cost))
    == "0-1 at 9, 1-3 at 1, 3-4 at 1, for 11"
  expect cheapest_cutting_within(4, ranges, never_priced, count: 2) is none

  ranges[0] = Range { start: 0, end: 0 }
  expect words(cheapest_cutting_within(4, ranges, line_cost))
    == "0-2 at 0, 2-3 at 16, 3-4 at 1, for 17"
}

test "batches have three or four items" {
  expect cheapest_cutting_within(5, with_lengths(5, 3, 4), never_priced) is none
  expect words(cheapest_cutting_within(7, with_lengths(7, 3, 4), (_, _) => 1))
    == "0-3 at 1, 3-7 at 1, for 2"
  expect words(cheapest_cutting_within(10, with_lengths(10, 3, 4), (_, _) => 1))
    == "0-3 at 1, 3-6 at 1, 6-10 at 1, for 3"
}

fn cut_three(pairs: [(Int, Int)]) {
  _ = cheapest_cutting_within(3, ranges_of(pairs), never_priced)
}

test "bad ranges are refused before anything is priced" {
  expect cut_three([(0, 1), (0, 3), (0, 3)]) fails :out_of_bounds(1)
  expect cut_three([(0, 1), (1, 2), (0, 3)]) fails :backward(2)
  expect cut_three([(0, 1)]) fails :wrong_range_count(1, 3)
  expect cut_three([(0, 9), (0, 1), (0, 1), (0, 1)]) fails :wrong_range_count(4, 3)
  expect cut_three([(0, 1), (0, 2), (0, 1)]) fails :backward(2)
  expect cheapest_cutting_within(-1, with_lengths(0, 3, 4), never_priced) fails :negative_size

  bad = each((-1, 1), (2, 1), (3, 3), (-1, -1), (Int.min_value(), Int.max_value()))
  expect cut_three([(0, 1), bad, (0, 9)]) fails :out_of_bounds(1)
}

test "bounds are checked before direction, which passes over empty ranges" {
  var ranges = ranges_of([(0, 1), (1, 2), (0, 0), (0, 4), (0, 1), (0, 7)])
  expect cheapest_cutting_within(6, ranges, never_priced) fails :out_of_bounds(5)
  ranges[5].end = 6
  expect cheapest_cutting_within(6, ranges, never_priced) fails :backward(3)
}

test "a sum that's too large on the way does no harm" {
  (ranges, most) = (ranges_of([(0, 1), (1, 2), (2, 3)]), Int.max_value())
  expect words(cheapest_cutting_within(3, ranges, (start, _) => [most, most, -most][start]))
    == "0-1 at {most}, 1-2 at {most}, 2-3 at {-most}, for {most}"
  expect cheapest_cutting_within(3, ranges, (start, _) => [most, most, 0][start]) fails :overflow
}

test "the cutting is the allowed one that trying them all gives" (size: Few, seed: u64) {
  var rng = random.new(seed)
  table = stretch_table(size, each(:scattered_ties, :convex_lengths), edit rng)
  ranges = some_starts(size, edit rng)
  expected = try_all(table, ranges)
  expect cheapest_cutting_within(size, ranges, (start, end) => table[end][start]) == expected
  expect scan_all(table, ranges) == expected
}

test "a longer list gets an allowed cutting if it has one, and a scan's if the check passes" (
  costs: Costs,
  seed: u64,
) {
  var rng = random.new(seed), evaluations = 0
  size = rng.below(150)
  (table, ranges) = (stretch_table(size, costs, edit rng), some_starts(size, edit rng))
  expected = scan_all(table, ranges)
  found = cheapest_cutting_within(size, ranges, (start, end) => {
    expect is_allowed(ranges, start, end) and expected is not none
    evaluations += 1
    table[end][start]
  })

  expect (found is none) == (expected is none) and evaluations <= 50 * size
  if found is some(cutting) { expect_allowed(cutting, table, ranges) }

  positions = up_to(size)
  violation =
    find_violation_within(positions, positions, ranges, (last, start) => table[last + 1][start])
  expect if violation is none { found == expected } else { costs is :breaking }
}

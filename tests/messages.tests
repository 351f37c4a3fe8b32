// What the package's failures say when they're printed.
import best_partners {
  Range, cheapest, cheapest_cutting, cheapest_cutting_within, cheapest_unexamined, cheapest_within,
  combine, find_violation_within, replan,
}
import ./helpers { never_priced, ranges_of }
import ./tables { up_to }

fn message<T, E: Shown>(call: fn() -> T fails E) -> Text {
  _ = call() catch failure { return "{failure}" }
  panic("the call should have failed")
}

test "a search says why it failed" {
  expect message(() => cheapest_unexamined([0], up_to(0), never_priced))
    == "there are no partners to choose from"
  expect message(() => cheapest_within([0], [0], ranges_of([(0, 1), (0, 9)]), never_priced))
    == "expected 1 range, but got 2"
  expect message(() => cheapest([0], [1.0, F64.infinity()], (_, cost) => cost))
    == "the cost of item 0 with partner 1 isn't finite"
}

test "a search and a check name the first range that's out of bounds" {
  ranges = ranges_of([(0, 1), (0, 3), (1, 4)])
  expected = "the range of item 1 must have 0 <= start <= end <= partners.size"
  expect message(() => cheapest_within(up_to(3), up_to(2), ranges, never_priced)) == expected
  expect message(() => find_violation_within(up_to(3), up_to(2), ranges, never_priced)) == expected
}

test "combining says why it failed" {
  expect message(() => combine([0, 3, 4], [0]))
    == "the first curve isn't convex, since its slope falls at point 1"
  expect message(() => combine([0, 1], [Int.max_value()]))
    == "the least cost for an amount of 1 doesn't fit in an Int"
}

test "a replan says why it failed" {
  expect message(() => replan([0], [0], [0], -1, never_priced)) == "the margin can't be negative"
  expect message(() => replan([0], [0], [0, 0], 0, never_priced))
    == "expected 1 current partner, but got 2"
  expect message(() => replan([0], [0], [1], 0, never_priced))
    == "the current partner of item 0 isn't in the list of partners"
}

fn message_for_three(ends: [(Int, Int)]) -> Text {
  message(() => cheapest_cutting_within(3, ranges_of(ends), never_priced))
}

test "a cutting says why it failed" {
  expect message(() => cheapest_cutting(-1, never_priced))
    == "the number of items can't be negative"
  expect message(() => cheapest_cutting(3, never_priced, count: -1))
    == "the number of stretches can't be negative"
  expect message_for_three([(0, 1)]) == "expected 3 ranges, but got 1"
  expect message_for_three([(0, 1), (0, 3), (0, 3)])
    == "the range of item 1 must have 0 <= start <= end <= item + 1"
  expect message_for_three([(0, 1), (1, 2), (0, 3)]) == "the range of item 2 moves backward"
  expect message(() => cheapest_cutting(2, (_, _) => Int.min_value()))
    == "the cutting's total doesn't fit in an Int"
}

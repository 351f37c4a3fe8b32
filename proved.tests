// A claim about tables that meet the condition says nothing unless the calls accept some, so this
// runs them on such tables.
import random
import ./tests/stretch_tables { Few, some_starts, stretch_table, try_all }
import ./tests/tables { Movement, some_current, some_ranges, uncrossed_table, up_to }

type Side = Int where 1 <= it <= 9

test "the calls accept tables that meet the condition, or nearly do" (
  height: Side,
  width: Side,
  movement: Movement,
  is_changed: Bool,
  seed: u64,
) {
  var rng = random.new(seed)
  var items = uncrossed_table(height, width, edit rng)
  if is_changed {
    (item, partner) = (rng.below(height), rng.below(width))
    items[item][partner] += rng.below(19) - 9
  }

  costs = Table { items, partners: up_to(width).map(at => Size(at)) }
  ranges = some_ranges(height, width, movement, edit rng)
  expect cheapest(costs).size == height and cheapest_within(costs, ranges).size == height
  expect cheapest_unexamined(costs) == cheapest(costs)
  current = some_current(height, width, edit rng)
  expect replan(costs, current, 2).size == height
  expect replan_within(costs, ranges, current, 2).size == height
  expect find_violation(costs) is none or is_changed
  expect find_violation_within(costs, ranges) is none or is_changed
}

test "a table of prices gets the cutting that trying them all gives" (size: Few, seed: u64) {
  var rng = random.new(seed)
  table = Prices { by_end: stretch_table(size, :scattered_ties, edit rng) }
  (ranges, count) = (some_starts(size, edit rng), each(none, some(size / 2)))
  expect cheapest_cutting_within(table, size, ranges, count) == try_all(table.by_end, ranges, count)
  expect cheapest_cutting(table, size, none) is not none
}

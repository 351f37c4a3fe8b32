// The proofs are of the calls in with_proofs. These check that the usual calls do just the same.
import best_partners {
  cheapest, cheapest_cutting, cheapest_cutting_within, cheapest_unexamined, cheapest_within,
  combine, find_violation, find_violation_within, replan, replan_within,
}
import random
import best_partners/with_proofs
import ./helpers { Pairs, logged }
import ./stretch_tables { Costs, some_starts, stretch_table }
import ./tables { Length, Movement, any_table, some_current, some_ranges, uncrossed_table, up_to }

fn compare_searches(height: Int, width: Int, movement: Movement, seed: u64) {
  var rng = random.new(seed), priced = Pairs(), proved_priced = Pairs()
  (costs, items, partners) = (any_table(height, width, edit rng), up_to(height), up_to(width))
  ranges = some_ranges(height, width, movement, edit rng)
  expect cheapest(items, partners, (a, b) => logged(edit priced, a, b, costs[a][b]))
    == with_proofs.cheapest(
      items,
      partners,
      (a, b) => logged(edit proved_priced, a, b, costs[a][b]),
    )
  expect cheapest_unexamined(items, partners, (a, b) => logged(edit priced, a, b, costs[a][b]))
    == with_proofs.cheapest_unexamined(
      items,
      partners,
      (a, b) => logged(edit proved_priced, a, b, costs[a][b]),
    )
  expect cheapest_within(items, partners, ranges, (a, b) => logged(edit priced, a, b, costs[a][b]))
    == with_proofs.cheapest_within(items, partners, ranges, (a, b) => {
      logged(edit proved_priced, a, b, costs[a][b])
    })

  (current, margin) = (some_current(height, width, edit rng), rng.below(5))
  expect replan(items, partners, current, margin, (a, b) => logged(edit priced, a, b, costs[a][b]))
    == with_proofs.replan(items, partners, current, margin, (a, b) => {
      logged(edit proved_priced, a, b, costs[a][b])
    })

  expect replan_within(items, partners, ranges, current, margin, (a, b) => {
    logged(edit priced, a, b, costs[a][b])
  })
    == with_proofs.replan_within(items, partners, ranges, current, margin, (a, b) => {
      logged(edit proved_priced, a, b, costs[a][b])
    })

  expect priced == proved_priced
}

test "the searches price the same pairs in the same order, and get the same answers" (
  height: Length,
  extra_width: Length,
  movement: Movement,
  seed: u64,
) {
  compare_searches(height, 1 + extra_width, movement, seed)
}

test "so they do on lists that are searched in blocks" {
  compare_searches(each(1024, 2500), each(3, 40), each(Movement.all), u64(each(0..3)))
}

test "so they do on wide ranges that are searched in sections" {
  compare_searches(each(600, 2500), 300, :anywhere, u64(each(0..3)))
}

test "the checks price the same pairs in the same order, and name the same pairings" (
  height: Length,
  width: Length,
  movement: Movement,
  is_uncrossed: Bool,
  seed: u64,
) {
  var rng = random.new(seed), priced = Pairs(), proved_priced = Pairs()
  costs = if is_uncrossed {
    uncrossed_table(height, width, edit rng)
  } else {
    any_table(height, width, edit rng)
  }

  (items, partners) = (up_to(height), up_to(width))
  ranges = some_ranges(height, width, movement, edit rng)
  expect find_violation(items, partners, (a, b) => logged(edit priced, a, b, costs[a][b]))
    == with_proofs.find_violation(items, partners, (a, b) => {
      logged(edit proved_priced, a, b, costs[a][b])
    })

  expect find_violation_within(
    items,
    partners,
    ranges,
    (a, b) => logged(edit priced, a, b, costs[a][b]),
  )
    == with_proofs.find_violation_within(items, partners, ranges, (a, b) => {
      logged(edit proved_priced, a, b, costs[a][b])
    })

  expect priced == proved_priced
}

test "curves get the same splits, whether their costs are small or large" (
  convex_size: Length,
  other_size: Length,
  is_large: Bool,
  seed: u64,
) {
  var rng = random.new(seed)
  fee = if is_large { 1 << 62 } else { 0 }
  convex = List.filled_by(convex_size, units => units * units)
  other = List.filled_by(other_size, _ => fee + rng.below(200))
  expect combine(convex, other) == with_proofs.combine(convex, other)
}

test "the cuttings price the same stretches in the same order, and are the same" (
  size: Length,
  costs: Costs,
  seed: u64,
) {
  var rng = random.new(seed), priced = Pairs(), proved_priced = Pairs()
  (table, ranges) = (stretch_table(size, costs, edit rng), some_starts(size, edit rng))
  count = each(none, some(rng.below(size + 2)))
  expect cheapest_cutting(size, (a, b) => logged(edit priced, a, b, table[b][a]), count)
    == with_proofs.cheapest_cutting(
      size,
      (a, b) => logged(edit proved_priced, a, b, table[b][a]),
      count,
    )
  expect cheapest_cutting_within(
    size,
    ranges,
    (a, b) => logged(edit priced, a, b, table[b][a]),
    count,
  )
    == with_proofs.cheapest_cutting_within(
      size,
      ranges,
      (a, b) => logged(edit proved_priced, a, b, table[b][a]),
      count,
    )
  expect priced == proved_priced
}

// Combines two cost curves, which is also known as min-plus convolution.

part of best_partners

// A way to share an amount between two curves, and what the two shares cost together.
pub data Split { convex_share: Size, other_share: Size, cost: Int }

// - `not_convex` has the first point at which the curve's slope falls.
// - `overflow` has the first amount whose least cost doesn't fit in an Int.
pub type BadCurves = not_convex(Size) | overflow(Size)

BadCurves is Shown {
  fn text(self) -> Text {
    match self {
      :not_convex(at) => "the first curve isn't convex, since its slope falls at point {at}"
      :overflow(amount) => "the least cost for an amount of {amount} doesn't fit in an Int"
    }
  }
}

// Each curve lists the costs of 0, 1, 2 and more units. Returns the cheapest split of each amount
// that the two can cover together. Of splits that tie, it's the one that takes least from `other`.
//
// The steps of `convex` must never get smaller, and `other` can have any shape. Costs are whole
// numbers, because rounded sums wouldn't meet the uncrossing condition.
pub fn combine(convex: [Int], other: [Int]) -> List<Split> fails BadCurves {
  claim (fails :not_convex(_)) == not is_convex(convex)
  claim if fails :overflow(amount) { least_cost_overflows(convex, other, amount) }
  claim if succeeds {
    result.size
      == if convex.is_empty() or other.is_empty() { 0 } else { convex.size + other.size - 1 }
  }

  claim if succeeds {
    every amount, split in result {
      split.convex_share + split.other_share == amount
        and is_cheapest_split(convex, other, amount, split.other_share, split.cost)
    }
  }

  check_convex(convex)
  if convex.is_empty() or other.is_empty() { return [] }

  // The amounts are the items, and the shares of `other` are their partners.
  count = convex.size + other.size - 1
  ranges = List.filled_by(count, amount => Range {
    start: max(amount + 1 - convex.size, 0),
    end: min(amount + 1, other.size),
  })

  minima = search_run(
    ranges,
    positions(0, count),
    (amount, share) => i128(convex[amount - share]) + other[share],
  )

  prove can_price(ranges, (amount, share) => i128(convex[amount - share]) + other[share])
  proof convex_is_uncrossed(convex)
  prove is_monotone_within(ranges, (amount, share) => i128(convex[amount - share]) + other[share])

  var splits = List<Split>()
  for amount, found in minima {
    prove is_cheapest_split(convex, other, amount, found.partner, found.cost)
    cost = Int.of(found.cost) else fail :overflow(amount)
    splits.push(Split { convex_share: amount - found.partner, other_share: found.partner, cost })
  }

  splits
}

fn check_convex(curve: [Int]) fails BadCurves {
  claim succeeds == is_convex(curve), not fails :overflow(_)

  for at in 1..curve.size - 1 {
    if i128(curve[at + 1]) - curve[at] < i128(curve[at]) - curve[at - 1] { fail :not_convex(at) }
  }
}

// The claims above are written in these terms.

spec fn is_convex(curve: [Int]) -> Bool {
  every at in 1..curve.size - 1 { 2 * curve[at] <= curve[at - 1] + curve[at + 1] }
}

// What it costs to take `share` of an amount from `other`, if the curves are long enough for that.
spec fn split_cost(convex: [Int], other: [Int], amount: Int, share: Int) -> Int? {
  if 0 <= share < other.size and 0 <= amount - share < convex.size {
    convex[amount - share] + other[share]
  } else {
    none
  }
}

spec fn is_cheapest_split(convex: [Int], other: [Int], amount: Int, share: Int, cost: Int) -> Bool {
  split_cost(convex, other, amount, share) == cost and every rival in 0..other.size {
    if split_cost(convex, other, amount, rival) is some(rival_cost) {
      cost < rival_cost or (cost == rival_cost and share <= rival)
    }
  }
}

spec fn least_cost_overflows(convex: [Int], other: [Int], amount: Int) -> Bool {
  any share in 0..other.size {
    split_cost(convex, other, amount, share) is some(cost)
      and is_cheapest_split(convex, other, amount, share, cost)
      and not (Int.min_value() <= cost <= Int.max_value())
  }
}

// The terms of what `combine` promises. The promises themselves are on `with_proofs.combine`.

pub spec fn is_convex(curve: [Int]) -> Bool {
  every at in 1..curve.size - 1 { 2 * curve[at] <= curve[at - 1] + curve[at + 1] }
}

// What it costs to take `share` of an amount from `other`, if the curves are long enough for that.
spec fn split_cost(convex: [Int], other: [Int], amount: Int, share: Int) -> Int? {
  if 0 <= share < other.size and 0 <= amount - share < convex.size {
    convex[amount - share] + other[share]
  } else {
    none
  }
}

pub spec fn is_cheapest_split(
  convex: [Int],
  other: [Int],
  amount: Int,
  share: Int,
  cost: Int,
) -> Bool {
  split_cost(convex, other, amount, share) == cost and every rival in 0..other.size {
    if split_cost(convex, other, amount, rival) is some(rival_cost) {
      cost < rival_cost or (cost == rival_cost and share <= rival)
    }
  }
}

pub spec fn least_cost_overflows(convex: [Int], other: [Int], amount: Int) -> Bool {
  any share in 0..other.size {
    split_cost(convex, other, amount, share) is some(cost)
      and is_cheapest_split(convex, other, amount, share, cost)
      and not (Int.min_value() <= cost <= Int.max_value())
  }
}

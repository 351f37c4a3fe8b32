// The terms of the search's claims.

part of search

pub spec fn amount_count(convex: [Int], other: [Int]) -> Int {
  if convex.size == 0 or other.size == 0 { 0 } else { convex.size + other.size - 1 }
}

spec fn is_small_cost(cost: Int) -> Bool { -small_limit < cost < small_limit }

pub spec fn are_small(curve: [Int]) -> Bool {
  every cost in curve { is_small_cost(cost) }
}

pub spec fn is_right(convex: [Int], other: [Int], amount: Int, split: Split) -> Bool {
  opaque

  split.convex_share + split.other_share == amount
    and is_cheapest_split(convex, other, amount, split.other_share, split.cost)
}

pub spec fn are_cheapest(convex: [Int], other: [Int], first: Int, splits: [Split]) -> Bool {
  every at, split in splits { is_right(convex, other, first + at, split) }
}

// The part of a curve in which `all_parts` tests this point and the next two.
spec fn part_with(curve: [Int], at: Int) -> [Int] {
  require 0 <= at < curve.size

  start = at / job_size * job_size
  curve[start..min(start + job_size + 2, curve.size)]
}

spec fn is_split(convex: [Int], other: [Int], amount: Int, share: Int) -> Bool {
  0 <= share < other.size and 0 <= amount - share < convex.size
}

spec fn cost_of(convex: [Int], other: [Int], amount: Int, share: Int) -> Int {
  if is_split(convex, other, amount, share) { convex[amount - share] + other[share] } else { 0 }
}

// The earliest of the cheapest shares before `end`.
spec fn best_before(convex: [Int], other: [Int], amount: Int, end: Int) -> Int {
  require is_split(convex, other, amount, end - 1)
  decreases end
  claim is_split(convex, other, amount, result) and result < end
  claim every share in 0..end {
    if is_split(convex, other, amount, share) { is_no_worse(convex, other, amount, result, share) }
  }

  if not is_split(convex, other, amount, end - 2) { return end - 1 }
  holder = best_before(convex, other, amount, end - 1)
  if is_no_worse(convex, other, amount, holder, end - 1) { holder } else { end - 1 }
}

spec fn is_no_worse(convex: [Int], other: [Int], amount: Int, share: Int, rival: Int) -> Bool {
  (cost, rival_cost) =
    (cost_of(convex, other, amount, share), cost_of(convex, other, amount, rival))
  cost < rival_cost or (cost == rival_cost and share <= rival)
}

spec fn best_share(convex: [Int], other: [Int], amount: Int) -> Int {
  opaque

  claim if 0 <= amount < amount_count(convex, other) { is_split(convex, other, amount, result) }

  if not (0 <= amount < amount_count(convex, other)) { return 0 }
  best_before(convex, other, amount, min(amount + 1, other.size))
}

// What the search takes a split to cost. `penalty` is above the cost of any that's possible.
spec fn rank(convex: [Int], other: [Int], penalty: Int, amount: Int, share: Int) -> Int {
  rest = amount - share
  if rest < 0 { return penalty - rest }
  if rest >= convex.size { return penalty + rest - convex.size + 1 }
  cost_of(convex, other, amount, share)
}

spec fn is_penalty(convex: [Int], other: [Int], penalty: Int) -> Bool {
  (every cost in convex { 2 * cost <= penalty }) and every cost in other { 2 * cost <= penalty }
}

// The share has the least rank in start..end, and is the earliest that has.
spec fn is_least(
  convex: [Int],
  other: [Int],
  penalty: Int,
  amount: Int,
  share: Int,
  start: Int,
  end: Int,
) -> Bool {
  least = rank(convex, other, penalty, amount, share)
  start <= share < end and every rival in start..end {
    least < rank(convex, other, penalty, amount, rival)
      or (least == rank(convex, other, penalty, amount, rival) and share <= rival)
  }
}

spec fn is_best_of(
  convex: [Int],
  other: [Int],
  amount: Int,
  shares: Range,
  found: Match<Int>,
) -> Bool {
  is_least(convex, other, 2 * small_limit, amount, found.partner, shares.start, shares.end)
    and found.cost == rank(convex, other, 2 * small_limit, amount, found.partner)
}

// Each bound is the best share of a batch's first amount, and the last is the largest share.
spec fn are_bounds(convex: [Int], other: [Int], batch: Int, bounds: [Size]) -> Bool {
  batch > 0
    and bounds.size == (amount_count(convex, other) - 1) / batch + 2
    and bounds.size >= 2
    and bounds[0] == 0
    and bounds[bounds.size - 1] == other.size - 1
    and every at in 1..bounds.size - 1 { bounds[at] == best_share(convex, other, at * batch) }
}

// The search's costs are the ranks of the amounts `first`, `first + stride` and so on.
spec fn are_ranks<Cost: Ordered + Plain>(
  convex: [Int],
  other: [Int],
  penalty: Int,
  first: Int,
  stride: Int,
  model: smawk.Model,
  cost: fn(Int, Size) -> Cost?,
) -> Bool {
  every row in 0..model.ranges.size {
    every share in model.columns.start..model.columns.end {
      every rival in model.columns.start..model.columns.end {
        smawk.is_cheaper(row, share, rival, cost)
          == (rank(convex, other, penalty, first + row * stride, share)
            < rank(convex, other, penalty, first + row * stride, rival))
      }
    }
  }
}

// Why each way of combining two curves finds the cheapest splits.

part of convolution

pub spec fn amount_count(convex: [Int], other: [Int]) -> Int {
  if convex.size == 0 or other.size == 0 { 0 } else { convex.size + other.size - 1 }
}

spec fn is_small_cost(cost: Int) -> Bool { -small_limit < cost < small_limit }

pub spec fn are_small(curve: [Int]) -> Bool {
  every cost in curve { is_small_cost(cost) }
}

pub spec fn is_right(convex: [Int], other: [Int], amount: Int, split: Split) -> Bool {
  opaque

  split.convex_share + split.other_share == amount
    and is_cheapest_split(convex, other, amount, split.other_share, split.cost)
}

pub spec fn are_cheapest(convex: [Int], other: [Int], first: Int, splits: [Split]) -> Bool {
  every at, split in splits { is_right(convex, other, first + at, split) }
}

// The part of a curve in which `all_parts` tests this point and the next two.
spec fn part_with(curve: [Int], at: Int) -> [Int] {
  require 0 <= at < curve.size

  start = at / job_size * job_size
  curve[start..min(start + job_size + 2, curve.size)]
}

proof fn part_has(curve: [Int], at: Int) {
  spec (part, offset) = (part_with(curve, at), at % job_size)

  require 0 <= at < curve.size

  claim offset < part.size and part[offset] == curve[at]
  claim if at + 2 < curve.size {
    offset + 2 < part.size
      and part[offset + 1] == curve[at + 1]
      and part[offset + 2] == curve[at + 2]
  }
}

spec fn is_split(convex: [Int], other: [Int], amount: Int, share: Int) -> Bool {
  0 <= share < other.size and 0 <= amount - share < convex.size
}

spec fn cost_of(convex: [Int], other: [Int], amount: Int, share: Int) -> Int {
  if is_split(convex, other, amount, share) { convex[amount - share] + other[share] } else { 0 }
}

// The earliest of the cheapest shares before `end`.
spec fn best_before(convex: [Int], other: [Int], amount: Int, end: Int) -> Int {
  require is_split(convex, other, amount, end - 1)
  decreases end
  claim is_split(convex, other, amount, result) and result < end
  claim every share in 0..end {
    if is_split(convex, other, amount, share) { is_no_worse(convex, other, amount, result, share) }
  }

  if not is_split(convex, other, amount, end - 2) { return end - 1 }
  holder = best_before(convex, other, amount, end - 1)
  if is_no_worse(convex, other, amount, holder, end - 1) { holder } else { end - 1 }
}

spec fn is_no_worse(convex: [Int], other: [Int], amount: Int, share: Int, rival: Int) -> Bool {
  (cost, rival_cost) =
    (cost_of(convex, other, amount, share), cost_of(convex, other, amount, rival))
  cost < rival_cost or (cost == rival_cost and share <= rival)
}

spec fn best_share(convex: [Int], other: [Int], amount: Int) -> Int {
  opaque

  claim if 0 <= amount < amount_count(convex, other) { is_split(convex, other, amount, result) }

  if not (0 <= amount < amount_count(convex, other)) { return 0 }
  best_before(convex, other, amount, min(amount + 1, other.size))
}

proof fn best_is_cheapest(convex: [Int], other: [Int], amount: Int) {
  spec share = best_share(convex, other, amount)

  require 0 <= amount < amount_count(convex, other)

  claim is_split(convex, other, amount, share)
  claim is_cheapest_split(convex, other, amount, share, convex[amount - share] + other[share])
}

proof fn best_moves_forward(convex: [Int], other: [Int], amount: Int, larger: Int) {
  spec (early, late) = (best_share(convex, other, amount), best_share(convex, other, larger))

  require is_convex(convex), 0 <= amount <= larger < amount_count(convex, other)

  claim early <= late

  if late < early {
    strides_grow(convex, amount - early, larger - early, early - late)
  }
}

// What the search takes a split to cost. `penalty` is above the cost of any that's possible.
spec fn rank(convex: [Int], other: [Int], penalty: Int, amount: Int, share: Int) -> Int {
  rest = amount - share
  if rest < 0 { return penalty - rest }
  if rest >= convex.size { return penalty + rest - convex.size + 1 }
  cost_of(convex, other, amount, share)
}

spec fn is_penalty(convex: [Int], other: [Int], penalty: Int) -> Bool {
  (every cost in convex { 2 * cost <= penalty }) and every cost in other { 2 * cost <= penalty }
}

proof fn rank_is_monotone(
  convex: [Int],
  other: [Int],
  penalty: Int,
  amount: Int,
  larger: Int,
  left: Int,
  right: Int,
) {
  require is_convex(convex), is_penalty(convex, other, penalty), convex.size > 0
  require amount <= larger, 0 <= left < right < other.size
  claim if rank(convex, other, penalty, amount, right)
      < rank(convex, other, penalty, amount, left) {
    rank(convex, other, penalty, larger, right) < rank(convex, other, penalty, larger, left)
  }

  if right <= amount and larger - left < convex.size {
    strides_grow(convex, amount - right, larger - right, right - left)
  }
}

// The share has the least rank in start..end, and is the earliest that has.
spec fn is_least(
  convex: [Int],
  other: [Int],
  penalty: Int,
  amount: Int,
  share: Int,
  start: Int,
  end: Int,
) -> Bool {
  least = rank(convex, other, penalty, amount, share)
  start <= share < end and every rival in start..end {
    least < rank(convex, other, penalty, amount, rival)
      or (least == rank(convex, other, penalty, amount, rival) and share <= rival)
  }
}

proof fn least_is_best(convex: [Int], other: [Int], penalty: Int, amount: Int, share: Int) {
  spec best = best_share(convex, other, amount)

  require is_penalty(convex, other, penalty), 0 <= amount < amount_count(convex, other)
  require is_least(convex, other, penalty, amount, share, 0, other.size)

  claim share == best
}

spec fn is_best_of(
  convex: [Int],
  other: [Int],
  amount: Int,
  shares: Range,
  found: Match<Int>,
) -> Bool {
  is_least(convex, other, 2 * small_limit, amount, found.partner, shares.start, shares.end)
    and found.cost == rank(convex, other, 2 * small_limit, amount, found.partner)
}

proof fn jobs_share_all(share_count: Size, jobs: JobCount) {
  require jobs <= share_count
  claim job_shares(share_count, jobs, 0).start == 0
    and job_shares(share_count, jobs, jobs - 1).end == share_count
  claim every job in 0..jobs {
    0
      <= job_shares(share_count, jobs, job).start
      < job_shares(share_count, jobs, job).end
      <= share_count
  }
}

// Each bound is the best share of a stretch's first amount, and the last is the largest share.
spec fn are_bounds(convex: [Int], other: [Int], stretch: Int, bounds: [Size]) -> Bool {
  stretch > 0
    and bounds.size == (amount_count(convex, other) - 1) / stretch + 2
    and bounds.size >= 2
    and bounds[0] == 0
    and bounds[bounds.size - 1] == other.size - 1
    and every at in 1..bounds.size - 1 { bounds[at] == best_share(convex, other, at * stretch) }
}

proof fn stretch_is_bounded(
  convex: [Int],
  other: [Int],
  stretch: Int,
  bounds: [Size],
  first: Int,
  size: Int,
) {
  spec (at, count) = (first / stretch, amount_count(convex, other))

  require is_convex(convex), are_bounds(convex, other, stretch, bounds)
  require first >= 0, first % stretch == 0, 0 < size <= stretch, first + size <= count

  claim 0 <= at < bounds.size - 1 and bounds[at] <= best_share(convex, other, first)
  claim best_share(convex, other, first + size - 1) <= bounds[at + 1] < other.size

  if at < (count - 1) / stretch {
    best_moves_forward(convex, other, first + size - 1, (at + 1) * stretch)
  }
}

// The search's costs are the ranks of the amounts `first`, `first + stride` and so on.
spec fn are_ranks<Cost: Ordered + Plain>(
  convex: [Int],
  other: [Int],
  penalty: Int,
  first: Int,
  stride: Int,
  model: smawk.Model,
  cost: fn(Int, Size) -> Cost?,
) -> Bool {
  every row in 0..model.ranges.size {
    every share in model.columns.start..model.columns.end {
      every rival in model.columns.start..model.columns.end {
        smawk.is_cheaper(row, share, rival, cost)
          == (rank(convex, other, penalty, first + row * stride, share)
            < rank(convex, other, penalty, first + row * stride, rival))
      }
    }
  }
}

proof fn ranks_are_monotone<Cost: Ordered + Plain>(
  convex: [Int],
  other: [Int],
  penalty: Int,
  first: Int,
  stride: Int,
  model: smawk.Model,
  cost: fn(Int, Size) -> Cost?,
) {
  require is_convex(convex), is_penalty(convex, other, penalty), convex.size > 0, stride > 0
  require model.columns.start >= 0, model.columns.end <= other.size
  require are_ranks(convex, other, penalty, first, stride, model, cost)
  claim model.is_monotone(cost)

  prove every lower in 0..model.ranges.size {
    every upper in 0..lower {
      every right in model.columns.start..model.columns.end {
        every left in model.columns.start..right {
          if smawk.is_cheaper(upper, right, left, cost) {
            smawk.is_cheaper(lower, right, left, cost)
          }
        }
      }
    }
  } by {
    rank_is_monotone(
      convex,
      other,
      penalty,
      first + upper * stride,
      first + lower * stride,
      left,
      right,
    )
  }
}

// A claim about panics can't have a condition, so `halve` can't make this one itself.
internal fn halve_without_panic(
  convex: [Int],
  other: [Int],
  first: Size,
  low: Size,
  high: Size,
  edit splits: [Split],
) {
  require splits.size > 0, low <= high < other.size
  proved require is_convex(convex), are_small(convex), are_small(other)
  proved require first + splits.size <= amount_count(convex, other)
  proved require low <= best_share(convex, other, first)
  proved require best_share(convex, other, first + splits.size - 1) <= high
  claim never panics except ["deep recursion"]

  halve<1>(convex, other, first, low, high, edit splits)
}

// Why each way of combining two curves finds the cheapest splits.

part of search

proof fn part_has(curve: [Int], at: Int) {
  spec (part, offset) = (part_with(curve, at), at % job_size)

  require 0 <= at < curve.size

  claim offset < part.size and part[offset] == curve[at]
  claim if at + 2 < curve.size {
    offset + 2 < part.size
      and part[offset + 1] == curve[at + 1]
      and part[offset + 2] == curve[at + 2]
  }
}

proof fn best_is_cheapest(convex: [Int], other: [Int], amount: Int) {
  spec share = best_share(convex, other, amount)

  require 0 <= amount < amount_count(convex, other)

  claim is_split(convex, other, amount, share)
  claim is_cheapest_split(convex, other, amount, share, convex[amount - share] + other[share])
}

proof fn best_moves_forward(convex: [Int], other: [Int], amount: Int, larger: Int) {
  spec (early, late) = (best_share(convex, other, amount), best_share(convex, other, larger))

  require is_convex(convex), 0 <= amount <= larger < amount_count(convex, other)

  claim early <= late

  if late < early {
    strides_grow(convex, amount - early, larger - early, early - late)
  }
}

proof fn rank_is_monotone(
  convex: [Int],
  other: [Int],
  penalty: Int,
  amount: Int,
  larger: Int,
  left: Int,
  right: Int,
) {
  require is_convex(convex), is_penalty(convex, other, penalty), convex.size > 0
  require amount <= larger, 0 <= left < right < other.size
  claim if rank(convex, other, penalty, amount, right)
      < rank(convex, other, penalty, amount, left) {
    rank(convex, other, penalty, larger, right) < rank(convex, other, penalty, larger, left)
  }

  if right <= amount and larger - left < convex.size {
    strides_grow(convex, amount - right, larger - right, right - left)
  }
}

proof fn least_is_best(convex: [Int], other: [Int], penalty: Int, amount: Int, share: Int) {
  spec best = best_share(convex, other, amount)

  require is_penalty(convex, other, penalty), 0 <= amount < amount_count(convex, other)
  require is_least(convex, other, penalty, amount, share, 0, other.size)

  claim share == best
}

proof fn jobs_share_all(share_count: Size, jobs: JobCount) {
  require jobs <= share_count
  claim job_shares(share_count, jobs, 0).start == 0
    and job_shares(share_count, jobs, jobs - 1).end == share_count
  claim every job in 0..jobs {
    0
      <= job_shares(share_count, jobs, job).start
      < job_shares(share_count, jobs, job).end
      <= share_count
  }
}

proof fn batch_is_bounded(
  convex: [Int],
  other: [Int],
  batch: Int,
  bounds: [Size],
  first: Int,
  size: Int,
) {
  spec (at, count) = (first / batch, amount_count(convex, other))

  require is_convex(convex), are_bounds(convex, other, batch, bounds)
  require first >= 0, first % batch == 0, 0 < size <= batch, first + size <= count

  claim 0 <= at < bounds.size - 1 and bounds[at] <= best_share(convex, other, first)
  claim best_share(convex, other, first + size - 1) <= bounds[at + 1] < other.size

  if at < (count - 1) / batch {
    best_moves_forward(convex, other, first + size - 1, (at + 1) * batch)
  }
}

proof fn ranks_are_monotone<Cost: Ordered + Plain>(
  convex: [Int],
  other: [Int],
  penalty: Int,
  first: Int,
  stride: Int,
  model: smawk.Model,
  cost: fn(Int, Size) -> Cost?,
) {
  require is_convex(convex), is_penalty(convex, other, penalty), convex.size > 0, stride > 0
  require model.columns.start >= 0, model.columns.end <= other.size
  require are_ranks(convex, other, penalty, first, stride, model, cost)
  claim model.is_monotone(cost)

  prove every lower in 0..model.ranges.size {
    every upper in 0..lower {
      every right in model.columns.start..model.columns.end {
        every left in model.columns.start..right {
          if smawk.is_cheaper(upper, right, left, cost) {
            smawk.is_cheaper(lower, right, left, cost)
          }
        }
      }
    }
  } by {
    rank_is_monotone(
      convex,
      other,
      penalty,
      first + upper * stride,
      first + lower * stride,
      left,
      right,
    )
  }
}

// A claim about panics can't have a condition, so `halve` can't make this one itself.
pub fn halve_without_panic(
  convex: [Int],
  other: [Int],
  first: Size,
  low: Size,
  high: Size,
  edit splits: [Split],
) {
  require splits.size > 0, low <= high < other.size
  proved require is_convex(convex), are_small(convex), are_small(other)
  proved require first + splits.size <= amount_count(convex, other)
  proved require low <= best_share(convex, other, first)
  proved require best_share(convex, other, first + splits.size - 1) <= high
  claim never panics except ["deep recursion"]

  halve<1>(convex, other, first, low, high, edit splits)
}

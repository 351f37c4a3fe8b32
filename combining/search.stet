// Finds the cheapest splits between a convex curve and another. The amounts are the search's rows,
// and the shares of the other curve are its columns.

import parallel
import cpu/simd512
import ../best_partners { BadCurves, Match, Range, Split }
import ./lemmas/convex { strides_grow }
import ../smawk/smawk
import ./terms/promises { is_cheapest_split, is_convex, least_cost_overflows }

part terms/search, lemmas/search

// Sums of costs below this size fit in an Int, with room above them to rank the impossible splits.
const small_limit = 1 << 61

// How many points a core takes at a time.
const job_size = 1 << 16

// How many jobs share the search for the batches' bounds.
type JobCount = Int where 1 <= it <= 8

// How far a share lies outside the convex curve. Impossible splits are ranked by this, after all
// the possible ones, just as the search ranks forbidden pairs.
inline fn overshoot(convex: [Int], convex_share: Int) -> Int {
  if convex_share < 0 { -convex_share } else { convex_share - convex.size + 1 }
}

// Combines a convex curve with another by SMAWK alone, in sums that can't overflow.
pub fn combine_any<proving>(convex: [Int], other: [Int]) -> List<Split> fails BadCurves {
  proved require if proving > 0 { is_convex(convex) }
  claim if proving > 0 and fails {
    fails :overflow(amount) and least_cost_overflows(convex, other, amount)
  }

  claim if succeeds { result.size == amount_count(convex, other) }
  claim if proving > 0 and succeeds { are_cheapest(convex, other, 0, result) }

  if convex.is_empty() or other.is_empty() { return [] }
  count = convex.size + other.size - 1
  shares = best_shares<proving>(convex, other)
  var splits = List<Split>()
  splits.reserve_exact(count)
  for amount, share in shares {
    proof if proving > 0 { best_is_cheapest(convex, other, amount) }
    cost = convex[amount - share].checked_add(other[share]) else fail :overflow(amount)
    splits.push(Split { convex_share: amount - share, other_share: share, cost })
  }

  splits
}

fn best_shares<proving>(convex: [Int], other: [Int]) -> List<Size> {
  require convex.size > 0, other.size > 0
  proved require if proving > 0 { is_convex(convex) }
  claim result.size == amount_count(convex, other)
  claim if proving > 0 {
    every amount, share in result { share == best_share(convex, other, amount) }
  }

  count = convex.size + other.size - 1
  table = smawk.unlimited_table<proving, i128>(count, Range { start: 0, end: other.size })
  shares = smawk.row_minima(
    table,
    _ => smawk.any_column,
    (amount, share) => wide_rank(convex, other, amount, share),
    (_, _) => {},
    found => found.partner,
  )

  proof if proving > 0 {
    ranks_are_monotone(
      convex,
      other,
      1 << 64,
      0,
      1,
      table.model,
      (amount, share) => wide_rank(convex, other, amount, share),
    )
    prove every amount, share in shares {
      is_least(convex, other, 1 << 64, amount, share, 0, other.size)
    }

    prove every amount, share in shares { share == best_share(convex, other, amount) } by {
      least_is_best(convex, other, 1 << 64, amount, share)
    }
  }

  shares
}

// What a split costs, or more than any does if it's impossible.
inline fn wide_rank(convex: [Int], other: [Int], amount: Int, share: Size) -> i128? {
  rest = (try Size.of(amount)) - share
  cost = convex.get(rest) else return (i128(1) << 64) + overshoot(convex, rest)
  i128(cost) + try other.get(share)
}

pub fn is_small(curve: [Int]) -> Bool {
  claim if result { are_small(curve) }

  all_parts(curve, part => has_small_costs(part))
}

pub fn is_small_and_convex<proving>(curve: [Int]) -> Bool {
  claim if proving > 0 and result { are_small(curve) and is_convex(curve) }

  passed = all_parts(curve, part => has_small_costs(part) and has_growing_steps<proving>(part))
  proof if proving > 0 and passed {
    prove every at in 1..curve.size - 1 { 2 * curve[at] <= curve[at - 1] + curve[at + 1] } by {
      part_has(curve, at - 1)
    }
  }

  passed
}

// The parts overlap, so that every three neighboring points are in one of them.
inline fn all_parts(curve: [Int], test: pure fn([Int]) -> Bool) -> Bool {
  claim if result {
    every at in 0..curve.size { test(part_with(curve, at)) }
  }

  if curve.size <= job_size { return test(curve) }
  passed = parallel.filled_by(curve.size.ceil_div(job_size), job => {
    test(curve[job * job_size..].first_items(job_size + 2))
  })

  not passed.has(false)
}

simd fn has_small_costs(part: [Int]) -> Bool {
  claim result == are_small(part)

  part.count(cost => not (-small_limit < cost < small_limit)) == 0
}

// The costs have to be small.
simd fn has_growing_steps<proving>(part: [Int]) -> Bool {
  proved require if proving > 0 { are_small(part) }
  claim if proving > 0 and result { is_convex(part) }

  var bends = 0
  for at in 2..part.size {
    bends += Int(part[at] - part[at - 1] < part[at - 1] - part[at - 2])
  }

  bends == 0
}

// Combines a convex curve with another, if both are small. SMAWK splits the first of every `batch`
// amounts, and the rest are found by halving. That looks at a share once for each halving, but
// it's quicker, since it can use vectors and every core.
pub fn combine_small<proving>(convex: [Int], other: [Int], batch: Size = job_size) -> List<Split> {
  require batch > 0
  proved require if proving > 0 { is_convex(convex) and are_small(convex) and are_small(other) }
  claim result.size == amount_count(convex, other)
  claim if proving > 0 { are_cheapest(convex, other, 0, result) }

  if convex.is_empty() or other.is_empty() { return [] }
  count = convex.size + other.size - 1
  var splits = List.filled(count, Split { convex_share: 0, other_share: 0, cost: 0 })
  if count <= batch {
    halve<proving>(convex, other, 0, 0, other.size - 1, edit splits)
    return splits
  }

  bounds = share_bounds<proving>(convex, other, batch)
  splits.parallel_chunks(batch, (first, edit part) => {
    // The batches are proved as if they ran in order.
    invariant if proving > 0 {
      every amount in 0..min(first, count) { is_right(convex, other, amount, splits[amount]) }
    }

    proof if proving > 0 {
      batch_is_bounded(convex, other, batch, bounds, first, part.size)
    }

    halve<proving>(
      convex,
      other,
      first,
      bounds[first / batch],
      bounds[first / batch + 1],
      edit part,
    )
  })

  splits
}

// The amounts of batch k take from bounds[k] to bounds[k + 1] of `other`.
fn share_bounds<proving>(convex: [Int], other: [Int], batch: Size) -> List<Size> {
  require convex.size > 0, other.size > 0, 0 < batch < convex.size + other.size - 1
  proved require if proving > 0 { is_convex(convex) and are_small(convex) and are_small(other) }
  claim result.size == (convex.size + other.size - 2) / batch + 2
  claim if proving > 0 { are_bounds(convex, other, batch, result) }

  // Each job searches its own shares, for every row. There are only a few, so the work stays
  // linear.
  (rows, jobs) = ((convex.size + other.size - 2) / batch, min(other.size.ceil_div(batch), 8))
  proof if proving > 0 {
    prove 0 < rows and rows * batch < amount_count(convex, other) and 0 < jobs <= other.size
    jobs_share_all(other.size, jobs)
  }

  found = parallel.filled_by(jobs, job => {
    best_of_shares<proving>(convex, other, job_shares(other.size, jobs, job), rows, batch)
  })

  var bounds: List<Size> = [0]
  for row in 0..rows {
    invariant bounds.size == row + 1 and bounds[0] == 0
    invariant if proving > 0 {
      every done in 1..row + 1 { bounds[done] == best_share(convex, other, done * batch) }
    }

    proof if proving > 0 {
      prove 0 < (row + 1) * batch <= rows * batch
      prove every job in 0..jobs {
        found[job].size == rows
          and is_best_of(
            convex,
            other,
            (row + 1) * batch,
            job_shares(other.size, jobs, job),
            found[job][row],
          )
      }
    }

    var best = found[0][row]
    for job in 1..jobs {
      invariant if proving > 0 {
        is_best_of(
          convex,
          other,
          (row + 1) * batch,
          Range { start: 0, end: job_shares(other.size, jobs, job - 1).end },
          best,
        )
      }

      if found[job][row].cost < best.cost { best = found[job][row] }
    }

    proof if proving > 0 {
      least_is_best(convex, other, 2 * small_limit, (row + 1) * batch, best.partner)
    }

    bounds.push(best.partner)
  }

  bounds.push(other.size - 1)
  bounds
}

fn job_shares(share_count: Size, jobs: JobCount, job: Int) -> Range {
  require 0 <= job < jobs

  Range { start: job * share_count / jobs, end: (job + 1) * share_count / jobs }
}

// Finds the best of some shares for the amounts batch, 2 * batch and so on.
fn best_of_shares<proving>(
  convex: [Int],
  other: [Int],
  shares: Range,
  rows: Size,
  batch: Size,
) -> List<Match<Int>> {
  require rows > 0
  proved require if proving > 0 {
    is_convex(convex)
      and are_small(convex)
      and are_small(other)
      and 0 <= shares.start < shares.end <= other.size
      and 0 < rows * batch < amount_count(convex, other)
  }

  claim if proving > 0 { result.size == rows }
  claim if proving > 0 {
    every row, found in result { is_best_of(convex, other, (row + 1) * batch, shares, found) }
  }

  table = smawk.unlimited_table<proving, Int>(rows, shares)
  proof if proving > 0 {
    ranks_are_monotone(
      convex,
      other,
      2 * small_limit,
      batch,
      batch,
      table.model,
      (row, share) => small_rank(convex, other, row, batch, share),
    )
  }

  smawk.row_minima(
    table,
    _ => smawk.any_column,
    (row, share) => small_rank(convex, other, row, batch, share),
    (_, share) => other.prefetch(share),
    found => found,
  )
}

// Like `wide_rank`, for small costs, and the amount that ends `row + 1` batches.
inline fn small_rank(convex: [Int], other: [Int], row: Int, batch: Size, share: Size) -> Int? {
  rest = (try Size.of(try row.checked_mul(batch))) + batch - share
  cost = convex.get(rest) else return 2 * small_limit + overshoot(convex, rest)
  cost.checked_add(try other.get(share))
}

// Splits the amounts from `first` on, which are known to take from `low` to `high` of `other`.
simd fn halve<proving>(
  convex: [Int],
  other: [Int],
  first: Size,
  low: Size,
  high: Size,
  edit splits: [Split],
) {
  require splits.size > 0, low <= high < other.size
  decreases splits.size
  proved require if proving > 0 {
    is_convex(convex)
      and are_small(convex)
      and are_small(other)
      and first + splits.size <= amount_count(convex, other)
      and low <= best_share(convex, other, first)
      and best_share(convex, other, first + splits.size - 1) <= high < other.size
  }

  claim if proving > 0 { are_cheapest(convex, other, first, splits) }

  if low == high {
    proof if proving > 0 {
      prove every amount in first..first + splits.size {
        best_share(convex, other, amount) == low
      } by {
        best_moves_forward(convex, other, first, amount)
        best_moves_forward(convex, other, amount, first + splits.size - 1)
      }
    }

    for at, cost in convex[first - low..first - low + splits.size] {
      invariant if proving > 0 {
        every done in 0..at { is_right(convex, other, first + done, splits[done]) }
      }

      proof if proving > 0 { best_is_cheapest(convex, other, first + at) }
      splits[at] = Split {
        convex_share: first - low + at,
        other_share: low,
        cost: cost + other[low],
      }
    }

    return
  }

  middle = splits.size / 2
  amount = first + middle
  proof if proving > 0 {
    best_moves_forward(convex, other, first, amount)
    best_moves_forward(convex, other, amount, first + splits.size - 1)
    best_is_cheapest(convex, other, amount)
  }

  (start, end) = (max(low, amount + 1 - convex.size), min(high, amount) + 1)
  (share, cost) = cheapest_share<proving>(convex, other, amount, start, end)
  splits[middle] = Split { convex_share: amount - share, other_share: share, cost }
  if middle > 0 {
    proof if proving > 0 { best_moves_forward(convex, other, amount - 1, amount) }
    halve<proving>(convex, other, first, low, share, edit splits[..middle])
  }

  if middle + 1 < splits.size {
    proof if proving > 0 { best_moves_forward(convex, other, amount, amount + 1) }
    halve<proving>(convex, other, amount + 1, share, high, edit splits[middle + 1..])
  }
}

const lanes = 8

// Scans the shares start..end of an amount, and returns the first of the cheapest, and its cost.
inline fn cheapest_share<proving>(
  convex: [Int],
  other: [Int],
  amount: Int,
  start: Int,
  end: Int,
) -> (Int, Int) {
  spec goal = best_share(convex, other, amount)

  require 0 <= start < end <= other.size, end - 1 <= amount, amount - start < convex.size
  proved require if proving > 0 { start <= goal < end }
  claim if proving > 0 { start <= result.0 < end }
  claim if proving > 0 {
    result.0 == goal and result.1 == cost_of(convex, other, amount, goal)
  }

  var best: Int = start, least = convex[amount - start] + other[start]
  if end - start < 2 * lanes {
    for share in start + 1..end {
      invariant if proving > 0 {
        start <= best < share and least == cost_of(convex, other, amount, best)
      }

      invariant if proving > 0 { goal >= share or best == goal }

      cost = convex[amount - share] + other[share]
      best = if cost < least { share } else { best }
      least = min(least, cost)
    }

    return (best, least)
  }

  simd512.enable()
  var costs = [least; lanes], shares = [best; lanes], next: Int = start
  spec var goal_lane = 0
  while next < end {
    decreases end + lanes - next
    invariant if proving > 0 { start <= next < end + lanes and 0 <= goal_lane < lanes }
    invariant if proving > 0 {
      every lane in 0..lanes {
        start <= shares[lane] <= min(next, end - lanes) + lane
          and costs[lane] == cost_of(convex, other, amount, shares[lane])
      }
    }

    invariant if proving > 0 { goal >= next or shares[goal_lane] == goal }

    first = min(next, end - lanes)  // The last group overlaps the one before.
    spec goal_lane = if next <= goal < next + lanes { goal - first } else { goal_lane }
    for lane in 0..lanes {
      invariant if proving > 0 and (goal < next or (goal < next + lanes and goal_lane < lane)) {
        shares[goal_lane] == goal
      }

      cost = convex[amount - first - lane] + other[first + lane]
      shares[lane] = if cost < costs[lane] { first + lane } else { shares[lane] }
      costs[lane] = min(costs[lane], cost)
    }

    next += lanes
  }

  for lane in 0..lanes {
    invariant if proving > 0 {
      least >= cost_of(convex, other, amount, goal)
        and (lane <= goal_lane or least == costs[goal_lane])
    }

    least = min(least, costs[lane])
  }

  best = end
  for lane in 0..lanes {
    invariant if proving > 0 { best >= goal and (lane <= goal_lane or best == goal) }

    best = min(best, if costs[lane] == least { shares[lane] } else { end })
  }

  (best, least)
}

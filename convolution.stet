// Finds the cheapest splits between a convex curve and another. The amounts are the search's rows,
// and the shares of the other curve are its columns.

import parallel
import cpu/simd512
import ./best_partners { BadCurves, Match, Range, Split }
import ./smawk

// Sums of costs below this size fit in an Int, with room above them to rank the impossible splits.
const small_limit = 1 << 61

// How many points a core takes at a time.
const job_size = 1 << 16

// How far a share lies outside the convex curve. Impossible splits are ranked by this, after all
// the possible ones, just as the search ranks forbidden pairs.
inline fn overshoot(convex: [Int], convex_share: Int) -> Int {
  if convex_share < 0 { -convex_share } else { convex_share - convex.size + 1 }
}

// Combines a convex curve with another by SMAWK alone, in sums that can't overflow.
internal fn combine_any(convex: [Int], other: [Int]) -> List<Split> fails BadCurves {
  if convex.is_empty() or other.is_empty() { return [] }
  count = convex.size + other.size - 1
  shares = smawk.row_minima(
    smawk.unlimited_table<i128>(count, Range { start: 0, end: other.size }),
    _ => smawk.any_column,
    (amount, share) => {
      cost =
        convex.get(amount - share) else return (i128(1) << 64) + overshoot(convex, amount - share)
      i128(cost) + try other.get(share)
    },
    (_, _) => {},
    found => found.partner,
  )

  var splits = List<Split>()
  splits.reserve_exact(count)
  for amount, share in shares {
    cost = convex[amount - share].checked_add(other[share]) else fail :overflow(amount)
    splits.push(Split { convex_share: amount - share, other_share: share, cost })
  }

  splits
}

internal fn is_small(curve: [Int]) -> Bool { all_parts(curve, part => has_small_costs(part)) }

internal fn is_small_and_convex(curve: [Int]) -> Bool {
  all_parts(curve, part => has_small_costs(part) and has_growing_steps(part))
}

// The parts overlap, so that every three neighboring points are in one of them.
fn all_parts(curve: [Int], test: pure fn([Int]) -> Bool) -> Bool {
  if curve.size <= job_size { return test(curve) }
  passed = parallel.filled_by(curve.size.ceil_div(job_size), job => {
    test(curve[job * job_size..].first_items(job_size + 2))
  })

  not passed.has(false)
}

simd fn has_small_costs(part: [Int]) -> Bool {
  part.count(cost => not (-small_limit < cost < small_limit)) == 0
}

// The costs have to be small.
simd fn has_growing_steps(part: [Int]) -> Bool {
  var bends = 0
  for at in 2..part.size {
    bends += Int(part[at] - part[at - 1] < part[at - 1] - part[at - 2])
  }

  bends == 0
}

// Combines a convex curve with another, if both are small. SMAWK splits one amount in each
// `stretch`, and the rest are found by halving. That looks at a share once for each halving, but
// it's quicker, since it can use vectors and every core.
internal fn combine_small(convex: [Int], other: [Int], stretch: Size = job_size) -> List<Split> {
  require stretch > 0

  if convex.is_empty() or other.is_empty() { return [] }
  count = convex.size + other.size - 1
  var splits = List.filled(count, Split { convex_share: 0, other_share: 0, cost: 0 })
  if count <= stretch {
    halve(convex, other, 0, 0, other.size - 1, edit splits)
    return splits
  }

  bounds = share_bounds(convex, other, stretch)
  splits.parallel_chunks(stretch, (first, edit part) => {
    halve(convex, other, first, bounds[first / stretch], bounds[first / stretch + 1], edit part)
  })

  splits
}

// The amounts of stretch k take from bounds[k] to bounds[k + 1] of `other`.
fn share_bounds(convex: [Int], other: [Int], stretch: Size) -> List<Size> {
  // Each job searches its own shares, for every row. There are only a few, so the work stays
  // linear.
  (rows, jobs) = ((convex.size + other.size - 2) / stretch, min(other.size.ceil_div(stretch), 8))
  found = parallel.filled_by(jobs, job => {
    shares = Range { start: job * other.size / jobs, end: (job + 1) * other.size / jobs }
    best_of_shares(convex, other, shares, rows, stretch)
  })

  var bounds: List<Size> = [0]
  for row in 0..rows {
    best = found.min_by(minima => minima[row].cost) else panic("there is a job")
    bounds.push(best[row].partner)
  }

  bounds.push(other.size - 1)
  bounds
}

// Finds the best of some shares for the amounts stretch, 2 * stretch and so on.
fn best_of_shares(
  convex: [Int],
  other: [Int],
  shares: Range,
  rows: Size,
  stretch: Size,
) -> List<Match<Int>> {
  smawk.row_minima(
    smawk.unlimited_table<Int>(rows, shares),
    _ => smawk.any_column,
    (row, share) => {
      rest = (row + 1) * stretch - share
      cost = convex.get(rest) else return 2 * small_limit + overshoot(convex, rest)
      cost + try other.get(share)
    },
    (_, share) => other.prefetch(share),
    found => found,
  )
}

// Splits the amounts from `first` on, which are known to take from `low` to `high` of `other`.
simd fn halve(
  convex: [Int],
  other: [Int],
  first: Size,
  low: Size,
  high: Size,
  edit splits: [Split],
) {
  decreases splits.size

  if low == high {
    for at, cost in convex[first - low..first - low + splits.size] {
      splits[at] = Split {
        convex_share: first - low + at,
        other_share: low,
        cost: cost + other[low],
      }
    }

    return
  }

  middle = splits.size / 2
  amount = first + middle
  (start, end) = (max(low, amount + 1 - convex.size), min(high, amount) + 1)
  (share, cost) = cheapest_share(convex, other, amount, start, end)
  splits[middle] = Split { convex_share: amount - share, other_share: share, cost }
  if middle > 0 {
    halve(convex, other, first, low, share, edit splits[..middle])
  }

  if middle + 1 < splits.size {
    halve(convex, other, amount + 1, share, high, edit splits[middle + 1..])
  }
}

const lanes = 8

// Scans the shares start..end of an amount, and returns the first of the cheapest, and its cost.
inline fn cheapest_share(
  convex: [Int],
  other: [Int],
  amount: Size,
  start: Size,
  end: Size,
) -> (Int, Int) {
  require start < end <= other.size, end - 1 <= amount, amount - start < convex.size

  var best: Int = start, least = convex[amount - start] + other[start]
  if end - start < 2 * lanes {
    for share in start + 1..end {
      cost = convex[amount - share] + other[share]
      best = if cost < least { share } else { best }
      least = min(least, cost)
    }

    return (best, least)
  }

  simd512.enable()
  var costs = [least; lanes], shares = [best; lanes]
  for next in start..end by lanes {
    first = min(next, end - lanes)  // The last group overlaps the one before.
    for lane in 0..lanes {
      cost = convex[amount - first - lane] + other[first + lane]
      shares[lane] = if cost < costs[lane] { first + lane } else { shares[lane] }
      costs[lane] = min(costs[lane], cost)
    }
  }

  for lane in 0..lanes { least = min(least, costs[lane]) }
  best = end
  for lane in 0..lanes {
    best = min(best, if costs[lane] == least { shares[lane] } else { end })
  }

  (best, least)
}

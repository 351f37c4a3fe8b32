// Combines two cost curves, which is also known as min-plus convolution.

part of plain

pub fn combine(convex: [Int], other: [Int]) -> List<Split> fails BadCurves {
  claim (fails :not_convex(_)) == not is_convex(convex)
  claim if fails :overflow(amount) { least_cost_overflows(convex, other, amount) }
  claim if succeeds {
    result.size
      == if convex.is_empty() or other.is_empty() { 0 } else { convex.size + other.size - 1 }
  }

  claim if succeeds {
    every amount, split in result {
      split.convex_share + split.other_share == amount
        and is_cheapest_split(convex, other, amount, split.other_share, split.cost)
    }
  }

  check_convex(convex)
  if convex.is_empty() or other.is_empty() { return [] }

  // The amounts are the items, and the shares of `other` are their partners.
  count = convex.size + other.size - 1
  ranges = List.filled_by(count, amount => Range {
    start: max(amount + 1 - convex.size, 0),
    end: min(amount + 1, other.size),
  })

  minima = search_run(
    ranges,
    positions(0, count),
    (amount, share) => i128(convex[amount - share]) + other[share],
  )

  prove can_price(ranges, (amount, share) => i128(convex[amount - share]) + other[share])
  proof convex_is_uncrossed(convex)
  prove is_monotone_within(ranges, (amount, share) => i128(convex[amount - share]) + other[share])

  var splits = List<Split>()
  for amount, found in minima {
    prove is_cheapest_split(convex, other, amount, found.partner, found.cost)
    cost = Int.of(found.cost) else fail :overflow(amount)
    splits.push(Split { convex_share: amount - found.partner, other_share: found.partner, cost })
  }

  splits
}

fn check_convex(curve: [Int]) fails BadCurves {
  claim succeeds == is_convex(curve), not fails :overflow(_)

  for at in 1..curve.size - 1 {
    if i128(curve[at + 1]) - curve[at] < i128(curve[at]) - curve[at - 1] { fail :not_convex(at) }
  }
}

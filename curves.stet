// Combines two cost curves, which is also known as min-plus convolution.

part of best_partners

// A way to share an amount between two curves, and what the two shares cost together.
pub data Split { convex_share: Size, other_share: Size, cost: Int }

// - `not_convex` has the first point at which the curve's slope falls.
// - `overflow` has the first amount whose least cost doesn't fit in an Int.
pub type BadCurves = not_convex(Size) | overflow(Size)

BadCurves is Shown {
  fn text(self) -> Text {
    match self {
      :not_convex(at) => "the first curve isn't convex, since its slope falls at point {at}"
      :overflow(amount) => "the least cost for an amount of {amount} doesn't fit in an Int"
    }
  }
}

// Each curve lists the costs of 0, 1, 2 and more units. Returns the cheapest split of each amount
// that the two can cover together. Of splits that tie, it's the one that takes least from `other`.
//
// The steps of `convex` must never get smaller, and `other` can have any shape. Costs are whole
// numbers, because rounded sums wouldn't meet the uncrossing condition.
pub fn combine(convex: [Int], other: [Int]) -> List<Split> fails BadCurves {
  check_convex(convex)
  if convex.is_empty() or other.is_empty() { return [] }

  // The amounts are the items, and the shares of `other` are their partners.
  count = convex.size + other.size - 1
  ranges = List.filled_by(count, amount => Range {
    start: max(amount + 1 - convex.size, 0),
    end: min(amount + 1, other.size),
  })

  minima = search_run(
    ranges,
    positions(0, count),
    (amount, share) => i128(convex[amount - share]) + other[share],
  )

  var splits = List<Split>()
  for amount, found in minima {
    cost = Int.of(found.cost) else fail :overflow(amount)
    splits.push(Split { convex_share: amount - found.partner, other_share: found.partner, cost })
  }

  splits
}

fn check_convex(curve: [Int]) fails BadCurves {
  for at in 1..curve.size - 1 {
    if i128(curve[at + 1]) - curve[at] < i128(curve[at]) - curve[at - 1] { fail :not_convex(at) }
  }
}

// The call that combines two cost curves, which is also known as min-plus convolution.

part of best_partners

// A way to share an amount between two curves, and what the two shares cost together.
pub data Split { convex_share: Size, other_share: Size, cost: Int }

// - `not_convex` has the first point at which the curve's slope falls.
// - `overflow` has the first amount whose least cost doesn't fit in an Int.
pub type BadCurves = not_convex(Size) | overflow(Size)

BadCurves is Shown {
  fn text(self) -> Text {
    match self {
      :not_convex(at) => "the first curve isn't convex, since its slope falls at point {at}"
      :overflow(amount) => "the least cost for an amount of {amount} doesn't fit in an Int"
    }
  }
}

// Each curve lists the costs of 0, 1, 2 and more units. Returns the cheapest split of each amount
// that the two can cover together. Of splits that tie, it's the one that takes least from `other`.
//
// The steps of `convex` must never get smaller, and `other` can have any shape. Costs are whole
// numbers, because rounded sums wouldn't meet the uncrossing condition.
pub fn combine(convex: [Int], other: [Int]) -> List<Split> fails BadCurves {
  claim if succeeds {
    result.size
      == if convex.is_empty() or other.is_empty() { 0 } else { convex.size + other.size - 1 }
  }

  split_all<0>(convex, other)
}

internal inline fn split_all<proving>(convex: [Int], other: [Int]) -> List<Split> fails BadCurves {
  if combining.is_small_and_convex<proving>(convex) and combining.is_small(other) {
    return combining.combine_small<proving>(convex, other)
  }

  check_convex(convex)
  combining.combine_any<proving>(convex, other)
}

fn check_convex(curve: [Int]) fails BadCurves {
  claim succeeds == is_convex(curve), not fails :overflow(_)

  for at in 1..curve.size - 1 {
    if i128(curve[at + 1]) - curve[at] < i128(curve[at]) - curve[at - 1] { fail :not_convex(at) }
  }
}

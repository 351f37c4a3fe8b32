// Cuts one list into its cheapest stretches.

part of best_partners

// The items from `start` up to, but not including, `end`, and what they cost as one stretch.
pub data Stretch { start: Size, end: Size, cost: Int }

// Stretches that cover a list, in order, and the sum of their costs.
pub data Cutting { stretches: List<Stretch>, total: Int }

// - `overflow` means that the cheapest cutting's total doesn't fit in an Int.
pub type BadCutting = negative_size | overflow

BadCutting is Shown {
  fn text(self) -> Text {
    match self {
      :negative_size => "the number of items can't be negative"
      :overflow => "the cutting's total doesn't fit in an Int"
    }
  }
}

// Returns the cheapest way to cut `size` items into stretches, where `cost(start, end)` prices one.
// Of cuttings that tie, it's the one whose last stretch starts earliest, and then likewise for the
// stretch before it. It calls `cost` at most 50 times for each item, and stops if a call fails.
//
// For a < b < c < d, the costs have to meet this condition, which isn't checked:
//
//     cost(a, c) + cost(b, d) <= cost(a, d) + cost(b, c)
//
// Without it the cutting is still allowed and has its true costs, but may not be the cheapest.
pub fn cheapest_cutting<E>(size: Int, cost: fn(Size, Size) -> Int fails E) -> Cutting?
    fails BadCutting | E {
  if size < 0 { fail BadCutting.negative_size }
  ranges = List.filled_by(size, item => Range { start: 0, end: item + 1 })
  found = stretches.cut_freely<0>(ranges, (start, end) => cost(try Size.of(start), end))
  total = Int.of(found.sum(stretch => i128(stretch.cost))) else fail BadCutting.overflow
  Cutting { stretches: found, total }
}

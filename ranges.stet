// The search for items that may each choose from only some of the partners.

part of best_partners

// The positions of the partners that an item may have: from `start` up to, but not including,
// `end`.
pub data Range { start: Int, end: Int }

// - `wrong_count` has the number of ranges, and then the number of items.
// - `out_of_bounds` has the first item whose range is reversed, or reaches outside the partners.
pub type BadRanges = wrong_count(Size, Size) | out_of_bounds(Size)

BadRanges is Shown {
  fn text(self) -> Text {
    match self {
      :wrong_count(ranges, items) =>
        "expected {items.with_noun("range", "ranges")}, but got {ranges}"
      :out_of_bounds(item) =>
        "the range of item {item} must have 0 <= start <= end <= partners.size"
    }
  }
}

// Like `cheapest`, but items[i] may only have a partner in ranges[i], and gets none if that's
// empty. It never calls `cost` for a pair that isn't allowed, so only the allowed pairs have to
// meet the uncrossing condition.
//
// It's quickest when neither end of the range ever moves backward, since each such step starts a
// new search.
pub fn cheapest_within<Item, Partner, Cost: Ordered + Addable, E>(
  items: [Item],
  partners: [Partner],
  ranges: [Range],
  cost: fn(Item, Partner) -> Cost fails E,
) -> List<Match<Cost>?> fails BadRanges | E {
  plain.cheapest_within(items, partners, ranges, cost)
}

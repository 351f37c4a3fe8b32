// A range of positions, and the refusal of ranges that don't fit the partners.

part of best_partners

// The positions of the partners that an item may have: from `start` up to, but not including,
// `end`.
pub data Range { start: Int, end: Int }

const no_range = Range { start: 0, end: 0 }

fn Range.is_empty(self) -> Bool { @start >= @end }
fn Range.follows(self, earlier: Range) -> Bool { @start >= earlier.start and @end >= earlier.end }

// A search steps through every partner from its first range to its last, so a run mustn't have a
// gap. Otherwise many short runs could each cross most of the partners.
fn Range.continues(self, earlier: Range) -> Bool { @follows(earlier) and @start <= earlier.end }

// - `wrong_count` has the number of ranges, and then the number of items.
// - `out_of_bounds` has the first item whose range is reversed, or reaches outside the partners.
pub type BadRanges = wrong_count(Size, Size) | out_of_bounds(Size)

BadRanges is Shown {
  fn text(self) -> Text {
    match self {
      :wrong_count(ranges, items) =>
        "expected {items.with_noun("range", "ranges")}, but got {ranges}"
      :out_of_bounds(item) =>
        "the range of item {item} must have 0 <= start <= end <= partners.size"
    }
  }
}

fn check_ranges(ranges: [Range], item_count: Size, partner_count: Size) fails BadRanges {
  claim succeeds
    == (ranges.size == item_count
      and every range in ranges { 0 <= range.start <= range.end <= partner_count })

  if ranges.size != item_count { fail :wrong_count(ranges.size, item_count) }
  for item, range in ranges {
    if not (0 <= range.start <= range.end <= partner_count) { fail :out_of_bounds(item) }
  }
}

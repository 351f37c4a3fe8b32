// The terms of the claims that every method of searching within ranges makes.

part of best_partners

spec fn is_in_range<Cost: Plain>(range: Range, best: Match<Cost>?) -> Bool {
  if best is some(found) {
    range.start <= found.partner < range.end
  } else {
    range.start >= range.end
  }
}

spec fn is_answer<Cost: Ordered + Plain, E>(
  whole: smawk.Model,
  item: Int,
  best: Match<Cost>?,
  cost: fn(Int, Size) -> Cost? fails E,
) -> Bool {
  if best is some(found) { whole.is_answer(item, found, cost) }
}

// The most evaluations that a search may make, however the ranges move.
spec fn evaluation_limit(item_count: Size, partner_count: Size) -> Int {
  15 * (item_count + partner_count) * partner_count.bit_width()
}

// The method can search these ranges, and its own limit is within those that the call promises.
spec fn Method.suits(self, ranges: [Range], partner_count: Size) -> Bool {
  limit = evaluation_limit(ranges.size, partner_count)
  widths = run_widths(ranges, 0, no_range)
  are_within(ranges, partner_count) and match self {
    :one_run => are_forward(ranges) and every range in ranges { range.start < range.end }
    :runs => 7 * ranges.size + 3 * widths <= limit
      and if are_forward(ranges) { widths <= partner_count }
    :sections => if are_forward(ranges) { limit <= 7 * ranges.size + 3 * partner_count }
  }
}

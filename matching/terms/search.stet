// The terms of the claims that every method of searching within ranges makes.

part of best_partners

spec fn is_in_range<Cost: Plain>(range: Range, best: Match<Cost>?) -> Bool {
  if best is some(found) {
    range.start <= found.partner < range.end
  } else {
    range.start >= range.end
  }
}

spec fn is_answer<Cost: Ordered + Plain, E>(
  whole: smawk.Model,
  item: Int,
  best: Match<Cost>?,
  cost: fn(Int, Size) -> Cost? fails E,
) -> Bool {
  if best is some(found) { whole.is_answer(item, found, cost) }
}

// The most evaluations that a search may make, however the ranges move.
spec fn evaluation_limit(item_count: Size, partner_count: Size) -> Int {
  15 * (item_count + partner_count) * partner_count.bit_width()
}

// The terms of the search's claims.

part of best_partners

spec fn are_positions(current: [Int?], partner_count: Size) -> Bool {
  every entry in current {
    if entry is some(partner) { 0 <= partner < partner_count }
  }
}

// What an item is given, in terms of its current partner and the one that the search found.
spec fn is_choice<E>(
  item: Int,
  current: Int?,
  found: Match<Int>,
  margin: Int,
  chosen: Match<Int>,
  cost: fn(Int, Size) -> Int? fails E,
) -> Bool {
  if current is some(partner) and partner != found.partner {
    smawk.price_of(item, partner, cost) is some(price)
      and if price - found.cost > margin {
        chosen == found
      } else {
        chosen.partner == partner and chosen.cost == price
      }
  } else {
    chosen == found
  }
}

spec fn is_choice_within<E>(
  item: Int,
  range: Range,
  current: Int?,
  best: Match<Int>?,
  margin: Int,
  chosen: Match<Int>?,
  cost: fn(Int, Size) -> Int? fails E,
) -> Bool {
  if current is some(partner) and smawk.is_in(partner, range) and best is some(found) {
    chosen is some(given) and is_choice(item, current, found, margin, given, cost)
  } else {
    chosen == best
  }
}

// The terms for the proof of the check.

part of plain

// Items a and b cost more with partners x and y uncrossed than crossed.
spec fn is_violated<Cost: Ordered + Addable, E>(
  a: Size,
  b: Size,
  x: Size,
  y: Size,
  cost: fn(Size, Size) -> Cost fails E,
) -> Bool {
  exact.sum_exceeds(cost(a, x), cost(b, y), cost(a, y), cost(b, x)) catch _ { true }
}

spec fn is_pairing<Cost: Ordered + Addable, E>(
  pairing: Pairing<Cost>,
  item: Size,
  partner: Size,
  ranges: [Range],
  cost: fn(Size, Size) -> Cost fails E,
) -> Bool {
  item < ranges.size
    and allows(ranges[item], partner)
    and pairing.item == item
    and pairing.partner == partner
    and (identical(pairing.cost, cost(item, partner)) catch _ { false })
}

spec fn is_violation<Cost: Ordered + Addable, E>(
  ranges: [Range],
  violation: Violation<Cost>,
  cost: fn(Size, Size) -> Cost fails E,
) -> Bool {
  Violation { uncrossed, crossed } = violation
  (a, x, b, y) = (uncrossed.0.item, uncrossed.0.partner, uncrossed.1.item, uncrossed.1.partner)
  a < b
    and x < y
    and is_violated(a, b, x, y, cost)
    and is_pairing(uncrossed.0, a, x, ranges, cost)
    and is_pairing(uncrossed.1, b, y, ranges, cost)
    and is_pairing(crossed.0, a, y, ranges, cost)
    and is_pairing(crossed.1, b, x, ranges, cost)
}

// Among the items that may have both partners, each meets the condition with the next.
spec fn is_uncrossed_between<Cost: Ordered + Addable, E>(
  ranges: [Range],
  x: Size,
  y: Size,
  cost: fn(Size, Size) -> Cost fails E,
) -> Bool {
  every b in 0..ranges.size {
    every a in 0..b {
      if are_neighbors(ranges, a, b, x, y) { not is_violated(a, b, x, y, cost) }
    }
  }
}

spec fn are_neighbors(ranges: [Range], a: Size, b: Size, x: Size, y: Size) -> Bool {
  require a < b < ranges.size

  allows_both(ranges[a], x, y)
    and allows_both(ranges[b], x, y)
    and every between in a + 1..b { not allows_both(ranges[between], x, y) }
}

spec fn allows_both(range: Range, x: Size, y: Size) -> Bool {
  allows(range, x) and allows(range, y)
}

// These are the pairings of the last item that may have both partners, if any may.
spec fn is_latest<Cost: Ordered + Addable, E>(
  pairings: (Pairing<Cost>, Pairing<Cost>)?,
  ranges: [Range],
  x: Size,
  y: Size,
  cost: fn(Size, Size) -> Cost fails E,
) -> Bool {
  next = if pairings is some((to_x, _)) { to_x.item + 1 } else { 0 }
  (every item in next..ranges.size { not allows_both(ranges[item], x, y) })
    and if pairings is some((to_x, to_y)) {
      is_pairing(to_x, to_x.item, x, ranges, cost) and is_pairing(to_y, to_x.item, y, ranges, cost)
    }
}

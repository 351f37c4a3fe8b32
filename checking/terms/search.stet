// The terms of the search's claims.

part of best_partners

// The range has both this partner and the one before it.
spec fn has_step(range: Range, partner: Int) -> Bool { range.start < partner < range.end }

spec fn none_has_step(ranges: [Range], start: Int, end: Int, partner: Int) -> Bool {
  every item in max(start, 0)..min(end, ranges.size) { not has_step(ranges[item], partner) }
}

// These are all the items that have the step to this partner, in order.
spec fn have_step(ranges: [Range], items: [Int], partner: Int) -> Bool {
  is_rising(items)
    and (every item in items { 0 <= item < ranges.size and has_step(ranges[item], partner) })
    and every item, range in ranges {
      if has_step(range, partner) { items.has(item) }
    }
}

// Each item before `end` is listed under the start of its range, in order.
spec fn are_by_start(ranges: [Range], starting: [List<Size>], end: Int) -> Bool {
  end <= ranges.size
    and (every start, items in starting {
      is_rising(items) and every item in items { item < end and ranges[item].start == start }
    })
    and every item in 0..end {
      0 <= ranges[item].start < starting.size and starting[ranges[item].start].has(item)
    }
}

spec fn is_known<Cost: Ordered + Addable, E>(
  item: Int,
  partner: Int,
  amount: Cost,
  cost: fn(Int, Size) -> Cost? fails E,
) -> Bool {
  smawk.is_priced(item, partner, amount, cost) and amount - amount == 0
}

spec fn are_known<Cost: Ordered + Addable, E>(
  model: smawk.Model,
  partner: Int,
  known: [Cost],
  start: Int,
  end: Int,
  cost: fn(Int, Size) -> Cost? fails E,
) -> Bool {
  0 <= start and end <= min(known.size, model.ranges.size) and every item in start..end {
    if has_step(model.ranges[item], partner) { is_known(item, partner, known[item], cost) }
  }
}

// Whether items a and b cost more with partners x and y uncrossed than crossed.
spec fn is_violated<Cost: Ordered + Addable, E>(
  a: Int,
  b: Int,
  x: Int,
  y: Int,
  cost: fn(Int, Size) -> Cost? fails E,
) -> Bool? {
  exact.sum_exceeds(
    try smawk.price_of(a, x, cost),
    try smawk.price_of(b, y, cost),
    try smawk.price_of(a, y, cost),
    try smawk.price_of(b, x, cost),
  )
}

spec fn is_pairing<Cost: Ordered + Addable, E>(
  model: smawk.Model,
  pairing: Pairing<Cost>,
  item: Size,
  partner: Size,
  cost: fn(Int, Size) -> Cost? fails E,
) -> Bool {
  model.allows(item, partner)
    and pairing.item == item
    and pairing.partner == partner
    and smawk.is_priced(item, partner, pairing.cost, cost)
}

spec fn is_violation<Cost: Ordered + Addable, E>(
  model: smawk.Model,
  violation: Violation<Cost>,
  cost: fn(Int, Size) -> Cost? fails E,
) -> Bool {
  Violation { uncrossed, crossed } = violation
  (a, x, b, y) = (uncrossed.0.item, uncrossed.0.partner, uncrossed.1.item, uncrossed.1.partner)
  a < b
    and x < y
    and is_violated(a, b, x, y, cost) == true
    and is_pairing(model, uncrossed.0, a, x, cost)
    and is_pairing(model, uncrossed.1, b, y, cost)
    and is_pairing(model, crossed.0, a, y, cost)
    and is_pairing(model, crossed.1, b, x, cost)
}

// Among the items before `end` that may have both `right` and the partner before it, each meets the
// condition with the next.
spec fn is_uncrossed_before<Cost: Ordered + Addable, E>(
  model: smawk.Model,
  right: Int,
  end: Int,
  cost: fn(Int, Size) -> Cost? fails E,
) -> Bool {
  every b in 0..min(end, model.ranges.size) {
    every a in 0..b {
      if has_step(model.ranges[a], right)
          and has_step(model.ranges[b], right)
          and none_has_step(model.ranges, a + 1, b, right) {
        is_violated(a, b, right - 1, right, cost) == false
      }
    }
  }
}

// Checks the uncrossing condition, by pricing every pair.

part of plain

pub fn find_violation<Item, Partner, Cost: Ordered + Addable, E>(
  items: [Item],
  partners: [Partner],
  cost: fn(Item, Partner) -> Cost fails E,
) -> Violation<Cost>? fails NotFinite | E {
  ranges = List.filled(items.size, Range { start: 0, end: partners.size })
  first_violation(ranges, partners.size, (item, partner) => cost(items[item], partners[partner]))
}

pub fn find_violation_within<Item, Partner, Cost: Ordered + Addable, E>(
  items: [Item],
  partners: [Partner],
  ranges: [Range],
  cost: fn(Item, Partner) -> Cost fails E,
) -> Violation<Cost>? fails BadRanges | NotFinite | E {
  check_ranges(ranges, items.size, partners.size)
  first_violation(ranges, partners.size, (item, partner) => cost(items[item], partners[partner]))
}

// Neighboring partners are enough, since the condition for any two is the sum of those between
// them.
fn first_violation<Cost: Ordered + Addable, E>(
  ranges: [Range],
  partner_count: Size,
  cost: fn(Size, Size) -> Cost fails E,
) -> Violation<Cost>? fails NotFinite | E {
  claim if succeeds and result is some(violation) { is_violation(ranges, violation, cost) }
  claim if succeeds and result is none {
    every right in 1..partner_count { is_uncrossed_between(ranges, right - 1, right, cost) }
  }

  for right in 1..partner_count {
    if violation_between(ranges, right - 1, right, cost) is some(violation) { return violation }
  }

  none
}

// Compares each item that may have both of these partners with the last one before it that may.
fn violation_between<Cost: Ordered + Addable, E>(
  ranges: [Range],
  left: Size,
  right: Size,
  cost: fn(Size, Size) -> Cost fails E,
) -> Violation<Cost>? fails NotFinite | E {
  require left < right
  claim if succeeds and result is some(violation) { is_violation(ranges, violation, cost) }
  claim if succeeds and result is none { is_uncrossed_between(ranges, left, right, cost) }

  var previous: (Pairing<Cost>, Pairing<Cost>)? = none
  for item, range in ranges {
    invariant is_uncrossed_between(ranges[..item], left, right, cost)
    invariant is_latest(previous, ranges[..item], left, right, cost)

    if left < range.start or right >= range.end { continue }
    (to_left, to_right) = (price(item, left, cost), price(item, right, cost))
    if previous is some((earlier_left, earlier_right))
        and exact.sum_exceeds(earlier_left.cost, to_right.cost, earlier_right.cost, to_left.cost) {
      return Violation { uncrossed: (earlier_left, to_right), crossed: (earlier_right, to_left) }
    }

    previous = (to_left, to_right)
  }

  none
}

fn price<Cost: Addable, E>(
  item: Size,
  partner: Size,
  cost: fn(Size, Size) -> Cost fails E,
) -> Pairing<Cost> fails NotFinite | E {
  amount = cost(item, partner)
  if amount - amount != 0 { fail NotFinite { item, partner } }  // It's NaN unless amount is finite.
  Pairing { item, partner, cost: amount }
}

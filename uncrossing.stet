// Checks the uncrossing condition, by pricing every pair.

part of best_partners

// An item and a partner, by their positions, and what they cost together.
pub data Pairing<Cost> { item: Size, partner: Size, cost: Cost }

// Two items and two partners that cost more uncrossed than crossed. Each pair of pairings has the
// earlier item first.
pub data Violation<Cost> {
  uncrossed: (Pairing<Cost>, Pairing<Cost>),
  crossed: (Pairing<Cost>, Pairing<Cost>),
}

// A cost is infinite or NaN. Infinite sums would all tie, and so pass costs that mislead the
// search.
pub data NotFinite { item: Size, partner: Size }

NotFinite is Shown {
  fn text(self) -> Text {
    "the cost of item {@item} with partner {@partner} isn't finite"
  }
}

// Returns four pairings that break the uncrossing condition, or none if it holds. It prices every
// pair, so it's meant for small inputs. Sums are compared exactly, even those of
// floats.
pub fn find_violation<Item, Partner, Cost: Ordered + Addable, E>(
  items: [Item],
  partners: [Partner],
  cost: fn(Item, Partner) -> Cost fails E,
) -> Violation<Cost>? fails NotFinite | E {
  var known = List<Cost>.filled(items.size, 0)
  for right in 1..partners.size {
    found = violation_before(
      right,
      edit known,
      _ => true,
      _ => right > 1,
      (item, partner) => cost(items[item], partners[partner]),
    )
    if found is not none { return found }
  }

  none
}

// Like `find_violation`, but it only prices and compares the pairs that the ranges allow, which is
// all that `cheapest_within` needs.
pub fn find_violation_within<Item, Partner, Cost: Ordered + Addable, E>(
  items: [Item],
  partners: [Partner],
  ranges: [Range],
  cost: fn(Item, Partner) -> Cost fails E,
) -> Violation<Cost>? fails BadRanges | NotFinite | E {
  check_ranges(ranges, items.size, partners.size)
  var known = List<Cost>.filled(items.size, 0)
  for right in 1..partners.size {
    found = violation_before(
      right,
      edit known,
      item => ranges[item].start < right < ranges[item].end,
      item => ranges[item].start < right - 1,
      (item, partner) => cost(items[item], partners[partner]),
    )

    if found is not none { return found }
  }

  none
}

// Compares each item that may have both `right` and the partner before it with the last one that
// may. Neighboring partners are enough, since the condition for any two is the sum of those between
// them.
//
// `known` has the cost of the partner before `right`, if `is_known`, and is left with that of
// `right`.
fn violation_before<Cost: Ordered + Addable, E>(
  right: Size,
  edit known: [Cost],
  allows_both: fn(Size) -> Bool,
  is_known: fn(Size) -> Bool,
  cost: fn(Size, Size) -> Cost fails E,
) -> Violation<Cost>? fails NotFinite | E {
  require right > 0

  left = right - 1
  var earlier = -1, earlier_left: Cost = 0, earlier_right: Cost = 0
  for item in 0..known.size {
    if not allows_both(item) { continue }
    to_left = if is_known(item) { known[item] } else { price(item, left, cost) }
    to_right = price(item, right, cost)
    known[item] = to_right
    if exact.quick_sum_exceeds(earlier_left, to_right, earlier_right, to_left) and earlier >= 0 {
      return Violation {
        uncrossed: (
          Pairing { item: earlier, partner: left, cost: earlier_left },
          Pairing { item, partner: right, cost: to_right },
        ),
        crossed: (
          Pairing { item: earlier, partner: right, cost: earlier_right },
          Pairing { item, partner: left, cost: to_left },
        ),
      }
    }

    (earlier, earlier_left, earlier_right) = (item, to_left, to_right)
  }

  none
}

inline fn price<Cost: Addable, E>(
  item: Size,
  partner: Size,
  cost: fn(Size, Size) -> Cost fails E,
) -> Cost fails NotFinite | E {
  amount = cost(item, partner)
  if amount - amount != 0 { fail NotFinite { item, partner } }  // It's NaN unless amount is finite.
  amount
}

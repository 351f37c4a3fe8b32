// Checks the uncrossing condition, by pricing every pair.

part of best_partners

// An item and a partner, by their positions, and what they cost together.
pub data Pairing<Cost> { item: Size, partner: Size, cost: Cost }

// Two items and two partners that cost more uncrossed than crossed. Each pair of pairings has the
// earlier item first.
pub data Violation<Cost> {
  uncrossed: (Pairing<Cost>, Pairing<Cost>),
  crossed: (Pairing<Cost>, Pairing<Cost>),
}

// A cost is infinite or NaN. Infinite sums would all tie, and so pass costs that mislead the
// search.
pub data NotFinite { item: Size, partner: Size }

NotFinite is Shown {
  fn text(self) -> Text {
    "the cost of item {@item} with partner {@partner} isn't finite"
  }
}

// Returns four pairings that break the uncrossing condition, or none if it holds. It prices every
// pair up to twice, so it's meant for small inputs. Sums are compared exactly, even those of
// floats.
pub fn find_violation<Item, Partner, Cost: Ordered + Addable, E>(
  items: [Item],
  partners: [Partner],
  cost: fn(Item, Partner) -> Cost fails E,
) -> Violation<Cost>? fails NotFinite | E {
  plain.find_violation(items, partners, cost)
}

// Like `find_violation`, but it only prices and compares the pairs that the ranges allow, which is
// all that `cheapest_within` needs.
pub fn find_violation_within<Item, Partner, Cost: Ordered + Addable, E>(
  items: [Item],
  partners: [Partner],
  ranges: [Range],
  cost: fn(Item, Partner) -> Cost fails E,
) -> Violation<Cost>? fails BadRanges | NotFinite | E {
  plain.find_violation_within(items, partners, ranges, cost)
}

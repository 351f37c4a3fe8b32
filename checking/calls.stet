// The calls that check the uncrossing condition, by pricing every pair.

part of best_partners

// An item and a partner, by their positions, and what they cost together.
pub data Pairing<Cost> { item: Size, partner: Size, cost: Cost }

// Two items and two partners that cost more uncrossed than crossed. Each pair of pairings has the
// earlier item first.
pub data Violation<Cost> {
  uncrossed: (Pairing<Cost>, Pairing<Cost>),
  crossed: (Pairing<Cost>, Pairing<Cost>),
}

// Returns four pairings that break the uncrossing condition, or none if it holds. It prices every
// pair, so it's meant for small inputs. Sums are compared exactly, even those of floats.
pub fn find_violation<Item, Partner, Cost: Ordered + Addable, E>(
  items: [Item],
  partners: [Partner],
  cost: fn(Item, Partner) -> Cost fails E,
) -> Violation<Cost>? fails NotFinite | E {
  check<0, Item, Partner, Cost>(items, partners, cost)
}

internal inline fn check<proving, Item, Partner, Cost: Ordered + Addable, E>(
  items: [Item],
  partners: [Partner],
  cost: fn(Item, Partner) -> Cost fails E,
) -> Violation<Cost>? fails NotFinite | E {
  first_violation<proving, Cost>(
    items.size,
    partners.size,
    proof_only(smawk.Model.unlimited(items.size, Range { start: 0, end: partners.size })),
    _ => smawk.any_column,
    (item, partner) => cost(try items.get(item), try partners.get(partner)),
  )
}

// Like `find_violation`, but it only prices and compares the pairs that the ranges allow, which is
// all that `cheapest_within` needs.
pub fn find_violation_within<Item, Partner, Cost: Ordered + Addable, E>(
  items: [Item],
  partners: [Partner],
  ranges: [Range],
  cost: fn(Item, Partner) -> Cost fails E,
) -> Violation<Cost>? fails BadRanges | NotFinite | E {
  check_within<0, Item, Partner, Cost>(items, partners, ranges, cost)
}

internal inline fn check_within<proving, Item, Partner, Cost: Ordered + Addable, E>(
  items: [Item],
  partners: [Partner],
  ranges: [Range],
  cost: fn(Item, Partner) -> Cost fails E,
) -> Violation<Cost>? fails BadRanges | NotFinite | E {
  check_ranges(ranges, items.size, partners.size)
  first_violation<proving, Cost>(
    items.size,
    partners.size,
    proof_only(model_of(ranges, partners.size)),
    item => ranges.get(item),
    (item, partner) => cost(try items.get(item), try partners.get(partner)),
  )
}

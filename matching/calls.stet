// The calls that match each item with its cheapest partner.

part of best_partners

// An item's best partner: `partner` is its position in the partners, and `cost` is what it costs.
pub data Match<Cost> { partner: Size, cost: Cost }

// There are items, but no partners for them.
pub data NoPartners {}

NoPartners is Shown {
  fn text(self) -> Text { "there are no partners to choose from" }
}

// Returns each item's cheapest partner, or the earliest of those that tie. It calls `cost` at most
// 7 times for each item plus 3 times for each partner, and stops if a call fails, or gives a cost
// that's infinite or NaN.
//
// It doesn't check the uncrossing condition, which would take pricing every pair. Without the
// condition each item still gets a partner and its true cost, but maybe not the cheapest.
pub fn cheapest<Item, Partner, Cost: Ordered + Addable, E>(
  items: [Item],
  partners: [Partner],
  cost: fn(Item, Partner) -> Cost fails E,
) -> List<Match<Cost>> fails NoPartners | NotFinite | E {
  claim if succeeds { result.size == items.size }

  search<0, Item, Partner, Cost>(items, partners, cost)
}

// Like `cheapest`, for costs that can only be compared, such as tuples. It doesn't examine them, so
// one that holds an infinity or a NaN can hide a cheaper partner.
pub fn cheapest_unexamined<Item, Partner, Cost: Ordered + Plain, E>(
  items: [Item],
  partners: [Partner],
  cost: fn(Item, Partner) -> Cost fails E,
) -> List<Match<Cost>> fails NoPartners | E {
  claim if succeeds { result.size == items.size }

  search_unexamined<0, Item, Partner, Cost>(items, partners, cost)
}

// Like `cheapest`, but items[i] may only have a partner in ranges[i], and gets none if that's
// empty. It never calls `cost` for a pair that isn't allowed, so only the allowed pairs have to
// meet the uncrossing condition, or be finite.
//
// While neither end of the range moves backward, it calls `cost` no more than `cheapest` may. With
// any ranges, it's at most 15 (n + m) d times, for n items and m partners, where m has d bits.
pub fn cheapest_within<Item, Partner, Cost: Ordered + Addable, E>(
  items: [Item],
  partners: [Partner],
  ranges: [Range],
  cost: fn(Item, Partner) -> Cost fails E,
) -> List<Match<Cost>?> fails BadRanges | NotFinite | E {
  claim if succeeds { result.size == items.size }

  search_within<0, Item, Partner, Cost>(items, partners, ranges, cost)
}

internal inline fn search<proving, Item, Partner, Cost: Ordered + Addable, E>(
  items: [Item],
  partners: [Partner],
  cost: fn(Item, Partner) -> Cost fails E,
) -> List<Match<Cost>> fails NoPartners | NotFinite | E {
  search_all<proving, Item, Partner, Cost>(items, partners, E is nothing, (item, partner) => {
    finite(item, partner, cost(try items.get(item), try partners.get(partner)))
  }) catch BadCost(bad) {
    fail bad.pair
  }
}

internal inline fn search_unexamined<proving, Item, Partner, Cost: Ordered + Plain, E>(
  items: [Item],
  partners: [Partner],
  cost: fn(Item, Partner) -> Cost fails E,
) -> List<Match<Cost>> fails NoPartners | E {
  search_all<proving, Item, Partner, Cost>(items, partners, E is nothing, (item, partner) => {
    cost(try items.get(item), try partners.get(partner))
  })
}

internal inline fn search_within<proving, Item, Partner, Cost: Ordered + Addable, E>(
  items: [Item],
  partners: [Partner],
  ranges: [Range],
  cost: fn(Item, Partner) -> Cost fails E,
) -> List<Match<Cost>?> fails BadRanges | NotFinite | E {
  // Only these price pairs, and their own claims say that those are allowed.
  claim never uses smawk.evaluate except [search_run, search_section, scan_ends]

  method = choose_method<proving>(ranges, items.size, partners.size)
  minima_within<proving, Cost>(
    ranges,
    partners.size,
    method,
    E is nothing,
    (item, partner) => finite(item, partner, cost(try items.get(item), try partners.get(partner))),
    (item, partner) => {
      items.prefetch(item)
      partners.prefetch(partner)
    },
  ) catch BadCost(bad) {
    fail bad.pair
  }
}

// Finds every item's cheapest partner in a second list, without pricing every pair.
//
// The costs have to meet the uncrossing condition, also known as the Monge condition. For an item a
// before an item b, and a partner x before a partner y:
//
//     cost(a, x) + cost(b, y) <= cost(a, y) + cost(b, x)
//
// Each call passes 0 for `proving` (see smawk/smawk.stet), which spares a program the package's
// proofs. with_proofs.stet has the same calls with 1.

pub module

import ./checking/exact
import ./combining/search as combining
import ./combining/terms/promises { is_convex }
import ./cutting/lemmas/terms_agree { count_needs_room, outcomes_agree }
import ./cutting/search as cutting
import ./cutting/terms/promises as prices { Prices, is_int, unlimited }
import ./smawk/smawk

part common/finite, common/range, common/terms/range
part checking/calls, checking/search, checking/terms/search
part combining/calls, cutting/calls
part replanning/calls, replanning/search, replanning/terms/search
part ranges, sections
part proofs/ranges, proofs/sections

// An item's best partner: `partner` is its position in the partners, and `cost` is what it costs.
pub data Match<Cost> { partner: Size, cost: Cost }

// There are items, but no partners for them.
pub data NoPartners {}

NoPartners is Shown {
  fn text(self) -> Text { "there are no partners to choose from" }
}

// Returns each item's cheapest partner, or the earliest of those that tie. It calls `cost` at most
// 7 times for each item plus 3 times for each partner, and stops if a call fails, or gives a cost
// that's infinite or NaN.
//
// It doesn't check the uncrossing condition, which would take pricing every pair. Without the
// condition each item still gets a partner and its true cost, but maybe not the cheapest.
pub fn cheapest<Item, Partner, Cost: Ordered + Addable, E>(
  items: [Item],
  partners: [Partner],
  cost: fn(Item, Partner) -> Cost fails E,
) -> List<Match<Cost>> fails NoPartners | NotFinite | E {
  claim if succeeds { result.size == items.size }

  search<0, Item, Partner, Cost>(items, partners, cost)
}

// Like `cheapest`, for costs that can only be compared, such as tuples. It doesn't examine them, so
// one that holds an infinity or a NaN can hide a cheaper partner.
pub fn cheapest_unexamined<Item, Partner, Cost: Ordered + Plain, E>(
  items: [Item],
  partners: [Partner],
  cost: fn(Item, Partner) -> Cost fails E,
) -> List<Match<Cost>> fails NoPartners | E {
  claim if succeeds { result.size == items.size }

  search_unexamined<0, Item, Partner, Cost>(items, partners, cost)
}

internal inline fn search<proving, Item, Partner, Cost: Ordered + Addable, E>(
  items: [Item],
  partners: [Partner],
  cost: fn(Item, Partner) -> Cost fails E,
) -> List<Match<Cost>> fails NoPartners | NotFinite | E {
  search_all<proving, Item, Partner, Cost>(items, partners, E is nothing, (item, partner) => {
    finite(item, partner, cost(try items.get(item), try partners.get(partner)))
  }) catch BadCost(bad) {
    fail bad.pair
  }
}

internal inline fn search_unexamined<proving, Item, Partner, Cost: Ordered + Plain, E>(
  items: [Item],
  partners: [Partner],
  cost: fn(Item, Partner) -> Cost fails E,
) -> List<Match<Cost>> fails NoPartners | E {
  search_all<proving, Item, Partner, Cost>(items, partners, E is nothing, (item, partner) => {
    cost(try items.get(item), try partners.get(partner))
  })
}

// `may_reorder` says that the caller's own function can't fail. `cost` may still refuse what that
// returns, but it doesn't matter which of those refusals comes first.
inline fn search_all<proving, Item, Partner, Cost: Ordered + Plain, E>(
  items: [Item],
  partners: [Partner],
  may_reorder: Bool,
  cost: fn(Int, Size) -> Cost? fails E,
) -> List<Match<Cost>> fails NoPartners | E {
  if items.is_empty() { return [] }
  if partners.is_empty() { fail NoPartners {} }
  smawk.row_minima(
    smawk.unlimited_table<proving, Cost>(items.size, Range { start: 0, end: partners.size }),
    // A constant lets the tests of ranges fold away.
    _ => smawk.any_column,
    cost,
    (item, partner) => {
      items.prefetch(item)
      partners.prefetch(partner)
    },
    found => found,
    may_reorder,
  )
}

// The package's calls, for a program whose claims rely on which partners or costs come back.
//
// They run the same code as those of best_partners.stet, but with its claims switched on. A program
// that has any claim then proves them again, for its own cost function, which can take minutes.

pub module

import ./best_partners { BadRanges, Match, NoPartners, Range, are_forward }
import ./smawk

pub fn cheapest<Item, Partner, Cost: Ordered + Plain, E>(
  items: [Item],
  partners: [Partner],
  cost: fn(Item, Partner) -> Cost fails E,
) -> List<Match<Cost>> fails NoPartners | E {
  claim smawk.evaluate.calls.size <= 7 * items.size + 3 * partners.size

  best_partners.search<1, Item, Partner, Cost>(items, partners, cost)
}

pub fn cheapest_within<Item, Partner, Cost: Ordered + Addable, E>(
  items: [Item],
  partners: [Partner],
  ranges: [Range],
  cost: fn(Item, Partner) -> Cost fails E,
) -> List<Match<Cost>?> fails BadRanges | E {
  claim if are_forward(ranges) {
    smawk.evaluate.calls.size <= 7 * items.size + 3 * partners.size
  }

  best_partners.search_within<1, Item, Partner, Cost>(items, partners, ranges, cost)
}

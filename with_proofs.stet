// The package's calls, for a program whose claims rely on which partners or costs come back.
//
// They run the same code as those of best_partners.stet, but with its claims switched on. A program
// that has any claim then proves them again, for its own cost function, which can take minutes.

pub module

import ./best_partners {
  BadCurves, BadCutting, BadRanges, BadReplan, Cutting, Match, NoPartners, NotFinite, Range, Split,
  Violation, are_forward,
}
import ./combining/terms/promises { is_cheapest_split, is_convex, least_cost_overflows }
import ./smawk/smawk

pub fn cheapest<Item, Partner, Cost: Ordered + Addable, E>(
  items: [Item],
  partners: [Partner],
  cost: fn(Item, Partner) -> Cost fails E,
) -> List<Match<Cost>> fails NoPartners | NotFinite | E {
  claim smawk.evaluate.calls.size <= 7 * items.size + 3 * partners.size

  best_partners.search<1, Item, Partner, Cost>(items, partners, cost)
}

pub fn cheapest_unexamined<Item, Partner, Cost: Ordered + Plain, E>(
  items: [Item],
  partners: [Partner],
  cost: fn(Item, Partner) -> Cost fails E,
) -> List<Match<Cost>> fails NoPartners | E {
  claim smawk.evaluate.calls.size <= 7 * items.size + 3 * partners.size

  best_partners.search_unexamined<1, Item, Partner, Cost>(items, partners, cost)
}

pub fn cheapest_within<Item, Partner, Cost: Ordered + Addable, E>(
  items: [Item],
  partners: [Partner],
  ranges: [Range],
  cost: fn(Item, Partner) -> Cost fails E,
) -> List<Match<Cost>?> fails BadRanges | NotFinite | E {
  claim smawk.evaluate.calls.size <= 15 * (items.size + partners.size) * partners.size.bit_width()
  claim if are_forward(ranges) {
    smawk.evaluate.calls.size <= 7 * items.size + 3 * partners.size
  }

  best_partners.search_within<1, Item, Partner, Cost>(items, partners, ranges, cost)
}

pub fn replan<Item, Partner, E>(
  items: [Item],
  partners: [Partner],
  current: [Int?],
  margin: Int,
  cost: fn(Item, Partner) -> Int fails E,
) -> List<Match<Int>> fails BadReplan | NoPartners | NotFinite | E {
  claim smawk.evaluate.calls.size <= 8 * items.size + 3 * partners.size

  best_partners.search_again<1, Item, Partner>(items, partners, current, margin, cost)
}

pub fn replan_within<Item, Partner, E>(
  items: [Item],
  partners: [Partner],
  ranges: [Range],
  current: [Int?],
  margin: Int,
  cost: fn(Item, Partner) -> Int fails E,
) -> List<Match<Int>?> fails BadReplan | BadRanges | NotFinite | E {
  claim smawk.evaluate.calls.size
    <= 15 * (items.size + partners.size) * partners.size.bit_width() + items.size
  claim if are_forward(ranges) {
    smawk.evaluate.calls.size <= 8 * items.size + 3 * partners.size
  }

  best_partners.search_again_within<1, Item, Partner>(
    items, partners, ranges, current, margin, cost,
  )
}

pub fn find_violation<Item, Partner, Cost: Ordered + Addable, E>(
  items: [Item],
  partners: [Partner],
  cost: fn(Item, Partner) -> Cost fails E,
) -> Violation<Cost>? fails NotFinite | E {
  claim before smawk.evaluate(item, partner) { 0 <= item < items.size and partner < partners.size }

  best_partners.check<1, Item, Partner, Cost>(items, partners, cost)
}

pub fn find_violation_within<Item, Partner, Cost: Ordered + Addable, E>(
  items: [Item],
  partners: [Partner],
  ranges: [Range],
  cost: fn(Item, Partner) -> Cost fails E,
) -> Violation<Cost>? fails BadRanges | NotFinite | E {
  claim before smawk.evaluate(item, partner) {
    0 <= item < ranges.size and ranges[item].start <= partner < ranges[item].end
  }

  best_partners.check_within<1, Item, Partner, Cost>(items, partners, ranges, cost)
}

pub fn combine(convex: [Int], other: [Int]) -> List<Split> fails BadCurves {
  claim (fails :not_convex(_)) == not is_convex(convex)
  claim if fails :overflow(amount) { least_cost_overflows(convex, other, amount) }
  claim if succeeds {
    result.size
      == if convex.is_empty() or other.is_empty() { 0 } else { convex.size + other.size - 1 }
  }

  claim if succeeds {
    every amount, split in result {
      split.convex_share + split.other_share == amount
        and is_cheapest_split(convex, other, amount, split.other_share, split.cost)
    }
  }

  best_partners.split_all<1>(convex, other)
}

pub fn cheapest_cutting<E>(
  size: Int,
  cost: fn(Size, Size) -> Int fails E,
  count: Int? = none,
) -> Cutting? fails BadCutting | E {
  claim if succeeds and result is none { smawk.evaluate.calls.size == 0 }
  claim if size >= 0 and count is none { smawk.evaluate.calls.size <= 50 * size }
  claim if size >= 0 and count is some(exact) and exact >= 0 {
    smawk.evaluate.calls.size <= 20 * exact * size
  }

  best_partners.cut<1>(size, count, (start, end) => cost(try Size.of(start), end))
}

pub fn cheapest_cutting_within<E>(
  size: Int,
  ranges: [Range],
  cost: fn(Size, Size) -> Int fails E,
  count: Int? = none,
) -> Cutting? fails BadCutting | E {
  claim if succeeds and result is none { smawk.evaluate.calls.size == 0 }
  claim if size >= 0 and count is none { smawk.evaluate.calls.size <= 50 * size }
  claim if size >= 0 and count is some(exact) and exact >= 0 {
    smawk.evaluate.calls.size <= 20 * exact * size
  }

  best_partners.cut_within<1>(size, ranges, count, (start, end) => cost(try Size.of(start), end))
}

// The package's calls, written as plainly as they can be, and proved. No build includes them. The
// tests compare the real calls with these, so the two mustn't share their searches.

import ../best_partners {
  BadCurves, BadRanges, Match, NoPartners, NotFinite, Pairing, Range, Split, Violation,
}
import ../checking/exact
import ../combining/lemmas/convex { convex_is_uncrossed }
import ../combining/terms/promises { is_cheapest_split, is_convex, least_cost_overflows }
import ./smawk

part curves, ranges, sections, uncrossing, proofs/ranges, proofs/sections, proofs/uncrossing

pub fn cheapest<Item, Partner, Cost: Ordered + Addable, E>(
  items: [Item],
  partners: [Partner],
  cost: fn(Item, Partner) -> Cost fails E,
) -> List<Match<Cost>> fails NoPartners | NotFinite | E {
  claim smawk.evaluate.calls.size <= 7 * items.size + 3 * partners.size

  cheapest_unexamined(positions(0, items.size), positions(0, partners.size), (item, partner) => {
    finite(item, partner, cost(items[item], partners[partner]))
  }) catch BadCost(bad) {
    fail bad.pair
  }
}

pub fn cheapest_unexamined<Item, Partner, Cost: Ordered + Plain, E>(
  items: [Item],
  partners: [Partner],
  cost: fn(Item, Partner) -> Cost fails E,
) -> List<Match<Cost>> fails NoPartners | E {
  claim smawk.evaluate.calls.size <= 7 * items.size + 3 * partners.size

  if partners.is_empty() and not items.is_empty() { fail NoPartners {} }
  smawk.row_minima(
    positions(0, items.size),
    positions(0, partners.size),
    (item, partner) => cost(items[item], partners[partner]),
  )
}

// Its claim shows a proof that whole numbers never fail this way.
type BadCost<Cost: Addable> { pair: NotFinite, amount: Cost }
  claim @amount - @amount != 0

fn finite<Cost: Addable>(item: Size, partner: Size, amount: Cost) -> Cost fails BadCost<Cost> {
  if amount - amount != 0 { fail BadCost { pair: NotFinite { item, partner }, amount } }
  amount
}

fn positions(start: Size, end: Size) -> List<Size> {
  require start <= end
  claim result.size == end - start and every at, position in result { position == start + at }
  claim every position in start..end { result.has(position) }

  List.filled_by(end - start, offset => Size(start + offset))
}

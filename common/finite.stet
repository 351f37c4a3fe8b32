// The refusal of a cost that's infinite or NaN.

part of best_partners

// A cost is infinite or NaN. Infinite costs all tie, so they'd pass the check, and then hide
// cheaper partners from a search.
pub data NotFinite { item: Size, partner: Size }

NotFinite is Shown {
  fn text(self) -> Text {
    "the cost of item {@item} with partner {@partner} isn't finite"
  }
}

// Carries a refusal out of a search. No whole number meets its claim, so a proof can tell that
// those are never refused, without reading the search.
type BadCost<Cost: Ordered + Addable> { pair: NotFinite, amount: Cost }
  claim not is_finite(@amount)

inline fn finite<Cost: Ordered + Addable>(item: Int, partner: Size, amount: Cost) -> Cost
    fails BadCost<Cost> {
  if not is_finite(amount) { fail BadCost { pair: NotFinite { item, partner }, amount } }
  amount
}

// The difference is 0 or NaN. On floats, `<=` takes one branch where `==` would take two.
inline fn is_finite<Cost: Ordered + Addable>(amount: Cost) -> Bool { amount - amount <= 0 }

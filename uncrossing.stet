// Checks the uncrossing condition, by pricing every pair.

part of best_partners

// An item and a partner, by their positions, and what they cost together.
pub data Pairing<Cost> { item: Size, partner: Size, cost: Cost }

// Two items and two partners that cost more uncrossed than crossed. Each pair of pairings has the
// earlier item first.
pub data Violation<Cost> {
  uncrossed: (Pairing<Cost>, Pairing<Cost>),
  crossed: (Pairing<Cost>, Pairing<Cost>),
}

// A cost is infinite or NaN. Infinite sums would all tie, and so pass costs that mislead the
// search.
pub data NotFinite { item: Size, partner: Size }

NotFinite is Shown {
  fn text(self) -> Text {
    "the cost of item {@item} with partner {@partner} isn't finite"
  }
}

// Returns four pairings that break the uncrossing condition, or none if it holds. It prices every
// pair, so it's meant for small inputs. Sums are compared exactly, even those of
// floats.
pub fn find_violation<Item, Partner, Cost: Ordered + Addable, E>(
  items: [Item],
  partners: [Partner],
  cost: fn(Item, Partner) -> Cost fails E,
) -> Violation<Cost>? fails NotFinite | E {
  check<0, Item, Partner, Cost>(items, partners, cost)
}

internal inline fn check<proving, Item, Partner, Cost: Ordered + Addable, E>(
  items: [Item],
  partners: [Partner],
  cost: fn(Item, Partner) -> Cost fails E,
) -> Violation<Cost>? fails NotFinite | E {
  first_violation<proving, Cost>(
    items.size,
    partners.size,
    proof_only(smawk.Model.unlimited(items.size, Range { start: 0, end: partners.size })),
    _ => smawk.any_column,
    (item, partner) => cost(try items.get(item), try partners.get(partner)),
  )
}

// Like `find_violation`, but it only prices and compares the pairs that the ranges allow, which is
// all that `cheapest_within` needs.
pub fn find_violation_within<Item, Partner, Cost: Ordered + Addable, E>(
  items: [Item],
  partners: [Partner],
  ranges: [Range],
  cost: fn(Item, Partner) -> Cost fails E,
) -> Violation<Cost>? fails BadRanges | NotFinite | E {
  check_within<0, Item, Partner, Cost>(items, partners, ranges, cost)
}

internal inline fn check_within<proving, Item, Partner, Cost: Ordered + Addable, E>(
  items: [Item],
  partners: [Partner],
  ranges: [Range],
  cost: fn(Item, Partner) -> Cost fails E,
) -> Violation<Cost>? fails BadRanges | NotFinite | E {
  check_ranges(ranges, items.size, partners.size)
  first_violation<proving, Cost>(
    items.size,
    partners.size,
    proof_only(model_of(ranges, partners.size)),
    item => ranges.get(item),
    (item, partner) => cost(try items.get(item), try partners.get(partner)),
  )
}

// Neighboring partners are enough, since the condition for any two is the sum of those between
// them.
inline fn first_violation<proving, Cost: Ordered + Addable, E>(
  item_count: Size,
  partner_count: Size,
  model: ProofOnly<smawk.Model>,
  range_of: pure fn(Int) -> Range?,
  cost: fn(Int, Size) -> Cost? fails E,
) -> Violation<Cost>? fails NotFinite | E {
  proved require if proving > 0 {
    model.ranges.size == item_count
      and model.has_ranges(range_of)
      and model.columns == Range { start: 0, end: partner_count }
      and every range in model.ranges { range.start >= 0 }
  }

  claim before smawk.evaluate(item, partner) {
    if proving > 0 { model.allows(item, partner) }
  }

  claim if proving > 0 and succeeds and result is some(violation) {
    is_violation(model, violation, cost)
  }

  claim if proving > 0 and succeeds and result is none {
    every right in 1..partner_count { is_uncrossed_before(model, right, item_count, cost) }
  }

  var known = List<Cost>.filled(item_count, 0)
  for right in 1..partner_count {
    found = violation_before<proving, Cost>(right, edit known, model, range_of, cost)
    if found is not none { return found }
  }

  none
}

// Compares each item that may have both `right` and the partner before it with the last one that
// may.
//
// `known` has the costs of that earlier partner, for the items that were compared on the last call,
// and is left with those of `right`.
fn violation_before<proving, Cost: Ordered + Addable, E>(
  right: Size,
  edit known: [Cost],
  model: ProofOnly<smawk.Model>,
  range_of: pure fn(Int) -> Range?,
  cost: fn(Int, Size) -> Cost? fails E,
) -> Violation<Cost>? fails NotFinite | E {
  spec is_sound = proving > 0 and are_known(model, right - 1, old known, 0, (old known).size, cost)

  require right > 0
  proved require if proving > 0 {
    model.ranges.size == known.size
      and model.has_ranges(range_of)
      and model.columns.start == 0
      and right < model.columns.end
  }

  claim before smawk.evaluate(item, partner) {
    if proving > 0 { model.allows(item, partner) }
  }

  claim if succeeds and is_sound and result is some(violation) {
    is_violation(model, violation, cost)
  }

  claim if succeeds and is_sound and result is none {
    is_uncrossed_before(model, right, known.size, cost)
      and are_known(model, right, known, 0, known.size, cost)
  }

  left = right - 1
  var earlier = -1, earlier_left: Cost = 0, earlier_right: Cost = 0
  for item in 0..known.size {
    invariant if proving > 0 {
      -1 <= earlier < item and none_has_step(model.ranges, earlier + 1, item, right)
    }

    invariant if is_sound and earlier >= 0 {
      has_step(model.ranges[earlier], right)
        and is_known(earlier, left, earlier_left, cost)
        and is_known(earlier, right, earlier_right, cost)
    }

    invariant if is_sound { are_known(model, left, known, item, known.size, cost) }
    invariant if is_sound { is_uncrossed_before(model, right, item, cost) }

    range = smawk.row_range(item, range_of)
    prove if proving > 0 { range == model.ranges[item] }
    if not (range.start < right < range.end) { continue }
    to_left = if range.start < left { known[item] } else { price<proving, Cost>(item, left, cost) }
    to_right = price<proving, Cost>(item, right, cost)
    known[item] = to_right
    if exact.quick_sum_exceeds(earlier_left, to_right, earlier_right, to_left) and earlier >= 0 {
      return Violation {
        uncrossed: (
          Pairing { item: earlier, partner: left, cost: earlier_left },
          Pairing { item, partner: right, cost: to_right },
        ),
        crossed: (
          Pairing { item: earlier, partner: right, cost: earlier_right },
          Pairing { item, partner: left, cost: to_left },
        ),
      }
    }

    (earlier, earlier_left, earlier_right) = (item, to_left, to_right)
  }

  none
}

inline fn price<proving, Cost: Ordered + Addable, E>(
  item: Size,
  partner: Size,
  cost: fn(Int, Size) -> Cost? fails E,
) -> Cost fails NotFinite | E {
  amount = smawk.evaluate<proving, Cost>(item, partner, cost)
  if amount - amount != 0 { fail NotFinite { item, partner } }  // It's NaN unless amount is finite.
  amount
}

// The search for each item's cheapest partner, among all the partners or within its range.

part of best_partners

// `may_reorder` says that the caller's own function can't fail. `cost` may still refuse what that
// returns, but it doesn't matter which of those refusals comes first.
inline fn search_all<proving, Item, Partner, Cost: Ordered + Plain, E>(
  items: [Item],
  partners: [Partner],
  may_reorder: Bool,
  cost: fn(Int, Size) -> Cost? fails E,
) -> List<Match<Cost>> fails NoPartners | E {
  if items.is_empty() { return [] }
  if partners.is_empty() { fail NoPartners {} }
  smawk.row_minima(
    smawk.unlimited_table<proving, Cost>(items.size, Range { start: 0, end: partners.size }),
    // A constant lets the tests of ranges fold away.
    _ => smawk.any_column,
    cost,
    (item, partner) => {
      items.prefetch(item)
      partners.prefetch(partner)
    },
    found => found,
    may_reorder,
  )
}

// The ways to search within ranges, from the quickest to the one that suits any.
type Method = one_run | runs | sections

inline fn choose_method<proving>(ranges: [Range], item_count: Size, partner_count: Size) -> Method
    fails BadRanges {
  // Ranges that make one run are known to fit, so checking them would only take a second pass.
  if is_one_run(ranges, item_count, partner_count) { return :one_run }
  check_ranges(ranges, item_count, partner_count)
  if runs_fit_limit<proving>(ranges, partner_count) { :runs } else { :sections }
}

inline fn minima_within<proving, Cost: Ordered + Addable, E>(
  ranges: [Range],
  partner_count: Size,
  method: Method,
  may_reorder: Bool,
  cost: fn(Int, Size) -> Cost? fails E,
  prefetch: fn(Int, Int),
) -> List<Match<Cost>?> fails E {
  spec whole = model_of(ranges, partner_count)

  proved require if proving > 0 { method.suits(ranges, partner_count) }
  claim if proving > 0 and are_forward(ranges) {
    smawk.evaluate.calls.size <= 7 * ranges.size + 3 * partner_count
  }

  claim if proving > 0 {
    smawk.evaluate.calls.size <= evaluation_limit(ranges.size, partner_count)
  }

  claim if succeeds { result.size == ranges.size }
  claim if proving > 0 and succeeds {
    every item, best in result { is_in_range(ranges[item], best) }
  }

  claim if proving > 0 and succeeds {
    every item, best in result { is_answer(whole, item, best, cost) }
  }

  match method {
    :one_run => search_one_run<proving, Cost>(ranges, partner_count, may_reorder, cost, prefetch)
    :runs => search_runs<proving, Cost>(ranges, partner_count, may_reorder, cost, prefetch)
    :sections => search_sections<proving, Cost>(ranges, partner_count, may_reorder, cost, prefetch)
  }
}

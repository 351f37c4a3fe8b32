// The search for each item's cheapest partner, among all the partners or within its range.

part of best_partners

// `may_reorder` says that the caller's own function can't fail. `cost` may still refuse what that
// returns, but it doesn't matter which of those refusals comes first.
inline fn search_all<proving, Item, Partner, Cost: Ordered + Plain, E>(
  items: [Item],
  partners: [Partner],
  may_reorder: Bool,
  cost: fn(Int, Size) -> Cost? fails E,
) -> List<Match<Cost>> fails NoPartners | E {
  if items.is_empty() { return [] }
  if partners.is_empty() { fail NoPartners {} }
  smawk.row_minima(
    smawk.unlimited_table<proving, Cost>(items.size, Range { start: 0, end: partners.size }),
    // A constant lets the tests of ranges fold away.
    _ => smawk.any_column,
    cost,
    (item, partner) => {
      items.prefetch(item)
      partners.prefetch(partner)
    },
    found => found,
    may_reorder,
  )
}

inline fn minima_within<proving, Cost: Ordered + Addable, E>(
  ranges: [Range],
  partner_count: Size,
  is_one_run: Bool,
  may_reorder: Bool,
  cost: fn(Int, Size) -> Cost? fails E,
  prefetch: fn(Int, Int),
) -> List<Match<Cost>?> fails E {
  spec whole = model_of(ranges, partner_count)

  proved require if proving > 0 {
    are_within(ranges, partner_count)
      and if is_one_run {
        are_forward(ranges) and every range in ranges { range.start < range.end }
      }
  }

  claim if proving > 0 and are_forward(ranges) {
    smawk.evaluate.calls.size <= 7 * ranges.size + 3 * partner_count
  }

  claim if proving > 0 {
    smawk.evaluate.calls.size <= evaluation_limit(ranges.size, partner_count)
  }

  claim if succeeds { result.size == ranges.size }
  claim if proving > 0 and succeeds {
    every item, best in result { is_in_range(ranges[item], best) }
  }

  claim if proving > 0 and succeeds {
    every item, best in result { is_answer(whole, item, best, cost) }
  }

  if is_one_run {
    all: ProofOnly<List<Int>> = proof_only(range_list(0, ranges.size))
    return search_run<proving, Cost>(
      ranges,
      partner_count,
      ranges.size,
      row => row,
      all,
      may_reorder,
      cost,
      prefetch,
    )
  }

  if not runs_fit_limit<proving>(ranges, partner_count) {
    return search_sections<proving, Cost>(ranges, partner_count, may_reorder, cost, prefetch)
  }

  var matches = List<Match<Cost>?>.filled(ranges.size, none), run = List<Size>(), next: Size = 0
  while next < ranges.size {
    decreases ranges.size - next

    invariant if proving > 0 {
      next <= ranges.size
        and smawk.evaluate.calls.size + 3 * run_widths(ranges, next, no_range)
          <= 7 * next + 3 * run_widths(ranges, 0, no_range)
    }

    // Only the items from `next` on may still lack a partner that they should have.
    invariant if proving > 0 {
      matches.size == ranges.size and every item, best in matches {
        is_in_range(ranges[item], best) or (item >= next and best is none)
      }
    }

    next = forward_run<proving>(ranges, next, edit run)
    minima = search_run<proving, Cost>(
      ranges,
      partner_count,
      run.size,
      row => run.get(row) else ranges.size,
      proof_only(run),
      may_reorder,
      cost,
      prefetch,
    )
    for row, found in minima {
      invariant if proving > 0 {
        matches.size == ranges.size and every item, best in matches {
          is_in_range(ranges[item], best)
            or ((item >= next or run[row..].has(item)) and best is none)
        }
      }

      matches[run[row]] = found
    }
  }

  matches
}

// The search for ranges that mostly move forward.
//
// A run is some items in a row whose ranges each continue the one before, so that one SMAWK search
// answers them all.

part of best_partners

// Whether the ranges fit the lists, none is empty, and each continues the one before.
fn is_one_run(ranges: [Range], item_count: Size, partner_count: Size) -> Bool {
  claim if result {
    ranges.size == item_count
      and are_forward(ranges)
      and every range in ranges { 0 <= range.start < range.end <= partner_count }
  }

  var previous = Range { start: 0, end: 0 }
  for done, range in ranges {
    if range.is_empty() or range.start < 0 { return false }
    if done > 0 and not range.continues(previous) { return false }
    previous = range
  }

  ranges.size == item_count and previous.end <= partner_count
}

// Searches the items as they are, with no list of the run's.
inline fn search_one_run<proving, Cost: Ordered + Addable, E>(
  ranges: [Range],
  partner_count: Size,
  may_reorder: Bool,
  cost: fn(Int, Size) -> Cost? fails E,
  prefetch: fn(Int, Int),
) -> List<Match<Cost>?> fails E {
  proved require if proving > 0 { Method.one_run.suits(ranges, partner_count) }

  all: ProofOnly<List<Int>> = proof_only(range_list(0, ranges.size))
  search_run<proving, Cost>(
    ranges,
    partner_count,
    ranges.size,
    row => row,
    all,
    may_reorder,
    cost,
    prefetch,
  )
}

// Whether searching run by run is sure to stay within `evaluation_limit`. A run takes at most 7
// evaluations for each of its items, and 3 for each partner from its first range to its last.
//
// If not, the ranges allow more than (n + m) d pairs. So the search by sections, which takes about
// that many steps even on narrow ranges, still takes time in proportion to the allowed pairs.
fn runs_fit_limit<proving>(ranges: [Range], partner_count: Size) -> Bool {
  proved require if proving > 0 { are_within(ranges, partner_count) }
  claim if proving > 0 {
    result
      == (7 * ranges.size + 3 * run_widths(ranges, 0, no_range)
        <= evaluation_limit(ranges.size, partner_count))
  }

  claim if proving > 0 and are_forward(ranges) { run_widths(ranges, 0, no_range) <= partner_count }

  var widths: i128 = 0, previous = no_range
  for item, range in ranges {
    invariant if proving > 0 {
      widths + run_widths(ranges, item, previous) == run_widths(ranges, 0, no_range)
    }

    invariant if proving > 0 {
      0 <= widths <= item * Size.largest() and 0 <= previous.start <= previous.end <= partner_count
    }

    invariant if proving > 0 and are_forward(ranges) {
      widths <= previous.end and every later in item..ranges.size {
        ranges[later].is_empty() or ranges[later].follows(previous)
      }
    }

    if range.is_empty() { continue }
    widths += range.end - if range.continues(previous) { previous.end } else { range.start }
    previous = range
  }

  limit = 15 * i128(ranges.size + partner_count) * partner_count.bit_width()
  7 * i128(ranges.size) + 3 * widths <= limit
}

// Searches each run in turn.
inline fn search_runs<proving, Cost: Ordered + Addable, E>(
  ranges: [Range],
  partner_count: Size,
  may_reorder: Bool,
  cost: fn(Int, Size) -> Cost? fails E,
  prefetch: fn(Int, Int),
) -> List<Match<Cost>?> fails E {
  spec whole = model_of(ranges, partner_count)

  proved require if proving > 0 { are_within(ranges, partner_count) }
  claim if proving > 0 {
    smawk.evaluate.calls.size <= 7 * ranges.size + 3 * run_widths(ranges, 0, no_range)
  }

  claim if succeeds { result.size == ranges.size }
  claim if proving > 0 and succeeds {
    every item, best in result { is_in_range(ranges[item], best) }
  }

  claim if proving > 0 and succeeds {
    every item, best in result { is_answer(whole, item, best, cost) }
  }

  var matches = List<Match<Cost>?>.filled(ranges.size, none), run = List<Size>(), next: Size = 0
  while next < ranges.size {
    decreases ranges.size - next

    invariant if proving > 0 {
      next <= ranges.size
        and smawk.evaluate.calls.size + 3 * run_widths(ranges, next, no_range)
          <= 7 * next + 3 * run_widths(ranges, 0, no_range)
    }

    // Only the items from `next` on may still lack a partner that they should have.
    invariant if proving > 0 {
      matches.size == ranges.size and every item, best in matches {
        is_in_range(ranges[item], best) or (item >= next and best is none)
      }
    }

    next = forward_run<proving>(ranges, next, edit run)
    minima = search_run<proving, Cost>(
      ranges,
      partner_count,
      run.size,
      row => run.get(row) else ranges.size,
      proof_only(run),
      may_reorder,
      cost,
      prefetch,
    )
    for row, found in minima {
      invariant if proving > 0 {
        matches.size == ranges.size and every item, best in matches {
          is_in_range(ranges[item], best)
            or ((item >= next or run[row..].has(item)) and best is none)
        }
      }

      matches[run[row]] = found
    }
  }

  matches
}

// Puts in `run` the items from `first` on, for as long as each range continues the one before, and
// returns where it stopped. It leaves out those whose range is empty, so that they don't break a
// run in two.
fn forward_run<proving>(ranges: [Range], first: Size, edit run: List<Size>) -> Size {
  proved require if proving > 0 {
    first < ranges.size and every range in ranges { range.start >= 0 }
  }

  claim first >= ranges.size or result > first
  claim every item in run { item < ranges.size }
  claim if proving > 0 {
    result <= ranges.size and run.size <= result - first and is_forward_run(ranges, run)
  }

  claim if proving > 0 {
    every item in run { item >= first }
  }

  claim if proving > 0 {
    every item in first..result { ranges[item].is_empty() or run.has(item) }
  }

  claim if proving > 0 {
    run_widths(ranges, first, no_range)
      == span(ranges, run).end - span(ranges, run).start + run_widths(ranges, result, no_range)
  }

  run.clear()
  for item in first..ranges.size {
    invariant if proving > 0 { is_forward_run(ranges, run) }
    invariant if proving > 0 {
      run_widths(ranges, first, no_range)
        == span(ranges, run).end
          - span(ranges, run).start
          + run_widths(ranges, item, if run.last() is some(last) { ranges[last] } else { no_range })
    }

    if ranges[item].is_empty() { continue }
    if run.last() is some(previous) and not ranges[item].continues(ranges[previous]) { return item }
    run.push(item)
  }

  ranges.size
}

// Searches for the items item_at(0) to item_at(size - 1), whose ranges move forward.
fn search_run<proving, Cost: Ordered + Addable, E>(
  ranges: [Range],
  partner_count: Size,
  size: Size,
  item_at: pure fn(Int) -> Int,
  run: ProofOnly<List<Int>>,
  may_reorder: Bool,
  cost: fn(Int, Size) -> Cost? fails E,
  prefetch: fn(Int, Int),
) -> List<Match<Cost>?> fails E {
  spec whole = model_of(ranges, partner_count)

  proved require if proving > 0 {
    are_within(ranges, partner_count)
      and is_forward_run(ranges, run)
      and run.size == size
      and every row, item in run { item_at(row) == item }
  }

  claim before smawk.evaluate(row, partner) {
    if proving > 0 { 0 <= row < size and whole.allows(run[row], partner) }
  }

  claim if proving > 0 {
    smawk.evaluate.calls.size <= 7 * size + 3 * (span(ranges, run).end - span(ranges, run).start)
  }

  claim if succeeds { result.size == size }
  claim if proving > 0 and succeeds {
    every row, best in result { is_in_range(ranges[run[row]], best) }
  }

  claim if proving > 0 and succeeds {
    every row, best in result { is_answer(whole, run[row], best, cost) }
  }

  if size == 0 { return [] }
  columns = Range { start: ranges[item_at(0)].start, end: ranges[item_at(size - 1)].end }
  model: ProofOnly<smawk.Model> =
    proof_only(if proving > 0 { model_of_run(ranges, run) } else { model_of(ranges, 0) })
  proof if proving > 0 { run_is_valid(ranges, partner_count, run) }
  minima = smawk.row_minima(
    smawk.Table<proving, Cost> { rows: size, columns, blank: 0, model },
    row => ranges.get(item_at(row)),
    (row, partner) => cost(item_at(row), partner),
    (row, partner) => prefetch(item_at(row), partner),
    found => some(found),
    may_reorder,
  )

  // Without the E, this closure mustn't fail, and it does on a float that isn't finite.
  proof if proving > 0 {
    run_is_answered<Cost, E>(
      ranges,
      partner_count,
      run,
      cost,
      (row, partner) => cost(item_at(row), partner),
    )
  }

  minima
}

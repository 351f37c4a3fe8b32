// The terms and lemmas for the proof of the search within ranges.

part of plain

spec fn allows(range: Range, partner: Int) -> Bool { range.start <= partner < range.end }

spec fn is_forward_run(ranges: [Range], run: [Size]) -> Bool {
  smawk.is_rising(run)
    and (every item in run {
      item < ranges.size and 0 <= ranges[item].start < ranges[item].end
    })
    and every earlier in run {
      every later in run { earlier > later or follows(ranges[later], ranges[earlier]) }
    }
}

// The cost function has an answer for every allowed pair.
spec fn can_price<Cost: Ordered + Addable, E>(
  ranges: [Range],
  cost: fn(Size, Size) -> Cost fails E,
) -> Bool {
  every item in 0..ranges.size {
    every partner: Size {
      if allows(ranges[item], partner) { cost(item, partner) returns _ }
    }
  }
}

spec fn is_monotone_within<Cost: Ordered + Addable, E>(
  ranges: [Range],
  cost: fn(Size, Size) -> Cost fails E,
) -> Bool {
  can_price(ranges, cost) and every lower in 0..ranges.size {
    every upper in 0..lower {
      every left: Size {
        every right: Size {
          if max(ranges[upper].start, ranges[lower].start)
                <= left
                < right
                < min(ranges[upper].end, ranges[lower].end)
              and smawk.is_cheaper(upper, right, left, cost) {
            smawk.is_cheaper(lower, right, left, cost)
          }
        }
      }
    }
  }
}

spec fn is_answer<Cost: Ordered + Addable, E>(
  ranges: [Range],
  item: Size,
  best: Match<Cost>?,
  cost: fn(Size, Size) -> Cost fails E,
) -> Bool {
  range = ranges.get(item) else return false
  found = best else return is_empty(range)
  (if can_price(ranges, cost) {
    allows(range, found.partner) and smawk.is_priced(item, found, cost)
  }) and (if is_monotone_within(ranges, cost) { is_best_within(range, item, found.partner, cost) })
}

spec fn is_best_within<Cost: Ordered + Addable, E>(
  range: Range,
  item: Size,
  best: Size,
  cost: fn(Size, Size) -> Cost fails E,
) -> Bool {
  every other: Size {
    if allows(range, other) { smawk.beats(item, best, other, cost) }
  }
}

proof fn ranks_are_monotone<Cost: Ordered + Addable, E>(
  ranges: [Range],
  run: [Size],
  columns: [Size],
  cost: fn(Size, Size) -> Cost fails E,
) {
  require is_forward_run(ranges, run), is_monotone_within(ranges, cost)
  claim smawk.is_monotone(run, columns, (item, partner) => rank(ranges[item], item, partner, cost))
}

proof fn best_rank_is_cheapest<Cost: Ordered + Addable, E>(
  ranges: [Range],
  row: Size,
  best: Size,
  columns: [Size],
  cost: fn(Size, Size) -> Cost fails E,
) {
  require can_price(ranges, cost),
    row < ranges.size,
    ranges[row].start >= 0,
    allows(ranges[row], best)
  require every partner: Size {
    if allows(ranges[row], partner) { columns.has(partner) }
  }

  require smawk.is_best(
    row,
    best,
    columns,
    (item, partner) => rank(ranges[item], item, partner, cost),
  )
  claim is_best_within(ranges[row], row, best, cost)
}

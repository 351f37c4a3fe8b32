// The terms and lemmas for the proof of the search within ranges.

part of best_partners

spec fn Range.allows(self, partner: Int) -> Bool { @start <= partner < @end }

spec fn is_forward_run(ranges: [Range], run: [Size]) -> Bool {
  smawk.is_rising(run)
    and (every item in run {
      item < ranges.size and 0 <= ranges[item].start < ranges[item].end
    })
    and every earlier in run {
      every later in run { earlier > later or ranges[later].follows(ranges[earlier]) }
    }
}

// The cost function has an answer for every allowed pair.
spec fn can_price<Cost: Ordered + Addable, E>(
  ranges: [Range],
  cost: fn(Size, Size) -> Cost fails E,
) -> Bool {
  E is nothing and every item in 0..ranges.size {
    every partner: Size {
      if ranges[item].allows(partner) { cost(item, partner) returns _ }
    }
  }
}

spec fn is_monotone_within<Cost: Ordered + Addable, E>(
  ranges: [Range],
  cost: fn(Size, Size) -> Cost fails E,
) -> Bool {
  can_price(ranges, cost) and every lower in 0..ranges.size {
    every upper in 0..lower {
      every left: Size {
        every right: Size {
          if max(ranges[upper].start, ranges[lower].start)
                <= left
                < right
                < min(ranges[upper].end, ranges[lower].end)
              and smawk.is_cheaper(upper, right, left, cost) {
            smawk.is_cheaper(lower, right, left, cost)
          }
        }
      }
    }
  }
}

spec fn is_answer<Cost: Ordered + Addable, E>(
  ranges: [Range],
  item: Size,
  best: Match<Cost>?,
  cost: fn(Size, Size) -> Cost fails E,
) -> Bool {
  range = ranges.get(item) else return false
  found = best else return range.is_empty()
  (if can_price(ranges, cost) {
    range.allows(found.partner) and smawk.is_priced(item, found, cost)
  }) and (if is_monotone_within(ranges, cost) { is_best_within(range, item, found.partner, cost) })
}

spec fn is_best_within<Cost: Ordered + Addable, E>(
  range: Range,
  item: Size,
  best: Size,
  cost: fn(Size, Size) -> Cost fails E,
) -> Bool {
  every other: Size {
    if range.allows(other) { smawk.beats(item, best, other, cost) }
  }
}

// What it means for one partner to outrank another, without the ranks.
proof fn compare_ranks<Cost: Ordered + Addable, E>(
  ranges: [Range],
  row: Size,
  a: Size,
  b: Size,
  cost: fn(Size, Size) -> Cost fails E,
) {
  require can_price(ranges, cost), row < ranges.size, ranges[row].start >= 0
  claim smawk.is_cheaper(row, a, b, (item, partner) => rank(ranges[item], item, partner, cost))
    == if ranges[row].allows(a) and ranges[row].allows(b) {
      smawk.is_cheaper(row, a, b, cost)
    } else {
      ranges[row].distance_to(a) < ranges[row].distance_to(b)
    }
}

spec fn Range.distance_to(self, partner: Int) -> Int {
  if partner < @start { @start - partner } else { max(partner - @end + 1, 0) }
}

proof fn lead_is_kept<Cost: Ordered + Addable, E>(
  ranges: [Range],
  upper: Size,
  lower: Size,
  left: Size,
  right: Size,
  cost: fn(Size, Size) -> Cost fails E,
) {
  require is_monotone_within(ranges, cost), upper < lower < ranges.size, left < right
  require ranges[lower].follows(ranges[upper]),
    ranges[upper].start >= 0,
    not ranges[lower].is_empty(),
    not ranges[upper].is_empty()
  claim if smawk.is_cheaper(
    upper,
    right,
    left,
    (item, partner) => rank(ranges[item], item, partner, cost),
  ) {
    smawk.is_cheaper(lower, right, left, (item, partner) => rank(ranges[item], item, partner, cost))
  }

  compare_ranks(ranges, upper, right, left, cost)
  compare_ranks(ranges, lower, right, left, cost)
}

proof fn ranks_are_monotone<Cost: Ordered + Addable, E>(
  ranges: [Range],
  run: [Size],
  columns: [Size],
  cost: fn(Size, Size) -> Cost fails E,
) {
  require is_forward_run(ranges, run), is_monotone_within(ranges, cost)
  claim smawk.is_monotone(run, columns, (item, partner) => rank(ranges[item], item, partner, cost))

  prove every upper in run {
    every lower in run {
      every left in columns {
        every right in columns {
          if upper < lower
              and left < right
              and smawk.is_cheaper(
                upper,
                right,
                left,
                (item, partner) => rank(ranges[item], item, partner, cost),
              ) {
            smawk.is_cheaper(
              lower,
              right,
              left,
              (item, partner) => rank(ranges[item], item, partner, cost),
            )
          }
        }
      }
    }
  } by {
    lead_is_kept(ranges, upper, lower, left, right, cost)
  }

  unfold smawk.is_monotone(run, columns, (item, partner) => rank(ranges[item], item, partner, cost))
}

proof fn best_rank_is_cheapest<Cost: Ordered + Addable, E>(
  ranges: [Range],
  row: Size,
  best: Size,
  columns: [Size],
  cost: fn(Size, Size) -> Cost fails E,
) {
  require can_price(ranges, cost),
    row < ranges.size,
    ranges[row].start >= 0,
    ranges[row].allows(best)
  require every partner: Size {
    if ranges[row].allows(partner) { columns.has(partner) }
  }

  require smawk.is_best(
    row,
    best,
    columns,
    (item, partner) => rank(ranges[item], item, partner, cost),
  )
  claim is_best_within(ranges[row], row, best, cost)

  prove every other: Size {
    if ranges[row].allows(other) { smawk.beats(row, best, other, cost) }
  } by {
    compare_ranks(ranges, row, best, other, cost)
    compare_ranks(ranges, row, other, best, cost)
  }
}

// The terms of the claims about sections.

part of best_partners

// A section's first partner.
spec fn first_of(depth: Int, section: Int) -> Int {
  opaque

  if 0 <= depth < 64 { section * (1 << depth) } else { 0 }
}

spec fn section_of(depth: Int, partner: Int) -> Int {
  opaque

  if 0 <= depth < 64 { partner >> depth } else { 0 }
}

spec fn has_section(whole: smawk.Model, depth: Int, section: Int) -> Bool {
  whole.columns.start == 0
    and 0 <= whole.columns.end <= Size.largest()
    and are_within(whole.ranges, whole.columns.end)
    and 0 <= depth < whole.columns.end.bit_width()
    and 0 <= section < whole.columns.end >> depth
}

spec fn covers(range: Range, depth: Int, section: Int) -> Bool {
  range.start <= first_of(depth, section) and first_of(depth, section + 1) <= range.end
}

spec fn takes(range: Range, depth: Int, section: Int) -> Bool {
  covers(range, depth, section) and not covers(range, depth + 1, section / 2)
}

// These are all the items before `end` that take the section, in order.
spec fn are_takers(ranges: [Range], depth: Int, section: Int, items: [Int], end: Int) -> Bool {
  end <= ranges.size
    and is_rising(items)
    and (every item in items { 0 <= item < end and takes(ranges[item], depth, section) })
    and every item in 0..end {
      if takes(ranges[item], depth, section) { items.has(item) }
    }
}

spec fn taker_count(takers: [List<Size>]) -> Int { takers.sum(items => items.size) }

// When the search comes to this section, the partner is in one that the item has yet to take.
spec fn is_pending(range: Range, depth: Int, section: Int, partner: Int) -> Bool {
  own = section_of(depth, partner)
  covers(range, depth, own) and not (own < section and takes(range, depth, own))
}

// The match is in the range, and there's none only while all the range is pending.
spec fn is_allowed_so_far<Cost: Plain>(
  range: Range,
  depth: Int,
  section: Int,
  best: Match<Cost>?,
) -> Bool {
  if best is some(held) {
    smawk.is_in(held.partner, range)
  } else {
    every partner in range.start..range.end { is_pending(range, depth, section, partner) }
  }
}

spec fn are_allowed_so_far<Cost: Plain>(
  ranges: [Range],
  depth: Int,
  section: Int,
  matches: [Match<Cost>?],
) -> Bool {
  matches.size <= ranges.size
    and every item, best in matches { is_allowed_so_far(ranges[item], depth, section, best) }
}

spec fn is_priced<Cost: Ordered + Plain, E>(
  item: Int,
  best: Match<Cost>?,
  cost: fn(Int, Size) -> Cost? fails E,
) -> Bool {
  if best is some(held) { smawk.is_priced(item, held.partner, held.cost, cost) }
}

// A scan would choose the match over the other partner: it's cheaper, or it ties and isn't later.
spec fn beats<Cost: Ordered + Plain, E>(
  item: Int,
  best: Match<Cost>?,
  other: Int,
  cost: fn(Int, Size) -> Cost? fails E,
) -> Bool {
  best is some(held)
    and if other < held.partner {
      smawk.is_cheaper(item, held.partner, other, cost)
    } else {
      not smawk.is_cheaper(item, other, held.partner, cost)
    }
}

spec fn is_best_so_far<Cost: Ordered + Plain, E>(
  whole: smawk.Model,
  item: Int,
  depth: Int,
  section: Int,
  best: Match<Cost>?,
  cost: fn(Int, Size) -> Cost? fails E,
) -> Bool {
  opaque

  0 <= item < whole.ranges.size
    and is_priced(item, best, cost)
    and if whole.is_monotone(cost) {
      every other in whole.ranges[item].start..whole.ranges[item].end {
        beats(item, best, other, cost) or is_pending(whole.ranges[item], depth, section, other)
      }
    }
}

spec fn are_best_so_far<Cost: Ordered + Plain, E>(
  whole: smawk.Model,
  depth: Int,
  section: Int,
  matches: [Match<Cost>?],
  cost: fn(Int, Size) -> Cost? fails E,
) -> Bool {
  every item, best in matches { is_best_so_far(whole, item, depth, section, best, cost) }
}

spec fn is_best_among<Cost: Ordered + Plain, E>(
  whole: smawk.Model,
  item: Int,
  found: Match<Cost>,
  start: Int,
  end: Int,
  cost: fn(Int, Size) -> Cost? fails E,
) -> Bool {
  opaque

  is_priced(item, some(found), cost)
    and if whole.is_monotone(cost) {
      every other in start..end { beats(item, some(found), other, cost) }
    }
}

// The most evaluations that the scans and the depths before this one can make.
spec fn evaluations_before(item_count: Int, partner_count: Int, depth: Int) -> Int {
  min(62, partner_count) * item_count
    + (depth - least_depth) * (14 * item_count + 3 * partner_count)
}

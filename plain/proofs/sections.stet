// The terms and lemmas for the proof of the search by sections.

part of plain

// A section's first partner.
spec fn first_of(depth: Int, section: Int) -> Int {
  opaque

  if 0 <= depth < 64 { section * (1 << depth) } else { 0 }
}

spec fn section_of(depth: Int, partner: Int) -> Int {
  opaque

  if 0 <= depth < 64 { partner >> depth } else { 0 }
}

spec fn is_covered(range: Range, depth: Int, section: Int) -> Bool {
  range.start <= first_of(depth, section) and first_of(depth, section + 1) <= range.end
}

spec fn is_taken(range: Range, depth: Int, section: Int) -> Bool {
  is_covered(range, depth, section) and not is_covered(range, depth + 1, section / 2)
}

// When the search comes to this section, the partner is in one that the item has yet to take.
spec fn is_pending(range: Range, depth: Int, section: Int, partner: Int) -> Bool {
  own = section_of(depth, partner)
  is_covered(range, depth, own) and not (own < section and is_taken(range, depth, own))
}

spec fn is_real<Cost: Ordered + Addable, E>(
  ranges: [Range],
  item: Size,
  best: Match<Cost>?,
  cost: fn(Size, Size) -> Cost fails E,
) -> Bool {
  item < ranges.size
    and if best is some(held) {
      allows(ranges[item], held.partner) and smawk.is_priced(item, held, cost)
    }
}

// There's a match, and if the costs are monotone, a scan would choose it over the other partner.
spec fn is_settled<Cost: Ordered + Addable, E>(
  ranges: [Range],
  item: Size,
  best: Match<Cost>?,
  other: Size,
  cost: fn(Size, Size) -> Cost fails E,
) -> Bool {
  best is some(held)
    and if is_monotone_within(ranges, cost) { smawk.beats(item, held.partner, other, cost) }
}

spec fn is_best_so_far<Cost: Ordered + Addable, E>(
  ranges: [Range],
  item: Size,
  depth: Int,
  section: Int,
  best: Match<Cost>?,
  cost: fn(Size, Size) -> Cost fails E,
) -> Bool {
  is_real(ranges, item, best, cost) and every other: Size {
    if allows(ranges[item], other) {
      is_settled(ranges, item, best, other, cost) or is_pending(ranges[item], depth, section, other)
    }
  }
}

spec fn are_best_so_far<Cost: Ordered + Addable, E>(
  ranges: [Range],
  depth: Int,
  section: Int,
  matches: [Match<Cost>?],
  cost: fn(Size, Size) -> Cost fails E,
) -> Bool {
  matches.size <= Size.largest()
    and every item, best in matches { is_best_so_far(ranges, item, depth, section, best, cost) }
}

proof fn section_is_placed(depth: Int, section: Int) {
  spec (start, end) = (first_of(depth, section), first_of(depth, section + 1))

  require 0 <= depth < 57, section >= 0

  claim start == section << depth and end == (section + 1) << depth and 0 <= start < end
  claim every partner: Size {
    (section_of(depth, partner) == section) == (start <= partner < end)
  }
}

proof fn depth_is_done(ranges: [Range], partner_count: Size, depth: Size) {
  require every range in ranges { 0 <= range.start <= range.end <= partner_count }
  require depth < partner_count.bit_width()
  claim every range in ranges {
    every partner in range.start..range.end {
      if is_pending(range, depth, partner_count >> depth, partner) {
        is_pending(range, depth + 1, 0, partner)
      }
    }
  }

  prove every partner in 0..partner_count {
    section_of(depth + 1, partner) == section_of(depth, partner) / 2
      and section_of(depth, partner) >= 0
  }

  prove every section: Int {
    if first_of(depth, section + 1) <= partner_count { section < partner_count >> depth }
  }
}

proof fn nothing_is_pending(ranges: [Range], partner_count: Size, depth: Size) {
  require every range in ranges { 0 <= range.start <= range.end <= partner_count }
  require partner_count.bit_width() <= depth < 64
  claim every range in ranges {
    every partner in range.start..range.end { not is_pending(range, depth, 0, partner) }
  }

  prove partner_count < 1 << depth
  prove every partner in 0..partner_count { section_of(depth, partner) == 0 }
  prove first_of(depth, 1) > partner_count
}

proof fn section_is_taken<Cost: Ordered + Addable, E>(
  ranges: [Range],
  item: Size,
  depth: Int,
  section: Int,
  best: Match<Cost>?,
  found: Match<Cost>,
  partners: [Size],
  cost: fn(Size, Size) -> Cost fails E,
) {
  require is_best_so_far(ranges, item, depth, section, best, cost),
    is_real(ranges, item, some(found), cost)
  require every partner: Size {
    if section_of(depth, partner) == section { partners.has(partner) }
  }

  require if is_monotone_within(ranges, cost) { smawk.is_best(item, found.partner, partners, cost) }
  claim is_best_so_far(ranges, item, depth, section + 1, some(better(best, found)), cost)
}

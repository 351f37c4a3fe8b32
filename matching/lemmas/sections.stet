// How the sections that an item takes cover its range, and how their answers make its own.

part of best_partners

proof fn depths_fit_limit(item_count: Size, partner_count: Size, depth: Int) {
  require least_depth <= depth <= max(partner_count.bit_width(), least_depth)
  claim evaluations_before(item_count, partner_count, depth)
    <= evaluation_limit(item_count, partner_count)

  prove min(62, partner_count) <= 14 * min(partner_count.bit_width(), least_depth)
}

proof fn one_more_section(takers: [List<Size>], section: Int) {
  require 0 <= section < takers.size
  claim taker_count(takers[..section + 1]) == taker_count(takers[..section]) + takers[section].size
  claim taker_count(takers[..section + 1]) <= taker_count(takers)
}

proof fn section_is_placed(partner_count: Int, depth: Int, section: Int) {
  spec (start, end) = (first_of(depth, section), first_of(depth, section + 1))

  require 0 <= partner_count <= Size.largest(),
    0 <= depth < partner_count.bit_width(),
    0 <= section < partner_count >> depth

  claim depth < 57 and start == section << depth and end == (section + 1) << depth
  claim 0 <= start < end <= partner_count
  claim every partner in 0..partner_count {
    (section_of(depth, partner) == section) == (start <= partner < end)
  }
}

proof fn ends_are_taken(range: Range, partner_count: Size, depth: Size, inside: Range) {
  require 0 <= range.start <= range.end <= partner_count, depth < partner_count.bit_width()
  require inside.start == (range.start + (1 << depth) - 1) >> depth,
    inside.end == range.end >> depth
  claim 0 <= inside.start and inside.end <= partner_count >> depth
  claim every section in 0..partner_count >> depth {
    takes(range, depth, section)
      == (inside.start < inside.end
        and ((section == inside.start and section % 2 == 1)
          or (section == inside.end - 1 and section % 2 == 0)))
  }
}

proof fn gap_is_pending(range: Range, gap: Int, gap_size: Int) {
  require 0 <= range.start <= range.end
  require gap == (range.start + 31) / 32 * 32, gap_size == max(range.end / 32 * 32 - gap, 0)
  claim every partner in range.start..range.end {
    is_pending(range, least_depth, 0, partner) == (gap <= partner < gap + gap_size)
  }
}

proof fn depth_is_done(ranges: [Range], partner_count: Size, depth: Size) {
  require are_within(ranges, partner_count), depth < partner_count.bit_width()
  claim every range in ranges {
    every partner in range.start..range.end {
      if is_pending(range, depth, partner_count >> depth, partner) {
        is_pending(range, depth + 1, 0, partner)
      }
    }
  }

  prove every partner in 0..partner_count {
    section_of(depth + 1, partner) == section_of(depth, partner) / 2
      and section_of(depth, partner) >= 0
  }
}

proof fn nothing_is_pending(ranges: [Range], partner_count: Size, depth: Size) {
  require are_within(ranges, partner_count), partner_count.bit_width() <= depth < 64
  claim every range in ranges {
    every partner in range.start..range.end { not is_pending(range, depth, 0, partner) }
  }
}

proof fn better_beats_both<Cost: Ordered + Plain, E>(
  whole: smawk.Model,
  item: Int,
  best: Match<Cost>?,
  found: Match<Cost>,
  cost: fn(Int, Size) -> Cost? fails E,
) {
  require whole.columns.start == 0,
    whole.allows(item, found.partner),
    if best is some(held) { whole.allows(item, held.partner) }
  claim if whole.is_monotone(cost)
      and is_priced(item, best, cost)
      and is_priced(item, some(found), cost) {
    every other in 0..whole.columns.end {
      if whole.allows(item, other)
          and (other == found.partner
            or beats(item, best, other, cost)
            or beats(item, some(found), other, cost)) {
        beats(item, some(better(best, found)), other, cost)
      }
    }
  }
}

proof fn section_is_taken<Cost: Ordered + Plain, E>(
  whole: smawk.Model,
  item: Int,
  depth: Int,
  section: Int,
  best: Match<Cost>?,
  found: Match<Cost>,
  cost: fn(Int, Size) -> Cost? fails E,
) {
  spec (start, end) = (first_of(depth, section), first_of(depth, section + 1))

  require has_section(whole, depth, section),
    0 <= item < whole.ranges.size,
    is_best_so_far(whole, item, depth, section, best, cost)
  require is_allowed_so_far(whole.ranges[item], depth, section, best),
    takes(whole.ranges[item], depth, section)
  require start <= found.partner < end, is_best_among(whole, item, found, start, end, cost)

  claim is_best_so_far(whole, item, depth, section + 1, some(better(best, found)), cost)

  better_beats_both(whole, item, best, found, cost)
}

proof fn section_is_answered<Cost: Ordered + Plain, E>(
  whole: smawk.Model,
  items: [Int],
  partners: Range,
  cost: fn(Int, Size) -> Cost? fails E,
  row_cost: fn(Int, Size) -> Cost? fails E,
) {
  spec model = smawk.Model.unlimited(items.size, partners)

  require 0 < items.size <= Size.largest(), is_rising(items)
  require whole.columns.start == 0,
    0 <= partners.start < partners.end <= whole.columns.end <= Size.largest()
  require every item in items {
    0 <= item < whole.ranges.size
      and whole.ranges[item].start <= partners.start
      and partners.end <= whole.ranges[item].end
  }

  require every row, item in items {
    every partner: Size {
      identical(smawk.price_of(row, partner, row_cost), smawk.price_of(item, partner, cost))
    }
  }

  claim every row, item in items {
    every found: Match<Cost> {
      if model.is_answer(row, found, row_cost) {
        is_best_among(whole, item, found, partners.start, partners.end, cost)
      }
    }
  }

  prove every row, item in items {
    every partner: Int {
      if model.allows(row, partner) { whole.allows(item, partner) }
    }
  }

  prove every row, item in items {
    every x: Size {
      every y: Size {
        smawk.is_cheaper(row, x, y, row_cost) == smawk.is_cheaper(item, x, y, cost)
      }
    }
  }

  if whole.is_monotone(cost) { prove model.is_monotone(row_cost) }
}

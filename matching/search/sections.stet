// The search for ranges that move backward too often to be searched in runs.
//
// At each depth the partners are cut into sections of 1 << depth, so that two sections make one of
// the next depth. An item takes the largest sections that fit in its range, which is at most two at
// each depth. All the items that take a section may have all its partners, so one search answers
// them, however their ranges move. Each item keeps the best of its answers.
//
// A depth takes at most 14n + 3m evaluations, and there's one for each binary digit of m.

part of best_partners

// Smaller sections aren't worth a search, so their partners are scanned. That's up to 62 for each
// item, where their five depths would be allowed 70. Leaving out a sixth would break the limit.
const least_depth = 5

fn search_sections<proving, Cost: Ordered + Addable, E>(
  ranges: [Range],
  partner_count: Size,
  may_reorder: Bool,
  cost: fn(Int, Size) -> Cost? fails E,
  prefetch: fn(Int, Int),
) -> List<Match<Cost>?> fails E {
  spec whole = model_of(ranges, partner_count)
  spec scanned = min(62, partner_count)

  proved require if proving > 0 { are_within(ranges, partner_count) }
  claim if proving > 0 {
    smawk.evaluate.calls.size <= evaluation_limit(ranges.size, partner_count)
  }

  claim if succeeds { result.size == ranges.size }
  claim if proving > 0 and succeeds {
    every item, best in result { is_in_range(ranges[item], best) }
  }

  claim if proving > 0 and succeeds {
    every item, best in result { is_answer(whole, item, best, cost) }
  }

  var matches = List<Match<Cost>?>()
  matches.reserve_exact(ranges.size)
  proof if proving > 0 { depths_fit_limit(ranges.size, partner_count, least_depth) }
  for item in 0..ranges.size {
    invariant matches.size == item
    invariant if proving > 0 { smawk.evaluate.calls.size <= scanned * item }
    invariant if proving > 0 { are_allowed_so_far(ranges, least_depth, 0, matches) }
    invariant if proving > 0 { are_best_so_far(whole, least_depth, 0, matches, cost) }

    matches.push(scan_ends<proving, Cost>(ranges, partner_count, item, cost))
  }

  depth_count = max(partner_count.bit_width(), least_depth)
  for depth in least_depth..depth_count {
    invariant matches.size == ranges.size
    invariant if proving > 0 {
      smawk.evaluate.calls.size <= evaluations_before(ranges.size, partner_count, depth)
    }

    invariant if proving > 0 { are_allowed_so_far(ranges, depth, 0, matches) }
    invariant if proving > 0 { are_best_so_far(whole, depth, 0, matches, cost) }

    proof if proving > 0 {
      depths_fit_limit(ranges.size, partner_count, depth)
      depths_fit_limit(ranges.size, partner_count, depth + 1)
    }

    search_depth<proving, Cost>(
      edit matches,
      ranges,
      partner_count,
      depth,
      may_reorder,
      cost,
      prefetch,
    )
  }

  proof if proving > 0 {
    depths_fit_limit(ranges.size, partner_count, depth_count)
    nothing_is_pending(ranges, partner_count, depth_count)
  }

  matches
}

// The sections of this depth that lie wholly inside the range.
fn Range.sections(self, depth: Size) -> Range {
  Range { start: (@start + (1 << depth) - 1) >> depth, end: @end >> depth }
}

// Finds an item's best partner among those that are in none of its sections.
inline fn scan_ends<proving, Cost: Ordered + Addable, E>(
  ranges: [Range],
  partner_count: Size,
  item: Size,
  cost: fn(Int, Size) -> Cost? fails E,
) -> Match<Cost>? fails E {
  spec whole = model_of(ranges, partner_count)

  proved require if proving > 0 { are_within(ranges, partner_count) and item < ranges.size }
  claim before smawk.evaluate(priced, partner) {
    if proving > 0 { whole.allows(priced, partner) }
  }

  claim if proving > 0 { smawk.evaluate.calls.size <= min(62, partner_count) }
  claim if proving > 0 and succeeds { is_allowed_so_far(ranges[item], least_depth, 0, result) }
  claim if proving > 0 and succeeds { is_best_so_far(whole, item, least_depth, 0, result, cost) }

  range = ranges[item]
  inside = range.sections(least_depth)
  (gap, gap_size) = (inside.start << least_depth, max(inside.end - inside.start, 0) << least_depth)
  proof if proving > 0 { gap_is_pending(range, gap, gap_size) }
  var best: Match<Cost>? = none
  for at in range.start..range.end - gap_size {
    invariant if proving > 0 { smawk.evaluate.calls.size <= at - range.start }
    invariant if proving > 0 {
      if best is some(held) { smawk.is_in(held.partner, range) } else { at == range.start }
    }

    invariant if proving > 0 { is_priced(item, best, cost) }
    invariant if proving > 0 and whole.is_monotone(cost) {
      every other in range.start..range.end {
        beats(item, best, other, cost)
          or other >= if other < gap { at } else { at + gap_size }
          or gap <= other < gap + gap_size
      }
    }

    partner = Size(if at < gap { at } else { at + gap_size })
    found = Match { partner, cost: smawk.evaluate<proving, Cost>(item, partner, cost) }
    proof if proving > 0 { better_beats_both(whole, item, best, found, cost) }
    best = better(best, found)
  }

  best
}

// Gives each item the answers of the sections that it takes at this depth.
fn search_depth<proving, Cost: Ordered + Addable, E>(
  edit matches: [Match<Cost>?],
  ranges: [Range],
  partner_count: Size,
  depth: Size,
  may_reorder: Bool,
  cost: fn(Int, Size) -> Cost? fails E,
  prefetch: fn(Int, Int),
) fails E {
  spec whole = model_of(ranges, partner_count)
  spec is_sound = proving > 0 and are_best_so_far(whole, depth, 0, old matches, cost)

  proved require if proving > 0 {
    are_within(ranges, partner_count)
      and depth < partner_count.bit_width()
      and matches.size == ranges.size
      and are_allowed_so_far(ranges, depth, 0, matches)
  }

  claim if proving > 0 {
    smawk.evaluate.calls.size <= 14 * ranges.size + 3 * partner_count
  }

  claim if proving > 0 and succeeds { are_allowed_so_far(ranges, depth + 1, 0, matches) }
  claim if succeeds and is_sound { are_best_so_far(whole, depth + 1, 0, matches, cost) }

  takers = takers_at<proving>(ranges, partner_count, depth)
  proof if proving > 0 { section_is_placed(partner_count, depth, 0) }
  for section, items in takers {
    invariant if proving > 0 {
      smawk.evaluate.calls.size <= 7 * taker_count(takers[..section]) + 3 * first_of(depth, section)
    }

    invariant if proving > 0 { first_of(depth, section) <= partner_count }
    invariant if proving > 0 { are_allowed_so_far(ranges, depth, section, matches) }
    invariant if is_sound { are_best_so_far(whole, depth, section, matches, cost) }

    proof if proving > 0 {
      section_is_placed(partner_count, depth, section)
      one_more_section(takers, section)
    }

    search_section<proving, Cost>(
      edit matches,
      items,
      depth,
      section,
      proof_only(whole),
      may_reorder,
      cost,
      prefetch,
    )
  }

  proof if proving > 0 {
    prove takers[..takers.size] == takers
    depth_is_done(ranges, partner_count, depth)
  }
}

// Lists the items that take each section of this depth. An item takes those inside its range that
// aren't half of a larger one inside it, which leaves only its first and its last.
fn takers_at<proving>(ranges: [Range], partner_count: Size, depth: Size) -> List<List<Size>> {
  proved require if proving > 0 {
    are_within(ranges, partner_count) and depth < partner_count.bit_width()
  }

  claim if proving > 0 {
    result.size == partner_count >> depth and taker_count(result) <= 2 * ranges.size
  }

  claim if proving > 0 {
    every section, items in result { are_takers(ranges, depth, section, items, ranges.size) }
  }

  var takers = List<List<Size>>.filled(partner_count >> depth, [])
  for item, range in ranges {
    invariant if proving > 0 { takers.size == partner_count >> depth }
    invariant if proving > 0 { taker_count(takers) <= 2 * item }
    invariant if proving > 0 {
      every section, items in takers { are_takers(ranges, depth, section, items, item) }
    }

    inside = range.sections(depth)
    proof if proving > 0 { ends_are_taken(range, partner_count, depth, inside) }
    if inside.is_empty() { continue }
    if inside.start % 2 == 1 { takers[inside.start].push(item) }
    if inside.end % 2 == 1 { takers[inside.end - 1].push(item) }
  }

  takers
}

// Finds the best partner in a section for each item that takes it, and keeps that if it's better
// than the item's match so far.
fn search_section<proving, Cost: Ordered + Addable, E>(
  edit matches: [Match<Cost>?],
  items: [Size],
  depth: Size,
  section: Size,
  whole: ProofOnly<smawk.Model>,
  may_reorder: Bool,
  cost: fn(Int, Size) -> Cost? fails E,
  prefetch: fn(Int, Int),
) fails E {
  spec ranges = whole.ranges
  spec is_sound = proving > 0 and are_best_so_far(whole, depth, section, old matches, cost)

  proved require if proving > 0 {
    has_section(whole, depth, section)
      and matches.size == ranges.size
      and are_takers(ranges, depth, section, items, ranges.size)
      and are_allowed_so_far(ranges, depth, section, matches)
  }

  claim before smawk.evaluate(row, partner) {
    if proving > 0 { 0 <= row < items.size and whole.allows(items[row], partner) }
  }

  claim if proving > 0 {
    smawk.evaluate.calls.size
      <= 7 * items.size + 3 * (first_of(depth, section + 1) - first_of(depth, section))
  }

  claim if proving > 0 and succeeds { are_allowed_so_far(ranges, depth, section + 1, matches) }
  claim if succeeds and is_sound { are_best_so_far(whole, depth, section + 1, matches, cost) }

  proof if proving > 0 { section_is_placed(whole.columns.end, depth, section) }
  if items.is_empty() { return }
  partners = Range { start: section << depth, end: (section + 1) << depth }
  table = smawk.unlimited_table<proving, Cost>(items.size, partners)
  minima = smawk.row_minima(
    table,
    _ => smawk.any_column,
    (row, partner) => cost(try items.get(row), partner),
    (row, partner) => prefetch(items.get(row) else 0, partner),
    found => found,
    may_reorder,
  )

  proof if proving > 0 {
    section_is_answered<Cost, E>(
      whole,
      items,
      partners,
      cost,
      (row, partner) => cost(try items.get(row), partner),
    )
    prove every found in minima { smawk.is_in(found.partner, partners) }
    prove every row, found in minima {
      is_best_among(whole, items[row], found, partners.start, partners.end, cost)
    }
  }

  for row, found in minima {
    // Only the items from this row on have yet to get past the section.
    invariant if proving > 0 {
      every item, best in matches {
        is_allowed_so_far(
          ranges[item],
          depth,
          if items[row..].has(item) { section } else { section + 1 },
          best,
        )
      }
    }

    // The others' matches beat every partner in it.
    invariant if is_sound {
      every item, best in matches {
        is_best_so_far(
          whole,
          item,
          depth,
          if items[row..].has(item) { section } else { section + 1 },
          best,
          cost,
        )
      }
    }

    item = items[row]
    proof if is_sound {
      section_is_taken(whole, item, depth, section, matches[item], found, cost)
    }

    matches[item] = better(matches[item], found)
  }
}

// The cheaper of two matches, or the earlier if they tie. Sections aren't searched in order.
inline fn better<Cost: Ordered + Plain>(best: Match<Cost>?, found: Match<Cost>) -> Match<Cost> {
  held = best else return found
  wins = if found.partner < held.partner {
    not (held.cost < found.cost)
  } else {
    found.cost < held.cost
  }

  if wins { found } else { held }
}

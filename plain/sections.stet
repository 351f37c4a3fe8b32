// The search for ranges that move backward too often to be searched in runs.
//
// The partners are cut into sections of 32, of 64 and so on. Each item takes the largest that fit
// in its range, and scans the partners that are left over.

part of plain

const least_depth = 5

fn search_sections<Cost: Ordered + Addable, E>(
  ranges: [Range],
  partner_count: Size,
  cost: fn(Size, Size) -> Cost fails E,
) -> List<Match<Cost>?> fails E {
  proved require every range in ranges { 0 <= range.start <= range.end <= partner_count }
  claim if succeeds { result.size == ranges.size }
  claim if succeeds {
    every item, best in result { is_answer(ranges, item, best, cost) }
  }

  var matches = List<Match<Cost>?>()
  for item in 0..ranges.size {
    invariant matches.size == item and are_best_so_far(ranges, least_depth, 0, matches, cost)

    matches.push(scan_leftovers(ranges, item, cost))
  }

  depth_count = max(partner_count.bit_width(), least_depth)
  for depth in least_depth..depth_count {
    invariant matches.size == ranges.size and are_best_so_far(ranges, depth, 0, matches, cost)

    for section in 0..partner_count >> depth {
      invariant matches.size == ranges.size
        and are_best_so_far(ranges, depth, section, matches, cost)

      search_section(edit matches, ranges, depth, section, cost)
    }

    proof depth_is_done(ranges, partner_count, depth)
  }

  proof nothing_is_pending(ranges, partner_count, depth_count)
  matches
}

fn covers(range: Range, depth: Size, section: Size) -> Bool {
  range.start <= section << depth and (section + 1) << depth <= range.end
}

fn takes(range: Range, depth: Size, section: Size) -> Bool {
  covers(range, depth, section) and not covers(range, depth + 1, section / 2)
}

fn scan_leftovers<Cost: Ordered + Addable, E>(
  ranges: [Range],
  item: Size,
  cost: fn(Size, Size) -> Cost fails E,
) -> Match<Cost>? fails E {
  proved require item < ranges.size
    and 0 <= ranges[item].start <= ranges[item].end <= Size.largest()
  claim if succeeds { is_best_so_far(ranges, item, least_depth, 0, result, cost) }

  range = ranges[item]
  var best: Match<Cost>? = none
  for partner in range.start..range.end {
    invariant is_real(ranges, item, best, cost)
    invariant every other in range.start..partner {
      is_settled(ranges, item, best, other, cost) or is_pending(range, least_depth, 0, other)
    }

    if covers(range, least_depth, partner >> least_depth) { continue }
    best = better(best, Match { partner, cost: cost(item, partner) })
  }

  best
}

fn search_section<Cost: Ordered + Addable, E>(
  edit matches: [Match<Cost>?],
  ranges: [Range],
  depth: Size,
  section: Size,
  cost: fn(Size, Size) -> Cost fails E,
) fails E {
  spec is_sound = are_best_so_far(ranges, depth, section, old matches, cost)

  proved require matches.size == ranges.size, depth < 57, (section + 1) << depth <= Size.largest()
  proved require every range in ranges { 0 <= range.start <= range.end <= Size.largest() }
  claim if succeeds and is_sound { are_best_so_far(ranges, depth, section + 1, matches, cost) }

  proof section_is_placed(depth, section)
  items = positions(0, ranges.size).filter(item => takes(ranges[item], depth, section))
  partners = positions(section << depth, (section + 1) << depth)
  prove every item in 0..ranges.size { items.has(item) == is_taken(ranges[item], depth, section) }
  minima = smawk.row_minima(items, partners, cost)
  prove if is_monotone_within(ranges, cost) { smawk.is_monotone(items, partners, cost) }
  for row, found in minima {
    invariant if is_sound {
      every item, best in matches {
        is_best_so_far(
          ranges,
          item,
          depth,
          if items[row..].has(item) { section } else { section + 1 },
          best,
          cost,
        )
      }
    }

    item = items[row]
    prove not items[row + 1..].has(item)
    proof if is_sound {
      section_is_taken(ranges, item, depth, section, matches[item], found, partners, cost)
    }

    matches[item] = better(matches[item], found)
  }
}

fn better<Cost: Ordered + Plain>(best: Match<Cost>?, found: Match<Cost>) -> Match<Cost> {
  held = best else return found
  if (found.cost, found.partner) < (held.cost, held.partner) { found } else { held }
}

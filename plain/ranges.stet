// The search for items that may each choose from only some of the partners.

part of plain

pub fn cheapest_within<Item, Partner, Cost: Ordered + Addable, E>(
  items: [Item],
  partners: [Partner],
  ranges: [Range],
  cost: fn(Item, Partner) -> Cost fails E,
) -> List<Match<Cost>?> fails BadRanges | NotFinite | E {
  check_ranges(ranges, items.size, partners.size)
  minima_within(ranges, partners.size, (item, partner) => {
    finite(item, partner, cost(items[item], partners[partner]))
  }) catch BadCost(bad) {
    fail bad.pair
  }
}

fn check_ranges(ranges: [Range], item_count: Size, partner_count: Size) fails BadRanges {
  claim succeeds
    == (ranges.size == item_count
      and every range in ranges { 0 <= range.start <= range.end <= partner_count })

  if ranges.size != item_count { fail :wrong_count(ranges.size, item_count) }
  for item, range in ranges {
    if not (0 <= range.start <= range.end <= partner_count) { fail :out_of_bounds(item) }
  }
}

fn minima_within<Cost: Ordered + Addable, E>(
  ranges: [Range],
  partner_count: Size,
  cost: fn(Size, Size) -> Cost fails E,
) -> List<Match<Cost>?> fails E {
  proved require every range in ranges { 0 <= range.start <= range.end <= partner_count }
  claim if succeeds { result.size == ranges.size }
  claim if succeeds {
    every item, best in result { is_answer(ranges, item, best, cost) }
  }

  limit = 15 * i128(ranges.size + partner_count) * partner_count.bit_width()
  if most_evaluations(ranges) > limit { return search_sections(ranges, partner_count, cost) }

  var matches = List<Match<Cost>?>.filled(ranges.size, none), next: Size = 0
  while next < ranges.size {
    decreases ranges.size - next
    invariant matches.size == ranges.size and next <= ranges.size
    invariant every item, best in matches {
      is_answer(ranges, item, best, cost) or (item >= next and not is_empty(ranges[item]))
    }

    run = forward_run(ranges, edit next)
    minima = search_run(ranges, run, cost)
    for at, found in minima {
      invariant matches.size == ranges.size
      invariant every item, best in matches {
        is_answer(ranges, item, best, cost)
          or (item >= next and not is_empty(ranges[item]))
          or any later in at..run.size { run[later] == item }
      }

      matches[run[at]] = found
    }
  }

  matches
}

// The most evaluations that a search run by run could make.
fn most_evaluations(ranges: [Range]) -> i128 {
  proved require every range in ranges { range.start >= 0 }

  var most = 7 * i128(ranges.size), next: Size = 0
  while next < ranges.size {
    decreases ranges.size - next

    run = forward_run(ranges, edit next)
    if run.is_empty() { continue }
    most += 3 * i128(ranges[run[run.size - 1]].end - ranges[run[0]].start)
  }

  most
}

// Returns the items from `next` on, for as long as their ranges move forward without a gap, and
// moves `next` past them. It leaves out those whose range is empty, so that they don't break a run
// in two.
fn forward_run(ranges: [Range], edit next: Size) -> List<Size> {
  require next < ranges.size
  proved require every range in ranges { range.start >= 0 }
  claim old next < next <= ranges.size and is_forward_run(ranges, result)
  claim every item in (old next)..next { is_empty(ranges[item]) or result.has(item) }

  var run = List<Size>()
  while ranges.get(next) is some(range) {
    invariant old next <= next <= ranges.size and is_forward_run(ranges, run)
    invariant every item in run { old next <= item < next }

    // Only the items with empty ranges are passed over.
    invariant every item in (old next)..next { is_empty(ranges[item]) or run.has(item) }

    if not is_empty(range) {
      if run.last() is some(previous) and not continues(range, ranges[previous]) { break }
      run.push(next)
    }

    next += 1
  }

  run
}

// A partner is ranked first by how far it lies outside the item's range, and then by its cost.
// While the ranges move forward, a later partner that has taken the lead keeps it, as SMAWK needs.
// One huge cost for every forbidden pair wouldn't do, since those would tie.
fn search_run<Cost: Ordered + Addable, E>(
  ranges: [Range],
  run: [Size],
  cost: fn(Size, Size) -> Cost fails E,
) -> List<Match<Cost>> fails E {
  proved require is_forward_run(ranges, run)
  claim if succeeds { result.size == run.size }
  claim if succeeds {
    every at, found in result { is_answer(ranges, run[at], some(found), cost) }
  }

  if run.is_empty() { return [] }
  reachable = positions(ranges[run[0]].start, ranges[run[run.size - 1]].end)
  minima =
    smawk.row_minima(run, reachable, (item, partner) => rank(ranges[item], item, partner, cost))
  matches = minima.map(without_distance)

  prove every at in 0..run.size {
    minima[at].partner == matches[at].partner
      and minima[at].cost.0 == 0
      and identical(minima[at].cost.1, matches[at].cost)
  }

  prove if can_price(ranges, cost) {
    every at, found in matches { allows(ranges[run[at]], found.partner) }
  }

  prove if can_price(ranges, cost) {
    every at, found in matches { smawk.is_priced(run[at], found, cost) }
  }

  prove every item in run {
    every partner: Size {
      if allows(ranges[item], partner) { reachable.has(partner) }
    }
  }

  proof if is_monotone_within(ranges, cost) {
    ranks_are_monotone(ranges, run, reachable, cost)
    prove every at in 0..run.size {
      is_best_within(ranges[run[at]], run[at], matches[at].partner, cost)
    } by {
      best_rank_is_cheapest(ranges, run[at], matches[at].partner, reachable, cost)
    }
  }

  matches
}

inline fn rank<Cost: Addable, E>(
  range: Range,
  item: Size,
  partner: Size,
  cost: fn(Size, Size) -> Cost fails E,
) -> (Int, Cost) fails E {
  if partner < range.start { return (range.start - partner, 0) }
  if partner >= range.end { return (partner - range.end + 1, 0) }
  (0, cost(item, partner))
}

// Whatever the costs, the search leaves each item an allowed partner, which outranks all the
// others.
fn without_distance<Cost: Plain>(found: Match<(Int, Cost)>) -> Match<Cost> {
  (distance, cost) = found.cost
  if distance != 0 { panic("the search chose a partner outside its item's range") }
  Match { partner: found.partner, cost }
}

fn is_empty(range: Range) -> Bool { range.start >= range.end }

fn follows(range: Range, earlier: Range) -> Bool {
  range.start >= earlier.start and range.end >= earlier.end
}

fn continues(range: Range, earlier: Range) -> Bool {
  follows(range, earlier) and range.start <= earlier.end
}

// The search for items that may each choose from only some of the partners.

part of best_partners

// The positions of the partners that an item may have: from `start` up to, but not including,
// `end`.
pub data Range { start: Int, end: Int }

// - `wrong_count` has the number of ranges, and then the number of items.
// - `out_of_bounds` has the first item whose range is reversed, or reaches outside the partners.
pub type BadRanges = wrong_count(Size, Size) | out_of_bounds(Size)

BadRanges is Shown {
  fn text(self) -> Text {
    match self {
      :wrong_count(ranges, items) =>
        "expected {items.with_noun("range", "ranges")}, but got {ranges}"
      :out_of_bounds(item) =>
        "the range of item {item} must have 0 <= start <= end <= partners.size"
    }
  }
}

// Like `cheapest`, but items[i] may only have a partner in ranges[i], and gets none if that's
// empty. It never calls `cost` for a pair that isn't allowed, so only the allowed pairs have to
// meet the uncrossing condition.
//
// It's quickest when neither end of the range ever moves backward, since each such step starts a
// new search.
pub fn cheapest_within<Item, Partner, Cost: Ordered + Addable, E>(
  items: [Item],
  partners: [Partner],
  ranges: [Range],
  cost: fn(Item, Partner) -> Cost fails E,
) -> List<Match<Cost>?> fails BadRanges | E {
  if ranges.size == items.size and is_one_run(ranges, partners.size) {
    return search_run(items, partners, ranges, items.size, row => row, cost)
  }

  check_ranges(ranges, items.size, partners.size)
  var matches = List<Match<Cost>?>.filled(items.size, none), run = List<Size>(), next: Size = 0
  while next < items.size {
    decreases items.size - next

    next = forward_run(ranges, next, edit run)
    minima =
      search_run(items, partners, ranges, run.size, row => run.get(row) else items.size, cost)
    for row, found in minima { matches[run[row]] = found }
  }

  matches
}

fn check_ranges(ranges: [Range], item_count: Size, partner_count: Size) fails BadRanges {
  claim succeeds
    == (ranges.size == item_count
      and every range in ranges { 0 <= range.start <= range.end <= partner_count })

  if ranges.size != item_count { fail :wrong_count(ranges.size, item_count) }
  for item, range in ranges {
    if not (0 <= range.start <= range.end <= partner_count) { fail :out_of_bounds(item) }
  }
}

// Whether the ranges fit the partners, none is empty, and they only move forward. Then the items
// can be searched as they are, with no list of a run's.
fn is_one_run(ranges: [Range], partner_count: Size) -> Bool {
  claim if result {
    every range in ranges { 0 <= range.start < range.end <= partner_count }
  }

  var previous = Range { start: 0, end: 0 }
  for range in ranges {
    invariant previous.start >= 0

    if range.is_empty() or not range.follows(previous) { return false }
    previous = range
  }

  previous.end <= partner_count
}

// Puts in `run` the items from `first` on, for as long as their ranges move forward, and returns
// where it stopped. It leaves out those whose range is empty, so that they don't break a run in
// two.
fn forward_run(ranges: [Range], first: Size, edit run: List<Size>) -> Size {
  claim first >= ranges.size or result > first

  run.clear()
  for item in first..ranges.size {
    if ranges[item].is_empty() { continue }
    if run.last() is some(previous) and not ranges[item].follows(ranges[previous]) { return item }
    run.push(item)
  }

  ranges.size
}

// Searches for the items item_at(0) to item_at(size - 1), whose ranges move forward.
fn search_run<Item, Partner, Cost: Ordered + Addable, E>(
  items: [Item],
  partners: [Partner],
  ranges: [Range],
  size: Size,
  item_at: pure fn(Int) -> Int,
  cost: fn(Item, Partner) -> Cost fails E,
) -> List<Match<Cost>?> fails E {
  if size == 0 { return [] }
  columns = Range { start: ranges[item_at(0)].start, end: ranges[item_at(size - 1)].end }
  smawk.row_minima(
    smawk.Table<Cost> {
      rows: size,
      columns,
      blank: 0,
      model: proof_only(smawk.Model { columns, ranges }),
    },
    row => ranges.get(item_at(row)),
    (row, partner) => cost(try items.get(item_at(row)), try partners.get(partner)),
    (row, partner) => {
      items.prefetch(item_at(row))
      partners.prefetch(partner)
    },
    found => some(found),
  )
}

fn Range.is_empty(self) -> Bool { @start >= @end }
fn Range.follows(self, earlier: Range) -> Bool { @start >= earlier.start and @end >= earlier.end }

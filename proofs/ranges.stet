// How the search of a run answers the items in it.

part of best_partners

spec fn is_forward_run(ranges: [Range], run: [Int]) -> Bool {
  opaque

  (every item in run {
    0 <= item < ranges.size and ranges[item].start < ranges[item].end
  })
    and every later in 0..run.size {
      every earlier in 0..later {
        run[earlier] < run[later] and ranges[run[later]].follows(ranges[run[earlier]])
      }
    }
}

// The partners from a run's first range to its last.
spec fn span(ranges: [Range], run: [Int]) -> Range {
  require is_forward_run(ranges, run)

  if run.size == 0 { return Range { start: 0, end: 0 } }
  Range { start: ranges[run[0]].start, end: ranges[run[run.size - 1]].end }
}

// How many partners the runs step through from this item on, after the range `previous`.
spec fn run_widths(ranges: [Range], item: Int, previous: Range) -> Int {
  decreases ranges.size - item
  claim result >= 0

  if not (0 <= item < ranges.size) { return 0 }
  range = ranges[item]
  if range.is_empty() { return run_widths(ranges, item + 1, previous) }
  start = if range.continues(previous) { previous.end } else { range.start }
  range.end - start + run_widths(ranges, item + 1, range)
}

spec fn model_of_run(ranges: [Range], run: [Int]) -> smawk.Model {
  require run.size > 0, is_forward_run(ranges, run)

  smawk.Model { columns: span(ranges, run), ranges: run.map(item => ranges[item]) }
}

spec fn is_in_range<Cost: Plain>(range: Range, best: Match<Cost>?) -> Bool {
  if best is some(found) {
    range.start <= found.partner < range.end
  } else {
    range.start >= range.end
  }
}

spec fn is_answer<Cost: Ordered + Plain, E>(
  whole: smawk.Model,
  item: Int,
  best: Match<Cost>?,
  cost: fn(Int, Size) -> Cost? fails E,
) -> Bool {
  if best is some(found) { whole.is_answer(item, found, cost) }
}

proof fn run_is_valid(ranges: [Range], partner_count: Size, run: [Int]) {
  spec (whole, model) = (model_of(ranges, partner_count), model_of_run(ranges, run))

  require 0 < run.size <= Size.largest(),
    is_forward_run(ranges, run),
    are_within(ranges, partner_count)

  claim model.is_valid() and model.columns.end - model.columns.start <= partner_count
  claim every row, item in run {
    0 <= item < ranges.size and model.ranges[row] == ranges[item]
  }

  claim every row, item in run {
    every partner: Int { model.allows(row, partner) == whole.allows(item, partner) }
  }
}

proof fn run_is_answered<Cost: Ordered + Plain, E>(
  ranges: [Range],
  partner_count: Size,
  run: [Int],
  cost: fn(Int, Size) -> Cost? fails E,
  row_cost: fn(Int, Size) -> Cost? fails E,
) {
  spec (whole, model) = (model_of(ranges, partner_count), model_of_run(ranges, run))

  require 0 < run.size <= Size.largest(),
    is_forward_run(ranges, run),
    are_within(ranges, partner_count)
  require every row, item in run {
    every partner: Size {
      identical(smawk.price_of(row, partner, row_cost), smawk.price_of(item, partner, cost))
    }
  }

  claim every row, item in run {
    every found: Match<Cost> {
      if model.is_answer(row, found, row_cost) { whole.is_answer(item, found, cost) }
    }
  }

  run_is_valid(ranges, partner_count, run)
  prove every row, item in run {
    every x: Size {
      every y: Size {
        smawk.is_cheaper(row, x, y, row_cost) == smawk.is_cheaper(item, x, y, cost)
      }
    }
  }

  if whole.is_monotone(cost) { prove model.is_monotone(row_cost) }
}

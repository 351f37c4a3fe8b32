// How the search of a run answers the items in it.

part of best_partners

proof fn run_is_valid(ranges: [Range], partner_count: Size, run: [Int]) {
  spec (whole, model) = (model_of(ranges, partner_count), model_of_run(ranges, run))

  require 0 < run.size <= Size.largest(),
    is_forward_run(ranges, run),
    are_within(ranges, partner_count)

  claim model.is_valid() and model.columns.end - model.columns.start <= partner_count
  claim every row, item in run {
    0 <= item < ranges.size and model.ranges[row] == ranges[item]
  }

  claim every row, item in run {
    every partner: Int { model.allows(row, partner) == whole.allows(item, partner) }
  }
}

proof fn run_is_answered<Cost: Ordered + Plain, E>(
  ranges: [Range],
  partner_count: Size,
  run: [Int],
  cost: fn(Int, Size) -> Cost? fails E,
  row_cost: fn(Int, Size) -> Cost? fails E,
) {
  spec (whole, model) = (model_of(ranges, partner_count), model_of_run(ranges, run))

  require 0 < run.size <= Size.largest(),
    is_forward_run(ranges, run),
    are_within(ranges, partner_count)
  require every row, item in run {
    every partner: Size {
      identical(smawk.price_of(row, partner, row_cost), smawk.price_of(item, partner, cost))
    }
  }

  claim every row, item in run {
    every found: Match<Cost> {
      if model.is_answer(row, found, row_cost) { whole.is_answer(item, found, cost) }
    }
  }

  run_is_valid(ranges, partner_count, run)
  prove every row, item in run {
    every x: Size {
      every y: Size {
        smawk.is_cheaper(row, x, y, row_cost) == smawk.is_cheaper(item, x, y, cost)
      }
    }
  }

  if whole.is_monotone(cost) { prove model.is_monotone(row_cost) }
}

// Why dropping columns leaves each row an allowed one, whatever the costs, and its best one, if
// they're monotone.

part of smawk

proof fn corners_are_enough(sieve: Sieve, low: Int, high: Int, first: Int, last: Int) {
  require sieve.is_valid(), 0 <= low <= high, sieve.row(high) < sieve.model.ranges.size
  require sieve.model.columns.start <= first <= last < sieve.model.columns.end
  require sieve.model.ranges[sieve.row(high)].start <= first,
    last < sieve.model.ranges[sieve.row(low)].end
  claim sieve.allows(low, high, first, last)
}

proof fn window_allows(sieve: Sieve, window: Window, first: Int, last: Int, at: Int) {
  require sieve.allows(window.floor, window.ceiling, first, last),
    window.floor <= at <= window.ceiling
  claim sieve.model.allows(sieve.row(at), first), sieve.model.allows(sieve.row(at), last)
}

proof fn stack_is_in_order(sieve: Sieve, done: Int, stack: [Int], low: Int, at: Int) {
  require sieve.is_valid(), sieve.is_drawn(done, stack)
  require 0 <= done < sieve.offered.size, 0 <= low <= at < stack.size
  claim sieve.model.columns.start
    <= stack[low]
    <= stack[at]
    < sieve.offered[done]
    < sieve.model.columns.end
}

proof fn columns_are_in_order(model: Model, columns: [Int], low: Int, high: Int) {
  require model.admits(columns), 0 <= low <= high < columns.size
  claim model.columns.start <= columns[low] <= columns[high] < model.columns.end
  claim low == high or columns[low] < columns[high]
}

proof fn compared(sieve: Sieve, done: Int, stack: [Int], wins: Bool) {
  spec top = stack.size - 1

  require sieve.is_valid(), 0 <= done < sieve.offered.size, top >= 0, sieve.holds(done, stack)
  require 0 <= sieve.row(top) < sieve.model.ranges.size
  require is_fair(sieve.model.ranges[sieve.row(top)], stack[top], sieve.offered[done], wins)

  claim sieve.goes_on(done, stack, wins)
}

// `prices` has those of the top of the stack and of the next column.
proof fn compared_costs<Cost: Ordered + Plain, E>(
  sieve: Sieve,
  done: Int,
  stack: [Int],
  prices: (Cost, Cost),
  wins: Bool,
  cost: fn(Int, Size) -> Cost? fails E,
) {
  spec top = stack.size - 1
  spec (row, holder, column) = (sieve.row(top), stack[top], sieve.offered[done])

  require sieve.is_valid(), 0 <= done < sieve.offered.size, top >= 0, sieve.is_drawn(done, stack)
  require sieve.model.is_monotone(cost), sieve.keeps_best(done, stack, cost)
  require 0 <= row < sieve.model.ranges.size, is_fair(sieve.model.ranges[row], holder, column, wins)
  require sieve.is_price(top, holder, prices.0, cost), sieve.is_price(top, column, prices.1, cost)
  require if sieve.model.allows(row, holder) and sieve.model.allows(row, column) {
    wins == (prices.1 < prices.0)
  }

  claim sieve.goes_on_with_best(done, stack, wins, cost)

  loser_is_ruled_out(sieve.model, row, holder, column, wins, cost)
}

proof fn first_column(sieve: Sieve, stack: [Int]) {
  require sieve.is_valid(), sieve.model.is_served(sieve.stride, sieve.offered)
  require stack == [sieve.offered[0]]
  claim sieve.holds(1, stack)
}

proof fn best_are_kept<Cost: Ordered + Plain, E>(
  sieve: Sieve,
  stack: [Int],
  cost: fn(Int, Size) -> Cost? fails E,
) {
  require sieve.keeps_best(sieve.offered.size, stack, cost)
  require sieve.model.has_best(sieve.stride, sieve.offered, cost)
  claim sieve.model.has_best(sieve.stride, stack, cost)
}

proof fn rows_in_level(rows: Size, depth: Int) {
  require 0 <= depth < rows.bit_width()
  claim depth < 57 and rows >> depth > 0 and 2 * (rows >> (depth + 1)) <= rows >> depth
  claim (rows >> depth) * (1 << depth) <= rows < ((rows >> depth) + 1) * (1 << depth)
  claim if depth + 1 == rows.bit_width() { rows >> depth == 1 }
}

proof fn all_columns_serve(model: Model, all: Level) {
  require model.is_valid(), all.kept is none
  require all.first == model.columns.start, all.first + all.size == model.columns.end
  claim model.admits(all.columns()) and model.is_served(1, all.columns())

  prove every range in model.ranges { reaches(all.columns(), range) } by {
    prove is_in(all.columns()[max(range.start - all.first, 0)], range)
  }
}

proof fn all_columns_have_best<Cost: Ordered + Plain, E>(
  model: Model,
  all: Level,
  cost: fn(Int, Size) -> Cost? fails E,
) {
  require all.kept is none,
    all.first == model.columns.start,
    all.first + all.size == model.columns.end
  claim model.has_best(1, all.columns(), cost)

  prove every column in all.first..model.columns.end { all.columns().has(column) } by {
    prove all.columns()[column - all.first] == column
  }
}

proof fn add_level(model: Model, levels: [Level], level: Level) {
  spec depth = levels.size

  require depth < 57, model.admits(level.columns()), model.is_served(1 << depth, level.columns())
  require if depth > 0 {
    model.has_levels(levels)
      and (level.columns() == levels[depth - 1].columns()
        or is_part_of(level.columns(), levels[depth - 1].columns()))
  }

  claim model.has_levels(levels + [level]), model.is_served(1 << (depth + 1), level.columns())
}

proof fn add_level_with_best<Cost: Ordered + Plain, E>(
  model: Model,
  levels: [Level],
  level: Level,
  cost: fn(Int, Size) -> Cost? fails E,
) {
  spec depth = levels.size

  require depth < 57,
    model.levels_have_best(levels, cost),
    model.has_best(1 << depth, level.columns(), cost)

  claim model.levels_have_best(levels + [level], cost)
  claim model.has_best(1 << (depth + 1), level.columns(), cost)
}

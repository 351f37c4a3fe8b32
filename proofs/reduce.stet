// Why dropping columns leaves each row an allowed one, whatever the costs, and its best one, if
// they're monotone.

part of smawk

// One level's work: the rows that it has, and the columns that it's offered.
spec data Sieve { model: Model, stride: Int, offered: List<Int> }

spec fn Sieve.is_valid(self) -> Bool {
  @model.is_valid() and 0 < @stride <= @model.ranges.size and @model.admits(@offered)
}

spec fn Sieve.row(self, at: Int) -> Int { level_row(@stride, at) }

// The stack has room for one column for each of the level's rows.
spec fn Sieve.is_filled_by(self, size: Int) -> Bool {
  @row(size - 1) < @model.ranges.size <= @row(size)
}

// The stack has some of the first `done` columns, in order.
spec fn Sieve.is_drawn(self, done: Int, stack: [Int]) -> Bool {
  opaque

  0 <= done <= @offered.size and is_rising(stack) and every column in stack {
    @offered.has(column) and (done == @offered.size or column < @offered[done])
  }
}

// Each entry lost to the one below it, and every row may have one of them, or else a column that's
// still to come.
spec fn Sieve.keeps_allowed(self, done: Int, stack: [Int]) -> Bool {
  opaque

  (every at in 1..stack.size {
    @model.stands_in(@row(at - 1), stack[at - 1], stack[at], false)
  })
    and every row, range in @model.ranges {
      if is_in_level(row, @stride) {
        reaches(stack, range)
          or any at in max(done, 0)..@offered.size { is_in(@offered[at], range) }
      }
    }
}

// No entry is the best of a row before its own, and no row's best column has been dropped.
spec fn Sieve.keeps_best<Cost: Ordered + Plain, E>(
  self,
  done: Int,
  stack: [Int],
  cost: fn(Int, Size) -> Cost? fails E,
) -> Bool {
  opaque

  (every at in 1..stack.size { @model.is_ruled_out(stack[at], 0, @row(at - 1), cost) })
    and every row in 0..@model.ranges.size {
      every at in 0..min(done, @offered.size) {
        if is_in_level(row, @stride) and @model.is_best(row, @offered[at], cost) {
          stack.has(@offered[at])
        }
      }
    }
}

spec fn Sieve.holds(self, done: Int, stack: [Int]) -> Bool {
  @is_drawn(done, stack) and @keeps_allowed(done, stack)
}

// The level's rows from `low` to `high` may all have the columns from `first` to `last`.
spec fn Sieve.allows(self, low: Int, high: Int, first: Int, last: Int) -> Bool {
  opaque

  every at in low..high + 1 {
    @model.allows(@row(at), first) and @model.allows(@row(at), last)
  }
}

proof fn corners_are_enough(sieve: Sieve, low: Int, high: Int, first: Int, last: Int) {
  require sieve.is_valid(), 0 <= low <= high, sieve.row(high) < sieve.model.ranges.size
  require sieve.model.columns.start <= first <= last < sieve.model.columns.end
  require sieve.model.ranges[sieve.row(high)].start <= first,
    last < sieve.model.ranges[sieve.row(low)].end
  claim sieve.allows(low, high, first, last)
}

proof fn window_allows(sieve: Sieve, window: Window, first: Int, last: Int, at: Int) {
  require sieve.allows(window.floor, window.ceiling, first, last),
    window.floor <= at <= window.ceiling
  claim sieve.model.allows(sieve.row(at), first), sieve.model.allows(sieve.row(at), last)
}

// The next column has beaten the entries from `top` up, and has yet to meet those below.
spec fn Sieve.sinks(self, done: Int, columns: [Size], top: Int) -> Bool {
  require 0 <= done < @offered.size, 0 <= top <= columns.size

  @holds(done, columns[..top]) and if top == 0 { @holds(done + 1, [@offered[done]]) }
}

spec fn Sieve.sinks_best<Cost: Ordered + Plain, E>(
  self,
  done: Int,
  columns: [Size],
  top: Int,
  cost: fn(Int, Size) -> Cost? fails E,
) -> Bool {
  require 0 <= done < @offered.size, 0 <= top <= columns.size

  @keeps_best(done, columns[..top], cost)
    and if top == 0 { @keeps_best(done + 1, [@offered[done]], cost) }
}

spec fn Stack.has_best<proving, Cost: Ordered + Plain, E>(
  self,
  sieve: Sieve,
  done: Int,
  cost: fn(Int, Size) -> Cost? fails E,
) -> Bool {
  sieve.has_prices(@top + 1, @columns, @costs, cost)
    and sieve.keeps_best(done, @columns[..@top + 1], cost)
}

proof fn stack_is_in_order(sieve: Sieve, done: Int, stack: [Int], low: Int, at: Int) {
  require sieve.is_valid(), sieve.is_drawn(done, stack)
  require 0 <= done < sieve.offered.size, 0 <= low <= at < stack.size
  claim sieve.model.columns.start
    <= stack[low]
    <= stack[at]
    < sieve.offered[done]
    < sieve.model.columns.end
}

proof fn columns_are_in_order(model: Model, columns: [Int], low: Int, high: Int) {
  require model.admits(columns), 0 <= low <= high < columns.size
  claim model.columns.start <= columns[low] <= columns[high] < model.columns.end
  claim low == high or columns[low] < columns[high]
}

// Each allowed entry has its cost in its own row beside it.
spec fn Sieve.has_prices<Cost: Ordered + Plain, E>(
  self,
  size: Int,
  columns: [Size],
  costs: [Cost],
  cost: fn(Int, Size) -> Cost? fails E,
) -> Bool {
  size <= min(columns.size, costs.size)
    and every at in 0..size { @is_price(at, columns[at], costs[at], cost) }
}

spec fn Sieve.is_price<Cost: Ordered + Plain, E>(
  self,
  at: Int,
  column: Int,
  price: Cost,
  cost: fn(Int, Size) -> Cost? fails E,
) -> Bool {
  opaque

  if @model.allows(@row(at), column) { is_priced(@row(at), column, price, cost) }
}

spec fn Stack.suits(self, sieve: Sieve) -> Bool {
  sieve.is_valid()
    and @stride == sieve.stride
    and sieve.is_filled_by(@columns.size)
    and @top < @columns.size <= @costs.size
    and (@blank is not none or sieve.model.allows_all())
}

spec fn Stack.has_shape_of(self, other: Stack<proving, Cost>) -> Bool {
  @top < @columns.size
    and @columns.size == other.columns.size
    and @costs.size == other.costs.size
    and @stride == other.stride
    and (@blank is none) == (other.blank is none)
}

// What may be done once the next column has been compared with the top of the stack.
spec fn Sieve.goes_on(self, done: Int, stack: [Int], wins: Bool) -> Bool {
  require 0 <= done < @offered.size, stack.size > 0

  if wins {
    @holds(done, stack[..stack.size - 1])
      and if stack.size == 1 { @holds(done + 1, [@offered[done]]) }
  } else {
    @holds(done + 1, stack + [@offered[done]])
      and if @is_filled_by(stack.size) { @holds(done + 1, stack) }
  }
}

proof fn compared(sieve: Sieve, done: Int, stack: [Int], wins: Bool) {
  spec top = stack.size - 1

  require sieve.is_valid(), 0 <= done < sieve.offered.size, top >= 0, sieve.holds(done, stack)
  require 0 <= sieve.row(top) < sieve.model.ranges.size
  require is_fair(sieve.model.ranges[sieve.row(top)], stack[top], sieve.offered[done], wins)

  claim sieve.goes_on(done, stack, wins)
}

spec fn Sieve.goes_on_with_best<Cost: Ordered + Plain, E>(
  self,
  done: Int,
  stack: [Int],
  wins: Bool,
  cost: fn(Int, Size) -> Cost? fails E,
) -> Bool {
  require 0 <= done < @offered.size, stack.size > 0

  if wins {
    @keeps_best(done, stack[..stack.size - 1], cost)
      and if stack.size == 1 { @keeps_best(done + 1, [@offered[done]], cost) }
  } else {
    @keeps_best(done + 1, stack + [@offered[done]], cost)
      and if @is_filled_by(stack.size) { @keeps_best(done + 1, stack, cost) }
  }
}

// `prices` has those of the top of the stack and of the next column.
proof fn compared_costs<Cost: Ordered + Plain, E>(
  sieve: Sieve,
  done: Int,
  stack: [Int],
  prices: (Cost, Cost),
  wins: Bool,
  cost: fn(Int, Size) -> Cost? fails E,
) {
  spec top = stack.size - 1
  spec (row, holder, column) = (sieve.row(top), stack[top], sieve.offered[done])

  require sieve.is_valid(), 0 <= done < sieve.offered.size, top >= 0, sieve.is_drawn(done, stack)
  require sieve.model.is_monotone(cost), sieve.keeps_best(done, stack, cost)
  require 0 <= row < sieve.model.ranges.size, is_fair(sieve.model.ranges[row], holder, column, wins)
  require sieve.is_price(top, holder, prices.0, cost), sieve.is_price(top, column, prices.1, cost)
  require if sieve.model.allows(row, holder) and sieve.model.allows(row, column) {
    wins == (prices.1 < prices.0)
  }

  claim sieve.goes_on_with_best(done, stack, wins, cost)

  loser_is_ruled_out(sieve.model, row, holder, column, wins, cost)
}

proof fn first_column(sieve: Sieve, stack: [Int]) {
  require sieve.is_valid(), sieve.model.is_served(sieve.stride, sieve.offered)
  require stack == [sieve.offered[0]]
  claim sieve.holds(1, stack)
}

proof fn best_are_kept<Cost: Ordered + Plain, E>(
  sieve: Sieve,
  stack: [Int],
  cost: fn(Int, Size) -> Cost? fails E,
) {
  require sieve.keeps_best(sieve.offered.size, stack, cost)
  require sieve.model.has_best(sieve.stride, sieve.offered, cost)
  claim sieve.model.has_best(sieve.stride, stack, cost)
}

spec fn column_count(levels: [Level]) -> Int { levels.sum(level => level.size) }

// Each level serves its rows, with some of the columns of the level before.
spec fn Model.has_levels(self, levels: [Level]) -> Bool {
  0 < levels.size <= 57 and every depth in 0..levels.size { @is_level(levels, depth) }
}

spec fn Model.is_level(self, levels: [Level], depth: Int) -> Bool {
  require 0 <= depth < levels.size <= 57

  @admits(levels[depth].columns())
    and @is_served(1 << depth, levels[depth].columns())
    and (depth == 0 or is_part_of(levels[depth].columns(), levels[depth - 1].columns()))
}

spec fn Model.levels_have_best<Cost: Ordered + Plain, E>(
  self,
  levels: [Level],
  cost: fn(Int, Size) -> Cost? fails E,
) -> Bool {
  levels.size <= 57
    and every depth, level in levels { @has_best(1 << depth, level.columns(), cost) }
}

proof fn rows_in_level(rows: Size, depth: Int) {
  require 0 <= depth < rows.bit_width()
  claim depth < 57 and rows >> depth > 0 and 2 * (rows >> (depth + 1)) <= rows >> depth
  claim (rows >> depth) * (1 << depth) <= rows < ((rows >> depth) + 1) * (1 << depth)
  claim if depth + 1 == rows.bit_width() { rows >> depth == 1 }
}

proof fn all_columns_serve(model: Model, all: Level) {
  require model.is_valid(), all.kept is none
  require all.first == model.columns.start, all.first + all.size == model.columns.end
  claim model.admits(all.columns()) and model.is_served(1, all.columns())

  prove every range in model.ranges { reaches(all.columns(), range) } by {
    prove is_in(all.columns()[max(range.start - all.first, 0)], range)
  }
}

proof fn all_columns_have_best<Cost: Ordered + Plain, E>(
  model: Model,
  all: Level,
  cost: fn(Int, Size) -> Cost? fails E,
) {
  require all.kept is none,
    all.first == model.columns.start,
    all.first + all.size == model.columns.end
  claim model.has_best(1, all.columns(), cost)

  prove every column in all.first..model.columns.end { all.columns().has(column) } by {
    prove all.columns()[column - all.first] == column
  }
}

proof fn add_level(model: Model, levels: [Level], level: Level) {
  spec depth = levels.size

  require depth < 57, model.admits(level.columns()), model.is_served(1 << depth, level.columns())
  require if depth > 0 {
    model.has_levels(levels)
      and (level.columns() == levels[depth - 1].columns()
        or is_part_of(level.columns(), levels[depth - 1].columns()))
  }

  claim model.has_levels(levels + [level]), model.is_served(1 << (depth + 1), level.columns())
}

proof fn add_level_with_best<Cost: Ordered + Plain, E>(
  model: Model,
  levels: [Level],
  level: Level,
  cost: fn(Int, Size) -> Cost? fails E,
) {
  spec depth = levels.size

  require depth < 57,
    model.levels_have_best(levels, cost),
    model.has_best(1 << depth, level.columns(), cost)

  claim model.levels_have_best(levels + [level], cost)
  claim model.has_best(1 << (depth + 1), level.columns(), cost)
}

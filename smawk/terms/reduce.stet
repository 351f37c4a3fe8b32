// The terms of the claims about dropping columns.

part of smawk

// One level's work: the rows that it has, and the columns that it's offered.
spec data Sieve { model: Model, stride: Int, offered: List<Int> }

spec fn Sieve.is_valid(self) -> Bool {
  @model.is_valid() and 0 < @stride <= @model.ranges.size and @model.admits(@offered)
}

spec fn Sieve.row(self, at: Int) -> Int { level_row(@stride, at) }

// The stack has room for one column for each of the level's rows.
spec fn Sieve.is_filled_by(self, size: Int) -> Bool {
  @row(size - 1) < @model.ranges.size <= @row(size)
}

// The stack has some of the first `done` columns, in order.
spec fn Sieve.is_drawn(self, done: Int, stack: [Int]) -> Bool {
  opaque

  0 <= done <= @offered.size and is_rising(stack) and every column in stack {
    @offered.has(column) and (done == @offered.size or column < @offered[done])
  }
}

// Each entry lost to the one below it, and every row may have one of them, or else a column that's
// still to come.
spec fn Sieve.keeps_allowed(self, done: Int, stack: [Int]) -> Bool {
  opaque

  (every at in 1..stack.size {
    @model.stands_in(@row(at - 1), stack[at - 1], stack[at], false)
  })
    and every row, range in @model.ranges {
      if is_in_level(row, @stride) {
        reaches(stack, range)
          or any at in max(done, 0)..@offered.size { is_in(@offered[at], range) }
      }
    }
}

// No entry is the best of a row before its own, and no row's best column has been dropped.
spec fn Sieve.keeps_best<Cost: Ordered + Plain, E>(
  self,
  done: Int,
  stack: [Int],
  cost: fn(Int, Size) -> Cost? fails E,
) -> Bool {
  opaque

  (every at in 1..stack.size { @model.is_ruled_out(stack[at], 0, @row(at - 1), cost) })
    and every row in 0..@model.ranges.size {
      every at in 0..min(done, @offered.size) {
        if is_in_level(row, @stride) and @model.is_best(row, @offered[at], cost) {
          stack.has(@offered[at])
        }
      }
    }
}

spec fn Sieve.holds(self, done: Int, stack: [Int]) -> Bool {
  @is_drawn(done, stack) and @keeps_allowed(done, stack)
}

// The level's rows from `low` to `high` may all have the columns from `first` to `last`.
spec fn Sieve.allows(self, low: Int, high: Int, first: Int, last: Int) -> Bool {
  opaque

  every at in low..high + 1 {
    @model.allows(@row(at), first) and @model.allows(@row(at), last)
  }
}

// The next column has beaten the entries from `top` up, and has yet to meet those below.
spec fn Sieve.sinks(self, done: Int, columns: [Size], top: Int) -> Bool {
  require 0 <= done < @offered.size, 0 <= top <= columns.size

  @holds(done, columns[..top]) and if top == 0 { @holds(done + 1, [@offered[done]]) }
}

spec fn Sieve.sinks_best<Cost: Ordered + Plain, E>(
  self,
  done: Int,
  columns: [Size],
  top: Int,
  cost: fn(Int, Size) -> Cost? fails E,
) -> Bool {
  require 0 <= done < @offered.size, 0 <= top <= columns.size

  @keeps_best(done, columns[..top], cost)
    and if top == 0 { @keeps_best(done + 1, [@offered[done]], cost) }
}

spec fn Stack.has_best<proving, Cost: Ordered + Plain, E>(
  self,
  sieve: Sieve,
  done: Int,
  cost: fn(Int, Size) -> Cost? fails E,
) -> Bool {
  sieve.has_prices(@top + 1, @columns, @costs, cost)
    and sieve.keeps_best(done, @columns[..@top + 1], cost)
}

// Each allowed entry has its cost in its own row beside it.
spec fn Sieve.has_prices<Cost: Ordered + Plain, E>(
  self,
  size: Int,
  columns: [Size],
  costs: [Cost],
  cost: fn(Int, Size) -> Cost? fails E,
) -> Bool {
  size <= min(columns.size, costs.size)
    and every at in 0..size { @is_price(at, columns[at], costs[at], cost) }
}

spec fn Sieve.is_price<Cost: Ordered + Plain, E>(
  self,
  at: Int,
  column: Int,
  price: Cost,
  cost: fn(Int, Size) -> Cost? fails E,
) -> Bool {
  opaque

  if @model.allows(@row(at), column) { is_priced(@row(at), column, price, cost) }
}

spec fn Stack.suits(self, sieve: Sieve) -> Bool {
  sieve.is_valid()
    and @stride == sieve.stride
    and sieve.is_filled_by(@columns.size)
    and @top < @columns.size <= @costs.size
    and (@blank is not none or sieve.model.allows_all())
}

spec fn Stack.has_shape_of(self, other: Stack<proving, Cost>) -> Bool {
  @top < @columns.size
    and @columns.size == other.columns.size
    and @costs.size == other.costs.size
    and @stride == other.stride
    and (@blank is none) == (other.blank is none)
}

// What may be done once the next column has been compared with the top of the stack.
spec fn Sieve.goes_on(self, done: Int, stack: [Int], wins: Bool) -> Bool {
  require 0 <= done < @offered.size, stack.size > 0

  if wins {
    @holds(done, stack[..stack.size - 1])
      and if stack.size == 1 { @holds(done + 1, [@offered[done]]) }
  } else {
    @holds(done + 1, stack + [@offered[done]])
      and if @is_filled_by(stack.size) { @holds(done + 1, stack) }
  }
}

spec fn Sieve.goes_on_with_best<Cost: Ordered + Plain, E>(
  self,
  done: Int,
  stack: [Int],
  wins: Bool,
  cost: fn(Int, Size) -> Cost? fails E,
) -> Bool {
  require 0 <= done < @offered.size, stack.size > 0

  if wins {
    @keeps_best(done, stack[..stack.size - 1], cost)
      and if stack.size == 1 { @keeps_best(done + 1, [@offered[done]], cost) }
  } else {
    @keeps_best(done + 1, stack + [@offered[done]], cost)
      and if @is_filled_by(stack.size) { @keeps_best(done + 1, stack, cost) }
  }
}

spec fn column_count(levels: [Level]) -> Int { levels.sum(level => level.size) }

// Each level serves its rows, with some of the columns of the level before.
spec fn Model.has_levels(self, levels: [Level]) -> Bool {
  0 < levels.size <= 57 and every depth in 0..levels.size { @is_level(levels, depth) }
}

spec fn Model.is_level(self, levels: [Level], depth: Int) -> Bool {
  require 0 <= depth < levels.size <= 57

  @admits(levels[depth].columns())
    and @is_served(1 << depth, levels[depth].columns())
    and (depth == 0 or is_part_of(levels[depth].columns(), levels[depth - 1].columns()))
}

spec fn Model.levels_have_best<Cost: Ordered + Plain, E>(
  self,
  levels: [Level],
  cost: fn(Int, Size) -> Cost? fails E,
) -> Bool {
  levels.size <= 57
    and every depth, level in levels { @has_best(1 << depth, level.columns(), cost) }
}

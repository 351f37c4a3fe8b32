// The terms of the claims about answering a level's own rows.

part of smawk

// One level's work on some rows: its columns, and the position among them at which it starts.
spec data Pass { model: Model, rows: Rows, columns: List<Int>, first: Int }

spec fn Rows.row(self, at: Int) -> Int { @first + at * @spacing }

// These are either a block's rows, or the last row of every block.
spec fn Rows.fit(self, size: Int, model: Model) -> Bool {
  size > 0
    and @row(size - 1) < model.ranges.size
    and if @spacing == 1 {
      is_in_level(@first - 1, @step)
    } else {
      @spacing == block_size and @first == block_size - 1
    }
}

// The level has this row, and the next level doesn't.
spec fn is_own(at: Int, step: Int) -> Bool {
  is_in_level(at, step) and not is_in_level(at, 2 * step)
}

spec fn own_count(size: Int, step: Int) -> Int {
  opaque

  if step > 0 { (size + step) / (2 * step) } else { 0 }
}

// Every `step`th row has an allowed one of the columns, and they never move backward.
spec fn Model.is_filled<Cost: Plain>(
  self,
  first: Int,
  spacing: Int,
  step: Int,
  columns: [Int],
  minima: [Match<Cost>],
) -> Bool {
  opaque

  (every at, found in minima {
    if is_in_level(at, step) {
      columns.has(found.partner) and @allows(first + at * spacing, found.partner)
    }
  })
    and every later in 0..minima.size {
      every at in 0..later {
        if is_in_level(at, step) and is_in_level(later, step) {
          minima[at].partner <= minima[later].partner
        }
      }
    }
}

spec fn Pass.is_filled<Cost: Plain>(self, step: Int, minima: [Match<Cost>]) -> Bool {
  @model.is_filled(@rows.first, @rows.spacing, step, @columns, minima)
}

spec fn start_from<Cost: Plain>(column: Int, step: Int, minima: [Match<Cost>]) -> Bool {
  opaque

  every at, found in minima {
    if is_in_level(at, step) { found.partner >= column }
  }
}

// It starts at its first column, or else at the answer of the row before these.
spec fn Pass.can_start<Cost: Plain>(self, minima: [Match<Cost>]) -> Bool {
  @model.is_valid()
    and @model.admits(@columns)
    and 0 <= @first < @columns.size
    and @rows.fit(minima.size, @model)
    and @model.is_served(@rows.spacing * @rows.step, @columns)
    and @is_filled(2 * @rows.step, minima)
    and if @first > 0 {
      @model.allows(@rows.first - 1, @columns[@first])
        and start_from(@columns[@first], 2 * @rows.step, minima)
    }
}

spec fn Model.answers<Cost: Ordered + Plain, E>(
  self,
  first: Int,
  spacing: Int,
  step: Int,
  minima: [Match<Cost>],
  cost: fn(Int, Size) -> Cost? fails E,
) -> Bool {
  opaque

  every at, found in minima {
    if is_in_level(at, step) { @is_answer(first + at * spacing, found, cost) }
  }
}

spec fn Pass.is_sound<Cost: Ordered + Plain, E>(
  self,
  minima: [Match<Cost>],
  cost: fn(Int, Size) -> Cost? fails E,
) -> Bool {
  @model.answers(@rows.first, @rows.spacing, 2 * @rows.step, minima, cost)
    and if @model.is_monotone(cost) {
      @model.has_best(@rows.spacing * @rows.step, @columns, cost)
        and if 0 < @first < @columns.size {
          @model.is_best(@rows.first - 1, @columns[@first], cost)
        }
    }
}

// An own row looks at the columns from `low` to `high`.
spec fn Pass.low<Cost: Plain>(self, minima: [Match<Cost>], at: Int) -> Int {
  if minima.get(at - @rows.step) is some(above) {
    above.partner
  } else {
    @columns.get(@first) else 0
  }
}

spec fn Pass.high<Cost: Plain>(self, minima: [Match<Cost>], at: Int) -> Int {
  if minima.get(at + @rows.step) is some(below) { below.partner } else { @columns.last() else 0 }
}

// The row may have one of the columns from `low` to `high`.
spec fn Model.can_scan(self, row: Int, columns: [Int], low: Int, high: Int) -> Bool {
  0 <= row < @ranges.size
    and low <= high
    and columns.has(low)
    and columns.has(high)
    and low < @ranges[row].end
    and high >= @ranges[row].start
    and reaches(columns, @ranges[row])
}

spec fn Model.is_pick(self, row: Int, columns: [Int], low: Int, high: Int, column: Int) -> Bool {
  low <= column <= high and columns.has(column) and @allows(row, column)
}

spec fn Model.hides_best<Cost: Ordered + Plain, E>(
  self,
  row: Int,
  columns: [Int],
  low: Int,
  high: Int,
  cost: fn(Int, Size) -> Cost? fails E,
) -> Bool {
  opaque

  every best in 0..@columns.end {
    if @is_best(row, best, cost) { low <= best <= high and columns.has(best) }
  }
}

// If a scan has got as far as the row's best column, that's the one that it holds.
spec fn Model.is_holding<Cost: Ordered + Plain, E>(
  self,
  row: Int,
  reached: Int,
  holder: Int,
  cost: fn(Int, Size) -> Cost? fails E,
) -> Bool {
  opaque

  every best in 0..reached + 1 {
    if @is_best(row, best, cost) { holder == best }
  }
}

// The own rows before `done` have picked a column, and the other rows are as they were.
spec fn Pass.has_picked<Cost: Plain>(
  self,
  was: [Match<Cost>],
  now: [Match<Cost>],
  done: Int,
) -> Bool {
  opaque

  now.size == was.size and every at, found in now {
    if at < done and is_own(at, @rows.step) {
      @model.is_pick(@rows.row(at), @columns, @low(was, at), @high(was, at), found.partner)
    } else {
      identical(found, was[at])
    }
  }
}

spec fn Pass.has_answered<Cost: Ordered + Plain, E>(
  self,
  minima: [Match<Cost>],
  done: Int,
  cost: fn(Int, Size) -> Cost? fails E,
) -> Bool {
  opaque

  every at, found in minima {
    if at < done and is_own(at, @rows.step) { @model.is_answer(@rows.row(at), found, cost) }
  }
}

// Of two rows in the level, the earlier one looks at no later columns.
spec fn Pass.least<Cost: Plain>(self, minima: [Match<Cost>], at: Int) -> Int {
  require 0 <= at < minima.size

  if is_own(at, @rows.step) { @low(minima, at) } else { minima[at].partner }
}

spec fn Pass.most<Cost: Plain>(self, minima: [Match<Cost>], at: Int) -> Int {
  require 0 <= at < minima.size

  if is_own(at, @rows.step) { @high(minima, at) } else { minima[at].partner }
}

// What a pass leaves, having stopped at `cursor`.
spec fn Pass.is_done<Cost: Plain>(
  self,
  was: [Match<Cost>],
  now: [Match<Cost>],
  cursor: Int,
) -> Bool {
  0 <= @first <= cursor < @columns.size
    and now.size == was.size > 0
    and @is_filled(@rows.step, now)
    and start_from(@columns[@first], @rows.step, now)
    and if is_in_level(was.size - 1, 2 * @rows.step) {
      identical(now[was.size - 1], was[was.size - 1])
        and @columns[cursor] == was[was.size - 1].partner
    }
}

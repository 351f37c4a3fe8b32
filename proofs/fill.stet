// Why each of a level's own rows finds its answer between those of its neighbors.

part of smawk

// One level's work on some rows: its columns, and the position among them at which it starts.
spec data Pass { model: Model, rows: Rows, columns: List<Int>, first: Int }

spec fn Rows.row(self, at: Int) -> Int { @first + at * @spacing }

// These are either a block's rows, or the last row of every block.
spec fn Rows.fit(self, size: Int, model: Model) -> Bool {
  size > 0
    and @row(size - 1) < model.ranges.size
    and if @spacing == 1 {
      is_in_level(@first - 1, @step)
    } else {
      @spacing == block_size and @first == block_size - 1
    }
}

// The level has this row, and the next level doesn't.
spec fn is_own(at: Int, step: Int) -> Bool {
  is_in_level(at, step) and not is_in_level(at, 2 * step)
}

spec fn own_count(size: Int, step: Int) -> Int {
  opaque

  if step > 0 { (size + step) / (2 * step) } else { 0 }
}

proof fn first_own_row(step: Int, size: Int) {
  require step > 0, size >= 0
  claim is_own(step - 1, step), is_in_level(-1, step), is_in_level(-1, 2 * step)
  claim own_count(step - 1, step) == 0 <= own_count(size, step)
}

proof fn next_own_row(at: Int, step: Int) {
  require is_own(at, step), at >= 0
  claim at == step - 1 or at >= 3 * step - 1
  claim step > 0 and is_own(at + 2 * step, step)
  claim is_in_level(at - step, 2 * step) and is_in_level(at + step, 2 * step)
  claim is_in_level(at - step, step) and is_in_level(at + step, step)
}

proof fn own_rows_add_up(at: Int, step: Int, size: Int) {
  require is_own(at, step), 0 <= at < size
  claim own_count(at + 2 * step, step) == own_count(at, step) + 1 <= own_count(size, step)
}

// Every `step`th row has an allowed one of the columns, and they never move backward.
spec fn Model.is_filled<Cost: Plain>(
  self,
  first: Int,
  spacing: Int,
  step: Int,
  columns: [Int],
  minima: [Match<Cost>],
) -> Bool {
  opaque

  (every at, found in minima {
    if is_in_level(at, step) {
      columns.has(found.partner) and @allows(first + at * spacing, found.partner)
    }
  })
    and every later in 0..minima.size {
      every at in 0..later {
        if is_in_level(at, step) and is_in_level(later, step) {
          minima[at].partner <= minima[later].partner
        }
      }
    }
}

spec fn Pass.is_filled<Cost: Plain>(self, step: Int, minima: [Match<Cost>]) -> Bool {
  @model.is_filled(@rows.first, @rows.spacing, step, @columns, minima)
}

spec fn start_from<Cost: Plain>(column: Int, step: Int, minima: [Match<Cost>]) -> Bool {
  opaque

  every at, found in minima {
    if is_in_level(at, step) { found.partner >= column }
  }
}

// It starts at its first column, or else at the answer of the row before these.
spec fn Pass.can_start<Cost: Plain>(self, minima: [Match<Cost>]) -> Bool {
  @model.is_valid()
    and @model.admits(@columns)
    and 0 <= @first < @columns.size
    and @rows.fit(minima.size, @model)
    and @model.is_served(@rows.spacing * @rows.step, @columns)
    and @is_filled(2 * @rows.step, minima)
    and if @first > 0 {
      @model.allows(@rows.first - 1, @columns[@first])
        and start_from(@columns[@first], 2 * @rows.step, minima)
    }
}

spec fn Model.answers<Cost: Ordered + Plain, E>(
  self,
  first: Int,
  spacing: Int,
  step: Int,
  minima: [Match<Cost>],
  cost: fn(Int, Size) -> Cost? fails E,
) -> Bool {
  opaque

  every at, found in minima {
    if is_in_level(at, step) { @is_answer(first + at * spacing, found, cost) }
  }
}

spec fn Pass.is_sound<Cost: Ordered + Plain, E>(
  self,
  minima: [Match<Cost>],
  cost: fn(Int, Size) -> Cost? fails E,
) -> Bool {
  @model.answers(@rows.first, @rows.spacing, 2 * @rows.step, minima, cost)
    and if @model.is_monotone(cost) {
      @model.has_best(@rows.spacing * @rows.step, @columns, cost)
        and if 0 < @first < @columns.size {
          @model.is_best(@rows.first - 1, @columns[@first], cost)
        }
    }
}

// An own row looks at the columns from `low` to `high`.
spec fn Pass.low<Cost: Plain>(self, minima: [Match<Cost>], at: Int) -> Int {
  if minima.get(at - @rows.step) is some(above) {
    above.partner
  } else {
    @columns.get(@first) else 0
  }
}

spec fn Pass.high<Cost: Plain>(self, minima: [Match<Cost>], at: Int) -> Int {
  if minima.get(at + @rows.step) is some(below) { below.partner } else { @columns.last() else 0 }
}

// The row may have one of the columns from `low` to `high`.
spec fn Model.can_scan(self, row: Int, columns: [Int], low: Int, high: Int) -> Bool {
  0 <= row < @ranges.size
    and low <= high
    and columns.has(low)
    and columns.has(high)
    and low < @ranges[row].end
    and high >= @ranges[row].start
    and reaches(columns, @ranges[row])
}

spec fn Model.is_pick(self, row: Int, columns: [Int], low: Int, high: Int, column: Int) -> Bool {
  low <= column <= high and columns.has(column) and @allows(row, column)
}

spec fn Model.hides_best<Cost: Ordered + Plain, E>(
  self,
  row: Int,
  columns: [Int],
  low: Int,
  high: Int,
  cost: fn(Int, Size) -> Cost? fails E,
) -> Bool {
  opaque

  every best in 0..@columns.end {
    if @is_best(row, best, cost) { low <= best <= high and columns.has(best) }
  }
}

proof fn own_row_can_scan<Cost: Plain>(pass: Pass, minima: [Match<Cost>], at: Int) {
  spec (rows, model) = (pass.rows, pass.model)

  require pass.can_start(minima), 0 <= at < minima.size, is_own(at, rows.step)

  claim model.can_scan(rows.row(at), pass.columns, pass.low(minima, at), pass.high(minima, at))
  claim pass.low(minima, at) >= pass.columns[pass.first]

  prove reaches(pass.columns, model.ranges[rows.row(at)])
}

proof fn own_row_hides_best<Cost: Ordered + Plain, E>(
  pass: Pass,
  minima: [Match<Cost>],
  at: Int,
  cost: fn(Int, Size) -> Cost? fails E,
) {
  spec (rows, model) = (pass.rows, pass.model)
  spec (row, low, high) = (rows.row(at), pass.low(minima, at), pass.high(minima, at))

  require pass.can_start(minima), 0 <= at < minima.size, is_own(at, rows.step)
  require pass.is_sound(minima, cost), model.is_monotone(cost)

  claim model.hides_best(row, pass.columns, low, high, cost)

  next_own_row(at, rows.step)

  prove every best in 0..model.columns.end {
    if model.is_best(row, best, cost) { low <= best <= high and pass.columns.has(best) }
  } by {
    if at >= rows.step {
      best_moves_forward(model, rows.row(at - rows.step), row, low, best, cost)
    } else if pass.first > 0 {}

    if at + rows.step < minima.size {
      best_moves_forward(model, row, rows.row(at + rows.step), best, high, cost)
    }
  }
}

// No column lies between these two.
proof fn next_column(model: Model, columns: [Int], at: Int, high: Int) {
  require model.admits(columns), 0 <= at < columns.size, columns.has(high), columns[at] < high
  claim at + 1 < columns.size
    and model.columns.start <= columns[at] < columns[at + 1] <= high < model.columns.end
}

// If a scan has got as far as the row's best column, that's the one that it holds.
spec fn Model.is_holding<Cost: Ordered + Plain, E>(
  self,
  row: Int,
  reached: Int,
  holder: Int,
  cost: fn(Int, Size) -> Cost? fails E,
) -> Bool {
  opaque

  every best in 0..reached + 1 {
    if @is_best(row, best, cost) { holder == best }
  }
}

// The scan has passed only forbidden columns, if any.
proof fn scan_starts<Cost: Ordered + Plain, E>(
  model: Model,
  row: Int,
  columns: [Int],
  low: Int,
  high: Int,
  at: Int,
  cost: fn(Int, Size) -> Cost? fails E,
) {
  require model.admits(columns), model.hides_best(row, columns, low, high, cost)
  require 0 <= row < model.ranges.size, 0 <= at < columns.size
  require columns[at] == low or (at > 0 and columns[at - 1] < model.ranges[row].start)
  claim model.is_holding(row, columns[at], columns[at], cost)
}

proof fn scan_goes_on<Cost: Ordered + Plain, E>(
  model: Model,
  row: Int,
  columns: [Int],
  low: Int,
  high: Int,
  at: Int,
  holder: Int,
  wins: Bool,
  cost: fn(Int, Size) -> Cost? fails E,
) {
  require model.admits(columns), model.hides_best(row, columns, low, high, cost)
  require model.is_valid(),
    0 < at < columns.size,
    model.allows(row, holder),
    holder <= columns[at - 1]
  require model.is_holding(row, columns[at - 1], holder, cost)
  require wins == (model.allows(row, columns[at]) and is_cheaper(row, columns[at], holder, cost))
  claim model.is_holding(row, columns[at], if wins { columns[at] } else { holder }, cost)
}

proof fn scan_ends<Cost: Ordered + Plain, E>(
  model: Model,
  row: Int,
  columns: [Int],
  low: Int,
  high: Int,
  holder: Int,
  cost: fn(Int, Size) -> Cost? fails E,
) {
  require model.is_valid(), model.is_monotone(cost), 0 <= row < model.ranges.size
  require model.hides_best(row, columns, low, high, cost), model.is_holding(row, high, holder, cost)
  claim model.is_best(row, holder, cost)

  row_has_best(model, row, cost)
}

// The own rows before `done` have picked a column, and the other rows are as they were.
spec fn Pass.has_picked<Cost: Plain>(
  self,
  was: [Match<Cost>],
  now: [Match<Cost>],
  done: Int,
) -> Bool {
  opaque

  now.size == was.size and every at, found in now {
    if at < done and is_own(at, @rows.step) {
      @model.is_pick(@rows.row(at), @columns, @low(was, at), @high(was, at), found.partner)
    } else {
      identical(found, was[at])
    }
  }
}

spec fn Pass.has_answered<Cost: Ordered + Plain, E>(
  self,
  minima: [Match<Cost>],
  done: Int,
  cost: fn(Int, Size) -> Cost? fails E,
) -> Bool {
  opaque

  every at, found in minima {
    if at < done and is_own(at, @rows.step) { @model.is_answer(@rows.row(at), found, cost) }
  }
}

proof fn pass_starts<Cost: Plain>(pass: Pass, was: [Match<Cost>]) {
  claim pass.has_picked(was, was, pass.rows.step - 1)
}

proof fn nothing_is_answered<Cost: Ordered + Plain, E>(
  pass: Pass,
  was: [Match<Cost>],
  cost: fn(Int, Size) -> Cost? fails E,
) {
  claim pass.has_answered(was, pass.rows.step - 1, cost)
}

proof fn row_picks<Cost: Plain>(
  pass: Pass,
  was: [Match<Cost>],
  now: [Match<Cost>],
  at: Int,
  found: Match<Cost>,
) {
  spec step = pass.rows.step

  require pass.has_picked(was, now, at), 0 <= at < now.size, is_own(at, step)
  require pass.model.is_pick(
    pass.rows.row(at),
    pass.columns,
    pass.low(was, at),
    pass.high(was, at),
    found.partner,
  )

  claim pass.has_picked(was, now.with_item_at(at, found), at + 2 * step)
}

proof fn row_answers<Cost: Ordered + Plain, E>(
  pass: Pass,
  now: [Match<Cost>],
  at: Int,
  found: Match<Cost>,
  cost: fn(Int, Size) -> Cost? fails E,
) {
  spec step = pass.rows.step

  require pass.has_answered(now, at, cost), 0 <= at < now.size, is_own(at, step)
  require pass.model.is_answer(pass.rows.row(at), found, cost)

  claim pass.has_answered(now.with_item_at(at, found), at + 2 * step, cost)
}

// Of two rows in the level, the earlier one looks at no later columns.
spec fn Pass.least<Cost: Plain>(self, minima: [Match<Cost>], at: Int) -> Int {
  require 0 <= at < minima.size

  if is_own(at, @rows.step) { @low(minima, at) } else { minima[at].partner }
}

spec fn Pass.most<Cost: Plain>(self, minima: [Match<Cost>], at: Int) -> Int {
  require 0 <= at < minima.size

  if is_own(at, @rows.step) { @high(minima, at) } else { minima[at].partner }
}

proof fn rows_keep_apart<Cost: Plain>(pass: Pass, minima: [Match<Cost>], at: Int, later: Int) {
  spec step = pass.rows.step

  require pass.is_filled(2 * step, minima), 0 <= at < later < minima.size
  require is_in_level(at, step), is_in_level(later, step)

  claim pass.most(minima, at) <= pass.least(minima, later)
}

proof fn pass_ends<Cost: Plain>(pass: Pass, was: [Match<Cost>], now: [Match<Cost>], done: Int) {
  spec step = pass.rows.step

  require pass.can_start(was), pass.has_picked(was, now, done), done >= was.size

  claim pass.is_filled(step, now), start_from(pass.columns[pass.first], step, now)
  claim now.size == was.size
  claim if is_in_level(was.size - 1, 2 * step) { identical(now[was.size - 1], was[was.size - 1]) }

  // Each answer lies within its row's bounds, which is what keeps the rows in order.
  prove every at, found in now {
    if is_in_level(at, step) {
      pass.least(was, at) <= found.partner <= pass.most(was, at)
        and pass.columns.has(found.partner)
        and pass.model.allows(pass.rows.row(at), found.partner)
    }
  }

  prove every later in 0..now.size {
    every at in 0..later {
      if is_in_level(at, step) and is_in_level(later, step) {
        now[at].partner <= now[later].partner
      }
    }
  } by {
    rows_keep_apart(pass, was, at, later)
  }

  prove every at, found in now {
    if is_in_level(at, step) { found.partner >= pass.columns[pass.first] }
  } by {
    if is_own(at, step) { own_row_can_scan(pass, was, at) }
  }
}

proof fn pass_answers<Cost: Ordered + Plain, E>(
  pass: Pass,
  was: [Match<Cost>],
  now: [Match<Cost>],
  done: Int,
  cost: fn(Int, Size) -> Cost? fails E,
) {
  require pass.has_picked(was, now, done), pass.has_answered(now, done, cost), done >= was.size
  require pass.model.answers(pass.rows.first, pass.rows.spacing, 2 * pass.rows.step, was, cost)
  claim pass.model.answers(pass.rows.first, pass.rows.spacing, pass.rows.step, now, cost)
}

proof fn below_is_unchanged<Cost: Plain>(
  pass: Pass,
  was: [Match<Cost>],
  now: [Match<Cost>],
  at: Int,
) {
  require pass.has_picked(was, now, at)
  claim now.size == was.size and pass.high(now, at) == pass.high(was, at)
}

// What a pass leaves, having stopped at `cursor`.
spec fn Pass.is_done<Cost: Plain>(
  self,
  was: [Match<Cost>],
  now: [Match<Cost>],
  cursor: Int,
) -> Bool {
  0 <= @first <= cursor < @columns.size
    and now.size == was.size > 0
    and @is_filled(@rows.step, now)
    and start_from(@columns[@first], @rows.step, now)
    and if is_in_level(was.size - 1, 2 * @rows.step) {
      identical(now[was.size - 1], was[was.size - 1])
        and @columns[cursor] == was[was.size - 1].partner
    }
}

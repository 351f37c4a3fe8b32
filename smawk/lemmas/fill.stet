// Why each of a level's own rows finds its answer between those of its neighbors.

part of smawk

proof fn first_own_row(step: Int, size: Int) {
  require step > 0, size >= 0
  claim is_own(step - 1, step), is_in_level(-1, step), is_in_level(-1, 2 * step)
  claim own_count(step - 1, step) == 0 <= own_count(size, step)
}

proof fn next_own_row(at: Int, step: Int) {
  require is_own(at, step), at >= 0
  claim at == step - 1 or at >= 3 * step - 1
  claim step > 0 and is_own(at + 2 * step, step)
  claim is_in_level(at - step, 2 * step) and is_in_level(at + step, 2 * step)
  claim is_in_level(at - step, step) and is_in_level(at + step, step)
}

proof fn own_rows_add_up(at: Int, step: Int, size: Int) {
  require is_own(at, step), 0 <= at < size
  claim own_count(at + 2 * step, step) == own_count(at, step) + 1 <= own_count(size, step)
}

proof fn own_row_can_scan<Cost: Plain>(pass: Pass, minima: [Match<Cost>], at: Int) {
  spec (rows, model) = (pass.rows, pass.model)

  require pass.can_start(minima), 0 <= at < minima.size, is_own(at, rows.step)

  claim model.can_scan(rows.row(at), pass.columns, pass.low(minima, at), pass.high(minima, at))
  claim pass.low(minima, at) >= pass.columns[pass.first]

  prove reaches(pass.columns, model.ranges[rows.row(at)])
}

proof fn own_row_hides_best<Cost: Ordered + Plain, E>(
  pass: Pass,
  minima: [Match<Cost>],
  at: Int,
  cost: fn(Int, Size) -> Cost? fails E,
) {
  spec (rows, model) = (pass.rows, pass.model)
  spec (row, low, high) = (rows.row(at), pass.low(minima, at), pass.high(minima, at))

  require pass.can_start(minima), 0 <= at < minima.size, is_own(at, rows.step)
  require pass.is_sound(minima, cost), model.is_monotone(cost)

  claim model.hides_best(row, pass.columns, low, high, cost)

  next_own_row(at, rows.step)

  prove every best in 0..model.columns.end {
    if model.is_best(row, best, cost) { low <= best <= high and pass.columns.has(best) }
  } by {
    if at >= rows.step {
      best_moves_forward(model, rows.row(at - rows.step), row, low, best, cost)
    } else if pass.first > 0 {}

    if at + rows.step < minima.size {
      best_moves_forward(model, row, rows.row(at + rows.step), best, high, cost)
    }
  }
}

// No column lies between these two.
proof fn next_column(model: Model, columns: [Int], at: Int, high: Int) {
  require model.admits(columns), 0 <= at < columns.size, columns.has(high), columns[at] < high
  claim at + 1 < columns.size
    and model.columns.start <= columns[at] < columns[at + 1] <= high < model.columns.end
}

// The scan has passed only forbidden columns, if any.
proof fn scan_starts<Cost: Ordered + Plain, E>(
  model: Model,
  row: Int,
  columns: [Int],
  low: Int,
  high: Int,
  at: Int,
  cost: fn(Int, Size) -> Cost? fails E,
) {
  require model.admits(columns), model.hides_best(row, columns, low, high, cost)
  require 0 <= row < model.ranges.size, 0 <= at < columns.size
  require columns[at] == low or (at > 0 and columns[at - 1] < model.ranges[row].start)
  claim model.is_holding(row, columns[at], columns[at], cost)
}

proof fn scan_goes_on<Cost: Ordered + Plain, E>(
  model: Model,
  row: Int,
  columns: [Int],
  low: Int,
  high: Int,
  at: Int,
  holder: Int,
  wins: Bool,
  cost: fn(Int, Size) -> Cost? fails E,
) {
  require model.admits(columns), model.hides_best(row, columns, low, high, cost)
  require model.is_valid(),
    0 < at < columns.size,
    model.allows(row, holder),
    holder <= columns[at - 1]
  require model.is_holding(row, columns[at - 1], holder, cost)
  require wins == (model.allows(row, columns[at]) and is_cheaper(row, columns[at], holder, cost))
  claim model.is_holding(row, columns[at], if wins { columns[at] } else { holder }, cost)
}

proof fn scan_ends<Cost: Ordered + Plain, E>(
  model: Model,
  row: Int,
  columns: [Int],
  low: Int,
  high: Int,
  holder: Int,
  cost: fn(Int, Size) -> Cost? fails E,
) {
  require model.is_valid(), model.is_monotone(cost), 0 <= row < model.ranges.size
  require model.hides_best(row, columns, low, high, cost), model.is_holding(row, high, holder, cost)
  claim model.is_best(row, holder, cost)

  row_has_best(model, row, cost)
}

proof fn pass_starts<Cost: Plain>(pass: Pass, was: [Match<Cost>]) {
  claim pass.has_picked(was, was, pass.rows.step - 1)
}

proof fn nothing_is_answered<Cost: Ordered + Plain, E>(
  pass: Pass,
  was: [Match<Cost>],
  cost: fn(Int, Size) -> Cost? fails E,
) {
  claim pass.has_answered(was, pass.rows.step - 1, cost)
}

proof fn row_picks<Cost: Plain>(
  pass: Pass,
  was: [Match<Cost>],
  now: [Match<Cost>],
  at: Int,
  found: Match<Cost>,
) {
  spec step = pass.rows.step

  require pass.has_picked(was, now, at), 0 <= at < now.size, is_own(at, step)
  require pass.model.is_pick(
    pass.rows.row(at),
    pass.columns,
    pass.low(was, at),
    pass.high(was, at),
    found.partner,
  )

  claim pass.has_picked(was, now.with_item_at(at, found), at + 2 * step)
}

proof fn row_answers<Cost: Ordered + Plain, E>(
  pass: Pass,
  now: [Match<Cost>],
  at: Int,
  found: Match<Cost>,
  cost: fn(Int, Size) -> Cost? fails E,
) {
  spec step = pass.rows.step

  require pass.has_answered(now, at, cost), 0 <= at < now.size, is_own(at, step)
  require pass.model.is_answer(pass.rows.row(at), found, cost)

  claim pass.has_answered(now.with_item_at(at, found), at + 2 * step, cost)
}

proof fn rows_keep_apart<Cost: Plain>(pass: Pass, minima: [Match<Cost>], at: Int, later: Int) {
  spec step = pass.rows.step

  require pass.is_filled(2 * step, minima), 0 <= at < later < minima.size
  require is_in_level(at, step), is_in_level(later, step)

  claim pass.most(minima, at) <= pass.least(minima, later)
}

proof fn pass_ends<Cost: Plain>(pass: Pass, was: [Match<Cost>], now: [Match<Cost>], done: Int) {
  spec step = pass.rows.step

  require pass.can_start(was), pass.has_picked(was, now, done), done >= was.size

  claim pass.is_filled(step, now), start_from(pass.columns[pass.first], step, now)
  claim now.size == was.size
  claim if is_in_level(was.size - 1, 2 * step) { identical(now[was.size - 1], was[was.size - 1]) }

  // Each answer lies within its row's bounds, which is what keeps the rows in order.
  prove every at, found in now {
    if is_in_level(at, step) {
      pass.least(was, at) <= found.partner <= pass.most(was, at)
        and pass.columns.has(found.partner)
        and pass.model.allows(pass.rows.row(at), found.partner)
    }
  }

  prove every later in 0..now.size {
    every at in 0..later {
      if is_in_level(at, step) and is_in_level(later, step) {
        now[at].partner <= now[later].partner
      }
    }
  } by {
    rows_keep_apart(pass, was, at, later)
  }

  prove every at, found in now {
    if is_in_level(at, step) { found.partner >= pass.columns[pass.first] }
  } by {
    if is_own(at, step) { own_row_can_scan(pass, was, at) }
  }
}

proof fn pass_answers<Cost: Ordered + Plain, E>(
  pass: Pass,
  was: [Match<Cost>],
  now: [Match<Cost>],
  done: Int,
  cost: fn(Int, Size) -> Cost? fails E,
) {
  require pass.has_picked(was, now, done), pass.has_answered(now, done, cost), done >= was.size
  require pass.model.answers(pass.rows.first, pass.rows.spacing, 2 * pass.rows.step, was, cost)
  claim pass.model.answers(pass.rows.first, pass.rows.spacing, pass.rows.step, now, cost)
}

proof fn below_is_unchanged<Cost: Plain>(
  pass: Pass,
  was: [Match<Cost>],
  now: [Match<Cost>],
  at: Int,
) {
  require pass.has_picked(was, now, at)
  claim now.size == was.size and pass.high(now, at) == pass.high(was, at)
}

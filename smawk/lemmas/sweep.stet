// Why sweeping a block does what filling it would.

part of smawk

proof fn own_row_can_sweep<Cost: Plain>(pass: Pass, block: [Match<Cost>], at: Int) {
  spec (row, low, high) = (pass.rows.row(at), pass.low(block, at), pass.high(block, at))

  require pass.can_sweep(block), 0 <= at < block_size, is_own(at, pass.rows.step)

  claim at + pass.rows.step < block_size and low <= high <= block[block_size - 1].partner
  claim pass.columns.has(low), pass.columns.has(high)
  claim pass.model.allows(row, low), pass.model.allows(row, high)

  next_own_row(at, pass.rows.step)
}

proof fn sweep_starts<Cost: Plain>(pass: Pass, was: [Match<Cost>], column: Int) {
  claim pass.has_swept(was, was, pass.rows.step - 1, column)
}

proof fn none_is_leading<Cost: Ordered + Plain, E>(
  pass: Pass,
  was: [Match<Cost>],
  column: Int,
  cost: fn(Int, Size) -> Cost? fails E,
) {
  claim pass.are_leading(was, was, pass.rows.step - 1, column, cost)
}

proof fn row_opens<Cost: Plain>(
  pass: Pass,
  was: [Match<Cost>],
  now: [Match<Cost>],
  at: Int,
  found: Match<Cost>,
) {
  spec step = pass.rows.step
  spec column = pass.columns[pass.first]

  require pass.can_sweep(was),
    0 <= at < now.size,
    is_own(at, step),
    found.partner == pass.low(was, at)
  require pass.has_swept(was, now, at, column)

  claim pass.has_swept(was, now.with_item_at(at, found), at + 2 * step, column)

  next_own_row(at, step)
  own_row_can_sweep(pass, was, at)
}

proof fn row_leads<Cost: Ordered + Plain, E>(
  pass: Pass,
  was: [Match<Cost>],
  now: [Match<Cost>],
  at: Int,
  found: Match<Cost>,
  cost: fn(Int, Size) -> Cost? fails E,
) {
  spec step = pass.rows.step
  spec column = pass.columns[pass.first]

  require pass.can_sweep(was), pass.is_sound(was, cost), now.size == was.size
  require 0 <= at < now.size, is_own(at, step), found.partner == pass.low(was, at)
  require is_priced(pass.rows.row(at), found.partner, found.cost, cost)
  require pass.are_leading(was, now, at, column, cost)

  claim pass.are_leading(was, now.with_item_at(at, found), at + 2 * step, column, cost)

  next_own_row(at, step)
  own_row_can_scan(pass, was, at)
  if pass.model.is_monotone(cost) { own_row_hides_best(pass, was, at, cost) }
}

proof fn swept_row<Cost: Plain>(
  pass: Pass,
  was: [Match<Cost>],
  now: [Match<Cost>],
  done: Int,
  column: Int,
  at: Int,
) {
  require pass.has_swept(was, now, done, column), 0 <= at < was.size
  claim now.size == was.size
  claim if at < done and is_own(at, pass.rows.step) {
    pass.model.is_pick(
      pass.rows.row(at),
      pass.columns,
      pass.low(was, at),
      pass.reach(was, at, column),
      now[at].partner,
    )
  } else {
    identical(now[at], was[at])
  }
}

proof fn others_stay<Cost: Plain>(pass: Pass, was: [Match<Cost>], at: Int, cursor: Int) {
  require pass.is_next(was, at, cursor)
  claim every other in 0..block_size {
    if other != at and is_own(other, pass.rows.step) {
      pass.reach(was, other, pass.columns[cursor])
        == pass.reach(was, other, pass.columns[cursor - 1])
    }
  } by {
    rows_keep_apart(pass, was, min(at, other), max(at, other))
  }
}

proof fn sweep_goes_on<Cost: Plain>(
  pass: Pass,
  was: [Match<Cost>],
  now: [Match<Cost>],
  done: Int,
  at: Int,
  cursor: Int,
  found: Match<Cost>,
) {
  require pass.is_next(was, at, cursor), done >= block_size, now.size == was.size
  require pass.has_swept(was, now, done, pass.columns[cursor - 1])
  require found.partner == now[at].partner or found.partner == pass.columns[cursor]
  claim pass.has_swept(was, now.with_item_at(at, found), done, pass.columns[cursor])

  own_row_can_sweep(pass, was, at)
}

proof fn leaders_go_on<Cost: Ordered + Plain, E>(
  pass: Pass,
  was: [Match<Cost>],
  now: [Match<Cost>],
  done: Int,
  at: Int,
  cursor: Int,
  challenge: Cost,
  found: Match<Cost>,
  cost: fn(Int, Size) -> Cost? fails E,
) {
  spec (row, column, holder) = (pass.rows.row(at), pass.columns[cursor], now[at])

  require pass.is_next(was, at, cursor), done >= block_size, now.size == was.size
  require pass.is_sound(was, cost), pass.has_swept(was, now, done, pass.columns[cursor - 1])
  require pass.are_leading(was, now, done, pass.columns[cursor - 1], cost)
  require is_priced(row, column, challenge, cost)
  require if challenge < holder.cost {
    found.partner == column and identical(found.cost, challenge)
  } else {
    identical(found, holder)
  }

  claim pass.are_leading(was, now.with_item_at(at, found), done, column, cost)

  own_row_can_sweep(pass, was, at)
  prove pass.is_leading(was, at, pass.columns[cursor - 1], holder, cost)
  if pass.model.is_monotone(cost) {
    own_row_hides_best(pass, was, at, cost)
    scan_goes_on(
      pass.model,
      row,
      pass.columns,
      pass.low(was, at),
      pass.high(was, at),
      cursor,
      holder.partner,
      challenge < holder.cost,
      cost,
    )
  }

  others_stay(pass, was, at, cursor)
}

proof fn sweep_answers<Cost: Ordered + Plain, E>(
  pass: Pass,
  was: [Match<Cost>],
  now: [Match<Cost>],
  done: Int,
  cost: fn(Int, Size) -> Cost? fails E,
) {
  spec landmark = was[block_size - 1].partner

  require pass.can_sweep(was), pass.is_sound(was, cost), done >= block_size
  require pass.has_picked(was, now, done), pass.are_leading(was, now, done, landmark, cost)

  claim pass.model.answers(pass.rows.first, pass.rows.spacing, pass.rows.step, now, cost)

  prove every at, found in now {
    if is_own(at, pass.rows.step) { pass.model.is_answer(pass.rows.row(at), found, cost) }
  } by {
    own_row_can_sweep(pass, was, at)
    if pass.model.is_monotone(cost) {
      own_row_hides_best(pass, was, at, cost)
      scan_ends(
        pass.model,
        pass.rows.row(at),
        pass.columns,
        pass.low(was, at),
        pass.high(was, at),
        found.partner,
        cost,
      )
    }
  }
}

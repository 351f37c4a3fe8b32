// The way back up, on which each level answers its rows from the next level's answers.

part of smawk

// minima[at] belongs to the row `first + at * spacing`, and the level has every `step`th of those.
type Rows { first: Size, spacing: Size, step: Size where it > 0 }

// Given the answers of the next level's rows, finds those of this level's other rows. Each lies
// between its neighbors'. It scans the columns from position `first` on, and returns where it
// stops.
fn fill<proving, Cost: Ordered + Plain, E>(
  edit minima: [Match<Cost>],
  rows: Rows,
  level: Level,
  first: Size,
  model: ProofOnly<Model>,
  range_of: pure fn(Int) -> Range?,
  cost: fn(Int, Size) -> Cost? fails E,
) -> Size fails E {
  spec pass = Pass { model, rows, columns: level.columns(), first }
  spec was = old minima
  spec is_sound = proving > 0 and pass.is_sound(was, cost)

  proved require if proving > 0 { pass.can_start(was) and model.has_ranges(range_of) }
  claim before evaluate(row, column) {
    if proving > 0 { model.allows(row, column) }
  }

  claim if proving > 0 {
    evaluate.calls.size < own_count(was.size, rows.step) + level.size - first
  }

  claim if proving > 0 and succeeds {
    evaluate.calls.size <= own_count(was.size, rows.step) + result - first
  }

  claim if proving > 0 and succeeds { pass.is_done(was, minima, result) }
  claim if succeeds and is_sound {
    model.answers(rows.first, rows.spacing, rows.step, minima, cost)
  }

  proof if proving > 0 {
    first_own_row(rows.step, was.size)
    pass_starts(pass, was)
    nothing_is_answered(pass, was, cost)
  }

  var cursor = first, at = rows.step - 1
  while at < minima.size {
    invariant if proving > 0 {
      at >= rows.step - 1 and is_own(at, rows.step) and first <= cursor < level.size
    }

    invariant if proving > 0 {
      at - rows.step >= was.size or level.columns()[cursor] == pass.low(was, at)
    }

    invariant if proving > 0 { at < was.size + 2 * rows.step or at == rows.step - 1 }
    invariant if proving > 0 {
      evaluate.calls.size <= own_count(at, rows.step) + cursor - first
    }

    invariant if proving > 0 { own_count(at, rows.step) <= own_count(was.size, rows.step) }
    invariant if proving > 0 { pass.has_picked(was, minima, at) }
    invariant if is_sound { pass.has_answered(minima, at, cost) }

    proof if proving > 0 {
      next_own_row(at, rows.step)
      own_rows_add_up(at, rows.step, was.size)
      own_row_can_scan(pass, was, at)
      below_is_unchanged(pass, was, minima, at)
      if is_sound and model.is_monotone(cost) { own_row_hides_best(pass, was, at, cost) }
    }

    last = if minima.get(at + rows.step) is some(below) {
      below.partner
    } else {
      level.column(level.size - 1)
    }

    (found, stop) = scan<proving, Cost>(
      rows.first + at * rows.spacing,
      level,
      cursor,
      last,
      model,
      range_of,
      cost,
    )
    proof if proving > 0 {
      row_picks(pass, was, minima, at, found)
      if is_sound { row_answers(pass, minima, at, found, cost) }
    }

    minima[at] = found
    (cursor, at) = (stop, at + 2 * rows.step)
  }

  proof if proving > 0 {
    next_own_row(at, rows.step)
    pass_ends(pass, was, minima, at)
    if is_sound { pass_answers(pass, was, minima, at, cost) }
  }

  cursor
}

// Returns a row's answer among the columns from position `first` up to the column `last`, and the
// position of that.
inline fn scan<proving, Cost: Ordered + Plain, E>(
  row: Int,
  level: Level,
  first: Size,
  last: Size,
  model: ProofOnly<Model>,
  range_of: pure fn(Int) -> Range?,
  cost: fn(Int, Size) -> Cost? fails E,
) -> (Match<Cost>, Size) fails E {
  spec columns = level.columns()
  spec low = columns[first]
  spec is_sound =
    proving > 0 and model.is_monotone(cost) and model.hides_best(row, columns, low, last, cost)

  proved require if proving > 0 {
    first < level.size
      and model.is_valid()
      and model.has_ranges(range_of)
      and model.admits(columns)
      and model.can_scan(row, columns, low, last)
  }

  claim before evaluate(priced, column) {
    if proving > 0 { model.allows(priced, column) }
  }

  claim if proving > 0 { evaluate.calls.size <= level.size - first }
  claim if proving > 0 and succeeds { first <= result.1 < level.size and columns[result.1] == last }
  claim if proving > 0 and succeeds { evaluate.calls.size <= 1 + result.1 - first }
  claim if proving > 0 and succeeds { model.is_pick(row, columns, low, last, result.0.partner) }
  claim if proving > 0 and succeeds { is_priced(row, result.0.partner, result.0.cost, cost) }
  claim if succeeds and is_sound { model.is_best(row, result.0.partner, cost) }

  range = row_range(row, range_of)
  prove if proving > 0 { range == model.ranges[row] }
  var cursor = first, column = level.column(first)
  while column < range.start {
    decreases Size.largest() - cursor
    invariant if proving > 0 { first <= cursor < level.size and column == columns[cursor] }
    invariant if proving > 0 { low <= column <= last and column < range.end }
    invariant if proving > 0 { cursor == first or columns[cursor - 1] < range.start }

    proof if proving > 0 { next_column(model, columns, cursor, last) }
    cursor += 1
    column = level.column(cursor)
  }

  proof if is_sound { scan_starts(model, row, columns, low, last, cursor, cost) }
  var partner = column, least = evaluate<proving, Cost>(row, column, cost)
  while column < last {
    decreases Size.largest() - cursor
    invariant if proving > 0 {
      first <= cursor < level.size and column == columns[cursor] and column <= last
    }

    invariant if proving > 0 { evaluate.calls.size <= 1 + cursor - first }
    invariant if proving > 0 { model.is_pick(row, columns, low, column, partner) }
    invariant if proving > 0 { is_priced(row, partner, least, cost) }
    invariant if is_sound { model.is_holding(row, column, partner, cost) }

    proof if proving > 0 { next_column(model, columns, cursor, last) }
    cursor += 1
    column = level.column(cursor)
    if column >= range.end { continue }

    challenge = evaluate<proving, Cost>(row, column, cost)
    proof if is_sound {
      prices_compare(row, column, partner, challenge, least, cost)
      scan_goes_on(model, row, columns, low, last, cursor, partner, challenge < least, cost)
    }

    partner = if challenge < least { column } else { partner }
    least = if challenge < least { challenge } else { least }
  }

  proof if is_sound { scan_ends(model, row, columns, low, last, partner, cost) }
  (Match { partner, cost: least }, cursor)
}

// A row of a block that has more than one column to look at, and the last of those.
type Span { at: Int where 0 <= it < block_size, last: Size }

// Does the work of `fill` for a whole block, whose pairs are all allowed.
//
// A row has about three columns, too few and too varied for the processor to predict where a loop
// over them ends. So this prices every row's first column, and then all the others in one loop.
inline fn sweep<proving, Cost: Ordered + Plain, E>(
  edit block: [Match<Cost>],
  rows: Rows,
  level: Level,
  first: Size,
  edit spans: [Span],
  model: ProofOnly<Model>,
  cost: fn(Int, Size) -> Cost? fails E,
) -> Size fails E {
  spec pass = Pass { model, rows, columns: level.columns(), first }
  spec was = old block
  spec is_sound = proving > 0 and pass.is_sound(was, cost)

  require block.size == block_size, spans.size == block_size
  proved require if proving > 0 { pass.can_sweep(was) }
  claim before evaluate(row, column) {
    if proving > 0 { model.allows(row, column) }
  }

  claim if proving > 0 {
    evaluate.calls.size < own_count(block_size, rows.step) + level.size - first
  }

  claim if proving > 0 and succeeds {
    evaluate.calls.size <= own_count(block_size, rows.step) + result - first
  }

  claim if proving > 0 and succeeds { pass.is_done(was, block, result) }
  claim if succeeds and is_sound {
    model.answers(rows.first, rows.spacing, rows.step, block, cost)
  }

  (start, step) = (rows.first, rows.step)
  var count = 0, partner = level.column(first), next = step - 1
  proof if proving > 0 {
    first_own_row(step, block_size)
    sweep_starts(pass, was, partner)
    none_is_leading(pass, was, partner, cost)
  }

  while next < block_size {
    invariant 0 <= count <= next
    invariant if proving > 0 { step - 1 <= next < block_size + step and is_own(next, step) }

    invariant if proving > 0 { block.size == block_size and partner == pass.low(was, next) }
    invariant if proving > 0 {
      evaluate.calls.size <= own_count(next, step) <= own_count(block_size, step)
    }

    invariant if proving > 0 {
      pass.are_spans(was, spans, count) and pass.span_start(spans, count) == partner
    }

    invariant if proving > 0 { pass.has_swept(was, block, next, pass.columns[first]) }
    invariant if is_sound {
      pass.are_leading(was, block, next, pass.columns[first], cost)
    }

    proof if proving > 0 {
      next_own_row(next, step)
      own_rows_add_up(next, step, block_size)
      own_row_can_sweep(pass, was, next)
      swept_row(pass, was, block, next, pass.columns[first], next + step)
    }

    last = block[next + step].partner
    found = Match { partner, cost: evaluate<proving, Cost>(start + next, partner, cost) }
    proof if proving > 0 {
      row_opens(pass, was, block, next, found)
      if is_sound { row_leads(pass, was, block, next, found, cost) }
    }

    block[next] = found
    spans[count] = Span { at: next, last }
    count += Int(partner < last)
    (partner, next) = (last, next + 2 * step)
  }

  proof if proving > 0 {
    next_own_row(next, step)
    prove partner == was[block_size - 1].partner
  }

  var done = 0, cursor = first
  while done < count {
    decreases Size.largest() - cursor
    invariant if proving > 0 {
      0 <= done <= count and first <= cursor < level.size and block.size == block_size
    }

    invariant if proving > 0 {
      if done < count {
        pass.span_start(spans, done) <= pass.columns[cursor] < spans[done].last
      } else {
        pass.columns[cursor] == partner
      }
    }

    invariant if proving > 0 {
      evaluate.calls.size <= own_count(block_size, step) + cursor - first
    }

    invariant if proving > 0 { pass.has_swept(was, block, next, pass.columns[cursor]) }
    invariant if is_sound {
      pass.are_leading(was, block, next, pass.columns[cursor], cost)
    }

    Span { at, last } = spans[done]
    proof if proving > 0 {
      own_row_can_sweep(pass, was, at)
      next_column(model, pass.columns, cursor, last)
    }

    cursor += 1
    column = level.column(cursor)
    challenge = evaluate<proving, Cost>(start + at, column, cost)
    best = block[at]
    found = Match {
      partner: if challenge < best.cost { column } else { best.partner },
      cost: if challenge < best.cost { challenge } else { best.cost },
    }

    proof if proving > 0 {
      sweep_goes_on(pass, was, block, next, at, cursor, found)
      if is_sound {
        leaders_go_on(pass, was, block, next, at, cursor, challenge, found, cost)
      }
    }

    block[at] = found
    done += Int(column >= last)
  }

  proof if proving > 0 {
    pass_ends(pass, was, block, next)
    if is_sound { sweep_answers(pass, was, block, next, cost) }
  }

  cursor
}

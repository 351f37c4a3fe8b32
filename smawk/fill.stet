// The way back up, on which each level answers its rows from the next level's answers.

part of smawk

// Whatever the costs, the search leaves each row an allowed column, which outranks all the others.
inline fn confirm_allowed(range: Range, column: Size) {
  if not (range.start <= column < range.end) {
    panic("the search chose a partner outside its item's range")
  }
}

// Given the answers of the next level's rows, finds those of this level's other rows. Each lies
// between its neighbors'.
fn fill_level<Cost: Ordered + Plain, E>(
  edit minima: [Match<Cost>],
  first_row: Int,
  spacing: Size,
  edit level: Level,
  column_end: Size,
  range_of: fn(Int) -> Range,
  cost: fn(Int, Size) -> Cost fails E,
) fails E {
  rows = Rows { first: first_row, spacing, step: level.stride / spacing }
  level.cursor = if level.kept is some(kept) {
    fill(edit minima, rows, level.cursor, kept.size, at => kept[at], range_of, cost)
  } else {
    fill(edit minima, rows, level.cursor, column_end, at => at, range_of, cost)
  }
}

// minima[at] belongs to the row `first + at * spacing`, and the level has every `step`th of those.
type Rows { first: Size, spacing: Size, step: Size where it > 0 }

// Scans the columns of one row after another, from position `first` on, and returns where it stops.
fn fill<Cost: Ordered + Plain, E>(
  edit minima: [Match<Cost>],
  rows: Rows,
  first: Size,
  end: Size,
  column_at: fn(Size) -> Size,
  range_of: fn(Int) -> Range,
  cost: fn(Int, Size) -> Cost fails E,
) -> Size fails E {
  var cursor = first, column = column_at(first)
  for at in rows.step - 1..minima.size by 2 * rows.step {
    row = rows.first + at * rows.spacing
    range = range_of(row)
    last = if minima.get(at + rows.step) is some(below) {
      below.partner
    } else {
      column_at(end - 1)
    }

    while column < min(range.start, last) {
      cursor += 1
      column = column_at(cursor)
    }

    confirm_allowed(range, column)
    var partner = column, least = evaluate(row, column, cost)
    while column < last {
      cursor += 1
      column = column_at(cursor)
      if column >= range.end { continue }
      challenge = evaluate(row, column, cost)
      partner = if challenge < least { column } else { partner }
      least = if challenge < least { challenge } else { least }
    }

    minima[at] = Match { partner, cost: least }
  }

  cursor
}

// A row of a block that has more than one column to look at, and the last of those.
type Span { at: Int where 0 <= it < block_size, last: Size }

// Does the work of `fill_level` for a whole block, which begins at row `start`.
fn sweep_level<Cost: Ordered + Plain, E>(
  edit block: [Match<Cost>],
  start: Int,
  edit level: Level,
  column_end: Size,
  edit spans: [Span],
  cost: fn(Int, Size) -> Cost fails E,
) fails E {
  level.cursor = if level.kept is some(kept) {
    sweep(
      edit block,
      start,
      level.stride,
      level.cursor,
      kept.size,
      at => kept[at],
      edit spans,
      cost,
    )
  } else {
    sweep(edit block, start, level.stride, level.cursor, column_end, at => at, edit spans, cost)
  }
}

// A row has about three columns, too few and too varied for the processor to predict where a loop
// over them ends. So this prices every row's first column, and then all the others in one loop.
fn sweep<Cost: Ordered + Plain, E>(
  edit block: [Match<Cost>],
  start: Size,
  step: Size,
  first: Size,
  end: Size,
  column_at: fn(Size) -> Size,
  edit spans: [Span],
  cost: fn(Int, Size) -> Cost fails E,
) -> Size fails E {
  require block.size == block_size, spans.size == block_size, step > 0

  var count = 0, partner = column_at(first)
  for at in step - 1..block_size - step by 2 * step {
    last = block[at + step].partner
    block[at] = Match { partner, cost: evaluate(start + at, partner, cost) }
    spans[count] = Span { at, last }
    count += Int(partner < last)
    partner = last
  }

  var done = 0
  for cursor in first + 1..end {
    if done >= count { return cursor - 1 }
    (column, Span { at, last }) = (column_at(cursor), spans[done])
    challenge = evaluate(start + at, column, cost)
    best = block[at]
    block[at] = Match {
      partner: if challenge < best.cost { column } else { best.partner },
      cost: if challenge < best.cost { challenge } else { best.cost },
    }

    done += Int(column >= last)
  }

  end - 1
}

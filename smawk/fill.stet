// The way back up, on which each level answers its rows from the next level's answers.

part of smawk

// Whatever the costs, the search leaves each row an allowed column, which outranks all the others.
inline fn confirm_allowed(range: Range, column: Size) {
  if not (range.start <= column < range.end) {
    panic("the search chose a partner outside its item's range")
  }
}

// minima[at] belongs to the row `first + at * spacing`, and the level has every `step`th of those.
type Rows { first: Size, spacing: Size, step: Size where it > 0 }

// Given the answers of the next level's rows, finds those of this level's other rows. Each lies
// between its neighbors'. It scans the columns from position `first` on, and returns where it
// stops.
fn fill<Cost: Ordered + Plain, E>(
  edit minima: [Match<Cost>],
  rows: Rows,
  level: Level,
  first: Size,
  model: ProofOnly<Model>,
  range_of: pure fn(Int) -> Range,
  cost: fn(Int, Size) -> Cost fails E,
) -> Size fails E {
  var cursor = first, column = level.column(first)
  for at in rows.step - 1..minima.size by 2 * rows.step {
    row = rows.first + at * rows.spacing
    range = range_of(row)
    last = if minima.get(at + rows.step) is some(below) {
      below.partner
    } else {
      level.column(level.size - 1)
    }

    while column < min(range.start, last) {
      cursor += 1
      column = level.column(cursor)
    }

    confirm_allowed(range, column)
    var partner = column, least = evaluate(row, column, cost)
    while column < last {
      cursor += 1
      column = level.column(cursor)
      if column >= range.end { continue }
      challenge = evaluate(row, column, cost)
      partner = if challenge < least { column } else { partner }
      least = if challenge < least { challenge } else { least }
    }

    minima[at] = Match { partner, cost: least }
  }

  cursor
}

// A row of a block that has more than one column to look at, and the last of those.
type Span { at: Int where 0 <= it < block_size, last: Size }

// Does the work of `fill` for a whole block, whose pairs are all allowed.
//
// A row has about three columns, too few and too varied for the processor to predict where a loop
// over them ends. So this prices every row's first column, and then all the others in one loop.
inline fn sweep<Cost: Ordered + Plain, E>(
  edit block: [Match<Cost>],
  rows: Rows,
  level: Level,
  first: Size,
  edit spans: [Span],
  model: ProofOnly<Model>,
  cost: fn(Int, Size) -> Cost fails E,
) -> Size fails E {
  require block.size == block_size, spans.size == block_size

  (start, step) = (rows.first, rows.step)
  var count = 0, partner = level.column(first)
  for at in step - 1..block_size - step by 2 * step {
    last = block[at + step].partner
    block[at] = Match { partner, cost: evaluate(start + at, partner, cost) }
    spans[count] = Span { at, last }
    count += Int(partner < last)
    partner = last
  }

  var done = 0
  for cursor in first + 1..level.size {
    if done >= count { return cursor - 1 }
    (column, Span { at, last }) = (level.column(cursor), spans[done])
    challenge = evaluate(start + at, column, cost)
    best = block[at]
    block[at] = Match {
      partner: if challenge < best.cost { column } else { best.partner },
      cost: if challenge < best.cost { challenge } else { best.cost },
    }

    done += Int(column >= last)
  }

  level.size - 1
}

// The SMAWK search, on a table whose rows and columns are known only by their positions.
//
// It relies on one fact: once a later column is cheaper than an earlier one, it stays cheaper in
// every later row.
//
// It makes the same comparisons as plain/smawk.stet, so the two agree even on costs that break the
// condition. Where that one recurses on the odd rows, this one doubles a stride: a level has the
// rows stride - 1, 2 * stride - 1 and so on.

import hint
import ./best_partners { Match }

// How many rows are answered together, so that what they read stays in the cache.
const block_size = 1024

// The columns that a level's rows may choose, where none stands for all of them, and the position
// among those at which its next row starts to look.
type Level { stride: Size, kept: List<Size>?, cursor: Size }

// Finds the earliest of the cheapest columns for each row, and passes them to `emit` in order, some
// at a time. `prefetch` is told of a row and a column that will soon be priced, if they exist.
pub fn row_minima<Cost: Ordered + Plain, E>(
  row_count: Size,
  column_count: Size,
  cost: fn(Int, Size) -> Cost fails E,
  prefetch: fn(Int, Int),
  emit: fn([Match<Cost>]),
) fails E {
  require row_count > 0, column_count > 0

  var levels = reduce_levels(row_count, column_count, cost, prefetch)

  // The last level has one row, and so one column.
  apex = levels.pop() else panic("every row is in a level")
  partner = if apex.kept is some(kept) { kept[0] } else { 0 }
  root = Match { partner, cost: evaluate(apex.stride - 1, partner, cost) }

  // The last row of each block is answered first. Blocks change the order of the evaluations, so
  // they aren't used where that could change which failure comes first.
  spacing = if E is nothing and row_count >= block_size { block_size } else { 1 }
  var landmarks = List.filled(row_count / spacing, root)
  while levels.last() is some(level) and level.stride >= spacing {
    var coarse = levels.remove(levels.size - 1)
    fill_level(edit landmarks, spacing - 1, spacing, edit coarse, column_count, cost)
  }

  if spacing == 1 { return emit(landmarks) }

  var block = List.filled(block_size, root)
  var spans = List.filled(block_size, Span { at: 0, last: 0 })
  for index, landmark in landmarks {
    start = index * block_size
    block[block_size - 1] = landmark
    for depth in reverse 0..levels.size {
      sweep_level(edit block, start, edit levels[depth], column_count, edit spans, cost)
    }

    emit(block)
    for at in 0..block_size by 4 { prefetch(start + block_size + at, landmark.partner + at) }
  }

  block.truncate(row_count % block_size)
  for depth in reverse 0..levels.size {
    fill_level(edit block, row_count - block.size, 1, edit levels[depth], column_count, cost)
  }

  emit(block)
}

// Returns every level, from the one with all the rows to the one with just one.
fn reduce_levels<Cost: Ordered + Plain, E>(
  row_count: Size,
  column_count: Size,
  cost: fn(Int, Size) -> Cost fails E,
  prefetch: fn(Int, Int),
) -> List<Level> fails E {
  var levels = List<Level>(), costs = List<Cost>()
  for depth in 0..row_count.bit_width() {
    (stride, rows) = (Size(1 << depth), row_count >> depth)
    kept: List<Size>? = if levels.last() is some(level) and level.kept is some(columns) {
      if columns.size <= rows {
        copy columns
      } else {
        reduce(rows, stride, columns.size, at => columns[at], edit costs, cost, (row, at) => {
          prefetch(row + 32 * stride, columns[min(at + 64, columns.size - 1)])
        })
      }
    } else if column_count <= rows {
      none
    } else {
      reduce(rows, stride, column_count, at => at, edit costs, cost, (row, at) => {
        prefetch(row + 128, at + 256)
      })
    }

    levels.push(Level { stride, kept, cursor: 0 })
  }

  levels
}

// Drops columns that no row would choose, until there are no more columns than rows. `costs` is
// scratch space.
fn reduce<Cost: Ordered + Plain, E>(
  rows: Size,
  stride: Size,
  column_count: Size,
  column_at: fn(Size) -> Size,
  edit costs: List<Cost>,
  cost: fn(Int, Size) -> Cost fails E,
  look_ahead: fn(Int, Size),
) -> List<Size> fails E {
  require rows > 0, stride > 0

  hint.no_inline()

  // `kept` is a stack, and no row before the level's row `at` would choose kept[at]. Its cost in
  // that row is kept too, so that each comparison takes one evaluation and not two.
  var top = 0, row = stride - 1, lead = evaluate(row, column_at(0), cost)
  var kept = List<Size>.filled(rows, 0)
  costs.grow_to(rows, lead)
  edit stack_costs = costs[..rows]
  (kept[0], stack_costs[0]) = (column_at(0), lead)
  for at in 1..column_count {
    invariant 0 <= top < rows

    look_ahead(row, at)
    column = column_at(at)
    challenge = evaluate(row, column, cost)
    if challenge < lead {
      lead = challenge
      while top > 0 {
        invariant 0 <= top < rows

        next = evaluate(row - stride, column, cost)
        if not (next < stack_costs[top - 1]) { break }
        (top, row, lead) = (top - 1, row - stride, next)
      }
    } else {
      if top + 1 == rows { continue }
      (top, row) = (top + 1, row + stride)
      lead = evaluate(row, column, cost)
    }

    (kept[top], stack_costs[top]) = (column, lead)
  }

  kept.truncate(top + 1)
  kept
}

// Given the answers of the next level's rows, finds those of this level's other rows. Each lies
// between its neighbors'. minima[at] belongs to the row `first_row + at * spacing`.
fn fill_level<Cost: Ordered + Plain, E>(
  edit minima: [Match<Cost>],
  first_row: Int,
  spacing: Size,
  edit level: Level,
  column_count: Size,
  cost: fn(Int, Size) -> Cost fails E,
) fails E {
  step = level.stride / spacing
  level.cursor = if level.kept is some(kept) {
    fill(
      edit minima,
      step,
      level.cursor,
      kept.size,
      at => kept[at],
      (at, column) => { evaluate(first_row + at * spacing, column, cost) },
    )
  } else {
    fill(
      edit minima,
      step,
      level.cursor,
      column_count,
      at => at,
      (at, column) => { evaluate(first_row + at * spacing, column, cost) },
    )
  }
}

// Scans the columns of one row after another, from position `first` on, and returns where it ends.
fn fill<Cost: Ordered + Plain, E>(
  edit minima: [Match<Cost>],
  step: Size,
  first: Size,
  column_count: Size,
  column_at: fn(Size) -> Size,
  price: fn(Int, Size) -> Cost fails E,
) -> Size fails E {
  require step > 0

  var cursor = first, column = column_at(first)
  for at in step - 1..minima.size by 2 * step {
    last = if at + step < minima.size {
      minima[at + step].partner
    } else {
      column_at(column_count - 1)
    }

    var partner = column, least = price(at, column)
    while column < last {
      cursor += 1
      column = column_at(cursor)
      challenge = price(at, column)
      partner = if challenge < least { column } else { partner }
      least = if challenge < least { challenge } else { least }
    }

    minima[at] = Match { partner, cost: least }
  }

  cursor
}

// A row of a block that has more than one column to look at, and the last of those.
type Span { at: Int where 0 <= it < block_size, last: Size }

// Does the work of `fill_level` for a whole block, which begins at row `start`.
fn sweep_level<Cost: Ordered + Plain, E>(
  edit block: [Match<Cost>],
  start: Int,
  edit level: Level,
  column_count: Size,
  edit spans: [Span],
  cost: fn(Int, Size) -> Cost fails E,
) fails E {
  level.cursor = if level.kept is some(kept) {
    sweep(
      edit block,
      start,
      level.stride,
      level.cursor,
      kept.size,
      at => kept[at],
      edit spans,
      cost,
    )
  } else {
    sweep(edit block, start, level.stride, level.cursor, column_count, at => at, edit spans, cost)
  }
}

// A row has about three columns, too few and too varied for the processor to predict where a loop
// over them ends. So this prices every row's first column, and then all the others in one loop.
fn sweep<Cost: Ordered + Plain, E>(
  edit block: [Match<Cost>],
  start: Size,
  step: Size,
  first: Size,
  column_count: Size,
  column_at: fn(Size) -> Size,
  edit spans: [Span],
  cost: fn(Int, Size) -> Cost fails E,
) -> Size fails E {
  require block.size == block_size, spans.size == block_size, step > 0

  hint.no_inline()
  var count = 0, partner = column_at(first)
  for at in step - 1..block_size - step by 2 * step {
    last = block[at + step].partner
    block[at] = Match { partner, cost: evaluate(start + at, partner, cost) }
    spans[count] = Span { at, last }
    count += Int(partner < last)
    partner = last
  }

  var done = 0
  for cursor in first + 1..column_count {
    if done >= count { return cursor - 1 }
    (column, Span { at, last }) = (column_at(cursor), spans[done])
    challenge = evaluate(start + at, column, cost)
    best = block[at]
    block[at] = Match {
      partner: if challenge < best.cost { column } else { best.partner },
      cost: if challenge < best.cost { challenge } else { best.cost },
    }

    done += Int(column >= last)
  }

  column_count - 1
}

// The search must price every pair through here, since this is where its claim counts the calls.
inline fn evaluate<Cost, E>(row: Int, column: Size, cost: fn(Int, Size) -> Cost fails E) -> Cost
    fails E {
  cost(row, column)
}

// The SMAWK search, on a table whose rows and columns are known only by their positions.
//
// It relies on one fact: once a later column is cheaper than an earlier one, it stays cheaper in
// every later row.
//
// It makes the same comparisons as plain/smawk.stet, so the two agree even on costs that break the
// condition. Where that one recurses on the odd rows, this one doubles a stride: a level has the
// rows stride - 1, 2 * stride - 1 and so on.
//
// Each row may have only the columns in its range. A column is ranked first by how far it lies
// outside the range, and then by its cost. While the ranges move forward, a later column that has
// taken the lead keeps it, as SMAWK needs. One huge cost for every forbidden pair wouldn't do,
// since those would tie.

import ./best_partners { Match, Range }

part smawk/reduce, smawk/fill

// How many rows are answered together, so that what they read stays in the cache.
const block_size = 1024

// `columns` covers every row's range. If some pairs aren't allowed, `blank` has to be a value that
// can be stored in place of their costs. It decides nothing.
pub data Table<Cost> { rows: Size where it > 0, columns: Range, blank: Cost? }

// The range of a row with no limits. Being a constant, it lets the compiler drop the tests.
pub const any_column = Range { start: 0, end: Int.max_value() }

// The columns that a level's rows may choose, where none stands for all of them, and the position
// among those at which its next row starts to look.
type Level { stride: Size, kept: List<Size>?, cursor: Size }

// Finds the earliest of the cheapest columns for each row, and passes them to `emit` in order, some
// at a time. No range may be empty, and neither end may move backward.
//
// `cost` is only given allowed pairs. `prefetch` is told of a row and a column that will soon be
// priced, if they exist.
pub fn row_minima<Cost: Ordered + Plain, E>(
  table: Table<Cost>,
  range_of: fn(Int) -> Range,
  cost: fn(Int, Size) -> Cost fails E,
  prefetch: fn(Int, Int),
  emit: fn([Match<Cost>]),
) fails E {
  (row_count, columns) = (table.rows, table.columns)
  var levels = reduce_levels(table, range_of, cost, prefetch)

  // The last level has one row, and so one column.
  apex = levels.pop() else panic("every row is in a level")
  partner = if apex.kept is some(kept) { kept[0] } else { apex.cursor }
  confirm_allowed(range_of(apex.stride - 1), partner)
  root = Match { partner, cost: evaluate(apex.stride - 1, partner, cost) }

  // The last row of each block is answered first. Blocks change the order of the evaluations, so
  // they aren't used where that could change which failure comes first.
  spacing = if E is nothing and row_count >= block_size { block_size } else { 1 }
  var landmarks = List.filled(row_count / spacing, root)
  while levels.last() is some(level) and level.stride >= spacing {
    var coarse = levels.remove(levels.size - 1)
    fill_level(edit landmarks, spacing - 1, spacing, edit coarse, columns.end, range_of, cost)
  }

  if spacing == 1 { return emit(landmarks) }

  var block = List.filled(block_size, root), leftmost = columns.start
  var spans = List.filled(block_size, Span { at: 0, last: 0 })
  for start in 0..row_count by block_size {
    // A block can be swept if all its rows may have every column between its two landmarks.
    var can_sweep = false
    if landmarks.get(start / block_size) is some(landmark) {
      can_sweep = range_of(start + block_size - 1).start <= leftmost
        and landmark.partner < range_of(start).end
      (block[block_size - 1], leftmost) = (landmark, landmark.partner)
    } else {
      block.truncate(row_count - start)
    }

    for depth in reverse 0..levels.size {
      if can_sweep {
        sweep_level(edit block, start, edit levels[depth], columns.end, edit spans, cost)
      } else {
        fill_level(edit block, start, 1, edit levels[depth], columns.end, range_of, cost)
      }
    }

    emit(block)
    for at in 0..block_size by 4 { prefetch(start + block_size + at, leftmost + at) }
  }
}

// The search must price every pair through here, since this is where its claim counts the calls.
inline fn evaluate<Cost, E>(row: Int, column: Size, cost: fn(Int, Size) -> Cost fails E) -> Cost
    fails E {
  cost(row, column)
}

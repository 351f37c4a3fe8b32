// The SMAWK search, on a table whose rows and columns are known only by their positions.
//
// It relies on one fact: once a later column is cheaper than an earlier one, it stays cheaper in
// every later row.
//
// It makes the same comparisons as plain/smawk.stet, so the two agree even on costs that break the
// condition. Where that one recurses on the odd rows, this one doubles a stride: a level has the
// rows stride - 1, 2 * stride - 1 and so on.
//
// Each row may have only the columns in its range. A column is ranked first by how far it lies
// outside the range, and then by its cost. While the ranges move forward, a later column that has
// taken the lead keeps it, as SMAWK needs. One huge cost for every forbidden pair wouldn't do,
// since those would tie.

import ./best_partners { Match, Range }

part smawk/reduce, smawk/fill, smawk/terms, proofs/model, proofs/reduce, proofs/fill, proofs/sweep

// How many rows are answered together, so that what they read stays in the cache. The levels
// before `block_depth` are those that have rows inside a block.
const block_depth = 10
const block_size = 1 << block_depth

// Each row's range has some of `columns`. If some pairs aren't allowed, `blank` has to be a value
// that can be stored in place of their costs. It decides nothing.
pub data Table<Cost> {
  rows: Size where it > 0,
  columns: Range,
  blank: Cost?,
  model: ProofOnly<Model> = proof_only(Model { columns: any_column, ranges: [] }),
}

// The range of a row with no limits. Being a constant, it lets the compiler drop the tests.
pub const any_column = Range { start: 0, end: Int.max_value() }

// The columns that a level's rows may choose: those that are kept, or else all from `first` on.
type Level { first: Size, size: Size, kept: List<Size>? }
  claim if @kept is some(kept) { kept.size == @size } else { @first + @size <= Size.largest() }

spec fn Level.columns(self) -> [Int] {
  opaque

  claim result.size == @size

  if @kept is some(kept) { kept } else { range_list(@first, @first + @size) }
}

fn Level.of(take kept: List<Size>) -> Level {
  claim result.size == kept.size and result.columns() == kept

  Level { first: 0, size: kept.size, kept }
}

inline fn Level.column(self, at: Size) -> Size {
  proved require at < @size
  claim result == @columns()[at]

  if @kept is some(kept) { kept[at] } else { @first + at }
}

// Builds `work` once for each kind of level, so that its loops needn't ask which this one is.
inline fn Level.specialize<T, E>(self, work: fn() -> T fails E) -> T fails E {
  if @kept is none { work() } else { work() }
}

// Finds the earliest of the cheapest columns for each row, and returns what `keep` makes of each.
// No range may be empty, and neither end may move backward.
//
// `cost` is only given allowed pairs. `prefetch` is told of a row and a column that will soon be
// priced, if they exist.
internal fn row_minima<Cost: Ordered + Plain, Kept: Plain, E>(
  table: Table<Cost>,
  range_of: pure fn(Int) -> Range,
  cost: fn(Int, Size) -> Cost fails E,
  prefetch: fn(Int, Int),
  keep: fn(Match<Cost>) -> Kept,
) -> List<Kept> fails E {
  levels = reduce_levels(table, range_of, cost, prefetch)

  // Blocks change the order of the evaluations, so they aren't used where that could change which
  // failure comes first.
  if not (E is nothing and table.rows >= block_size) {
    return find_landmarks(table, levels, 0, range_of, cost).map(keep)
  }

  // The last row of each block is answered first.
  landmarks = find_landmarks(table, levels, block_depth, range_of, cost)
  var minima = List<Kept>(), block = List.filled(block_size, landmarks[0])
  var cursors = List<Size>.filled(block_depth, 0), leftmost = table.columns.start
  var spans = List.filled(block_size, Span { at: 0, last: 0 })
  minima.reserve_exact(table.rows)
  for index in 0..table.rows.ceil_div(block_size) {
    start = index * block_size

    // A block can be swept if all its rows may have every column between its two landmarks.
    var can_sweep = false
    if landmarks.get(index) is some(landmark) {
      can_sweep = range_of(start + block_size - 1).start <= leftmost
        and landmark.partner < range_of(start).end
      (block[block_size - 1], leftmost) = (landmark, landmark.partner)
    } else {
      block.truncate(table.rows - start)
    }

    for depth in reverse 0..block_depth {
      (level, first) = (levels[depth], cursors[depth])
      rows = Rows { first: start, spacing: 1, step: 1 << depth }
      cursors[depth] = if can_sweep {
        level.specialize(() => sweep(edit block, rows, level, first, edit spans, table.model, cost))
      } else {
        fill(edit block, rows, level, first, table.model, range_of, cost)
      }
    }

    for found in block { minima.push(keep(found)) }
    for at in 0..block_size by 4 { prefetch(start + block_size + at, leftmost + at) }
  }

  minima
}

// Answers the rows of levels[depth].
fn find_landmarks<Cost: Ordered + Plain, E>(
  table: Table<Cost>,
  levels: [Level],
  depth: Size,
  range_of: pure fn(Int) -> Range,
  cost: fn(Int, Size) -> Cost fails E,
) -> List<Match<Cost>> fails E {
  // The last level has one row, and so one column.
  apex = levels.size - 1
  (row, partner) = ((1 << apex) - 1, levels[apex].column(0))
  confirm_allowed(range_of(row), partner)
  root = Match { partner, cost: evaluate(row, partner, cost) }

  spacing = 1 << depth
  var landmarks = List.filled(table.rows >> depth, root)
  for coarse in reverse depth..apex {
    rows = Rows { first: spacing - 1, spacing, step: 1 << (coarse - depth) }
    _ = fill(edit landmarks, rows, levels[coarse], 0, table.model, range_of, cost)
  }

  landmarks
}

// The search must price every pair through here, since this is where its claim counts the calls.
inline fn evaluate<Cost: Ordered + Plain, E>(
  row: Int,
  column: Size,
  cost: fn(Int, Size) -> Cost fails E,
) -> Cost fails E {
  claim if succeeds and 0 <= row <= Size.largest() { is_priced(row, column, result, cost) }

  cost(row, column)
}

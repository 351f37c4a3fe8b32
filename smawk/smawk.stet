// The SMAWK search, on a table whose rows and columns are known only by their positions.
//
// It relies on one fact: once a later column is cheaper than an earlier one, it stays cheaper in
// every later row.
//
// It makes the same comparisons as plain/smawk.stet, so the two agree even on costs that break the
// condition. Where that one recurses on the odd rows, this one doubles a stride: a level has the
// rows stride - 1, 2 * stride - 1 and so on.
//
// Each row may have only the columns in its range. A column is ranked first by how far it lies
// outside the range, and then by its cost. While the ranges move forward, a later column that has
// taken the lead keeps it, as SMAWK needs. One huge cost for every forbidden pair wouldn't do,
// since those would tie.
//
// `proving` is 0 or 1, and only proof code may read it. A program has to prove the claims that it
// reaches again, for its own cost function, which takes minutes and may not finish. So they only
// say anything if `proving` is 1. The few that hold either way are about sizes, and quick to prove.

import ../best_partners { Match, Range }

part reduce, blocks, fill
part terms/smawk, terms/model, terms/reduce, terms/fill, terms/sweep, terms/blocks
part lemmas/model, lemmas/reduce, lemmas/fill, lemmas/sweep, lemmas/blocks

// How many rows are answered together, so that what they read stays in the cache. The levels
// before `block_depth` are those that have rows inside a block.
const block_depth = 10
const block_size = 1 << block_depth

// Each row's range has some of `columns`. If some pairs aren't allowed, `blank` has to be a value
// that can be stored in place of their costs. It decides nothing. `model` says the same to a proof.
pub data Table<proving, Cost> {
  rows: Size where it > 0,
  columns: Range where 0 <= it.start < it.end <= Size.largest(),
  blank: Cost?,
  model: ProofOnly<Model>,
}

// The range of a row with no limits. Being a constant, it lets the compiler drop the tests.
pub const any_column = Range { start: 0, end: Int.max_value() }

// A table in which every row may have every column.
pub fn unlimited_table<proving, Cost>(rows: Size, columns: Range) -> Table<proving, Cost> {
  require rows > 0, 0 <= columns.start < columns.end <= Size.largest()

  Table { rows, columns, blank: none, model: proof_only(Model.unlimited(rows, columns)) }
}

// The columns that a level's rows may choose: those that are kept, or else all from `first` on.
type Level { first: Size, size: Size, kept: List<Size>? }
  where size > 0
    and if kept is some(columns) { columns.size == size } else { first + size <= Size.largest() }

fn Level.of(take kept: List<Size>) -> Level {
  require kept.size > 0
  claim result.size == kept.size and result.columns() == kept

  Level { first: 0, size: kept.size, kept }
}

inline fn Level.column(self, at: Size) -> Size {
  claim if at < @size { result == @columns()[at] }

  if @kept is some(kept) { kept[at] } else { @first + at }
}

// Builds `work` once for each kind of level, so that its loops needn't ask which this one is.
inline fn Level.specialize<T, E>(self, work: fn() -> T fails E) -> T fails E {
  if @kept is none { work() } else { work() }
}

// Finds the earliest of the cheapest columns for each row, and returns what `keep` makes of each.
// No range may be empty, and neither end may move backward.
//
// `cost` is only given allowed pairs. `prefetch` is told of a row and a column that will soon be
// priced, if they exist. `may_reorder` lets it price the pairs in a quicker order than the plain
// version's, which could change which of `cost`'s failures comes first.
//
// `range_of` and `cost` return none outside the table. If they panicked there, the search would
// have to be proved again for each closure that it's given, and that takes far too long.
pub fn row_minima<proving, Cost: Ordered + Plain, Kept: Plain, E>(
  table: Table<proving, Cost>,
  range_of: pure fn(Int) -> Range?,
  cost: fn(Int, Size) -> Cost? fails E,
  prefetch: fn(Int, Int),
  keep: pure fn(Match<Cost>) -> Kept,
  may_reorder: Bool = true,
) -> List<Kept> fails E {
  spec model = table.model

  proved require if proving > 0 { table.is_modeled(range_of) }
  claim before evaluate(row, column) {
    if proving > 0 { model.allows(row, column) }
  }

  claim if proving > 0 {
    evaluate.calls.size <= 7 * table.rows + 3 * (table.columns.end - table.columns.start)
  }

  claim if succeeds { result.size == table.rows }
  claim if proving > 0 and succeeds { model.are_allowed(result, keep) }
  claim if proving > 0 and succeeds { model.are_answers(result, keep, cost) }

  levels = reduce_levels(table, range_of, cost, prefetch)
  var minima = List<Kept>()
  minima.reserve_exact(table.rows)

  // Blocks change the order of the evaluations.
  if not (may_reorder and table.rows >= block_size) {
    all = find_landmarks(table, levels, 0, range_of, cost)
    append(edit minima, all, keep)
    return minima
  }

  // The last row of each block is answered first.
  proof if proving > 0 { count_one_more(levels, block_depth) }
  landmarks = find_landmarks(table, levels, block_depth, range_of, cost)
  fill_blocks(edit minima, table, levels, landmarks, range_of, cost, prefetch, keep)
  minima
}

// The search must price every pair through here, since this is where its claim counts the calls.
pub inline fn evaluate<proving, Cost: Ordered + Plain, E>(
  row: Int,
  column: Size,
  cost: fn(Int, Size) -> Cost? fails E,
) -> Cost fails E {
  claim if proving > 0 and succeeds and 0 <= row <= Size.largest() {
    is_priced(row, column, result, cost)
  }

  cost(row, column) else panic("the search prices only pairs that are in the table")
}

pub inline fn row_range(row: Int, range_of: pure fn(Int) -> Range?) -> Range {
  range_of(row) else panic("the search reads only the ranges of the table's rows")
}

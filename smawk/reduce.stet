// The way down, on which each level drops columns that none of its rows would choose, until it has
// no more columns than rows.

part of smawk

// Returns every level, from the one with all the rows to the one with just one.
fn reduce_levels<Cost: Ordered + Plain, E>(
  table: Table<Cost>,
  range_of: fn(Int) -> Range,
  cost: fn(Int, Size) -> Cost fails E,
  prefetch: fn(Int, Int),
) -> List<Level> fails E {
  var levels = List<Level>(), stack = Stack<Cost> { blank: table.blank }
  all = Level {
    first: table.columns.start,
    size: table.columns.end - table.columns.start,
    kept: none,
  }

  for depth in 0..table.rows.bit_width() {
    (stride, rows) = (Size(1 << depth), table.rows >> depth)
    offered = levels.last() else all
    level = if offered.size <= rows {
      copy offered
    } else {
      kept = stack.reduce(rows, stride, offered, range_of, cost, prefetch)
      Level { first: all.first, size: kept.size, kept }
    }

    levels.push(level)
  }

  levels
}

// Tells `prefetch` of a pair that will be priced a little after this one.
inline fn look_ahead(offered: Level, stride: Size, row: Int, at: Size, prefetch: fn(Int, Int)) {
  if offered.kept is some(kept) {
    prefetch(row + 32 * stride, kept[min(at + 64, kept.size - 1)])
  } else {
    prefetch(row + 128, offered.first + at + 256)
  }
}

// No row before the level's row `at` would choose columns[at]. Its cost in that row is kept too, so
// that each comparison takes one evaluation and not two. Entries above `top` are unused.
type Stack<Cost: Plain> {
  columns: List<Size> = [],
  costs: List<Cost> = [],
  top: Size = 0,
  stride: Size = 1,
  blank: Cost?,
}

fn Stack.row(self, at: Int) -> Int { (at + 1) * @stride - 1 }

// Returns the columns that a level keeps, out of those that it's offered.
fn Stack.reduce<Cost: Ordered + Plain, E>(
  edit self,
  rows: Size,
  stride: Size,
  offered: Level,
  range_of: fn(Int) -> Range,
  cost: fn(Int, Size) -> Cost fails E,
  prefetch: fn(Int, Int),
) -> List<Size> fails E {
  require rows > 0, stride > 0

  count = offered.size
  (@columns, @top, @stride) = (List.filled(rows, 0), 0, stride)
  first_cost = price(@row(0), offered.column(0), @blank, range_of, cost)
  @costs.grow_to(rows, first_cost)
  (@columns[0], @costs[0]) = (offered.column(0), first_cost)

  // A batch of columns seldom goes far from the top of the stack. If all the pairs near there are
  // allowed, it can be sifted without reading the ranges.
  batch = if @blank is none { count } else { max(block_size / stride, 8) }
  var next: Size = 1
  while next < count {
    decreases count - next

    (low, high, end) = (max(@top - batch, 0), min(@top + batch + 1, rows), min(next + batch, count))
    if range_of(@row(high - 1)).start <= @columns[low]
        and offered.column(end - 1) < range_of(@row(low)).end {
      window = Window { stride, floor: low, top: @top }
      (@top, next) = offered.specialize(() => {
        sift(edit @columns, edit @costs, window, next, end, offered, cost, prefetch)
      })

      if @top == low { @sink(range_of, cost) }
    } else {
      for at in next..end {
        look_ahead(offered, stride, @row(@top), at, prefetch)
        @offer(offered.column(at), range_of, cost)
      }

      next = end
    }
  }

  @columns.truncate(@top + 1)
  @columns.take()
}

// The new column replaces the entries that it outranks, or else goes on top if there's room.
inline fn Stack.offer<Cost: Ordered + Plain, E>(
  edit self,
  column: Size,
  range_of: fn(Int) -> Range,
  cost: fn(Int, Size) -> Cost fails E,
) fails E {
  if @replace_if_outranked(@top, column, range_of, cost) { return @sink(range_of, cost) }
  if @top + 1 == @columns.size { return }
  @top += 1
  @columns[@top] = column
  @costs[@top] = price(@row(@top), column, @blank, range_of, cost)
}

// Moves the top column down, for as long as it outranks the one below.
inline fn Stack.sink<Cost: Ordered + Plain, E>(
  edit self,
  range_of: fn(Int) -> Range,
  cost: fn(Int, Size) -> Cost fails E,
) fails E {
  while @top > 0 and @replace_if_outranked(@top - 1, @columns[@top], range_of, cost) { @top -= 1 }
}

inline fn Stack.replace_if_outranked<Cost: Ordered + Plain, E>(
  edit self,
  at: Size,
  column: Size,
  range_of: fn(Int) -> Range,
  cost: fn(Int, Size) -> Cost fails E,
) -> Bool fails E {
  (range, holder) = (range_of(@row(at)), @columns[at])
  challenge = price(@row(at), column, @blank, range_of, cost)
  wins = if range.start <= holder and column < range.end {
    challenge < @costs[at]
  } else {
    distance(range, column) < distance(range, holder)
  }

  if wins { (@columns[at], @costs[at]) = (column, challenge) }
  wins
}

fn distance(range: Range, column: Size) -> Int {
  max(max(range.start - column, column - range.end + 1), 0)
}

inline fn price<Cost: Plain, E>(
  row: Int,
  column: Size,
  blank: Cost?,
  range_of: fn(Int) -> Range,
  cost: fn(Int, Size) -> Cost fails E,
) -> Cost fails E {
  range = range_of(row)
  if range.start <= column < range.end { return evaluate(row, column, cost) }
  blank else panic("a table with forbidden pairs has a blank")
}

// A part of the stack: the entries from `floor` to `top`, and those that may be pushed on them.
type Window { stride: Size, floor: Size, top: Size }

// Does what `offer` does for the columns at start..end, on a part of the stack where all pairs are
// allowed. Returns its new top, and the position at which it stopped. That's early if a column has
// reached the bottom of the part, and may have further to sink.
inline fn sift<Cost: Ordered + Plain, E>(
  edit columns: [Size],
  edit costs: [Cost],
  window: Window,
  start: Size,
  end: Size,
  offered: Level,
  cost: fn(Int, Size) -> Cost fails E,
  prefetch: fn(Int, Int),
) -> (Size, Size) fails E {
  require window.top < columns.size <= costs.size
  claim if succeeds and start < end { result.1 > start }

  (stride, floor) = (window.stride, window.floor)
  var top: Int = window.top, row = (top + 1) * stride - 1, lead = costs[top]
  for at in start..end {
    look_ahead(offered, stride, row, at, prefetch)
    column = offered.column(at)
    challenge = evaluate(row, column, cost)
    if challenge < lead {
      lead = challenge
      loop {
        if top <= floor {
          if top == 0 { break }
          (columns[top], costs[top]) = (column, lead)
          return (top, at + 1)
        }

        next = evaluate(row - stride, column, cost)
        if not (next < costs[top - 1]) { break }
        (top, row, lead) = (top - 1, row - stride, next)
      }
    } else {
      if top + 1 == columns.size { continue }
      (top, row) = (top + 1, row + stride)
      lead = evaluate(row, column, cost)
    }

    (columns[top], costs[top]) = (column, lead)
  }

  (top, end)
}

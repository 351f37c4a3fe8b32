// The way down, on which each level drops columns that none of its rows would choose, until it has
// no more columns than rows.

part of smawk

// Returns every level, from the one with all the rows to the one with just one.
fn reduce_levels<proving, Cost: Ordered + Plain, E>(
  table: Table<proving, Cost>,
  range_of: pure fn(Int) -> Range?,
  cost: fn(Int, Size) -> Cost? fails E,
  prefetch: fn(Int, Int),
) -> List<Level> fails E {
  spec model = table.model
  spec budget = 6 * table.rows + 3 * (table.columns.end - table.columns.start)

  proved require if proving > 0 { table.is_modeled(range_of) }
  claim before evaluate(row, column) {
    if proving > 0 { model.allows(row, column) }
  }

  claim if succeeds { 0 < result.size <= 57 }
  claim if proving > 0 { evaluate.calls.size <= budget }
  claim if proving > 0 and succeeds { evaluate.calls.size + column_count(result) <= budget }
  claim if proving > 0 and succeeds {
    model.has_levels(result) and table.rows >> (result.size - 1) == 1
  }

  claim if proving > 0 and succeeds { result[result.size - 1].size == 1 }
  claim if proving > 0 and succeeds and model.is_monotone(cost) {
    model.levels_have_best(result, cost)
  }

  var levels = List<Level>(), stack = Stack<proving, Cost> { blank: table.blank }
  all = Level {
    first: table.columns.start,
    size: table.columns.end - table.columns.start,
    kept: none,
  }

  proof if proving > 0 {
    all_columns_serve(model, all)
    all_columns_have_best(model, all, cost)
  }

  for depth in 0..table.rows.bit_width() {
    spec latest = if depth == 0 { all } else { levels[depth - 1] }

    invariant levels.size == depth
    invariant if proving > 0 { (stack.blank is none) == (table.blank is none) }
    invariant if proving > 0 {
      evaluate.calls.size + column_count(levels) + 3 * latest.size + 6 * (table.rows >> depth)
        <= budget
    }

    invariant if proving > 0 {
      depth == 0 or (model.has_levels(levels) and latest.size <= table.rows >> (depth - 1))
    }

    invariant if proving > 0 and model.is_monotone(cost) {
      model.levels_have_best(levels, cost) and model.has_best(1 << depth, latest.columns(), cost)
    }

    (stride, rows) = (Size(1 << depth), table.rows >> depth)
    proof if proving > 0 { rows_in_level(table.rows, depth) }
    offered = levels.last() else all
    level = if offered.size <= rows {
      copy offered
    } else {
      sieve: ProofOnly<Sieve> = proof_only(Sieve { model, stride, offered: offered.columns() })
      kept = stack.reduce(rows, stride, offered, sieve, range_of, cost, prefetch)
      Level.of(kept)
    }

    proof if proving > 0 {
      add_level(model, levels, level)
      if model.is_monotone(cost) { add_level_with_best(model, levels, level, cost) }
    }

    levels.push(level)
  }

  levels
}

// Tells `prefetch` of a pair that will be priced a little after this one. It's only a hint, so
// the row may wrap.
inline fn look_ahead(offered: Level, stride: Size, row: Int, at: Size, prefetch: fn(Int, Int)) {
  if offered.kept is some(kept) {
    prefetch(row +% 32 * stride, kept[min(at + 64, kept.size - 1)])
  } else {
    prefetch(row +% 128, offered.first + at + 256)
  }
}

// No row before the level's row `at` would choose columns[at]. Its cost in that row is kept too, so
// that each comparison takes one evaluation and not two. Entries above `top` are unused.
type Stack<proving, Cost: Plain> {
  columns: List<Size> = [],
  costs: List<Cost> = [],
  top: Size = 0,
  stride: Size = 1,
  blank: Cost?,
}

fn Stack.row(self, at: Int) -> Int { (at + 1) * @stride - 1 }

// Returns the columns that a level keeps, out of those that it's offered.
fn Stack.reduce<proving, Cost: Ordered + Plain, E>(
  edit self,
  rows: Size,
  stride: Size,
  offered: Level,
  sieve: ProofOnly<Sieve>,
  range_of: pure fn(Int) -> Range?,
  cost: fn(Int, Size) -> Cost? fails E,
  prefetch: fn(Int, Int),
) -> List<Size> fails E {
  spec model = sieve.model
  spec is_sound = proving > 0 and model.is_monotone(cost)

  require rows > 0, stride > 0
  proved require if proving > 0 {
    sieve.is_valid()
      and sieve.stride == stride
      and sieve.offered == offered.columns()
      and sieve.is_filled_by(rows)
      and model.is_served(stride, sieve.offered)
      and model.has_ranges(range_of)
      and (@blank is not none or model.allows_all())
  }

  claim before evaluate(row, column) {
    if proving > 0 { model.allows(row, column) }
  }

  claim if proving > 0 { evaluate.calls.size <= 3 * offered.size }
  claim if proving > 0 { (@blank is none) == (old @blank is none) }
  claim if proving > 0 and succeeds { evaluate.calls.size <= 3 * offered.size - result.size }
  claim if proving > 0 and succeeds {
    result.size <= rows and model.admits(result) and is_part_of(result, sieve.offered)
  }

  claim if proving > 0 and succeeds { model.is_served(stride, result) }
  claim if succeeds and is_sound and model.has_best(stride, sieve.offered, cost) {
    model.has_best(stride, result, cost)
  }

  (@columns, @top, @stride) = (List.filled(rows, 0), 0, stride)
  first_cost = @price(0, offered.column(0), sieve, range_of, cost)
  @costs.grow_to(rows, first_cost)
  (@columns[0], @costs[0]) = (offered.column(0), first_cost)
  proof if proving > 0 { first_column(sieve, @columns[..1]) }

  var next: Size = 1
  while next < offered.size {
    decreases offered.size - next
    invariant @top < @columns.size <= @costs.size
    invariant if proving > 0 {
      @suits(sieve) and @columns.size == rows and next <= offered.size
    }

    invariant if proving > 0 { evaluate.calls.size + @top + 1 <= 3 * next }

    // No row has lost its last allowed column, or its best one.
    invariant if proving > 0 { sieve.holds(next, @columns[..@top + 1]) }
    invariant if is_sound { @has_best(sieve, next, cost) }

    next = @offer_batch(offered, next, sieve, range_of, cost, prefetch)
  }

  proof if is_sound and model.has_best(stride, sieve.offered, cost) {
    best_are_kept(sieve, @columns[..@top + 1], cost)
  }

  @columns.truncate(@top + 1)
  @columns.take()
}

// Offers some of the columns from position `start` on, and returns where it stops.
//
// A batch of columns seldom goes far from the top of the stack. If all the pairs near there are
// allowed, it can be sifted without reading the ranges.
inline fn Stack.offer_batch<proving, Cost: Ordered + Plain, E>(
  edit self,
  offered: Level,
  start: Size,
  sieve: ProofOnly<Sieve>,
  range_of: pure fn(Int) -> Range?,
  cost: fn(Int, Size) -> Cost? fails E,
  prefetch: fn(Int, Int),
) -> Size fails E {
  spec is_sound =
    proving > 0 and sieve.model.is_monotone(cost) and (old self).has_best(sieve, start, cost)
  spec budget = old @top - 3 * start

  require @top < @columns.size
  proved require if proving > 0 {
    @suits(sieve)
      and sieve.offered == offered.columns()
      and start < offered.size
      and sieve.model.has_ranges(range_of)
      and sieve.holds(start, @columns[..@top + 1])
  }

  claim before evaluate(row, column) {
    if proving > 0 { sieve.model.allows(row, column) }
  }

  claim @has_shape_of(old self)
  claim if proving > 0 { evaluate.calls.size <= budget + 3 * offered.size }
  claim if proving > 0 and succeeds { start < result <= offered.size }
  claim if proving > 0 and succeeds { evaluate.calls.size + @top <= budget + 3 * result }
  claim if proving > 0 and succeeds { sieve.holds(result, @columns[..@top + 1]) }
  claim if succeeds and is_sound { @has_best(sieve, result, cost) }

  batch = if @blank is none { offered.size } else { max(block_size / @stride, 8) }
  (low, high) = (max(@top - batch, 0), min(@top + batch, @columns.size - 1))
  end = min(start + batch, offered.size)
  prove if proving > 0 {
    0 <= sieve.row(low) <= sieve.row(high) < sieve.model.ranges.size
  }

  if row_range(@row(high), range_of).start <= @columns[low]
      and offered.column(end - 1) < row_range(@row(low), range_of).end {
    proof if proving > 0 {
      stack_is_in_order(sieve, start, @columns[..@top + 1], low, low)
      columns_are_in_order(sieve.model, sieve.offered, start, end - 1)
      corners_are_enough(sieve, low, high, @columns[low], sieve.offered[end - 1])
    }

    window = Window { stride: @stride, floor: low, top: @top, ceiling: high }
    (top, stop) = offered.specialize(() => {
      sift<proving, Cost>(
        edit @columns,
        edit @costs,
        window,
        start,
        end,
        offered,
        sieve,
        cost,
        prefetch,
      )
    })

    @top = top
    if top == low and low > 0 { @sink(stop - 1, sieve, range_of, cost) }
    return stop
  }

  for at in start..end {
    invariant @has_shape_of(old self)
    invariant if proving > 0 { evaluate.calls.size + @top <= budget + 3 * at }

    look_ahead(offered, @stride, @row(@top), at, prefetch)
    @offer(offered.column(at), at, sieve, range_of, cost)
  }

  end
}

// The new column replaces the entries that it outranks, or else goes on top if there's room. It
// comes after `done` others.
inline fn Stack.offer<proving, Cost: Ordered + Plain, E>(
  edit self,
  column: Size,
  done: Size,
  sieve: ProofOnly<Sieve>,
  range_of: pure fn(Int) -> Range?,
  cost: fn(Int, Size) -> Cost? fails E,
) fails E {
  proved require if proving > 0 {
    @suits(sieve)
      and sieve.model.has_ranges(range_of)
      and done < sieve.offered.size
      and sieve.offered[done] == column
      and sieve.holds(done, @columns[..@top + 1])
  }

  claim before evaluate(row, partner) {
    if proving > 0 { sieve.model.allows(row, partner) }
  }

  claim if old @top < (old @columns).size { @has_shape_of(old self) }
  claim if proving > 0 { evaluate.calls.size <= old @top + 3 }
  claim if proving > 0 and succeeds { evaluate.calls.size + @top <= old @top + 3 }
  claim if proving > 0 and succeeds { sieve.holds(done + 1, @columns[..@top + 1]) }
  claim if proving > 0
      and succeeds
      and sieve.model.is_monotone(cost)
      and (old self).has_best(sieve, done, cost) {
    @has_best(sieve, done + 1, cost)
  }

  if @replace_if_outranked(@top, column, done, sieve, range_of, cost) {
    return @sink(done, sieve, range_of, cost)
  }

  if @top + 1 == @columns.size { return }
  @costs[@top + 1] = @price(@top + 1, column, sieve, range_of, cost)
  @columns[@top + 1] = column
  @top += 1
}

// Moves the top column down, for as long as it outranks the one below.
inline fn Stack.sink<proving, Cost: Ordered + Plain, E>(
  edit self,
  done: Size,
  sieve: ProofOnly<Sieve>,
  range_of: pure fn(Int) -> Range?,
  cost: fn(Int, Size) -> Cost? fails E,
) fails E {
  spec is_sound = proving > 0
    and sieve.model.is_monotone(cost)
    and sieve.has_prices(old @top + 1, old @columns, old @costs, cost)
    and sieve.sinks_best(done, old @columns, old @top, cost)

  proved require if proving > 0 {
    @suits(sieve)
      and sieve.model.has_ranges(range_of)
      and done < sieve.offered.size
      and sieve.offered[done] == @columns[@top]
      and sieve.sinks(done, @columns, @top)
  }

  claim before evaluate(row, column) {
    if proving > 0 { sieve.model.allows(row, column) }
  }

  claim if old @top < (old @columns).size { @has_shape_of(old self) }
  claim if proving > 0 { evaluate.calls.size + @top <= old @top + 1 }
  claim if proving > 0 and succeeds { sieve.holds(done + 1, @columns[..@top + 1]) }
  claim if succeeds and is_sound { @has_best(sieve, done + 1, cost) }

  while @top > 0 {
    invariant if old @top < (old @columns).size { @has_shape_of(old self) }
    invariant if proving > 0 { evaluate.calls.size + @top <= old @top }

    if not @replace_if_outranked(@top - 1, @columns[@top], done, sieve, range_of, cost) { return }
    @top -= 1
  }
}

inline fn Stack.replace_if_outranked<proving, Cost: Ordered + Plain, E>(
  edit self,
  at: Size,
  column: Size,
  done: Size,
  sieve: ProofOnly<Sieve>,
  range_of: pure fn(Int) -> Range?,
  cost: fn(Int, Size) -> Cost? fails E,
) -> Bool fails E {
  spec stack = (old @columns)[..at + 1]
  spec is_sound = proving > 0
    and sieve.model.is_monotone(cost)
    and sieve.is_price(at, (old @columns)[at], (old @costs)[at], cost)
    and sieve.keeps_best(done, stack, cost)

  proved require if proving > 0 {
    @suits(sieve)
      and at <= @top
      and sieve.model.has_ranges(range_of)
      and done < sieve.offered.size
      and sieve.offered[done] == column
      and sieve.holds(done, @columns[..at + 1])
  }

  claim before evaluate(row, partner) {
    if proving > 0 { sieve.model.allows(row, partner) }
  }

  claim if old @top < (old @columns).size { @has_shape_of(old self) and @top == old @top }
  claim if proving > 0 { evaluate.calls.size <= 1 }
  claim if proving > 0 and succeeds and not result {
    @columns == old @columns and identical(@costs, old @costs)
  }

  claim if proving > 0 and succeeds and result {
    @columns[at] == column
      and @columns[..at] == stack[..at]
      and identical(@costs[..at], (old @costs)[..at])
  }

  claim if proving > 0 and succeeds and result { sieve.is_price(at, column, @costs[at], cost) }
  claim if proving > 0 and succeeds { sieve.goes_on(done, stack, result) }
  claim if succeeds and is_sound { sieve.goes_on_with_best(done, stack, result, cost) }

  proof if proving > 0 {
    prove 0 <= sieve.row(at) < sieve.model.ranges.size
    stack_is_in_order(sieve, done, stack, at, at)
    ranges_move_forward(sieve.model, sieve.row(at), sieve.row(at))
  }

  (range, holder) = (row_range(@row(at), range_of), @columns[at])
  prove if proving > 0 { range == sieve.model.ranges[sieve.row(at)] }
  challenge = @price(at, column, sieve, range_of, cost)
  wins = if range.start <= holder and column < range.end {
    challenge < @costs[at]
  } else {
    distance(range, column) < distance(range, holder)
  }

  proof if proving > 0 {
    compared(sieve, done, stack, wins)
    if is_sound {
      compared_costs(sieve, done, stack, (@costs[at], challenge), wins, cost)
    }
  }

  if wins { (@columns[at], @costs[at]) = (column, challenge) }
  wins
}

fn distance(range: Range, column: Size) -> Int {
  max(max(range.start - column, column - range.end + 1), 0)
}

// What a column costs in the level's row `at`.
inline fn Stack.price<proving, Cost: Ordered + Plain, E>(
  self,
  at: Size,
  column: Size,
  sieve: ProofOnly<Sieve>,
  range_of: pure fn(Int) -> Range?,
  cost: fn(Int, Size) -> Cost? fails E,
) -> Cost fails E {
  proved require if proving > 0 {
    sieve.is_valid()
      and sieve.model.has_ranges(range_of)
      and @stride == sieve.stride
      and sieve.row(at) < sieve.model.ranges.size
      and is_in(column, sieve.model.columns)
      and (@blank is not none or sieve.model.allows_all())
  }

  claim before evaluate(row, partner) {
    if proving > 0 { sieve.model.allows(row, partner) }
  }

  claim if proving > 0 { evaluate.calls.size <= 1 }
  claim if proving > 0 and succeeds { sieve.is_price(at, column, result, cost) }

  range = row_range(@row(at), range_of)
  if range.start <= column < range.end { return evaluate<proving, Cost>(@row(at), column, cost) }
  @blank else panic("a table with forbidden pairs has a blank")
}

// A part of the stack, from `floor` to `ceiling`, and where its top is.
type Window { stride: Size, floor: Size, top: Size, ceiling: Size }

// Does what `offer` does for the columns at start..end, on a part of the stack where all pairs are
// allowed. Returns its new top, and the position at which it stopped. That's early if a column has
// reached the bottom of the part, and may have further to sink.
inline fn sift<proving, Cost: Ordered + Plain, E>(
  edit columns: [Size],
  edit costs: [Cost],
  window: Window,
  start: Size,
  end: Size,
  offered: Level,
  sieve: ProofOnly<Sieve>,
  cost: fn(Int, Size) -> Cost? fails E,
  prefetch: fn(Int, Int),
) -> (Size, Size) fails E {
  spec is_sound = proving > 0
    and sieve.model.is_monotone(cost)
    and sieve.has_prices(window.top + 1, old columns, old costs, cost)
    and sieve.keeps_best(start, (old columns)[..window.top + 1], cost)
  spec budget = window.top - 3 * start

  require window.top < columns.size <= costs.size
  proved require if proving > 0 {
    sieve.is_valid()
      and sieve.is_filled_by(columns.size)
      and sieve.stride == window.stride
      and sieve.offered == offered.columns()
      and start < end <= offered.size
      and (window.floor < window.top or window.floor == 0)
      and window.ceiling >= min(window.top + end - start, columns.size - 1)
      and sieve.holds(start, columns[..window.top + 1])
      and sieve.allows(window.floor, window.ceiling, columns[window.floor], sieve.offered[end - 1])
  }

  claim before evaluate(row, column) {
    if proving > 0 { sieve.model.allows(row, column) }
  }

  claim if proving > 0 { evaluate.calls.size <= budget + 3 * end }
  claim if succeeds { result.0 < columns.size }
  claim if proving > 0 and succeeds { start < result.1 <= end }
  claim if succeeds and is_sound { sieve.has_prices(result.0 + 1, columns, costs, cost) }
  claim if proving > 0 {
    if succeeds and result.0 == window.floor > 0 {
      evaluate.calls.size + result.0 < budget + 3 * result.1
        and columns[result.0] == sieve.offered[result.1 - 1]
        and sieve.sinks(result.1 - 1, columns, result.0)
    } else if succeeds {
      evaluate.calls.size + result.0 <= budget + 3 * result.1
        and sieve.holds(result.1, columns[..result.0 + 1])
    }
  }

  claim if succeeds and is_sound {
    if result.0 == window.floor > 0 {
      sieve.sinks_best(result.1 - 1, columns, result.0, cost)
    } else {
      sieve.keeps_best(result.1, columns[..result.0 + 1], cost)
    }
  }

  (stride, floor) = (window.stride, window.floor)
  spec (lowest, highest) = (columns.get(floor) else 0, sieve.offered.get(end - 1) else 0)
  var top: Int = window.top, row = (top + 1) * stride - 1, lead = costs[top]
  for at in start..end {
    invariant if proving > 0 {
      0 <= top < columns.size and top <= window.top + at - start and (floor < top or floor == 0)
    }

    invariant if proving > 0 {
      row == sieve.row(top) and identical(lead, costs[top]) and columns[floor] >= lowest
    }

    invariant if proving > 0 { evaluate.calls.size + top <= budget + 3 * at }
    invariant if proving > 0 { sieve.holds(at, columns[..top + 1]) }
    invariant if is_sound { sieve.has_prices(top + 1, columns, costs, cost) }
    invariant if is_sound { sieve.keeps_best(at, columns[..top + 1], cost) }

    look_ahead(offered, stride, row, at, prefetch)
    column = offered.column(at)
    proof if proving > 0 {
      columns_are_in_order(sieve.model, sieve.offered, at, end - 1)
      stack_is_in_order(sieve, at, columns[..top + 1], floor, top)
      window_allows(sieve, window, lowest, highest, top)
    }

    challenge = evaluate<proving, Cost>(row, column, cost)
    proof if proving > 0 {
      compared(sieve, at, columns[..top + 1], challenge < lead)
      if is_sound {
        compared_costs(sieve, at, columns[..top + 1], (lead, challenge), challenge < lead, cost)
      }
    }

    spec upper = top
    if challenge < lead {
      lead = challenge
      loop {
        invariant if proving > 0 { floor <= top <= upper and row == sieve.row(top) }
        invariant if proving > 0 { evaluate.calls.size + top <= budget + 3 * at + 1 }
        invariant if proving > 0 { sieve.sinks(at, columns, top) }
        invariant if is_sound { sieve.sinks_best(at, columns, top, cost) }

        if top <= floor {
          if top == 0 { break }
          (columns[top], costs[top]) = (column, lead)
          return (top, at + 1)
        }

        proof if proving > 0 {
          stack_is_in_order(sieve, at, columns[..top], floor, top - 1)
          window_allows(sieve, window, lowest, highest, top - 1)
        }

        next = evaluate<proving, Cost>(row - stride, column, cost)
        proof if proving > 0 {
          wins = next < costs[top - 1]
          compared(sieve, at, columns[..top], wins)
          if is_sound {
            compared_costs(sieve, at, columns[..top], (costs[top - 1], next), wins, cost)
          }
        }

        if not (next < costs[top - 1]) { break }
        (top, row, lead) = (top - 1, row - stride, next)
      }
    } else {
      if top + 1 == columns.size { continue }
      (top, row) = (top + 1, row + stride)
      proof if proving > 0 { window_allows(sieve, window, lowest, highest, top) }
      lead = evaluate<proving, Cost>(row, column, cost)
    }

    (columns[top], costs[top]) = (column, lead)
  }

  (top, end)
}

// The terms of the claims about sweeping a block.

part of smawk

// The block ends in a landmark, and all its rows may have every column up to that one's.
spec fn Pass.can_sweep<Cost: Plain>(self, block: [Match<Cost>]) -> Bool {
  @can_start(block)
    and block.size == block_size
    and @rows.spacing == 1
    and is_in_level(block_size - 1, 2 * @rows.step)
    and @model.ranges[@rows.first + block_size - 1].start <= @columns[@first]
    and block[block_size - 1].partner < @model.ranges[@rows.first].end
}

// The column after which a span's further columns begin.
spec fn Pass.span_start(self, spans: [Span], at: Int) -> Int {
  if spans.get(at - 1) is some(span) { span.last } else { @columns.get(@first) else 0 }
}

// Each span is an own row's, and starts where the one before it ends.
spec fn Pass.are_spans<Cost: Plain>(self, block: [Match<Cost>], spans: [Span], count: Int) -> Bool {
  0 <= count <= spans.size and every at in 0..count {
    is_own(spans[at].at, @rows.step)
      and @span_start(spans, at) == @low(block, spans[at].at)
      and @span_start(spans, at) < spans[at].last
      and spans[at].last == @high(block, spans[at].at)
  }
}

// How far an own row's scan has got, once the sweep has passed `column`.
spec fn Pass.reach<Cost: Plain>(self, block: [Match<Cost>], at: Int, column: Int) -> Int {
  max(@low(block, at), min(column, @high(block, at)))
}

// The own rows before `done` hold a column that they've reached.
spec fn Pass.has_swept<Cost: Plain>(
  self,
  was: [Match<Cost>],
  now: [Match<Cost>],
  done: Int,
  column: Int,
) -> Bool {
  opaque

  @has_picked(was, now, done) and every at, found in now {
    if at < done and is_own(at, @rows.step) { found.partner <= @reach(was, at, column) }
  }
}

spec fn Pass.is_leading<Cost: Ordered + Plain, E>(
  self,
  was: [Match<Cost>],
  at: Int,
  column: Int,
  found: Match<Cost>,
  cost: fn(Int, Size) -> Cost? fails E,
) -> Bool {
  is_priced(@rows.row(at), found.partner, found.cost, cost)
    and if @model.is_monotone(cost) {
      @model.is_holding(@rows.row(at), @reach(was, at, column), found.partner, cost)
    }
}

spec fn Pass.are_leading<Cost: Ordered + Plain, E>(
  self,
  was: [Match<Cost>],
  now: [Match<Cost>],
  done: Int,
  column: Int,
  cost: fn(Int, Size) -> Cost? fails E,
) -> Bool {
  opaque

  every at, found in now {
    if at < done and is_own(at, @rows.step) { @is_leading(was, at, column, found, cost) }
  }
}

// The column at `cursor` is the next one of the own row `at`.
spec fn Pass.is_next<Cost: Plain>(self, was: [Match<Cost>], at: Int, cursor: Int) -> Bool {
  @can_sweep(was)
    and 0 <= at < block_size
    and is_own(at, @rows.step)
    and 0 < cursor < @columns.size
    and @low(was, at) <= @columns[cursor - 1] < @columns[cursor] <= @high(was, at)
}

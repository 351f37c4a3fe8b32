// How a search of a table finds each end's best start.

part of search

proof fn ranges_rise(ranges: [Range], early: Int, late: Int) {
  require are_dense(ranges), 1 <= early <= late <= ranges.size

  claim 0 <= ranges[early - 1].start <= ranges[late - 1].start < ranges[late - 1].end <= late
  claim ranges[early - 1].start < ranges[early - 1].end <= min(ranges[late - 1].end, early)
}

// If the outer stretch and the inner one are allowed, so are the other two.
proof fn uncross<E>(
  ranges: [Range],
  a: Int,
  b: Int,
  c: Int,
  d: Int,
  cost: fn(Int, Size) -> Int? fails E,
) {
  require are_dense(ranges), is_uncrossed(ranges, cost), a <= b, c <= d
  require allows(ranges, a, d), allows(ranges, b, c)

  claim allows(ranges, a, c) and allows(ranges, b, d)
  claim price(a, c, cost) + price(b, d, cost) <= price(a, d, cost) + price(b, c, cost)
}

proof fn block_is_a_table(block: Block) {
  spec model = block.model()

  require block.is_valid()

  claim model.is_valid()
  claim every row: Int {
    every start: Int {
      model.allows(row, start)
        == (0 <= row < model.ranges.size
          and smawk.is_in(start, block.starts)
          and allows(block.ranges, start, block.ends.start + row))
    }
  }
}

proof fn offers_are_compared<E>(
  block: Block,
  row: Int,
  start: Int,
  other: Int,
  cost: fn(Int, Size) -> Int? fails E,
  total: fn(Int, Size) -> i128? fails E,
) {
  spec end = block.ends.start + row

  require block.is_valid(), block.is_totaled(cost, total), is_uncrossed(block.ranges, cost)
  require block.model().allows(row, start), block.model().allows(row, other)

  claim smawk.is_cheaper(row, start, other, total)
    == (block.offer(start, end, cost) < block.offer(other, end, cost))
}

proof fn block_is_monotone<E>(
  block: Block,
  cost: fn(Int, Size) -> Int? fails E,
  total: fn(Int, Size) -> i128? fails E,
) {
  spec (model, first) = (block.model(), block.ends.start)

  require block.is_valid(), block.is_totaled(cost, total), is_uncrossed(block.ranges, cost)

  claim model.is_monotone(total)

  block_is_a_table(block)
  prove every row in 0..model.ranges.size { model.is_ordered(row, total) } by {
    prove every x in 0..model.columns.end {
      every y in 0..model.columns.end {
        if model.allows(row, x) and model.allows(row, y) {
          smawk.is_cheaper(row, x, y, total)
            == (block.offer(x, first + row, cost) < block.offer(y, first + row, cost))
        }
      }
    } by {
      offers_are_compared(block, row, x, y, cost, total)
    }
  }

  // The starts' totals are on both sides of the condition, so they don't disturb it.
  prove every lower in 0..model.ranges.size {
    every upper in 0..lower {
      every right in 0..model.columns.end {
        every left in 0..right {
          if model.allows(upper, left)
              and model.allows(upper, right)
              and model.allows(lower, left)
              and model.allows(lower, right)
              and smawk.is_cheaper(upper, right, left, total) {
            smawk.is_cheaper(lower, right, left, total)
          }
        }
      }
    }
  } by {
    offers_are_compared(block, upper, right, left, cost, total)
    offers_are_compared(block, lower, right, left, cost, total)
    uncross(block.ranges, left, right, first + upper, first + lower, cost)
  }
}

proof fn block_is_answered<E>(
  block: Block,
  found: [Arrival],
  cost: fn(Int, Size) -> Int? fails E,
  total: fn(Int, Size) -> i128? fails E,
) {
  spec (model, first) = (block.model(), block.ends.start)

  require block.is_valid(), block.is_totaled(cost, total), found.size == model.ranges.size
  require every row, arrival in found {
    model.allows(row, arrival.partner) and model.is_answer(row, arrival, total)
  }

  claim block.is_answered(found, cost)

  prove every row, arrival in found { block.is_answer(first + row, arrival, cost) } by {
    if is_uncrossed(block.ranges, cost) {
      block_is_monotone(block, cost, total)
      prove every start in block.starts.start..block.starts.end {
        if allows(block.ranges, start, first + row) {
          beats(arrival, start, block.offer(start, first + row, cost))
        }
      } by {
        offers_are_compared(block, row, start, arrival.partner, cost, total)
      }
    }
  }
}

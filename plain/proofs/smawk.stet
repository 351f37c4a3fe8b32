// The terms and lemmas that only the proof of the search needs.

part of smawk

// The stack has some of the first `done` columns, in order.
spec fn is_drawn_from<Cost: Plain>(stack: [Match<Cost>], columns: [Size], done: Int) -> Bool {
  (every entry in stack {
    columns.has(entry.partner) and is_done(entry.partner, columns, done)
  })
    and every later in 0..stack.size {
      every earlier in 0..later { stack[earlier].partner < stack[later].partner }
    }
}

spec fn is_done(column: Size, columns: [Size], done: Int) -> Bool {
  if 0 <= done < columns.size { column < columns[done] } else { true }
}

// No entry is cheaper than the one below it, in that one's row.
spec fn is_settled<Cost: Ordered + Plain, E>(
  stack: [Match<Cost>],
  rows: [Size],
  cost: fn(Size, Size) -> Cost fails E,
) -> Bool {
  stack.size <= rows.size and every at in 1..stack.size {
    not is_cheaper(rows[at - 1], stack[at].partner, stack[at - 1].partner, cost)
  }
}

// A column that beats those in the stack, and those still to come, beats the dropped ones too.
spec fn loses_nothing<Cost: Ordered + Plain, E>(
  stack: [Match<Cost>],
  rows: [Size],
  columns: [Size],
  done: Int,
  cost: fn(Size, Size) -> Cost fails E,
) -> Bool {
  opaque

  every row in rows {
    every best in columns {
      if beats_remaining(row, best, stack, columns, done, cost) {
        is_best(row, best, columns, cost)
      }
    }
  }
}

spec fn beats_remaining<Cost: Ordered + Plain, E>(
  row: Size,
  best: Size,
  stack: [Match<Cost>],
  columns: [Size],
  done: Int,
  cost: fn(Size, Size) -> Cost fails E,
) -> Bool {
  (every entry in stack { beats(row, best, entry.partner, cost) })
    and every at, column in columns { at < done or beats(row, best, column, cost) }
}

proof fn stays_cheaper<Cost: Ordered + Plain, E>(
  rows: [Size],
  columns: [Size],
  upper: Size,
  lower: Size,
  left: Size,
  right: Size,
  cost: fn(Size, Size) -> Cost fails E,
) {
  require is_monotone(rows, columns, cost),
    rows.has(upper),
    rows.has(lower),
    columns.has(left),
    columns.has(right)
  claim if upper <= lower and left < right and is_cheaper(upper, right, left, cost) {
    is_cheaper(lower, right, left, cost)
  }
}

proof fn part_is_monotone<Cost: Ordered + Plain, E>(
  rows: [Size],
  columns: [Size],
  some_rows: [Size],
  some_columns: [Size],
  cost: fn(Size, Size) -> Cost fails E,
) {
  require is_monotone(rows, columns, cost)
  require every row in some_rows { rows.has(row) }
  require every column in some_columns { columns.has(column) }
  claim is_monotone(some_rows, some_columns, cost)
}

// The top of the stack loses to the new column from its own row on, and to the entry below it in
// the rows before that.
proof fn popping_loses_nothing<Cost: Ordered + Plain, E>(
  stack: [Match<Cost>],
  rows: [Size],
  columns: [Size],
  done: Int,
  cost: fn(Size, Size) -> Cost fails E,
) {
  spec top = stack.size - 1

  require is_rising(rows), is_monotone(rows, columns, cost), 0 <= done < columns.size, top >= 0
  require is_drawn_from(stack, columns, done), is_settled(stack, rows, cost)
  require loses_nothing(stack, rows, columns, done, cost)
  require is_cheaper(rows[top], columns[done], stack[top].partner, cost)

  claim loses_nothing(stack[..top], rows, columns, done, cost)

  prove every at in top..rows.size {
    is_cheaper(rows[at], columns[done], stack[top].partner, cost)
  } by {
    stays_cheaper(rows, columns, rows[top], rows[at], stack[top].partner, columns[done], cost)
  }

  prove every at in 0..top {
    not is_cheaper(rows[at], stack[top].partner, stack[top - 1].partner, cost)
  }
}

// A column that isn't cheaper in the last row isn't cheaper in any.
proof fn skipping_loses_nothing<Cost: Ordered + Plain, E>(
  stack: [Match<Cost>],
  rows: [Size],
  columns: [Size],
  done: Int,
  cost: fn(Size, Size) -> Cost fails E,
) {
  spec top = stack.size - 1

  require is_rising(rows), is_monotone(rows, columns, cost), 0 <= done < columns.size
  require stack.size == rows.size, top >= 0, is_drawn_from(stack, columns, done)
  require loses_nothing(stack, rows, columns, done, cost)
  require not is_cheaper(rows[top], columns[done], stack[top].partner, cost)

  claim loses_nothing(stack, rows, columns, done + 1, cost)

  prove every row in rows { not is_cheaper(row, columns[done], stack[top].partner, cost) }
}

proof fn pushing_loses_nothing<Cost: Ordered + Plain, E>(
  stack: [Match<Cost>],
  rows: [Size],
  columns: [Size],
  done: Int,
  cost: fn(Size, Size) -> Cost fails E,
) {
  spec top = stack.size - 1

  require 0 <= done < columns.size, top >= 0, stack[top].partner == columns[done]
  require loses_nothing(stack[..top], rows, columns, done, cost)

  claim loses_nothing(stack, rows, columns, done + 1, cost)
}

proof fn partners_rise<Cost: Plain>(stack: [Match<Cost>], kept: [Size], columns: [Size]) {
  require kept.size == stack.size, every at, entry in stack { kept[at] == entry.partner }
  require is_drawn_from(stack, columns, columns.size)
  claim is_rising(kept)
}

spec fn keeps_best<Cost: Ordered + Plain, E>(
  kept: [Size],
  rows: [Size],
  columns: [Size],
  cost: fn(Size, Size) -> Cost fails E,
) -> Bool {
  every row in rows {
    every best in kept {
      if is_best(row, best, kept, cost) { is_best(row, best, columns, cost) }
    }
  }
}

proof fn stack_keeps_best<Cost: Ordered + Plain, E>(
  stack: [Match<Cost>],
  kept: [Size],
  rows: [Size],
  columns: [Size],
  cost: fn(Size, Size) -> Cost fails E,
) {
  require kept.size == stack.size, every at, entry in stack { kept[at] == entry.partner }
  require is_drawn_from(stack, columns, columns.size),
    loses_nothing(stack, rows, columns, columns.size, cost)
  claim keeps_best(kept, rows, columns, cost)

  prove every best in kept { columns.has(best) }
  prove every row in rows {
    every best in kept {
      if is_best(row, best, kept, cost) {
        beats_remaining(row, best, stack, columns, columns.size, cost)
      }
    }
  }
}

// From this row on, the column is cheaper than all those before it.
spec fn leads_from<Cost: Ordered + Plain, E>(
  rows: [Size],
  columns: [Size],
  at: Int,
  leader: Size,
  cost: fn(Size, Size) -> Cost fails E,
) -> Bool {
  every later, row in rows {
    every column in columns {
      if later >= at and column < leader { is_cheaper(row, leader, column, cost) }
    }
  }
}

// Best partners never move backward.
proof fn best_divides_columns<Cost: Ordered + Plain, E>(
  rows: [Size],
  columns: [Size],
  at: Int,
  best: Size,
  cost: fn(Size, Size) -> Cost fails E,
) {
  require is_rising(rows), is_monotone(rows, columns, cost)
  require 0 < at < rows.size, columns.has(best), is_best(rows[at], best, columns, cost)
  claim leads_from(rows, columns, at, best, cost)
  claim every column in columns { column <= best or beats(rows[at - 1], best, column, cost) }
}

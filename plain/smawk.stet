// The SMAWK search, on a table whose rows and columns are known only by their positions.
//
// It relies on one fact: once a later column is cheaper than an earlier one, it stays cheaper in
// every later row.

import ../best_partners { Match }

part proofs/smawk

// Returns the earliest of the cheapest columns for each row. Both lists must be rising.
//
// If this were `pub`, every user's release would have to prove that requirement again.
internal fn row_minima<Cost: Ordered + Plain, E>(
  rows: [Size],
  columns: [Size],
  cost: fn(Size, Size) -> Cost fails E,
) -> List<Match<Cost>> fails E {
  require rows.is_empty() or not columns.is_empty()
  proved require is_rising(rows), is_rising(columns)
  decreases rows.size
  claim evaluate.calls.size <= 7 * rows.size + 3 * columns.size
  claim if succeeds { result.size == rows.size }
  claim if succeeds {
    every found in result { columns.has(found.partner) }
  }

  claim if succeeds {
    every at, found in result { is_priced(rows[at], found, cost) }
  }

  claim if succeeds and is_monotone(rows, columns, cost) {
    every at, found in result { is_best(rows[at], found.partner, columns, cost) }
  }

  if rows.is_empty() { return [] }
  kept = if columns.size > rows.size { reduce(rows, columns, cost) } else { copy columns }
  odd_rows = List.filled_by(rows.size / 2, at => rows[2 * at + 1])
  odd_minima = row_minima(odd_rows, kept, cost)
  minima = fill_even_rows(rows, kept, odd_minima, cost)

  prove every row in odd_rows { rows.has(row) }
  prove every column in kept { columns.has(column) }
  proof if is_monotone(rows, columns, cost) {
    part_is_monotone(rows, columns, odd_rows, kept, cost)
    part_is_monotone(rows, columns, rows, kept, cost)
    prove every at, found in minima { is_best(rows[at], found.partner, kept, cost) }
  }

  minima
}

// Drops columns that no row would choose, until there are no more columns than rows.
fn reduce<Cost: Ordered + Plain, E>(
  rows: [Size],
  columns: [Size],
  cost: fn(Size, Size) -> Cost fails E,
) -> List<Size> fails E {
  proved require is_rising(rows), is_rising(columns), rows.size > 0, columns.size > 0
  claim evaluate.calls.size <= 3 * columns.size
  claim if succeeds { evaluate.calls.size <= 3 * columns.size - result.size }
  claim if succeeds { 0 < result.size <= rows.size and is_rising(result) }
  claim if succeeds {
    every column in result { columns.has(column) }
  }

  claim if succeeds and is_monotone(rows, columns, cost) { keeps_best(result, rows, columns, cost) }

  // No row before rows[at] would choose stack[at]. Its cost in that row is kept with it, so that
  // each comparison takes one evaluation and not two.
  var stack = List<Match<Cost>>()
  for done, column in columns {
    invariant evaluate.calls.size + stack.size <= 3 * done
    invariant stack.size <= rows.size and (done == 0 or stack.size > 0)
    invariant is_drawn_from(stack, columns, done), is_settled(stack, rows, cost)
    invariant every at, entry in stack { is_priced(rows[at], entry, cost) }
    invariant if is_monotone(rows, columns, cost) {
      loses_nothing(stack, rows, columns, done, cost)
    }

    var winning_cost: Cost? = none
    while stack.last() is some(top) {
      invariant evaluate.calls.size + stack.size <= 3 * done
      invariant stack.size <= rows.size
      invariant is_drawn_from(stack, columns, done), is_settled(stack, rows, cost)
      invariant every at, entry in stack { is_priced(rows[at], entry, cost) }
      invariant if winning_cost is some(known) {
        stack.size < rows.size
          and is_priced(rows[stack.size], Match { partner: column, cost: known }, cost)
      }

      invariant if is_monotone(rows, columns, cost) {
        loses_nothing(stack, rows, columns, done, cost)
      }

      challenge = evaluate(rows[stack.size - 1], column, cost)
      if not (challenge < top.cost) { break }
      proof if is_monotone(rows, columns, cost) {
        popping_loses_nothing(stack, rows, columns, done, cost)
      }

      _ = stack.pop()
      winning_cost = challenge
    }

    proof if is_monotone(rows, columns, cost) and stack.size == rows.size {
      skipping_loses_nothing(stack, rows, columns, done, cost)
    }

    if stack.size < rows.size {
      price = winning_cost else evaluate(rows[stack.size], column, cost)
      stack.push(Match { partner: column, cost: price })
      proof if is_monotone(rows, columns, cost) {
        pushing_loses_nothing(stack, rows, columns, done, cost)
      }
    }
  }

  kept = stack.map(entry => entry.partner)
  prove every at in 0..kept.size { kept[at] == stack[at].partner }
  proof partners_rise(stack, kept, columns)
  proof if is_monotone(rows, columns, cost) { stack_keeps_best(stack, kept, rows, columns, cost) }
  kept
}

// Given the odd rows' answers, returns every row's. Each even row's lies between its neighbors'.
fn fill_even_rows<Cost: Ordered + Plain, E>(
  rows: [Size],
  columns: [Size],
  odd_minima: [Match<Cost>],
  cost: fn(Size, Size) -> Cost fails E,
) -> List<Match<Cost>> fails E {
  spec odd_are_priced = every at, found in odd_minima { is_priced(rows[2 * at + 1], found, cost) }
  spec odd_are_best = is_monotone(rows, columns, cost)
    and every at, found in odd_minima { is_best(rows[2 * at + 1], found.partner, columns, cost) }

  proved require is_rising(rows),
    is_rising(columns),
    columns.size > 0,
    odd_minima.size == rows.size / 2
  proved require every found in odd_minima { columns.has(found.partner) }
  claim evaluate.calls.size <= (rows.size + 1) / 2 + columns.size
  claim if succeeds { result.size == rows.size }
  claim if succeeds {
    every found in result { columns.has(found.partner) }
  }

  claim if succeeds and odd_are_priced {
    every at, found in result { is_priced(rows[at], found, cost) }
  }

  claim if succeeds and odd_are_best {
    every at, found in result { is_best(rows[at], found.partner, columns, cost) }
  }

  var minima = List<Match<Cost>>(), cursor: Size = 0
  minima.reserve(rows.size)
  for at, row in rows {
    invariant evaluate.calls.size == (at + 1) / 2 + cursor
    invariant minima.size == at and cursor < columns.size
    invariant every found in minima { columns.has(found.partner) }
    invariant if odd_are_priced {
      every done, found in minima { is_priced(rows[done], found, cost) }
    }

    invariant if odd_are_best {
      every done, found in minima { is_best(rows[done], found.partner, columns, cost) }
    }

    invariant if odd_are_best {
      leads_from(rows, columns, at + at % 2, columns[cursor], cost)
    }

    if at % 2 == 1 {
      minima.push(odd_minima[at / 2])
      continue
    }

    last = if at + 1 < rows.size { odd_minima[at / 2].partner } else { columns[columns.size - 1] }
    var best = Match { partner: columns[cursor], cost: evaluate(row, columns[cursor], cost) }
    proof if odd_are_best and at + 1 < rows.size {
      best_divides_columns(rows, columns, at + 1, last, cost)
    }

    prove columns.has(last)
    spec first = cursor
    while columns[cursor] < last {
      invariant evaluate.calls.size == at / 2 + 1 + cursor
      invariant cursor == first or columns[cursor] <= last
      invariant cursor < columns.size
        and columns.has(best.partner)
        and best.partner <= columns[cursor]
      invariant is_priced(row, best, cost)
      invariant if odd_are_best {
        (every column in columns {
          column > columns[cursor] or beats(row, best.partner, column, cost)
        })
      }

      cursor += 1
      challenge = evaluate(row, columns[cursor], cost)
      if challenge < best.cost { best = Match { partner: columns[cursor], cost: challenge } }
    }

    prove if odd_are_best { is_best(row, best.partner, columns, cost) }
    minima.push(best)
  }

  minima
}

// The search must price every pair through here, since this is where its claims count the calls.
fn evaluate<Cost, E>(row: Size, column: Size, cost: fn(Size, Size) -> Cost fails E) -> Cost
    fails E {
  cost(row, column)
}

// The claims above are written in these terms.

pub spec fn is_rising(positions: [Size]) -> Bool {
  every later in 0..positions.size {
    every earlier in 0..later { positions[earlier] < positions[later] }
  }
}

// A pair that can't be priced counts as dearer than any that can, so that all pairs have an order.
pub spec fn is_cheaper<Cost: Ordered + Plain, E>(
  row: Size,
  column: Size,
  other: Size,
  cost: fn(Size, Size) -> Cost fails E,
) -> Bool {
  price = cost(row, column) catch _ { return false }
  other_price = cost(row, other) catch _ { return true }
  price < other_price
}

// Once a later column is cheaper than an earlier one, it stays cheaper in every later row.
pub spec fn is_monotone<Cost: Ordered + Plain, E>(
  rows: [Size],
  columns: [Size],
  cost: fn(Size, Size) -> Cost fails E,
) -> Bool {
  opaque

  every upper in rows {
    every lower in rows {
      every left in columns {
        every right in columns {
          if upper < lower and left < right and is_cheaper(upper, right, left, cost) {
            is_cheaper(lower, right, left, cost)
          }
        }
      }
    }
  }
}

// A full scan would choose this column over the other: it's cheaper, or it ties and isn't later.
pub spec fn beats<Cost: Ordered + Plain, E>(
  row: Size,
  column: Size,
  other: Size,
  cost: fn(Size, Size) -> Cost fails E,
) -> Bool {
  if other < column {
    is_cheaper(row, column, other, cost)
  } else {
    not is_cheaper(row, other, column, cost)
  }
}

pub spec fn is_best<Cost: Ordered + Plain, E>(
  row: Size,
  column: Size,
  columns: [Size],
  cost: fn(Size, Size) -> Cost fails E,
) -> Bool {
  every other in columns { beats(row, column, other, cost) }
}

pub spec fn is_priced<Cost: Ordered + Plain, E>(
  row: Size,
  found: Match<Cost>,
  cost: fn(Size, Size) -> Cost fails E,
) -> Bool {
  identical(cost(row, found.partner), found.cost) catch _ { false }
}

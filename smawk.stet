// The SMAWK search, on a table whose rows and columns are known only by their positions.
//
// It relies on one fact: once a later column is cheaper than an earlier one, it stays cheaper in
// every later row.

// A row's cheapest column, and what it costs.
pub data Match<Cost> { partner: Size, cost: Cost }

// Returns the earliest of the cheapest columns for each row. Both lists must be rising.
pub fn row_minima<Cost: Ordered + Plain, E>(
  rows: [Size],
  columns: [Size],
  cost: fn(Size, Size) -> Cost fails E,
) -> List<Match<Cost>> fails E {
  require rows.is_empty() or not columns.is_empty()
  decreases rows.size

  if rows.is_empty() { return [] }
  kept = if columns.size > rows.size { reduce(rows, columns, cost) } else { copy columns }
  odd_rows = List.filled_by(rows.size / 2, at => rows[2 * at + 1])
  odd_minima = row_minima(odd_rows, kept, cost)
  fill_even_rows(rows, kept, odd_minima, cost)
}

// Drops columns that no row would choose, until there are no more columns than rows.
fn reduce<Cost: Ordered + Plain, E>(
  rows: [Size],
  columns: [Size],
  cost: fn(Size, Size) -> Cost fails E,
) -> List<Size> fails E {
  // No row before rows[at] would choose stack[at]. Its cost in that row is kept with it, so that
  // each comparison takes one evaluation and not two.
  var stack = List<Match<Cost>>()
  for column in columns {
    var winning_cost: Cost? = none
    while stack.last() is some(top) {
      challenge = cost(rows[stack.size - 1], column)
      if not (challenge < top.cost) { break }
      _ = stack.pop()
      winning_cost = challenge
    }

    if stack.size < rows.size {
      stack.push(Match { partner: column, cost: winning_cost else cost(rows[stack.size], column) })
    }
  }

  stack.map(entry => entry.partner)
}

// Given the odd rows' answers, returns every row's. Each even row's lies between its neighbors'.
fn fill_even_rows<Cost: Ordered + Plain, E>(
  rows: [Size],
  columns: [Size],
  odd_minima: [Match<Cost>],
  cost: fn(Size, Size) -> Cost fails E,
) -> List<Match<Cost>> fails E {
  var minima = List<Match<Cost>>(), cursor: Size = 0
  minima.reserve(rows.size)
  for at, row in rows {
    if at % 2 == 1 {
      minima.push(odd_minima[at / 2])
      continue
    }

    last = if at + 1 < rows.size { odd_minima[at / 2].partner } else { columns[columns.size - 1] }
    var best = Match { partner: columns[cursor], cost: cost(row, columns[cursor]) }
    while columns[cursor] < last {
      cursor += 1
      challenge = cost(row, columns[cursor])
      if challenge < best.cost { best = Match { partner: columns[cursor], cost: challenge } }
    }

    minima.push(best)
  }

  minima
}

// What one comparison shows, and which rows and columns a level has.

part of smawk

spec fn is_rising(columns: [Int]) -> Bool {
  every later in 0..columns.size {
    every earlier in 0..later { columns[earlier] < columns[later] }
  }
}

spec fn reaches(columns: [Int], range: Range) -> Bool {
  any at in 0..columns.size { is_in(columns[at], range) }
}

spec fn is_part_of(columns: [Int], others: [Int]) -> Bool {
  opaque

  every column in columns { others.has(column) }
}

spec fn is_in_level(row: Int, stride: Int) -> Bool {
  opaque

  stride > 0 and (row + 1) % stride == 0
}

spec fn level_row(stride: Int, at: Int) -> Int { (at + 1) * stride - 1 }

proof fn rows_are_apart(upper: Int, lower: Int, stride: Int) {
  require is_in_level(upper, stride), is_in_level(lower, stride), -1 <= upper < lower

  about is_in_level(upper, stride), is_in_level(lower, stride)
  claim upper + stride <= lower
}

spec fn Model.admits(self, columns: [Int]) -> Bool {
  opaque

  claim if result { columns.size > 0 }

  columns.size > 0 and is_rising(columns) and every column in columns { is_in(column, @columns) }
}

// Each of the level's rows may have one of the columns.
spec fn Model.is_served(self, stride: Int, columns: [Int]) -> Bool {
  opaque

  every row, range in @ranges {
    if is_in_level(row, stride) { reaches(columns, range) }
  }
}

// The columns include the best of each of the level's rows.
spec fn Model.has_best<Cost: Ordered + Plain, E>(
  self,
  stride: Int,
  columns: [Int],
  cost: fn(Int, Size) -> Cost? fails E,
) -> Bool {
  opaque

  every row in 0..@ranges.size {
    every column in 0..@columns.end {
      if is_in_level(row, stride) and @is_best(row, column, cost) { columns.has(column) }
    }
  }
}

proof fn ranges_move_forward(model: Model, upper: Int, lower: Int) {
  spec (early, late) = (model.ranges[upper], model.ranges[lower])

  require model.is_valid(), 0 <= upper <= lower < model.ranges.size

  claim 0 <= early.start <= late.start < late.end and early.start < early.end <= late.end
}

// An allowed column outranks a forbidden one.
spec fn is_fair(range: Range, holder: Int, column: Int, wins: Bool) -> Bool {
  (if holder < range.start and column < range.end { wins })
    and (if holder >= range.start and column >= range.end { not wins })
}

// If a column wins against an earlier holder, it can stand in for the holder from this row on. If
// it loses, the holder can stand in for it up to this row.
spec fn Model.stands_in(self, row: Int, holder: Int, column: Int, wins: Bool) -> Bool {
  opaque

  every other, range in @ranges {
    if wins {
      if other >= row and is_in(holder, range) { is_in(column, range) }
    } else {
      if other <= row and is_in(column, range) { is_in(holder, range) }
    }
  }
}

// The column isn't the best of any row from `first` to `last`.
spec fn Model.is_ruled_out<Cost: Ordered + Plain, E>(
  self,
  column: Int,
  first: Int,
  last: Int,
  cost: fn(Int, Size) -> Cost? fails E,
) -> Bool {
  opaque

  every row in first..last + 1 { not @is_best(row, column, cost) }
}

proof fn loser_is_ruled_out<Cost: Ordered + Plain, E>(
  model: Model,
  row: Int,
  holder: Int,
  column: Int,
  wins: Bool,
  cost: fn(Int, Size) -> Cost? fails E,
) {
  require model.is_valid(), model.is_monotone(cost), 0 <= row < model.ranges.size
  require model.columns.start <= holder < column < model.columns.end
  require is_fair(model.ranges[row], holder, column, wins)
  require if model.allows(row, holder) and model.allows(row, column) {
    wins == is_cheaper(row, column, holder, cost)
  }

  claim if wins {
    model.is_ruled_out(holder, row, model.ranges.size - 1, cost)
  } else {
    model.is_ruled_out(column, 0, row, cost)
  }
}

proof fn best_moves_forward<Cost: Ordered + Plain, E>(
  model: Model,
  upper: Int,
  lower: Int,
  early: Int,
  late: Int,
  cost: fn(Int, Size) -> Cost? fails E,
) {
  require model.is_valid(), model.is_monotone(cost), upper <= lower
  require model.is_best(upper, early, cost), model.is_best(lower, late, cost)
  claim early <= late
}

proof fn row_has_best<Cost: Ordered + Plain, E>(
  model: Model,
  row: Int,
  cost: fn(Int, Size) -> Cost? fails E,
) {
  spec first = max(model.ranges[row].start, model.columns.start)

  require model.is_valid(), model.is_monotone(cost), 0 <= row < model.ranges.size

  claim any column in 0..model.columns.end { model.is_best(row, column, cost) }

  // As a scan takes in one more column, either its leader stays or the new column takes over.
  prove every end in first + 1..model.columns.end + 1 {
    any column in 0..end { model.leads(row, column, end, cost) }
  } by {
    prove every column in 0..end - 1 {
      if model.leads(row, column, end - 1, cost) {
        model.leads(row, column, end, cost) or model.leads(row, end - 1, end, cost)
      }
    }
  }
}

proof fn prices_compare<Cost: Ordered + Plain, E>(
  row: Int,
  column: Int,
  other: Int,
  price: Cost,
  other_price: Cost,
  cost: fn(Int, Size) -> Cost? fails E,
) {
  require is_priced(row, column, price, cost), is_priced(row, other, other_price, cost)
  claim is_cheaper(row, column, other, cost) == (price < other_price)
}

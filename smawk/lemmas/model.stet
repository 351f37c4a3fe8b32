// What one comparison shows, and which rows and columns a level has.

part of smawk

proof fn rows_are_apart(upper: Int, lower: Int, stride: Int) {
  require is_in_level(upper, stride), is_in_level(lower, stride), -1 <= upper < lower

  about is_in_level(upper, stride), is_in_level(lower, stride)
  claim upper + stride <= lower
}

proof fn ranges_move_forward(model: Model, upper: Int, lower: Int) {
  spec (early, late) = (model.ranges[upper], model.ranges[lower])

  require model.is_valid(), 0 <= upper <= lower < model.ranges.size

  claim 0 <= early.start <= late.start < late.end and early.start < early.end <= late.end
}

proof fn loser_is_ruled_out<Cost: Ordered + Plain, E>(
  model: Model,
  row: Int,
  holder: Int,
  column: Int,
  wins: Bool,
  cost: fn(Int, Size) -> Cost? fails E,
) {
  require model.is_valid(), model.is_monotone(cost), 0 <= row < model.ranges.size
  require model.columns.start <= holder < column < model.columns.end
  require is_fair(model.ranges[row], holder, column, wins)
  require if model.allows(row, holder) and model.allows(row, column) {
    wins == is_cheaper(row, column, holder, cost)
  }

  claim if wins {
    model.is_ruled_out(holder, row, model.ranges.size - 1, cost)
  } else {
    model.is_ruled_out(column, 0, row, cost)
  }
}

proof fn best_moves_forward<Cost: Ordered + Plain, E>(
  model: Model,
  upper: Int,
  lower: Int,
  early: Int,
  late: Int,
  cost: fn(Int, Size) -> Cost? fails E,
) {
  require model.is_valid(), model.is_monotone(cost), upper <= lower
  require model.is_best(upper, early, cost), model.is_best(lower, late, cost)
  claim early <= late
}

proof fn row_has_best<Cost: Ordered + Plain, E>(
  model: Model,
  row: Int,
  cost: fn(Int, Size) -> Cost? fails E,
) {
  spec first = max(model.ranges[row].start, model.columns.start)

  require model.is_valid(), model.is_monotone(cost), 0 <= row < model.ranges.size

  claim any column in 0..model.columns.end { model.is_best(row, column, cost) }

  // As a scan takes in one more column, either its leader stays or the new column takes over.
  prove every end in first + 1..model.columns.end + 1 {
    any column in 0..end { model.leads(row, column, end, cost) }
  } by {
    prove every column in 0..end - 1 {
      if model.leads(row, column, end - 1, cost) {
        model.leads(row, column, end, cost) or model.leads(row, end - 1, end, cost)
      }
    }
  }
}

proof fn prices_compare<Cost: Ordered + Plain, E>(
  row: Int,
  column: Int,
  other: Int,
  price: Cost,
  other_price: Cost,
  cost: fn(Int, Size) -> Cost? fails E,
) {
  require is_priced(row, column, price, cost), is_priced(row, other, other_price, cost)
  claim is_cheaper(row, column, other, cost) == (price < other_price)
}

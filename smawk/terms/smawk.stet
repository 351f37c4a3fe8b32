// The terms of the claims of `row_minima`, which its callers use too.

part of smawk

// A table's columns, and the range of each of its rows.
pub spec data Model { columns: Range, ranges: List<Range> }

pub spec fn Model.unlimited(rows: Int, columns: Range) -> Model {
  Model { columns, ranges: range_list(0, rows).map(_ => any_column) }
}

pub spec fn Model.is_valid(self) -> Bool {
  opaque

  claim if result {
    0 < @ranges.size <= Size.largest() and 0 <= @columns.start < @columns.end <= Size.largest()
  }

  0 < @ranges.size <= Size.largest()
    and 0 <= @columns.start < @columns.end <= Size.largest()
    and moves_forward(@ranges)
    and every range in @ranges {
      range.start >= 0 and max(range.start, @columns.start) < min(range.end, @columns.end)
    }
}

spec fn Table.is_modeled(self, range_of: pure fn(Int) -> Range?) -> Bool {
  @model.is_valid()
    and @model.columns == @columns
    and @model.ranges.size == @rows
    and @model.has_ranges(range_of)
    and (@blank is not none or @model.allows_all())
}

pub spec fn moves_forward(ranges: [Range]) -> Bool {
  every later in 0..ranges.size {
    every earlier in 0..later {
      ranges[earlier].start <= ranges[later].start and ranges[earlier].end <= ranges[later].end
    }
  }
}

pub spec fn is_in(column: Int, range: Range) -> Bool { range.start <= column < range.end }

pub spec fn Model.allows(self, row: Int, column: Int) -> Bool {
  0 <= row < @ranges.size and is_in(column, @ranges[row]) and is_in(column, @columns)
}

pub spec fn Model.allows_all(self) -> Bool {
  every range in @ranges { range.start <= @columns.start and @columns.end <= range.end }
}

pub spec fn Model.has_ranges(self, range_of: pure fn(Int) -> Range?) -> Bool {
  @ranges.size <= Size.largest() and every row, range in @ranges { range_of(row) == range }
}

pub spec fn price_of<Cost: Ordered + Plain, E>(
  row: Int,
  column: Int,
  cost: fn(Int, Size) -> Cost? fails E,
) -> Cost? {
  if 0 <= row <= Size.largest() and 0 <= column <= Size.largest() {
    cost(row, column) catch _ { none }
  } else {
    none
  }
}

pub spec fn is_priced<Cost: Ordered + Plain, E>(
  row: Int,
  column: Int,
  price: Cost,
  cost: fn(Int, Size) -> Cost? fails E,
) -> Bool {
  opaque

  identical(price_of(row, column, cost), some(price))
}

pub spec fn is_cheaper<Cost: Ordered + Plain, E>(
  row: Int,
  column: Int,
  other: Int,
  cost: fn(Int, Size) -> Cost? fails E,
) -> Bool {
  opaque

  price_of(row, column, cost) is some(price)
    and price_of(row, other, cost) is some(other_price)
    and price < other_price
}

// Once a later column is cheaper than an earlier one, it stays cheaper in every later row. Each
// row's costs also have to be in some order, which a NaN or a failure would spoil.
pub spec fn Model.is_monotone<Cost: Ordered + Plain, E>(
  self,
  cost: fn(Int, Size) -> Cost? fails E,
) -> Bool {
  opaque

  (every row in 0..@ranges.size { @is_ordered(row, cost) }) and every lower in 0..@ranges.size {
    every upper in 0..lower {
      every right in 0..@columns.end {
        every left in 0..right {
          if @allows(upper, left)
              and @allows(upper, right)
              and @allows(lower, left)
              and @allows(lower, right)
              and is_cheaper(upper, right, left, cost) {
            is_cheaper(lower, right, left, cost)
          }
        }
      }
    }
  }
}

pub spec fn Model.is_ordered<Cost: Ordered + Plain, E>(
  self,
  row: Int,
  cost: fn(Int, Size) -> Cost? fails E,
) -> Bool {
  every x in 0..@columns.end {
    every y in 0..@columns.end {
      every z in 0..@columns.end {
        if @allows(row, x) and @allows(row, y) and @allows(row, z) and is_cheaper(row, x, y, cost) {
          not is_cheaper(row, y, x, cost)
            and (is_cheaper(row, x, z, cost) or is_cheaper(row, z, y, cost))
        }
      }
    }
  }
}

// A scan of the row, up to but not including `end`, would choose this column. It's cheaper than
// those before it, and none after it is cheaper.
pub spec fn Model.leads<Cost: Ordered + Plain, E>(
  self,
  row: Int,
  column: Int,
  end: Int,
  cost: fn(Int, Size) -> Cost? fails E,
) -> Bool {
  opaque

  @allows(row, column) and column < end and every other in 0..end {
    if @allows(row, other) {
      if other < column {
        is_cheaper(row, column, other, cost)
      } else {
        not is_cheaper(row, other, column, cost)
      }
    }
  }
}

pub spec fn Model.is_best<Cost: Ordered + Plain, E>(
  self,
  row: Int,
  column: Int,
  cost: fn(Int, Size) -> Cost? fails E,
) -> Bool {
  @allows(row, column) and @leads(row, column, @columns.end, cost)
}

// The cost is the column's, and if the costs are monotone, a full scan would choose that column.
pub spec fn Model.is_answer<Cost: Ordered + Plain, E>(
  self,
  row: Int,
  found: Match<Cost>,
  cost: fn(Int, Size) -> Cost? fails E,
) -> Bool {
  is_priced(row, found.partner, found.cost, cost)
    and if @is_monotone(cost) { @is_best(row, found.partner, cost) }
}

// Each item was made from an allowed column of its row.
pub spec fn Model.are_allowed<Cost: Plain, Kept: Plain>(
  self,
  minima: [Kept],
  keep: pure fn(Match<Cost>) -> Kept,
) -> Bool {
  opaque

  every row, kept in minima {
    any found: Match<Cost> { identical(kept, keep(found)) and @allows(row, found.partner) }
  }
}

pub spec fn Model.are_answers<Cost: Ordered + Plain, Kept: Plain, E>(
  self,
  minima: [Kept],
  keep: pure fn(Match<Cost>) -> Kept,
  cost: fn(Int, Size) -> Cost? fails E,
) -> Bool {
  opaque

  every row, kept in minima {
    any found: Match<Cost> {
      identical(kept, keep(found)) and @is_answer(row, found, cost)
    }
  }
}

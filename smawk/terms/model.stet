// The terms for what one comparison shows, and which rows and columns a level has.

part of smawk

spec fn is_rising(columns: [Int]) -> Bool {
  every later in 0..columns.size {
    every earlier in 0..later { columns[earlier] < columns[later] }
  }
}

spec fn reaches(columns: [Int], range: Range) -> Bool {
  any at in 0..columns.size { is_in(columns[at], range) }
}

spec fn is_part_of(columns: [Int], others: [Int]) -> Bool {
  opaque

  every column in columns { others.has(column) }
}

spec fn is_in_level(row: Int, stride: Int) -> Bool {
  opaque

  stride > 0 and (row + 1) % stride == 0
}

spec fn level_row(stride: Int, at: Int) -> Int { (at + 1) * stride - 1 }

spec fn Model.admits(self, columns: [Int]) -> Bool {
  opaque

  claim if result { columns.size > 0 }

  columns.size > 0 and is_rising(columns) and every column in columns { is_in(column, @columns) }
}

// Each of the level's rows may have one of the columns.
spec fn Model.is_served(self, stride: Int, columns: [Int]) -> Bool {
  opaque

  every row, range in @ranges {
    if is_in_level(row, stride) { reaches(columns, range) }
  }
}

// The columns include the best of each of the level's rows.
spec fn Model.has_best<Cost: Ordered + Plain, E>(
  self,
  stride: Int,
  columns: [Int],
  cost: fn(Int, Size) -> Cost? fails E,
) -> Bool {
  opaque

  every row in 0..@ranges.size {
    every column in 0..@columns.end {
      if is_in_level(row, stride) and @is_best(row, column, cost) { columns.has(column) }
    }
  }
}

// An allowed column outranks a forbidden one.
spec fn is_fair(range: Range, holder: Int, column: Int, wins: Bool) -> Bool {
  (if holder < range.start and column < range.end { wins })
    and (if holder >= range.start and column >= range.end { not wins })
}

// If a column wins against an earlier holder, it can stand in for the holder from this row on. If
// it loses, the holder can stand in for it up to this row.
spec fn Model.stands_in(self, row: Int, holder: Int, column: Int, wins: Bool) -> Bool {
  opaque

  every other, range in @ranges {
    if wins {
      if other >= row and is_in(holder, range) { is_in(column, range) }
    } else {
      if other <= row and is_in(column, range) { is_in(holder, range) }
    }
  }
}

// The column isn't the best of any row from `first` to `last`.
spec fn Model.is_ruled_out<Cost: Ordered + Plain, E>(
  self,
  column: Int,
  first: Int,
  last: Int,
  cost: fn(Int, Size) -> Cost? fails E,
) -> Bool {
  opaque

  every row in first..last + 1 { not @is_best(row, column, cost) }
}

spec fn Level.columns(self) -> [Int] {
  opaque

  claim result.size == @size

  if @kept is some(kept) { kept } else { range_list(@first, @first + @size) }
}

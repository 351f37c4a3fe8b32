// The terms for why comparing neighbors is enough.

part of proved

// How much more an item pays for partner y than for the one before.
pub spec fn step(costs: Table, item: Int, y: Int) -> Int {
  require 0 <= item < costs.items.size, 0 < y < costs.partners.size

  costs.cost(item, y) - costs.cost(item, y - 1)
}

pub spec fn has_step(range: Range, y: Int) -> Bool { range.start < y < range.end }

pub spec fn none_has_step(ranges: [Range], start: Int, end: Int, y: Int) -> Bool {
  require start >= 0, end <= ranges.size

  every item in start..end { not has_step(ranges[item], y) }
}

// The terms that the promises of the searches, the replans and the checks have in common.

part of proved

pub spec fn Table.cost(self, item: Int, partner: Int) -> Int {
  require 0 <= item < @items.size, 0 <= partner < @partners.size

  @items[item].get(@partners[partner]) else 0
}

// Items a and b meet the uncrossing condition with every two partners in start..end.
pub spec fn Table.are_uncrossed(self, a: Int, b: Int, start: Int, end: Int) -> Bool {
  require 0 <= a < b < @items.size, start >= 0, end <= @partners.size

  every y in start..end {
    every x in start..y { @cost(a, x) + @cost(b, y) <= @cost(a, y) + @cost(b, x) }
  }
}

pub spec fn Table.is_uncrossed(self) -> Bool {
  every b in 0..@items.size {
    every a in 0..b { @are_uncrossed(a, b, 0, @partners.size) }
  }
}

pub spec fn Table.fits(self, ranges: [Range]) -> Bool {
  ranges.size == @items.size
    and every range in ranges { 0 <= range.start <= range.end <= @partners.size }
}

pub spec fn Table.is_uncrossed_within(self, ranges: [Range]) -> Bool {
  @fits(ranges) and every b in 0..@items.size {
    every a in 0..b {
      @are_uncrossed(a, b, max(ranges[a].start, ranges[b].start), min(ranges[a].end, ranges[b].end))
    }
  }
}

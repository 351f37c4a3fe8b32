// What the package's calls are proved to do, in terms that share nothing with their code. The
// package's users can't import this file.
//
// A proof is about one cost function. This one looks its answers up, so it can stand for any
// function that gives each pair an Int.
import ./best_partners { Match, Range }

pub data Table { items: List<List<Int>>, partners: List<Size> }

fn look_up(item: List<Int>, partner: Size) -> Int { item.get(partner) else 0 }

spec fn Table.cost(self, item: Int, partner: Int) -> Int {
  require 0 <= item < @items.size, 0 <= partner < @partners.size

  @items[item].get(@partners[partner]) else 0
}

spec fn Table.is_uncrossed(self) -> Bool {
  every b in 0..@items.size {
    every a in 0..b {
      every y in 0..@partners.size {
        every x in 0..y { @cost(a, x) + @cost(b, y) <= @cost(a, y) + @cost(b, x) }
      }
    }
  }
}

// The partner is one of start..end, and the cost is that partner's.
spec fn Table.is_pairing(self, item: Int, found: Match<Int>, start: Int, end: Int) -> Bool {
  0 <= item < @items.size
    and 0 <= start <= found.partner < end <= @partners.size
    and found.cost == @cost(item, found.partner)
}

// It's also the earliest of the cheapest among those.
spec fn Table.is_cheapest(self, item: Int, found: Match<Int>, start: Int, end: Int) -> Bool {
  @is_pairing(item, found, start, end)
    and (every other in start..found.partner { found.cost < @cost(item, other) })
    and (every other in found.partner..end { found.cost <= @cost(item, other) })
}

pub fn cheapest(costs: Table) -> List<Match<Int>> {
  claim fails == (costs.items.size > 0 and costs.partners.size == 0)
  claim if succeeds { result.size == costs.items.size }
  claim if succeeds {
    every item, found in result { costs.is_pairing(item, found, 0, costs.partners.size) }
  }

  claim if succeeds and costs.is_uncrossed() {
    every item, found in result { costs.is_cheapest(item, found, 0, costs.partners.size) }
  }

  best_partners.cheapest(costs.items, costs.partners, look_up)
}

spec fn Table.fits(self, ranges: [Range]) -> Bool {
  ranges.size == @items.size
    and every range in ranges { 0 <= range.start <= range.end <= @partners.size }
}

spec fn Table.is_uncrossed_within(self, ranges: [Range]) -> Bool {
  @fits(ranges) and every b in 0..@items.size {
    every a in 0..b {
      every y in 0..min(ranges[a].end, ranges[b].end) {
        every x in max(ranges[a].start, ranges[b].start)..y {
          @cost(a, x) + @cost(b, y) <= @cost(a, y) + @cost(b, x)
        }
      }
    }
  }
}

pub fn cheapest_within(costs: Table, ranges: [Range]) -> List<Match<Int>?> {
  claim succeeds == costs.fits(ranges)
  claim if succeeds { result.size == costs.items.size }
  claim if succeeds {
    every item, range in ranges {
      if result[item] is some(found) {
        costs.is_pairing(item, found, range.start, range.end)
      } else {
        range.start == range.end
      }
    }
  }

  claim if succeeds and costs.is_uncrossed_within(ranges) {
    every item, range in ranges {
      if result[item] is some(found) { costs.is_cheapest(item, found, range.start, range.end) }
    }
  }

  best_partners.cheapest_within(costs.items, costs.partners, ranges, look_up)
}

// The terms of what the searches promise.

part of proved

// The partner is one of start..end, and the cost is that partner's.
pub spec fn Table.is_pairing(self, item: Int, found: Match<Int>, start: Int, end: Int) -> Bool {
  0 <= item < @items.size
    and 0 <= start <= found.partner < end <= @partners.size
    and found.cost == @cost(item, found.partner)
}

// It's also the earliest of the cheapest among those.
pub spec fn Table.is_cheapest(self, item: Int, found: Match<Int>, start: Int, end: Int) -> Bool {
  @is_pairing(item, found, start, end)
    and (every other in start..found.partner { found.cost < @cost(item, other) })
    and (every other in found.partner..end { found.cost <= @cost(item, other) })
}

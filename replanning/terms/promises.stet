// The terms of what the replans promise.

part of proved

spec fn Table.is_stray(self, entry: Int?) -> Bool {
  entry is some(partner) and not (0 <= partner < @partners.size)
}

pub spec fn Table.accepts(self, current: [Int?], margin: Int) -> Bool {
  margin >= 0 and current.size == @items.size and every entry in current { not @is_stray(entry) }
}

pub spec fn Table.is_first_stray(self, current: [Int?], item: Int) -> Bool {
  0 <= item < current.size
    and @is_stray(current[item])
    and every earlier in 0..item { not @is_stray(current[earlier]) }
}

// The partner is one of start..end, and none of those saves the item more than the margin.
pub spec fn Table.is_good_enough(
  self,
  item: Int,
  partner: Int,
  margin: Int,
  start: Int,
  end: Int,
) -> Bool {
  0 <= item < @items.size
    and 0 <= start <= partner < end <= @partners.size
    and every other in start..end { @cost(item, partner) - @cost(item, other) <= margin }
}

// The item keeps its current partner if that's good enough, and otherwise gets a full scan's.
pub spec fn Table.is_replanned(
  self,
  item: Int,
  entry: Int?,
  margin: Int,
  found: Match<Int>,
  start: Int,
  end: Int,
) -> Bool {
  if entry is some(partner) and @is_good_enough(item, partner, margin, start, end) {
    found.partner == partner
  } else {
    @is_cheapest(item, found, start, end)
  }
}

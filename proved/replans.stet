// What the calls for a replan have to do.

part of proved

spec fn Table.is_stray(self, entry: Int?) -> Bool {
  entry is some(partner) and not (0 <= partner < @partners.size)
}

pub spec fn Table.accepts(self, current: [Int?], margin: Int) -> Bool {
  margin >= 0 and current.size == @items.size and every entry in current { not @is_stray(entry) }
}

pub spec fn Table.is_first_stray(self, current: [Int?], item: Int) -> Bool {
  0 <= item < current.size
    and @is_stray(current[item])
    and every earlier in 0..item { not @is_stray(current[earlier]) }
}

// The partner is one of start..end, and none of those saves the item more than the margin.
pub spec fn Table.is_good_enough(
  self,
  item: Int,
  partner: Int,
  margin: Int,
  start: Int,
  end: Int,
) -> Bool {
  0 <= item < @items.size
    and 0 <= start <= partner < end <= @partners.size
    and every other in start..end { @cost(item, partner) - @cost(item, other) <= margin }
}

// The item keeps its current partner if that's good enough, and otherwise gets a full scan's.
pub spec fn Table.is_replanned(
  self,
  item: Int,
  entry: Int?,
  margin: Int,
  found: Match<Int>,
  start: Int,
  end: Int,
) -> Bool {
  if entry is some(partner) and @is_good_enough(item, partner, margin, start, end) {
    found.partner == partner
  } else {
    @is_cheapest(item, found, start, end)
  }
}

pub fn replan(costs: Table, current: [Int?], margin: Int) -> List<Match<Int>> {
  claim never panics except [smawk.evaluate]
  claim succeeds
    == (costs.accepts(current, margin) and (costs.items.size == 0 or costs.partners.size > 0))
  claim if not costs.accepts(current, margin) { smawk.evaluate.calls.size == 0 }
  claim if fails :no_such_partner(item) { costs.is_first_stray(current, item) }
  claim if succeeds { result.size == costs.items.size }
  claim if succeeds {
    every item, found in result { costs.is_pairing(item, found, 0, costs.partners.size) }
  }

  claim if succeeds and costs.is_uncrossed() {
    every item, found in result {
      costs.is_replanned(item, current[item], margin, found, 0, costs.partners.size)
    }
  }

  // Nobody overpays, whether they stay or move.
  claim if succeeds and costs.is_uncrossed() {
    every item, found in result {
      every other in 0..costs.partners.size { found.cost <= costs.cost(item, other) + margin }
    }
  }

  with_proofs.replan(costs.items, costs.partners, current, margin, look_up)
}

pub fn replan_within(
  costs: Table,
  ranges: [Range],
  current: [Int?],
  margin: Int,
) -> List<Match<Int>?> {
  claim never panics except [smawk.evaluate]
  claim succeeds == (costs.accepts(current, margin) and costs.fits(ranges))
  claim if not costs.accepts(current, margin) { smawk.evaluate.calls.size == 0 }
  claim if fails :no_such_partner(item) { costs.is_first_stray(current, item) }
  claim if succeeds { result.size == costs.items.size }
  claim if succeeds {
    every item, range in ranges {
      if result[item] is some(found) {
        costs.is_pairing(item, found, range.start, range.end)
      } else {
        range.start == range.end
      }
    }
  }

  claim if succeeds and costs.is_uncrossed_within(ranges) {
    every item, range in ranges {
      if result[item] is some(found) {
        costs.is_replanned(item, current[item], margin, found, range.start, range.end)
      }
    }
  }

  claim if succeeds and costs.is_uncrossed_within(ranges) {
    every item, range in ranges {
      every other in range.start..range.end {
        result[item] is some(found) and found.cost <= costs.cost(item, other) + margin
      }
    }
  }

  with_proofs.replan_within(costs.items, costs.partners, ranges, current, margin, look_up)
}

pub fn usual_replan(costs: Table, current: [Int?], margin: Int) -> List<Match<Int>> {
  claim succeeds
    == (costs.accepts(current, margin) and (costs.items.size == 0 or costs.partners.size > 0))

  best_partners.replan(costs.items, costs.partners, current, margin, look_up)
}

pub fn usual_replan_within(
  costs: Table,
  ranges: [Range],
  current: [Int?],
  margin: Int,
) -> List<Match<Int>?> {
  claim succeeds == (costs.accepts(current, margin) and costs.fits(ranges))

  best_partners.replan_within(costs.items, costs.partners, ranges, current, margin, look_up)
}

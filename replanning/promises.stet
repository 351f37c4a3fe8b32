// What the calls for a replan have to do.

part of proved

pub fn replan(costs: Table, current: [Int?], margin: Int) -> List<Match<Int>> {
  claim never panics except [smawk.evaluate]
  claim succeeds
    == (costs.accepts(current, margin) and (costs.items.size == 0 or costs.partners.size > 0))
  claim if not costs.accepts(current, margin) { smawk.evaluate.calls.size == 0 }
  claim if fails :no_such_partner(item) { costs.is_first_stray(current, item) }
  claim if succeeds { result.size == costs.items.size }
  claim if succeeds {
    every item, found in result { costs.is_pairing(item, found, 0, costs.partners.size) }
  }

  claim if succeeds and costs.is_uncrossed() {
    every item, found in result {
      costs.is_replanned(item, current[item], margin, found, 0, costs.partners.size)
    }
  }

  // Nobody overpays, whether they stay or move.
  claim if succeeds and costs.is_uncrossed() {
    every item, found in result {
      every other in 0..costs.partners.size { found.cost <= costs.cost(item, other) + margin }
    }
  }

  with_proofs.replan(costs.items, costs.partners, current, margin, look_up)
}

pub fn replan_within(
  costs: Table,
  ranges: [Range],
  current: [Int?],
  margin: Int,
) -> List<Match<Int>?> {
  claim never panics except [smawk.evaluate]
  claim succeeds == (costs.accepts(current, margin) and costs.fits(ranges))
  claim if not costs.accepts(current, margin) { smawk.evaluate.calls.size == 0 }
  claim if fails :no_such_partner(item) { costs.is_first_stray(current, item) }
  claim if succeeds { result.size == costs.items.size }
  claim if succeeds {
    every item, range in ranges {
      if result[item] is some(found) {
        costs.is_pairing(item, found, range.start, range.end)
      } else {
        range.start == range.end
      }
    }
  }

  claim if succeeds and costs.is_uncrossed_within(ranges) {
    every item, range in ranges {
      if result[item] is some(found) {
        costs.is_replanned(item, current[item], margin, found, range.start, range.end)
      }
    }
  }

  claim if succeeds and costs.is_uncrossed_within(ranges) {
    every item, range in ranges {
      every other in range.start..range.end {
        result[item] is some(found) and found.cost <= costs.cost(item, other) + margin
      }
    }
  }

  with_proofs.replan_within(costs.items, costs.partners, ranges, current, margin, look_up)
}

pub fn usual_replan(costs: Table, current: [Int?], margin: Int) -> List<Match<Int>> {
  claim succeeds
    == (costs.accepts(current, margin) and (costs.items.size == 0 or costs.partners.size > 0))

  best_partners.replan(costs.items, costs.partners, current, margin, look_up)
}

pub fn usual_replan_within(
  costs: Table,
  ranges: [Range],
  current: [Int?],
  margin: Int,
) -> List<Match<Int>?> {
  claim succeeds == (costs.accepts(current, margin) and costs.fits(ranges))

  best_partners.replan_within(costs.items, costs.partners, ranges, current, margin, look_up)
}

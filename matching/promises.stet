// What the calls that match items with partners have to do.

part of proved

pub fn cheapest(costs: Table) -> List<Match<Int>> {
  claim never panics except [smawk.evaluate]
  claim fails == (costs.items.size > 0 and costs.partners.size == 0)
  claim if succeeds { result.size == costs.items.size }
  claim if succeeds {
    every item, found in result { costs.is_pairing(item, found, 0, costs.partners.size) }
  }

  claim if succeeds and costs.is_uncrossed() {
    every item, found in result { costs.is_cheapest(item, found, 0, costs.partners.size) }
  }

  with_proofs.cheapest(costs.items, costs.partners, look_up)
}

pub fn cheapest_unexamined(costs: Table) -> List<Match<Int>> {
  claim never panics except [smawk.evaluate]
  claim fails == (costs.items.size > 0 and costs.partners.size == 0)
  claim if succeeds { result.size == costs.items.size }
  claim if succeeds {
    every item, found in result { costs.is_pairing(item, found, 0, costs.partners.size) }
  }

  claim if succeeds and costs.is_uncrossed() {
    every item, found in result { costs.is_cheapest(item, found, 0, costs.partners.size) }
  }

  with_proofs.cheapest_unexamined(costs.items, costs.partners, look_up)
}

pub fn cheapest_within(costs: Table, ranges: [Range]) -> List<Match<Int>?> {
  claim never panics except [smawk.evaluate]
  claim succeeds == costs.fits(ranges)
  claim if succeeds { result.size == costs.items.size }
  claim if succeeds {
    every item, range in ranges {
      if result[item] is some(found) {
        costs.is_pairing(item, found, range.start, range.end)
      } else {
        range.start == range.end
      }
    }
  }

  claim if succeeds and costs.is_uncrossed_within(ranges) {
    every item, range in ranges {
      if result[item] is some(found) { costs.is_cheapest(item, found, range.start, range.end) }
    }
  }

  with_proofs.cheapest_within(costs.items, costs.partners, ranges, look_up)
}

// The usual calls leave the proofs off. The prover can't line them up with those above, so
// tests/with_proofs.tests compares those.
pub fn usual_cheapest(costs: Table) -> List<Match<Int>> {
  claim fails == (costs.items.size > 0 and costs.partners.size == 0)

  best_partners.cheapest(costs.items, costs.partners, look_up)
}

pub fn usual_cheapest_unexamined(costs: Table) -> List<Match<Int>> {
  claim fails == (costs.items.size > 0 and costs.partners.size == 0)

  best_partners.cheapest_unexamined(costs.items, costs.partners, look_up)
}

pub fn usual_cheapest_within(costs: Table, ranges: [Range]) -> List<Match<Int>?> {
  claim succeeds == costs.fits(ranges)

  best_partners.cheapest_within(costs.items, costs.partners, ranges, look_up)
}

// The claims of ../proved.stet, as they're proved for the plain version.
import ../best_partners { Match, Range, Violation }
import ../proved { Table, look_up, neighbors_are_enough, step, steps_fall }
import ./plain

pub fn cheapest(costs: Table) -> List<Match<Int>> {
  claim fails == (costs.items.size > 0 and costs.partners.size == 0)
  claim if succeeds { result.size == costs.items.size }
  claim if succeeds {
    every item, found in result { costs.is_pairing(item, found, 0, costs.partners.size) }
  }

  claim if succeeds and costs.is_uncrossed() {
    every item, found in result { costs.is_cheapest(item, found, 0, costs.partners.size) }
  }

  plain.cheapest(costs.items, costs.partners, look_up)
}

pub fn cheapest_within(costs: Table, ranges: [Range]) -> List<Match<Int>?> {
  claim succeeds == costs.fits(ranges)
  claim if succeeds { result.size == costs.items.size }
  claim if succeeds {
    every item, range in ranges {
      if result[item] is some(found) {
        costs.is_pairing(item, found, range.start, range.end)
      } else {
        range.start == range.end
      }
    }
  }

  claim if succeeds and costs.is_uncrossed_within(ranges) {
    every item, range in ranges {
      if result[item] is some(found) { costs.is_cheapest(item, found, range.start, range.end) }
    }
  }

  plain.cheapest_within(costs.items, costs.partners, ranges, look_up)
}

pub fn find_violation(costs: Table) -> Violation<Int>? {
  claim succeeds
    and if result is some(violation) { costs.is_broken_by(violation) } else { costs.is_uncrossed() }

  found = plain.find_violation(costs.items, costs.partners, look_up)
  prove if found is some(violation) { costs.is_broken_by(violation) }
  proof if found is none {
    prove every item in 1..costs.items.size {
      every y in 1..costs.partners.size { step(costs, item, y) <= step(costs, item - 1, y) }
    }

    prove every b in 0..costs.items.size {
      every a in 0..b { costs.are_uncrossed(a, b, 0, costs.partners.size) }
    } by {
      prove every y in 1..costs.partners.size { step(costs, b, y) <= step(costs, a, y) } by {
        prove every item in a..b + 1 { step(costs, item, y) <= step(costs, a, y) }
      }

      neighbors_are_enough(costs, a, b, 0, costs.partners.size)
    }
  }

  found
}

pub fn find_violation_within(costs: Table, ranges: [Range]) -> Violation<Int>? {
  claim succeeds == costs.fits(ranges)
  claim if succeeds and result is none { costs.is_uncrossed_within(ranges) }
  claim if succeeds and result is some(violation) {
    costs.is_broken_by(violation)
      and every pairing in [
        violation.uncrossed.0,
        violation.uncrossed.1,
        violation.crossed.0,
        violation.crossed.1,
      ] {
        ranges[pairing.item].start <= pairing.partner < ranges[pairing.item].end
      }
  }

  found = plain.find_violation_within(costs.items, costs.partners, ranges, look_up)
  proof if found is none {
    prove every b in 0..costs.items.size {
      every a in 0..b {
        costs.are_uncrossed(
          a,
          b,
          max(ranges[a].start, ranges[b].start),
          min(ranges[a].end, ranges[b].end),
        )
      }
    } by {
      prove every y in max(ranges[a].start, ranges[b].start) + 1
          ..min(ranges[a].end, ranges[b].end) {
        step(costs, b, y) <= step(costs, a, y)
      } by {
        steps_fall(costs, ranges, a, a + 1, b, y)
      }
    }
  }

  found
}

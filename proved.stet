// What the package's calls have to do, in terms that share nothing with their code. The package's
// users can't import this file. plain/proved.stet proves the same answers of the plain version.
//
// A proof is about one cost function. This one looks its answers up, so it can stand for any
// function that gives each pair an Int.
//
// `smawk.evaluate` panics only for a pair outside the lists, and other claims say that it's given
// none. The proofs that nothing panics can't connect the two, so they leave it out.
import ./best_partners { Cutting, Match, Pairing, Range, Violation }
import ./cutting/terms/promises { Prices, are_numbers, are_starts, unlimited }
import ./proofs/neighbors { neighbors_are_enough, step, steps_fall }
import ./smawk/smawk
import ./with_proofs

part common/terms/promises
part cutting/promises, proved/replans

pub data Table { items: List<List<Int>>, partners: List<Size> }

pub fn look_up(item: List<Int>, partner: Size) -> Int { item.get(partner) else 0 }

// The partner is one of start..end, and the cost is that partner's.
pub spec fn Table.is_pairing(self, item: Int, found: Match<Int>, start: Int, end: Int) -> Bool {
  0 <= item < @items.size
    and 0 <= start <= found.partner < end <= @partners.size
    and found.cost == @cost(item, found.partner)
}

// It's also the earliest of the cheapest among those.
pub spec fn Table.is_cheapest(self, item: Int, found: Match<Int>, start: Int, end: Int) -> Bool {
  @is_pairing(item, found, start, end)
    and (every other in start..found.partner { found.cost < @cost(item, other) })
    and (every other in found.partner..end { found.cost <= @cost(item, other) })
}

pub fn cheapest(costs: Table) -> List<Match<Int>> {
  claim never panics except [smawk.evaluate]
  claim fails == (costs.items.size > 0 and costs.partners.size == 0)
  claim if succeeds { result.size == costs.items.size }
  claim if succeeds {
    every item, found in result { costs.is_pairing(item, found, 0, costs.partners.size) }
  }

  claim if succeeds and costs.is_uncrossed() {
    every item, found in result { costs.is_cheapest(item, found, 0, costs.partners.size) }
  }

  with_proofs.cheapest(costs.items, costs.partners, look_up)
}

pub fn cheapest_unexamined(costs: Table) -> List<Match<Int>> {
  claim never panics except [smawk.evaluate]
  claim fails == (costs.items.size > 0 and costs.partners.size == 0)
  claim if succeeds { result.size == costs.items.size }
  claim if succeeds {
    every item, found in result { costs.is_pairing(item, found, 0, costs.partners.size) }
  }

  claim if succeeds and costs.is_uncrossed() {
    every item, found in result { costs.is_cheapest(item, found, 0, costs.partners.size) }
  }

  with_proofs.cheapest_unexamined(costs.items, costs.partners, look_up)
}

pub fn cheapest_within(costs: Table, ranges: [Range]) -> List<Match<Int>?> {
  claim never panics except [smawk.evaluate]
  claim succeeds == costs.fits(ranges)
  claim if succeeds { result.size == costs.items.size }
  claim if succeeds {
    every item, range in ranges {
      if result[item] is some(found) {
        costs.is_pairing(item, found, range.start, range.end)
      } else {
        range.start == range.end
      }
    }
  }

  claim if succeeds and costs.is_uncrossed_within(ranges) {
    every item, range in ranges {
      if result[item] is some(found) { costs.is_cheapest(item, found, range.start, range.end) }
    }
  }

  with_proofs.cheapest_within(costs.items, costs.partners, ranges, look_up)
}

spec fn Table.has(self, pairing: Pairing<Int>, item: Int, partner: Int) -> Bool {
  pairing.item == item
    and pairing.partner == partner
    and item < @items.size
    and partner < @partners.size
    and pairing.cost == @cost(item, partner)
}

pub spec fn Table.is_broken_by(self, violation: Violation<Int>) -> Bool {
  Violation { uncrossed, crossed } = violation
  (a, x, b, y) = (uncrossed.0.item, uncrossed.0.partner, uncrossed.1.item, uncrossed.1.partner)
  a < b
    and x < y
    and @has(uncrossed.0, a, x)
    and @has(uncrossed.1, b, y)
    and @has(crossed.0, a, y)
    and @has(crossed.1, b, x)
    and @cost(a, x) + @cost(b, y) > @cost(a, y) + @cost(b, x)
}

pub fn find_violation(costs: Table) -> Violation<Int>? {
  claim never panics except [smawk.evaluate]
  claim succeeds
    and if result is some(violation) { costs.is_broken_by(violation) } else { costs.is_uncrossed() }

  found = with_proofs.find_violation(costs.items, costs.partners, look_up)
  prove if found is some(violation) { costs.is_broken_by(violation) }
  proof if found is none {
    prove every item in 1..costs.items.size {
      every y in 1..costs.partners.size { step(costs, item, y) <= step(costs, item - 1, y) }
    }

    prove every b in 0..costs.items.size {
      every a in 0..b { costs.are_uncrossed(a, b, 0, costs.partners.size) }
    } by {
      prove every y in 1..costs.partners.size { step(costs, b, y) <= step(costs, a, y) } by {
        prove every item in a..b + 1 { step(costs, item, y) <= step(costs, a, y) }
      }
    }
  }

  found
}

pub fn find_violation_within(costs: Table, ranges: [Range]) -> Violation<Int>? {
  claim never panics except [smawk.evaluate]
  claim succeeds == costs.fits(ranges)
  claim if succeeds and result is none { costs.is_uncrossed_within(ranges) }
  claim if succeeds and result is some(violation) {
    costs.is_broken_by(violation)
      and every pairing in [
        violation.uncrossed.0,
        violation.uncrossed.1,
        violation.crossed.0,
        violation.crossed.1,
      ] {
        ranges[pairing.item].start <= pairing.partner < ranges[pairing.item].end
      }
  }

  found = with_proofs.find_violation_within(costs.items, costs.partners, ranges, look_up)
  proof if found is none {
    prove every b in 0..costs.items.size {
      every a in 0..b {
        costs.are_uncrossed(
          a,
          b,
          max(ranges[a].start, ranges[b].start),
          min(ranges[a].end, ranges[b].end),
        )
      }
    } by {
      prove every y in max(ranges[a].start, ranges[b].start) + 1
          ..min(ranges[a].end, ranges[b].end) {
        step(costs, b, y) <= step(costs, a, y)
      } by {
        steps_fall(costs, ranges, a, a + 1, b, y)
      }
    }
  }

  found
}

// The usual calls leave the proofs off. The prover can line the checks up with those above, but
// not the searches or `combine`, so tests/with_proofs.tests compares those.
pub fn usual_cheapest(costs: Table) -> List<Match<Int>> {
  claim fails == (costs.items.size > 0 and costs.partners.size == 0)

  best_partners.cheapest(costs.items, costs.partners, look_up)
}

pub fn usual_cheapest_unexamined(costs: Table) -> List<Match<Int>> {
  claim fails == (costs.items.size > 0 and costs.partners.size == 0)

  best_partners.cheapest_unexamined(costs.items, costs.partners, look_up)
}

pub fn usual_cheapest_within(costs: Table, ranges: [Range]) -> List<Match<Int>?> {
  claim succeeds == costs.fits(ranges)

  best_partners.cheapest_within(costs.items, costs.partners, ranges, look_up)
}

pub fn usual_find_violation(costs: Table) -> Violation<Int>? {
  claim same as find_violation

  best_partners.find_violation(costs.items, costs.partners, look_up)
}

pub fn usual_find_violation_within(costs: Table, ranges: [Range]) -> Violation<Int>? {
  claim same as find_violation_within

  best_partners.find_violation_within(costs.items, costs.partners, ranges, look_up)
}

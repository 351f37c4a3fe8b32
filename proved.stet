// What the package's calls have to do, in terms that share nothing with their code. The package's
// users can't import this file. plain/proved.stet proves the same answers of the plain version.
//
// A proof is about one cost function. This one looks its answers up, so it can stand for any
// function that gives each pair an Int.
//
// `smawk.evaluate` panics only for a pair outside the lists, and other claims say that it's given
// none. The proofs that nothing panics can't connect the two, so they leave it out.
import ./best_partners { Cutting, Match, Pairing, Range, Violation }
import ./cutting/terms/promises { Prices, are_numbers, are_starts, unlimited }
import ./smawk/smawk
import ./with_proofs

part common/terms/promises
part checking/promises, checking/terms/promises, checking/terms/neighbors, checking/lemmas/neighbors
part cutting/promises
part replanning/promises, replanning/terms/promises

pub data Table { items: List<List<Int>>, partners: List<Size> }

pub fn look_up(item: List<Int>, partner: Size) -> Int { item.get(partner) else 0 }

// The partner is one of start..end, and the cost is that partner's.
pub spec fn Table.is_pairing(self, item: Int, found: Match<Int>, start: Int, end: Int) -> Bool {
  0 <= item < @items.size
    and 0 <= start <= found.partner < end <= @partners.size
    and found.cost == @cost(item, found.partner)
}

// It's also the earliest of the cheapest among those.
pub spec fn Table.is_cheapest(self, item: Int, found: Match<Int>, start: Int, end: Int) -> Bool {
  @is_pairing(item, found, start, end)
    and (every other in start..found.partner { found.cost < @cost(item, other) })
    and (every other in found.partner..end { found.cost <= @cost(item, other) })
}

pub fn cheapest(costs: Table) -> List<Match<Int>> {
  claim never panics except [smawk.evaluate]
  claim fails == (costs.items.size > 0 and costs.partners.size == 0)
  claim if succeeds { result.size == costs.items.size }
  claim if succeeds {
    every item, found in result { costs.is_pairing(item, found, 0, costs.partners.size) }
  }

  claim if succeeds and costs.is_uncrossed() {
    every item, found in result { costs.is_cheapest(item, found, 0, costs.partners.size) }
  }

  with_proofs.cheapest(costs.items, costs.partners, look_up)
}

pub fn cheapest_unexamined(costs: Table) -> List<Match<Int>> {
  claim never panics except [smawk.evaluate]
  claim fails == (costs.items.size > 0 and costs.partners.size == 0)
  claim if succeeds { result.size == costs.items.size }
  claim if succeeds {
    every item, found in result { costs.is_pairing(item, found, 0, costs.partners.size) }
  }

  claim if succeeds and costs.is_uncrossed() {
    every item, found in result { costs.is_cheapest(item, found, 0, costs.partners.size) }
  }

  with_proofs.cheapest_unexamined(costs.items, costs.partners, look_up)
}

pub fn cheapest_within(costs: Table, ranges: [Range]) -> List<Match<Int>?> {
  claim never panics except [smawk.evaluate]
  claim succeeds == costs.fits(ranges)
  claim if succeeds { result.size == costs.items.size }
  claim if succeeds {
    every item, range in ranges {
      if result[item] is some(found) {
        costs.is_pairing(item, found, range.start, range.end)
      } else {
        range.start == range.end
      }
    }
  }

  claim if succeeds and costs.is_uncrossed_within(ranges) {
    every item, range in ranges {
      if result[item] is some(found) { costs.is_cheapest(item, found, range.start, range.end) }
    }
  }

  with_proofs.cheapest_within(costs.items, costs.partners, ranges, look_up)
}

// The usual calls leave the proofs off. The prover can't line them up with those above, so
// tests/with_proofs.tests compares those.
pub fn usual_cheapest(costs: Table) -> List<Match<Int>> {
  claim fails == (costs.items.size > 0 and costs.partners.size == 0)

  best_partners.cheapest(costs.items, costs.partners, look_up)
}

pub fn usual_cheapest_unexamined(costs: Table) -> List<Match<Int>> {
  claim fails == (costs.items.size > 0 and costs.partners.size == 0)

  best_partners.cheapest_unexamined(costs.items, costs.partners, look_up)
}

pub fn usual_cheapest_within(costs: Table, ranges: [Range]) -> List<Match<Int>?> {
  claim succeeds == costs.fits(ranges)

  best_partners.cheapest_within(costs.items, costs.partners, ranges, look_up)
}

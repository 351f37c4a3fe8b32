// What the checks have to do.

part of proved

pub fn find_violation(costs: Table) -> Violation<Int>? {
  claim never panics except [smawk.evaluate]
  claim succeeds
    and if result is some(violation) { costs.is_broken_by(violation) } else { costs.is_uncrossed() }

  found = with_proofs.find_violation(costs.items, costs.partners, look_up)
  prove if found is some(violation) { costs.is_broken_by(violation) }
  proof if found is none {
    prove every item in 1..costs.items.size {
      every y in 1..costs.partners.size { step(costs, item, y) <= step(costs, item - 1, y) }
    }

    prove every b in 0..costs.items.size {
      every a in 0..b { costs.are_uncrossed(a, b, 0, costs.partners.size) }
    } by {
      prove every y in 1..costs.partners.size { step(costs, b, y) <= step(costs, a, y) } by {
        prove every item in a..b + 1 { step(costs, item, y) <= step(costs, a, y) }
      }
    }
  }

  found
}

pub fn find_violation_within(costs: Table, ranges: [Range]) -> Violation<Int>? {
  claim never panics except [smawk.evaluate]
  claim succeeds == costs.fits(ranges)
  claim if succeeds and result is none { costs.is_uncrossed_within(ranges) }
  claim if succeeds and result is some(violation) {
    costs.is_broken_by(violation)
      and every pairing in [
        violation.uncrossed.0,
        violation.uncrossed.1,
        violation.crossed.0,
        violation.crossed.1,
      ] {
        ranges[pairing.item].start <= pairing.partner < ranges[pairing.item].end
      }
  }

  found = with_proofs.find_violation_within(costs.items, costs.partners, ranges, look_up)
  proof if found is none {
    prove every b in 0..costs.items.size {
      every a in 0..b {
        costs.are_uncrossed(
          a,
          b,
          max(ranges[a].start, ranges[b].start),
          min(ranges[a].end, ranges[b].end),
        )
      }
    } by {
      prove every y in max(ranges[a].start, ranges[b].start) + 1
          ..min(ranges[a].end, ranges[b].end) {
        step(costs, b, y) <= step(costs, a, y)
      } by {
        steps_fall(costs, ranges, a, a + 1, b, y)
      }
    }
  }

  found
}

// The usual checks leave the proofs off, but the prover can line them up with those above.
pub fn usual_find_violation(costs: Table) -> Violation<Int>? {
  claim same as find_violation

  best_partners.find_violation(costs.items, costs.partners, look_up)
}

pub fn usual_find_violation_within(costs: Table, ranges: [Range]) -> Violation<Int>? {
  claim same as find_violation_within

  best_partners.find_violation_within(costs.items, costs.partners, ranges, look_up)
}

// The search for the cheapest cutting.
//
// The cheapest cutting up to an end is the cheapest one up to some start, and one more stretch. So
// each end looks for its best start, as an item does for its best partner. Adding a total to all of
// a start's costs leaves the uncrossing condition as it was, so SMAWK can do the looking.
//
// ranges[end - 1] has the starts that an end may have. None may be empty, and they have to move
// forward. `cost` takes a start and an end, and returns none outside the list. smawk.stet says why,
// and what `proving` is for.

import ./best_partners { Match, Range, Stretch }
import ./smawk

part stretches/any_count

// The way to reach an end: `partner` is where the last stretch starts, and `cost` is the total of
// all the stretches. An i128 has room for the total of any list.
type Arrival = Match<i128>

const departure = Arrival { partner: 0, cost: 0 }

// Finds the best of `starts` for each of `ends`, which must all be allowed one of them. `arrivals`
// has the way to reach each start.
fn best_starts<proving, E>(
  ranges: [Range],
  ends: Range,
  starts: Range,
  arrivals: [Arrival],
  cost: fn(Int, Size) -> Int? fails E,
) -> List<Arrival> fails E {
  (first_end, first_start) = (Size(ends.start), Size(starts.start))
  allowed = ranges[ends.start - 1..ends.end - 1]
  model: ProofOnly<smawk.Model> = proof_only(smawk.Model { columns: starts, ranges: allowed })
  smawk.row_minima(
    smawk.Table<proving, i128> { rows: allowed.size, columns: starts, blank: 0, model },
    row => allowed.get(row),
    (row, start) => {
      arrival = try arrivals.get(start - first_start)
      arrival.cost.checked_add(try cost(start, try Size.of(first_end + try Size.of(row))))
    },
    (_, _) => {},
    found => found,
  )
}

// The search for the cheapest cutting.
//
// The cheapest cutting up to an end is the cheapest one up to some start, and one more stretch. So
// each end looks for its best start, as an item does for its best partner. Adding a total to all of
// a start's costs leaves the uncrossing condition as it was, so SMAWK can do the looking.
//
// ranges[end - 1] has the starts that an end may have. `cost` takes a start and an end, and returns
// none outside the list. smawk.stet says why, and what `proving` is for.

import ./best_partners { Match, Range, Stretch }
import ./smawk

part stretches/any_count, stretches/exact_count

// The way to reach an end: `partner` is where the last stretch starts, and `cost` is the total of
// all the stretches. An i128 has room for the total of any list.
type Arrival = Match<i128>

const departure = Arrival { partner: 0, cost: 0 }

// Returns the stretches of the cheapest cutting, if any is allowed. The ranges have to be in
// bounds, and those that aren't empty have to move forward.
internal fn search<proving, E>(
  ranges: [Range],
  count: Int?,
  cost: fn(Int, Size) -> Int? fails E,
) -> List<Stretch>? fails E {
  Stops { positions, ranges: stop_ranges } = find_stops(ranges)
  if positions.last() != ranges.size { return none }
  found = try cut_stops<proving>(stop_ranges, count, (start, end) => {
    cost(try positions.get(start), try positions.get(end))
  })

  found.map(it => Stretch { start: positions[it.start], end: positions[it.end], cost: it.cost })
}

// The positions that allowed stretches can reach from 0. The rest of the search cuts only there,
// and counts in stops, as `ranges` does here. So it meets no empty range, and no start that has no
// total.
type Stops { positions: List<Size>, ranges: List<Range> }

fn find_stops(ranges: [Range]) -> Stops {
  var stops = Stops { positions: [0], ranges: [] }, stops_before: List<Size> = [0, 1]
  for item, range in ranges {
    starts = Range { start: stops_before[range.start], end: stops_before[range.end] }
    if starts.start < starts.end {
      stops.positions.push(item + 1)
      stops.ranges.push(starts)
    }

    stops_before.push(stops.positions.size)
  }

  stops
}

fn cut_stops<proving, E>(
  ranges: [Range],
  count: Int?,
  cost: fn(Int, Size) -> Int? fails E,
) -> List<Stretch>? fails E {
  exact = count else return cut_freely<proving>(ranges, cost)
  if not can_cut(ranges, exact) { return none }
  if exact == 0 { [] } else { cut_exactly<proving>(ranges, 0, ranges.size, exact, cost) }
}

// Returns the first end from `first` on whose range lies past all of `starts`, or else `limit`.
fn first_end_past(ranges: [Range], starts: Range, first: Int, limit: Int) -> Int {
  first + ranges[first - 1..limit - 1].partition_point(range => range.start < starts.end)
}

// Finds the best of `starts` for each of `ends`, which must all be allowed one of them. `arrivals`
// has the way to reach each start.
fn best_starts<proving, E>(
  ranges: [Range],
  ends: Range,
  starts: Range,
  arrivals: [Arrival],
  cost: fn(Int, Size) -> Int? fails E,
) -> List<Arrival> fails E {
  (first_end, first_start) = (Size(ends.start), Size(starts.start))
  allowed = ranges[ends.start - 1..ends.end - 1]
  model: ProofOnly<smawk.Model> = proof_only(smawk.Model { columns: starts, ranges: allowed })
  smawk.row_minima(
    smawk.Table<proving, i128> { rows: allowed.size, columns: starts, blank: 0, model },
    row => allowed.get(row),
    (row, start) => {
      arrival = try arrivals.get(start - first_start)
      arrival.cost.checked_add(try cost(start, try Size.of(first_end + try Size.of(row))))
    },
    (_, _) => {},
    found => found,
  )
}

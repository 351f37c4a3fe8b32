// The search for the cheapest cutting.
//
// The cheapest cutting up to an end is the cheapest one up to some start, and one more stretch. So
// each end looks for its best start, as an item does for its best partner. Adding a total to all of
// a start's costs leaves the uncrossing condition as it was, so SMAWK can do the looking.
//
// ranges[end - 1] has the starts that an end may have. `cost` takes a start and an end, and returns
// none outside the list. smawk/smawk.stet says why, and what `proving` is for.

import ../best_partners { Match, Range, Stretch, are_forward }
import ../smawk/smawk

part search/any_count, search/exact_count
part terms/search, terms/any_count, terms/exact_count, terms/layers, terms/pieces, terms/stops
part lemmas/best_starts, lemmas/any_count, lemmas/exact_count, lemmas/layers, lemmas/pieces
part lemmas/stops

// The way to reach an end: `partner` is where the last stretch starts, and `cost` is the total of
// all the stretches. An i128 has room for the total of any list.
type Arrival = Match<i128>

const departure = Arrival { partner: 0, cost: 0 }

// Returns the stretches of the cheapest cutting, if any is allowed. The ranges have to be in
// bounds, and those that aren't empty have to move forward.
pub fn search<proving, E>(
  ranges: [Range],
  count: Size?,
  cost: fn(Int, Size) -> Int? fails E,
) -> List<Stretch>? fails E {
  proved require if proving > 0 { are_starts(ranges) }
  claim never uses smawk.evaluate except [best_starts, evaluate]
  claim if proving > 0 {
    smawk.evaluate.calls.size <= evaluation_limit(ranges.size, count)
  }

  claim if proving > 0 and succeeds { is_outcome(ranges, count, result, cost) }
  claim if proving > 0 and succeeds and result is none { smawk.evaluate.calls.size == 0 }

  stops = find_stops<proving>(ranges)
  positions = stops.positions
  if positions.last() != ranges.size {
    proof if proving > 0 { end_is_out_of_reach(ranges, stops, count) }
    return none
  }

  prove if proving > 0 {
    evaluation_limit(stops.ranges.size, count) <= evaluation_limit(ranges.size, count)
  }

  counted = cut_stops<proving>(stops.ranges, count, (start, end) => {
    cost(try positions.get(start), try positions.get(end))
  })

  found = counted.map(path => at_positions<proving>(stops, path))
  proof if proving > 0 {
    outcome_carries_over<E>(ranges, stops, count, counted, found, cost, (start, end) => {
      cost(try positions.get(start), try positions.get(end))
    })
  }

  found
}

fn at_positions<proving>(stops: Stops, counted: [Stretch]) -> List<Stretch> {
  proved require if proving > 0 {
    every stretch in counted { stretch.start < stretch.end < stops.positions.size }
  }

  claim if proving > 0 { stops.translates(counted, result) }

  counted.map(it => Stretch {
    start: stops.positions[it.start],
    end: stops.positions[it.end],
    cost: it.cost,
  })
}

// The positions that allowed stretches can reach from 0. The rest of the search cuts only there,
// and counts in stops, as `ranges` does here. So it meets no empty range, and no start that has no
// total.
type Stops { positions: List<Size>, ranges: List<Range> }

fn find_stops<proving>(ranges: [Range]) -> Stops {
  proved require if proving > 0 { are_starts(ranges) }
  claim if proving > 0 { result.are_of(ranges) }

  var stops = Stops { positions: [0], ranges: [] }, stops_before: List<Size> = [0, 1]
  for item, range in ranges {
    spec was = stops
    spec was_before = stops_before

    // These are the stops so far, and how many of them come before each position.
    invariant if proving > 0 { was.are_counted(ranges, item, was_before) }

    starts = Range { start: stops_before[range.start], end: stops_before[range.end] }
    if starts.start < starts.end {
      stops.positions.push(item + 1)
      stops.ranges.push(starts)
    }

    stops_before.push(stops.positions.size)
    proof if proving > 0 {
      item_is_counted(ranges, item, was, was_before, stops, stops_before)
    }
  }

  proof if proving > 0 { all_are_counted(ranges, stops, stops_before) }
  stops
}

fn cut_stops<proving, E>(
  ranges: [Range],
  count: Size?,
  cost: fn(Int, Size) -> Int? fails E,
) -> List<Stretch>? fails E {
  proved require if proving > 0 { are_dense(ranges) }
  claim if proving > 0 {
    smawk.evaluate.calls.size <= evaluation_limit(ranges.size, count)
  }

  claim if proving > 0 and succeeds { is_outcome(ranges, count, result, cost) }
  claim if proving > 0 and succeeds and result is none { smawk.evaluate.calls.size == 0 }

  exact = count else return cut_freely<proving>(ranges, cost)
  if not can_cut<proving>(ranges, exact) {
    proof if proving > 0 { count_is_out_of_reach(ranges, exact) }
    return none
  }

  if exact == 0 { return [] }
  cut_exactly<proving>(ranges, Piece { from: 0, to: ranges.size, count: exact }, cost)
}

// Returns the first end from `first` on whose range lies past all of `starts`, or else `limit`.
fn first_end_past<proving>(ranges: [Range], starts: Range, first: Int, limit: Int) -> Int {
  proved require if proving > 0 { 1 <= first <= limit <= ranges.size + 1 }
  claim first <= result <= limit
  claim if proving > 0 {
    (result == first or ranges[result - 2].start < starts.end)
      and (result == limit or ranges[result - 1].start >= starts.end)
  }

  first + ranges[first - 1..limit - 1].partition_point(range => range.start < starts.end)
}

// Prices one stretch. Only this and `best_starts` may, since their claims say that it's allowed.
fn evaluate<proving, E>(
  ranges: [Range],
  start: Int,
  end: Size,
  cost: fn(Int, Size) -> Int? fails E,
) -> Int fails E {
  proved require if proving > 0 { allows(ranges, start, end) }
  claim before smawk.evaluate(from, to) {
    if proving > 0 { allows(ranges, from, to) }
  }

  claim if proving > 0 { smawk.evaluate.calls.size <= 1 }
  claim if proving > 0 and succeeds { result == price(start, end, cost) }

  smawk.evaluate<proving, Int>(start, end, cost)
}

// Finds the best of `starts` for each of `ends`, which must all be allowed one of them. `arrivals`
// has the way to reach each start.
fn best_starts<proving, E>(
  ranges: [Range],
  ends: Range,
  starts: Range,
  arrivals: [Arrival],
  cost: fn(Int, Size) -> Int? fails E,
) -> List<Arrival> fails E {
  spec block = Block { ranges, ends, starts, arrivals }

  proved require if proving > 0 { block.is_valid() }
  claim before smawk.evaluate(row, start) {
    if proving > 0 { allows(ranges, start, ends.start + row) }
  }

  claim if proving > 0 {
    smawk.evaluate.calls.size <= 7 * (ends.end - ends.start) + 3 * (starts.end - starts.start)
  }

  claim if proving > 0 and succeeds { block.is_answered(result, cost) }

  (first_end, first_start) = (Size(ends.start), Size(starts.start))
  allowed = ranges[ends.start - 1..ends.end - 1]
  model: ProofOnly<smawk.Model> = proof_only(smawk.Model { columns: starts, ranges: allowed })
  proof if proving > 0 { block_is_a_table(block) }
  found = smawk.row_minima(
    smawk.Table<proving, i128> { rows: allowed.size, columns: starts, blank: 0, model },
    row => allowed.get(row),
    (row, start) => total_by(arrivals, first_start, first_end, row, start, cost),
    (_, _) => {},
    best => best,
  )

  prove if proving > 0 {
    model.are_answers<i128, Arrival, E>(
      found,
      best => best,
      (row, start) => total_by(arrivals, first_start, first_end, row, start, cost),
    )
  }

  prove if proving > 0 {
    every row, arrival in found {
      model.is_answer<i128, E>(
        row,
        arrival,
        (r, start) => total_by(arrivals, first_start, first_end, r, start, cost),
      )
    }
  }

  prove if proving > 0 { identical(model, block.model()) }
  proof if proving > 0 {
    block_is_answered<E>(
      block,
      found,
      cost,
      (row, start) => total_by(arrivals, first_start, first_end, row, start, cost),
    )
  }

  found
}

// The total at the end first_end + row, by way of `start`. Like `cost`, it mustn't panic.
inline fn total_by<E>(
  arrivals: [Arrival],
  first_start: Size,
  first_end: Size,
  row: Int,
  start: Size,
  cost: fn(Int, Size) -> Int? fails E,
) -> i128? fails E {
  arrival = try arrivals.get(start - first_start)
  arrival.cost.checked_add(try cost(start, try Size.of(first_end + try Size.of(row))))
}

// Why cutting the stops is the same as cutting the list.

part of search

proof fn item_is_counted(
  ranges: [Range],
  item: Int,
  was: Stops,
  was_counts: [Int],
  now: Stops,
  counts: [Int],
) {
  require are_starts(ranges), item < ranges.size, was.are_counted(ranges, item, was_counts)
  require counts == was_counts + [now.positions.size]
  require if was_counts[ranges[item].start] < was_counts[ranges[item].end] {
    now.positions == was.positions + [item + 1]
      and now.ranges.size == was.ranges.size + 1
      and now.ranges[..was.ranges.size] == was.ranges
      and has_stops(was_counts, ranges[item], now.ranges[was.ranges.size])
  } else {
    now == was
  }

  claim now.are_counted(ranges, item + 1, counts)
}

proof fn counts_rise(counts: [Int], positions: [Int], early: Int, late: Int) {
  require are_counts(counts, positions), 0 <= early <= late < counts.size

  claim counts[early] <= counts[late]
}

proof fn all_are_counted(ranges: [Range], stops: Stops, counts: [Int]) {
  spec positions = stops.positions

  require are_starts(ranges), stops.are_counted(ranges, ranges.size, counts)

  claim stops.are_of(ranges)

  prove every later in 0..stops.ranges.size {
    every earlier in 0..later {
      stops.ranges[earlier].start <= stops.ranges[later].start
        and stops.ranges[earlier].end <= stops.ranges[later].end
    }
  } by {
    (early, late) = (ranges[positions[earlier + 1] - 1], ranges[positions[later + 1] - 1])
    counts_rise(counts, positions, early.start, late.start)
  }
}

proof fn cuts_are_stops(ranges: [Range], stops: Stops, end: Int, path: [Stretch]) {
  require stops.are_of(ranges), is_cutting(ranges, 0, end, none, path)
  decreases path.size

  claim stops.positions.has(end)
  claim every stretch in path {
    stops.positions.has(stretch.start) and stops.positions.has(stretch.end)
  }

  if path.size > 0 {
    rest = path[..path.size - 1]
    cuts_are_stops(ranges, stops, path[rest.size].start, rest)
  }
}

proof fn end_is_out_of_reach(ranges: [Range], stops: Stops, count: Int?) {
  require stops.are_of(ranges), stops.positions[stops.ranges.size] != ranges.size

  claim has_no_cutting(ranges, count)

  prove every path: List<Stretch> { not is_cutting(ranges, 0, ranges.size, count, path) } by {
    if is_cutting(ranges, 0, ranges.size, count, path) {
      cuts_are_stops(ranges, stops, ranges.size, path)
    }
  }
}

proof fn cutting_carries_over(
  ranges: [Range],
  stops: Stops,
  count: Int?,
  counted: [Stretch],
  path: [Stretch],
) {
  require stops.span(ranges), stops.translates(counted, path)

  claim is_cutting(stops.ranges, 0, stops.ranges.size, count, counted)
    == is_cutting(ranges, 0, ranges.size, count, path)
}

proof fn rival_is_counted(ranges: [Range], stops: Stops, count: Int?, rival: [Stretch]) {
  spec counted = stops.counted(rival)

  require stops.span(ranges), is_cutting(ranges, 0, ranges.size, count, rival)

  claim stops.translates(counted, rival)
    and is_cutting(stops.ranges, 0, stops.ranges.size, count, counted)

  cuts_are_stops(ranges, stops, ranges.size, rival)
}

proof fn total_carries_over(stops: Stops, counted: [Stretch], path: [Stretch]) {
  require stops.translates(counted, path)
  decreases path.size

  claim total_of(counted) == total_of(path)

  if path.size > 0 {
    total_carries_over(stops, counted[..path.size - 1], path[..path.size - 1])
  }
}

proof fn tie_carries_over(
  stops: Stops,
  counted: [Stretch],
  path: [Stretch],
  counted_rival: [Stretch],
  rival: [Stretch],
) {
  spec (own, other) = (path.size - 1, rival.size - 1)

  require is_rising(stops.positions),
    stops.translates(counted, path),
    stops.translates(counted_rival, rival)
  require wins_tie(counted, counted_rival)
  decreases path.size

  claim wins_tie(path, rival)

  if own >= 0 and other >= 0 and counted[own].start == counted_rival[other].start {
    tie_carries_over(stops, counted[..own], path[..own], counted_rival[..other], rival[..other])
  }
}

proof fn prices_carry_over<E>(
  stops: Stops,
  counted: [Stretch],
  path: [Stretch],
  cost: fn(Int, Size) -> Int? fails E,
  stop_cost: fn(Int, Size) -> Int? fails E,
) {
  require stops.share_prices(cost, stop_cost), stops.translates(counted, path)

  claim is_priced(counted, stop_cost) == is_priced(path, cost)
}

proof fn condition_carries_over<E>(
  ranges: [Range],
  stops: Stops,
  cost: fn(Int, Size) -> Int? fails E,
  stop_cost: fn(Int, Size) -> Int? fails E,
) {
  spec positions = stops.positions

  require stops.are_of(ranges), stops.share_prices(cost, stop_cost), is_uncrossed(ranges, cost)

  claim is_uncrossed(stops.ranges, stop_cost)

  prove every end in 0..positions.size {
    every start in 0..end {
      price(start, end, stop_cost) == price(positions[start], positions[end], cost)
        and has_price(start, end, stop_cost) == has_price(positions[start], positions[end], cost)
        and allows(stops.ranges, start, end) == allows(ranges, positions[start], positions[end])
    }
  }
}

proof fn outcome_carries_over<E>(
  ranges: [Range],
  stops: Stops,
  count: Int?,
  counted: List<Stretch>?,
  found: List<Stretch>?,
  cost: fn(Int, Size) -> Int? fails E,
  stop_cost: fn(Int, Size) -> Int? fails E,
) {
  require stops.span(ranges), stops.share_prices(cost, stop_cost)
  require is_outcome(stops.ranges, count, counted, stop_cost)
  require if counted is some(own) {
    found is some(path) and stops.translates(own, path)
  } else {
    found is none
  }

  claim is_outcome(ranges, count, found, cost)

  if counted is some(own) and found is some(path) {
    cutting_carries_over(ranges, stops, count, own, path)
    prices_carry_over(stops, own, path, cost, stop_cost)
    total_carries_over(stops, own, path)
    if is_uncrossed(ranges, cost) {
      condition_carries_over(ranges, stops, cost, stop_cost)
      prove every rival: List<Stretch> {
        if is_cutting(ranges, 0, ranges.size, count, rival) and is_priced(rival, cost) {
          wins(path, rival)
        }
      } by {
        // A rival cuts only at stops, so the search has beaten it there, at the same costs.
        other = stops.counted(rival)
        rival_is_counted(ranges, stops, count, rival)
        prices_carry_over(stops, other, rival, cost, stop_cost)
        total_carries_over(stops, other, rival)
        best_wins(stops.ranges, 0, stops.ranges.size, count, own, other, stop_cost)
        if wins_tie(own, other) { tie_carries_over(stops, own, path, other, rival) }
      }
    }
  } else {
    prove every rival: List<Stretch> { not is_cutting(ranges, 0, ranges.size, count, rival) } by {
      if is_cutting(ranges, 0, ranges.size, count, rival) {
        rival_is_counted(ranges, stops, count, rival)
      }
    }
  }
}

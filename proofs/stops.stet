// Why cutting the stops is the same as cutting the list.

part of stretches

spec fn is_rising(positions: [Int]) -> Bool {
  every later in 0..positions.size {
    every earlier in 0..later { positions[earlier] < positions[later] }
  }
}

// The stops rise from 0 to at most `last`, and each but the first has a range.
spec fn Stops.lie_within(self, last: Int) -> Bool {
  @positions.size == @ranges.size + 1
    and @positions[0] == 0
    and is_rising(@positions)
    and every position in @positions { position <= last }
}

// The stops allow the same stretches as the list does, and no stretch leads from one to elsewhere.
spec fn Stops.are_of(self, ranges: [Range]) -> Bool {
  opaque

  claim if result { @lie_within(ranges.size) and are_dense(@ranges) }

  @lie_within(ranges.size)
    and are_dense(@ranges)
    and (every end in 0..@positions.size {
      every start in 0..@positions.size {
        allows(@ranges, start, end) == allows(ranges, @positions[start], @positions[end])
      }
    })
    and every end in 0..ranges.size + 1 {
      every start in @positions {
        if allows(ranges, start, end) { @positions.has(end) }
      }
    }
}

// `counts` says how many stops there are before each position.
spec fn are_counts(counts: [Int], positions: [Int]) -> Bool {
  every position, count in counts {
    0 <= count <= positions.size
      and every stop in 0..positions.size { (stop < count) == (positions[stop] < position) }
  }
}

spec fn has_stops(counts: [Int], range: Range, stops: Range) -> Bool {
  0 <= range.start <= range.end < counts.size
    and stops.start == counts[range.start]
    and stops.end == counts[range.end]
    and stops.start < stops.end
}

// These are the stops of the first `done` items.
spec fn Stops.are_counted(self, ranges: [Range], done: Int, counts: [Int]) -> Bool {
  0 <= done <= ranges.size
    and counts.size == done + 2
    and @lie_within(done)
    and are_counts(counts, @positions)
    and (every stop, range in @ranges {
      has_stops(counts, ranges[@positions[stop + 1] - 1], range)
    })
    and every end in 0..done + 1 {
      every start in @positions {
        if allows(ranges, start, end) { @positions.has(end) }
      }
    }
}

proof fn item_is_counted(
  ranges: [Range],
  item: Int,
  was: Stops,
  was_counts: [Int],
  now: Stops,
  counts: [Int],
) {
  require are_starts(ranges), item < ranges.size, was.are_counted(ranges, item, was_counts)
  require counts == was_counts + [now.positions.size]
  require if was_counts[ranges[item].start] < was_counts[ranges[item].end] {
    now.positions == was.positions + [item + 1]
      and now.ranges.size == was.ranges.size + 1
      and now.ranges[..was.ranges.size] == was.ranges
      and has_stops(was_counts, ranges[item], now.ranges[was.ranges.size])
  } else {
    now == was
  }

  claim now.are_counted(ranges, item + 1, counts)
}

proof fn counts_rise(counts: [Int], positions: [Int], early: Int, late: Int) {
  require are_counts(counts, positions), 0 <= early <= late < counts.size

  claim counts[early] <= counts[late]
}

proof fn all_are_counted(ranges: [Range], stops: Stops, counts: [Int]) {
  spec positions = stops.positions

  require are_starts(ranges), stops.are_counted(ranges, ranges.size, counts)

  claim stops.are_of(ranges)

  prove every later in 0..stops.ranges.size {
    every earlier in 0..later {
      stops.ranges[earlier].start <= stops.ranges[later].start
        and stops.ranges[earlier].end <= stops.ranges[later].end
    }
  } by {
    (early, late) = (ranges[positions[earlier + 1] - 1], ranges[positions[later + 1] - 1])
    counts_rise(counts, positions, early.start, late.start)
  }
}

// The two paths are the same, but `counted` counts in stops.
spec fn Stops.translates(self, counted: [Stretch], path: [Stretch]) -> Bool {
  counted.size == path.size and every at, stretch in counted {
    stretch.start < @positions.size
      and stretch.end < @positions.size
      and path[at].start == @positions[stretch.start]
      and path[at].end == @positions[stretch.end]
      and path[at].cost == stretch.cost
  }
}

spec fn Stops.stop_at(self, position: Size) -> Size {
  opaque

  require @positions.size <= Size.largest()
  claim if @positions.has(position) { result < @positions.size and @positions[result] == position }

  @positions.find(position) else 0
}

spec fn Stops.counted(self, path: [Stretch]) -> [Stretch] {
  require @positions.size <= Size.largest()

  path.map(it => Stretch { start: @stop_at(it.start), end: @stop_at(it.end), cost: it.cost })
}

proof fn cuts_are_stops(ranges: [Range], stops: Stops, end: Int, path: [Stretch]) {
  require stops.are_of(ranges), is_cutting(ranges, 0, end, none, path)
  decreases path.size

  claim stops.positions.has(end)
  claim every stretch in path {
    stops.positions.has(stretch.start) and stops.positions.has(stretch.end)
  }

  if path.size > 0 {
    rest = path[..path.size - 1]
    cuts_are_stops(ranges, stops, path[rest.size].start, rest)
  }
}

proof fn end_is_out_of_reach(ranges: [Range], stops: Stops, count: Int?) {
  require stops.are_of(ranges), stops.positions[stops.ranges.size] != ranges.size

  claim has_no_cutting(ranges, count)

  prove every path: List<Stretch> { not is_cutting(ranges, 0, ranges.size, count, path) } by {
    if is_cutting(ranges, 0, ranges.size, count, path) {
      cuts_are_stops(ranges, stops, ranges.size, path)
    }
  }
}

spec fn Stops.span(self, ranges: [Range]) -> Bool {
  @are_of(ranges) and @positions[@ranges.size] == ranges.size
}

proof fn cutting_carries_over(
  ranges: [Range],
  stops: Stops,
  count: Int?,
  counted: [Stretch],
  path: [Stretch],
) {
  require stops.span(ranges), stops.translates(counted, path)

  claim is_cutting(stops.ranges, 0, stops.ranges.size, count, counted)
    == is_cutting(ranges, 0, ranges.size, count, path)
}

proof fn rival_is_counted(ranges: [Range], stops: Stops, count: Int?, rival: [Stretch]) {
  spec counted = stops.counted(rival)

  require stops.span(ranges), is_cutting(ranges, 0, ranges.size, count, rival)

  claim stops.translates(counted, rival)
    and is_cutting(stops.ranges, 0, stops.ranges.size, count, counted)

  cuts_are_stops(ranges, stops, ranges.size, rival)
}

proof fn total_carries_over(stops: Stops, counted: [Stretch], path: [Stretch]) {
  require stops.translates(counted, path)
  decreases path.size

  claim total_of(counted) == total_of(path)

  if path.size > 0 {
    total_carries_over(stops, counted[..path.size - 1], path[..path.size - 1])
  }
}

proof fn tie_carries_over(
  stops: Stops,
  counted: [Stretch],
  path: [Stretch],
  counted_rival: [Stretch],
  rival: [Stretch],
) {
  spec (own, other) = (path.size - 1, rival.size - 1)

  require is_rising(stops.positions),
    stops.translates(counted, path),
    stops.translates(counted_rival, rival)
  require wins_tie(counted, counted_rival)
  decreases path.size

  claim wins_tie(path, rival)

  if own >= 0 and other >= 0 and counted[own].start == counted_rival[other].start {
    tie_carries_over(stops, counted[..own], path[..own], counted_rival[..other], rival[..other])
  }
}

// `stop_cost` is `cost`, counted in stops.
spec fn Stops.share_prices<E>(
  self,
  cost: fn(Int, Size) -> Int? fails E,
  stop_cost: fn(Int, Size) -> Int? fails E,
) -> Bool {
  every end in 0..@positions.size {
    every start in 0..@positions.size {
      smawk.price_of(start, end, stop_cost)
        == smawk.price_of(@positions[start], @positions[end], cost)
    }
  }
}

proof fn prices_carry_over<E>(
  stops: Stops,
  counted: [Stretch],
  path: [Stretch],
  cost: fn(Int, Size) -> Int? fails E,
  stop_cost: fn(Int, Size) -> Int? fails E,
) {
  require stops.share_prices(cost, stop_cost), stops.translates(counted, path)

  claim is_priced(counted, stop_cost) == is_priced(path, cost)
}

proof fn condition_carries_over<E>(
  ranges: [Range],
  stops: Stops,
  cost: fn(Int, Size) -> Int? fails E,
  stop_cost: fn(Int, Size) -> Int? fails E,
) {
  spec positions = stops.positions

  require stops.are_of(ranges), stops.share_prices(cost, stop_cost), is_uncrossed(ranges, cost)

  claim is_uncrossed(stops.ranges, stop_cost)

  prove every end in 0..positions.size {
    every start in 0..end {
      price(start, end, stop_cost) == price(positions[start], positions[end], cost)
        and has_price(start, end, stop_cost) == has_price(positions[start], positions[end], cost)
        and allows(stops.ranges, start, end) == allows(ranges, positions[start], positions[end])
    }
  }
}

proof fn outcome_carries_over<E>(
  ranges: [Range],
  stops: Stops,
  count: Int?,
  counted: List<Stretch>?,
  found: List<Stretch>?,
  cost: fn(Int, Size) -> Int? fails E,
  stop_cost: fn(Int, Size) -> Int? fails E,
) {
  require stops.span(ranges), stops.share_prices(cost, stop_cost)
  require is_outcome(stops.ranges, count, counted, stop_cost)
  require if counted is some(own) {
    found is some(path) and stops.translates(own, path)
  } else {
    found is none
  }

  claim is_outcome(ranges, count, found, cost)

  if counted is some(own) and found is some(path) {
    cutting_carries_over(ranges, stops, count, own, path)
    prices_carry_over(stops, own, path, cost, stop_cost)
    total_carries_over(stops, own, path)
    if is_uncrossed(ranges, cost) {
      condition_carries_over(ranges, stops, cost, stop_cost)
      prove every rival: List<Stretch> {
        if is_cutting(ranges, 0, ranges.size, count, rival) and is_priced(rival, cost) {
          wins(path, rival)
        }
      } by {
        // A rival cuts only at stops, so the search has beaten it there, at the same costs.
        other = stops.counted(rival)
        rival_is_counted(ranges, stops, count, rival)
        prices_carry_over(stops, other, rival, cost, stop_cost)
        total_carries_over(stops, other, rival)
        best_wins(stops.ranges, 0, stops.ranges.size, count, own, other, stop_cost)
        if wins_tie(own, other) { tie_carries_over(stops, own, path, other, rival) }
      }
    }
  } else {
    prove every rival: List<Stretch> { not is_cutting(ranges, 0, ranges.size, count, rival) } by {
      if is_cutting(ranges, 0, ranges.size, count, rival) {
        rival_is_counted(ranges, stops, count, rival)
      }
    }
  }
}

// Why cutting the stops is the same as cutting the list.

part of stretches

spec fn is_rising(positions: [Int]) -> Bool {
  every later in 0..positions.size {
    every earlier in 0..later { positions[earlier] < positions[later] }
  }
}

// The stops rise from 0 to at most `last`, and each but the first has a range.
spec fn Stops.lie_within(self, last: Int) -> Bool {
  @positions.size == @ranges.size + 1
    and @positions[0] == 0
    and is_rising(@positions)
    and every position in @positions { position <= last }
}

// The stops allow the same stretches as the list does, and no stretch leads from one to elsewhere.
spec fn Stops.are_of(self, ranges: [Range]) -> Bool {
  opaque

  claim if result { @lie_within(ranges.size) and are_dense(@ranges) }

  @lie_within(ranges.size)
    and are_dense(@ranges)
    and (every end in 0..@positions.size {
      every start in 0..@positions.size {
        allows(@ranges, start, end) == allows(ranges, @positions[start], @positions[end])
      }
    })
    and every end in 0..ranges.size + 1 {
      every start in @positions {
        if allows(ranges, start, end) { @positions.has(end) }
      }
    }
}

// `counts` says how many stops there are before each position.
spec fn are_counts(counts: [Int], positions: [Int]) -> Bool {
  every position, count in counts {
    0 <= count <= positions.size
      and every stop in 0..positions.size { (stop < count) == (positions[stop] < position) }
  }
}

spec fn has_stops(counts: [Int], range: Range, stops: Range) -> Bool {
  0 <= range.start <= range.end < counts.size
    and stops.start == counts[range.start]
    and stops.end == counts[range.end]
    and stops.start < stops.end
}

// These are the stops of the first `done` items.
spec fn Stops.are_counted(self, ranges: [Range], done: Int, counts: [Int]) -> Bool {
  0 <= done <= ranges.size
    and counts.size == done + 2
    and @lie_within(done)
    and are_counts(counts, @positions)
    and (every stop, range in @ranges {
      has_stops(counts, ranges[@positions[stop + 1] - 1], range)
    })
    and every end in 0..done + 1 {
      every start in @positions {
        if allows(ranges, start, end) { @positions.has(end) }
      }
    }
}

proof fn item_is_counted(
  ranges: [Range],
  item: Int,
  was: Stops,
  was_counts: [Int],
  now: Stops,
  counts: [Int],
) {
  require are_starts(ranges), item < ranges.size, was.are_counted(ranges, item, was_counts)
  require counts == was_counts + [now.positions.size]
  require if was_counts[ranges[item].start] < was_counts[ranges[item].end] {
    now.positions == was.positions + [item + 1]
      and now.ranges.size == was.ranges.size + 1
      and now.ranges[..was.ranges.size] == was.ranges
      and has_stops(was_counts, ranges[item], now.ranges[was.ranges.size])
  } else {
    now == was
  }

  claim now.are_counted(ranges, item + 1, counts)

  prove now.lie_within(item + 1)
  prove are_counts(counts, now.positions)
  prove every stop, range in now.ranges {
    has_stops(counts, ranges[now.positions[stop + 1] - 1], range)
  }

  prove every start in now.positions {
    if allows(ranges, start, item + 1) { now.positions.has(item + 1) }
  }
}

proof fn counts_rise(counts: [Int], positions: [Int], early: Int, late: Int) {
  require are_counts(counts, positions), 0 <= early <= late < counts.size

  claim counts[early] <= counts[late]

  if counts[late] < positions.size { prove positions[counts[late]] >= late }
}

proof fn all_are_counted(ranges: [Range], stops: Stops, counts: [Int]) {
  spec positions = stops.positions

  require are_starts(ranges), stops.are_counted(ranges, ranges.size, counts)

  claim stops.are_of(ranges)

  prove every stop, range in stops.ranges { 0 <= range.start < range.end <= stop + 1 } by {
    prove has_stops(counts, ranges[positions[stop + 1] - 1], range)
  }

  prove every later in 0..stops.ranges.size {
    every earlier in 0..later {
      stops.ranges[earlier].start <= stops.ranges[later].start
        and stops.ranges[earlier].end <= stops.ranges[later].end
    }
  } by {
    (early, late) = (ranges[positions[earlier + 1] - 1], ranges[positions[later + 1] - 1])
    prove has_stops(counts, early, stops.ranges[earlier])
      and has_stops(counts, late, stops.ranges[later])
    prove early.start <= late.start and early.end <= late.end
    counts_rise(counts, positions, early.start, late.start)
    counts_rise(counts, positions, early.end, late.end)
  }

  prove are_dense(stops.ranges)
  prove every end in 1..positions.size {
    every start in 0..positions.size {
      allows(stops.ranges, start, end) == allows(ranges, positions[start], positions[end])
    }
  } by {
    prove has_stops(counts, ranges[positions[end] - 1], stops.ranges[end - 1])
  }
}

// The terms of the claims about the stops, which are the positions that a cutting can reach.

part of search

spec fn is_rising(positions: [Int]) -> Bool {
  every later in 0..positions.size {
    every earlier in 0..later { positions[earlier] < positions[later] }
  }
}

// The stops rise from 0 to at most `last`, and each but the first has a range.
spec fn Stops.lie_within(self, last: Int) -> Bool {
  @positions.size == @ranges.size + 1
    and @positions[0] == 0
    and is_rising(@positions)
    and every position in @positions { position <= last }
}

// The stops allow the same stretches as the list does, and no stretch leads from one to elsewhere.
spec fn Stops.are_of(self, ranges: [Range]) -> Bool {
  opaque

  claim if result { @lie_within(ranges.size) and are_dense(@ranges) }

  @lie_within(ranges.size)
    and are_dense(@ranges)
    and (every end in 0..@positions.size {
      every start in 0..@positions.size {
        allows(@ranges, start, end) == allows(ranges, @positions[start], @positions[end])
      }
    })
    and every end in 0..ranges.size + 1 {
      every start in @positions {
        if allows(ranges, start, end) { @positions.has(end) }
      }
    }
}

// `counts` says how many stops there are before each position.
spec fn are_counts(counts: [Int], positions: [Int]) -> Bool {
  every position, count in counts {
    0 <= count <= positions.size
      and every stop in 0..positions.size { (stop < count) == (positions[stop] < position) }
  }
}

spec fn has_stops(counts: [Int], range: Range, stops: Range) -> Bool {
  0 <= range.start <= range.end < counts.size
    and stops.start == counts[range.start]
    and stops.end == counts[range.end]
    and stops.start < stops.end
}

// These are the stops of the first `done` items.
spec fn Stops.are_counted(self, ranges: [Range], done: Int, counts: [Int]) -> Bool {
  0 <= done <= ranges.size
    and counts.size == done + 2
    and @lie_within(done)
    and are_counts(counts, @positions)
    and (every stop, range in @ranges {
      has_stops(counts, ranges[@positions[stop + 1] - 1], range)
    })
    and every end in 0..done + 1 {
      every start in @positions {
        if allows(ranges, start, end) { @positions.has(end) }
      }
    }
}

// The two paths are the same, but `counted` counts in stops.
spec fn Stops.translates(self, counted: [Stretch], path: [Stretch]) -> Bool {
  counted.size == path.size and every at, stretch in counted {
    stretch.start < @positions.size
      and stretch.end < @positions.size
      and path[at].start == @positions[stretch.start]
      and path[at].end == @positions[stretch.end]
      and path[at].cost == stretch.cost
  }
}

spec fn Stops.stop_at(self, position: Size) -> Size {
  opaque

  require @positions.size <= Size.largest()
  claim if @positions.has(position) { result < @positions.size and @positions[result] == position }

  @positions.find(position) else 0
}

spec fn Stops.counted(self, path: [Stretch]) -> [Stretch] {
  require @positions.size <= Size.largest()

  path.map(it => Stretch { start: @stop_at(it.start), end: @stop_at(it.end), cost: it.cost })
}

spec fn Stops.span(self, ranges: [Range]) -> Bool {
  @are_of(ranges) and @positions[@ranges.size] == ranges.size
}

// `stop_cost` is `cost`, counted in stops.
spec fn Stops.share_prices<E>(
  self,
  cost: fn(Int, Size) -> Int? fails E,
  stop_cost: fn(Int, Size) -> Int? fails E,
) -> Bool {
  every end in 0..@positions.size {
    every start in 0..@positions.size {
      smawk.price_of(start, end, stop_cost)
        == smawk.price_of(@positions[start], @positions[end], cost)
    }
  }
}

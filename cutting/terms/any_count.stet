// The terms of the claims about a cutting with any number of stretches.

part of search

// The total at `end` by way of `start`.
spec fn offer<E>(
  arrivals: [Arrival],
  start: Int,
  end: Int,
  cost: fn(Int, Size) -> Int? fails E,
) -> Int {
  (if 0 <= start < arrivals.size { arrivals[start].cost } else { 0 }) + price(start, end, cost)
}

// Each arrival is by an allowed start before `limit`, and has its true total.
spec fn are_linked<E>(
  ranges: [Range],
  arrivals: [Arrival],
  limit: Int,
  cost: fn(Int, Size) -> Int? fails E,
) -> Bool {
  0 < arrivals.size <= ranges.size + 1 and arrivals[0].cost == 0 and every end in 1..arrivals.size {
    allows(ranges, arrivals[end].partner, end)
      and arrivals[end].partner < limit
      and arrivals[end].cost == offer(arrivals, arrivals[end].partner, end, cost)
      and is_bounded(arrivals[end].cost, end)
  }
}

// The end's arrival beats those by all of its starts before `limit`.
spec fn leads<E>(
  ranges: [Range],
  arrivals: [Arrival],
  end: Int,
  limit: Int,
  cost: fn(Int, Size) -> Int? fails E,
) -> Bool {
  0 <= end < arrivals.size and every start in 0..limit {
    if allows(ranges, start, end) {
      beats(arrivals[end], start, offer(arrivals, start, end, cost))
    }
  }
}

spec fn are_best<E>(
  ranges: [Range],
  arrivals: [Arrival],
  settled: Int,
  cost: fn(Int, Size) -> Int? fails E,
) -> Bool {
  every end in 1..settled { leads(ranges, arrivals, end, end, cost) }
}

spec data Progress { ranges: List<Range>, arrivals: List<Arrival>, base: Int, settled: Int }

// For this end, a start before `base` loses to the arrival that it has, or else to `base`.
spec fn Progress.has_lost<E>(
  self,
  start: Int,
  end: Int,
  cost: fn(Int, Size) -> Int? fails E,
) -> Bool {
  (0 <= end < @arrivals.size and beats(@arrivals[end], start, offer(@arrivals, start, end, cost)))
    or (allows(@ranges, @base, end)
      and offer(@arrivals, @base, end, cost) < offer(@arrivals, start, end, cost))
}

spec fn Progress.is_sound<E>(self, cost: fn(Int, Size) -> Int? fails E) -> Bool {
  opaque

  claim if result { 0 <= @base < @settled <= @arrivals.size <= @ranges.size + 1 }

  are_dense(@ranges)
    and 0 <= @base < @settled <= @arrivals.size <= @ranges.size + 1
    and are_linked(@ranges, @arrivals, @settled, cost)
    and (every end in @settled..@arrivals.size { @arrivals[end].partner < @base })
    and (@arrivals.size > @ranges.size or @ranges[@arrivals.size - 1].end > @base)
    and if is_uncrossed(@ranges, cost) {
      are_best(@ranges, @arrivals, @settled, cost) and every end in @settled..@ranges.size + 1 {
        every start in 0..@base {
          if allows(@ranges, start, end) { @has_lost(start, end, cost) }
        }
      }
    }
}

// Each of the ends may have one of the starts from `base` to `settled`.
spec fn Progress.can_search(self, ends: Range) -> Bool {
  @settled == ends.start
    and 1 <= ends.start < ends.end <= @ranges.size + 1
    and @base < @ranges[ends.start - 1].end
    and @ranges[ends.end - 2].start < @settled
}

spec fn Progress.block(self, ends: Range) -> Block {
  require 0 <= @base < @settled <= @arrivals.size <= Size.largest()

  Block {
    ranges: @ranges,
    ends,
    starts: Range { start: @base, end: @settled },
    arrivals: @arrivals[@base..@settled],
  }
}

spec fn is_merged(was: [Arrival], first_end: Int, found: [Arrival], now: [Arrival]) -> Bool {
  0 <= first_end <= was.size
    and now.size == max(was.size, first_end + found.size)
    and every end, arrival in now {
      if not (first_end <= end < first_end + found.size) {
        arrival == was[end]
      } else if end < was.size and was[end].cost <= found[end - first_end].cost {
        arrival == was[end]
      } else {
        arrival == found[end - first_end]
      }
    }
}

// The ends now have the best of all the settled starts, and no other arrival has changed.
spec fn Progress.has_searched<E>(
  self,
  ends: Range,
  arrivals: [Arrival],
  cost: fn(Int, Size) -> Int? fails E,
) -> Bool {
  opaque

  claim if result { ends.end <= arrivals.size <= @ranges.size + 1 }

  @is_sound(cost)
    and @can_search(ends)
    and arrivals.size == max(@arrivals.size, ends.end)
    and (every end in 0..@arrivals.size {
      smawk.is_in(end, ends) or arrivals[end] == @arrivals[end]
    })
    and are_linked(@ranges, arrivals, @settled, cost)
    and if is_uncrossed(@ranges, cost) {
      every end in 1..ends.end { leads(@ranges, arrivals, end, @settled, cost) }
    }
}

spec fn is_better_start<E>(
  ranges: [Range],
  arrivals: [Arrival],
  start: Int,
  end: Int,
  cost: fn(Int, Size) -> Int? fails E,
) -> Bool {
  allows(ranges, start, end)
    and end < arrivals.size
    and offer(arrivals, start, end, cost) < arrivals[end].cost
}

spec fn has_no_better_start<E>(
  ranges: [Range],
  ends: Range,
  arrivals: [Arrival],
  limit: Int,
  cost: fn(Int, Size) -> Int? fails E,
) -> Bool {
  every start in ends.start..limit {
    not is_better_start(ranges, arrivals, start, ends.end - 1, cost)
  }
}

spec fn can_trace(arrivals: [Arrival]) -> Bool {
  arrivals.size > 0 and every end in 1..arrivals.size {
    arrivals[end].partner < end
      and Int.min_value()
        <= arrivals[end].cost - arrivals[arrivals[end].partner].cost
        <= Int.max_value()
  }
}

spec fn is_solved<E>(
  ranges: [Range],
  arrivals: [Arrival],
  cost: fn(Int, Size) -> Int? fails E,
) -> Bool {
  arrivals.size == ranges.size + 1
    and are_linked(ranges, arrivals, arrivals.size, cost)
    and if is_uncrossed(ranges, cost) { are_best(ranges, arrivals, arrivals.size, cost) }
}

// The stretches are those by which their ends are reached.
spec fn is_trail(arrivals: [Arrival], from: Int, to: Int, path: [Stretch]) -> Bool {
  covers(from, to, path) and every stretch in path {
    stretch.start < stretch.end < arrivals.size
      and stretch.start == arrivals[stretch.end].partner
      and stretch.cost == arrivals[stretch.end].cost - arrivals[stretch.start].cost
  }
}

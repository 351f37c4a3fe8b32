// Why each round of `cut_freely` leaves the ends that it settles with their best arrivals, and why
// those lead back along the best cutting.

part of stretches

// The total at `end` by way of `start`.
spec fn offer<E>(
  arrivals: [Arrival],
  start: Int,
  end: Int,
  cost: fn(Int, Size) -> Int? fails E,
) -> Int {
  (if 0 <= start < arrivals.size { arrivals[start].cost } else { 0 }) + price(start, end, cost)
}

// Each arrival is by an allowed start before `limit`, and has its true total.
spec fn are_linked<E>(
  ranges: [Range],
  arrivals: [Arrival],
  limit: Int,
  cost: fn(Int, Size) -> Int? fails E,
) -> Bool {
  0 < arrivals.size <= ranges.size + 1 and arrivals[0].cost == 0 and every end in 1..arrivals.size {
    allows(ranges, arrivals[end].partner, end)
      and arrivals[end].partner < limit
      and arrivals[end].cost == offer(arrivals, arrivals[end].partner, end, cost)
      and is_bounded(arrivals[end].cost, end)
  }
}

// The end's arrival beats those by all of its starts before `limit`.
spec fn leads<E>(
  ranges: [Range],
  arrivals: [Arrival],
  end: Int,
  limit: Int,
  cost: fn(Int, Size) -> Int? fails E,
) -> Bool {
  0 <= end < arrivals.size and every start in 0..limit {
    if allows(ranges, start, end) {
      beats(arrivals[end], start, offer(arrivals, start, end, cost))
    }
  }
}

spec fn are_best<E>(
  ranges: [Range],
  arrivals: [Arrival],
  settled: Int,
  cost: fn(Int, Size) -> Int? fails E,
) -> Bool {
  every end in 1..settled { leads(ranges, arrivals, end, end, cost) }
}

spec data Progress { ranges: List<Range>, arrivals: List<Arrival>, base: Int, settled: Int }

// For this end, a start before `base` loses to the arrival that it has, or else to `base`.
spec fn Progress.has_lost<E>(
  self,
  start: Int,
  end: Int,
  cost: fn(Int, Size) -> Int? fails E,
) -> Bool {
  (0 <= end < @arrivals.size and beats(@arrivals[end], start, offer(@arrivals, start, end, cost)))
    or (allows(@ranges, @base, end)
      and offer(@arrivals, @base, end, cost) < offer(@arrivals, start, end, cost))
}

spec fn Progress.is_sound<E>(self, cost: fn(Int, Size) -> Int? fails E) -> Bool {
  opaque

  claim if result { 0 <= @base < @settled <= @arrivals.size <= @ranges.size + 1 }

  are_dense(@ranges)
    and 0 <= @base < @settled <= @arrivals.size <= @ranges.size + 1
    and are_linked(@ranges, @arrivals, @settled, cost)
    and (every end in @settled..@arrivals.size { @arrivals[end].partner < @base })
    and (@arrivals.size > @ranges.size or @ranges[@arrivals.size - 1].end > @base)
    and if is_uncrossed(@ranges, cost) {
      are_best(@ranges, @arrivals, @settled, cost) and every end in @settled..@ranges.size + 1 {
        every start in 0..@base {
          if allows(@ranges, start, end) { @has_lost(start, end, cost) }
        }
      }
    }
}

proof fn search_starts<E>(ranges: [Range], cost: fn(Int, Size) -> Int? fails E) {
  require are_dense(ranges)

  claim Progress { ranges, arrivals: [departure], base: 0, settled: 1 }.is_sound(cost)
}

proof fn end_is_settled<E>(now: Progress, cost: fn(Int, Size) -> Int? fails E) {
  require now.is_sound(cost), now.settled <= now.ranges.size
  require now.ranges[now.settled - 1].end <= now.base

  claim Progress { ..now, settled: now.settled + 1 }.is_sound(cost)
}

// Each of the ends may have one of the starts from `base` to `settled`.
spec fn Progress.can_search(self, ends: Range) -> Bool {
  @settled == ends.start
    and 1 <= ends.start < ends.end <= @ranges.size + 1
    and @base < @ranges[ends.start - 1].end
    and @ranges[ends.end - 2].start < @settled
}

spec fn Progress.block(self, ends: Range) -> Block {
  require 0 <= @base < @settled <= @arrivals.size <= Size.largest()

  Block {
    ranges: @ranges,
    ends,
    starts: Range { start: @base, end: @settled },
    arrivals: @arrivals[@base..@settled],
  }
}

proof fn round_starts<E>(now: Progress, ends: Range, cost: fn(Int, Size) -> Int? fails E) {
  require now.is_sound(cost), now.can_search(ends)

  claim now.block(ends).is_valid()
  claim now.ranges[ends.end - 2].start >= 0 and now.ranges[ends.end - 2].end < ends.end
}

spec fn is_merged(was: [Arrival], first_end: Int, found: [Arrival], now: [Arrival]) -> Bool {
  0 <= first_end <= was.size
    and now.size == max(was.size, first_end + found.size)
    and every end, arrival in now {
      if not (first_end <= end < first_end + found.size) {
        arrival == was[end]
      } else if end < was.size and was[end].cost <= found[end - first_end].cost {
        arrival == was[end]
      } else {
        arrival == found[end - first_end]
      }
    }
}

// The ends now have the best of all the settled starts, and no other arrival has changed.
spec fn Progress.has_searched<E>(
  self,
  ends: Range,
  arrivals: [Arrival],
  cost: fn(Int, Size) -> Int? fails E,
) -> Bool {
  opaque

  claim if result { ends.end <= arrivals.size <= @ranges.size + 1 }

  @is_sound(cost)
    and @can_search(ends)
    and arrivals.size == max(@arrivals.size, ends.end)
    and (every end in 0..@arrivals.size {
      smawk.is_in(end, ends) or arrivals[end] == @arrivals[end]
    })
    and are_linked(@ranges, arrivals, @settled, cost)
    and if is_uncrossed(@ranges, cost) {
      every end in 1..ends.end { leads(@ranges, arrivals, end, @settled, cost) }
    }
}

proof fn round_is_merged<E>(
  now: Progress,
  ends: Range,
  found: [Arrival],
  arrivals: [Arrival],
  cost: fn(Int, Size) -> Int? fails E,
) {
  spec block = now.block(ends)

  require now.is_sound(cost), now.can_search(ends), block.is_answered(found, cost)
  require is_merged(now.arrivals, ends.start, found, arrivals)

  claim now.has_searched(ends, arrivals, cost)

  prove every start in 0..now.settled { arrivals[start] == now.arrivals[start] }
  prove are_linked(now.ranges, arrivals, now.settled, cost)
  if is_uncrossed(now.ranges, cost) {
    prove every end in 1..ends.start { leads(now.ranges, arrivals, end, now.settled, cost) } by {
      prove leads(now.ranges, now.arrivals, end, end, cost)
    }

    prove every end in ends.start..ends.end {
      leads(now.ranges, arrivals, end, now.settled, cost)
    } by {
      prove every start in now.base..now.settled {
        if allows(now.ranges, start, end) {
          beats(found[end - ends.start], start, offer(now.arrivals, start, end, cost))
        }
      }

      prove every start in 0..now.base {
        if allows(now.ranges, start, end) {
          beats(arrivals[end], start, offer(arrivals, start, end, cost))
        }
      }
    }
  }
}

spec fn is_better_start<E>(
  ranges: [Range],
  arrivals: [Arrival],
  start: Int,
  end: Int,
  cost: fn(Int, Size) -> Int? fails E,
) -> Bool {
  allows(ranges, start, end)
    and end < arrivals.size
    and offer(arrivals, start, end, cost) < arrivals[end].cost
}

spec fn has_no_better_start<E>(
  ranges: [Range],
  ends: Range,
  arrivals: [Arrival],
  limit: Int,
  cost: fn(Int, Size) -> Int? fails E,
) -> Bool {
  every start in ends.start..limit {
    not is_better_start(ranges, arrivals, start, ends.end - 1, cost)
  }
}

// A new start that loses to the last end's start there loses to it for the earlier ends too.
proof fn new_starts_lose<E>(
  now: Progress,
  ends: Range,
  arrivals: [Arrival],
  limit: Int,
  cost: fn(Int, Size) -> Int? fails E,
) {
  spec (ranges, last) = (now.ranges, ends.end - 1)

  require now.has_searched(ends, arrivals, cost), is_uncrossed(ranges, cost)
  require has_no_better_start(ranges, ends, arrivals, limit, cost)

  claim every end in 1..ends.end { leads(ranges, arrivals, end, limit, cost) }

  prove every end in 1..ends.end { leads(ranges, arrivals, end, limit, cost) } by {
    prove every start in ends.start..limit {
      if allows(ranges, start, end) {
        beats(arrivals[end], start, offer(arrivals, start, end, cost))
      }
    } by {
      uncross(ranges, arrivals[last].partner, start, end, last, cost)
    }
  }
}

proof fn round_is_cut_short<E>(
  now: Progress,
  ends: Range,
  arrivals: [Arrival],
  better: Int,
  cost: fn(Int, Size) -> Int? fails E,
) {
  spec (ranges, last) = (now.ranges, ends.end - 1)
  spec next = Progress { ranges, arrivals, base: better, settled: better + 1 }

  require now.has_searched(ends, arrivals, cost), better >= ends.start
  require has_no_better_start(ranges, ends, arrivals, better, cost)
  require is_better_start(ranges, arrivals, better, last, cost)

  claim next.is_sound(cost)

  if arrivals.size <= ranges.size { ranges_rise(ranges, last, arrivals.size) }
  if is_uncrossed(ranges, cost) {
    new_starts_lose(now, ends, arrivals, better, cost)

    // The better start beats all the earlier ones at the last end, and keeps its lead after that.
    prove every end in better + 1..ranges.size + 1 {
      every start in 0..better {
        if allows(ranges, start, end) { next.has_lost(start, end, cost) }
      }
    } by {
      prove leads(ranges, arrivals, min(end, last), better, cost)
      if end > last { uncross(ranges, start, better, last, end, cost) }
    }
  }
}

proof fn round_is_finished<E>(
  now: Progress,
  ends: Range,
  arrivals: [Arrival],
  base: Int,
  cost: fn(Int, Size) -> Int? fails E,
) {
  spec ranges = now.ranges
  spec next = Progress { ranges, arrivals, base, settled: ends.end }

  require now.has_searched(ends, arrivals, cost)
  require has_no_better_start(ranges, ends, arrivals, ends.end, cost)
  require base == now.base
    or (base == now.settled and (ends.end > ranges.size or ranges[ends.end - 1].start >= base))

  claim next.is_sound(cost)

  if arrivals.size <= ranges.size {
    ranges_rise(ranges, ends.start, arrivals.size)
    ranges_rise(ranges, ends.end, arrivals.size)
  }

  if is_uncrossed(ranges, cost) {
    // So all of the round's ends are settled.
    new_starts_lose(now, ends, arrivals, ends.end, cost)
    prove every end in ends.end..ranges.size + 1 {
      every start in 0..base {
        if allows(ranges, start, end) { next.has_lost(start, end, cost) }
      }
    } by {
      prove base == now.base and now.has_lost(start, end, cost)
    }
  }
}

spec fn can_trace(arrivals: [Arrival]) -> Bool {
  arrivals.size > 0 and every end in 1..arrivals.size {
    arrivals[end].partner < end
      and Int.min_value()
        <= arrivals[end].cost - arrivals[arrivals[end].partner].cost
        <= Int.max_value()
  }
}

spec fn is_solved<E>(
  ranges: [Range],
  arrivals: [Arrival],
  cost: fn(Int, Size) -> Int? fails E,
) -> Bool {
  arrivals.size == ranges.size + 1
    and are_linked(ranges, arrivals, arrivals.size, cost)
    and if is_uncrossed(ranges, cost) { are_best(ranges, arrivals, arrivals.size, cost) }
}

proof fn search_ends<E>(done: Progress, cost: fn(Int, Size) -> Int? fails E) {
  require done.is_sound(cost), done.settled > done.ranges.size

  claim is_solved(done.ranges, done.arrivals, cost) and can_trace(done.arrivals)
}

// The stretches are those by which their ends are reached.
spec fn is_trail(arrivals: [Arrival], from: Int, to: Int, path: [Stretch]) -> Bool {
  covers(from, to, path) and every stretch in path {
    stretch.start < stretch.end < arrivals.size
      and stretch.start == arrivals[stretch.end].partner
      and stretch.cost == arrivals[stretch.end].cost - arrivals[stretch.start].cost
  }
}

proof fn trail_adds_up(arrivals: [Arrival], end: Int, path: [Stretch]) {
  require 0 <= end < arrivals.size, is_trail(arrivals, 0, end, path)
  decreases path.size

  claim total_of(path) == arrivals[end].cost - arrivals[0].cost

  if path.size > 0 {
    trail_adds_up(arrivals, path[path.size - 1].start, path[..path.size - 1])
  }
}

proof fn arrival_is_least<E>(
  ranges: [Range],
  arrivals: [Arrival],
  end: Int,
  rival: [Stretch],
  cost: fn(Int, Size) -> Int? fails E,
) {
  require is_solved(ranges, arrivals, cost), is_uncrossed(ranges, cost), 0 <= end < arrivals.size
  require is_cutting(ranges, 0, end, none, rival), is_priced(rival, cost)
  decreases rival.size

  claim arrivals[end].cost <= total_of(rival)

  if rival.size > 0 {
    arrival_is_least(ranges, arrivals, rival[rival.size - 1].start, rival[..rival.size - 1], cost)
  }
}

proof fn trail_wins<E>(
  ranges: [Range],
  arrivals: [Arrival],
  end: Int,
  path: [Stretch],
  rival: [Stretch],
  cost: fn(Int, Size) -> Int? fails E,
) {
  require is_solved(ranges, arrivals, cost), is_uncrossed(ranges, cost), 0 <= end < arrivals.size
  require is_trail(arrivals, 0, end, path)
  require is_cutting(ranges, 0, end, none, rival), is_priced(rival, cost)
  decreases path.size

  claim wins(path, rival)

  trail_adds_up(arrivals, end, path)
  if path.size > 0 and rival.size > 0 {
    (start, rest) = (rival[rival.size - 1].start, rival[..rival.size - 1])
    arrival_is_least(ranges, arrivals, start, rest, cost)
    prove leads(ranges, arrivals, end, end, cost)
    if start == path[path.size - 1].start {
      trail_wins(ranges, arrivals, start, path[..path.size - 1], rest, cost)
    }
  }
}

proof fn trail_is_answer<E>(
  ranges: [Range],
  arrivals: [Arrival],
  path: [Stretch],
  cost: fn(Int, Size) -> Int? fails E,
) {
  require is_solved(ranges, arrivals, cost), is_trail(arrivals, 0, ranges.size, path)

  claim is_answer(ranges, 0, ranges.size, none, path, cost)

  if is_uncrossed(ranges, cost) {
    prove every rival: List<Stretch> {
      if is_cutting(ranges, 0, ranges.size, none, rival) and is_priced(rival, cost) {
        wins(path, rival)
      }
    } by {
      trail_wins(ranges, arrivals, ranges.size, path, rival, cost)
    }
  }
}

// Why each round of `cut_freely` leaves the ends that it settles with their best arrivals, and why
// those lead back along the best cutting.

part of search

proof fn search_starts<E>(ranges: [Range], cost: fn(Int, Size) -> Int? fails E) {
  require are_dense(ranges)

  claim Progress { ranges, arrivals: [departure], base: 0, settled: 1 }.is_sound(cost)
}

proof fn end_is_settled<E>(now: Progress, cost: fn(Int, Size) -> Int? fails E) {
  require now.is_sound(cost), now.settled <= now.ranges.size
  require now.ranges[now.settled - 1].end <= now.base

  claim Progress { ..now, settled: now.settled + 1 }.is_sound(cost)
}

proof fn round_starts<E>(now: Progress, ends: Range, cost: fn(Int, Size) -> Int? fails E) {
  require now.is_sound(cost), now.can_search(ends)

  claim now.block(ends).is_valid()
  claim now.ranges[ends.end - 2].start >= 0 and now.ranges[ends.end - 2].end < ends.end
}

proof fn round_is_merged<E>(
  now: Progress,
  ends: Range,
  found: [Arrival],
  arrivals: [Arrival],
  cost: fn(Int, Size) -> Int? fails E,
) {
  spec block = now.block(ends)

  require now.is_sound(cost), now.can_search(ends), block.is_answered(found, cost)
  require is_merged(now.arrivals, ends.start, found, arrivals)

  claim now.has_searched(ends, arrivals, cost)

  prove every start in 0..now.settled { arrivals[start] == now.arrivals[start] }
  prove are_linked(now.ranges, arrivals, now.settled, cost)
  if is_uncrossed(now.ranges, cost) {
    prove every end in 1..ends.start { leads(now.ranges, arrivals, end, now.settled, cost) } by {
      prove leads(now.ranges, now.arrivals, end, end, cost)
    }

    prove every end in ends.start..ends.end {
      leads(now.ranges, arrivals, end, now.settled, cost)
    } by {
      prove every start in now.base..now.settled {
        if allows(now.ranges, start, end) {
          beats(found[end - ends.start], start, offer(now.arrivals, start, end, cost))
        }
      }

      prove every start in 0..now.base {
        if allows(now.ranges, start, end) {
          beats(arrivals[end], start, offer(arrivals, start, end, cost))
        }
      }
    }
  }
}

// A new start that loses to the last end's start there loses to it for the earlier ends too.
proof fn new_starts_lose<E>(
  now: Progress,
  ends: Range,
  arrivals: [Arrival],
  limit: Int,
  cost: fn(Int, Size) -> Int? fails E,
) {
  spec (ranges, last) = (now.ranges, ends.end - 1)

  require now.has_searched(ends, arrivals, cost), is_uncrossed(ranges, cost)
  require has_no_better_start(ranges, ends, arrivals, limit, cost)

  claim every end in 1..ends.end { leads(ranges, arrivals, end, limit, cost) }

  prove every end in 1..ends.end { leads(ranges, arrivals, end, limit, cost) } by {
    prove every start in ends.start..limit {
      if allows(ranges, start, end) {
        beats(arrivals[end], start, offer(arrivals, start, end, cost))
      }
    } by {
      uncross(ranges, arrivals[last].partner, start, end, last, cost)
    }
  }
}

proof fn round_is_cut_short<E>(
  now: Progress,
  ends: Range,
  arrivals: [Arrival],
  better: Int,
  cost: fn(Int, Size) -> Int? fails E,
) {
  spec (ranges, last) = (now.ranges, ends.end - 1)
  spec next = Progress { ranges, arrivals, base: better, settled: better + 1 }

  require now.has_searched(ends, arrivals, cost), better >= ends.start
  require has_no_better_start(ranges, ends, arrivals, better, cost)
  require is_better_start(ranges, arrivals, better, last, cost)

  claim next.is_sound(cost)

  if arrivals.size <= ranges.size { ranges_rise(ranges, last, arrivals.size) }
  if is_uncrossed(ranges, cost) {
    new_starts_lose(now, ends, arrivals, better, cost)

    // The better start beats all the earlier ones at the last end, and keeps its lead after that.
    prove every end in better + 1..ranges.size + 1 {
      every start in 0..better {
        if allows(ranges, start, end) { next.has_lost(start, end, cost) }
      }
    } by {
      prove leads(ranges, arrivals, min(end, last), better, cost)
      if end > last { uncross(ranges, start, better, last, end, cost) }
    }
  }
}

proof fn round_is_finished<E>(
  now: Progress,
  ends: Range,
  arrivals: [Arrival],
  base: Int,
  cost: fn(Int, Size) -> Int? fails E,
) {
  spec ranges = now.ranges
  spec next = Progress { ranges, arrivals, base, settled: ends.end }

  require now.has_searched(ends, arrivals, cost)
  require has_no_better_start(ranges, ends, arrivals, ends.end, cost)
  require base == now.base
    or (base == now.settled and (ends.end > ranges.size or ranges[ends.end - 1].start >= base))

  claim next.is_sound(cost)

  if arrivals.size <= ranges.size {
    ranges_rise(ranges, ends.start, arrivals.size)
    ranges_rise(ranges, ends.end, arrivals.size)
  }

  if is_uncrossed(ranges, cost) {
    // So all of the round's ends are settled.
    new_starts_lose(now, ends, arrivals, ends.end, cost)
    prove every end in ends.end..ranges.size + 1 {
      every start in 0..base {
        if allows(ranges, start, end) { next.has_lost(start, end, cost) }
      }
    } by {
      prove base == now.base and now.has_lost(start, end, cost)
    }
  }
}

proof fn search_ends<E>(done: Progress, cost: fn(Int, Size) -> Int? fails E) {
  require done.is_sound(cost), done.settled > done.ranges.size

  claim is_solved(done.ranges, done.arrivals, cost) and can_trace(done.arrivals)
}

proof fn trail_adds_up(arrivals: [Arrival], end: Int, path: [Stretch]) {
  require 0 <= end < arrivals.size, is_trail(arrivals, 0, end, path)
  decreases path.size

  claim total_of(path) == arrivals[end].cost - arrivals[0].cost

  if path.size > 0 {
    trail_adds_up(arrivals, path[path.size - 1].start, path[..path.size - 1])
  }
}

proof fn arrival_is_least<E>(
  ranges: [Range],
  arrivals: [Arrival],
  end: Int,
  rival: [Stretch],
  cost: fn(Int, Size) -> Int? fails E,
) {
  require is_solved(ranges, arrivals, cost), is_uncrossed(ranges, cost), 0 <= end < arrivals.size
  require is_cutting(ranges, 0, end, none, rival), is_priced(rival, cost)
  decreases rival.size

  claim arrivals[end].cost <= total_of(rival)

  if rival.size > 0 {
    arrival_is_least(ranges, arrivals, rival[rival.size - 1].start, rival[..rival.size - 1], cost)
  }
}

proof fn trail_wins<E>(
  ranges: [Range],
  arrivals: [Arrival],
  end: Int,
  path: [Stretch],
  rival: [Stretch],
  cost: fn(Int, Size) -> Int? fails E,
) {
  require is_solved(ranges, arrivals, cost), is_uncrossed(ranges, cost), 0 <= end < arrivals.size
  require is_trail(arrivals, 0, end, path)
  require is_cutting(ranges, 0, end, none, rival), is_priced(rival, cost)
  decreases path.size

  claim wins(path, rival)

  trail_adds_up(arrivals, end, path)
  if path.size > 0 and rival.size > 0 {
    (start, rest) = (rival[rival.size - 1].start, rival[..rival.size - 1])
    arrival_is_least(ranges, arrivals, start, rest, cost)
    prove leads(ranges, arrivals, end, end, cost)
    if start == path[path.size - 1].start {
      trail_wins(ranges, arrivals, start, path[..path.size - 1], rest, cost)
    }
  }
}

proof fn trail_is_answer<E>(
  ranges: [Range],
  arrivals: [Arrival],
  path: [Stretch],
  cost: fn(Int, Size) -> Int? fails E,
) {
  require is_solved(ranges, arrivals, cost), is_trail(arrivals, 0, ranges.size, path)

  claim is_answer(ranges, 0, ranges.size, none, path, cost)

  if is_uncrossed(ranges, cost) {
    prove every rival: List<Stretch> {
      if is_cutting(ranges, 0, ranges.size, none, rival) and is_priced(rival, cost) {
        wins(path, rival)
      }
    } by {
      trail_wins(ranges, arrivals, ranges.size, path, rival, cost)
    }
  }
}

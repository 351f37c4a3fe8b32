// The cheapest cutting with any number of stretches, by Galil and Park's method.
//
// An end can't serve as a start until its own total is settled. So each round gives the settled
// starts to as many of the next ends, and then settles those ends in turn, for as long as none of
// them is a better start. If one is, the round's starts have lost for good, which pays for the
// ends that it searched in vain.

part of search

fn cut_freely<proving, E>(ranges: [Range], cost: fn(Int, Size) -> Int? fails E) -> List<Stretch>
    fails E {
  proved require if proving > 0 { are_dense(ranges) }
  claim if proving > 0 { smawk.evaluate.calls.size <= 22 * ranges.size }
  claim if proving > 0 and succeeds { is_answer(ranges, 0, ranges.size, none, result, cost) }

  // The ends before `settled` have their best arrivals, and later ones the best that's been found.
  // The starts before `base` have nothing more to offer.
  var arrivals: List<Arrival> = [departure], base = 0, settled = 1
  arrivals.reserve_exact(ranges.size)
  proof if proving > 0 { search_starts(ranges, cost) }
  while settled <= ranges.size {
    spec now = Progress { ranges, arrivals, base, settled }

    decreases ranges.size + 1 - settled

    invariant if proving > 0 { now.is_sound(cost) }
    invariant if proving > 0 { smawk.evaluate.calls.size <= 11 * (base + settled - 1) }

    if ranges[settled - 1].end <= base {
      proof if proving > 0 { end_is_settled(now, cost) }
      settled += 1
      continue
    }

    starts = Range { start: base, end: settled }
    limit = min(2 * settled - base, ranges.size + 1)
    ends = Range {
      start: settled,
      end: first_end_past<proving>(ranges, starts, settled + 1, limit),
    }

    proof if proving > 0 { round_starts(now, ends, cost) }
    found = best_starts<proving>(ranges, ends, starts, arrivals[base..settled], cost)
    keep_better<proving>(edit arrivals, ends.start, found)
    proof if proving > 0 { round_is_merged(now, ends, found, arrivals, cost) }
    if first_better_start<proving>(ranges, ends, arrivals, cost) is some(start) {
      proof if proving > 0 { round_is_cut_short(now, ends, arrivals, start, cost) }
      (base, settled) = (start, start + 1)
    } else {
      // If the ends ran out before the starts did, no later one may have those starts.
      if ends.end < 2 * settled - base { base = settled }
      settled = ends.end
      proof if proving > 0 { round_is_finished(now, ends, arrivals, base, cost) }
    }
  }

  spec done = Progress { ranges, arrivals, base, settled }
  proof if proving > 0 { search_ends(done, cost) }
  path = trace_back<proving>(arrivals)
  proof if proving > 0 { trail_is_answer(ranges, arrivals, path, cost) }
  path
}

// An arrival that's there already has the earlier start, so it wins a tie.
fn keep_better<proving>(edit arrivals: List<Arrival>, first_end: Size, found: [Arrival]) {
  spec was = old arrivals

  proved require if proving > 0 { first_end <= arrivals.size }
  claim if proving > 0 { is_merged(was, first_end, found, arrivals) }

  for row, arrival in found {
    end = first_end + row
    if end == arrivals.size {
      arrivals.push(arrival)
    } else if arrival.cost < arrivals[end].cost {
      arrivals[end] = arrival
    }
  }
}

// Returns the first of `ends` that's a better start for the last of them than the one that has. A
// later start keeps its lead, so one that isn't better there isn't better for any of the others.
fn first_better_start<proving, E>(
  ranges: [Range],
  ends: Range,
  arrivals: [Arrival],
  cost: fn(Int, Size) -> Int? fails E,
) -> Size? fails E {
  proved require if proving > 0 {
    1 <= ends.start < ends.end <= arrivals.size <= ranges.size + 1
      and 0 <= ranges[ends.end - 2].start < ends.start
      and ranges[ends.end - 2].end < ends.end
  }

  claim if proving > 0 { smawk.evaluate.calls.size <= ends.end - ends.start }
  claim if proving > 0 and succeeds {
    has_no_better_start(ranges, ends, arrivals, result else ends.end, cost)
  }

  claim if succeeds and result is some(start) { start >= ends.start }
  claim if proving > 0 and succeeds and result is some(start) {
    is_better_start(ranges, arrivals, start, ends.end - 1, cost)
  }

  last = Size(ends.end - 1)
  for start in ends.start..ranges[last - 1].end {
    invariant if proving > 0 { smawk.evaluate.calls.size <= start - ends.start }
    invariant if proving > 0 { has_no_better_start(ranges, ends, arrivals, start, cost) }

    total = arrivals[start].cost + evaluate<proving>(ranges, start, last, cost)
    if total < arrivals[last].cost { return start }
  }

  none
}

// Returns the stretches by which the last end is reached.
fn trace_back<proving>(arrivals: [Arrival]) -> List<Stretch> {
  proved require if proving > 0 { can_trace(arrivals) }
  claim if proving > 0 { is_trail(arrivals, 0, arrivals.size - 1, result) }

  var found = List<Stretch>(), start = arrivals.size - 1
  for end in reverse 1..arrivals.size {
    invariant if proving > 0 {
      0 <= start < end and is_trail(arrivals, start, arrivals.size - 1, found.reversed())
    }

    if end != start { continue }
    start = arrivals[end].partner
    found.push(Stretch { start, end, cost: Int(arrivals[end].cost - arrivals[start].cost) })
  }

  found.reverse()
  found
}

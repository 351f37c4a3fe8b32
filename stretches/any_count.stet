// The cheapest cutting with any number of stretches, by Galil and Park's method.
//
// An end can't serve as a start until its own total is settled. So each round gives the settled
// starts to as many of the next ends, and then settles those ends in turn, for as long as none of
// them is a better start. If one is, the round's starts have lost for good, which pays for the
// ends that it searched in vain.

part of stretches

fn cut_freely<proving, E>(ranges: [Range], cost: fn(Int, Size) -> Int? fails E) -> List<Stretch>
    fails E {
  // The ends before `settled` have their best arrivals, and later ones the best that's been found.
  // The starts before `base` have nothing more to offer.
  var arrivals: List<Arrival> = [departure], base = 0, settled = 1
  arrivals.reserve_exact(ranges.size)
  while settled <= ranges.size {
    if ranges[settled - 1].end <= base {
      settled += 1
      continue
    }

    starts = Range { start: base, end: settled }
    limit = min(2 * settled - base, ranges.size + 1)
    ends = Range { start: settled, end: first_end_past(ranges, starts, settled, limit) }
    found = best_starts<proving>(ranges, ends, starts, arrivals[base..settled], cost)
    keep_better(edit arrivals, ends.start, found)
    if first_better_start<proving>(ranges, ends, arrivals, cost) is some(start) {
      (base, settled) = (start, start + 1)
    } else {
      // If the ends ran out before the starts did, no later one may have those starts.
      if ends.end < 2 * settled - base { base = settled }
      settled = ends.end
    }
  }

  trace_back(arrivals)
}

// An arrival that's there already has the earlier start, so it wins a tie.
fn keep_better(edit arrivals: List<Arrival>, first_end: Size, found: [Arrival]) {
  for row, arrival in found {
    end = first_end + row
    if end == arrivals.size {
      arrivals.push(arrival)
    } else if arrival.cost < arrivals[end].cost {
      arrivals[end] = arrival
    }
  }
}

// Returns the first of `ends` that's a better start for the last of them than the one that has. A
// later start keeps its lead, so one that isn't better there isn't better for any of the others.
fn first_better_start<proving, E>(
  ranges: [Range],
  ends: Range,
  arrivals: [Arrival],
  cost: fn(Int, Size) -> Int? fails E,
) -> Size? fails E {
  last = Size(ends.end - 1)
  for start in ends.start..ranges[last - 1].end {
    price = smawk.evaluate<proving, Int>(start, last, cost)
    if arrivals[start].cost + price < arrivals[last].cost { return start }
  }

  none
}

fn trace_back(arrivals: [Arrival]) -> List<Stretch> {
  var found = List<Stretch>(), end = arrivals.size - 1
  while end > 0 {
    start = arrivals[end].partner
    found.push(Stretch { start, end, cost: Int(arrivals[end].cost - arrivals[start].cost) })
    end = start
  }

  found.reverse()
  found
}

// The cheapest cutting with an exact number of stretches.
//
// Each stretch takes a search, from the ends that the one before can reach. Keeping every search's
// answers would take memory for each item in each stretch. So, as in Hirschberg's method, one pass
// finds only the middle cut, and then each side is cut by itself. That takes twice the searches.

part of stretches

fn can_cut(ranges: [Range], count: Int) -> Bool {
  var reached = Range { start: 0, end: 1 }
  for _ in 0..count {
    reached = next_ends(ranges, reached, ranges.size + 1)
    if reached.start == reached.end { return false }
  }

  reached.end == ranges.size + 1
}

// The ends before `limit` that may have one of `starts`.
fn next_ends(ranges: [Range], starts: Range, limit: Int) -> Range {
  first = 1 + ranges[..limit - 1].partition_point(range => range.end <= starts.start)
  Range { start: first, end: first_end_past<0>(ranges, starts, first, limit) }
}

// Cuts the items in from..to, which must have a cutting with that count.
fn cut_exactly<proving, E>(
  ranges: [Range],
  from: Size,
  to: Size,
  count: Size,
  cost: fn(Int, Size) -> Int? fails E,
) -> List<Stretch> fails E {
  decreases count

  if count <= 1 {
    return [Stretch { start: from, end: to, cost: evaluate<proving>(ranges, from, to, cost) }]
  }

  middle = find_middle<proving>(ranges, from, to, count, cost)
  cut_exactly<proving>(ranges, from, middle, count / 2, cost)
    + cut_exactly<proving>(ranges, middle, to, count - count / 2, cost)
}

// Returns where the cheapest cutting's first count / 2 stretches end.
fn find_middle<proving, E>(
  ranges: [Range],
  from: Size,
  to: Size,
  count: Size,
  cost: fn(Int, Size) -> Int? fails E,
) -> Size fails E {
  // Each start has its best arrival, and the middle cut that's on the way there.
  var starts = Range { start: from, end: from + 1 }
  var arrivals: List<Arrival> = [departure], middles: List<Size> = [from]
  for done in 0..count {
    // Each stretch that's still to come needs an item.
    left = count - done - 1
    ends = if left == 0 {
      Range { start: to, end: to + 1 }
    } else {
      next_ends(ranges, starts, to - left + 1)
    }

    arrivals = best_starts<proving>(ranges, ends, starts, arrivals, cost)
    middles = List.filled_by(arrivals.size, row => {
      if done < count / 2 {
        Size(ends.start + row)
      } else {
        middles[arrivals[row].partner - starts.start]
      }
    })

    starts = ends
  }

  middles[0]
}

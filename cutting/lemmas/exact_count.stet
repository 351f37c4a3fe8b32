// Why `find_middle` finds a cut of the best cutting, and why the best of each side make that one.

part of search

proof fn pass_starts<E>(now: Pass, cost: fn(Int, Size) -> Int? fails E) {
  require are_dense(now.ranges), now.piece.count > 1, now.piece.has_cutting(now.ranges)
  require now.windows.size == now.piece.count + 1
  require are_windows(now.ranges, now.piece, now.windows)
  require now.done == 0, now.starts.start == now.piece.from, now.starts.end == now.piece.from + 1
  require now.arrivals == [departure], now.middles == [now.piece.from]

  claim now.is_sound(cost)

  prove is_best(now.ranges, now.piece.from, now.piece.from, 0, [], cost)
}

proof fn step_starts<E>(now: Pass, ends: Range, cost: fn(Int, Size) -> Int? fails E) {
  spec next = Pass { ..now, done: now.done + 1, starts: ends }

  require now.is_sound(cost), now.done < now.piece.count
  require are_ends_of(now.ranges, now.starts, next.window(), ends)

  claim now.block(ends).is_valid() and next.is_laid_out()
  claim now.budget() + 7 * (ends.end - ends.start) + 3 * (now.starts.end - now.starts.start)
    <= next.budget()
  claim next.budget() <= 10 * (now.piece.count - 1) * (now.piece.to - now.piece.from)

  next_layer(now.ranges, now.piece.from, now.done, now.window(), now.starts, next.window(), ends)
}

// A rival is no cheaper before its last stretch than the arrival at that stretch's start.
proof fn rival_is_offered<E>(
  now: Pass,
  end: Int,
  rival: List<Stretch>,
  cost: fn(Int, Size) -> Int? fails E,
) {
  spec (start, rest) = (rival[now.done].start, rival[..now.done])

  require now.is_sound(cost),
    now.done < now.piece.count,
    is_uncrossed(now.ranges, cost),
    smawk.is_in(end, now.windows[now.piece.count - now.done - 1])
  require rival.size == now.done + 1,
    is_cutting(now.ranges, now.piece.from, end, none, rival),
    is_priced(rival, cost)

  claim smawk.is_in(start, now.starts)
    and now.arrivals[start - now.starts.start].cost <= total_of(rest)

  cutting_reaches(now.ranges, now.piece.from, start, rest)
  read_window(now.ranges, now.piece, now.windows, now.piece.count - now.done)
  at = start - now.starts.start
  prove every path: List<Stretch> {
    if now.is_way(at, path, cost) { now.arrivals[at].cost <= total_of(rest) }
  } by {
    best_wins(now.ranges, now.piece.from, start, now.done, path, rest, cost)
  }
}

proof fn best_wins<E>(
  ranges: [Range],
  from: Int,
  to: Int,
  count: Int?,
  path: [Stretch],
  rival: List<Stretch>,
  cost: fn(Int, Size) -> Int? fails E,
) {
  require is_best(ranges, from, to, count, path, cost), rival.size <= Size.max_items()
  require is_cutting(ranges, from, to, count, rival), is_priced(rival, cost)

  claim wins(path, rival)
}

proof fn way_goes_on<E>(
  now: Pass,
  next: Pass,
  at: Int,
  path: [Stretch],
  last: Stretch,
  cost: fn(Int, Size) -> Int? fails E,
) {
  spec (ranges, longer) = (now.ranges, path + [last])

  require now.leads_to(next, cost), 0 <= at < next.arrivals.size
  require last.start == next.arrivals[at].partner,
    last.end == next.starts.start + at,
    last.cost == price(last.start, last.end, cost)
  require now.is_way(last.start - now.starts.start, path, cost)

  claim next.has_way(at, cost)

  prove now.block(next.starts).is_answer(last.end, next.arrivals[at], cost)
  prove is_cutting(ranges, now.piece.from, last.end, next.done, longer) and is_priced(longer, cost)
  if is_uncrossed(ranges, cost) {
    prove every rival: List<Stretch> {
      if is_cutting(ranges, now.piece.from, last.end, next.done, rival) and is_priced(rival, cost) {
        wins(longer, rival)
      }
    } by {
      (start, rest) = (rival[now.done].start, rival[..now.done])
      rival_is_offered(now, last.end, rival, cost)
      if start == last.start {
        best_wins(ranges, now.piece.from, start, now.done, path, rest, cost)
      }
    }
  }
}

proof fn step_ends<E>(now: Pass, next: Pass, cost: fn(Int, Size) -> Int? fails E) {
  require now.leads_to(next, cost)

  claim next.is_sound(cost)

  prove every at, arrival in next.arrivals { next.has_way(at, cost) } by {
    (start, end) = (arrival.partner, next.starts.start + at)
    prove every path: List<Stretch> {
      if now.is_way(start - now.starts.start, path, cost) { next.has_way(at, cost) }
    } by {
      way_goes_on(now, next, at, path, Stretch { start, end, cost: price(start, end, cost) }, cost)
    }
  }
}

proof fn pass_ends<E>(now: Pass, cost: fn(Int, Size) -> Int? fails E) {
  spec (ranges, middle, half) = (now.ranges, now.middles[0], now.piece.left_count())

  require now.is_sound(cost), now.done == now.piece.count

  claim is_middle(ranges, now.piece, middle, cost)
  claim now.piece.can_halve(ranges, middle)

  prove every path: List<Stretch> {
    if now.is_way(0, path, cost) { now.piece.can_halve(ranges, middle) }
  } by {
    cutting_reaches(ranges, now.piece.from, middle, path[..half])
    cutting_reaches(ranges, middle, now.piece.to, path[half..])
  }
}

proof fn ties_join(
  left: [Stretch],
  right: [Stretch],
  rival_left: [Stretch],
  rival_right: [Stretch],
) {
  require right.size == rival_right.size, wins_tie(left, rival_left), wins_tie(right, rival_right)
  decreases right.size

  claim wins_tie(left + right, rival_left + rival_right)

  if right.size > 0 {
    last = right.size - 1
    if right[last].start == rival_right[last].start {
      ties_join(left, right[..last], rival_left, rival_right[..last])
    }
  }
}

proof fn ties_pass_on(first: [Stretch], second: [Stretch], third: [Stretch]) {
  spec last = first.size - 1

  require first.size == second.size == third.size, wins_tie(first, second), wins_tie(second, third)
  decreases first.size

  claim wins_tie(first, third)

  if last >= 0 and first[last].start == third[last].start {
    ties_pass_on(first[..last], second[..last], third[..last])
  }
}

proof fn halves_are_answer<E>(
  ranges: [Range],
  piece: Piece,
  middle: Int,
  left: [Stretch],
  right: [Stretch],
  cost: fn(Int, Size) -> Int? fails E,
) {
  spec (from, to, count) = (piece.from, piece.to, piece.count)
  spec (half, whole) = (piece.left_count(), left + right)

  require count > 1, is_middle(ranges, piece, middle, cost)
  require is_answer(ranges, from, middle, half, left, cost)
  require is_answer(ranges, middle, to, count - half, right, cost)

  claim is_answer(ranges, from, to, count, whole, cost)

  prove every best: List<Stretch> {
    if is_uncrossed(ranges, cost)
        and is_answer(ranges, from, to, count, best, cost)
        and cut_after(from, best, half) == middle {
      is_best(ranges, from, to, count, whole, cost)
    }
  } by {
    best_wins(ranges, from, middle, half, left, best[..half], cost)
    best_wins(ranges, middle, to, count - half, right, best[half..], cost)
    prove best == best[..half] + best[half..]
    if total_of(whole) == total_of(best) { ties_join(left, right, best[..half], best[half..]) }
    prove every rival: List<Stretch> {
      if is_cutting(ranges, from, to, count, rival) and is_priced(rival, cost) {
        wins(whole, rival)
      }
    } by {
      if total_of(whole) == total_of(rival) { ties_pass_on(whole, best, rival) }
    }
  }
}

// Each side has at most half of the searches, and between them they have the items once.
proof fn halves_fit_limit(count: Int, left: Int, right: Int) {
  spec half = count / 2

  require count > 1, left >= 0, right >= 0

  claim 0 <= 20 * (half - 1) * left <= 10 * (count - 1) * left
  claim 0 <= 20 * (count - half - 1) * right <= 10 * (count - 1) * right
}

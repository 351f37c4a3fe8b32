// Why `find_middle` finds a cut of the best cutting, and why the best of each side make that one.

part of stretches

// Where the first `count` stretches end.
spec fn cut_after(from: Int, path: [Stretch], count: Int) -> Int {
  if 0 < count <= path.size { path[count - 1].end } else { from }
}

// The state of `find_middle` after `done` stretches.
spec data Pass {
  ranges: List<Range>,
  from: Int,
  to: Int,
  count: Size,
  windows: List<Range>,
  done: Size,
  starts: Range,
  arrivals: List<Arrival>,
  middles: List<Int>,
}

// The first search has one start, and the last has one end, so together they count as one.
spec fn Pass.budget(self) -> Int {
  if @done == 0 { return 0 }
  if @done == @count { return 10 * (@count - 1) * (@to - @from) }
  10 * (@done - 1) * (@to - @from) + 7 * (@to - @from) - 4
}

spec fn Pass.window(self) -> Range {
  require @done <= @count < @windows.size

  @windows[@count - @done]
}

// The path is the answer for one of the starts, and has its total and its middle cut.
spec fn Pass.is_way<E>(
  self,
  at: Int,
  path: [Stretch],
  cost: fn(Int, Size) -> Int? fails E,
) -> Bool {
  0 <= at < @arrivals.size == @middles.size
    and is_answer(@ranges, @from, @starts.start + at, @done, path, cost)
    and total_of(path) == @arrivals[at].cost
    and cut_after(@from, path, min(@done, @count / 2)) == @middles[at]
}

spec fn Pass.has_way<E>(self, at: Int, cost: fn(Int, Size) -> Int? fails E) -> Bool {
  opaque

  any path: List<Stretch> { @is_way(at, path, cost) }
}

spec fn Pass.is_laid_out(self) -> Bool {
  are_dense(@ranges)
    and @done <= @count
    and @count > 1
    and reaches(@ranges, @from, @to, @count)
    and @windows.size == @count + 1
    and are_windows(@ranges, @from, @to, @count, @windows)
    and @from + @done <= @starts.start < @starts.end <= @to - (@count - @done) + 1
    and (@done > 0 or @starts.end == @from + 1)
    and (@done < @count or @starts.start == @to)
    and is_layer(@ranges, @from, @done, @window(), @starts)
}

spec fn Pass.is_sound<E>(self, cost: fn(Int, Size) -> Int? fails E) -> Bool {
  @is_laid_out()
    and @middles.size == @arrivals.size == @starts.end - @starts.start
    and every at, arrival in @arrivals {
      is_bounded(arrival.cost, @starts.start + at) and @has_way(at, cost)
    }
}

proof fn pass_starts<E>(now: Pass, cost: fn(Int, Size) -> Int? fails E) {
  require are_dense(now.ranges), now.count > 1, reaches(now.ranges, now.from, now.to, now.count)
  require now.windows.size == now.count + 1
  require are_windows(now.ranges, now.from, now.to, now.count, now.windows)
  require now.done == 0, now.starts.start == now.from, now.starts.end == now.from + 1
  require now.arrivals == [departure], now.middles == [now.from]

  claim now.is_sound(cost)

  prove is_best(now.ranges, now.from, now.from, 0, [], cost)
}

spec fn Pass.block(self, ends: Range) -> Block {
  Block { ranges: @ranges, ends, starts: @starts, arrivals: @arrivals }
}

proof fn step_starts<E>(now: Pass, ends: Range, cost: fn(Int, Size) -> Int? fails E) {
  spec next = Pass { ..now, done: now.done + 1, starts: ends }

  require now.is_sound(cost), now.done < now.count
  require are_ends_of(now.ranges, now.starts, next.window(), ends)

  claim now.block(ends).is_valid() and next.is_laid_out()
  claim now.budget() + 7 * (ends.end - ends.start) + 3 * (now.starts.end - now.starts.start)
    <= next.budget()
  claim next.budget() <= 10 * (now.count - 1) * (now.to - now.from)

  next_layer(now.ranges, now.from, now.done, now.window(), now.starts, next.window(), ends)
}

// A rival is no cheaper before its last stretch than the arrival at that stretch's start.
proof fn rival_is_offered<E>(
  now: Pass,
  end: Int,
  rival: List<Stretch>,
  cost: fn(Int, Size) -> Int? fails E,
) {
  spec (start, rest) = (rival[now.done].start, rival[..now.done])

  require now.is_sound(cost),
    now.done < now.count,
    is_uncrossed(now.ranges, cost),
    smawk.is_in(end, now.windows[now.count - now.done - 1])
  require rival.size == now.done + 1,
    is_cutting(now.ranges, now.from, end, none, rival),
    is_priced(rival, cost)

  claim smawk.is_in(start, now.starts)
    and now.arrivals[start - now.starts.start].cost <= total_of(rest)

  cutting_reaches(now.ranges, now.from, start, rest)
  read_window(now.ranges, now.from, now.to, now.count, now.windows, now.count - now.done)
  at = start - now.starts.start
  prove every path: List<Stretch> {
    if now.is_way(at, path, cost) { now.arrivals[at].cost <= total_of(rest) }
  } by {
    best_wins(now.ranges, now.from, start, now.done, path, rest, cost)
  }
}

proof fn best_wins<E>(
  ranges: [Range],
  from: Int,
  to: Int,
  count: Int?,
  path: [Stretch],
  rival: List<Stretch>,
  cost: fn(Int, Size) -> Int? fails E,
) {
  require is_best(ranges, from, to, count, path, cost), rival.size <= Size.max_items()
  require is_cutting(ranges, from, to, count, rival), is_priced(rival, cost)

  claim wins(path, rival)
}

// The next pass has the block's answers, each with the middle cut of the start that it chose.
spec fn Pass.leads_to<E>(self, next: Pass, cost: fn(Int, Size) -> Int? fails E) -> Bool {
  @is_sound(cost)
    and next.is_laid_out()
    and (next.ranges == @ranges and next.from == @from and next.to == @to and next.count == @count)
    and next.windows == @windows
    and next.done == @done + 1
    and @block(next.starts).is_answered(next.arrivals, cost)
    and next.middles.size == next.arrivals.size
    and every at, middle in next.middles {
      middle
        == if @done < @count / 2 {
          next.starts.start + at
        } else {
          @middles[next.arrivals[at].partner - @starts.start]
        }
    }
}

proof fn way_goes_on<E>(
  now: Pass,
  next: Pass,
  at: Int,
  path: [Stretch],
  last: Stretch,
  cost: fn(Int, Size) -> Int? fails E,
) {
  spec (ranges, longer) = (now.ranges, path + [last])

  require now.leads_to(next, cost), 0 <= at < next.arrivals.size
  require last.start == next.arrivals[at].partner,
    last.end == next.starts.start + at,
    last.cost == price(last.start, last.end, cost)
  require now.is_way(last.start - now.starts.start, path, cost)

  claim next.has_way(at, cost)

  prove now.block(next.starts).is_answer(last.end, next.arrivals[at], cost)
  prove is_cutting(ranges, now.from, last.end, next.done, longer) and is_priced(longer, cost)
  if is_uncrossed(ranges, cost) {
    prove every rival: List<Stretch> {
      if is_cutting(ranges, now.from, last.end, next.done, rival) and is_priced(rival, cost) {
        wins(longer, rival)
      }
    } by {
      (start, rest) = (rival[now.done].start, rival[..now.done])
      rival_is_offered(now, last.end, rival, cost)
      if start == last.start {
        best_wins(ranges, now.from, start, now.done, path, rest, cost)
      }
    }
  }
}

proof fn step_ends<E>(now: Pass, next: Pass, cost: fn(Int, Size) -> Int? fails E) {
  require now.leads_to(next, cost)

  claim next.is_sound(cost)

  prove every at, arrival in next.arrivals { next.has_way(at, cost) } by {
    (start, end) = (arrival.partner, next.starts.start + at)
    prove every path: List<Stretch> {
      if now.is_way(start - now.starts.start, path, cost) { next.has_way(at, cost) }
    } by {
      way_goes_on(now, next, at, path, Stretch { start, end, cost: price(start, end, cost) }, cost)
    }
  }
}

// An answer has a cut there, after half of its stretches.
spec fn is_middle<E>(
  ranges: [Range],
  from: Int,
  middle: Int,
  to: Int,
  count: Size,
  cost: fn(Int, Size) -> Int? fails E,
) -> Bool {
  opaque

  any path: List<Stretch> {
    is_answer(ranges, from, to, count, path, cost) and cut_after(from, path, count / 2) == middle
  }
}

proof fn pass_ends<E>(now: Pass, cost: fn(Int, Size) -> Int? fails E) {
  spec (ranges, middle, half) = (now.ranges, now.middles[0], now.count / 2)

  require now.is_sound(cost), now.done == now.count

  claim is_middle(ranges, now.from, middle, now.to, now.count, cost)
  claim reaches(ranges, now.from, middle, half)
    and reaches(ranges, middle, now.to, now.count - half)

  prove every path: List<Stretch> {
    if now.is_way(0, path, cost) {
      reaches(ranges, now.from, middle, half) and reaches(ranges, middle, now.to, now.count - half)
    }
  } by {
    cutting_reaches(ranges, now.from, middle, path[..half])
    cutting_reaches(ranges, middle, now.to, path[half..])
  }
}

proof fn ties_join(
  left: [Stretch],
  right: [Stretch],
  rival_left: [Stretch],
  rival_right: [Stretch],
) {
  require right.size == rival_right.size, wins_tie(left, rival_left), wins_tie(right, rival_right)
  decreases right.size

  claim wins_tie(left + right, rival_left + rival_right)

  if right.size > 0 {
    last = right.size - 1
    if right[last].start == rival_right[last].start {
      ties_join(left, right[..last], rival_left, rival_right[..last])
    }
  }
}

proof fn ties_pass_on(first: [Stretch], second: [Stretch], third: [Stretch]) {
  spec last = first.size - 1

  require first.size == second.size == third.size, wins_tie(first, second), wins_tie(second, third)
  decreases first.size

  claim wins_tie(first, third)

  if last >= 0 and first[last].start == third[last].start {
    ties_pass_on(first[..last], second[..last], third[..last])
  }
}

proof fn halves_are_answer<E>(
  ranges: [Range],
  from: Int,
  middle: Int,
  to: Int,
  count: Size,
  left: [Stretch],
  right: [Stretch],
  cost: fn(Int, Size) -> Int? fails E,
) {
  spec (half, whole) = (count / 2, left + right)

  require count > 1, is_middle(ranges, from, middle, to, count, cost)
  require is_answer(ranges, from, middle, half, left, cost)
  require is_answer(ranges, middle, to, count - half, right, cost)

  claim is_answer(ranges, from, to, count, whole, cost)

  prove every best: List<Stretch> {
    if is_uncrossed(ranges, cost)
        and is_answer(ranges, from, to, count, best, cost)
        and cut_after(from, best, half) == middle {
      is_best(ranges, from, to, count, whole, cost)
    }
  } by {
    best_wins(ranges, from, middle, half, left, best[..half], cost)
    best_wins(ranges, middle, to, count - half, right, best[half..], cost)
    prove best == best[..half] + best[half..]
    if total_of(whole) == total_of(best) { ties_join(left, right, best[..half], best[half..]) }
    prove every rival: List<Stretch> {
      if is_cutting(ranges, from, to, count, rival) and is_priced(rival, cost) {
        wins(whole, rival)
      }
    } by {
      if total_of(whole) == total_of(rival) { ties_pass_on(whole, best, rival) }
    }
  }
}

// Each side has at most half of the searches, and between them they have the items once.
proof fn halves_fit_limit(count: Int, left: Int, right: Int) {
  spec half = count / 2

  require count > 1, left >= 0, right >= 0

  claim 0 <= 20 * (half - 1) * left <= 10 * (count - 1) * left
  claim 0 <= 20 * (count - half - 1) * right <= 10 * (count - 1) * right
}

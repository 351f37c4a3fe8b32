// The terms of the search's claims. Those in promises.stet say much the same, but are kept apart,
// so that one slip can't change both.

part of search

pub spec fn allows(ranges: [Range], start: Int, end: Int) -> Bool {
  0 <= start < end <= ranges.size and ranges[end - 1].start <= start < ranges[end - 1].end
}

pub spec fn has_price<E>(start: Int, end: Int, cost: fn(Int, Size) -> Int? fails E) -> Bool {
  opaque

  smawk.price_of(start, end, cost) is not none
}

pub spec fn price<E>(start: Int, end: Int, cost: fn(Int, Size) -> Int? fails E) -> Int {
  opaque

  claim Int.min_value() <= result <= Int.max_value()

  smawk.price_of(start, end, cost) else 0
}

// The allowed stretches can all be priced, and meet the condition.
pub spec fn is_uncrossed<E>(ranges: [Range], cost: fn(Int, Size) -> Int? fails E) -> Bool {
  opaque

  (every end in 0..ranges.size + 1 {
    every start in 0..end {
      if allows(ranges, start, end) { has_price(start, end, cost) }
    }
  })
    and every d in 0..ranges.size + 1 {
      every c in 0..d {
        every b in 0..c {
          every a in 0..b {
            if allows(ranges, a, c)
                and allows(ranges, b, d)
                and allows(ranges, a, d)
                and allows(ranges, b, c) {
              price(a, c, cost) + price(b, d, cost) <= price(a, d, cost) + price(b, c, cost)
            }
          }
        }
      }
    }
}

// The ranges are in bounds, and those that aren't empty move forward.
pub spec fn are_starts(ranges: [Range]) -> Bool {
  are_forward(ranges) and every item, range in ranges { 0 <= range.start <= range.end <= item + 1 }
}

// The stretches cover from..to, in order.
pub spec fn covers(from: Int, to: Int, path: [Stretch]) -> Bool {
  if path.size == 0 { return from == to }
  path[0].start == from
    and path[path.size - 1].end == to
    and every at in 1..path.size { path[at].start == path[at - 1].end }
}

// They're also allowed, and there are that many, if there's a count.
pub spec fn is_cutting(ranges: [Range], from: Int, to: Int, count: Int?, path: [Stretch]) -> Bool {
  covers(from, to, path)
    and (if count is some(exact) { path.size == exact })
    and every stretch in path { allows(ranges, stretch.start, stretch.end) }
}

pub spec fn is_priced<E>(path: [Stretch], cost: fn(Int, Size) -> Int? fails E) -> Bool {
  every stretch in path { stretch.cost == price(stretch.start, stretch.end, cost) }
}

pub spec fn total_of(path: [Stretch]) -> Int { path.sum(stretch => stretch.cost) }

// Its last stretch starts earlier than the rival's. If they tie, the ones before decide, and so on.
pub spec fn wins_tie(path: [Stretch], rival: [Stretch]) -> Bool {
  if path.size == 0 or rival.size == 0 { return true }
  (own, other) = (path[path.size - 1].start, rival[rival.size - 1].start)
  own < other or (own == other and wins_tie(path[..path.size - 1], rival[..rival.size - 1]))
}

// Trying them all wouldn't choose the rival over it.
pub spec fn wins(path: [Stretch], rival: [Stretch]) -> Bool {
  total_of(path) < total_of(rival) or (total_of(path) == total_of(rival) and wins_tie(path, rival))
}

pub spec fn is_best<E>(
  ranges: [Range],
  from: Int,
  to: Int,
  count: Int?,
  path: [Stretch],
  cost: fn(Int, Size) -> Int? fails E,
) -> Bool {
  opaque

  every rival: List<Stretch> {
    if is_cutting(ranges, from, to, count, rival) and is_priced(rival, cost) { wins(path, rival) }
  }
}

// It's an allowed cutting at its true costs, and under the condition it's the best.
pub spec fn is_answer<E>(
  ranges: [Range],
  from: Int,
  to: Int,
  count: Int?,
  path: [Stretch],
  cost: fn(Int, Size) -> Int? fails E,
) -> Bool {
  is_cutting(ranges, from, to, count, path)
    and is_priced(path, cost)
    and if is_uncrossed(ranges, cost) { is_best(ranges, from, to, count, path, cost) }
}

pub spec fn has_no_cutting(ranges: [Range], count: Int?) -> Bool {
  opaque

  every path: List<Stretch> { not is_cutting(ranges, 0, ranges.size, count, path) }
}

pub spec fn is_outcome<E>(
  ranges: [Range],
  count: Int?,
  found: List<Stretch>?,
  cost: fn(Int, Size) -> Int? fails E,
) -> Bool {
  if found is some(path) {
    is_answer(ranges, 0, ranges.size, count, path, cost)
  } else {
    has_no_cutting(ranges, count)
  }
}

// The most evaluations that a cutting may take.
spec fn evaluation_limit(size: Int, count: Int?) -> Int {
  if count is some(exact) { 20 * exact * size } else { 22 * size }
}

// The ranges of a list in which every position is a stop.
spec fn are_dense(ranges: [Range]) -> Bool {
  opaque

  claim if result { ranges.size <= Size.max_items() }

  ranges.size <= Size.max_items()
    and smawk.moves_forward(ranges)
    and every item, range in ranges { 0 <= range.start < range.end <= item + 1 }
}

// Up to `end` there are at most that many stretches, and each costs an Int.
spec fn is_bounded(total: Int, end: Int) -> Bool { -(1 << 63) * end <= total <= (1 << 63) * end }

// The arrival is cheaper than this total by way of `start`, or it ties and doesn't start later.
spec fn beats(arrival: Arrival, start: Int, total: Int) -> Bool {
  arrival.cost < total or (arrival.cost == total and arrival.partner <= start)
}

// Some ends, the starts that they may choose from, and the way to reach each of those.
spec data Block { ranges: List<Range>, ends: Range, starts: Range, arrivals: List<Arrival> }

spec fn Block.is_valid(self) -> Bool {
  are_dense(@ranges)
    and 1 <= @ends.start < @ends.end <= @ranges.size + 1
    and 0 <= @starts.start < @starts.end <= @ranges.size + 1
    and @starts.start < @ranges[@ends.start - 1].end
    and @ranges[@ends.end - 2].start < @starts.end
    and @arrivals.size == @starts.end - @starts.start
    and every at, arrival in @arrivals { is_bounded(arrival.cost, @starts.start + at) }
}

spec fn Block.offer<E>(self, start: Int, end: Int, cost: fn(Int, Size) -> Int? fails E) -> Int {
  at = start - @starts.start
  (if 0 <= at < @arrivals.size { @arrivals[at].cost } else { 0 }) + price(start, end, cost)
}

// The arrival is by an allowed start, and under the condition it's by the best.
spec fn Block.is_answer<E>(
  self,
  end: Int,
  arrival: Arrival,
  cost: fn(Int, Size) -> Int? fails E,
) -> Bool {
  smawk.is_in(arrival.partner, @starts)
    and allows(@ranges, arrival.partner, end)
    and arrival.cost == @offer(arrival.partner, end, cost)
    and is_bounded(arrival.cost, end)
    and if is_uncrossed(@ranges, cost) {
      every start in @starts.start..@starts.end {
        if allows(@ranges, start, end) { beats(arrival, start, @offer(start, end, cost)) }
      }
    }
}

spec fn Block.is_answered<E>(self, found: [Arrival], cost: fn(Int, Size) -> Int? fails E) -> Bool {
  found.size == @ends.end - @ends.start
    and every row, arrival in found { @is_answer(@ends.start + row, arrival, cost) }
}

spec fn Block.model(self) -> smawk.Model {
  require @is_valid()

  smawk.Model { columns: @starts, ranges: @ranges[@ends.start - 1..@ends.end - 1] }
}

// `total` gives each of the block's pairs its offer.
spec fn Block.is_totaled<E>(
  self,
  cost: fn(Int, Size) -> Int? fails E,
  total: fn(Int, Size) -> i128? fails E,
) -> Bool {
  every row in 0..@ends.end - @ends.start {
    every start in @starts.start..@starts.end {
      if smawk.price_of(row, start, total) is some(sum) {
        sum == @offer(start, @ends.start + row, cost)
      } else {
        not has_price(start, @ends.start + row, cost)
      }
    }
  }
}

// The terms of what the cuttings promise. They use a table of prices, which can stand for any cost
// function.

import ../../best_partners { Cutting, Range, Stretch, are_forward }
import ../../smawk/smawk
import ../search { total_of, wins }

pub data Prices { by_end: List<List<Int>> }

pub spec fn Prices.cost(self, start: Int, end: Int) -> Int { @by_end.get(end)?.get(start) else 0 }

// The function gives these prices for a list of this size.
pub spec fn Prices.are_from<E>(self, size: Int, cost: fn(Int, Size) -> Int? fails E) -> Bool {
  every end in 0..size + 1 {
    every start in 0..end { smawk.price_of(start, end, cost) == @cost(start, end) }
  }
}

// The ranges that allow every stretch.
pub spec fn unlimited(size: Int) -> [Range] {
  require size <= Size.largest()

  range_list(0, size).map(item => Range { start: 0, end: item + 1 })
}

// The stretch isn't empty, and starts in the range of its last item.
pub spec fn is_allowed(ranges: [Range], start: Int, end: Int) -> Bool {
  0 <= start < end <= ranges.size and ranges[end - 1].start <= start < ranges[end - 1].end
}

// Each stretch starts where the one before ends, so that they cover every item once. They keep to
// the ranges and the count.
pub spec fn fits(ranges: [Range], count: Int?, cut: [Stretch]) -> Bool {
  (if count is some(exact) { cut.size == exact })
    and (if cut.size == 0 {
      ranges.size == 0
    } else {
      cut[0].start == 0 and cut[cut.size - 1].end == ranges.size
    })
    and (every at in 1..cut.size { cut[at].start == cut[at - 1].end })
    and every stretch in cut { is_allowed(ranges, stretch.start, stretch.end) }
}

pub spec fn Prices.are_shown(self, cut: [Stretch]) -> Bool {
  every stretch in cut { stretch.cost == @cost(stretch.start, stretch.end) }
}

pub spec fn Prices.are_uncrossed(self, ranges: [Range]) -> Bool {
  every d in 0..ranges.size + 1 {
    every c in 0..d {
      every b in 0..c {
        every a in 0..b {
          if is_allowed(ranges, a, c)
              and is_allowed(ranges, b, d)
              and is_allowed(ranges, a, d)
              and is_allowed(ranges, b, c) {
            @cost(a, c) + @cost(b, d) <= @cost(a, d) + @cost(b, c)
          }
        }
      }
    }
  }
}

// The cutting is allowed, at its true costs. Under the condition, it's also cheaper than every
// other that is, or else wins the tie.
pub spec fn Prices.is_answer(self, ranges: [Range], count: Int?, cut: [Stretch]) -> Bool {
  opaque

  fits(ranges, count, cut)
    and @are_shown(cut)
    and if @are_uncrossed(ranges) {
      every other: List<Stretch> {
        if fits(ranges, count, other) and @are_shown(other) { wins(cut, other) }
      }
    }
}

pub spec fn has_none(ranges: [Range], count: Int?) -> Bool {
  opaque

  every cut: List<Stretch> { not fits(ranges, count, cut) }
}

pub spec fn Prices.is_outcome(self, ranges: [Range], count: Int?, found: Cutting?) -> Bool {
  opaque

  if found is some(cutting) {
    @is_answer(ranges, count, cutting.stretches) and cutting.total == total_of(cutting.stretches)
  } else {
    has_none(ranges, count)
  }
}

pub spec fn Prices.overflow(self, ranges: [Range], count: Int?) -> Bool {
  opaque

  any cut: List<Stretch> { @is_answer(ranges, count, cut) and not is_int(total_of(cut)) }
}

pub spec fn is_int(total: Int) -> Bool { Int.min_value() <= total <= Int.max_value() }

pub spec fn are_numbers(size: Int, count: Int?) -> Bool { size >= 0 and (count else 0) >= 0 }

pub spec fn are_starts(size: Int, ranges: [Range]) -> Bool {
  ranges.size == size
    and (every item, range in ranges { 0 <= range.start <= range.end <= item + 1 })
    and are_forward(ranges)
}

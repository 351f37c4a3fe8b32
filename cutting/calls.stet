// The calls that cut one list into its cheapest stretches.

part of best_partners

// The items from `start` up to, but not including, `end`, and what they cost as one stretch.
pub data Stretch { start: Size, end: Size, cost: Int }

// Stretches that cover a list, in order, and the sum of their costs.
pub data Cutting { stretches: List<Stretch>, total: Int }

// - `wrong_range_count` has the number of ranges, and then the number of items.
// - `out_of_bounds` has the first item whose range is reversed, or reaches outside the items up to
//   it.
// - `backward` has the first item whose range moves backward from the last one that isn't empty.
// - `overflow` means that the cutting's total doesn't fit in an Int.
pub type BadCutting =
  | negative_size
  | negative_count
  | wrong_range_count(Size, Int)
  | out_of_bounds(Size)
  | backward(Size)
  | overflow

BadCutting is Shown {
  fn text(self) -> Text {
    match self {
      :negative_size => "the number of items can't be negative"
      :negative_count => "the number of stretches can't be negative"
      :wrong_range_count(ranges, items) =>
        "expected {items.with_noun("range", "ranges")}, but got {ranges}"
      :out_of_bounds(item) => "the range of item {item} must have 0 <= start <= end <= item + 1"
      :backward(item) => "the range of item {item} moves backward"
      :overflow => "the cutting's total doesn't fit in an Int"
    }
  }
}

// Returns the cheapest way to cut `size` items into stretches, where `cost(start, end)` prices one.
// Of cuttings that tie, it's the one whose last stretch starts earliest, and then likewise for the
// stretch before it. It calls `cost` at most 50 times for each item, and stops if a call fails.
//
// With a `count`, the cutting has exactly that many stretches, or is none if it can't. Each of them
// may take 20 calls for each item, but it's far fewer if each cut has few places where it can fall.
//
// For a < b < c < d, the costs have to meet this condition, which isn't checked:
//
//     cost(a, c) + cost(b, d) <= cost(a, d) + cost(b, c)
//
// Without it the cutting is still allowed and has its true costs, but may not be the cheapest.
pub fn cheapest_cutting<E>(
  size: Int,
  cost: fn(Size, Size) -> Int fails E,
  count: Int? = none,
) -> Cutting? fails BadCutting | E {
  cut<0>(size, count, (start, end) => cost(try Size.of(start), end))
}

// Like `cheapest_cutting`, but a stretch whose last item is i has to start in ranges[i]. Neither
// end may move backward among the ranges that aren't empty. It never calls `cost` for a stretch
// that isn't allowed, and returns none without calling it if no cutting is.
pub fn cheapest_cutting_within<E>(
  size: Int,
  ranges: [Range],
  cost: fn(Size, Size) -> Int fails E,
  count: Int? = none,
) -> Cutting? fails BadCutting | E {
  cut_within<0>(size, ranges, count, (start, end) => cost(try Size.of(start), end))
}

// Here and below, `cost` returns none outside the list, as the search needs it to.
internal fn cut<proving, E>(size: Int, count: Int?, cost: fn(Int, Size) -> Int? fails E) -> Cutting?
    fails BadCutting | E {
  claim if proving > 0 and size <= Size.largest() and succeeds {
    every table: Prices {
      if table.are_from(size, cost) { table.is_outcome(unlimited(size), count, result) }
    }
  }

  claim if proving > 0 and size <= Size.largest() and E is nothing and fails :overflow {
    every table: Prices {
      if table.are_from(size, cost) { table.overflow(unlimited(size), count) }
    }
  }

  // These come before the ranges are made, so that a size or a count that's refused, or can't be
  // met, takes no memory.
  check_numbers(size, count)
  if not has_room(size, count) {
    proof if proving > 0 and size <= Size.largest() {
      count_needs_room(unlimited(size), count else 0)
    }

    return none
  }

  ranges = List.filled_by(size, item => Range { start: 0, end: item + 1 })
  cut_checked<proving>(ranges, count, cost)
}

internal fn cut_within<proving, E>(
  size: Int,
  ranges: [Range],
  count: Int?,
  cost: fn(Int, Size) -> Int? fails E,
) -> Cutting? fails BadCutting | E {
  claim if proving > 0 and succeeds {
    every table: Prices {
      if table.are_from(size, cost) { table.is_outcome(ranges, count, result) }
    }
  }

  claim if proving > 0 and E is nothing and fails :overflow {
    every table: Prices {
      if table.are_from(size, cost) { table.overflow(ranges, count) }
    }
  }

  check_numbers(size, count)
  check_starts(ranges, size)
  if not has_room(size, count) {
    proof if proving > 0 { count_needs_room(ranges, count else 0) }
    return none
  }

  cut_checked<proving>(ranges, count, cost)
}

// Cuts a list whose ranges and count have passed their checks.
inline fn cut_checked<proving, E>(
  ranges: [Range],
  count: Int?,
  cost: fn(Int, Size) -> Int? fails E,
) -> Cutting? fails BadCutting | E {
  proved require if proving > 0 { cutting.are_starts(ranges) and has_room(ranges.size, count) }

  found = cutting.search<proving>(ranges, count.map(exact => Size(exact)), cost)
  proof if proving > 0 { outcomes_agree(ranges, count, found, cost) }
  path = try found
  Cutting { total: add_up<proving>(path), stretches: path }
}

fn add_up<proving>(found: [Stretch]) -> Int fails BadCutting {
  claim if proving > 0 {
    if is_int(cutting.total_of(found)) {
      succeeds and result == cutting.total_of(found)
    } else {
      fails :overflow
    }
  }

  Int.of(found.sum(stretch => i128(stretch.cost))) else fail :overflow
}

fn check_numbers(size: Int, count: Int?) fails BadCutting {
  if size < 0 { fail :negative_size }
  if count is some(exact) and exact < 0 { fail :negative_count }
}

// Whether the items could make that many stretches, if any stretch were allowed.
fn has_room(size: Int, count: Int?) -> Bool {
  if count is some(exact) { min(size, 1) <= exact <= size } else { true }
}

fn check_starts(ranges: [Range], size: Int) fails BadCutting {
  claim succeeds == (ranges.size == size and cutting.are_starts(ranges)), not fails :overflow

  if ranges.size != size { fail :wrong_range_count(ranges.size, size) }
  for item, range in ranges {
    if not (0 <= range.start <= range.end <= item + 1) { fail :out_of_bounds(item) }
  }

  var previous = no_range
  for item, range in ranges {
    invariant every earlier in ranges[..item] { earlier.is_empty() or previous.follows(earlier) }

    if range.is_empty() { continue }
    if not range.follows(previous) { fail :backward(item) }
    previous = range
  }
}

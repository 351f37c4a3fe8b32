// Why comparing neighbors is enough to check a table, for the proofs of both versions of the check.

part of proved

pub proof fn neighbors_are_enough(costs: Table, a: Int, b: Int, start: Int, end: Int) {
  require 0 <= a < b < costs.items.size, start >= 0, 0 <= end <= costs.partners.size
  require every y in start + 1..end {
    costs.cost(a, y - 1) + costs.cost(b, y) <= costs.cost(a, y) + costs.cost(b, y - 1)
  }

  decreases end
  claim costs.are_uncrossed(a, b, start, end)

  if end > start { neighbors_are_enough(costs, a, b, start, end - 1) }
}

// If a step never grows from one item that has it to the next, it never grows from a to b.
pub proof fn steps_fall(costs: Table, ranges: [Range], a: Int, next: Int, b: Int, y: Int) {
  require ranges.size == costs.items.size,
    0 <= a < next <= b < ranges.size,
    0 < y < costs.partners.size
  require has_step(ranges[a], y), has_step(ranges[b], y), none_has_step(ranges, a + 1, next, y)
  require every lower in 0..ranges.size {
    every upper in 0..lower {
      if has_step(ranges[upper], y)
          and has_step(ranges[lower], y)
          and none_has_step(ranges, upper + 1, lower, y) {
        step(costs, lower, y) <= step(costs, upper, y)
      }
    }
  }

  decreases b - next
  claim step(costs, b, y) <= step(costs, a, y)

  if next < b {
    steps_fall(costs, ranges, if has_step(ranges[next], y) { next } else { a }, next + 1, b, y)
  }
}

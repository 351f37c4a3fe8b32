// Cuts lists of a million.
import best_partners {
  BadCutting, Cutting, Range, Stretch, cheapest_cutting, cheapest_cutting_within,
}
import ./shared/confirm { Wrong, confirm }

const size = 1_000_000

fn squared(start: Int, end: Int, fee: Int) -> Int { (end - start) * (end - start) + fee }

fn equal_stretches(length: Int, fee: Int, total: Int) -> Cutting {
  stretches = List.filled_by(size / length, at => Stretch {
    start: at * length,
    end: (at + 1) * length,
    cost: squared(0, length, fee),
  })

  Cutting { stretches, total }
}

fn try_squares(fee: Int, count: Int?, expected: Cutting) {
  cutting = cheapest_cutting(size, (start, end) => squared(start, end, fee), count)
  confirm(cutting == expected, "the cutting of {expected.stretches.size} stretches")
}

fn cut_between(shortest: Int, longest: Int, count: Int?, cost: fn(Int, Int) -> Int) -> Cutting? {
  ranges = List.filled_by(size, item => Range {
    start: max(item + 1 - longest, 0),
    end: max(item + 2 - shortest, 0),
  })

  cheapest_cutting_within(size, ranges, (start, end) => {
    confirm(shortest <= end - start <= longest, "the length of a stretch that's priced")
    cost(start, end)
  }, count)
}

fn try_lengths(shortest: Int, longest: Int, count: Int?, expected: Cutting) {
  cutting = cut_between(shortest, longest, count, (start, end) => squared(start, end, size))
  confirm(cutting == expected, "lengths of {shortest} to {longest}")
}

// These costs break the condition everywhere, and their sums need more than 64 bits.
fn noise(start: Int, end: Int) -> Int { (start *% 0x5851_f42d_4c95_7f2d) *% (2 * end + 1) }

fn try_noise(count: Int?) {
  _ = cut_between(2, size / 2, count, noise) catch BadCutting(problem) {
    confirm(problem is :overflow, "the failure")
    return
  }

  fail Wrong { what: "a total that shouldn't fit" }
}

fn main() {
  try_squares(size, none, equal_stretches(1_000, size, 2_000_000_000))
  try_squares(size, 10, equal_stretches(100_000, size, 100_010_000_000))
  try_squares(0, none, equal_stretches(1, 0, size))
  try_squares(0, size, equal_stretches(1, 0, size))
  try_squares(size * size, none, equal_stretches(size, size * size, 2 * size * size))
  try_lengths(3, 4, none, equal_stretches(4, size, 250_004_000_000))
  try_lengths(2_000, 50_000, none, equal_stretches(2_000, size, 2_500_000_000))
  try_lengths(2_000, 60_000, 20, equal_stretches(50_000, size, 50_020_000_000))
  try_lengths(1, 4, size / 4, equal_stretches(4, size, 250_004_000_000))
  try_lengths(4, size, size / 4, equal_stretches(4, size, 250_004_000_000))
  try_noise(none)
  try_noise(10)
}

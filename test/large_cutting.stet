// Cuts lists of a million, and counts the evaluations.
import best_partners { Cutting, Range, Stretch, cheapest_cutting, cheapest_cutting_within }

const size = 1_000_000

data Wrong { what: Text }

fn confirm(holds: Bool, what: Str) {
  if not holds { fail Wrong { what } }
}

fn squared(start: Int, end: Int, fee: Int) -> Int { (end - start) * (end - start) + fee }

fn equal_stretches(length: Int, fee: Int, total: Int) -> Cutting {
  stretches = List.filled_by(size / length, at => Stretch {
    start: at * length,
    end: (at + 1) * length,
    cost: squared(0, length, fee),
  })

  Cutting { stretches, total }
}

fn limit(count: Int?) -> Int { count.map(exact => 20 * exact * size) else (50 * size) }

fn try_squares(fee: Int, count: Int?, expected: Cutting) {
  var evaluations = 0
  cutting = cheapest_cutting(size, (start, end) => {
    evaluations += 1
    squared(start, end, fee)
  }, count)

  Console.print("{expected.stretches.size} stretches: {evaluations} evaluations")
  confirm(cutting == expected, "the cutting")
  confirm(evaluations <= limit(count), "the evaluations")
}

fn lengths_between(shortest: Int, longest: Int) -> List<Range> {
  List.filled_by(size, item => Range {
    start: max(item + 1 - longest, 0),
    end: max(item + 2 - shortest, 0),
  })
}

fn cut_counted(ranges: [Range], count: Int?, cost: fn(Int, Int) -> Int) -> Cutting {
  var evaluations = 0
  cutting = cheapest_cutting_within(size, ranges, (start, end) => {
    confirm(ranges[end - 1].start <= start < ranges[end - 1].end, "the range of {start}-{end}")
    evaluations += 1
    cost(start, end)
  }, count)

  confirm(evaluations <= limit(count), "the evaluations")
  cutting else fail Wrong { what: "no cutting" }
}

fn try_lengths(shortest: Int, longest: Int, count: Int?, expected: Cutting) {
  ranges = lengths_between(shortest, longest)
  cutting = cut_counted(ranges, count, (start, end) => squared(start, end, size))
  confirm(cutting == expected, "lengths of {shortest} to {longest}")
}

// These costs break the condition everywhere, and their sums need more than 64 bits.
fn try_noise(count: Int?) {
  ranges = lengths_between(2, size / 2)
  _ = cut_counted(
    ranges,
    count,
    (start, end) => (start *% 0x5851_f42d_4c95_7f2d) *% (2 * end + 1),
  ) catch best_partners.BadCutting(problem) {
    confirm(problem is :overflow, "the failure")
    return
  }

  fail Wrong { what: "a total that shouldn't fit" }
}

fn main() {
  try_squares(size, none, equal_stretches(1_000, size, 2_000_000_000))
  try_squares(size, 10, equal_stretches(100_000, size, 100_010_000_000))
  try_squares(0, none, equal_stretches(1, 0, size))
  try_squares(0, size, equal_stretches(1, 0, size))
  try_squares(size * size, none, equal_stretches(size, size * size, 2 * size * size))
  try_lengths(3, 4, none, equal_stretches(4, size, 250_004_000_000))
  try_lengths(2_000, 50_000, none, equal_stretches(2_000, size, 2_500_000_000))
  try_lengths(2_000, 60_000, 20, equal_stretches(50_000, size, 50_020_000_000))
  try_noise(none)
  try_noise(10)
}

// A cutting has to be quick if its ranges and its count leave each cut only a few places to fall.
import best_partners { Cutting, Range, cheapest_cutting_within }
import random
import ./helpers { never_priced }
import ./stretch_tables { Costs, expect_allowed, scan_exactly, stretch_table, with_lengths, words }

fn truck_cost(start: Int, end: Int) -> Int { (end - start) * (end - start) + 100 }

// The limit is tested at each evaluation, so that a slow search fails at once.
fn load(ranges: [Range], count: Int, most_evaluations: Int) -> Cutting {
  var evaluations = 0
  cheapest_cutting_within(ranges.size, ranges, (start, end) => {
    evaluations += 1
    expect evaluations <= most_evaluations
    truck_cost(start, end)
  }, count) else panic("the orders fit")
}

fn lengths(cutting: Cutting) -> List<Int> { cutting.stretches.map(it => it.end - it.start) }

test "a few orders are spread over their trucks" {
  expect words(cheapest_cutting_within(10, with_lengths(10, 1, 4), truck_cost, count: 3))
    == "0-3 at 109, 3-6 at 109, 6-10 at 116, for 334"
  expect cheapest_cutting_within(10, with_lengths(10, 1, 4), never_priced, count: 2) is none
  expect words(cheapest_cutting_within(14, with_lengths(14, 4, 14), truck_cost, count: 3))
    == "0-4 at 116, 4-9 at 125, 9-14 at 125, for 366"
}

test "a count that leaves only one cutting takes few evaluations" {
  set_time_limit(120s)
  (shortest, longest) = each((1, 4), (4, 200_000))
  cutting = load(with_lengths(200_000, shortest, longest), 50_000, 10_000_000)
  expect lengths(cutting) == List.filled(50_000, 4) and cutting.total == 5_800_000
}

test "so do ten spare trucks" {
  set_time_limit(120s)
  cutting = load(with_lengths(200_000, 1, 4), 50_010, 50_000_000)
  expect lengths(cutting) == List.filled(40, 3) + List.filled(49_970, 4)
  expect cutting.total == 5_800_880
}

// Ranges that allow some cutting into short stretches. Each end of a range is then moved out by
// nothing, a little or all the way. So some positions can't be reached, and some lead nowhere.
fn around_a_cutting(size: Int, edit rng: random.Rng) -> List<Range> {
  longest = 2 + rng.below(8)
  (early, late) = ([0, 1, 3, size][rng.below(4)], [0, 1, 3, size][rng.below(4)])
  var ranges = List<Range>(), widest = Range { start: 0, end: 0 }
  while ranges.size < size {
    cut = ranges.size
    next_cut = min(cut + 1 + rng.below(longest), size)
    for end in cut + 1..=next_cut {
      widest.start = max(widest.start, cut - early + rng.below(min(early, 1) + 1))
      widest.end = max(widest.end, min(cut + 1 + late - rng.below(min(late, 1) + 1), end))
      is_barred = end < next_cut and rng.below(10) == 0
      ranges.push(if is_barred { Range { start: 0, end: 0 } } else { widest })
    }
  }

  ranges
}

// The fewest and the most stretches that lead from one position to another.
data Steps { fewest: Int, most: Int }

fn or_one_more(known: Steps?, others: Steps?) -> Steps? {
  Steps { fewest, most } = others else return known
  Steps {
    fewest: min(known?.fewest else (fewest + 1), fewest + 1),
    most: max(known?.most else 0, most + 1),
  }
}

// For each position, the steps from the start of the list to it, and those from it to the end.
fn steps_around(ranges: [Range]) -> (List<Steps?>, List<Steps?>) {
  var before = List<Steps?>.filled(ranges.size + 1, none), after = copy before
  before[0] = Steps { fewest: 0, most: 0 }
  after[ranges.size] = Steps { fewest: 0, most: 0 }
  for item, range in ranges {
    for start in range.start..range.end {
      before[item + 1] = or_one_more(before[item + 1], before[start])
    }
  }

  for item, range in reverse ranges {
    for start in range.start..range.end {
      after[start] = or_one_more(after[start], after[item + 1])
    }
  }

  (before, after)
}

// A count that's near the fewest or the most that the ranges allow, and the most places where any
// one of its cuts could fall.
fn tight_count(ranges: [Range], edit rng: random.Rng) -> (Int, Int) {
  (before, after) = steps_around(ranges)
  Steps { fewest, most } = after[0] else panic("the ranges allow a cutting")
  spare = min(rng.below(3), most - fewest)
  count = if rng.below(2) == 0 { fewest + spare } else { most - spare }
  var places = List.filled(count + 1, 0)
  for position in 0..=ranges.size {
    done = before[position] else continue
    left = after[position] else continue
    for cut in max(done.fewest, count - left.most)..=min(done.most, count - left.fewest) {
      places[cut] += 1
    }
  }

  (count, places.max() else 1)
}

test "the evaluations follow the places where a cut could fall, whatever the costs" (seed: u64) {
  set_time_limit(120s)
  var rng = random.new(seed), evaluations = 0
  (size, bumps) = (1_000, [1, 1_000_003][rng.below(2)])
  ranges = around_a_cutting(size, edit rng)
  (count, places) = tight_count(ranges, edit rng)
  found = cheapest_cutting_within(size, ranges, (start, end) => {
    evaluations += 1
    truck_cost(start, end) + (start + 7) * (end + 3) * 7919 % bumps
  }, count)

  expect found?.stretches.size == count
  expect evaluations <= 10 * (places + 1) * size * count.to_radix(2, 1).size
}

test "a tight count gets an allowed cutting, and a scan's if it can" (costs: Costs, seed: u64) {
  var rng = random.new(seed)
  size = rng.below(70)
  (table, ranges) = (stretch_table(size, costs, edit rng), around_a_cutting(size, edit rng))
  (count, _) = tight_count(ranges, edit rng)
  cutting = cheapest_cutting_within(size, ranges, (start, end) => table[end][start], count)
    else panic("the count fits")

  expect_allowed(cutting, table, ranges)
  expect cutting.stretches.size == count
  expect costs is :breaking or cutting == scan_exactly(table, ranges, count)
}

// A cutting has to be quick if its ranges and its count leave each cut only a few places to fall.
import best_partners { Cutting, Range, cheapest_cutting_within }
import ./stretch_tables { never_priced, words }

fn at_most_four(size: Int) -> List<Range> {
  List.filled_by(size, item => Range { start: max(0, item - 3), end: item + 1 })
}

fn at_least_four(size: Int) -> List<Range> {
  List.filled_by(size, item => Range { start: 0, end: max(0, item - 2) })
}

fn truck_cost(start: Int, end: Int) -> Int { (end - start) * (end - start) + 100 }

// The limit is tested at each evaluation, so that a slow search fails at once.
fn load(ranges: [Range], count: Int, most_evaluations: Int) -> Cutting {
  var evaluations = 0
  cheapest_cutting_within(ranges.size, ranges, (start, end) => {
    evaluations += 1
    expect evaluations <= most_evaluations
    truck_cost(start, end)
  }, count) else panic("the orders fit")
}

fn lengths(cutting: Cutting) -> List<Int> { cutting.stretches.map(it => it.end - it.start) }

test "a few orders are spread over their trucks" {
  expect words(cheapest_cutting_within(10, at_most_four(10), truck_cost, count: 3))
    == "0-3 at 109, 3-6 at 109, 6-10 at 116, for 334"
  expect cheapest_cutting_within(10, at_most_four(10), never_priced, count: 2) is none
  expect words(cheapest_cutting_within(14, at_least_four(14), truck_cost, count: 3))
    == "0-4 at 116, 4-9 at 125, 9-14 at 125, for 366"
}

test "a count that leaves only one cutting takes few evaluations" {
  set_time_limit(120s)
  cutting = load(each(at_most_four(200_000), at_least_four(200_000)), 50_000, 10_000_000)
  expect lengths(cutting) == List.filled(50_000, 4) and cutting.total == 5_800_000
}

test "so do ten spare trucks" {
  set_time_limit(120s)
  cutting = load(at_most_four(200_000), 50_010, 50_000_000)
  expect lengths(cutting) == List.filled(40, 3) + List.filled(49_970, 4)
  expect cutting.total == 5_800_880
}

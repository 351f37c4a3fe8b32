// Compares each call with its plain version, on any costs, and on lists of several blocks.
import best_partners {
  NotFinite, Range, cheapest, cheapest_unexamined, cheapest_within, find_violation,
  find_violation_within,
}
import random
import ../plain/plain
import ./helpers { NoQuote, Pairs, logged }
import ./tables {
  Length, Movement, Shape, any_table, some_ranges, uncrossed_table, up_to, wide_ranges, wide_sizes,
}

// A cost for each pair of a table too large to store. Only `bumps` breaks the condition.
data Road { sites: List<Int>, depots: List<Int>, fees: List<Int>, bumps: Int }

fn Road.new(height: Int, width: Int, seed: u64) -> Road {
  var rng = random.new(seed)
  length = [50, 5_000, 500_000][rng.below(3)]
  most_fee = [1, 100, 1_000_000][rng.below(3)]
  Road {
    sites: List.filled_by(height, _ => rng.below(length)).sorted(),
    depots: List.filled_by(width, _ => rng.below(length)).sorted(),
    fees: List.filled_by(width, _ => rng.below(most_fee)),
    bumps: [1, 97, 1_000_003][rng.below(3)],
  }
}

fn Road.cost(self, item: Int, partner: Int) -> Int {
  bump = (item + 7) * (partner + 3) * 7919 % @bumps
  (@sites[item] - @depots[partner]).pow(2) + @fees[partner] + bump
}

// NaN compares as neither cheaper nor dearer, so it shows a comparison that was turned around.
fn with_nans(cost: Int) -> F64 {
  if cost % 11 == 0 { 0.0 / 0.0 } else { F64(cost) }
}

fn Road.quote(self, item: Int, partner: Int) -> Int {
  if (item * 31 + partner) % 1009 == 1008 { fail NoQuote { pair: (item, partner) } }
  @cost(item, partner)
}

fn long_height() -> Int { each(1023, 1024, 2049, 3500) }
fn long_width() -> Int { each(1, 40, 3000, 5000) }

// Expects both versions to give the same answers, and returns the pairs that each one priced.
fn compare(height: Int, width: Int, cost: fn(Int, Int) -> Int) -> (Pairs, Pairs) {
  var priced = Pairs(), plainly_priced = Pairs()
  (items, partners) = (up_to(height), up_to(width))
  expect cheapest(items, partners, (a, b) => logged(edit priced, a, b, cost(a, b)))
    == plain.cheapest(items, partners, (a, b) => logged(edit plainly_priced, a, b, cost(a, b)))

  (priced, plainly_priced)
}

// The same within ranges, where it also expects that no forbidden pair is priced.
fn compare_within(ranges: [Range], width: Int, cost: fn(Int, Int) -> Int) -> (Pairs, Pairs) {
  var priced = Pairs(), plainly_priced = Pairs()
  (items, partners) = (up_to(ranges.size), up_to(width))
  expect cheapest_within(items, partners, ranges, (a, b) => logged(edit priced, a, b, cost(a, b)))
    == plain.cheapest_within(items, partners, ranges, (a, b) => {
      logged(edit plainly_priced, a, b, cost(a, b))
    })

  for (item, partner) in priced { expect ranges[item].start <= partner < ranges[item].end }
  (priced, plainly_priced)
}

test "cheapest prices the same pairs, and gets the same answers" (
  height: Length,
  extra_width: Length,
  seed: u64,
) {
  var rng = random.new(seed)
  costs = any_table(height, 1 + extra_width, edit rng)
  (priced, plainly_priced) = compare(height, 1 + extra_width, (a, b) => costs[a][b])
  expect priced == plainly_priced
}

test "cheapest agrees on long lists, in as many evaluations" {
  set_time_limit(120s)
  (height, width) = (long_height(), long_width())
  road = Road.new(height, width, u64(height * width + each(0..3)))
  (priced, plainly_priced) = compare(height, width, (a, b) => road.cost(a, b))
  expect priced.size == plainly_priced.size
}

test "cheapest_unexamined agrees on costs that are NaN" {
  (items, road) = (up_to(2500), Road.new(2500, 2500, u64(each(0..4))))
  matches =
    cheapest_unexamined(items, items, (item, partner) => with_nans(road.cost(item, partner)))
  expected =
    plain.cheapest_unexamined(items, items, (item, partner) => with_nans(road.cost(item, partner)))
  expect matches.map(found => found.partner) == expected.map(found => found.partner)
}

// The pair whose failure ends the search, if there is one.
fn failed_pair<T, E>(search: fn() -> T fails NoQuote | E) -> NoQuote? fails E {
  _ = search() catch NoQuote(failure) { return failure }
  none
}

test "cheapest passes on the same failure, when several pairs fail" {
  (items, partners) = (up_to(3500), up_to(each(1, 3, 40)))
  road = Road.new(items.size, partners.size, u64(each(0..4)))
  failure = failed_pair(() => cheapest(items, partners, (a, b) => road.quote(a, b)))
  expect failure is not none
  expect failure == failed_pair(() => plain.cheapest(items, partners, (a, b) => road.quote(a, b)))
}

test "cheapest_within prices the same pairs, and gets the same answers" (
  height: Length,
  width: Length,
  movement: Movement,
  seed: u64,
) {
  var rng = random.new(seed)
  costs = any_table(height, width, edit rng)
  ranges = some_ranges(height, width, movement, edit rng)
  (priced, plainly_priced) = compare_within(ranges, width, (a, b) => costs[a][b])
  expect priced == plainly_priced
}

test "so it does when wide ranges move backward" (shape: Shape, seed: u64) {
  set_time_limit(120s)
  var rng = random.new(seed)
  (height, width) = wide_sizes(edit rng)
  (ranges, road) = (wide_ranges(height, width, shape, edit rng), Road.new(height, width, seed))
  (priced, plainly_priced) = compare_within(ranges, width, (a, b) => road.cost(a, b))
  expect priced == plainly_priced
}

// Here the items that take one section are enough to be answered in blocks.
test "cheapest_within agrees on long lists whose wide ranges move backward" {
  set_time_limit(120s)
  (height, width, seed) = (3500, each(100, 600), u64(each(0..2)))
  var rng = random.new(seed)
  ranges = wide_ranges(height, width, each(Shape.all), edit rng)
  road = Road.new(height, width, seed)
  (priced, plainly_priced) = compare_within(ranges, width, (a, b) => road.cost(a, b))
  expect priced.size == plainly_priced.size
}

test "cheapest_within passes on the same failure, when several pairs fail" {
  (items, partners, road) = (up_to(3500), up_to(128), Road.new(3500, 128, u64(each(0..4))))
  step_back = each(0, 64)
  ranges = items.map(item => Range { start: item % 2 * step_back, end: 128 })
  failure = failed_pair(() => cheapest_within(items, partners, ranges, (a, b) => road.quote(a, b)))
  expect failure is not none
  expect failure == failed_pair(() => {
    plain.cheapest_within(items, partners, ranges, (a, b) => road.quote(a, b))
  })
}

type Flaw = no_flaw | some_empty | steps_back

// Ranges that slide along the partners, and reach this far to each side.
fn sliding_ranges(height: Int, width: Int, reach: Int, flaw: Flaw) -> List<Range> {
  List.filled_by(height, item => {
    middle = (if flaw is :steps_back { item % 2100 } else { item }) * width / height
    start = max(middle - reach, 0)
    is_empty = flaw is :some_empty and item % 7 == 0
    Range { start, end: if is_empty { start } else { min(middle + reach + 1, width) } }
  })
}

test "cheapest_within agrees on long lists, in as many evaluations" {
  set_time_limit(120s)
  (height, width, reach) = (4200, each(40, 4000, 9000), each(2, 700, 2500))
  ranges = sliding_ranges(height, width, reach, each(Flaw.all))
  road = Road.new(height, width, u64(width + reach + each(0..3)))
  (priced, plainly_priced) = compare_within(ranges, width, (a, b) => road.cost(a, b))
  expect priced.size == plainly_priced.size
}

test "cheapest_within agrees when one partner outranks thousands before it" {
  bargain = each(2500, 4000)
  ranges = sliding_ranges(6000, 6000, each(2000, 3500, 6000), :no_flaw)
  fees = up_to(6000).map(partner => if partner == bargain { -1_000_000_000 } else { 0 })
  (priced, plainly_priced) = compare_within(ranges, 6000, (a, b) => (a - b).pow(2) + fees[b])
  expect priced.size == plainly_priced.size
}

// A table that meets the condition, apart from a few changed costs.
fn flawed_table(height: Int, width: Int, edit rng: random.Rng) -> List<List<Int>> {
  var costs = uncrossed_table(height, width, edit rng)
  for _ in 0..min(rng.below(4), height * width) {
    (item, partner) = (rng.below(height), rng.below(width))
    costs[item][partner] += rng.below(41) - 20
  }

  costs
}

test "the check names the same four pairings, and prices each pair once" (
  height: Length,
  width: Length,
  movement: Movement,
  seed: u64,
) {
  var rng = random.new(seed), priced = Set<(Int, Int)>()
  (costs, items, partners) = (flawed_table(height, width, edit rng), up_to(height), up_to(width))
  ranges = some_ranges(height, width, movement, edit rng)
  expect find_violation(costs, partners, (row, at) => row[at])
    == plain.find_violation(costs, partners, (row, at) => row[at])

  violation = find_violation_within(items, partners, ranges, (item, partner) => {
    expect not priced.has((item, partner))
    priced.add((item, partner))
    costs[item][partner]
  })

  expect violation == plain.find_violation_within(costs, partners, ranges, (row, at) => row[at])
}

test "the check stops at the same violation or cost that isn't finite" (
  height: Length,
  width: Length,
  seed: u64,
) {
  var rng = random.new(seed)
  costs = flawed_table(height, width, edit rng).map(row => {
    row.map(cost => if rng.below(1 + height * width) < 2 { F64.infinity() } else { F64(cost) })
  })

  partners = up_to(width)
  expected = plain.find_violation(costs, partners, (row, at) => row[at]) catch failure {
    expect find_violation(costs, partners, (row, at) => row[at]) fails NotFinite { item, partner }
      and (item, partner) == (failure.item, failure.partner)
    return
  }

  expect find_violation(costs, partners, (row, at) => row[at]) == expected
}

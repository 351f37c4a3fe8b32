import best_partners {
  NotFinite, Pairing, Range, Violation, cheapest, cheapest_within, find_violation,
  find_violation_within,
}
import random
import ./tables { Length, Movement, scan, some_ranges, uncrossed_table, up_to }

fn breaks_condition(costs: [List<Int>], ranges: [Range], a: Int, b: Int, x: Int, y: Int) -> Bool {
  a < b
    and [a, b].all(item => ranges[item].start <= x < y < ranges[item].end)
    and costs[a][x] + costs[b][y] > costs[a][y] + costs[b][x]
}

test "rounding a large fee breaks the condition, and a search without the fee is right" {
  sites: List<F32> = [38.0, 39.0, 41.0]
  depots: List<F32> = [0.0, 20.0, 40.0]
  expect find_violation(sites, depots, (site, depot) => {
    (site - depot).abs() + if site == 39.0 { 1e9 } else { 0.0 }
  }) is not none

  nearest = cheapest(sites, depots, (site, depot) => (site - depot).abs())
  expect nearest.map(found => (found.partner, found.cost)) == [(2, 2.0), (2, 1.0), (2, 1.0)]
}

test "sites that are out of order are named, with the four costs" {
  expect find_violation([1, 8], [0, 10], (site, depot) => (site - depot).abs()) is none
  expect find_violation([8, 1], [0, 10], (site, depot) => Int((site - depot).abs()))
    == Violation<Int> {
      uncrossed: (
        Pairing { item: 0, partner: 0, cost: 8 },
        Pairing { item: 1, partner: 1, cost: 9 },
      ),
      crossed: (Pairing { item: 0, partner: 1, cost: 2 }, Pairing { item: 1, partner: 0, cost: 1 }),
    }
}

test "of several violations, it names one with the earliest partners" {
  // The first two items also break the condition, but only at the last two partners.
  expect find_violation([[0, 0, 0], [0, 0, 5], [0, 1, 6]], up_to(3), (row, at) => Int(row[at]))
    == Violation<Int> {
      uncrossed: (
        Pairing { item: 1, partner: 0, cost: 0 },
        Pairing { item: 2, partner: 1, cost: 1 },
      ),
      crossed: (Pairing { item: 1, partner: 1, cost: 0 }, Pairing { item: 2, partner: 0, cost: 0 }),
    }
}

test "nothing can cross in a list of fewer than two" {
  short = up_to(each(0, 1))
  expect find_violation(short, up_to(3), (a, b) => a * b) is none
  expect find_violation(up_to(3), short, (a, b) => a * b) is none
}

test "tables that meet the condition pass" (height: Length, width: Length, seed: u64) {
  var rng = random.new(seed)
  costs = uncrossed_table(height, width, edit rng)
  expect find_violation(costs, up_to(width), (row, partner) => row[partner]) is none
}

type Side = Int where 1 <= it <= 8

test "with one cost changed, it agrees with trying every four pairings" (
  height: Side,
  width: Side,
  movement: Movement,
  seed: u64,
) {
  var rng = random.new(seed)
  var costs = uncrossed_table(height, width, edit rng)
  (changed_item, changed_partner) = (rng.below(height), rng.below(width))
  costs[changed_item][changed_partner] += rng.below(7) - 3
  ranges = some_ranges(height, width, movement, edit rng)
  (items, partners) = (up_to(height), up_to(width))

  match find_violation_within(costs, partners, ranges, (row, partner) => row[partner]) {
    some(Violation { uncrossed: (ax, by), crossed: (ay, bx) }) => {
      expect breaks_condition(costs, ranges, ax.item, by.item, ax.partner, by.partner)
      expect (ay.item, ay.partner, bx.item, bx.partner)
        == (ax.item, by.partner, by.item, ax.partner)
      expect [ax, by, ay, bx].all(pairing => pairing.cost == costs[pairing.item][pairing.partner])
    }
    none => {
      for a in items {
        for b in items {
          expect not partners.any(
            x => partners.any(y => breaks_condition(costs, ranges, a, b, x, y))
          )
        }
      }

      expect cheapest_within(costs, partners, ranges, (row, partner) => row[partner])
        == items.map(item => scan(costs[item], ranges[item].start, ranges[item].end))
    }
  }
}

test "two items are compared across one that has other partners" {
  ranges = [Range { start: 0, end: 2 }, Range { start: 2, end: 3 }, Range { start: 0, end: 2 }]
  violation = find_violation_within(up_to(3), up_to(3), ranges, (item, partner) => {
    expect ranges[item].start <= partner < ranges[item].end
    item * partner
  })

  expect violation is some(found) and (found.crossed.0.item, found.crossed.1.item) == (0, 2)
}

test "ranges that don't fit the lists are refused" {
  expect find_violation_within([1], [1], [], (a, b) => a * b) fails :wrong_count(0, 1)
  expect find_violation_within(
    [1],
    [1],
    [Range { start: 0, end: 2 }],
    (a, b) => a * b,
  ) fails :out_of_bounds(0)
}

test "a huge cost neither hides a violation nor overflows" {
  expect find_violation([[2.0, 1.0], [1e20, 1e20]], [0, 1], (row, at) => row[at]) is not none
  huge = Int.max_value()
  expect find_violation([[2, 1], [huge, huge]], [0, 1], (row, at) => row[at]) is not none
  expect find_violation([[1, 2], [huge, huge]], [0, 1], (row, at) => row[at]) is none
}

test "a cost that isn't finite is refused" {
  bad = each(F64.infinity(), -F64.infinity(), 0.0 / 0.0)
  expect find_violation([[0.0, 0.0], [bad, 0.0]], [0, 1], (row, at) => row[at]) fails NotFinite {
    item: 1,
    partner: 0,
  }
}

type Usd = Decimal(2)

test "costs can be money or time" {
  fares: [[Usd; 2]; 2] = [[1.25, 2.50], [2.50, 1.25]]
  expect find_violation(fares, [0, 1], (row, at) => row[at]) is none
  expect cheapest(fares, [0, 1], (row, at) => row[at])[1].partner == 1
  expect find_violation([[2s, 1s], [1s, 2s]], [0, 1], (row, at) => row[at]) is not none
}

// There are 200,000 allowed pairs. Looking at every item for every partner runs out of time.
test "a long list with a narrow sliding range is checked quickly" {
  items = up_to(100_000)
  ranges = items.map(item => Range { start: max(item - 1, 0), end: item + 1 })
  expect find_violation_within(items, items, ranges, (a, b) => (a - b).abs()) is none
}

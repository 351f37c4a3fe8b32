import best_partners { Split, combine }
import random
import ./tables { Length }

fn try_every_split(convex: [Int], other: [Int]) -> List<Split> {
  var best = List<Split>()
  for other_share, other_cost in other {
    for convex_share, convex_cost in convex {
      split = Split { convex_share, other_share, cost: convex_cost + other_cost }
      amount = convex_share + other_share
      if amount == best.size { best.push(split) }
      if split.cost < best[amount].cost { best[amount] = split }
    }
  }

  best
}

test "each amount gets its cheapest split" {
  splits = combine([0, 1, 4, 9], [0, 5, 3])
  expect splits.map(split => split.cost) == [0, 1, 3, 4, 7, 12]
  expect splits[3] == Split { convex_share: 1, other_share: 2, cost: 4 }
}

test "a tie takes least from the other curve" {
  expect combine([0, 1, 2], [0, 1, 2]).map(split => split.other_share) == [0, 0, 0, 1, 2]
}

test "a curve of one point gives no share, whichever one it is" {
  expect combine([0, -3, -4, -2], [5]).map(split => (split.cost, split.other_share))
    == [(5, 0), (2, 0), (1, 0), (3, 0)]
  expect combine([5], [0, -3, 4, -2]).map(split => (split.cost, split.convex_share))
    == [(5, 0), (2, 0), (9, 0), (3, 0)]
}

test "an empty curve covers no amount" {
  expect combine([], [1, 2]).is_empty() and combine([1, 2], []).is_empty()
}

test "a curve that isn't convex is refused at its first bend" {
  expect combine([0, 1, 5, 6, 6], [0]) fails :not_convex(2)
  expect combine([0, 1, 0], []) fails :not_convex(1)
  expect combine([Int.min_value(), Int.max_value(), Int.min_value()], [0]) fails :not_convex(1)
}

test "only a winning split's cost has to fit in an Int" {
  expect combine([1, 2, 3], [0, Int.max_value(), 0]).map(split => split.cost) == [1, 2, 1, 2, 3]
  expect combine([0, 1], [Int.max_value()]) fails :overflow(1)
  expect combine([0, -1], [Int.min_value()]) fails :overflow(1)
}

test "the answers are those of trying every split" (
  convex_size: Length,
  other_size: Length,
  seed: u64,
) {
  var rng = random.new(seed), convex = List<Int>()
  var cost = rng.below(20) - 10, slope = -rng.below(12)
  for _ in 0..convex_size {
    convex.push(cost)
    slope += rng.below(2)
    cost += slope
  }

  other = List.filled_by(other_size, _ => rng.below(20) - 10)
  expect combine(convex, other) == try_every_split(convex, other)
}

// A call's work should follow the pairs that are allowed, and not those that are forbidden. A count
// of evaluations can't show that, so these tests have ten billion pairs, of which they allow very
// few. A call that looks at the others runs out of time.
import best_partners { Range, cheapest_within, find_violation_within }
import random
import ./tables { up_to }

const item_count = 10_000
const partner_count = 1_000_000

type Order = rising | falling | shuffled

// The ranges start at one of `places` places, and have from 0 to `widest` partners.
data Layout { order: Order, places: Int where 2 <= it <= 5_000, widest: Int where 1 <= it <= 8 }

fn Layout.ranges(self, seed: u64) -> List<Range> {
  var rng = random.new(seed)
  spacing = (partner_count - @widest) / (@places - 1)
  var starts = List.filled_by(item_count, _ => rng.below(@places) * spacing)
  if @order is not :shuffled { starts.sort() }
  if @order is :falling { starts.reverse() }
  starts.map(start => Range { start, end: start + rng.below(@widest + 1) })
}

fn scaled_distance(item: Int, partner: Int) -> Int {
  (item * (partner_count / item_count) - partner).abs()
}

test "the search is quick, wherever the ranges lie" (layout: Layout, seed: u64) {
  (ranges, partners) = (layout.ranges(seed), up_to(partner_count))
  matches = cheapest_within(up_to(item_count), partners, ranges, scaled_distance)
  for item, Range { start, end } in ranges {
    nearest = partners[start..end].min_by(partner => scaled_distance(item, partner))
    expect matches[item].map(found => Int(found.partner)) == nearest
  }
}

test "the check is quick, wherever the ranges lie" (layout: Layout, seed: u64) {
  (ranges, partners) = (layout.ranges(seed), up_to(partner_count))
  var evaluations = 0
  expect find_violation_within(up_to(item_count), partners, ranges, (item, partner) => {
    evaluations += 1
    scaled_distance(item, partner)
  }) is none

  // Nothing can cross in a range of one partner. Every other allowed pair has to be priced.
  expect evaluations == ranges.map(range => range.end - range.start).filter(size => size > 1).sum()
}

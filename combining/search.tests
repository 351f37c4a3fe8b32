import random
import ../plain/plain

type Length = Int where 1 <= it <= 90
type BatchSize = Int where 1 <= it <= 200

// Slopes and bumps this small make for many ties.
fn convex_curve(size: Int, edit rng: random.Rng) -> List<Int> {
  rarity = 1 + rng.below(12)
  var cost = rng.below(20) - 10, slope = -rng.below(12)
  List.filled_by(size, _ => {
    slope += Int(rng.below(rarity) == 0)
    cost += slope
    cost
  })
}

fn bumpy_curve(size: Int, edit rng: random.Rng) -> List<Int> {
  (slope, height) = (rng.below(20) - 10, 1 + rng.below(60))
  List.filled_by(size, at => slope * at + rng.below(height))
}

test "both ways agree with the plain version, whatever the batches' size" (
  convex_size: Length,
  other_size: Length,
  batch: BatchSize,
  seed: u64,
) {
  var rng = random.new(seed)
  (convex, other) = (convex_curve(convex_size, edit rng), bumpy_curve(other_size, edit rng))
  expected = plain.combine(convex, other)
  expect combine_small<0>(convex, other, batch) == expected
  expect combine_small<0>(convex, other, 1 + batch % 8) == expected
  expect combine_any<0>(convex, other) == expected
}

test "the largest small costs still rank below an impossible split" {
  (high, low) = (small_limit - 1, 1 - small_limit)
  convex: List<Int> = each([high, low, high], [high, high, high], [low, low, high], [high])
  period = each(2, 7)
  other = List.filled_by(40, at => if at % period == 1 { low } else { high })
  expect is_small_and_convex<0>(convex) and is_small(other)
  expect combine_small<0>(convex, other, each(1, 3, 100)) == plain.combine(convex, other)
}

test "an overflow is reported at its first amount, in any block" {
  at = each(0, 1500, 2499)
  other = List.filled_by(2500, share => if share < at { 0 } else { Int.max_value() })
  expect combine_any<0>([1], other) fails :overflow(amount) and amount == at
}

test "a bend or a large cost is seen where two jobs meet" {
  set_time_limit(120s)
  at = job_size + each(-1, 0, 1, 2)
  var curve = List.filled(job_size + 4, 0)
  expect is_small_and_convex<0>(curve)
  for after in at + 1..curve.size { curve[after] = at - after }
  expect is_small(curve) and not is_small_and_convex<0>(curve)
  curve[at] = each(small_limit, -small_limit)
  expect not is_small(curve)
}

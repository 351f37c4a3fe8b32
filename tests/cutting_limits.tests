// Counts the evaluations on lists of a million. test/large_cutting.stet checks more of the answers.
import best_partners { cheapest_cutting, cheapest_cutting_within }
import ./stretch_tables { with_lengths }

const size = 1_000_000

fn limit(count: Int?) -> Int { count.map(exact => 20 * exact * size) else (50 * size) }

test "a million items are cut into equal stretches in few evaluations" {
  set_time_limit(120s)
  (fee, count, length, total) = each(
    (size, none, 1_000, 2_000_000_000),
    (size, some(10), 100_000, 100_010_000_000),
    (0, none, 1, size),
    (size * size, none, size, 2 * size * size),
  )

  var evaluations = 0
  cutting = cheapest_cutting(size, (start, end) => {
    evaluations += 1
    (end - start) * (end - start) + fee
  }, count) else panic("every list has a cutting")

  expect cutting.total == total and cutting.stretches.size == size / length
  expect cutting.stretches.all(stretch => stretch.end - stretch.start == length)
  expect evaluations <= limit(count)
}

test "so they are within ranges, and on costs that break the condition" {
  set_time_limit(120s)
  (shortest, longest, count) =
    each((3, 4, none), (2_000, 50_000, none), (2, size / 2, none), (2_000, 260_000, some(4)))
  bumps = each(1, 1_000_000_007)
  ranges = with_lengths(size, shortest, longest)
  var evaluations = 0
  cutting = cheapest_cutting_within(size, ranges, (start, end) => {
    evaluations += 1
    (end - start) * (end - start) + size + (start + 7) * (end + 3) * 7919 % bumps
  }, count)

  expect cutting is not none and evaluations <= limit(count)
}

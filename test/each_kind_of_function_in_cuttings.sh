#!/bin/sh
# Both cuttings, with every kind of cost function, let a caller prove what doesn't rely on an answer.
. test/shared/importer.sh

releases cuttings "15 15 17
15 15 17
15 15 17
15 15 17" <<'END'
must be proved
must terminate
must only panic explicitly

import local/best_partners { BadCutting, Range, cheapest_cutting, cheapest_cutting_within }

type Place = Int where 0 <= it <= 5

data TooLong {}

fn total<E>(size: Int, count: Int?, cost: fn(Size, Size) -> Int fails E) -> Int fails BadCutting | E {
  claim if succeeds { result >= 0 }
  claim if size < 0 { fails }

  at_least_zero(cheapest_cutting(size, cost, count)?.total else 0)
}

fn total_within<E>(size: Int, ranges: [Range], cost: fn(Size, Size) -> Int fails E) -> Int
    fails BadCutting | E {
  claim if succeeds { result >= 0 and ranges.size == size }

  at_least_zero(cheapest_cutting_within(size, ranges, cost)?.total else 0)
}

fn try_all<E>(cost: fn(Size, Size) -> Int fails E) fails BadCutting | E {
  // The last stretch has to be 2-5.
  ranges = List.filled_by(5, item => Range { start: item / 4 * 2, end: min(item + 1, 3) })
  Console.print("{total(5, none, cost)} {total(5, 4, cost)} {total_within(5, ranges, cost)}")
}

fn squared(start: Size, end: Size) -> Int {
  length = Place.of(end - start) else panic("there are five items")
  length * length + 2
}

fn main() {
  try_all(squared)

  var longest = 0
  try_all((start, end) => {
    longest = max(longest, end - start)
    squared(start, end)
  })

  try_all((start, end) => {
    Log.line("pricing {start}-{end}")
    squared(start, end)
  })

  try_all((start, end) => {
    if end - start > 100 { fail TooLong {} }
    squared(start, end)
  })

  Log.line("the longest had {longest} items")
}
END

exit $status

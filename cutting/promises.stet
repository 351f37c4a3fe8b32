// What the calls for a cutting have to do. Their cost function also looks its answers up.

part of proved

pub fn quote(table: Prices, start: Size, end: Size) -> Int {
  table.by_end.get(end)?.get(start) else 0
}

pub fn cheapest_cutting(table: Prices, size: Int, count: Int?) -> Cutting? {
  require size <= Size.largest()
  claim never panics except [smawk.evaluate]
  claim (succeeds or fails :overflow) == are_numbers(size, count)
  claim if succeeds { table.is_outcome(unlimited(size), count, result) }
  claim if fails :overflow { table.overflow(unlimited(size), count) }

  with_proofs.cheapest_cutting(size, (start, end) => quote(table, start, end), count)
}

pub fn cheapest_cutting_within(table: Prices, size: Int, ranges: [Range], count: Int?) -> Cutting? {
  claim never panics except [smawk.evaluate]
  claim (succeeds or fails :overflow) == (are_numbers(size, count) and are_starts(size, ranges))
  claim if succeeds { table.is_outcome(ranges, count, result) }
  claim if fails :overflow { table.overflow(ranges, count) }

  with_proofs.cheapest_cutting_within(size, ranges, (start, end) => quote(table, start, end), count)
}

pub fn usual_cheapest_cutting(table: Prices, size: Int, count: Int?) -> Cutting? {
  claim (succeeds or fails :overflow) == are_numbers(size, count)

  best_partners.cheapest_cutting(size, (start, end) => quote(table, start, end), count)
}

pub fn usual_cheapest_cutting_within(
  table: Prices,
  size: Int,
  ranges: [Range],
  count: Int?,
) -> Cutting? {
  claim (succeeds or fails :overflow) == (are_numbers(size, count) and are_starts(size, ranges))

  best_partners.cheapest_cutting_within(
    size,
    ranges,
    (start, end) => quote(table, start, end),
    count,
  )
}

// Costs of stretches for the tests, and two slow ways to find the cutting that they should get.
import best_partners { Cutting, Range, Stretch }
import random
import ./tables { Table, any_table, uncrossed_table }

// Few enough items to try every cutting.
pub type Few = Int where 0 <= it <= 9

pub type Costs = scattered_ties | convex_lengths | breaking

// A table has a row for each end, and a column for each start. Only `breaking` breaks the
// condition.
pub fn stretch_table(size: Int, costs: Costs, edit rng: random.Rng) -> Table {
  match costs {
    :scattered_ties => uncrossed_table(size + 1, size + 1, edit rng)
    :breaking => any_table(size + 1, size + 1, edit rng)
    :convex_lengths => {
      (fee, spread) = (rng.below(1 + size * size) >> rng.below(12), 1 + rng.below(20))
      var km = 0
      places = List.filled_by(size + 1, _ => {
        km += rng.below(3)
        (km, fee + rng.below(spread))
      })

      places.map(((end, _)) => places.map(((start, toll)) => (end - start).pow(2) + toll))
    }
  }
}

// The ranges that allow just the stretches with from `shortest` to `longest` items.
pub fn with_lengths(size: Int, shortest: Int, longest: Int) -> List<Range> {
  List.filled_by(size, item => Range {
    start: max(item + 1 - longest, 0),
    end: max(item + 2 - shortest, 0),
  })
}

pub fn unlimited(size: Int) -> List<Range> { with_lengths(size, 1, size) }

// Ranges that move forward, for stretches of some least and greatest lengths. Each end may stall,
// and some ranges are empty, so that there are positions that no cutting can reach.
pub fn some_starts(size: Int, edit rng: random.Rng) -> List<Range> {
  shortest = 1 + (rng.below(1 + size / 3) >> rng.below(5))
  longest = shortest + (rng.below(size + 1) >> rng.below(5))
  (patience, rarity) = (1 + (rng.below(8) >> rng.below(4)), 2 + rng.below(20))
  var start = 0, end = 0
  List.filled_by(size, item => {
    if rng.below(patience) == 0 { start = max(item + 1 - longest, 0) }
    if rng.below(patience) == 0 or end == 0 { end = max(item + 2 - shortest, 0) }
    if start < end and rng.below(rarity) > 0 { return Range { start, end } }
    anywhere = rng.below(item + 2)
    Range { start: anywhere, end: anywhere }
  })
}

pub fn is_allowed(ranges: [Range], start: Int, end: Int) -> Bool {
  0 <= start < end <= ranges.size and ranges[end - 1].start <= start < ranges[end - 1].end
}

pub fn words(cutting: Cutting?) -> Text {
  Cutting { stretches, total } = cutting else return "none"
  "{stretches.map(it => "{it.start}-{it.end} at {it.cost}").join(", ")}, for {total}"
}

fn cutting_of(stretches: [Stretch]) -> Cutting {
  Cutting { stretches, total: stretches.sum(stretch => stretch.cost) }
}

// Each bit of `cuts` says whether a stretch ends after that item.
pub fn try_all(table: Table, ranges: [Range], count: Int? = none) -> Cutting? {
  var allowed = List<Cutting>()
  for cuts in 0..1 << max(ranges.size - 1, 0) {
    var stretches = List<Stretch>(), start = 0
    for end in 1..=ranges.size {
      if end < ranges.size and ((cuts >> (end - 1)) & 1) == 0 { continue }
      stretches.push(Stretch { start, end, cost: table[end][start] })
      start = end
    }

    if count is some(exact) and stretches.size != exact { continue }
    if stretches.all(it => is_allowed(ranges, it.start, it.end)) {
      allowed.push(cutting_of(stretches))
    }
  }

  allowed.min_by(cutting => (cutting.total, cutting.stretches.reversed().map(it => it.start)))
}

// Scans every start for each end.
pub fn scan_all(table: Table, ranges: [Range]) -> Cutting? {
  var best: List<Cutting?> = [cutting_of([])]
  for end in 1..=ranges.size { best.push(extend_best(table, ranges, best, end)) }
  best[ranges.size]
}

// The same, once for each stretch.
pub fn scan_exactly(table: Table, ranges: [Range], count: Int) -> Cutting? {
  var best = List<Cutting?>.filled(ranges.size + 1, none)
  best[0] = cutting_of([])
  for _ in 0..count {
    best = List.filled_by(best.size, end => {
      if end > 0 { extend_best(table, ranges, best, end) } else { none }
    })
  }

  best[ranges.size]
}

fn extend_best(table: Table, ranges: [Range], best: [Cutting?], end: Int) -> Cutting? {
  var least: (Int, Int)? = none
  for start in ranges[end - 1].start..ranges[end - 1].end {
    total = (best[start]?.total else continue) + table[end][start]
    if least is none or (least is some((known, _)) and total < known) { least = (total, start) }
  }

  (_, start) = try least
  cutting_of((try best[start]).stretches + [Stretch { start, end, cost: table[end][start] }])
}

pub fn expect_allowed(cutting: Cutting, table: Table, ranges: [Range]) {
  var covered = 0
  for Stretch { start, end, cost } in cutting.stretches {
    expect start == covered and is_allowed(ranges, start, end) and cost == table[end][start]
    covered = end
  }

  expect covered == ranges.size and cutting == cutting_of(cutting.stretches)
}

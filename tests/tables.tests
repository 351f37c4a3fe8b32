// Tables of costs for the tests, and the full scan that says what the answers should be.
import best_partners { Match, Range }
import random

pub type Table = List<List<Int>>
pub type Length = Int where 0 <= it <= 40

pub fn up_to(size: Int) -> List<Int> { List.filled_by(size, at => at) }

// Any table that meets the uncrossing condition is a cost for each row, plus one for each column,
// less running totals of amounts that aren't negative. Small amounts make for many ties.
pub fn uncrossed_table(height: Int, width: Int, edit rng: random.Rng) -> Table {
  rarity = 1 + rng.below(8)
  var slopes = List.filled_by(width, at => at * height / (width * rarity) + rng.below(3) - 1)
  var rows = Table()
  for _ in 0..height {
    var row = List<Int>(), cost = rng.below(20) - 10
    for edit slope in slopes {
      if rng.below(rarity) == 0 { slope -= 1 }
      cost += slope
      row.push(cost)
    }

    rows.push(row)
  }

  rows
}

pub fn any_table(height: Int, width: Int, edit rng: random.Rng) -> Table {
  List.filled_by(height, _ => List.filled_by(width, _ => rng.below(9) - 4))
}

pub fn scan(row: [Int], start: Int, end: Int) -> Match<Int>? {
  cost = try row[start..end].min()
  Match<Int> { partner: start + try row[start..end].find(cost), cost }
}

// A current partner for each item, or for about one in four, none.
pub fn some_current(height: Int, width: Int, edit rng: random.Rng) -> List<Int?> {
  List.filled_by(height, _ => if width == 0 or rng.below(4) == 0 { none } else { rng.below(width) })
}

pub type Movement = forward | anywhere

pub fn some_ranges(
  height: Int,
  width: Int,
  movement: Movement,
  edit rng: random.Rng,
) -> List<Range> {
  pairs = List.filled_by(height, _ => (rng.below(width + 1), rng.below(width + 1)))
  var starts = pairs.map(((a, b)) => min(a, b)), ends = pairs.map(((a, b)) => max(a, b))
  if movement is :forward {
    starts.sort()
    ends.sort()
  }

  List.filled_by(height, item => Range { start: starts[item], end: ends[item] })
}

pub type Shape = scattered | own_radius | shrinking | sawtooth | nearly_all

// Wide ranges that often move backward, with some among them that are narrow or empty.
pub fn wide_ranges(height: Int, width: Int, shape: Shape, edit rng: random.Rng) -> List<Range> {
  (tooth, rarity) = (2 + rng.below(8), 2 + rng.below(50))
  List.filled_by(height, item => {
    (middle, drawn) = (item * width / height, rng.below(width + 1))
    (a, b) = match shape {
      :scattered => (drawn, rng.below(width + 1))
      :own_radius => (middle - drawn, middle + drawn)
      :shrinking => (0, width - middle)
      :sawtooth => (item % tooth, width - tooth + item % tooth)
      :nearly_all => (rng.below(3), width - rng.below(3))
    }

    (start, end) = (min(a, b).clamp(0, width), max(a, b).clamp(0, width))
    Range { start, end: if rng.below(rarity) == 0 { min(start + rng.below(4), end) } else { end } }
  })
}

// Enough items and partners for a scan of wide ranges to break the limit on evaluations. Half the
// time, the number of partners is within one of a power of two.
pub fn wide_sizes(edit rng: random.Rng) -> (Int, Int) {
  near_power = (1 << (5 + rng.below(5))) - 1 + rng.below(3)
  (200 + rng.below(500), if rng.below(2) == 0 { near_power } else { 1 + rng.below(700) })
}

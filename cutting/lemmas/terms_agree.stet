// Why the search's own terms say the same as those of a table of its prices.

import ../../best_partners { Range, Stretch }
import ../search as cutting { total_of }
import ../terms/promises { Prices, fits, is_int }

pub proof fn none_fits(ranges: [Range], count: Int?) {
  require cutting.has_no_cutting(ranges, count)

  claim every table: Prices { table.is_outcome(ranges, count, none) }
}

proof fn answers_agree<E>(
  table: Prices,
  ranges: [Range],
  count: Int?,
  cut: [Stretch],
  cost: fn(Int, Size) -> Int? fails E,
) {
  require table.are_from(ranges.size, cost),
    cutting.is_answer(ranges, 0, ranges.size, count, cut, cost)

  claim table.is_answer(ranges, count, cut)

  prove every other: List<Stretch> {
    if fits(ranges, count, other) and table.are_shown(other) {
      cutting.is_cutting(ranges, 0, ranges.size, count, other) and cutting.is_priced(other, cost)
    }
  }

  prove if table.are_uncrossed(ranges) { cutting.is_uncrossed(ranges, cost) }
}

pub proof fn outcomes_agree<E>(
  ranges: [Range],
  count: Int?,
  found: List<Stretch>?,
  cost: fn(Int, Size) -> Int? fails E,
) {
  require cutting.is_outcome(ranges, count, found, cost)

  claim every table: Prices {
    if table.are_from(ranges.size, cost) {
      if found is some(cut) {
        table.is_answer(ranges, count, cut)
          and (is_int(total_of(cut)) or table.overflow(ranges, count))
      } else {
        table.is_outcome(ranges, count, none)
      }
    }
  }

  if found is some(cut) {
    prove every table: Prices {
      if table.are_from(ranges.size, cost) { table.is_answer(ranges, count, cut) }
    } by {
      answers_agree(table, ranges, count, cut, cost)
    }
  } else {
    none_fits(ranges, count)
  }
}

pub proof fn count_needs_room(ranges: [Range], count: Int) {
  require not (min(ranges.size, 1) <= count <= ranges.size)

  claim every table: Prices { table.is_outcome(ranges, count, none) }

  cutting.count_is_out_of_reach(ranges, count)
}

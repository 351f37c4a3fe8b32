// What a replan adds to a search: each item's choice between its current partner and the one found.

part of best_partners

fn keep_current<proving, E>(
  edit matches: [Match<Int>],
  current: [Int?],
  margin: Int,
  cost: fn(Int, Size) -> Int? fails E,
) fails E {
  proved require if proving > 0 {
    current.size == matches.size and are_positions(current, Size.largest())
  }

  claim before smawk.evaluate(item, partner) {
    if proving > 0 { 0 <= item < current.size and current[item] == Int(partner) }
  }

  claim if proving > 0 { smawk.evaluate.calls.size <= current.size }
  claim if proving > 0 and succeeds {
    every item, chosen in matches {
      is_choice(item, current[item], (old matches)[item], margin, chosen, cost)
    }
  }

  for item, entry in current {
    invariant if proving > 0 { smawk.evaluate.calls.size <= item }
    invariant if proving > 0 {
      every at, chosen in matches {
        is_choice(
          at,
          if at < item { current[at] } else { none },
          (old matches)[at],
          margin,
          chosen,
          cost,
        )
      }
    }

    if entry is some(partner) {
      matches[item] = keep_or_move<proving>(item, partner, matches[item], margin, cost)
    }
  }
}

fn keep_current_within<proving, E>(
  edit matches: [Match<Int>?],
  ranges: [Range],
  current: [Int?],
  margin: Int,
  cost: fn(Int, Size) -> Int? fails E,
) fails E {
  proved require if proving > 0 {
    current.size == matches.size == ranges.size and are_positions(current, Size.largest())
  }

  claim before smawk.evaluate(item, partner) {
    if proving > 0 {
      0 <= item < ranges.size and smawk.is_in(partner, ranges[item])
    }
  }

  claim if proving > 0 { smawk.evaluate.calls.size <= current.size }
  claim if proving > 0 and succeeds {
    every item, chosen in matches {
      is_choice_within(item, ranges[item], current[item], (old matches)[item], margin, chosen, cost)
    }
  }

  for item, entry in current {
    invariant if proving > 0 { smawk.evaluate.calls.size <= item }
    invariant if proving > 0 {
      every at, chosen in matches {
        is_choice_within(
          at,
          ranges[at],
          if at < item { current[at] } else { none },
          (old matches)[at],
          margin,
          chosen,
          cost,
        )
      }
    }

    if entry is some(partner)
        and ranges[item].start <= partner < ranges[item].end
        and matches[item] is some(found) {
      matches[item] = keep_or_move<proving>(item, partner, found, margin, cost)
    }
  }
}

// Chooses between an item's current partner and the one that the search found.
inline fn keep_or_move<proving, E>(
  item: Size,
  partner: Size,
  found: Match<Int>,
  margin: Int,
  cost: fn(Int, Size) -> Int? fails E,
) -> Match<Int> fails E {
  if partner == found.partner { return found }
  kept = Match { partner, cost: smawk.evaluate<proving, Int>(item, partner, cost) }
  saving = i128(kept.cost) - i128(found.cost)
  if saving > margin { found } else { kept }
}

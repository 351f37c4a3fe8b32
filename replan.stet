// Searches again, but leaves each item with its current partner unless moving is worth it.

part of best_partners

// - `wrong_current_count` has the number of entries in `current`, and then the number of items.
// - `no_such_partner` has the first item whose current partner isn't a position in the partners.
pub type BadReplan = negative_margin | wrong_current_count(Size, Size) | no_such_partner(Size)

BadReplan is Shown {
  fn text(self) -> Text {
    match self {
      :negative_margin => "the margin can't be negative"
      :wrong_current_count(entries, items) =>
        "expected {items.with_noun("current partner", "current partners")}, but got {entries}"
      :no_such_partner(item) => "the current partner of item {item} isn't in the list of partners"
    }
  }
}

// Like `cheapest`, but items[i] keeps the partner at position current[i] unless its cheapest one
// saves more than `margin`. A new item has none there. It calls `cost` at most once more for each
// item than `cheapest` does.
pub fn replan<Item, Partner, E>(
  items: [Item],
  partners: [Partner],
  current: [Int?],
  margin: Int,
  cost: fn(Item, Partner) -> Int fails E,
) -> List<Match<Int>> fails BadReplan | NoPartners | NotFinite | E {
  claim if succeeds { result.size == items.size }

  search_again<0, Item, Partner>(items, partners, current, margin, cost)
}

// Like `replan`, but with the ranges of `cheapest_within`. An item can't keep a partner outside its
// range, whatever the margin, and that pair isn't priced.
pub fn replan_within<Item, Partner, E>(
  items: [Item],
  partners: [Partner],
  ranges: [Range],
  current: [Int?],
  margin: Int,
  cost: fn(Item, Partner) -> Int fails E,
) -> List<Match<Int>?> fails BadReplan | BadRanges | NotFinite | E {
  claim if succeeds { result.size == items.size }

  search_again_within<0, Item, Partner>(items, partners, ranges, current, margin, cost)
}

internal inline fn search_again<proving, Item, Partner, E>(
  items: [Item],
  partners: [Partner],
  current: [Int?],
  margin: Int,
  cost: fn(Item, Partner) -> Int fails E,
) -> List<Match<Int>> fails BadReplan | NoPartners | NotFinite | E {
  // Beyond one search, only current partners are priced.
  claim if proving > 0 { search.calls.size <= 1 and keep_current.calls.size <= 1 }
  claim never uses smawk.evaluate except [search, keep_current]

  check_current(current, margin, items.size, partners.size)
  var matches = search<proving, Item, Partner, Int>(items, partners, cost)
  keep_current<proving>(edit matches, current, margin, (item, partner) => {
    cost(try items.get(item), try partners.get(partner))
  })

  matches
}

internal inline fn search_again_within<proving, Item, Partner, E>(
  items: [Item],
  partners: [Partner],
  ranges: [Range],
  current: [Int?],
  margin: Int,
  cost: fn(Item, Partner) -> Int fails E,
) -> List<Match<Int>?> fails BadReplan | BadRanges | NotFinite | E {
  claim if proving > 0 {
    search_within.calls.size <= 1 and keep_current_within.calls.size <= 1
  }

  claim never uses smawk.evaluate except [search_within, keep_current_within]

  check_current(current, margin, items.size, partners.size)
  var matches = search_within<proving, Item, Partner, Int>(items, partners, ranges, cost)
  keep_current_within<proving>(edit matches, ranges, current, margin, (item, partner) => {
    cost(try items.get(item), try partners.get(partner))
  })

  matches
}

fn check_current(current: [Int?], margin: Int, item_count: Size, partner_count: Size)
    fails BadReplan {
  claim succeeds
    == (margin >= 0 and current.size == item_count and are_positions(current, partner_count))

  if margin < 0 { fail :negative_margin }
  if current.size != item_count { fail :wrong_current_count(current.size, item_count) }
  for item, entry in current {
    if entry is some(partner) and not (0 <= partner < partner_count) { fail :no_such_partner(item) }
  }
}

fn keep_current<proving, E>(
  edit matches: [Match<Int>],
  current: [Int?],
  margin: Int,
  cost: fn(Int, Size) -> Int? fails E,
) fails E {
  proved require if proving > 0 {
    current.size == matches.size and are_positions(current, Size.largest())
  }

  claim before smawk.evaluate(item, partner) {
    if proving > 0 { 0 <= item < current.size and current[item] == Int(partner) }
  }

  claim if proving > 0 { smawk.evaluate.calls.size <= current.size }
  claim if proving > 0 and succeeds {
    every item, chosen in matches {
      is_choice(item, current[item], (old matches)[item], margin, chosen, cost)
    }
  }

  for item, entry in current {
    invariant if proving > 0 { smawk.evaluate.calls.size <= item }
    invariant if proving > 0 {
      every at, chosen in matches {
        is_choice(
          at,
          if at < item { current[at] } else { none },
          (old matches)[at],
          margin,
          chosen,
          cost,
        )
      }
    }

    if entry is some(partner) {
      matches[item] = keep_or_move<proving>(item, partner, matches[item], margin, cost)
    }
  }
}

fn keep_current_within<proving, E>(
  edit matches: [Match<Int>?],
  ranges: [Range],
  current: [Int?],
  margin: Int,
  cost: fn(Int, Size) -> Int? fails E,
) fails E {
  proved require if proving > 0 {
    current.size == matches.size == ranges.size and are_positions(current, Size.largest())
  }

  claim before smawk.evaluate(item, partner) {
    if proving > 0 {
      0 <= item < ranges.size and smawk.is_in(partner, ranges[item])
    }
  }

  claim if proving > 0 { smawk.evaluate.calls.size <= current.size }
  claim if proving > 0 and succeeds {
    every item, chosen in matches {
      is_choice_within(item, ranges[item], current[item], (old matches)[item], margin, chosen, cost)
    }
  }

  for item, entry in current {
    invariant if proving > 0 { smawk.evaluate.calls.size <= item }
    invariant if proving > 0 {
      every at, chosen in matches {
        is_choice_within(
          at,
          ranges[at],
          if at < item { current[at] } else { none },
          (old matches)[at],
          margin,
          chosen,
          cost,
        )
      }
    }

    if entry is some(partner)
        and ranges[item].start <= partner < ranges[item].end
        and matches[item] is some(found) {
      matches[item] = keep_or_move<proving>(item, partner, found, margin, cost)
    }
  }
}

// Chooses between an item's current partner and the one that the search found.
inline fn keep_or_move<proving, E>(
  item: Size,
  partner: Size,
  found: Match<Int>,
  margin: Int,
  cost: fn(Int, Size) -> Int? fails E,
) -> Match<Int> fails E {
  if partner == found.partner { return found }
  kept = Match { partner, cost: smawk.evaluate<proving, Int>(item, partner, cost) }
  saving = i128(kept.cost) - i128(found.cost)
  if saving > margin { found } else { kept }
}

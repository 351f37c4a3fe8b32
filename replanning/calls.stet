// The calls that search again, but leave each item with its current partner unless moving pays.

part of best_partners

// - `wrong_current_count` has the number of entries in `current`, and then the number of items.
// - `no_such_partner` has the first item whose current partner isn't a position in the partners.
pub type BadReplan = negative_margin | wrong_current_count(Size, Size) | no_such_partner(Size)

BadReplan is Shown {
  fn text(self) -> Text {
    match self {
      :negative_margin => "the margin can't be negative"
      :wrong_current_count(entries, items) =>
        "expected {items.with_noun("current partner", "current partners")}, but got {entries}"
      :no_such_partner(item) => "the current partner of item {item} isn't in the list of partners"
    }
  }
}

// Like `cheapest`, but items[i] keeps the partner at position current[i] unless its cheapest one
// saves more than `margin`. A new item has none there. It calls `cost` at most once more for each
// item than `cheapest` does.
pub fn replan<Item, Partner, E>(
  items: [Item],
  partners: [Partner],
  current: [Int?],
  margin: Int,
  cost: fn(Item, Partner) -> Int fails E,
) -> List<Match<Int>> fails BadReplan | NoPartners | NotFinite | E {
  claim if succeeds { result.size == items.size }

  search_again<0, Item, Partner>(items, partners, current, margin, cost)
}

// Like `replan`, but with the ranges of `cheapest_within`. An item can't keep a partner outside its
// range, whatever the margin, and that pair isn't priced.
pub fn replan_within<Item, Partner, E>(
  items: [Item],
  partners: [Partner],
  ranges: [Range],
  current: [Int?],
  margin: Int,
  cost: fn(Item, Partner) -> Int fails E,
) -> List<Match<Int>?> fails BadReplan | BadRanges | NotFinite | E {
  claim if succeeds { result.size == items.size }

  search_again_within<0, Item, Partner>(items, partners, ranges, current, margin, cost)
}

internal inline fn search_again<proving, Item, Partner, E>(
  items: [Item],
  partners: [Partner],
  current: [Int?],
  margin: Int,
  cost: fn(Item, Partner) -> Int fails E,
) -> List<Match<Int>> fails BadReplan | NoPartners | NotFinite | E {
  // Beyond one search, only current partners are priced.
  claim if proving > 0 { search.calls.size <= 1 and keep_current.calls.size <= 1 }
  claim never uses smawk.evaluate except [search, keep_current]

  check_current(current, margin, items.size, partners.size)
  var matches = search<proving, Item, Partner, Int>(items, partners, cost)
  keep_current<proving>(edit matches, current, margin, (item, partner) => {
    cost(try items.get(item), try partners.get(partner))
  })

  matches
}

internal inline fn search_again_within<proving, Item, Partner, E>(
  items: [Item],
  partners: [Partner],
  ranges: [Range],
  current: [Int?],
  margin: Int,
  cost: fn(Item, Partner) -> Int fails E,
) -> List<Match<Int>?> fails BadReplan | BadRanges | NotFinite | E {
  claim if proving > 0 {
    search_within.calls.size <= 1 and keep_current_within.calls.size <= 1
  }

  claim never uses smawk.evaluate except [search_within, keep_current_within]

  check_current(current, margin, items.size, partners.size)
  var matches = search_within<proving, Item, Partner, Int>(items, partners, ranges, cost)
  keep_current_within<proving>(edit matches, ranges, current, margin, (item, partner) => {
    cost(try items.get(item), try partners.get(partner))
  })

  matches
}

fn check_current(current: [Int?], margin: Int, item_count: Size, partner_count: Size)
    fails BadReplan {
  claim succeeds
    == (margin >= 0 and current.size == item_count and are_positions(current, partner_count))

  if margin < 0 { fail :negative_margin }
  if current.size != item_count { fail :wrong_current_count(current.size, item_count) }
  for item, entry in current {
    if entry is some(partner) and not (0 <= partner < partner_count) { fail :no_such_partner(item) }
  }
}

// The search for four pairings that break the uncrossing condition.

part of best_partners

// Neighboring partners are enough, since the condition for any two is the sum of those between
// them.
inline fn first_violation<proving, Cost: Ordered + Addable, E>(
  item_count: Size,
  partner_count: Size,
  model: ProofOnly<smawk.Model>,
  range_of: pure fn(Int) -> Range?,
  cost: fn(Int, Size) -> Cost? fails E,
) -> Violation<Cost>? fails NotFinite | E {
  proved require if proving > 0 {
    model.ranges.size == item_count
      and model.has_ranges(range_of)
      and model.columns == Range { start: 0, end: partner_count }
      and every range in model.ranges { range.start >= 0 }
  }

  claim before smawk.evaluate(item, partner) {
    if proving > 0 { model.allows(item, partner) }
  }

  claim if proving > 0 and succeeds and result is some(violation) {
    is_violation(model, violation, cost)
  }

  claim if proving > 0 and succeeds and result is none {
    every right in 1..partner_count { is_uncrossed_before(model, right, item_count, cost) }
  }

  // Items join `compared` and leave it with their ranges, so that forbidden pairs take no time.
  starting = items_by_start<proving>(item_count, model, range_of)
  var known = List<Cost>.filled(item_count, 0), compared = List<Size>()
  for right in 1..partner_count {
    invariant every item in compared { item < item_count }
    invariant if proving > 0 { have_step(model.ranges, compared, right - 1) }

    if starting.get(right - 1) is some(joining) { compared = merge<proving>(compared, joining) }
    drop_ended<proving>(edit compared, right, model, range_of)
    found = violation_before<proving, Cost>(right, compared, edit known, model, range_of, cost)
    if found is not none { return found }
  }

  none
}

// Lists the items whose ranges start at each partner, up to the last at which any does.
fn items_by_start<proving>(
  item_count: Size,
  model: ProofOnly<smawk.Model>,
  range_of: pure fn(Int) -> Range?,
) -> List<List<Size>> {
  proved require if proving > 0 {
    model.ranges.size == item_count and model.has_ranges(range_of)
  }

  claim every items in result {
    every item in items { item < item_count }
  }

  claim if proving > 0 { are_by_start(model.ranges, result, item_count) }

  var starting = List<List<Size>>()
  for item in 0..item_count {
    invariant every items in starting {
      every earlier in items { earlier < item }
    }

    invariant if proving > 0 { are_by_start(model.ranges, starting, item) }

    start = smawk.row_range(item, range_of).start
    starting.grow_to(start + 1, [])
    starting[start].push(item)
  }

  starting
}

// Keeps the items whose ranges reach as far as this partner. With `retain` and a closure, the
// prover couldn't show that the usual checks give the results of those with proofs.
fn drop_ended<proving>(
  edit items: List<Size>,
  partner: Size,
  model: ProofOnly<smawk.Model>,
  range_of: pure fn(Int) -> Range?,
) {
  spec before = old items

  proved require if proving > 0 {
    model.has_ranges(range_of)
      and is_rising(items)
      and every item in items { item < model.ranges.size }
  }

  claim every item in items { before.has(item) }
  claim if proving > 0 {
    is_rising(items)
      and every item in before { items.has(item) == (partner < model.ranges[item].end) }
  }

  var kept: Size = 0
  for at in 0..items.size {
    invariant kept <= at and items.size == before.size and items[at..] == before[at..]
    invariant every item in items[..kept] { before[..at].has(item) }
    invariant if proving > 0 {
      is_rising(items[..kept]) and every item in before[..at] {
        items[..kept].has(item) == (partner < model.ranges[item].end)
      }
    }

    if partner < smawk.row_range(items[at], range_of).end {
      items[kept] = items[at]
      kept += 1
    }
  }

  items.truncate(kept)
}

// Merges two rising lists that have no item in common.
fn merge<proving>(first: [Size], second: [Size]) -> List<Size> {
  proved require if proving > 0 {
    is_rising(first) and is_rising(second) and every item in first { not second.has(item) }
  }

  claim every item in result { first.has(item) or second.has(item) }
  claim if proving > 0 {
    is_rising(result)
      and every item: Size { result.has(item) == (first.has(item) or second.has(item)) }
  }

  var merged = List<Size>(), from_first: Size = 0, from_second: Size = 0
  merged.reserve_exact(first.size + second.size)
  while from_first < first.size and from_second < second.size {
    decreases first.size + second.size - from_first - from_second

    if first[from_first] < second[from_second] {
      merged.push(first[from_first])
      from_first += 1
    } else {
      merged.push(second[from_second])
      from_second += 1
    }
  }

  merged.extend(first[from_first..])
  merged.extend(second[from_second..])
  merged
}

// Compares each item with the one before it. They're those that may have both `right` and the
// partner before it.
//
// `known` has the costs of that earlier partner, for the items that were compared on the last call,
// and is left with those of `right`.
fn violation_before<proving, Cost: Ordered + Addable, E>(
  right: Size,
  items: [Size],
  edit known: [Cost],
  model: ProofOnly<smawk.Model>,
  range_of: pure fn(Int) -> Range?,
  cost: fn(Int, Size) -> Cost? fails E,
) -> Violation<Cost>? fails NotFinite | E {
  spec is_sound = proving > 0 and are_known(model, right - 1, old known, 0, (old known).size, cost)

  require right > 0
  proved require if proving > 0 {
    model.ranges.size == known.size
      and model.has_ranges(range_of)
      and model.columns.start == 0
      and right < model.columns.end
      and have_step(model.ranges, items, right)
  }

  claim before smawk.evaluate(item, partner) {
    if proving > 0 { model.allows(item, partner) }
  }

  claim if succeeds and is_sound and result is some(violation) {
    is_violation(model, violation, cost)
  }

  claim if succeeds and is_sound and result is none {
    is_uncrossed_before(model, right, known.size, cost)
      and are_known(model, right, known, 0, known.size, cost)
  }

  left = right - 1
  var earlier = -1, earlier_left: Cost = 0, earlier_right: Cost = 0
  for at, item in items {
    invariant if proving > 0 {
      earlier == if at > 0 { items[at - 1] } else { -1 }
    }

    invariant if is_sound and earlier >= 0 {
      has_step(model.ranges[earlier], right)
        and is_known(earlier, left, earlier_left, cost)
        and is_known(earlier, right, earlier_right, cost)
    }

    invariant if is_sound { are_known(model, left, known, earlier + 1, known.size, cost) }
    invariant if is_sound { are_known(model, right, known, 0, earlier + 1, cost) }
    invariant if is_sound { is_uncrossed_before(model, right, earlier + 1, cost) }

    range = smawk.row_range(item, range_of)
    prove if proving > 0 {
      range == model.ranges[item] and none_has_step(model.ranges, earlier + 1, item, right)
    }

    to_left = if range.start < left { known[item] } else { price<proving, Cost>(item, left, cost) }
    to_right = price<proving, Cost>(item, right, cost)
    known[item] = to_right
    if exact.quick_sum_exceeds(earlier_left, to_right, earlier_right, to_left) and earlier >= 0 {
      return Violation {
        uncrossed: (
          Pairing { item: earlier, partner: left, cost: earlier_left },
          Pairing { item, partner: right, cost: to_right },
        ),
        crossed: (
          Pairing { item: earlier, partner: right, cost: earlier_right },
          Pairing { item, partner: left, cost: to_left },
        ),
      }
    }

    (earlier, earlier_left, earlier_right) = (item, to_left, to_right)
  }

  none
}

inline fn price<proving, Cost: Ordered + Addable, E>(
  item: Size,
  partner: Size,
  cost: fn(Int, Size) -> Cost? fails E,
) -> Cost fails NotFinite | E {
  amount = smawk.evaluate<proving, Cost>(item, partner, cost)
  if not is_finite(amount) { fail NotFinite { item, partner } }
  amount
}

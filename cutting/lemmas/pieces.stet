// Why cutting the pieces that are waiting, one after another, cuts the whole.

part of search

proof fn cutting_starts<E>(ranges: [Range], whole: Piece, cost: fn(Int, Size) -> Int? fails E) {
  claim will_answer(ranges, whole, [], [whole], cost)
}

// No piece's budget is negative, so a failure in the last one leaves the whole within its own.
proof fn budget_covers_last(ranges: [Range], waiting: [Piece]) {
  spec last = waiting.size - 1

  require last >= 0, every piece in waiting { piece.has_cutting(ranges) }

  claim budget_of(waiting) == budget_of(waiting[..last]) + waiting[last].budget()
  claim budget_of(waiting[..last]) >= 0
  claim waiting[last].budget()
    >= 10 * (waiting[last].count - 1) * (waiting[last].to - waiting[last].from) + 1
}

proof fn piece_is_cut<E>(
  ranges: [Range],
  whole: Piece,
  found: [Stretch],
  waiting: [Piece],
  only: Stretch,
  cost: fn(Int, Size) -> Int? fails E,
) {
  spec last = waiting.size - 1

  require last >= 0, will_answer(ranges, whole, found, waiting, cost)
  require waiting[last] == Piece { from: only.start, to: only.end, count: 1 }
  require allows(ranges, only.start, only.end), only.cost == price(only.start, only.end, cost)

  claim will_answer(ranges, whole, found + [only], waiting[..last], cost)
}

proof fn piece_is_halved<E>(
  ranges: [Range],
  whole: Piece,
  found: [Stretch],
  waiting: [Piece],
  left: Piece,
  right: Piece,
  cost: fn(Int, Size) -> Int? fails E,
) {
  spec (rest, piece) = (waiting[..waiting.size - 1], waiting[waiting.size - 1])

  require waiting.size > 0, will_answer(ranges, whole, found, waiting, cost)
  require left.from == piece.from, left.to == right.from, right.to == piece.to
  require piece.from <= left.to <= piece.to
  require left.count == piece.left_count(), right.count == piece.count - left.count
  require is_middle(ranges, piece, left.to, cost)

  claim will_answer(ranges, whole, found, rest + [right] + [left], cost)
  claim 10 * (piece.count - 1) * (piece.to - piece.from) + budget_of(rest + [right] + [left])
    <= budget_of(waiting)

  halves_fit_limit(piece.count, left.to - left.from, right.to - right.from)
  prove every first: List<Stretch> {
    if left.is_answer(ranges, first, cost) {
      will_answer(ranges, whole, found + first, rest + [right], cost)
    }
  } by {
    prove every second: List<Stretch> {
      if left.is_answer(ranges, first, cost) and right.is_answer(ranges, second, cost) {
        will_answer(ranges, whole, found + first + second, rest, cost)
      }
    } by {
      halves_are_answer(ranges, piece, left.to, first, second, cost)
      prove piece.is_answer(ranges, first + second, cost)
      prove found + first + second == found + (first + second)
    }
  }
}

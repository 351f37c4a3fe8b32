// The terms of the claims about the pieces that are waiting to be cut.

part of search

spec fn Piece.has_cutting(self, ranges: [Range]) -> Bool { reaches(ranges, @from, @to, @count) }

spec fn Piece.is_answer<E>(
  self,
  ranges: [Range],
  path: [Stretch],
  cost: fn(Int, Size) -> Int? fails E,
) -> Bool {
  opaque

  is_answer(ranges, @from, @to, @count, path, cost)
}

// The most evaluations that it may take.
spec fn Piece.budget(self) -> Int { 20 * (@count - 1) * (@to - @from) + @count }
spec fn budget_of(waiting: [Piece]) -> Int { waiting.sum(piece => piece.budget()) }

// Following `found` with any answer for each piece that's waiting makes an answer for the whole.
spec fn will_answer<E>(
  ranges: [Range],
  whole: Piece,
  found: [Stretch],
  waiting: [Piece],
  cost: fn(Int, Size) -> Int? fails E,
) -> Bool {
  decreases waiting.size

  if waiting.size == 0 { return whole.is_answer(ranges, found, cost) }
  every path: List<Stretch> {
    if waiting[waiting.size - 1].is_answer(ranges, path, cost) {
      will_answer(ranges, whole, found + path, waiting[..waiting.size - 1], cost)
    }
  }
}

// The terms of the claims about finding a piece's middle cut.

part of search

// Where the first `count` stretches end.
spec fn cut_after(from: Int, path: [Stretch], count: Int) -> Int {
  if 0 < count <= path.size { path[count - 1].end } else { from }
}

// The state of `find_middle` after `done` stretches.
spec data Pass {
  ranges: List<Range>,
  piece: Piece,
  windows: List<Range>,
  done: Size,
  starts: Range,
  arrivals: List<Arrival>,
  middles: List<Int>,
}

// The first search has one start, and the last has one end, so together they count as one.
spec fn Pass.budget(self) -> Int {
  if @done == 0 { return 0 }
  if @done == @piece.count { return 10 * (@piece.count - 1) * (@piece.to - @piece.from) }
  10 * (@done - 1) * (@piece.to - @piece.from) + 7 * (@piece.to - @piece.from) - 4
}

spec fn Pass.window(self) -> Range {
  require @done <= @piece.count < @windows.size

  @windows[@piece.count - @done]
}

// The path is the answer for one of the starts, and has its total and its middle cut.
spec fn Pass.is_way<E>(
  self,
  at: Int,
  path: [Stretch],
  cost: fn(Int, Size) -> Int? fails E,
) -> Bool {
  0 <= at < @arrivals.size == @middles.size
    and is_answer(@ranges, @piece.from, @starts.start + at, @done, path, cost)
    and total_of(path) == @arrivals[at].cost
    and cut_after(@piece.from, path, min(@done, @piece.left_count())) == @middles[at]
}

spec fn Pass.has_way<E>(self, at: Int, cost: fn(Int, Size) -> Int? fails E) -> Bool {
  opaque

  any path: List<Stretch> { @is_way(at, path, cost) }
}

spec fn Pass.is_laid_out(self) -> Bool {
  are_dense(@ranges)
    and @done <= @piece.count
    and @piece.count > 1
    and @piece.has_cutting(@ranges)
    and @windows.size == @piece.count + 1
    and are_windows(@ranges, @piece, @windows)
    and @piece.from + @done <= @starts.start < @starts.end <= @piece.to - (@piece.count - @done) + 1
    and (@done > 0 or @starts.end == @piece.from + 1)
    and (@done < @piece.count or @starts.start == @piece.to)
    and is_layer(@ranges, @piece.from, @done, @window(), @starts)
}

spec fn Pass.is_sound<E>(self, cost: fn(Int, Size) -> Int? fails E) -> Bool {
  @is_laid_out()
    and @middles.size == @arrivals.size == @starts.end - @starts.start
    and every at, arrival in @arrivals {
      is_bounded(arrival.cost, @starts.start + at) and @has_way(at, cost)
    }
}

spec fn Pass.block(self, ends: Range) -> Block {
  Block { ranges: @ranges, ends, starts: @starts, arrivals: @arrivals }
}

// The next pass has the block's answers, each with the middle cut of the start that it chose.
spec fn Pass.leads_to<E>(self, next: Pass, cost: fn(Int, Size) -> Int? fails E) -> Bool {
  @is_sound(cost)
    and next.is_laid_out()
    and (next.ranges == @ranges and next.piece == @piece and next.windows == @windows)
    and next.done == @done + 1
    and @block(next.starts).is_answered(next.arrivals, cost)
    and next.middles.size == next.arrivals.size
    and every at, middle in next.middles {
      middle
        == if @done < @piece.left_count() {
          next.starts.start + at
        } else {
          @middles[next.arrivals[at].partner - @starts.start]
        }
    }
}

// Each side of that cut can make its own share of the stretches.
spec fn Piece.can_halve(self, ranges: [Range], middle: Int) -> Bool {
  reaches(ranges, @from, middle, @left_count())
    and reaches(ranges, middle, @to, @count - @left_count())
}

// An answer has a cut there, after half of its stretches.
spec fn is_middle<E>(
  ranges: [Range],
  piece: Piece,
  middle: Int,
  cost: fn(Int, Size) -> Int? fails E,
) -> Bool {
  opaque

  any path: List<Stretch> {
    is_answer(ranges, piece.from, piece.to, piece.count, path, cost)
      and cut_after(piece.from, path, piece.left_count()) == middle
  }
}

// The cheapest cutting with an exact number of stretches.
//
// Each stretch takes a search, from the ends that the one before can reach. Keeping every search's
// answers would take memory for each item in each stretch. So, as in Hirschberg's method, one pass
// finds only the middle cut, and then each side is cut by itself. That takes twice the searches.
//
// A search only looks at the ends from which the stretches that are left might reach the last one.
// So it's short if the ranges and the count leave its cut few places to fall.

part of search

// The items in from..to, which are to make `count` stretches.
data Piece { from: Size, to: Size, count: Size where it > 0 }

// How many of its stretches come before its middle cut.
fn Piece.left_count(self) -> Size { @count / 2 }

fn can_cut<proving>(ranges: [Range], count: Size) -> Bool {
  proved require if proving > 0 { are_dense(ranges) }
  claim if proving > 0 { result == reaches(ranges, 0, ranges.size, count) }

  all_ends = Range { start: 1, end: ranges.size + 1 }
  var reached = Range { start: 0, end: 1 }
  for done in 0..count {
    spec window = Range { start: min(done, 1), end: all_ends.end }

    // As the ranges move forward, the ends that `done` stretches can reach have no gap.
    invariant if proving > 0 { is_layer(ranges, 0, done, window, reached) }

    ends = next_ends<proving>(ranges, reached, all_ends)
    proof if proving > 0 { next_layer(ranges, 0, done, window, reached, all_ends, ends) }

    if ends.start == ends.end {
      proof if proving > 0 and reaches(ranges, 0, ranges.size, count) {
        layer_has_an_end(ranges, ranges.size, count, done + 1, ends)
      }

      return false
    }

    reached = ends
  }

  reached.end == ranges.size + 1
}

// The ends in `window` that may have one of `starts`.
fn next_ends<proving>(ranges: [Range], starts: Range, window: Range) -> Range {
  proved require if proving > 0 {
    are_dense(ranges) and 1 <= window.start <= window.end <= ranges.size + 1
  }

  claim if proving > 0 { are_ends_of(ranges, starts, window, result) }

  first = window.start
    + ranges[window.start - 1..window.end - 1].partition_point(range => range.end <= starts.start)
  ends = Range { start: first, end: first_end_past<proving>(ranges, starts, first, window.end) }
  proof if proving > 0 { edges_are_enough(ranges, starts, window, ends) }
  ends
}

// For each number of stretches that are left, a window with all the positions from which those can
// reach the piece's end. Some of its others may lead nowhere, which costs only a little time.
fn find_windows<proving>(ranges: [Range], piece: Piece) -> List<Range> {
  proved require if proving > 0 { are_dense(ranges) and piece.has_cutting(ranges) }
  claim if proving > 0 {
    result.size == piece.count + 1 and are_windows(ranges, piece, result)
  }

  var windows: List<Range> = [Range { start: piece.to, end: piece.to + 1 }]
  windows.reserve_exact(piece.count)
  proof if proving > 0 { windows_start(ranges, piece, windows) }
  for left in 0..piece.count {
    // Each window has the starts of the one before, and a cutting passes through it.
    invariant if proving > 0 {
      windows.size == left + 1 and are_windows(ranges, piece, windows)
    }

    // Each stretch before this one needs an item.
    (ends, done) = (windows[left], piece.count - left - 1)
    proof if proving > 0 { read_window(ranges, piece, windows, left) }
    starts = Range {
      start: max(ranges[ends.start - 1].start, piece.from + done),
      end: ranges[ends.end - 2].end,
    }

    proof if proving > 0 { windows_go_on(ranges, piece, windows, starts) }
    windows.push(starts)
  }

  windows
}

// Cuts the whole piece, which must have a cutting. It keeps its own stack, since an importer's
// proof can't follow its cost function into a recursion.
fn cut_exactly<proving, E>(
  ranges: [Range],
  whole: Piece,
  cost: fn(Int, Size) -> Int? fails E,
) -> List<Stretch> fails E {
  proved require if proving > 0 { are_dense(ranges) and whole.has_cutting(ranges) }
  claim if proving > 0 { smawk.evaluate.calls.size <= whole.budget() }
  claim if proving > 0 and succeeds { whole.is_answer(ranges, result, cost) }

  // The last piece that's waiting is the next along the list.
  var found = List<Stretch>(), waiting: List<Piece> = [whole]
  found.reserve_exact(whole.count)
  proof if proving > 0 { cutting_starts(ranges, whole, cost) }

  // Each step finds one of the cuts, or prices one of the stretches.
  steps = 2 * whole.count - 1
  for step in 0..steps {
    spec was_found = found
    spec was_waiting = waiting

    invariant if proving > 0 { step + waiting.sum(it => 2 * it.count - 1) == steps }
    invariant if proving > 0 {
      every later in waiting { later.has_cutting(ranges) }
    }

    invariant if proving > 0 { will_answer(ranges, whole, was_found, was_waiting, cost) }
    invariant if proving > 0 {
      smawk.evaluate.calls.size + budget_of(waiting) <= whole.budget()
    }

    piece = waiting.remove(waiting.size - 1)
    proof if proving > 0 { budget_covers_last(ranges, was_waiting) }
    if piece.count == 1 {
      (start, end) = (piece.from, piece.to)
      only = Stretch { start, end, cost: evaluate<proving>(ranges, start, end, cost) }
      found.push(only)
      proof if proving > 0 {
        piece_is_cut(ranges, whole, was_found, was_waiting, only, cost)
      }
    } else {
      middle = find_middle<proving>(ranges, piece, cost)
      left = Piece { from: piece.from, to: middle, count: piece.left_count() }
      right = Piece { from: middle, to: piece.to, count: piece.count - left.count }
      waiting.push(right)
      waiting.push(left)
      proof if proving > 0 {
        piece_is_halved(ranges, whole, found, was_waiting, left, right, cost)
      }
    }
  }

  found
}

// Returns where the first `left_count` stretches of the piece's cheapest cutting end.
fn find_middle<proving, E>(
  ranges: [Range],
  piece: Piece,
  cost: fn(Int, Size) -> Int? fails E,
) -> Size fails E {
  proved require if proving > 0 {
    are_dense(ranges) and piece.count > 1 and piece.has_cutting(ranges)
  }

  claim if proving > 0 {
    smawk.evaluate.calls.size <= 10 * (piece.count - 1) * (piece.to - piece.from)
  }

  claim if proving > 0 and succeeds { piece.can_halve(ranges, result) }
  claim if proving > 0 and succeeds { is_middle(ranges, piece, result, cost) }

  windows = find_windows<proving>(ranges, piece)

  // Each start has its best arrival, and the middle cut that's on the way there.
  var starts = Range { start: piece.from, end: piece.from + 1 }
  var arrivals: List<Arrival> = [departure], middles: List<Size> = [piece.from]
  spec first = Pass { ranges, piece, windows, done: 0, starts, arrivals, middles }
  proof if proving > 0 { pass_starts(first, cost) }
  for done in 0..piece.count {
    spec now = Pass { ..first, done, starts, arrivals, middles }

    invariant if proving > 0 { now.is_sound(cost) }
    invariant if proving > 0 { smawk.evaluate.calls.size <= now.budget() }

    left = piece.count - done - 1
    proof if proving > 0 { read_window(ranges, piece, windows, left) }
    ends = next_ends<proving>(ranges, starts, windows[left])
    proof if proving > 0 { step_starts(now, ends, cost) }
    arrivals = best_starts<proving>(ranges, ends, starts, arrivals, cost)
    middles = if done < piece.left_count() {
      List.filled_by(arrivals.size, row => Size(ends.start + row))
    } else {
      arrivals.map(arrival => middles[arrival.partner - starts.start])
    }

    starts = ends
    proof if proving > 0 {
      step_ends(now, Pass { ..first, done: done + 1, starts, arrivals, middles }, cost)
    }
  }

  proof if proving > 0 {
    pass_ends(Pass { ..first, done: piece.count, starts, arrivals, middles }, cost)
  }

  middles[0]
}

// The terms of the claims about which ends a number of stretches can reach.

part of search

spec fn reaches(ranges: [Range], from: Int, to: Int, count: Int) -> Bool {
  decreases count
  claim if result { from + count <= to and count >= 0 }
  claim if result and count > 0 { from >= 0 and to <= ranges.size }

  if count <= 0 { return count == 0 and from == to }
  any start in 0..to {
    allows(ranges, start, to) and reaches(ranges, from, start, count - 1)
  }
}

// Of the ends in the window, the layer has just those that so many stretches can reach.
spec fn is_layer(ranges: [Range], from: Int, count: Int, window: Range, layer: Range) -> Bool {
  0 <= window.start <= layer.start < layer.end <= window.end
    and has_ends(ranges, from, count, window, layer)
}

spec fn has_ends(ranges: [Range], from: Int, count: Int, window: Range, layer: Range) -> Bool {
  every end in window.start..window.end {
    smawk.is_in(end, layer) == reaches(ranges, from, end, count)
  }
}

spec fn are_ends_of(ranges: [Range], starts: Range, window: Range, ends: Range) -> Bool {
  1 <= window.start <= ends.start <= ends.end <= window.end <= ranges.size + 1
    and every end in window.start..window.end {
      smawk.is_in(end, ends)
        == (starts.start < ranges[end - 1].end and ranges[end - 1].start < starts.end)
    }
}

// The window has every start from `first` on that the next one's ends may have.
spec fn has_starts_of(ranges: [Range], first: Int, window: Range, next: Range) -> Bool {
  every end in next.start..next.end {
    every start in first..end {
      if allows(ranges, start, end) { smawk.is_in(start, window) }
    }
  }
}

// The window leaves an item for each stretch on either side, and `done` stretches can reach it.
spec fn is_window(
  ranges: [Range],
  from: Int,
  to: Int,
  done: Int,
  left: Int,
  window: Range,
) -> Bool {
  0 <= from + done <= window.start < window.end <= to - left + 1
    and any end in window.start..window.end { reaches(ranges, from, end, done) }
}

spec fn are_windows(ranges: [Range], piece: Piece, windows: [Range]) -> Bool {
  opaque

  Piece { from, to, count } = piece
  0 < windows.size <= count + 1
    and windows[0].start == to
    and (every left, window in windows { is_window(ranges, from, to, count - left, left, window) })
    and every left in 1..windows.size {
      has_starts_of(ranges, from + count - left, windows[left], windows[left - 1])
    }
}

// Which ends a number of stretches can reach, whatever they cost.

part of search

proof fn cutting_reaches(ranges: [Range], from: Int, to: Int, path: [Stretch]) {
  require is_cutting(ranges, from, to, none, path)
  decreases path.size

  claim reaches(ranges, from, to, path.size)

  if path.size > 0 {
    cutting_reaches(ranges, from, path[path.size - 1].start, path[..path.size - 1])
  }
}

proof fn edges_are_enough(ranges: [Range], starts: Range, window: Range, ends: Range) {
  require are_dense(ranges)
  require 1 <= window.start <= ends.start <= ends.end <= window.end <= ranges.size + 1
  require ends.start == window.start or ranges[ends.start - 2].end <= starts.start
  require ends.start == window.end or ranges[ends.start - 1].end > starts.start
  require ends.end == ends.start or ranges[ends.end - 2].start < starts.end
  require ends.end == window.end or ranges[ends.end - 1].start >= starts.end

  claim are_ends_of(ranges, starts, window, ends)
}

proof fn next_layer(
  ranges: [Range],
  from: Int,
  done: Int,
  window: Range,
  starts: Range,
  next_window: Range,
  ends: Range,
) {
  require are_dense(ranges), done >= 0, is_layer(ranges, from, done, window, starts)
  require has_starts_of(ranges, from + done, window, next_window)
  require are_ends_of(ranges, starts, next_window, ends)

  claim has_ends(ranges, from, done + 1, next_window, ends)

  prove every end in ends.start..ends.end { reaches(ranges, from, end, done + 1) } by {
    start = max(starts.start, ranges[end - 1].start)
    prove allows(ranges, start, end) and reaches(ranges, from, start, done)
  }
}

// A cutting passes through every layer.
proof fn layer_has_an_end(ranges: [Range], to: Int, count: Int, done: Int, layer: Range) {
  require ranges.size <= Size.max_items(), reaches(ranges, 0, to, count), 0 < done <= count
  require has_ends(ranges, 0, done, Range { start: 1, end: ranges.size + 1 }, layer)
  decreases count

  claim layer.start < layer.end

  if done < count {
    prove every start in 0..to {
      if reaches(ranges, 0, start, count - 1) { layer.start < layer.end }
    } by {
      layer_has_an_end(ranges, start, count - 1, done, layer)
    }
  }
}

proof fn windows_start(ranges: [Range], piece: Piece, windows: [Range]) {
  require piece.has_cutting(ranges)
  require windows.size == 1, windows[0].start == piece.to, windows[0].end == piece.to + 1

  claim are_windows(ranges, piece, windows)
}

proof fn read_window(ranges: [Range], piece: Piece, windows: [Range], left: Int) {
  spec done = piece.count - left

  require are_windows(ranges, piece, windows), 0 <= left < windows.size

  claim is_window(ranges, piece.from, piece.to, done, left, windows[left])
  claim windows[0].start == piece.to
  claim if left > 0 {
    has_starts_of(ranges, piece.from + done, windows[left], windows[left - 1])
  }
}

proof fn windows_go_on(ranges: [Range], piece: Piece, windows: [Range], starts: Range) {
  spec (ends, done) = (windows[windows.size - 1], piece.count - windows.size)

  require are_dense(ranges), are_windows(ranges, piece, windows)
  require 0 < windows.size <= piece.count, 1 <= ends.start < ends.end <= ranges.size + 1
  require starts.start == max(ranges[ends.start - 1].start, piece.from + done)
  require starts.end == ranges[ends.end - 2].end

  claim are_windows(ranges, piece, windows + [starts])
}

pub proof fn count_is_out_of_reach(ranges: [Range], count: Int) {
  require not reaches(ranges, 0, ranges.size, count)

  claim has_no_cutting(ranges, count)

  prove every path: List<Stretch> { not is_cutting(ranges, 0, ranges.size, count, path) } by {
    if is_cutting(ranges, 0, ranges.size, count, path) {
      cutting_reaches(ranges, 0, ranges.size, path)
    }
  }
}

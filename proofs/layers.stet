// Which ends a number of stretches can reach, whatever they cost.

part of stretches

spec fn reaches(ranges: [Range], from: Int, to: Int, count: Int) -> Bool {
  decreases count
  claim if result { from + count <= to and count >= 0 }
  claim if result and count > 0 { from >= 0 and to <= ranges.size }

  if count <= 0 { return count == 0 and from == to }
  any start in 0..to {
    allows(ranges, start, to) and reaches(ranges, from, start, count - 1)
  }
}

proof fn cutting_reaches(ranges: [Range], from: Int, to: Int, path: [Stretch]) {
  require is_cutting(ranges, from, to, none, path)
  decreases path.size

  claim reaches(ranges, from, to, path.size)

  if path.size > 0 {
    cutting_reaches(ranges, from, path[path.size - 1].start, path[..path.size - 1])
  }
}

// Of the ends before `limit`, the layer has just those that so many stretches can reach.
spec fn is_layer(ranges: [Range], from: Int, count: Int, limit: Int, layer: Range) -> Bool {
  0 <= layer.start < layer.end <= limit and has_ends(ranges, from, count, limit, layer)
}

spec fn has_ends(ranges: [Range], from: Int, count: Int, limit: Int, layer: Range) -> Bool {
  every end in 0..limit { smawk.is_in(end, layer) == reaches(ranges, from, end, count) }
}

spec fn are_ends_of(ranges: [Range], starts: Range, limit: Int, ends: Range) -> Bool {
  1 <= ends.start <= ends.end <= limit <= ranges.size + 1 and every end in 1..limit {
    smawk.is_in(end, ends)
      == (starts.start < ranges[end - 1].end and ranges[end - 1].start < starts.end)
  }
}

proof fn edges_are_enough(ranges: [Range], starts: Range, limit: Int, ends: Range) {
  require are_dense(ranges), 1 <= ends.start <= ends.end <= limit <= ranges.size + 1
  require ends.start == 1 or ranges[ends.start - 2].end <= starts.start
  require ends.start == limit or ranges[ends.start - 1].end > starts.start
  require ends.end == ends.start or ranges[ends.end - 2].start < starts.end
  require ends.end == limit or ranges[ends.end - 1].start >= starts.end

  claim are_ends_of(ranges, starts, limit, ends)
}

proof fn next_layer(
  ranges: [Range],
  from: Int,
  done: Int,
  limit: Int,
  starts: Range,
  next_limit: Int,
  ends: Range,
) {
  require are_dense(ranges), done >= 0, is_layer(ranges, from, done, limit, starts)
  require next_limit <= limit + 1, are_ends_of(ranges, starts, next_limit, ends)

  claim has_ends(ranges, from, done + 1, next_limit, ends)

  prove every end in ends.start..ends.end { reaches(ranges, from, end, done + 1) } by {
    start = max(starts.start, ranges[end - 1].start)
    prove allows(ranges, start, end) and reaches(ranges, from, start, done)
  }
}

// A cutting passes through every layer, early enough to leave an item for each later stretch.
proof fn layer_has_an_end(
  ranges: [Range],
  from: Int,
  to: Int,
  count: Int,
  done: Int,
  limit: Int,
  layer: Range,
) {
  require reaches(ranges, from, to, count), 0 < done <= count, to - (count - done) < limit
  require has_ends(ranges, from, done, limit, layer)
  decreases count

  claim layer.start < layer.end

  if done < count {
    prove every start in 0..to {
      if reaches(ranges, from, start, count - 1) { layer.start < layer.end }
    } by {
      layer_has_an_end(ranges, from, start, count - 1, done, limit, layer)
    }
  }
}

internal proof fn count_is_out_of_reach(ranges: [Range], count: Int) {
  require not reaches(ranges, 0, ranges.size, count)

  claim has_no_cutting(ranges, count)

  prove every path: List<Stretch> { not is_cutting(ranges, 0, ranges.size, count, path) } by {
    if is_cutting(ranges, 0, ranges.size, count, path) {
      cutting_reaches(ranges, 0, ranges.size, path)
    }
  }
}

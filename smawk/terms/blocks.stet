// The terms of the claims about the landmarks and the blocks.

part of smawk

spec fn level_count(size: Int, step: Int) -> Int {
  opaque

  if step > 0 { size / step } else { 0 }
}

spec fn are_inside(cursors: [Size], levels: [Level]) -> Bool {
  cursors.size == block_depth < levels.size
    and every depth in 0..block_depth { cursors[depth] < levels[depth].size }
}

// Each level that has rows inside a block is at this column.
spec fn are_at(cursors: [Size], levels: [Level], column: Int) -> Bool {
  are_inside(cursors, levels)
    and every depth in 0..block_depth { levels[depth].columns()[cursors[depth]] == column }
}

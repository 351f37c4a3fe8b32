// How the levels' passes join up, among the landmarks and inside each block.

part of smawk

proof fn counts_add_up(size: Int, step: Int) {
  require size >= 0, step > 0
  claim level_count(size, step) == level_count(size, 2 * step) + own_count(size, step)
  claim 0 <= level_count(size, step) <= size and level_count(size, 1) == size
}

// There are too few rows for the level to have more than the one at `step - 1`.
proof fn lone_row<Cost: Plain>(
  model: Model,
  first: Int,
  spacing: Int,
  step: Int,
  columns: [Int],
  minima: [Match<Cost>],
) {
  require step > 0, minima.size < 2 * step
  require if minima.get(step - 1) is some(found) {
    columns.has(found.partner) and model.allows(first + (step - 1) * spacing, found.partner)
  }

  claim model.is_filled(first, spacing, step, columns, minima)
  claim level_count(minima.size, step) == Int(minima.size >= step)
  claim every at in 0..minima.size { is_in_level(at, step) == (at == step - 1) }
}

proof fn hand_down<Cost: Plain>(pass: Pass, coarser: [Int], minima: [Match<Cost>]) {
  require pass.model.is_filled(
    pass.rows.first,
    pass.rows.spacing,
    2 * pass.rows.step,
    coarser,
    minima,
  )
  require is_part_of(coarser, pass.columns)
  claim pass.is_filled(2 * pass.rows.step, minima)
}

proof fn count_one_more(levels: [Level], depth: Int) {
  require 0 <= depth < levels.size
  claim column_count(levels[depth..]) == levels[depth].size + column_count(levels[depth + 1..])
  claim 0 <= column_count(levels[depth + 1..])
  claim column_count(levels) == column_count(levels[..depth]) + column_count(levels[depth..])
  claim 0 <= column_count(levels[..depth])
}

proof fn count_from_later(levels: [Level], depth: Int, later: Int) {
  require 0 <= depth <= later <= levels.size
  claim column_count(levels[later..]) <= column_count(levels[depth..])
}

proof fn cursors_are_bounded(cursors: [Size], levels: [Level]) {
  require are_inside(cursors, levels)
  claim 0 <= cursors.sum() <= column_count(levels[..block_depth])
}

proof fn block_is_aligned(start: Int, depth: Int) {
  require start >= 0, start % block_size == 0, 0 <= depth < block_depth
  claim is_in_level(start - 1, 1 << depth) and is_in_level(block_size - 1, 2 * (1 << depth))
}

proof fn landmark_is_filled<Cost: Plain>(
  model: Model,
  columns: [Int],
  landmarks: [Match<Cost>],
  index: Int,
) {
  require model.is_filled(block_size - 1, block_size, 1, columns, landmarks),
    0 <= index < landmarks.size
  claim columns.has(landmarks[index].partner)
  claim model.allows(block_size - 1 + index * block_size, landmarks[index].partner)
  claim index == 0 or landmarks[index - 1].partner <= landmarks[index].partner
}

proof fn landmark_is_answered<Cost: Ordered + Plain, E>(
  model: Model,
  landmarks: [Match<Cost>],
  index: Int,
  cost: fn(Int, Size) -> Cost? fails E,
) {
  require model.answers(block_size - 1, block_size, 1, landmarks, cost), 0 <= index < landmarks.size
  claim model.is_answer(block_size - 1 + index * block_size, landmarks[index], cost)
}

proof fn apex_is_allowed(model: Model, levels: [Level]) {
  spec apex = levels.size - 1

  require model.is_valid(),
    model.has_levels(levels),
    model.ranges.size >> apex == 1,
    levels[apex].size == 1

  claim model.allows((1 << apex) - 1, levels[apex].columns()[0])
}

proof fn apex_is_best<Cost: Ordered + Plain, E>(
  model: Model,
  levels: [Level],
  cost: fn(Int, Size) -> Cost? fails E,
) {
  spec apex = levels.size - 1

  require model.is_valid(),
    model.has_levels(levels),
    model.ranges.size >> apex == 1,
    levels[apex].size == 1
  require model.is_monotone(cost), model.levels_have_best(levels, cost)

  claim model.is_best((1 << apex) - 1, levels[apex].columns()[0], cost)

  row_has_best(model, (1 << apex) - 1, cost)
}

proof fn apex_is_alone(rows: Size, apex: Int, depth: Int) {
  spec (apart, step) = (if depth == 0 { 1 } else { block_size }, 1 << (apex - depth))

  require depth == 0 or depth == block_depth, depth <= apex < 57, rows >> apex == 1

  claim rows >> depth == rows / apart and step <= rows / apart < 2 * step
  claim apart - 1 + (step - 1) * apart == (1 << apex) - 1
}

proof fn allowed_are_kept<Cost: Plain, Kept: Plain>(
  model: Model,
  columns: [Int],
  block: [Match<Cost>],
  minima: [Kept],
  keep: pure fn(Match<Cost>) -> Kept,
) {
  spec start = minima.size - block.size

  require start >= 0,
    model.is_filled(start, 1, 1, columns, block),
    model.are_allowed(minima[..start], keep)
  require every at, found in block { identical(minima[start + at], keep(found)) }

  claim model.are_allowed(minima, keep)
}

proof fn answers_are_kept<Cost: Ordered + Plain, Kept: Plain, E>(
  model: Model,
  block: [Match<Cost>],
  minima: [Kept],
  keep: pure fn(Match<Cost>) -> Kept,
  cost: fn(Int, Size) -> Cost? fails E,
) {
  spec start = minima.size - block.size

  require start >= 0,
    model.answers(start, 1, 1, block, cost),
    model.are_answers(minima[..start], keep, cost)
  require every at, found in block { identical(minima[start + at], keep(found)) }

  claim model.are_answers(minima, keep, cost)
}

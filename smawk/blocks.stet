// The order of the way back up: first the landmarks, and then the blocks between them.

part of smawk

// Answers the rows of levels[depth].
fn find_landmarks<proving, Cost: Ordered + Plain, E>(
  table: Table<proving, Cost>,
  levels: [Level],
  depth: Size,
  range_of: pure fn(Int) -> Range?,
  cost: fn(Int, Size) -> Cost? fails E,
) -> List<Match<Cost>> fails E {
  spec model = table.model
  spec apart = if depth == 0 { 1 } else { block_size }
  spec count = table.rows / apart
  spec is_sound = proving > 0
    and if model.is_monotone(cost) { model.levels_have_best(levels, cost) }

  require depth < levels.size <= 57
  proved require if proving > 0 {
    table.is_modeled(range_of)
      and model.has_levels(levels)
      and table.rows >> (levels.size - 1) == 1
      and levels[levels.size - 1].size == 1
      and (depth == 0 or depth == block_depth)
  }

  claim before evaluate(row, column) {
    if proving > 0 { model.allows(row, column) }
  }

  claim if proving > 0 { evaluate.calls.size <= count + column_count(levels[depth..]) }
  claim if succeeds { result.size == table.rows >> depth }
  claim if proving > 0 and succeeds { result.size == count }
  claim if proving > 0 and succeeds {
    model.is_filled(apart - 1, apart, 1, levels[depth].columns(), result)
  }

  claim if succeeds and is_sound { model.answers(apart - 1, apart, 1, result, cost) }

  // The last level has one row, and so one column.
  apex = levels.size - 1
  (row, partner) = ((1 << apex) - 1, levels[apex].column(0))
  proof if proving > 0 {
    apex_is_allowed(model, levels)
    apex_is_alone(table.rows, apex, depth)
    count_from_later(levels, depth, apex)
  }

  root = Match { partner, cost: evaluate<proving, Cost>(row, partner, cost) }

  spacing = 1 << depth
  var landmarks = List.filled(table.rows >> depth, root)
  proof if proving > 0 {
    lone_row(model, apart - 1, apart, 1 << (apex - depth), levels[apex].columns(), landmarks)
    if is_sound and model.is_monotone(cost) { apex_is_best(model, levels, cost) }
  }

  for coarse in reverse depth..apex {
    invariant if proving > 0 { landmarks.size == count }
    invariant if proving > 0 {
      evaluate.calls.size
        <= level_count(count, 1 << (coarse - depth)) + column_count(levels[coarse..])
    }

    invariant if proving > 0 {
      model.is_filled(apart - 1, apart, 1 << (coarse - depth), levels[coarse].columns(), landmarks)
    }

    invariant if is_sound {
      model.answers(apart - 1, apart, 1 << (coarse - depth), landmarks, cost)
    }

    rows = Rows { first: spacing - 1, spacing, step: 1 << (coarse - depth) }
    proof if proving > 0 {
      prove spacing == apart
        and spacing * rows.step == 1 << coarse
        and 2 * rows.step == 1 << (coarse + 1 - depth)
      prove model.is_level(levels, coarse) and model.is_level(levels, coarse + 1)
      hand_down(
        Pass { model, rows, columns: levels[coarse].columns(), first: 0 },
        levels[coarse + 1].columns(),
        landmarks,
      )
      first_own_row(rows.step, count)
      counts_add_up(count, rows.step)
      count_one_more(levels, coarse)
      count_from_later(levels, depth, coarse)
    }

    _ = fill<proving, Cost>(edit landmarks, rows, levels[coarse], 0, table.model, range_of, cost)
  }

  proof if proving > 0 { counts_add_up(count, 1) }
  landmarks
}

// Answers the rows between the landmarks, and adds all the answers to `minima`.
inline fn fill_blocks<proving, Cost: Ordered + Plain, Kept: Plain, E>(
  edit minima: List<Kept>,
  table: Table<proving, Cost>,
  levels: [Level],
  landmarks: [Match<Cost>],
  range_of: pure fn(Int) -> Range?,
  cost: fn(Int, Size) -> Cost? fails E,
  prefetch: fn(Int, Int),
  keep: pure fn(Match<Cost>) -> Kept,
) fails E {
  spec model = table.model
  spec is_sized = old minima.size == 0 and landmarks.size == table.rows / block_size
  spec is_sound = proving > 0
    and model.answers(block_size - 1, block_size, 1, landmarks, cost)
    and if model.is_monotone(cost) { model.levels_have_best(levels, cost) }

  proved require if proving > 0 {
    table.is_modeled(range_of)
      and model.has_levels(levels)
      and levels.size > block_depth
      and minima.size == 0
      and landmarks.size == table.rows / block_size > 0
      and model.is_filled(block_size - 1, block_size, 1, levels[block_depth].columns(), landmarks)
  }

  claim before evaluate(row, column) {
    if proving > 0 { model.allows(row, column) }
  }

  claim if proving > 0 {
    evaluate.calls.size <= table.rows - landmarks.size + column_count(levels[..block_depth])
  }

  claim if succeeds and is_sized { minima.size == table.rows }
  claim if proving > 0 and succeeds { model.are_allowed(minima, keep) }
  claim if succeeds and is_sound { model.are_answers(minima, keep, cost) }

  var block = List.filled(block_size, landmarks[0]), leftmost = table.columns.start
  var cursors = List<Size>.filled(block_depth, 0)
  var spans = List.filled(block_size, Span { at: 0, last: 0 })

  for index in 0..table.rows.ceil_div(block_size) {
    invariant if is_sized {
      minima.size == min(index * block_size, table.rows) and spans.size == block_size
    }

    invariant if proving > 0 {
      evaluate.calls.size <= minima.size - min(index, landmarks.size) + cursors.sum()
    }

    invariant if proving > 0 and index == 0 {
      leftmost == table.columns.start and every cursor in cursors { cursor == 0 }
    }

    invariant if index <= landmarks.size { block.size == block_size }
    invariant if proving > 0 and 0 < index <= landmarks.size {
      leftmost == landmarks[index - 1].partner and are_at(cursors, levels, leftmost)
    }

    start = index * block_size
    proof if proving > 0 {
      if index > 0 {
        landmark_is_filled(model, levels[block_depth].columns(), landmarks, index - 1)
      }

      if index > 0 and is_sound { landmark_is_answered(model, landmarks, index - 1, cost) }
    }

    if landmarks.get(index) is some(landmark) {
      proof if proving > 0 {
        landmark_is_filled(model, levels[block_depth].columns(), landmarks, index)
        if is_sound { landmark_is_answered(model, landmarks, index, cost) }
      }

      block[block_size - 1] = landmark
    } else {
      block.truncate(table.rows - start)
    }

    fill_block<proving, Cost>(
      edit block,
      start,
      leftmost,
      levels,
      edit cursors,
      edit spans,
      table.model,
      range_of,
      cost,
    )
    append(edit minima, block, keep)
    proof if proving > 0 {
      allowed_are_kept(model, levels[0].columns(), block, minima, keep)
      if is_sound { answers_are_kept(model, block, minima, keep, cost) }
    }

    leftmost = block[block.size - 1].partner
    for at in 0..block_size by 4 { prefetch(start + block_size + at, leftmost + at) }
  }
}

// Answers the rows from `start` on. A full block comes with its last row's answer, and `leftmost`
// is that of the row before it, or else the table's first column.
inline fn fill_block<proving, Cost: Ordered + Plain, E>(
  edit block: [Match<Cost>],
  start: Size,
  leftmost: Int,
  levels: [Level],
  edit cursors: [Size],
  edit spans: [Span],
  model: ProofOnly<Model>,
  range_of: pure fn(Int) -> Range?,
  cost: fn(Int, Size) -> Cost? fails E,
) fails E {
  spec was = old block
  spec is_full = was.size == block_size
  spec budget = was.size - Int(is_full) - (old cursors).sum()
  spec is_sound = proving > 0
    and (if is_full {
      model.is_answer(start + block_size - 1, was[block_size - 1], cost)
    })
    and if model.is_monotone(cost) {
      model.levels_have_best(levels, cost)
        and (start == 0 or model.is_best(start - 1, leftmost, cost))
    }

  proved require if proving > 0 {
    model.is_valid()
      and model.has_ranges(range_of)
      and model.has_levels(levels)
      and 0 < block.size <= block_size
      and start + block.size <= model.ranges.size
      and start % block_size == 0
      and spans.size == block_size
      and are_inside(cursors, levels)
      and (if start == 0 {
        leftmost == model.columns.start and every cursor in cursors { cursor == 0 }
      } else {
        are_at(cursors, levels, leftmost) and model.allows(start - 1, leftmost)
      })
      and if block.get(block_size - 1) is some(landmark) {
        levels[block_depth].columns().has(landmark.partner)
          and model.allows(start + block_size - 1, landmark.partner)
          and (start == 0 or landmark.partner >= leftmost)
      }
  }

  claim before evaluate(row, column) {
    if proving > 0 { model.allows(row, column) }
  }

  claim if proving > 0 {
    evaluate.calls.size <= budget + column_count(levels[..block_depth])
  }

  claim if proving > 0 and succeeds {
    evaluate.calls.size <= budget + cursors.sum() and are_inside(cursors, levels)
  }

  claim if proving > 0 and succeeds and is_full {
    identical(block[block_size - 1], was[block_size - 1])
      and are_at(cursors, levels, was[block_size - 1].partner)
  }

  claim if proving > 0 and succeeds { model.is_filled(start, 1, 1, levels[0].columns(), block) }
  claim if succeeds and is_sound { model.answers(start, 1, 1, block, cost) }

  // A block can be swept if all its rows may have every column between its two landmarks.
  can_sweep = block.size == block_size
    and row_range(start + block_size - 1, range_of).start <= leftmost
    and block[block_size - 1].partner < row_range(start, range_of).end
  proof if proving > 0 {
    prove if can_sweep {
      model.ranges[start + block_size - 1].start <= leftmost
        and was[block_size - 1].partner < model.ranges[start].end
    }

    lone_row(model, start, 1, block_size, levels[block_depth].columns(), block)
  }

  for depth in reverse 0..block_depth {
    invariant if proving > 0 {
      are_inside(cursors, levels)
        and every finer in 0..depth { cursors[finer] == (old cursors)[finer] }
    }

    invariant if proving > 0 and is_full {
      identical(block[block_size - 1], was[block_size - 1])
        and every coarser in depth..block_depth {
          levels[coarser].columns()[cursors[coarser]] == was[block_size - 1].partner
        }
    }

    invariant if proving > 0 {
      evaluate.calls.size <= level_count(was.size, 1 << depth) - was.size + budget + cursors.sum()
    }

    invariant if proving > 0 {
      model.is_filled(start, 1, 1 << depth, levels[depth].columns(), block)
    }

    invariant if proving > 0 { start == 0 or start_from(leftmost, 1 << depth, block) }
    invariant if is_sound { model.answers(start, 1, 1 << depth, block, cost) }

    (level, first) = (levels[depth], cursors[depth])
    rows = Rows { first: start, spacing: 1, step: 1 << depth }
    proof if proving > 0 {
      prove 2 * rows.step == 1 << (depth + 1)
      prove model.is_level(levels, depth) and model.is_level(levels, depth + 1)
      hand_down(
        Pass { model, rows, columns: level.columns(), first },
        levels[depth + 1].columns(),
        block,
      )
      block_is_aligned(start, depth)
      columns_are_in_order(model, level.columns(), first, first)
      counts_add_up(was.size, rows.step)
      cursors_are_bounded(cursors.with_item_at(depth, level.size - 1), levels)
    }

    cursors[depth] = if can_sweep {
      level.specialize(
        () => sweep<proving, Cost>(edit block, rows, level, first, edit spans, model, cost)
      )
    } else {
      fill<proving, Cost>(edit block, rows, level, first, model, range_of, cost)
    }
  }
}

// Adds what `keep` makes of the next rows' answers.
inline fn append<Cost: Ordered + Plain, Kept: Plain>(
  edit minima: List<Kept>,
  answers: [Match<Cost>],
  keep: pure fn(Match<Cost>) -> Kept,
) {
  spec first = old minima.size

  claim minima.size == first + answers.size and identical(minima[..first], old minima)
  claim every at, found in answers { identical(minima[first + at], keep(found)) }

  for found in answers { minima.push(keep(found)) }
}

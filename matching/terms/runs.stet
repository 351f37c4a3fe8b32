// The terms of the claims about runs.

part of best_partners

spec fn is_forward_run(ranges: [Range], run: [Int]) -> Bool {
  opaque

  (every item in run {
    0 <= item < ranges.size and ranges[item].start < ranges[item].end
  })
    and every later in 0..run.size {
      every earlier in 0..later {
        run[earlier] < run[later] and ranges[run[later]].follows(ranges[run[earlier]])
      }
    }
}

// The partners from a run's first range to its last.
spec fn span(ranges: [Range], run: [Int]) -> Range {
  require is_forward_run(ranges, run)

  if run.size == 0 { return Range { start: 0, end: 0 } }
  Range { start: ranges[run[0]].start, end: ranges[run[run.size - 1]].end }
}

// How many partners the runs step through from this item on, after the range `previous`.
spec fn run_widths(ranges: [Range], item: Int, previous: Range) -> Int {
  decreases ranges.size - item
  claim result >= 0

  if not (0 <= item < ranges.size) { return 0 }
  range = ranges[item]
  if range.is_empty() { return run_widths(ranges, item + 1, previous) }
  start = if range.continues(previous) { previous.end } else { range.start }
  range.end - start + run_widths(ranges, item + 1, range)
}

spec fn model_of_run(ranges: [Range], run: [Int]) -> smawk.Model {
  require run.size > 0, is_forward_run(ranges, run)

  smawk.Model { columns: span(ranges, run), ranges: run.map(item => ranges[item]) }
}

// The terms about ranges and positions that several features' claims use.

part of best_partners

// Neither end moves backward from one range to the next, apart from those that are empty.
pub spec fn are_forward(ranges: [Range]) -> Bool {
  every later in 0..ranges.size {
    every earlier in 0..later {
      ranges[earlier].start >= ranges[earlier].end
        or ranges[later].start >= ranges[later].end
        or (ranges[earlier].start <= ranges[later].start
          and ranges[earlier].end <= ranges[later].end)
    }
  }
}

spec fn are_within(ranges: [Range], partner_count: Size) -> Bool {
  every range in ranges { 0 <= range.start <= range.end <= partner_count }
}

spec fn model_of(ranges: [Range], partner_count: Size) -> smawk.Model {
  smawk.Model { columns: Range { start: 0, end: partner_count }, ranges }
}

spec fn is_rising(items: [Int]) -> Bool {
  every later in 0..items.size {
    every earlier in 0..later { items[earlier] < items[later] }
  }
}

#!/bin/sh
# A program can rely on a cutting's count, ranges and costs in its own claims.
. test/shared/importer.sh

releases_with_proofs cutting_stretches "[3, 7]" <<'END'
import local/best_partners { Cutting, Range }
import local/best_partners/with_proofs

fn waste(start: Size, end: Size) -> Int { (end - start - 3).abs() }

fn batches(ranges: [Range], trucks: Size) -> Cutting? {
  claim if succeeds and result is some(cutting) {
    cutting.stretches.size == trucks and every batch in cutting.stretches {
      0 < batch.end <= ranges.size
        and batch.start >= ranges[batch.end - 1].start
        and batch.cost == waste(batch.start, batch.end)
    }
  }

  with_proofs.cheapest_cutting_within(ranges.size, ranges, waste, count: trucks)
}

fn main() {
  ranges = List.filled_by(7, item => Range { start: max(item - 3, 0), end: item + 1 })
  if batches(ranges, 2) is some(cutting) { Console.print("{cutting.stretches.map(it => it.end)}") }
}
END

exit $status

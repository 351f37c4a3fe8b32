// Times one cutting of a million items, where a stretch costs its length squared, plus a fee.
//
// The arguments are the fee, and then the count, if there is one.
import best_partners { cheapest_cutting }

const size = 1_000_000

fn main() {
  fee = Env.args().first()?.to_int() else 1_000_000
  count = Env.args().get(1)?.to_int()
  started = Clock.monotonic()
  found = cheapest_cutting(size, (start, end) => (end - start) * (end - start) + fee, count)
  Log.line("{Clock.monotonic() - started}")
  if found is some(cutting) {
    Console.print("{cutting.stretches.size} stretches, for {cutting.total}")
  }
}

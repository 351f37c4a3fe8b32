// Times loading 200,000 orders onto trucks that hold four, where a load costs its size squared,
// plus a fee.
//
// The argument is the number of trucks.
import best_partners { Range, cheapest_cutting_within }

const orders = 200_000

fn main() {
  trucks = Env.args().first()?.to_int() else 50_000
  ranges = List.filled_by(orders, item => Range { start: max(0, item - 3), end: item + 1 })
  started = Clock.monotonic()
  found = cheapest_cutting_within(
    orders,
    ranges,
    (start, end) => (end - start) * (end - start) + 100,
    count: trucks,
  )
  Log.line("{Clock.monotonic() - started}")
  if found is some(cutting) { Console.print("{trucks} trucks, for {cutting.total}") }
}

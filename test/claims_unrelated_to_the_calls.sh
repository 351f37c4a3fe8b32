#!/bin/sh
# A program can be proved and released if its only claim has nothing to do with the package's calls.
. test/shared/importer.sh

releases squared "[(0, 4), (0, 100), (2, 81)]" <<'END'
import local/best_partners { cheapest }

fn squared(site: Int, depot: Int) -> Int { (site - depot) * (site - depot) }

fn main() {
  nearest = cheapest([2, 10, 31], [0, 20, 40], squared)
  Console.print("{nearest.map(found => (found.partner, at_least_zero(found.cost)))}")
}
END

releases distance "[(0, 2), (0, 10), (2, 9)]" <<'END'
import local/best_partners { cheapest }

fn distance(site: Int, depot: Int) -> Int { (site - depot).abs() }

fn main() {
  nearest = cheapest([2, 10, 31], [0, 20, 40], distance)
  Console.print("{nearest.map(found => (found.partner, at_least_zero(found.cost)))}")
}
END

releases counted_within_ranges "0 at 2; 1 at 10; none; counted: true" <<'END'
import local/best_partners { Range, cheapest_within }

fn main() {
  ranges = [Range { start: 0, end: 2 }, Range { start: 1, end: 3 }, Range { start: 3, end: 3 }]
  var calls = 0
  allowed = cheapest_within([2, 10, 31], [0, 20, 40], ranges, (site, depot) => {
    calls += 1
    (site - depot).abs()
  })

  words = allowed.map(best => best.map(found => "{found.partner} at {found.cost}") else "none")
  Console.print("{words.join("; ")}; counted: {at_least_zero(calls) > 0}")
}
END

releases floats "[(0, 2), (0, 10), (2, 9)]" <<'END'
import local/best_partners { cheapest }

fn distance(site: F64, depot: F64) -> F64 { (site - depot).abs() }

fn main() {
  nearest = cheapest([2.0, 10.0, 31.0], [0.0, 20.0, 40.0], distance)
  Console.print("{nearest.map(found => (at_least_zero(found.partner), found.cost))}")
}
END

releases failing_cost "no road to 31" <<'END'
import local/best_partners { cheapest }

data NoRoad { site: Int }

fn squared(site: Int, depot: Int) -> Int {
  if site == 31 { fail NoRoad { site } }
  (site - depot) * (site - depot)
}

fn main() {
  _ = cheapest([2, 10, 31], [0, 20, 40], squared) catch NoRoad(e) {
    Console.print("no road to {at_least_zero(e.site)}")
    return
  }
}
END

releases check_and_combine "true [0, 2, 5, 10, 13, 18]" <<'END'
import local/best_partners { combine, find_violation }

fn squared(site: Int, depot: Int) -> Int { (site - depot) * (site - depot) }

fn main() {
  passes = find_violation([2, 10, 31], [0, 20, 40], squared) is none
  splits = combine([0, 2, 5, 10], [0, 7, 8])
  Console.print("{passes} {splits.map(split => at_least_zero(split.cost))}")
}
END

exit $status

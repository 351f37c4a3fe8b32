// Plans deliveries along one road.
import best_partners {
  Pairing, Range, Violation, cheapest, cheapest_within, combine, find_violation,
}

data Place { name: Text, km: Int }

// Both lists are in order along the road.
const sites: List<Place> = [
  Place { name: "Mill", km: 2 },
  Place { name: "Farm", km: 10 },
  Place { name: "Quarry", km: 31 },
  Place { name: "Lighthouse", km: 55 },
]

const depots: List<Place> = [
  Place { name: "West", km: 0 },
  Place { name: "Central", km: 20 },
  Place { name: "East", km: 40 },
]

fn distance(site: Place, depot: Place) -> Int { (site.km - depot.km).abs() }

fn print_nearest() {
  Console.print("The nearest depot:")
  for at, found in cheapest(sites, depots, distance) {
    Console.print("  {sites[at].name}: {depots[found.partner].name}, {found.cost} km")
  }
}

fn print_nearest_ahead() {
  Console.print("The nearest depot to the east:")
  ranges = sites.map(site => Range {
    start: depots.partition_point(depot => depot.km < site.km),
    end: depots.size,
  })

  for at, best in cheapest_within(sites, depots, ranges, distance) {
    match best {
      some(found) => Console.print("  {sites[at].name}: {depots[found.partner].name}")
      none => Console.print("  {sites[at].name} has none")
    }
  }
}

fn print_shipping() {
  Console.print("The cheapest way to send crates:")
  by_van = [0, 2, 5, 10]  // Each crate adds more than the last, so this curve is convex.
  by_rail = [0, 7, 8]
  for crates, split in combine(by_van, by_rail) {
    Console.print(
      "  {crates} = {split.convex_share} by van + {split.other_share} by rail: ${split.cost}"
    )
  }
}

fn print_check(places: [Place]) {
  order = places.map(place => place.name).join(", ")
  match find_violation(places, depots, distance) {
    none => Console.print("The order {order} passes the check.")
    some(Violation { uncrossed, crossed }) => {
      Console.print("The order {order} fails it:")
      Console.print("  {trip(places, uncrossed.0)} + {trip(places, uncrossed.1)}")
      Console.print("  > {trip(places, crossed.0)} + {trip(places, crossed.1)}")
    }
  }
}

fn trip(places: [Place], pairing: Pairing<Int>) -> Text {
  "{places[pairing.item].name} to {depots[pairing.partner].name} ({pairing.cost} km)"
}

fn main() {
  print_nearest()
  print_nearest_ahead()
  print_shipping()
  print_check(sites)
  print_check(sites.reversed())
}

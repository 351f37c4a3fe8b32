// The terms of what the checks promise.

part of proved

spec fn Table.has(self, pairing: Pairing<Int>, item: Int, partner: Int) -> Bool {
  pairing.item == item
    and pairing.partner == partner
    and item < @items.size
    and partner < @partners.size
    and pairing.cost == @cost(item, partner)
}

pub spec fn Table.is_broken_by(self, violation: Violation<Int>) -> Bool {
  Violation { uncrossed, crossed } = violation
  (a, x, b, y) = (uncrossed.0.item, uncrossed.0.partner, uncrossed.1.item, uncrossed.1.partner)
  a < b
    and x < y
    and @has(uncrossed.0, a, x)
    and @has(uncrossed.1, b, y)
    and @has(crossed.0, a, y)
    and @has(crossed.1, b, x)
    and @cost(a, x) + @cost(b, y) > @cost(a, y) + @cost(b, x)
}

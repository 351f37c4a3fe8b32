#!/bin/sh
# A cutting with a count lets a program release a claim about a variable that its cost function edits.
. test/shared/importer.sh
may_save=true

releases budget "0-1, 1-2, 2-3, 3-5, for 15
true true true" <<'END'
import local/best_partners { Range, cheapest_cutting, cheapest_cutting_within }

data OverBudget {}

fn quotes_bought(orders: Int) -> Int {
  claim if succeeds { result <= 1000 }

  var bought = 0
  _ = cheapest_cutting(orders, (start, end) => {
    invariant bought <= 1000

    if bought == 1000 { fail OverBudget {} }
    bought += 1
    (end - start) * (end - start) + 2
  }, count: 4)

  bought
}

fn quotes_within(orders: Size) -> Int {
  claim if succeeds { result <= 1000 }

  ranges = List.filled_by(orders, item => Range { start: max(0, item - 3), end: item + 1 })
  var bought = 0
  _ = cheapest_cutting_within(orders, ranges, (start, end) => {
    invariant bought <= 1000

    if bought == 1000 { fail OverBudget {} }
    bought += 1
    (end - start) * (end - start) + 2
  }, count: 4)

  bought
}

fn quotes_for(orders: Int, trucks: Int) -> Int {
  claim if succeeds { result <= 1000 }

  var bought = 0
  _ = cheapest_cutting(orders, (start, end) => {
    invariant bought <= 1000

    if bought == 1000 { fail OverBudget {} }
    bought += 1
    (end - start) * (end - start) + 2
  }, count: trucks)

  bought
}

fn main() {
  cutting = cheapest_cutting(5, (start, end) => (end - start) * (end - start) + 2, count: 4)
    else panic("five orders fill four trucks")
  loads = cutting.stretches.map(load => "{load.start}-{load.end}")
  Console.print("{loads.join(", ")}, for {at_least_zero(cutting.total)}")
  Console.print("{quotes_bought(5) >= 4} {quotes_within(5) >= 4} {quotes_for(5, 4) >= 4}")
}
END

# This cost function never fails. $1 is what's claimed of its variable.
counter() {
  cat <<END
import local/best_partners { cheapest_cutting }

fn quotes_bought(orders: Int) -> Int {
  claim if succeeds { result $1 }

  var bought = 0
  _ = cheapest_cutting(orders, (start, end) => {
    invariant bought $1

    bought += 1
    (end - start) * (end - start) + 2
  }, count: 4)

  bought
}

fn main() { Console.print("{at_least_zero(quotes_bought(5)) >= 4}") }
END
}

releases never_negative "true" <<END
$(counter ">= 0")
END

# A long list takes more than 1,000 evaluations.
cd "$work/empty" || exit 1
{ counter "<= 1000"; echo "$helper"; } > src/main.stet
if stet release -o out/main 2>&1 | grep -q "FAILED: the claim at src/main.stet:4 is false"; then
  echo "ok: false_claim"
else
  echo "FAILED: false_claim"
  status=1
fi

exit $status

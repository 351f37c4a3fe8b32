#!/bin/sh
# A cutting with a count lets a program release a claim about a variable that its cost function edits.
. test/shared/importer.sh
. test/shared/counting.sh

load_cost='(b - a) * (b - a) + 2'
four_trucks='cheapest_cutting(orders, COST, count: 4)'

# `budgeted SIGNATURE CALL` prints a function whose cost function fails once it has 1,000 quotes.
budgeted() { counting "$1" "<= 1000" "$2" "$load_cost" "if calls == 1000 { fail OverBudget {} }"; }

releases budget "0-1, 1-2, 2-3, 3-5, for 15
true true true" <<END
import local/best_partners { Range, cheapest_cutting, cheapest_cutting_within }

data OverBudget {}

fn at_most_four(orders: Size) -> List<Range> {
  List.filled_by(orders, item => Range { start: max(0, item - 3), end: item + 1 })
}

$(budgeted "quotes_bought(orders: Int)" "$four_trucks")

$(budgeted "quotes_within(orders: Size)" \
  "cheapest_cutting_within(orders, at_most_four(orders), COST, count: 4)")

$(budgeted "quotes_for(orders: Int, trucks: Int)" "cheapest_cutting(orders, COST, count: trucks)")

fn main() {
  cutting = cheapest_cutting(5, (start, end) => (end - start) * (end - start) + 2, count: 4)
    else panic("five orders fill four trucks")
  loads = cutting.stretches.map(load => "{load.start}-{load.end}")
  Console.print("{loads.join(", ")}, for {at_least_zero(cutting.total)}")
  Console.print("{quotes_bought(5) >= 4} {quotes_within(5) >= 4} {quotes_for(5, 4) >= 4}")
}
END

# `unbudgeted RULE` prints a program whose cost function never fails, and claims RULE of its calls.
unbudgeted() {
  cat <<END
import local/best_partners { cheapest_cutting }

$(counting "quotes_bought(orders: Int)" "$1" "$four_trucks" "$load_cost")

fn main() { Console.print("{at_least_zero(quotes_bought(5)) >= 4}") }
END
}

releases never_negative "true" <<END
$(unbudgeted ">= 0")
END

# A long list takes more than 1,000 evaluations.
is_refused false_claim 4 <<END
$(unbudgeted "<= 1000")
END

exit $status

#!/bin/sh
# With every call that takes a cost function, a program can prove what that function's own variable
# comes to. The prover has to see each call of the function for that, so this fails if the package
# hands it to a recursion. Every argument is a parameter, so that no path is left out.
. test/shared/importer.sh
. test/shared/counting.sh

# `counted NAME ARGUMENTS` prints a function that counts the evaluations of that call.
counted() { counting "with_$1(given: Given)" ">= 0" "$1($2)" "(a - b).abs()"; }

header='import local/best_partners {
  Range, cheapest, cheapest_cutting, cheapest_cutting_within, cheapest_unexamined, cheapest_within,
  find_violation, find_violation_within, replan, replan_within,
}

data Given { places: List<Int>, ranges: List<Range>, current: List<Int?>, margin: Int, count: Int? }

fn example() -> Given {
  ranges = List.filled_by(3, item => Range { start: 0, end: item + 1 })
  Given { places: [2, 10, 31], ranges, current: [1, 1, none], margin: at_least_zero(2), count: 2 }
}'

lists='given.places, given.places'
plan='given.current, given.margin'

releases every_call "true" <<END
$header

$(counted cheapest "$lists, COST")
$(counted cheapest_unexamined "$lists, COST")
$(counted cheapest_within "$lists, given.ranges, COST")
$(counted find_violation "$lists, COST")
$(counted find_violation_within "$lists, given.ranges, COST")
$(counted replan "$lists, $plan, COST")
$(counted replan_within "$lists, given.ranges, $plan, COST")
$(counted cheapest_cutting "given.places.size, COST, given.count")
$(counted cheapest_cutting_within "given.places.size, given.ranges, COST, given.count")

fn main() {
  given = example()
  calls = [
    with_cheapest(given), with_cheapest_unexamined(given), with_cheapest_within(given),
    with_find_violation(given), with_find_violation_within(given), with_replan(given),
    with_replan_within(given), with_cheapest_cutting(given), with_cheapest_cutting_within(given),
  ]

  Console.print("{calls.all(made => made > 0)}")
}
END

exit $status

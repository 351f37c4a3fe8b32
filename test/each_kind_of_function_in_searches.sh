#!/bin/sh
# The searches and checks, with every kind of cost function, let a caller prove what doesn't
# rely on an answer.
. test/shared/importer.sh
. test/shared/search_callers.sh

releases kinds_of_function "$right
$right
$right
$right" <<END
$header

data TooFar {}

fn steps(from: Int, to: Int) -> Int {
  if from == to { 0 } else { 1 + steps(from + (to - from).sign(), to) }
}

fn main() {
  var calls = 0
  try_all((site, depot) => {
    calls += 1
    (site - depot).abs()
  })

  try_all((site, depot) => {
    Log.line("pricing {site} with {depot}")
    (site - depot).abs()
  })

  try_all((site, depot) => {
    if site > 100 { fail TooFar {} }
    if depot > 100 { panic("there's no such depot") }
    (site - depot).abs()
  })

  try_all(steps)
  Log.line("{calls} calls")
}
$callers
END

exit $status

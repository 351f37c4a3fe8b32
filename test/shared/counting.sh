# What the scripts share that claim something of a variable that a cost function edits.

may_save=true

# `counting SIGNATURE RULE CALL COST [GUARD]` prints a function that counts the evaluations of CALL,
# and claims RULE of that count. The word COST in CALL stands for a cost function of a and b, which
# starts with the line GUARD, if there is one.
counting() {
  cat <<END
fn $1 -> Int {
  claim if succeeds { result $2 }

  var calls = 0
  _ = ${3%COST*}(a, b) => {
    invariant calls $2
${5:+
    $5}
    calls += 1
    $4
  }${3#*COST}

  calls
}
END
}

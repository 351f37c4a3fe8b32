# The frames for the scripts that try the package in a program of someone else's. Each of the three
# reads that program from its input, and tries it in a new project with an empty cache. A script
# ends with `exit $status`.

package=$PWD
work=$(mktemp -d) || exit 1
trap 'rm -rf "$work"' EXIT
status=0

mkdir -p "$work/empty/src"
cp package.stet "$work/empty"
(cd "$work/empty" && stet add "$package" local/best_partners) > "$work/log" 2>&1 || {
  cat "$work/log"
  exit 1
}

# `releases NAME OUTPUT` is for a program that makes the usual calls. It has to be proved and released
# without proving the search again, and then print OUTPUT.
releases() { try_program "$1" "$helper" is_released_quickly "$2"; }

# `releases_with_proofs NAME OUTPUT` is for one that does prove the search again.
releases_with_proofs() { try_program "$1" "" is_released "$2"; }

# `is_refused NAME LINE` is for one whose claim on that line is false.
is_refused() { try_program "$1" "$helper" has_false_claim "$2"; }

# This gives a program a claim, even if it has none of its own.
helper='
fn at_least_zero(n: Int) -> Int {
  claim result >= 0

  max(n, 0)
}'

# `try_program NAME ENDING CHECK ARGUMENT` adds ENDING to the program, and runs the check on it.
try_program() {
  cp -R "$work/empty" "$work/$1"
  { cat; echo "$2"; } > "$work/$1/src/main.stet"
  if (cd "$work/$1" && export STET_CACHE="$PWD.cache" && "$3" "$4") > "$work/log" 2>&1; then
    echo "ok: $1"
  else
    echo "FAILED: $1"
    tail -n 8 "$work/log"
    status=1
  fi
}

# The time limit leaves room for a slow machine, so two other signs show that the search wasn't proved
# again. The summary names none of its functions, and no proof took long enough to be saved.
#
# A claim about a cost function's own variable has to follow that function through a cutting, with or
# without a count. Those few seconds are long enough to be saved, so its script sets `may_save`.
may_save=false

is_released_quickly() {
  summary=$(stet prove --time-limit 120 2>&1) || { echo "$summary"; return 1; }
  if echo "$summary" | grep smawk; then return 1; fi
  stet release --time-limit 120 -o out/main || return
  if ! $may_save && [ -e proofs/found ]; then echo "A proof took a long search."; return 1; fi
  prints "$1"
}

is_released() { stet release -o out/main && prints "$1"; }

has_false_claim() {
  summary=$(stet release -o out/main 2>&1)
  echo "$summary"
  echo "$summary" | grep -q "FAILED: the claim at src/main.stet:$1 is false"
}

prints() {
  printed=$(out/main) || return
  if [ "$printed" != "$1" ]; then echo "It printed $printed, and not $1."; return 1; fi
}

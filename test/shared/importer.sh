# Helpers for the scripts that try the package in a program of someone else's.

package=$PWD
work=$(mktemp -d) || exit 1
trap 'rm -rf "$work"' EXIT
status=0

mkdir -p "$work/empty/src"
cp package.stet "$work/empty"
(cd "$work/empty" && stet add "$package" local/best_partners) > "$work/log" 2>&1 || {
  cat "$work/log"
  exit 1
}

helper='
fn at_least_zero(n: Int) -> Int {
  claim result >= 0

  max(n, 0)
}'

# `releases NAME OUTPUT` reads a program from its input, and adds a helper that has a claim. That has
# to be proved and released with an empty cache, and then print OUTPUT.
releases() {
  cp -R "$work/empty" "$work/$1"
  { cat; echo "$helper"; } > "$work/$1/src/main.stet"
  if (cd "$work/$1" && prove_and_run "$2") > "$work/log" 2>&1; then
    echo "ok: $1"
  else
    echo "FAILED: $1"
    tail -n 8 "$work/log"
    status=1
  fi
}

# The time limit leaves room for a slow machine, so two other signs show that the search wasn't proved
# again. The summary names none of its functions, and no proof took long enough to be saved.
#
# A claim about a cost function's own variable has to follow that function through a cutting, with or
# without a count. Those few seconds are long enough to be saved, so its script sets `may_save`.
may_save=false

prove_and_run() {
  export STET_CACHE="$PWD.cache"
  summary=$(stet prove --time-limit 120 2>&1) || { echo "$summary"; return 1; }
  if echo "$summary" | grep smawk; then return 1; fi
  stet release --time-limit 120 -o out/main || return
  if ! $may_save && [ -e proofs/found ]; then echo "A proof took a long search."; return 1; fi
  printed=$(out/main) || return
  if [ "$printed" != "$1" ]; then echo "It printed $printed, and not $1."; return 1; fi
}

#!/bin/sh
# Runs the benchmark, whose thousands of searches are too slow for a test that isn't optimized, and
# checks how often the search gives up.
set -eu

folder=$(mktemp -d)
trap 'rm -r "$folder"' EXIT
stet build bench/main.stet -o "$folder/bench"
"$folder/bench" > "$folder/report"
cat "$folder/report"

given_up() {
  sed -n "s/^1000 $1: .* \([0-9]*\) given up, 0 wrongly refused$/\1/p" "$folder/report"
}

test "$(given_up tangles)" -le 3
test "$(given_up 'changes of setup')" -le 14
test "$(given_up 'tangles with priorities')" -le 6

grep -q '^a conference of 16: [0-9]* writes' "$folder/report"

# The longest lists are settled without running out of steps.
test "$(grep -cE '^992 priorities .*: (0 writes|[0-9]+ held \(0 given up\))' "$folder/report")" -eq 3

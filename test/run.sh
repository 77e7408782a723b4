#!/bin/sh
# Runs the built program, $PROGRAM, on the furniture example.
set -eu
plan="$(dirname "$0")/../examples/furniture.json"

# Prints just the rows of the forecasts.
figures() {
  "$PROGRAM" "$plan" "$@" > out
  grep -E '^(board|leg|screw|seat) ' out
}

figures > undisturbed
test "$(wc -l < undisturbed)" -eq 8

for seed in 1 2 3 4 5; do
  figures --seed $seed --loss 40 --crash 1@200+30 --crash 2@450 --cut 3@600+90 > recovered
  diff undisturbed recovered
done

code=0
"$PROGRAM" "$plan" --workers 1 --crash 1@100 > out 2> err || code=$?
test $code -eq 1
grep -q 'every worker was lost' err

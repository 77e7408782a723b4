#!/bin/sh
# Runs the largest drill that's allowed, 100 trials with 100 budgets, on the furniture example.
set -eu
plan="$(dirname "$0")/../examples/furniture.json"

"$PROGRAM" "$plan" --loss 10 --drill 71+60 --budgets "$(seq -s , 1 99)" > all
test "$(head -n 1 all)" = 'Trials: 100. Finished with every budget: 100.'
test "$(wc -l < all)" -eq 104

# A budget's row doesn't depend on the other budgets, or on how the runs were shared among cores.
"$PROGRAM" "$plan" --loss 10 --drill 71+60 --budget 57 | grep -E '^ +[0-9]' > alone
grep -E '^ +(0|57) ' all | diff - alone

code=0
"$PROGRAM" "$plan" --drill 71+60 --budgets "$(seq -s , 1 100)" > out 2> err || code=$?
test $code -eq 2
test ! -s out

code=0
"$PROGRAM" "$plan" --drill 900 > /dev/full 2> err || code=$?
test $code -eq 3

#!/bin/sh
# Runs the built program, $PROGRAM, on more positions than the tests can afford.
set -eu

# Faults and the number of computers make no difference to the tables.
"$PROGRAM" --size 8 --pieces 4 --nodes 1 --slices 1 --crashes 0 > alone
"$PROGRAM" --size 8 --pieces 4 --nodes 7 --slices 20 --loss 30 --repeats 50 --crashes 5 --handovers 10 > shared
cmp alone shared

# 32 squares have room for 992 + 29,760 + 287,680 + 215,760 positions, and there's a heading.
test "$(wc -l < shared)" -eq 534193

# Output of any kind that can't be written is reported, in one line.
if [ -c /dev/full ]; then
  for option in '' --summary --help -h; do
    code=0
    "$PROGRAM" $option > /dev/full 2> err || code=$?
    echo "'$option' exits with $code"
    test "$code" -eq 1
    test "$(wc -l < err)" -eq 1
    grep -q 'the output is incomplete' err
  done
fi

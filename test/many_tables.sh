#!/bin/sh
# The international game has 210 tables of up to eight pieces, and a slow network has many ticks.
# These runs take a few seconds. Going through the tables in every tick would take minutes.
set -eu

# This counts each run's own processor time, so it doesn't matter what else the machine is doing.
ulimit -t 60

job='--rules international --size 4 --pieces 8 --summary'
"$PROGRAM" $job > expected
for crashes in 1 0; do
  "$PROGRAM" $job --max-delay 1000 --crashes $crashes > found
  cmp expected found
done

"$PROGRAM" $job --max-delay 1000 --verbose > found 2> events
cmp expected found

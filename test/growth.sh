#!/bin/sh
# The work has to grow about in step with each size of the simulation. Each of these runs makes one
# size huge, and takes a few seconds at most. Work that grew with its square would take minutes.
set -eu

# This counts each run's own processor time, so it doesn't matter what else the machine is doing.
ulimit -t 40

"$PROGRAM" --size 4 > expected
try() {
  echo "trying $*"
  "$PROGRAM" --size 4 "$@" > found 2> events
  cmp expected found
}

calm='--loss 0 --crashes 0 --handovers 0 --max-delay 1'
try --max-delay 65535 --handovers 0
try --max-delay 65535 --handovers 99
try --nodes 10000 --slices 1 $calm
try --slices 65535 --nodes 2 --verbose $calm
try --slices 65535 --nodes 1

# With two tables, this is just at the limit of 1,000,000 slices to keep track of.
try --nodes 8 --slices 62500 $calm

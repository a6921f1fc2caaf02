#!/bin/sh
# A job of 392 positions shouldn't take long, however many slices it's cut into.
set -eu

ulimit -t 30
"$PROGRAM" --size 4 > expected
"$PROGRAM" --size 4 --slices 65535 --nodes 1 > found
cmp expected found

#!/bin/sh
# Small jobs finish quickly on a slow network, even if the computers keep handing slices over.
set -eu

# This counts each run's own processor time, so it doesn't matter what else the machine is doing.
ulimit -t 10

try() {
  echo "trying $*"
  "$PROGRAM" --size 4 --crashes 0 --summary "$@" > summary
  tr '\t' ' ' < summary | diff expected -
}

cat > expected <<END
table positions wins losses draws longest
1v1 56 16 6 34 3
END
try --pieces 2 --max-delay 10000
try --pieces 2 --max-delay 5000 --handovers 99

cat >> expected <<END
2v1 336 98 48 190 4
3v1 560 280 248 32 10
2v2 420 71 13 336 5
4v1 560 280 280 0 8
3v2 1120 504 302 314 20
5v1 336 168 168 0 6
4v2 840 415 379 46 14
3v3 560 262 80 218 19
6v1 112 56 56 0 4
5v2 336 168 164 4 12
4v3 560 288 198 74 19
7v1 16 0 16 0 0
6v2 56 0 56 0 0
5v3 112 0 112 0 0
4v4 70 0 70 0 0
END
try --pieces 8 --nodes 9 --slices 8 --seed 887302 --loss 50 --repeats 30 --max-delay 20 --handovers 50

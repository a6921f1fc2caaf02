#!/bin/sh
# The owner's cases for --tables. Those that are refused are in src/main.tests.
set -eu

# Working on the tables that aren't needed would take far longer than this.
ulimit -t 40

# The expected output comes on standard input.
try() {
  echo "trying $*"
  "$PROGRAM" "$@" > output
  tr '\t' ' ' < output > found
  diff - found
}

# This table needs eight others, which aren't printed. It's the last of those with three pieces.
"$PROGRAM" --rules international --size 10 > whole
{ head -n 1 whole; tail -n 85580 whole; } > expected
"$PROGRAM" --rules international --size 10 --pieces 8 --tables MMvM --nodes 7 --slices 20 \
  --loss 30 --repeats 50 --crashes 5 --handovers 30 > chosen
cmp expected chosen

try --rules international --size 10 --pieces 8 --tables KKvK,KvK --summary <<END
table positions wins losses draws longest
KvK 2450 424 2 2024 3
KKvK 117600 22638 572 94390 8
END

try --rules international --size 6 --pieces 5 --tables KKKKvK,KvK,KKvK,KKKvK,KKvK \
  --nodes 5 --slices 3 --seed 7 --loss 30 --repeats 50 --crashes 5 --handovers 30 --summary <<END
table positions wins losses draws longest
KvK 306 68 2 236 3
KKvK 4896 1192 108 3596 8
KKKvK 24480 11458 5922 7100 18
KKKKvK 85680 42876 34734 8070 18
END

try --size 6 --pieces 4 --tables 1v1,2v1,2v2 --max-positions 23562 --summary <<END
table positions wins losses draws longest
1v1 306 84 34 188 7
2v1 4896 2536 2008 352 28
2v2 18360 6459 582 11319 37
END

try --rules international --size 4 --pieces 3 --tables KvK <<END
white black result plies move takes
K1 K2 draw - 1-3 -
K1 K3 draw - 1-4 -
K1 K4 win 1 1x6 4
K1 K5 draw - 1-3 -
K1 K6 draw - 1-3 -
K1 K7 draw - 1-3 -
K1 K8 draw - 1-3 -
K2 K1 draw - 2-5 -
K2 K3 draw - 2-4 -
K2 K4 win 1 2x5 4
K2 K5 win 1 2x7 5
K2 K6 draw - 2-5 -
K2 K7 loss 2 2-4 -
K2 K8 draw - 2-4 -
K3 K1 draw - 3-5 -
K3 K2 draw - 3-1 -
K3 K4 draw - 3-1 -
K3 K5 win 1 3x8 5
K3 K6 draw - 3-1 -
K3 K7 draw - 3-1 -
K3 K8 draw - 3-1 -
K4 K1 draw - 4-2 -
K4 K2 win 3 4-7 -
K4 K3 draw - 4-1 -
K4 K5 win 1 4x7 5
K4 K6 draw - 4-1 -
K4 K7 win 3 4-2 -
K4 K8 draw - 4-1 -
K5 K1 draw - 5-3 -
K5 K2 win 3 5-7 -
K5 K3 draw - 5-4 -
K5 K4 win 1 5x2 4
K5 K6 draw - 5-3 -
K5 K7 win 3 5-2 -
K5 K8 draw - 5-3 -
K6 K1 draw - 6-8 -
K6 K2 draw - 6-1 -
K6 K3 draw - 6-4 -
K6 K4 win 1 6x1 4
K6 K5 draw - 6-1 -
K6 K7 draw - 6-1 -
K6 K8 draw - 6-4 -
K7 K1 draw - 7-5 -
K7 K2 loss 2 7-5 -
K7 K3 draw - 7-4 -
K7 K4 win 1 7x2 4
K7 K5 win 1 7x4 5
K7 K6 draw - 7-5 -
K7 K8 draw - 7-4 -
K8 K1 draw - 8-5 -
K8 K2 draw - 8-3 -
K8 K3 draw - 8-6 -
K8 K4 draw - 8-3 -
K8 K5 win 1 8x3 5
K8 K6 draw - 8-5 -
K8 K7 draw - 8-3 -
END

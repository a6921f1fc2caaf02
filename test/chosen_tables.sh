#!/bin/sh
# --tables prints just the named tables. The lists that it refuses are in src/main.tests.
. "$(dirname "$0")/helpers.sh"

# Working on the tables that aren't needed would take far longer than this.
limit=40

# MMvM needs eight other tables, which aren't printed. It's the last of those with three pieces.
game='--rules international --size 10'
within $limit "$PROGRAM" $game > whole
{ head -n 1 whole; tail -n 85580 whole; } |
  within $limit try $game --pieces 8 --tables MMvM --nodes 7 --slices 20 $heavy_faults

summary_of international_10 KvK,KKvK |
  within $limit try $game --pieces 8 --tables KKvK,KvK --summary

summary_of international_6 KvK,KKvK,KKKvK,KKKKvK |
  within $limit try --rules international --size 6 --pieces 5 --tables KKKKvK,KvK,KKvK,KKKvK,KKvK \
    --nodes 5 --slices 3 --seed 7 $heavy_faults --summary

summary_of simple_6 1v1,2v1,2v2 |
  within $limit try --size 6 --pieces 4 --tables 1v1,2v1,2v2 --max-positions 23562 --summary

within $limit try --rules international --size 4 --pieces 3 --tables KvK <<END
white black result plies move takes
K1 K2 draw - 1-3 -
K1 K3 draw - 1-4 -
K1 K4 win 1 1x6 4
K1 K5 draw - 1-3 -
K1 K6 draw - 1-3 -
K1 K7 draw - 1-3 -
K1 K8 draw - 1-3 -
K2 K1 draw - 2-5 -
K2 K3 draw - 2-4 -
K2 K4 win 1 2x5 4
K2 K5 win 1 2x7 5
K2 K6 draw - 2-5 -
K2 K7 loss 2 2-4 -
K2 K8 draw - 2-4 -
K3 K1 draw - 3-5 -
K3 K2 draw - 3-1 -
K3 K4 draw - 3-1 -
K3 K5 win 1 3x8 5
K3 K6 draw - 3-1 -
K3 K7 draw - 3-1 -
K3 K8 draw - 3-1 -
K4 K1 draw - 4-2 -
K4 K2 win 3 4-7 -
K4 K3 draw - 4-1 -
K4 K5 win 1 4x7 5
K4 K6 draw - 4-1 -
K4 K7 win 3 4-2 -
K4 K8 draw - 4-1 -
K5 K1 draw - 5-3 -
K5 K2 win 3 5-7 -
K5 K3 draw - 5-4 -
K5 K4 win 1 5x2 4
K5 K6 draw - 5-3 -
K5 K7 win 3 5-2 -
K5 K8 draw - 5-3 -
K6 K1 draw - 6-8 -
K6 K2 draw - 6-1 -
K6 K3 draw - 6-4 -
K6 K4 win 1 6x1 4
K6 K5 draw - 6-1 -
K6 K7 draw - 6-1 -
K6 K8 draw - 6-4 -
K7 K1 draw - 7-5 -
K7 K2 loss 2 7-5 -
K7 K3 draw - 7-4 -
K7 K4 win 1 7x2 4
K7 K5 win 1 7x4 5
K7 K6 draw - 7-5 -
K7 K8 draw - 7-4 -
K8 K1 draw - 8-5 -
K8 K2 draw - 8-3 -
K8 K3 draw - 8-6 -
K8 K4 draw - 8-3 -
K8 K5 win 1 8x3 5
K8 K6 draw - 8-5 -
K8 K7 draw - 8-3 -
END

within $limit try --rules international --size 4 --pieces 2 --tables MvM <<END
white black result plies move takes
3 1 loss 0 - -
3 2 win 3 3-1 -
3 4 draw - 3-1 -
3 5 win 1 3x8 5
3 6 draw - 3-1 -
4 1 win 5 4-2 -
4 2 win 3 4-1 -
4 3 win 3 4-2 -
4 5 win 1 4x7 5
4 6 draw - 4-1 -
5 1 draw - 5-3 -
5 2 draw - 5-3 -
5 3 win 3 5-4 -
5 4 win 1 5x2 4
5 6 draw - 5-3 -
6 1 loss 2 6-4 -
6 2 loss 2 6-4 -
6 3 win 3 6-4 -
6 4 win 1 6x1 4
6 5 loss 2 6-4 -
7 1 win 5 7-5 -
7 2 win 3 7-5 -
7 3 loss 2 7-5 -
7 4 loss 2 7-5 -
7 5 win 1 7x4 5
7 6 draw - 7-5 -
8 1 win 5 8-5 -
8 2 win 3 8-5 -
8 3 loss 4 8-6 -
8 4 loss 4 8-6 -
8 5 win 1 8x3 5
8 6 draw - 8-5 -
END

# These tables have so many men that some are shut in, and one has no positions at all.
within $limit try --rules international --size 4 --pieces 8 \
  --tables MMMMvMMMM,MMMMMMMvK,MMMMMMvM,MMMMMvMM <<END
white black result plies move takes
3,4,5,6,7,8 1 win 3 4-2 -
3,4,5,6,7,8 2 win 1 3-1 -
7 1,2,3,4,5,6 loss 0 - -
8 1,2,3,4,5,6 loss 0 - -
3,4,5,6,7 1,2 loss 0 - -
3,4,5,6,8 1,2 loss 0 - -
3,4,5,7,8 1,2 win 1 8-6 -
3,4,5,7,8 1,6 win 3 4-2 -
3,4,5,7,8 2,6 win 1 3-1 -
3,4,6,7,8 1,2 win 1 7-5 -
3,4,6,7,8 1,5 win 3 4-2 -
3,4,6,7,8 2,5 win 1 3-1 -
3,5,6,7,8 1,2 win 3 5-4 -
3,5,6,7,8 1,4 win 3 5x2 4
3,5,6,7,8 2,4 win 3 6x1 4
4,5,6,7,8 1,2 win 3 5-3 -
4,5,6,7,8 1,3 win 3 4-2 -
4,5,6,7,8 2,3 win 5 4-1 -
3,7 1,2,4,5,6 loss 6 3x8 5
4,7 1,2,3,5,6 loss 0 - -
5,7 1,2,3,4,6 loss 0 - -
6,7 1,2,3,4,5 loss 0 - -
3,8 1,2,4,5,6 loss 0 - -
4,8 1,2,3,5,6 loss 6 4x7 5
5,8 1,2,3,4,6 loss 0 - -
6,8 1,2,3,4,5 loss 0 - -
7,8 1,2,3,4,5 loss 6 8-6 -
7,8 1,2,3,4,6 loss 4 7-5 -
7,8 1,2,3,5,6 loss 2 7x4 5
7,8 1,2,4,5,6 loss 4 8x3 5
7,8 1,3,4,5,6 loss 0 - -
7,8 2,3,4,5,6 loss 0 - -
3,4,7,8 1,2,5,6 loss 0 - -
3,5,7,8 1,2,4,6 loss 0 - -
4,5,7,8 1,2,3,6 loss 0 - -
3,6,7,8 1,2,4,5 loss 0 - -
4,6,7,8 1,2,3,5 loss 0 - -
5,6,7,8 1,2,3,4 loss 0 - -
END

#!/bin/sh
# Whole jobs print the known results.
. "$(dirname "$0")/helpers.sh"

# These games last up to 61 plies, so this run has many more rounds than any test's.
summary_up_to simple_10 4 | try --size 10 --pieces 4 --summary
summary_up_to simple_7 4 | try --size 7 --pieces 4 --nodes 1 --slices 1 --crashes 0 --summary

game='--rules international'
summary_up_to international_4 8 | try $game --size 4 --pieces 8 --nodes 2 --slices 2 --summary
summary_up_to international_5 5 | try $game --size 5 --pieces 5 --summary
summary_up_to international_10 3 | try $game --size 10 --pieces 3 --summary

# The owner's lines of the listing.
"$PROGRAM" $game --size 10 > listing
tr '\t' ' ' < listing > lines
grep -Fx '32 1 win 17 32-28 -' lines
grep -Fx '11 7,8 win 1 11x13 7,8' lines

# In these two, crowning wins as well, but two plies later.
grep -Fx '6,K7 K45 win 7 7-1 -' lines
grep -Fx '10,K46 K5 win 1 46-14 -' lines

# A whole listing shows the order of the lines, and the choice among equal moves.
try --size 4 --pieces 2 <<END
white black result plies move takes
1 2 draw - 1-3 -
1 3 draw - 1-4 -
1 4 win 1 1x6 4
1 5 draw - 1-3 -
1 6 draw - 1-3 -
1 7 win 3 1-3 -
1 8 draw - 1-3 -
2 1 loss 2 2-4 -
2 3 draw - 2-4 -
2 4 win 1 2x5 4
2 5 loss 2 2-4 -
2 6 loss 2 2-4 -
2 7 win 3 2-4 -
2 8 draw - 2-4 -
3 1 draw - 3-5 -
3 2 win 3 3-1 -
3 4 draw - 3-1 -
3 5 win 1 3x8 5
3 6 draw - 3-1 -
3 7 draw - 3-1 -
3 8 draw - 3-1 -
4 1 draw - 4-2 -
4 2 win 3 4-1 -
4 3 draw - 4-1 -
4 5 win 1 4x7 5
4 6 draw - 4-1 -
4 7 draw - 4-1 -
4 8 draw - 4-1 -
5 1 draw - 5-3 -
5 2 draw - 5-3 -
5 3 draw - 5-4 -
5 4 win 1 5x2 4
5 6 draw - 5-3 -
5 7 win 3 5-3 -
5 8 draw - 5-3 -
6 1 draw - 6-8 -
6 2 draw - 6-8 -
6 3 draw - 6-4 -
6 4 win 1 6x1 4
6 5 draw - 6-8 -
6 7 win 3 6-4 -
6 8 draw - 6-4 -
7 1 draw - 7-5 -
7 2 win 3 7-5 -
7 3 loss 2 7-5 -
7 4 loss 2 7-5 -
7 5 win 1 7x4 5
7 6 draw - 7-5 -
7 8 loss 2 7-5 -
8 1 draw - 8-5 -
8 2 win 3 8-5 -
8 3 draw - 8-6 -
8 4 draw - 8-6 -
8 5 win 1 8x3 5
8 6 draw - 8-5 -
8 7 draw - 8-6 -
END

#!/bin/sh
# Whole jobs print the known results.
. "$(dirname "$0")/helpers.sh"

# These games last up to 61 plies, so this run has many more rounds than any test's.
summary_up_to simple_10 4 | try --size 10 --pieces 4 --summary

game='--rules international'
summary_up_to international_4 8 | try $game --size 4 --pieces 8 --nodes 2 --slices 2 --summary
summary_up_to international_5 5 | try $game --size 5 --pieces 5 --summary
summary_up_to international_10 3 | try $game --size 10 --pieces 3 --summary

# The owner's lines of the listing.
"$PROGRAM" $game --size 10 > listing
tr '\t' ' ' < listing > lines
grep -Fx '32 1 win 17 32-28 -' lines
grep -Fx '11 7,8 win 1 11x13 7,8' lines

# In these two, crowning wins as well, but two plies later.
grep -Fx '6,K7 K45 win 7 7-1 -' lines
grep -Fx '10,K46 K5 win 1 46-14 -' lines

#!/bin/sh
# Many slices or computers give the same tables, and the work grows about in step with them.
. "$(dirname "$0")/helpers.sh"

# Each of these runs makes one size huge, and takes a few seconds at most. Work that grew with its
# square would take minutes.
within 40 "$PROGRAM" --size 4 > usual
calm='--loss 0 --crashes 0 --handovers 0 --max-delay 1'
within 40 try --size 4 --nodes 10000 --slices 1 $calm < usual
within 40 try --size 4 --slices 65535 --nodes 2 --verbose $calm < usual
within 40 try --size 4 --slices 65535 --nodes 1 < usual

# With two tables, this is just at the limit of 1,000,000 slices to keep track of.
within 40 try --size 4 --nodes 8 --slices 62500 $calm < usual

game='--rules international --summary'
summary_of international_6 KKKvK | try $game --size 6 --pieces 4 --tables KKKvK --slices 2000
summary_up_to international_4 4 | try $game --size 4 --pieces 4 --nodes 20 --slices 50

#!/bin/sh
# Faults and the number of computers make no difference, even to the choice among equal moves.
. "$(dirname "$0")/helpers.sh"

job='--size 8 --pieces 4'
"$PROGRAM" $job --nodes 1 --slices 1 --crashes 0 > alone
try $job --nodes 7 --slices 20 --loss 30 --repeats 50 --crashes 5 --handovers 10 < alone

# 32 squares have room for 992 + 29,760 + 287,680 + 215,760 positions, and there's a heading.
test "$(wc -l < alone)" -eq 534193

job='--rules international --size 10'
"$PROGRAM" $job > usual
try $job --nodes 7 --slices 20 --seed 5 $heavy_faults < usual

job='--rules international --size 6 --pieces 4 --summary'
summary_up_to international_6 4 | try $job --nodes 5 --slices 3 --seed 7 $heavy_faults

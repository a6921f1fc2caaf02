#!/bin/sh
# Small jobs finish quickly on a slow network, with the same tables.
. "$(dirname "$0")/helpers.sh"

# Handovers don't hold a job up, however often the computers are asked for them.
game='--size 4 --crashes 0 --summary'
summary_up_to simple_4 2 | within 10 try $game --pieces 2 --max-delay 10000
summary_up_to simple_4 2 | within 10 try $game --pieces 2 --max-delay 5000 --handovers 99
summary_up_to simple_4 8 | within 10 try $game --pieces 8 --nodes 9 --slices 8 --seed 887302 \
  --loss 50 --repeats 30 --max-delay 20 --handovers 50

# The longest delay takes a few seconds at most. Work that grew with its square would take minutes.
within 40 "$PROGRAM" --size 4 > usual
within 40 try --size 4 --max-delay 65535 --handovers 0 < usual
within 40 try --size 4 --max-delay 65535 --handovers 99 < usual

summary_up_to simple_4 3 | try --size 4 --slices 50 --max-delay 20000 --summary

summary_up_to simple_5 3 | try --size 5 --nodes 3 --slices 2 --max-delay 3000 --crashes 30 \
  --repeats 99 --handovers 99 -v --summary
grep -q declares errors

game='--rules international --size 4 --summary'
summary_up_to international_4 4 | try $game --pieces 4 --max-delay 200 --crashes 0

# There are 210 tables of up to eight pieces. Going through them in every tick would take minutes.
for options in '' '--max-delay 1000' '--max-delay 1000 --crashes 0' '--max-delay 1000 --verbose'; do
  summary_up_to international_4 8 | within 60 try $game --pieces 8 $options
done

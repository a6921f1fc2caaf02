#!/bin/sh
# Jobs that are inside both limits have to fit on a borrowed machine. This needs GNU time.
. "$(dirname "$0")/../test/helpers.sh"

measure='env time -f %M -o peak'

# Runs a job as it is and with more options. The second has to print the same, and within the limit.
fits_in() {
  megabytes=$1 job=$2 options=$3
  "$PROGRAM" --summary $job > usual
  try --summary $job $options < usual
  used=$(($(cat peak) * 1024 / 1000000))
  echo "it took $used MB of $megabytes"
  test "$used" -le "$megabytes"
}

fits_in 500 '' '--slices 1000 --max-delay 65535'
fits_in 500 '' '--nodes 100 --max-delay 65535'

kings='--rules international --size 10 --pieces 5 --tables'
fits_in 350 "$kings KKKvK" '--slices 10000'
fits_in 350 '--size 8 --pieces 5' '--slices 10000'
fits_in 4000 "$kings KKKKvK" '--slices 10000'

#!/bin/sh
# Jobs that are inside both limits have to fit on a borrowed machine. This measures their memory with
# GNU time, and takes minutes, so the gate leaves it out: run `stet build && slow/memory.sh`.
set -eu

program=${PROGRAM:-tmp/main}
peak=$(mktemp)
trap 'rm "$peak"' EXIT

# Runs a job as it is and with more options. The second has to print the same, and within the limit.
try() {
  megabytes=$1 job=$2 options=$3
  echo "trying $job $options"
  expected=$("$program" --summary $job)
  found=$(env time -f %M -o "$peak" "$program" --summary $job $options)
  test "$found" = "$expected"
  used=$(($(cat "$peak") * 1024 / 1000000))
  echo "it took $used MB of $megabytes"
  test "$used" -le "$megabytes"
}

try 500 '' '--slices 1000 --max-delay 65535'
try 500 '' '--nodes 100 --max-delay 65535'

kings='--rules international --size 10 --pieces 5 --tables'
try 350 "$kings KKKvK" '--slices 10000'
try 350 '--size 8 --pieces 5' '--slices 10000'
try 4000 "$kings KKKKvK" '--slices 10000'

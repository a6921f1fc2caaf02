#!/bin/sh
# Twenty computers with 100 slices a table may take only a few times as long as the default four
# with eight. It takes about a minute, so the gate leaves it out: run
# `stet build && slow/many_computers.sh`.
set -eu

job='--rules international --size 6 --pieces 5 --summary'
start=$(date +%s)
expected=$("${PROGRAM:-tmp/main}" $job)
middle=$(date +%s)
found=$("${PROGRAM:-tmp/main}" $job --nodes 20 --slices 100)
few=$((middle - start)) many=$(($(date +%s) - middle))

echo "four computers took $few seconds, and twenty took $many"
test "$found" = "$expected"
test "$many" -le $((4 * few))

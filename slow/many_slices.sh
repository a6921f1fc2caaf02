#!/bin/sh
# Twenty computers with 100 slices a table may take only a few times as long as the default four
# with eight.
. "$(dirname "$0")/../test/helpers.sh"

job='--rules international --size 6 --pieces 5 --summary'
start=$(date +%s)
"$PROGRAM" $job > usual
middle=$(date +%s)
try $job --nodes 20 --slices 100 < usual
few=$((middle - start)) many=$(($(date +%s) - middle))

echo "four computers took $few seconds, and twenty took $many"
test "$many" -le $((4 * few))

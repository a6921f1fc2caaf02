#!/bin/sh
# Output of any kind that can't be written is reported, in one line.
. "$(dirname "$0")/helpers.sh"

if [ ! -c /dev/full ]; then
  echo "there's no /dev/full" > "${SKIP_FILE:-/dev/stderr}"
  exit 0
fi

for option in '' --summary --help -h; do
  code=0
  "$PROGRAM" $option > /dev/full 2> errors || code=$?
  echo "'$option' exits with $code"
  test "$code" -eq 1
  test "$(wc -l < errors)" -eq 1
  grep -q 'the output is incomplete' errors
done

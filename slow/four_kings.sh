#!/bin/sh
# Four kings against one on 10 by 10 have to run under the default limits. It takes over a minute,
# so the gate leaves it out: run `stet build && slow/four_kings.sh`.
#
# The program checks every entry against its moves before it prints. The first two tables are the
# owner's. The others come from such a run, as the model is too slow for them.
set -eu

job='--rules international --size 10 --pieces 5 --tables KvK,KKvK,KKKvK,KKKKvK'
summary=$("${PROGRAM:-tmp/main}" $job --summary)
expected=$(cat <<END
table positions wins losses draws longest
KvK 2450 424 2 2024 3
KKvK 117600 22638 572 94390 8
KKKvK 1842400 503256 40586 1298558 16
KKKKvK 21187600 10660572 6115002 4412026 16
END
)
test "$(echo "$summary" | tr '\t' ' ')" = "$expected"

#!/bin/sh
# Four pieces of the international game on 10 by 10 run under the default limits.
. "$(dirname "$0")/../test/helpers.sh"

summary_up_to international_10 4 | try --rules international --size 10 --pieces 4 --summary

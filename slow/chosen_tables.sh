#!/bin/sh
# Four kings against one on 10 by 10 run under the default limits.
. "$(dirname "$0")/../test/helpers.sh"

kings=KvK,KKvK,KKKvK,KKKKvK
summary_of international_10 $kings |
  try --rules international --size 10 --pieces 5 --tables $kings --summary

#!/bin/sh
# The international board has games of 61 plies with four pieces, so this run has many more rounds
# than any test's. The program checks every entry against its moves before it prints. The counts
# below come from such a run, as the model is too slow for these tables.
set -eu

"$PROGRAM" --size 10 --pieces 4 --summary > summary
tr '\t' ' ' < summary > found
cat > expected <<END
table positions wins losses draws longest
1v1 2450 494 260 1696 15
2v1 117600 59792 53448 4360 42
3v1 1842400 923202 910838 8360 42
2v2 1381800 290933 20015 1070852 61
END
diff expected found

#!/bin/sh
# The owner's cases for many slices, many computers and a slow network.
set -eu

# The expected output comes on standard input.
try() {
  echo "trying $*"
  "$PROGRAM" "$@" > output
  tr '\t' ' ' < output > found
  diff - found
}

try --rules international --size 6 --pieces 4 --tables KKKvK --slices 2000 --summary <<END
table positions wins losses draws longest
KKKvK 24480 11458 5922 7100 18
END

try --size 4 --slices 50 --max-delay 20000 --summary <<END
table positions wins losses draws longest
1v1 56 16 6 34 3
2v1 336 98 48 190 4
END

cat > four_pieces <<END
table positions wins losses draws longest
KvK 56 14 2 40 3
KvM 84 39 15 30 5
MvM 32 16 8 8 5
KKvK 336 154 94 88 16
KKvM 252 126 104 22 16
KMvK 504 221 104 179 22
KMvM 384 192 145 47 20
MMvK 180 80 28 72 26
MMvM 140 68 47 25 20
KKKvK 560 268 228 64 16
KKKvM 420 210 199 11 16
KKMvK 1260 601 490 169 22
KKMvM 960 479 450 31 20
KMMvK 900 430 333 137 26
KMMvM 700 347 325 28 20
MMMvK 200 97 67 36 26
MMMvM 160 80 72 8 20
KKvKK 420 146 13 261 17
KKvKM 1260 596 213 451 23
KKvMM 450 239 121 90 27
KMvKM 960 448 151 361 26
KMvMM 700 354 141 205 27
MMvMM 131 62 30 39 17
END
try --rules international --size 4 --pieces 4 --max-delay 200 --crashes 0 --summary < four_pieces
try --rules international --size 4 --pieces 4 --nodes 20 --slices 50 --summary < four_pieces

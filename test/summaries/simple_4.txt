table positions wins losses draws longest
1v1 56 16 6 34 3
2v1 336 98 48 190 4
3v1 560 280 248 32 10
2v2 420 71 13 336 5
4v1 560 280 280 0 8
3v2 1120 504 302 314 20
5v1 336 168 168 0 6
4v2 840 415 379 46 14
3v3 560 262 80 218 19
6v1 112 56 56 0 4
5v2 336 168 164 4 12
4v3 560 288 198 74 19
7v1 16 0 16 0 0
6v2 56 0 56 0 0
5v3 112 0 112 0 0
4v4 70 0 70 0 0

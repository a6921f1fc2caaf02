table positions wins losses draws longest
KvK 56 14 2 40 3
KvM 84 39 15 30 5
MvM 32 16 8 8 5
KKvK 336 154 94 88 16
KKvM 252 126 104 22 16
KMvK 504 221 104 179 22
KMvM 384 192 145 47 20
MMvK 180 80 28 72 26
MMvM 140 68 47 25 20
KKKvK 560 268 228 64 16
KKKvM 420 210 199 11 16
KKMvK 1260 601 490 169 22
KKMvM 960 479 450 31 20
KMMvK 900 430 333 137 26
KMMvM 700 347 325 28 20
MMMvK 200 97 67 36 26
MMMvM 160 80 72 8 20
KKvKK 420 146 13 261 17
KKvKM 1260 596 213 451 23
KKvMM 450 239 121 90 27
KMvKM 960 448 151 361 26
KMvMM 700 354 141 205 27
MMvMM 131 62 30 39 17
KKKKvK 560 276 252 32 10
KKKKvM 420 209 204 7 10
KKKMvK 1680 828 748 104 14
KKKMvM 1280 639 619 22 10
KKMMvK 1800 883 798 119 15
KKMMvM 1400 694 682 24 12
KMMMvK 800 389 354 57 14
KMMMvM 640 314 314 12 12
MMMMvK 120 59 53 8 9
MMMMvM 100 50 49 1 12
KKKvKK 1120 462 238 420 16
KKKvKM 1680 798 589 293 25
KKKvMM 600 296 255 49 25
KKMvKK 2520 1160 506 854 24
KKMvKM 3840 1919 1212 709 28
KKMvMM 1400 713 547 140 27
KMMvKK 1800 925 388 487 29
KMMvKM 2800 1439 826 535 28
KMMvMM 1048 526 386 136 27
MMMvKK 400 231 101 68 29
MMMvKM 640 345 181 114 28
MMMvMM 248 125 84 39 24
KKKKKvK 336 168 162 6 6
KKKKKvM 252 126 125 1 6
KKKKMvK 1260 630 606 24 10
KKKKMvM 960 479 477 4 8
KKKMMvK 1800 890 869 41 12
KKKMMvM 1400 692 699 9 12
KKMMMvK 1200 588 588 24 11
KKMMMvM 960 470 486 4 8
KMMMMvK 360 176 178 6 10
KMMMMvM 300 146 153 1 8
MMMMMvK 36 18 18 0 4
MMMMMvM 32 16 16 0 4
KKKKvKK 840 400 314 126 12
KKKKvKM 1260 624 575 61 25
KKKKvMM 450 226 218 6 25
KKKMvKK 2520 1204 913 403 24
KKKMvKM 3840 1905 1708 227 28
KKKMvMM 1400 699 672 29 26
KKMMvKK 2700 1315 970 415 26
KKMMvKM 4200 2086 1839 275 28
KKMMvMM 1572 780 747 45 27
KMMMvKK 1200 595 441 164 26
KMMMvKM 1920 936 846 138 27
KMMMvMM 744 355 361 28 27
MMMMvKK 180 94 67 19 26
MMMMvKM 300 149 130 21 24
MMMMvMM 122 58 59 5 15
KKKvKKK 560 244 72 244 12
KKKvKKM 2520 1222 503 795 25
KKKvKMM 1800 926 472 402 29
KKKvMMM 400 207 121 72 27
KKMvKKM 2880 1502 693 685 30
KKMvKMM 4200 2239 1193 768 30
KKMvMMM 960 501 302 157 29
KMMvKMM 1572 825 491 256 28
KMMvMMM 744 376 247 121 25
MMMvMMM 92 44 31 17 16
KKKKKKvK 112 56 56 0 4
KKKKKKvM 84 42 42 0 4
KKKKKMvK 504 246 258 0 6
KKKKKMvM 384 187 197 0 5
KKKKMMvK 900 425 475 0 6
KKKKMMvM 700 329 371 0 5
KKKMMMvK 800 364 436 0 6
KKKMMMvM 640 289 351 0 5
KKMMMMvK 360 159 201 0 6
KKMMMMvM 300 131 169 0 5
KMMMMMvK 72 32 40 0 4
KMMMMMvM 64 28 36 0 4
MMMMMMvK 4 2 2 0 3
MMMMMMvM 4 2 2 0 3
KKKKKvKK 336 164 152 20 8
KKKKKvKM 504 248 246 10 14
KKKKKvMM 180 89 90 1 12
KKKKMvKK 1260 593 589 78 9
KKKKMvKM 1920 914 966 40 20
KKKKMvMM 700 335 361 4 17
KKKMMvKK 1800 820 872 108 19
KKKMMvKM 2800 1290 1454 56 26
KKKMMvMM 1048 484 559 5 17
KKMMMvKK 1200 533 605 62 19
KKMMMvKM 1920 856 1032 32 26
KKMMMvMM 744 331 411 2 17
KMMMMvKK 360 158 190 12 19
KMMMMvKM 600 261 333 6 26
KMMMMvMM 244 105 139 0 8
MMMMMvKK 36 16 20 0 7
MMMMMvKM 64 28 36 0 7
MMMMMvMM 28 12 16 0 6
KKKKvKKK 560 290 188 82 15
KKKKvKKM 1260 637 477 146 28
KKKKvKMM 900 449 374 77 28
KKKKvMMM 200 99 89 12 28
KKKMvKKK 1680 885 624 171 22
KKKMvKKM 3840 1967 1545 328 31
KKKMvKMM 2800 1403 1206 191 31
KKKMvMMM 640 312 290 38 29
KKMMvKKK 1800 955 731 114 22
KKMMvKKM 4200 2171 1791 238 31
KKMMvKMM 3144 1575 1407 162 31
KKMMvMMM 744 355 345 44 29
KMMMvKKK 800 422 350 28 22
KMMMvKKM 1920 996 863 61 31
KMMMvKMM 1488 742 692 54 30
KMMMvMMM 368 171 175 22 29
MMMMvKKK 120 63 55 2 16
MMMMvKKM 300 157 140 3 19
MMMMvKMM 244 122 117 5 19
MMMMvMMM 64 29 31 4 15
KKKKKKKvK 16 0 16 0 0
KKKKKKKvM 12 0 12 0 0
KKKKKKMvK 84 0 84 0 0
KKKKKKMvM 64 0 64 0 0
KKKKKMMvK 180 0 180 0 0
KKKKKMMvM 140 0 140 0 0
KKKKMMMvK 200 0 200 0 0
KKKKMMMvM 160 0 160 0 0
KKKMMMMvK 120 0 120 0 0
KKKMMMMvM 100 0 100 0 0
KKMMMMMvK 36 0 36 0 0
KKMMMMMvM 32 0 32 0 0
KMMMMMMvK 4 0 4 0 0
KMMMMMMvM 4 0 4 0 0
MMMMMMMvK 0 0 0 0 0
MMMMMMMvM 0 0 0 0 0
KKKKKKvKK 56 0 56 0 0
KKKKKKvKM 84 0 84 0 0
KKKKKKvMM 30 0 30 0 0
KKKKKMvKK 252 0 252 0 0
KKKKKMvKM 384 0 384 0 0
KKKKKMvMM 140 0 140 0 0
KKKKMMvKK 450 0 450 0 0
KKKKMMvKM 700 0 700 0 0
KKKKMMvMM 262 0 262 0 0
KKKMMMvKK 400 0 400 0 0
KKKMMMvKM 640 0 640 0 0
KKKMMMvMM 248 0 248 0 0
KKMMMMvKK 180 0 180 0 0
KKMMMMvKM 300 0 300 0 0
KKMMMMvMM 122 0 122 0 0
KMMMMMvKK 36 0 36 0 0
KMMMMMvKM 64 0 64 0 0
KMMMMMvMM 28 0 28 0 0
MMMMMMvKK 2 0 2 0 0
MMMMMMvKM 4 0 4 0 0
MMMMMMvMM 2 0 2 0 0
KKKKKvKKK 112 0 112 0 0
KKKKKvKKM 252 0 252 0 0
KKKKKvKMM 180 0 180 0 0
KKKKKvMMM 40 0 40 0 0
KKKKMvKKK 420 0 420 0 0
KKKKMvKKM 960 0 960 0 0
KKKKMvKMM 700 0 700 0 0
KKKKMvMMM 160 0 160 0 0
KKKMMvKKK 600 0 600 0 0
KKKMMvKKM 1400 0 1400 0 0
KKKMMvKMM 1048 0 1048 0 0
KKKMMvMMM 248 0 248 0 0
KKMMMvKKK 400 0 400 0 0
KKMMMvKKM 960 0 960 0 0
KKMMMvKMM 744 0 744 0 0
KKMMMvMMM 184 0 184 0 0
KMMMMvKKK 120 0 120 0 0
KMMMMvKKM 300 0 300 0 0
KMMMMvKMM 244 0 244 0 0
KMMMMvMMM 64 0 64 0 0
MMMMMvKKK 12 0 12 0 0
MMMMMvKKM 32 0 32 0 0
MMMMMvKMM 28 0 28 0 0
MMMMMvMMM 8 0 8 0 0
KKKKvKKKK 70 0 70 0 0
KKKKvKKKM 420 0 420 0 0
KKKKvKKMM 450 0 450 0 0
KKKKvKMMM 200 0 200 0 0
KKKKvMMMM 30 0 30 0 0
KKKMvKKKM 640 0 640 0 0
KKKMvKKMM 1400 0 1400 0 0
KKKMvKMMM 640 0 640 0 0
KKKMvMMMM 100 0 100 0 0
KKMMvKKMM 786 0 786 0 0
KKMMvKMMM 744 0 744 0 0
KKMMvMMMM 122 0 122 0 0
KMMMvKMMM 184 0 184 0 0
KMMMvMMMM 64 0 64 0 0
MMMMvMMMM 6 0 6 0 0

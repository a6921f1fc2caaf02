table positions wins losses draws longest
KvK 156 44 4 108 3
KvM 240 122 61 57 7
MvM 93 48 33 12 7
KKvK 1716 462 66 1188 4
KKvM 1320 668 483 169 8
KMvK 2640 760 82 1798 7
KMvM 2046 1062 689 295 10
MMvK 990 424 75 491 13
MMvM 774 436 219 119 13
KKKvK 5720 2532 1236 1952 15
KKKvM 4400 2208 1918 274 14
KKMvK 13200 5792 2639 4769 19
KKMvM 10230 5173 4396 661 16
KMMvK 9900 4397 1738 3765 26
KMMvM 7740 3954 3250 536 20
MMMvK 2400 1169 336 895 29
MMMvM 1896 1001 767 128 28
KKvKK 4290 422 10 3858 5
KKvKM 13200 2790 308 10102 10
KKvMM 4950 2329 1109 1512 15
KMvKM 10230 2760 302 7168 9
KMvMM 7740 3781 1390 2569 15
MMvMM 1479 868 258 353 15
KKKKvK 12870 6438 4831 1601 14
KKKKvM 9900 4953 4713 234 14
KKKMvK 39600 19795 14464 5341 18
KKKMvM 30690 15371 14520 799 16
KKMMvK 44550 22282 15630 6638 24
KKMMvM 34830 17500 16329 1001 20
KMMMvK 21600 10883 7148 3569 28
KMMMvM 17064 8642 7899 523 28
MMMMvK 3780 1979 1146 655 28
MMMMvM 3024 1557 1378 89 28
KKKvKK 25740 5154 678 19908 17
KKKvKM 39600 14968 6352 18280 25
KKKvMM 14850 7200 5350 2300 24
KKMvKK 59400 11243 1116 47041 21
KKMvKM 92070 33120 12178 46772 34
KKMvMM 34830 17022 11865 5943 32
KMMvKK 44550 10434 893 33223 27
KMMvKM 69660 24934 6368 38358 44
KMMvMM 26622 13355 8139 5128 32
MMMvKK 10800 4731 1046 5023 29
MMMvKM 17064 7808 1685 7571 43
MMMvMM 6600 3610 1748 1242 32

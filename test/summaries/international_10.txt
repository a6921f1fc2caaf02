table positions wins losses draws longest
KvK 2450 424 2 2024 3
KvM 4410 2045 1510 855 8
MvM 1985 736 450 799 17
KKvK 117600 22638 572 94390 8
KKvM 105840 51286 44030 10524 10
KMvK 211680 40740 508 170432 9
KMvM 190560 87248 69122 34190 18
MMvK 95040 32076 11389 51575 28
MMvM 85580 31807 20721 33052 33
KKKvK 1842400 503256 40586 1298558 16
KKKvM 1658160 821675 738529 97956 18
KKMvK 4974480 1156755 62078 3755647 32
KKMvM 4478160 2186179 1911498 380483 20
KMMvK 4466880 918789 28863 3519228 29
KMMvM 4022260 1866355 1552691 603214 33
MMMvK 1333860 292967 17255 1023638 43
MMMvM 1201420 473117 361559 366744 43
KKvKK 1381800 146610 3432 1231758 9
KKvKM 4974480 939019 33174 4002287 19
KKvMM 2233440 976340 663802 593298 28
KMvKM 4478160 882645 26562 3568953 19
KMvMM 4022260 1580120 872046 1570094 34
MMvMM 903440 276206 96419 530815 39
KKKKvK 21187600 10660572 6115002 4412026 16

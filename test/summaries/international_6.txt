table positions wins losses draws longest
KvK 306 68 2 236 3
KvM 510 245 140 125 8
MvM 213 94 48 71 9
KKvK 4896 1192 108 3596 8
KKvM 4080 2028 1542 510 9
KMvK 8160 2036 110 6014 9
KMvM 6816 3333 2289 1194 11
MMvK 3360 1203 184 1973 17
MMvM 2814 1334 753 727 17
KKKvK 24480 11458 5922 7100 18
KKKvM 20400 10216 9475 709 18
KKMvK 61200 28502 13480 19218 25
KKMvM 51120 25694 23328 2098 22
KMMvK 50400 23427 9525 17448 38
KMMvM 42210 21308 18650 2252 38
MMMvK 13650 6245 1802 5603 42
MMMvM 11466 5815 4775 876 40
KKvKK 18360 1532 36 16792 9
KKvKM 61200 12016 975 48209 13
KKvMM 25200 11312 5799 8089 19
KMvKM 51120 12095 824 38201 13
KMvMM 42210 18790 7143 16277 19
MMvMM 8739 3994 844 3901 21
KKKKvK 85680 42876 34734 8070 18

table positions wins losses draws longest
1v1 2450 494 260 1696 15
2v1 117600 59792 53448 4360 42
3v1 1842400 923202 910838 8360 42
2v2 1381800 290933 20015 1070852 61

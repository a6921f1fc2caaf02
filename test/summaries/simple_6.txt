table positions wins losses draws longest
1v1 306 84 34 188 7
2v1 4896 2536 2008 352 28
2v2 18360 6459 582 11319 37

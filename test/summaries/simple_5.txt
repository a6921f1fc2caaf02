table positions wins losses draws longest
1v1 156 72 84 0 6
2v1 1716 1052 664 0 10

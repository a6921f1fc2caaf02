table positions wins losses draws longest
1v1 600 288 312 0 10
2v1 13800 7614 6186 0 14
3v1 101200 51668 49532 0 14
2v2 75900 33206 8726 33968 22

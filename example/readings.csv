floor,A left,A front,A back,B right,B front,B back
G,150,100,1700,150,101,1702
1,148,102,1698,153,103,1699
2,145,104,1695,155,104,1696.5
3,151,99,1703,149,98,1704
4,156,97,1705,146,96,1706

1 43112U 18004C   18152.00000000  .00000000  00000-0  00000-0 0  9991
2 43112  90.0000  80.0000 0012000   0.0000 120.0000 15.21605988    12
1 43112U 18004C   18153.00000000  .00000000  00000-0  00000-0 0  9992
2 43112  90.0000  80.0000 0012000   0.0000 193.9581 15.21605988    15
1 43112U 18004C   18154.00000000  .00000000  00000-0  00000-0 0  9993
2 43112  90.0000  80.0000 0012000   0.0000 267.9161 15.21605988    11
1 43112U 18004C   18155.00000000  .00000000  00000-0  00000-0 0  9994
2 43112  90.0000  80.0000 0012000   0.0000 341.8742 15.21605988    18
1 43112U 18004C   18156.00000000  .00000000  00000-0  00000-0 0  9995
2 43112  90.0000  80.0000 0012000   0.0000  55.8322 15.21605988    14
1 43112U 18004C   18157.00000000  .00000000  00000-0  00000-0 0  9996
2 43112  90.0000  80.0000 0012000   0.0000 129.7903 15.21605988    10

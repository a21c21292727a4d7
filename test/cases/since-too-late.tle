1 43111U 18004C   18152.50000000  .00002485  00000-0  31000-4 0    16
2 43111  97.4000  40.4915 0011000  68.2504 226.5059 15.20282285    73
1 43111U 18004C   18153.00000000  .00002485  00000-0  31000-4 0    23
2 43111  97.4000  40.9829 0011000  66.5007  83.0162 15.20284767   158
1 43111U 18004C   18153.50000000  .00002485  00000-0  31000-4 0    39
2 43111  97.4000  41.4744 0011000  64.7511 299.5310 15.20287249   225
1 43111U 18004C   18154.00000000  .00002485  00000-0  31000-4 0    46
2 43111  97.4000  41.9658 0011000  63.0015 156.0503 15.20289731   303
1 43111U 18004C   18154.50000000  .00002485  00000-0  31000-4 0    52
2 43111  97.4000  42.4573 0011000  61.2518  12.5741 15.20292213   379
1 43111U 18004C   18155.00000000  .00002485  00000-0  31000-4 0    69
2 43111  97.4000  42.9487 0011000  59.5021 229.1023 15.20294695   451
1 43111U 18004C   18155.50000000  .00002485  00000-0  31000-4 0    75
2 43111  97.4000  43.4402 0011000  57.7525  85.6350 15.20297177   527
1 43111U 18004C   18156.00000000  .00002485  00000-0  31000-4 0    82
2 43111  97.4000  43.9317 0011000  56.0028 302.1721 15.20299659   602

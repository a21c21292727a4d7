1 43111U 18004C   18152.50000000  .00002485  00000-0  31000-4 0    16
2 43111  97.4000  40.4915 0011000  68.2504 226.5059 15.20282285    73
1 43111U 18004C   18153.00000000  .00002485  00000-0  31000-4 0    23
2 43111  97.4000  40.9829 0011000  66.5007  83.0162 15.20284767   158
1 43111U 18004C   18153.50000000  .00002485  00000-0  31000-4 0    39
2 43111  97.4000  41.4744 0011000  64.7511 299.5310 15.20287249   225
1 43111U 18004C   18154.00000000  .00002485  00000-0  31000-4 0    46
2 43111  97.4000  41.9658 0011000  63.0015 156.0503 15.20289731   303
1 43111U 18004C   18154.50000000  .00002485  00000-0  31000-4 0    52
2 43111  97.4000  42.4573 0011000  61.2518  12.5741 15.20292213   379
1 43111U 18004C   18155.00000000  .00002485  00000-0  31000-4 0    69
2 43111  97.4000  42.9487 0011000  59.5021 229.1023 15.20294695   451
1 43111U 18004C   18155.50000000  .00002485  00000-0  31000-4 0    75
2 43111  97.4000  43.4402 0011000  57.7525  85.6350 15.20297177   527
1 43111U 18004C   18156.00000000  .00002485  00000-0  31000-4 0    82
2 43111  97.4000  43.9317 0011000  56.0028 302.1721 15.20299659   602
1 43111U 18004C   18156.50000000  .00002485  00000-0  31000-4 0    98
2 43111  97.4000  44.4231 0011000  54.2531 158.7138 15.20302141   677
1 43111U 18004C   18157.00000000  .00002485  00000-0  31000-4 0   106
2 43111  97.4000  44.9146 0011000  52.5034  15.2599 15.20304623   750
1 43111U 18004C   18157.50000000  .00002485  00000-0  31000-4 0   112
2 43111  97.4000  45.4061 0011000  50.7537 231.8104 15.20307105   824
1 43111U 18004C   18158.00000000  .00002485  00000-0  31000-4 0   129
2 43111  97.4000  45.8975 0011000  49.0040  88.3654 15.20309587   902
1 43111U 18004C   18158.50000000  .00002485  00000-0  31000-4 0   135
2 43111  97.4000  46.3890 0011000  47.2543 304.9249 15.20312069   975
1 43111U 18004C   18159.00000000  .00002485  00000-0  31000-4 0   142
2 43111  97.4000  46.8805 0011000  45.5046 161.4889 15.20314551  1059
1 43111U 18004C   18159.50000000  .00002485  00000-0  31000-4 0   158
2 43111  97.4000  47.3719 0011000  43.7549  18.0573 15.20317033  1120
1 43111U 18004C   18160.00000000  .00002485  00000-0  31000-4 0   166
2 43111  97.4000  47.8634 0011000  42.0052 234.6302 15.20319515  1204
1 43111U 18004C   18160.50000000  .00002485  00000-0  31000-4 0   172
2 43111  97.4000  48.3550 0011000  40.2552  91.3567 15.20487672  1270
1 43111U 18004C   18161.00000000  .00002485  00000-0  31000-4 0   189
2 43111  97.4000  48.8466 0011000  38.5050 308.2367 15.20490154  1350
1 43111U 18004C   18161.50000000  .00002485  00000-0  31000-4 0   195
2 43111  97.4000  49.3382 0011000  36.7548 165.1213 15.20492636  1420
1 43111U 18004C   18162.00000000  .00002485  00000-0  31000-4 0   203
2 43111  97.4000  49.8298 0011000  35.0046  22.0102 15.20495118  1501
1 43111U 18004C   18162.50000000  .00002485  00000-0  31000-4 0   219
2 43111  97.4000  50.3214 0011000  33.2544 238.9037 15.20497600  1579
1 43111U 18004C   18163.00000000  .00002485  00000-0  31000-4 0   226
2 43111  97.4000  50.8130 0011000  31.5042  95.8016 15.20500082  1650
1 43111U 18004C   18163.50000000  .00002485  00000-0  31000-4 0   232
2 43111  97.4000  51.3046 0011000  29.7540 312.7040 15.20502564  1727
1 43111U 18004C   18164.00000000  .00002485  00000-0  31000-4 0   249
2 43111  97.4000  51.7963 0011000  28.0038 169.6108 15.20505046  1804
1 43111U 18004C   18164.50000000  .00002485  00000-0  31000-4 0   255
2 43111  97.4000  52.2879 0011000  26.2536  26.5222 15.20507528  1871
1 43111U 18004C   18165.00000000  .00002485  00000-0  31000-4 0   262
2 43111  97.4000  52.7795 0011000  24.5033 243.4379 15.20510010  1958
1 43111U 18004C   18165.50000000  .00002485  00000-0  31000-4 0   278
2 43111  97.4000  53.2711 0011000  22.7531 100.3582 15.20512492  2027
1 43111U 18004C   18166.00000000  .00002485  00000-0  31000-4 0   285
2 43111  97.4000  53.7627 0011000  21.0028 317.2829 15.20514974  2100
1 43111U 18004C   18166.50000000  .00002485  00000-0  31000-4 0   291
2 43111  97.4000  54.2544 0011000  19.2526 174.2121 15.20517456  2177
1 43111U 18004C   18167.00000000  .00002485  00000-0  31000-4 0   309
2 43111  97.4000  54.7460 0011000  17.5023  31.1458 15.20519938  2252
1 43111U 18004C   18167.50000000  .00002485  00000-0  31000-4 0   315
2 43111  97.4000  55.2376 0011000  15.7520 248.0839 15.20522420  2326
1 43111U 18004C   18168.00000000  .00002485  00000-0  31000-4 0   322
2 43111  97.4000  55.7293 0011000  14.0017 105.0265 15.20524902  2403

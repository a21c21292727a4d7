1 43111U 18004C   18152.00000000  .00000000  00000-0  00000-0 0  9990
2 43111  90.0000  40.0000 0011000   0.0000  10.0000 15.20279803    05
1 43111U 18004C   18152.30000000  .00000000  00000-0  00000-0 0  9993
2 43111  90.0000  40.0000 0011000   0.0000 210.7575 15.20279803    45
1 43111U 18004C   18152.60000000  .00000000  00000-0  00000-0 0  9996
2 43111  90.0000  40.0000 0011000   0.0000  51.5149 15.20279803    98
1 43111U 18004C   18152.90000000  .00000000  00000-0  00000-0 0  9999
2 43111  90.0000  40.0000 0011000   0.0000 252.2724 15.20279803   132
1 43111U 18004C   18153.20000000  .00000000  00000-0  00000-0 0  9993
2 43111  90.0000  40.0000 0011000   0.0000  93.0299 15.20279803   185
1 43111U 18004C   18153.50000000  .00000000  00000-0  00000-0 0  9996
2 43111  90.0000  40.0000 0011000   0.0000 293.7873 15.20279803   227
1 43111U 18004C   18153.80000000  .00000000  00000-0  00000-0 0  9999
2 43111  90.0000  40.0000 0011000   0.0000 134.5448 15.20279803   272
1 43111U 18004C   18154.10000000  .00000000  00000-0  00000-0 0  9993
2 43111  90.0000  40.0000 0011000   0.0000 335.3023 15.20279803   317
1 43111U 18004C   18154.40000000  .00000000  00000-0  00000-0 0  9996
2 43111  90.0000  40.0000 0011000   0.0000 176.0597 15.20279803   368
1 43111U 18004C   18154.70000000  .00000000  00000-0  00000-0 0  9999
2 43111  90.0000  40.0000 0011000   0.0000  16.8172 15.20279803   403
1 43111U 18004C   18155.00000000  .00000000  00000-0  00000-0 0  9993
2 43111  90.0000  40.0000 0011000   0.0000 217.5747 15.20279803   456
1 43111U 18004C   18155.30000000  .00000000  00000-0  00000-0 0  9996
2 43111  90.0000  40.0000 0011000   0.0000  58.3321 15.20279803   499
1 43111U 18004C   18155.60000000  .00000000  00000-0  00000-0 0  9999
2 43111  90.0000  40.0000 0011000   0.0000 259.0896 15.20279803   542
1 43111U 18004C   18155.90000000  .00000000  00000-0  00000-0 0  9992
2 43111  90.0000  40.0000 0011000   0.0000  99.8471 15.20279803   585
1 43111U 18004C   18156.20000000  .00000000  00000-0  00000-0 0  9996
2 43111  90.0000  40.0000 0011000   0.0000 300.6046 15.20279803   632
1 43111U 18004C   18156.50000000  .00000000  00000-0  00000-0 0  9999
2 43111  90.0000  40.0000 0011000   0.0000 141.3620 15.20279803   674
1 43111U 18004C   18156.80000000  .00000000  00000-0  00000-0 0  9992
2 43111  90.0000  40.0000 0011000   0.0000 342.1195 15.20279803   728
1 43111U 18004C   18157.10000000  .00000000  00000-0  00000-0 0  9996
2 43111  90.0000  40.0000 0011000   0.0000 182.8770 15.20279803   760
1 43111U 18004C   18157.40000000  .00000000  00000-0  00000-0 0  9999
2 43111  90.0000  40.0000 0011000   0.0000  23.6344 15.20279803   815
1 43111U 18004C   18157.70000000  .00000000  00000-0  00000-0 0  9992
2 43111  90.0000  40.0000 0011000   0.0000 224.3919 15.20279803   857
1 43111U 18004C   18158.00000000  .00000000  00000-0  00000-0 0  9996
2 43111  90.0000  40.0000 0011000   0.0000  65.1494 15.20279803   902
1 43111U 18004C   18158.30000000  .00000000  00000-0  00000-0 0  9999
2 43111  90.0000  40.0000 0011000   0.0000 265.9068 15.20279803   943
1 43111U 18004C   18158.60000000  .00000000  00000-0  00000-0 0  9992
2 43111  90.0000  40.0000 0011000   0.0000 106.6643 15.20279803   998
1 43111U 18004C   18158.90000000  .00000000  00000-0  00000-0 0  9995
2 43111  90.0000  40.0000 0011000   0.0000 307.4218 15.20279803  1033
1 43111U 18004C   18159.20000000  .00000000  00000-0  00000-0 0  9999
2 43111  90.0000  40.0000 0011000   0.0000 148.1792 15.20279803  1085
1 43111U 18004C   18159.50000000  .00000000  00000-0  00000-0 0  9992
2 43111  90.0000  40.0000 0011000   0.0000 348.9367 15.20279803  1128
1 43111U 18004C   18159.80000000  .00000000  00000-0  00000-0 0  9995
2 43111  90.0000  40.0000 0011000   0.0000 189.6942 15.20279803  1172
1 43111U 18004C   18160.10000000  .00000000  00000-0  00000-0 0  9990
2 43111  90.0000  40.0000 0011000   0.0000  30.4516 15.20279803  1217
1 43111U 18004C   18160.40000000  .00000000  00000-0  00000-0 0  9993
2 43111  90.0000  40.0000 0011000   0.0000 231.2091 15.20279803  1261
1 43111U 18004C   18160.70000000  .00000000  00000-0  00000-0 0  9996
2 43111  90.0000  40.0000 0011000   0.0000  71.9666 15.20279803  1303
1 43111U 18004C   18161.00000000  .00000000  00000-0  00000-0 0  9990
2 43111  90.0000  40.0000 0011000   0.0000 272.7240 15.20279803  1357
1 43111U 18004C   18161.30000000  .00000000  00000-0  00000-0 0  9993
2 43111  90.0000  40.0000 0011000   0.0000 113.4815 15.20279803  1390
1 43111U 18004C   18161.60000000  .00000000  00000-0  00000-0 0  9996
2 43111  90.0000  40.0000 0011000   0.0000 314.2390 15.20279803  1445
1 43111U 18004C   18161.90000000  .00000000  00000-0  00000-0 0  9999
2 43111  90.0000  40.0000 0011000   0.0000 154.9964 15.20279803  1485
1 43111U 18004C   18162.20000000  .00000000  00000-0  00000-0 0  9993
2 43111  90.0000  40.0000 0011000   0.0000 355.7539 15.20279803  1530
1 43111U 18004C   18162.50000000  .00000000  00000-0  00000-0 0  9996
2 43111  90.0000  40.0000 0011000   0.0000 196.5114 15.20279803  1574
1 43111U 18004C   18162.80000000  .00000000  00000-0  00000-0 0  9999
2 43111  90.0000  40.0000 0011000   0.0000  37.2688 15.20279803  1627
1 43111U 18004C   18163.10000000  .00000000  00000-0  00000-0 0  9993
2 43111  90.0000  40.0000 0011000   0.0000 238.0263 15.20279803  1661
1 43111U 18004C   18163.40000000  .00000000  00000-0  00000-0 0  9996
2 43111  90.0000  40.0000 0011000   0.0000  78.7838 15.20279803  1714
1 43111U 18004C   18163.70000000  .00000000  00000-0  00000-0 0  9999
2 43111  90.0000  40.0000 0011000   0.0000 279.5413 15.20279803  1758
1 43111U 18004C   18164.00000000  .00000000  00000-0  00000-0 0  9993
2 43111  90.0000  40.0000 0011000   0.0000 120.2987 15.20279803  1802
1 43111U 18004C   18164.30000000  .00000000  00000-0  00000-0 0  9996
2 43111  90.0000  40.0000 0011000   0.0000 321.0562 15.20279803  1846
1 43111U 18004C   18164.60000000  .00000000  00000-0  00000-0 0  9999
2 43111  90.0000  40.0000 0011000   0.0000 161.8137 15.20279803  1899
1 43111U 18004C   18164.90000000  .00000000  00000-0  00000-0 0  9992
2 43111  90.0000  40.0000 0011000   0.0000   2.5711 15.20279803  1933
1 43111U 18004C   18165.20000000  .00000000  00000-0  00000-0 0  9996
2 43111  90.0000  40.0000 0011000   0.0000 203.3286 15.20279803  1986
1 43111U 18004C   18165.50000000  .00000000  00000-0  00000-0 0  9999
2 43111  90.0000  40.0000 0011000   0.0000  44.0861 15.20279803  2021
1 43111U 18004C   18165.80000000  .00000000  00000-0  00000-0 0  9992
2 43111  90.0000  40.0000 0011000   0.0000 244.8435 15.20279803  2073
1 43111U 18004C   18166.10000000  .00000000  00000-0  00000-0 0  9996
2 43111  90.0000  40.0000 0011000   0.0000  85.6010 15.20279803  2118
1 43111U 18004C   18166.40000000  .00000000  00000-0  00000-0 0  9999
2 43111  90.0000  40.0000 0011000   0.0000 286.3585 15.20279803  2160
1 43111U 18004C   18166.70000000  .00000000  00000-0  00000-0 0  9992
2 43111  90.0000  40.0000 0011000   0.0000 127.1159 15.20279803  2204
1 43111U 18004C   18167.00000000  .00000000  00000-0  00000-0 0  9996
2 43111  90.0000  40.0000 0011000   0.0000 327.8734 15.20279803  2257
1 43111U 18004C   18167.30000000  .00000000  00000-0  00000-0 0  9999
2 43111  90.0000  40.0000 0011000   0.0000 168.6309 15.20279803  2290
1 43111U 18004C   18167.60000000  .00000000  00000-0  00000-0 0  9992
2 43111  90.0000  40.0000 0011000   0.0000   9.3883 15.20279803  2344
1 43111U 18004C   18167.90000000  .00000000  00000-0  00000-0 0  9995
2 43111  90.0000  40.0000 0011000   0.0000 210.1458 15.20279803  2388
1 43111U 18004C   18168.20000000  .00000000  00000-0  00000-0 0  9999
2 43111  90.0000  40.0000 0011000   0.0000  50.9033 15.20279803  2433
1 43111U 18004C   18168.50000000  .00000000  00000-0  00000-0 0  9992
2 43111  90.0000  40.0000 0011000   0.0000 251.6607 15.20279803  2474
1 43111U 18004C   18168.80000000  .00000000  00000-0  00000-0 0  9995
2 43111  90.0000  40.0000 0011000   0.0000  92.4182 15.20279803  2529
1 43111U 18004C   18169.10000000  .00000000  00000-0  00000-0 0  9999
2 43111  90.0000  40.0000 0011000   0.0000 293.1757 15.20279803  2561
1 43111U 18004C   18169.40000000  .00000000  00000-0  00000-0 0  9992
2 43111  90.0000  40.0000 0011000   0.0000 133.9331 15.20279803  2616
1 43111U 18004C   18169.70000000  .00000000  00000-0  00000-0 0  9995
2 43111  90.0000  40.0000 0011000   0.0000 334.6906 15.20279803  2658
1 43111U 18004C   18170.00000000  .00000000  00000-0  00000-0 0  9990
2 43111  90.0000  40.0000 0011000   0.0000 175.4481 15.20279803  2703
1 43111U 18004C   18170.30000000  .00000000  00000-0  00000-0 0  9993
2 43111  90.0000  40.0000 0011000   0.0000  16.2055 15.20279803  2746
1 43111U 18004C   18170.60000000  .00000000  00000-0  00000-0 0  9996
2 43111  90.0000  40.0000 0011000   0.0000 216.9630 15.20279803  2799
1 43111U 18004C   18170.90000000  .00000000  00000-0  00000-0 0  9999
2 43111  90.0000  40.0000 0011000   0.0000  57.7205 15.20279803  2833
1 43111U 18004C   18171.20000000  .00000000  00000-0  00000-0 0  9993
2 43111  90.0000  40.0000 0011000   0.0000 258.4780 15.20279803  2886
1 43111U 18004C   18171.50000000  .00000000  00000-0  00000-0 0  9996
2 43111  90.0000  40.0000 0011000   0.0000  99.2354 15.20279803  2929
1 43111U 18004C   18171.80000000  .00000000  00000-0  00000-0 0  9999
2 43111  90.0000  40.0000 0011000   0.0000 299.9929 15.20279803  2971
1 43111U 18004C   18172.10000000  .00000000  00000-0  00000-0 0  9993
2 43111  90.0000  40.0000 0011000   0.0000 140.7504 15.20279803  3019
1 43111U 18004C   18172.40000000  .00000000  00000-0  00000-0 0  9996
2 43111  90.0000  40.0000 0011000   0.0000 341.5078 15.20279803  3061
1 43111U 18004C   18172.70000000  .00000000  00000-0  00000-0 0  9999
2 43111  90.0000  40.0000 0011000   0.0000 182.2653 15.20279803  3105
1 43111U 18004C   18173.00000000  .00000000  00000-0  00000-0 0  9993
2 43111  90.0000  40.0000 0011000   0.0000  23.0228 15.20279803  3150
1 43111U 18004C   18173.30000000  .00000000  00000-0  00000-0 0  9996
2 43111  90.0000  40.0000 0011000   0.0000 223.7802 15.20279803  3191
1 43111U 18004C   18173.60000000  .00000000  00000-0  00000-0 0  9999
2 43111  90.0000  40.0000 0011000   0.0000  64.5377 15.20279803  3245
1 43111U 18004C   18173.90000000  .00000000  00000-0  00000-0 0  9992
2 43111  90.0000  40.0000 0011000   0.0000 265.2952 15.20279803  3288
1 43111U 18004C   18174.20000000  .00000000  00000-0  00000-0 0  9996
2 43111  90.0000  40.0000 0011000   0.0000 106.0526 15.20279803  3333
1 43111U 18004C   18174.50000000  .00000000  00000-0  00000-0 0  9999
2 43111  90.0000  40.0000 0011000   0.0000 306.8101 15.20279803  3376
1 43111U 18004C   18174.80000000  .00000000  00000-0  00000-0 0  9992
2 43111  90.0000  40.0000 0011000   0.0000 147.5676 15.20279803  3429
1 43111U 18004C   18175.10000000  .00000000  00000-0  00000-0 0  9996
2 43111  90.0000  40.0000 0011000   0.0000 348.3250 15.20279803  3462
1 43111U 18004C   18175.40000000  .00000000  00000-0  00000-0 0  9999
2 43111  90.0000  40.0000 0011000   0.0000 189.0825 15.20279803  3516
1 43111U 18004C   18175.70000000  .00000000  00000-0  00000-0 0  9992
2 43111  90.0000  40.0000 0011000   0.0000  29.8400 15.20279803  3550
1 43111U 18004C   18176.00000000  .00000000  00000-0  00000-0 0  9996
2 43111  90.0000  40.0000 0011000   0.0000 230.5974 15.20279803  3603
1 43111U 18004C   18176.30000000  .00000000  00000-0  00000-0 0  9999
2 43111  90.0000  40.0000 0011000   0.0000  71.3549 15.20279803  3646
1 43111U 18004C   18176.60000000  .00000000  00000-0  00000-0 0  9992
2 43111  90.0000  40.0000 0011000   0.0000 272.1124 15.20279803  3691
1 43111U 18004C   18176.90000000  .00000000  00000-0  00000-0 0  9995
2 43111  90.0000  40.0000 0011000   0.0000 112.8698 15.20279803  3732
1 43111U 18004C   18177.20000000  .00000000  00000-0  00000-0 0  9999
2 43111  90.0000  40.0000 0011000   0.0000 313.6273 15.20279803  3787
1 43111U 18004C   18177.50000000  .00000000  00000-0  00000-0 0  9992
2 43111  90.0000  40.0000 0011000   0.0000 154.3848 15.20279803  3820
1 43111U 18004C   18177.80000000  .00000000  00000-0  00000-0 0  9995
2 43111  90.0000  40.0000 0011000   0.0000 355.1422 15.20279803  3874
1 43111U 18004C   18178.10000000  .00000000  00000-0  00000-0 0  9999
2 43111  90.0000  40.0000 0011000   0.0000 195.8997 15.20279803  3915
1 43111U 18004C   18178.40000000  .00000000  00000-0  00000-0 0  9992
2 43111  90.0000  40.0000 0011000   0.0000  36.6572 15.20279803  3961
1 43111U 18004C   18178.70000000  .00000000  00000-0  00000-0 0  9995
2 43111  90.0000  40.0000 0011000   0.0000 237.4147 15.20279803  4006
1 43111U 18004C   18179.00000000  .00000000  00000-0  00000-0 0  9999
2 43111  90.0000  40.0000 0011000   0.0000  78.1721 15.20279803  4059
1 43111U 18004C   18179.30000000  .00000000  00000-0  00000-0 0  9992
2 43111  90.0000  40.0000 0011000   0.0000 278.9296 15.20279803  4090
1 43111U 18004C   18179.60000000  .00000000  00000-0  00000-0 0  9995
2 43111  90.0000  40.0000 0011000   0.0000 119.6871 15.20279803  4146
1 43111U 18004C   18179.90000000  .00000000  00000-0  00000-0 0  9998
2 43111  90.0000  40.0000 0011000   0.0000 320.4445 15.20279803  4189
1 43111U 18004C   18180.20000000  .00000000  00000-0  00000-0 0  9993
2 43111  90.0000  40.0000 0011000   0.0000 161.2020 15.20279803  4235
1 43111U 18004C   18180.50000000  .00000000  00000-0  00000-0 0  9996
2 43111  90.0000  40.0000 0011000   0.0000   1.9595 15.20279803  4276
1 43111U 18004C   18180.80000000  .00000000  00000-0  00000-0 0  9999
2 43111  90.0000  40.0000 0011000   0.0000 202.7169 15.20279803  4320
1 43111U 18004C   18181.10000000  .00000000  00000-0  00000-0 0  9993
2 43111  90.0000  40.0000 0011000   0.0000  43.4744 15.20279803  4363
1 43111U 18004C   18181.40000000  .00000000  00000-0  00000-0 0  9996
2 43111  89.9997  40.0000 0011000   0.0000 244.2319 15.20279803  4410
1 43111U 18004C   18181.70000000  .00000000  00000-0  00000-0 0  9999
2 43111  90.0000  40.0000 0011000   0.0000  84.9893 15.20279803  4458
1 43111U 18004C   18182.00000000  .00000000  00000-0  00000-0 0  9993
2 43111  90.0003  40.0000 0011000   0.0000 285.7468 15.20279803  4506
1 43111U 18004C   18212.00000000  .00000000  00000-0  00000-0 0  9997
2 43111  89.9994  40.0000 0011000   0.0000 201.4936 15.20279803  9007
1 43111U 18004C   18212.30000000  .00000000  00000-0  00000-0 0  9990
2 43111  89.9997  40.0000 0011000   0.0000  42.2511 15.20279803  9044
1 43111U 18004C   18212.60000000  .00000000  00000-0  00000-0 0  9993
2 43111  90.0000  40.0000 0011000   0.0000 243.0085 15.20279803  9094
1 43111U 18004C   18212.90000000  .00000000  00000-0  00000-0 0  9996
2 43111  90.0003  40.0000 0011000   0.0000  83.7660 15.20279803  9130

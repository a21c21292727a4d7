1 43111U 18004C   18152.50000000  .00002485  00000-0  31000-4 0    16
2 43111  97.4000  40.4915 0011000  68.2504 226.5059 15.20282285    73
1 43111U 18004C   18153.00000000  .00002485  00000-0  31000-4 0    23
2 43111  97.4000  40.9829 0011000  66.5007  83.0162 15.20284767   158
1 43111U 18004C   18153.50000000  .00002485  00000-0  31000-4 0    39
2 43111  97.4000  41.4744 0011000  64.7511 299.5310 15.20287249   225
1 43111U 18004C   18154.00000000  .00002485  00000-0  31000-4 0    46
2 43111  97.4000  41.9658 0011000  63.0015 156.0503 15.20289731   303
1 43111U 18004C   18154.50000000  .00002485  00000-0  31000-4 0    52
2 43111  97.4000  42.4573 0011000  61.2518  12.5741 15.20292213   379
1 43111U 18004C   18155.00000000  .00002485  00000-0  31000-4 0    69
2 43111  97.4000  42.9487 0011000  59.5021 229.1023 15.19632314   453
1 43111U 18004C   18155.50000000  .00002485  00000-0  31000-4 0    75
2 43111  97.4000  43.4402 0011000  57.7525  85.6350 15.20297177   527
1 43111U 18004C   18156.00000000  .00002485  00000-0  31000-4 0    82
2 43111  97.4000  43.9317 0011000  56.0028 302.1721 15.20299659   602
1 43111U 18004C   18156.50000000  .00002485  00000-0  31000-4 0    99
2 43111  97.4000  44.4231 0011000  54.2531 158.7138 15.20302141   677
1 43111U 18004C   18157.00000000  .00002485  00000-0  31000-4 0   106
2 43111  97.4000  44.9146 0011000  52.5034  15.2599 15.20304623   750
1 43111U 18004C   18157.50000000  .00002485  00000-0  31000-4 0   112
2 43111  97.4000  45.4061 0011000  50.7537 231.8104 15.20307105   824
1 43111U 18004C   18158.00000000  .00002485  00000-0  31000-4 0   129
2 43111  97.4000  45.8975 0011000  49.0040  88.3654 15.20309587   902
1 43111U 18004C   18158.00000000  .00002485  00000-0  31000-4 0   129
2 43111  97.4000  45.8975 0011000  49.0040  88.3654 15.20309587   902
1 43111U 18004C   18158.50000000  .00002485  00000-0  31000-4 0   135
2 43111  97.4000  46.3890 0011000  47.2543 304.9249 15.20312069   975
1 43111U 18004C   18159.00000000  .00002485  00000-0  31000-4 0   142
2 43111  97.4000  46.8805 0011000  45.5046 161.4889 15.20314551  1059
1 43111U 18004C   18159.50000000  .00002485  00000-0  31000-4 0   158
2 43111  97.4000  47.3719 0011000  43.7549  18.0573 15.20317033  1120
1 43111U 18004C   18160.00000000  .00002485  00000-0  31000-4 0   166
2 43111  97.4000  47.8634 0011000  42.0052 234.6302 15.20319515  1204
1 43111U 18004C   18160.50000000  .00002485  00000-0  31000-4 0   172
2 43111  97.4000  48.3549 0011000  40.2554  91.2076 15.20321997  1271
1 43111U 18004C   18161.00000000  .00002485  00000-0  31000-4 0   189
2 43111  97.4000  48.8464 0011000  38.5057 307.7894 15.20324479  1350
1 43111U 18004C   18161.50000000  .00002485  00000-0  31000-4 0   195
2 43111  97.4000  49.3379 0011000  36.7560 164.3757 15.20326961  1421
1 43111U 18004C   18162.00000000  .00002485  00000-0  31000-4 0   203
2 43111  97.4000  49.8294 0011000  35.0062  20.9665 15.20329443  1503
1 43111U 18004C   18162.50000000  .00002485  00000-0  31000-4 0   219
2 43111  97.4000  50.3208 0011000  33.2564 237.5617 15.20331925  1570
1 43111U 18004C   18163.00000000  .00002485  00000-0  31000-4 0   226
2 43111  97.4000  50.8123 0011000  31.5067  94.1614 15.20334407  1651
1 43111U 18004C   18163.50000000  .00002485  00000-0  31000-4 0   232
2 43111  97.4000  51.3038 0011000  29.7569 310.7656 15.20336889  1725
1 43111U 18004C   18164.00000000  .00002485  00000-0  31000-4 0   249
2 43111  97.4000  51.7953 0011000  28.0071 167.3742 15.20339371  1805
1 43111U 18004C   18164.50000000  .00002485  00000-0  31000-4 0   255
2 43111  97.4000  52.2868 0011000  26.2573  23.9873 15.20341853  1870
1 43111U 18004C   18165.00000000  .00002485  00000-0  31000-4 0   262
2 43111  97.4000  52.7783 0011000  24.5075 240.6049 15.20344335  1959
1 43111U 18004C   18165.50000000  .00002485  00000-0  31000-4 0   278
2 43111  97.4000  53.2698 0011000  22.7577  97.2269 15.20346817  2023
1 43111U 18004C   18166.00000000  .00002485  00000-0  31000-4 0   285
2 43111  97.4000  53.7613 0011000  21.0079 313.8534 15.20349299  2102
1 43111U 18004C   18166.50000000  .00002485  00000-0  31000-4 0   291
2 43111  97.4000  54.2528 0011000  19.2581 170.4844 15.20351781  2177
1 43111U 18004C   18167.00000000  .00002485  00000-0  31000-4 0   309
2 43111  97.4000  54.7443 0011000  17.5083  27.1199 15.20354263  2254
1 43111U 18004C   18167.50000000  .00002485  00000-0  31000-4 0   315
2 43111  97.4000  55.2358 0011000  15.7585 243.7598 15.20356745  2326
1 43111U 18004C   18168.00000000  .00002485  00000-0  31000-4 0   322
2 43111  97.4000  55.7273 0011000  14.0086 100.4041 15.20359227  2404
1 43111U 18004C   18168.50000000  .00002485  00000-0  31000-4 0   338
2 43111  97.4000  56.2188 0011000  12.2588 317.0530 15.20361709  2476
1 43111U 18004C   18169.00000000  .00002485  00000-0  31000-4 0   345
2 43111  97.4000  56.7104 0011000  10.5090 173.7063 15.20364191  2553
1 43111U 18004C   18169.50000000  .00002485  00000-0  31000-4 0   351
2 43111  97.4000  57.2019 0011000   8.7591  30.3641 15.20366673  2624
1 43111U 18004C   18170.00000000  .00002485  00000-0  31000-4 0   369
2 43111  97.4000  57.6934 0011000   7.0092 247.0263 15.20369155  2706
1 43111U 18004C   18170.50000000  .00002485  00000-0  31000-4 0   375
2 43111  97.4000  58.1849 0011000   5.2594 103.6930 15.20371637  2777
1 43111U 18004C   18171.00000000  .00002485  00000-0  31000-4 0   382
2 43111  97.4000  58.6764 0011000   3.5095 320.3642 15.20374119  2850
1 43111U 18004C   18171.50000000  .00002485  00000-0  31000-4 0   398
2 43111  97.4000  59.1679 0011000   1.7596 177.0399 15.20376601  2929
1 43111U 18004C   18172.00000000  .00002485  00000-0  31000-4 0   406
2 43111  97.4000  59.6595 0011000   0.0097  33.7200 15.20876231  3002
1 43111U 18004C   18172.50000000  .00002485  00000-0  31000-4 0   412
2 43111  97.4000  60.1510 0011000 358.2598 250.4046 15.20381565  3074
1 43111U 18004C   18173.00000000  .00002485  00000-0  31000-4 0   429
2 43111  97.4000  60.6425 0011000 356.5099 107.0936 15.20384047  3153
1 43111U 18004C   18173.50000000  .00002485  00000-0  31000-4 0   435
2 43111  97.4000  61.1340 0011000 354.7600 323.7872 15.20386529  3224
1 43111U 18004C   18174.00000000  .00002485  00000-0  31000-4 0   442
2 43111  97.4000  61.6256 0011000 353.0101 180.4852 15.20389011  3307
1 43111U 18004C   18174.50000000  .00002485  00000-0  31000-4 0   458
2 43111  97.4000  62.1171 0011000 351.2602  37.1876 15.20391493  3373
1 43111U 18004C   18175.00000000  .00002485  00000-0  31000-4 0   465
2 43111  97.4000  62.6086 0011000 349.5103 253.8945 15.20393975  3459
1 43111U 18004C   18175.50000000  .00002485  00000-0  31000-4 0   471
2 43111  97.4000  63.1002 0011000 347.7603 110.6059 15.20396457  3520
1 43111U 18004C   18176.00000000  .00002485  00000-0  31000-4 0   488
2 43111  97.4000  63.5917 0011000 346.0104 327.3218 15.20398939  3607
1 43111U 18004C   18176.50000000  .00002485  00000-0  31000-4 0   494
2 43111  97.4000  64.0833 0011000 344.2605 184.0421 15.20401421  3678
1 43111U 18004C   18177.00000000  .00002485  00000-0  31000-4 0   502
2 43111  97.4000  64.5748 0011000 342.5105  40.7669 15.20403903  3752
1 43111U 18004C   18177.50000000  .00002485  00000-0  31000-4 0   518
2 43111  97.4000  65.0663 0011000 340.7605 257.4962 15.20406385  3827
1 43111U 18004C   18178.00000000  .00002485  00000-0  31000-4 0   525
2 43111  97.4000  65.5579 0011000 339.0106 114.2299 15.20408867  3904
1 43111U 18004C   18178.50000000  .00002485  00000-0  31000-4 0   531
2 43111  97.4000  66.0494 0011000 337.2606 330.9681 15.20411349  3979
1 43111U 18004C   18179.00000000  .00002485  00000-0  31000-4 0   548
2 43111  97.4000  66.5410 0011000 335.5106 187.7108 15.20413831  4058
1 43111U 18004C   18179.50000000  .00002485  00000-0  31000-4 0   554
2 43111  97.4000  67.0325 0011000 333.7606  44.4579 15.20416313  4121
1 43111U 18004C   18180.00000000  .00002485  00000-0  31000-4 0   562
2 43111  97.4000  67.5241 0011000 332.0106 261.2095 15.20418795  4207

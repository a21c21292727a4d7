1 43111U 18004C   18152.50000000  .00002454  00000-0  31000-4 0    12
2 43111  97.4001  40.4914 0011043  68.1094 226.6488 15.20282268    71
1 43111U 18004C   18153.01370000  .00002369  00000-0  31000-4 0    25
2 43111  97.4004  40.9965 0011006  66.1597 158.2936 15.20284744   158
1 43111U 18004C   18153.54110000  .00002601  00000-0  31000-4 0    35
2 43111  97.4004  41.5145 0010976  65.5399 163.5422 15.20287180   238
1 43111U 18004C   18154.08220000  .00002626  00000-0  31000-4 0    45
2 43111  97.4004  42.0468 0011025  63.0329 245.6167 15.20290163   316
1 43111U 18004C   18154.63700000  .00002554  00000-0  31000-4 0    50
2 43111  97.4001  42.5922 0011047  60.3485  42.8076 15.20292560   397
1 43111U 18004C   18155.13700000  .00002639  00000-0  31000-4 0    61
2 43111  97.4004  43.0834 0011038  59.2511 258.6812 15.20295335   472
1 43111U 18004C   18155.65070000  .00003033  00000-0  31000-4 0    78
2 43111  97.4001  43.5878 0011065  56.9317 190.7186 15.20961454   540
1 43111U 18004C   18156.17810000  .00002934  00000-0  31000-4 0    88
2 43111  97.4000  44.1070 0011048  55.4121 198.1541 15.20964725   628
1 43111U 18004C   18156.71920000  .00002743  00000-0  31000-4 0    99
2 43111  97.4001  44.6397 0011093  53.8683 280.5850 15.20968748   708
1 43111U 18004C   18157.27400000  .00003054  00000-0  31000-4 0   102
2 43111  97.3999  45.1852 0011128  51.5857  78.7244 15.20971667   799
1 43111U 18004C   18157.77400000  .00003281  00000-0  31000-4 0   110
2 43111  97.3998  45.6773 0011113  49.7784 296.5317 15.20975106   868
1 43111U 18004C   18158.28770000  .00003262  00000-0  31000-4 0   127
2 43111  97.4000  46.1825 0011163  48.6817 228.6007 15.20977753   948
1 43111U 18004C   18158.81510000  .00003943  00000-0  31000-4 0   135
2 43111  97.4002  46.6953 0011145  46.0110 241.6058 15.19991685  1024
1 43111U 18004C   18159.35620000  .00003782  00000-0  31000-4 0   149
2 43111  97.4001  47.2271 0011120  44.0082 322.6028 15.19996947  1104
1 43111U 18004C   18159.91100000  .00004006  00000-0  31000-4 0   155
2 43111  97.4002  47.7721 0011153  43.0941 117.4347 15.20001185  1184
1 43111U 18004C   18160.41100000  .00003535  00000-0  31000-4 0   169
2 43111  97.4004  48.2634 0011164  41.5058 333.2819 15.20004486  1267
1 43111U 18004C   18160.92470000  .00003163  00000-0  31000-4 0   173
2 43111  97.4003  48.7679 0011227  38.5862 265.3813 15.20008008  1330
1 43111U 18004C   18161.45210000  .00003321  00000-0  31000-4 0   181
2 43111  97.4001  49.2865 0011320  36.2052 271.8671 15.20012357  1416
1 43111U 18004C   18161.99320000  .00003706  00000-0  31000-4 0   190
2 43111  97.4002  49.8182 0011335  34.5294 352.5742 15.20014159  1496
1 43111U 18004C   18162.54800000  .00003460  00000-0  31000-4 0   204
2 43111  97.4003  50.3634 0011328  33.5539 147.5069 15.20019455  1587
1 43111U 18004C   18163.04800000  .00003380  00000-0  31000-4 0   212
2 43111  97.4002  50.8544 0011365  32.2113   3.1374 15.20022828  1658
1 43111U 18004C   18163.56170000  .00003580  00000-0  31000-4 0   222
2 43111  97.4004  51.3591 0011372  29.2071 295.3563 15.20026590  1739
1 43111U 18004C   18164.08910000  .00003506  00000-0  31000-4 0   231
2 43111  97.4002  51.8770 0011379  27.9721 300.7310 15.20030274  1819
1 43111U 18004C   18164.63020000  .00003684  00000-0  31000-4 0   242
2 43111  97.4002  52.4086 0011376  24.7895  22.9812 15.20033738  1896
1 43111U 18004C   18165.18500000  .00003436  00000-0  31000-4 0   252
2 43111  97.4000  52.9540 0011396  23.8628 177.9063 15.20037669  1975
1 43111U 18004C   18165.68500000  .00003359  00000-0  31000-4 0   262
2 43111  97.4003  53.4453 0011442  20.6730  35.4157 15.20039960  2056
1 43111U 18004C   18166.19870000  .00003207  00000-0  31000-4 0   272
2 43111  97.4003  53.9502 0011464  20.9646 324.3720 15.20043141  2129
1 43111U 18004C   18166.72610000  .00003306  00000-0  31000-4 0   284
2 43111  97.4006  54.4681 0011532  18.7681 330.7386 15.20046809  2208
1 43111U 18004C   18167.26720000  .00003059  00000-0  31000-4 0   292
2 43111  97.4005  54.9997 0011554  17.3995  51.2083 15.20049997  2298
1 43111U 18004C   18167.82200000  .00002697  00000-0  31000-4 0   306
2 43111  97.4006  55.5452 0011564  13.1353 209.4993 15.20052374  2374
1 43111U 18004C   18168.32200000  .00002640  00000-0  31000-4 0   311
2 43111  97.4005  56.0362 0011596  14.0320  62.9568 15.20055805  2448
1 43111U 18004C   18168.83570000  .00002554  00000-0  31000-4 0   322
2 43111  97.4006  56.5405 0011607  11.4177 354.8434 15.20058942  2525
1 43111U 18004C   18169.36310000  .00002572  00000-0  31000-4 0   334
2 43111  97.4006  57.0592 0011650   9.3698   1.0976 15.20061660  2602
1 43111U 18004C   18169.90420000  .00002423  00000-0  31000-4 0   342
2 43111  97.4006  57.5909 0011647   7.6556  81.9371 15.20064941  2688
1 43111U 18004C   18170.45900000  .00002311  00000-0  31000-4 0   354
2 43111  97.4009  58.1365 0011725   6.0257 237.6242 15.20067562  2760
1 43111U 18004C   18170.95900000  .00002363  00000-0  31000-4 0   367
2 43111  97.4010  58.6278 0011765   4.5904  93.4357 15.20070119  2842
1 43111U 18004C   18171.47270000  .00002287  00000-0  31000-4 0   371
2 43111  97.4011  59.1329 0011793   1.5509  25.7747 15.20072570  2928
1 43111U 18004C   18172.00010000  .00002428  00000-0  31000-4 0   381
2 43111  97.4014  59.6511 0011794 359.7670  31.7837 15.20075562  3008
1 43111U 18004C   18172.54120000  .00002435  00000-0  31000-4 0   391
2 43111  97.4010  60.1828 0011789 357.8720 112.8365 15.20077372  3087
1 43111U 18004C   18173.09600000  .00002506  00000-0  31000-4 0   406
2 43111  97.4010  60.7284 0011781 356.8360 267.9527 15.20079025  3168
1 43111U 18004C   18173.59600000  .00002479  00000-0  31000-4 0   411
2 43111  97.4011  61.2198 0011817 353.9262 125.2607 15.20081886  3239
1 43111U 18004C   18174.10970000  .00002306  00000-0  31000-4 0   429
2 43111  97.4014  61.7250 0011846 353.0727  55.4388 15.20084470  3316
1 43111U 18004C   18174.63710000  .00002337  00000-0  31000-4 0   434
2 43111  97.4010  62.2724 0011930 350.9730 113.7579 15.21083286  3391
1 43111U 18004C   18175.17820000  .00002375  00000-0  31000-4 0   449
2 43111  97.4013  62.8055 0011932 348.2476 197.5974 15.21086026  3479
1 43111U 18004C   18175.73300000  .00002621  00000-0  31000-4 0   459
2 43111  97.4012  63.3516 0011921 347.4066 354.5285 15.21087810  3551
1 43111U 18004C   18176.23300000  .00002741  00000-0  31000-4 0   469
2 43111  97.4014  63.8440 0011946 344.9985 213.1513 15.21090313  3638
1 43111U 18004C   18176.74670000  .00002475  00000-0  31000-4 0   470
2 43111  97.4015  64.3494 0011979 344.2470 145.0853 15.21093286  3713
1 43111U 18004C   18177.27410000  .00002690  00000-0  31000-4 0   481
2 43111  97.4015  64.8684 0012041 341.5088 153.9862 15.21097323  3797
1 43111U 18004C   18177.81520000  .00002981  00000-0  31000-4 0   497
2 43111  97.4016  65.4006 0012047 339.3971 237.2374 15.21100147  3877
1 43111U 18004C   18178.37000000  .00002852  00000-0  31000-4 0   501
2 43111  97.4020  65.9466 0012072 337.6241  35.1321 15.21103705  3955
1 43111U 18004C   18178.87000000  .00003105  00000-0  31000-4 0   519
2 43111  97.4017  66.4386 0012123 335.5235 253.4658 15.21105159  4038
1 43111U 18004C   18179.38370000  .00003395  00000-0  31000-4 0   528
2 43111  97.4017  66.9446 0012143 333.5850 186.6173 15.21107981  4105
1 43111U 18004C   18179.91110000  .00003453  00000-0  31000-4 0   535
2 43111  97.4015  67.4638 0012139 332.3838 194.0095 15.21111047  4182
1 43111U 18004C   18180.45220000  .00003640  00000-0  31000-4 0   547
2 43111  97.4017  67.9965 0012213 330.4664 277.0999 15.21115342  4267

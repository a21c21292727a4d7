1 43112U 18004C   18152.50000000  .00002474  00000-0  31000-4 0    15
2 43112  97.3998  40.4914 0010999  68.2417 226.5168 15.20282134    71
1 43112U 18004C   18153.01370000  .00002310  00000-0  31000-4 0    22
2 43112  97.4002  40.9967 0011030  66.2765 158.1751 15.20284892   152
1 43112U 18004C   18153.54110000  .00002800  00000-0  31000-4 0    37
2 43112  97.4001  41.5137 0011043  64.9355 182.3068 15.19956398   235
1 43112U 18004C   18154.08220000  .00003123  00000-0  31000-4 0    49
2 43112  97.4001  42.0455 0011043  61.7825 264.3863 15.19959993   318
1 43112U 18004C   18154.63700000  .00003316  00000-0  31000-4 0    58
2 43112  97.4001  42.5900 0011057  60.6346  59.3826 15.19963268   398
1 43112U 18004C   18155.13700000  .00002908  00000-0  31000-4 0    61
2 43112  97.4002  43.0816 0011058  60.6417 273.5650 15.19966838   471
1 43112U 18004C   18155.65070000  .00002798  00000-0  31000-4 0    76
2 43112  97.4003  43.5864 0011061  57.0211 206.2953 15.19969790   543
1 43112U 18004C   18156.17810000  .00002644  00000-0  31000-4 0    87
2 43112  97.4002  44.1046 0011090  55.5274 211.8226 15.19973071   626
1 43112U 18004C   18156.71920000  .00003019  00000-0  31000-4 0    97
2 43112  97.4004  44.6363 0011118  53.1289 293.1769 15.19975974   704
1 43112U 18004C   18157.27400000  .00003196  00000-0  31000-4 0   100
2 43112  97.4004  45.1811 0011125  51.2315  88.9551 15.19979010   798
1 43112U 18004C   18157.77400000  .00004130  00000-0  31000-4 0   115
2 43112  97.4003  45.6724 0011149  48.9650 305.4424 15.19983668   864
1 43112U 18004C   18158.28770000  .00004192  00000-0  31000-4 0   121
2 43112  97.4002  46.1771 0011128  47.5190 236.0312 15.19987413   948
1 43112U 18004C   18158.81510000  .00003943  00000-0  31000-4 0   136
2 43112  97.4002  46.6953 0011145  46.0110 241.6058 15.19991685  1025
1 43112U 18004C   18159.35620000  .00003782  00000-0  31000-4 0   140
2 43112  97.4001  47.2271 0011120  44.0082 322.6028 15.19996947  1105
1 43112U 18004C   18159.91100000  .00004006  00000-0  31000-4 0   156
2 43112  97.4002  47.7721 0011153  43.0941 117.4347 15.20001185  1185
1 43112U 18004C   18160.41100000  .00003535  00000-0  31000-4 0   160
2 43112  97.4004  48.2634 0011164  41.5058 333.2819 15.20004486  1268
1 43112U 18004C   18160.92470000  .00003163  00000-0  31000-4 0   174
2 43112  97.4003  48.7679 0011227  38.5862 265.3813 15.20008008  1331
1 43112U 18004C   18161.45210000  .00003321  00000-0  31000-4 0   182
2 43112  97.4001  49.2865 0011320  36.2052 271.8671 15.20012357  1417
1 43112U 18004C   18161.99320000  .00003706  00000-0  31000-4 0   191
2 43112  97.4002  49.8182 0011335  34.5294 352.5742 15.20014159  1497
1 43112U 18004C   18162.54800000  .00003460  00000-0  31000-4 0   205
2 43112  97.4003  50.3634 0011328  33.5539 147.5069 15.20019455  1588
1 43112U 18004C   18163.04800000  .00002877  00000-0  31000-4 0   213
2 43112  97.4004  50.8600 0011378  30.9001 357.3403 15.20338055  1658
1 43112U 18004C   18163.56170000  .00003097  00000-0  31000-4 0   226
2 43112  97.4005  51.3649 0011407  28.8314 289.2003 15.20341512  1734
1 43112U 18004C   18164.08910000  .00003183  00000-0  31000-4 0   233
2 43112  97.4004  51.8834 0011371  28.1125 294.6612 15.20344375  1812
1 43112U 18004C   18164.63020000  .00003292  00000-0  31000-4 0   248
2 43112  97.4004  52.4154 0011448  25.4557  16.9935 15.20347858  1898
1 43112U 18004C   18165.18500000  .00003377  00000-0  31000-4 0   257
2 43112  97.4003  52.9608 0011472  22.7000 174.3763 15.20351252  1976
1 43112U 18004C   18165.68500000  .00003174  00000-0  31000-4 0   268
2 43112  97.4004  53.4525 0011435  21.7644  30.1973 15.20354664  2055
1 43112U 18004C   18166.19870000  .00003207  00000-0  31000-4 0   273
2 43112  97.4003  53.9502 0011464  20.9646 324.3720 15.20043141  2120
1 43112U 18004C   18166.72610000  .00003306  00000-0  31000-4 0   285
2 43112  97.4006  54.4681 0011532  18.7681 330.7386 15.20046809  2209
1 43112U 18004C   18167.26720000  .00003059  00000-0  31000-4 0   293
2 43112  97.4005  54.9997 0011554  17.3995  51.2083 15.20049997  2299
1 43112U 18004C   18167.82200000  .00002697  00000-0  31000-4 0   307
2 43112  97.4006  55.5452 0011564  13.1353 209.4993 15.20052374  2375
1 43112U 18004C   18168.32200000  .00002640  00000-0  31000-4 0   312
2 43112  97.4005  56.0362 0011596  14.0320  62.9568 15.20055805  2449
1 43112U 18004C   18168.83570000  .00002554  00000-0  31000-4 0   323
2 43112  97.4006  56.5405 0011607  11.4177 354.8434 15.20058942  2526
1 43112U 18004C   18169.36310000  .00002572  00000-0  31000-4 0   335
2 43112  97.4006  57.0592 0011650   9.3698   1.0976 15.20061660  2603
1 43112U 18004C   18169.90420000  .00002423  00000-0  31000-4 0   343
2 43112  97.4006  57.5909 0011647   7.6556  81.9371 15.20064941  2689
1 43112U 18004C   18170.45900000  .00002311  00000-0  31000-4 0   355
2 43112  97.4009  58.1365 0011725   6.0257 237.6242 15.20067562  2761
1 43112U 18004C   18170.95900000  .00002363  00000-0  31000-4 0   368
2 43112  97.4010  58.6278 0011765   4.5904  93.4357 15.20070119  2843
1 43112U 18004C   18171.47270000  .00002287  00000-0  31000-4 0   372
2 43112  97.4011  59.1329 0011793   1.5509  25.7747 15.20072570  2929
1 43112U 18004C   18172.00010000  .00002428  00000-0  31000-4 0   382
2 43112  97.4014  59.6511 0011794 359.7670  31.7837 15.20075562  3009
1 43112U 18004C   18172.54120000  .00002435  00000-0  31000-4 0   392
2 43112  97.4010  60.1828 0011789 357.8720 112.8365 15.20077372  3088
1 43112U 18004C   18173.09600000  .00002506  00000-0  31000-4 0   407
2 43112  97.4010  60.7284 0011781 356.8360 267.9527 15.20079025  3169
1 43112U 18004C   18173.59600000  .00002479  00000-0  31000-4 0   412
2 43112  97.4011  61.2198 0011817 353.9262 125.2607 15.20081886  3230
1 43112U 18004C   18174.10970000  .00002306  00000-0  31000-4 0   420
2 43112  97.4014  61.7250 0011846 353.0727  55.4388 15.20084470  3317
1 43112U 18004C   18174.63710000  .00002285  00000-0  31000-4 0   437
2 43112  97.4013  62.2429 0011946 350.0925  62.6710 15.20085982  3394
1 43112U 18004C   18175.17820000  .00002413  00000-0  31000-4 0   443
2 43112  97.4014  62.7741 0011962 348.5652 143.3741 15.20089364  3472

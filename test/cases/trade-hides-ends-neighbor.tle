1 43112U 18004C   18152.50000000  .00002805  00000-0  31000-4 0    13
2 43112  97.4000  40.4913 0011003  68.7233 245.4344 15.19951299    72
1 43112U 18004C   18153.01370000  .00002730  00000-0  31000-4 0    28
2 43112  97.4001  40.9954 0011013  65.8382 177.3992 15.19954566   158
1 43112U 18004C   18153.54110000  .00002800  00000-0  31000-4 0    37
2 43112  97.4001  41.5137 0011043  64.9355 182.3068 15.19956398   235
1 43112U 18004C   18154.08220000  .00003123  00000-0  31000-4 0    49
2 43112  97.4001  42.0455 0011043  61.7825 264.3863 15.19959993   318
1 43112U 18004C   18154.63700000  .00003316  00000-0  31000-4 0    58
2 43112  97.4001  42.5900 0011057  60.6346  59.3826 15.19963268   398
1 43112U 18004C   18155.13700000  .00002908  00000-0  31000-4 0    61
2 43112  97.4002  43.0816 0011058  60.6417 273.5650 15.19966838   471
1 43112U 18004C   18155.65070000  .00002798  00000-0  31000-4 0    76
2 43112  97.4003  43.5864 0011061  57.0211 206.2953 15.19969790   543
1 43112U 18004C   18156.17810000  .00002644  00000-0  31000-4 0    87
2 43112  97.4002  44.1046 0011090  55.5274 211.8226 15.19973071   626
1 43112U 18004C   18156.71920000  .00003019  00000-0  31000-4 0    97
2 43112  97.4004  44.6363 0011118  53.1289 293.1769 15.19975974   704
1 43112U 18004C   18157.27400000  .00003196  00000-0  31000-4 0   100
2 43112  97.4004  45.1811 0011125  51.2315  88.9551 15.19979010   798
1 43112U 18004C   18157.77400000  .00004130  00000-0  31000-4 0   115
2 43112  97.4003  45.6724 0011149  48.9650 305.4424 15.19983668   864
1 43112U 18004C   18158.28770000  .00004192  00000-0  31000-4 0   121
2 43112  97.4002  46.1771 0011128  47.5190 236.0312 15.19987413   948
1 43112U 18004C   18158.81510000  .00003274  00000-0  31000-4 0   133
2 43112  97.4001  46.7019 0011175  46.0784 237.1477 15.20981016  1022
1 43112U 18004C   18159.35620000  .00003399  00000-0  31000-4 0   144
2 43112  97.4003  47.2339 0011178  43.1346 321.0066 15.20984597  1103
1 43112U 18004C   18159.91100000  .00003271  00000-0  31000-4 0   159
2 43112  97.4001  47.7803 0011206  42.3687 117.6607 15.20988085  1187
1 43112U 18004C   18160.41100000  .00003578  00000-0  31000-4 0   167
2 43112  97.4002  48.2726 0011231  40.4342 335.6269 15.20991157  1262
1 43112U 18004C   18160.92470000  .00003765  00000-0  31000-4 0   172
2 43112  97.4004  48.7783 0011261  39.1646 267.8986 15.20995856  1337
1 43112U 18004C   18161.45210000  .00003958  00000-0  31000-4 0   188
2 43112  97.4003  49.2968 0011296  37.4963 275.5490 15.20998673  1413
1 43112U 18004C   18161.99320000  .00003506  00000-0  31000-4 0   199
2 43112  97.4008  49.8294 0011291  35.6456 358.3589 15.21004261  1497
1 43112U 18004C   18162.54800000  .00003585  00000-0  31000-4 0   203
2 43112  97.4007  50.3752 0011332  32.8446 157.0899 15.21007681  1583
1 43112U 18004C   18163.04800000  .00003384  00000-0  31000-4 0   217
2 43112  97.4007  50.8670 0011288  31.9475  14.0506 15.21011340  1651
1 43112U 18004C   18163.56170000  .00003332  00000-0  31000-4 0   228
2 43112  97.4005  51.3726 0011313  29.2309 307.8024 15.21014910  1735
1 43112U 18004C   18164.08910000  .00003490  00000-0  31000-4 0   234
2 43112  97.4006  51.8915 0011346  27.4090 315.6444 15.21017300  1812
1 43112U 18004C   18164.63020000  .00003498  00000-0  31000-4 0   246
2 43112  97.4006  52.4239 0011414  25.7781  38.2649 15.21020960  1891
1 43112U 18004C   18165.18500000  .00003747  00000-0  31000-4 0   258
2 43112  97.4006  52.9695 0011471  23.0883 196.9160 15.21024854  1974
1 43112U 18004C   18165.68500000  .00003558  00000-0  31000-4 0   264
2 43112  97.4006  53.4622 0011491  22.0746  54.0304 15.21028755  2057
1 43112U 18004C   18166.19870000  .00003558  00000-0  31000-4 0   272
2 43112  97.4007  53.9677 0011503  20.6269 346.5558 15.21032371  2128
1 43112U 18004C   18166.72610000  .00003084  00000-0  31000-4 0   288
2 43112  97.4003  54.4871 0011535  17.7561 355.4762 15.21036672  2206
1 43112U 18004C   18167.26720000  .00003056  00000-0  31000-4 0   290
2 43112  97.4007  55.0191 0011529  16.0436  78.2184 15.21039830  2294
1 43112U 18004C   18167.82200000  .00003307  00000-0  31000-4 0   306
2 43112  97.4006  55.5653 0011534  14.0044 236.2569 15.21043431  2374
1 43112U 18004C   18168.32200000  .00003371  00000-0  31000-4 0   314
2 43112  97.4006  56.0576 0011604  12.2990  94.0903 15.21046132  2443
1 43112U 18004C   18168.83570000  .00003485  00000-0  31000-4 0   327
2 43112  97.4005  56.5631 0011655  11.2697  26.2238 15.21049559  2521
1 43112U 18004C   18169.36310000  .00003521  00000-0  31000-4 0   330
2 43112  97.4005  57.0821 0011720   9.8973  33.6785 15.21052809  2601
1 43112U 18004C   18169.90420000  .00003282  00000-0  31000-4 0   347
2 43112  97.4007  57.6145 0011760   7.9633 116.6734 15.21056645  2680
1 43112U 18004C   18170.45900000  .00003081  00000-0  31000-4 0   350
2 43112  97.4008  58.1604 0011753   5.0720 275.5998 15.21059863  2766
1 43112U 18004C   18170.95900000  .00003083  00000-0  31000-4 0   368
2 43112  97.4006  58.6522 0011748   4.5031 132.3295 15.21062549  2845
1 43112U 18004C   18171.47270000  .00002591  00000-0  31000-4 0   370
2 43112  97.4008  59.1583 0011738   2.3019  65.6670 15.21065868  2922
1 43112U 18004C   18172.00010000  .00002632  00000-0  31000-4 0   389
2 43112  97.4011  59.6769 0011773 359.7918  74.2977 15.21068999  3007
1 43112U 18004C   18172.54120000  .00002589  00000-0  31000-4 0   392
2 43112  97.4010  60.2096 0011785 357.3888 157.7884 15.21072349  3086
1 43112U 18004C   18173.09600000  .00002445  00000-0  31000-4 0   409
2 43112  97.4010  60.7555 0011837 356.1276 315.1173 15.21075457  3160
1 43112U 18004C   18173.59600000  .00002581  00000-0  31000-4 0   416
2 43112  97.4009  61.2478 0011886 354.1324 173.3004 15.21077646  3231
1 43112U 18004C   18174.10970000  .00002210  00000-0  31000-4 0   424
2 43112  97.4010  61.7532 0011880 352.9559 105.6391 15.21080506  3314
1 43112U 18004C   18174.63710000  .00002285  00000-0  31000-4 0   437
2 43112  97.4013  62.2429 0011946 350.0925  62.6710 15.20085982  3394
1 43112U 18004C   18175.17820000  .00002413  00000-0  31000-4 0   443
2 43112  97.4014  62.7741 0011962 348.5652 143.3741 15.20089364  3472
1 43112U 18004C   18175.73300000  .00002212  00000-0  31000-4 0   456
2 43112  97.4015  63.3194 0011938 346.4603 299.5877 15.20091728  3558
1 43112U 18004C   18176.23300000  .00002257  00000-0  31000-4 0   462
2 43112  97.4017  63.8107 0011989 345.0421 155.4238 15.20094235  3634
1 43112U 18004C   18176.74670000  .00002528  00000-0  31000-4 0   470
2 43112  97.4015  64.3156 0011969 344.0579  85.7530 15.20097370  3715
1 43112U 18004C   18177.27410000  .00002662  00000-0  31000-4 0   481
2 43112  97.4014  64.8343 0012060 342.4841  91.5978 15.20100096  3793
1 43112U 18004C   18177.81520000  .00002532  00000-0  31000-4 0   490
2 43112  97.4015  65.3661 0012085 339.2637 174.0271 15.20102232  3873
1 43112U 18004C   18178.37000000  .00002741  00000-0  31000-4 0   509
2 43112  97.4018  65.9114 0012104 337.6399 329.7833 15.20105167  3956
1 43112U 18004C   18178.87000000  .00002780  00000-0  31000-4 0   518
2 43112  97.4021  66.4031 0012111 335.3492 186.5134 15.20107996  4036
1 43112U 18004C   18179.38370000  .00002962  00000-0  31000-4 0   528
2 43112  97.4020  66.9078 0012136 333.5381 117.6963 15.20111235  4109
1 43112U 18004C   18179.91110000  .00002811  00000-0  31000-4 0   533
2 43112  97.4021  67.4261 0012135 332.7791 122.7590 15.20114424  4189
1 43112U 18004C   18180.45220000  .00003108  00000-0  31000-4 0   547
2 43112  97.4018  67.9577 0012152 331.2990 203.4700 15.20117623  4267

1 43111U 18004C   18152.50000000  .00002485  00000-0  31000-4 0    16
2 43111  97.4000  40.4915 0011000  68.2504 226.5059 15.20282285    73
1 43111U 18004C   18153.00000000  .00002485  00000-0  31000-4 0    23
2 43111  97.4000  40.9829 0011000  66.5007  83.0162 15.20284767   158
1 43111U 18004C   18153.50000000  .00002485  00000-0  31000-4 0    39
2 43111  97.4000  41.4744 0011000  64.7511 299.5310 15.20287249   225
1 43111U 18004C   18154.00000000  .00002485  00000-0  31000-4 0    46
2 43111  97.4000  41.9658 0011000  63.0015 156.0503 15.20289731   303
1 43111U 18004C   18154.50000000  .00002485  00000-0  31000-4 0    52
2 43111  97.4000  42.4573 0011000  61.2518  12.5741 15.20292213   379
1 43111U 18004C   18155.00000000  .00002485  00000-0  31000-4 0    69
2 43111  97.4000  42.9487 0011000  59.5021 229.1023 15.20294695   451
1 43111U 18004C   18155.50000000  .00002485  00000-0  31000-4 0    75
2 43111  97.4000  43.4402 0011000  57.7525  85.6350 15.20297177   527
1 43111U 18004C   18156.00000000  .00002485  00000-0  31000-4 0    82
2 43111  97.4000  43.9317 0011000  56.0028 302.1721 15.20299659   602
1 43111U 18004C   18156.50000000  .00002486  00000-0  31000-4 0    99
2 43111  97.4000  44.4232 0011000  54.2528 158.9523 15.20567230   676
1 43111U 18004C   18157.00000000  .00002486  00000-0  31000-4 0   107
2 43111  97.4000  44.9149 0011000  52.5024  15.9756 15.20569712   756
1 43111U 18004C   18157.50000000  .00002486  00000-0  31000-4 0   113
2 43111  97.4000  45.4066 0011000  50.7520 233.0033 15.20572194   828
1 43111U 18004C   18158.00000000  .00002486  00000-0  31000-4 0   120
2 43111  97.4000  45.8982 0011000  49.0015  90.0355 15.20574676   903
1 43111U 18004C   18158.50000000  .00002486  00000-0  31000-4 0   136
2 43111  97.4000  46.3899 0011000  47.2511 307.0722 15.20577158   971
1 43111U 18004C   18159.00000000  .00002486  00000-0  31000-4 0   143
2 43111  97.4000  46.8816 0011000  45.5007 164.1133 15.20579640  1052
1 43111U 18004C   18159.50000000  .00002486  00000-0  31000-4 0   159
2 43111  97.4000  47.3732 0011000  43.7503  21.1589 15.20582122  1120
1 43111U 18004C   18160.00000000  .00002486  00000-0  31000-4 0   167
2 43111  97.4000  47.8649 0011000  41.9998 238.2089 15.20584604  1202
1 43111U 18004C   18160.50000000  .00002486  00000-0  31000-4 0   173
2 43111  97.4000  48.3566 0011000  40.2494  95.2635 15.20587086  1271
1 43111U 18004C   18161.00000000  .00002486  00000-0  31000-4 0   180
2 43111  97.4000  48.8483 0011000  38.4989 312.3224 15.20589568  1355
1 43111U 18004C   18161.50000000  .00002486  00000-0  31000-4 0   196
2 43111  97.4000  49.3400 0011000  36.7485 169.3859 15.20592050  1424
1 43111U 18004C   18162.00000000  .00002486  00000-0  31000-4 0   204
2 43111  97.4000  49.8317 0011000  34.9980  26.4538 15.20594532  1509
1 43111U 18004C   18162.50000000  .00002486  00000-0  31000-4 0   210
2 43111  97.4000  50.3233 0011000  33.2475 243.5262 15.20597014  1575
1 43111U 18004C   18163.00000000  .00002486  00000-0  31000-4 0   227
2 43111  97.4000  50.8150 0011000  31.4971 100.6031 15.20599496  1651
1 43111U 18004C   18163.50000000  .00002486  00000-0  31000-4 0   233
2 43111  97.4000  51.3067 0011000  29.7466 317.6844 15.20601978  1722
1 43111U 18004C   18164.00000000  .00002486  00000-0  31000-4 0   240
2 43111  97.4000  51.7984 0011000  27.9961 174.7702 15.20604460  1807
1 43111U 18004C   18164.50000000  .00002486  00000-0  31000-4 0   256
2 43111  97.4000  52.2901 0011000  26.2456  31.8605 15.20606942  1872
1 43111U 18004C   18165.00000000  .00002486  00000-0  31000-4 0   263
2 43111  97.4000  52.7818 0011000  24.4951 248.9552 15.20609424  1953
1 43111U 18004C   18165.50000000  .00002486  00000-0  31000-4 0   279
2 43111  97.4000  53.2735 0011000  22.7446 106.0544 15.20611906  2029
1 43111U 18004C   18166.00000000  .00002486  00000-0  31000-4 0   286
2 43111  97.4000  53.7652 0011000  20.9941 323.1581 15.20614388  2101
1 43111U 18004C   18166.50000000  .00002486  00000-0  31000-4 0   292
2 43111  97.4000  54.2569 0011000  19.2435 180.2662 15.20616870  2170
1 43111U 18004C   18167.00000000  .00002486  00000-0  31000-4 0   300
2 43111  97.4000  54.7486 0011000  17.4930  37.3788 15.20619352  2251
1 43111U 18004C   18167.50000000  .00002486  00000-0  31000-4 0   316
2 43111  97.4000  55.2403 0011000  15.7425 254.4959 15.20621834  2324
1 43111U 18004C   18168.00000000  .00002486  00000-0  31000-4 0   323
2 43111  97.4000  55.7320 0011000  13.9919 111.6174 15.20624316  2405
1 43111U 18004C   18168.50000000  .00002486  00000-0  31000-4 0   339
2 43111  97.4000  56.2237 0011000  12.2414 328.7434 15.20626798  2473
1 43111U 18004C   18169.00000000  .00002486  00000-0  31000-4 0   346
2 43111  97.4000  56.7155 0011000  10.4908 185.8739 15.20629280  2553
1 43111U 18004C   18169.50000000  .00002486  00000-0  31000-4 0   352
2 43111  97.4000  57.2072 0011000   8.7402  43.0088 15.20631762  2624
1 43111U 18004C   18170.00000000  .00002486  00000-0  31000-4 0   360
2 43111  97.4000  57.6989 0011000   6.9897 260.1483 15.20634244  2701
1 43111U 18004C   18170.50000000  .00002486  00000-0  31000-4 0   376
2 43111  97.4000  58.1906 0011000   5.2391 117.2921 15.20636726  2770
1 43111U 18004C   18171.00000000  .00002486  00000-0  31000-4 0   383
2 43111  97.4000  58.6823 0011000   3.4885 334.4405 15.20639208  2858
1 43111U 18004C   18171.50000000  .00002486  00000-0  31000-4 0   399
2 43111  97.4000  59.1740 0011000   1.7379 191.5933 15.20641690  2925
1 43111U 18004C   18172.00000000  .00002486  00000-0  31000-4 0   407
2 43111  97.4000  59.6658 0011000 359.9873  48.7506 15.20644172  3002
1 43111U 18004C   18172.50000000  .00002486  00000-0  31000-4 0   413
2 43111  97.4000  60.1575 0011000 358.2367 265.9123 15.20646654  3079
1 43111U 18004C   18173.00000000  .00002486  00000-0  31000-4 0   420
2 43111  97.4000  60.6492 0011000 356.4861 123.0785 15.20649136  3156
1 43111U 18004C   18173.50000000  .00002486  00000-0  31000-4 0   436
2 43111  97.4000  61.1409 0011000 354.7355 340.2492 15.20651618  3223
1 43111U 18004C   18174.00000000  .00002486  00000-0  31000-4 0   443
2 43111  97.4000  61.6327 0011000 352.9848 197.4244 15.20654100  3309
1 43111U 18004C   18174.50000000  .00002486  00000-0  31000-4 0   459
2 43111  97.4000  62.1245 0011000 351.2340  54.7531 15.20822318  3372
1 43111U 18004C   18175.00000000  .00002486  00000-0  31000-4 0   466
2 43111  97.4000  62.6163 0011000 349.4829 272.2355 15.20824800  3455
1 43111U 18004C   18175.50000000  .00002486  00000-0  31000-4 0   472
2 43111  97.4000  63.1082 0011000 347.7318 129.7224 15.20827282  3521
1 43111U 18004C   18176.00000000  .00002486  00000-0  31000-4 0   489
2 43111  97.4000  63.6001 0011000 345.9807 347.2138 15.20829764  3607
1 43111U 18004C   18176.50000000  .00002486  00000-0  31000-4 0   495
2 43111  97.4000  64.0919 0011000 344.2296 204.7096 15.20832246  3670
1 43111U 18004C   18177.00000000  .00002486  00000-0  31000-4 0   503
2 43111  97.4000  64.5838 0011000 342.4785  62.2099 15.20834728  3754
1 43111U 18004C   18177.50000000  .00002486  00000-0  31000-4 0   519
2 43111  97.4000  65.0757 0011000 340.7274 279.7146 15.20837210  3829
1 43111U 18004C   18178.00000000  .00002486  00000-0  31000-4 0   526
2 43111  97.4000  65.5675 0011000 338.9763 137.2238 15.20839692  3900
1 43111U 18004C   18178.50000000  .00002486  00000-0  31000-4 0   532
2 43111  97.4000  66.0594 0011000 337.2251 354.7375 15.20842174  3974
1 43111U 18004C   18179.00000000  .00002486  00000-0  31000-4 0   549
2 43111  97.4000  66.5513 0011000 335.4740 212.2557 15.20844656  4050
1 43111U 18004C   18179.50000000  .00002486  00000-0  31000-4 0   555
2 43111  97.4000  67.0431 0011000 333.7229  69.7783 15.20847138  4120
1 43111U 18004C   18180.00000000  .00002486  00000-0  31000-4 0   563
2 43111  97.4000  67.5350 0011000 331.9717 287.3054 15.20849620  4203
1 43111U 18004C   18180.50000000  .00002486  00000-0  31000-4 0   579
2 43111  97.4000  68.0269 0011000 330.2205 144.8369 15.20852102  4274
1 43111U 18004C   18181.00000000  .00002486  00000-0  31000-4 0   586
2 43111  97.4000  68.5188 0011000 328.4694   2.3729 15.20854584  4353
1 43111U 18004C   18181.50000000  .00002486  00000-0  31000-4 0   592
2 43111  97.4000  69.0107 0011000 326.7182 219.9134 15.20857066  4425
1 43111U 18004C   18182.00000000  .00002486  00000-0  31000-4 0   600
2 43111  97.4000  69.5026 0011000 324.9670  77.4584 15.20859548  4504
1 43111U 18004C   18182.50000000  .00002486  00000-0  31000-4 0   616
2 43111  97.4000  69.9944 0011000 323.2159 295.0078 15.20862030  4574
1 43111U 18004C   18183.00000000  .00002486  00000-0  31000-4 0   623
2 43111  97.4000  70.4863 0011000 321.4647 152.5617 15.20864512  4655
1 43111U 18004C   18183.50000000  .00002486  00000-0  31000-4 0   639
2 43111  97.4000  70.9782 0011000 319.7135  10.1201 15.20866994  4724
1 43111U 18004C   18184.00000000  .00002486  00000-0  31000-4 0   646
2 43111  97.4000  71.4701 0011000 317.9623 227.6829 15.20869476  4801

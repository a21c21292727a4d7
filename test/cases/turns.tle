1 43111U 18004C   18152.77914528  .00003099  00000-0  31000-4 0    16
2 43111  97.4001  40.7658 0010995  67.6573 313.8934 15.20284449   113
1 43111U 18004C   18153.11631112  .00003097  00000-0  31000-4 0    29
2 43111  97.4002  41.0971 0011012  66.1916 359.4985 15.20286726   169
1 43111U 18004C   18153.65512607  .00003166  00000-0  31000-4 0    33
2 43111  97.4003  41.6267 0011032  64.4455  68.3115 15.20289826   249
1 43111U 18004C   18154.41796495  .00003201  00000-0  31000-4 0    48
2 43111  97.3999  42.3767 0011026  61.5348 283.6078 15.20294917   367
1 43111U 18004C   18155.18684472  .00003554  00000-0  31000-4 0    56
2 43111  97.4003  43.1327 0011063  59.2345 171.3472 15.20299409   471
1 43111U 18004C   18155.61253370  .00003531  00000-0  31000-4 0    69
2 43111  97.4003  43.5511 0011072  57.5053 341.4165 15.20302548   543
1 43111U 18004C   18155.84955762  .00003552  00000-0  31000-4 0    72
2 43111  97.3999  43.7841 0011051  56.7397 198.6062 15.20304305   577
1 43111U 18004C   18156.05491273  .00003610  00000-0  31000-4 0    84
2 43111  97.4001  43.9855 0011046  56.2018 242.3543 15.20306047   608
1 43111U 18004C   18156.79101129  .00003363  00000-0  31000-4 0    99
2 43111  97.4002  44.7093 0011084  53.0612 311.6725 15.20311413   716
1 43111U 18004C   18157.35392763  .00003530  00000-0  31000-4 0   106
2 43111  97.3999  45.2630 0011142  51.4712 152.2026 15.20315250   807
1 43111U 18004C   18157.61284843  .00003516  00000-0  31000-4 0   119
2 43111  97.3998  45.5172 0011166  50.3122 129.5636 15.20316826   847
1 43111U 18004C   18158.28261595  .00003495  00000-0  31000-4 0   129
2 43111  97.3998  46.1755 0011208  47.4641 195.8045 15.20321616   945
1 43111U 18004C   18158.57648906  .00003248  00000-0  31000-4 0   133
2 43111  97.3998  46.4648 0011235  47.2048   3.4510 15.20323916   988
1 43111U 18004C   18158.85444006  .00003794  00000-0  31000-4 0   146
2 43111  97.4000  46.7376 0011179  46.2228  84.7362 15.20325122  1024
1 43111U 18004C   18159.53095896  .00003926  00000-0  31000-4 0   159
2 43111  97.4123  47.4031 0011161  44.1161 185.5767 15.19668289  1122
1 43111U 18004C   18160.03172909  .00003522  00000-0  31000-4 0   160
2 43111  97.4126  47.8952 0011198  41.9663  45.5997 15.19671417  1209
1 43111U 18004C   18160.77117447  .00003681  00000-0  31000-4 0   174
2 43111  97.4125  48.6224 0011245  38.6813 131.6733 15.19677632  1314
1 43111U 18004C   18161.07081640  .00003415  00000-0  31000-4 0   189
2 43111  97.4125  48.9170 0011247  38.3070 330.2933 15.19679328  1369
1 43111U 18004C   18161.66600942  .00003058  00000-0  31000-4 0   190
2 43111  97.4124  49.5030 0011239  36.0377 346.6989 15.19682389  1448
1 43111U 18004C   18162.21109583  .00002941  00000-0  31000-4 0   209
2 43111  97.4127  50.0395 0011279  33.6603  89.2643 15.19686475  1538
1 43111U 18004C   18162.89940841  .00002574  00000-0  31000-4 0   216
2 43111  97.4126  50.7161 0011271  32.3888 253.8077 15.19690938  1638
1 43111U 18004C   18163.15728326  .00002607  00000-0  31000-4 0   226
2 43111  97.4124  50.9697 0011301  30.9602 225.1354 15.19692816  1675
1 43111U 18004C   18163.50785170  .00002585  00000-0  31000-4 0   231
2 43111  97.4127  51.3147 0011330  30.3584 342.4300 15.19694297  1723
1 43111U 18004C   18164.02662259  .00002253  00000-0  31000-4 0   244
2 43111  97.4125  51.8250 0011350  27.2746 301.8444 15.19696139  1802
1 43111U 18004C   18164.57869655  .00002002  00000-0  31000-4 0   256
2 43111  97.4125  52.3683 0011350  25.8481  81.6914 15.19699182  1882
1 43111U 18004C   18165.33112119  .00001913  00000-0  31000-4 0   268
2 43111  97.4124  53.1084 0011430  23.6746 237.6905 15.19702066  1995
1 43111U 18004C   18166.10235046  .00002081  00000-0  31000-4 0   277
2 43111  97.9123  53.9172 0011438  20.7692 136.3557 15.19373846  2114
1 43111U 18004C   18166.89122369  .00002142  00000-0  31000-4 0   285
2 43111  97.9123  54.7452 0011473  18.0315 131.3119 15.19376049  2235
1 43111U 18004C   18167.15631235  .00002009  00000-0  31000-4 0   295
2 43111  97.9126  55.0231 0011466  17.5078 140.8946 15.19378094  2278
1 43111U 18004C   18167.73112069  .00001724  00000-0  31000-4 0   303
2 43111  97.9128  55.6265 0011531  15.3369  45.1490 15.19380492  2350
1 43111U 18004C   18168.01034757  .00001658  00000-0  31000-4 0   319
2 43111  97.9129  55.9192 0011543  15.0409 131.7868 15.19381939  2402
1 43111U 18004C   18168.73877029  .00001420  00000-0  31000-4 0   323
2 43111  97.9127  56.6824 0011612  11.8101 156.8133 15.19384419  2511
1 43111U 18004C   18169.35188174  .00001399  00000-0  31000-4 0   334
2 43111  97.9129  57.3260 0011655   9.6401 270.4555 15.19385585  2606
1 43111U 18004C   18170.15175217  .00001294  00000-0  31000-4 0   343
2 43111  97.9132  58.1653 0011663   7.7116 324.7464 15.19386770  2728
1 43111U 18004C   18170.94314559  .00001199  00000-0  31000-4 0   359
2 43111  97.9128  58.9960 0011710   4.0373 334.4544 15.19389348  2844
1 43111U 18004C   18171.32619320  .00001169  00000-0  31000-4 0   364
2 43111  97.9130  59.3979 0011711   2.7050 269.6637 15.19390760  2897
1 43111U 18004C   18171.84307641  .00001211  00000-0  31000-4 0   370
2 43111  97.9128  59.9403 0011747   0.8791 216.9582 15.19391560  2974
1 43111U 18004C   18172.50033511  .00001212  00000-0  31000-4 0   388
2 43111  97.9130  60.6297 0011730 357.8902 212.7635 15.19392482  3077
1 43111U 18004C   18173.20889137  .00001162  00000-0  31000-4 0   394
2 43111  98.9132  61.4663 0011751 356.5059 126.5975 15.19064136  3181
1 43111U 18004C   18173.56212335  .00001136  00000-0  31000-4 0   406
2 43111  98.9134  61.8829 0011799 355.9603 257.6592 15.19065105  3235
1 43111U 18004C   18174.06463212  .00001212  00000-0  31000-4 0   410
2 43111  98.9133  62.4758 0011814 353.3096 126.6627 15.19065776  3304
1 43111U 18004C   18174.79237811  .00001364  00000-0  31000-4 0   423
2 43111  98.9135  63.3349 0011864 351.8890 145.4263 15.19066618  3415
1 43111U 18004C   18175.24473552  .00001466  00000-0  31000-4 0   432
2 43111  98.9134  63.8686 0011889 349.0261 100.5530 15.19068367  3480
1 43111U 18004C   18175.58215550  .00001603  00000-0  31000-4 0   445
2 43111  98.9131  64.2667 0011927 348.1079 145.5691 15.19069121  3533
1 43111U 18004C   18176.03823300  .00001519  00000-0  31000-4 0   451
2 43111  98.9134  64.8048 0011980 347.2608 119.0181 15.19070119  3609
1 43111U 18004C   18176.51319782  .00001501  00000-0  31000-4 0   460
2 43111  98.9135  65.3654 0011965 344.8385 197.2720 15.19071137  3672
1 43111U 18004C   18177.24716465  .00001683  00000-0  31000-4 0   472
2 43111  98.9135  66.2319 0012032 341.9552 251.5103 15.19074472  3786
1 43111U 18004C   18177.81931046  .00002010  00000-0  31000-4 0   485
2 43111  98.9135  66.9075 0012092 340.9715 139.4534 15.19075590  3872
1 43111U 18004C   18178.15816243  .00002241  00000-0  31000-4 0   491
2 43111  98.9136  67.3071 0012062 339.8233 192.5373 15.19077249  3923
1 43111U 18004C   18178.43450119  .00002574  00000-0  31000-4 0   509
2 43111  98.9137  67.6333 0012075 339.5601 263.0816 15.19078741  3966
1 43111U 18004C   18178.66662422  .00002638  00000-0  31000-4 0   518
2 43111  98.9135  68.2072 0012071 339.2293  91.8127 15.18749699  3992
1 43111U 18004C   18179.04579819  .00002830  00000-0  31000-4 0   523
2 43111  98.9137  68.6541 0012149 336.2104   6.7021 15.18750854  4054
1 43111U 18004C   18179.66899230  .00002871  00000-0  31000-4 0   539
2 43111  98.9134  69.3893 0012172 334.2610 173.8892 15.18756057  4159
1 43111U 18004C   18180.25285472  .00002833  00000-0  31000-4 0   542
2 43111  98.9136  70.0780 0012203 332.6323 125.8452 15.18759130  4236
1 43111U 18004C   18180.83216515  .00003022  00000-0  31000-4 0   550
2 43111  98.9139  70.7612 0012235 330.8289  53.1084 15.18761368  4326
1 43111U 18004C   18181.55881801  .00002993  00000-0  31000-4 0   563
2 43111  98.9140  71.6189 0012237 328.6412  65.8760 15.18766445  4436
1 43111U 18004C   18182.33557902  .00003317  00000-0  31000-4 0   574
2 43111  98.9140  72.5355 0012270 325.6514 353.2583 15.18771502  4558
1 43111U 18004C   18182.61385849  .00003402  00000-0  31000-4 0   580
2 43111  98.9139  72.8640 0012282 325.2992  74.1965 15.18773391  4590
1 43111U 18004C   18182.89719446  .00003765  00000-0  31000-4 0   597
2 43111  98.9140  73.1983 0012276 324.2118 183.4962 15.18775666  4631
1 43111U 18004C   18183.35281079  .00003631  00000-0  31000-4 0   609
2 43111  98.9144  73.7360 0012282 322.4436 154.8654 15.18779647  4701
1 43111U 18004C   18183.84924726  .00003484  00000-0  31000-4 0   613
2 43111  98.9142  74.3214 0012331 320.8335 349.1334 15.18782329  4771
1 43111U 18004C   18184.61776896  .00003020  00000-0  31000-4 0   629
2 43111  98.9144  75.2288 0012359 318.3301 231.0514 15.18787036  4891

1 43111U 18004C   18152.35540510  .00002393  00000-0  31000-4 0    12
2 43111  97.4000  40.3495 0011012  69.2056 154.6904 15.20281085    56
1 43111U 18004C   18152.68374961  .00002515  00000-0  31000-4 0    20
2 43111  97.4001  40.6722 0011045  66.7649 153.0194 15.20282510   103
1 43111U 18004C   18153.37956882  .00002386  00000-0  31000-4 0    32
2 43111  97.3999  41.3558 0011056  65.8575 359.7237 15.20285925   200
1 43111U 18004C   18154.05852400  .00002702  00000-0  31000-4 0    42
2 43111  97.3998  42.0233 0011068  63.3512 115.8035 15.20289619   306
1 43111U 18004C   18154.62182327  .00002773  00000-0  31000-4 0    58
2 43111  97.3999  42.5771 0011036  61.3344 318.8073 15.20293441   399
1 43111U 18004C   18155.38160996  .00002688  00000-0  31000-4 0    66
2 43111  97.4002  43.3236 0011077  58.7290 157.1195 15.20298108   502
1 43111U 18004C   18155.66381446  .00002811  00000-0  31000-4 0    71
2 43111  97.4000  43.6008 0011062  57.1154 262.2683 15.20299597   543
1 43111U 18004C   18156.04100950  .00003012  00000-0  31000-4 0    88
2 43111  97.4001  43.9721 0011095  56.3815 166.0980 15.20301643   604
1 43111U 18004C   18156.44684493  .00003137  00000-0  31000-4 0    90
2 43111  97.4000  44.3711 0011098  54.5290 227.7038 15.20304336   664
1 43111U 18004C   18157.14754696  .00002875  00000-0  31000-4 0   101
2 43111  97.4002  45.0598 0011154  52.7451 102.0470 15.20308303   774
1 43111U 18004C   18157.85701820  .00003092  00000-0  31000-4 0   113
2 43111  97.4001  45.7572 0011167  49.5266  25.7988 15.20311389   878
1 43111U 18004C   18158.17127550  .00002988  00000-0  31000-4 0   125
2 43111  97.4000  46.0661 0011177  48.0905 306.1062 15.20313344   923
1 43111U 18004C   18158.55328747  .00003122  00000-0  31000-4 0   130
2 43111  97.3998  46.4417 0011189  47.0103 236.6539 15.20316109   987
1 43111U 18004C   18159.23548951  .00003270  00000-0  31000-4 0   142
2 43111  97.3999  47.1119 0011209  44.8602  10.2065 15.20319652  1085
1 43111U 18004C   18159.83544201  .00003323  00000-0  31000-4 0   152
2 43111  97.3999  47.7017 0011182  41.6879  54.2040 15.19992624  1174
1 43111U 18004C   18160.35559953  .00003462  00000-0  31000-4 0   166
2 43111  97.4000  48.2126 0011204  41.6726  18.6921 15.19997402  1251
1 43111U 18004C   18160.81020896  .00003064  00000-0  31000-4 0   175
2 43111  97.4001  48.6591 0011205  39.2436 347.1592 15.20000573  1322
1 43111U 18004C   18161.48110507  .00003177  00000-0  31000-4 0   184
2 43111  97.4005  49.3184 0011231  36.4387  58.7670 15.20004419  1421
1 43111U 18004C   18161.95774919  .00003267  00000-0  31000-4 0   190
2 43111  97.4003  49.7867 0011264  34.8760 146.8651 15.20007118  1498
1 43111U 18004C   18162.21947587  .00003178  00000-0  31000-4 0   206
2 43111  97.4002  50.0434 0011283  33.9299 139.0705 15.20007871  1535
1 43111U 18004C   18162.99507568  .00003292  00000-0  31000-4 0   210
2 43111  97.4003  50.8056 0011354  31.4623  62.9356 15.20013595  1645
1 43111U 18004C   18163.46470791  .00003137  00000-0  31000-4 0   229
2 43111  97.4002  51.2669 0011403  30.5413 112.0652 15.20015754  1714
1 43111U 18004C   18164.22382681  .00002594  00000-0  31000-4 0   231
2 43111  97.4003  52.0126 0011453  26.8508 307.0530 15.20021037  1835
1 43111U 18004C   18164.88884434  .00002401  00000-0  31000-4 0   244
2 43111  97.4003  52.6664 0011454  24.7100 345.8959 15.20025491  1938
1 43111U 18004C   18165.13547957  .00002235  00000-0  31000-4 0   255
2 43111  97.4005  52.9084 0011480  24.3873 254.9670 15.20026845  1979
1 43111U 18004C   18165.78530948  .00002460  00000-0  31000-4 0   269
2 43111  97.4009  53.5471 0011508  21.9698 211.0459 15.20029403  2062
1 43111U 18004C   18166.02545839  .00002376  00000-0  31000-4 0   279
2 43111  97.4007  53.7831 0011501  21.5724  84.3797 15.19632820  2103
1 43111U 18004C   18166.75555883  .00002061  00000-0  31000-4 0   281
2 43111  97.4005  54.5000 0011529  17.8717 119.6748 15.19635953  2218
1 43111U 18004C   18167.20853395  .00001975  00000-0  31000-4 0   295
2 43111  97.4005  54.9449 0011534  17.6064  76.4437 15.19637909  2283
1 43111U 18004C   18167.56117071  .00001784  00000-0  31000-4 0   308
2 43111  97.4006  55.2911 0011555  14.8732 207.1130 15.19639706  2332
1 43111U 18004C   18167.90117779  .00001889  00000-0  31000-4 0   318
2 43111  97.4006  55.6252 0011576  13.8793 266.9977 15.19641481  2383
1 43111U 18004C   18168.18470945  .00001949  00000-0  31000-4 0   324
2 43111  97.4007  55.9037 0011590  14.0182  16.9857 15.19642538  2428
1 43111U 18004C   18168.83274860  .00001898  00000-0  31000-4 0   338
2 43111  97.4006  56.5398 0011620  11.0452 322.9306 15.19645196  2528
1 43111U 18004C   18169.50654498  .00001871  00000-0  31000-4 0   344
2 43111  97.4005  57.2014 0011656   8.5733  49.1965 15.19647966  2629
1 43111U 18004C   18170.14005098  .00001628  00000-0  31000-4 0   353
2 43111  97.4007  57.8237 0011679   5.6085 275.6855 15.19648728  2729
1 43111U 18004C   18170.43595107  .00001591  00000-0  31000-4 0   360
2 43111  97.4007  58.1143 0011658   4.8717  94.1830 15.19649615  2766
1 43111U 18004C   18170.88971164  .00001587  00000-0  31000-4 0   376
2 43111  97.4007  58.5601 0011685   4.5793  55.2962 15.19651037  2833
1 43111U 18004C   18171.35835665  .00001574  00000-0  31000-4 0   381
2 43111  97.4009  59.0200 0011721   2.8517  99.2238 15.19653524  2907
1 43111U 18004C   18172.08068281  .00001477  00000-0  31000-4 0   397
2 43111  97.4010  59.7287 0011795   0.5056  89.6805 15.19258245  3012
1 43111U 18004C   18172.85748967  .00001349  00000-0  31000-4 0   408
2 43111  97.4010  60.4913 0011818 357.1713  18.9131 15.19259298  3122
1 43111U 18004C   18173.48918013  .00001334  00000-0  31000-4 0   414
2 43111  97.4012  61.1115 0011877 354.6635 234.1428 15.19261911  3223
1 43111U 18004C   18174.12229268  .00001313  00000-0  31000-4 0   421
2 43111  97.4012  61.7329 0011879 351.8236  97.4808 15.19263752  3311
1 43111U 18004C   18174.48076818  .00001324  00000-0  31000-4 0   434
2 43111  97.4010  62.0847 0011895 350.7340 257.9447 15.19264189  3373
1 43111U 18004C   18174.93429895  .00001418  00000-0  31000-4 0   446
2 43111  97.4014  62.5299 0011920 349.3365 218.2776 15.19265426  3441
1 43111U 18004C   18175.53286597  .00001349  00000-0  31000-4 0   457
2 43111  97.4015  63.1171 0011956 347.6669 251.6345 15.19267137  3528
1 43111U 18004C   18176.26544046  .00001340  00000-0  31000-4 0   466
2 43111  97.4015  63.8361 0011969 344.8569 298.5993 15.19267984  3639
1 43111U 18004C   18176.58145797  .00001356  00000-0  31000-4 0   479
2 43111  97.4015  64.1468 0011985 344.6614 226.1058 15.19269637  3689
1 43111U 18004C   18176.90753216  .00001520  00000-0  31000-4 0   480
2 43111  97.4015  64.4669 0012004 343.1431 209.9072 15.19270120  3739
1 43111U 18004C   18177.55347997  .00001713  00000-0  31000-4 0   492
2 43111  97.4016  65.1006 0012029 340.1980 143.5259 15.19271796  3837
1 43111U 18004C   18177.87725319  .00002061  00000-0  31000-4 0   504
2 43111  97.4014  65.4189 0012072 339.4578 113.9711 15.19273321  3887

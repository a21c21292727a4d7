1 43111U 18004C   18152.47142773  .00002248  00000-0  31000-4 0    13
2 43111  97.3999  40.4630 0011006  68.2786  70.2014 15.20282225    70
1 43111U 18004C   18153.15721445  .00002402  00000-0  31000-4 0    21
2 43111  97.4000  41.1373 0011012  66.2968 223.1082 15.20285249   177
1 43111U 18004C   18153.37526401  .00002401  00000-0  31000-4 0    30
2 43111  97.3998  41.3515 0010999  64.8813 337.1508 15.20286787   209
1 43111U 18004C   18154.17267899  .00002832  00000-0  31000-4 0    41
2 43111  97.3997  42.1355 0011008  62.7402  20.7892 15.20291155   321
1 43111U 18004C   18154.91884215  .00002539  00000-0  31000-4 0    55
2 43111  97.3999  42.8686 0011094  59.7914 144.9165 15.20295227   434
1 43111U 18004C   18155.15477819  .00002598  00000-0  31000-4 0    66
2 43111  97.3998  43.1006 0011102  59.4871 355.6906 15.20295682   475
1 43111U 18004C   18155.42468298  .00002592  00000-0  31000-4 0    72
2 43111  97.4003  43.3661 0011076  57.2432  34.1964 15.20297382   518
1 43111U 18004C   18156.00978438  .00003257  00000-0  31000-4 0    89
2 43111  97.4001  43.9412 0011101  55.9983 355.6992 15.20300401   600
1 43111U 18004C   18156.43280680  .00003134  00000-0  31000-4 0    96
2 43111  97.4001  44.3569 0011139  54.1433 151.3150 15.20303109   661
1 43111U 18004C   18156.74668720  .00003079  00000-0  31000-4 0   105
2 43111  97.4003  44.6653 0011124  53.6986  68.5564 15.20303843   710
1 43111U 18004C   18157.08973152  .00002996  00000-0  31000-4 0   119
2 43111  97.4002  45.0028 0011128  52.8237 145.7448 15.20306453   768
1 43111U 18004C   18157.80117144  .00003017  00000-0  31000-4 0   126
2 43111  97.4002  45.7023 0011137  50.5017  79.3679 15.20311812   876
1 43111U 18004C   18158.58946750  .00002865  00000-0  31000-4 0   136
2 43111  97.4002  46.4771 0011149  46.5063  75.0494 15.20316334   987
1 43111U 18004C   18159.38908207  .00002557  00000-0  31000-4 0   149
2 43111  97.4001  47.2633 0011226  44.5827 130.5805 15.20321677  1108
1 43111U 18004C   18160.10716568  .00002167  00000-0  31000-4 0   156
2 43111  97.4003  47.9688 0011212  41.3677 101.4740 15.20325298  1210
1 43111U 18004C   18160.81018770  .00002373  00000-0  31000-4 0   164
2 43111  97.4000  48.6595 0011244  39.8844 348.2586 15.20328451  1320
1 43111U 18004C   18161.13173234  .00002521  00000-0  31000-4 0   173
2 43111  97.4002  48.9756 0011252  38.4256 308.4630 15.20330570  1362
1 43111U 18004C   18161.88026506  .00002526  00000-0  31000-4 0   180
2 43111  97.4002  49.7110 0011285  35.5476  85.5865 15.20334176  1485
1 43111U 18004C   18162.20871329  .00002407  00000-0  31000-4 0   197
2 43111  97.4004  50.0336 0011294  34.4753  83.1726 15.20334247  1533
1 43111U 18004C   18162.43360633  .00002256  00000-0  31000-4 0   207
2 43111  97.4007  50.2552 0011311  33.6654 234.0807 15.20335408  1569
1 43111U 18004C   18162.71813104  .00002322  00000-0  31000-4 0   219
2 43111  97.4003  50.5352 0011302  32.2971 351.7135 15.20336000  1608
1 43111U 18004C   18163.03773590  .00002352  00000-0  31000-4 0   223
2 43111  97.4003  50.8494 0011324  30.8013 301.3606 15.20338038  1655
1 43111U 18004C   18163.60640450  .00002348  00000-0  31000-4 0   230
2 43111  97.4003  51.4084 0011324  29.1239 173.4990 15.20340334  1744
1 43111U 18004C   18164.14769292  .00002293  00000-0  31000-4 0   246
2 43111  97.4003  51.9401 0011342  28.5348 254.7877 15.20342897  1828
1 43111U 18004C   18164.93598882  .00002283  00000-0  31000-4 0   258
2 43111  97.4002  52.7154 0011401  24.8931 250.2041 15.20345874  1949
1 43111U 18004C   18165.17442293  .00002187  00000-0  31000-4 0   263
2 43111  97.4005  52.9500 0011433  24.3067 114.9639 15.20347581  1978
1 43111U 18004C   18165.94187137  .00001874  00000-0  31000-4 0   274
2 43111  97.4003  53.7040 0011464  20.5022 356.5277 15.20351079  2090
1 43111U 18004C   18166.68218639  .00001977  00000-0  31000-4 0   283
2 43111  97.4004  54.4320 0011500  17.8917  88.4966 15.20354302  2204
1 43111U 18004C   18167.21990641  .00001910  00000-0  31000-4 0   291
2 43111  97.4007  54.9609 0011520  15.8979 151.6995 15.20356385  2286
1 43111U 18004C   18167.96023969  .00001950  00000-0  31000-4 0   309
2 43111  97.4007  55.6888 0011578  13.7205 243.3433 15.20359692  2397
1 43111U 18004C   18168.22317099  .00001956  00000-0  31000-4 0   316
2 43111  97.4006  55.9472 0011597  13.4155 241.8324 15.20361051  2439
1 43111U 18004C   18168.67121220  .00001935  00000-0  31000-4 0   322
2 43111  97.4005  56.3879 0011587  11.6069 174.3375 15.20362791  2503
1 43111U 18004C   18169.41281872  .00001935  00000-0  31000-4 0   336
2 43111  97.4007  57.1169 0011613   8.2860 274.1070 15.20364677  2615
1 43111U 18004C   18169.68842068  .00001927  00000-0  31000-4 0   347
2 43111  97.4009  57.3878 0011616   8.0510 341.8272 15.20365542  2651
1 43111U 18004C   18170.19182924  .00001793  00000-0  31000-4 0   355
2 43111  97.4011  57.8828 0011626   6.5924 216.8409 15.20367341  2727
1 43111U 18004C   18170.51417765  .00001736  00000-0  31000-4 0   363
2 43111  97.4014  58.1999 0011624   5.7068 180.9178 15.20368938  2773
1 43111U 18004C   18171.02334992  .00001778  00000-0  31000-4 0   377
2 43111  97.4010  58.7005 0011665   3.9442  87.7678 15.20370363  2857
1 43111U 18004C   18171.23260052  .00001775  00000-0  31000-4 0   383
2 43111  97.4006  58.9059 0011681   3.5943 152.6815 15.20371612  2889
1 43111U 18004C   18171.58755907  .00001794  00000-0  31000-4 0   391
2 43111  97.4005  59.2545 0011748   1.5457 296.2998 15.20373368  2937
1 43111U 18004C   18172.03100637  .00001672  00000-0  31000-4 0   403
2 43111  97.4009  59.6906 0011749   1.0971 202.3332 15.20374470  3007
1 43111U 18004C   18172.63066251  .00001593  00000-0  31000-4 0   415
2 43111  97.4008  60.2800 0011793 357.9018 245.5521 15.20375583  3095
1 43111U 18004C   18173.27393944  .00001710  00000-0  31000-4 0   420
2 43111  97.4013  60.9124 0011820 356.2642 165.8294 15.20378082  3192
1 43111U 18004C   18173.95965637  .00001848  00000-0  31000-4 0   432
2 43111  97.4012  61.5868 0011827 353.5854 319.2890 15.20379424  3294
1 43111U 18004C   18174.41207869  .00001769  00000-0  31000-4 0   443
2 43111  97.4011  62.0317 0011903 351.5733 275.9944 15.20381482  3360
1 43111U 18004C   18174.70603115  .00001760  00000-0  31000-4 0   451
2 43111  97.4014  62.3206 0011981 350.4731  84.9813 15.20382689  3403
1 43111U 18004C   18175.44936166  .00001652  00000-0  31000-4 0   469
2 43111  97.4017  63.0515 0011978 347.5503 193.8352 15.20385979  3512
1 43111U 18004C   18175.77155583  .00001843  00000-0  31000-4 0   474
2 43111  97.4015  63.3682 0011977 347.2310 156.5248 15.20387899  3568
1 43111U 18004C   18176.29001559  .00002154  00000-0  31000-4 0   482
2 43111  97.4016  63.8778 0011982 344.4044 115.2733 15.20389908  3642
1 43111U 18004C   18176.84502064  .00002283  00000-0  31000-4 0   494
2 43111  97.4016  64.4237 0012027 343.3705 272.1316 15.20392611  3726
1 43111U 18004C   18177.10650240  .00002362  00000-0  31000-4 0   504
2 43111  97.4017  64.6806 0012022 342.2513 263.5300 15.20392926  3761
1 43111U 18004C   18177.75339849  .00064261  00000-0  31000-4 0   511
2 43111  97.4018  65.3172 0012050 340.4089 203.9353 15.20474881  3863
1 43111U 18004C   18178.54690683  .00069282  00000-0  31000-4 0   524
2 43111  97.4018  66.0977 0012062 336.7102 228.4317 15.20576601  3989
1 43111U 18004C   18179.21220874  .00074900  00000-0  31000-4 0   534
2 43111  97.4017  66.7523 0012121 335.3498 269.4870 15.20672287  4089
1 43111U 18004C   18179.75377347  .00083515  00000-0  31000-4 0   544
2 43111  97.4017  67.2849 0012167 332.8769 354.9027 15.20759575  4168
1 43111U 18004C   18180.17311201  .00087268  00000-0  31000-4 0   559
2 43111  97.4015  67.6973 0012132 331.2836 130.8439 15.20831409  4220
1 43111U 18004C   18180.82848042  .00092318  00000-0  31000-4 0   562
2 43111  97.4017  68.3423 0012164 329.2863 118.8146 15.20949070  4328
1 43111U 18004C   18181.47071638  .00090376  00000-0  31000-4 0   576
2 43111  97.4019  68.9747 0012205 326.3597  36.1361 15.21068733  4424
1 43111U 18004C   18181.87340453  .00091560  00000-0  31000-4 0   581
2 43111  97.4018  69.3712 0012214 325.9957  80.2051 15.21143975  4489
1 43111U 18004C   18182.57370116  .00080112  00000-0  31000-4 0   590
2 43111  97.4021  70.0609 0012282 323.1609 315.6523 15.21267599  4585
1 43111U 18004C   18183.02866827  .00091117  00000-0  31000-4 0   609
2 43111  97.4024  70.5090 0012295 321.6107 287.3219 15.21342819  4651
1 43111U 18004C   18183.57910813  .00097416  00000-0  31000-4 0   613
2 43111  97.4023  71.0506 0012313 319.7718  62.0020 15.21445370  4738
1 43111U 18004C   18184.23361045  .00107059  00000-0  31000-4 0   620
2 43111  97.4024  71.6947 0012315 318.3307  46.1406 15.21575175  4834
1 43111U 18004C   18184.91446104  .00111191  00000-0  31000-4 0   638
2 43111  97.4025  72.3658 0012321 314.0317 177.7086 15.21722160  4937
1 43111U 18004C   18185.47810498  .00115277  00000-0  31000-4 0   641
2 43111  97.4022  72.9208 0012349 313.5074  24.1426 15.21849797  5025
1 43111U 18004C   18185.67892417  .00111758  00000-0  31000-4 0   655
2 43111  97.4023  73.1190 0012402 310.8837  46.3003 15.21896614  5056
1 43111U 18004C   18186.23090425  .00110343  00000-0  31000-4 0   667
2 43111  97.4025  73.6635 0012396 310.6889 188.8837 15.22021675  5138
1 43111U 18004C   18186.61774916  .00114489  00000-0  31000-4 0   679
2 43111  97.4028  74.0449 0012386 308.3753 149.5320 15.22110402  5196
1 43111U 18004C   18187.39789415  .00109461  00000-0  31000-4 0   680
2 43111  97.4028  74.8151 0012423 305.7668 104.5383 15.22291655  5305
1 43111U 18004C   18187.82348738  .00102500  00000-0  31000-4 0   695
2 43111  97.4028  75.2344 0012450 305.6394 275.6021 15.22382105  5376
1 43111U 18004C   18188.36117237  .00098476  00000-0  31000-4 0   701
2 43111  97.4028  75.7645 0012473 302.1215 344.1596 15.22488600  5459

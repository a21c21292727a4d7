1 43112U 18004C   18155.25000000  .00003033  00000-0  31000-4 0    12
2 43112  97.4001  40.2450 0010998  69.2469  26.3492 15.18296717    38
1 43112U 18004C   18156.25000000  .00003240  00000-0  31000-4 0    24
2 43112  97.4000  41.2248 0010972  65.5529  92.4302 15.18302869   187
1 43112U 18004C   18157.25000000  .00003433  00000-0  31000-4 0    30
2 43112  97.4000  42.2046 0011001  61.9186 158.4726 15.18308964   339
1 43112U 18004C   18158.25000000  .00003603  00000-0  31000-4 0    41
2 43112  97.4002  43.1844 0011052  58.3536 224.4697 15.18315210   481
1 43112U 18004C   18159.25000000  .00003741  00000-0  31000-4 0    56
2 43112  97.4002  44.1643 0011083  55.9570 289.3295 15.18323267   636
1 43112U 18004C   18160.25000000  .00003838  00000-0  31000-4 0    66
2 43112  97.4001  45.1443 0011104  50.7171 357.0572 15.18330129   780
1 43112U 18004C   18161.25000000  .00003890  00000-0  31000-4 0    76
2 43112  97.4001  46.1242 0011125  48.8052  61.4814 15.18337735   939
1 43112U 18004C   18162.25000000  .00003894  00000-0  31000-4 0    82
2 43112  97.4001  47.1045 0011186  44.4222 128.4087 15.18346473  1081
1 43112U 18004C   18163.25000000  .00003850  00000-0  31000-4 0    96
2 43112  97.4004  48.0844 0011237  41.0895 194.3139 15.18354307  1239
1 43112U 18004C   18164.25000000  .00003760  00000-0  31000-4 0   109
2 43112  97.4005  49.0646 0011247  38.4890 259.5118 15.18362076  1386
1 43112U 18004C   18165.25000000  .00003629  00000-0  31000-4 0   115
2 43112  97.4004  50.0448 0011319  33.7941 326.8351 15.18369750  1532
1 43112U 18004C   18166.25000000  .00003464  00000-0  31000-4 0   124
2 43112  97.4001  51.0246 0011308  30.4131  32.8620 15.18375924  1688
1 43112U 18004C   18167.25000000  .00003274  00000-0  31000-4 0   135
2 43112  97.4003  52.0046 0011346  26.3015  99.6533 15.18382897  1834
1 43112U 18004C   18168.25000000  .00003069  00000-0  31000-4 0   149
2 43112  97.4005  52.9847 0011385  23.9877 164.6674 15.18389420  1980
1 43112U 18004C   18169.25000000  .00002861  00000-0  31000-4 0   150
2 43112  97.4005  53.9649 0011476  19.8632 231.5107 15.18394973  2137
1 43112U 18004C   18170.25000000  .00002660  00000-0  31000-4 0   160
2 43112  97.4007  54.9453 0011512  16.7096 297.4050 15.18400677  2287
1 43112U 18004C   18171.25000000  .00002478  00000-0  31000-4 0   179
2 43112  97.4004  55.9256 0011541  12.9609   3.9173 15.18406195  2430
1 43112U 18004C   18172.25000000  .00002324  00000-0  31000-4 0   181
2 43112  97.4007  56.9057 0011585   8.7250  70.9334 15.18410366  2580
1 43112U 18004C   18173.25000000  .00002208  00000-0  31000-4 0   194
2 43112  97.4009  57.8854 0011649   5.9329 136.5243 15.18415237  2731
1 43112U 18004C   18174.25000000  .00002134  00000-0  31000-4 0   205
2 43112  97.4013  58.8655 0011729   2.9686 202.3011 15.18419499  2883
1 43112U 18004C   18175.25000000  .00002108  00000-0  31000-4 0   218
2 43112  97.4011  59.8460 0011772 359.4638 268.6336 15.18423619  3033
1 43112U 18004C   18176.25000000  .00002130  00000-0  31000-4 0   225
2 43112  97.4013  60.8261 0011817 356.1912 334.7540 15.18428093  3184
1 43112U 18004C   18177.25000000  .00002200  00000-0  31000-4 0   235
2 43112  97.4014  61.8063 0011910 352.5656  41.2340 15.18432611  3331
1 43112U 18004C   18178.25000000  .00002314  00000-0  31000-4 0   243
2 43112  97.4014  62.7867 0011934 348.6342 108.0438 15.18437232  3487
1 43112U 18004C   18179.25000000  .00002466  00000-0  31000-4 0   253
2 43112  97.4015  63.7673 0012015 345.6436 173.9266 15.18441896  3634
1 43112U 18004C   18180.25000000  .00002647  00000-0  31000-4 0   267
2 43112  97.4016  64.7477 0012035 341.5118 240.9615 15.18447458  3781
1 43112U 18004C   18181.25000000  .00002848  00000-0  31000-4 0   272
2 43112  97.4018  65.7279 0012063 339.2972 306.1042 15.18452985  3934
1 43112U 18004C   18182.25000000  .00003059  00000-0  31000-4 0   289
2 43112  97.4019  66.7084 0012067 335.9594  12.3895 15.18459534  4083
1 43112U 18004C   18183.25000000  .00003267  00000-0  31000-4 0   292
2 43112  97.4018  67.6883 0012153 332.6761  78.6481 15.18465169  4239
1 43112U 18004C   18184.25000000  .00003462  00000-0  31000-4 0   302
2 43112  97.4019  68.6691 0012214 327.9584 146.3549 15.18471649  4380
1 43112U 18004C   18185.25000000  .00003634  00000-0  31000-4 0   315
2 43112  97.4024  69.6494 0012240 324.0004 213.3304 15.18479223  4539
1 43112U 18004C   18186.25000000  .00003772  00000-0  31000-4 0   320
2 43112  97.4022  70.6301 0012282 321.0008 279.3768 15.18485101  4687
1 43112U 18004C   18187.25000000  .00003872  00000-0  31000-4 0   333
2 43112  97.4024  71.6100 0012329 318.2490 345.2165 15.18502518  4835
1 43112U 18004C   18188.25000000  .00003928  00000-0  31000-4 0   347
2 43112  97.4024  72.5905 0012364 312.6467  53.9864 15.18526845  4983
1 43112U 18004C   18189.25000000  .00003935  00000-0  31000-4 0   357
2 43112  97.4026  73.5715 0012385 310.0905 119.7924 15.18550151  5130
1 43112U 18004C   18190.25000000  .00003894  00000-0  31000-4 0   364
2 43112  97.4029  74.5525 0012442 307.6073 185.6078 15.18573943  5287
1 43112U 18004C   18191.25000000  .00003806  00000-0  31000-4 0   379
2 43112  97.4030  75.5329 0012461 303.3341 253.2977 15.18597572  5435
1 43112U 18004C   18192.25000000  .00003676  00000-0  31000-4 0   386
2 43112  97.4031  76.5131 0012525 299.1675 320.9667 15.18619865  5585
1 43112U 18004C   18193.25000000  .00003511  00000-0  31000-4 0   396
2 43112  97.4032  77.4938 0012507 296.3485  27.3670 15.18642648  5733
1 43112U 18004C   18194.25000000  .00003321  00000-0  31000-4 0   408
2 43112  97.4034  78.4756 0012537 292.5162  94.8564 15.18662438  5883
1 43112U 18004C   18195.25000000  .00003115  00000-0  31000-4 0   411
2 43112  97.4037  79.4564 0012582 289.9266 161.1746 15.18681347  6037
1 43112U 18004C   18196.25000000  .00002906  00000-0  31000-4 0   420
2 43112  97.4040  80.4374 0012545 285.1783 229.7179 15.18700234  6187
1 43112U 18004C   18197.25000000  .00002704  00000-0  31000-4 0   438
2 43112  97.4040  81.4182 0012503 282.7733 295.9810 15.18716662  6333
1 43112U 18004C   18198.25000000  .00002520  00000-0  31000-4 0   446
2 43112  97.4040  82.3993 0012545 279.6633   3.0077 15.18732338  6480
1 43112U 18004C   18199.25000000  .00002365  00000-0  31000-4 0   455
2 43112  97.4041  83.3807 0012538 274.8819  71.7628 15.18747914  6638
1 43112U 18004C   18200.25000000  .00002247  00000-0  31000-4 0   468
2 43112  97.4042  84.3618 0012506 271.9406 138.7256 15.18761521  6782
1 43112U 18004C   18201.25000000  .00002174  00000-0  31000-4 0   479
2 43112  97.4044  85.3429 0012536 268.2031 206.5363 15.18774517  6930
1 43112U 18004C   18202.25000000  .00002148  00000-0  31000-4 0   482
2 43112  97.4045  86.3243 0012544 265.3595 273.4989 15.18787554  7087
1 43112U 18004C   18203.25000000  .00002172  00000-0  31000-4 0   491
2 43112  97.4045  87.3059 0012527 261.1285 341.8955 15.18800657  7234
1 43112U 18004C   18204.25000000  .00002244  00000-0  31000-4 0   504
2 43112  97.4047  88.2875 0012532 258.2658  48.9681 15.18813559  7381
1 43112U 18004C   18205.25000000  .00002361  00000-0  31000-4 0   516
2 43112  97.4049  89.2686 0012538 253.9574 117.5389 15.18826532  7539
1 43112U 18004C   18206.25000000  .00002517  00000-0  31000-4 0   521
2 43112  97.4053  90.2496 0012537 251.1191 184.6890 15.18841745  7680
1 43112U 18004C   18207.25000000  .00002703  00000-0  31000-4 0   530
2 43112  97.4052  91.2308 0012502 248.4423 251.7320 15.18856893  7832
1 43112U 18004C   18208.25000000  .00002911  00000-0  31000-4 0   543
2 43112  97.4051  92.2124 0012499 244.7682 319.8327 15.18873062  7985
1 43112U 18004C   18209.25000000  .00003128  00000-0  31000-4 0   556
2 43112  97.4053  93.1943 0012502 239.5922  29.4943 15.18891827  8135
1 43112U 18004C   18210.25000000  .00003343  00000-0  31000-4 0   568
2 43112  97.4056  94.1757 0012483 237.7009  95.9386 15.18911526  8280
1 43112U 18004C   18211.25000000  .00003545  00000-0  31000-4 0   574
2 43112  97.4056  95.1570 0012468 233.4714 164.7927 15.18931692  8432
1 43112U 18004C   18212.25000000  .00003724  00000-0  31000-4 0   585
2 43112  97.4056  96.1393 0012477 229.6705 233.2929 15.18952713  8580
1 43112U 18004C   18213.25000000  .00003869  00000-0  31000-4 0   597
2 43112  97.4054  97.1208 0012409 226.2338 301.5139 15.18976486  8736
1 43112U 18004C   18214.25000000  .00003973  00000-0  31000-4 0   606
2 43112  97.4062  98.1023 0012362 223.9044   8.7115 15.18999772  8886
1 43112U 18004C   18215.25000000  .00004030  00000-0  31000-4 0   613
2 43112  97.4066  99.0843 0012337 219.7426  77.8196 15.19024557  9034
1 43112U 18004C   18216.25000000  .00004037  00000-0  31000-4 0   622
2 43112  97.4065 100.0659 0012270 216.5517 146.0479 15.19048710  9189
1 43112U 18004C   18217.25000000  .00003995  00000-0  31000-4 0   636
2 43112  97.4064 101.0481 0012222 213.0657 214.6645 15.19072501  9335
1 43113U 18004C   18155.75000000  .00003784  00000-0  31000-4 0    11
2 43113  97.3996  40.7393 0011002  68.5475 348.0595 15.21943431   111
1 43113U 18004C   18156.75000000  .00004027  00000-0  31000-4 0    24
2 43113  97.3998  41.7247 0010995  63.2145  68.8937 15.21951589   264
1 43113U 18004C   18157.75000000  .00004248  00000-0  31000-4 0    31
2 43113  97.3997  42.7103 0011043  59.9739 147.6633 15.21960511   412
1 43113U 18004C   18158.75000000  .00004435  00000-0  31000-4 0    41
2 43113  97.3997  43.6954 0011116  57.0901 226.1124 15.21969087   568
1 43113U 18004C   18159.75000000  .00004578  00000-0  31000-4 0    51
2 43113  97.3998  44.6811 0011127  53.7611 305.0363 15.21977191   719
1 43113U 18004C   18160.75000000  .00004669  00000-0  31000-4 0    65
2 43113  97.3998  45.6667 0011163  49.4427  24.9765 15.21986334   864
1 43113U 18004C   18161.75000000  .00004704  00000-0  31000-4 0    77
2 43113  97.4000  46.6519 0011156  46.7875 103.2952 15.21995779  1015
1 43113U 18004C   18162.75000000  .00004680  00000-0  31000-4 0    82
2 43113  97.4001  47.6371 0011226  43.7161 182.0600 15.22005664  1163
1 43113U 18004C   18163.75000000  .00004598  00000-0  31000-4 0    92
2 43113  97.4003  48.6229 0011271  38.9107 262.5874 15.22014913  1315
1 43113U 18004C   18164.75000000  .00004464  00000-0  31000-4 0   107
2 43113  97.4005  49.6081 0011301  35.9597 341.2957 15.22023086  1462
1 43113U 18004C   18165.75000000  .00004285  00000-0  31000-4 0   110
2 43113  97.4005  50.5936 0011312  32.3191  60.7329 15.22031414  1612
1 43113U 18004C   18166.75000000  .00004069  00000-0  31000-4 0   122
2 43113  97.4005  51.5795 0011362  28.6790 140.1886 15.22040370  1762
1 43113U 18004C   18167.75000000  .00003830  00000-0  31000-4 0   139
2 43113  97.4004  52.5653 0011417  25.6476 219.0758 15.22047044  1910
1 43113U 18004C   18168.75000000  .00003579  00000-0  31000-4 0   141
2 43113  97.4004  53.5510 0011463  21.9891 298.6164 15.22054183  2067
1 43113U 18004C   18169.75000000  .00003331  00000-0  31000-4 0   159
2 43113  97.4005  54.5365 0011536  18.2097  18.3011 15.22061985  2218
1 43113U 18004C   18170.75000000  .00003098  00000-0  31000-4 0   162
2 43113  97.4007  55.5221 0011577  14.4477  97.9957 15.22069069  2366
1 43113U 18004C   18171.75000000  .00002894  00000-0  31000-4 0   177
2 43113  97.4007  56.5076 0011656  10.6801 177.7108 15.22074394  2511
1 43113U 18004C   18172.75000000  .00002730  00000-0  31000-4 0   188
2 43113  97.4006  57.4932 0011703   7.2338 257.1339 15.22079908  2662
1 43113U 18004C   18173.75000000  .00002615  00000-0  31000-4 0   192
2 43113  97.4007  58.4785 0011771   4.4816 335.8770 15.22085650  2816
1 43113U 18004C   18174.75000000  .00002554  00000-0  31000-4 0   207
2 43113  97.4008  59.4641 0011791   0.5040  55.8684 15.22090940  2964
1 43113U 18004C   18175.75000000  .00002552  00000-0  31000-4 0   217
2 43113  97.4011  60.4502 0011791 356.8650 135.5384 15.22096214  3111
1 43113U 18004C   18176.75000000  .00002608  00000-0  31000-4 0   221
2 43113  97.4013  61.4360 0011867 354.5640 213.8857 15.22100790  3260
1 43113U 18004C   18177.75000000  .00002720  00000-0  31000-4 0   238
2 43113  97.4012  62.4220 0011892 350.0684 294.4449 15.22106629  3418
1 43113U 18004C   18178.75000000  .00002881  00000-0  31000-4 0   248
2 43113  97.4013  63.4079 0011946 347.0327  13.5665 15.22113392  3563
1 43113U 18004C   18179.75000000  .00003084  00000-0  31000-4 0   256
2 43113  97.4017  64.3936 0011973 343.4295  93.2743 15.22119129  3716
1 43113U 18004C   18180.75000000  .00003317  00000-0  31000-4 0   268
2 43113  97.4018  65.3797 0012019 340.0126 172.8208 15.22125892  3861
1 43113U 18004C   18181.75000000  .00003567  00000-0  31000-4 0   277
2 43113  97.4019  66.3658 0012105 336.4337 252.5496 15.22132379  4019
1 43113U 18004C   18182.75000000  .00003822  00000-0  31000-4 0   283
2 43113  97.4024  67.3515 0012119 333.0971 332.0647 15.22139452  4167
1 43113U 18004C   18183.75000000  .00004068  00000-0  31000-4 0   298
2 43113  97.4024  68.3373 0012147 328.4641  52.9091 15.22147061  4316
1 43113U 18004C   18184.75000000  .00004291  00000-0  31000-4 0   309
2 43113  97.4022  69.3235 0012221 325.0142 132.5983 15.22154606  4468
1 43113U 18004C   18185.75000000  .00004480  00000-0  31000-4 0   311
2 43113  97.4025  70.3097 0012286 321.7793 212.0951 15.22164022  4614
1 43113U 18004C   18186.75000000  .00004624  00000-0  31000-4 0   323
2 43113  97.4025  71.2960 0012296 318.7349 291.4387 15.22173356  4767
1 43113U 18004C   18187.75000000  .00004716  00000-0  31000-4 0   337
2 43113  97.4023  72.2819 0012333 314.5950  11.9141 15.22182349  4915
1 43113U 18004C   18188.75000000  .00004751  00000-0  31000-4 0   348
2 43113  97.4026  73.2686 0012365 311.8191  91.0586 15.22191819  5064
1 43113U 18004C   18189.75000000  .00004727  00000-0  31000-4 0   353
2 43113  97.4026  74.2545 0012439 307.6979 171.5752 15.22201730  5218
1 43113U 18004C   18190.75000000  .00004645  00000-0  31000-4 0   365
2 43113  97.4027  75.2407 0012484 304.7013 251.0041 15.22211720  5365
1 43113U 18004C   18191.75000000  .00004509  00000-0  31000-4 0   376
2 43113  97.4030  76.2270 0012515 300.2970 331.8744 15.22221059  5516
1 43113U 18004C   18192.75000000  .00004328  00000-0  31000-4 0   387
2 43113  97.4032  77.2130 0012543 297.4787  51.1878 15.22230056  5661
1 43113U 18004C   18193.75000000  .00004110  00000-0  31000-4 0   398
2 43113  97.4031  78.1989 0012575 293.9357 131.2576 15.22237262  5819
1 43113U 18004C   18194.75000000  .00003868  00000-0  31000-4 0   400
2 43113  97.4033  79.1853 0012607 290.3090 211.4499 15.22244318  5964
1 43113U 18004C   18195.75000000  .00003615  00000-0  31000-4 0   412
2 43113  97.4039  80.1715 0012589 285.9584 292.3850 15.22252317  6111
1 43113U 18004C   18196.75000000  .00003364  00000-0  31000-4 0   425
2 43113  97.4039  81.1581 0012608 283.5009  11.4568 15.22258629  6265
1 43113U 18004C   18197.75000000  .00003130  00000-0  31000-4 0   438
2 43113  97.4041  82.1445 0012612 280.2493  91.3467 15.22265971  6414
1 43113U 18004C   18198.75000000  .00002924  00000-0  31000-4 0   440
2 43113  97.4041  83.1311 0012596 277.1187 171.1422 15.22272355  6561
1 43113U 18004C   18199.75000000  .00002758  00000-0  31000-4 0   457
2 43113  97.4040  84.1175 0012601 272.4929 252.4455 15.22279125  6716
1 43113U 18004C   18200.75000000  .00002641  00000-0  31000-4 0   462
2 43113  97.4044  85.1040 0012574 269.7559 331.8833 15.22284240  6861
1 43113U 18004C   18201.75000000  .00002580  00000-0  31000-4 0   476
2 43113  97.4044  86.0901 0012614 266.2250  52.1405 15.22288706  7019
1 43113U 18004C   18202.75000000  .00002578  00000-0  31000-4 0   485
2 43113  97.4043  87.0768 0012617 262.4919 132.6115 15.22293544  7167
1 43113U 18004C   18203.75000000  .00002635  00000-0  31000-4 0   491
2 43113  97.4046  88.0636 0012604 258.3994 213.4620 15.22299131  7312
1 43113U 18004C   18204.75000000  .00002748  00000-0  31000-4 0   509
2 43113  97.4046  89.0501 0012616 255.4638 293.1765 15.22304718  7469
1 43113U 18004C   18205.75000000  .00002911  00000-0  31000-4 0   513
2 43113  97.4050  90.0366 0012552 252.5778  12.8576 15.22310352  7611
1 43113U 18004C   18206.75000000  .00003115  00000-0  31000-4 0   522
2 43113  97.4054  91.0233 0012524 249.5576  92.6934 15.22315286  7761
1 43113U 18004C   18207.75000000  .00003351  00000-0  31000-4 0   536
2 43113  97.4057  92.0101 0012479 244.4696 174.6240 15.22322681  7910
1 43113U 18004C   18208.75000000  .00003604  00000-0  31000-4 0   549
2 43113  97.4055  92.9968 0012482 241.6112 254.3471 15.22330020  8069
1 43113U 18004C   18209.75000000  .00003861  00000-0  31000-4 0   556
2 43113  97.4053  93.9836 0012496 237.6107 335.2345 15.22336197  8213
1 43113U 18004C   18210.75000000  .00004110  00000-0  31000-4 0   567
2 43113  97.4055  94.9704 0012462 235.3750  54.3890 15.22344735  8369
1 43113U 18004C   18211.75000000  .00004335  00000-0  31000-4 0   578
2 43113  97.4058  95.9571 0012430 230.5210 136.1898 15.22353369  8515
1 43113U 18004C   18212.75000000  .00004526  00000-0  31000-4 0   582
2 43113  97.4060  96.9442 0012370 226.2118 217.4771 15.22361930  8660
1 43113U 18004C   18213.75000000  .00004672  00000-0  31000-4 0   596
2 43113  97.4061  97.9311 0012296 223.7100 296.9927 15.22370985  8819
1 43113U 18004C   18214.75000000  .00004765  00000-0  31000-4 0   602
2 43113  97.4063  98.9176 0012280 219.4704  18.2763 15.22380533  8965
1 43113U 18004C   18215.75000000  .00004800  00000-0  31000-4 0   614
2 43113  97.4068  99.9046 0012241 215.9220  98.8974 15.22390343  9114
1 43113U 18004C   18216.75000000  .00004775  00000-0  31000-4 0   627
2 43113  97.4067 100.8915 0012208 213.9730 177.9602 15.22399783  9267
1 43113U 18004C   18217.75000000  .00004692  00000-0  31000-4 0   637
2 43113  97.4068 101.8784 0012168 209.4679 259.6091 15.22409046  9411

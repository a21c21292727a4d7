1 43111U 18004C   18152.50000000  .00002485  00000-0  31000-4 0    16
2 43111  97.4000  40.4915 0011000  68.2504 226.5059 15.20282285    73
1 43111U 18004C   18153.00000000  .00002485  00000-0  31000-4 0    23
2 43111  97.4000  40.9829 0011000  66.5007  83.0162 15.20284767   158
1 43111U 18004C   18153.50000000  .00002485  00000-0  31000-4 0    39
2 43111  97.4000  41.4744 0011000  64.7511 299.5310 15.20287249   225
1 43111U 18004C   18154.00000000  .00002485  00000-0  31000-4 0    46
2 43111  97.4000  41.9658 0011000  63.0015 156.0503 15.20289731   303
1 43111U 18004C   18154.50000000  .00002485  00000-0  31000-4 0    52
2 43111  97.4000  42.4573 0011000  61.2518  12.5741 15.20292213   379
1 43111U 18004C   18155.00000000  .00002485  00000-0  31000-4 0    69
2 43111  97.4000  42.9487 0011000  59.5021 229.1023 15.20294695   451
1 43111U 18004C   18155.50000000  .00002485  00000-0  31000-4 0    75
2 43111  97.4000  43.4402 0011000  57.7525  85.6350 15.20297177   527
1 43111U 18004C   18156.00000000  .00002485  00000-0  31000-4 0    82
2 43111  97.4000  43.9317 0011000  56.0028 302.1721 15.20299659   602
1 43111U 18004C   18156.50000000  .00002484  00000-0  31000-4 0    97
2 43111  97.4000  44.4230 0011000  54.2537 158.3560 15.19904652   670
1 43111U 18004C   18157.00000000  .00002484  00000-0  31000-4 0   105
2 43111  97.4000  44.9141 0011000  52.5050  14.1866 15.19907134   752
1 43111U 18004C   18157.50000000  .00002484  00000-0  31000-4 0   111
2 43111  97.4000  45.4053 0011000  50.7564 230.0217 15.19909616   824
1 43111U 18004C   18158.00000000  .00002484  00000-0  31000-4 0   128
2 43111  97.4000  45.8965 0011000  49.0078  85.8613 15.19912098   904
1 43111U 18004C   18158.50000000  .00002484  00000-0  31000-4 0   134
2 43111  97.4000  46.3876 0011000  47.2591 301.7053 15.19914580   974
1 43111U 18004C   18159.00000000  .00002484  00000-0  31000-4 0   141
2 43111  97.4000  46.8788 0011000  45.5105 157.5537 15.19917062  1055
1 43111U 18004C   18159.50000000  .00002484  00000-0  31000-4 0   157
2 43111  97.4000  47.3700 0011000  43.7618  13.4067 15.19919544  1127
1 43111U 18004C   18160.00000000  .00002484  00000-0  31000-4 0   165
2 43111  97.4000  47.8612 0011000  42.0132 229.2641 15.19922026  1200
1 43111U 18004C   18160.50000000  .00002484  00000-0  31000-4 0   171
2 43111  97.4000  48.3524 0011000  40.2645  85.1260 15.19924508  1277
1 43111U 18004C   18161.00000000  .00002484  00000-0  31000-4 0   188
2 43111  97.4000  48.8435 0011000  38.5158 300.9923 15.19926990  1352
1 43111U 18004C   18161.50000000  .00002484  00000-0  31000-4 0   194
2 43111  97.4000  49.3347 0011000  36.7672 156.8632 15.19929472  1422
1 43111U 18004C   18162.00000000  .00002484  00000-0  31000-4 0   202
2 43111  97.4000  49.8259 0011000  35.0185  12.7384 15.19931954  1501
1 43111U 18004C   18162.50000000  .00002484  00000-0  31000-4 0   218
2 43111  97.4000  50.3171 0011000  33.2698 228.6182 15.19934436  1579
1 43111U 18004C   18163.00000000  .00002484  00000-0  31000-4 0   225
2 43111  97.4000  50.8083 0011000  31.5211  84.5024 15.19936918  1658
1 43111U 18004C   18163.50000000  .00002484  00000-0  31000-4 0   231
2 43111  97.4000  51.2995 0011000  29.7724 300.3911 15.19939400  1724
1 43111U 18004C   18164.00000000  .00002484  00000-0  31000-4 0   248
2 43111  97.4000  51.7907 0011000  28.0237 156.2843 15.19941882  1801
1 43111U 18004C   18164.50000000  .00002484  00000-0  31000-4 0   254
2 43111  97.4000  52.2819 0011000  26.2749  12.1819 15.19944364  1875
1 43111U 18004C   18165.00000000  .00002484  00000-0  31000-4 0   261
2 43111  97.4000  52.7731 0011000  24.5262 228.0840 15.19946846  1952
1 43111U 18004C   18165.50000000  .00002484  00000-0  31000-4 0   277
2 43111  97.4000  53.2643 0011000  22.7775  83.9905 15.19949328  2026
1 43111U 18004C   18166.00000000  .00002484  00000-0  31000-4 0   284
2 43111  97.4000  53.7555 0011000  21.0287 299.9016 15.19951810  2103
1 43111U 18004C   18166.50000000  .00002484  00000-0  31000-4 0   290
2 43111  97.4000  54.2467 0011000  19.2800 155.8171 15.19954292  2177
1 43111U 18004C   18167.00000000  .00002484  00000-0  31000-4 0   308
2 43111  97.4000  54.7379 0011000  17.5312  11.7370 15.19956774  2250
1 43111U 18004C   18167.50000000  .00002484  00000-0  31000-4 0   314
2 43111  97.4000  55.2291 0011000  15.7825 227.6614 15.19959256  2323
1 43111U 18004C   18168.00000000  .00002484  00000-0  31000-4 0   321
2 43111  97.4000  55.7203 0011000  14.0337  83.5903 15.19961738  2408
1 43111U 18004C   18168.50000000  .00002484  00000-0  31000-4 0   337
2 43111  97.4000  56.2115 0011000  12.2849 299.5237 15.19964220  2479
1 43111U 18004C   18169.00000000  .00002484  00000-0  31000-4 0   344
2 43111  97.4000  56.7027 0011000  10.5362 155.4615 15.19966702  2553
1 43111U 18004C   18169.50000000  .00002484  00000-0  31000-4 0   350
2 43111  97.4000  57.1939 0011000   8.7874  11.4038 15.19969184  2622
1 43111U 18004C   18170.00000000  .00002484  00000-0  31000-4 0   368
2 43111  97.4000  57.6851 0011000   7.0386 227.3506 15.19971666  2705
1 43111U 18004C   18170.50000000  .00002484  00000-0  31000-4 0   374
2 43111  97.4000  58.1764 0011000   5.2898  83.3018 15.19974148  2775
1 43111U 18004C   18171.00000000  .00002484  00000-0  31000-4 0   381
2 43111  97.4000  58.6676 0011000   3.5410 299.2575 15.19976630  2856
1 43111U 18004C   18171.50000000  .00002484  00000-0  31000-4 0   397
2 43111  97.4000  59.1588 0011000   1.7922 155.2177 15.19979112  2927
1 43111U 18004C   18172.00000000  .00002484  00000-0  31000-4 0   405
2 43111  97.4000  59.6500 0011000   0.0434  11.1823 15.19981594  3001
1 43111U 18004C   18172.50000000  .00002484  00000-0  31000-4 0   411
2 43111  97.4000  60.1412 0011000 358.2945 227.1514 15.19984076  3076
1 43111U 18004C   18173.00000000  .00002484  00000-0  31000-4 0   428
2 43111  97.4000  60.6325 0011000 356.5457  83.1250 15.19986558  3156
1 43111U 18004C   18173.50000000  .00002484  00000-0  31000-4 0   434
2 43111  97.4000  61.1237 0011000 354.7969 299.1031 15.19989040  3225
1 43111U 18004C   18174.00000000  .00002484  00000-0  31000-4 0   441
2 43111  97.4000  61.6149 0011000 353.0480 155.0856 15.19991522  3304
1 43111U 18004C   18174.50000000  .00002483  00000-0  31000-4 0   456
2 43111  97.4000  62.1061 0011000 351.2994  10.8937 15.19795305  3379
1 43111U 18004C   18175.00000000  .00002483  00000-0  31000-4 0   463
2 43111  97.4000  62.5972 0011000 349.5511 226.5275 15.19797787  3455
1 43111U 18004C   18175.50000000  .00002483  00000-0  31000-4 0   479
2 43111  97.4000  63.0883 0011000 347.8028  82.1658 15.19800269  3525
1 43111U 18004C   18176.00000000  .00002483  00000-0  31000-4 0   486
2 43111  97.4000  63.5793 0011000 346.0544 297.8085 15.19802751  3600
1 43111U 18004C   18176.50000000  .00002483  00000-0  31000-4 0   492
2 43111  97.4000  64.0704 0011000 344.3061 153.4557 15.19805233  3679
1 43111U 18004C   18177.00000000  .00002484  00000-0  31000-4 0   501
2 43111  97.4000  64.5615 0011000 342.5577   9.1073 15.19807715  3753
1 43111U 18004C   18177.50000000  .00002484  00000-0  31000-4 0   517
2 43111  97.4000  65.0526 0011000 340.8094 224.7634 15.19810197  3829
1 43111U 18004C   18178.00000000  .00002484  00000-0  31000-4 0   524
2 43111  97.4000  65.5437 0011000 339.0610  80.4240 15.19812679  3905
1 43111U 18004C   18178.50000000  .00002484  00000-0  31000-4 0   530
2 43111  97.4000  66.0348 0011000 337.3126 296.0891 15.19815161  3978
1 43111U 18004C   18179.00000000  .00002484  00000-0  31000-4 0   547
2 43111  97.4000  66.5259 0011000 335.5643 151.7586 15.19817643  4053
1 43111U 18004C   18179.50000000  .00002484  00000-0  31000-4 0   553
2 43111  97.4000  67.0170 0011000 333.8159   7.4326 15.19820125  4120
1 43111U 18004C   18180.00000000  .00002484  00000-0  31000-4 0   561
2 43111  97.4000  67.5081 0011000 332.0675 223.1111 15.19822607  4205
1 43111U 18004C   18180.50000000  .00002484  00000-0  31000-4 0   577
2 43111  97.4000  67.9992 0011000 330.3191  78.7940 15.19825089  4272
1 43111U 18004C   18181.00000000  .00002484  00000-0  31000-4 0   584
2 43111  97.4000  68.4903 0011000 328.5707 294.4814 15.19827571  4356
1 43111U 18004C   18181.50000000  .00002484  00000-0  31000-4 0   590
2 43111  97.4000  68.9814 0011000 326.8223 150.1732 15.19830053  4420
1 43111U 18004C   18182.00000000  .00002484  00000-0  31000-4 0   608
2 43111  97.4000  69.4726 0011000 325.0738   5.8696 15.19832535  4501
1 43111U 18004C   18182.50000000  .00002484  00000-0  31000-4 0   614
2 43111  97.4000  69.9637 0011000 323.3254 221.5704 15.19835017  4573
1 43111U 18004C   18183.00000000  .00002484  00000-0  31000-4 0   621
2 43111  97.4000  70.4548 0011000 321.5770  77.2756 15.19837499  4652
1 43111U 18004C   18183.50000000  .00002484  00000-0  31000-4 0   637
2 43111  97.4000  70.9459 0011000 319.8285 292.9854 15.19839981  4720
1 43111U 18004C   18184.00000000  .00002484  00000-0  31000-4 0   644
2 43111  97.4000  71.4370 0011000 318.0801 148.6996 15.19842463  4805

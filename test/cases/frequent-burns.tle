1 43111U 18004C   18152.00000000  .00000000  00000-0  00000-0 0  9990
2 43111  90.0000  40.0000 0011000   0.0000  10.0000 15.20279803    05
1 43111U 18004C   18153.00000000  .00000000  00000-0  00000-0 0  9991
2 43111  90.0000  40.0000 0011000   0.0000  79.1916 15.20279803   153
1 43111U 18004C   18154.00000000  .00000000  00000-0  00000-0 0  9992
2 43111  90.0000  40.0000 0011000   0.0000 148.3831 15.20279803   305
1 43111U 18004C   18155.00000000  .00000000  00000-0  00000-0 0  9993
2 43111  90.0000  40.0000 0011000   0.0000 217.5747 15.20279803   456
1 43111U 18004C   18156.00000000  .00000000  00000-0  00000-0 0  9994
2 43111  90.0000  40.0000 0011000   0.0000 286.7662 15.20279803   607
1 43111U 18004C   18157.00000000  .00000000  00000-0  00000-0 0  9995
2 43111  90.0000  40.0000 0011000   0.0000 355.9578 15.20279803   758
1 43111U 18004C   18158.00000000  .00000000  00000-0  00000-0 0  9996
2 43111  90.0000  40.0000 0011000   0.0000  65.1494 15.20279803   902
1 43111U 18004C   18159.00000000  .00000000  00000-0  00000-0 0  9997
2 43111  90.0000  40.0000 0011000   0.0000 134.3409 15.20279803  1054
1 43111U 18004C   18160.00000000  .00000000  00000-0  00000-0 0  9999
2 43111  90.0000  40.0000 0011000   0.0000 203.5325 15.20279803  1207
1 43111U 18004C   18161.00000000  .00000000  00000-0  00000-0 0  9990
2 43111  90.0000  40.0000 0011000   0.0000 272.7240 15.20279803  1357
1 43111U 18004C   18162.00000000  .00000000  00000-0  00000-0 0  9991
2 43111  90.0000  40.0000 0011000   0.0000 341.9156 15.20279803  1509
1 43111U 18004C   18163.00000000  .00000000  00000-0  00000-0 0  9992
2 43111  90.0000  40.0000 0011000   0.0000  51.1072 15.20279803  1652
1 43111U 18004C   18164.00000000  .00000000  00000-0  00000-0 0  9993
2 43111  90.0000  40.0000 0011000   0.0000 120.2987 15.20279803  1802
1 43111U 18004C   18165.00000000  .00000000  00000-0  00000-0 0  9994
2 43111  90.0000  40.0000 0011000   0.0000 189.4903 15.20279803  1953
1 43111U 18004C   18166.00000000  .00000000  00000-0  00000-0 0  9995
2 43111  90.0000  40.0000 0011000   0.0000 258.6818 15.20279803  2105
1 43111U 18004C   18167.00000000  .00000000  00000-0  00000-0 0  9996
2 43111  90.0000  40.0000 0011000   0.0000 327.8734 15.20279803  2257
1 43111U 18004C   18168.00000000  .00000000  00000-0  00000-0 0  9997
2 43111  90.0000  40.0000 0011000   0.0000  37.0650 15.20279803  2401
1 43111U 18004C   18169.00000000  .00000000  00000-0  00000-0 0  9998
2 43111  90.0000  40.0000 0011000   0.0000 106.2565 15.20279803  2551
1 43111U 18004C   18170.00000000  .00000000  00000-0  00000-0 0  9990
2 43111  90.0000  40.0000 0011000   0.0000 175.4481 15.20279803  2703
1 43111U 18004C   18171.00000000  .00000000  00000-0  00000-0 0  9991
2 43111  90.0000  40.0000 0011000   0.0000 244.6396 15.20279803  2853
1 43111U 18004C   18172.00000000  .00000000  00000-0  00000-0 0  9992
2 43111  90.0000  40.0000 0011000   0.0000 313.2359 15.19948557  3000
1 43111U 18004C   18173.00000000  .00000000  00000-0  00000-0 0  9993
2 43111  90.0000  40.0000 0011000   0.0000  21.2369 15.19948557  3153
1 43111U 18004C   18174.00000000  .00000000  00000-0  00000-0 0  9994
2 43111  90.0000  40.0000 0011000   0.0000  89.2380 15.19948557  3307
1 43111U 18004C   18175.00000000  .00000000  00000-0  00000-0 0  9995
2 43111  90.0000  40.0000 0011000   0.0000 156.6439 15.19617433  3453
1 43111U 18004C   18176.00000000  .00000000  00000-0  00000-0 0  9996
2 43111  90.0000  40.0000 0011000   0.0000 223.4548 15.19617433  3604
1 43111U 18004C   18177.00000000  .00000000  00000-0  00000-0 0  9997
2 43111  90.0000  40.0000 0011000   0.0000 290.2657 15.19617433  3753
1 43111U 18004C   18178.00000000  .00000000  00000-0  00000-0 0  9998
2 43111  90.0000  40.0000 0011000   0.0000 356.4818 15.19286428  3900
1 43111U 18004C   18179.00000000  .00000000  00000-0  00000-0 0  9999
2 43111  90.0000  40.0000 0011000   0.0000  62.1030 15.19286428  4054
1 43111U 18004C   18180.00000000  .00000000  00000-0  00000-0 0  9991
2 43111  90.0000  40.0000 0011000   0.0000 127.7242 15.19286428  4204
1 43111U 18004C   18181.00000000  .00000000  00000-0  00000-0 0  9992
2 43111  90.0000  40.0000 0011000   0.0000 192.7508 15.18955543  4357
1 43111U 18004C   18182.00000000  .00000000  00000-0  00000-0 0  9993
2 43111  90.0000  40.0000 0011000   0.0000 257.1828 15.18955543  4505
1 43111U 18004C   18183.00000000  .00000000  00000-0  00000-0 0  9994
2 43111  90.0000  40.0000 0011000   0.0000 321.6148 15.18955543  4653
1 43111U 18004C   18184.00000000  .00000000  00000-0  00000-0 0  9995
2 43111  90.0000  40.0000 0011000   0.0000  25.4524 15.18624779  4801
1 43111U 18004C   18185.00000000  .00000000  00000-0  00000-0 0  9996
2 43111  90.0000  40.0000 0011000   0.0000  88.6955 15.18624779  4956
1 43111U 18004C   18186.00000000  .00000000  00000-0  00000-0 0  9997
2 43111  90.0000  40.0000 0011000   0.0000 151.9387 15.18624779  5107
1 43111U 18004C   18187.00000000  .00000000  00000-0  00000-0 0  9998
2 43111  90.0000  40.0000 0011000   0.0000 214.5877 15.18294134  5251
1 43111U 18004C   18188.00000000  .00000000  00000-0  00000-0 0  9999
2 43111  90.0000  40.0000 0011000   0.0000 276.6424 15.18294134  5405
1 43111U 18004C   18189.00000000  .00000000  00000-0  00000-0 0  9990
2 43111  90.0000  40.0000 0011000   0.0000 338.6972 15.18294134  5558
1 43111U 18004C   18190.00000000  .00000000  00000-0  00000-0 0  9992
2 43111  90.0000  40.0000 0011000   0.0000  40.1580 15.17963610  5706
1 43111U 18004C   18191.00000000  .00000000  00000-0  00000-0 0  9993
2 43111  90.0000  40.0000 0011000   0.0000 101.0248 15.17963610  5850
1 43111U 18004C   18192.00000000  .00000000  00000-0  00000-0 0  9994
2 43111  90.0000  40.0000 0011000   0.0000 161.8916 15.17963610  6004
1 43111U 18004C   18193.00000000  .00000000  00000-0  00000-0 0  9995
2 43111  90.0000  40.0000 0011000   0.0000 222.1647 15.17633205  6156
1 43111U 18004C   18194.00000000  .00000000  00000-0  00000-0 0  9996
2 43111  90.0000  40.0000 0011000   0.0000 281.8440 15.17633205  6306
1 43111U 18004C   18195.00000000  .00000000  00000-0  00000-0 0  9997
2 43111  90.0000  40.0000 0011000   0.0000 341.5233 15.17633205  6456
1 43111U 18004C   18196.00000000  .00000000  00000-0  00000-0 0  9998
2 43111  90.0000  40.0000 0011000   0.0000  40.6090 15.17302920  6608
1 43111U 18004C   18197.00000000  .00000000  00000-0  00000-0 0  9999
2 43111  90.0000  40.0000 0011000   0.0000  99.1012 15.17302920  6757
1 43111U 18004C   18198.00000000  .00000000  00000-0  00000-0 0  9990
2 43111  90.0000  40.0000 0011000   0.0000 157.5934 15.17302920  6906
1 43111U 18004C   18199.00000000  .00000000  00000-0  00000-0 0  9991
2 43111  90.0000  40.0000 0011000   0.0000 215.4922 15.16972755  7052
1 43111U 18004C   18200.00000000  .00000000  00000-0  00000-0 0  9994
2 43111  90.0000  40.0000 0011000   0.0000 272.7978 15.16972755  7206
1 43111U 18004C   18201.00000000  .00000000  00000-0  00000-0 0  9995
2 43111  90.0000  40.0000 0011000   0.0000 330.1033 15.16972755  7353
1 43111U 18004C   18202.00000000  .00000000  00000-0  00000-0 0  9996
2 43111  90.0000  40.0000 0011000   0.0000  26.8157 15.16642710  7501
1 43111U 18004C   18203.00000000  .00000000  00000-0  00000-0 0  9997
2 43111  90.0000  40.0000 0011000   0.0000  82.9350 15.16642710  7655
1 43111U 18004C   18204.00000000  .00000000  00000-0  00000-0 0  9998
2 43111  90.0000  40.0000 0011000   0.0000 139.0543 15.16642710  7800
1 43111U 18004C   18205.00000000  .00000000  00000-0  00000-0 0  9999
2 43111  90.0000  40.0000 0011000   0.0000 194.5807 15.16312784  7950
1 43111U 18004C   18206.00000000  .00000000  00000-0  00000-0 0  9990
2 43111  90.0000  40.0000 0011000   0.0000 249.5142 15.16312784  8101
1 43111U 18004C   18207.00000000  .00000000  00000-0  00000-0 0  9991
2 43111  90.0000  40.0000 0011000   0.0000 304.4477 15.16312784  8259
1 43111U 18004C   18208.00000000  .00000000  00000-0  00000-0 0  9992
2 43111  90.0000  40.0000 0011000   0.0000 358.7885 15.15982978  8408
1 43111U 18004C   18209.00000000  .00000000  00000-0  00000-0 0  9993
2 43111  90.0000  40.0000 0011000   0.0000  52.5366 15.15982978  8557
1 43111U 18004C   18210.00000000  .00000000  00000-0  00000-0 0  9995
2 43111  90.0000  40.0000 0011000   0.0000 106.2847 15.15982978  8705
1 43111U 18004C   18211.00000000  .00000000  00000-0  00000-0 0  9996
2 43111  90.0000  40.0000 0011000   0.0000 159.4403 15.15653292  8853
1 43111U 18004C   18212.00000000  .00000000  00000-0  00000-0 0  9997
2 43111  90.0000  40.0000 0011000   0.0000 212.0035 15.15653292  9008
1 43111U 18004C   18213.00000000  .00000000  00000-0  00000-0 0  9998
2 43111  90.0000  40.0000 0011000   0.0000 264.5666 15.15653292  9156
1 43111U 18004C   18214.00000000  .00000000  00000-0  00000-0 0  9999
2 43111  90.0000  40.0000 0011000   0.0000 316.5375 15.15323725  9303
1 43111U 18004C   18215.00000000  .00000000  00000-0  00000-0 0  9990
2 43111  90.0000  40.0000 0011000   0.0000   7.9162 15.15323725  9454
1 43111U 18004C   18216.00000000  .00000000  00000-0  00000-0 0  9991
2 43111  90.0000  40.0000 0011000   0.0000  59.2948 15.15323725  9603
1 43111U 18004C   18217.00000000  .00000000  00000-0  00000-0 0  9992
2 43111  90.0000  40.0000 0011000   0.0000 110.0814 15.14994277  9752
1 43111U 18004C   18218.00000000  .00000000  00000-0  00000-0 0  9993
2 43111  90.0000  40.0000 0011000   0.0000 160.2760 15.14994277  9906
1 43111U 18004C   18219.00000000  .00000000  00000-0  00000-0 0  9994
2 43111  90.0000  40.0000 0011000   0.0000 210.4705 15.14994277 10051
1 43111U 18004C   18220.00000000  .00000000  00000-0  00000-0 0  9996
2 43111  90.0000  40.0000 0011000   0.0000 260.0732 15.14664949 10209
1 43111U 18004C   18221.00000000  .00000000  00000-0  00000-0 0  9997
2 43111  90.0000  40.0000 0011000   0.0000 309.0841 15.14664949 10350
1 43111U 18004C   18222.00000000  .00000000  00000-0  00000-0 0  9998
2 43111  90.0000  40.0000 0011000   0.0000 358.0950 15.14664949 10502
1 43111U 18004C   18223.00000000  .00000000  00000-0  00000-0 0  9999
2 43111  90.0000  40.0000 0011000   0.0000  46.5143 15.14335740 10655
1 43111U 18004C   18224.00000000  .00000000  00000-0  00000-0 0  9990
2 43111  90.0000  40.0000 0011000   0.0000  94.3419 15.14335740 10809
1 43111U 18004C   18225.00000000  .00000000  00000-0  00000-0 0  9991
2 43111  90.0000  40.0000 0011000   0.0000 142.1696 15.14335740 10954
1 43111U 18004C   18226.00000000  .00000000  00000-0  00000-0 0  9992
2 43111  90.0000  40.0000 0011000   0.0000 189.4059 15.14006651 11105
1 43111U 18004C   18227.00000000  .00000000  00000-0  00000-0 0  9993
2 43111  90.0000  40.0000 0011000   0.0000 236.0507 15.14006651 11258
1 43111U 18004C   18228.00000000  .00000000  00000-0  00000-0 0  9994
2 43111  90.0000  40.0000 0011000   0.0000 282.6955 15.14006651 11409
1 43111U 18004C   18229.00000000  .00000000  00000-0  00000-0 0  9995
2 43111  90.0000  40.0000 0011000   0.0000 328.7492 15.13677680 11558
1 43111U 18004C   18230.00000000  .00000000  00000-0  00000-0 0  9997
2 43111  90.0000  40.0000 0011000   0.0000  14.2117 15.13677680 11706
1 43111U 18004C   18231.00000000  .00000000  00000-0  00000-0 0  9998
2 43111  90.0000  40.0000 0011000   0.0000  59.6742 15.13677680 11859
1 43111U 18004C   18232.00000000  .00000000  00000-0  00000-0 0  9999
2 43111  90.0000  40.0000 0011000   0.0000 104.5456 15.13348829 12009
1 43111U 18004C   18233.00000000  .00000000  00000-0  00000-0 0  9990
2 43111  90.0000  40.0000 0011000   0.0000 148.8262 15.13348829 12151
1 43111U 18004C   18234.00000000  .00000000  00000-0  00000-0 0  9991
2 43111  90.0000  40.0000 0011000   0.0000 193.1067 15.13348829 12304
1 43111U 18004C   18235.00000000  .00000000  00000-0  00000-0 0  9992
2 43111  90.0000  40.0000 0011000   0.0000 236.7965 15.13020096 12454
1 43111U 18004C   18236.00000000  .00000000  00000-0  00000-0 0  9993
2 43111  90.0000  40.0000 0011000   0.0000 279.8954 15.13020096 12607
1 43111U 18004C   18237.00000000  .00000000  00000-0  00000-0 0  9994
2 43111  90.0000  40.0000 0011000   0.0000 322.9944 15.13020096 12752
1 43111U 18004C   18238.00000000  .00000000  00000-0  00000-0 0  9995
2 43111  90.0000  40.0000 0011000   0.0000   5.5029 15.12691483 12900
1 43111U 18004C   18239.00000000  .00000000  00000-0  00000-0 0  9996
2 43111  90.0000  40.0000 0011000   0.0000  47.4208 15.12691483 13051
1 43111U 18004C   18240.00000000  .00000000  00000-0  00000-0 0  9998
2 43111  90.0000  40.0000 0011000   0.0000  89.3387 15.12691483 13201
1 43111U 18004C   18241.00000000  .00000000  00000-0  00000-0 0  9999
2 43111  90.0000  40.0000 0011000   0.0000 130.6663 15.12362989 13350
1 43111U 18004C   18242.00000000  .00000000  00000-0  00000-0 0  9990
2 43111  90.0000  40.0000 0011000   0.0000 171.4035 15.12362989 13503
1 43111U 18004C   18243.00000000  .00000000  00000-0  00000-0 0  9991
2 43111  90.0000  40.0000 0011000   0.0000 212.1407 15.12362989 13655
1 43111U 18004C   18244.00000000  .00000000  00000-0  00000-0 0  9992
2 43111  90.0000  40.0000 0011000   0.0000 252.2878 15.12034613 13809
1 43111U 18004C   18245.00000000  .00000000  00000-0  00000-0 0  9993
2 43111  90.0000  40.0000 0011000   0.0000 291.8448 15.12034613 13957
1 43111U 18004C   18246.00000000  .00000000  00000-0  00000-0 0  9994
2 43111  90.0000  40.0000 0011000   0.0000 331.4018 15.12034613 14109
1 43111U 18004C   18247.00000000  .00000000  00000-0  00000-0 0  9995
2 43111  90.0000  40.0000 0011000   0.0000  10.3689 15.11706357 14252
1 43111U 18004C   18248.00000000  .00000000  00000-0  00000-0 0  9996
2 43111  90.0000  40.0000 0011000   0.0000  48.7461 15.11706357 14402
1 43111U 18004C   18249.00000000  .00000000  00000-0  00000-0 0  9997
2 43111  90.0000  40.0000 0011000   0.0000  87.1233 15.11706357 14552
1 43111U 18004C   18250.00000000  .00000000  00000-0  00000-0 0  9999
2 43111  90.0000  40.0000 0011000   0.0000 124.9107 15.11378219 14701
1 43111U 18004C   18251.00000000  .00000000  00000-0  00000-0 0  9990
2 43111  90.0000  40.0000 0011000   0.0000 162.1085 15.11378219 14856
1 43111U 18004C   18252.00000000  .00000000  00000-0  00000-0 0  9991
2 43111  90.0000  40.0000 0011000   0.0000 199.3063 15.11378219 15002
1 43111U 18004C   18253.00000000  .00000000  00000-0  00000-0 0  9992
2 43111  90.0000  40.0000 0011000   0.0000 235.9146 15.11050199 15151
1 43111U 18004C   18254.00000000  .00000000  00000-0  00000-0 0  9993
2 43111  90.0000  40.0000 0011000   0.0000 271.9334 15.11050199 15307
1 43111U 18004C   18255.00000000  .00000000  00000-0  00000-0 0  9994
2 43111  90.0000  40.0000 0011000   0.0000 307.9523 15.11050199 15453
1 43111U 18004C   18256.00000000  .00000000  00000-0  00000-0 0  9995
2 43111  90.0000  40.0000 0011000   0.0000 343.3818 15.10722299 15607
1 43111U 18004C   18257.00000000  .00000000  00000-0  00000-0 0  9996
2 43111  90.0000  40.0000 0011000   0.0000  18.2221 15.10722299 15759
1 43111U 18004C   18258.00000000  .00000000  00000-0  00000-0 0  9997
2 43111  90.0000  40.0000 0011000   0.0000  53.0624 15.10722299 15900
1 43111U 18004C   18259.00000000  .00000000  00000-0  00000-0 0  9998
2 43111  90.0000  40.0000 0011000   0.0000  87.3136 15.10394517 16053
1 43111U 18004C   18260.00000000  .00000000  00000-0  00000-0 0  9990
2 43111  90.0000  40.0000 0011000   0.0000 120.9758 15.10394517 16204
1 43111U 18004C   18261.00000000  .00000000  00000-0  00000-0 0  9991
2 43111  90.0000  40.0000 0011000   0.0000 154.6379 15.10394517 16353
1 43111U 18004C   18262.00000000  .00000000  00000-0  00000-0 0  9992
2 43111  90.0000  40.0000 0011000   0.0000 188.3001 15.10394517 16506
1 43111U 18004C   18263.00000000  .00000000  00000-0  00000-0 0  9993
2 43111  90.0000  40.0000 0011000   0.0000 221.9623 15.10394517 16656
1 43111U 18004C   18264.00000000  .00000000  00000-0  00000-0 0  9994
2 43111  90.0000  40.0000 0011000   0.0000 255.6245 15.10394517 16807
1 43111U 18004C   18265.00000000  .00000000  00000-0  00000-0 0  9995
2 43111  90.0000  40.0000 0011000   0.0000 289.2866 15.10394517 16955
1 43111U 18004C   18266.00000000  .00000000  00000-0  00000-0 0  9996
2 43111  90.0000  40.0000 0011000   0.0000 322.9488 15.10394517 17108
1 43111U 18004C   18267.00000000  .00000000  00000-0  00000-0 0  9997
2 43111  90.0000  40.0000 0011000   0.0000 356.6110 15.10394517 17250
1 43111U 18004C   18268.00000000  .00000000  00000-0  00000-0 0  9998
2 43111  90.0000  40.0000 0011000   0.0000  30.2731 15.10394517 17401
1 43111U 18004C   18269.00000000  .00000000  00000-0  00000-0 0  9999
2 43111  90.0000  40.0000 0011000   0.0000  63.9353 15.10394517 17550
1 43111U 18004C   18270.00000000  .00000000  00000-0  00000-0 0  9991
2 43111  90.0000  40.0000 0011000   0.0000  97.5975 15.10394517 17700
1 43111U 18004C   18271.00000000  .00000000  00000-0  00000-0 0  9992
2 43111  90.0000  40.0000 0011000   0.0000 131.2597 15.10394517 17852
1 43111U 18004C   18272.00000000  .00000000  00000-0  00000-0 0  9993
2 43111  90.0000  40.0000 0011000   0.0000 164.9218 15.10394517 18003
1 43111U 18004C   18273.00000000  .00000000  00000-0  00000-0 0  9994
2 43111  90.0000  40.0000 0011000   0.0000 199.7623 15.11050199 18151
1 43111U 18004C   18274.00000000  .00000000  00000-0  00000-0 0  9995
2 43111  90.0000  40.0000 0011000   0.0000 235.7811 15.11050199 18308
1 43111U 18004C   18275.00000000  .00000000  00000-0  00000-0 0  9996
2 43111  90.0000  40.0000 0011000   0.0000 271.8000 15.11050199 18455
1 43111U 18004C   18276.00000000  .00000000  00000-0  00000-0 0  9997
2 43111  90.0000  40.0000 0011000   0.0000 307.8188 15.11050199 18609
1 43111U 18004C   18277.00000000  .00000000  00000-0  00000-0 0  9998
2 43111  90.0000  40.0000 0011000   0.0000 343.8376 15.11050199 18754
1 43111U 18004C   18278.00000000  .00000000  00000-0  00000-0 0  9999
2 43111  90.0000  40.0000 0011000   0.0000  19.8564 15.11050199 18900
1 43111U 18004C   18279.00000000  .00000000  00000-0  00000-0 0  9990
2 43111  90.0000  40.0000 0011000   0.0000  55.8753 15.11050199 19057
1 43111U 18004C   18280.00000000  .00000000  00000-0  00000-0 0  9992
2 43111  90.0000  40.0000 0011000   0.0000  91.8941 15.11050199 19203
1 43111U 18004C   18281.00000000  .00000000  00000-0  00000-0 0  9993
2 43111  90.0000  40.0000 0011000   0.0000 127.9129 15.11050199 19358

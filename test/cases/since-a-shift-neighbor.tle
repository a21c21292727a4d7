1 43112U 18004C   18153.00000000  .00003313  00000-0  31000-4 0    14
2 43112  97.4000  40.9829 0011000  66.5007 223.0192 15.20286423   159
1 43112U 18004C   18154.00000000  .00003313  00000-0  31000-4 0    26
2 43112  97.4000  41.9658 0011000  63.0014 296.0623 15.20293043   302
1 43112U 18004C   18155.00000000  .00003313  00000-0  31000-4 0    38
2 43112  97.4000  42.9487 0011000  59.5021   9.1291 15.20299663   455
1 43112U 18004C   18156.00000000  .00003313  00000-0  31000-4 0    40
2 43112  97.4000  43.9317 0011000  56.0027  82.2199 15.20306283   609
1 43112U 18004C   18157.00000000  .00003313  00000-0  31000-4 0    52
2 43112  97.4000  44.9146 0011000  52.5033 155.3344 15.20312903   754
1 43112U 18004C   18158.00000000  .00003313  00000-0  31000-4 0    64
2 43112  97.4000  45.8976 0011000  49.0039 228.4728 15.20319523   902
1 43112U 18004C   18159.00000000  .00003313  00000-0  31000-4 0    76
2 43112  97.4000  46.8805 0011000  45.5044 301.6350 15.20326143  1059
1 43112U 18004C   18160.00000000  .00003313  00000-0  31000-4 0    89
2 43112  97.4000  47.8635 0011000  42.0049  14.8210 15.20332763  1208
1 43112U 18004C   18161.00000000  .00003313  00000-0  31000-4 0    91
2 43112  97.4000  48.8465 0011000  38.5053  88.0309 15.20339383  1358
1 43112U 18004C   18162.00000000  .00003313  00000-0  31000-4 0   104
2 43112  97.4000  49.8295 0011000  35.0058 161.2646 15.20346003  1509
1 43112U 18004C   18163.00000000  .00003313  00000-0  31000-4 0   116
2 43112  97.4000  50.8125 0011000  31.5061 234.5222 15.20352623  1653
1 43112U 18004C   18164.00000000  .00003313  00000-0  31000-4 0   128
2 43112  97.4000  51.7955 0011000  28.0065 307.8035 15.20359243  1807
1 43112U 18004C   18165.00000000  .00003313  00000-0  31000-4 0   130
2 43112  97.4000  52.7785 0011000  24.5068  21.1087 15.20365863  1957
1 43112U 18004C   18166.00000000  .00003313  00000-0  31000-4 0   142
2 43112  97.4000  53.7616 0011000  21.0071  94.4378 15.20372483  2107
1 43112U 18004C   18167.00000000  .00003313  00000-0  31000-4 0   154
2 43112  97.4000  54.7446 0011000  17.5073 167.7906 15.20379103  2254
1 43112U 18004C   18168.00000000  .00003313  00000-0  31000-4 0   166
2 43112  97.4000  55.7276 0011000  14.0075 241.1673 15.20385723  2400
1 43112U 18004C   18169.00000000  .00003313  00000-0  31000-4 0   178
2 43112  97.4000  56.7107 0011000  10.5077 314.5679 15.20392343  2550
1 43112U 18004C   18170.00000000  .00003313  00000-0  31000-4 0   181
2 43112  97.4000  57.6938 0011000   7.0078  27.9922 15.20398963  2701
1 43112U 18004C   18171.00000000  .00003314  00000-0  31000-4 0   194
2 43112  97.4000  58.6769 0011000   3.5079 101.4404 15.20405583  2852
1 43112U 18004C   18172.00000000  .00003314  00000-0  31000-4 0   207
2 43112  97.4000  59.6600 0011000   0.0080 174.9125 15.20412203  3001
1 43112U 18004C   18173.00000000  .00003314  00000-0  31000-4 0   219
2 43112  97.4000  60.6431 0011000 356.5080 248.4083 15.20418823  3154
1 43112U 18004C   18174.00000000  .00003314  00000-0  31000-4 0   221
2 43112  97.4000  61.6262 0011000 353.0080 321.9280 15.20425443  3308
1 43112U 18004C   18175.00000000  .00003314  00000-0  31000-4 0   233
2 43112  97.4000  62.6093 0011000 349.5079  35.4715 15.20432063  3451
1 43112U 18004C   18176.00000000  .00003314  00000-0  31000-4 0   245
2 43112  97.4000  63.5924 0011000 346.0078 109.0389 15.20438683  3601
1 43112U 18004C   18177.00000000  .00003314  00000-0  31000-4 0   257
2 43112  97.4000  64.5756 0011000 342.5077 182.6301 15.20445303  3759
1 43112U 18004C   18178.00000000  .00003314  00000-0  31000-4 0   269
2 43112  97.4000  65.5587 0011000 339.0076 256.2451 15.20451923  3908
1 43112U 18004C   18179.00000000  .00003314  00000-0  31000-4 0   271
2 43112  97.4000  66.5419 0011000 335.5074 329.8839 15.20458543  4051
1 43112U 18004C   18180.00000000  .00003314  00000-0  31000-4 0   284
2 43112  97.4000  67.5251 0011000 332.0072  43.5466 15.20465163  4205
1 43112U 18004C   18181.00000000  .00003314  00000-0  31000-4 0   296
2 43112  97.4000  68.5082 0011000 328.5069 117.2331 15.20471783  4355
1 43112U 18004C   18182.00000000  .00003314  00000-0  31000-4 0   309
2 43112  97.4000  69.4914 0011000 325.0066 190.9435 15.20478403  4504
1 43112U 18004C   18183.00000000  .00003314  00000-0  31000-4 0   311
2 43112  97.4000  70.4746 0011000 321.5063 264.6777 15.20485023  4657
1 43112U 18004C   18184.00000000  .00003314  00000-0  31000-4 0   323
2 43112  97.4000  71.4579 0011000 318.0059 338.4357 15.20491643  4804
1 43112U 18004C   18185.00000000  .00003314  00000-0  31000-4 0   335
2 43112  97.4000  72.4411 0011000 314.5055  52.2175 15.20498263  4957
1 43112U 18004C   18186.00000000  .00003314  00000-0  31000-4 0   347
2 43112  97.4000  73.4243 0011000 311.0051 126.0232 15.20504883  5107
1 43112U 18004C   18187.00000000  .00003314  00000-0  31000-4 0   359
2 43112  97.4000  74.4076 0011000 307.5046 199.8527 15.20511503  5254
1 43112U 18004C   18188.00000000  .00003314  00000-0  31000-4 0   361
2 43112  97.4000  75.3908 0011000 304.0041 273.7061 15.20518123  5402
1 43112U 18004C   18189.00000000  .00003314  00000-0  31000-4 0   373
2 43112  97.4000  76.3741 0011000 300.5035 347.5832 15.20524743  5559
1 43112U 18004C   18190.00000000  .00003314  00000-0  31000-4 0   386
2 43112  97.4000  77.3573 0011000 297.0030  61.4842 15.20531363  5704
1 43112U 18004C   18191.00000000  .00003314  00000-0  31000-4 0   398
2 43112  97.4000  78.3406 0011000 293.5023 135.4091 15.20537983  5851
1 43112U 18004C   18192.00000000  .00003314  00000-0  31000-4 0   401
2 43112  97.4000  79.3239 0011000 290.0017 209.3577 15.20544603  6006
1 43112U 18004C   18193.00000000  .00003314  00000-0  31000-4 0   413
2 43112  97.4000  80.3072 0011000 286.5010 283.3302 15.20551223  6156
1 43112U 18004C   18194.00000000  .00003314  00000-0  31000-4 0   425
2 43112  97.4000  81.2905 0011000 283.0003 357.3266 15.20557843  6307
1 43112U 18004C   18195.00000000  .00003314  00000-0  31000-4 0   437
2 43112  97.4000  82.2739 0011000 279.4995  71.3467 15.20564463  6450
1 43112U 18004C   18196.00000000  .00003314  00000-0  31000-4 0   449
2 43112  97.4000  83.2572 0011000 275.9987 145.3907 15.20571083  6602
1 43112U 18004C   18197.00000000  .00003314  00000-0  31000-4 0   451
2 43112  97.4000  84.2405 0011000 272.4979 219.4586 15.20577703  6758
1 43112U 18004C   18198.00000000  .00003314  00000-0  31000-4 0   463
2 43112  97.4000  85.2239 0011000 268.9970 293.5502 15.20584323  6909
1 43112U 18004C   18199.00000000  .00003314  00000-0  31000-4 0   475
2 43112  97.4000  86.2072 0011000 265.4961   7.6657 15.20590943  7054
1 43112U 18004C   18200.00000000  .00003314  00000-0  31000-4 0   489
2 43112  97.4000  87.1906 0011000 261.9952  81.8050 15.20597563  7204
1 43112U 18004C   18201.00000000  .00003314  00000-0  31000-4 0   491
2 43112  97.4000  88.1740 0011000 258.4942 155.9682 15.20604183  7358
1 43112U 18004C   18202.00000000  .00003314  00000-0  31000-4 0   504
2 43112  97.4000  89.1574 0011000 254.9932 230.1552 15.20610803  7509
1 43112U 18004C   18203.00000000  .00003314  00000-0  31000-4 0   516
2 43112  97.4000  90.1408 0011000 251.4922 304.3660 15.20617423  7653
1 43112U 18004C   18204.00000000  .00003314  00000-0  31000-4 0   528
2 43112  97.4000  91.1242 0011000 247.9911  18.6007 15.20624043  7801
1 43112U 18004C   18205.00000000  .00003314  00000-0  31000-4 0   530
2 43112  97.4000  92.1076 0011000 244.4900  92.8592 15.20630663  7951
1 43112U 18004C   18206.00000000  .00003314  00000-0  31000-4 0   542
2 43112  97.4000  93.0911 0011000 240.9889 167.1415 15.20637283  8109
1 43112U 18004C   18207.00000000  .00003314  00000-0  31000-4 0   554
2 43112  97.4000  94.0745 0011000 237.4877 241.4476 15.20643903  8258
1 43112U 18004C   18208.00000000  .00003314  00000-0  31000-4 0   566
2 43112  97.4000  95.0580 0011000 233.9864 315.7776 15.20650523  8404
1 43112U 18004C   18209.00000000  .00003314  00000-0  31000-4 0   578
2 43112  97.4000  96.0414 0011000 230.4852  30.1314 15.20657143  8557
1 43112U 18004C   18210.00000000  .00003314  00000-0  31000-4 0   581
2 43112  97.4000  97.0249 0011000 226.9839 104.5091 15.20663763  8709
1 43112U 18004C   18211.00000000  .00003314  00000-0  31000-4 0   593
2 43112  97.4000  98.0084 0011000 223.4826 178.9106 15.20670383  8859
1 43112U 18004C   18212.00000000  .00003314  00000-0  31000-4 0   606
2 43112  97.4000  98.9919 0011000 219.9812 253.3359 15.20677003  9002
1 43112U 18004C   18213.00000000  .00003315  00000-0  31000-4 0   619
2 43112  97.4000  99.9754 0011000 216.4798 327.7850 15.20683623  9158
1 43112U 18004C   18214.00000000  .00003315  00000-0  31000-4 0   621
2 43112  97.4000 100.9589 0011000 212.9784  42.2580 15.20690243  9305
1 43112U 18004C   18215.00000000  .00003315  00000-0  31000-4 0   633
2 43112  97.4000 101.9424 0011000 209.4769 116.7548 15.20696863  9459
1 43112U 18004C   18216.00000000  .00003315  00000-0  31000-4 0   645
2 43112  97.4000 102.9259 0011000 205.9754 191.2754 15.20703483  9602
1 43112U 18004C   18217.00000000  .00003315  00000-0  31000-4 0   657
2 43112  97.4000 103.9095 0011000 202.4739 265.8199 15.20710103  9750
1 43112U 18004C   18218.00000000  .00003315  00000-0  31000-4 0   669
2 43112  97.4000 104.8930 0011000 198.9723 340.3882 15.20716723  9909
1 43112U 18004C   18219.00000000  .00003315  00000-0  31000-4 0   671
2 43112  97.4000 105.8766 0011000 195.4707  54.9803 15.20723343 10056
1 43112U 18004C   18220.00000000  .00003315  00000-0  31000-4 0   684
2 43112  97.4000 106.8602 0011000 191.9690 129.5963 15.20729963 10205
1 43112U 18004C   18221.00000000  .00003315  00000-0  31000-4 0   696
2 43112  97.4000 107.8437 0011000 188.4674 204.2361 15.20736583 10350
1 43112U 18004C   18222.00000000  .00003315  00000-0  31000-4 0   709
2 43112  97.4000 108.8273 0011000 184.9656 278.8997 15.20743203 10506
1 43112U 18004C   18223.00000000  .00003315  00000-0  31000-4 0   711
2 43112  97.4000 109.8109 0011000 181.4639 353.5872 15.20749823 10651
1 43112U 18004C   18224.00000000  .00003315  00000-0  31000-4 0   723
2 43112  97.4000 110.7946 0011000 177.9621  68.2985 15.20756443 10800
1 43112U 18004C   18225.00000000  .00003315  00000-0  31000-4 0   735
2 43112  97.4000 111.7782 0011000 174.4603 143.0336 15.20763063 10955
1 43112U 18004C   18226.00000000  .00003315  00000-0  31000-4 0   747
2 43112  97.4000 112.7618 0011000 170.9584 217.7926 15.20769683 11109
1 43112U 18004C   18227.00000000  .00003315  00000-0  31000-4 0   759
2 43112  97.4000 113.7455 0011000 167.4565 292.5754 15.20776303 11252
1 43112U 18004C   18228.00000000  .00003315  00000-0  31000-4 0   761
2 43112  97.4000 114.7291 0011000 163.9546   7.3820 15.20782923 11409
1 43112U 18004C   18229.00000000  .00003315  00000-0  31000-4 0   773
2 43112  97.4000 115.7128 0011000 160.4526  82.2125 15.20789543 11550
1 43112U 18004C   18230.00000000  .00003315  00000-0  31000-4 0   786
2 43112  97.4000 116.6964 0011000 156.9506 157.0667 15.20796163 11701
1 43112U 18004C   18231.00000000  .00003315  00000-0  31000-4 0   798
2 43112  97.4000 117.6801 0011000 153.4486 231.9449 15.20802783 11853
1 43112U 18004C   18232.00000000  .00003315  00000-0  31000-4 0   801
2 43112  97.4000 118.6638 0011000 149.9465 306.8468 15.20809403 12006
1 43112U 18004C   18233.00000000  .00003315  00000-0  31000-4 0   813
2 43112  97.4000 119.6475 0011000 146.4444  21.7726 15.20816023 12157
1 43112U 18004C   18234.00000000  .00003315  00000-0  31000-4 0   825
2 43112  97.4000 120.6312 0011000 142.9422  96.7222 15.20822643 12301
1 43112U 18004C   18235.00000000  .00003315  00000-0  31000-4 0   837
2 43112  97.4000 121.6149 0011000 139.4401 171.6957 15.20829263 12457
1 43112U 18004C   18236.00000000  .00003315  00000-0  31000-4 0   849
2 43112  97.4000 122.5987 0011000 135.9378 246.6929 15.20835883 12605
1 43112U 18004C   18237.00000000  .00003315  00000-0  31000-4 0   851
2 43112  97.4000 123.5824 0011000 132.4356 321.7141 15.20842503 12758
1 43112U 18004C   18238.00000000  .00003315  00000-0  31000-4 0   863
2 43112  97.4000 124.5662 0011000 128.9333  36.7590 15.20849123 12907
1 43112U 18004C   18239.00000000  .00003315  00000-0  31000-4 0   875
2 43112  97.4000 125.5499 0011000 125.4310 111.8278 15.20855743 13053
1 43112U 18004C   18240.00000000  .00003315  00000-0  31000-4 0   888
2 43112  97.4000 126.5337 0011000 121.9286 186.9204 15.20862363 13203
1 43112U 18004C   18241.00000000  .00003315  00000-0  31000-4 0   890
2 43112  97.4000 127.5175 0011000 118.4262 262.0368 15.20868983 13356
1 43112U 18004C   18242.00000000  .00003315  00000-0  31000-4 0   903
2 43112  97.4000 128.5013 0011000 114.9238 337.1771 15.20875603 13508
1 43112U 18004C   18243.00000000  .00003315  00000-0  31000-4 0   915
2 43112  97.4000 129.4851 0011000 111.4213  52.3412 15.20882223 13653
1 43112U 18004C   18244.00000000  .00003315  00000-0  31000-4 0   927
2 43112  97.4000 130.4689 0011000 107.9188 127.5292 15.20888843 13807
1 43112U 18004C   18245.00000000  .00003315  00000-0  31000-4 0   939
2 43112  97.4000 131.4527 0011000 104.4163 202.7409 15.20895463 13952
1 43112U 18004C   18246.00000000  .00003315  00000-0  31000-4 0   941
2 43112  97.4000 132.4366 0011000 100.9137 277.9765 15.20902083 14100
1 43112U 18004C   18247.00000000  .00003315  00000-0  31000-4 0   953
2 43112  97.4000 133.4204 0011000  97.4111 353.2360 15.20908703 14254
1 43112U 18004C   18248.00000000  .00003315  00000-0  31000-4 0   965
2 43112  97.4000 134.4042 0011000  93.9085  68.5192 15.20915323 14408
1 43112U 18004C   18249.00000000  .00003315  00000-0  31000-4 0   977
2 43112  97.4000 135.3881 0011000  90.4058 143.8263 15.20921943 14558
1 43112U 18004C   18250.00000000  .00003315  00000-0  31000-4 0   980
2 43112  97.4000 136.3720 0011000  86.9031 219.1573 15.20928563 14705
1 43112U 18004C   18251.00000000  .00003315  00000-0  31000-4 0   992
2 43112  97.4000 137.3559 0011000  83.4003 294.5120 15.20935183 14854
1 43112U 18004C   18252.00000000  .00003315  00000-0  31000-4 0  1006
2 43112  97.4000 138.3398 0011000  79.8976   9.8906 15.20941803 15007
1 43112U 18004C   18253.00000000  .00003315  00000-0  31000-4 0  1018
2 43112  97.4000 139.3237 0011000  76.3947  85.2930 15.20948423 15156
1 43112U 18004C   18254.00000000  .00003316  00000-0  31000-4 0  1021
2 43112  97.4000 140.3076 0011000  72.8919 160.7193 15.20955043 15302
1 43112U 18004C   18255.00000000  .00003316  00000-0  31000-4 0  1033
2 43112  97.4000 141.2915 0011000  69.3890 236.1694 15.20961663 15458
1 43112U 18004C   18256.00000000  .00003316  00000-0  31000-4 0  1045
2 43112  97.4000 142.2754 0011000  65.8861 311.6433 15.20968283 15601
1 43112U 18004C   18257.00000000  .00003316  00000-0  31000-4 0  1057
2 43112  97.4000 143.2594 0011000  62.3831  27.1411 15.20974903 15750
1 43112U 18004C   18258.00000000  .00003316  00000-0  31000-4 0  1069
2 43112  97.4000 144.2433 0011000  58.8801 102.6626 15.20981523 15900
1 43112U 18004C   18259.00000000  .00003316  00000-0  31000-4 0  1071
2 43112  97.4000 145.2273 0011000  55.3771 178.2081 15.20988143 16057
1 43112U 18004C   18260.00000000  .00003316  00000-0  31000-4 0  1084
2 43112  97.4000 146.2113 0011000  51.8740 253.7773 15.20994763 16207
1 43112U 18004C   18261.00000000  .00003316  00000-0  31000-4 0  1096
2 43112  97.4000 147.1952 0011000  48.3709 329.3704 15.21001383 16352
1 43112U 18004C   18262.00000000  .00003316  00000-0  31000-4 0  1109
2 43112  97.4000 148.1792 0011000  44.8677  44.9873 15.21008003 16500
1 43112U 18004C   18263.00000000  .00003316  00000-0  31000-4 0  1111
2 43112  97.4000 149.1632 0011000  41.3646 120.6281 15.21014623 16658
1 43112U 18004C   18264.00000000  .00003316  00000-0  31000-4 0  1123
2 43112  97.4000 150.1472 0011000  37.8614 196.2926 15.21021243 16805
1 43112U 18004C   18265.00000000  .00003316  00000-0  31000-4 0  1135
2 43112  97.4000 151.1313 0011000  34.3581 271.9811 15.21027863 16959
1 43112U 18004C   18266.00000000  .00003316  00000-0  31000-4 0  1147
2 43112  97.4000 152.1153 0011000  30.8548 347.6933 15.21034483 17106
1 43112U 18004C   18267.00000000  .00003316  00000-0  31000-4 0  1159
2 43112  97.4000 153.0993 0011000  27.3515  63.4294 15.21041103 17259
1 43112U 18004C   18268.00000000  .00003316  00000-0  31000-4 0  1161
2 43112  97.4000 154.0834 0011000  23.8482 139.1893 15.21047723 17405
1 43112U 18004C   18269.00000000  .00003316  00000-0  31000-4 0  1173
2 43112  97.4000 155.0675 0011000  20.3448 214.9730 15.21054343 17557
1 43112U 18004C   18270.00000000  .00003316  00000-0  31000-4 0  1186
2 43112  97.4000 156.0515 0011000  16.8413 290.7806 15.21060963 17701
1 43112U 18004C   18271.00000000  .00003316  00000-0  31000-4 0  1198
2 43112  97.4000 157.0356 0011000  13.3379   6.6120 15.21067583 17852
1 43112U 18004C   18272.00000000  .00003316  00000-0  31000-4 0  1201
2 43112  97.4000 158.0197 0011000   9.8344  82.4672 15.21074203 18007
1 43112U 18004C   18273.00000000  .00003316  00000-0  31000-4 0  1213
2 43112  97.4000 159.0038 0011000   6.3309 158.3463 15.21080823 18157
1 43112U 18004C   18274.00000000  .00003316  00000-0  31000-4 0  1225
2 43112  97.4000 159.9879 0011000   2.8273 234.2492 15.21087443 18308
1 43112U 18004C   18275.00000000  .00003316  00000-0  31000-4 0  1237
2 43112  97.4000 160.9720 0011000 359.3237 310.1759 15.21094063 18457
1 43112U 18004C   18276.00000000  .00003316  00000-0  31000-4 0  1249
2 43112  97.4000 161.9562 0011000 355.8200  26.1265 15.21100683 18602
1 43112U 18004C   18277.00000000  .00003316  00000-0  31000-4 0  1251
2 43112  97.4000 162.9403 0011000 352.3164 102.1009 15.21107303 18751
1 43112U 18004C   18278.00000000  .00003316  00000-0  31000-4 0  1263
2 43112  97.4000 163.9245 0011000 348.8127 178.0991 15.21113923 18909
1 43112U 18004C   18279.00000000  .00003316  00000-0  31000-4 0  1275
2 43112  97.4000 164.9086 0011000 345.3089 254.1212 15.21120543 19057
1 43112U 18004C   18280.00000000  .00003316  00000-0  31000-4 0  1288
2 43112  97.4000 165.8928 0011000 341.8051 330.1671 15.21127163 19208
1 43112U 18004C   18281.00000000  .00003316  00000-0  31000-4 0  1290
2 43112  97.4000 166.8770 0011000 338.3013  46.2368 15.21133783 19352
1 43112U 18004C   18282.00000000  .00003316  00000-0  31000-4 0  1303
2 43112  97.4000 167.8612 0011000 334.7975 122.3304 15.21140403 19505
1 43112U 18004C   18283.00000000  .00003316  00000-0  31000-4 0  1315
2 43112  97.4000 168.8454 0011000 331.2936 198.4478 15.21147023 19656
1 43112U 18004C   18284.00000000  .00003316  00000-0  31000-4 0  1327
2 43112  97.4000 169.8296 0011000 327.7896 274.5890 15.21153643 19802
1 43112U 18004C   18285.00000000  .00003316  00000-0  31000-4 0  1339
2 43112  97.4000 170.8138 0011000 324.2857 350.7540 15.21160263 19959
1 43112U 18004C   18286.00000000  .00003316  00000-0  31000-4 0  1341
2 43112  97.4000 171.7980 0011000 320.7817  66.9429 15.21166883 20106
1 43112U 18004C   18287.00000000  .00003316  00000-0  31000-4 0  1353
2 43112  97.4000 172.7823 0011000 317.2777 143.1556 15.21173503 20251
1 43112U 18004C   18288.00000000  .00003316  00000-0  31000-4 0  1365
2 43112  97.4000 173.7665 0011000 313.7736 219.3922 15.21180123 20408
1 43112U 18004C   18289.00000000  .00003316  00000-0  31000-4 0  1377
2 43112  97.4000 174.7508 0011000 310.2695 295.6526 15.21186743 20558
1 43112U 18004C   18290.00000000  .00003316  00000-0  31000-4 0  1380
2 43112  97.4000 175.7351 0011000 306.7654  11.9368 15.21193363 20706
1 43112U 18004C   18291.00000000  .00003316  00000-0  31000-4 0  1392
2 43112  97.4000 176.7193 0011000 303.2612  88.2448 15.21199983 20853
1 43112U 18004C   18292.00000000  .00003316  00000-0  31000-4 0  1405
2 43112  97.4000 177.7036 0011000 299.7570 164.5767 15.21206603 21000
1 43112U 18004C   18293.00000000  .00003316  00000-0  31000-4 0  1417
2 43112  97.4000 178.6879 0011000 296.2527 240.9324 15.21213223 21159
1 43112U 18004C   18294.00000000  .00003316  00000-0  31000-4 0  1429
2 43112  97.4000 179.6722 0011000 292.7485 317.3119 15.21219843 21303
1 43112U 18004C   18295.00000000  .00003316  00000-0  31000-4 0  1431
2 43112  97.4000 180.6566 0011000 289.2441  33.7153 15.21226463 21453

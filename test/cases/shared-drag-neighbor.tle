1 43112U 18004C   18155.25000000  .00002839  00000-0  31000-4 0    15
2 43112  97.4001  40.2467 0010998  69.2412  30.2261 15.22604384    30
1 43112U 18004C   18156.25000000  .00003032  00000-0  31000-4 0    23
2 43112  97.4000  41.2329 0010972  65.5240 111.8140 15.22610134   185
1 43112U 18004C   18157.25000000  .00003213  00000-0  31000-4 0    36
2 43112  97.4000  42.2192 0011001  61.8666 193.3618 15.22615799   333
1 43112U 18004C   18158.25000000  .00003372  00000-0  31000-4 0    44
2 43112  97.4002  43.2055 0011052  58.2784 274.8626 15.22621591   488
1 43112U 18004C   18159.25000000  .00003500  00000-0  31000-4 0    59
2 43112  97.4002  44.1919 0011083  55.8587 355.2246 15.22629180   636
1 43112U 18004C   18160.25000000  .00003591  00000-0  31000-4 0    62
2 43112  97.4001  45.1785 0011104  50.5956  78.4527 15.22635551   784
1 43112U 18004C   18161.25000000  .00003640  00000-0  31000-4 0    79
2 43112  97.4001  46.1649 0011125  48.6607 158.3756 15.22642660   936
1 43112U 18004C   18162.25000000  .00003644  00000-0  31000-4 0    85
2 43112  97.4001  47.1516 0011187  44.2545 240.7997 15.22650902  1089
1 43112U 18004C   18163.25000000  .00003602  00000-0  31000-4 0    91
2 43112  97.4004  48.1380 0011238  40.8987 322.1999 15.22658237  1234
1 43112U 18004C   18164.25000000  .00003518  00000-0  31000-4 0   100
2 43112  97.4005  49.1247 0011247  38.2751  42.8911 15.22665516  1382
1 43112U 18004C   18165.25000000  .00003395  00000-0  31000-4 0   115
2 43112  97.4004  50.1114 0011320  33.5571 125.7059 15.22672714  1535
1 43112U 18004C   18166.25000000  .00003240  00000-0  31000-4 0   126
2 43112  97.4001  51.0977 0011309  30.1529 207.2226 15.22678426  1686
1 43112U 18004C   18167.25000000  .00003063  00000-0  31000-4 0   131
2 43112  97.4003  52.0842 0011347  26.0182 289.5021 15.22684964  1838
1 43112U 18004C   18168.25000000  .00002871  00000-0  31000-4 0   149
2 43112  97.4005  53.0708 0011386  23.6813  10.0030 15.22691077  1985
1 43112U 18004C   18169.25000000  .00002676  00000-0  31000-4 0   154
2 43112  97.4005  54.0575 0011477  19.5337  92.3314 15.22696246  2133
1 43112U 18004C   18170.25000000  .00002488  00000-0  31000-4 0   168
2 43112  97.4007  55.0444 0011513  16.3570 173.7097 15.22701593  2286
1 43112U 18004C   18171.25000000  .00002318  00000-0  31000-4 0   172
2 43112  97.4004  56.0312 0011543  12.5852 255.7047 15.22706781  2439
1 43112U 18004C   18172.25000000  .00002174  00000-0  31000-4 0   184
2 43112  97.4007  57.0178 0011587   8.3262 338.2024 15.22710638  2583
1 43112U 18004C   18173.25000000  .00002065  00000-0  31000-4 0   195
2 43112  97.4009  58.0039 0011651   5.5110  59.2737 15.22715217  2731
1 43112U 18004C   18174.25000000  .00001996  00000-0  31000-4 0   200
2 43112  97.4013  58.9905 0011730   2.5236 140.5299 15.22719199  2887
1 43112U 18004C   18175.25000000  .00001972  00000-0  31000-4 0   216
2 43112  97.4011  59.9775 0011773 358.9957 222.3408 15.22723044  3039
1 43112U 18004C   18176.25000000  .00001993  00000-0  31000-4 0   221
2 43112  97.4013  60.9640 0011819 355.7000 303.9386 15.22727247  3185
1 43112U 18004C   18177.25000000  .00002058  00000-0  31000-4 0   236
2 43112  97.4014  61.9508 0011911 352.0514  25.8951 15.22731487  3339
1 43112U 18004C   18178.25000000  .00002165  00000-0  31000-4 0   247
2 43112  97.4014  62.9377 0011935 348.0968 108.1803 15.22735818  3487
1 43112U 18004C   18179.25000000  .00002306  00000-0  31000-4 0   256
2 43112  97.4015  63.9248 0012016 345.0831 189.5374 15.22740174  3637
1 43112U 18004C   18180.25000000  .00002476  00000-0  31000-4 0   267
2 43112  97.4016  64.9116 0012036 340.9282 272.0455 15.22745409  3789
1 43112U 18004C   18181.25000000  .00002664  00000-0  31000-4 0   278
2 43112  97.4018  65.8984 0012064 338.6906 352.6602 15.22750583  3937
1 43112U 18004C   18182.25000000  .00002861  00000-0  31000-4 0   289
2 43112  97.4019  66.8853 0012067 335.3297  74.4163 15.22756754  4088
1 43112U 18004C   18183.25000000  .00003056  00000-0  31000-4 0   298
2 43112  97.4018  67.8717 0012154 332.0233 156.1440 15.22761978  4235
1 43112U 18004C   18184.25000000  .00003238  00000-0  31000-4 0   303
2 43112  97.4019  68.8589 0012214 327.2825 239.3186 15.22768023  4389
1 43112U 18004C   18185.25000000  .00003398  00000-0  31000-4 0   312
2 43112  97.4024  69.8458 0012240 323.3014 321.7602 15.22775141  4532
1 43112U 18004C   18186.25000000  .00003528  00000-0  31000-4 0   329
2 43112  97.4022  70.8329 0012281 320.2787  43.2710 15.22780532  4689
1 43112U 18004C   18187.25000000  .00010864  00000-0  31000-4 0   332
2 43112  97.4024  71.8194 0012328 317.5039 124.5725 15.22796753  4831
1 43112U 18004C   18188.25000000  .00011019  00000-0  31000-4 0   347
2 43112  97.4024  72.8063 0012362 311.8785 208.7990 15.22819566  4983
1 43112U 18004C   18189.25000000  .00011421  00000-0  31000-4 0   356
2 43112  97.4026  73.7940 0012407 309.6819 290.7496 15.23507249  5135
1 43112U 18004C   18190.25000000  .00011300  00000-0  31000-4 0   365
2 43112  97.4030  74.7825 0012418 306.9373  14.6419 15.23529267  5288
1 43112U 18004C   18191.25000000  .00011044  00000-0  31000-4 0   372
2 43112  97.4029  75.7707 0012427 302.6014 100.2062 15.23552049  5438
1 43112U 18004C   18192.25000000  .00010667  00000-0  31000-4 0   384
2 43112  97.4026  76.7594 0012465 299.4442 184.6745 15.23574769  5583
1 43112U 18004C   18193.25000000  .00010189  00000-0  31000-4 0   395
2 43112  97.4027  77.7474 0012495 295.7050 269.7955 15.23595545  5739
1 43112U 18004C   18194.25000000  .00009636  00000-0  31000-4 0   403
2 43112  97.4034  78.7358 0012521 291.7387 355.2259 15.23615714  5883
1 43112U 18004C   18195.25000000  .00009039  00000-0  31000-4 0   412
2 43112  97.4035  79.7245 0012540 289.3328  79.1639 15.23633663  6034
1 43112U 18004C   18196.25000000  .00008431  00000-0  31000-4 0   429
2 43112  97.4037  80.7125 0012546 285.3362 164.7524 15.23652057  6183
1 43112U 18004C   18197.25000000  .00007844  00000-0  31000-4 0   438
2 43112  97.4036  81.7004 0012549 281.2584 250.4884 15.23667748  6335
1 43112U 18004C   18198.25000000  .00007311  00000-0  31000-4 0   449
2 43112  97.4038  82.6893 0012550 278.5317 334.9282 15.23682158  6486
1 43112U 18004C   18199.25000000  .00006861  00000-0  31000-4 0   450
2 43112  97.4041  83.6778 0012571 273.9553  61.2661 15.23697261  6636
1 43112U 18004C   18200.25000000  .00006520  00000-0  31000-4 0   466
2 43112  97.4042  84.6661 0012556 270.7368 146.3009 15.23710613  6785
1 43112U 18004C   18201.25000000  .00006306  00000-0  31000-4 0   470
2 43112  97.4043  85.6550 0012568 267.2798 231.6214 15.23723674  6939
1 43112U 18004C   18202.25000000  .00006230  00000-0  31000-4 0   488
2 43112  97.4046  86.6438 0012564 264.4547 316.3538 15.23735647  7085
1 43112U 18004C   18203.25000000  .00006299  00000-0  31000-4 0   495
2 43112  97.4050  87.6325 0012558 260.4174  42.3429 15.23748605  7231
1 43112U 18004C   18204.25000000  .00006509  00000-0  31000-4 0   502
2 43112  97.4053  88.6214 0012524 256.6838 128.0758 15.23760977  7388
1 43112U 18004C   18205.25000000  .00006849  00000-0  31000-4 0   511
2 43112  97.4053  89.6104 0012529 254.0472 212.7608 15.23774915  7537
1 43112U 18004C   18206.25000000  .00007301  00000-0  31000-4 0   527
2 43112  97.4052  90.5994 0012515 249.8114 299.0876 15.23788688  7687
1 43112U 18004C   18207.25000000  .00007842  00000-0  31000-4 0   539
2 43112  97.4052  91.5882 0012501 247.2151  23.8322 15.23802709  7839
1 43112U 18004C   18208.25000000  .00008442  00000-0  31000-4 0   548
2 43112  97.4054  92.5773 0012506 242.5088 110.7437 15.23818487  7982
1 43112U 18004C   18209.25000000  .00009072  00000-0  31000-4 0   550
2 43112  97.4058  93.5666 0012474 239.8128 195.6996 15.23837466  8134
1 43112U 18004C   18210.25000000  .00009696  00000-0  31000-4 0   565
2 43112  97.4058  94.5557 0012440 236.5076 281.3312 15.23855389  8288
1 43112U 18004C   18211.25000000  .00010282  00000-0  31000-4 0   570
2 43112  97.4057  95.5449 0012401 232.3804   7.8579 15.23875632  8434
1 43112U 18004C   18212.25000000  .00010799  00000-0  31000-4 0   585
2 43112  97.4063  96.5344 0012345 229.2811  93.4318 15.23897193  8580
1 43112U 18004C   18213.25000000  .00011219  00000-0  31000-4 0   595
2 43112  97.4063  97.5233 0012334 225.7465 179.5104 15.23919439  8736
1 43112U 18004C   18214.25000000  .00011519  00000-0  31000-4 0   601
2 43112  97.4062  98.5124 0012329 222.6600 265.2270 15.23941082  8888
1 43112U 18004C   18215.25000000  .00011685  00000-0  31000-4 0   617
2 43112  97.4065  99.5018 0012247 217.7638 352.8315 15.23964355  9038
1 43112U 18004C   18216.25000000  .00011706  00000-0  31000-4 0   623
2 43112  97.4064 100.4909 0012207 215.1375  78.2537 15.23987484  9183
1 43112U 18004C   18217.25000000  .00011582  00000-0  31000-4 0   637
2 43112  97.4067 101.4802 0012226 210.3546 165.9179 15.24010632  9333
1 43112U 18004C   18218.25000000  .00011320  00000-0  31000-4 0   649
2 43112  97.4070 102.4698 0012172 207.8195 251.4152 15.24034373  9488
1 43112U 18004C   18219.25000000  .00010933  00000-0  31000-4 0   650
2 43112  97.4071 103.4592 0012129 205.3081 336.9743 15.24056760  9638
1 43112U 18004C   18220.25000000  .00010444  00000-0  31000-4 0   660
2 43112  97.4071 104.4482 0012088 200.4156  64.9907 15.24078429  9782
1 43112U 18004C   18221.25000000  .00009878  00000-0  31000-4 0   671
2 43112  97.4074 105.4380 0012009 197.4266 151.1764 15.24098522  9936
1 43112U 18004C   18222.25000000  .00009266  00000-0  31000-4 0   684
2 43112  97.4075 106.4279 0011986 193.8592 238.0169 15.24117170 10083
1 43112U 18004C   18223.25000000  .00008643  00000-0  31000-4 0   694
2 43112  97.4075 107.4178 0011922 190.4664 324.7430 15.24135555 10233
1 43112U 18004C   18224.25000000  .00008041  00000-0  31000-4 0   709
2 43112  97.4079 108.4072 0011867 186.2601  52.3494 15.24151635 10380

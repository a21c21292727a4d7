1 43112U 18004C   18155.25000000  .00003033  00000-0  31000-4 0    12
2 43112  97.4001  40.2450 0010998  69.2469  26.3492 15.18296717    38
1 43112U 18004C   18156.25000000  .00003240  00000-0  31000-4 0    24
2 43112  97.4000  41.2248 0010972  65.5529  92.4302 15.18302869   187
1 43112U 18004C   18157.25000000  .00003433  00000-0  31000-4 0    30
2 43112  97.4000  42.2046 0011001  61.9186 158.4726 15.18308964   339
1 43112U 18004C   18158.25000000  .00003603  00000-0  31000-4 0    41
2 43112  97.4002  43.1844 0011052  58.3536 224.4697 15.18315210   481
1 43112U 18004C   18159.25000000  .00003741  00000-0  31000-4 0    56
2 43112  97.4002  44.1643 0011083  55.9570 289.3295 15.18323267   636
1 43112U 18004C   18160.25000000  .00003838  00000-0  31000-4 0    66
2 43112  97.4001  45.1443 0011104  50.7171 357.0572 15.18330129   780
1 43112U 18004C   18161.25000000  .00003890  00000-0  31000-4 0    76
2 43112  97.4001  46.1242 0011125  48.8052  61.4814 15.18337735   939
1 43112U 18004C   18162.25000000  .00003894  00000-0  31000-4 0    82
2 43112  97.4001  47.1045 0011186  44.4222 128.4087 15.18346473  1081
1 43112U 18004C   18163.25000000  .00003850  00000-0  31000-4 0    96
2 43112  97.4004  48.0844 0011237  41.0895 194.3139 15.18354307  1239
1 43112U 18004C   18164.25000000  .00003760  00000-0  31000-4 0   109
2 43112  97.4005  49.0646 0011247  38.4890 259.5118 15.18362076  1386
1 43112U 18004C   18165.25000000  .00003629  00000-0  31000-4 0   115
2 43112  97.4004  50.0448 0011319  33.7941 326.8351 15.18369750  1532
1 43112U 18004C   18166.25000000  .00003464  00000-0  31000-4 0   124
2 43112  97.4001  51.0246 0011308  30.4131  32.8620 15.18375924  1688
1 43112U 18004C   18167.25000000  .00003274  00000-0  31000-4 0   135
2 43112  97.4003  52.0046 0011346  26.3015  99.6533 15.18382897  1834
1 43112U 18004C   18168.25000000  .00003069  00000-0  31000-4 0   149
2 43112  97.4005  52.9847 0011385  23.9877 164.6674 15.18389420  1980
1 43112U 18004C   18169.25000000  .00002861  00000-0  31000-4 0   150
2 43112  97.4005  53.9649 0011476  19.8632 231.5107 15.18394973  2137
1 43112U 18004C   18170.25000000  .00002660  00000-0  31000-4 0   160
2 43112  97.4007  54.9453 0011512  16.7096 297.4050 15.18400677  2287
1 43112U 18004C   18171.25000000  .00002478  00000-0  31000-4 0   179
2 43112  97.4004  55.9256 0011541  12.9609   3.9173 15.18406195  2430
1 43112U 18004C   18172.25000000  .00002324  00000-0  31000-4 0   181
2 43112  97.4007  56.9057 0011585   8.7250  70.9334 15.18410366  2580
1 43112U 18004C   18173.25000000  .00002208  00000-0  31000-4 0   194
2 43112  97.4009  57.8854 0011649   5.9329 136.5243 15.18415237  2731
1 43112U 18004C   18174.25000000  .00002134  00000-0  31000-4 0   205
2 43112  97.4013  58.8655 0011729   2.9686 202.3011 15.18419499  2883
1 43112U 18004C   18175.25000000  .00002108  00000-0  31000-4 0   218
2 43112  97.4011  59.8460 0011772 359.4638 268.6336 15.18423619  3033
1 43112U 18004C   18176.25000000  .00002130  00000-0  31000-4 0   225
2 43112  97.4013  60.8261 0011817 356.1912 334.7540 15.18428093  3184
1 43112U 18004C   18177.25000000  .00002200  00000-0  31000-4 0   235
2 43112  97.4014  61.8063 0011910 352.5656  41.2340 15.18432611  3331
1 43112U 18004C   18178.25000000  .00002314  00000-0  31000-4 0   243
2 43112  97.4014  62.7867 0011934 348.6342 108.0438 15.18437232  3487
1 43112U 18004C   18179.25000000  .00002466  00000-0  31000-4 0   253
2 43112  97.4015  63.7673 0012015 345.6436 173.9266 15.18441896  3634
1 43112U 18004C   18180.25000000  .00002647  00000-0  31000-4 0   267
2 43112  97.4016  64.7477 0012035 341.5118 240.9615 15.18447458  3781
1 43112U 18004C   18181.25000000  .00002848  00000-0  31000-4 0   272
2 43112  97.4018  65.7279 0012063 339.2972 306.1042 15.18452985  3934
1 43112U 18004C   18182.25000000  .00003059  00000-0  31000-4 0   289
2 43112  97.4019  66.7084 0012067 335.9594  12.3895 15.18459534  4083
1 43112U 18004C   18183.25000000  .00003267  00000-0  31000-4 0   292
2 43112  97.4018  67.6883 0012153 332.6761  78.6481 15.18465169  4239
1 43112U 18004C   18184.25000000  .00003462  00000-0  31000-4 0   302
2 43112  97.4019  68.6691 0012214 327.9584 146.3549 15.18471649  4380
1 43112U 18004C   18185.25000000  .00003634  00000-0  31000-4 0   315
2 43112  97.4024  69.6494 0012240 324.0004 213.3304 15.18479223  4539
1 43112U 18004C   18186.25000000  .00003772  00000-0  31000-4 0   320
2 43112  97.4022  70.6301 0012282 321.0008 279.3768 15.18485101  4687
1 43112U 18004C   18187.25000000  .00003870  00000-0  31000-4 0   331
2 43112  97.4024  71.6100 0012329 318.2490 345.2030 15.18491775  4838
1 43112U 18004C   18188.25000000  .00003923  00000-0  31000-4 0   342
2 43112  97.4024  72.5905 0012364 312.6468  53.9062 15.18500489  4980
1 43112U 18004C   18189.25000000  .00003927  00000-0  31000-4 0   358
2 43112  97.4026  73.5714 0012385 310.0908 119.5890 15.18508040  5132
1 43112U 18004C   18190.25000000  .00003882  00000-0  31000-4 0   361
2 43112  97.4029  74.5523 0012442 307.6078 185.2245 15.18516129  5285
1 43112U 18004C   18191.25000000  .00003791  00000-0  31000-4 0   372
2 43112  97.4030  75.5327 0012461 303.3350 252.6783 15.18524301  5431
1 43112U 18004C   18192.25000000  .00003659  00000-0  31000-4 0   387
2 43112  97.4031  76.5127 0012525 299.1688 320.0563 15.18531562  5587
1 43112U 18004C   18193.25000000  .00003493  00000-0  31000-4 0   395
2 43112  97.4032  77.4933 0012507 296.3503  26.1125 15.18539892  5737
1 43112U 18004C   18194.25000000  .00003301  00000-0  31000-4 0   406
2 43112  97.4034  78.4749 0012537 292.5186  93.2071 15.18545935  5889
1 43112U 18004C   18195.25000000  .00003095  00000-0  31000-4 0   418
2 43112  97.4037  79.4555 0012582 289.9297 159.0823 15.18551886  6037
1 43112U 18004C   18196.25000000  .00002885  00000-0  31000-4 0   426
2 43112  97.4040  80.4364 0012545 285.1822 227.1375 15.18558647  6189
1 43112U 18004C   18197.25000000  .00002682  00000-0  31000-4 0   433
2 43112  97.4040  81.4169 0012503 282.7779 292.8703 15.18563778  6333
1 43112U 18004C   18198.25000000  .00002499  00000-0  31000-4 0   441
2 43112  97.4040  82.3978 0012545 279.6688 359.3274 15.18568937  6481
1 43112U 18004C   18199.25000000  .00002344  00000-0  31000-4 0   452
2 43112  97.4041  83.3789 0012538 274.8882  67.4763 15.18574680  6637
1 43112U 18004C   18200.25000000  .00002226  00000-0  31000-4 0   465
2 43112  97.4042  84.3597 0012506 271.9479 133.7987 15.18579009  6782
1 43112U 18004C   18201.25000000  .00002152  00000-0  31000-4 0   475
2 43112  97.4044  85.3406 0012536 268.2114 200.9363 15.18583122  6935
1 43112U 18004C   18202.25000000  .00002126  00000-0  31000-4 0   488
2 43112  97.4045  86.3217 0012544 265.3689 267.1942 15.18587484  7081
1 43112U 18004C   18203.25000000  .00002148  00000-0  31000-4 0   494
2 43112  97.4045  87.3030 0012528 261.1389 334.8550 15.18591925  7237
1 43112U 18004C   18204.25000000  .00002219  00000-0  31000-4 0   506
2 43112  97.4047  88.2843 0012532 258.2774  41.1603 15.18595978  7386
1 43112U 18004C   18205.25000000  .00002334  00000-0  31000-4 0   516
2 43112  97.4049  89.2650 0012538 253.9702 108.9313 15.18599727  7537
1 43112U 18004C   18206.25000000  .00002487  00000-0  31000-4 0   527
2 43112  97.4053  90.2457 0012537 251.1331 175.2475 15.18605168  7685
1 43112U 18004C   18207.25000000  .00002669  00000-0  31000-4 0   531
2 43112  97.4052  91.2265 0012502 248.4576 241.4202 15.18609857  7834
1 43112U 18004C   18208.25000000  .00002872  00000-0  31000-4 0   549
2 43112  97.4051  92.2077 0012499 244.7848 308.6116 15.18614773  7980
1 43112U 18004C   18209.25000000  .00003085  00000-0  31000-4 0   558
2 43112  97.4053  93.1892 0012503 239.6103  17.3219 15.18621424  8137
1 43112U 18004C   18210.25000000  .00003295  00000-0  31000-4 0   564
2 43112  97.4056  94.1702 0012484 237.7205  82.7696 15.18628131  8284
1 43112U 18004C   18211.25000000  .00003492  00000-0  31000-4 0   575
2 43112  97.4056  95.1511 0012468 233.4925 150.5788 15.18634452  8433
1 43112U 18004C   18212.25000000  .00003664  00000-0  31000-4 0   588
2 43112  97.4056  96.1329 0012477 229.6933 217.9828 15.18640848  8582
1 43112U 18004C   18213.25000000  .00003804  00000-0  31000-4 0   596
2 43112  97.4054  97.1139 0012409 226.2583 285.0537 15.18649329  8732
1 43112U 18004C   18214.25000000  .00003903  00000-0  31000-4 0   609
2 43112  97.4062  98.0949 0012362 223.9307 351.0452 15.18656804  8888
1 43112U 18004C   18215.25000000  .00003956  00000-0  31000-4 0   619
2 43112  97.4066  99.0764 0012337 219.7707  58.8897 15.18665436  9031
1 43112U 18004C   18216.25000000  .00003960  00000-0  31000-4 0   626
2 43112  97.4065 100.0575 0012270 216.5819 125.7958 15.18673289  9181
1 43112U 18004C   18217.25000000  .00003915  00000-0  31000-4 0   638
2 43112  97.4064 101.0391 0012222 213.0979 193.0316 15.18680833  9339
1 43112U 18004C   18218.25000000  .00003824  00000-0  31000-4 0   649
2 43112  97.4068 102.0207 0012192 208.7659 261.1364 15.18688754  9488
1 43112U 18004C   18219.25000000  .00003690  00000-0  31000-4 0   652
2 43112  97.4068 103.0021 0012133 205.6498 328.0541 15.18695553  9637
1 43112U 18004C   18220.25000000  .00003522  00000-0  31000-4 0   669
2 43112  97.4069 103.9833 0012039 201.9877  35.5447 15.18702633  9782
1 43112U 18004C   18221.25000000  .00003329  00000-0  31000-4 0   676
2 43112  97.4071 104.9650 0012004 198.9041 102.4784 15.18709877  9935
1 43112U 18004C   18222.25000000  .00003121  00000-0  31000-4 0   688
2 43112  97.4075 105.9466 0011988 195.7746 169.4877 15.18715559 10080
1 43112U 18004C   18223.25000000  .00002909  00000-0  31000-4 0   693
2 43112  97.4078 106.9279 0011958 191.5783 237.5824 15.18722296 10230
1 43112U 18004C   18224.25000000  .00002705  00000-0  31000-4 0   700
2 43112  97.4077 107.9098 0011878 188.9400 304.1410 15.18727650 10383
1 43112U 18004C   18225.25000000  .00002520  00000-0  31000-4 0   717
2 43112  97.4075 108.8906 0011764 184.1700  12.8503 15.18733481 10536
1 43112U 18004C   18226.25000000  .00002364  00000-0  31000-4 0   725
2 43112  97.4078 109.8722 0011752 182.0122  78.9677 15.18738034 10688
1 43112U 18004C   18227.25000000  .00002245  00000-0  31000-4 0   735
2 43112  97.4079 110.8544 0011747 178.5144 146.4433 15.18742053 10835
1 43112U 18004C   18228.25000000  .00002171  00000-0  31000-4 0   745
2 43112  97.4078 111.8361 0011685 174.4909 214.4592 15.18747176 10986
1 43112U 18004C   18229.25000000  .00002144  00000-0  31000-4 0   757
2 43112  97.4081 112.8172 0011628 170.9187 282.0379 15.18751118 11130
1 43112U 18004C   18230.25000000  .00002167  00000-0  31000-4 0   765
2 43112  97.4085 113.7987 0011594 167.4882 349.4884 15.18755110 11284
1 43112U 18004C   18231.25000000  .00002238  00000-0  31000-4 0   776
2 43112  97.4085 114.7800 0011532 163.9239  57.0916 15.18760317 11438
1 43112U 18004C   18232.25000000  .00002354  00000-0  31000-4 0   787
2 43112  97.4086 115.7619 0011479 160.6289 124.4424 15.18763663 11583
1 43112U 18004C   18233.25000000  .00002508  00000-0  31000-4 0   790
2 43112  97.4084 116.7440 0011433 156.2811 192.8584 15.18768590 11733
1 43112U 18004C   18234.25000000  .00002692  00000-0  31000-4 0   807
2 43112  97.4083 117.7254 0011388 153.5237 259.7064 15.18774708 11887
1 43112U 18004C   18235.25000000  .00002897  00000-0  31000-4 0   816
2 43112  97.4085 118.7070 0011357 149.5792 327.7593 15.18780453 12038
1 43112U 18004C   18236.25000000  .00003111  00000-0  31000-4 0   828
2 43112  97.4086 119.6891 0011327 145.4681  36.0010 15.18786559 12182
1 43112U 18004C   18237.25000000  .00003323  00000-0  31000-4 0   835
2 43112  97.4089 120.6708 0011286 142.5495 103.0746 15.18793062 12334
1 43112U 18004C   18238.25000000  .00003521  00000-0  31000-4 0   847
2 43112  97.4086 121.6527 0011260 139.3226 170.4780 15.18799139 12482
1 43112U 18004C   18239.25000000  .00003696  00000-0  31000-4 0   852
2 43112  97.4086 122.6348 0011238 136.2923 237.7067 15.18806482 12631
1 43112U 18004C   18240.25000000  .00003837  00000-0  31000-4 0   862
2 43112  97.4086 123.6164 0011163 133.4291 304.7973 15.18814641 12785
1 43112U 18004C   18241.25000000  .00003936  00000-0  31000-4 0   874
2 43112  97.4090 124.5980 0011127 128.9639  13.5166 15.18822644 12939
1 43112U 18004C   18242.25000000  .00003990  00000-0  31000-4 0   886
2 43112  97.4089 125.5803 0011116 125.4541  81.3109 15.18829822 13086
1 43112U 18004C   18243.25000000  .00003994  00000-0  31000-4 0   892
2 43112  97.4089 126.5617 0011107 122.3164 148.7554 15.18838874 13233
1 43112U 18004C   18244.25000000  .00003949  00000-0  31000-4 0   905
2 43112  97.4089 127.5433 0011040 118.7193 216.6991 15.18844823 13384
1 43112U 18004C   18245.25000000  .00003856  00000-0  31000-4 0   914
2 43112  97.4088 128.5253 0011030 114.8668 284.9190 15.18853552 13532
1 43112U 18004C   18246.25000000  .00003722  00000-0  31000-4 0   928
2 43112  97.4087 129.5070 0011028 111.7596 352.4240 15.18860951 13686
1 43112U 18004C   18247.25000000  .00003553  00000-0  31000-4 0   932
2 43112  97.4090 130.4895 0011031 107.2477  61.3607 15.18867631 13830
1 43112U 18004C   18248.25000000  .00003358  00000-0  31000-4 0   947
2 43112  97.4087 131.4712 0011010 105.0352 128.0228 15.18875108 13984
1 43112U 18004C   18249.25000000  .00003148  00000-0  31000-4 0   956
2 43112  97.4088 132.4536 0010979 101.3383 196.1955 15.18882081 14135
1 43112U 18004C   18250.25000000  .00002934  00000-0  31000-4 0   961
2 43112  97.4086 133.4358 0010936  97.1536 264.8765 15.18888222 14282
1 43112U 18004C   18251.25000000  .00002728  00000-0  31000-4 0   974
2 43112  97.4087 134.4177 0010936  93.8401 332.7019 15.18893125 14439
1 43112U 18004C   18252.25000000  .00002542  00000-0  31000-4 0   980
2 43112  97.4084 135.3991 0010962  90.2925  40.7830 15.18898813 14583

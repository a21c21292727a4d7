1 43111U 18004C   18155.50000000  .00003429  00000-0  31000-4 0    18
2 43111  97.4001  40.4915 0011059  68.6420 216.1179 15.20283428    77
1 43111U 18004C   18156.50000000  .00003655  00000-0  31000-4 0    21
2 43111  97.4003  41.4746 0011067  64.9369 289.3572 15.20290176   226
1 43111U 18004C   18157.50000000  .00003863  00000-0  31000-4 0    34
2 43111  97.4003  42.4574 0011057  61.9363   1.9138 15.20298297   370
1 43111U 18004C   18158.50000000  .00004041  00000-0  31000-4 0    45
2 43111  97.4002  43.4401 0011065  57.9491  75.4891 15.20306990   524
1 43111U 18004C   18159.50000000  .00004181  00000-0  31000-4 0    52
2 43111  97.4002  44.4231 0011086  54.6675 148.3793 15.20314818   672
1 43111U 18004C   18160.50000000  .00004275  00000-0  31000-4 0    69
2 43111  97.4001  45.4062 0011120  50.8195 221.8726 15.20323265   824
1 43111U 18004C   18161.50000000  .00004317  00000-0  31000-4 0    78
2 43111  97.4001  46.3887 0011146  48.0348 294.3363 15.20331360   979
1 43111U 18004C   18162.50000000  .00004305  00000-0  31000-4 0    87
2 43111  97.4002  47.3717 0011140  43.9420   8.1363 15.20339898  1125
1 43111U 18004C   18163.50000000  .00004241  00000-0  31000-4 0    98
2 43111  97.4000  48.3548 0011167  40.5009  81.3153 15.20347497  1271
1 43111U 18004C   18164.50000000  .00004127  00000-0  31000-4 0   104
2 43111  97.4000  49.3377 0011254  36.2301 155.3538 15.20355848  1421
1 43111U 18004C   18165.50000000  .00003969  00000-0  31000-4 0   119
2 43111  97.4002  50.3207 0011352  33.6336 227.7472 15.20363864  1579
1 43111U 18004C   18166.50000000  .00003777  00000-0  31000-4 0   128
2 43111  97.4004  51.3040 0011375  29.7027 301.5088 15.20371624  1729
1 43111U 18004C   18167.50000000  .00003561  00000-0  31000-4 0   131
2 43111  97.4005  52.2871 0011429  24.3346  16.7319 15.20379577  1870
1 43111U 18004C   18168.50000000  .00003331  00000-0  31000-4 0   148
2 43111  97.4004  53.2703 0011476  23.2809  87.6638 15.20386468  2024
1 43111U 18004C   18169.50000000  .00003102  00000-0  31000-4 0   156
2 43111  97.4006  54.2532 0011503  19.4639 161.3842 15.20392817  2174
1 43111U 18004C   18170.50000000  .00002885  00000-0  31000-4 0   166
2 43111  97.4009  55.2371 0011553  15.9203 234.8524 15.20399190  2323
1 43111U 18004C   18171.50000000  .00002691  00000-0  31000-4 0   173
2 43111  97.4010  56.2199 0011573  11.7478 308.9715 15.20405135  2472
1 43111U 18004C   18172.50000000  .00002533  00000-0  31000-4 0   180
2 43111  97.4008  57.2030 0011648   8.1103  22.5741 15.20410223  2621
1 43111U 18004C   18173.50000000  .00002417  00000-0  31000-4 0   193
2 43111  97.4007  58.1868 0011715   5.0152  95.6554 15.20414946  2779
1 43111U 18004C   18174.50000000  .00002351  00000-0  31000-4 0   203
2 43111  97.4007  59.1698 0011756   0.5088 170.1641 15.20420113  2920
1 43111U 18004C   18175.50000000  .00002338  00000-0  31000-4 0   210
2 43111  97.4010  60.1529 0011825 358.3376 242.3575 15.20423669  3074
1 43111U 18004C   18176.50000000  .00002379  00000-0  31000-4 0   227
2 43111  97.4011  61.1360 0011885 355.3417 315.3930 15.20428743  3229
1 43111U 18004C   18177.50000000  .00002472  00000-0  31000-4 0   233
2 43111  97.4014  62.1194 0011875 351.4353  29.3507 15.20433029  3374
1 43111U 18004C   18178.50000000  .00002611  00000-0  31000-4 0   240
2 43111  97.4015  63.1025 0011958 347.6285 103.2324 15.20439422  3521
1 43111U 18004C   18179.50000000  .00002790  00000-0  31000-4 0   250
2 43111  97.4015  64.0857 0011978 344.9200 176.0293 15.20444463  3673
1 43111U 18004C   18180.50000000  .00002999  00000-0  31000-4 0   264
2 43111  97.4019  65.0691 0012041 340.2973 250.7631 15.20449655  3823
1 43111U 18004C   18181.50000000  .00003227  00000-0  31000-4 0   271
2 43111  97.4019  66.0527 0012106 336.9256 324.2691 15.20455122  3975
1 43111U 18004C   18182.50000000  .00003461  00000-0  31000-4 0   283
2 43111  97.4018  67.0361 0012191 332.7545  38.5915 15.20462350  4123
1 43111U 18004C   18183.50000000  .00003689  00000-0  31000-4 0   297
2 43111  97.4020  68.0193 0012209 331.2103 110.3158 15.20469643  4270
1 43111U 18004C   18184.50000000  .00003899  00000-0  31000-4 0   303
2 43111  97.4021  69.0027 0012208 326.0335 185.7025 15.20477096  4423
1 43111U 18004C   18185.50000000  .00004079  00000-0  31000-4 0   316
2 43111  97.4023  69.9862 0012184 323.4074 258.5635 15.20484970  4576
1 43111U 18004C   18186.50000000  .00004220  00000-0  31000-4 0   326
2 43111  97.4023  70.9698 0012264 319.9609 332.2717 15.20494203  4726
1 43111U 18004C   18187.50000000  .00004318  00000-0  31000-4 0   336
2 43111  97.4026  71.9535 0012298 316.3786  46.1776 15.20520141  4877
1 43111U 18004C   18188.50000000  .00004365  00000-0  31000-4 0   340
2 43111  97.4024  72.9374 0012382 312.0131 120.9612 15.20546284  5022
1 43111U 18004C   18189.50000000  .00004357  00000-0  31000-4 0   353
2 43111  97.4023  73.9209 0012356 308.8592 194.6235 15.20573447  5170
1 43111U 18004C   18190.50000000  .00004295  00000-0  31000-4 0   367
2 43111  97.4025  74.9046 0012397 306.4355 267.6480 15.20598719  5327
1 43111U 18004C   18191.50000000  .00004184  00000-0  31000-4 0   376
2 43111  97.4028  75.8887 0012469 302.3774 342.4042 15.20624295  5474
1 43111U 18004C   18192.50000000  .00004027  00000-0  31000-4 0   384
2 43111  97.4031  76.8720 0012512 298.4857  57.0834 15.20648583  5622
1 43111U 18004C   18193.50000000  .00003836  00000-0  31000-4 0   393
2 43111  97.4031  77.8562 0012518 294.9668 131.4786 15.20672244  5774
1 43111U 18004C   18194.50000000  .00003619  00000-0  31000-4 0   405
2 43111  97.4034  78.8398 0012540 292.1253 205.2797 15.20694156  5925
1 43111U 18004C   18195.50000000  .00003388  00000-0  31000-4 0   410
2 43111  97.4033  79.8239 0012522 288.6076 279.8331 15.20715658  6071
1 43111U 18004C   18196.50000000  .00003211  00000-0  31000-4 0   427
2 43111  97.4034  80.8086 0012520 284.9244 355.5243 15.21067175  6224
1 43111U 18004C   18197.50000000  .00002988  00000-0  31000-4 0   439
2 43111  97.4036  81.7929 0012537 280.3069  72.5135 15.21086212  6370
1 43111U 18004C   18198.50000000  .00002790  00000-0  31000-4 0   442
2 43111  97.4041  82.7776 0012551 277.3257 147.9320 15.21103317  6524
1 43111U 18004C   18199.50000000  .00002627  00000-0  31000-4 0   453
2 43111  97.4041  83.7620 0012568 274.3552 223.3946 15.21118948  6671
1 43111U 18004C   18200.50000000  .00002508  00000-0  31000-4 0   465
2 43111  97.4040  84.7469 0012587 270.7453 299.5572 15.21134746  6824
1 43111U 18004C   18201.50000000  .00002441  00000-0  31000-4 0   473
2 43111  97.4043  85.7316 0012561 267.5827  15.3241 15.21148501  6977
1 43111U 18004C   18202.50000000  .00002429  00000-0  31000-4 0   481
2 43111  97.4046  86.7167 0012599 263.3596  92.2076 15.21164197  7120
1 43111U 18004C   18203.50000000  .00002472  00000-0  31000-4 0   491
2 43111  97.4046  87.7014 0012561 260.5542 167.7274 15.21178657  7271
1 43111U 18004C   18204.50000000  .00002570  00000-0  31000-4 0   503
2 43111  97.4048  88.6864 0012541 257.1231 243.9255 15.21193583  7429
1 43111U 18004C   18205.50000000  .00002717  00000-0  31000-4 0   518
2 43111  97.4052  89.6713 0012492 253.2396 320.6299 15.21208510  7576
1 43111U 18004C   18206.50000000  .00002905  00000-0  31000-4 0   529
2 43111  97.4054  90.6563 0012537 249.2107  37.5406 15.21225884  7722
1 43111U 18004C   18207.50000000  .00003124  00000-0  31000-4 0   535
2 43111  97.4055  91.6417 0012506 246.8296 112.8628 15.21243844  7875
1 43111U 18004C   18208.50000000  .00003363  00000-0  31000-4 0   542
2 43111  97.4054  92.6265 0012504 243.2440 189.4591 15.21263475  8025
1 43111U 18004C   18209.50000000  .00003610  00000-0  31000-4 0   559
2 43111  97.4058  93.6118 0012492 239.6158 266.1663 15.21283627  8178
1 43111U 18004C   18210.50000000  .00003851  00000-0  31000-4 0   569
2 43111  97.4060  94.5967 0012431 235.7462 343.1965 15.21306687  8321
1 43111U 18004C   18211.50000000  .00004073  00000-0  31000-4 0   578
2 43111  97.4060  95.5820 0012362 231.3691  60.8196 15.21330397  8479
1 43111U 18004C   18212.50000000  .00004265  00000-0  31000-4 0   583
2 43111  97.4061  96.5679 0012347 228.2063 137.3145 15.21355607  8626
1 43111U 18004C   18213.50000000  .00004417  00000-0  31000-4 0   594
2 43111  97.4064  97.5530 0012298 224.3190 214.6211 15.21381447  8779
1 43111U 18004C   18214.50000000  .00004520  00000-0  31000-4 0   602
2 43111  97.4061  98.5384 0012248 222.4729 289.9828 15.21408006  8923
1 43111U 18004C   18215.50000000  .00004569  00000-0  31000-4 0   617
2 43111  97.4062  99.5241 0012256 219.1990   6.8739 15.21435318  9079
1 43111U 18004C   18216.50000000  .00004561  00000-0  31000-4 0   621
2 43111  97.4064 100.5091 0012233 214.3846  85.3980 15.21463615  9227
1 43111U 18004C   18217.50000000  .00004497  00000-0  31000-4 0   631
2 43111  97.4066 101.4949 0012170 210.9029 162.6947 15.21490393  9377
1 43111U 18004C   18218.50000000  .00004380  00000-0  31000-4 0   644
2 43111  97.4069 102.4809 0012146 207.1381 240.3696 15.21517120  9528
1 43111U 18004C   18219.50000000  .00004217  00000-0  31000-4 0   655
2 43111  97.4070 103.4665 0012113 203.9389 317.5731 15.21543163  9676
1 43111U 18004C   18220.50000000  .00004016  00000-0  31000-4 0   665
2 43111  97.4070 104.4525 0012071 201.9021  33.6987 15.21566929  9827
1 43111U 18004C   18221.50000000  .00003789  00000-0  31000-4 0   673
2 43111  97.4070 105.4381 0012045 198.0663 111.7206 15.21591323  9971
1 43111U 18004C   18222.50000000  .00003545  00000-0  31000-4 0   685
2 43111  97.4072 106.4241 0011957 192.8792 191.1409 15.21598457 10126
1 43111U 18004C   18223.50000000  .00003301  00000-0  31000-4 0   697
2 43111  97.4074 107.4093 0011915 190.5503 267.7325 15.21605446 10273
1 43111U 18004C   18224.50000000  .00003070  00000-0  31000-4 0   703
2 43111  97.4076 108.3950 0011844 186.4552 346.1142 15.21613383 10421
1 43111U 18004C   18225.50000000  .00002864  00000-0  31000-4 0   715
2 43111  97.4078 109.3811 0011777 183.6400  63.2413 15.21619497 10572
1 43111U 18004C   18226.50000000  .00002696  00000-0  31000-4 0   720
2 43111  97.4077 110.3669 0011754 180.3265 140.8823 15.21623605 10722
1 43111U 18004C   18227.50000000  .00002573  00000-0  31000-4 0   736
2 43111  97.4079 111.3531 0011660 176.2450 219.3105 15.21628687 10875
1 43111U 18004C   18228.50000000  .00002502  00000-0  31000-4 0   740
2 43111  97.4078 112.3391 0011657 172.9069 297.0148 15.21633960 11022
1 43111U 18004C   18229.50000000  .00002489  00000-0  31000-4 0   756
2 43111  97.4081 113.3250 0011590 168.8814  15.4247 15.21638874 11176
1 43111U 18004C   18230.50000000  .00002532  00000-0  31000-4 0   768
2 43111  97.4078 114.3111 0011537 166.3146  92.3978 15.21644150 11327
1 43111U 18004C   18231.50000000  .00002631  00000-0  31000-4 0   770
2 43111  97.4082 115.2975 0011519 162.2044 170.9274 15.21648488 11478
1 43111U 18004C   18232.50000000  .00002780  00000-0  31000-4 0   787
2 43111  97.4083 116.2833 0011484 158.0036 249.5653 15.21653495 11623
1 43111U 18004C   18233.50000000  .00002970  00000-0  31000-4 0   790
2 43111  97.4084 117.2695 0011421 155.0608 326.9681 15.21659220 11773
1 43111U 18004C   18234.50000000  .00003193  00000-0  31000-4 0   801
2 43111  97.4087 118.2552 0011379 152.1154  44.4007 15.21666423 11929
1 43111U 18004C   18235.50000000  .00003435  00000-0  31000-4 0   812
2 43111  97.4087 119.2417 0011347 149.1822 121.8396 15.21673406 12070
1 43111U 18004C   18236.50000000  .00003684  00000-0  31000-4 0   820
2 43111  97.4088 120.2276 0011300 143.0146 202.5359 15.21680092 12229
1 43111U 18004C   18237.50000000  .00003927  00000-0  31000-4 0   832
2 43111  97.4086 121.2138 0011256 140.9523 279.1512 15.21687375 12378
1 43111U 18004C   18238.50000000  .00004150  00000-0  31000-4 0   843
2 43111  97.4086 122.2002 0011213 136.9563 357.7314 15.21695781 12521
1 43111U 18004C   18239.50000000  .00004342  00000-0  31000-4 0   858
2 43111  97.4087 123.1865 0011153 134.4897  74.8146 15.21703697 12677
1 43111U 18004C   18240.50000000  .00004493  00000-0  31000-4 0   868
2 43111  97.4083 124.1724 0011133 130.4342 153.5115 15.21712402 12829
1 43111U 18004C   18241.50000000  .00004593  00000-0  31000-4 0   871
2 43111  97.4085 125.1583 0011080 127.4449 231.1757 15.21721534 12977
1 43111U 18004C   18242.50000000  .00004638  00000-0  31000-4 0   883
2 43111  97.4088 126.1441 0011074 122.8143 310.5154 15.21731301 13121
1 43111U 18004C   18243.50000000  .00004626  00000-0  31000-4 0   892
2 43111  97.4085 127.1300 0011066 120.0156  28.0591 15.21739838 13273
1 43111U 18004C   18244.50000000  .00004557  00000-0  31000-4 0   908
2 43111  97.4087 128.1171 0011023 115.6959 107.1545 15.21748429 13427
1 43111U 18004C   18245.50000000  .00004435  00000-0  31000-4 0   915
2 43111  97.4086 129.1036 0011041 113.5434 184.1112 15.21758479 13579
1 43111U 18004C   18246.50000000  .00004266  00000-0  31000-4 0   929
2 43111  97.4085 130.0897 0011038 109.3997 263.0995 15.21767728 13727
1 43111U 18004C   18247.50000000  .00004059  00000-0  31000-4 0   931
2 43111  97.4088 131.0762 0011042 106.3917 340.9732 15.21776147 13871
1 43111U 18004C   18248.50000000  .00003827  00000-0  31000-4 0   945
2 43111  97.4088 132.0625 0011016 102.7771  59.4896 15.21783872 14023
1 43111U 18004C   18249.50000000  .00003580  00000-0  31000-4 0   953
2 43111  97.4091 133.0487 0011023  99.7005 137.4972 15.21791541 14177
1 43111U 18004C   18250.50000000  .00003334  00000-0  31000-4 0   963
2 43111  97.4092 134.0354 0010993  95.4404 216.7088 15.21798983 14326
1 43111U 18004C   18251.50000000  .00003101  00000-0  31000-4 0   977
2 43111  97.4091 135.0216 0010961  91.6814 295.4415 15.21805233 14472
1 43111U 18004C   18252.50000000  .00002893  00000-0  31000-4 0   986
2 43111  97.4092 136.0079 0010925  87.9101  14.2166 15.21811407 14625

1 43111U 18004C   18155.50000000  .00003429  00000-0  31000-4 0    18
2 43111  97.4001  40.4915 0011059  68.6420 216.1179 15.20283428    77
1 43111U 18004C   18156.50000000  .00003655  00000-0  31000-4 0    21
2 43111  97.4003  41.4746 0011067  64.9369 289.3572 15.20290176   226
1 43111U 18004C   18157.50000000  .00003863  00000-0  31000-4 0    34
2 43111  97.4003  42.4574 0011057  61.9363   1.9138 15.20298297   370
1 43111U 18004C   18158.50000000  .00004041  00000-0  31000-4 0    45
2 43111  97.4002  43.4401 0011065  57.9491  75.4891 15.20306990   524
1 43111U 18004C   18159.50000000  .00004181  00000-0  31000-4 0    52
2 43111  97.4002  44.4231 0011086  54.6675 148.3793 15.20314818   672
1 43111U 18004C   18160.50000000  .00004275  00000-0  31000-4 0    69
2 43111  97.4001  45.4062 0011120  50.8195 221.8726 15.20323265   824
1 43111U 18004C   18161.50000000  .00004317  00000-0  31000-4 0    78
2 43111  97.4001  46.3887 0011146  48.0348 294.3363 15.20331360   979
1 43111U 18004C   18162.50000000  .00004305  00000-0  31000-4 0    87
2 43111  97.4002  47.3717 0011140  43.9420   8.1363 15.20339898  1125
1 43111U 18004C   18163.50000000  .00004241  00000-0  31000-4 0    98
2 43111  97.4000  48.3548 0011167  40.5009  81.3153 15.20347497  1271
1 43111U 18004C   18164.50000000  .00004127  00000-0  31000-4 0   104
2 43111  97.4000  49.3377 0011254  36.2301 155.3538 15.20355848  1421
1 43111U 18004C   18165.50000000  .00003969  00000-0  31000-4 0   119
2 43111  97.4002  50.3207 0011352  33.6336 227.7472 15.20363864  1579
1 43111U 18004C   18166.50000000  .00003777  00000-0  31000-4 0   128
2 43111  97.4004  51.3040 0011375  29.7027 301.5088 15.20371624  1729
1 43111U 18004C   18167.50000000  .00003561  00000-0  31000-4 0   131
2 43111  97.4005  52.2871 0011429  24.3346  16.7319 15.20379577  1870
1 43111U 18004C   18168.50000000  .00003331  00000-0  31000-4 0   148
2 43111  97.4004  53.2703 0011476  23.2809  87.6638 15.20386468  2024
1 43111U 18004C   18169.50000000  .00003102  00000-0  31000-4 0   156
2 43111  97.4006  54.2532 0011503  19.4639 161.3842 15.20392817  2174
1 43111U 18004C   18170.50000000  .00002885  00000-0  31000-4 0   166
2 43111  97.4009  55.2371 0011553  15.9203 234.8524 15.20399190  2323
1 43111U 18004C   18171.50000000  .00002691  00000-0  31000-4 0   173
2 43111  97.4010  56.2199 0011573  11.7478 308.9715 15.20405135  2472
1 43111U 18004C   18172.50000000  .00002533  00000-0  31000-4 0   180
2 43111  97.4008  57.2030 0011648   8.1103  22.5741 15.20410223  2621
1 43111U 18004C   18173.50000000  .00002417  00000-0  31000-4 0   193
2 43111  97.4007  58.1868 0011715   5.0152  95.6554 15.20414946  2779
1 43111U 18004C   18174.50000000  .00002351  00000-0  31000-4 0   203
2 43111  97.4007  59.1698 0011756   0.5088 170.1641 15.20420113  2920
1 43111U 18004C   18175.50000000  .00002338  00000-0  31000-4 0   210
2 43111  97.4010  60.1529 0011825 358.3376 242.3575 15.20423669  3074
1 43111U 18004C   18176.50000000  .00002379  00000-0  31000-4 0   227
2 43111  97.4011  61.1360 0011885 355.3417 315.3930 15.20428743  3229
1 43111U 18004C   18177.50000000  .00002472  00000-0  31000-4 0   233
2 43111  97.4014  62.1194 0011875 351.4353  29.3507 15.20433029  3374
1 43111U 18004C   18178.50000000  .00002611  00000-0  31000-4 0   240
2 43111  97.4015  63.1025 0011958 347.6285 103.2324 15.20439422  3521
1 43111U 18004C   18179.50000000  .00002790  00000-0  31000-4 0   250
2 43111  97.4015  64.0857 0011978 344.9200 176.0293 15.20444463  3673
1 43111U 18004C   18180.50000000  .00002999  00000-0  31000-4 0   264
2 43111  97.4019  65.0691 0012041 340.2973 250.7631 15.20449655  3823
1 43111U 18004C   18181.50000000  .00003227  00000-0  31000-4 0   271
2 43111  97.4019  66.0527 0012106 336.9256 324.2691 15.20455122  3975
1 43111U 18004C   18182.50000000  .00003461  00000-0  31000-4 0   283
2 43111  97.4018  67.0361 0012191 332.7545  38.5915 15.20462350  4123
1 43111U 18004C   18183.50000000  .00003689  00000-0  31000-4 0   297
2 43111  97.4020  68.0193 0012209 331.2103 110.3158 15.20469643  4270
1 43111U 18004C   18184.50000000  .00003899  00000-0  31000-4 0   303
2 43111  97.4021  69.0027 0012208 326.0335 185.7025 15.20477096  4423
1 43111U 18004C   18185.50000000  .00004079  00000-0  31000-4 0   316
2 43111  97.4023  69.9862 0012184 323.4074 258.5635 15.20484970  4576
1 43111U 18004C   18186.50000000  .00004220  00000-0  31000-4 0   326
2 43111  97.4023  70.9698 0012264 319.9609 332.2717 15.20494203  4726
1 43111U 18004C   18187.50000000  .00004320  00000-0  31000-4 0   339
2 43111  97.4026  71.9535 0012298 316.3785  46.1929 15.20528685  4877
1 43111U 18004C   18188.50000000  .00004368  00000-0  31000-4 0   343
2 43111  97.4024  72.9375 0012382 312.0130 121.0230 15.20563536  5029
1 43111U 18004C   18189.50000000  .00004363  00000-0  31000-4 0   350
2 43111  97.4023  73.9209 0012356 308.8589 194.7631 15.20599469  5179
1 43111U 18004C   18190.50000000  .00004303  00000-0  31000-4 0   367
2 43111  97.4025  74.9047 0012397 306.4351 267.8970 15.20633461  5324
1 43111U 18004C   18191.50000000  .00004193  00000-0  31000-4 0   376
2 43111  97.4028  75.8889 0012469 302.3769 342.7937 15.20667603  5476
1 43111U 18004C   18192.50000000  .00004038  00000-0  31000-4 0   386
2 43111  97.4031  76.8723 0012512 298.4849  57.6439 15.20700203  5621
1 43111U 18004C   18193.50000000  .00003847  00000-0  31000-4 0   395
2 43111  97.4031  77.8565 0012518 294.9657 132.2394 15.20731841  5778
1 43111U 18004C   18194.50000000  .00003631  00000-0  31000-4 0   409
2 43111  97.4034  78.8403 0012540 292.1238 206.2688 15.20761329  5922
1 43111U 18004C   18195.50000000  .00003401  00000-0  31000-4 0   416
2 43111  97.4033  79.8245 0012522 288.6058 281.0771 15.20789964  6072
1 43111U 18004C   18196.50000000  .00003170  00000-0  31000-4 0   421
2 43111  97.4036  80.8085 0012567 284.6139 356.4558 15.20815407  6223
1 43111U 18004C   18197.50000000  .00002951  00000-0  31000-4 0   439
2 43111  97.4037  81.7927 0012551 280.7448  71.8057 15.20839890  6372
1 43111U 18004C   18198.50000000  .00002756  00000-0  31000-4 0   444
2 43111  97.4043  82.7774 0012564 277.7169 146.3996 15.20862487  6525
1 43111U 18004C   18199.50000000  .00002595  00000-0  31000-4 0   457
2 43111  97.4045  83.7615 0012546 274.6701 221.0926 15.20884882  6673
1 43111U 18004C   18200.50000000  .00002479  00000-0  31000-4 0   462
2 43111  97.4044  84.7454 0012560 270.4420 297.0424 15.20905331  6828
1 43111U 18004C   18201.50000000  .00002413  00000-0  31000-4 0   472
2 43111  97.4046  85.7301 0012549 268.1783  11.0952 15.20925634  6979
1 43111U 18004C   18202.50000000  .00002401  00000-0  31000-4 0   481
2 43111  97.4050  86.7148 0012580 263.0154  88.1236 15.20944868  7123
1 43111U 18004C   18203.50000000  .00002445  00000-0  31000-4 0   491
2 43111  97.4047  87.6991 0012556 260.3324 162.7339 15.20963882  7273
1 43111U 18004C   18204.50000000  .00002543  00000-0  31000-4 0   503
2 43111  97.4049  88.6839 0012554 256.8536 238.2124 15.20983605  7423
1 43111U 18004C   18205.50000000  .00002688  00000-0  31000-4 0   515
2 43111  97.4051  89.6688 0012538 254.0848 313.0515 15.21004624  7575
1 43111U 18004C   18206.50000000  .00002875  00000-0  31000-4 0   525
2 43111  97.4052  90.6536 0012515 249.5416  29.7518 15.21026411  7724
1 43111U 18004C   18207.50000000  .00003093  00000-0  31000-4 0   530
2 43111  97.4052  91.6382 0012532 246.4146 105.1110 15.21050520  7870
1 43111U 18004C   18208.50000000  .00003331  00000-0  31000-4 0   547
2 43111  97.4051  92.6227 0012491 242.6516 181.1983 15.21075940  8024
1 43111U 18004C   18209.50000000  .00003577  00000-0  31000-4 0   551
2 43111  97.4055  93.6079 0012478 239.9423 256.3264 15.21104172  8178
1 43111U 18004C   18210.50000000  .00003817  00000-0  31000-4 0   561
2 43111  97.4059  94.5929 0012417 235.3463 333.4392 15.21133483  8326
1 43111U 18004C   18211.50000000  .00004039  00000-0  31000-4 0   570
2 43111  97.4057  95.5777 0012403 232.2703  49.1408 15.21164087  8473
1 43111U 18004C   18212.50000000  .00004231  00000-0  31000-4 0   586
2 43111  97.4057  96.5627 0012423 228.5417 125.6163 15.21196668  8625
1 43111U 18004C   18213.50000000  .00004383  00000-0  31000-4 0   596
2 43111  97.4058  97.5480 0012369 225.3430 201.6802 15.21231670  8777
1 43111U 18004C   18214.50000000  .00004487  00000-0  31000-4 0   604
2 43111  97.4059  98.5326 0012332 221.9673 278.0468 15.21267427  8921
1 43111U 18004C   18215.50000000  .00004538  00000-0  31000-4 0   613
2 43111  97.4063  99.5179 0012309 218.2926 354.8475 15.21302893  9072
1 43111U 18004C   18216.50000000  .00004532  00000-0  31000-4 0   629
2 43111  97.4067 100.5032 0012224 213.9797  72.4136 15.21339877  9227
1 43111U 18004C   18217.50000000  .00004470  00000-0  31000-4 0   632
2 43111  97.4070 101.4887 0012198 211.3879 148.3851 15.21375063  9372
1 43111U 18004C   18218.50000000  .00004356  00000-0  31000-4 0   647
2 43111  97.4070 102.4745 0012191 207.5983 225.6869 15.21409968  9529
1 43111U 18004C   18219.50000000  .00004196  00000-0  31000-4 0   651
2 43111  97.4074 103.4601 0012137 203.9735 302.9487 15.21443930  9678
1 43111U 18004C   18220.50000000  .00003998  00000-0  31000-4 0   663
2 43111  97.4073 104.4455 0012119 201.5966  19.0829 15.21478057  9826
1 43111U 18004C   18221.50000000  .00003773  00000-0  31000-4 0   676
2 43111  97.4073 105.4310 0012044 196.7229  97.8312 15.21508274  9973
1 43111U 18004C   18222.50000000  .00003534  00000-0  31000-4 0   683
2 43111  97.4073 106.4169 0012010 193.9131 174.6191 15.21538504 10127
1 43111U 18004C   18223.50000000  .00003295  00000-0  31000-4 0   699
2 43111  97.4075 107.4027 0011900 190.1822 252.4352 15.21565988 10272
1 43111U 18004C   18224.50000000  .00003067  00000-0  31000-4 0   709
2 43111  97.4076 108.3888 0011827 185.3010 331.4943 15.21591581 10420

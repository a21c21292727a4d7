1 43111U 18004C   18155.50000000  .00003429  00000-0  31000-4 0    18
2 43111  97.4001  40.4915 0011059  68.6420 216.1179 15.20283428    77
1 43111U 18004C   18156.50000000  .00003655  00000-0  31000-4 0    21
2 43111  97.4003  41.4746 0011067  64.9369 289.3572 15.20290176   226
1 43111U 18004C   18157.50000000  .00003863  00000-0  31000-4 0    34
2 43111  97.4003  42.4574 0011057  61.9363   1.9138 15.20298297   370
1 43111U 18004C   18158.50000000  .00004041  00000-0  31000-4 0    45
2 43111  97.4002  43.4401 0011065  57.9491  75.4891 15.20306990   524
1 43111U 18004C   18159.50000000  .00004181  00000-0  31000-4 0    52
2 43111  97.4002  44.4231 0011086  54.6675 148.3793 15.20314818   672
1 43111U 18004C   18160.50000000  .00004275  00000-0  31000-4 0    69
2 43111  97.4001  45.4062 0011120  50.8195 221.8726 15.20323265   824
1 43111U 18004C   18161.50000000  .00004317  00000-0  31000-4 0    78
2 43111  97.4001  46.3887 0011146  48.0348 294.3363 15.20331360   979
1 43111U 18004C   18162.50000000  .00004305  00000-0  31000-4 0    87
2 43111  97.4002  47.3717 0011140  43.9420   8.1363 15.20339898  1125
1 43111U 18004C   18163.50000000  .00004241  00000-0  31000-4 0    98
2 43111  97.4000  48.3548 0011167  40.5009  81.3153 15.20347497  1271
1 43111U 18004C   18164.50000000  .00004127  00000-0  31000-4 0   104
2 43111  97.4000  49.3377 0011254  36.2301 155.3538 15.20355848  1421
1 43111U 18004C   18165.50000000  .00003969  00000-0  31000-4 0   119
2 43111  97.4002  50.3207 0011352  33.6336 227.7472 15.20363864  1579
1 43111U 18004C   18166.50000000  .00003777  00000-0  31000-4 0   128
2 43111  97.4004  51.3040 0011375  29.7027 301.5088 15.20371624  1729
1 43111U 18004C   18167.50000000  .00003561  00000-0  31000-4 0   131
2 43111  97.4005  52.2871 0011429  24.3346  16.7319 15.20379577  1870
1 43111U 18004C   18168.50000000  .00003331  00000-0  31000-4 0   148
2 43111  97.4004  53.2703 0011476  23.2809  87.6638 15.20386468  2024
1 43111U 18004C   18169.50000000  .00003102  00000-0  31000-4 0   156
2 43111  97.4006  54.2532 0011503  19.4639 161.3842 15.20392817  2174
1 43111U 18004C   18170.50000000  .00002885  00000-0  31000-4 0   166
2 43111  97.4009  55.2371 0011553  15.9203 234.8524 15.20399190  2323
1 43111U 18004C   18171.50000000  .00002691  00000-0  31000-4 0   173
2 43111  97.4010  56.2199 0011573  11.7478 308.9715 15.20405135  2472
1 43111U 18004C   18172.50000000  .00002533  00000-0  31000-4 0   180
2 43111  97.4008  57.2030 0011648   8.1103  22.5741 15.20410223  2621
1 43111U 18004C   18173.50000000  .00002417  00000-0  31000-4 0   193
2 43111  97.4007  58.1868 0011715   5.0152  95.6554 15.20414946  2779
1 43111U 18004C   18174.50000000  .00002351  00000-0  31000-4 0   203
2 43111  97.4007  59.1698 0011756   0.5088 170.1641 15.20420113  2920
1 43111U 18004C   18175.50000000  .00002338  00000-0  31000-4 0   210
2 43111  97.4010  60.1529 0011825 358.3376 242.3575 15.20423669  3074
1 43111U 18004C   18176.50000000  .00002379  00000-0  31000-4 0   227
2 43111  97.4011  61.1360 0011885 355.3417 315.3930 15.20428743  3229
1 43111U 18004C   18177.50000000  .00002472  00000-0  31000-4 0   233
2 43111  97.4014  62.1194 0011875 351.4353  29.3507 15.20433029  3374
1 43111U 18004C   18178.50000000  .00002611  00000-0  31000-4 0   240
2 43111  97.4015  63.1025 0011958 347.6285 103.2324 15.20439422  3521
1 43111U 18004C   18179.50000000  .00002790  00000-0  31000-4 0   250
2 43111  97.4015  64.0857 0011978 344.9200 176.0293 15.20444463  3673
1 43111U 18004C   18180.50000000  .00002999  00000-0  31000-4 0   264
2 43111  97.4019  65.0691 0012041 340.2973 250.7631 15.20449655  3823
1 43111U 18004C   18181.50000000  .00003227  00000-0  31000-4 0   271
2 43111  97.4019  66.0527 0012106 336.9256 324.2691 15.20455122  3975
1 43111U 18004C   18182.50000000  .00003461  00000-0  31000-4 0   283
2 43111  97.4018  67.0361 0012191 332.7545  38.5915 15.20462350  4123
1 43111U 18004C   18183.50000000  .00003689  00000-0  31000-4 0   297
2 43111  97.4020  68.0193 0012209 331.2103 110.3158 15.20469643  4270
1 43111U 18004C   18184.50000000  .00003899  00000-0  31000-4 0   303
2 43111  97.4021  69.0027 0012208 326.0335 185.7025 15.20477096  4423
1 43111U 18004C   18185.50000000  .00004079  00000-0  31000-4 0   316
2 43111  97.4023  69.9862 0012184 323.4074 258.5635 15.20484970  4576
1 43111U 18004C   18186.50000000  .00004151  00000-0  31000-4 0   329
2 43111  97.4024  70.9695 0012253 320.2617 331.0911 15.20174184  4722
1 43111U 18004C   18187.50000000  .00004248  00000-0  31000-4 0   338
2 43111  97.4026  71.9525 0012313 316.5900  43.9372 15.20199517  4870
1 43111U 18004C   18188.50000000  .00004293  00000-0  31000-4 0   340
2 43111  97.4029  72.9360 0012376 312.3259 117.4685 15.20226154  5021
1 43111U 18004C   18189.50000000  .00004286  00000-0  31000-4 0   354
2 43111  97.4028  73.9186 0012390 309.2637 189.8863 15.20252154  5174
1 43111U 18004C   18190.50000000  .00004225  00000-0  31000-4 0   360
2 43111  97.4029  74.9019 0012384 305.2228 263.3829 15.20276728  5326
1 43111U 18004C   18191.50000000  .00004115  00000-0  31000-4 0   370
2 43111  97.4033  75.8856 0012419 302.5880 335.5609 15.20301794  5479
1 43111U 18004C   18192.50000000  .00003961  00000-0  31000-4 0   380
2 43111  97.4031  76.8691 0012441 298.9187  48.8645 15.20326498  5627
1 43111U 18004C   18193.50000000  .00003773  00000-0  31000-4 0   393
2 43111  97.4034  77.8524 0012479 295.7384 121.7627 15.20350035  5772
1 43111U 18004C   18194.50000000  .00003559  00000-0  31000-4 0   408
2 43111  97.4033  78.8359 0012515 291.9820 195.3210 15.20371563  5923
1 43111U 18004C   18195.50000000  .00003332  00000-0  31000-4 0   419
2 43111  97.4035  79.8190 0012528 288.0094 269.1683 15.20392001  6074
1 43111U 18004C   18196.50000000  .00003105  00000-0  31000-4 0   429
2 43111  97.4036  80.8029 0012523 284.9443 342.1862 15.20411714  6227
1 43111U 18004C   18197.50000000  .00002889  00000-0  31000-4 0   439
2 43111  97.4037  81.7863 0012540 280.3303  56.8165 15.20430342  6377
1 43111U 18004C   18198.50000000  .00002697  00000-0  31000-4 0   448
2 43111  97.4041  82.7700 0012553 277.3526 129.8740 15.20446996  6529
1 43111U 18004C   18199.50000000  .00002540  00000-0  31000-4 0   457
2 43111  97.4041  83.7534 0012569 274.3857 202.9735 15.20462163  6673
1 43111U 18004C   18200.50000000  .00002425  00000-0  31000-4 0   463
2 43111  97.4040  84.7373 0012587 270.7793 276.7712 15.20477494  6827
1 43111U 18004C   18201.50000000  .00002360  00000-0  31000-4 0   473
2 43111  97.4043  85.7210 0012561 267.6202 350.1713 15.20490785  6975
1 43111U 18004C   18202.50000000  .00002348  00000-0  31000-4 0   481
2 43111  97.4046  86.7052 0012600 263.4007  64.6863 15.20506011  7125
1 43111U 18004C   18203.50000000  .00002390  00000-0  31000-4 0   490
2 43111  97.4046  87.6889 0012561 260.5988 137.8359 15.20519993  7277
1 43111U 18004C   18204.50000000  .00002485  00000-0  31000-4 0   508
2 43111  97.4048  88.6729 0012541 257.1712 211.6619 15.20534423  7420
1 43111U 18004C   18205.50000000  .00002626  00000-0  31000-4 0   517
2 43111  97.4052  89.6568 0012493 253.2912 285.9924 15.20548829  7576
1 43111U 18004C   18206.50000000  .00002808  00000-0  31000-4 0   521
2 43111  97.4054  90.6407 0012538 249.2659   0.5273 15.20565645  7725
1 43111U 18004C   18207.50000000  .00003020  00000-0  31000-4 0   530
2 43111  97.4055  91.6251 0012506 246.8884  73.4716 15.20583005  7879
1 43111U 18004C   18208.50000000  .00003251  00000-0  31000-4 0   548
2 43111  97.4054  92.6090 0012505 243.3064 147.6877 15.20601990  8025
1 43111U 18004C   18209.50000000  .00003489  00000-0  31000-4 0   553
2 43111  97.4058  93.5933 0012493 239.6817 222.0123 15.20621446  8171
1 43111U 18004C   18210.50000000  .00003722  00000-0  31000-4 0   566
2 43111  97.4060  94.5771 0012432 235.8157 296.6573 15.20643759  8327
1 43111U 18004C   18211.50000000  .00003937  00000-0  31000-4 0   576
2 43111  97.4060  95.5615 0012363 231.4421  11.8925 15.20666675  8470
1 43111U 18004C   18212.50000000  .00004122  00000-0  31000-4 0   585
2 43111  97.4061  96.5463 0012348 228.2828  85.9965 15.20691047  8625
1 43111U 18004C   18213.50000000  .00004268  00000-0  31000-4 0   598
2 43111  97.4064  97.5305 0012299 224.3991 160.9091 15.20716014  8779
1 43111U 18004C   18214.50000000  .00004368  00000-0  31000-4 0   602
2 43111  97.4061  98.5149 0012248 222.5567 233.8736 15.20741671  8926
1 43111U 18004C   18215.50000000  .00004415  00000-0  31000-4 0   617
2 43111  97.4062  99.4995 0012257 219.2863 308.3643 15.20768065  9076
1 43111U 18004C   18216.50000000  .00004483  00000-0  31000-4 0   624
2 43111  97.4063 100.4844 0012193 215.5661  24.2879 15.21126878  9220
1 43111U 18004C   18217.50000000  .00004420  00000-0  31000-4 0   637
2 43111  97.4066 101.4691 0012195 211.7093 100.7484 15.21153862  9374
1 43111U 18004C   18218.50000000  .00004305  00000-0  31000-4 0   641
2 43111  97.4071 102.4544 0012176 207.9874 177.1670 15.21180509  9521
1 43111U 18004C   18219.50000000  .00004144  00000-0  31000-4 0   654
2 43111  97.4072 103.4396 0012149 203.7854 254.1580 15.21205881  9673
1 43111U 18004C   18220.50000000  .00003947  00000-0  31000-4 0   667
2 43111  97.4075 104.4249 0012053 201.1663 329.6615 15.21228723  9822
1 43111U 18004C   18221.50000000  .00003724  00000-0  31000-4 0   672
2 43111  97.4074 105.4104 0012057 198.1346  45.6547 15.21251310  9972
1 43111U 18004C   18222.50000000  .00003487  00000-0  31000-4 0   680
2 43111  97.4077 106.3953 0011975 193.7732 123.0634 15.21274549 10121
1 43111U 18004C   18223.50000000  .00003249  00000-0  31000-4 0   698
2 43111  97.4074 107.3808 0011930 190.8771 199.0810 15.21294542 10270
1 43111U 18004C   18224.50000000  .00003023  00000-0  31000-4 0   701
2 43111  97.4073 108.3660 0011885 186.3163 276.8277 15.21313914 10423

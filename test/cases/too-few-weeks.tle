1 43111U 18004C   18155.50000000  .00003429  00000-0  31000-4 0    18
2 43111  97.4001  40.4915 0011059  68.6420 216.1179 15.20283428    77
1 43111U 18004C   18156.50000000  .00003655  00000-0  31000-4 0    21
2 43111  97.4003  41.4746 0011067  64.9369 289.3572 15.20290176   226
1 43111U 18004C   18157.50000000  .00003863  00000-0  31000-4 0    34
2 43111  97.4003  42.4574 0011057  61.9363   1.9138 15.20298297   370
1 43111U 18004C   18158.50000000  .00004041  00000-0  31000-4 0    45
2 43111  97.4002  43.4401 0011065  57.9491  75.4891 15.20306990   524
1 43111U 18004C   18159.50000000  .00004181  00000-0  31000-4 0    52
2 43111  97.4002  44.4231 0011086  54.6675 148.3793 15.20314818   672
1 43111U 18004C   18160.50000000  .00004275  00000-0  31000-4 0    69
2 43111  97.4001  45.4062 0011120  50.8195 221.8726 15.20323265   824
1 43111U 18004C   18161.50000000  .00004317  00000-0  31000-4 0    78
2 43111  97.4001  46.3887 0011146  48.0348 294.3363 15.20331360   979
1 43111U 18004C   18162.50000000  .00004305  00000-0  31000-4 0    87
2 43111  97.4002  47.3717 0011140  43.9420   8.1363 15.20339898  1125
1 43111U 18004C   18163.50000000  .00004241  00000-0  31000-4 0    98
2 43111  97.4000  48.3548 0011167  40.5009  81.3153 15.20347497  1271
1 43111U 18004C   18164.50000000  .00004127  00000-0  31000-4 0   104
2 43111  97.4000  49.3377 0011254  36.2301 155.3538 15.20355848  1421
1 43111U 18004C   18165.50000000  .00003969  00000-0  31000-4 0   119
2 43111  97.4002  50.3207 0011352  33.6336 227.7472 15.20363864  1579
1 43111U 18004C   18166.50000000  .00003777  00000-0  31000-4 0   128
2 43111  97.4004  51.3040 0011375  29.7027 301.5088 15.20371624  1729
1 43111U 18004C   18167.50000000  .00003561  00000-0  31000-4 0   131
2 43111  97.4005  52.2871 0011429  24.3346  16.7319 15.20379577  1870
1 43111U 18004C   18168.50000000  .00003331  00000-0  31000-4 0   148
2 43111  97.4004  53.2703 0011476  23.2809  87.6638 15.20386468  2024
1 43111U 18004C   18169.50000000  .00003102  00000-0  31000-4 0   156
2 43111  97.4006  54.2532 0011503  19.4639 161.3842 15.20392817  2174
1 43111U 18004C   18170.50000000  .00002885  00000-0  31000-4 0   166
2 43111  97.4009  55.2371 0011553  15.9203 234.8524 15.20399190  2323
1 43111U 18004C   18171.50000000  .00002691  00000-0  31000-4 0   173
2 43111  97.4010  56.2199 0011573  11.7478 308.9715 15.20405135  2472
1 43111U 18004C   18172.50000000  .00002533  00000-0  31000-4 0   180
2 43111  97.4008  57.2030 0011648   8.1103  22.5741 15.20410223  2621
1 43111U 18004C   18173.50000000  .00002417  00000-0  31000-4 0   193
2 43111  97.4007  58.1868 0011715   5.0152  95.6554 15.20414946  2779
1 43111U 18004C   18174.50000000  .00002351  00000-0  31000-4 0   203
2 43111  97.4007  59.1698 0011756   0.5088 170.1641 15.20420113  2920
1 43111U 18004C   18175.50000000  .00002338  00000-0  31000-4 0   210
2 43111  97.4010  60.1529 0011825 358.3376 242.3575 15.20423669  3074
1 43111U 18004C   18176.50000000  .00002379  00000-0  31000-4 0   227
2 43111  97.4011  61.1360 0011885 355.3417 315.3930 15.20428743  3229
1 43111U 18004C   18177.50000000  .00002472  00000-0  31000-4 0   233
2 43111  97.4014  62.1194 0011875 351.4353  29.3507 15.20433029  3374
1 43111U 18004C   18178.50000000  .00002611  00000-0  31000-4 0   240
2 43111  97.4015  63.1025 0011958 347.6285 103.2324 15.20439422  3521
1 43111U 18004C   18179.50000000  .00002790  00000-0  31000-4 0   250
2 43111  97.4015  64.0857 0011978 344.9200 176.0293 15.20444463  3673
1 43111U 18004C   18180.50000000  .00003002  00000-0  31000-4 0   260
2 43111  97.4019  65.0691 0012041 340.2972 250.7939 15.20466958  3828
1 43111U 18004C   18181.50000000  .00003233  00000-0  31000-4 0   278
2 43111  97.4019  66.0528 0012106 336.9254 324.3953 15.20491062  3979
1 43111U 18004C   18182.50000000  .00003471  00000-0  31000-4 0   284
2 43111  97.4018  67.0362 0012191 332.7540  38.8828 15.20518344  4120
1 43111U 18004C   18183.50000000  .00003704  00000-0  31000-4 0   295
2 43111  97.4020  68.0195 0012209 331.2096 110.8469 15.20547121  4271
1 43111U 18004C   18184.50000000  .00003919  00000-0  31000-4 0   306
2 43111  97.4021  69.0031 0012208 326.0323 186.5532 15.20577423  4422
1 43111U 18004C   18185.50000000  .00004105  00000-0  31000-4 0   316
2 43111  97.4023  69.9867 0012184 323.4055 259.8184 15.20609376  4572
1 43111U 18004C   18186.50000000  .00004253  00000-0  31000-4 0   322
2 43111  97.4023  70.9705 0012264 319.9583 334.0194 15.20643716  4720
1 43111U 18004C   18187.50000000  .00004353  00000-0  31000-4 0   335
2 43111  97.4026  71.9545 0012298 316.3751  48.4793 15.20678462  4874
1 43111U 18004C   18188.50000000  .00004402  00000-0  31000-4 0   342
2 43111  97.4024  72.9386 0012382 312.0089 123.8491 15.20713582  5021
1 43111U 18004C   18189.50000000  .00004396  00000-0  31000-4 0   356
2 43111  97.4023  73.9223 0012356 308.8539 198.1298 15.20749786  5176
1 43111U 18004C   18190.50000000  .00004336  00000-0  31000-4 0   363
2 43111  97.4025  74.9063 0012397 306.4293 271.8053 15.20784047  5321
1 43111U 18004C   18191.50000000  .00004225  00000-0  31000-4 0   372
2 43111  97.4028  75.8907 0012469 302.3703 347.2447 15.20818454  5473
1 43111U 18004C   18192.50000000  .00004070  00000-0  31000-4 0   382
2 43111  97.4031  76.8744 0012512 298.4775  62.6384 15.20851311  5624
1 43111U 18004C   18193.50000000  .00003877  00000-0  31000-4 0   398
2 43111  97.4031  77.8589 0012518 294.9574 137.7784 15.20883196  5776
1 43111U 18004C   18194.50000000  .00003659  00000-0  31000-4 0   409
2 43111  97.4034  78.8428 0012540 292.1147 212.3531 15.20912918  5925
1 43111U 18004C   18195.50000000  .00003428  00000-0  31000-4 0   415
2 43111  97.4033  79.8272 0012522 288.5959 287.7074 15.20941774  6079
1 43111U 18004C   18196.50000000  .00003195  00000-0  31000-4 0   428
2 43111  97.4036  80.8115 0012567 284.6032   3.6330 15.20967423  6224
1 43111U 18004C   18197.50000000  .00002974  00000-0  31000-4 0   434
2 43111  97.4037  81.7959 0012551 280.7333  79.5306 15.20992099  6373
1 43111U 18004C   18198.50000000  .00002777  00000-0  31000-4 0   447
2 43111  97.4043  82.7808 0012563 277.7046 154.6727 15.21014875  6521
1 43111U 18004C   18199.50000000  .00002616  00000-0  31000-4 0   451
2 43111  97.4045  83.7652 0012546 274.6570 229.9146 15.21037439  6678
1 43111U 18004C   18200.50000000  .00002498  00000-0  31000-4 0   463
2 43111  97.4044  84.7494 0012560 270.4280 306.4140 15.21058048  6821
1 43111U 18004C   18201.50000000  .00002432  00000-0  31000-4 0   473
2 43111  97.4046  85.7343 0012549 268.1635  21.0168 15.21078506  6979
1 43111U 18004C   18202.50000000  .00002420  00000-0  31000-4 0   482
2 43111  97.4050  86.7192 0012580 262.9998  98.5958 15.21097892  7129
1 43111U 18004C   18203.50000000  .00002465  00000-0  31000-4 0   493
2 43111  97.4047  87.7037 0012556 260.3160 173.7573 15.21117058  7272
1 43111U 18004C   18204.50000000  .00002563  00000-0  31000-4 0   505
2 43111  97.4049  88.6887 0012554 256.8364 249.7875 15.21136938  7425
1 43111U 18004C   18205.50000000  .00002710  00000-0  31000-4 0   511
2 43111  97.4051  89.6738 0012538 254.0667 325.1789 15.21158122  7570
1 43111U 18004C   18206.50000000  .00002898  00000-0  31000-4 0   520
2 43111  97.4052  90.6589 0012515 249.5227  42.4321 15.21180084  7723
1 43111U 18004C   18207.50000000  .00003118  00000-0  31000-4 0   538
2 43111  97.4052  91.6437 0012532 246.3949 118.3448 15.21204381  7877
1 43111U 18004C   18208.50000000  .00003358  00000-0  31000-4 0   546
2 43111  97.4051  92.6285 0012490 242.6310 194.9864 15.21230004  8023
1 43111U 18004C   18209.50000000  .00003605  00000-0  31000-4 0   553
2 43111  97.4055  93.6140 0012478 239.9209 270.6695 15.21258455  8170
1 43111U 18004C   18210.50000000  .00003847  00000-0  31000-4 0   564
2 43111  97.4059  94.5992 0012417 235.3240 348.3382 15.21288001  8320

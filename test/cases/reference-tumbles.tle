1 43111U 18004C   18155.50000000  .00003429  00000-0  31000-4 0    18
2 43111  97.4001  40.4915 0011059  68.6420 216.1179 15.20283428    77
1 43111U 18004C   18156.50000000  .00003655  00000-0  31000-4 0    21
2 43111  97.4003  41.4746 0011067  64.9369 289.3572 15.20290176   226
1 43111U 18004C   18157.50000000  .00003863  00000-0  31000-4 0    34
2 43111  97.4003  42.4574 0011057  61.9363   1.9138 15.20298297   370
1 43111U 18004C   18158.50000000  .00004041  00000-0  31000-4 0    45
2 43111  97.4002  43.4401 0011065  57.9491  75.4891 15.20306990   524
1 43111U 18004C   18159.50000000  .00004181  00000-0  31000-4 0    52
2 43111  97.4002  44.4231 0011086  54.6675 148.3793 15.20314818   672
1 43111U 18004C   18160.50000000  .00004275  00000-0  31000-4 0    69
2 43111  97.4001  45.4062 0011120  50.8195 221.8726 15.20323265   824
1 43111U 18004C   18161.50000000  .00004317  00000-0  31000-4 0    78
2 43111  97.4001  46.3887 0011146  48.0348 294.3363 15.20331360   979
1 43111U 18004C   18162.50000000  .00004305  00000-0  31000-4 0    87
2 43111  97.4002  47.3717 0011140  43.9420   8.1363 15.20339898  1125
1 43111U 18004C   18163.50000000  .00004241  00000-0  31000-4 0    98
2 43111  97.4000  48.3548 0011167  40.5009  81.3153 15.20347497  1271
1 43111U 18004C   18164.50000000  .00004127  00000-0  31000-4 0   104
2 43111  97.4000  49.3377 0011254  36.2301 155.3538 15.20355848  1421
1 43111U 18004C   18165.50000000  .00003969  00000-0  31000-4 0   119
2 43111  97.4002  50.3207 0011352  33.6336 227.7472 15.20363864  1579
1 43111U 18004C   18166.50000000  .00003777  00000-0  31000-4 0   128
2 43111  97.4004  51.3040 0011375  29.7027 301.5088 15.20371624  1729
1 43111U 18004C   18167.50000000  .00003561  00000-0  31000-4 0   131
2 43111  97.4005  52.2871 0011429  24.3346  16.7319 15.20379577  1870
1 43111U 18004C   18168.50000000  .00003331  00000-0  31000-4 0   148
2 43111  97.4004  53.2703 0011476  23.2809  87.6638 15.20386468  2024
1 43111U 18004C   18169.50000000  .00003102  00000-0  31000-4 0   156
2 43111  97.4006  54.2532 0011503  19.4639 161.3842 15.20392817  2174
1 43111U 18004C   18170.50000000  .00002885  00000-0  31000-4 0   166
2 43111  97.4009  55.2371 0011553  15.9203 234.8524 15.20399190  2323
1 43111U 18004C   18171.50000000  .00002691  00000-0  31000-4 0   173
2 43111  97.4010  56.2199 0011573  11.7478 308.9715 15.20405135  2472
1 43111U 18004C   18172.50000000  .00002533  00000-0  31000-4 0   180
2 43111  97.4008  57.2030 0011648   8.1103  22.5741 15.20410223  2621
1 43111U 18004C   18173.50000000  .00002417  00000-0  31000-4 0   193
2 43111  97.4007  58.1868 0011715   5.0152  95.6554 15.20414946  2779
1 43111U 18004C   18174.50000000  .00002351  00000-0  31000-4 0   203
2 43111  97.4007  59.1698 0011756   0.5088 170.1641 15.20420113  2920
1 43111U 18004C   18175.50000000  .00002338  00000-0  31000-4 0   210
2 43111  97.4010  60.1529 0011825 358.3376 242.3575 15.20423669  3074
1 43111U 18004C   18176.50000000  .00002379  00000-0  31000-4 0   227
2 43111  97.4011  61.1360 0011885 355.3417 315.3930 15.20428743  3229
1 43111U 18004C   18177.50000000  .00002472  00000-0  31000-4 0   233
2 43111  97.4014  62.1194 0011875 351.4353  29.3507 15.20433029  3374
1 43111U 18004C   18178.50000000  .00002611  00000-0  31000-4 0   240
2 43111  97.4015  63.1025 0011958 347.6285 103.2324 15.20439422  3521
1 43111U 18004C   18179.50000000  .00002790  00000-0  31000-4 0   250
2 43111  97.4015  64.0857 0011978 344.9200 176.0293 15.20444463  3673
1 43111U 18004C   18180.50000000  .00002999  00000-0  31000-4 0   264
2 43111  97.4019  65.0691 0012041 340.2973 250.7631 15.20449655  3823
1 43111U 18004C   18181.50000000  .00003227  00000-0  31000-4 0   271
2 43111  97.4019  66.0527 0012106 336.9256 324.2691 15.20455122  3975
1 43111U 18004C   18182.50000000  .00003461  00000-0  31000-4 0   283
2 43111  97.4018  67.0361 0012191 332.7545  38.5915 15.20462350  4123
1 43111U 18004C   18183.50000000  .00003689  00000-0  31000-4 0   297
2 43111  97.4020  68.0193 0012209 331.2103 110.3158 15.20469643  4270
1 43111U 18004C   18184.50000000  .00003899  00000-0  31000-4 0   303
2 43111  97.4021  69.0027 0012208 326.0335 185.7025 15.20477096  4423
1 43111U 18004C   18185.50000000  .00004079  00000-0  31000-4 0   316
2 43111  97.4023  69.9862 0012184 323.4074 258.5635 15.20484970  4576
1 43111U 18004C   18186.50000000  .00004220  00000-0  31000-4 0   326
2 43111  97.4023  70.9698 0012264 319.9609 332.2717 15.20494203  4726
1 43111U 18004C   18187.50000000  .00004314  00000-0  31000-4 0   332
2 43111  97.4026  71.9535 0012298 316.3786  46.1470 15.20503065  4874
1 43111U 18004C   18188.50000000  .00004357  00000-0  31000-4 0   341
2 43111  97.4024  72.9374 0012382 312.0133 120.8379 15.20511823  5024
1 43111U 18004C   18189.50000000  .00004345  00000-0  31000-4 0   350
2 43111  97.4023  73.9208 0012356 308.8596 194.3446 15.20521505  5172
1 43111U 18004C   18190.50000000  .00004280  00000-0  31000-4 0   361
2 43111  97.4025  74.9044 0012397 306.4362 267.1508 15.20529416  5327
1 43111U 18004C   18191.50000000  .00004165  00000-0  31000-4 0   375
2 43111  97.4028  75.8884 0012469 302.3786 341.6267 15.20537963  5479
1 43111U 18004C   18192.50000000  .00004006  00000-0  31000-4 0   381
2 43111  97.4031  76.8716 0012512 298.4874  55.9652 15.20545745  5627
1 43111U 18004C   18193.50000000  .00003812  00000-0  31000-4 0   397
2 43111  97.4031  77.8556 0012518 294.9691 129.9616 15.20553586  5774
1 43111U 18004C   18194.50000000  .00003594  00000-0  31000-4 0   407
2 43111  97.4034  78.8390 0012540 292.1282 203.3082 15.20560492  5920
1 43111U 18004C   18195.50000000  .00003362  00000-0  31000-4 0   412
2 43111  97.4033  79.8229 0012522 288.6113 277.3548 15.20567882  6079
1 43111U 18004C   18196.50000000  .00003131  00000-0  31000-4 0   428
2 43111  97.4036  80.8066 0012567 284.6207 351.8979 15.20573468  6222
1 43111U 18004C   18197.50000000  .00002912  00000-0  31000-4 0   436
2 43111  97.4037  81.7904 0012551 280.7529  66.3431 15.20579454  6379
1 43111U 18004C   18198.50000000  .00002717  00000-0  31000-4 0   441
2 43111  97.4043  82.7747 0012564 277.7264 139.9681 15.20584809  6529
1 43111U 18004C   18199.50000000  .00002556  00000-0  31000-4 0   454
2 43111  97.4045  83.7584 0012546 274.6812 213.6320 15.20591045  6672
1 43111U 18004C   18200.50000000  .00002440  00000-0  31000-4 0   460
2 43111  97.4044  84.7419 0012560 270.4547 288.4963 15.20596183  6822
1 43111U 18004C   18201.50000000  .00002373  00000-0  31000-4 0   477
2 43111  97.4046  85.7260 0012549 268.1927   1.4095 15.20601739  6971
1 43111U 18004C   18202.50000000  .00002360  00000-0  31000-4 0   485
2 43111  97.4050  86.7103 0012581 263.0316  77.2457 15.20606473  7126
1 43111U 18004C   18203.50000000  .00002401  00000-0  31000-4 0   493
2 43111  97.4047  87.6940 0012556 260.3504 150.6116 15.20610902  7278
1 43111U 18004C   18204.50000000  .00002495  00000-0  31000-4 0   509
2 43111  97.4049  88.6782 0012554 256.8736 224.7925 15.20615625  7425
1 43111U 18004C   18205.50000000  .00002636  00000-0  31000-4 0   518
2 43111  97.4051  89.6626 0012538 254.1068 298.2789 15.20620918  7578
1 43111U 18004C   18206.50000000  .00002817  00000-0  31000-4 0   521
2 43111  97.4052  90.6468 0012515 249.5657  13.5681 15.20625980  7722
1 43111U 18004C   18207.50000000  .00003027  00000-0  31000-4 0   537
2 43111  97.4052  91.6308 0012532 246.4409  87.4538 15.20632138  7876
1 43111U 18004C   18208.50000000  .00003257  00000-0  31000-4 0   544
2 43111  97.4051  92.6147 0012491 242.6801 162.0006 15.20638225  8026
1 43111U 18004C   18209.50000000  .00003493  00000-0  31000-4 0   558
2 43111  97.4055  93.5992 0012478 239.9733 235.5159 15.20645651  8178
1 43111U 18004C   18210.50000000  .00003723  00000-0  31000-4 0   567
2 43111  97.4059  94.5835 0012418 235.3798 310.9383 15.20652674  8321
1 43111U 18004C   18211.50000000  .00003935  00000-0  31000-4 0   574
2 43111  97.4057  95.5675 0012404 232.3064  24.8667 15.20659572  8476
1 43111U 18004C   18212.50000000  .00004117  00000-0  31000-4 0   589
2 43111  97.4057  96.5518 0012424 228.5807  99.4814 15.20667170  8629
1 43111U 18004C   18213.50000000  .00004260  00000-0  31000-4 0   590
2 43111  97.4058  97.5363 0012369 225.3848 173.5925 15.20676119  8773
1 43111U 18004C   18214.50000000  .00004355  00000-0  31000-4 0   608
2 43111  97.4059  98.5200 0012332 222.0122 247.9110 15.20685016  8929
1 43111U 18004C   18215.50000000  .00004398  00000-0  31000-4 0   617
2 43111  97.4063  99.5044 0012309 218.3407 322.5658 15.20693124  9072
1 43111U 18004C   18216.50000000  .00004386  00000-0  31000-4 0   626
2 43111  97.4067 100.4887 0012224 214.0311  37.8872 15.20702584  9228
1 43111U 18004C   18217.50000000  .00004320  00000-0  31000-4 0   636
2 43111  97.4070 101.4733 0012198 211.4428 111.5151 15.20710423  9370

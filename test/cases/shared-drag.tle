1 43111U 18004C   18155.50000000  .00003429  00000-0  31000-4 0    18
2 43111  97.4001  40.4915 0011059  68.6420 216.1179 15.20283428    77
1 43111U 18004C   18156.50000000  .00003655  00000-0  31000-4 0    21
2 43111  97.4003  41.4746 0011067  64.9369 289.3572 15.20290176   226
1 43111U 18004C   18157.50000000  .00003863  00000-0  31000-4 0    34
2 43111  97.4003  42.4574 0011057  61.9363   1.9138 15.20298297   370
1 43111U 18004C   18158.50000000  .00004041  00000-0  31000-4 0    45
2 43111  97.4002  43.4401 0011065  57.9491  75.4891 15.20306990   524
1 43111U 18004C   18159.50000000  .00004181  00000-0  31000-4 0    52
2 43111  97.4002  44.4231 0011086  54.6675 148.3793 15.20314818   672
1 43111U 18004C   18160.50000000  .00004275  00000-0  31000-4 0    69
2 43111  97.4001  45.4062 0011120  50.8195 221.8726 15.20323265   824
1 43111U 18004C   18161.50000000  .00004317  00000-0  31000-4 0    78
2 43111  97.4001  46.3887 0011146  48.0348 294.3363 15.20331360   979
1 43111U 18004C   18162.50000000  .00004305  00000-0  31000-4 0    87
2 43111  97.4002  47.3717 0011140  43.9420   8.1363 15.20339898  1125
1 43111U 18004C   18163.50000000  .00004241  00000-0  31000-4 0    98
2 43111  97.4000  48.3548 0011167  40.5009  81.3153 15.20347497  1271
1 43111U 18004C   18164.50000000  .00004127  00000-0  31000-4 0   104
2 43111  97.4000  49.3377 0011254  36.2301 155.3538 15.20355848  1421
1 43111U 18004C   18165.50000000  .00003969  00000-0  31000-4 0   119
2 43111  97.4002  50.3207 0011352  33.6336 227.7472 15.20363864  1579
1 43111U 18004C   18166.50000000  .00003777  00000-0  31000-4 0   128
2 43111  97.4004  51.3040 0011375  29.7027 301.5088 15.20371624  1729
1 43111U 18004C   18167.50000000  .00003561  00000-0  31000-4 0   131
2 43111  97.4005  52.2871 0011429  24.3346  16.7319 15.20379577  1870
1 43111U 18004C   18168.50000000  .00003331  00000-0  31000-4 0   148
2 43111  97.4004  53.2703 0011476  23.2809  87.6638 15.20386468  2024
1 43111U 18004C   18169.50000000  .00003102  00000-0  31000-4 0   156
2 43111  97.4006  54.2532 0011503  19.4639 161.3842 15.20392817  2174
1 43111U 18004C   18170.50000000  .00002885  00000-0  31000-4 0   166
2 43111  97.4009  55.2371 0011553  15.9203 234.8524 15.20399190  2323
1 43111U 18004C   18171.50000000  .00002691  00000-0  31000-4 0   173
2 43111  97.4010  56.2199 0011573  11.7478 308.9715 15.20405135  2472
1 43111U 18004C   18172.50000000  .00002533  00000-0  31000-4 0   180
2 43111  97.4008  57.2030 0011648   8.1103  22.5741 15.20410223  2621
1 43111U 18004C   18173.50000000  .00002417  00000-0  31000-4 0   193
2 43111  97.4007  58.1868 0011715   5.0152  95.6554 15.20414946  2779
1 43111U 18004C   18174.50000000  .00002351  00000-0  31000-4 0   203
2 43111  97.4007  59.1698 0011756   0.5088 170.1641 15.20420113  2920
1 43111U 18004C   18175.50000000  .00002338  00000-0  31000-4 0   210
2 43111  97.4010  60.1529 0011825 358.3376 242.3575 15.19761195  3071
1 43111U 18004C   18176.50000000  .00002379  00000-0  31000-4 0   227
2 43111  97.4011  61.1360 0011885 355.3417 315.3930 15.20428743  3229
1 43111U 18004C   18177.50000000  .00002472  00000-0  31000-4 0   233
2 43111  97.4014  62.1194 0011875 351.4353  29.3507 15.20433029  3374
1 43111U 18004C   18178.50000000  .00002611  00000-0  31000-4 0   240
2 43111  97.4015  63.1025 0011958 347.6285 103.2324 15.20439422  3521
1 43111U 18004C   18179.50000000  .00002790  00000-0  31000-4 0   250
2 43111  97.4015  64.0857 0011978 344.9200 176.0293 15.20444463  3673
1 43111U 18004C   18180.50000000  .00002999  00000-0  31000-4 0   264
2 43111  97.4019  65.0691 0012041 340.2973 250.7631 15.20449655  3823
1 43111U 18004C   18181.50000000  .00003227  00000-0  31000-4 0   271
2 43111  97.4019  66.0527 0012106 336.9256 324.2691 15.20455122  3975
1 43111U 18004C   18182.50000000  .00003461  00000-0  31000-4 0   283
2 43111  97.4018  67.0361 0012191 332.7545  38.5915 15.20462350  4123
1 43111U 18004C   18183.50000000  .00003689  00000-0  31000-4 0   297
2 43111  97.4020  68.0193 0012209 331.2103 110.3158 15.20469643  4270
1 43111U 18004C   18184.50000000  .00003899  00000-0  31000-4 0   303
2 43111  97.4021  69.0027 0012208 326.0335 185.7025 15.20477096  4423
1 43111U 18004C   18185.50000000  .00004079  00000-0  31000-4 0   316
2 43111  97.4023  69.9862 0012184 323.4074 258.5635 15.20484970  4576
1 43111U 18004C   18186.50000000  .00012660  00000-0  31000-4 0   323
2 43111  97.4023  70.9698 0012264 319.9609 332.2717 15.20494203  4726
1 43111U 18004C   18187.50000000  .00012954  00000-0  31000-4 0   331
2 43111  97.4026  71.9535 0012298 316.3786  46.1776 15.20520141  4877
1 43111U 18004C   18188.50000000  .00013094  00000-0  31000-4 0   349
2 43111  97.4024  72.9374 0012382 312.0131 120.9612 15.20546284  5022
1 43111U 18004C   18189.50000000  .00013070  00000-0  31000-4 0   355
2 43111  97.4023  73.9209 0012356 308.8592 194.6235 15.20573447  5170
1 43111U 18004C   18190.50000000  .00012886  00000-0  31000-4 0   362
2 43111  97.4025  74.9046 0012397 306.4355 267.6480 15.20598719  5327
1 43111U 18004C   18191.50000000  .00012551  00000-0  31000-4 0   373
2 43111  97.4028  75.8887 0012469 302.3774 342.4042 15.20624295  5474
1 43111U 18004C   18192.50000000  .00012082  00000-0  31000-4 0   384
2 43111  97.4031  76.8720 0012512 298.4857  57.0834 15.20648583  5622
1 43111U 18004C   18193.50000000  .00011507  00000-0  31000-4 0   397
2 43111  97.4031  77.8562 0012518 294.9668 131.4786 15.20672244  5774
1 43111U 18004C   18194.50000000  .00010856  00000-0  31000-4 0   406
2 43111  97.4034  78.8398 0012540 292.1253 205.2797 15.20694156  5925
1 43111U 18004C   18195.50000000  .00010164  00000-0  31000-4 0   410
2 43111  97.4033  79.8239 0012522 288.6076 279.8331 15.20715658  6071
1 43111U 18004C   18196.50000000  .00009470  00000-0  31000-4 0   420
2 43111  97.4036  80.8078 0012567 284.6162 354.9322 15.20734429  6227
1 43111U 18004C   18197.50000000  .00008813  00000-0  31000-4 0   432
2 43111  97.4037  81.7919 0012551 280.7475  69.9793 15.20752694  6374
1 43111U 18004C   18198.50000000  .00008227  00000-0  31000-4 0   443
2 43111  97.4043  82.7765 0012564 277.7201 144.2487 15.20769490  6524
1 43111U 18004C   18199.50000000  .00007746  00000-0  31000-4 0   450
2 43111  97.4045  83.7604 0012546 274.6738 218.5970 15.20786446  6678
1 43111U 18004C   18200.50000000  .00007397  00000-0  31000-4 0   466
2 43111  97.4044  84.7442 0012560 270.4462 294.1832 15.20801739  6829
1 43111U 18004C   18201.50000000  .00007198  00000-0  31000-4 0   477
2 43111  97.4046  85.7287 0012549 268.1831   7.8540 15.20817073  6979
1 43111U 18004C   18202.50000000  .00007162  00000-0  31000-4 0   480
2 43111  97.4050  86.7133 0012581 263.0208  84.4828 15.20831419  7121
1 43111U 18004C   18203.50000000  .00007291  00000-0  31000-4 0   495
2 43111  97.4047  87.6974 0012556 260.3384 158.6758 15.20845514  7270
1 43111U 18004C   18210.50000000  .00011355  00000-0  31000-4 0   501
2 43111  97.4059  94.5893 0012432 235.3218 325.9371 15.20972324  8328
1 43111U 18004C   18211.50000000  .00012011  00000-0  31000-4 0   513
2 43111  97.4061  95.5740 0012367 232.8373  40.4486 15.20994703  8471
1 43111U 18004C   18212.50000000  .00012577  00000-0  31000-4 0   522
2 43111  97.4061  96.5590 0012370 229.0152 116.3913 15.21018620  8623
1 43111U 18004C   18213.50000000  .00013023  00000-0  31000-4 0   531
2 43111  97.4061  97.5437 0012336 224.9714 192.6515 15.21045214  8774
1 43111U 18004C   18214.50000000  .00013326  00000-0  31000-4 0   549
2 43111  97.4062  98.5290 0012300 221.7799 268.1431 15.21072093  8920
1 43111U 18004C   18215.50000000  .00013470  00000-0  31000-4 0   551
2 43111  97.4064  99.5136 0012246 218.6399 343.6828 15.21098768  9075
1 43111U 18004C   18216.50000000  .00013447  00000-0  31000-4 0   567
2 43111  97.4064 100.4986 0012217 213.6473  61.1682 15.21125915  9228
1 43111U 18004C   18217.50000000  .00013258  00000-0  31000-4 0   579
2 43111  97.4067 101.4837 0012148 210.8676 136.5404 15.21151862  9379
1 43111U 18004C   18218.50000000  .00012913  00000-0  31000-4 0   588
2 43111  97.4065 102.4688 0012104 207.3629 212.7336 15.21177212  9528
1 43111U 18004C   18219.50000000  .00012432  00000-0  31000-4 0   596
2 43111  97.4068 103.4542 0012069 204.4541 288.4294 15.21202856  9674
1 43111U 18004C   18220.50000000  .00011840  00000-0  31000-4 0   602
2 43111  97.4070 104.4396 0012037 200.9169   4.8394 15.21226425  9823
1 43111U 18004C   18221.50000000  .00011170  00000-0  31000-4 0   610
2 43111  97.4073 105.4248 0012041 197.4442  81.2689 15.21249794  9978
1 43111U 18004C   18222.50000000  .00010459  00000-0  31000-4 0   621
2 43111  97.4075 106.4095 0011967 193.8689 157.8801 15.21270974 10129
1 43111U 18004C   18223.50000000  .00009746  00000-0  31000-4 0   630
2 43111  97.4077 107.3952 0011908 190.7501 234.1102 15.21291966 10270
1 43111U 18004C   18224.50000000  .00009069  00000-0  31000-4 0   640
2 43111  97.4074 108.3805 0011855 186.1603 311.8855 15.21310611 10422

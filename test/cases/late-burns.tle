1 43111U 18004C   18152.00000000  .00000000  00000-0  00000-0 0  9990
2 43111  90.0000  40.0000 0011000   0.0000  10.0000 15.20279803    05
1 43111U 18004C   18153.00000000  .00000000  00000-0  00000-0 0  9991
2 43111  90.0000  40.0000 0011000   0.0000  79.1916 15.20279803   153
1 43111U 18004C   18154.00000000  .00000000  00000-0  00000-0 0  9992
2 43111  90.0000  40.0000 0011000   0.0000 148.3831 15.20279803   305
1 43111U 18004C   18155.00000000  .00000000  00000-0  00000-0 0  9993
2 43111  90.0000  40.0000 0011000   0.0000 217.5747 15.20279803   456
1 43111U 18004C   18156.00000000  .00000000  00000-0  00000-0 0  9994
2 43111  90.0000  40.0000 0011000   0.0000 286.7662 15.20279803   607
1 43111U 18004C   18157.00000000  .00000000  00000-0  00000-0 0  9995
2 43111  90.0000  40.0000 0011000   0.0000 355.9578 15.20279803   758
1 43111U 18004C   18158.00000000  .00000000  00000-0  00000-0 0  9996
2 43111  90.0000  40.0000 0011000   0.0000  65.1494 15.20279803   902
1 43111U 18004C   18159.00000000  .00000000  00000-0  00000-0 0  9997
2 43111  90.0000  40.0000 0011000   0.0000 134.3409 15.20279803  1054
1 43111U 18004C   18160.00000000  .00000000  00000-0  00000-0 0  9999
2 43111  90.0000  40.0000 0011000   0.0000 203.5325 15.20279803  1207
1 43111U 18004C   18161.00000000  .00000000  00000-0  00000-0 0  9990
2 43111  90.0000  40.0000 0011000   0.0000 272.7240 15.20279803  1357
1 43111U 18004C   18162.00000000  .00000000  00000-0  00000-0 0  9991
2 43111  90.0000  40.0000 0011000   0.0000 341.9156 15.20279803  1509
1 43111U 18004C   18163.00000000  .00000000  00000-0  00000-0 0  9992
2 43111  90.0000  40.0000 0011000   0.0000  51.1072 15.20279803  1652
1 43111U 18004C   18164.00000000  .00000000  00000-0  00000-0 0  9993
2 43111  90.0000  40.0000 0011000   0.0000 120.2987 15.20279803  1802
1 43111U 18004C   18165.00000000  .00000000  00000-0  00000-0 0  9994
2 43111  90.0000  40.0000 0011000   0.0000 189.4903 15.20279803  1953
1 43111U 18004C   18166.00000000  .00000000  00000-0  00000-0 0  9995
2 43111  90.0000  40.0000 0011000   0.0000 258.6818 15.20279803  2105
1 43111U 18004C   18167.00000000  .00000000  00000-0  00000-0 0  9996
2 43111  90.0000  40.0000 0011000   0.0000 327.8734 15.20279803  2257
1 43111U 18004C   18168.00000000  .00000000  00000-0  00000-0 0  9997
2 43111  90.0000  40.0000 0011000   0.0000  37.0650 15.20279803  2401
1 43111U 18004C   18169.00000000  .00000000  00000-0  00000-0 0  9998
2 43111  90.0000  40.0000 0011000   0.0000 106.2565 15.20279803  2551
1 43111U 18004C   18170.00000000  .00000000  00000-0  00000-0 0  9990
2 43111  90.0000  40.0000 0011000   0.0000 175.4481 15.20279803  2703
1 43111U 18004C   18171.00000000  .00000000  00000-0  00000-0 0  9991
2 43111  90.0000  40.0000 0011000   0.0000 244.6396 15.20279803  2853
1 43111U 18004C   18172.00000000  .00000000  00000-0  00000-0 0  9992
2 43111  90.0000  40.0000 0011000   0.0000 313.8312 15.20279803  3008
1 43111U 18004C   18173.00000000  .00000000  00000-0  00000-0 0  9993
2 43111  90.0000  40.0000 0011000   0.0000  23.0228 15.20279803  3150
1 43111U 18004C   18174.00000000  .00000000  00000-0  00000-0 0  9994
2 43111  90.0000  40.0000 0011000   0.0000  92.2143 15.20279803  3301
1 43111U 18004C   18175.00000000  .00000000  00000-0  00000-0 0  9995
2 43111  90.0000  40.0000 0011000   0.0000 161.4059 15.20279803  3452
1 43111U 18004C   18176.00000000  .00000000  00000-0  00000-0 0  9996
2 43111  90.0000  40.0000 0011000   0.0000 230.5974 15.20279803  3603
1 43111U 18004C   18177.00000000  .00000000  00000-0  00000-0 0  9997
2 43111  90.0000  40.0000 0011000   0.0000 299.7890 15.20279803  3753
1 43111U 18004C   18178.00000000  .00000000  00000-0  00000-0 0  9998
2 43111  90.0000  40.0000 0011000   0.0000   8.9806 15.20279803  3907
1 43111U 18004C   18179.00000000  .00000000  00000-0  00000-0 0  9999
2 43111  90.0000  40.0000 0011000   0.0000  78.1721 15.20279803  4059
1 43111U 18004C   18180.00000000  .00000000  00000-0  00000-0 0  9991
2 43111  90.0000  40.0000 0011000   0.0000 147.3637 15.20279803  4201
1 43111U 18004C   18181.00000000  .00000000  00000-0  00000-0 0  9992
2 43111  90.0000  40.0000 0011000   0.0000 216.5552 15.20279803  4352
1 43111U 18004C   18182.00000000  .00000000  00000-0  00000-0 0  9993
2 43111  90.0000  40.0000 0011000   0.0000 285.7468 15.20279803  4503
1 43111U 18004C   18183.00000000  .00000000  00000-0  00000-0 0  9994
2 43111  90.0000  40.0000 0011000   0.0000 354.9384 15.20279803  4655
1 43111U 18004C   18184.00000000  .00000000  00000-0  00000-0 0  9995
2 43111  90.0000  40.0000 0011000   0.0000  64.1299 15.20279803  4807
1 43111U 18004C   18185.00000000  .00000000  00000-0  00000-0 0  9996
2 43111  90.0000  40.0000 0011000   0.0000 139.2774 15.20942654  4956
1 43111U 18004C   18186.00000000  .00000000  00000-0  00000-0 0  9997
2 43111  90.0000  40.0000 0011000   0.0000 210.8514 15.20942654  5102
1 43111U 18004C   18187.00000000  .00000000  00000-0  00000-0 0  9998
2 43111  90.0000  40.0000 0011000   0.0000 282.4253 15.20942654  5253
1 43111U 18004C   18188.00000000  .00000000  00000-0  00000-0 0  9999
2 43111  90.0000  40.0000 0011000   0.0000 353.9993 15.20942654  5405
1 43111U 18004C   18189.00000000  .00000000  00000-0  00000-0 0  9990
2 43111  90.0000  40.0000 0011000   0.0000  65.5732 15.20942654  5558
1 43111U 18004C   18190.00000000  .00000000  00000-0  00000-0 0  9992
2 43111  90.0000  40.0000 0011000   0.0000 137.1471 15.20942654  5701
1 43111U 18004C   18191.00000000  .00000000  00000-0  00000-0 0  9993
2 43111  90.0000  40.0000 0011000   0.0000 208.7211 15.20942654  5854
1 43111U 18004C   18192.00000000  .00000000  00000-0  00000-0 0  9994
2 43111  90.0000  40.0000 0011000   0.0000 280.2950 15.20942654  6007
1 43111U 18004C   18193.00000000  .00000000  00000-0  00000-0 0  9995
2 43111  90.0000  40.0000 0011000   0.0000 351.8690 15.20942654  6159
1 43111U 18004C   18194.00000000  .00000000  00000-0  00000-0 0  9996
2 43111  90.0000  40.0000 0011000   0.0000  63.4429 15.20942654  6302
1 43111U 18004C   18195.00000000  .00000000  00000-0  00000-0 0  9997
2 43111  90.0000  40.0000 0011000   0.0000 135.0169 15.20942654  6455
1 43111U 18004C   18196.00000000  .00000000  00000-0  00000-0 0  9998
2 43111  90.0000  40.0000 0011000   0.0000 206.5908 15.20942654  6607
1 43111U 18004C   18197.00000000  .00000000  00000-0  00000-0 0  9999
2 43111  90.0000  40.0000 0011000   0.0000 248.4281 15.17633205  6757
1 43111U 18004C   18198.00000000  .00000000  00000-0  00000-0 0  9990
2 43111  90.0000  40.0000 0011000   0.0000 308.1074 15.17633205  6908
1 43111U 18004C   18199.00000000  .00000000  00000-0  00000-0 0  9991
2 43111  90.0000  40.0000 0011000   0.0000   7.7867 15.17633205  7057
1 43111U 18004C   18200.00000000  .00000000  00000-0  00000-0 0  9994
2 43111  90.0000  40.0000 0011000   0.0000  67.4660 15.17633205  7208
1 43111U 18004C   18201.00000000  .00000000  00000-0  00000-0 0  9995
2 43111  90.0000  40.0000 0011000   0.0000 127.1453 15.17633205  7358
1 43111U 18004C   18202.00000000  .00000000  00000-0  00000-0 0  9996
2 43111  90.0000  40.0000 0011000   0.0000 186.8246 15.17633205  7507
1 43111U 18004C   18203.00000000  .00000000  00000-0  00000-0 0  9997
2 43111  90.0000  40.0000 0011000   0.0000 246.5039 15.17633205  7657
1 43111U 18004C   18204.00000000  .00000000  00000-0  00000-0 0  9998
2 43111  90.0000  40.0000 0011000   0.0000 306.1831 15.17633205  7807
1 43111U 18004C   18205.00000000  .00000000  00000-0  00000-0 0  9999
2 43111  90.0000  40.0000 0011000   0.0000   5.8624 15.17633205  7956
1 43111U 18004C   18206.00000000  .00000000  00000-0  00000-0 0  9990
2 43111  90.0000  40.0000 0011000   0.0000  65.5417 15.17633205  8107
1 43111U 18004C   18207.00000000  .00000000  00000-0  00000-0 0  9991
2 43111  90.0000  40.0000 0011000   0.0000 125.2210 15.17633205  8258
1 43111U 18004C   18208.00000000  .00000000  00000-0  00000-0 0  9992
2 43111  90.0000  40.0000 0011000   0.0000 184.9003 15.17633205  8407
1 43111U 18004C   18209.00000000  .00000000  00000-0  00000-0 0  9993
2 43111  90.0000  40.0000 0011000   0.0000 244.5796 15.17633205  8555
1 43111U 18004C   18210.00000000  .00000000  00000-0  00000-0 0  9995
2 43111  90.0000  40.0000 0011000   0.0000 304.2589 15.17633205  8706
1 43111U 18004C   18211.00000000  .00000000  00000-0  00000-0 0  9996
2 43111  90.0000  40.0000 0011000   0.0000   3.9382 15.17633205  8856
1 43111U 18004C   18212.00000000  .00000000  00000-0  00000-0 0  9997
2 43111  90.0000  40.0000 0011000   0.0000  63.6175 15.17633205  9007
1 43111U 18004C   18213.00000000  .00000000  00000-0  00000-0 0  9998
2 43111  90.0000  40.0000 0011000   0.0000 123.2967 15.17633205  9155
1 43111U 18004C   18214.00000000  .00000000  00000-0  00000-0 0  9999
2 43111  90.0000  40.0000 0011000   0.0000 182.9760 15.17633205  9305
1 43111U 18004C   18215.00000000  .00000000  00000-0  00000-0 0  9990
2 43111  90.0000  40.0000 0011000   0.0000 242.6553 15.17633205  9455
1 43111U 18004C   18216.00000000  .00000000  00000-0  00000-0 0  9991
2 43111  90.0000  40.0000 0011000   0.0000 302.3346 15.17633205  9606
1 43111U 18004C   18217.00000000  .00000000  00000-0  00000-0 0  9992
2 43111  90.0000  40.0000 0011000   0.0000   2.0139 15.17633205  9756
1 43111U 18004C   18218.00000000  .00000000  00000-0  00000-0 0  9993
2 43111  90.0000  40.0000 0011000   0.0000  61.6932 15.17633205  9905
1 43111U 18004C   18219.00000000  .00000000  00000-0  00000-0 0  9994
2 43111  90.0000  40.0000 0011000   0.0000 121.3725 15.17633205 10057
1 43111U 18004C   18220.00000000  .00000000  00000-0  00000-0 0  9996
2 43111  90.0000  40.0000 0011000   0.0000 181.0518 15.17633205 10207
1 43111U 18004C   18221.00000000  .00000000  00000-0  00000-0 0  9997
2 43111  90.0000  40.0000 0011000   0.0000 240.7311 15.17633205 10357
1 43111U 18004C   18222.00000000  .00000000  00000-0  00000-0 0  9998
2 43111  90.0000  40.0000 0011000   0.0000 300.4104 15.17633205 10508
1 43111U 18004C   18223.00000000  .00000000  00000-0  00000-0 0  9999
2 43111  90.0000  40.0000 0011000   0.0000   0.0896 15.17633205 10655
1 43111U 18004C   18224.00000000  .00000000  00000-0  00000-0 0  9990
2 43111  90.0000  40.0000 0011000   0.0000  59.7689 15.17633205 10803
1 43111U 18004C   18225.00000000  .00000000  00000-0  00000-0 0  9991
2 43111  90.0000  40.0000 0011000   0.0000 119.4482 15.17633205 10954
1 43111U 18004C   18226.00000000  .00000000  00000-0  00000-0 0  9992
2 43111  90.0000  40.0000 0011000   0.0000 179.1275 15.17633205 11105
1 43111U 18004C   18227.00000000  .00000000  00000-0  00000-0 0  9993
2 43111  90.0000  40.0000 0011000   0.0000 238.8068 15.17633205 11254
1 43111U 18004C   18228.00000000  .00000000  00000-0  00000-0 0  9994
2 43111  90.0000  40.0000 0011000   0.0000 298.4861 15.17633205 11404

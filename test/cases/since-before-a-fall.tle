1 43111U 18004C   18152.00000000  .00000000  00000-0  00000-0 0  9990
2 43111  90.0000  40.0000 0011000   0.0000  10.0000 15.20279803    05
1 43111U 18004C   18152.40000000  .00000000  00000-0  00000-0 0  9994
2 43111  90.0000  40.0000 0011000   0.0000  37.6766 15.20279803    65
1 43111U 18004C   18152.80000000  .00000000  00000-0  00000-0 0  9998
2 43111  90.0000  40.0000 0011000   0.0000  65.3532 15.20279803   121
1 43111U 18004C   18153.20000000  .00000000  00000-0  00000-0 0  9993
2 43111  90.0000  40.0000 0011000   0.0000  93.0299 15.20279803   185
1 43111U 18004C   18153.60000000  .00000000  00000-0  00000-0 0  9997
2 43111  90.0000  40.0000 0011000   0.0000 120.7065 15.20279803   241
1 43111U 18004C   18154.00000000  .00000000  00000-0  00000-0 0  9992
2 43111  90.0000  40.0000 0011000   0.0000 148.3831 15.20279803   305
1 43111U 18004C   18154.40000000  .00000000  00000-0  00000-0 0  9996
2 43111  90.0000  40.0000 0011000   0.0000 176.0597 15.20279803   368
1 43111U 18004C   18154.80000000  .00000000  00000-0  00000-0 0  9990
2 43111  90.0000  40.0000 0011000   0.0000 203.7364 15.20279803   425
1 43111U 18004C   18155.20000000  .00000000  00000-0  00000-0 0  9995
2 43111  90.0000  40.0000 0011000   0.0000 231.4130 15.20279803   480
1 43111U 18004C   18155.60000000  .00000000  00000-0  00000-0 0  9999
2 43111  90.0000  40.0000 0011000   0.0000 259.0896 15.20279803   542
1 43111U 18004C   18156.00000000  .00000000  00000-0  00000-0 0  9994
2 43111  90.0000  40.0000 0011000   0.0000 286.7662 15.20279803   607
1 43111U 18004C   18156.40000000  .00000000  00000-0  00000-0 0  9998
2 43111  90.0000  40.0000 0011000   0.0000 314.4429 15.20279803   663
1 43111U 18004C   18156.80000000  .00000000  00000-0  00000-0 0  9992
2 43111  90.0000  40.0000 0011000   0.0000 342.1195 15.20279803   728
1 43111U 18004C   18157.20000000  .00000000  00000-0  00000-0 0  9997
2 43111  90.0000  40.0000 0011000   0.0000   9.7961 15.20279803   781
1 43111U 18004C   18157.60000000  .00000000  00000-0  00000-0 0  9991
2 43111  90.0000  40.0000 0011000   0.0000  37.4727 15.20279803   846
1 43111U 18004C   18158.00000000  .00000000  00000-0  00000-0 0  9996
2 43111  90.0000  40.0000 0011000   0.0000  65.1494 15.20279803   902
1 43111U 18004C   18158.40000000  .00000000  00000-0  00000-0 0  9990
2 43111  90.0000  40.0000 0011000   0.0000  92.8260 15.20279803   966
1 43111U 18004C   18158.80000000  .00000000  00000-0  00000-0 0  9994
2 43111  90.0000  40.0000 0011000   0.0000 120.5026 15.20279803  1023
1 43111U 18004C   18159.20000000  .00000000  00000-0  00000-0 0  9999
2 43111  90.0000  40.0000 0011000   0.0000 148.1792 15.20279803  1085
1 43111U 18004C   18159.60000000  .00000000  00000-0  00000-0 0  9993
2 43111  90.0000  40.0000 0011000   0.0000 175.8559 15.20279803  1140
1 43111U 18004C   18160.00000000  .00000000  00000-0  00000-0 0  9999
2 43111  90.0000  40.0000 0011000   0.0000 203.5325 15.20279803  1207
1 43111U 18004C   18160.40000000  .00000000  00000-0  00000-0 0  9993
2 43111  90.0000  40.0000 0011000   0.0000 231.2091 15.20279803  1261
1 43111U 18004C   18160.80000000  .00000000  00000-0  00000-0 0  9997
2 43111  90.0000  40.0000 0011000   0.0000 258.8857 15.20279803  1323
1 43111U 18004C   18161.20000000  .00000000  00000-0  00000-0 0  9992
2 43111  90.0000  40.0000 0011000   0.0000 286.5624 15.20279803  1389
1 43111U 18004C   18161.60000000  .00000000  00000-0  00000-0 0  9996
2 43111  90.0000  40.0000 0011000   0.0000 314.2390 15.20279803  1445
1 43111U 18004C   18162.00000000  .00000000  00000-0  00000-0 0  9991
2 43111  90.0000  40.0000 0011000   0.0000 341.9156 15.20279803  1509
1 43111U 18004C   18162.40000000  .00000000  00000-0  00000-0 0  9995
2 43111  90.0000  40.0000 0011000   0.0000   9.5922 15.20279803  1563
1 43111U 18004C   18162.80000000  .00000000  00000-0  00000-0 0  9999
2 43111  90.0000  40.0000 0011000   0.0000  37.2688 15.20279803  1627
1 43111U 18004C   18163.20000000  .00000000  00000-0  00000-0 0  9994
2 43111  90.0000  40.0000 0011000   0.0000  64.9455 15.20279803  1682
1 43111U 18004C   18163.60000000  .00000000  00000-0  00000-0 0  9998
2 43111  90.0000  40.0000 0011000   0.0000  92.6221 15.20279803  1748
1 43111U 18004C   18164.00000000  .00000000  00000-0  00000-0 0  9993
2 43111  90.0000  40.0000 0011000   0.0000 120.2987 15.20279803  1802
1 43111U 18004C   18164.40000000  .00000000  00000-0  00000-0 0  9997
2 43111  90.0000  40.0000 0011000   0.0000 147.9753 15.20279803  1865
1 43111U 18004C   18164.80000000  .00000000  00000-0  00000-0 0  9991
2 43111  90.0000  40.0000 0011000   0.0000 175.6520 15.20279803  1922
1 43111U 18004C   18165.20000000  .00000000  00000-0  00000-0 0  9996
2 43111  90.0000  40.0000 0011000   0.0000 203.3286 15.20279803  1986
1 43111U 18004C   18165.60000000  .00000000  00000-0  00000-0 0  9990
2 43111  90.0000  40.0000 0011000   0.0000 231.0052 15.20279803  2043
1 43111U 18004C   18166.00000000  .00000000  00000-0  00000-0 0  9995
2 43111  90.0000  40.0000 0011000   0.0000 258.6818 15.20279803  2105
1 43111U 18004C   18166.40000000  .00000000  00000-0  00000-0 0  9999
2 43111  90.0000  40.0000 0011000   0.0000 286.3585 15.20279803  2160
1 43111U 18004C   18166.80000000  .00000000  00000-0  00000-0 0  9993
2 43111  90.0000  40.0000 0011000   0.0000 314.0351 15.20279803  2227
1 43111U 18004C   18167.20000000  .00000000  00000-0  00000-0 0  9998
2 43111  90.0000  40.0000 0011000   0.0000 341.7117 15.20279803  2280
1 43111U 18004C   18167.60000000  .00000000  00000-0  00000-0 0  9992
2 43111  90.0000  40.0000 0011000   0.0000   9.3883 15.20279803  2344
1 43111U 18004C   18168.00000000  .00000000  00000-0  00000-0 0  9997
2 43111  90.0000  40.0000 0011000   0.0000  37.0650 15.20279803  2401
1 43111U 18004C   18168.40000000  .00000000  00000-0  00000-0 0  9991
2 43111  90.0000  40.0000 0011000   0.0000  64.7416 15.20279803  2453
1 43111U 18004C   18168.80000000  .00000000  00000-0  00000-0 0  9995
2 43111  90.0000  40.0000 0011000   0.0000  92.4182 15.20279803  2529
1 43111U 18004C   18169.20000000  .00000000  00000-0  00000-0 0  9990
2 43111  90.0000  40.0000 0011000   0.0000 120.0948 15.20279803  2583
1 43111U 18004C   18169.60000000  .00000000  00000-0  00000-0 0  9994
2 43111  90.0000  40.0000 0011000   0.0000 147.7715 15.20279803  2648
1 43111U 18004C   18170.00000000  .00000000  00000-0  00000-0 0  9990
2 43111  90.0000  40.0000 0011000   0.0000 175.4481 15.20279803  2703
1 43111U 18004C   18170.40000000  .00000000  00000-0  00000-0 0  9994
2 43111  90.0000  40.0000 0011000   0.0000 203.1247 15.20279803  2768
1 43111U 18004C   18170.80000000  .00000000  00000-0  00000-0 0  9998
2 43111  90.0000  40.0000 0011000   0.0000 230.8013 15.20279803  2823
1 43111U 18004C   18171.20000000  .00000000  00000-0  00000-0 0  9993
2 43111  90.0000  40.0000 0011000   0.0000 258.4780 15.20279803  2886
1 43111U 18004C   18171.60000000  .00000000  00000-0  00000-0 0  9997
2 43111  90.0000  40.0000 0011000   0.0000 286.1546 15.20279803  2941
1 43111U 18004C   18172.00000000  .00000000  00000-0  00000-0 0  9992
2 43111  90.0000  40.0000 0011000   0.0000 313.8312 15.20279803  3008
1 43111U 18004C   18172.40000000  .00000000  00000-0  00000-0 0  9996
2 43111  90.0000  40.0000 0011000   0.0000 341.5078 15.20279803  3061
1 43111U 18004C   18172.80000000  .00000000  00000-0  00000-0 0  9990
2 43111  90.0000  40.0000 0011000   0.0000   9.1844 15.20279803  3126
1 43111U 18004C   18173.20000000  .00000000  00000-0  00000-0 0  9995
2 43111  90.0000  40.0000 0011000   0.0000  36.8611 15.20279803  3181
1 43111U 18004C   18173.60000000  .00000000  00000-0  00000-0 0  9999
2 43111  90.0000  40.0000 0011000   0.0000  64.5377 15.20279803  3245
1 43111U 18004C   18174.00000000  .00000000  00000-0  00000-0 0  9994
2 43111  90.0000  40.0000 0011000   0.0000  92.2143 15.20279803  3301
1 43111U 18004C   18174.40000000  .00000000  00000-0  00000-0 0  9998
2 43111  90.0000  40.0000 0011000   0.0000 119.8909 15.20279803  3363
1 43111U 18004C   18174.80000000  .00000000  00000-0  00000-0 0  9992
2 43111  90.0000  40.0000 0011000   0.0000 147.5676 15.20279803  3429
1 43111U 18004C   18175.20000000  .00000000  00000-0  00000-0 0  9997
2 43111  90.0000  40.0000 0011000   0.0000 175.2442 15.20279803  3484
1 43111U 18004C   18175.60000000  .00000000  00000-0  00000-0 0  9991
2 43111  90.0000  40.0000 0011000   0.0000 202.9208 15.20279803  3549
1 43111U 18004C   18176.00000000  .00000000  00000-0  00000-0 0  9996
2 43111  90.0000  40.0000 0011000   0.0000 230.5974 15.20279803  3603
1 43111U 18004C   18176.40000000  .00000000  00000-0  00000-0 0  9990
2 43111  90.0000  40.0000 0011000   0.0000 258.2741 15.20279803  3668
1 43111U 18004C   18176.80000000  .00000000  00000-0  00000-0 0  9994
2 43111  90.0000  40.0000 0011000   0.0000 285.9507 15.20279803  3722
1 43111U 18004C   18177.20000000  .00000000  00000-0  00000-0 0  9999
2 43111  90.0000  40.0000 0011000   0.0000 313.6273 15.20279803  3787
1 43111U 18004C   18177.60000000  .00000000  00000-0  00000-0 0  9993
2 43111  90.0000  40.0000 0011000   0.0000 341.3039 15.20279803  3842
1 43111U 18004C   18178.00000000  .00000000  00000-0  00000-0 0  9998
2 43111  90.0000  40.0000 0011000   0.0000   8.9806 15.20279803  3907
1 43111U 18004C   18178.40000000  .00000000  00000-0  00000-0 0  9992
2 43111  90.0000  40.0000 0011000   0.0000  36.6572 15.20279803  3961
1 43111U 18004C   18178.80000000  .00000000  00000-0  00000-0 0  9996
2 43111  90.0000  40.0000 0011000   0.0000  64.3338 15.20279803  4027
1 43111U 18004C   18179.20000000  .00000000  00000-0  00000-0 0  9991
2 43111  90.0000  40.0000 0011000   0.0000  92.0104 15.20279803  4082
1 43111U 18004C   18179.60000000  .00000000  00000-0  00000-0 0  9995
2 43111  90.0000  40.0000 0011000   0.0000 119.6871 15.20279803  4146
1 43111U 18004C   18180.00000000  .00000000  00000-0  00000-0 0  9991
2 43111  90.0000  40.0000 0011000   0.0000 147.3637 15.20279803  4201
1 43111U 18004C   18180.40000000  .00000000  00000-0  00000-0 0  9995
2 43111  90.0000  40.0000 0011000   0.0000 175.0403 15.20279803  4266
1 43111U 18004C   18180.80000000  .00000000  00000-0  00000-0 0  9999
2 43111  90.0000  40.0000 0011000   0.0000 202.7169 15.20279803  4320
1 43111U 18004C   18181.20000000  .00000000  00000-0  00000-0 0  9994
2 43111  90.0000  40.0000 0011000   0.0000 230.3936 15.20279803  4385
1 43111U 18004C   18181.60000000  .00000000  00000-0  00000-0 0  9998
2 43111  90.0000  40.0000 0011000   0.0000 258.0702 15.20279803  4440
1 43111U 18004C   18182.00000000  .00000000  00000-0  00000-0 0  9993
2 43111  90.0000  40.0000 0011000   0.0000 285.7468 15.20279803  4503
1 43111U 18004C   18182.40000000  .00000000  00000-0  00000-0 0  9997
2 43111  90.0000  40.0000 0011000   0.0000 313.4234 15.20279803  4569
1 43111U 18004C   18182.80000000  .00000000  00000-0  00000-0 0  9991
2 43111  90.0000  40.0000 0011000   0.0000 341.1000 15.20279803  4625
1 43111U 18004C   18183.20000000  .00000000  00000-0  00000-0 0  9996
2 43111  90.0000  40.0000 0011000   0.0000   8.7767 15.20279803  4687
1 43111U 18004C   18183.60000000  .00000000  00000-0  00000-0 0  9990
2 43111  90.0000  40.0000 0011000   0.0000  36.4533 15.20279803  4743
1 43111U 18004C   18184.00000000  .00000000  00000-0  00000-0 0  9995
2 43111  90.0000  40.0000 0011000   0.0000  64.1299 15.20279803  4807
1 43111U 18004C   18184.40000000  .00000000  00000-0  00000-0 0  9999
2 43111  90.0000  40.0000 0011000   0.0000  91.8065 15.20279803  4861
1 43111U 18004C   18184.80000000  .00000000  00000-0  00000-0 0  9993
2 43111  90.0000  40.0000 0011000   0.0000 119.4832 15.20279803  4916
1 43111U 18004C   18185.20000000  .00000000  00000-0  00000-0 0  9998
2 43111  90.0000  40.0000 0011000   0.0000 147.1598 15.20279803  4980
1 43111U 18004C   18185.60000000  .00000000  00000-0  00000-0 0  9992
2 43111  90.0000  40.0000 0011000   0.0000 174.8364 15.20279803  5046
1 43111U 18004C   18186.00000000  .00000000  00000-0  00000-0 0  9997
2 43111  90.0000  40.0000 0011000   0.0000 202.5130 15.20279803  5103
1 43111U 18004C   18186.40000000  .00000000  00000-0  00000-0 0  9991
2 43111  90.0000  40.0000 0011000   0.0000 230.1897 15.20279803  5166
1 43111U 18004C   18186.80000000  .00000000  00000-0  00000-0 0  9995
2 43111  90.0000  40.0000 0011000   0.0000 257.8663 15.20279803  5220
1 43111U 18004C   18187.20000000  .00000000  00000-0  00000-0 0  9990
2 43111  90.0000  40.0000 0011000   0.0000 285.5429 15.20279803  5284
1 43111U 18004C   18187.60000000  .00000000  00000-0  00000-0 0  9994
2 43111  90.0000  40.0000 0011000   0.0000 313.2195 15.20279803  5340
1 43111U 18004C   18188.00000000  .00000000  00000-0  00000-0 0  9999
2 43111  90.0000  40.0000 0011000   0.0000 340.8962 15.20279803  5405
1 43111U 18004C   18188.40000000  .00000000  00000-0  00000-0 0  9993
2 43111  90.0000  40.0000 0011000   0.0000   8.5728 15.20279803  5469
1 43111U 18004C   18188.80000000  .00000000  00000-0  00000-0 0  9997
2 43111  90.0000  40.0000 0011000   0.0000  36.2494 15.20279803  5524
1 43111U 18004C   18189.20000000  .00000000  00000-0  00000-0 0  9992
2 43111  90.0000  40.0000 0011000   0.0000  63.9260 15.20279803  5588
1 43111U 18004C   18189.60000000  .00000000  00000-0  00000-0 0  9996
2 43111  90.0000  40.0000 0011000   0.0000  91.6027 15.20279803  5644
1 43111U 18004C   18190.00000000  .00000000  00000-0  00000-0 0  9992
2 43111  90.0000  40.0000 0011000   0.0000 119.2793 15.20279803  5708
1 43111U 18004C   18190.40000000  .00000000  00000-0  00000-0 0  9996
2 43111  90.0000  40.0000 0011000   0.0000 146.9559 15.20279803  5761
1 43111U 18004C   18190.80000000  .00000000  00000-0  00000-0 0  9990
2 43111  90.0000  40.0000 0011000   0.0000 174.6325 15.20279803  5827
1 43111U 18004C   18191.20000000  .00000000  00000-0  00000-0 0  9995
2 43111  90.0000  40.0000 0011000   0.0000 202.3092 15.20279803  5883
1 43111U 18004C   18191.60000000  .00000000  00000-0  00000-0 0  9999
2 43111  90.0000  40.0000 0011000   0.0000 229.9858 15.20279803  5945
1 43111U 18004C   18192.00000000  .00000000  00000-0  00000-0 0  9994
2 43111  90.0000  40.0000 0011000   0.0000 257.6624 15.20279803  6002
1 43111U 18004C   18192.40000000  .00000000  00000-0  00000-0 0  9998
2 43111  90.0000  40.0000 0011000   0.0000 285.3390 15.20279803  6066
1 43111U 18004C   18192.80000000  .00000000  00000-0  00000-0 0  9992
2 43111  90.0000  40.0000 0011000   0.0000 313.0156 15.20279803  6122
1 43111U 18004C   18193.20000000  .00000000  00000-0  00000-0 0  9997
2 43111  90.0000  40.0000 0011000   0.0000 340.6923 15.20279803  6186
1 43111U 18004C   18193.60000000  .00000000  00000-0  00000-0 0  9991
2 43111  90.0000  40.0000 0011000   0.0000   8.3689 15.20279803  6240
1 43111U 18004C   18194.00000000  .00000000  00000-0  00000-0 0  9996
2 43111  90.0000  40.0000 0011000   0.0000  36.0455 15.20279803  6306
1 43111U 18004C   18194.40000000  .00000000  00000-0  00000-0 0  9990
2 43111  90.0000  40.0000 0011000   0.0000  63.7221 15.20279803  6360
1 43111U 18004C   18194.80000000  .00000000  00000-0  00000-0 0  9994
2 43111  90.0000  40.0000 0011000   0.0000  91.3988 15.20279803  6424
1 43111U 18004C   18195.20000000  .00000000  00000-0  00000-0 0  9999
2 43111  90.0000  40.0000 0011000   0.0000 119.0754 15.20279803  6489
1 43111U 18004C   18195.60000000  .00000000  00000-0  00000-0 0  9993
2 43111  90.0000  40.0000 0011000   0.0000 146.7520 15.20279803  6544
1 43111U 18004C   18196.00000000  .00000000  00000-0  00000-0 0  9998
2 43111  90.0000  40.0000 0011000   0.0000 174.4286 15.20279803  6608
1 43111U 18004C   18196.40000000  .00000000  00000-0  00000-0 0  9992
2 43111  90.0000  40.0000 0011000   0.0000 202.1053 15.20279803  6665
1 43111U 18004C   18196.80000000  .00000000  00000-0  00000-0 0  9996
2 43111  90.0000  40.0000 0011000   0.0000 229.7819 15.20279803  6727
1 43111U 18004C   18197.20000000  .00000000  00000-0  00000-0 0  9991
2 43111  90.0000  40.0000 0011000   0.0000 257.4585 15.20279803  6781
1 43111U 18004C   18197.60000000  .00000000  00000-0  00000-0 0  9995
2 43111  90.0000  40.0000 0011000   0.0000 285.1351 15.20279803  6847
1 43111U 18004C   18198.00000000  .00000000  00000-0  00000-0 0  9990
2 43111  90.0000  40.0000 0011000   0.0000 312.8118 15.20279803  6903
1 43111U 18004C   18198.40000000  .00000000  00000-0  00000-0 0  9994
2 43111  90.0000  40.0000 0011000   0.0000 340.4884 15.20279803  6966
1 43111U 18004C   18198.80000000  .00000000  00000-0  00000-0 0  9998
2 43111  90.0000  40.0000 0011000   0.0000   8.1650 15.20279803  7023
1 43111U 18004C   18199.20000000  .00000000  00000-0  00000-0 0  9993
2 43111  90.0000  40.0000 0011000   0.0000  35.8416 15.20279803  7086
1 43111U 18004C   18199.60000000  .00000000  00000-0  00000-0 0  9997
2 43111  90.0000  40.0000 0011000   0.0000  63.5183 15.20279803  7142
1 43111U 18004C   18200.00000000  .00000000  00000-0  00000-0 0  9994
2 43111  90.0000  40.0000 0011000   0.0000  91.1949 15.20279803  7206
1 43111U 18004C   18200.40000000  .00000000  00000-0  00000-0 0  9998
2 43111  90.0000  40.0000 0011000   0.0000 118.8715 15.20279803  7260
1 43111U 18004C   18200.80000000  .00000000  00000-0  00000-0 0  9992
2 43111  90.0000  40.0000 0011000   0.0000 146.5481 15.20279803  7325
1 43111U 18004C   18201.20000000  .00000000  00000-0  00000-0 0  9997
2 43111  90.0000  40.0000 0011000   0.0000 174.2247 15.20279803  7389
1 43111U 18004C   18201.60000000  .00000000  00000-0  00000-0 0  9991
2 43111  90.0000  40.0000 0011000   0.0000 201.9014 15.20279803  7446
1 43111U 18004C   18202.00000000  .00000000  00000-0  00000-0 0  9996
2 43111  90.0000  40.0000 0011000   0.0000 229.5780 15.20279803  7509
1 43111U 18004C   18202.40000000  .00000000  00000-0  00000-0 0  9990
2 43111  90.0000  40.0000 0011000   0.0000 257.2546 15.20279803  7563
1 43111U 18004C   18202.80000000  .00000000  00000-0  00000-0 0  9994
2 43111  90.0000  40.0000 0011000   0.0000 284.9312 15.20279803  7628
1 43111U 18004C   18203.20000000  .00000000  00000-0  00000-0 0  9999
2 43111  90.0000  40.0000 0011000   0.0000 312.6079 15.20279803  7683
1 43111U 18004C   18203.60000000  .00000000  00000-0  00000-0 0  9993
2 43111  90.0000  40.0000 0011000   0.0000 340.2845 15.20279803  7748
1 43111U 18004C   18204.00000000  .00000000  00000-0  00000-0 0  9998
2 43111  90.0000  40.0000 0011000   0.0000   7.9611 15.20279803  7803
1 43111U 18004C   18204.40000000  .00000000  00000-0  00000-0 0  9992
2 43111  90.0000  40.0000 0011000   0.0000  35.6377 15.20279803  7866
1 43111U 18004C   18204.80000000  .00000000  00000-0  00000-0 0  9996
2 43111  90.0000  40.0000 0011000   0.0000  63.3144 15.20279803  7923
1 43111U 18004C   18205.20000000  .00000000  00000-0  00000-0 0  9991
2 43111  90.0000  40.0000 0011000   0.0000  90.9910 15.20279803  7986
1 43111U 18004C   18205.60000000  .00000000  00000-0  00000-0 0  9995
2 43111  90.0000  40.0000 0011000   0.0000 118.6676 15.20279803  8041
1 43111U 18004C   18206.00000000  .00000000  00000-0  00000-0 0  9990
2 43111  90.0000  40.0000 0011000   0.0000 146.3442 15.20279803  8107
1 43111U 18004C   18206.40000000  .00000000  00000-0  00000-0 0  9994
2 43111  90.0000  40.0000 0011000   0.0000 174.0209 15.20279803  8162
1 43111U 18004C   18206.80000000  .00000000  00000-0  00000-0 0  9998
2 43111  90.0000  40.0000 0011000   0.0000 201.6975 15.20279803  8226
1 43111U 18004C   18207.20000000  .00000000  00000-0  00000-0 0  9993
2 43111  90.0000  40.0000 0011000   0.0000 229.3741 15.20279803  8280
1 43111U 18004C   18207.60000000  .00000000  00000-0  00000-0 0  9997
2 43111  90.0000  40.0000 0011000   0.0000 257.0507 15.20279803  8345
1 43111U 18004C   18208.00000000  .00000000  00000-0  00000-0 0  9992
2 43111  90.0000  40.0000 0011000   0.0000 284.7274 15.20279803  8400
1 43111U 18004C   18208.40000000  .00000000  00000-0  00000-0 0  9996
2 43111  90.0000  40.0000 0011000   0.0000 312.4040 15.20279803  8466
1 43111U 18004C   18208.80000000  .00000000  00000-0  00000-0 0  9990
2 43111  90.0000  40.0000 0011000   0.0000 340.0806 15.20279803  8520
1 43111U 18004C   18209.20000000  .00000000  00000-0  00000-0 0  9995
2 43111  90.0000  40.0000 0011000   0.0000   7.7572 15.20279803  8583
1 43111U 18004C   18209.60000000  .00000000  00000-0  00000-0 0  9999
2 43111  90.0000  40.0000 0011000   0.0000  35.4339 15.20279803  8649
1 43111U 18004C   18210.00000000  .00000000  00000-0  00000-0 0  9995
2 43111  90.0000  40.0000 0011000   0.0000  63.1105 15.20279803  8705
1 43111U 18004C   18210.40000000  .00000000  00000-0  00000-0 0  9999
2 43111  90.0000  40.0000 0011000   0.0000  90.7871 15.20279803  8767
1 43111U 18004C   18210.80000000  .00000000  00000-0  00000-0 0  9993
2 43111  90.0000  40.0000 0011000   0.0000 118.4637 15.20279803  8822
1 43111U 18004C   18211.20000000  .00000000  00000-0  00000-0 0  9998
2 43111  90.0000  40.0000 0011000   0.0000 146.1403 15.20279803  8887
1 43111U 18004C   18211.60000000  .00000000  00000-0  00000-0 0  9992
2 43111  90.0000  40.0000 0011000   0.0000 173.8170 15.20279803  8942
1 43111U 18004C   18212.00000000  .00000000  00000-0  00000-0 0  9997
2 43111  90.0000  40.0000 0011000   0.0000 201.4936 15.20279803  9008
1 43111U 18004C   18212.40000000  .00000000  00000-0  00000-0 0  9991
2 43111  90.0000  40.0000 0011000   0.0000 229.1732 15.20285987  9065
1 43111U 18004C   18212.80000000  .00000000  00000-0  00000-0 0  9995
2 43111  90.0000  40.0000 0011000   0.0000 256.8706 15.20304541  9128
1 43111U 18004C   18213.20000000  .00000000  00000-0  00000-0 0  9990
2 43111  90.0000  40.0000 0011000   0.0000 284.6035 15.20335464  9186
1 43111U 18004C   18213.60000000  .00000000  00000-0  00000-0 0  9994
2 43111  90.0000  40.0000 0011000   0.0000 312.3898 15.20378758  9242
1 43111U 18004C   18214.00000000  .00000000  00000-0  00000-0 0  9999
2 43111  90.0000  40.0000 0011000   0.0000 340.2472 15.20434425  9301
1 43111U 18004C   18214.40000000  .00000000  00000-0  00000-0 0  9993
2 43111  90.0000  40.0000 0011000   0.0000   8.1935 15.20502467  9363
1 43111U 18004C   18214.80000000  .00000000  00000-0  00000-0 0  9997
2 43111  90.0000  40.0000 0011000   0.0000  36.2466 15.20582887  9425
1 43111U 18004C   18215.20000000  .00000000  00000-0  00000-0 0  9992
2 43111  90.0000  40.0000 0011000   0.0000  64.4238 15.20674141  9486
1 43111U 18004C   18215.60000000  .00000000  00000-0  00000-0 0  9996
2 43111  90.0000  40.0000 0011000   0.0000  92.7341 15.20766952  9544
1 43111U 18004C   18216.00000000  .00000000  00000-0  00000-0 0  9991
2 43111  90.0000  40.0000 0011000   0.0000 121.1778 15.20859771  9604
1 43111U 18004C   18216.40000000  .00000000  00000-0  00000-0 0  9995
2 43111  90.0000  40.0000 0011000   0.0000 149.7549 15.20952601  9668
1 43111U 18004C   18216.80000000  .00000000  00000-0  00000-0 0  9999
2 43111  90.0000  40.0000 0011000   0.0000 178.4655 15.21045439  9725
1 43111U 18004C   18217.20000000  .00000000  00000-0  00000-0 0  9994
2 43111  90.0000  40.0000 0011000   0.0000 207.3096 15.21138287  9786
1 43111U 18004C   18217.60000000  .00000000  00000-0  00000-0 0  9998
2 43111  90.0000  40.0000 0011000   0.0000 236.2872 15.21231145  9832
1 43111U 18004C   18218.00000000  .00000000  00000-0  00000-0 0  9993
2 43111  90.0000  40.0000 0011000   0.0000 265.3983 15.21324012  9902
1 43111U 18004C   18218.40000000  .00000000  00000-0  00000-0 0  9997
2 43111  90.0000  40.0000 0011000   0.0000 294.6429 15.21416888  9961
1 43111U 18004C   18218.80000000  .00000000  00000-0  00000-0 0  9991
2 43111  90.0000  40.0000 0011000   0.0000 324.0210 15.21509774 10023
1 43111U 18004C   18219.20000000  .00000000  00000-0  00000-0 0  9996
2 43111  90.0000  40.0000 0011000   0.0000 353.5327 15.21602670 10084
1 43111U 18004C   18219.60000000  .00000000  00000-0  00000-0 0  9990
2 43111  90.0000  40.0000 0011000   0.0000  23.1779 15.21695575 10137
1 43111U 18004C   18220.00000000  .00000000  00000-0  00000-0 0  9996
2 43111  90.0000  40.0000 0011000   0.0000  52.9567 15.21788489 10207
1 43111U 18004C   18220.40000000  .00000000  00000-0  00000-0 0  9990
2 43111  90.0000  40.0000 0011000   0.0000  82.8691 15.21881413 10264
1 43111U 18004C   18220.80000000  .00000000  00000-0  00000-0 0  9994
2 43111  90.0000  40.0000 0011000   0.0000 112.9151 15.21974346 10325
1 43111U 18004C   18221.20000000  .00000000  00000-0  00000-0 0  9999
2 43111  90.0000  40.0000 0011000   0.0000 143.0947 15.22067288 10388
1 43111U 18004C   18221.60000000  .00000000  00000-0  00000-0 0  9993
2 43111  90.0000  40.0000 0011000   0.0000 173.4079 15.22160240 10440
1 43111U 18004C   18222.00000000  .00000000  00000-0  00000-0 0  9998
2 43111  90.0000  40.0000 0011000   0.0000 203.8548 15.22253202 10507
1 43111U 18004C   18222.40000000  .00000000  00000-0  00000-0 0  9992
2 43111  90.0000  40.0000 0011000   0.0000 234.4353 15.22346173 10567
1 43111U 18004C   18222.80000000  .00000000  00000-0  00000-0 0  9996
2 43111  90.0000  40.0000 0011000   0.0000 265.1495 15.22439153 10623
1 43111U 18004C   18223.20000000  .00000000  00000-0  00000-0 0  9991
2 43111  90.0000  40.0000 0011000   0.0000 295.9974 15.22532143 10685
1 43111U 18004C   18223.60000000  .00000000  00000-0  00000-0 0  9995
2 43111  90.0000  40.0000 0011000   0.0000 326.9789 15.22625143 10744
1 43111U 18004C   18224.00000000  .00000000  00000-0  00000-0 0  9990
2 43111  90.0000  40.0000 0011000   0.0000 358.0942 15.22718152 10801

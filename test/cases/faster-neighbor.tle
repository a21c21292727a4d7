1 43111U 18004C   18152.00000000  .00000000  00000-0  00000-0 0  9990
2 43111  90.0000  40.0000 0011000   0.0000  10.0000 15.20279803    05
1 43111U 18004C   18152.40000000  .00000000  00000-0  00000-0 0  9994
2 43111  90.0000  40.0000 0011000   0.0000  37.6766 15.20279803    65
1 43111U 18004C   18152.80000000  .00000000  00000-0  00000-0 0  9998
2 43111  90.0000  40.0000 0011000   0.0000  65.3532 15.20279803   121
1 43111U 18004C   18153.20000000  .00000000  00000-0  00000-0 0  9993
2 43111  90.0000  40.0000 0011000   0.0000  93.0299 15.20279803   185
1 43111U 18004C   18153.60000000  .00000000  00000-0  00000-0 0  9997
2 43111  90.0000  40.0000 0011000   0.0000 120.7065 15.20279803   241
1 43111U 18004C   18154.00000000  .00000000  00000-0  00000-0 0  9992
2 43111  90.0000  40.0000 0011000   0.0000 148.3831 15.20279803   305
1 43111U 18004C   18154.40000000  .00000000  00000-0  00000-0 0  9996
2 43111  90.0000  40.0000 0011000   0.0000 176.0597 15.20279803   368
1 43111U 18004C   18154.80000000  .00000000  00000-0  00000-0 0  9990
2 43111  90.0000  40.0000 0011000   0.0000 203.7364 15.20279803   425
1 43111U 18004C   18155.20000000  .00000000  00000-0  00000-0 0  9995
2 43111  90.0000  40.0000 0011000   0.0000 231.4130 15.20279803   480
1 43111U 18004C   18155.60000000  .00000000  00000-0  00000-0 0  9999
2 43111  90.0000  40.0000 0011000   0.0000 259.0896 15.20279803   542
1 43111U 18004C   18156.00000000  .00000000  00000-0  00000-0 0  9994
2 43111  90.0000  40.0000 0011000   0.0000 286.7662 15.20279803   607
1 43111U 18004C   18156.40000000  .00000000  00000-0  00000-0 0  9998
2 43111  90.0000  40.0000 0011000   0.0000 314.4429 15.20279803   663
1 43111U 18004C   18156.80000000  .00000000  00000-0  00000-0 0  9992
2 43111  90.0000  40.0000 0011000   0.0000 342.1195 15.20279803   728
1 43111U 18004C   18157.20000000  .00000000  00000-0  00000-0 0  9997
2 43111  90.0000  40.0000 0011000   0.0000   9.7961 15.20279803   781
1 43111U 18004C   18157.60000000  .00000000  00000-0  00000-0 0  9991
2 43111  90.0000  40.0000 0011000   0.0000  37.4727 15.20279803   846
1 43111U 18004C   18158.00000000  .00000000  00000-0  00000-0 0  9996
2 43111  90.0000  40.0000 0011000   0.0000  65.1494 15.20279803   902
1 43111U 18004C   18158.40000000  .00000000  00000-0  00000-0 0  9990
2 43111  90.0000  40.0000 0011000   0.0000  92.8260 15.20279803   966
1 43111U 18004C   18158.80000000  .00000000  00000-0  00000-0 0  9994
2 43111  90.0000  40.0000 0011000   0.0000 120.5026 15.20279803  1023
1 43111U 18004C   18159.20000000  .00000000  00000-0  00000-0 0  9999
2 43111  90.0000  40.0000 0011000   0.0000 148.1792 15.20279803  1085
1 43111U 18004C   18159.60000000  .00000000  00000-0  00000-0 0  9993
2 43111  90.0000  40.0000 0011000   0.0000 175.8559 15.20279803  1140
1 43111U 18004C   18160.00000000  .00000000  00000-0  00000-0 0  9999
2 43111  90.0000  40.0000 0011000   0.0000 203.5325 15.20279803  1207
1 43111U 18004C   18160.40000000  .00000000  00000-0  00000-0 0  9993
2 43111  90.0000  40.0000 0011000   0.0000 231.2091 15.20279803  1261
1 43111U 18004C   18160.80000000  .00000000  00000-0  00000-0 0  9997
2 43111  90.0000  40.0000 0011000   0.0000 258.8857 15.20279803  1323
1 43111U 18004C   18161.20000000  .00000000  00000-0  00000-0 0  9992
2 43111  90.0000  40.0000 0011000   0.0000 286.5624 15.20279803  1389
1 43111U 18004C   18161.60000000  .00000000  00000-0  00000-0 0  9996
2 43111  90.0000  40.0000 0011000   0.0000 314.2390 15.20279803  1445
1 43111U 18004C   18162.00000000  .00000000  00000-0  00000-0 0  9991
2 43111  90.0000  40.0000 0011000   0.0000 341.9156 15.20279803  1509
1 43111U 18004C   18162.40000000  .00000000  00000-0  00000-0 0  9995
2 43111  90.0000  40.0000 0011000   0.0000   9.5922 15.20279803  1563
1 43111U 18004C   18162.80000000  .00000000  00000-0  00000-0 0  9999
2 43111  90.0000  40.0000 0011000   0.0000  37.2688 15.20279803  1627
1 43111U 18004C   18163.20000000  .00000000  00000-0  00000-0 0  9994
2 43111  90.0000  40.0000 0011000   0.0000  64.9455 15.20279803  1682
1 43111U 18004C   18163.60000000  .00000000  00000-0  00000-0 0  9998
2 43111  90.0000  40.0000 0011000   0.0000  92.6221 15.20279803  1748
1 43111U 18004C   18164.00000000  .00000000  00000-0  00000-0 0  9993
2 43111  90.0000  40.0000 0011000   0.0000 120.2987 15.20279803  1802
1 43111U 18004C   18164.40000000  .00000000  00000-0  00000-0 0  9997
2 43111  90.0000  40.0000 0011000   0.0000 147.9753 15.20279803  1865
1 43111U 18004C   18164.80000000  .00000000  00000-0  00000-0 0  9991
2 43111  90.0000  40.0000 0011000   0.0000 175.6520 15.20279803  1922
1 43111U 18004C   18165.20000000  .00000000  00000-0  00000-0 0  9996
2 43111  90.0000  40.0000 0011000   0.0000 203.3286 15.20279803  1986
1 43111U 18004C   18165.60000000  .00000000  00000-0  00000-0 0  9990
2 43111  90.0000  40.0000 0011000   0.0000 231.0052 15.20279803  2043
1 43111U 18004C   18166.00000000  .00000000  00000-0  00000-0 0  9995
2 43111  90.0000  40.0000 0011000   0.0000 258.6818 15.20279803  2105
1 43111U 18004C   18166.40000000  .00000000  00000-0  00000-0 0  9999
2 43111  90.0000  40.0000 0011000   0.0000 286.3585 15.20279803  2160
1 43111U 18004C   18166.80000000  .00000000  00000-0  00000-0 0  9993
2 43111  90.0000  40.0000 0011000   0.0000 314.0351 15.20279803  2227
1 43111U 18004C   18167.20000000  .00000000  00000-0  00000-0 0  9998
2 43111  90.0000  40.0000 0011000   0.0000 341.7117 15.20279803  2280
1 43111U 18004C   18167.60000000  .00000000  00000-0  00000-0 0  9992
2 43111  90.0000  40.0000 0011000   0.0000   9.3883 15.20279803  2344
1 43111U 18004C   18168.00000000  .00000000  00000-0  00000-0 0  9997
2 43111  90.0000  40.0000 0011000   0.0000  37.0650 15.20279803  2401
1 43111U 18004C   18168.40000000  .00000000  00000-0  00000-0 0  9991
2 43111  90.0000  40.0000 0011000   0.0000  64.7416 15.20279803  2453
1 43111U 18004C   18168.80000000  .00000000  00000-0  00000-0 0  9995
2 43111  90.0000  40.0000 0011000   0.0000  92.4182 15.20279803  2529
1 43111U 18004C   18169.20000000  .00000000  00000-0  00000-0 0  9990
2 43111  90.0000  40.0000 0011000   0.0000 120.0948 15.20279803  2583
1 43111U 18004C   18169.60000000  .00000000  00000-0  00000-0 0  9994
2 43111  90.0000  40.0000 0011000   0.0000 147.7715 15.20279803  2648
1 43111U 18004C   18170.00000000  .00000000  00000-0  00000-0 0  9990
2 43111  90.0000  40.0000 0011000   0.0000 175.4481 15.20279803  2703
1 43111U 18004C   18170.40000000  .00000000  00000-0  00000-0 0  9994
2 43111  90.0000  40.0000 0011000   0.0000 203.1247 15.20279803  2768
1 43111U 18004C   18170.80000000  .00000000  00000-0  00000-0 0  9998
2 43111  90.0000  40.0000 0011000   0.0000 230.8013 15.20279803  2823
1 43111U 18004C   18171.20000000  .00000000  00000-0  00000-0 0  9993
2 43111  90.0000  40.0000 0011000   0.0000 258.4780 15.20279803  2886
1 43111U 18004C   18171.60000000  .00000000  00000-0  00000-0 0  9997
2 43111  90.0000  40.0000 0011000   0.0000 286.1546 15.20279803  2941
1 43111U 18004C   18172.00000000  .00000000  00000-0  00000-0 0  9992
2 43111  90.0000  40.0000 0011000   0.0000 313.8312 15.20279803  3008
1 43111U 18004C   18172.40000000  .00000000  00000-0  00000-0 0  9996
2 43111  90.0000  40.0000 0011000   0.0000 341.5078 15.20279803  3061
1 43111U 18004C   18172.80000000  .00000000  00000-0  00000-0 0  9990
2 43111  90.0000  40.0000 0011000   0.0000   9.1844 15.20279803  3126
1 43111U 18004C   18173.20000000  .00000000  00000-0  00000-0 0  9995
2 43111  90.0000  40.0000 0011000   0.0000  36.8611 15.20279803  3181
1 43111U 18004C   18173.60000000  .00000000  00000-0  00000-0 0  9999
2 43111  90.0000  40.0000 0011000   0.0000  64.5377 15.20279803  3245
1 43111U 18004C   18174.00000000  .00000000  00000-0  00000-0 0  9994
2 43111  90.0000  40.0000 0011000   0.0000  92.2143 15.20279803  3301
1 43111U 18004C   18174.40000000  .00000000  00000-0  00000-0 0  9998
2 43111  90.0000  40.0000 0011000   0.0000 119.8909 15.20279803  3363
1 43111U 18004C   18174.80000000  .00000000  00000-0  00000-0 0  9992
2 43111  90.0000  40.0000 0011000   0.0000 147.5676 15.20279803  3429
1 43111U 18004C   18175.20000000  .00000000  00000-0  00000-0 0  9997
2 43111  90.0000  40.0000 0011000   0.0000 175.2442 15.20279803  3484
1 43111U 18004C   18175.60000000  .00000000  00000-0  00000-0 0  9991
2 43111  90.0000  40.0000 0011000   0.0000 202.9208 15.20279803  3549
1 43111U 18004C   18176.00000000  .00000000  00000-0  00000-0 0  9996
2 43111  90.0000  40.0000 0011000   0.0000 230.5974 15.20279803  3603
1 43111U 18004C   18176.40000000  .00000000  00000-0  00000-0 0  9990
2 43111  90.0000  40.0000 0011000   0.0000 258.2741 15.20279803  3668
1 43111U 18004C   18176.80000000  .00000000  00000-0  00000-0 0  9994
2 43111  90.0000  40.0000 0011000   0.0000 285.9507 15.20279803  3722
1 43111U 18004C   18177.20000000  .00000000  00000-0  00000-0 0  9999
2 43111  90.0000  40.0000 0011000   0.0000 313.6273 15.20279803  3787
1 43111U 18004C   18177.60000000  .00000000  00000-0  00000-0 0  9993
2 43111  90.0000  40.0000 0011000   0.0000 341.3039 15.20279803  3842
1 43111U 18004C   18178.00000000  .00000000  00000-0  00000-0 0  9998
2 43111  90.0000  40.0000 0011000   0.0000   8.9806 15.20279803  3907
1 43111U 18004C   18178.40000000  .00000000  00000-0  00000-0 0  9992
2 43111  90.0000  40.0000 0011000   0.0000  36.6572 15.20279803  3961
1 43111U 18004C   18178.80000000  .00000000  00000-0  00000-0 0  9996
2 43111  90.0000  40.0000 0011000   0.0000  64.3338 15.20279803  4027
1 43111U 18004C   18179.20000000  .00000000  00000-0  00000-0 0  9991
2 43111  90.0000  40.0000 0011000   0.0000  92.0104 15.20279803  4082
1 43111U 18004C   18179.60000000  .00000000  00000-0  00000-0 0  9995
2 43111  90.0000  40.0000 0011000   0.0000 119.6871 15.20279803  4146
1 43111U 18004C   18180.00000000  .00000000  00000-0  00000-0 0  9991
2 43111  90.0000  40.0000 0011000   0.0000 147.3637 15.20279803  4201
1 43111U 18004C   18180.40000000  .00000000  00000-0  00000-0 0  9995
2 43111  90.0000  40.0000 0011000   0.0000 175.0403 15.20279803  4266
1 43111U 18004C   18180.80000000  .00000000  00000-0  00000-0 0  9999
2 43111  90.0000  40.0000 0011000   0.0000 202.7169 15.20279803  4320
1 43111U 18004C   18181.20000000  .00000000  00000-0  00000-0 0  9994
2 43111  90.0000  40.0000 0011000   0.0000 230.3936 15.20279803  4385
1 43111U 18004C   18181.60000000  .00000000  00000-0  00000-0 0  9998
2 43111  90.0000  40.0000 0011000   0.0000 258.0702 15.20279803  4440
1 43111U 18004C   18182.00000000  .00000000  00000-0  00000-0 0  9993
2 43111  90.0000  40.0000 0011000   0.0000 285.7468 15.20279803  4503
1 43111U 18004C   18182.40000000  .00000000  00000-0  00000-0 0  9997
2 43111  90.0000  40.0000 0011000   0.0000 313.4234 15.20279803  4569
1 43111U 18004C   18182.80000000  .00000000  00000-0  00000-0 0  9991
2 43111  90.0000  40.0000 0011000   0.0000 341.1000 15.20279803  4625
1 43111U 18004C   18183.20000000  .00000000  00000-0  00000-0 0  9996
2 43111  90.0000  40.0000 0011000   0.0000   8.7767 15.20279803  4687
1 43111U 18004C   18183.60000000  .00000000  00000-0  00000-0 0  9990
2 43111  90.0000  40.0000 0011000   0.0000  36.4533 15.20279803  4743
1 43111U 18004C   18184.00000000  .00000000  00000-0  00000-0 0  9995
2 43111  90.0000  40.0000 0011000   0.0000  64.1299 15.20279803  4807
1 43111U 18004C   18184.40000000  .00000000  00000-0  00000-0 0  9999
2 43111  90.0000  40.0000 0011000   0.0000  91.8065 15.20279803  4861
1 43111U 18004C   18184.80000000  .00000000  00000-0  00000-0 0  9993
2 43111  90.0000  40.0000 0011000   0.0000 119.4832 15.20279803  4916
1 43111U 18004C   18185.20000000  .00000000  00000-0  00000-0 0  9998
2 43111  90.0000  40.0000 0011000   0.0000 147.1598 15.20279803  4980
1 43111U 18004C   18185.60000000  .00000000  00000-0  00000-0 0  9992
2 43111  90.0000  40.0000 0011000   0.0000 174.8364 15.20279803  5046
1 43111U 18004C   18186.00000000  .00000000  00000-0  00000-0 0  9997
2 43111  90.0000  40.0000 0011000   0.0000 202.5130 15.20279803  5103
1 43111U 18004C   18186.40000000  .00000000  00000-0  00000-0 0  9991
2 43111  90.0000  40.0000 0011000   0.0000 230.1897 15.20279803  5166
1 43111U 18004C   18186.80000000  .00000000  00000-0  00000-0 0  9995
2 43111  90.0000  40.0000 0011000   0.0000 257.8663 15.20279803  5220
1 43111U 18004C   18187.20000000  .00000000  00000-0  00000-0 0  9990
2 43111  90.0000  40.0000 0011000   0.0000 285.5429 15.20279803  5284
1 43111U 18004C   18187.60000000  .00000000  00000-0  00000-0 0  9994
2 43111  90.0000  40.0000 0011000   0.0000 313.2195 15.20279803  5340
1 43111U 18004C   18188.00000000  .00000000  00000-0  00000-0 0  9999
2 43111  90.0000  40.0000 0011000   0.0000 340.8962 15.20279803  5405
1 43111U 18004C   18188.40000000  .00000000  00000-0  00000-0 0  9993
2 43111  90.0000  40.0000 0011000   0.0000   8.5728 15.20279803  5469
1 43111U 18004C   18188.80000000  .00000000  00000-0  00000-0 0  9997
2 43111  90.0000  40.0000 0011000   0.0000  36.2494 15.20279803  5524
1 43111U 18004C   18189.20000000  .00000000  00000-0  00000-0 0  9992
2 43111  90.0000  40.0000 0011000   0.0000  63.9260 15.20279803  5588
1 43111U 18004C   18189.60000000  .00000000  00000-0  00000-0 0  9996
2 43111  90.0000  40.0000 0011000   0.0000  91.6027 15.20279803  5644
1 43111U 18004C   18190.00000000  .00000000  00000-0  00000-0 0  9992
2 43111  90.0000  40.0000 0011000   0.0000 119.2793 15.20279803  5708
1 43111U 18004C   18190.40000000  .00000000  00000-0  00000-0 0  9996
2 43111  90.0000  40.0000 0011000   0.0000 146.9559 15.20279803  5761
1 43111U 18004C   18190.80000000  .00000000  00000-0  00000-0 0  9990
2 43111  90.0000  40.0000 0011000   0.0000 174.6325 15.20279803  5827
1 43111U 18004C   18191.20000000  .00000000  00000-0  00000-0 0  9995
2 43111  90.0000  40.0000 0011000   0.0000 202.3092 15.20279803  5883
1 43111U 18004C   18191.60000000  .00000000  00000-0  00000-0 0  9999
2 43111  90.0000  40.0000 0011000   0.0000 229.9858 15.20279803  5945
1 43111U 18004C   18192.00000000  .00000000  00000-0  00000-0 0  9994
2 43111  90.0000  40.0000 0011000   0.0000  46.2511 15.21008966  6000
1 43111U 18004C   18192.40000000  .00000000  00000-0  00000-0 0  9998
2 43111  90.0000  40.0000 0011000   0.0000  74.9836 15.21019576  6063
1 43111U 18004C   18192.80000000  .00000000  00000-0  00000-0 0  9992
2 43111  90.0000  40.0000 0011000   0.0000 103.7314 15.21030187  6123
1 43111U 18004C   18193.20000000  .00000000  00000-0  00000-0 0  9997
2 43111  90.0000  40.0000 0011000   0.0000 132.4945 15.21040797  6186
1 43111U 18004C   18193.60000000  .00000000  00000-0  00000-0 0  9991
2 43111  90.0000  40.0000 0011000   0.0000 161.2728 15.21051408  6243
1 43111U 18004C   18194.00000000  .00000000  00000-0  00000-0 0  9996
2 43111  90.0000  40.0000 0011000   0.0000 190.0663 15.21062019  6308
1 43111U 18004C   18194.40000000  .00000000  00000-0  00000-0 0  9990
2 43111  90.0000  40.0000 0011000   0.0000 218.8751 15.21072630  6361
1 43111U 18004C   18194.80000000  .00000000  00000-0  00000-0 0  9994
2 43111  90.0000  40.0000 0011000   0.0000 247.6992 15.21083241  6425
1 43111U 18004C   18195.20000000  .00000000  00000-0  00000-0 0  9999
2 43111  90.0000  40.0000 0011000   0.0000 276.5385 15.21093852  6487
1 43111U 18004C   18195.60000000  .00000000  00000-0  00000-0 0  9993
2 43111  90.0000  40.0000 0011000   0.0000 305.3931 15.21104463  6543
1 43111U 18004C   18196.00000000  .00000000  00000-0  00000-0 0  9998
2 43111  90.0000  40.0000 0011000   0.0000 334.2629 15.21115075  6606
1 43111U 18004C   18196.40000000  .00000000  00000-0  00000-0 0  9992
2 43111  90.0000  40.0000 0011000   0.0000   3.1480 15.21125686  6668
1 43111U 18004C   18196.80000000  .00000000  00000-0  00000-0 0  9996
2 43111  90.0000  40.0000 0011000   0.0000  32.0484 15.21136298  6721
1 43111U 18004C   18197.20000000  .00000000  00000-0  00000-0 0  9991
2 43111  90.0000  40.0000 0011000   0.0000  60.9640 15.21146910  6783
1 43111U 18004C   18197.60000000  .00000000  00000-0  00000-0 0  9995
2 43111  90.0000  40.0000 0011000   0.0000  89.8948 15.21157521  6841
1 43111U 18004C   18198.00000000  .00000000  00000-0  00000-0 0  9990
2 43111  90.0000  40.0000 0011000   0.0000 118.8409 15.21168134  6905
1 43111U 18004C   18198.40000000  .00000000  00000-0  00000-0 0  9994
2 43111  90.0000  40.0000 0011000   0.0000 147.8023 15.21178746  6965
1 43111U 18004C   18198.80000000  .00000000  00000-0  00000-0 0  9998
2 43111  90.0000  40.0000 0011000   0.0000 176.7789 15.21189358  7024
1 43111U 18004C   18199.20000000  .00000000  00000-0  00000-0 0  9993
2 43111  90.0000  40.0000 0011000   0.0000 205.7708 15.21199970  7085
1 43111U 18004C   18199.60000000  .00000000  00000-0  00000-0 0  9997
2 43111  90.0000  40.0000 0011000   0.0000 234.7779 15.21210583  7146
1 43111U 18004C   18200.00000000  .00000000  00000-0  00000-0 0  9994
2 43111  90.0000  40.0000 0011000   0.0000 263.8003 15.21221196  7208
1 43111U 18004C   18200.40000000  .00000000  00000-0  00000-0 0  9998
2 43111  90.0000  40.0000 0011000   0.0000 292.8380 15.21231808  7265
1 43111U 18004C   18200.80000000  .00000000  00000-0  00000-0 0  9992
2 43111  90.0000  40.0000 0011000   0.0000 321.8909 15.21242421  7325
1 43111U 18004C   18201.20000000  .00000000  00000-0  00000-0 0  9997
2 43111  90.0000  40.0000 0011000   0.0000 350.9591 15.21253034  7383
1 43111U 18004C   18201.60000000  .00000000  00000-0  00000-0 0  9991
2 43111  90.0000  40.0000 0011000   0.0000  20.0425 15.21263647  7442
1 43111U 18004C   18202.00000000  .00000000  00000-0  00000-0 0  9996
2 43111  90.0000  40.0000 0011000   0.0000  49.1412 15.21274261  7501
1 43111U 18004C   18202.40000000  .00000000  00000-0  00000-0 0  9990
2 43111  90.0000  40.0000 0011000   0.0000  78.2551 15.21284874  7565
1 43111U 18004C   18202.80000000  .00000000  00000-0  00000-0 0  9994
2 43111  90.0000  40.0000 0011000   0.0000 107.3843 15.21295488  7623
1 43111U 18004C   18203.20000000  .00000000  00000-0  00000-0 0  9999
2 43111  90.0000  40.0000 0011000   0.0000 136.5288 15.21306101  7681
1 43111U 18004C   18203.60000000  .00000000  00000-0  00000-0 0  9993
2 43111  90.0000  40.0000 0011000   0.0000 165.6885 15.21316715  7746
1 43111U 18004C   18204.00000000  .00000000  00000-0  00000-0 0  9998
2 43111  90.0000  40.0000 0011000   0.0000 194.8635 15.21327329  7803
1 43111U 18004C   18204.40000000  .00000000  00000-0  00000-0 0  9992
2 43111  90.0000  40.0000 0011000   0.0000 224.0537 15.21337943  7869
1 43111U 18004C   18204.80000000  .00000000  00000-0  00000-0 0  9996
2 43111  90.0000  40.0000 0011000   0.0000 253.2592 15.21348557  7924
1 43111U 18004C   18205.20000000  .00000000  00000-0  00000-0 0  9991
2 43111  90.0000  40.0000 0011000   0.0000 282.4799 15.21359171  7987
1 43111U 18004C   18205.60000000  .00000000  00000-0  00000-0 0  9995
2 43111  90.0000  40.0000 0011000   0.0000 311.7160 15.21369786  8046
1 43111U 18004C   18206.00000000  .00000000  00000-0  00000-0 0  9990
2 43111  90.0000  40.0000 0011000   0.0000 340.9672 15.21380400  8101
1 43111U 18004C   18206.40000000  .00000000  00000-0  00000-0 0  9994
2 43111  90.0000  40.0000 0011000   0.0000  10.2338 15.21391015  8167
1 43111U 18004C   18206.80000000  .00000000  00000-0  00000-0 0  9998
2 43111  90.0000  40.0000 0011000   0.0000  39.5156 15.21401630  8221
1 43111U 18004C   18207.20000000  .00000000  00000-0  00000-0 0  9993
2 43111  90.0000  40.0000 0011000   0.0000  68.8126 15.21412244  8282
1 43111U 18004C   18207.60000000  .00000000  00000-0  00000-0 0  9997
2 43111  90.0000  40.0000 0011000   0.0000  98.1249 15.21422859  8344
1 43111U 18004C   18208.00000000  .00000000  00000-0  00000-0 0  9992
2 43111  90.0000  40.0000 0011000   0.0000 127.4525 15.21433475  8400
1 43111U 18004C   18208.40000000  .00000000  00000-0  00000-0 0  9996
2 43111  90.0000  40.0000 0011000   0.0000 156.7953 15.21444090  8461
1 43111U 18004C   18208.80000000  .00000000  00000-0  00000-0 0  9990
2 43111  90.0000  40.0000 0011000   0.0000 186.1534 15.21454705  8524
1 43111U 18004C   18209.20000000  .00000000  00000-0  00000-0 0  9995
2 43111  90.0000  40.0000 0011000   0.0000 215.5268 15.21465321  8587
1 43111U 18004C   18209.60000000  .00000000  00000-0  00000-0 0  9999
2 43111  90.0000  40.0000 0011000   0.0000 244.9154 15.21475936  8647
1 43111U 18004C   18210.00000000  .00000000  00000-0  00000-0 0  9995
2 43111  90.0000  40.0000 0011000   0.0000 274.3193 15.21486552  8700
1 43111U 18004C   18210.40000000  .00000000  00000-0  00000-0 0  9999
2 43111  90.0000  40.0000 0011000   0.0000 303.7385 15.21497168  8761
1 43111U 18004C   18210.80000000  .00000000  00000-0  00000-0 0  9993
2 43111  90.0000  40.0000 0011000   0.0000 333.1729 15.21507784  8823
1 43111U 18004C   18211.20000000  .00000000  00000-0  00000-0 0  9998
2 43111  90.0000  40.0000 0011000   0.0000   2.6225 15.21518400  8885
1 43111U 18004C   18211.60000000  .00000000  00000-0  00000-0 0  9992
2 43111  90.0000  40.0000 0011000   0.0000  32.0875 15.21529016  8945
1 43111U 18004C   18212.00000000  .00000000  00000-0  00000-0 0  9997
2 43111  90.0000  40.0000 0011000   0.0000 213.4033 15.20611168  9003
1 43111U 18004C   18212.40000000  .00000000  00000-0  00000-0 0  9991
2 43111  90.0000  40.0000 0011000   0.0000 241.5564 15.20611168  9060
1 43111U 18004C   18212.80000000  .00000000  00000-0  00000-0 0  9995
2 43111  90.0000  40.0000 0011000   0.0000 269.7094 15.20611168  9127
1 43111U 18004C   18213.20000000  .00000000  00000-0  00000-0 0  9990
2 43111  90.0000  40.0000 0011000   0.0000 297.8624 15.20611168  9184
1 43111U 18004C   18213.60000000  .00000000  00000-0  00000-0 0  9994
2 43111  90.0000  40.0000 0011000   0.0000 326.0154 15.20611168  9244
1 43111U 18004C   18214.00000000  .00000000  00000-0  00000-0 0  9999
2 43111  90.0000  40.0000 0011000   0.0000 354.1684 15.20611168  9301
1 43111U 18004C   18214.40000000  .00000000  00000-0  00000-0 0  9993
2 43111  90.0000  40.0000 0011000   0.0000  22.3214 15.20611168  9360
1 43111U 18004C   18214.80000000  .00000000  00000-0  00000-0 0  9997
2 43111  90.0000  40.0000 0011000   0.0000  50.4744 15.20611168  9427
1 43111U 18004C   18215.20000000  .00000000  00000-0  00000-0 0  9992
2 43111  90.0000  40.0000 0011000   0.0000  78.6275 15.20611168  9484
1 43111U 18004C   18215.60000000  .00000000  00000-0  00000-0 0  9996
2 43111  90.0000  40.0000 0011000   0.0000 106.7805 15.20611168  9543
1 43111U 18004C   18216.00000000  .00000000  00000-0  00000-0 0  9991
2 43111  90.0000  40.0000 0011000   0.0000 134.9335 15.20611168  9601
1 43111U 18004C   18216.40000000  .00000000  00000-0  00000-0 0  9995
2 43111  90.0000  40.0000 0011000   0.0000 163.0865 15.20611168  9668
1 43111U 18004C   18216.80000000  .00000000  00000-0  00000-0 0  9999
2 43111  90.0000  40.0000 0011000   0.0000 191.2395 15.20611168  9726
1 43111U 18004C   18217.20000000  .00000000  00000-0  00000-0 0  9994
2 43111  90.0000  40.0000 0011000   0.0000 219.3925 15.20611168  9783
1 43111U 18004C   18217.60000000  .00000000  00000-0  00000-0 0  9998
2 43111  90.0000  40.0000 0011000   0.0000 247.5455 15.20611168  9830
1 43111U 18004C   18218.00000000  .00000000  00000-0  00000-0 0  9993
2 43111  90.0000  40.0000 0011000   0.0000 275.6986 15.20611168  9909
1 43111U 18004C   18218.40000000  .00000000  00000-0  00000-0 0  9997
2 43111  90.0000  40.0000 0011000   0.0000 303.8516 15.20611168  9968
1 43111U 18004C   18218.80000000  .00000000  00000-0  00000-0 0  9991
2 43111  90.0000  40.0000 0011000   0.0000 332.0046 15.20611168 10029
1 43111U 18004C   18219.20000000  .00000000  00000-0  00000-0 0  9996
2 43111  90.0000  40.0000 0011000   0.0000   0.1576 15.20611168 10086
1 43111U 18004C   18219.60000000  .00000000  00000-0  00000-0 0  9990
2 43111  90.0000  40.0000 0011000   0.0000  28.3106 15.20611168 10133
1 43111U 18004C   18220.00000000  .00000000  00000-0  00000-0 0  9996
2 43111  90.0000  40.0000 0011000   0.0000  56.4636 15.20611168 10201
1 43111U 18004C   18220.40000000  .00000000  00000-0  00000-0 0  9990
2 43111  90.0000  40.0000 0011000   0.0000  84.6166 15.20611168 10268
1 43111U 18004C   18220.80000000  .00000000  00000-0  00000-0 0  9994
2 43111  90.0000  40.0000 0011000   0.0000 112.7697 15.20611168 10327
1 43111U 18004C   18221.20000000  .00000000  00000-0  00000-0 0  9999
2 43111  90.0000  40.0000 0011000   0.0000 140.9227 15.20611168 10385
1 43111U 18004C   18221.60000000  .00000000  00000-0  00000-0 0  9993
2 43111  90.0000  40.0000 0011000   0.0000 169.0757 15.20611168 10442
1 43111U 18004C   18222.00000000  .00000000  00000-0  00000-0 0  9998
2 43111  90.0000  40.0000 0011000   0.0000 197.2287 15.20611168 10500
1 43111U 18004C   18222.40000000  .00000000  00000-0  00000-0 0  9992
2 43111  90.0000  40.0000 0011000   0.0000 225.3817 15.20611168 10568
1 43111U 18004C   18222.80000000  .00000000  00000-0  00000-0 0  9996
2 43111  90.0000  40.0000 0011000   0.0000 253.5347 15.20611168 10626
1 43111U 18004C   18223.20000000  .00000000  00000-0  00000-0 0  9991
2 43111  90.0000  40.0000 0011000   0.0000 281.6877 15.20611168 10682
1 43111U 18004C   18223.60000000  .00000000  00000-0  00000-0 0  9995
2 43111  90.0000  40.0000 0011000   0.0000 309.8408 15.20611168 10742
1 43111U 18004C   18224.00000000  .00000000  00000-0  00000-0 0  9990
2 43111  90.0000  40.0000 0011000   0.0000 337.9938 15.20611168 10809
1 43111U 18004C   18224.40000000  .00000000  00000-0  00000-0 0  9994
2 43111  90.0000  40.0000 0011000   0.0000   6.1468 15.20611168 10868
1 43111U 18004C   18224.80000000  .00000000  00000-0  00000-0 0  9998
2 43111  90.0000  40.0000 0011000   0.0000  34.2998 15.20611168 10925
1 43111U 18004C   18225.20000000  .00000000  00000-0  00000-0 0  9993
2 43111  90.0000  40.0000 0011000   0.0000  62.4528 15.20611168 10983
1 43111U 18004C   18225.60000000  .00000000  00000-0  00000-0 0  9997
2 43111  90.0000  40.0000 0011000   0.0000  90.6058 15.20611168 11042
1 43111U 18004C   18226.00000000  .00000000  00000-0  00000-0 0  9992
2 43111  90.0000  40.0000 0011000   0.0000 118.7588 15.20611168 11109
1 43111U 18004C   18226.40000000  .00000000  00000-0  00000-0 0  9996
2 43111  90.0000  40.0000 0011000   0.0000 146.9119 15.20611168 11168
1 43111U 18004C   18226.80000000  .00000000  00000-0  00000-0 0  9990
2 43111  90.0000  40.0000 0011000   0.0000 175.0649 15.20611168 11226
1 43111U 18004C   18227.20000000  .00000000  00000-0  00000-0 0  9995
2 43111  90.0000  40.0000 0011000   0.0000 203.2179 15.20611168 11284
1 43111U 18004C   18227.60000000  .00000000  00000-0  00000-0 0  9999
2 43111  90.0000  40.0000 0011000   0.0000 231.3709 15.20611168 11342
1 43111U 18004C   18228.00000000  .00000000  00000-0  00000-0 0  9994
2 43111  90.0000  40.0000 0011000   0.0000 259.5239 15.20611168 11409
1 43111U 18004C   18228.40000000  .00000000  00000-0  00000-0 0  9998
2 43111  90.0000  40.0000 0011000   0.0000 287.6769 15.20611168 11465
1 43111U 18004C   18228.80000000  .00000000  00000-0  00000-0 0  9992
2 43111  90.0000  40.0000 0011000   0.0000 315.8299 15.20611168 11524
1 43111U 18004C   18229.20000000  .00000000  00000-0  00000-0 0  9997
2 43111  90.0000  40.0000 0011000   0.0000 343.9830 15.20611168 11583
1 43111U 18004C   18229.60000000  .00000000  00000-0  00000-0 0  9991
2 43111  90.0000  40.0000 0011000   0.0000  12.1360 15.20611168 11643
1 43111U 18004C   18230.00000000  .00000000  00000-0  00000-0 0  9997
2 43111  90.0000  40.0000 0011000   0.0000  40.2890 15.20611168 11700
1 43111U 18004C   18230.40000000  .00000000  00000-0  00000-0 0  9991
2 43111  90.0000  40.0000 0011000   0.0000  68.4420 15.20611168 11767
1 43111U 18004C   18230.80000000  .00000000  00000-0  00000-0 0  9995
2 43111  90.0000  40.0000 0011000   0.0000  96.5950 15.20611168 11824
1 43111U 18004C   18231.20000000  .00000000  00000-0  00000-0 0  9990
2 43111  90.0000  40.0000 0011000   0.0000 124.7480 15.20611168 11882
1 43111U 18004C   18231.60000000  .00000000  00000-0  00000-0 0  9994
2 43111  90.0000  40.0000 0011000   0.0000 152.9010 15.20611168 11941
1 43111U 18004C   18232.00000000  .00000000  00000-0  00000-0 0  9999
2 43111  90.0000  40.0000 0011000   0.0000 181.0541 15.20611168 12001
1 43111U 18004C   18232.40000000  .00000000  00000-0  00000-0 0  9993
2 43111  90.0000  40.0000 0011000   0.0000 209.2071 15.20611168 12068
1 43111U 18004C   18232.80000000  .00000000  00000-0  00000-0 0  9997
2 43111  90.0000  40.0000 0011000   0.0000 237.3601 15.20611168 12126
1 43111U 18004C   18233.20000000  .00000000  00000-0  00000-0 0  9992
2 43111  90.0000  40.0000 0011000   0.0000 265.5131 15.20611168 12183
1 43111U 18004C   18233.60000000  .00000000  00000-0  00000-0 0  9996
2 43111  90.0000  40.0000 0011000   0.0000 293.6661 15.20611168 12240
1 43111U 18004C   18234.00000000  .00000000  00000-0  00000-0 0  9991
2 43111  90.0000  40.0000 0011000   0.0000 321.8191 15.20611168 12309
1 43111U 18004C   18234.40000000  .00000000  00000-0  00000-0 0  9995
2 43111  90.0000  40.0000 0011000   0.0000 349.9721 15.20611168 12365
1 43111U 18004C   18234.80000000  .00000000  00000-0  00000-0 0  9999
2 43111  90.0000  40.0000 0011000   0.0000  18.1251 15.20611168 12425
1 43111U 18004C   18235.20000000  .00000000  00000-0  00000-0 0  9994
2 43111  90.0000  40.0000 0011000   0.0000  46.2782 15.20611168 12482
1 43111U 18004C   18235.60000000  .00000000  00000-0  00000-0 0  9998
2 43111  90.0000  40.0000 0011000   0.0000  74.4312 15.20611168 12541
1 43111U 18004C   18236.00000000  .00000000  00000-0  00000-0 0  9993
2 43111  90.0000  40.0000 0011000   0.0000 102.5842 15.20611168 12609
1 43111U 18004C   18236.40000000  .00000000  00000-0  00000-0 0  9997
2 43111  90.0000  40.0000 0011000   0.0000 130.7372 15.20611168 12666
1 43111U 18004C   18236.80000000  .00000000  00000-0  00000-0 0  9991
2 43111  90.0000  40.0000 0011000   0.0000 158.8902 15.20611168 12723
1 43111U 18004C   18237.20000000  .00000000  00000-0  00000-0 0  9996
2 43111  90.0000  40.0000 0011000   0.0000 187.0432 15.20611168 12781
1 43111U 18004C   18237.60000000  .00000000  00000-0  00000-0 0  9990
2 43111  90.0000  40.0000 0011000   0.0000 215.1962 15.20611168 12849
1 43111U 18004C   18238.00000000  .00000000  00000-0  00000-0 0  9995
2 43111  90.0000  40.0000 0011000   0.0000 243.3493 15.20611168 12908
1 43111U 18004C   18238.40000000  .00000000  00000-0  00000-0 0  9999
2 43111  90.0000  40.0000 0011000   0.0000 271.5023 15.20611168 12966
1 43111U 18004C   18238.80000000  .00000000  00000-0  00000-0 0  9993
2 43111  90.0000  40.0000 0011000   0.0000 299.6553 15.20611168 13023
1 43111U 18004C   18239.20000000  .00000000  00000-0  00000-0 0  9998
2 43111  90.0000  40.0000 0011000   0.0000 327.8083 15.20611168 13081
1 43111U 18004C   18239.60000000  .00000000  00000-0  00000-0 0  9992
2 43111  90.0000  40.0000 0011000   0.0000 355.9613 15.20611168 13149
1 43111U 18004C   18240.00000000  .00000000  00000-0  00000-0 0  9998
2 43111  90.0000  40.0000 0011000   0.0000  24.1143 15.20611168 13209
1 43111U 18004C   18240.40000000  .00000000  00000-0  00000-0 0  9992
2 43111  90.0000  40.0000 0011000   0.0000  52.2673 15.20611168 13265
1 43111U 18004C   18240.80000000  .00000000  00000-0  00000-0 0  9996
2 43111  90.0000  40.0000 0011000   0.0000  80.4204 15.20611168 13325
1 43111U 18004C   18241.20000000  .00000000  00000-0  00000-0 0  9991
2 43111  90.0000  40.0000 0011000   0.0000 108.5734 15.20611168 13381
1 43111U 18004C   18241.60000000  .00000000  00000-0  00000-0 0  9995
2 43111  90.0000  40.0000 0011000   0.0000 136.7264 15.20611168 13449
1 43111U 18004C   18242.00000000  .00000000  00000-0  00000-0 0  9990
2 43111  90.0000  40.0000 0011000   0.0000 164.8794 15.20611168 13506
1 43111U 18004C   18242.40000000  .00000000  00000-0  00000-0 0  9994
2 43111  90.0000  40.0000 0011000   0.0000 193.0324 15.20611168 13565
1 43111U 18004C   18242.80000000  .00000000  00000-0  00000-0 0  9998
2 43111  90.0000  40.0000 0011000   0.0000 221.1854 15.20611168 13623
1 43111U 18004C   18243.20000000  .00000000  00000-0  00000-0 0  9993
2 43111  90.0000  40.0000 0011000   0.0000 249.3384 15.20611168 13689
1 43111U 18004C   18243.60000000  .00000000  00000-0  00000-0 0  9997
2 43111  90.0000  40.0000 0011000   0.0000 277.4915 15.20611168 13748
1 43111U 18004C   18244.00000000  .00000000  00000-0  00000-0 0  9992
2 43111  90.0000  40.0000 0011000   0.0000 305.6445 15.20611168 13807
1 43111U 18004C   18244.40000000  .00000000  00000-0  00000-0 0  9996
2 43111  90.0000  40.0000 0011000   0.0000 333.7975 15.20611168 13863
1 43111U 18004C   18244.80000000  .00000000  00000-0  00000-0 0  9990
2 43111  90.0000  40.0000 0011000   0.0000   1.9505 15.20611168 13923
1 43111U 18004C   18245.20000000  .00000000  00000-0  00000-0 0  9995
2 43111  90.0000  40.0000 0011000   0.0000  30.1035 15.20611168 13981
1 43111U 18004C   18245.60000000  .00000000  00000-0  00000-0 0  9999
2 43111  90.0000  40.0000 0011000   0.0000  58.2565 15.20611168 14048
1 43111U 18004C   18246.00000000  .00000000  00000-0  00000-0 0  9994
2 43111  90.0000  40.0000 0011000   0.0000  86.4095 15.20611168 14106
1 43111U 18004C   18246.40000000  .00000000  00000-0  00000-0 0  9998
2 43111  90.0000  40.0000 0011000   0.0000 114.5626 15.20611168 14165
1 43111U 18004C   18246.80000000  .00000000  00000-0  00000-0 0  9992
2 43111  90.0000  40.0000 0011000   0.0000 142.7156 15.20611168 14223
1 43111U 18004C   18247.20000000  .00000000  00000-0  00000-0 0  9997
2 43111  90.0000  40.0000 0011000   0.0000 170.8686 15.20611168 14289
1 43111U 18004C   18247.60000000  .00000000  00000-0  00000-0 0  9991
2 43111  90.0000  40.0000 0011000   0.0000 199.0216 15.20611168 14348
1 43111U 18004C   18248.00000000  .00000000  00000-0  00000-0 0  9996
2 43111  90.0000  40.0000 0011000   0.0000 227.1746 15.20611168 14406
1 43111U 18004C   18248.40000000  .00000000  00000-0  00000-0 0  9990
2 43111  90.0000  40.0000 0011000   0.0000 255.3276 15.20611168 14463
1 43111U 18004C   18248.80000000  .00000000  00000-0  00000-0 0  9994
2 43111  90.0000  40.0000 0011000   0.0000 283.4806 15.20611168 14521
1 43111U 18004C   18249.20000000  .00000000  00000-0  00000-0 0  9999
2 43111  90.0000  40.0000 0011000   0.0000 311.6337 15.20611168 14580
1 43111U 18004C   18249.60000000  .00000000  00000-0  00000-0 0  9993
2 43111  90.0000  40.0000 0011000   0.0000 339.7867 15.20611168 14646
1 43111U 18004C   18250.00000000  .00000000  00000-0  00000-0 0  9999
2 43111  90.0000  40.0000 0011000   0.0000   7.9397 15.20611168 14705
1 43111U 18004C   18250.40000000  .00000000  00000-0  00000-0 0  9993
2 43111  90.0000  40.0000 0011000   0.0000  36.0927 15.20611168 14763
1 43111U 18004C   18250.80000000  .00000000  00000-0  00000-0 0  9997
2 43111  90.0000  40.0000 0011000   0.0000  64.2457 15.20611168 14821
1 43111U 18004C   18251.20000000  .00000000  00000-0  00000-0 0  9992
2 43111  90.0000  40.0000 0011000   0.0000  92.3987 15.20611168 14887
1 43111U 18004C   18251.60000000  .00000000  00000-0  00000-0 0  9996
2 43111  90.0000  40.0000 0011000   0.0000 120.5517 15.20611168 14947

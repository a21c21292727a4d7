1 43112U 18004C   18152.00000000  .00000000  00000-0  00000-0 0  9991
2 43112  90.0000  40.0000 0011000   0.0000 130.0000 15.19948557    06
1 43112U 18004C   18152.40000000  .00000000  00000-0  00000-0 0  9995
2 43112  90.0000  40.0000 0011000   0.0000 157.2080 15.19959155    67
1 43112U 18004C   18152.80000000  .00000000  00000-0  00000-0 0  9999
2 43112  90.0000  40.0000 0011000   0.0000 184.4313 15.19969754   121
1 43112U 18004C   18153.20000000  .00000000  00000-0  00000-0 0  9994
2 43112  90.0000  40.0000 0011000   0.0000 211.6698 15.19980352   183
1 43112U 18004C   18153.60000000  .00000000  00000-0  00000-0 0  9998
2 43112  90.0000  40.0000 0011000   0.0000 238.9235 15.19990950   244
1 43112U 18004C   18154.00000000  .00000000  00000-0  00000-0 0  9993
2 43112  90.0000  40.0000 0011000   0.0000 266.1925 15.20001549   309
1 43112U 18004C   18154.40000000  .00000000  00000-0  00000-0 0  9997
2 43112  90.0000  40.0000 0011000   0.0000 293.4767 15.20012147   368
1 43112U 18004C   18154.80000000  .00000000  00000-0  00000-0 0  9991
2 43112  90.0000  40.0000 0011000   0.0000 320.7761 15.20022746   429
1 43112U 18004C   18155.20000000  .00000000  00000-0  00000-0 0  9996
2 43112  90.0000  40.0000 0011000   0.0000 348.0908 15.20033345   488
1 43112U 18004C   18155.60000000  .00000000  00000-0  00000-0 0  9990
2 43112  90.0000  40.0000 0011000   0.0000  15.4207 15.20043944   548
1 43112U 18004C   18156.00000000  .00000000  00000-0  00000-0 0  9995
2 43112  90.0000  40.0000 0011000   0.0000  42.7659 15.20054543   606
1 43112U 18004C   18156.40000000  .00000000  00000-0  00000-0 0  9999
2 43112  90.0000  40.0000 0011000   0.0000  70.1263 15.20065142   665
1 43112U 18004C   18156.80000000  .00000000  00000-0  00000-0 0  9993
2 43112  90.0000  40.0000 0011000   0.0000  97.5019 15.20075741   720
1 43112U 18004C   18157.20000000  .00000000  00000-0  00000-0 0  9998
2 43112  90.0000  40.0000 0011000   0.0000 124.8928 15.20086341   787
1 43112U 18004C   18157.60000000  .00000000  00000-0  00000-0 0  9992
2 43112  90.0000  40.0000 0011000   0.0000 152.2989 15.20096940   842
1 43112U 18004C   18158.00000000  .00000000  00000-0  00000-0 0  9997
2 43112  90.0000  40.0000 0011000   0.0000 179.7203 15.20107540   901
1 43112U 18004C   18158.40000000  .00000000  00000-0  00000-0 0  9991
2 43112  90.0000  40.0000 0011000   0.0000 207.1569 15.20118140   966
1 43112U 18004C   18158.80000000  .00000000  00000-0  00000-0 0  9995
2 43112  90.0000  40.0000 0011000   0.0000 234.6087 15.20128740  1021
1 43112U 18004C   18159.20000000  .00000000  00000-0  00000-0 0  9990
2 43112  90.0000  40.0000 0011000   0.0000 262.0758 15.20139340  1085
1 43112U 18004C   18159.60000000  .00000000  00000-0  00000-0 0  9994
2 43112  90.0000  40.0000 0011000   0.0000 289.5581 15.20149940  1147
1 43112U 18004C   18160.00000000  .00000000  00000-0  00000-0 0  9990
2 43112  90.0000  40.0000 0011000   0.0000 317.0556 15.20160541  1203
1 43112U 18004C   18160.40000000  .00000000  00000-0  00000-0 0  9994
2 43112  90.0000  40.0000 0011000   0.0000 344.5684 15.20171141  1264
1 43112U 18004C   18160.80000000  .00000000  00000-0  00000-0 0  9998
2 43112  90.0000  40.0000 0011000   0.0000  12.0964 15.20181742  1327
1 43112U 18004C   18161.20000000  .00000000  00000-0  00000-0 0  9993
2 43112  90.0000  40.0000 0011000   0.0000  39.6397 15.20192342  1386
1 43112U 18004C   18161.60000000  .00000000  00000-0  00000-0 0  9997
2 43112  90.0000  40.0000 0011000   0.0000  67.1982 15.20202943  1448
1 43112U 18004C   18162.00000000  .00000000  00000-0  00000-0 0  9992
2 43112  90.0000  40.0000 0011000   0.0000  94.7719 15.20213544  1508
1 43112U 18004C   18162.40000000  .00000000  00000-0  00000-0 0  9996
2 43112  90.0000  40.0000 0011000   0.0000 122.3609 15.20224145  1569
1 43112U 18004C   18162.80000000  .00000000  00000-0  00000-0 0  9990
2 43112  90.0000  40.0000 0011000   0.0000 149.9652 15.20234746  1627
1 43112U 18004C   18163.20000000  .00000000  00000-0  00000-0 0  9995
2 43112  90.0000  40.0000 0011000   0.0000 177.5846 15.20245348  1685
1 43112U 18004C   18163.60000000  .00000000  00000-0  00000-0 0  9999
2 43112  90.0000  40.0000 0011000   0.0000 205.2193 15.20255949  1744
1 43112U 18004C   18164.00000000  .00000000  00000-0  00000-0 0  9994
2 43112  90.0000  40.0000 0011000   0.0000 232.8693 15.20266551  1803
1 43112U 18004C   18164.40000000  .00000000  00000-0  00000-0 0  9998
2 43112  90.0000  40.0000 0011000   0.0000 260.5345 15.20277152  1860
1 43112U 18004C   18164.80000000  .00000000  00000-0  00000-0 0  9992
2 43112  90.0000  40.0000 0011000   0.0000 288.2149 15.20287754  1925
1 43112U 18004C   18165.20000000  .00000000  00000-0  00000-0 0  9997
2 43112  90.0000  40.0000 0011000   0.0000 315.9106 15.20298356  1982
1 43112U 18004C   18165.60000000  .00000000  00000-0  00000-0 0  9991
2 43112  90.0000  40.0000 0011000   0.0000 343.6215 15.20308958  2049
1 43112U 18004C   18166.00000000  .00000000  00000-0  00000-0 0  9996
2 43112  90.0000  40.0000 0011000   0.0000  11.3477 15.20319560  2106
1 43112U 18004C   18166.40000000  .00000000  00000-0  00000-0 0  9990
2 43112  90.0000  40.0000 0011000   0.0000  39.0891 15.20330163  2161
1 43112U 18004C   18166.80000000  .00000000  00000-0  00000-0 0  9994
2 43112  90.0000  40.0000 0011000   0.0000  66.8457 15.20340765  2223
1 43112U 18004C   18167.20000000  .00000000  00000-0  00000-0 0  9999
2 43112  90.0000  40.0000 0011000   0.0000  94.6176 15.20351368  2287
1 43112U 18004C   18167.60000000  .00000000  00000-0  00000-0 0  9993
2 43112  90.0000  40.0000 0011000   0.0000 122.4047 15.20361970  2341
1 43112U 18004C   18168.00000000  .00000000  00000-0  00000-0 0  9998
2 43112  90.0000  40.0000 0011000   0.0000 150.2071 15.20372573  2405
1 43112U 18004C   18168.40000000  .00000000  00000-0  00000-0 0  9992
2 43112  90.0000  40.0000 0011000   0.0000 178.0247 15.20383176  2454
1 43112U 18004C   18168.80000000  .00000000  00000-0  00000-0 0  9996
2 43112  90.0000  40.0000 0011000   0.0000 205.8576 15.20393779  2526
1 43112U 18004C   18169.20000000  .00000000  00000-0  00000-0 0  9991
2 43112  90.0000  40.0000 0011000   0.0000 233.7057 15.20404382  2589
1 43112U 18004C   18169.60000000  .00000000  00000-0  00000-0 0  9995
2 43112  90.0000  40.0000 0011000   0.0000 261.5690 15.20414985  2648
1 43112U 18004C   18170.00000000  .00000000  00000-0  00000-0 0  9991
2 43112  90.0000  40.0000 0011000   0.0000 289.4476 15.20425589  2708
1 43112U 18004C   18170.40000000  .00000000  00000-0  00000-0 0  9995
2 43112  90.0000  40.0000 0011000   0.0000 317.3415 15.20436192  2760
1 43112U 18004C   18170.80000000  .00000000  00000-0  00000-0 0  9999
2 43112  90.0000  40.0000 0011000   0.0000 345.2505 15.20446796  2828
1 43112U 18004C   18171.20000000  .00000000  00000-0  00000-0 0  9994
2 43112  90.0000  40.0000 0011000   0.0000  13.1749 15.20457400  2889
1 43112U 18004C   18171.60000000  .00000000  00000-0  00000-0 0  9998
2 43112  90.0000  40.0000 0011000   0.0000  41.1144 15.20468004  2948
1 43112U 18004C   18172.00000000  .00000000  00000-0  00000-0 0  9993
2 43112  90.0000  40.0000 0011000   0.0000  69.0693 15.20478608  3005
1 43112U 18004C   18172.40000000  .00000000  00000-0  00000-0 0  9997
2 43112  90.0000  40.0000 0011000   0.0000  97.0393 15.20489212  3062
1 43112U 18004C   18172.80000000  .00000000  00000-0  00000-0 0  9991
2 43112  90.0000  40.0000 0011000   0.0000 125.0246 15.20499816  3129
1 43112U 18004C   18173.20000000  .00000000  00000-0  00000-0 0  9996
2 43112  90.0000  40.0000 0011000   0.0000 153.0252 15.20510420  3188
1 43112U 18004C   18173.60000000  .00000000  00000-0  00000-0 0  9990
2 43112  90.0000  40.0000 0011000   0.0000 181.0410 15.20521025  3245
1 43112U 18004C   18174.00000000  .00000000  00000-0  00000-0 0  9995
2 43112  90.0000  40.0000 0011000   0.0000 209.0720 15.20531630  3300
1 43112U 18004C   18174.40000000  .00000000  00000-0  00000-0 0  9999
2 43112  90.0000  40.0000 0011000   0.0000 237.1183 15.20542234  3363
1 43112U 18004C   18174.80000000  .00000000  00000-0  00000-0 0  9993
2 43112  90.0000  40.0000 0011000   0.0000 265.1798 15.20552839  3425
1 43112U 18004C   18175.20000000  .00000000  00000-0  00000-0 0  9998
2 43112  90.0000  40.0000 0011000   0.0000 293.2566 15.20563444  3480
1 43112U 18004C   18175.60000000  .00000000  00000-0  00000-0 0  9992
2 43112  90.0000  40.0000 0011000   0.0000 321.3486 15.20574049  3544
1 43112U 18004C   18176.00000000  .00000000  00000-0  00000-0 0  9997
2 43112  90.0000  40.0000 0011000   0.0000 349.4559 15.20584655  3607
1 43112U 18004C   18176.40000000  .00000000  00000-0  00000-0 0  9991
2 43112  90.0000  40.0000 0011000   0.0000  17.5784 15.20595260  3660
1 43112U 18004C   18176.80000000  .00000000  00000-0  00000-0 0  9995
2 43112  90.0000  40.0000 0011000   0.0000  45.7162 15.20605865  3723
1 43112U 18004C   18177.20000000  .00000000  00000-0  00000-0 0  9990
2 43112  90.0000  40.0000 0011000   0.0000  73.8692 15.20616471  3784
1 43112U 18004C   18177.60000000  .00000000  00000-0  00000-0 0  9994
2 43112  90.0000  40.0000 0011000   0.0000 102.0375 15.20627077  3848
1 43112U 18004C   18178.00000000  .00000000  00000-0  00000-0 0  9999
2 43112  90.0000  40.0000 0011000   0.0000 130.2210 15.20637683  3900
1 43112U 18004C   18178.40000000  .00000000  00000-0  00000-0 0  9993
2 43112  90.0000  40.0000 0011000   0.0000 158.4197 15.20648289  3966
1 43112U 18004C   18178.80000000  .00000000  00000-0  00000-0 0  9997
2 43112  90.0000  40.0000 0011000   0.0000 186.6337 15.20658895  4027
1 43112U 18004C   18179.20000000  .00000000  00000-0  00000-0 0  9992
2 43112  90.0000  40.0000 0011000   0.0000 214.8630 15.20669501  4089
1 43112U 18004C   18179.60000000  .00000000  00000-0  00000-0 0  9996
2 43112  90.0000  40.0000 0011000   0.0000 243.1075 15.20680107  4149
1 43112U 18004C   18180.00000000  .00000000  00000-0  00000-0 0  9992
2 43112  90.0000  40.0000 0011000   0.0000 271.3672 15.20690714  4207
1 43112U 18004C   18180.40000000  .00000000  00000-0  00000-0 0  9996
2 43112  90.0000  40.0000 0011000   0.0000 299.6422 15.20701321  4266
1 43112U 18004C   18180.80000000  .00000000  00000-0  00000-0 0  9990
2 43112  90.0000  40.0000 0011000   0.0000 327.9325 15.20711927  4323
1 43112U 18004C   18181.20000000  .00000000  00000-0  00000-0 0  9995
2 43112  90.0000  40.0000 0011000   0.0000 356.2380 15.20722534  4381
1 43112U 18004C   18181.60000000  .00000000  00000-0  00000-0 0  9999
2 43112  90.0000  40.0000 0011000   0.0000  24.5587 15.20733141  4448
1 43112U 18004C   18182.00000000  .00000000  00000-0  00000-0 0  9994
2 43112  90.0000  40.0000 0011000   0.0000  52.8947 15.20743748  4503
1 43112U 18004C   18182.40000000  .00000000  00000-0  00000-0 0  9998
2 43112  90.0000  40.0000 0011000   0.0000  81.2460 15.20754355  4561
1 43112U 18004C   18182.80000000  .00000000  00000-0  00000-0 0  9992
2 43112  90.0000  40.0000 0011000   0.0000 109.6125 15.20764963  4627
1 43112U 18004C   18183.20000000  .00000000  00000-0  00000-0 0  9997
2 43112  90.0000  40.0000 0011000   0.0000 137.9942 15.20775570  4680
1 43112U 18004C   18183.60000000  .00000000  00000-0  00000-0 0  9991
2 43112  90.0000  40.0000 0011000   0.0000 166.3912 15.20786178  4746
1 43112U 18004C   18184.00000000  .00000000  00000-0  00000-0 0  9996
2 43112  90.0000  40.0000 0011000   0.0000 194.8034 15.20796786  4800
1 43112U 18004C   18184.40000000  .00000000  00000-0  00000-0 0  9990
2 43112  90.0000  40.0000 0011000   0.0000 223.2309 15.20807393  4865
1 43112U 18004C   18184.80000000  .00000000  00000-0  00000-0 0  9994
2 43112  90.0000  40.0000 0011000   0.0000 251.6737 15.20818001  4919
1 43112U 18004C   18185.20000000  .00000000  00000-0  00000-0 0  9999
2 43112  90.0000  40.0000 0011000   0.0000 280.1317 15.20828609  4982
1 43112U 18004C   18185.60000000  .00000000  00000-0  00000-0 0  9993
2 43112  90.0000  40.0000 0011000   0.0000 308.6049 15.20839218  5046
1 43112U 18004C   18186.00000000  .00000000  00000-0  00000-0 0  9998
2 43112  90.0000  40.0000 0011000   0.0000 337.0934 15.20849826  5108
1 43112U 18004C   18186.40000000  .00000000  00000-0  00000-0 0  9992
2 43112  90.0000  40.0000 0011000   0.0000   5.5972 15.20860435  5162
1 43112U 18004C   18186.80000000  .00000000  00000-0  00000-0 0  9996
2 43112  90.0000  40.0000 0011000   0.0000  34.1162 15.20871043  5225
1 43112U 18004C   18187.20000000  .00000000  00000-0  00000-0 0  9991
2 43112  90.0000  40.0000 0011000   0.0000  62.6504 15.20881652  5284
1 43112U 18004C   18187.60000000  .00000000  00000-0  00000-0 0  9995
2 43112  90.0000  40.0000 0011000   0.0000  91.1999 15.20892261  5344
1 43112U 18004C   18188.00000000  .00000000  00000-0  00000-0 0  9990
2 43112  90.0000  40.0000 0011000   0.0000 119.7647 15.20902870  5406
1 43112U 18004C   18188.40000000  .00000000  00000-0  00000-0 0  9994
2 43112  90.0000  40.0000 0011000   0.0000 148.3447 15.20913479  5465
1 43112U 18004C   18188.80000000  .00000000  00000-0  00000-0 0  9998
2 43112  90.0000  40.0000 0011000   0.0000 176.9399 15.20924088  5523
1 43112U 18004C   18189.20000000  .00000000  00000-0  00000-0 0  9993
2 43112  90.0000  40.0000 0011000   0.0000 205.5504 15.20934697  5583
1 43112U 18004C   18189.60000000  .00000000  00000-0  00000-0 0  9997
2 43112  90.0000  40.0000 0011000   0.0000 234.1762 15.20945307  5644
1 43112U 18004C   18190.00000000  .00000000  00000-0  00000-0 0  9993
2 43112  90.0000  40.0000 0011000   0.0000 262.8172 15.20955916  5701
1 43112U 18004C   18190.40000000  .00000000  00000-0  00000-0 0  9997
2 43112  90.0000  40.0000 0011000   0.0000 291.4735 15.20966526  5769
1 43112U 18004C   18190.80000000  .00000000  00000-0  00000-0 0  9991
2 43112  90.0000  40.0000 0011000   0.0000 320.1450 15.20977136  5829
1 43112U 18004C   18191.20000000  .00000000  00000-0  00000-0 0  9996
2 43112  90.0000  40.0000 0011000   0.0000 348.8318 15.20987746  5883
1 43112U 18004C   18191.60000000  .00000000  00000-0  00000-0 0  9990
2 43112  90.0000  40.0000 0011000   0.0000  17.5338 15.20998356  5941
1 43112U 18004C   18192.00000000  .00000000  00000-0  00000-0 0  9995
2 43112  90.0000  40.0000 0011000   0.0000  46.2511 15.21008966  6001
1 43112U 18004C   18192.40000000  .00000000  00000-0  00000-0 0  9999
2 43112  90.0000  40.0000 0011000   0.0000  74.9836 15.21019576  6064
1 43112U 18004C   18192.80000000  .00000000  00000-0  00000-0 0  9993
2 43112  90.0000  40.0000 0011000   0.0000 103.7314 15.21030187  6124
1 43112U 18004C   18193.20000000  .00000000  00000-0  00000-0 0  9998
2 43112  90.0000  40.0000 0011000   0.0000 132.4945 15.21040797  6187
1 43112U 18004C   18193.60000000  .00000000  00000-0  00000-0 0  9992
2 43112  90.0000  40.0000 0011000   0.0000 161.2728 15.21051408  6244
1 43112U 18004C   18194.00000000  .00000000  00000-0  00000-0 0  9997
2 43112  90.0000  40.0000 0011000   0.0000 190.0663 15.21062019  6309
1 43112U 18004C   18194.40000000  .00000000  00000-0  00000-0 0  9991
2 43112  90.0000  40.0000 0011000   0.0000 218.8751 15.21072630  6362
1 43112U 18004C   18194.80000000  .00000000  00000-0  00000-0 0  9995
2 43112  90.0000  40.0000 0011000   0.0000 247.6992 15.21083241  6426
1 43112U 18004C   18195.20000000  .00000000  00000-0  00000-0 0  9990
2 43112  90.0000  40.0000 0011000   0.0000 276.5385 15.21093852  6488
1 43112U 18004C   18195.60000000  .00000000  00000-0  00000-0 0  9994
2 43112  90.0000  40.0000 0011000   0.0000 305.3931 15.21104463  6544
1 43112U 18004C   18196.00000000  .00000000  00000-0  00000-0 0  9999
2 43112  90.0000  40.0000 0011000   0.0000 334.2629 15.21115075  6607
1 43112U 18004C   18196.40000000  .00000000  00000-0  00000-0 0  9993
2 43112  90.0000  40.0000 0011000   0.0000   3.1480 15.21125686  6669
1 43112U 18004C   18196.80000000  .00000000  00000-0  00000-0 0  9997
2 43112  90.0000  40.0000 0011000   0.0000  32.0484 15.21136298  6722
1 43112U 18004C   18197.20000000  .00000000  00000-0  00000-0 0  9992
2 43112  90.0000  40.0000 0011000   0.0000  60.9640 15.21146910  6784
1 43112U 18004C   18197.60000000  .00000000  00000-0  00000-0 0  9996
2 43112  90.0000  40.0000 0011000   0.0000  89.8948 15.21157521  6842
1 43112U 18004C   18198.00000000  .00000000  00000-0  00000-0 0  9991
2 43112  90.0000  40.0000 0011000   0.0000 118.8409 15.21168134  6906
1 43112U 18004C   18198.40000000  .00000000  00000-0  00000-0 0  9995
2 43112  90.0000  40.0000 0011000   0.0000 147.8023 15.21178746  6966
1 43112U 18004C   18198.80000000  .00000000  00000-0  00000-0 0  9999
2 43112  90.0000  40.0000 0011000   0.0000 176.7789 15.21189358  7025
1 43112U 18004C   18199.20000000  .00000000  00000-0  00000-0 0  9994
2 43112  90.0000  40.0000 0011000   0.0000 205.7708 15.21199970  7086
1 43112U 18004C   18199.60000000  .00000000  00000-0  00000-0 0  9998
2 43112  90.0000  40.0000 0011000   0.0000 234.7779 15.21210583  7147
1 43112U 18004C   18200.00000000  .00000000  00000-0  00000-0 0  9995
2 43112  90.0000  40.0000 0011000   0.0000 263.8003 15.21221196  7209
1 43112U 18004C   18200.40000000  .00000000  00000-0  00000-0 0  9999
2 43112  90.0000  40.0000 0011000   0.0000 292.8380 15.21231808  7266
1 43112U 18004C   18200.80000000  .00000000  00000-0  00000-0 0  9993
2 43112  90.0000  40.0000 0011000   0.0000 321.8909 15.21242421  7326
1 43112U 18004C   18201.20000000  .00000000  00000-0  00000-0 0  9998
2 43112  90.0000  40.0000 0011000   0.0000 350.9591 15.21253034  7384
1 43112U 18004C   18201.60000000  .00000000  00000-0  00000-0 0  9992
2 43112  90.0000  40.0000 0011000   0.0000  20.0425 15.21263647  7443
1 43112U 18004C   18202.00000000  .00000000  00000-0  00000-0 0  9997
2 43112  90.0000  40.0000 0011000   0.0000  49.1412 15.21274261  7502
1 43112U 18004C   18202.40000000  .00000000  00000-0  00000-0 0  9991
2 43112  90.0000  40.0000 0011000   0.0000  78.2551 15.21284874  7566
1 43112U 18004C   18202.80000000  .00000000  00000-0  00000-0 0  9995
2 43112  90.0000  40.0000 0011000   0.0000 107.3843 15.21295488  7624
1 43112U 18004C   18203.20000000  .00000000  00000-0  00000-0 0  9990
2 43112  90.0000  40.0000 0011000   0.0000 136.5288 15.21306101  7682
1 43112U 18004C   18203.60000000  .00000000  00000-0  00000-0 0  9994
2 43112  90.0000  40.0000 0011000   0.0000 165.6885 15.21316715  7747
1 43112U 18004C   18204.00000000  .00000000  00000-0  00000-0 0  9999
2 43112  90.0000  40.0000 0011000   0.0000 194.8635 15.21327329  7804
1 43112U 18004C   18204.40000000  .00000000  00000-0  00000-0 0  9993
2 43112  90.0000  40.0000 0011000   0.0000 224.0537 15.21337943  7860
1 43112U 18004C   18204.80000000  .00000000  00000-0  00000-0 0  9997
2 43112  90.0000  40.0000 0011000   0.0000 253.2592 15.21348557  7925
1 43112U 18004C   18205.20000000  .00000000  00000-0  00000-0 0  9992
2 43112  90.0000  40.0000 0011000   0.0000 282.4799 15.21359171  7988
1 43112U 18004C   18205.60000000  .00000000  00000-0  00000-0 0  9996
2 43112  90.0000  40.0000 0011000   0.0000 311.7160 15.21369786  8047
1 43112U 18004C   18206.00000000  .00000000  00000-0  00000-0 0  9991
2 43112  90.0000  40.0000 0011000   0.0000 340.9672 15.21380400  8102
1 43112U 18004C   18206.40000000  .00000000  00000-0  00000-0 0  9995
2 43112  90.0000  40.0000 0011000   0.0000  10.2338 15.21391015  8168
1 43112U 18004C   18206.80000000  .00000000  00000-0  00000-0 0  9999
2 43112  90.0000  40.0000 0011000   0.0000  39.5156 15.21401630  8222
1 43112U 18004C   18207.20000000  .00000000  00000-0  00000-0 0  9994
2 43112  90.0000  40.0000 0011000   0.0000  68.8126 15.21412244  8283
1 43112U 18004C   18207.60000000  .00000000  00000-0  00000-0 0  9998
2 43112  90.0000  40.0000 0011000   0.0000  98.1249 15.21422859  8345
1 43112U 18004C   18208.00000000  .00000000  00000-0  00000-0 0  9993
2 43112  90.0000  40.0000 0011000   0.0000 127.4525 15.21433475  8401
1 43112U 18004C   18208.40000000  .00000000  00000-0  00000-0 0  9997
2 43112  90.0000  40.0000 0011000   0.0000 156.7953 15.21444090  8462
1 43112U 18004C   18208.80000000  .00000000  00000-0  00000-0 0  9991
2 43112  90.0000  40.0000 0011000   0.0000 186.1534 15.21454705  8525
1 43112U 18004C   18209.20000000  .00000000  00000-0  00000-0 0  9996
2 43112  90.0000  40.0000 0011000   0.0000 215.5268 15.21465321  8588
1 43112U 18004C   18209.60000000  .00000000  00000-0  00000-0 0  9990
2 43112  90.0000  40.0000 0011000   0.0000 244.9154 15.21475936  8648
1 43112U 18004C   18210.00000000  .00000000  00000-0  00000-0 0  9996
2 43112  90.0000  40.0000 0011000   0.0000 274.3193 15.21486552  8701
1 43112U 18004C   18210.40000000  .00000000  00000-0  00000-0 0  9990
2 43112  90.0000  40.0000 0011000   0.0000 303.7385 15.21497168  8762
1 43112U 18004C   18210.80000000  .00000000  00000-0  00000-0 0  9994
2 43112  90.0000  40.0000 0011000   0.0000 333.1729 15.21507784  8824
1 43112U 18004C   18211.20000000  .00000000  00000-0  00000-0 0  9999
2 43112  90.0000  40.0000 0011000   0.0000   2.6225 15.21518400  8886
1 43112U 18004C   18211.60000000  .00000000  00000-0  00000-0 0  9993
2 43112  90.0000  40.0000 0011000   0.0000  32.0875 15.21529016  8946
1 43112U 18004C   18212.00000000  .00000000  00000-0  00000-0 0  9998
2 43112  90.0000  40.0000 0011000   0.0000  61.5677 15.21539633  9007
1 43112U 18004C   18212.40000000  .00000000  00000-0  00000-0 0  9992
2 43112  90.0000  40.0000 0011000   0.0000  91.0631 15.21550249  9067
1 43112U 18004C   18212.80000000  .00000000  00000-0  00000-0 0  9996
2 43112  90.0000  40.0000 0011000   0.0000 120.5738 15.21560866  9126
1 43112U 18004C   18213.20000000  .00000000  00000-0  00000-0 0  9991
2 43112  90.0000  40.0000 0011000   0.0000 150.0998 15.21571482  9184
1 43112U 18004C   18213.60000000  .00000000  00000-0  00000-0 0  9995
2 43112  90.0000  40.0000 0011000   0.0000 179.6411 15.21582099  9244
1 43112U 18004C   18214.00000000  .00000000  00000-0  00000-0 0  9990
2 43112  90.0000  40.0000 0011000   0.0000 209.1976 15.21592716  9303
1 43112U 18004C   18214.40000000  .00000000  00000-0  00000-0 0  9994
2 43112  90.0000  40.0000 0011000   0.0000 238.7694 15.21603333  9362
1 43112U 18004C   18214.80000000  .00000000  00000-0  00000-0 0  9998
2 43112  90.0000  40.0000 0011000   0.0000 268.3564 15.21613951  9421
1 43112U 18004C   18215.20000000  .00000000  00000-0  00000-0 0  9993
2 43112  90.0000  40.0000 0011000   0.0000 297.9587 15.21624568  9486
1 43112U 18004C   18215.60000000  .00000000  00000-0  00000-0 0  9997
2 43112  90.0000  40.0000 0011000   0.0000 327.5763 15.21635185  9546
1 43112U 18004C   18216.00000000  .00000000  00000-0  00000-0 0  9992
2 43112  90.0000  40.0000 0011000   0.0000 357.2091 15.21645803  9605
1 43112U 18004C   18216.40000000  .00000000  00000-0  00000-0 0  9996
2 43112  90.0000  40.0000 0011000   0.0000  26.8572 15.21656421  9662
1 43112U 18004C   18216.80000000  .00000000  00000-0  00000-0 0  9990
2 43112  90.0000  40.0000 0011000   0.0000  56.5205 15.21667038  9728
1 43112U 18004C   18217.20000000  .00000000  00000-0  00000-0 0  9995
2 43112  90.0000  40.0000 0011000   0.0000  86.1992 15.21677656  9783
1 43112U 18004C   18217.60000000  .00000000  00000-0  00000-0 0  9999
2 43112  90.0000  40.0000 0011000   0.0000 115.8931 15.21688275  9831
1 43112U 18004C   18218.00000000  .00000000  00000-0  00000-0 0  9994
2 43112  90.0000  40.0000 0011000   0.0000 145.6022 15.21698893  9908
1 43112U 18004C   18218.40000000  .00000000  00000-0  00000-0 0  9998
2 43112  90.0000  40.0000 0011000   0.0000 175.3266 15.21709511  9964
1 43112U 18004C   18218.80000000  .00000000  00000-0  00000-0 0  9992
2 43112  90.0000  40.0000 0011000   0.0000 205.0663 15.21720130 10025
1 43112U 18004C   18219.20000000  .00000000  00000-0  00000-0 0  9997
2 43112  90.0000  40.0000 0011000   0.0000 234.8213 15.21730748 10088
1 43112U 18004C   18219.60000000  .00000000  00000-0  00000-0 0  9991
2 43112  90.0000  40.0000 0011000   0.0000 264.5915 15.21741367 10132
1 43112U 18004C   18220.00000000  .00000000  00000-0  00000-0 0  9997
2 43112  90.0000  40.0000 0011000   0.0000 294.3770 15.21751986 10208
1 43112U 18004C   18220.40000000  .00000000  00000-0  00000-0 0  9991
2 43112  90.0000  40.0000 0011000   0.0000 324.1777 15.21762605 10263
1 43112U 18004C   18220.80000000  .00000000  00000-0  00000-0 0  9995
2 43112  90.0000  40.0000 0011000   0.0000 353.9937 15.21773224 10327
1 43112U 18004C   18221.20000000  .00000000  00000-0  00000-0 0  9990
2 43112  90.0000  40.0000 0011000   0.0000  23.8250 15.21783843 10382
1 43112U 18004C   18221.60000000  .00000000  00000-0  00000-0 0  9994
2 43112  90.0000  40.0000 0011000   0.0000  53.6716 15.21794462 10446
1 43112U 18004C   18222.00000000  .00000000  00000-0  00000-0 0  9999
2 43112  90.0000  40.0000 0011000   0.0000  83.5334 15.21805082 10502
1 43112U 18004C   18222.40000000  .00000000  00000-0  00000-0 0  9993
2 43112  90.0000  40.0000 0011000   0.0000 113.4105 15.21815701 10566
1 43112U 18004C   18222.80000000  .00000000  00000-0  00000-0 0  9997
2 43112  90.0000  40.0000 0011000   0.0000 143.3028 15.21826321 10629
1 43112U 18004C   18223.20000000  .00000000  00000-0  00000-0 0  9992
2 43112  90.0000  40.0000 0011000   0.0000 173.2104 15.21836941 10681
1 43112U 18004C   18223.60000000  .00000000  00000-0  00000-0 0  9996
2 43112  90.0000  40.0000 0011000   0.0000 203.1333 15.21847561 10745
1 43112U 18004C   18224.00000000  .00000000  00000-0  00000-0 0  9991
2 43112  90.0000  40.0000 0011000   0.0000 233.0715 15.21858181 10808
1 43112U 18004C   18224.40000000  .00000000  00000-0  00000-0 0  9995
2 43112  90.0000  40.0000 0011000   0.0000 263.0249 15.21868801 10869
1 43112U 18004C   18224.80000000  .00000000  00000-0  00000-0 0  9999
2 43112  90.0000  40.0000 0011000   0.0000 292.9936 15.21879421 10920
1 43112U 18004C   18225.20000000  .00000000  00000-0  00000-0 0  9994
2 43112  90.0000  40.0000 0011000   0.0000 322.9776 15.21890042 10984
1 43112U 18004C   18225.60000000  .00000000  00000-0  00000-0 0  9998
2 43112  90.0000  40.0000 0011000   0.0000 352.9768 15.21900662 11046
1 43112U 18004C   18226.00000000  .00000000  00000-0  00000-0 0  9993
2 43112  90.0000  40.0000 0011000   0.0000  22.9913 15.21911283 11100
1 43112U 18004C   18226.40000000  .00000000  00000-0  00000-0 0  9997
2 43112  90.0000  40.0000 0011000   0.0000  53.0210 15.21921904 11162
1 43112U 18004C   18226.80000000  .00000000  00000-0  00000-0 0  9991
2 43112  90.0000  40.0000 0011000   0.0000  83.0661 15.21932525 11223
1 43112U 18004C   18227.20000000  .00000000  00000-0  00000-0 0  9996
2 43112  90.0000  40.0000 0011000   0.0000 113.1264 15.21943146 11284
1 43112U 18004C   18227.60000000  .00000000  00000-0  00000-0 0  9990
2 43112  90.0000  40.0000 0011000   0.0000 143.2020 15.21953767 11345
1 43112U 18004C   18228.00000000  .00000000  00000-0  00000-0 0  9995
2 43112  90.0000  40.0000 0011000   0.0000 173.2928 15.21964388 11403
1 43112U 18004C   18228.40000000  .00000000  00000-0  00000-0 0  9999
2 43112  90.0000  40.0000 0011000   0.0000 203.3989 15.21975010 11465
1 43112U 18004C   18228.80000000  .00000000  00000-0  00000-0 0  9993
2 43112  90.0000  40.0000 0011000   0.0000 233.5203 15.21985631 11526
1 43112U 18004C   18229.20000000  .00000000  00000-0  00000-0 0  9998
2 43112  90.0000  40.0000 0011000   0.0000 263.6569 15.21996253 11583
1 43112U 18004C   18229.60000000  .00000000  00000-0  00000-0 0  9992
2 43112  90.0000  40.0000 0011000   0.0000 293.8089 15.22006875 11645
1 43112U 18004C   18230.00000000  .00000000  00000-0  00000-0 0  9998
2 43112  90.0000  40.0000 0011000   0.0000 323.9761 15.22017496 11705
1 43112U 18004C   18230.40000000  .00000000  00000-0  00000-0 0  9992
2 43112  90.0000  40.0000 0011000   0.0000 354.1585 15.22028118 11764
1 43112U 18004C   18230.80000000  .00000000  00000-0  00000-0 0  9996
2 43112  90.0000  40.0000 0011000   0.0000  24.3563 15.22038741 11826
1 43112U 18004C   18231.20000000  .00000000  00000-0  00000-0 0  9991
2 43112  90.0000  40.0000 0011000   0.0000  54.5693 15.22049363 11883
1 43112U 18004C   18231.60000000  .00000000  00000-0  00000-0 0  9995
2 43112  90.0000  40.0000 0011000   0.0000  84.7975 15.22059985 11949
1 43112U 18004C   18232.00000000  .00000000  00000-0  00000-0 0  9990
2 43112  90.0000  40.0000 0011000   0.0000 115.0411 15.22070608 12005
1 43112U 18004C   18232.40000000  .00000000  00000-0  00000-0 0  9994
2 43112  90.0000  40.0000 0011000   0.0000 145.2999 15.22081231 12061
1 43112U 18004C   18232.80000000  .00000000  00000-0  00000-0 0  9998
2 43112  90.0000  40.0000 0011000   0.0000 175.5740 15.22091853 12129
1 43112U 18004C   18233.20000000  .00000000  00000-0  00000-0 0  9993
2 43112  90.0000  40.0000 0011000   0.0000 205.8634 15.22102476 12188
1 43112U 18004C   18233.60000000  .00000000  00000-0  00000-0 0  9997
2 43112  90.0000  40.0000 0011000   0.0000 236.1680 15.22113099 12246
1 43112U 18004C   18234.00000000  .00000000  00000-0  00000-0 0  9992
2 43112  90.0000  40.0000 0011000   0.0000 266.4879 15.22123722 12303
1 43112U 18004C   18234.40000000  .00000000  00000-0  00000-0 0  9996
2 43112  90.0000  40.0000 0011000   0.0000 296.8231 15.22134346 12362
1 43112U 18004C   18234.80000000  .00000000  00000-0  00000-0 0  9990
2 43112  90.0000  40.0000 0011000   0.0000 327.1736 15.22144969 12429
1 43112U 18004C   18235.20000000  .00000000  00000-0  00000-0 0  9995
2 43112  90.0000  40.0000 0011000   0.0000 357.5393 15.22155593 12486
1 43112U 18004C   18235.60000000  .00000000  00000-0  00000-0 0  9999
2 43112  90.0000  40.0000 0011000   0.0000  27.9203 15.22166216 12545
1 43112U 18004C   18236.00000000  .00000000  00000-0  00000-0 0  9994
2 43112  90.0000  40.0000 0011000   0.0000  58.3166 15.22176840 12602
1 43112U 18004C   18236.40000000  .00000000  00000-0  00000-0 0  9998
2 43112  90.0000  40.0000 0011000   0.0000  88.7281 15.22187464 12667
1 43112U 18004C   18236.80000000  .00000000  00000-0  00000-0 0  9992
2 43112  90.0000  40.0000 0011000   0.0000 119.1549 15.22198088 12724
1 43112U 18004C   18237.20000000  .00000000  00000-0  00000-0 0  9997
2 43112  90.0000  40.0000 0011000   0.0000 149.5970 15.22208712 12781
1 43112U 18004C   18237.60000000  .00000000  00000-0  00000-0 0  9991
2 43112  90.0000  40.0000 0011000   0.0000 180.0544 15.22219336 12849
1 43112U 18004C   18238.00000000  .00000000  00000-0  00000-0 0  9996
2 43112  90.0000  40.0000 0011000   0.0000 210.5270 15.22229961 12906
1 43112U 18004C   18238.40000000  .00000000  00000-0  00000-0 0  9990
2 43112  90.0000  40.0000 0011000   0.0000 241.0149 15.22240585 12961
1 43112U 18004C   18238.80000000  .00000000  00000-0  00000-0 0  9994
2 43112  90.0000  40.0000 0011000   0.0000 271.5181 15.22251210 13020
1 43112U 18004C   18239.20000000  .00000000  00000-0  00000-0 0  9999
2 43112  90.0000  40.0000 0011000   0.0000 302.0366 15.22261835 13085
1 43112U 18004C   18239.60000000  .00000000  00000-0  00000-0 0  9993
2 43112  90.0000  40.0000 0011000   0.0000 332.5703 15.22272459 13149
1 43112U 18004C   18240.00000000  .00000000  00000-0  00000-0 0  9999
2 43112  90.0000  40.0000 0011000   0.0000   3.1194 15.22283084 13207
1 43112U 18004C   18240.40000000  .00000000  00000-0  00000-0 0  9993
2 43112  90.0000  40.0000 0011000   0.0000  33.6836 15.22293710 13261
1 43112U 18004C   18240.80000000  .00000000  00000-0  00000-0 0  9997
2 43112  90.0000  40.0000 0011000   0.0000  64.2632 15.22304335 13328
1 43112U 18004C   18241.20000000  .00000000  00000-0  00000-0 0  9992
2 43112  90.0000  40.0000 0011000   0.0000  94.8581 15.22314960 13381
1 43112U 18004C   18241.60000000  .00000000  00000-0  00000-0 0  9996
2 43112  90.0000  40.0000 0011000   0.0000 125.4682 15.22325586 13447
1 43112U 18004C   18242.00000000  .00000000  00000-0  00000-0 0  9991
2 43112  90.0000  40.0000 0011000   0.0000 156.0936 15.22336211 13503
1 43112U 18004C   18242.40000000  .00000000  00000-0  00000-0 0  9995
2 43112  90.0000  40.0000 0011000   0.0000 186.7342 15.22346837 13565
1 43112U 18004C   18242.80000000  .00000000  00000-0  00000-0 0  9999
2 43112  90.0000  40.0000 0011000   0.0000 217.3902 15.22357463 13622
1 43112U 18004C   18243.20000000  .00000000  00000-0  00000-0 0  9994
2 43112  90.0000  40.0000 0011000   0.0000 248.0614 15.22368089 13685
1 43112U 18004C   18243.60000000  .00000000  00000-0  00000-0 0  9998
2 43112  90.0000  40.0000 0011000   0.0000 278.7479 15.22378715 13748
1 43112U 18004C   18244.00000000  .00000000  00000-0  00000-0 0  9993
2 43112  90.0000  40.0000 0011000   0.0000 309.4497 15.22389341 13804
1 43112U 18004C   18244.40000000  .00000000  00000-0  00000-0 0  9997
2 43112  90.0000  40.0000 0011000   0.0000 340.1667 15.22399968 13867
1 43112U 18004C   18244.80000000  .00000000  00000-0  00000-0 0  9991
2 43112  90.0000  40.0000 0011000   0.0000  10.8991 15.22410594 13924
1 43112U 18004C   18245.20000000  .00000000  00000-0  00000-0 0  9996
2 43112  90.0000  40.0000 0011000   0.0000  41.6467 15.22421221 13989
1 43112U 18004C   18245.60000000  .00000000  00000-0  00000-0 0  9990
2 43112  90.0000  40.0000 0011000   0.0000  72.4095 15.22431848 14042
1 43112U 18004C   18246.00000000  .00000000  00000-0  00000-0 0  9995
2 43112  90.0000  40.0000 0011000   0.0000 103.1877 15.22442474 14106
1 43112U 18004C   18246.40000000  .00000000  00000-0  00000-0 0  9999
2 43112  90.0000  40.0000 0011000   0.0000 133.9811 15.22453101 14160
1 43112U 18004C   18246.80000000  .00000000  00000-0  00000-0 0  9993
2 43112  90.0000  40.0000 0011000   0.0000 164.7899 15.22463728 14221
1 43112U 18004C   18247.20000000  .00000000  00000-0  00000-0 0  9998
2 43112  90.0000  40.0000 0011000   0.0000 195.6139 15.22474356 14286
1 43112U 18004C   18247.60000000  .00000000  00000-0  00000-0 0  9992
2 43112  90.0000  40.0000 0011000   0.0000 226.4531 15.22484983 14349
1 43112U 18004C   18248.00000000  .00000000  00000-0  00000-0 0  9997
2 43112  90.0000  40.0000 0011000   0.0000 257.3077 15.22495611 14404
1 43112U 18004C   18248.40000000  .00000000  00000-0  00000-0 0  9991
2 43112  90.0000  40.0000 0011000   0.0000 288.1775 15.22506238 14465
1 43112U 18004C   18248.80000000  .00000000  00000-0  00000-0 0  9995
2 43112  90.0000  40.0000 0011000   0.0000 319.0626 15.22516866 14529
1 43112U 18004C   18249.20000000  .00000000  00000-0  00000-0 0  9990
2 43112  90.0000  40.0000 0011000   0.0000 349.9630 15.22527494 14581
1 43112U 18004C   18249.60000000  .00000000  00000-0  00000-0 0  9994
2 43112  90.0000  40.0000 0011000   0.0000  20.8787 15.22538122 14646
1 43112U 18004C   18250.00000000  .00000000  00000-0  00000-0 0  9990
2 43112  90.0000  40.0000 0011000   0.0000  51.8096 15.22548750 14708
1 43112U 18004C   18250.40000000  .00000000  00000-0  00000-0 0  9994
2 43112  90.0000  40.0000 0011000   0.0000  82.7559 15.22559378 14769
1 43112U 18004C   18250.80000000  .00000000  00000-0  00000-0 0  9998
2 43112  90.0000  40.0000 0011000   0.0000 113.7174 15.22570006 14825
1 43112U 18004C   18251.20000000  .00000000  00000-0  00000-0 0  9993
2 43112  90.0000  40.0000 0011000   0.0000 144.6941 15.22580635 14885
1 43112U 18004C   18251.60000000  .00000000  00000-0  00000-0 0  9997
2 43112  90.0000  40.0000 0011000   0.0000 175.6862 15.22591263 14947

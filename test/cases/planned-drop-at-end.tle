1 43111U 18004C   18152.48474241  .00007965  00000-0  31000-4 0    13
2 43111  97.4001  40.4766 0010975  68.1556 143.1513 15.20288018    73
1 43111U 18004C   18152.94877528  .00009568  00000-0  31000-4 0    21
2 43111  97.4003  40.9328 0010984  66.5989 162.7619 15.20295589   149
1 43111U 18004C   18153.18524610  .00010298  00000-0  31000-4 0    32
2 43111  97.4004  41.1653 0010999  65.5856  17.1681 15.20299999   176
1 43111U 18004C   18153.48336058  .00010733  00000-0  31000-4 0    47
2 43111  97.4004  41.4586 0010994  64.4865 208.8335 15.20306837   228
1 43111U 18004C   18153.91410941  .00012271  00000-0  31000-4 0    59
2 43111  97.4001  41.8815 0011045  63.3467  46.0052 15.20316856   284
1 43111U 18004C   18154.42091971  .00013307  00000-0  31000-4 0    66
2 43111  97.4002  42.3797 0011079  62.0333 299.3966 15.20328958   367
1 43111U 18004C   18154.72774943  .00013535  00000-0  31000-4 0    70
2 43111  97.4003  42.6812 0011069  60.3414 179.3549 15.20337283   409
1 43111U 18004C   18155.50299829  .00014588  00000-0  31000-4 0    82
2 43111  97.3998  43.4435 0011085  57.7450 102.3731 15.20359317   523
1 43111U 18004C   18155.72701205  .00013308  00000-0  31000-4 0    92
2 43111  97.4001  43.6636 0011109  56.0391 249.3915 15.20365460   552
1 43111U 18004C   18156.31065869  .00014332  00000-0  31000-4 0   107
2 43111  97.4002  44.2372 0011103  56.0961 201.7958 15.20381413   649
1 43111U 18004C   18156.81976190  .00014066  00000-0  31000-4 0   115
2 43111  97.4001  44.7376 0011136  53.6668 108.9644 15.20395415   726
1 43111U 18004C   18157.60744843  .00012103  00000-0  31000-4 0   122
2 43111  97.4002  45.5117 0011139  49.7352 101.5131 15.20416786   846
1 43111U 18004C   18157.81771564  .00011216  00000-0  31000-4 0   130
2 43111  97.3998  45.7188 0011130  50.0209 171.3905 15.20422273   871
1 43111U 18004C   18158.20498357  .00011255  00000-0  31000-4 0   144
2 43111  97.3999  46.0998 0011170  48.2985 131.4801 15.20431509   930
1 43111U 18004C   18158.59913947  .00011618  00000-0  31000-4 0   157
2 43111  97.4000  46.4871 0011141  46.8237 129.0107 15.20441239   988
1 43111U 18004C   18159.09183316  .00011080  00000-0  31000-4 0   166
2 43111  97.4001  46.9717 0011173  45.4924 305.4284 15.20452256  1063
1 43111U 18004C   18159.41263443  .00011203  00000-0  31000-4 0   170
2 43111  97.4001  47.2869 0011159  43.7416 262.0073 15.20458597  1110
1 43111U 18004C   18159.88841361  .00011532  00000-0  31000-4 0   188
2 43111  97.4000  47.7545 0011162  42.1970 346.1472 15.20469253  1182
1 43111U 18004C   18160.52776680  .00011596  00000-0  31000-4 0   193
2 43111  97.4000  48.3831 0011250  41.2983 244.4444 15.20483782  1271
1 43111U 18004C   18161.08704109  .00012024  00000-0  31000-4 0   201
2 43111  97.4002  48.9328 0011274  37.9335  67.1827 15.20496697  1363
1 43111U 18004C   18161.53118257  .00011723  00000-0  31000-4 0   210
2 43111  97.4003  49.3696 0011352  37.1622 337.5426 15.20506895  1423
1 43111U 18004C   18162.22387182  .00010909  00000-0  31000-4 0   228
2 43111  97.4004  50.0513 0011372  34.2426 169.7162 15.20521818  1539
1 43111U 18004C   18162.52182705  .00010495  00000-0  31000-4 0   236
2 43111  97.4005  50.3440 0011404  32.9285   0.9608 15.20528396  1579
1 43111U 18004C   18162.99089845  .00009229  00000-0  31000-4 0   242
2 43111  97.4003  50.8050 0011375  31.8400  48.0648 15.20538147  1643
1 43111U 18004C   18163.61990575  .00008025  00000-0  31000-4 0   257
2 43111  97.4002  51.4234 0011408  29.4541 251.4080 15.20550358  1748
1 43111U 18004C   18163.88479163  .00008114  00000-0  31000-4 0   261
2 43111  97.4004  51.6840 0011432  27.5399 262.3790 15.20555102  1787
1 43111U 18004C   18164.66110238  .00008020  00000-0  31000-4 0   270
2 43111  97.4002  52.4476 0011439  26.0416 190.6962 15.20565748  1893
1 43111U 18004C   18165.43275048  .00008037  00000-0  31000-4 0   286
2 43111  97.4005  53.2065 0011426  22.2367  95.8456 15.20578005  2017
1 43111U 18004C   18165.83656772  .00008095  00000-0  31000-4 0   292
2 43111  97.4007  53.6034 0011450  21.3726 145.8284 15.20583936  2075
1 43111U 18004C   18166.36112611  .00008420  00000-0  31000-4 0   304
2 43111  97.4008  54.1192 0011471  19.3030 137.5533 15.20592893  2151
1 43111U 18004C   18166.74702908  .00008083  00000-0  31000-4 0   316
2 43111  97.4009  54.4987 0011502  18.1733  89.8208 15.20599019  2211
1 43111U 18004C   18167.15696668  .00008071  00000-0  31000-4 0   325
2 43111  97.4006  54.9021 0011520  16.7447 173.8826 15.20605997  2277
1 43111U 18004C   18167.50710267  .00007287  00000-0  31000-4 0   335
2 43111  97.4005  55.2465 0011551  16.3949 289.7176 15.20611292  2325
1 43111U 18004C   18168.08941276  .00006956  00000-0  31000-4 0   348
2 43111  97.4004  55.8192 0011570  14.2932 237.4694 15.20619544  2410
1 43111U 18004C   18168.72531204  .00006227  00000-0  31000-4 0   357
2 43111  97.4006  56.4447 0011581  12.0095 118.6033 15.20627957  2504
1 43111U 18004C   18169.17782306  .00006422  00000-0  31000-4 0   366
2 43111  97.4008  56.8897 0011609  10.5274  75.6696 15.20632995  2574
1 43111U 18004C   18169.60562052  .00006116  00000-0  31000-4 0   379
2 43111  97.4011  57.3109 0011609   8.7885 257.7952 15.20638651  2648
1 43111U 18004C   18170.26482123  .00006154  00000-0  31000-4 0   386
2 43111  97.4010  57.9589 0011683   5.6465 267.2980 15.20647224  2730
1 43111U 18004C   18170.47772448  .00005910  00000-0  31000-4 0   391
2 43111  97.4010  58.1685 0011680   5.8243 351.8758 15.20650116  2774
1 43111U 18004C   18171.00412506  .00005684  00000-0  31000-4 0   407
2 43111  97.4008  58.6856 0011661   3.7331 353.8281 15.20655459  2857
1 43111U 18004C   18171.51866026  .00005125  00000-0  31000-4 0   414
2 43111  97.4010  59.1919 0011717   2.1082 290.4156 15.20660729  2925
1 43111U 18004C   18171.79912393  .00005461  00000-0  31000-4 0   427
2 43111  97.4011  59.4682 0011785   1.1959  25.7056 15.20663820  2960
1 43111U 18004C   18172.39558950  .00005174  00000-0  31000-4 0   431
2 43111  97.4011  60.0551 0011792 358.6977  51.4099 15.20669763  3057
1 43111U 18004C   18172.81036105  .00005360  00000-0  31000-4 0   449
2 43111  97.4010  60.4622 0011799 357.4567 161.8355 15.20674831  3129
1 43111U 18004C   18173.57256311  .00018367  00000-0  31000-4 0   458
2 43111  97.4014  61.2133 0011848 353.7097  18.2934 15.21695981  3231
1 43111U 18004C   18174.24012429  .00017468  00000-0  31000-4 0   465
2 43111  97.4013  61.8708 0011886 352.2324  74.4317 15.21718307  3331
1 43111U 18004C   18174.72757928  .00016474  00000-0  31000-4 0   475
2 43111  97.4013  62.3510 0011842 350.1754 225.1668 15.21736447  3401
1 43111U 18004C   18175.21052858  .00017377  00000-0  31000-4 0   484
2 43111  97.4015  62.8273 0011858 348.1860 351.1990 15.21752495  3483
1 43111U 18004C   18175.67086987  .00018516  00000-0  31000-4 0   491
2 43111  97.4013  63.2810 0011933 346.8626 352.8104 15.21768419  3558
1 43111U 18004C   18176.01075997  .00018260  00000-0  31000-4 0   507
2 43111  97.4013  63.6163 0011987 345.6653  54.8609 15.21781538  3601

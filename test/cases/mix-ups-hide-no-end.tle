1 43111U 18004C   18152.50000000  .00002805  00000-0  31000-4 0    12
2 43111  97.4000  40.4913 0011003  68.7233 245.4344 15.19951299    71
1 43111U 18004C   18153.01370000  .00002730  00000-0  31000-4 0    27
2 43111  97.4001  40.9954 0011013  65.8382 177.3992 15.19954566   157
1 43111U 18004C   18153.54110000  .00002151  00000-0  31000-4 0    35
2 43111  97.4000  41.5155 0011064  65.1830 163.8899 15.20286928   230
1 43111U 18004C   18154.08220000  .00002413  00000-0  31000-4 0    49
2 43111  97.4001  42.0467 0011111  62.9630 245.6770 15.20288807   313
1 43111U 18004C   18154.63700000  .00002148  00000-0  31000-4 0    59
2 43111  97.4003  42.5921 0011127  61.2759  41.8691 15.20291850   394
1 43111U 18004C   18155.13700000  .00002389  00000-0  31000-4 0    63
2 43111  97.4001  43.0834 0011151  59.4807 258.4453 15.20294529   478
1 43111U 18004C   18155.65070000  .00002741  00000-0  31000-4 0    73
2 43111  97.4001  43.5883 0011098  57.6893 189.9523 15.20297682   549
1 43111U 18004C   18156.17810000  .00002908  00000-0  31000-4 0    89
2 43111  97.4002  44.1068 0011122  54.3216 197.9727 15.20299933   628
1 43111U 18004C   18156.71920000  .00002876  00000-0  31000-4 0    96
2 43111  97.4000  44.6384 0011137  53.2048 278.6848 15.20303332   708
1 43111U 18004C   18157.27400000  .00002854  00000-0  31000-4 0   109
2 43111  97.3999  45.1840 0011116  51.9873  74.4347 15.20307692   793
1 43111U 18004C   18157.77400000  .00002844  00000-0  31000-4 0   114
2 43111  97.4000  45.6751 0011092  50.3734 290.8560 15.20310259   867
1 43111U 18004C   18158.28770000  .00002960  00000-0  31000-4 0   121
2 43111  97.4000  46.1804 0011106  47.9496 223.0208 15.20313065   949
1 43111U 18004C   18158.81510000  .00002632  00000-0  31000-4 0   139
2 43111  97.3999  46.6987 0011165  46.0801 229.5733 15.20314602  1029
1 43111U 18004C   18159.35620000  .00002498  00000-0  31000-4 0   142
2 43111  97.4002  47.2307 0011217  44.2483 311.0254 15.20317275  1105
1 43111U 18004C   18159.91100000  .00002635  00000-0  31000-4 0   151
2 43111  97.4000  47.7756 0011237  42.5397 107.2938 15.20319733  1186
1 43111U 18004C   18160.41100000  .00002687  00000-0  31000-4 0   166
2 43111  97.4002  48.2672 0011289  41.2798 323.3853 15.20323300  1260
1 43111U 18004C   18160.92470000  .00002587  00000-0  31000-4 0   172
2 43111  97.4001  48.7723 0011269  39.0368 255.3984 15.20325772  1339
1 43111U 18004C   18161.45210000  .00002758  00000-0  31000-4 0   184
2 43111  97.4002  49.2906 0011278  36.8366 262.3104 15.20329107  1419
1 43111U 18004C   18161.99320000  .00002829  00000-0  31000-4 0   195
2 43111  97.4001  49.8230 0011344  35.4115 343.3796 15.20332480  1498
1 43111U 18004C   18162.54800000  .00002919  00000-0  31000-4 0   202
2 43111  97.4002  50.3679 0011346  33.4141 139.9697 15.20335396  1580
1 43111U 18004C   18163.04800000  .00003380  00000-0  31000-4 0   212
2 43111  97.4002  50.8544 0011365  32.2113   3.1374 15.20022828  1658
1 43111U 18004C   18163.56170000  .00003580  00000-0  31000-4 0   222
2 43111  97.4004  51.3591 0011372  29.2071 295.3563 15.20026590  1739
1 43111U 18004C   18164.08910000  .00003506  00000-0  31000-4 0   231
2 43111  97.4002  51.8770 0011379  27.9721 300.7310 15.20030274  1819
1 43111U 18004C   18164.63020000  .00003684  00000-0  31000-4 0   242
2 43111  97.4002  52.4086 0011376  24.7895  22.9812 15.20033738  1896
1 43111U 18004C   18165.18500000  .00003436  00000-0  31000-4 0   252
2 43111  97.4000  52.9540 0011396  23.8628 177.9063 15.20037669  1975
1 43111U 18004C   18165.68500000  .00003359  00000-0  31000-4 0   262
2 43111  97.4003  53.4453 0011442  20.6730  35.4157 15.20039960  2056
1 43111U 18004C   18166.19870000  .00003051  00000-0  31000-4 0   279
2 43111  97.4007  53.9572 0011485  20.4196 321.3687 15.20357401  2124
1 43111U 18004C   18166.72610000  .00003013  00000-0  31000-4 0   289
2 43111  97.4006  54.4759 0011509  18.7373 327.8227 15.20361164  2201
1 43111U 18004C   18167.26720000  .00002577  00000-0  31000-4 0   296
2 43111  97.4006  55.0075 0011497  16.3166  49.9512 15.20363382  2291
1 43111U 18004C   18167.82200000  .00002436  00000-0  31000-4 0   307
2 43111  97.4006  55.5529 0011544  14.5986 206.3233 15.20366894  2372
1 43111U 18004C   18168.32200000  .00002319  00000-0  31000-4 0   314
2 43111  97.4007  56.0444 0011563  13.8772  61.9602 15.20368460  2445
1 43111U 18004C   18168.83570000  .00002509  00000-0  31000-4 0   322
2 43111  97.4008  56.5493 0011582  11.1176 354.5738 15.20371271  2529
1 43111U 18004C   18169.36310000  .00002163  00000-0  31000-4 0   330
2 43111  97.4009  57.0680 0011613   9.9632   0.5228 15.20374417  2607
1 43111U 18004C   18169.90420000  .00001894  00000-0  31000-4 0   343
2 43111  97.4009  57.6002 0011696   7.1992  83.0231 15.20376789  2683
1 43111U 18004C   18170.45900000  .00002006  00000-0  31000-4 0   355
2 43111  97.4009  58.1456 0011693   5.1855 239.7164 15.20378350  2765
1 43111U 18004C   18170.95900000  .00001818  00000-0  31000-4 0   361
2 43111  97.4006  58.6372 0011721   4.2436  95.5937 15.20380348  2846
1 43111U 18004C   18171.47270000  .00001844  00000-0  31000-4 0   379
2 43111  97.4008  59.1421 0011743   1.4215  28.2942 15.20382208  2922
1 43111U 18004C   18172.00010000  .00001709  00000-0  31000-4 0   382
2 43111  97.4008  59.6609 0011783   0.7864  33.7401 15.20384006  3000
1 43111U 18004C   18172.54120000  .00001365  00000-0  31000-4 0   392
2 43111  97.4010  60.1928 0011824 357.0204 117.2653 15.20386254  3088
1 43111U 18004C   18173.09600000  .00001383  00000-0  31000-4 0   408
2 43111  97.4011  60.7385 0011795 356.6772 272.3015 15.20388146  3160
1 43111U 18004C   18173.59600000  .00001517  00000-0  31000-4 0   413
2 43111  97.4012  61.2302 0011849 354.3599 129.5691 15.20389160  3236
1 43111U 18004C   18174.10970000  .00001576  00000-0  31000-4 0   427
2 43111  97.4013  61.7349 0011874 353.0793  60.7420 15.20390765  3311
1 43111U 18004C   18174.63710000  .00001757  00000-0  31000-4 0   439
2 43111  97.4012  62.2539 0011904 350.4882  68.1682 15.20392389  3395
1 43111U 18004C   18175.17820000  .00001666  00000-0  31000-4 0   441
2 43111  97.4013  62.7855 0011916 349.7973 148.6278 15.20394629  3470

1 43111U 18004C   18152.26409712  .00002436  00000-0  31000-4 0    18
2 43111  97.4000  40.2596 0011044  68.8740  15.6068 15.20281476    36
1 43111U 18004C   18152.93060708  .00002690  00000-0  31000-4 0    23
2 43111  97.3999  40.9146 0011007  67.3685  62.6002 15.20284249   133
1 43111U 18004C   18153.20442288  .00002807  00000-0  31000-4 0    32
2 43111  97.4004  41.1832 0011058  66.3160 121.2934 15.20285522   185
1 43111U 18004C   18153.47134176  .00002601  00000-0  31000-4 0    48
2 43111  97.4003  41.4459 0011070  65.3665 142.1641 15.20286930   221
1 43111U 18004C   18153.80225450  .00002770  00000-0  31000-4 0    59
2 43111  97.4003  41.7714 0011099  64.0941 153.3789 15.20288343   274
1 43111U 18004C   18154.05804471  .00002630  00000-0  31000-4 0    69
2 43111  97.4001  42.0226 0011082  62.4359 114.0928 15.20290159   302
1 43111U 18004C   18154.77731659  .00002910  00000-0  31000-4 0    77
2 43111  97.3997  42.7295 0011093  60.2453  90.3750 15.20294798   415
1 43111U 18004C   18155.09054294  .00002882  00000-0  31000-4 0    85
2 43111  97.4000  43.0377 0011092  58.9469   4.8908 15.20296584   461
1 43111U 18004C   18155.50550838  .00003239  00000-0  31000-4 0    94
2 43111  97.4001  43.4461 0011091  57.0552 116.4678 15.20299965   529
1 43111U 18004C   18155.88033328  .00003023  00000-0  31000-4 0   108
2 43111  97.4003  43.8142 0011050  56.7878   6.8695 15.20302261   584
1 43111U 18004C   18156.65631886  .00002976  00000-0  31000-4 0   114
2 43111  97.4001  44.5770 0011100  53.4487 294.5348 15.20306485   698
1 43111U 18004C   18157.01154815  .00002901  00000-0  31000-4 0   126
2 43111  97.4001  44.9263 0011104  52.7402  78.2073 15.20308214   753
1 43111U 18004C   18157.64678655  .00003257  00000-0  31000-4 0   134
2 43111  97.4000  45.5505 0011128  49.0972 316.3581 15.20311798   846
1 43111U 18004C   18158.36516133  .00003789  00000-0  31000-4 0   147
2 43111  97.4003  46.2569 0011125  47.8420 286.8601 15.20316943   951
1 43111U 18004C   18158.64627074  .00003604  00000-0  31000-4 0   152
2 43111  97.4004  46.5329 0011156  46.6692  25.2640 15.19988130   994
1 43111U 18004C   18159.42912832  .00004069  00000-0  31000-4 0   165
2 43111  97.4006  47.3017 0011170  44.9713 347.9963 15.19994549  1118
1 43111U 18004C   18159.64668342  .00004546  00000-0  31000-4 0   174
2 43111  97.4002  47.5158 0011185  43.3980  99.2671 15.19996471  1149
1 43111U 18004C   18160.10967560  .00004000  00000-0  31000-4 0   187
2 43111  97.4003  47.9705 0011213  41.1905 113.3441 15.19999625  1212
1 43111U 18004C   18160.54247221  .00003959  00000-0  31000-4 0   193
2 43111  97.4006  48.3957 0011246  40.8488 320.4382 15.20003426  1286
1 43111U 18004C   18161.15421501  .00003506  00000-0  31000-4 0   206
2 43111  97.4004  48.9966 0011243  38.4213  68.1953 15.20008294  1374
1 43111U 18004C   18161.63799742  .00003129  00000-0  31000-4 0   216
2 43111  97.4005  49.4719 0011262  36.7877 195.4093 15.20011491  1445
1 43111U 18004C   18161.93049085  .00002870  00000-0  31000-4 0   220
2 43111  97.4002  49.7594 0011242  36.0507 355.6623 15.20012472  1480
1 43111U 18004C   18162.14473185  .00002845  00000-0  31000-4 0   239
2 43111  97.4004  49.9701 0011262  34.1394  89.1560 15.20013305  1529
1 43111U 18004C   18162.55558470  .00002677  00000-0  31000-4 0   249
2 43111  97.4005  50.3737 0011317  32.8857 177.1807 15.20015457  1583
1 43111U 18004C   18162.87481161  .00002629  00000-0  31000-4 0   254
2 43111  97.4003  50.6875 0011365  32.2760 123.5049 15.20018169  1639
1 43111U 18004C   18163.53324070  .00002545  00000-0  31000-4 0   261
2 43111  97.4003  51.3341 0011403  28.9893 127.4604 15.20020771  1729
1 43111U 18004C   18163.78166485  .00002471  00000-0  31000-4 0   271
2 43111  97.4002  51.5784 0011408  28.8749  46.6912 15.20685466  1761
1 43111U 18004C   18164.21320904  .00002668  00000-0  31000-4 0   287
2 43111  97.4002  52.0029 0011441  27.1730 249.3612 15.20687718  1837
1 43111U 18004C   18164.68402501  .00002602  00000-0  31000-4 0   291
2 43111  97.4005  52.4662 0011455  25.3549 306.9953 15.20689575  1909
1 43111U 18004C   18164.99105921  .00002564  00000-0  31000-4 0   300
2 43111  97.4001  52.7679 0011436  25.5279 186.5971 15.20690573  1943
1 43111U 18004C   18165.51602424  .00002652  00000-0  31000-4 0   318
2 43111  97.4003  53.2844 0011447  23.0789 181.1272 15.20693455  2023
1 43111U 18004C   18165.85648738  .00002650  00000-0  31000-4 0   322
2 43111  97.4006  53.6191 0011478  22.4181 244.4704 15.20695437  2078
1 43111U 18004C   18166.54641123  .00002680  00000-0  31000-4 0   334
2 43111  97.4006  54.2980 0011490  20.2628  61.2043 15.20700123  2189
1 43111U 18004C   18167.30789643  .00002375  00000-0  31000-4 0   341
2 43111  97.4006  55.0468 0011540  16.4596 271.1098 15.20703105  2293
1 43111U 18004C   18167.71377673  .00002412  00000-0  31000-4 0   355
2 43111  97.4008  55.4460 0011541  15.7890 332.3674 15.20705106  2351
1 43111U 18004C   18168.08592745  .00002159  00000-0  31000-4 0   364
2 43111  97.4004  55.8121 0011620  13.1721 211.0339 15.20707066  2413
1 43111U 18004C   18168.50186581  .00002019  00000-0  31000-4 0   374
2 43111  97.4005  56.2213 0011603  12.8445 326.9764 15.20708825  2479
1 43111U 18004C   18169.09996975  .00002171  00000-0  31000-4 0   385
2 43111  97.4005  56.8092 0011603   9.8237   2.2588 15.20711086  2566
1 43111U 18004C   18169.32383480  .00002243  00000-0  31000-4 0   393
2 43111  97.4007  57.0299 0011631   9.3732 147.1701 15.20314384  2595
1 43111U 18004C   18169.65739998  .00002149  00000-0  31000-4 0   405
2 43111  97.4008  57.3574 0011652   8.1807 172.8426 15.20316008  2648
1 43111U 18004C   18170.36893680  .00002212  00000-0  31000-4 0   416
2 43111  97.4011  58.0571 0011708   6.0580 106.8150 15.20319227  2753
1 43111U 18004C   18171.14640751  .00001752  00000-0  31000-4 0   421
2 43111  97.4009  58.8214 0011733   2.5961  42.7753 15.20322536  2871
1 43111U 18004C   18171.45476624  .00001678  00000-0  31000-4 0   439
2 43111  97.4011  59.1244 0011746   3.0786 288.9119 15.20324452  2910
1 43111U 18004C   18171.96094960  .00001797  00000-0  31000-4 0   447
2 43111  97.4014  59.6221 0011752   0.3250 180.3193 15.20325904  2994
1 43111U 18004C   18172.39918552  .00001890  00000-0  31000-4 0   452
2 43111  97.4011  60.0532 0011753 357.8880  59.7624 15.20327697  3059
1 43111U 18004C   18173.19647749  .00001860  00000-0  31000-4 0   466
2 43111  97.4014  60.8368 0011823 355.6028 102.9831 15.20330120  3174
1 43111U 18004C   18173.91811018  .00001784  00000-0  31000-4 0   474
2 43111  97.4015  61.5461 0011858 353.1505  92.5399 15.20332856  3281
1 43111U 18004C   18174.40628875  .00001868  00000-0  31000-4 0   480
2 43111  97.4012  62.0257 0011881 351.3249 244.5593 15.20334439  3361
1 43111U 18004C   18174.76784622  .00001848  00000-0  31000-4 0   491
2 43111  97.4009  62.3814 0011914 350.2446  63.2560 15.20335936  3412
1 43111U 18004C   18175.21581587  .00001832  00000-0  31000-4 0   502
2 43111  97.4012  62.8221 0011955 349.0974 354.6692 15.20337142  3481

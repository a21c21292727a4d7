1 43111U 18004C   18152.00000000  .00000000  00000-0  00000-0 0  9990
2 43111  90.0000  40.0000 0011000   0.0000  10.0000 15.20279803    05
1 43111U 18004C   18153.00000000  .00000000  00000-0  00000-0 0  9991
2 43111  90.0000  40.0000 0011000   0.0000  79.2383 15.20305819   159
1 43111U 18004C   18154.00000000  .00000000  00000-0  00000-0 0  9992
2 43111  90.0000  40.0000 0011000   0.0000 148.5702 15.20331852   307
1 43111U 18004C   18155.00000000  .00000000  00000-0  00000-0 0  9993
2 43111  90.0000  40.0000 0011000   0.0000 217.9956 15.20357903   450
1 43111U 18004C   18156.00000000  .00000000  00000-0  00000-0 0  9994
2 43111  90.0000  40.0000 0011000   0.0000 287.5147 15.20383971   606
1 43111U 18004C   18157.00000000  .00000000  00000-0  00000-0 0  9995
2 43111  90.0000  40.0000 0011000   0.0000 357.1275 15.20410056   753
1 43111U 18004C   18158.00000000  .00000000  00000-0  00000-0 0  9996
2 43111  90.0000  40.0000 0011000   0.0000  66.8341 15.20436159   900
1 43111U 18004C   18159.00000000  .00000000  00000-0  00000-0 0  9997
2 43111  90.0000  40.0000 0011000   0.0000 136.6346 15.20462279  1050
1 43111U 18004C   18160.00000000  .00000000  00000-0  00000-0 0  9999
2 43111  90.0000  40.0000 0011000   0.0000 206.5290 15.20488416  1203
1 43111U 18004C   18161.00000000  .00000000  00000-0  00000-0 0  9990
2 43111  90.0000  40.0000 0011000   0.0000 276.5173 15.20514571  1358
1 43111U 18004C   18162.00000000  .00000000  00000-0  00000-0 0  9991
2 43111  90.0000  40.0000 0011000   0.0000 346.5997 15.20540743  1507
1 43111U 18004C   18163.00000000  .00000000  00000-0  00000-0 0  9992
2 43111  90.0000  40.0000 0011000   0.0000  56.7762 15.20566932  1651
1 43111U 18004C   18164.00000000  .00000000  00000-0  00000-0 0  9993
2 43111  90.0000  40.0000 0011000   0.0000 127.0468 15.20593139  1802
1 43111U 18004C   18165.00000000  .00000000  00000-0  00000-0 0  9994
2 43111  90.0000  40.0000 0011000   0.0000 197.4117 15.20619363  1958
1 43111U 18004C   18166.00000000  .00000000  00000-0  00000-0 0  9995
2 43111  90.0000  40.0000 0011000   0.0000 267.8708 15.20645604  2101
1 43111U 18004C   18167.00000000  .00000000  00000-0  00000-0 0  9996
2 43111  90.0000  40.0000 0011000   0.0000 338.4243 15.20671863  2252
1 43111U 18004C   18168.00000000  .00000000  00000-0  00000-0 0  9997
2 43111  90.0000  40.0000 0011000   0.0000  49.0722 15.20698139  2401
1 43111U 18004C   18169.00000000  .00000000  00000-0  00000-0 0  9998
2 43111  90.0000  40.0000 0011000   0.0000 119.8145 15.20724432  2558
1 43111U 18004C   18170.00000000  .00000000  00000-0  00000-0 0  9990
2 43111  90.0000  40.0000 0011000   0.0000 190.6514 15.20750742  2705
1 43111U 18004C   18171.00000000  .00000000  00000-0  00000-0 0  9991
2 43111  90.0000  40.0000 0011000   0.0000 261.5829 15.20777070  2851
1 43111U 18004C   18172.00000000  .00000000  00000-0  00000-0 0  9992
2 43111  90.0000  40.0000 0011000   0.0000 332.6091 15.20803415  3003
1 43111U 18004C   18173.00000000  .00000000  00000-0  00000-0 0  9993
2 43111  90.0000  40.0000 0011000   0.0000  43.7300 15.20829778  3152
1 43111U 18004C   18174.00000000  .00000000  00000-0  00000-0 0  9994
2 43111  90.0000  40.0000 0011000   0.0000 114.9456 15.20856158  3304
1 43111U 18004C   18175.00000000  .00000000  00000-0  00000-0 0  9995
2 43111  90.0000  40.0000 0011000   0.0000 186.2561 15.20882555  3459
1 43111U 18004C   18176.00000000  .00000000  00000-0  00000-0 0  9996
2 43111  90.0000  40.0000 0011000   0.0000 257.6615 15.20908970  3609
1 43111U 18004C   18177.00000000  .00000000  00000-0  00000-0 0  9997
2 43111  90.0000  40.0000 0011000   0.0000 329.1619 15.20935402  3754
1 43111U 18004C   18178.00000000  .00000000  00000-0  00000-0 0  9998
2 43111  90.0000  40.0000 0011000   0.0000  41.6512 15.21459316  3905
1 43111U 18004C   18179.00000000  .00000000  00000-0  00000-0 0  9999
2 43111  90.0000  40.0000 0011000   0.0000 115.1297 15.21485797  4051
1 43111U 18004C   18180.00000000  .00000000  00000-0  00000-0 0  9991
2 43111  90.0000  40.0000 0011000   0.0000 188.7034 15.21512296  4208
1 43111U 18004C   18181.00000000  .00000000  00000-0  00000-0 0  9992
2 43111  90.0000  40.0000 0011000   0.0000 261.9253 15.21290023  4352
1 43111U 18004C   18182.00000000  .00000000  00000-0  00000-0 0  9993
2 43111  90.0000  40.0000 0011000   0.0000 334.7954 15.21316549  4508
1 43111U 18004C   18183.00000000  .00000000  00000-0  00000-0 0  9994
2 43111  90.0000  40.0000 0011000   0.0000  47.7609 15.21343092  4655
1 43111U 18004C   18184.00000000  .00000000  00000-0  00000-0 0  9995
2 43111  90.0000  40.0000 0011000   0.0000 120.8218 15.21369653  4802
1 43111U 18004C   18185.00000000  .00000000  00000-0  00000-0 0  9996
2 43111  90.0000  40.0000 0011000   0.0000 193.9781 15.21396231  4956
1 43111U 18004C   18186.00000000  .00000000  00000-0  00000-0 0  9997
2 43111  90.0000  40.0000 0011000   0.0000 267.2301 15.21422826  5107
1 43111U 18004C   18187.00000000  .00000000  00000-0  00000-0 0  9998
2 43111  90.0000  40.0000 0011000   0.0000 340.5777 15.21449439  5254
1 43111U 18004C   18188.00000000  .00000000  00000-0  00000-0 0  9999
2 43111  90.0000  40.0000 0011000   0.0000  54.0209 15.21476069  5407
1 43111U 18004C   18189.00000000  .00000000  00000-0  00000-0 0  9990
2 43111  90.0000  40.0000 0011000   0.0000 127.5599 15.21502716  5550
1 43111U 18004C   18190.00000000  .00000000  00000-0  00000-0 0  9992
2 43111  90.0000  40.0000 0011000   0.0000 201.1947 15.21529381  5700
1 43111U 18004C   18191.00000000  .00000000  00000-0  00000-0 0  9993
2 43111  90.0000  40.0000 0011000   0.0000 274.9254 15.21556063  5852
1 43111U 18004C   18192.00000000  .00000000  00000-0  00000-0 0  9994
2 43111  90.0000  40.0000 0011000   0.0000 348.7520 15.21582763  6002
1 43111U 18004C   18193.00000000  .00000000  00000-0  00000-0 0  9995
2 43111  90.0000  40.0000 0011000   0.0000  62.6745 15.21609480  6155
1 43111U 18004C   18194.00000000  .00000000  00000-0  00000-0 0  9996
2 43111  90.0000  40.0000 0011000   0.0000 136.6932 15.21636214  6307
1 43111U 18004C   18195.00000000  .00000000  00000-0  00000-0 0  9997
2 43111  90.0000  40.0000 0011000   0.0000 210.8079 15.21662966  6453
1 43111U 18004C   18196.00000000  .00000000  00000-0  00000-0 0  9998
2 43111  90.0000  40.0000 0011000   0.0000 285.0189 15.21689735  6609
1 43111U 18004C   18197.00000000  .00000000  00000-0  00000-0 0  9999
2 43111  90.0000  40.0000 0011000   0.0000 359.3261 15.21716521  6755
1 43111U 18004C   18198.00000000  .00000000  00000-0  00000-0 0  9990
2 43111  90.0000  40.0000 0011000   0.0000  73.7296 15.21743325  6909
1 43111U 18004C   18199.00000000  .00000000  00000-0  00000-0 0  9991
2 43111  90.0000  40.0000 0011000   0.0000 148.2294 15.21770146  7053
1 43111U 18004C   18200.00000000  .00000000  00000-0  00000-0 0  9994
2 43111  90.0000  40.0000 0011000   0.0000 222.8257 15.21796984  7206
1 43111U 18004C   18201.00000000  .00000000  00000-0  00000-0 0  9995
2 43111  90.0000  40.0000 0011000   0.0000 297.5185 15.21823840  7353
1 43111U 18004C   18202.00000000  .00000000  00000-0  00000-0 0  9996
2 43111  90.0000  40.0000 0011000   0.0000  12.3078 15.21850713  7503
1 43111U 18004C   18203.00000000  .00000000  00000-0  00000-0 0  9997
2 43111  90.0000  40.0000 0011000   0.0000  87.1938 15.21877604  7652
1 43111U 18004C   18204.00000000  .00000000  00000-0  00000-0 0  9998
2 43111  90.0000  40.0000 0011000   0.0000 162.1764 15.21904512  7809
1 43111U 18004C   18205.00000000  .00000000  00000-0  00000-0 0  9999
2 43111  90.0000  40.0000 0011000   0.0000 237.2558 15.21931438  7957
1 43111U 18004C   18206.00000000  .00000000  00000-0  00000-0 0  9990
2 43111  90.0000  40.0000 0011000   0.0000 312.4320 15.21958380  8103
1 43111U 18004C   18207.00000000  .00000000  00000-0  00000-0 0  9991
2 43111  90.0000  40.0000 0011000   0.0000  27.7050 15.21985341  8252
1 43111U 18004C   18208.00000000  .00000000  00000-0  00000-0 0  9992
2 43111  90.0000  40.0000 0011000   0.0000 103.0750 15.22012318  8400
1 43111U 18004C   18209.00000000  .00000000  00000-0  00000-0 0  9993
2 43111  90.0000  40.0000 0011000   0.0000 178.5419 15.22039313  8559
1 43111U 18004C   18210.00000000  .00000000  00000-0  00000-0 0  9995
2 43111  90.0000  40.0000 0011000   0.0000 254.1060 15.22066326  8703
1 43111U 18004C   18211.00000000  .00000000  00000-0  00000-0 0  9996
2 43111  90.0000  40.0000 0011000   0.0000 329.7671 15.22093355  8858

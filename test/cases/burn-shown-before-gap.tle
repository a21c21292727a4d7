1 43111U 18004C   18152.42861241  .00007010  00000-0  31000-4 0    18
2 43111  97.3998  40.4210 0011034  67.9959 196.3039 15.20286101    65
1 43111U 18004C   18152.89224912  .00006916  00000-0  31000-4 0    22
2 43111  97.3998  40.8765 0011071  67.0845 213.0981 15.20291278   132
1 43111U 18004C   18153.59687664  .00007637  00000-0  31000-4 0    39
2 43111  97.3999  41.5693 0011050  64.2127 109.9830 15.20302120   236
1 43111U 18004C   18154.32954484  .00008043  00000-0  31000-4 0    41
2 43111  97.4000  42.2896 0011022  62.2200 159.3847 15.20314621   340
1 43111U 18004C   18154.85341718  .00008401  00000-0  31000-4 0    58
2 43111  97.4003  42.8042 0011045  59.7938 147.2051 15.20323091   429
1 43111U 18004C   18155.58685770  .00007721  00000-0  31000-4 0    63
2 43111  97.4001  43.5250 0011048  57.3670 201.3201 15.20334014   534
1 43111U 18004C   18155.91377716  .00007680  00000-0  31000-4 0    73
2 43111  97.4002  43.8465 0011100  55.9591 190.8802 15.20339096   580
1 43111U 18004C   18156.21232876  .00007908  00000-0  31000-4 0    88
2 43111  97.4001  44.1402 0011135  55.3610  24.4766 15.20343380   636
1 43111U 18004C   18156.48343842  .00008720  00000-0  31000-4 0    97
2 43111  97.4000  44.4065 0011064  53.7353  69.0033 15.20347251   677
1 43111U 18004C   18156.70134474  .00007824  00000-0  31000-4 0   107
2 43111  97.3999  44.6208 0011075  54.0854 180.5480 15.20352242   701
1 43111U 18004C   18157.25848321  .00008348  00000-0  31000-4 0   114
2 43111  97.4001  45.1689 0011080  51.4758 350.5868 15.20362079   781
1 43111U 18004C   18157.64041861  .00008498  00000-0  31000-4 0   128
2 43111  97.4003  45.5442 0011102  50.7872 280.3904 15.20367653   849
1 43111U 18004C   18158.50440664  .00008325  00000-0  31000-4 0   138
2 43111  97.4003  46.3935 0011136  46.9756 330.3602 15.20481628   974
1 43111U 18004C   18159.22809659  .00008336  00000-0  31000-4 0   144
2 43111  97.4003  47.1048 0011163  44.5923 331.5124 15.20494186  1086
1 43111U 18004C   18159.84178787  .00008221  00000-0  31000-4 0   157
2 43111  97.3999  47.7086 0011177  42.4138  90.7616 15.20504049  1177
1 43111U 18004C   18160.54296357  .00008242  00000-0  31000-4 0   164
2 43111  97.4002  48.3982 0011208  40.3414 328.4988 15.20515477  1286
1 43111U 18004C   18170.85343685  .00004707  00000-0  31000-4 0   179
2 43111  97.4011  58.5380 0011708   4.7896 248.6610 15.20645610  2823
1 43111U 18004C   18171.21467144  .00004668  00000-0  31000-4 0   184
2 43111  97.4010  58.8934 0011727   2.5347  67.1681 15.20649302  2888
1 43111U 18004C   18171.74801324  .00004750  00000-0  31000-4 0   197
2 43111  97.4010  59.4180 0011751   0.8680 106.6639 15.20653330  2963
1 43111U 18004C   18172.22257556  .00004576  00000-0  31000-4 0   201
2 43111  97.4009  59.8846 0011762 359.6184 184.1820 15.20658605  3032
1 43111U 18004C   18172.88087055  .00004581  00000-0  31000-4 0   215
2 43111  97.4009  60.5322 0011794 356.8118 188.4420 15.20664625  3134
1 43111U 18004C   18173.22476182  .00004645  00000-0  31000-4 0   229
2 43111  97.4010  60.8700 0011813 356.3006 270.3459 15.20668670  3184
1 43111U 18004C   18173.72687390  .00004671  00000-0  31000-4 0   239
2 43111  97.4014  61.3642 0011848 354.6131 139.0457 15.20672643  3259
1 43111U 18004C   18174.16598703  .00004154  00000-0  31000-4 0   244
2 43111  97.4010  61.7963 0011857 353.1024  22.9182 15.20676285  3329
1 43111U 18004C   18174.74449181  .00004600  00000-0  31000-4 0   250
2 43111  97.4010  62.3652 0011844 349.9066 311.0823 15.20681807  3416
1 43111U 18004C   18175.21259998  .00004494  00000-0  31000-4 0   260
2 43111  97.4012  62.8260 0011904 348.6511 353.3383 15.20686804  3485
1 43111U 18004C   18175.63092782  .00004577  00000-0  31000-4 0   275
2 43111  97.4013  63.2374 0011930 347.4849 123.1639 15.20690753  3549
1 43111U 18004C   18176.31712688  .00004799  00000-0  31000-4 0   282
2 43111  97.4014  63.9121 0011990 345.3789 279.4622 15.20696297  3640

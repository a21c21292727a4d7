1 43111U 18004C   18152.58909833  .00006292  00000-0  31000-4 0    16
2 43111  97.3998  40.5793 0011032  67.9493 354.1416 15.20287478    86
1 43111U 18004C   18153.33978575  .00006156  00000-0  31000-4 0    29
2 43111  97.4001  41.3170 0011038  65.9289 142.0871 15.20297214   209
1 43111U 18004C   18153.96233399  .00005896  00000-0  31000-4 0    37
2 43111  97.3999  41.9291 0011080  63.7447 309.3470 15.20302850   298
1 43111U 18004C   18154.17136335  .00006426  00000-0  31000-4 0    44
2 43111  97.3998  42.1343 0011059  61.9747  14.4255 15.20305827   323
1 43111U 18004C   18154.58792327  .00006501  00000-0  31000-4 0    53
2 43111  97.3999  42.5438 0011035  61.3736 133.4491 15.20311350   387
1 43111U 18004C   18154.85651024  .00006903  00000-0  31000-4 0    68
2 43111  97.3999  42.8076 0011021  59.4444 164.4489 15.20316244   420
1 43111U 18004C   18155.18647027  .00006954  00000-0  31000-4 0    70
2 43111  97.4000  43.1320 0011051  58.7008 169.9537 15.20320800   473
1 43111U 18004C   18155.72376229  .00007595  00000-0  31000-4 0    86
2 43111  97.3999  43.6600 0011089  57.4012 230.0662 15.20328595   554
1 43111U 18004C   18156.45176558  .00008357  00000-0  31000-4 0    98
2 43111  97.4002  44.3759 0011111  54.4461 254.9803 15.20340658   662
1 43111U 18004C   18156.93222925  .00008520  00000-0  31000-4 0   105
2 43111  97.4000  44.8480 0011045  53.2240   4.2103 15.20349461   732
1 43111U 18004C   18157.49705012  .00009279  00000-0  31000-4 0   113
2 43111  97.4001  45.4034 0011085  51.9444 214.9273 15.20359273   820
1 43111U 18004C   18158.24884161  .00009715  00000-0  31000-4 0   126
2 43111  97.4003  46.1420 0011118  48.3313  10.6996 15.20371966   939
1 43111U 18004C   18168.24884161  .00004292  00000-0  31000-4 0   133
2 43111  97.4010  55.9741 0011566  13.6119  26.7133 15.20431924  2436
1 43111U 18004C   18168.72531992  .00004315  00000-0  31000-4 0   144
2 43111  97.4006  56.4426 0011611  11.7111 115.1213 15.20518927  2508
1 43111U 18004C   18169.33748782  .00004358  00000-0  31000-4 0   157
2 43111  97.4005  57.0450 0011639   8.7720 226.8519 15.20523330  2607
1 43111U 18004C   18169.83398654  .00003925  00000-0  31000-4 0   161
2 43111  97.4006  57.5332 0011701   7.1467  64.5215 15.20527814  2671
1 43111U 18004C   18170.32421040  .00003707  00000-0  31000-4 0   172
2 43111  97.4006  58.0152 0011702   5.7900 227.6044 15.20531810  2745
1 43111U 18004C   18170.88242509  .00003412  00000-0  31000-4 0   188
2 43111  97.4007  58.5635 0011771   4.0848  42.9784 15.20535214  2837
1 43111U 18004C   18171.19511352  .00003174  00000-0  31000-4 0   194
2 43111  97.4009  58.8717 0011790   2.8295 314.7741 15.20537899  2874
1 43111U 18004C   18171.94350374  .00003440  00000-0  31000-4 0   200
2 43111  97.4008  59.6077 0011766   0.4272  91.1987 15.20542754  2990
1 43111U 18004C   18172.46224428  .00003307  00000-0  31000-4 0   211
2 43111  97.4006  60.1176 0011795 359.1150  50.2648 15.20546737  3060
1 43111U 18004C   18173.04363739  .00003211  00000-0  31000-4 0   220
2 43111  97.4011  60.6896 0011770 355.5305 354.3466 15.20550795  3150
1 43111U 18004C   18173.53570325  .00003306  00000-0  31000-4 0   231
2 43111  97.4011  61.1736 0011787 353.8292 167.8865 15.20554594  3233
1 43111U 18004C   18174.14217779  .00003141  00000-0  31000-4 0   248
2 43111  97.4014  61.7700 0011816 351.8871 247.5466 15.20558212  3321
1 43111U 18004C   18174.76360627  .00002787  00000-0  31000-4 0   253
2 43111  97.4013  62.3807 0011897 350.3856  48.5834 15.20562060  3415

1 43111U 18004C   18152.47516403  .00007237  00000-0  31000-4 0    11
2 43111  97.3999  40.4668 0011049  68.5469  90.3715 15.20286190    75
1 43111U 18004C   18153.05992367  .00007098  00000-0  31000-4 0    29
2 43111  97.3999  41.0418 0011041  66.4593  50.8246 15.20294619   156
1 43111U 18004C   18153.78629537  .00007252  00000-0  31000-4 0    38
2 43111  97.4002  41.7551 0011065  63.5825  66.6526 15.20305184   267
1 43111U 18004C   18154.33652774  .00007784  00000-0  31000-4 0    40
2 43111  97.4003  42.2961 0011069  61.2576 198.5418 15.20313209   353
1 43111U 18004C   18154.70754178  .00008056  00000-0  31000-4 0    56
2 43111  97.4002  42.6611 0011072  60.4855  68.6211 15.20318422   409
1 43111U 18004C   18155.34816100  .00007887  00000-0  31000-4 0    63
2 43111  97.4001  43.2908 0011115  58.0126 335.0729 15.20328894   506
1 43111U 18004C   18155.75057540  .00008566  00000-0  31000-4 0    79
2 43111  97.4003  43.6862 0011121  57.1408  17.0267 15.20334962   564
1 43111U 18004C   18156.51855639  .00008077  00000-0  31000-4 0    87
2 43111  97.4003  44.4410 0011141  53.9055 260.9152 15.20347832   670
1 43111U 18004C   18157.00346981  .00007893  00000-0  31000-4 0    93
2 43111  97.4002  44.9178 0011116  52.9233  34.2618 15.20354999   754
1 43111U 18004C   18157.53990825  .00008851  00000-0  31000-4 0   100
2 43111  97.4001  45.4453 0011130  51.1944  90.1933 15.20364506   836
1 43111U 18004C   18158.03002179  .00009547  00000-0  31000-4 0   116
2 43111  97.3999  45.9272 0011187  48.4043 253.8209 15.20372447   901
1 43111U 18004C   18158.77598567  .00010269  00000-0  31000-4 0   122
2 43111  97.4000  46.6605 0011204  46.9915  15.5602 15.20388705  1011
1 43111U 18004C   18159.17598567  .00010222  00000-0  31000-4 0   137
2 43111  97.4000  47.0534 0011197  45.0882  44.9522 15.19733542  1075
1 43111U 18004C   18169.76204109  .00006236  00000-0  31000-4 0   140
2 43111  97.4006  57.4521 0011686   7.6593   5.7340 15.19907710  2667
1 43111U 18004C   18170.51828909  .00006265  00000-0  31000-4 0   158
2 43111  97.4008  58.1954 0011727   5.4228 183.2708 15.19916489  2779
1 43111U 18004C   18171.23059190  .00005942  00000-0  31000-4 0   168
2 43111  97.4006  58.8950 0011730   2.2010 121.5238 15.19924920  2882
1 43111U 18004C   18171.70831067  .00006610  00000-0  31000-4 0   175
2 43111  97.4005  59.3638 0011729   1.6275 214.3811 15.19929905  2958
1 43111U 18004C   18171.93913486  .00006420  00000-0  31000-4 0   186
2 43111  97.4005  59.5906 0011759   0.4006  37.8115 15.19933923  2994
1 43111U 18004C   18172.54883971  .00006228  00000-0  31000-4 0   196
2 43111  97.4007  60.1898 0011819 358.7682 133.4816 15.19941427  3080
1 43111U 18004C   18173.30936878  .00005328  00000-0  31000-4 0   208
2 43111  97.4010  60.9374 0011825 356.0172 335.0426 15.19950806  3193
1 43111U 18004C   18173.94189567  .00005689  00000-0  31000-4 0   214
2 43111  97.4012  61.5590 0011871 353.5407 196.3920 15.19958262  3298
1 43111U 18004C   18174.39165912  .00005632  00000-0  31000-4 0   221
2 43111  97.4013  62.0007 0011875 352.0922 137.3047 15.19963299  3356
1 43111U 18004C   18175.11935858  .00005960  00000-0  31000-4 0   231
2 43111  97.4015  62.7156 0011902 348.6844 160.0542 15.19972378  3468
1 43111U 18004C   18175.63978043  .00006562  00000-0  31000-4 0   241
2 43111  97.4015  63.2268 0011930 347.5690 127.0523 15.19979080  3544
1 43111U 18004C   18176.36019316  .00006374  00000-0  31000-4 0   253
2 43111  97.4016  63.9350 0011941 344.3227 109.8318 15.19988327  3653

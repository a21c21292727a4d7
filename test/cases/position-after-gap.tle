1 43111U 18004C   18152.72685961  .00007196  00000-0  31000-4 0    19
2 43111  97.4000  40.7143 0011001  67.9196  27.6558 15.20289507   105
1 43111U 18004C   18153.15873707  .00007301  00000-0  31000-4 0    23
2 43111  97.4000  41.1393 0011004  67.6425 230.1093 15.20295753   174
1 43111U 18004C   18153.73362979  .00007919  00000-0  31000-4 0    37
2 43111  97.3999  41.7042 0010999  63.9793 138.1931 15.20304430   267
1 43111U 18004C   18154.42929077  .00008019  00000-0  31000-4 0    45
2 43111  97.4001  42.3881 0011025  61.6723 345.5018 15.20314941   368
1 43111U 18004C   18154.91794539  .00008224  00000-0  31000-4 0    51
2 43111  97.4001  42.8688 0011064  59.1579 140.7842 15.20322043   432
1 43111U 18004C   18155.62893676  .00008258  00000-0  31000-4 0    60
2 43111  97.4004  43.5673 0011087  56.9989  71.8437 15.20335229   548
1 43111U 18004C   18156.34860360  .00009247  00000-0  31000-4 0    74
2 43111  97.4005  44.2748 0011104  55.1559  50.0663 15.20347744   651
1 43111U 18004C   18156.95879900  .00009299  00000-0  31000-4 0    89
2 43111  97.4003  44.8742 0011159  51.8471 151.0052 15.20357908   742
1 43111U 18004C   18157.60910486  .00008727  00000-0  31000-4 0    93
2 43111  97.4001  45.5135 0011174  50.8776 109.0237 15.20368789   846
1 43111U 18004C   18157.83020412  .00007955  00000-0  31000-4 0   103
2 43111  97.3999  45.7313 0011158  49.1248 240.1521 15.20372651   877
1 43111U 18004C   18158.31250722  .00008239  00000-0  31000-4 0   113
2 43111  97.4002  46.2054 0011198  48.1621 359.2460 15.20380647   945
1 43111U 18004C   18158.92207521  .00008272  00000-0  31000-4 0   127
2 43111  97.4003  46.8046 0011252  45.4700  96.2076 15.20391625  1032
1 43111U 18004C   18167.92207521  .00009059  00000-0  31000-4 0   132
2 43111  97.4008  55.6530 0011617  14.4896  39.6626 15.20543233  2385
1 43111U 18004C   18168.55527775  .00008936  00000-0  31000-4 0   142
2 43111  97.4007  56.2760 0011664  11.8219 265.2528 15.20553931  2483
1 43111U 18004C   18168.98848727  .00008697  00000-0  31000-4 0   157
2 43111  97.4006  56.7018 0011696  10.3400 116.6126 15.20561131  2545
1 43111U 18004C   18169.36096563  .00008467  00000-0  31000-4 0   169
2 43111  97.4008  57.0685 0011680   9.4766 355.1326 15.20567620  2606
1 43111U 18004C   18169.83422375  .00008448  00000-0  31000-4 0   175
2 43111  97.4008  57.5335 0011702   8.4808  65.1151 15.20575925  2672
1 43111U 18004C   18170.52539281  .00009224  00000-0  31000-4 0   182
2 43111  97.4008  58.2134 0011710   4.8538 249.8479 15.20587647  2775
1 43111U 18004C   18170.72918010  .00008500  00000-0  31000-4 0   192
2 43111  97.4008  58.4135 0011720   4.2515 285.2906 15.20591438  2804
1 43111U 18004C   18171.43748404  .00007565  00000-0  31000-4 0   201
2 43111  97.4008  59.1100 0011752   2.6552 201.7663 15.20602953  2912
1 43111U 18004C   18172.08435499  .00007700  00000-0  31000-4 0   212
2 43111  97.4009  59.7460 0011813 359.6058 143.6458 15.20613216  3014
1 43111U 18004C   18172.40453478  .00008042  00000-0  31000-4 0   226
2 43111  97.4011  60.0608 0011813 358.2850  96.5766 15.20618390  3062
1 43111U 18004C   18172.68549098  .00008922  00000-0  31000-4 0   238
2 43111  97.4012  60.3370 0011814 356.9765 194.9192 15.20622805  3100
1 43111U 18004C   18173.35861889  .00008461  00000-0  31000-4 0   247
2 43111  97.4015  60.9993 0011853 355.7829 278.6358 15.20635192  3209
1 43111U 18004C   18173.79824032  .00007046  00000-0  31000-4 0   253
2 43111  97.4013  61.4320 0011864 354.4740 165.0212 15.20641268  3262

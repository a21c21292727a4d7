1 43111U 18004C   18152.34162885  .00007180  00000-0  31000-4 0    15
2 43111  97.3997  40.3361 0011019  69.4151  79.1256 15.20284379    57
1 43111U 18004C   18152.70763844  .00008062  00000-0  31000-4 0    28
2 43111  97.4000  40.6953 0011025  68.1769 282.2659 15.20290074   100
1 43111U 18004C   18153.34677527  .00008366  00000-0  31000-4 0    39
2 43111  97.4001  41.3241 0011063  64.9474 181.2982 15.20301152   206
1 43111U 18004C   18153.89019535  .00008700  00000-0  31000-4 0    41
2 43111  97.4000  41.8582 0011077  64.0577 274.4788 15.20310752   281
1 43111U 18004C   18154.25845527  .00008159  00000-0  31000-4 0    59
2 43111  97.4005  42.2202 0011093  62.0197 130.7628 15.20316219   331
1 43111U 18004C   18154.90662088  .00009065  00000-0  31000-4 0    68
2 43111  97.4003  42.8569 0011092  60.3264  77.7034 15.20327230   433
1 43111U 18004C   18155.13230759  .00008599  00000-0  31000-4 0    72
2 43111  97.4001  43.0788 0011085  59.1200 233.3430 15.20330116   465
1 43111U 18004C   18155.89829261  .00007568  00000-0  31000-4 0    83
2 43111  97.4004  43.8318 0011101  56.4581 105.7277 15.20342984   586
1 43111U 18004C   18156.27249316  .00008309  00000-0  31000-4 0    98
2 43111  97.4003  44.1997 0011110  55.1339 353.8362 15.20348554   646
1 43111U 18004C   18156.76689373  .00009983  00000-0  31000-4 0   104
2 43111  97.4002  44.6854 0011147  53.8320 179.3969 15.20357809   712
1 43111U 18004C   18156.98901524  .00010121  00000-0  31000-4 0   110
2 43111  97.4000  44.9038 0011140  52.6356 315.5527 15.20362138   744
1 43111U 18004C   18157.71084095  .00011197  00000-0  31000-4 0   122
2 43111  97.3999  45.6136 0011117  50.2622 306.1917 15.20377773   853
1 43111U 18004C   18158.11084095  .00012721  00000-0  31000-4 0   132
2 43111  97.3998  46.0069 0011113  48.4852 335.9186 15.20487656   919
1 43111U 18004C   18168.78295058  .00006252  00000-0  31000-4 0   142
2 43111  97.4006  56.5009 0011620  10.8037  73.5312 15.20596977  2512
1 43111U 18004C   18169.19321509  .00005836  00000-0  31000-4 0   157
2 43111  97.4007  56.9046 0011627   9.8363 158.9179 15.20602336  2577
1 43111U 18004C   18169.96285039  .00005289  00000-0  31000-4 0   162
2 43111  97.4011  57.6612 0011678   6.5161  52.6696 15.20611661  2693
1 43111U 18004C   18170.60997140  .00005026  00000-0  31000-4 0   178
2 43111  97.4009  58.2975 0011723   5.9321 353.4644 15.20617346  2793
1 43111U 18004C   18171.05010155  .00004947  00000-0  31000-4 0   182
2 43111  97.4010  58.7304 0011701   3.0066 244.2233 15.20622290  2859
1 43111U 18004C   18171.82074122  .00005443  00000-0  31000-4 0   194
2 43111  97.4011  59.4884 0011758   0.0807 143.1346 15.20629647  2971
1 43111U 18004C   18172.10997745  .00005662  00000-0  31000-4 0   206
2 43111  97.4011  59.7729 0011739 359.5629 285.9907 15.20633494  3014
1 43111U 18004C   18172.40448907  .00005914  00000-0  31000-4 0   211
2 43111  97.4010  60.0626 0011838 359.5986  97.1691 15.20637199  3064
1 43111U 18004C   18173.02567901  .00005517  00000-0  31000-4 0   226
2 43111  97.4009  60.6733 0011841 356.2177 258.9612 15.20643486  3153
1 43111U 18004C   18173.32649982  .00005515  00000-0  31000-4 0   238
2 43111  97.4011  60.9694 0011832 356.3580 104.5554 15.20646742  3197
1 43111U 18004C   18173.53789956  .00005684  00000-0  31000-4 0   245
2 43111  97.4013  61.1777 0011852 354.4230 183.0217 15.20649973  3239
1 43111U 18004C   18174.16902530  .00006525  00000-0  31000-4 0   256
2 43111  97.4015  61.7984 0011854 352.7638  37.4798 15.20657399  3329
1 43111U 18004C   18174.85713441  .00007528  00000-0  31000-4 0   268
2 43111  97.4014  62.4754 0011925 350.7934 205.0636 15.21164793  3424
1 43111U 18004C   18175.59210732  .00007061  00000-0  31000-4 0   278
2 43111  97.4017  63.1991 0011926 347.1963 270.9533 15.21175800  3531
1 43111U 18004C   18175.91261651  .00007911  00000-0  31000-4 0   285
2 43111  97.4019  63.5150 0011964 346.2975 225.9119 15.21179336  3582
1 43111U 18004C   18176.48663375  .00007810  00000-0  31000-4 0   296
2 43111  97.4015  64.0802 0011991 344.7540 128.9110 15.21188831  3672
1 43111U 18004C   18177.04951742  .00008676  00000-0  31000-4 0   300
2 43111  97.4015  64.6337 0012011 342.3931 331.8179 15.21198273  3753
1 43111U 18004C   18177.78172147  .00008081  00000-0  31000-4 0   316
2 43111  97.4016  65.3548 0012067 340.8214  20.6232 15.21211195  3868
1 43111U 18004C   18178.06116239  .00008231  00000-0  31000-4 0   326
2 43111  97.4016  65.6299 0012084 339.2178 111.5735 15.21215981  3904
1 43111U 18004C   18178.32957546  .00008197  00000-0  31000-4 0   331
2 43111  97.4017  65.8940 0012091 338.6982 141.0898 15.21219103  3946

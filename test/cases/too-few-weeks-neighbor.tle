1 43112U 18004C   18155.25000000  .00003033  00000-0  31000-4 0    12
2 43112  97.4001  40.2450 0010998  69.2469  26.3492 15.18296717    38
1 43112U 18004C   18156.25000000  .00003240  00000-0  31000-4 0    24
2 43112  97.4000  41.2248 0010972  65.5529  92.4302 15.18302869   187
1 43112U 18004C   18157.25000000  .00003433  00000-0  31000-4 0    30
2 43112  97.4000  42.2046 0011001  61.9186 158.4726 15.18308964   339
1 43112U 18004C   18158.25000000  .00003603  00000-0  31000-4 0    41
2 43112  97.4002  43.1844 0011052  58.3536 224.4697 15.18315210   481
1 43112U 18004C   18159.25000000  .00003741  00000-0  31000-4 0    56
2 43112  97.4002  44.1643 0011083  55.9570 289.3295 15.18323267   636
1 43112U 18004C   18160.25000000  .00003838  00000-0  31000-4 0    66
2 43112  97.4001  45.1443 0011104  50.7171 357.0572 15.18330129   780
1 43112U 18004C   18161.25000000  .00003890  00000-0  31000-4 0    76
2 43112  97.4001  46.1242 0011125  48.8052  61.4814 15.18337735   939
1 43112U 18004C   18162.25000000  .00003894  00000-0  31000-4 0    82
2 43112  97.4001  47.1045 0011186  44.4222 128.4087 15.18346473  1081
1 43112U 18004C   18163.25000000  .00003850  00000-0  31000-4 0    96
2 43112  97.4004  48.0844 0011237  41.0895 194.3139 15.18354307  1239
1 43112U 18004C   18164.25000000  .00003760  00000-0  31000-4 0   109
2 43112  97.4005  49.0646 0011247  38.4890 259.5118 15.18362076  1386
1 43112U 18004C   18165.25000000  .00003629  00000-0  31000-4 0   115
2 43112  97.4004  50.0448 0011319  33.7941 326.8351 15.18369750  1532
1 43112U 18004C   18166.25000000  .00003464  00000-0  31000-4 0   124
2 43112  97.4001  51.0246 0011308  30.4131  32.8620 15.18375924  1688
1 43112U 18004C   18167.25000000  .00003274  00000-0  31000-4 0   135
2 43112  97.4003  52.0046 0011346  26.3015  99.6533 15.18382897  1834
1 43112U 18004C   18168.25000000  .00003069  00000-0  31000-4 0   149
2 43112  97.4005  52.9847 0011385  23.9877 164.6674 15.18389420  1980
1 43112U 18004C   18169.25000000  .00002861  00000-0  31000-4 0   150
2 43112  97.4005  53.9649 0011476  19.8632 231.5107 15.18394973  2137
1 43112U 18004C   18170.25000000  .00002660  00000-0  31000-4 0   160
2 43112  97.4007  54.9453 0011512  16.7096 297.4050 15.18400677  2287
1 43112U 18004C   18171.25000000  .00002478  00000-0  31000-4 0   179
2 43112  97.4004  55.9256 0011541  12.9609   3.9173 15.18406195  2430
1 43112U 18004C   18172.25000000  .00002324  00000-0  31000-4 0   181
2 43112  97.4007  56.9057 0011585   8.7250  70.9334 15.18410366  2580
1 43112U 18004C   18173.25000000  .00002208  00000-0  31000-4 0   194
2 43112  97.4009  57.8854 0011649   5.9329 136.5243 15.18415237  2731
1 43112U 18004C   18174.25000000  .00002134  00000-0  31000-4 0   205
2 43112  97.4013  58.8655 0011729   2.9686 202.3011 15.18419499  2883
1 43112U 18004C   18175.25000000  .00002108  00000-0  31000-4 0   218
2 43112  97.4011  59.8460 0011772 359.4638 268.6336 15.18423619  3033
1 43112U 18004C   18176.25000000  .00002130  00000-0  31000-4 0   225
2 43112  97.4013  60.8261 0011817 356.1912 334.7540 15.18428093  3184
1 43112U 18004C   18177.25000000  .00002200  00000-0  31000-4 0   235
2 43112  97.4014  61.8063 0011910 352.5656  41.2340 15.18432611  3331
1 43112U 18004C   18178.25000000  .00002314  00000-0  31000-4 0   243
2 43112  97.4014  62.7867 0011934 348.6342 108.0438 15.18437232  3487
1 43112U 18004C   18179.25000000  .00002466  00000-0  31000-4 0   253
2 43112  97.4015  63.7673 0012015 345.6436 173.9266 15.18441896  3634
1 43112U 18004C   18180.25000000  .00002647  00000-0  31000-4 0   267
2 43112  97.4016  64.7477 0012035 341.5118 240.9615 15.18447458  3781
1 43112U 18004C   18181.25000000  .00002848  00000-0  31000-4 0   272
2 43112  97.4018  65.7279 0012063 339.2972 306.1042 15.18452985  3934
1 43112U 18004C   18182.25000000  .00003059  00000-0  31000-4 0   289
2 43112  97.4019  66.7084 0012067 335.9594  12.3895 15.18459534  4083
1 43112U 18004C   18183.25000000  .00003267  00000-0  31000-4 0   292
2 43112  97.4018  67.6883 0012153 332.6761  78.6481 15.18465169  4239
1 43112U 18004C   18184.25000000  .00003462  00000-0  31000-4 0   302
2 43112  97.4019  68.6691 0012214 327.9584 146.3549 15.18471649  4380
1 43112U 18004C   18185.25000000  .00003634  00000-0  31000-4 0   315
2 43112  97.4024  69.6494 0012240 324.0004 213.3304 15.18479223  4539
1 43112U 18004C   18186.25000000  .00003772  00000-0  31000-4 0   320
2 43112  97.4022  70.6301 0012282 321.0008 279.3768 15.18485101  4687
1 43112U 18004C   18187.25000000  .00003870  00000-0  31000-4 0   331
2 43112  97.4024  71.6100 0012329 318.2490 345.2030 15.18491775  4838
1 43112U 18004C   18188.25000000  .00003923  00000-0  31000-4 0   342
2 43112  97.4024  72.5905 0012364 312.6468  53.9062 15.18500489  4980
1 43112U 18004C   18189.25000000  .00003927  00000-0  31000-4 0   358
2 43112  97.4026  73.5714 0012385 310.0908 119.5890 15.18508040  5132
1 43112U 18004C   18190.25000000  .00003882  00000-0  31000-4 0   361
2 43112  97.4029  74.5523 0012442 307.6078 185.2245 15.18516129  5285
1 43112U 18004C   18191.25000000  .00003791  00000-0  31000-4 0   372
2 43112  97.4030  75.5327 0012461 303.3350 252.6783 15.18524301  5431
1 43112U 18004C   18192.25000000  .00003659  00000-0  31000-4 0   387
2 43112  97.4031  76.5127 0012525 299.1688 320.0563 15.18531562  5587
1 43112U 18004C   18193.25000000  .00003493  00000-0  31000-4 0   395
2 43112  97.4032  77.4933 0012507 296.3503  26.1125 15.18539892  5737
1 43112U 18004C   18194.25000000  .00003301  00000-0  31000-4 0   406
2 43112  97.4034  78.4749 0012537 292.5186  93.2071 15.18545935  5889
1 43112U 18004C   18195.25000000  .00003095  00000-0  31000-4 0   418
2 43112  97.4037  79.4555 0012582 289.9297 159.0823 15.18551886  6037
1 43112U 18004C   18196.25000000  .00002885  00000-0  31000-4 0   426
2 43112  97.4040  80.4364 0012545 285.1822 227.1375 15.18558647  6189
1 43113U 18004C   18155.75000000  .00003392  00000-0  31000-4 0    16
2 43113  97.3996  40.7099 0011002  68.6518 277.3950 14.95771103   117
1 43113U 18004C   18156.75000000  .00003610  00000-0  31000-4 0    21
2 43113  97.3998  41.6563 0010994  63.4581 264.0074 14.95778443   267
1 43113U 18004C   18157.75000000  .00003807  00000-0  31000-4 0    31
2 43113  97.3997  42.6028 0011042  60.3566 248.5522 14.95786489   418
1 43113U 18004C   18158.75000000  .00003975  00000-0  31000-4 0    49
2 43113  97.3997  43.5488 0011115  57.6120 232.7733 14.95794168   562
1 43113U 18004C   18159.75000000  .00004103  00000-0  31000-4 0    55
2 43113  97.3998  44.4954 0011126  54.4221 217.4659 14.95801362   719
1 43113U 18004C   18160.75000000  .00004184  00000-0  31000-4 0    67
2 43113  97.3998  45.4419 0011161  50.2430 203.1715 14.95809547   865
1 43113U 18004C   18161.75000000  .00004215  00000-0  31000-4 0    74
2 43113  97.4000  46.3881 0011153  47.7269 187.2519 14.95818017  1019
1 43113U 18004C   18162.75000000  .00004193  00000-0  31000-4 0    81
2 43113  97.4001  47.3341 0011223  44.7947 171.7751 14.95826911  1164
1 43113U 18004C   18163.75000000  .00004120  00000-0  31000-4 0    93
2 43113  97.4003  48.2808 0011267  40.1285 158.0573 14.95835195  1318
1 43113U 18004C   18164.75000000  .00004000  00000-0  31000-4 0   103
2 43113  97.4005  49.2269 0011296  37.3167 142.5169 14.95842449  1466
1 43113U 18004C   18165.75000000  .00003839  00000-0  31000-4 0   114
2 43113  97.4005  50.1733 0011307  33.8153 127.7021 14.95849878  1614
1 43113U 18004C   18166.75000000  .00003646  00000-0  31000-4 0   122
2 43113  97.4005  51.1201 0011356  30.3145 112.9026 14.95857945  1763
1 43113U 18004C   18167.75000000  .00003431  00000-0  31000-4 0   136
2 43113  97.4004  52.0668 0011411  27.4223  97.5315 14.95863830  1911
1 43113U 18004C   18168.75000000  .00003206  00000-0  31000-4 0   148
2 43113  97.4004  53.0134 0011456  23.9029  82.8110 14.95870204  2064

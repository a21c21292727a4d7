1 44001U 18099A   19001.58023059  .00001200  00000-0  62000-4 0  9994
2 44001  97.5004  80.5744 0012098   7.5680 285.6853 15.15328717 12347
1 44001U 18099A   19001.92200491  .00001200  00000-0  62000-4 0  9999
2 44001  97.4998  80.9115 0012049   6.3446 350.1639 15.15328768 12343
1 44001U 18099A   19002.40257277  .00001200  00000-0  62000-4 0  9997
2 44001  97.5001  81.3865 0012013   5.3760  91.0515 15.15334231 12341
1 44001U 18099A   19002.96311528  .00001200  00000-0  62000-4 0  9998
2 44001  97.5002  81.9410 0012039   3.8874 268.4749 15.15337592 12343
1 44001U 18099A   19003.33331674  .00001200  00000-0  62000-4 0  9994
2 44001  97.5003  82.3064 0012117   1.8447 128.7772 15.15340086 12341
1 44001U 18099A   19003.80324555  .00001200  00000-0  62000-4 0  9996
2 44001  97.5007  82.7720 0012157 359.5822 172.9804 15.15345119 12341
1 44001U 18099A   19004.32692382  .00001200  00000-0  62000-4 0  9990
2 44001  97.5007  83.2878 0012153 357.6787 149.8635 15.15348314 12341
1 44001U 18099A   19004.90069142  .00001200  00000-0  62000-4 0  9996
2 44001  97.5009  83.8561 0012203 357.0461  38.5579 15.15353274 12349
1 44001U 18099A   19005.24112204  .00001200  00000-0  62000-4 0  9992
2 44001  97.5013  84.1936 0012118 355.3497  96.2186 15.15355763 12349
1 44001U 18099A   19005.85983706  .00001200  00000-0  62000-4 0  9992
2 44001  97.5014  84.8048 0012180 352.7830 231.9113 15.15362063 12341
1 44001U 18099A   19006.21121569  .00001200  00000-0  62000-4 0  9994
2 44001  97.5009  85.1518 0012211 352.6300 347.7289 15.15364741 12342
1 44001U 18099A   19006.75236893  .00001200  00000-0  62000-4 0  9990
2 44001  97.5009  85.6861 0012176 349.2977  61.3503 15.15370188 12340
1 44001U 18099A   19007.35260492  .00001200  00000-0  62000-4 0  9999
2 44001  97.5013  86.2795 0012225 347.7796  95.2778 15.15375398 12343
1 44001U 18099A   19007.71169932  .00001200  00000-0  62000-4 0  9996
2 44001  97.5014  86.6355 0012304 345.4025 255.3991 15.15378942 12342
1 44001U 18099A   19007.72169932  .00001200  00000-0  62000-4 0  9997
2 44001  97.5014  86.6457 0012285 347.9417 307.3867 15.14556622 12347
1 44001U 18099A   19008.26460976  .00001200  00000-0  62000-4 0  9999
2 44001  97.5016  87.1827 0012265 346.2304  28.9962 15.15385064 12344
1 44001U 18099A   19008.57230969  .00001200  00000-0  62000-4 0  9990
2 44001  97.5017  87.4865 0012291 343.3093 269.4699 15.15387108 12342
1 44001U 18099A   19009.13283224  .00001200  00000-0  62000-4 0  9995
2 44001  97.5017  88.0411 0012285 339.4737  89.2388 15.15393377 12348
1 44001U 18099A   19009.79262474  .00001200  00000-0  62000-4 0  9991
2 44001  97.5017  88.6934 0012268 338.7203  87.1656 15.15399658 12348
1 44001U 18099A   19010.10942883  .00001200  00000-0  62000-4 0  9997
2 44001  97.5015  89.0069 0012268 338.3379  14.7433 15.15399819 12348
1 44001U 18099A   19010.69484837  .00001200  00000-0  62000-4 0  9991
2 44001  97.5016  89.5853 0012360 337.3627 327.4215 15.15406502 12343
1 44001U 18099A   19011.35712527  .00001200  00000-0  62000-4 0  9995
2 44001  97.5019  90.2405 0012376 336.1449 339.3775 15.15411631 12346
1 44001U 18099A   19011.88302823  .00001200  00000-0  62000-4 0  9997
2 44001  97.5022  90.7605 0012410 332.9815 329.7780 15.15416741 12343
1 44001U 18099A   19012.43106778  .00001200  00000-0  62000-4 0  9990
2 44001  97.5023  91.3024 0012396 331.1756  79.5093 15.15418764 12348
1 44001U 18099A   19012.78341423  .00001200  00000-0  62000-4 0  9996
2 44001  97.5022  91.6509 0012429 329.1625 202.5404 15.15423559 12349
1 44001U 18099A   19013.20829562  .00001200  00000-0  62000-4 0  9999
2 44001  97.5021  92.0709 0012454 328.3973 359.7876 15.15426626 12346
1 44001U 18099A   19013.61433436  .00001200  00000-0  62000-4 0  9995
2 44001  97.5025  92.4722 0012482 327.5762  54.3532 15.15429302 12348
1 44001U 18099A   19014.13775748  .00001200  00000-0  62000-4 0  9998
2 44001  97.5029  92.9901 0014249 324.6147  30.4694 15.15037388 12347
1 44001U 18099A   19014.70130838  .00001200  00000-0  62000-4 0  9996
2 44001  97.5029  93.5472 0014180 321.3500 225.4648 15.15041792 12347
1 44001U 18099A   19015.09339803  .00001200  00000-0  62000-4 0  9992
2 44001  97.5023  93.9350 0014194 322.2361 201.7374 15.15044278 12345
1 44001U 18099A   19015.40454980  .00001200  00000-0  62000-4 0  9991
2 44001  97.5025  94.2421 0014211 319.5866 100.3823 15.15046255 12349
1 44001U 18099A   19015.80992328  .00001200  00000-0  62000-4 0  9998
2 44001  97.5025  94.6435 0014224 317.8946 151.6491 15.15046784 12349
1 44001U 18099A   19016.17844670  .00001200  00000-0  62000-4 0  9995
2 44001  97.5026  95.0065 0014245 317.3843   0.8851 15.15049387 12345
1 44001U 18099A   19016.50667270  .00001200  00000-0  62000-4 0  9991
2 44001  97.5033  95.3323 0014196 316.1573 351.1701 15.15050974 12345
1 44001U 18099A   19017.04248847  .00001200  00000-0  62000-4 0  9996
2 44001  97.5026  95.8617 0014209 316.4943  31.4208 15.15054770 12345
1 44001U 18099A   19017.45123123  .00001200  00000-0  63000-4 0  9990
2 44001  97.5030  96.2654 0014260 312.1998 103.6717 15.15056396 12349
1 44001U 18099A   19017.79819986  .00001200  00000-0  62000-4 0  9996
2 44001  97.5032  96.6088 0014298 311.9672 195.1342 15.15058896 12340
1 44001U 18099A   19017.79819986  .00001200  00000-0  62000-4 0  9996
2 44001  97.5032  96.6088 0014298 311.9672 195.1342 15.15058896 12340
1 44001U 18099A   19018.18238336  .00001200  00000-0  62000-4 0  9994
2 44001  97.5035  96.9881 0014259 309.6260 131.5583 15.15060248 12346
1 44001U 18099A   19018.53049053  .00001200  00000-0  62000-4 0  9999
2 44001  97.5036  97.3330 0014272 310.1738 228.4530 15.15062210 12342
1 44001U 18099A   19019.03141604  .00001200  00000-0  62000-4 0  9990
2 44001  97.5032  97.8274 0014344 305.7285  83.3345 15.15063303 12343
1 44001U 18099A   19019.66711227  .00001200  00000-0  62000-4 0  9993
2 44001  97.5033  98.4562 0014327 304.2140 309.8851 15.15066953 12348
1 44001U 18099A   19020.23482172  .00001200  00000-0  62000-4 0  9992
2 44001  97.5034  99.0168 0014346 304.0488 164.5147 15.15070128 12345
1 44001U 18099A   19020.60050537  .00001200  00000-0  62000-4 0  9999
2 44001  97.5039  99.3794 0014320 302.0726 359.7507 15.15070514 12340
1 44001U 18099A   19020.91137287  .00001200  00000-0  62000-4 0  9991
2 44001  97.5038  99.6859 0014326 301.9508 254.3556 15.15071760 12344
1 44001U 18099A   19021.33605095  .00001200  00000-0  62000-4 0  9995
2 44001  97.5039 100.1060 0014323 300.3445  50.7904 15.15072348 12345
1 44001U 18099A   19021.89693659  .00001200  00000-0  62000-4 0  9999
2 44001  97.5041 100.6603 0014348 299.7671 228.6441 15.15076874 12345
1 44001U 18099A   19022.38743601  .00001200  00000-0  62000-4 0  9997
2 44001  97.5036 101.1455 0014311 295.6810  26.3577 15.15077963 12343
1 44001U 18099A   19023.04036057  .00001200  00000-0  62000-4 0  9991
2 44001  97.5038 101.7924 0012643 293.4394  15.3810 15.15343252 12346
1 44001U 18099A   19023.39779282  .00001200  00000-0  62000-4 0  9993
2 44001  97.5038 102.1458 0012665 292.2027 165.2627 15.15345497 12341
1 44001U 18099A   19024.00750980  .00001200  00000-0  62000-4 0  9996
2 44001  97.5040 102.7485 0012647 290.4377 251.0697 15.15348669 12343
1 44001U 18099A   19024.43067888  .00001200  00000-0  62000-4 0  9991
2 44001  97.5047 103.1672 0012634 287.3968  41.1498 15.15350061 12346
1 44001U 18099A   19024.82235881  .00001200  00000-0  62000-4 0  9994
2 44001  97.5045 103.5548 0012685 284.9153  18.9797 15.15351461 12344
1 44001U 18099A   19025.42906207  .00001200  00000-0  62000-4 0  9998
2 44001  97.5047 104.1541 0012664 285.0291  86.4937 15.15356108 12347
1 44001U 18099A   19025.81617163  .00001200  00000-0  62000-4 0  9991
2 44001  97.5042 104.5371 0012665 284.1751  37.8075 15.15357713 12345
1 44001U 18099A   19026.25414463  .00001200  00000-0  62000-4 0  9998
2 44001  97.5046 104.9683 0014342 282.1322 236.7417 15.15095221 12348
1 44001U 18099A   19026.83817515  .00001200  00000-0  62000-4 0  9997
2 44001  97.5045 105.5460 0014352 280.6422 181.7089 15.15098681 12349
1 44001U 18099A   19027.17946503  .00001200  00000-0  62000-4 0  9995
2 44001  97.5043 105.8833 0014371 278.7268 243.9700 15.15100836 12348
1 44001U 18099A   19027.82907846  .00001200  00000-0  62000-4 0  9994
2 44001  97.5047 106.5263 0014327 277.2040 186.4763 15.15105016 12345
1 44001U 18099A   19028.39906617  .00001200  00000-0  62000-4 0  9992
2 44001  97.5046 107.0899 0014365 275.2556  55.3716 15.15109435 12348
1 44001U 18099A   19029.00831487  .00001200  00000-0  62000-4 0  9993
2 44001  97.5047 107.6917 0014363 272.9662 138.6516 15.15114211 12347
1 44001U 18099A   19029.42937854  .00001200  00000-0  62000-4 0  9994
2 44001  97.5045 108.1085 0014323 270.2553 276.5502 15.15116286 12344
1 44001U 18099A   19030.00223914  .00001200  00000-0  62000-4 0  9995
2 44001  97.5046 108.6750 0014413 270.0523 159.4078 15.15120864 12348
1 44001U 18099A   19030.58194789  .00001200  00000-0  62000-4 0  9995
2 44001  97.5046 109.2481 0014367 268.4150  81.0131 15.15124980 12344
1 44001U 18099A   19031.16614324  .00001200  00000-0  62000-4 0  9992
2 44001  97.5045 109.8259 0014375 265.8480  28.0278 15.15129685 12348
1 44001U 18099A   19031.77042577  .00001200  00000-0  62000-4 0  9994
2 44001  97.5055 110.4238 0014352 264.0316  83.7963 15.15134879 12348
1 44001U 18099A   19032.31777553  .00001200  00000-0  62000-4 0  9994
2 44001  97.5051 110.9642 0014306 262.5473 188.9002 15.15139662 12341
1 44001U 18099A   19032.69649125  .00001200  00000-0  62000-4 0  9998
2 44001  97.5051 111.3395 0014303 262.8789  92.9650 15.15144006 12342
1 44001U 18099A   19033.30886592  .00001200  00000-0  62000-4 0  9998
2 44001  97.5052 111.9446 0014356 258.3331 195.6121 15.15148666 12347
1 44001U 18099A   19033.70716305  .00001200  00000-0  62000-4 0  9996
2 44001  97.5054 112.3384 0014333 255.4087 209.6861 15.15150548 12345
1 44001U 18099A   19034.13078521  .00001200  00000-0  62000-4 0  9995
2 44001  97.5051 112.7570 0014233 256.6317 357.6621 15.15157290 12340
1 44001U 18099A   19034.99336372  .00001200  00000-0  62000-4 0  9990
2 44001  97.5055 113.6106 0014260 253.1619  23.6576 15.15378004 12343
1 44001U 18099A   19035.61325251  .00001200  00000-0  62000-4 0  9994
2 44001  97.5061 114.2232 0014286 252.1358 164.2629 15.15382641 12347
1 44001U 18099A   19036.22094886  .00001200  00000-0  62000-4 0  9999
2 44001  97.5060 114.8256 0014274 246.6016 242.9090 15.15390191 12349
1 44001U 18099A   19036.83373617  .00001200  00000-0  62000-4 0  9998
2 44001  97.5055 115.4317 0014226 246.5281 343.8653 15.15394766 12346
1 44001U 18099A   19037.19097692  .00001200  00000-0  62000-4 0  9994
2 44001  97.5061 115.7851 0014185 244.6803 133.3768 15.15397838 12344
1 44001U 18099A   19037.82302397  .00001200  00000-0  62000-4 0  9995
1 44001U 18099A   19038.51192682  .00001200  00000-0  62000-4 0  9996
2 44001  97.5055 117.0918 0014232 240.6111 139.2511 15.15409614 12344
1 44001U 18099A   19038.91517169  .00001200  00000-0  62000-4 0  9991
2 44001  97.5058 117.4916 0014180 238.3228 180.0347 15.15413473 12343
1 44001U 18099A   19039.34727033  .00001200  00000-0  62000-4 0  9992
2 44001  97.5052 117.9184 0014149 237.6297  16.5416 15.15415817 12346
1 44001U 18099A   19039.95109810  .00001200  00000-0  62000-4 0  9996
2 44001  97.5060 118.5158 0014177 237.0621  69.2073 15.15421484 12340
1 44001U 18099A   19040.44861716  .00001200  00000-0  62000-4 0  9992
2 44001  97.5055 119.0072 0014153 231.3112 267.4582 15.15424106 12342
1 44001U 18099A   19040.90478361  .00001200  00000-0  62000-4 0  9993
2 44001  97.5053 119.4591 0014129 231.0774 234.7542 15.15427437 12347
1 44001U 18099A   19041.33755323  .00001200  00000-0  62000-4 0  9997
2 44001  97.5054 119.8875 0014137 231.3824  73.9386 15.15430520 12341
1 44001U 18099A   19041.81072101  .00001200  00000-0  62000-4 0  9996
2 44001  97.5058 120.3558 0014158 228.8561 136.2208 15.15435420 12342
1 44001U 18099A   19042.12583311  .00001200  00000-0  62000-4 0  9991
2 44001  97.5057 120.6674 0014097 227.3965  55.6983 15.15435011 12347
1 44001U 18099A   19042.79976979  .00001200  00000-0  62000-4 0  9990
2 44001  97.5061 121.3341 0014125 225.4419 132.0284 15.15440322 12341
1 44001U 18099A   19043.37318376  .00001200  00000-0  62000-4 0  9996
2 44001  97.5064 121.9013 0014093 224.0236  19.7717 15.15442918 12347
1 44001U 18099A   19043.95646376  .00001200  00000-0  62000-4 0  9994
2 44001  97.5059 122.4793 0014040 220.5762 323.3523 15.15446459 12342
1 44001U 18099A   19044.43612817  .00001200  00000-0  62000-4 0  9991
2 44001  97.5059 122.9536 0014061 217.7580  61.3618 15.15446189 12345
1 44001U 18099A   19044.98419067  .00001200  00000-0  62000-4 0  9993
2 44001  97.5052 123.4959 0014019 216.1474 171.0898 15.15451783 12346
1 44001U 18099A   19045.63503333  .00001200  00000-0  62000-4 0  9996
2 44001  97.5058 124.1403 0014040 214.8642 120.8826 15.15454145 12348
1 44001U 18099A   19046.07177558  .00001200  00000-0  62000-4 0  9991
2 44001  97.5059 124.5718 0013971 213.9379 343.0101 15.15456623 12349
1 44001U 18099A   19046.64369910  .00001200  00000-0  62000-4 0  9999
2 44001  97.5057 125.1379 0013994 211.9770 223.1981 15.15459179 12348
1 44001U 18099A   19047.19345116  .00001200  00000-0  62000-4 0  9992
2 44001  97.5054 125.6817 0013964 207.9100 344.6197 15.15461035 12348
1 44001U 18099A   19047.70935229  .00001200  00000-0  62000-4 0  9999
2 44001  97.5053 126.1919 0013912 208.3173 277.0054 15.15461985 12349
1 44001U 18099A   19048.38481268  .00001200  00000-0  62000-4 0  9993
2 44001  97.5063 126.8611 0013965 207.6381   0.4404 15.15465205 12343
1 44002U 18099A   19020.84932117  .00001200  00000-0  62000-4 0  9999
2 44002  97.5037  99.6253 0012669 301.4379 302.3694 15.15335137 12349
1 44002U 18099A   19021.27581369  .00001200  00000-0  62000-4 0  9996
2 44002  97.5034 100.0472 0012646 299.8967 109.0357 15.15337378 12341
1 44002U 18099A   19021.95186090  .00001200  00000-0  62000-4 0  9993
2 44002  97.5040 100.7156 0012621 296.7801 197.7971 15.15340581 12346

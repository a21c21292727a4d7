1 43111U 18004C   18153.00000000  .00000828  00000-0  31000-4 0    11
2 43111  97.4000  40.9829 0011000  66.5007  83.0103 15.20281458   157
1 43111U 18004C   18154.00000000  .00000828  00000-0  31000-4 0    23
2 43111  97.4000  41.9658 0011000  63.0015 156.0265 15.20283113   306
1 43111U 18004C   18155.00000000  .00000828  00000-0  31000-4 0    35
2 43111  97.4000  42.9487 0011000  59.5022 229.0487 15.20284768   455
1 43111U 18004C   18156.00000000  .00000828  00000-0  31000-4 0    47
2 43111  97.4000  43.9316 0011000  56.0029 302.0768 15.20286423   607
1 43111U 18004C   18157.00000000  .00000828  00000-0  31000-4 0    59
2 43111  97.4000  44.9145 0011000  52.5037  15.1109 15.20288078   753
1 43111U 18004C   18158.00000000  .00000828  00000-0  31000-4 0    61
2 43111  97.4000  45.8974 0011000  49.0044  88.1510 15.20289733   904
1 43111U 18004C   18159.00000000  .00000828  00000-0  31000-4 0    73
2 43111  97.4000  46.8803 0011000  45.5051 161.1970 15.20291388  1053
1 43111U 18004C   18160.00000000  .00000828  00000-0  31000-4 0    86
2 43111  97.4000  47.8633 0011000  42.0057 234.2490 15.20293043  1209
1 43111U 18004C   18161.00000000  .00000828  00000-0  31000-4 0    98
2 43111  97.4000  48.8462 0011000  38.5064 307.3069 15.20294698  1355
1 43111U 18004C   18162.00000000  .00000828  00000-0  31000-4 0   101
2 43111  97.4000  49.8291 0011000  35.0071  20.3708 15.20296353  1505
1 43111U 18004C   18163.00000000  .00000828  00000-0  31000-4 0   113
2 43111  97.4000  50.8120 0011000  31.5077  93.4407 15.20298008  1657
1 43111U 18004C   18164.00000000  .00000828  00000-0  31000-4 0   125
2 43111  97.4000  51.7950 0011000  28.0084 166.5165 15.20299663  1805
1 43111U 18004C   18165.00000000  .00000828  00000-0  31000-4 0   137
2 43111  97.4000  52.7779 0011000  24.5090 239.5983 15.20301318  1959
1 43111U 18004C   18166.00000000  .00000828  00000-0  31000-4 0   149
2 43111  97.4000  53.7608 0011000  21.0097 312.6860 15.20302973  2103
1 43111U 18004C   18167.00000000  .00000828  00000-0  31000-4 0   151
2 43111  97.4000  54.7438 0011000  17.5103  25.7797 15.20304628  2259
1 43111U 18004C   18168.00000000  .00000828  00000-0  31000-4 0   163
2 43111  97.4000  55.7267 0011000  14.0109  98.8793 15.20306283  2401
1 43111U 18004C   18169.00000000  .00000828  00000-0  31000-4 0   175
2 43111  97.4000  56.7096 0011000  10.5115 171.9849 15.20307938  2559
1 43111U 18004C   18170.00000000  .00000828  00000-0  31000-4 0   188
2 43111  97.4000  57.6926 0011000   7.0121 245.0965 15.20309593  2707
1 43111U 18004C   18171.00000000  .00000828  00000-0  31000-4 0   190
2 43111  97.4000  58.6755 0011000   3.5127 318.2140 15.20311248  2859
1 43111U 18004C   18172.00000000  .00000828  00000-0  31000-4 0   203
2 43111  97.4000  59.6585 0011000   0.0133  31.3375 15.20312903  3000
1 43111U 18004C   18173.00000000  .00000828  00000-0  31000-4 0   215
2 43111  97.4000  60.6414 0011000 356.5138 104.4669 15.20314558  3159
1 43111U 18004C   18174.00000000  .00000828  00000-0  31000-4 0   227
2 43111  97.4000  61.6244 0011000 353.0144 177.6023 15.20316213  3303
1 43111U 18004C   18175.00000000  .00000828  00000-0  31000-4 0   239
2 43111  97.4000  62.6073 0011000 349.5150 250.7436 15.20317868  3455
1 43111U 18004C   18176.00000000  .00000828  00000-0  31000-4 0   241
2 43111  97.4000  63.5903 0011000 346.0155 323.8909 15.20319523  3608
1 43111U 18004C   18177.00000000  .00000828  00000-0  31000-4 0   253
2 43111  97.4000  64.5732 0011000 342.5160  37.0442 15.20321178  3757
1 43111U 18004C   18178.00000000  .00000828  00000-0  31000-4 0   265
2 43111  97.4000  65.5562 0011000 339.0166 110.2034 15.20322833  3903
1 43111U 18004C   18179.00000000  .00000828  00000-0  31000-4 0   277
2 43111  97.4000  66.5392 0011000 335.5171 183.3686 15.20324488  4051
1 43111U 18004C   18180.00000000  .00000828  00000-0  31000-4 0   280
2 43111  97.4000  67.5221 0011000 332.0176 256.5398 15.20326143  4200
1 43111U 18004C   18181.00000000  .00000828  00000-0  31000-4 0   292
2 43111  97.4000  68.5051 0011000 328.5181 329.7169 15.20327798  4350
1 43111U 18004C   18182.00000000  .00000828  00000-0  31000-4 0   305
2 43111  97.4000  69.4881 0011000 325.0186  42.8999 15.20329453  4509
1 43111U 18004C   18183.00000000  .00000828  00000-0  31000-4 0   317
2 43111  97.4000  70.4710 0011000 321.5191 116.0889 15.20331108  4657
1 43111U 18004C   18184.00000000  .00000828  00000-0  31000-4 0   329
2 43111  97.4000  71.4540 0011000 318.0195 189.2839 15.20332763  4806
1 43111U 18004C   18185.00000000  .00000828  00000-0  31000-4 0   331
2 43111  97.4000  72.4370 0011000 314.5200 262.4848 15.20334418  4955
1 43111U 18004C   18186.00000000  .00003313  00000-0  31000-4 0   345
2 43111  97.4000  73.4200 0011000 311.0205 335.6917 15.20336073  5102
1 43111U 18004C   18187.00000000  .00003313  00000-0  31000-4 0   357
2 43111  97.4000  74.4030 0011000 307.5209  48.9135 15.20342693  5255
1 43111U 18004C   18188.00000000  .00003313  00000-0  31000-4 0   369
2 43111  97.4000  75.3860 0011000 304.0213 122.1591 15.20349313  5407
1 43111U 18004C   18189.00000000  .00003313  00000-0  31000-4 0   371
2 43111  97.4000  76.3690 0011000 300.5217 195.4286 15.20355933  5559
1 43111U 18004C   18190.00000000  .00003313  00000-0  31000-4 0   384
2 43111  97.4000  77.3520 0011000 297.0220 268.7219 15.20362553  5709
1 43111U 18004C   18191.00000000  .00003313  00000-0  31000-4 0   396
2 43111  97.4000  78.3350 0011000 293.5223 342.0390 15.20369173  5852
1 43111U 18004C   18192.00000000  .00003313  00000-0  31000-4 0   409
2 43111  97.4000  79.3181 0011000 290.0225  55.3799 15.20375793  6009
1 43111U 18004C   18193.00000000  .00003313  00000-0  31000-4 0   411
2 43111  97.4000  80.3011 0011000 286.5227 128.7447 15.20382413  6153
1 43111U 18004C   18194.00000000  .00003313  00000-0  31000-4 0   423
2 43111  97.4000  81.2842 0011000 283.0229 202.1333 15.20389033  6302
1 43111U 18004C   18195.00000000  .00003313  00000-0  31000-4 0   435
2 43111  97.4000  82.2672 0011000 279.5231 275.5458 15.20395653  6450
1 43111U 18004C   18196.00000000  .00003313  00000-0  31000-4 0   447
2 43111  97.4000  83.2503 0011000 276.0232 348.9821 15.20402273  6600
1 43111U 18004C   18197.00000000  .00003314  00000-0  31000-4 0   450
2 43111  97.4000  84.2334 0011000 272.5233  62.4422 15.20408893  6750
1 43111U 18004C   18198.00000000  .00003314  00000-0  31000-4 0   462
2 43111  97.4000  85.2165 0011000 269.0233 135.9261 15.20415513  6905
1 43111U 18004C   18199.00000000  .00003314  00000-0  31000-4 0   474
2 43111  97.4000  86.1996 0011000 265.5233 209.4339 15.20422133  7054
1 43111U 18004C   18200.00000000  .00003314  00000-0  31000-4 0   488
2 43111  97.4000  87.1827 0011000 262.0233 282.9655 15.20428753  7208
1 43111U 18004C   18201.00000000  .00003314  00000-0  31000-4 0   490
2 43111  97.4000  88.1659 0011000 258.5232 356.5209 15.20435373  7356
1 43111U 18004C   18202.00000000  .00003314  00000-0  31000-4 0   503
2 43111  97.4000  89.1490 0011000 255.0231  70.1002 15.20441993  7503
1 43111U 18004C   18203.00000000  .00003314  00000-0  31000-4 0   515
2 43111  97.4000  90.1321 0011000 251.5230 143.7033 15.20448613  7651
1 43111U 18004C   18204.00000000  .00003314  00000-0  31000-4 0   527
2 43111  97.4000  91.1153 0011000 248.0228 217.3302 15.20455233  7803
1 43111U 18004C   18205.00000000  .00003314  00000-0  31000-4 0   539
2 43111  97.4000  92.0985 0011000 244.5226 290.9810 15.20461853  7957
1 43111U 18004C   18206.00000000  .00003314  00000-0  31000-4 0   541
2 43111  97.4000  93.0816 0011000 241.0224   4.6556 15.20468473  8101
1 43111U 18004C   18207.00000000  .00003314  00000-0  31000-4 0   553
2 43111  97.4000  94.0648 0011000 237.5221  78.3540 15.20475093  8255
1 43111U 18004C   18208.00000000  .00003314  00000-0  31000-4 0   565
2 43111  97.4000  95.0480 0011000 234.0218 152.0763 15.20481713  8408
1 43111U 18004C   18209.00000000  .00003314  00000-0  31000-4 0   577
2 43111  97.4000  96.0312 0011000 230.5214 225.8224 15.20488333  8552
1 43111U 18004C   18210.00000000  .00003314  00000-0  31000-4 0   580
2 43111  97.4000  97.0145 0011000 227.0211 299.5923 15.20494953  8701
1 43111U 18004C   18211.00000000  .00003314  00000-0  31000-4 0   592
2 43111  97.4000  97.9977 0011000 223.5206  13.3861 15.20501573  8854
1 43111U 18004C   18212.00000000  .00003314  00000-0  31000-4 0   605
2 43111  97.4000  98.9809 0011000 220.0202  87.2037 15.20508193  9005
1 43111U 18004C   18213.00000000  .00003314  00000-0  31000-4 0   617
2 43111  97.4000  99.9642 0011000 216.5197 161.0451 15.20514813  9157
1 43111U 18004C   18214.00000000  .00003314  00000-0  31000-4 0   629
2 43111  97.4000 100.9474 0011000 213.0192 234.9104 15.20521433  9308
1 43111U 18004C   18215.00000000  .00003314  00000-0  31000-4 0   631
2 43111  97.4000 101.9307 0011000 209.5186 308.7995 15.20528053  9456
1 43111U 18004C   18216.00000000  .00003314  00000-0  31000-4 0   643
2 43111  97.4000 102.9140 0011000 206.0180  22.7124 15.20534673  9607
1 43111U 18004C   18217.00000000  .00003314  00000-0  31000-4 0   655
2 43111  97.4000 103.8973 0011000 202.5174  96.6491 15.20541293  9754
1 43111U 18004C   18218.00000000  .00003314  00000-0  31000-4 0   667
2 43111  97.4000 104.8806 0011000 199.0167 170.6097 15.20547913  9909
1 43111U 18004C   18219.00000000  .00003314  00000-0  31000-4 0   679
2 43111  97.4000 105.8639 0011000 195.5160 244.5941 15.20554533 10051
1 43111U 18004C   18220.00000000  .00003314  00000-0  31000-4 0   682
2 43111  97.4000 106.8472 0011000 192.0153 318.6024 15.20561153 10209
1 43111U 18004C   18221.00000000  .00003314  00000-0  31000-4 0   694
2 43111  97.4000 107.8305 0011000 188.5145  32.6345 15.20567773 10355
1 43111U 18004C   18222.00000000  .00003314  00000-0  31000-4 0   707
2 43111  97.4000 108.8138 0011000 185.0137 106.6904 15.20574393 10509
1 43111U 18004C   18223.00000000  .00003314  00000-0  31000-4 0   719
2 43111  97.4000 109.7972 0011000 181.5128 180.7701 15.20581013 10657
1 43111U 18004C   18224.00000000  .00003314  00000-0  31000-4 0   721
2 43111  97.4000 110.7806 0011000 178.0119 254.8737 15.20587633 10809
1 43111U 18004C   18225.00000000  .00003314  00000-0  31000-4 0   733
2 43111  97.4000 111.7639 0011000 174.5110 329.0011 15.20594253 10958
1 43111U 18004C   18226.00000000  .00003314  00000-0  31000-4 0   745
2 43111  97.4000 112.7473 0011000 171.0101  43.1524 15.20600873 11104
1 43111U 18004C   18227.00000000  .00003314  00000-0  31000-4 0   757
2 43111  97.4000 113.7307 0011000 167.5091 117.3274 15.20607493 11256
1 43111U 18004C   18228.00000000  .00003314  00000-0  31000-4 0   769
2 43111  97.4000 114.7141 0011000 164.0081 191.5263 15.20614113 11400
1 43111U 18004C   18229.00000000  .00003314  00000-0  31000-4 0   771
2 43111  97.4000 115.6975 0011000 160.5070 265.7491 15.20620733 11552
1 43111U 18004C   18230.00000000  .00003314  00000-0  31000-4 0   784
2 43111  97.4000 116.6809 0011000 157.0059 339.9956 15.20627353 11709
1 43111U 18004C   18231.00000000  .00003314  00000-0  31000-4 0   796
2 43111  97.4000 117.6643 0011000 153.5048  54.2660 15.20633973 11855
1 43111U 18004C   18232.00000000  .00003314  00000-0  31000-4 0   809
2 43111  97.4000 118.6478 0011000 150.0036 128.5603 15.20640593 12007
1 43111U 18004C   18233.00000000  .00003314  00000-0  31000-4 0   811
2 43111  97.4000 119.6312 0011000 146.5024 202.8783 15.20647213 12159
1 43111U 18004C   18234.00000000  .00003314  00000-0  31000-4 0   823
2 43111  97.4000 120.6147 0011000 143.0012 277.2202 15.20653833 12300
1 43111U 18004C   18235.00000000  .00003314  00000-0  31000-4 0   835
2 43111  97.4000 121.5981 0011000 139.4999 351.5860 15.20660453 12457
1 43111U 18004C   18236.00000000  .00003314  00000-0  31000-4 0   847
2 43111  97.4000 122.5816 0011000 135.9986  65.9755 15.20667073 12603
1 43111U 18004C   18237.00000000  .00003314  00000-0  31000-4 0   859
2 43111  97.4000 123.5651 0011000 132.4972 140.3889 15.20673693 12755
1 43111U 18004C   18238.00000000  .00003315  00000-0  31000-4 0   862
2 43111  97.4000 124.5486 0011000 128.9959 214.8262 15.20680313 12903
1 43111U 18004C   18239.00000000  .00003315  00000-0  31000-4 0   874
2 43111  97.4000 125.5321 0011000 125.4944 289.2872 15.20686933 13052
1 43111U 18004C   18240.00000000  .00003315  00000-0  31000-4 0   887
2 43111  97.4000 126.5156 0011000 121.9930   3.7721 15.20693553 13200
1 43111U 18004C   18241.00000000  .00003315  00000-0  31000-4 0   899
2 43111  97.4000 127.4992 0011000 118.4915  78.2808 15.20700173 13358
1 43111U 18004C   18242.00000000  .00003315  00000-0  31000-4 0   902
2 43111  97.4000 128.4827 0011000 114.9900 152.8134 15.20706793 13503
1 43111U 18004C   18243.00000000  .00003315  00000-0  31000-4 0   914
2 43111  97.4000 129.4662 0011000 111.4884 227.3698 15.20713413 13650
1 43111U 18004C   18244.00000000  .00003315  00000-0  31000-4 0   926
2 43111  97.4000 130.4498 0011000 107.9868 301.9500 15.20720033 13805
1 43111U 18004C   18245.00000000  .00003315  00000-0  31000-4 0   938
2 43111  97.4000 131.4334 0011000 104.4852  16.5540 15.20726653 13953
1 43111U 18004C   18246.00000000  .00003315  00000-0  31000-4 0   940
2 43111  97.4000 132.4169 0011000 100.9835  91.1819 15.20733273 14104
1 43111U 18004C   18247.00000000  .00003315  00000-0  31000-4 0   952
2 43111  97.4000 133.4005 0011000  97.4818 165.8336 15.20739893 14258
1 43111U 18004C   18248.00000000  .00003315  00000-0  31000-4 0   964
2 43111  97.4000 134.3841 0011000  93.9801 240.5092 15.20746513 14403
1 43111U 18004C   18249.00000000  .00003315  00000-0  31000-4 0   976
2 43111  97.4000 135.3677 0011000  90.4783 315.2086 15.20753133 14557
1 43111U 18004C   18250.00000000  .00003315  00000-0  31000-4 0   989
2 43111  97.4000 136.3514 0011000  86.9765  29.9318 15.20759753 14706
1 43111U 18004C   18251.00000000  .00003315  00000-0  31000-4 0   991
2 43111  97.4000 137.3350 0011000  83.4747 104.6788 15.20766373 14851
1 43111U 18004C   18252.00000000  .00003315  00000-0  31000-4 0  1005
2 43111  97.4000 138.3186 0011000  79.9728 179.4497 15.20772993 15008
1 43111U 18004C   18253.00000000  .00003315  00000-0  31000-4 0  1017
2 43111  97.4000 139.3023 0011000  76.4709 254.2444 15.20779613 15156
1 43111U 18004C   18254.00000000  .00003315  00000-0  31000-4 0  1029
2 43111  97.4000 140.2859 0011000  72.9689 329.0630 15.20786233 15303
1 43111U 18004C   18255.00000000  .00003315  00000-0  31000-4 0  1031
2 43111  97.4000 141.2696 0011000  69.4670  43.9053 15.20792853 15456
1 43111U 18004C   18256.00000000  .00003315  00000-0  31000-4 0  1043
2 43111  97.4000 142.2533 0011000  65.9649 118.7715 15.20799473 15602
1 43111U 18004C   18257.00000000  .00003315  00000-0  31000-4 0  1055
2 43111  97.4000 143.2370 0011000  62.4629 193.6616 15.20806093 15757
1 43111U 18004C   18258.00000000  .00003315  00000-0  31000-4 0  1067
2 43111  97.4000 144.2207 0011000  58.9608 268.5754 15.20812713 15902
1 43111U 18004C   18259.00000000  .00003315  00000-0  31000-4 0  1079
2 43111  97.4000 145.2044 0011000  55.4587 343.5131 15.20819333 16055
1 43111U 18004C   18260.00000000  .00003315  00000-0  31000-4 0  1082
2 43111  97.4000 146.1881 0011000  51.9565  58.4747 15.20825953 16208
1 43111U 18004C   18261.00000000  .00003315  00000-0  31000-4 0  1094
2 43111  97.4000 147.1718 0011000  48.4543 133.4600 15.20832573 16359
1 43111U 18004C   18262.00000000  .00003315  00000-0  31000-4 0  1107
2 43111  97.4000 148.1555 0011000  44.9521 208.4692 15.20839193 16502
1 43111U 18004C   18263.00000000  .00003315  00000-0  31000-4 0  1119
2 43111  97.4000 149.1393 0011000  41.4498 283.5023 15.20845813 16652
1 43111U 18004C   18264.00000000  .00003315  00000-0  31000-4 0  1121
2 43111  97.4000 150.1230 0011000  37.9475 358.5591 15.20852433 16805
1 43111U 18004C   18265.00000000  .00003315  00000-0  31000-4 0  1133
2 43111  97.4000 151.1068 0011000  34.4451  73.6398 15.20859053 16952
1 43111U 18004C   18266.00000000  .00003315  00000-0  31000-4 0  1145
2 43111  97.4000 152.0906 0011000  30.9428 148.7443 15.20865673 17106
1 43111U 18004C   18267.00000000  .00003315  00000-0  31000-4 0  1157
2 43111  97.4000 153.0744 0011000  27.4404 223.8727 15.20872293 17254
1 43111U 18004C   18268.00000000  .00003315  00000-0  31000-4 0  1169
2 43111  97.4000 154.0582 0011000  23.9379 299.0249 15.20878913 17403
1 43111U 18004C   18269.00000000  .00003315  00000-0  31000-4 0  1171
2 43111  97.4000 155.0420 0011000  20.4354  14.2009 15.20885533 17553
1 43111U 18004C   18270.00000000  .00003315  00000-0  31000-4 0  1184
2 43111  97.4000 156.0258 0011000  16.9329  89.4008 15.20892153 17701
1 43111U 18004C   18271.00000000  .00003315  00000-0  31000-4 0  1196
2 43111  97.4000 157.0096 0011000  13.4304 164.6245 15.20898773 17856
1 43111U 18004C   18272.00000000  .00003315  00000-0  31000-4 0  1209
2 43111  97.4000 157.9935 0011000   9.9278 239.8720 15.20905393 18005
1 43111U 18004C   18273.00000000  .00003315  00000-0  31000-4 0  1211
2 43111  97.4000 158.9773 0011000   6.4251 315.1433 15.20912013 18151
1 43111U 18004C   18274.00000000  .00003315  00000-0  31000-4 0  1223
2 43111  97.4000 159.9612 0011000   2.9225  30.4385 15.20918633 18300
1 43111U 18004C   18275.00000000  .00003315  00000-0  31000-4 0  1235
2 43111  97.4000 160.9450 0011000 359.4198 105.7575 15.20925253 18450
1 43111U 18004C   18276.00000000  .00003315  00000-0  31000-4 0  1247
2 43111  97.4000 161.9289 0011000 355.9171 181.1004 15.20931873 18600
1 43111U 18004C   18277.00000000  .00003315  00000-0  31000-4 0  1259
2 43111  97.4000 162.9128 0011000 352.4143 256.4670 15.20938493 18750
1 43111U 18004C   18278.00000000  .00003315  00000-0  31000-4 0  1261
2 43111  97.4000 163.8967 0011000 348.9115 331.8576 15.20945113 18907
1 43111U 18004C   18279.00000000  .00003315  00000-0  31000-4 0  1273
2 43111  97.4000 164.8806 0011000 345.4086  47.2719 15.20951733 19058
1 43111U 18004C   18280.00000000  .00003316  00000-0  31000-4 0  1287
2 43111  97.4000 165.8645 0011000 341.9058 122.7101 15.20958353 19206
1 43111U 18004C   18281.00000000  .00003316  00000-0  31000-4 0  1299
2 43111  97.4000 166.8484 0011000 338.4029 198.1721 15.20964973 19353
1 43111U 18004C   18282.00000000  .00003316  00000-0  31000-4 0  1302
2 43111  97.4000 167.8324 0011000 334.8999 273.6579 15.20971593 19506
1 43111U 18004C   18283.00000000  .00003316  00000-0  31000-4 0  1314
2 43111  97.4000 168.8163 0011000 331.3969 349.1676 15.20978213 19656
1 43111U 18004C   18284.00000000  .00003316  00000-0  31000-4 0  1326
2 43111  97.4000 169.8003 0011000 327.8939  64.7011 15.20984833 19802
1 43111U 18004C   18285.00000000  .00003316  00000-0  31000-4 0  1338
2 43111  97.4000 170.7843 0011000 324.3909 140.2584 15.20991453 19951
1 43111U 18004C   18286.00000000  .00003316  00000-0  31000-4 0  1340
2 43111  97.4000 171.7682 0011000 320.8878 215.8396 15.20998073 20103
1 43111U 18004C   18287.00000000  .00003316  00000-0  31000-4 0  1352
2 43111  97.4000 172.7522 0011000 317.3847 291.4446 15.21004693 20253
1 43111U 18004C   18288.00000000  .00003316  00000-0  31000-4 0  1364
2 43111  97.4000 173.7362 0011000 313.8815   7.0734 15.21011313 20407
1 43111U 18004C   18289.00000000  .00003316  00000-0  31000-4 0  1376
2 43111  97.4000 174.7202 0011000 310.3783  82.7261 15.21017933 20552
1 43111U 18004C   18290.00000000  .00003316  00000-0  31000-4 0  1389
2 43111  97.4000 175.7042 0011000 306.8751 158.4026 15.21024553 20703
1 43111U 18004C   18291.00000000  .00003316  00000-0  31000-4 0  1391
2 43111  97.4000 176.6883 0011000 303.3718 234.1029 15.21031173 20858
1 43111U 18004C   18292.00000000  .00003316  00000-0  31000-4 0  1404
2 43111  97.4000 177.6723 0011000 299.8685 309.8271 15.21037793 21005
1 43111U 18004C   18293.00000000  .00003316  00000-0  31000-4 0  1416
2 43111  97.4000 178.6564 0011000 296.3652  25.5751 15.21044413 21153
1 43111U 18004C   18294.00000000  .00003316  00000-0  31000-4 0  1428
2 43111  97.4000 179.6404 0011000 292.8618 101.3469 15.21051033 21302
1 43111U 18004C   18295.00000000  .00003316  00000-0  31000-4 0  1430
2 43111  97.4000 180.6245 0011000 289.3584 177.1425 15.21057653 21453

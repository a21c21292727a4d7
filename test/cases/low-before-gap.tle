1 43111U 18004C   18152.67600405  .00006522  00000-0  31000-4 0    15
2 43111  97.3998  40.6645 0010993  67.1014 110.3204 15.20289599   105
1 43111U 18004C   18153.28523510  .00007203  00000-0  31000-4 0    22
2 43111  97.4000  41.2631 0011049  64.9917 204.6549 15.20297541   196
1 43111U 18004C   18153.54150332  .00007628  00000-0  31000-4 0    31
2 43111  97.4004  41.5149 0011036  65.6054 165.7175 15.20301619   232
1 43111U 18004C   18154.05029402  .00006832  00000-0  31000-4 0    48
2 43111  97.4003  42.0150 0011033  63.2705  70.9318 15.20308965   308
1 43111U 18004C   18154.32038865  .00006548  00000-0  31000-4 0    56
2 43111  97.4002  42.2808 0011053  61.3014 110.2168 15.20311867   343
1 43111U 18004C   18154.52790227  .00006547  00000-0  31000-4 0    65
2 43111  97.4004  42.4846 0011042  62.6380 163.9007 15.20314333   378
1 43111U 18004C   18154.76019555  .00007077  00000-0  31000-4 0    79
2 43111  97.3999  42.7134 0011054  59.8746 357.2318 15.20317136   412
1 43111U 18004C   18155.49390308  .00006628  00000-0  31000-4 0    80
2 43111  97.4000  43.4343 0011033  57.8663  52.3714 15.20327434   526
1 43111U 18004C   18155.76800027  .00006458  00000-0  31000-4 0    96
2 43111  97.4002  43.7039 0011050  56.5135 112.9445 15.20330677   563
1 43111U 18004C   18156.25282563  .00006431  00000-0  31000-4 0   103
2 43111  97.4002  44.1802 0011043  54.8920 246.4134 15.20336776   633
1 43111U 18004C   18156.81464448  .00006497  00000-0  31000-4 0   112
2 43111  97.4003  44.7325 0011087  52.9103  81.3949 15.20344360   728
1 43111U 18004C   18157.44574879  .00007326  00000-0  31000-4 0   125
2 43111  97.4001  45.3530 0011075  51.3261 294.9653 15.20352969   814
1 43111U 18004C   18157.84574879  .00007557  00000-0  31000-4 0   136
2 43111  97.4001  45.7465 0011133  49.0081 325.1936 15.20458307   874
1 43111U 18004C   18168.22184768  .00007057  00000-0  31000-4 0   140
2 43111  97.4006  55.9481 0011627  13.5720 239.4612 15.20553643  2435
1 43111U 18004C   18168.87191564  .00006098  00000-0  31000-4 0   158
2 43111  97.4005  56.5874 0011625  11.1574 198.0798 15.20562800  2537
1 43111U 18004C   18169.66898354  .00005032  00000-0  31000-4 0   165
2 43111  97.4007  57.3713 0011659   7.2900 242.3479 15.20572375  2656
1 43111U 18004C   18169.90003373  .00005116  00000-0  31000-4 0   175
2 43111  97.4008  57.5985 0011673   7.1344  66.4756 15.20574990  2688
1 43111U 18004C   18170.17946168  .00005149  00000-0  31000-4 0   181
2 43111  97.4008  57.8730 0011667   6.3375 155.9007 15.20578050  2726
1 43111U 18004C   18170.91229065  .00005314  00000-0  31000-4 0   198
2 43111  97.4009  58.5936 0011694   3.4929 207.7556 15.20586046  2837
1 43111U 18004C   18171.39455801  .00005337  00000-0  31000-4 0   207
2 43111  97.4011  59.0677 0011717   2.4748 327.0736 15.20590243  2900
1 43111U 18004C   18172.10757521  .00004962  00000-0  31000-4 0   215
2 43111  97.4011  59.7692 0011801 359.4678 270.7353 15.20598907  3012
1 43111U 18004C   18172.61974260  .00004916  00000-0  31000-4 0   222
2 43111  97.4012  60.2728 0011819 358.0058 194.0900 15.20603104  3096
1 43111U 18004C   18173.18161090  .00004490  00000-0  31000-4 0   232
2 43111  97.4016  60.8259 0011834 356.0980  29.7977 15.20608419  3175
1 43111U 18004C   18173.81838923  .00004812  00000-0  31000-4 0   247
2 43111  97.4015  61.4520 0011847 353.4987 276.0206 15.20614819  3278
1 43111U 18004C   18174.39398192  .00005332  00000-0  31000-4 0   259
2 43111  97.4015  62.0181 0011883 351.0955 187.3287 15.20618952  3351

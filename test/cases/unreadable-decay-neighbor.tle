1 43112U 18004C   18155.25000000  .00003033  00000-0  31000-4 0    12
2 43112  97.4001  40.2450 0010998  69.2469  26.3492 15.18296717    38
1 43112U 18004C   18156.25000000  .00003240  00000-0  31000-4 0    24
2 43112  97.4000  41.2248 0010972  65.5529  92.4302 15.18302869   187
1 43112U 18004C   18157.25000000  .00003433  00000-0  31000-4 0    30
2 43112  97.4000  42.2046 0011001  61.9186 158.4726 15.18308964   339
1 43112U 18004C   18158.25000000  .00003603  00000-0  31000-4 0    41
2 43112  97.4002  43.1844 0011052  58.3536 224.4697 15.18315210   481

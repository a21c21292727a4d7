1 43111U 18004C   18155.50000000  .00003429  00000-0  31000-4 0    18
2 43111  97.4001  40.4915 0011059  68.6420 216.1179 15.20283428    77
1 43111U 18004C   18156.50000000  .00003655  00000-0  31000-4 0    21
2 43111  97.4003  41.4746 0011067  64.9369 289.3572 15.20290176   226
1 43111U 18004C   18157.50000000  .00003863  00000-0  31000-4 0    34
2 43111  97.4003  42.4574 0011057  61.9363   1.9138 15.20298297   370
1 43111U 18004C   18158.50000000  .00004041  00000-0  31000-4 0    45
2 43111  97.4002  43.4401 0011065  57.9491  75.4891 15.20306990   524
1 43111U 18004C   18159.50000000  .00004181  00000-0  31000-4 0    52
2 43111  97.4002  44.4231 0011086  54.6675 148.3793 15.20314818   672
1 43111U 18004C   18160.50000000  .00004275  00000-0  31000-4 0    69
2 43111  97.4001  45.4062 0011120  50.8195 221.8726 15.20323265   824

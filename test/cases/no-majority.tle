1 43111U 18004C   18152.00000000  .00000000  00000-0  00000-0 0  9990
2 43111  90.0000  80.0000 0012000   0.0000   0.0000 15.21937835    17
1 43111U 18004C   18153.00000000  .00000000  00000-0  00000-0 0  9991
2 43111  90.0000  80.0000 0012000   0.0000  75.1508 15.21937835    13
1 43111U 18004C   18154.00000000  .00000000  00000-0  00000-0 0  9992
2 43111  90.0000  80.0000 0012000   0.0000 150.3015 15.21937835    12
1 43111U 18004C   18155.00000000  .00000000  00000-0  00000-0 0  9993
2 43111  90.0000  80.0000 0012000   0.0000 225.4523 15.21937835    10
1 43111U 18004C   18156.00000000  .00000000  00000-0  00000-0 0  9994
2 43111  90.0000  80.0000 0012000   0.0000 300.6030 15.21937835    19
1 43111U 18004C   18157.00000000  .00000000  00000-0  00000-0 0  9995
2 43111  90.0000  80.0000 0012000   0.0000  15.7538 15.21937835    16

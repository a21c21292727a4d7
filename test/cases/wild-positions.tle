1 43111U 18004C   18152.00000000  .00000000  00000-0  00000-0 0  9990
2 43111  90.0000  80.0000 0012000   0.0000   0.0000 15.21937835    17
1 43111U 18004C   18153.00000000  .00000000  00000-0  00000-0 0  9991
2 43111  90.0000  80.0000 0012000   0.0000 205.1508 15.21937835    18
1 43111U 18004C   18154.00000000  .00000000  00000-0  00000-0 0  9992
2 43111  90.0000  80.0000 0012000   0.0000 200.3015 15.21937835    18
1 43111U 18004C   18155.00000000  .00000000  00000-0  00000-0 0  9993
2 43111  90.0000  80.0000 0012000   0.0000  65.4523 15.21937835    12
1 43111U 18004C   18156.00000000  .00000000  00000-0  00000-0 0  9994
2 43111  90.0000  80.0000 0012000   0.0000 230.6030 15.21937835    11
1 43111U 18004C   18157.00000000  .00000000  00000-0  00000-0 0  9995
2 43111  90.0000  80.0000 0012000   0.0000  15.7538 15.21937835    16
1 43111U 18004C   18158.00000000  .00000000  00000-0  00000-0 0  9996
2 43111  90.0000  80.0000 0012000   0.0000 220.9045 15.21937835    19
1 43111U 18004C   18159.00000000  .00000000  00000-0  00000-0 0  9997
2 43111  90.0000  80.0000 0012000   0.0000 216.0553 15.21937835    19
1 43111U 18004C   18160.00000000  .00000000  00000-0  00000-0 0  9999
2 43111  90.0000  80.0000 0012000   0.0000  81.2061 15.21937835    15
1 43111U 18004C   18161.00000000  .00000000  00000-0  00000-0 0  9990
2 43111  90.0000  80.0000 0012000   0.0000 246.3568 15.21937835    11
1 43111U 18004C   18162.00000000  .00000000  00000-0  00000-0 0  9991
2 43111  90.0000  80.0000 0012000   0.0000  31.5076 15.21937835    19
1 43111U 18004C   18163.00000000  .00000000  00000-0  00000-0 0  9992
2 43111  90.0000  80.0000 0012000   0.0000 236.6583 15.21937835    10
1 43111U 18004C   18164.00000000  .00000000  00000-0  00000-0 0  9993
2 43111  90.0000  80.0000 0012000   0.0000 231.8091 15.21937835    11
1 43111U 18004C   18165.00000000  .00000000  00000-0  00000-0 0  9994
2 43111  90.0000  80.0000 0012000   0.0000  96.9598 15.21937835    13
1 43111U 18004C   18166.00000000  .00000000  00000-0  00000-0 0  9995
2 43111  90.0000  80.0000 0012000   0.0000 262.1106 15.21937835    15
1 43111U 18004C   18167.00000000  .00000000  00000-0  00000-0 0  9996
2 43111  90.0000  80.0000 0012000   0.0000  46.6650 15.21605988    15
1 43111U 18004C   18168.00000000  .00000000  00000-0  00000-0 0  9997
2 43111  90.0000  80.0000 0012000   0.0000 250.6231 15.21605988    17
1 43111U 18004C   18169.00000000  .00000000  00000-0  00000-0 0  9998
2 43111  90.0000  80.0000 0012000   0.0000 244.5811 15.21605988    13
1 43111U 18004C   18170.00000000  .00000000  00000-0  00000-0 0  9990
2 43111  90.0000  80.0000 0012000   0.0000 108.5392 15.21605988    16
1 43111U 18004C   18171.00000000  .00000000  00000-0  00000-0 0  9991
2 43111  90.0000  80.0000 0012000   0.0000 272.4972 15.21605988    11
1 43111U 18004C   18172.00000000  .00000000  00000-0  00000-0 0  9992
2 43111  90.0000  80.0000 0012000   0.0000  56.4553 15.21605988    16
1 43111U 18004C   18173.00000000  .00000000  00000-0  00000-0 0  9993
2 43111  90.0000  80.0000 0012000   0.0000 260.4133 15.21605988    17
1 43111U 18004C   18174.00000000  .00000000  00000-0  00000-0 0  9994
2 43111  90.0000  80.0000 0012000   0.0000 254.3714 15.21605988    14
1 43111U 18004C   18175.00000000  .00000000  00000-0  00000-0 0  9995
2 43111  90.0000  80.0000 0012000   0.0000 118.3294 15.21605988    16
1 43111U 18004C   18176.00000000  .00000000  00000-0  00000-0 0  9996
2 43111  90.0000  80.0000 0012000   0.0000 282.2875 15.21605988    12
1 43111U 18004C   18177.00000000  .00000000  00000-0  00000-0 0  9997
2 43111  90.0000  80.0000 0012000   0.0000  66.2455 15.21605988    16
1 43111U 18004C   18178.00000000  .00000000  00000-0  00000-0 0  9998
2 43111  90.0000  80.0000 0012000   0.0000 270.2036 15.21605988    18
1 43111U 18004C   18179.00000000  .00000000  00000-0  00000-0 0  9999
2 43111  90.0000  80.0000 0012000   0.0000 264.1617 15.21605988    15
1 43111U 18004C   18180.00000000  .00000000  00000-0  00000-0 0  9991
2 43111  90.0000  80.0000 0012000   0.0000 128.1197 15.21605988    17
1 43111U 18004C   18181.00000000  .00000000  00000-0  00000-0 0  9992
2 43111  90.0000  80.0000 0012000   0.0000 292.0778 15.21605988    13

1 43111U 18004C   18152.00000000  .00000000  00000-0  00000-0 0  9990
2 43111  90.0000  80.0000 0012000   0.0000   0.0000 15.21937835    17
1 43111U 18004C   18153.00000000  .00000000  00000-0  00000-0 0  9991
2 43111  90.0000  80.0000 0012000   0.0000  75.1508 15.21937835    13
1 43111U 18004C   18154.00000000  .00000000  00000-0  00000-0 0  9992
2 43111  90.0000  80.0000 0012000   0.0000 150.3015 15.21937835    12
1 43111U 18004C   18155.00000000  .00000000  00000-0  00000-0 0  9993
2 43111  90.0000  80.0000 0012000   0.0000 225.4523 15.21937835    10
1 43111U 18004C   18156.00000000  .00000000  00000-0  00000-0 0  9994
2 43111  90.0000  80.0000 0012000   0.0000 300.6030 15.21937835    19
1 43111U 18004C   18157.00000000  .00000000  00000-0  00000-0 0  9995
2 43111  90.0000  80.0000 0012000   0.0000  15.7538 15.21937835    16
1 43111U 18004C   18158.00000000  .00000000  00000-0  00000-0 0  9996
2 43111  90.0000  80.0000 0012000   0.0000  90.9045 15.21937835    14
1 43111U 18004C   18159.00000000  .00000000  00000-0  00000-0 0  9997
2 43111  90.0000  80.0000 0012000   0.0000 166.0553 15.21937835    13
1 43111U 18004C   18160.00000000  .00000000  00000-0  00000-0 0  9999
2 43111  90.0000  80.0000 0012000   0.0000 241.2061 15.21937835    13
1 43111U 18004C   18161.00000000  .00000000  00000-0  00000-0 0  9990
2 43111  90.0000  80.0000 0012000   0.0000 316.3568 15.21937835    19
1 43111U 18004C   18162.00000000  .00000000  00000-0  00000-0 0  9991
2 43111  90.0000  80.0000 0012000   0.0000  31.5076 15.21937835    19
1 43111U 18004C   18163.00000000  .00000000  00000-0  00000-0 0  9992
2 43111  90.0000  80.0000 0012000   0.0000 106.6583 15.21937835    16
1 43111U 18004C   18164.00000000  .00000000  00000-0  00000-0 0  9993
2 43111  90.0000  80.0000 0012000   0.0000 181.8091 15.21937835    15
1 43111U 18004C   18165.00000000  .00000000  00000-0  00000-0 0  9994
2 43111  90.0000  80.0000 0012000   0.0000 256.9598 15.21937835    11
1 43111U 18004C   18166.00000000  .00000000  00000-0  00000-0 0  9995
2 43111  90.0000  80.0000 0012000   0.0000 332.1106 15.21937835    13
1 43111U 18004C   18167.00000000  .00000000  00000-0  00000-0 0  9996
2 43111  90.0000  80.0000 0017000   0.0000  47.2614 15.21937835    16
1 43111U 18004C   18168.00000000  .00000000  00000-0  00000-0 0  9997
2 43111  90.0000  80.0000 0017000   0.0000 122.4121 15.21937835    15
1 43111U 18004C   18169.00000000  .00000000  00000-0  00000-0 0  9998
2 43111  90.0000  80.0000 0017000   0.0000 197.5628 15.21937835    10
1 43111U 18004C   18170.00000000  .00000000  00000-0  00000-0 0  9990
2 43111  90.0000  80.0000 0017000   0.0000 272.7136 15.21937835    10
1 43111U 18004C   18171.00000000  .00000000  00000-0  00000-0 0  9991
2 43111  90.0000  80.0000 0017000   0.0000 347.8643 15.21937835    17
1 43111U 18004C   18172.00000000  .00000000  00000-0  00000-0 0  9992
2 43111  90.0000  80.0000 0017000   0.0000  63.0151 15.21937835    18
1 43111U 18004C   18173.00000000  .00000000  00000-0  00000-0 0  9993
2 43111  90.0000  80.0000 0017000   0.0000 138.1658 15.21937835    14
1 43111U 18004C   18174.00000000  .00000000  00000-0  00000-0 0  9994
2 43111  90.0000  80.0000 0017000   0.0000 213.3166 15.21937835    14
1 43111U 18004C   18175.00000000  .00000000  00000-0  00000-0 0  9995
2 43111  90.0000  80.0000 0017000   0.0000 288.4673 15.21937835    10
1 43111U 18004C   18176.00000000  .00000000  00000-0  00000-0 0  9996
2 43111  90.0000  80.0000 0017000   0.0000   3.6181 15.21937835    11
1 43111U 18004C   18177.00000000  .00000000  00000-0  00000-0 0  9997
2 43111  90.0000  80.0000 0017000   0.0000  78.7688 15.21937835    16
1 43111U 18004C   18178.00000000  .00000000  00000-0  00000-0 0  9998
2 43111  90.0000  80.0000 0017000   0.0000 153.9196 15.21937835    16
1 43111U 18004C   18179.00000000  .00000000  00000-0  00000-0 0  9999
2 43111  90.0000  80.0000 0017000   0.0000 229.0703 15.21937835    15
1 43111U 18004C   18180.00000000  .00000000  00000-0  00000-0 0  9991
2 43111  90.0000  80.0000 0017000   0.0000 304.2211 15.21937835    15
1 43111U 18004C   18181.00000000  .00000000  00000-0  00000-0 0  9992
2 43111  90.0000  80.0000 0017000   0.0000  19.3718 15.21937835    11

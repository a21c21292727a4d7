1 43111U 18004C   18152.00000000  .00000000  00000-0  00000-0 0  9990
2 43111  90.0000  80.0000 0012000   0.0000   0.0000 15.21937835    17
1 43111U 18004C   18153.00000000  .00000000  00000-0  00000-0 0  9991
2 43111  90.0000  80.0000 0012000   0.0000  75.1508 15.21937835    13
1 43111U 18004C   18154.00000000  .00000000  00000-0  00000-0 0  9992
2 43111  90.0000  80.0000 0012000   0.0000 150.3015 15.21937835    12
1 43111U 18004C   18155.00000000  .00000000  00000-0  00000-0 0  9993
2 43111  90.0000  80.0000 0012000   0.0000 225.4523 15.21937835    10
1 43111U 18004C   18156.00000000  .00000000  00000-0  00000-0 0  9994
2 43111  90.0000  80.0000 0012000   0.0000 300.6030 15.21937835    19
1 43111U 18004C   18157.00000000  .00000000  00000-0  00000-0 0  9995
2 43111  90.0000  80.0000 0012000   0.0000  15.7538 15.21937835    16
1 43111U 18004C   18158.00000000  .00000000  00000-0  00000-0 0  9996
2 43111  90.0000  80.0000 0012000   0.0000  90.9045 15.21937835    14
1 43111U 18004C   18159.00000000  .00000000  00000-0  00000-0 0  9997
2 43111  90.0000  80.0000 0012000   0.0000 166.0553 15.21937835    13
1 43111U 18004C   18160.00000000  .00000000  00000-0  00000-0 0  9999
2 43111  90.0000  80.0000 0012000   0.0000 241.2061 15.21937835    13
1 43111U 18004C   18161.00000000  .00000000  00000-0  00000-0 0  9990
2 43111  90.0000  80.0000 0012000   0.0000 316.3568 15.21937835    19
1 43111U 18004C   18162.00000000  .00000000  00000-0  00000-0 0  9991
2 43111  90.0000  80.0000 0012000   0.0000  31.5076 15.21937835    19
1 43111U 18004C   18163.00000000  .00000000  00000-0  00000-0 0  9992
2 43111  90.0000  80.0000 0012000   0.0000 106.6583 15.21937835    16
1 43111U 18004C   18164.00000000  .00000000  00000-0  00000-0 0  9993
2 43111  90.0000  80.0000 0012000   0.0000 181.8091 15.21937835    15
1 43111U 18004C   18165.00000000  .00000000  00000-0  00000-0 0  9994
2 43111  90.0000  80.0000 0012000   0.0000 256.9598 15.21937835    11
1 43111U 18004C   18166.00000000  .00000000  00000-0  00000-0 0  9995
2 43111  90.0000  80.0000 0012000   0.0000 332.1106 15.21937835    13
1 43111U 18004C   18167.00000000  .00000000  00000-0  00000-0 0  9996
2 43111  90.0000  80.0000 0012000   0.0000  57.2614 15.21937835    12
1 43111U 18004C   18168.00000000  .00000000  00000-0  00000-0 0  9997
2 43111  90.0000  80.0000 0012000   0.0000 132.4121 15.21937835    11
1 43111U 18004C   18169.00000000  .00000000  00000-0  00000-0 0  9998
2 43111  90.0000  80.0000 0012000   0.0000 207.5629 15.21937835    18
1 43111U 18004C   18170.00000000  .00000000  00000-0  00000-0 0  9990
2 43111  90.0000  80.0000 0012000   0.0000 282.7136 15.21937835    16
1 43111U 18004C   18171.00000000  .00000000  00000-0  00000-0 0  9991
2 43111  90.0000  80.0000 0012000   0.0000 357.8644 15.21937835    14
1 43111U 18004C   18172.00000000  .00000000  00000-0  00000-0 0  9992
2 43111  90.0000  80.0000 0012000   0.0000  73.0151 15.21937835    14
1 43111U 18004C   18173.00000000  .00000000  00000-0  00000-0 0  9993
2 43111  90.0000  80.0000 0012000   0.0000 148.1659 15.21937835    11
1 43111U 18004C   18174.00000000  .00000000  00000-0  00000-0 0  9994
2 43111  90.0000  80.0000 0012000   0.0000 223.3167 15.21937835    11
1 43111U 18004C   18175.00000000  .00000000  00000-0  00000-0 0  9995
2 43111  90.0000  80.0000 0012000   0.0000 298.4674 15.21937835    17
1 43111U 18004C   18176.00000000  .00000000  00000-0  00000-0 0  9996
2 43111  90.0000  80.0000 0012000   0.0000  13.6182 15.21937835    18
1 43111U 18004C   18177.00000000  .00000000  00000-0  00000-0 0  9997
2 43111  90.0000  80.0000 0012000   0.0000  88.7689 15.21937835    13
1 43111U 18004C   18178.00000000  .00000000  00000-0  00000-0 0  9998
2 43111  90.0000  80.0000 0012000   0.0000 163.9197 15.21937835    13
1 43111U 18004C   18179.00000000  .00000000  00000-0  00000-0 0  9999
2 43111  90.0000  80.0000 0012000   0.0000 239.0704 15.21937835    12
1 43111U 18004C   18180.00000000  .00000000  00000-0  00000-0 0  9991
2 43111  90.0000  80.0000 0012000   0.0000 314.2212 15.21937835    12
1 43111U 18004C   18181.00000000  .00000000  00000-0  00000-0 0  9992
2 43111  90.0000  80.0000 0012000   0.0000  29.3720 15.21937835    10
1 43111U 18004C   18182.00000000  .00000000  00000-0  00000-0 0  9993
2 43111  90.0000  80.0000 0012000   0.0000 105.1193 15.22269803    11
1 43111U 18004C   18183.00000000  .00000000  00000-0  00000-0 0  9994
2 43111  90.0000  80.0000 0012000   0.0000 181.4632 15.22269803    16
1 43111U 18004C   18184.00000000  .00000000  00000-0  00000-0 0  9995
2 43111  90.0000  80.0000 0012000   0.0000 257.8071 15.22269803    11
1 43111U 18004C   18185.00000000  .00000000  00000-0  00000-0 0  9996
2 43111  90.0000  80.0000 0012000   0.0000 334.1510 15.22269803    18
1 43111U 18004C   18186.00000000  .00000000  00000-0  00000-0 0  9997
2 43111  90.0000  80.0000 0012000   0.0000  50.4949 15.22269803    12
1 43111U 18004C   18187.00000000  .00000000  00000-0  00000-0 0  9998
2 43111  90.0000  80.0000 0012000   0.0000 126.8388 15.22269803    17
1 43111U 18004C   18188.00000000  .00000000  00000-0  00000-0 0  9999
2 43111  90.0000  80.0000 0012000   0.0000 203.1827 15.22269803    14
1 43111U 18004C   18189.00000000  .00000000  00000-0  00000-0 0  9990
2 43111  90.0000  80.0000 0012000   0.0000 279.5265 15.22269803    17
1 43111U 18004C   18190.00000000  .00000000  00000-0  00000-0 0  9992
2 43111  90.0000  80.0000 0012000   0.0000 355.8704 15.22269803    13
1 43111U 18004C   18191.00000000  .00000000  00000-0  00000-0 0  9993
2 43111  90.0000  80.0000 0012000   0.0000  72.2143 15.22269803    10
1 43111U 18004C   18192.00000000  .00000000  00000-0  00000-0 0  9994
2 43111  90.0000  80.0000 0012000   0.0000 148.5582 15.22269803    14
1 43111U 18004C   18193.00000000  .00000000  00000-0  00000-0 0  9995
2 43111  90.0000  80.0000 0012000   0.0000 224.9021 15.22269803    11
1 43111U 18004C   18194.00000000  .00000000  00000-0  00000-0 0  9996
2 43111  90.0000  80.0000 0012000   0.0000 301.2460 15.22269803    17
1 43111U 18004C   18195.00000000  .00000000  00000-0  00000-0 0  9997
2 43111  90.0000  80.0000 0012000   0.0000  17.5899 15.22269803    10
1 43111U 18004C   18196.00000000  .00000000  00000-0  00000-0 0  9998
2 43111  90.0000  80.0000 0012000   0.0000  93.9338 15.22269803    16

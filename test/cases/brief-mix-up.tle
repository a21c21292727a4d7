1 43111U 18004C   18152.00000000  .00000000  00000-0  00000-0 0  9990
2 43111  90.0000  80.0000 0012000   0.0000   0.0000 15.21937835    17
1 43111U 18004C   18153.00000000  .00000000  00000-0  00000-0 0  9991
2 43111  90.0000  80.0000 0012000   0.0000  75.1508 15.21937835    13
1 43111U 18004C   18154.00000000  .00000000  00000-0  00000-0 0  9992
2 43111  90.0000  80.0000 0012000   0.0000 150.3015 15.21937835    12
1 43111U 18004C   18155.00000000  .00000000  00000-0  00000-0 0  9993
2 43111  90.0000  80.0000 0012000   0.0000 225.4523 15.21937835    10
1 43111U 18004C   18156.00000000  .00000000  00000-0  00000-0 0  9994
2 43111  90.0000  80.0000 0012000   0.0000 300.6030 15.21937835    19
1 43111U 18004C   18157.00000000  .00000000  00000-0  00000-0 0  9995
2 43111  90.0000  80.0000 0012000   0.0000  15.7538 15.21937835    16
1 43111U 18004C   18158.00000000  .00000000  00000-0  00000-0 0  9996
2 43111  90.0000  80.0000 0012000   0.0000  90.9045 15.21937835    14
1 43111U 18004C   18159.00000000  .00000000  00000-0  00000-0 0  9997
2 43111  90.0000  80.0000 0012000   0.0000 166.0553 15.21937835    13
1 43111U 18004C   18160.00000000  .00000000  00000-0  00000-0 0  9999
2 43111  90.0000  80.0000 0012000   0.0000 241.2061 15.21937835    13
1 43111U 18004C   18161.00000000  .00000000  00000-0  00000-0 0  9990
2 43111  90.0000  80.0000 0012000   0.0000 316.3568 15.21937835    19
1 43111U 18004C   18162.00000000  .00000000  00000-0  00000-0 0  9991
2 43111  90.0000  80.0000 0012000   0.0000  31.5076 15.21937835    19
1 43111U 18004C   18163.00000000  .00000000  00000-0  00000-0 0  9992
2 43111  90.0000  80.0000 0012000   0.0000 106.6583 15.21937835    16
1 43111U 18004C   18164.00000000  .00000000  00000-0  00000-0 0  9993
2 43111  90.0000  80.0000 0012000   0.0000 181.8091 15.21937835    15
1 43111U 18004C   18165.00000000  .00000000  00000-0  00000-0 0  9994
2 43111  90.0000  80.0000 0012000   0.0000 256.9598 15.21937835    11
1 43111U 18004C   18166.00000000  .00000000  00000-0  00000-0 0  9995
2 43111  90.0000  80.0000 0012000   0.0000 332.1106 15.21937835    13
1 43111U 18004C   18167.00000000  .00000000  00000-0  00000-0 0  9996
2 43111  90.0000  80.0000 0012000   0.0000  47.2614 15.21937835    11
1 43111U 18004C   18168.00000000  .00000000  00000-0  00000-0 0  9997
2 43111  90.0000  80.0000 0012000   0.0000 122.4121 15.21937835    10
1 43111U 18004C   18169.00000000  .00000000  00000-0  00000-0 0  9998
2 43111  90.0000  80.0000 0012000   0.0000 197.5629 15.21937835    16
1 43111U 18004C   18170.00000000  .00000000  00000-0  00000-0 0  9990
2 43111  90.0000  80.0000 0012000   0.0000  11.2450 15.21605988    11
1 43111U 18004C   18171.00000000  .00000000  00000-0  00000-0 0  9991
2 43111  90.0000  80.0000 0012000   0.0000  85.2030 15.21605988    16
1 43111U 18004C   18172.00000000  .00000000  00000-0  00000-0 0  9992
2 43111  90.0000  80.0000 0012000   0.0000 159.1611 15.21605988    12
1 43111U 18004C   18173.00000000  .00000000  00000-0  00000-0 0  9993
2 43111  90.0000  80.0000 0012000   0.0000 233.1191 15.21605988    18
1 43111U 18004C   18174.00000000  .00000000  00000-0  00000-0 0  9994
2 43111  90.0000  80.0000 0012000   0.0000 307.0772 15.21605988    14
1 43111U 18004C   18175.00000000  .00000000  00000-0  00000-0 0  9995
2 43111  90.0000  80.0000 0012000   0.0000 288.4674 15.21937835    16
1 43111U 18004C   18176.00000000  .00000000  00000-0  00000-0 0  9996
2 43111  90.0000  80.0000 0012000   0.0000   3.6182 15.21937835    17
1 43111U 18004C   18177.00000000  .00000000  00000-0  00000-0 0  9997
2 43111  90.0000  80.0000 0012000   0.0000  78.7689 15.21937835    12
1 43111U 18004C   18178.00000000  .00000000  00000-0  00000-0 0  9998
2 43111  90.0000  80.0000 0012000   0.0000 153.9197 15.21937835    12
1 43111U 18004C   18179.00000000  .00000000  00000-0  00000-0 0  9999
2 43111  90.0000  80.0000 0012000   0.0000 229.0704 15.21937835    11
1 43111U 18004C   18180.00000000  .00000000  00000-0  00000-0 0  9991
2 43111  90.0000  80.0000 0012000   0.0000 304.2212 15.21937835    11
1 43111U 18004C   18181.00000000  .00000000  00000-0  00000-0 0  9992
2 43111  90.0000  80.0000 0012000   0.0000  19.3720 15.21937835    19
1 43111U 18004C   18182.00000000  .00000000  00000-0  00000-0 0  9993
2 43111  90.0000  80.0000 0012000   0.0000  94.5227 15.21937835    16
1 43111U 18004C   18183.00000000  .00000000  00000-0  00000-0 0  9994
2 43111  90.0000  80.0000 0012000   0.0000 169.6735 15.21937835    14
1 43111U 18004C   18184.00000000  .00000000  00000-0  00000-0 0  9995
2 43111  90.0000  80.0000 0012000   0.0000 244.8242 15.21937835    13
1 43111U 18004C   18185.00000000  .00000000  00000-0  00000-0 0  9996
2 43111  90.0000  80.0000 0012000   0.0000 319.9750 15.21937835    11
1 43111U 18004C   18186.00000000  .00000000  00000-0  00000-0 0  9997
2 43111  90.0000  80.0000 0012000   0.0000  35.1257 15.21937835    10
1 43111U 18004C   18187.00000000  .00000000  00000-0  00000-0 0  9998
2 43111  90.0000  80.0000 0012000   0.0000 110.2765 15.21937835    19
1 43111U 18004C   18188.00000000  .00000000  00000-0  00000-0 0  9999
2 43111  90.0000  80.0000 0012000   0.0000 185.4273 15.21937835    17
1 43111U 18004C   18189.00000000  .00000000  00000-0  00000-0 0  9990
2 43111  90.0000  80.0000 0012000   0.0000 260.5780 15.21937835    15
1 43111U 18004C   18190.00000000  .00000000  00000-0  00000-0 0  9992
2 43111  90.0000  80.0000 0012000   0.0000 335.7288 15.21937835    13
1 43111U 18004C   18191.00000000  .00000000  00000-0  00000-0 0  9993
2 43111  90.0000  80.0000 0012000   0.0000  50.8795 15.21937835    11

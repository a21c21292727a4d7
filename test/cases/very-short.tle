1 43111U 18004C   18152.00000000  .00000000  00000-0  00000-0 0  9990
2 43111  90.0000  40.0000 0011000   0.0000  10.0000 15.20279803    05
1 43111U 18004C   18152.12500000  .00000000  00000-0  00000-0 0  9998
2 43111  90.0000  40.0000 0011000   0.0000 333.6489 15.20279803    11
1 43111U 18004C   18152.25000000  .00000000  00000-0  00000-0 0  9997
2 43111  90.0000  40.0000 0011000   0.0000 297.2979 15.20279803    32
1 43111U 18004C   18152.37500000  .00000000  00000-0  00000-0 0  9995
2 43111  90.0000  40.0000 0011000   0.0000 260.9468 15.20279803    54
1 43111U 18004C   18152.50000000  .00000000  00000-0  00000-0 0  9995
2 43111  90.0000  40.0000 0011000   0.0000 224.5958 15.20279803    76
1 43111U 18004C   18152.62500000  .00000000  00000-0  00000-0 0  9993
2 43111  90.0000  40.0000 0011000   0.0000 188.2447 15.20279803    97
1 43111U 18004C   18152.75000000  .00000000  00000-0  00000-0 0  9992
2 43111  90.0000  40.0000 0011000   0.0000 151.8937 15.20279803   110
1 43111U 18004C   18152.87500000  .00000000  00000-0  00000-0 0  9990
2 43111  90.0000  40.0000 0011000   0.0000 115.5426 15.20279803   132
1 43111U 18004C   18153.00000000  .00000000  00000-0  00000-0 0  9991
2 43111  90.0000  40.0000 0011000   0.0000  79.1916 15.20279803   153
1 43111U 18004C   18153.12500000  .00000000  00000-0  00000-0 0  9999
2 43111  90.0000  40.0000 0011000   0.0000  42.8405 15.20279803   164
1 43111U 18004C   18153.25000000  .00000000  00000-0  00000-0 0  9998
2 43111  90.0000  40.0000 0011000   0.0000   6.4894 15.20279803   184
1 43111U 18004C   18153.37500000  .00000000  00000-0  00000-0 0  9996
2 43111  90.0000  40.0000 0011000   0.0000 330.1384 15.20279803   208
1 43111U 18004C   18153.50000000  .00000000  00000-0  00000-0 0  9996
2 43111  90.0000  40.0000 0011000   0.0000 293.7873 15.20279803   227
1 43111U 18004C   18153.62500000  .00000000  00000-0  00000-0 0  9994
2 43111  90.0000  40.0000 0011000   0.0000 257.4363 15.20279803   240
1 43111U 18004C   18153.75000000  .00000000  00000-0  00000-0 0  9993
2 43111  90.0000  40.0000 0011000   0.0000 221.0852 15.20279803   262
1 43111U 18004C   18153.87500000  .00000000  00000-0  00000-0 0  9991
2 43111  90.0000  40.0000 0011000   0.0000 184.7342 15.20279803   283

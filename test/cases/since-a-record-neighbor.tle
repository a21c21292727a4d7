1 43112U 18004C   18152.50000000  .00002471  00000-0  31000-4 0    12
2 43112  97.4000  40.4877 0011000  68.2637 357.5849 15.15326207    77
1 43112U 18004C   18153.00000000  .00002471  00000-0  31000-4 0    29
2 43112  97.4000  40.9754 0011000  66.5273 205.1743 15.15328689   159
1 43112U 18004C   18153.50000000  .00002471  00000-0  31000-4 0    35
2 43112  97.4000  41.4632 0011000  64.7909  52.7682 15.15331171   222
1 43112U 18004C   18154.00000000  .00002471  00000-0  31000-4 0    42
2 43112  97.4000  41.9509 0011000  63.0546 260.3665 15.15333653   303

Satellite 43111: kept 24 records, 2018-06-01 17:26:40 to 2018-06-22 19:09:28. Times are UTC.

No lasting change was found.

Set aside
  1 stray

Longest gaps between kept records, where a small change could pass for drift
  2018-06-07 22:07:47 to 2018-06-17 13:19:36  9 days

Ordinary drift, as the median over the history
                a day        scatter     allowed between records
  altitude      -0.050 km    0.002 km    0.037 km
  inclination   +0.0000 deg  0.0002 deg  0.0032 deg
  eccentricity  +0.0000034   0.0000021   0.0000329

Satellite 43111: kept 24 records, 2018-06-01 14:08:18 to 2018-06-23 18:19:36. Times are UTC.

No lasting change was found.

Set aside
  1 stray

Longest gaps between kept records, where a small change could pass for drift
  2018-06-07 05:58:19 to 2018-06-17 17:24:28  10 days

Ordinary drift, as the median over the history
                a day        scatter     allowed between records
  altitude      -0.027 km    0.003 km    0.076 km
  inclination   +0.0000 deg  0.0002 deg  0.0032 deg
  eccentricity  +0.0000046   0.0000034   0.0000328

Satellite 43111: kept 24 records, 2018-06-01 16:13:26 to 2018-06-23 09:27:21. Times are UTC.

No lasting change was found.

Set aside
  1 stray

Longest gaps between kept records, where a small change could pass for drift
  2018-06-06 10:41:52 to 2018-06-17 05:19:28  10 days

Ordinary drift, as the median over the history
                a day        scatter     allowed between records
  altitude      -0.036 km    0.002 km    0.032 km
  inclination   +0.0001 deg  0.0002 deg  0.0032 deg
  eccentricity  +0.0000035   0.0000020   0.0000328

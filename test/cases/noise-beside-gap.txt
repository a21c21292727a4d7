Satellite 43111: kept 105 records, 2018-06-01 00:00:00 to 2018-07-31 21:36:00. Times are UTC.

No lasting change was found.

Longest gaps between kept records, where a small change could pass for drift
  2018-07-01 00:00:00 to 2018-07-31 00:00:00  30 days

Ordinary drift, as the median over the history
                a day        scatter     allowed between records
  altitude      +0.000 km    0.000 km    0.021 km
  inclination   +0.0000 deg  0.0000 deg  0.0031 deg
  eccentricity  +0.0000000   0.0000000   0.0000315

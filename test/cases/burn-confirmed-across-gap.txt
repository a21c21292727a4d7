Satellite 43111: kept 25 records, 2018-06-01 11:24:14 to 2018-06-25 08:38:41. Times are UTC.

First unexpected change: 2018-06-07 18:37:25 to 2018-06-08 04:13:26, altitude +1.995 km.

Changes
  2018-06-07 18:37:25 to 2018-06-08 04:13:26  unexpected      altitude +1.995 km

Longest gaps between kept records, where a small change could pass for drift
  2018-06-08 04:13:25 to 2018-06-18 18:17:21  10 days

Ordinary drift, as the median over the history
                a day        scatter     allowed between records
  altitude      -0.041 km    0.003 km    0.050 km
  inclination   +0.0001 deg  0.0001 deg  0.0032 deg
  eccentricity  +0.0000023   0.0000019   0.0000330

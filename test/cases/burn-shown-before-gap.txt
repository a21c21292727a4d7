Satellite 43111: kept 28 records, 2018-06-01 10:17:12 to 2018-06-25 07:36:40. Times are UTC.

First unexpected change: 2018-06-06 15:22:12 to 2018-06-07 12:06:21, altitude -0.307 km.

Changes
  2018-06-06 15:22:12 to 2018-06-07 12:06:21  unexpected      altitude -0.307 km

Longest gaps between kept records, where a small change could pass for drift
  2018-06-09 13:01:52 to 2018-06-19 20:28:57  10 days

Ordinary drift, as the median over the history
                a day        scatter     allowed between records
  altitude      -0.041 km    0.003 km    0.091 km
  inclination   +0.0001 deg  0.0002 deg  0.0032 deg
  eccentricity  +0.0000045   0.0000028   0.0000326

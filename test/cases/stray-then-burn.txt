Satellite 43111: kept 32 records, 2018-06-01 08:11:56 to 2018-06-27 07:54:36. Times are UTC.

First unexpected change: 2018-06-23 04:03:23 to 2018-06-23 20:34:17, altitude -1.504 km.

Changes
  2018-06-23 04:03:23 to 2018-06-23 20:34:17  unexpected      altitude -1.504 km

Set aside
  1 stray

Longest gaps between kept records, where a small change could pass for drift
  2018-06-06 17:03:36 to 2018-06-17 18:47:27  11 days

Ordinary drift, as the median over the history
                a day        scatter     allowed between records
  altitude      -0.045 km    0.004 km    0.043 km
  inclination   +0.0001 deg  0.0002 deg  0.0032 deg
  eccentricity  +0.0000036   0.0000025   0.0000327

Satellite 43111: kept 200 records, 2018-06-01 00:00:00 to 2018-09-08 14:24:00. Times are UTC.

First unexpected change: 2018-07-10 14:24:00 to 2018-07-31 00:00:00, altitude -1.000 km.

Changes
  2018-07-10 14:24:00 to 2018-07-31 00:00:00  unexpected      altitude -1.000 km

Set aside
  50 mix-up, 250 other-satellite

Spells of records that weren't used
  2018-07-11 00:00:00 to 2018-07-30 14:24:00  50 records on the orbit of satellite 43112

Longest gaps between kept records, where a small change could pass for drift
  2018-07-10 14:24:00 to 2018-07-31 00:00:00  20 days

Ordinary drift, as the median over the history
                a day        scatter     allowed between records
  altitude      +0.000 km    0.000 km    0.021 km
  inclination   +0.0000 deg  0.0000 deg  0.0031 deg
  eccentricity  +0.0000000   0.0000000   0.0000320

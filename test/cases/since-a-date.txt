Satellite 43111: kept 41 records, 2018-06-13 00:00:00 to 2018-07-03 00:00:00. Times are UTC.

First unexpected change: 2018-06-23 00:00:00 to 2018-06-23 12:00:00, altitude -0.500 km.

Changes
  2018-06-23 00:00:00 to 2018-06-23 12:00:00  unexpected      altitude -0.500 km

Set aside
  23 too-early

Ordinary drift, as the median over the history
                a day        scatter     allowed between records
  altitude      -0.015 km    0.000 km    0.057 km
  inclination   +0.0000 deg  0.0000 deg  0.0032 deg
  eccentricity  +0.0000000   0.0000000   0.0000325

Satellite 43111: kept 35 records, 2018-06-11 12:00:00 to 2018-06-29 00:00:00. Times are UTC.

No lasting change was found.

Set aside
  1 damaged, 20 too-early, 1 stray, 4 other-satellite

Ordinary drift, as the median over the history
                a day        scatter     allowed between records
  altitude      -0.015 km    0.000 km    0.057 km
  inclination   +0.0000 deg  0.0000 deg  0.0032 deg
  eccentricity  +0.0000000   0.0000000   0.0000325

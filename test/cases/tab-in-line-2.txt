Satellite 43111: kept 16 records, 2018-06-01 00:00:00 to 2018-06-03 00:00:00. Times are UTC.

No lasting change was found.

Set aside
  1 damaged

Ordinary drift, as the median over the history
                a day        scatter     allowed between records
  altitude      +0.000 km    0.000 km    0.020 km
  inclination   +0.0000 deg  0.0000 deg  0.0030 deg
  eccentricity  +0.0000000   0.0000000   0.0000306

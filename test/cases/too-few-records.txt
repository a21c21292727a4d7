Satellite 43111: kept 9 records, 2018-06-01 00:00:00 to 2018-06-09 00:00:00. Times are UTC.

There are too few records to show a lasting change.

Ordinary drift, as the median over the history
                a day        scatter     allowed between records
  altitude      +0.000 km    0.000 km    0.022 km
  inclination   +0.0000 deg  0.0000 deg  0.0033 deg
  eccentricity  +0.0000000   0.0000000   0.0000350

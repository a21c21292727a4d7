Satellite 43111: kept 32 records, 2018-06-01 12:00:00 to 2018-06-17 00:00:00. Times are UTC.

First change: 2018-06-09 00:00:00 to 2018-06-09 12:00:00, altitude -0.500 km.
No log was given with --maneuvers, so it may have been planned.

Changes
  2018-06-09 00:00:00 to 2018-06-09 12:00:00  unchecked       altitude -0.500 km

Ordinary drift, as the median over the history
                a day        scatter     allowed between records
  altitude      -0.015 km    0.000 km    0.057 km
  inclination   +0.0000 deg  0.0000 deg  0.0032 deg
  eccentricity  +0.0000000   0.0000000   0.0000325

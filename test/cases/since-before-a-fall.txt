Satellite 43111: kept 41 records, 2018-07-27 00:00:00 to 2018-08-12 00:00:00. Times are UTC.

No lasting change was found.
At the end the orbit was falling 0.700 km a day, against 0.000 before: thrust, extra drag or a reentry.

Set aside
  140 too-early

Ordinary drift, as the median over the history
                a day        scatter     allowed between records
  altitude      +0.000 km    0.000 km    0.021 km
  inclination   +0.0000 deg  0.0000 deg  0.0031 deg
  eccentricity  +0.0000000   0.0000000   0.0000320

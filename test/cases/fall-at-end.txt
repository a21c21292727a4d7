Satellite 43111: kept 70 records, 2018-06-01 11:18:51 to 2018-07-07 08:40:06. Times are UTC.

No lasting change was found.
At the end the orbit was falling 0.683 km a day, against 0.015 before: thrust, extra drag or a reentry.

Ordinary drift, as the median over the history
                a day        scatter     allowed between records
  altitude      -0.016 km    0.004 km    0.060 km
  inclination   +0.0000 deg  0.0002 deg  0.0032 deg
  eccentricity  +0.0000035   0.0000023   0.0000327

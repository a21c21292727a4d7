Satellite 43111: kept 56 records, 2018-06-04 12:00:00 to 2018-07-29 12:00:00. Times are UTC.

No lasting change was found.
There are too few weeks to compare decay.

Decay against satellite 43113, over 0 weeks
  too few weeks

Decay against satellite 43112, over 6 weeks
  too few weeks

Set aside
  56 other-satellite

Ordinary drift, as the median over the history
                a day        scatter     allowed between records
  altitude      -0.067 km    0.016 km    0.191 km
  inclination   +0.0001 deg  0.0002 deg  0.0033 deg
  eccentricity  +0.0000023   0.0000034   0.0000352

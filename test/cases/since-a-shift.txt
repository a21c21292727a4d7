Satellite 43111: kept 71 records, 2018-08-13 00:00:00 to 2018-10-22 00:00:00. Times are UTC.

No lasting change was found.

Decay against satellite 43112, over 10 weeks
  no shift

Set aside
  72 too-early, 143 other-satellite

Ordinary drift, as the median over the history
                a day        scatter     allowed between records
  altitude      -0.020 km    0.000 km    0.120 km
  inclination   +0.0000 deg  0.0000 deg  0.0033 deg
  eccentricity  +0.0000000   0.0000000   0.0000350

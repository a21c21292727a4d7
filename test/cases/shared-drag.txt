Satellite 43111: kept 63 records, 2018-06-04 12:00:00 to 2018-08-12 12:00:00. Times are UTC.

No lasting change was found.

Decay against satellite 43112, over 9 weeks
  no shift

Set aside
  1 stray, 70 other-satellite

Ordinary drift, as the median over the history
                a day        scatter     allowed between records
  altitude      -0.043 km    0.012 km    0.192 km
  inclination   +0.0001 deg  0.0002 deg  0.0033 deg
  eccentricity  +0.0000018   0.0000035   0.0000363

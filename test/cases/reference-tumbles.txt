Satellite 43111: kept 63 records, 2018-06-04 12:00:00 to 2018-08-05 12:00:00. Times are UTC.

No lasting change was found.

Decay against satellite 43112, over 9 weeks
  2018-07-02 12:00:00 to 2018-07-08 12:00:00  disputed        slower, ratio 0.99 to 0.34

Decay against satellite 43113, over 9 weeks
  no shift

Set aside
  126 other-satellite

Ordinary drift, as the median over the history
                a day        scatter     allowed between records
  altitude      -0.021 km    0.005 km    0.046 km
  inclination   +0.0001 deg  0.0002 deg  0.0033 deg
  eccentricity  +0.0000020   0.0000031   0.0000361

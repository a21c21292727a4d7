Satellite 43111: kept 36 records, 2018-06-02 12:59:11 to 2018-06-24 04:16:37. Times are UTC.

No lasting change was found.

Set aside
  8 mix-up, 44 other-satellite

Spells of records that weren't used
  2018-06-01 12:00:00 to 2018-06-02 00:19:44  2 records on the orbit of satellite 43112
  2018-06-12 01:09:07 to 2018-06-14 16:26:24  6 records on the orbit of satellite 43112

Ordinary drift, as the median over the history
                a day        scatter     allowed between records
  altitude      -0.015 km    0.002 km    0.047 km
  inclination   +0.0001 deg  0.0002 deg  0.0032 deg
  eccentricity  +0.0000040   0.0000030   0.0000326

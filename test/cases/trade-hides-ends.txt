Satellite 43111: kept 30 records, 2018-06-07 19:33:44 to 2018-06-23 02:37:59. Times are UTC.

No lasting change was found.
This doesn't cover 2018-06-01 12:00:00 to 2018-06-07 06:54:18, where 12 records follow another orbit.
This doesn't cover 2018-06-23 15:17:25 to 2018-06-29 10:51:11, where 12 records follow another orbit.

Set aside
  24 mix-up, 54 other-satellite

Spells of records that weren't used
  2018-06-01 12:00:00 to 2018-06-07 06:54:18  12 records on the orbit of satellite 43112
  2018-06-23 15:17:25 to 2018-06-29 10:51:11  12 records on the orbit of satellite 43112

Ordinary drift, as the median over the history
                a day        scatter     allowed between records
  altitude      -0.018 km    0.003 km    0.065 km
  inclination   +0.0002 deg  0.0002 deg  0.0032 deg
  eccentricity  +0.0000041   0.0000029   0.0000326

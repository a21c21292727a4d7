Satellite 43111: kept 16 records, 2018-06-01 00:00:00 to 2018-06-02 21:00:00. Times are UTC.

The records span too short a time to show a lasting change.

Ordinary drift, as the median over the history
                a day        scatter     allowed between records
  altitude      +0.000 km    0.000 km    0.020 km
  inclination   +0.0000 deg  0.0000 deg  0.0030 deg
  eccentricity  +0.0000000   0.0000000   0.0000306

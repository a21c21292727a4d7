Satellite 43111: kept 77 records, 2018-06-01 00:00:00 to 2018-08-16 00:00:00. Times are UTC.

First unexpected change: 2018-07-03 00:00:00 to 2018-07-04 00:00:00, altitude -2.000 km, position +4.765 deg.
It may be a mix-up: the position jumps further than a burn could move it.

Changes
  2018-07-03 00:00:00 to 2018-07-04 00:00:00  unexpected      altitude -2.000 km, position +4.765 deg
      may be a mix-up: the position jumps further than a burn could move it
  2018-07-15 00:00:00 to 2018-07-16 00:00:00  planned         altitude +10.000 km, position -23.789 deg
      log line 2: 2018-07-13 00:00:00 to 2018-07-13 23:59:59, altitude +10.000 km
      may be a mix-up: the position jumps further than a burn could move it

Ordinary drift, as the median over the history
                a day        scatter     allowed between records
  altitude      +0.000 km    0.000 km    0.022 km
  inclination   +0.0000 deg  0.0000 deg  0.0033 deg
  eccentricity  +0.0000000   0.0000000   0.0000350

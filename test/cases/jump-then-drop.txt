Satellite 43111: kept 45 records, 2018-06-01 00:00:00 to 2018-07-15 00:00:00. Times are UTC.

First unexpected change: 2018-06-15 00:00:00 to 2018-06-16 00:00:00, position +10.000 deg.
It may be a mix-up: the position jumps further than a burn could move it.
First that's in no such doubt: 2018-06-30 00:00:00 to 2018-07-01 00:00:00, altitude -1.000 km.

Changes
  2018-06-15 00:00:00 to 2018-06-16 00:00:00  unexpected      position +10.000 deg
      may be a mix-up: the position jumps further than a burn could move it
  2018-06-30 00:00:00 to 2018-07-01 00:00:00  unexpected      altitude -1.000 km

Ordinary drift, as the median over the history
                a day        scatter     allowed between records
  altitude      +0.000 km    0.000 km    0.022 km
  inclination   +0.0000 deg  0.0000 deg  0.0033 deg
  eccentricity  +0.0000000   0.0000000   0.0000350

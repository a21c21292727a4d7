Satellite 43111: kept 30 records, 2018-06-01 00:00:00 to 2018-06-30 00:00:00. Times are UTC.

First unexpected change: 2018-06-15 00:00:00 to 2018-06-16 00:00:00, eccentricity +0.0005000.

Changes
  2018-06-15 00:00:00 to 2018-06-16 00:00:00  unexpected      eccentricity +0.0005000

Planned maneuvers with no change seen
  log line 3: 2018-08-01 12:00:00, altitude +1.000 km, Raise (outside the history)

Ordinary drift, as the median over the history
                a day        scatter     allowed between records
  altitude      +0.000 km    0.000 km    0.022 km
  inclination   +0.0000 deg  0.0000 deg  0.0033 deg
  eccentricity  +0.0000000   0.0000000   0.0000350

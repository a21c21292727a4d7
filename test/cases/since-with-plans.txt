Satellite 43111: kept 40 records, 2018-06-13 12:00:00 to 2018-07-03 00:00:00. Times are UTC.

No unexpected change: each one matches the log.

Changes
  2018-06-23 00:00:00 to 2018-06-23 12:00:00  planned         altitude +0.600 km
      log line 4: 2018-06-23 06:00:00, altitude +0.600 km, Trim

Planned maneuvers with no change seen
  log line 5: 2018-06-28 00:00:00 to 2018-06-28 23:59:59, altitude +0.300 km, Drag make-up

Set aside
  24 too-early

Ordinary drift, as the median over the history
                a day        scatter     allowed between records
  altitude      -0.015 km    0.000 km    0.057 km
  inclination   +0.0000 deg  0.0000 deg  0.0032 deg
  eccentricity  +0.0000000   0.0000000   0.0000325

Satellite 44001: kept 86 records, 2019-01-01 13:55:31 to 2019-02-17 09:14:08. Times are UTC.

First unexpected change: 2019-02-03 03:08:19 to 2019-02-03 23:50:27, altitude -0.650 km.

Changes
  2019-01-13 14:44:38 to 2019-01-14 03:18:23  planned         altitude +1.200 km, eccentricity +0.0001749
      log line 2: 2019-01-13 17:05:00 to 2019-01-13 17:12:00, altitude +1.200 km, Raise the orbit after checkout
  2019-02-03 03:08:19 to 2019-02-03 23:50:27  unexpected      altitude -0.650 km

Planned maneuvers with no change seen
  log line 3: 2019-02-10 00:00:00 to 2019-02-10 23:59:59, altitude +0.300 km, Drag make-up

Set aside
  2 damaged, 1 stray, 1 duplicate, 7 mix-up, 3 other-satellite

Spells of records that weren't used
  2019-01-23 00:58:07 to 2019-01-25 19:35:18  7 records on the orbit of satellite 44002

Ordinary drift, as the median over the history
                a day        scatter     allowed between records
  altitude      -0.022 km    0.004 km    0.055 km
  inclination   +0.0002 deg  0.0003 deg  0.0032 deg
  eccentricity  +0.0000019   0.0000047   0.0000345

Satellite 43111: kept 70 records, 2018-06-04 12:00:00 to 2018-08-12 12:00:00. Times are UTC.

First unexpected shift in decay: 2018-07-01 12:00:00 to 2018-07-08 12:00:00, faster, ratio 0.99 to 2.97 against satellite 43112.
First unexpected change: 2018-08-03 12:00:00 to 2018-08-04 12:00:00, altitude -1.010 km.

Changes
  2018-07-04 12:00:00 to 2018-07-05 12:00:00  planned         altitude +0.970 km
      log line 2: 2018-07-04 18:00:00, altitude +1.000 km, Raise
  2018-08-03 12:00:00 to 2018-08-04 12:00:00  unexpected      altitude -1.010 km

Decay against satellite 43112, over 10 weeks
  2018-07-01 12:00:00 to 2018-07-08 12:00:00  unexpected      faster, ratio 0.99 to 2.97

Planned maneuvers with no change seen
  log line 3: 2018-07-06 00:00:00, altitude +0.200 km, decay slower, Feather the panels

Set aside
  70 other-satellite

Ordinary drift, as the median over the history
                a day        scatter     allowed between records
  altitude      -0.045 km    0.012 km    0.183 km
  inclination   +0.0001 deg  0.0002 deg  0.0033 deg
  eccentricity  +0.0000017   0.0000032   0.0000357

Satellite 43111: kept 60 records, 2018-06-01 00:00:00 to 2018-07-30 00:00:00. Times are UTC.

First unexpected change: 2018-06-26 00:00:00 to 2018-06-27 00:00:00, altitude -1.500 km.

Changes
  2018-06-26 00:00:00 to 2018-06-27 00:00:00  unexpected      altitude -1.500 km
  2018-06-29 00:00:00 to 2018-06-30 00:00:00  planned         altitude +0.750 km
      log line 2: 2018-06-29 00:00:00 to 2018-06-29 23:59:59, altitude +0.750 km

Ordinary drift, as the median over the history
                a day        scatter     allowed between records
  altitude      -0.080 km    0.000 km    0.060 km
  inclination   +0.0000 deg  0.0000 deg  0.0033 deg
  eccentricity  +0.0000000   0.0000000   0.0000350

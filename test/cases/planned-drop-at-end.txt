Satellite 43111: kept 50 records, 2018-06-01 11:38:01 to 2018-06-25 00:15:30. Times are UTC.

No unexpected change: each one matches the log.

Changes
  2018-06-21 19:26:55 to 2018-06-22 13:44:30  planned         altitude -3.003 km
      log line 2: 2018-06-21 00:00:00 to 2018-06-22 23:59:59, altitude -3.000 km

Ordinary drift, as the median over the history
                a day        scatter     allowed between records
  altitude      -0.066 km    0.005 km    0.060 km
  inclination   +0.0001 deg  0.0002 deg  0.0031 deg
  eccentricity  +0.0000043   0.0000029   0.0000323

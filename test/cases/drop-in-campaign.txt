Satellite 43111: kept 50 records, 2018-06-01 06:20:17 to 2018-06-24 05:10:47. Times are UTC.

No unexpected change: each one matches the log.

Changes
  2018-06-07 08:45:49 to 2018-06-07 15:30:38  planned         altitude +0.997 km
      log line 2: 2018-06-05 00:00:00 to 2018-07-05 23:59:59, altitude +3.000 km
  2018-06-12 12:47:51 to 2018-06-12 18:45:36  planned         altitude -2.002 km
      log line 2: 2018-06-05 00:00:00 to 2018-07-05 23:59:59, altitude +3.000 km
      log line 3: 2018-06-12 00:00:00 to 2018-06-13 23:59:59, altitude -2.000 km
  2018-06-18 02:23:57 to 2018-06-18 07:46:20  planned         altitude +1.200 km
      log line 2: 2018-06-05 00:00:00 to 2018-07-05 23:59:59, altitude +3.000 km

Ordinary drift, as the median over the history
                a day        scatter     allowed between records
  altitude      -0.016 km    0.003 km    0.040 km
  inclination   +0.0001 deg  0.0003 deg  0.0032 deg
  eccentricity  +0.0000038   0.0000026   0.0000322

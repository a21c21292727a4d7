Satellite 43111: kept 50 records, 2018-06-01 08:31:47 to 2018-06-26 21:03:15. Times are UTC.

First unexpected change: 2018-06-14 18:50:50 to 2018-06-15 00:36:40, altitude +1.201 km.

Changes
  2018-06-08 05:39:06 to 2018-06-08 20:03:03  planned         altitude +0.997 km
      log line 2: 2018-06-05 00:00:00 to 2018-07-05 23:59:59, altitude +1.000 km
  2018-06-14 18:50:50 to 2018-06-15 00:36:40  not-as-planned  altitude +1.201 km
      log line 2: 2018-06-05 00:00:00 to 2018-07-05 23:59:59, altitude +1.000 km
  2018-06-20 08:36:02 to 2018-06-21 01:56:11  not-as-planned  altitude +1.201 km
      log line 2: 2018-06-05 00:00:00 to 2018-07-05 23:59:59, altitude +1.000 km

Ordinary drift, as the median over the history
                a day        scatter     allowed between records
  altitude      -0.013 km    0.003 km    0.028 km
  inclination   +0.0000 deg  0.0002 deg  0.0032 deg
  eccentricity  +0.0000046   0.0000022   0.0000326

Satellite 43111: kept 62 records, 2018-06-01 18:41:58 to 2018-07-03 14:49:36. Times are UTC.

First unexpected change: 2018-06-21 12:00:28 to 2018-06-22 05:00:49, altitude +0.999 km, inclination +1.0000 deg.

Changes
  2018-06-07 20:30:23 to 2018-06-08 12:44:35  planned         altitude +1.996 km, inclination +0.0123 deg
      log line 2: 2018-06-07 00:00:00 to 2018-06-08 23:59:59, altitude +2.000 km
  2018-06-14 07:56:48 to 2018-06-15 02:27:24  planned         altitude +1.000 km, inclination +0.4997 deg
      log line 3: 2018-06-14 00:00:00 to 2018-06-15 23:59:59, altitude +1.000 km
      log line 4: 2018-06-14 00:00:00 to 2018-06-15 23:59:59
  2018-06-21 12:00:28 to 2018-06-22 05:00:49  not-as-planned  altitude +0.999 km, inclination +1.0000 deg
      log line 5: 2018-06-21 00:00:00 to 2018-06-22 23:59:59, altitude +1.000 km
  2018-06-27 10:25:40 to 2018-06-27 15:59:57  not-as-planned  altitude +0.998 km, node +0.3000 deg
      log line 6: 2018-06-27 00:00:00 to 2018-06-28 23:59:59, altitude +1.000 km

Ordinary drift, as the median over the history
                a day        scatter     allowed between records
  altitude      -0.016 km    0.002 km    0.030 km
  inclination   +0.0001 deg  0.0002 deg  0.0032 deg
  eccentricity  +0.0000048   0.0000029   0.0000327

Satellite 43111: kept 130 records, 2018-06-01 00:00:00 to 2018-10-08 00:00:00. Times are UTC.

First unexpected change: 2018-09-29 00:00:00 to 2018-09-30 00:00:00, altitude -2.000 km.

Changes
  2018-06-20 00:00:00 to 2018-06-21 00:00:00  planned         altitude +1.000 km
      log line 2: 2018-06-20 00:00:00 to 2018-09-15 23:59:59, altitude +30.000 km
  2018-06-23 00:00:00 to 2018-06-24 00:00:00  planned         altitude +1.000 km
      log line 2: 2018-06-20 00:00:00 to 2018-09-15 23:59:59, altitude +30.000 km
  2018-06-26 00:00:00 to 2018-06-27 00:00:00  planned         altitude +1.000 km
      log line 2: 2018-06-20 00:00:00 to 2018-09-15 23:59:59, altitude +30.000 km
  2018-06-29 00:00:00 to 2018-06-30 00:00:00  planned         altitude +1.000 km
      log line 2: 2018-06-20 00:00:00 to 2018-09-15 23:59:59, altitude +30.000 km
  2018-07-02 00:00:00 to 2018-07-03 00:00:00  planned         altitude +1.000 km
      log line 2: 2018-06-20 00:00:00 to 2018-09-15 23:59:59, altitude +30.000 km
  2018-07-05 00:00:00 to 2018-07-06 00:00:00  planned         altitude +1.000 km
      log line 2: 2018-06-20 00:00:00 to 2018-09-15 23:59:59, altitude +30.000 km
  2018-07-08 00:00:00 to 2018-07-09 00:00:00  planned         altitude +1.000 km
      log line 2: 2018-06-20 00:00:00 to 2018-09-15 23:59:59, altitude +30.000 km
  2018-07-11 00:00:00 to 2018-07-12 00:00:00  planned         altitude +1.000 km
      log line 2: 2018-06-20 00:00:00 to 2018-09-15 23:59:59, altitude +30.000 km
  2018-07-14 00:00:00 to 2018-07-15 00:00:00  planned         altitude +1.000 km
      log line 2: 2018-06-20 00:00:00 to 2018-09-15 23:59:59, altitude +30.000 km
  2018-07-17 00:00:00 to 2018-07-18 00:00:00  planned         altitude +1.000 km
      log line 2: 2018-06-20 00:00:00 to 2018-09-15 23:59:59, altitude +30.000 km
  2018-07-20 00:00:00 to 2018-07-21 00:00:00  planned         altitude +1.000 km
      log line 2: 2018-06-20 00:00:00 to 2018-09-15 23:59:59, altitude +30.000 km
  2018-07-23 00:00:00 to 2018-07-24 00:00:00  planned         altitude +1.000 km
      log line 2: 2018-06-20 00:00:00 to 2018-09-15 23:59:59, altitude +30.000 km
  2018-07-26 00:00:00 to 2018-07-27 00:00:00  planned         altitude +1.000 km
      log line 2: 2018-06-20 00:00:00 to 2018-09-15 23:59:59, altitude +30.000 km
  2018-07-29 00:00:00 to 2018-07-30 00:00:00  planned         altitude +1.000 km
      log line 2: 2018-06-20 00:00:00 to 2018-09-15 23:59:59, altitude +30.000 km
  2018-08-01 00:00:00 to 2018-08-02 00:00:00  planned         altitude +1.000 km
      log line 2: 2018-06-20 00:00:00 to 2018-09-15 23:59:59, altitude +30.000 km
  2018-08-04 00:00:00 to 2018-08-05 00:00:00  planned         altitude +1.000 km
      log line 2: 2018-06-20 00:00:00 to 2018-09-15 23:59:59, altitude +30.000 km
  2018-08-07 00:00:00 to 2018-08-08 00:00:00  planned         altitude +1.000 km
      log line 2: 2018-06-20 00:00:00 to 2018-09-15 23:59:59, altitude +30.000 km
  2018-08-10 00:00:00 to 2018-08-11 00:00:00  planned         altitude +1.000 km
      log line 2: 2018-06-20 00:00:00 to 2018-09-15 23:59:59, altitude +30.000 km
  2018-08-13 00:00:00 to 2018-08-14 00:00:00  planned         altitude +1.000 km
      log line 2: 2018-06-20 00:00:00 to 2018-09-15 23:59:59, altitude +30.000 km
  2018-08-16 00:00:00 to 2018-08-17 00:00:00  planned         altitude +1.000 km
      log line 2: 2018-06-20 00:00:00 to 2018-09-15 23:59:59, altitude +30.000 km
  2018-08-19 00:00:00 to 2018-08-20 00:00:00  planned         altitude +1.000 km
      log line 2: 2018-06-20 00:00:00 to 2018-09-15 23:59:59, altitude +30.000 km
  2018-08-22 00:00:00 to 2018-08-23 00:00:00  planned         altitude +1.000 km
      log line 2: 2018-06-20 00:00:00 to 2018-09-15 23:59:59, altitude +30.000 km
  2018-08-25 00:00:00 to 2018-08-26 00:00:00  planned         altitude +1.000 km
      log line 2: 2018-06-20 00:00:00 to 2018-09-15 23:59:59, altitude +30.000 km
  2018-08-28 00:00:00 to 2018-08-29 00:00:00  planned         altitude +1.000 km
      log line 2: 2018-06-20 00:00:00 to 2018-09-15 23:59:59, altitude +30.000 km
  2018-08-31 00:00:00 to 2018-09-01 00:00:00  planned         altitude +1.000 km
      log line 2: 2018-06-20 00:00:00 to 2018-09-15 23:59:59, altitude +30.000 km
  2018-09-03 00:00:00 to 2018-09-04 00:00:00  planned         altitude +1.000 km
      log line 2: 2018-06-20 00:00:00 to 2018-09-15 23:59:59, altitude +30.000 km
  2018-09-06 00:00:00 to 2018-09-07 00:00:00  planned         altitude +1.000 km
      log line 2: 2018-06-20 00:00:00 to 2018-09-15 23:59:59, altitude +30.000 km
  2018-09-09 00:00:00 to 2018-09-10 00:00:00  planned         altitude +1.000 km
      log line 2: 2018-06-20 00:00:00 to 2018-09-15 23:59:59, altitude +30.000 km
  2018-09-12 00:00:00 to 2018-09-13 00:00:00  planned         altitude +1.000 km
      log line 2: 2018-06-20 00:00:00 to 2018-09-15 23:59:59, altitude +30.000 km
  2018-09-15 00:00:00 to 2018-09-16 00:00:00  planned         altitude +1.000 km
      log line 2: 2018-06-20 00:00:00 to 2018-09-15 23:59:59, altitude +30.000 km
  2018-09-29 00:00:00 to 2018-09-30 00:00:00  unexpected      altitude -2.000 km

Ordinary drift, as the median over the history
                a day        scatter     allowed between records
  altitude      +0.000 km    0.000 km    0.022 km
  inclination   +0.0000 deg  0.0000 deg  0.0033 deg
  eccentricity  +0.0000000   0.0000000   0.0000350

Satellite 43111: kept 98 records, 2018-06-04 12:00:00 to 2018-09-09 12:00:00. Times are UTC.

First unexpected change: 2018-07-14 12:00:00 to 2018-07-15 12:00:00, altitude -1.005 km.

Changes
  2018-07-14 12:00:00 to 2018-07-15 12:00:00  unexpected      altitude -1.005 km

Decay against satellite 43112, over 14 weeks
  2018-07-02 12:00:00 to 2018-07-08 12:00:00  planned         faster, ratio 0.99 to 2.97
      log line 2: 2018-07-05 12:00:00 to 2018-08-09 12:00:00, decay faster, High-drag attitude
  2018-08-06 12:00:00 to 2018-08-12 12:00:00  planned         slower, ratio 2.99 to 1.00
      log line 2: 2018-07-05 12:00:00 to 2018-08-09 12:00:00, decay faster, High-drag attitude

Set aside
  98 other-satellite

Ordinary drift, as the median over the history
                a day        scatter     allowed between records
  altitude      -0.024 km    0.015 km    0.170 km
  inclination   +0.0001 deg  0.0002 deg  0.0033 deg
  eccentricity  -0.0000013   0.0000028   0.0000390

Satellite 43111: kept 70 records, 2018-06-04 12:00:00 to 2018-08-12 12:00:00. Times are UTC.

First shift in decay: 2018-07-02 12:00:00 to 2018-07-08 12:00:00, faster, ratio 0.99 to 4.00 against satellite 43112.

Decay against satellite 43112, over 10 weeks
  2018-07-02 12:00:00 to 2018-07-08 12:00:00  unchecked       faster, ratio 0.99 to 4.00

Set aside
  70 other-satellite

Ordinary drift, as the median over the history
                a day        scatter     allowed between records
  altitude      -0.061 km    0.015 km    0.265 km
  inclination   +0.0001 deg  0.0002 deg  0.0033 deg
  eccentricity  +0.0000016   0.0000031   0.0000372

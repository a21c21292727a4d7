Satellite 43111: kept 29 records, 2018-06-01 00:00:00 to 2018-06-30 00:00:00. Times are UTC.

First unexpected change: 2018-06-15 00:00:00 to 2018-06-17 00:00:00, altitude -1.000 km.

Changes
  2018-06-15 00:00:00 to 2018-06-17 00:00:00  unexpected      altitude -1.000 km

Set aside
  1 duplicate, 1 superseded, 1 unsettled, 2 unconfirmed

Spells of records that weren't used
  2018-07-01 00:00:00 to 2018-07-02 00:00:00  2 records off the track at an end of the history, too few to confirm a change

Ordinary drift, as the median over the history
                a day        scatter     allowed between records
  altitude      +0.000 km    0.000 km    0.022 km
  inclination   +0.0000 deg  0.0000 deg  0.0033 deg
  eccentricity  +0.0000000   0.0000000   0.0000350

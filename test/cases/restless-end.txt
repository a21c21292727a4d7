Satellite 43111: kept 40 records, 2018-06-01 00:00:00 to 2018-07-10 00:00:00. Times are UTC.

No lasting change was found.
The orbit may have been changing from 2018-07-11 00:00:00 to 2018-07-16 00:00:00, where 6 records don't settle.

Set aside
  6 unconfirmed

Spells of records that weren't used
  2018-07-11 00:00:00 to 2018-07-16 00:00:00  6 records off the track at an end of the history, on no one orbit

Ordinary drift, as the median over the history
                a day        scatter     allowed between records
  altitude      +0.000 km    0.000 km    0.022 km
  inclination   +0.0000 deg  0.0000 deg  0.0033 deg
  eccentricity  +0.0000000   0.0000000   0.0000350

Satellite 43111: kept 35 records, 2018-06-01 00:00:00 to 2018-07-10 00:00:00. Times are UTC.

No lasting change was found.

Set aside
  5 mix-up

Spells of records that weren't used
  2018-06-19 00:00:00 to 2018-06-23 00:00:00  5 records on another orbit, probably a neighbor's

Ordinary drift, as the median over the history
                a day        scatter     allowed between records
  altitude      +0.000 km    0.000 km    0.022 km
  inclination   +0.0000 deg  0.0000 deg  0.0033 deg
  eccentricity  +0.0000000   0.0000000   0.0000350

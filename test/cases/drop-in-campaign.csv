start,end,altitude_km
2018-06-05,2018-07-05,3
2018-06-12,2018-06-13,-2

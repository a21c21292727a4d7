start,end,altitude_km
2018-06-07,2018-06-08,2
2018-06-14,2018-06-15,1
2018-06-14,2018-06-15,
2018-06-21,2018-06-22,1
2018-06-27,2018-06-28,1

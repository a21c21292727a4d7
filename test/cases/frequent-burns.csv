start,end,altitude_km
2018-06-20,2018-09-15,30

start,end,altitude_km
2018-06-21,2018-06-22,-3

start,altitude_km
2018-07-13,10

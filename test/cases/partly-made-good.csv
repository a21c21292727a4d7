start,altitude_km
2018-06-29,0.75

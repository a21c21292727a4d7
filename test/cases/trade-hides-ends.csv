start,end,altitude_km

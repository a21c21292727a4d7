start,end,altitude_km,decay,note

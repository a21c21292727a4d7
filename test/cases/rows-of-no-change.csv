start,satellite,altitude_km,note
2018-06-15,43112,,Not ours
2018-08-01 12:00,43111,1,Raise

start,end,altitude_km,decay,note
2018-07-05 12:00:00,2018-08-09 12:00:00,,faster,High-drag attitude

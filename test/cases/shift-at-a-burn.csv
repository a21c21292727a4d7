start,end,altitude_km,decay,note
2018-07-04 18:00:00,,1,,Raise
2018-07-06 00:00:00,,0.2,slower,Feather the panels

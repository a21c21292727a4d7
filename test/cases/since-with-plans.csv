start,altitude_km,note
2018-06-05 06:00,1.2,Checkout raise
2018-06-08,0.4,Called off
2018-06-23 06:00,0.6,Trim
2018-06-28,0.3,Drag make-up

start,end,altitude_km,note
2019-01-13T17:05Z,2019-01-13T17:12Z,1.2,Raise the orbit after checkout
2019-02-10,,0.3,Drag make-up

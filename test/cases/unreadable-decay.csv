start,decay
2018-06-05,faster
2018-06-07,more

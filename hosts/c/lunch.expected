Mon 22:00-24:00   120
Tue 00:00-06:00   360
    break         -30
Tue 22:00-24:00   120
Wed 00:00-06:00   360
    break         -30

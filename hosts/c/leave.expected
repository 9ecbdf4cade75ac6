Mon 22:00-24:00   120
Tue 00:00-06:00   360
Tue bank holiday  450
Wed 22:00-24:00   120
Thu 00:00-02:00   120
    break         -30
Wed holiday       240
Fri sick          225

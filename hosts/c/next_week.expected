Mon 00:00-08:00   480
Sun 22:00-24:00   120
next Mon 00:00-06:00   360

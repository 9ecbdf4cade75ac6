READY FOR APPROVAL

Mon     7h30m  9:00am to 1:00pm, 2:00pm to 5:30pm
               typed "9-1, 2-530", total "7.5"
Tue     7h30m  9:00am to 1:00pm, 2:00pm to 5:30pm
               typed "same as Mon"
Wed       13h  7:00am to 8:00pm
               typed "7-8"
Thu     7h30m  10:00pm to Fri 6:00am less 30m
               typed "10-6 nights less 30"
Fri        0m  off
Sat        0m  off
Sun        0m  off

Week   35h30m  typed total "35.5"

Minutes to pay
Mon 09:00-13:00   240
Mon 14:00-17:30   210
Tue 09:00-13:00   240
Tue 14:00-17:30   210
Wed 07:00-20:00   780
Thu 22:00-24:00   120
Fri 00:00-06:00   360
    break         -30

NOT READY FOR APPROVAL

Mon         ?  typed "9-1, 2-530", total "8"
               not 9:00am to 1:00pm, 2:00pm to 5:30pm (7h30m): the day's total differs
               not 9:00am to 1:00pm, 2:00pm to Tue 5:30am (19h30m): too long from start to end
               not 9:00am to 1:00pm, Tue 2:00am to Tue 5:30am (7h30m): too long from start to end
               not 9:00am to Tue 1:00am, Tue 2:00am to Tue 5:30am (19h30m): too long from start to end
               not 9:00pm to Tue 1:00am, Tue 2:00am to Tue 5:30am (7h30m): the start is outside the limits
               not 9:00pm to Tue 1:00am, Tue 2:00am to Tue 5:30pm (19h30m): the start is outside the limits
               not 9:00pm to Tue 1:00am, Tue 2:00pm to Tue 5:30pm (7h30m): the start is outside the limits
               not 9:00pm to Tue 1:00pm, Tue 2:00pm to Tue 5:30pm (19h30m): the start is outside the limits
Tue         ?  typed "7-8"
               could be 7:00am to 8:00am (1h)
               could be 7:00am to 8:00pm (13h)
Wed         ?  typed "maternity"
Thu         ?  typed "10-6 nights less 30"
               on hold: 10:00pm to Fri 6:00am less 30m (7h30m)
Fri         ?  blank
               on hold: off (0m)
Sat         ?  blank
               on hold: off (0m)
Sun         ?  blank
               on hold: off (0m)

Week        ?

Questions
Mon   "9-1, 2-530" comes to 7h30m, but its total says "8". Which is right?
Tue   "7-8" can be read in 2 ways. Which is right?
Wed   "maternity" can't be read at "maternity". What were the hours?

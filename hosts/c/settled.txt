Mon: 9-1, 2-530 = 7.5
Tue: same as Mon
Wed: 7-8
Thu: 10-6 nights less 30
Week: 35.5

Mon: 9-1, 2-530 = 8
Tue: 7-8
Wed: maternity
Thu: 10-6 nights less 30

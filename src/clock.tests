test "weekdays wrap round the end of the week" {
  expect Weekday.saturday.plus(2) == :monday
  expect Weekday.saturday.days_until(:monday) == 2
  expect Weekday.monday.days_until(:monday) == 0
}

test "an overnight interval is cut at midnight" {
  expect split_at_midnight(Interval { start: 22 * 60, end: 30 * 60 })
    == [Piece { day: 0, start: 22 * 60, end: 24 * 60 }, Piece { day: 1, start: 0, end: 6 * 60 }]
}

test "an interval that only touches midnight stays whole" {
  expect split_at_midnight(Interval { start: 1439, end: 1440 })
    == [Piece { day: 0, start: 1439, end: 1440 }]
  expect split_at_midnight(Interval { start: 1440, end: 1441 })
    == [Piece { day: 1, start: 0, end: 1 }]
}

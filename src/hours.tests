// A day's hours as plain numbers, in which the tests compare the library with their own models.

import ./clock { Interval }
import ./readings { Reading }

// `kind` is a place in `leave_names`.
pub data Taken { kind: Int, minutes: Int }

// `times` has each start and end, in minutes from the day's midnight. It's empty on a day off.
pub data Hours { times: List<Int> = [], deducted: Int = 0, leave: Taken? = none }

pub fn Hours.minutes(self) -> Int {
  var total = -@deducted
  for i in 0..@times.size by 2 { total += @times[i + 1] - @times[i] }
  total
}

pub fn Hours.with_leave(self) -> Int { @minutes() + (@leave?.minutes else 0) }

// What someone might give as the total of these days.
pub fn totals_of(days: [Hours]) -> List<Int> {
  [days.sum(day => day.minutes()), days.sum(day => day.with_leave())]
}

// Each start and end, in order.
pub fn times_of(intervals: [Interval]) -> List<Int> {
  var times = List<Int>()
  for interval in intervals { times.extend([interval.start, interval.end]) }
  times
}

pub fn hours_of(reading: Reading) -> Hours {
  leave = reading.leave.map(taken => Taken { kind: Int(taken.kind), minutes: taken.minutes })
  Hours { times: times_of(reading.intervals), deducted: reading.deducted, leave }
}

// The unpaid lunch that a workplace takes off a long shift, though nobody writes it down.

import ./clock { Interval }
import ./lengths { Minutes }

pub data UsualLunch {
  // This is 0 if the workplace has none.
  minutes: Minutes,
  // The length that a shift must exceed to have it. Leave doesn't count toward that.
  for_shifts_over: Minutes,
}

// The minutes that come off these intervals, if their cell states no break.
pub spec fn lunch_in(intervals: [Interval], lunch: UsualLunch) -> Int {
  has_gap = any i in 1..intervals.size { intervals[i - 1].end != intervals[i].start }
  is_long = intervals.sum(interval => interval.end - interval.start) > lunch.for_shifts_over
  if is_long and not has_gap { lunch.minutes } else { 0 }
}

pub fn UsualLunch.due_in(self, intervals: [Interval]) -> Minutes {
  claim result == lunch_in(intervals, self)

  for i in 1..intervals.size {
    if intervals[i - 1].end != intervals[i].start { return 0 }
  }

  present = intervals.sum(interval => interval.end - interval.start)
  if present > @for_shifts_over { @minutes } else { 0 }
}

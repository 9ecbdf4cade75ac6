// What the words of a timesheet mean to the person who approves it, for the claims of the functions
// that write them. These only read, and use none of the code that writes or parses.

import ./clock { Interval, Weekday }
import ./leave { LeaveKind }
import ./readings { Reading }

pub spec fn number_in(text: [u8]) -> Int? {
  if text.size > 0 and (every byte in text { '0' <= byte <= '9' }) {
    value_of_digits(text, 10)
  } else {
    none
  }
}

// Reads "45m", "8h" or "7h30m".
pub spec fn length_in(text: [u8]) -> Int? {
  size = text.size
  if text.ends_with("h") { return (try number_in(text[..size - 1])) * 60 }
  if not text.ends_with("m") { return none }
  if size < 4 or text[size - 4] != 'h' { return number_in(text[..size - 1]) }
  (try number_in(text[..size - 4])) * 60 + (try number_in(text[size - 3..size - 1]))
}

// Reads "9:05am" or "12:30pm".
pub spec fn minute_of_day_in(text: [u8]) -> Int? {
  size = text.size
  if size < 6 or text[size - 5] != ':' { return none }
  hour = try number_in(text[..size - 5])
  minute = try number_in(text[size - 4..size - 2])
  if not (1 <= hour <= 12 and minute < 60) { return none }
  if text.ends_with("am") { return hour % 12 * 60 + minute }
  if text.ends_with("pm") { 720 + hour % 12 * 60 + minute } else { none }
}

// Reads "6:00am", which is on the cell's own day, or "Tue 6:00am".
pub spec fn time_in(text: [u8], today: Weekday) -> Int? {
  if text.size < 4 or text[3] != ' ' { return minute_of_day_in(text) }
  minute = try minute_of_day_in(text[4..])
  if text[..3] == today.plus(1).short { return 1440 + minute }
  if text[..3] == today.plus(2).short { 2880 + minute } else { none }
}

// Whether the text is this interval, as in "10:00pm to Tue 6:00am".
pub spec fn says_interval(text: [u8], today: Weekday, interval: Interval) -> Bool {
  // The first time ends at the first small m, since it ends in "am" or "pm" and no day's short name
  // has one.
  at = text.find_or_end('m') + 1
  appears_at(text, " to ", at)
    and time_in(text[..at], today) == interval.start
    and time_in(text[at + 4..], today) == interval.end
}

// Whether the text is just these intervals, with a comma between each and the next.
pub spec fn says_intervals(text: [u8], today: Weekday, intervals: [Interval]) -> Bool {
  decreases intervals.size

  last = intervals.last() else return false
  at = text.find_last(',') else return intervals.size == 1 and says_interval(text, today, last)
  appears_at(text, ", ", at)
    and says_intervals(text[..at], today, intervals[..intervals.size - 1])
    and says_interval(text[at + 2..], today, last)
}

// Whether the text is just this reading's intervals and break. A break of 0 is stated just where
// the usual lunch would otherwise come off.
pub spec fn says_hours(text: [u8], today: Weekday, reading: Reading) -> Bool {
  if text == "off" { return reading.intervals.is_empty() }

  // No interval's words have an l, so the first one can only begin "less".
  at = text.find('l')
    else return reading.deducted == 0
      and not reading.skips_lunch
      and says_intervals(text, today, reading.intervals)
  appears_at(text, " less ", at - 1)
    and says_intervals(text[..at - 1], today, reading.intervals)
    and length_in(text[at + 5..]) == reading.deducted
    and reading.skips_lunch == (reading.deducted == 0)
}

// Whether the text is just this leave, as in "sick 7h30m".
pub spec fn says_leave(text: [u8], kind: LeaveKind, minutes: Int) -> Bool {
  match kind {
    :sick => text.starts_with("sick ") and length_in(text[5..]) == minutes
    :holiday => text.starts_with("holiday ") and length_in(text[8..]) == minutes
    :bank_holiday => text.starts_with("bank holiday ") and length_in(text[13..]) == minutes
  }
}

// Each kind's name has one of these letters, and no hours have either.
pub spec fn names_leave(text: [u8]) -> Bool { text.has('k') or text.has('y') }

// Whether the text is a cell for `today` with this reading's hours, and then any leave that it has.
pub spec fn says_reading(text: [u8], today: Weekday, reading: Reading) -> Bool {
  if not names_leave(text) {
    return reading.leave is none and says_hours(text, today, reading)
  }

  leave = reading.leave else return false
  at = text.find_last(',')
    else return reading.intervals.is_empty() and says_leave(text, leave.kind, leave.minutes)
  appears_at(text, ", ", at)
    and says_hours(text[..at], today, reading)
    and says_leave(text[at + 2..], leave.kind, leave.minutes)
}

// No words can be taken for two different sets of hours, or for two different leaves.
pub proof fn has_one_meaning(text: [u8], today: Weekday, one: Reading, other: Reading) {
  require says_reading(text, today, one), says_reading(text, today, other)
  claim one.intervals == other.intervals
    and one.deducted == other.deducted
    and one.worked == other.worked
    and one.leave == other.leave
    and one.skips_lunch == other.skips_lunch

  if not names_leave(text) {
    same_hours(text, today, one, other)
  } else if text.find_last(',') is some(at) {
    same_hours(text[..at], today, one, other)
  }
}

proof fn same_hours(text: [u8], today: Weekday, one: Reading, other: Reading) {
  require says_hours(text, today, one), says_hours(text, today, other)
  claim one.intervals == other.intervals
    and one.deducted == other.deducted
    and one.worked == other.worked
    and one.skips_lunch == other.skips_lunch

  if text != "off" {
    same_intervals(
      if text.find('l') is some(at) { text[..at - 1] } else { text },
      today,
      one.intervals,
      other.intervals,
    )
  }
}

proof fn same_intervals(text: [u8], today: Weekday, one: [Interval], other: [Interval]) {
  require says_intervals(text, today, one), says_intervals(text, today, other)
  claim one == other
  decreases one.size

  if text.find_last(',') is some(at) {
    same_intervals(text[..at], today, one[..one.size - 1], other[..other.size - 1])
  }
}

pub spec fn row_start(label: [u8], length: [u8]) -> [u8] {
  label.pad_end(4, ' ') + "  " + length.pad_start(7, ' ')
}

pub spec fn row_of(label: [u8], length: [u8], details: [u8]) -> [u8] {
  row_start(label, length) + "  " + details + "\n"
}

// Whether some line of the text, other than its first, begins with `start`.
pub spec fn has_line(text: [u8], start: [u8]) -> Bool {
  any at in 1..=text.size { text[at - 1] == '\n' and appears_at(text, start, at) }
}

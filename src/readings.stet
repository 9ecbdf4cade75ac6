// Lists each thing that a cell's times can mean, before any limit or total is applied.

import ./cells { Shift, Span, TypedTime }
import ./clock { Interval, Time, half_day, minutes_per_day }
import ./lengths { Minutes }

// One way to read a day's cell. A day off has no intervals.
pub data Reading {
  // In order, and all within 24 hours.
  intervals: List<Interval>,
  // The gaps between the intervals.
  breaks: List<Interval>,
  // The minutes of a "less …". They fall somewhere in the intervals, but the cell doesn't say
  // where.
  deducted: Minutes,
  // The minutes in the intervals, less `deducted`.
  worked: Minutes,
}

pub fn day_off() -> Reading {
  Reading { intervals: [], breaks: [], deducted: 0, worked: 0 }
}

// Returns every reading of a shift. Its times are taken in the order typed and within 24 hours, and
// its break has to leave some work.
pub fn plausible_readings(shift: Shift) -> List<Reading> {
  var readings = List<Reading>()
  for intervals in timelines(shift.spans, start_deadline(shift)) {
    present = intervals.sum(interval => interval.minutes())
    for deducted in shift.deductions {
      if deducted >= present { continue }
      readings.push(Reading {
        intervals,
        breaks: gaps(intervals),
        deducted,
        worked: present - deducted,
      })
    }
  }

  readings
}

// A shift starts on its cell's day. But Monday's "1-5 nights" may well be early on Tuesday, and a
// cell can say so outright.
fn start_deadline(shift: Shift) -> Int {
  can_start_next_day = shift.kind == :nights or shift.spans[0].from.day is not none
  if can_start_next_day { minutes_per_day + half_day } else { minutes_per_day }
}

// Returns each way to place the spans one after another. A day has room for only one or two jumps
// of 12 hours, so the count grows with the number of spans, and not as a power of it.
fn timelines(spans: [Span], deadline: Int) -> List<List<Interval>> {
  var lines: List<List<Interval>> = [[]]
  for span in spans { lines = extended(lines, placements(span), deadline) }
  lines
}

fn extended(
  take lines: List<List<Interval>>,
  choices: [Interval],
  deadline: Int,
) -> List<List<Interval>> {
  var longer = List<List<Interval>>()
  for line in take lines {
    var fitting = choices.filter(next => can_follow(line, next, deadline))
    last = fitting.pop() else continue
    for next in fitting { longer.push(line + [next]) }
    longer.push(line + [last])  // Most lines go on in just one way, and this doesn't copy them.
  }

  longer
}

fn can_follow(line: [Interval], next: Interval, deadline: Int) -> Bool {
  if line.is_empty() {
    return next.start < deadline and next.minutes() <= minutes_per_day
  }

  line[line.size - 1].end <= next.start and next.end - line[0].start <= minutes_per_day
}

fn placements(span: Span) -> List<Interval> {
  var intervals = List<Interval>()
  for start in meanings(span.from) {
    for end in meanings(span.to) {
      if start < end { intervals.push(Interval { start, end }) }
    }
  }

  intervals
}

fn meanings(typed: TypedTime) -> List<Time> {
  var times = List<Time>()
  for half in 0..6 {
    time = half * half_day + typed.minute % half_day
    is_right_half = not typed.is_marked or time % minutes_per_day == typed.minute
    if is_right_half and (typed.day is none or typed.day == half / 2) { times.push(time) }
  }

  times
}

fn gaps(intervals: [Interval]) -> List<Interval> {
  var breaks = List<Interval>()
  for i in 1..intervals.size {
    start = intervals[i - 1].end
    end = intervals[i].start
    if start < end { breaks.push(Interval { start, end }) }
  }

  breaks
}

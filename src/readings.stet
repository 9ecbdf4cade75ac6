// Lists each thing that a cell's times can mean, before any limit or total is applied.

part proofs/readings

import ./cells { Shift, Span, TypedTime }
import ./clock { Interval, Time, half_day, minutes_per_day }
import ./leave { Leave, TypedLeave, is_leave_of }
import ./lengths { Minutes }
import ./lunch { UsualLunch, lunch_in }

// One way to read a day's cell. A day off has no intervals, and nor has a day of only leave.
pub data Reading {
  // In order, and all within 24 hours.
  intervals: List<Interval>,
  // The gaps between the intervals.
  breaks: List<Interval>,
  // The minutes of a "less …", or of the usual lunch. They fall somewhere in the intervals, but the
  // cell doesn't say where.
  deducted: Minutes,
  // The minutes in the intervals, less `deducted`.
  worked: Minutes,
  // This is never part of `worked`.
  leave: Leave? = none,
  // Whether the usual lunch would have come off, had the cell not said "no lunch" or the like.
  skips_lunch: Bool = false,
}
  where every i in 1..intervals.size { intervals[i - 1].end <= intervals[i].start },
    worked + deducted == intervals.sum(interval => interval.end - interval.start),
    intervals.is_empty() == (worked == 0),
    if skips_lunch { deducted == 0 and worked > 0 }

pub fn Reading.leave_minutes(self) -> Minutes { @leave?.minutes else 0 }

// Whether `time` is what was typed, with only a missing am, pm or day filled in.
pub spec fn agrees(typed: TypedTime, time: Int) -> Bool {
  time % 720 == typed.minute % 720
    and (if typed.is_marked { time % 1440 == typed.minute })
    and (if typed.day is some(day) { time / 1440 == day })
}

// Whether `line` has the spans' own times, in order, within 24 hours of a start before `deadline`.
pub spec fn is_timeline(spans: [Span], deadline: Int, line: [Interval]) -> Bool {
  line.size == spans.size and every i in 0..line.size {
    agrees(spans[i].from, line[i].start)
      and agrees(spans[i].to, line[i].end)
      and (if i == 0 { line[0].start < deadline } else { line[i - 1].end <= line[i].start })
      and line[i].end - line[0].start <= 1440
  }
}

pub spec fn is_reading_of(
  shift: Shift,
  lunch: UsualLunch,
  intervals: [Interval],
  deducted: Int,
) -> Bool {
  can_start_next_day = shift.kind is :nights | :overnight or shift.spans[0].from.day is not none
  is_timeline(shift.spans, if can_start_next_day { 36 * 60 } else { 24 * 60 }, intervals)
    and (if shift.kind == :overnight { intervals[intervals.size - 1].end > 1440 })
    and (if shift.deductions.is_empty() {
      deducted == lunch_in(intervals, lunch)
    } else {
      any typed in shift.deductions { typed == deducted }
    })
    and deducted < intervals.sum(interval => interval.end - interval.start)
}

pub spec fn are_distinct<T: Exact>(items: [T]) -> Bool { items.all_distinct(item => item) }

pub spec fn gaps_in(intervals: [Interval]) -> List<Interval> {
  if intervals.size < 2 { return [] }
  earlier = gaps_in(intervals[..intervals.size - 1])
  start = intervals[intervals.size - 2].end
  end = intervals[intervals.size - 1].start
  if start < end { earlier + [Interval { start, end }] } else { earlier }
}

pub spec fn is_plausible(shift: Shift, lunch: UsualLunch, reading: Reading) -> Bool {
  is_reading_of(shift, lunch, reading.intervals, reading.deducted)
    and reading.breaks == gaps_in(reading.intervals)
    and reading.skips_lunch == (reading.deducted == 0 and lunch_in(reading.intervals, lunch) > 0)
}

pub spec fn accounts_for_each_minute(reading: Reading) -> Bool {
  span = (reading.intervals.last()?.end else 0) - (reading.intervals.first()?.start else 0)
  span == reading.worked + reading.deducted + reading.breaks.sum(gap => gap.end - gap.start)
}

pub fn day_off() -> Reading {
  Reading { intervals: [], breaks: [], deducted: 0, worked: 0 }
}

// Returns each of these readings with each leave that it can have.
pub fn with_leave(hours: [Reading], typed: TypedLeave, usual_day: Minutes) -> List<Reading> {
  proved require are_distinct(hours), every reading in hours { reading.leave is none }
  claim every reading: Reading {
    result.has(reading)
      == (hours.has(Reading { ..reading, leave: none })
        and is_leave_of(typed, usual_day, reading.worked, reading.leave))
  }

  claim are_distinct(result)

  var readings = List<Reading>()
  for each in hours {
    readings.append(with_each_leave(each, typed.meanings(usual_day, each.worked)))
  }

  readings
}

fn with_each_leave(hours: Reading, leaves: [Leave]) -> List<Reading> {
  proved require hours.leave is none, are_distinct(leaves)
  claim every reading: Reading {
    result.has(reading)
      == (Reading { ..reading, leave: none } == hours
        and reading.leave is some(leave)
        and leaves.has(leave))
  }

  claim are_distinct(result)

  leaves.map(leave => Reading { ..hours, leave })
}

// Returns every reading of a shift's hours, with no leave. Its times are taken in the order typed
// and within 24 hours, its break has to leave some work, and if it says "overnight" it has to run
// past midnight. If it states no break, each reading has any usual lunch that's due in it.
pub fn plausible_readings(shift: Shift, lunch: UsualLunch) -> List<Reading> {
  // **No time is changed, and no reading is missed.**
  claim every reading: Reading {
    result.has(reading) == (is_plausible(shift, lunch, reading) and reading.leave is none)
  } by {
    prove if is_plausible(shift, lunch, reading) {
      any listed in result {
        listed.intervals == reading.intervals and listed.deducted == reading.deducted
      }
    }
  }

  // **No minute is lost.**
  claim every reading in result { accounts_for_each_minute(reading) } by {
    gaps_fill_the_span(reading.intervals)
  }

  // None is listed twice, or it would be taken for two, and never chosen.
  claim are_distinct(result)

  var readings = List<Reading>()
  var lines = timelines(shift.spans, start_deadline(shift))
  if shift.kind == :overnight {
    lines.retain(line => line[line.size - 1].end > minutes_per_day)
  }

  for at, intervals in lines {
    invariant every line in lines[..at] {
      is_listed(line, deductions_for(shift, lunch, line), readings)
    }

    invariant are_distinct(readings)
    invariant every reading in readings {
      lines[..at].has(reading.intervals)
        and is_plausible(shift, lunch, reading)
        and reading.leave is none
    }

    lunch_due = lunch.due_in(intervals)
    if shift.deductions.is_empty() {
      readings.append(with_deductions(intervals, [lunch_due], lunch_due))
    } else {
      readings.append(with_deductions(intervals, shift.deductions, lunch_due))
    }
  }

  readings
}

fn with_deductions(
  intervals: [Interval],
  deductions: [Minutes],
  lunch_due: Minutes,
) -> List<Reading> {
  proved require is_in_order(intervals)
  claim is_listed(intervals, deductions, result)
  claim every reading in result {
    reading.intervals == intervals and reading.worked > 0 and deductions.has(reading.deducted)
  }

  claim every reading in result {
    reading.breaks == gaps_in(intervals)
      and reading.leave is none
      and reading.skips_lunch == (reading.deducted == 0 and lunch_due > 0)
  }

  claim if are_distinct(deductions) { are_distinct(result) }

  var readings = List<Reading>()
  proof ends_after_its_minutes(intervals)
  present = intervals.sum(interval => interval.end - interval.start)
  for at, deducted in deductions {
    invariant is_listed(intervals, deductions[..at], readings)
    invariant every reading in readings {
      reading.intervals == intervals
        and reading.worked > 0
        and deductions[..at].has(reading.deducted)
        and reading.breaks == gaps_in(intervals)
        and reading.leave is none
        and reading.skips_lunch == (reading.deducted == 0 and lunch_due > 0)
    }

    invariant if are_distinct(deductions) { are_distinct(readings) }

    if deducted >= present { continue }
    readings.push(Reading {
      intervals,
      breaks: gaps(intervals),
      deducted,
      worked: present - deducted,
      skips_lunch: deducted == 0 and lunch_due > 0,
    })
  }

  readings
}

// A shift starts on its cell's day. But Monday's "1-5 nights" may well be early on Tuesday, and a
// cell can say so outright.
fn start_deadline(shift: Shift) -> Int {
  can_start_next_day = shift.kind is :nights | :overnight or shift.spans[0].from.day is not none
  if can_start_next_day { minutes_per_day + half_day } else { minutes_per_day }
}

// Returns each way to place the spans one after another. A day has room for only one or two jumps
// of 12 hours, so the count grows with the number of spans, and not as a power of it.
fn timelines(spans: [Span], deadline: Int) -> List<List<Interval>> {
  claim every line: List<Interval> { result.has(line) == is_timeline(spans, deadline, line) }
  claim are_distinct(result)

  var lines: List<List<Interval>> = [[]]
  for at, span in spans {
    // The lines are exactly the timelines of the spans so far.
    invariant every line: List<Interval> {
      lines.has(line) == is_timeline(spans[..at], deadline, line)
    }

    choices = placements(span)
    spec shorter = lines
    lines = extended(lines, choices, deadline)
    proof one_more_span(spans, at, deadline, shorter, choices, lines)
  }

  lines
}

fn extended(
  take lines: List<List<Interval>>,
  choices: [Interval],
  deadline: Int,
) -> List<List<Interval>> {
  proved require are_distinct(lines), are_distinct(choices)
  claim is_extension(old lines, choices, deadline, result)
  claim are_distinct(result)

  var longer = List<List<Interval>>()
  for at, line in take lines {
    invariant is_extension((old lines)[..at], choices, deadline, longer)

    var fitting = choices.filter(next => can_follow(line, next, deadline))
    prove are_distinct(fitting)
    spec all_fitting = fitting
    last = fitting.pop() else continue
    spec before = longer
    for done, next in fitting {
      invariant longer == before + fitting[..done].map(each => line + [each])

      longer.push(line + [next])
    }

    longer.push(line + [last])  // Most lines go on in just one way, and this doesn't copy them.
    proof stays_distinct(before, (old lines)[at], all_fitting, longer)
  }

  longer
}

fn can_follow(line: [Interval], next: Interval, deadline: Int) -> Bool {
  claim result == goes_after(line, next, deadline)

  if line.is_empty() {
    return next.start < deadline and next.minutes() <= minutes_per_day
  }

  line[line.size - 1].end <= next.start and next.end - line[0].start <= minutes_per_day
}

fn placements(span: Span) -> List<Interval> {
  claim are_placements(span, result)
  claim are_distinct(result)

  starts = meanings(span.from)
  ends = meanings(span.to)
  var intervals = List<Interval>()
  for at, start in starts {
    for done, end in ends {
      invariant every interval: Interval {
        intervals.has(interval)
          == ((starts[..at].has(interval.start) and ends.has(interval.end))
            or (interval.start == start and ends[..done].has(interval.end)))
      }

      if start < end { intervals.push(Interval { start, end }) }
    }
  }

  intervals
}

fn meanings(typed: TypedTime) -> List<Time> {
  claim every time: Time { result.has(time) == agrees(typed, time) }
  claim are_distinct(result)

  var times = List<Time>()
  for half in 0..6 {
    time = half * half_day + typed.minute % half_day
    is_right_half = not typed.is_marked or time % minutes_per_day == typed.minute
    if is_right_half and (typed.day is none or typed.day == half / 2) { times.push(time) }
  }

  times
}

fn gaps(intervals: [Interval]) -> List<Interval> {
  claim result == gaps_in(intervals)

  var breaks = List<Interval>()
  for i in 1..intervals.size {
    invariant breaks == gaps_in(intervals[..min(i, intervals.size)])

    start = intervals[i - 1].end
    end = intervals[i].start
    if start < end { breaks.push(Interval { start, end }) }
  }

  breaks
}

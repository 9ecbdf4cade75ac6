// Why extending lines by one span at a time finds each timeline, and nothing else.

part of readings

spec fn goes_after(line: [Interval], next: Interval, deadline: Int) -> Bool {
  if line.size == 0 {
    return next.start < deadline and next.end - next.start <= 1440
  }

  line[line.size - 1].end <= next.start and next.end - line[0].start <= 1440
}

spec fn are_placements(span: Span, choices: [Interval]) -> Bool {
  every interval: Interval {
    choices.has(interval) == (agrees(span.from, interval.start) and agrees(span.to, interval.end))
  }
}

spec fn is_extension(
  lines: [List<Interval>],
  choices: [Interval],
  deadline: Int,
  longer: [List<Interval>],
) -> Bool {
  (every line in longer {
    line.size > 0
      and lines.has(line[..line.size - 1])
      and choices.has(line[line.size - 1])
      and goes_after(line[..line.size - 1], line[line.size - 1], deadline)
  })
    and every line in lines {
      every next in choices {
        if goes_after(line, next, deadline) { longer.has(line + [next]) }
      }
    }
}

proof fn last_span(spans: [Span], at: Int, deadline: Int, line: [Interval]) {
  require 0 <= at < spans.size, line.size == at + 1
  claim is_timeline(spans[..at + 1], deadline, line)
    == (is_timeline(spans[..at], deadline, line[..at])
      and agrees(spans[at].from, line[at].start)
      and agrees(spans[at].to, line[at].end)
      and goes_after(line[..at], line[at], deadline))
}

proof fn one_more_span(
  spans: [Span],
  at: Int,
  deadline: Int,
  lines: [List<Interval>],
  choices: [Interval],
  longer: [List<Interval>],
) {
  require 0 <= at < spans.size
  require every line: List<Interval> { lines.has(line) == is_timeline(spans[..at], deadline, line) }
  require are_placements(spans[at], choices), is_extension(lines, choices, deadline, longer)
  claim every line: List<Interval> {
    longer.has(line) == is_timeline(spans[..at + 1], deadline, line)
  } by {
    if line.size == at + 1 { last_span(spans, at, deadline, line) }
  }
}

spec fn deductions_for(shift: Shift, lunch: UsualLunch, intervals: [Interval]) -> List<Minutes> {
  if shift.deductions.is_empty() { [lunch.due_in(intervals)] } else { shift.deductions }
}

// Whether there's a reading of these intervals for each deduction that leaves some work.
spec fn is_listed(intervals: [Interval], deductions: [Minutes], readings: [Reading]) -> Bool {
  every deducted in deductions {
    if deducted < intervals.sum(interval => interval.end - interval.start) {
      any reading in readings {
        reading.intervals == intervals and reading.deducted == deducted
      }
    }
  }
}

spec fn is_in_order(intervals: [Interval]) -> Bool {
  every i in 1..intervals.size { intervals[i - 1].end <= intervals[i].start }
}

proof fn ends_after_its_minutes(intervals: [Interval]) {
  require is_in_order(intervals)
  claim intervals.sum(interval => interval.end - interval.start) <= (intervals.last()?.end else 0)
  decreases intervals.size

  if intervals.size > 0 { ends_after_its_minutes(intervals[..intervals.size - 1]) }
}

// A line's extensions differ from each other at their end, and from other lines' before it.
proof fn stays_distinct(
  before: [List<Interval>],
  line: List<Interval>,
  nexts: [Interval],
  longer: [List<Interval>],
) {
  require are_distinct(before), are_distinct(nexts)
  require every other in before { other.size > 0 and other[..other.size - 1] != line }
  require longer == before + nexts.map(next => line + [next])
  claim are_distinct(longer)
}

proof fn gaps_fill_the_span(intervals: [Interval]) {
  require is_in_order(intervals)
  claim intervals.sum(each => each.end - each.start)
      + gaps_in(intervals).sum(gap => gap.end - gap.start)
    == (intervals.last()?.end else 0) - (intervals.first()?.start else 0)
  decreases intervals.size

  if intervals.size > 0 { gaps_fill_the_span(intervals[..intervals.size - 1]) }
}

pub proof fn breaks_are_the_gaps(intervals: [Interval]) {
  require is_in_order(intervals)
  claim gaps_in(intervals).is_empty()
    == every i in 1..intervals.size { intervals[i - 1].end == intervals[i].start }
  decreases intervals.size

  if intervals.size > 0 { breaks_are_the_gaps(intervals[..intervals.size - 1]) }
}

// Writes a week out with nothing left to guess.

part proofs/timesheet

import ./clock { Interval, Time, Weekday, half_day, minutes_per_day }
import ./leave { LeaveKind }
import ./lengths { length_text }
import ./limits { Verdict }
import ./questions { quoted }
import ./readings { Reading }
import ./weeks { Day, LeaveTotals, Week }
import ./wording {
  has_line, names_leave, row_of, row_start, says_hours, says_interval, says_intervals, says_leave,
  says_reading, time_in,
}

// Writes a reading as a cell for `today`, such as "10:00pm to Thu 6:00am less 30m, holiday 4h".
// Typed back into that day's cell, it has this reading and no other, whatever the usual day, so
// long as the usual lunch is the one that it was read with.
export fn explicit_cell(reading: Reading, today: Weekday) -> Text {
  claim says_reading(result, today, reading)
  claim has_nothing_to_trim(result)

  leave = reading.leave else return hours_text(reading, today)
  if reading.intervals.is_empty() { return leave_text(leave.kind, leave.minutes) }
  "{hours_text(reading, today)}, {leave_text(leave.kind, leave.minutes)}"
}

fn leave_text(kind: LeaveKind, minutes: Size) -> Text {
  claim says_leave(result, kind, minutes)
  claim names_leave(result) and not result.has(',') and has_nothing_to_trim(result)

  "{kind.label} {length_text(minutes)}"
}

fn hours_text(reading: Reading, today: Weekday) -> Text {
  claim says_hours(result, today, reading)
  claim not names_leave(result) and has_nothing_to_trim(result)

  if reading.intervals.is_empty() { return "off" }

  texts = reading.intervals.map(each => interval_text(each, today))
  spans = texts.join(", ")
  proof joins_intervals(texts, today, reading.intervals)

  // Without its "less 0m", a shift that skips the usual lunch would be read as having had it.
  if reading.deducted == 0 and not reading.skips_lunch { return spans }
  "{spans} less {length_text(reading.deducted)}"
}

fn interval_text(interval: Interval, today: Weekday) -> Text {
  claim is_interval_text(result, today, interval)

  "{time_text(interval.start, today)} to {time_text(interval.end, today)}"
}

fn time_text(time: Time, today: Weekday) -> Text {
  claim is_time_text(result, today, time)

  day = if time < minutes_per_day { "" } else { "{today.plus(time / minutes_per_day).short} " }
  hour = time % half_day / 60
  mark = if time % minutes_per_day < half_day { "am" } else { "pm" }
  "{day}{if hour == 0 { 12 } else { hour }}:{(time % 60).zero_pad(2)}{mark}"
}

// Writes the timesheet, in UTF-8, for a week that `read_week` returned.
export fn write_timesheet(week: Week) -> Text {
  // **What I approve is what's paid,** leave included. What the words mean is claimed by the
  // functions that write them.
  claim every day in week.days {
    if day.chosen is some(reading) {
      cell = explicit_cell(reading, day.weekday)
      has_line(result, row_of(day.weekday.short, length_text(reading.worked), cell))
    }
  }

  // **The words beside my hours are my own day's.**
  claim every day in week.days {
    if day.chosen is some(reading) and typed_text(day) is some(words) {
      cell = explicit_cell(reading, day.weekday)
      has_line(result, row_of(day.weekday.short, length_text(reading.worked), cell) + note(words))
    }
  }

  claim if week.worked is some(total) {
    start = row_start("Week", length_text(total))
    has_line(result, start + "\n") or has_line(result, start + "  ")
  }

  claim result.starts_with("READY FOR APPROVAL\n") == week.questions.is_empty()

  var text = if week.questions.is_empty() {
    "READY FOR APPROVAL\n\n"
  } else {
    "NOT READY FOR APPROVAL\n\n"
  }

  spec heading = text
  for index, day in week.days {
    invariant text.starts_with(heading) and text.ends_with("\n")
    invariant every done in week.days[..index] {
      if done.chosen is some(reading) {
        cell = explicit_cell(reading, done.weekday)
        has_line(text, row_of(done.weekday.short, length_text(reading.worked), cell))
      }
    }

    invariant every done in week.days[..index] {
      if done.chosen is some(reading) and typed_text(done) is some(words) {
        cell = explicit_cell(reading, done.weekday)
        has_line(text, row_of(done.weekday.short, length_text(reading.worked), cell) + note(words))
      }
    }

    text.add(day_text(day))
  }

  text.add("\n")
  total = week.typed_total
  echo = if total.trim().is_empty() { "" } else { "typed total {quoted(total)}" }
  text.add(row("Week", week.worked, echo))
  if week.leave is some(totals) and totals_text(totals) is some(words) { text.add(note(words)) }

  if not week.questions.is_empty() { text.add("\nQuestions\n") }
  for question in week.questions {
    text.add("{(question.day?.short else "Week").pad_end(4)}  {question.text}\n")
  }

  text
}

// Returns none if the week has no leave.
fn totals_text(totals: LeaveTotals) -> Text? {
  kinds = [
    (LeaveKind.sick, totals.sick),
    (LeaveKind.holiday, totals.holiday),
    (LeaveKind.bank_holiday, totals.bank_holiday),
  ]
  texts =
    kinds.filter(((_, minutes)) => minutes > 0).map(((kind, minutes)) => leave_text(kind, minutes))
  if texts.is_empty() { none } else { "plus {texts.join(", ")}" }
}

fn day_text(day: Day) -> Text {
  claim result.ends_with("\n")
  claim if day.chosen is some(reading) {
    cell = explicit_cell(reading, day.weekday)
    result.starts_with(row_of(day.weekday.short, length_text(reading.worked), cell))
  }

  claim if day.chosen is some(reading) and typed_text(day) is some(words) {
    cell = explicit_cell(reading, day.weekday)
    result == row_of(day.weekday.short, length_text(reading.worked), cell) + note(words)
  }

  typed = typed_text(day)
  if day.chosen is some(reading) {
    line = row(day.weekday.short, reading.worked, explicit_cell(reading, day.weekday))
    return if typed is some(echo) { line + note(echo) } else { line }
  }

  left = day.candidates.count(each => each.verdict == :possible)
  var text = row(day.weekday.short, none, typed else "blank")
  for candidate in day.candidates {
    reading = candidate.reading
    cell = "{explicit_cell(reading, day.weekday)} ({length_text(reading.worked)})"
    match objection(candidate.verdict, reading.leave is not none) {
      // A reading that's left alone is only waiting for another answer.
      none => text.add(note(if left == 1 { "on hold: {cell}" } else { "could be {cell}" }))
      some(why) => if left == 0 { text.add(note("not {cell}: {why}")) }
    }
  }

  text
}

// Returns none if nothing was typed.
fn typed_text(day: Day) -> Text? {
  if not day.typed_total.trim().is_empty() {
    return "typed {quoted(day.typed_cell)}, total {quoted(day.typed_total)}"
  }

  if day.typed_cell.trim().is_empty() { none } else { "typed {quoted(day.typed_cell)}" }
}

table objection(verdict: Verdict, has_leave: Bool) -> Str? {
  :possible              | _     => none
  :start_outside_limits  | _     => "the start is outside the limits"
  :span_too_long         | _     => "too long from start to end"
  :break_outside_limits  | _     => "the break is outside the limits"
  :worked_outside_limits | false => "the time worked is outside the limits"
  :worked_outside_limits | true  => "the work and leave together are outside the limits"
  :day_total_differs     | _     => "the day's total differs"
  :clashes_with_week     | _     => "it doesn't fit the rest of the week"
}

fn row(label: Str, worked: Size?, details: Str) -> Text {
  claim result.ends_with("\n")
  claim if worked is some(minutes) {
    (if details.is_empty() { result == row_start(label, length_text(minutes)) + "\n" })
      and (if has_nothing_to_trim(details) {
        result == row_of(label, length_text(minutes), details)
      })
  }

  length = worked.map(minutes => length_text(minutes)) else "?"
  "{label.pad_end(4)}  {length.pad_start(7)}  {details}".trim_end() + "\n"
}

// A line that goes under a row's details.
fn note(details: Str) -> Text { "{" ".repeat(15)}{details}\n" }

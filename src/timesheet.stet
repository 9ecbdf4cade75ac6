// Writes a week out with nothing left to guess.

part proofs/timesheet

import ./clock { Interval, Time, Weekday, half_day, minutes_per_day }
import ./lengths { length_text }
import ./limits { Verdict }
import ./questions { quoted }
import ./readings { Reading }
import ./sheets { Entry, Sheet }
import ./weeks { Day, Week }
import ./wording {
  length_in, minute_of_day_in, says_interval, says_intervals, says_reading, time_in,
}

// Writes a reading as a cell for `today`, such as "10:00pm to Thu 6:00am less 30m". Typed back into
// that day's cell, it has this reading and no other.
export fn explicit_cell(reading: Reading, today: Weekday) -> Text {
  claim says_reading(result, today, reading)

  if reading.intervals.is_empty() { return "off" }

  texts = reading.intervals.map(each => interval_text(each, today))
  spans = texts.join(", ")
  proof joins_intervals(texts, today, reading.intervals)
  if reading.deducted == 0 { return spans }

  length = length_text(reading.deducted)
  proof adds_a_break(spans, length, today, reading)
  "{spans} less {length}"
}

fn interval_text(interval: Interval, today: Weekday) -> Text {
  claim is_interval_text(result, today, interval)

  start = time_text(interval.start, today)
  end = time_text(interval.end, today)
  proof joins_times(start, end, today, interval)
  "{start} to {end}"
}

fn time_text(time: Time, today: Weekday) -> Text {
  claim is_time_text(result, today, time)

  day = if time < minutes_per_day { "" } else { "{today.plus(time / minutes_per_day).short} " }
  hour = time % half_day / 60
  mark = if time % minutes_per_day < half_day { "am" } else { "pm" }
  "{day}{if hour == 0 { 12 } else { hour }}:{(time % 60).zero_pad(2)}{mark}"
}

// Writes the timesheet, in UTF-8, for a sheet and what `read_week` returned for it.
export fn write_timesheet(sheet: Sheet, week: Week) -> Text {
  var text = if week.questions.is_empty() {
    "READY FOR APPROVAL\n\n"
  } else {
    "NOT READY FOR APPROVAL\n\n"
  }

  for index, day in week.days { text.add(day_text(day, sheet.entries[index])) }

  text.add("\n")
  text.add(
    row(
      "Week",
      week.worked,
      if sheet.total.trim().is_empty() { "" } else { "typed total {quoted(sheet.total)}" },
    )
  )

  if not week.questions.is_empty() { text.add("\nQuestions\n") }
  for question in week.questions {
    text.add("{(question.day?.short else "Week").pad_end(4)}  {question.text}\n")
  }

  text
}

fn day_text(day: Day, entry: Entry) -> Text {
  typed = typed_text(entry)
  if day.chosen is some(reading) {
    line = row(day.weekday.short, reading.worked, explicit_cell(reading, day.weekday))
    return if typed is some(echo) { line + note(echo) } else { line }
  }

  left = day.candidates.count(each => each.verdict == :possible)
  var text = row(day.weekday.short, none, typed else "blank")
  for candidate in day.candidates {
    reading = candidate.reading
    cell = "{explicit_cell(reading, day.weekday)} ({length_text(reading.worked)})"
    match objection(candidate.verdict) {
      // A reading that's left alone is only waiting for another answer.
      none => text.add(note(if left == 1 { "on hold: {cell}" } else { "could be {cell}" }))
      some(why) => if left == 0 { text.add(note("not {cell}: {why}")) }
    }
  }

  text
}

// Returns none if nothing was typed.
fn typed_text(entry: Entry) -> Text? {
  if not entry.total.trim().is_empty() {
    return "typed {quoted(entry.cell)}, total {quoted(entry.total)}"
  }

  if entry.cell.trim().is_empty() { none } else { "typed {quoted(entry.cell)}" }
}

table objection(verdict: Verdict) -> Str? {
  :possible              => none
  :start_outside_limits  => "the start is outside the limits"
  :span_too_long         => "too long from start to end"
  :break_outside_limits  => "the break is outside the limits"
  :worked_outside_limits => "the time worked is outside the limits"
  :day_total_differs     => "the day's total differs"
  :clashes_with_week     => "it doesn't fit the rest of the week"
}

fn row(label: Str, worked: Size?, details: Str) -> Text {
  length = worked.map(minutes => length_text(minutes)) else "?"
  "{label.pad_end(4)}  {length.pad_start(7)}  {details}".trim_end() + "\n"
}

// A line that goes under a row's details.
fn note(details: Str) -> Text { "{" ".repeat(15)}{details}\n" }

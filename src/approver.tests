// Reads a timesheet as the person who approves it would. It calls none of the library's parsers,
// and panics at anything that isn't spelled out in full.

import ./hours { Hours, Taken }
import ./spellings { day_name, leave_names }

// A day's row, or the week's. `worked` is none for a "?", and `notes` are the lines under it.
pub data Row { label: Text, worked: Int?, details: Text, notes: List<Text> = [] }

fn number_in(digits: Str) -> Int { digits.to_int() else panic("not a number: {digits}") }

pub fn minutes_in(length: Str) -> Int {
  (hours, some(rest)) =
    length.cut('h') else return number_in(length.strip_suffix("m") else panic("no unit: {length}"))

  number_in(hours) * 60 + if rest.is_empty() { 0 } else { minutes_in(rest) }
}

fn time_in(text: Str, weekday: Int) -> Int {
  for later in 1..3 {
    if text.strip_prefix("{day_name(weekday + later)} ") is some(rest) {
      return later * 1440 + minute_of_day_in(rest)
    }
  }

  minute_of_day_in(text)
}

fn minute_of_day_in(text: Str) -> Int {
  (hour, some(rest)) = text.cut(':') else panic("not a time: {text}")
  is_whole = 1 <= number_in(hour) <= 12 and rest.size == 4 and number_in(rest[..2]) < 60
  if not is_whole or rest[2..] is not "am" | "pm" { panic("not a time: {text}") }
  number_in(hour) % 12 * 60 + number_in(rest[..2]) + if rest[2..] == "pm" { 720 } else { 0 }
}

// Reads "sick 7h30m".
pub fn leave_in(text: Str) -> Taken? {
  (name, length) = text.cut_last(' ')
  kind = try leave_names().find_where(names => names[0] == name)
  Taken { kind, minutes: minutes_in(try length) }
}

// `weekday` counts from a Monday.
pub fn hours_in(cell: Str, weekday: Int) -> Hours {
  if leave_in(cell) is some(leave) { return Hours { leave } }
  if cell.cut_last(',') is (before, some(last)) and leave_in(last.trim()) is some(leave) {
    return Hours { ..work_in(before, weekday), leave }
  }

  work_in(cell, weekday)
}

fn work_in(cell: Str, weekday: Int) -> Hours {
  var hours = Hours {}
  if cell == "off" { return hours }

  (spans, less) = cell.cut_text(" less ")
  if less is some(length) { hours.deducted = minutes_in(length) }
  for span in spans.split_text(", ") {
    (start, some(end)) = span.cut_text(" to ") else panic("not an interval: {span}")
    hours.times.extend([time_in(start, weekday), time_in(end, weekday)])
  }

  hours
}

// Returns the rows that come between the heading and any questions.
pub fn rows_in(timesheet: Str) -> List<Row> {
  var rows = List<Row>()
  for line in timesheet.cut_text("\nQuestions\n").0.lines()[1..] {
    if line.is_empty() { continue }
    if line.starts_with(" ") {
      rows[rows.size - 1].notes.push(line.trim())
      continue
    }

    (label, some(rest)) = line.cut(' ') else panic("not a row: {line}")
    (length, details) = rest.trim().cut(' ')
    worked: Int? = if length == "?" { none } else { minutes_in(length) }
    rows.push(Row { label, worked, details: (details else "").trim() })
  }

  rows
}

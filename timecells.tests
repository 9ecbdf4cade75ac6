// Tests of whole weeks. Most take a made-up week (src/made_up.tests), and compare what comes back
// with the slow model (src/model.tests) or with what an approver reads (src/approver.tests).

import random
import ./src/approver { hours_in, leave_in, minutes_in, rows_in }
import ./src/hours { Hours, Taken, hours_of }
import ./src/made_up {
  TrueDay, TrueWeek, TypedShift, pick, random_rules, random_shift, random_week, usual_lunch_of,
}
import ./src/model { solutions }
import ./src/samples { anything, office, office_with_lunch, sheet_of }
import ./src/spellings {
  day_name, four_digit_spellings, total_spellings, twenty_four_hour_spellings,
}
import ./src/timesheet { explicit_cell, write_timesheet }
import ./src/weeks { read_week }

// Reads the week, with these lines for its days.
fn TrueWeek.read_with(self, lines: [Text]) -> Week {
  read_week(sheet_of(lines.map(line => line[..]), @total, Weekday.all[@first_day]), @rules)
}

fn TrueWeek.read(self) -> Week { @read_with(@lines()) }

// The minutes of sickness, of holiday and of bank holiday.
fn leave_by_kind(days: [Hours]) -> List<Int> {
  var totals = List.filled(3, 0)
  for day in days {
    if day.leave is some(taken) { totals[taken.kind] += taken.minutes }
  }

  totals
}

fn compare_with_model(truth: TrueWeek) {
  week = truth.read()
  fitting = solutions(truth)
  for index, day in week.days {
    expect day.weekday.short == day_name(truth.first_day + index)
    meanings = Set.of(fitting.map(each => each[index]))
    if day.chosen is some(reading) {
      expect meanings.keys() == [hours_of(reading)]
      expect reading.worked == hours_of(reading).minutes()
    } else {
      expect meanings.size != 1
    }

    left = day.candidates.filter(each => each.verdict == :possible)
    if not fitting.is_empty() {
      expect Set.of(left.map(each => hours_of(each.reading))) == meanings
    }
  }

  // In a week that can be read, each open day is asked about, unless it repeats another.
  if not fitting.is_empty() {
    var open = List<Weekday>()
    for index, day in week.days {
      if day.chosen is none and truth.days[index].repeats is none { open.push(day.weekday) }
    }

    expect week.questions.map(question => (question.day, question.topic))
      == open.map(weekday => (some(weekday), Topic.several_readings))
  }

  expect week.questions.is_empty() == (fitting.size == 1)
  expect week.worked.map(minutes => Int(minutes))
    == if fitting.size == 1 { fitting[0].sum(worked => worked.minutes()) } else { none }
  expect (week.leave is not none) == (fitting.size == 1)
  if week.leave is some(totals) {
    expect leave_by_kind(fitting[0]) == [Int(totals.sick), totals.holiday, totals.bank_holiday]
  }
}

test "a day is chosen exactly when all the weeks that fit agree on it" (seed: u32) {
  var rng = random.new(seed)
  for _ in 0..10 { compare_with_model(random_week(edit rng)) }
}

// Few of the made-up shifts are over 12 hours, or are called something that they can't be.
test "each kind of shift leaves just the hours that it describes" {
  kind = each("", "days", "nights", "overnight")
  rules = each(office, office_with_lunch, anything)
  for from in 1..=12 {
    for to in 1..=12 {
      worked = Hours { times: [from * 60, to * 60] }
      shift = TypedShift { worked, weekday: 0, times: ["{from}", "{to}"], kind }
      var days = List.filled_by(7, weekday => TrueDay { shift: TypedShift { weekday } })
      days[0] = TrueDay { shift }
      compare_with_model(TrueWeek { first_day: 0, days, total: "", rules })
    }
  }
}

// A generator that made only impossible weeks would leave `compare_with_model` little to compare.
test "the made-up weeks are often settled, often open, and often impossible" {
  var rng = random.new(1)
  var without_leave = [0; 3], with_leave = [0; 3], with_lunch = [0; 3]
  for _ in 0..400 {
    truth = random_week(edit rng)
    has_leave = truth.days.any(day => day.shift.worked.leave is not none)
    edit counts = if has_leave { with_leave } else { without_leave }
    outcome = min(solutions(truth).size, 2)
    counts[outcome] += 1
    if truth.days.any(day => day.shift.less.is_empty() and day.shift.worked.deducted > 0) {
      with_lunch[outcome] += 1
    }
  }

  expect without_leave.all(count => count >= 30) and with_leave.all(count => count >= 30)
  expect with_lunch.all(count => count >= 15)
}

test "what was typed on the 24-hour clock is never moved by twelve hours" (seed: u32) {
  var rng = random.new(seed)
  for _ in 0..20 {
    times = random_shift(edit rng, 0).worked.times

    // Hours that are all from 1000 to 1259 don't show which clock they're on.
    if times.all(time => 10 <= time / 60 % 24 <= 12) { continue }

    // An hour over 12 shows it without any leading zero.
    needs_zeros = times.all(time => time / 60 % 24 <= 12)
    typed = times.map(
      time => pick(
        edit rng,
        if needs_zeros { four_digit_spellings(time) } else { twenty_four_hour_spellings(time) },
      )
    )

    spans = typed.chunks(2).map(pair => pair.join("-")).join(", ")
    kind = pick(edit rng, ["", "days", "nights", "overnight"])
    total = pick(edit rng, total_spellings(Hours { times }.minutes() + rng.below(2) * 720))
    line = "{spans} {kind} = {pick(edit rng, ["", total])}"
    rules = random_rules(edit rng)
    day = read_week(sheet_of([line]), rules).days[0]
    lunch = usual_lunch_of(TypedShift { weekday: 0 }, times, rules)
    expect kind == "overnight" or day.candidates.is_empty() == (lunch >= Hours { times }.minutes())
    for each in day.candidates {
      expect hours_of(each.reading).times.map(time => time % 1440) == times.map(time => time % 1440)
    }
  }
}

fn readings_in(truth: TrueWeek) -> List<List<Reading>> {
  truth.read().days.map(day => day.candidates.map(each => each.reading))
}

test "no total changes a day's readings, or what's taken off them" (seed: u32) {
  var rng = random.new(seed)
  truth = random_week(edit rng)
  without_totals = TrueWeek {
    ..truth,
    total: "",
    days: truth.days.map(day => TrueDay { ..day, total: "" }),
  }

  expect readings_in(truth) == readings_in(without_totals)
}

fn compare_with_timesheet(truth: TrueWeek) {
  week = truth.read()
  timesheet = write_timesheet(week)
  rows = rows_in(timesheet)
  expect rows.size == 8 and rows[7].label == "Week"
  expect rows[7].worked == week.worked.map(minutes => Int(minutes))
  for index, day in week.days {
    row = rows[index]
    weekday = truth.first_day + index
    expect row.label == day_name(weekday)
    expect row.worked == day.chosen.map(reading => Int(reading.worked))
    if day.chosen is some(reading) {
      expect hours_in(row.details, weekday) == hours_of(reading)
      continue
    }

    // A day that isn't chosen offers just the readings that are left, each with its own length.
    offered = row.notes.filter(note => not note.starts_with("not ")).map(note => {
      (cell, length) = note.trim_prefix("could be ").trim_prefix("on hold: ").cut_text(" (")
      (hours_in(cell, weekday), minutes_in((length else "").trim_suffix(")")))
    })

    left = day.candidates.filter(each => each.verdict == :possible)
    expect offered == left.map(each => (hours_of(each.reading), Int(each.reading.worked)))
  }

  // A settled week's last line has all the leave that its days have.
  paid = leave_by_kind(week.days.filter_map(day => day.chosen.map(reading => hours_of(reading))))
  kinds = List
    .filled_by(3, kind => Taken { kind, minutes: paid[kind] })
    .filter(taken => taken.minutes > 0)
  if week.worked is none or kinds.is_empty() {
    expect rows[7].notes.is_empty()
  } else {
    expect rows[7].notes.size == 1 and rows[7].notes[0].starts_with("plus ")
    expect rows[7].notes[0][5..].split_text(", ").map(text => leave_in(text))
      == kinds.map(taken => some(taken))
  }

  for question in week.questions { expect timesheet.contains("  {question.text}\n") }
  expect timesheet.starts_with("READY") == (week.worked is not none)
}

test "the timesheet's rows say just what was chosen" (seed: u32) {
  var rng = random.new(seed)
  for _ in 0..10 { compare_with_timesheet(random_week(edit rng)) }
}

// What a timesheet should show of one of `TrueWeek.lines`.
fn echo_of(line: Str) -> Text {
  (cell, total) = line.cut('=')
  echo = "typed \"{cell.trim()}\""
  if (total else "").is_blank() { echo } else { "{echo}, total \"{(total else "").trim()}\"" }
}

test "each timesheet of a payroll shows the words that its own hours were read from" (seed: u32) {
  var rng = random.new(seed)
  payroll = List.filled_by(3, _ => random_week(edit rng))
  weeks = payroll.map(truth => truth.read())

  for person, truth in payroll {
    rows = rows_in(write_timesheet(weeks[person]))
    for index, line in truth.lines() {
      row = rows[index]
      expect (if row.worked is none { [row.details] } else { row.notes }) == [echo_of(line)]
    }

    expect rows[7].details
      == if truth.total.is_empty() { "" } else { "typed total \"{truth.total}\"" }
  }
}

// Answers for one open day after another, with any of the readings that are left.
fn answer_until_settled(edit rng: random.Rng, truth: TrueWeek) {
  var lines = truth.lines(), answers = List<Reading>()
  for index in 0..=7 {
    week = truth.read_with(lines)
    if index == 7 {
      expect week.questions.is_empty()
      expect week.days.filter_map(day => day.chosen) == answers
      return
    }

    day = week.days[index]
    answer = pick(edit rng, day.candidates.filter(each => each.verdict == :possible)).reading
    lines[index] = "{explicit_cell(answer, day.weekday)} = {truth.days[index].total}"
    answers.push(answer)
  }
}

test "a week that has a reading is settled by typing explicit cells back into it" (seed: u32) {
  var rng = random.new(seed)
  loop {
    truth = random_week(edit rng)
    if not solutions(truth).is_empty() { return answer_until_settled(edit rng, truth) }
  }
}

// The days that are asked about repeating leave from a different usual day.
fn asked_about_usual_day(week: Week) -> List<Weekday?> {
  week.questions.filter(question => question.topic == :usual_day_differs).map(each => each.day)
}

test "answering for a day's own hours or leave leaves each question about repeating it" (
  seed: u32,
) {
  var rng = random.new(seed)
  for _ in 0..10 {
    truth = random_week(edit rng)
    week = truth.read()
    for index, day in week.days {
      if truth.days[index].repeats is not none or day.candidates.is_empty() { continue }
      var lines = truth.lines()
      lines[index] = explicit_cell(pick(edit rng, day.candidates).reading, day.weekday)
      expect asked_about_usual_day(truth.read_with(lines)) == asked_about_usual_day(week)
    }
  }
}

const odd_lines: [Str; 20] = [
  "",
  "off",
  "9-5",
  "9-5",
  "7-8",
  "7-8 = 1",
  "10-6 nights",
  "ditto",
  "ditto",
  "ditto = 13",
  "same as Mon",
  "as Wed = 8",
  "= 0",
  "9-5 = ?",
  "maternity",
  "9am-5pm less 9h",
  "sick",
  "hol 7.30 hrs",
  "BH 0h",
  "7-8, sick rest of day",
]

test "a week is either settled or has a question" (seed: u32) {
  var rng = random.new(seed)
  for count in 0..=7 {
    lines = List.filled_by(count, _ => odd_lines[rng.below(20)])
    sheet = sheet_of(lines, ["", "", "", "8", "26", "?"][rng.below(6)])
    week = read_week(sheet, office)
    is_settled = week.days.all(day => day.chosen is not none)
    expect week.questions.is_empty() == is_settled and (week.worked is not none) == is_settled
    expect write_timesheet(week).starts_with("READY") == is_settled
  }
}

test "any bytes at all get an answer" (cell: [u8], day_total: [u8], total: [u8]) {
  sheet = Sheet { first_day: :friday, entries: [Entry { cell, total: day_total }; 7], total }
  week = read_week(sheet, office)
  expect write_timesheet(week).starts_with("READY") == (week.worked is not none)
}

// Tests of whole weeks. Each makes up the hours that someone really worked, types them carelessly,
// and compares what comes back with a slow model that calls nothing of the library's.

import random
import ./src/approver { hours_in, leave_in, minutes_in, rows_in }
import ./src/hours { Hours, Taken, hours_of, totals_of }
import ./src/samples { anything, office, office_with_lunch, sheet_of }
import ./src/spellings {
  break_spellings, day_name, four_digit_spellings, leave_length_spellings, leave_names,
  marked_spellings, total_spellings, twenty_four_hour_spellings, unmarked_spellings,
}
import ./src/timesheet { explicit_cell, write_timesheet }
import ./src/weeks { read_week }

// Some hours, and the words that were typed for them. `weekday` counts from a Monday.
data TypedShift {
  worked: Hours = Hours {},
  weekday: Int,
  times: List<Text> = [],
  kind: Text = "",
  less: Text = "",
  // The words for having worked through, such as "no lunch".
  no_break: Text = "",
  // The leave's amount, and all that was typed for the leave before the hours or after them.
  amount: Text = "",
  before: Text = "",
  after: Text = "",
}

data TrueDay { shift: TypedShift, repeats: Int? = none, total: Text = "" }
data TrueWeek { first_day: Int, days: List<TrueDay>, total: Text, rules: Limits }

fn pick<T: Copy + Owned>(edit rng: random.Rng, choices: [T]) -> T {
  choices[rng.below(choices.size)]
}

fn with_day_name(texts: [Text], time: Int, weekday: Int) -> List<Text> {
  texts.map(text => "{day_name(weekday + time / 1440)} {text}")
}

// How someone types the times of one shift.
type Habit = careless | careful | twenty_four_hour

fn random_spelling(edit rng: random.Rng, time: Int, weekday: Int, habit: Habit) -> Text {
  is_careful = habit != :careless
  if is_careful and time == 1440 and rng.below(2) == 0 { return "24:00" }
  texts = if habit == :twenty_four_hour {
    twenty_four_hour_spellings(time)
  } else if is_careful and rng.below(2) == 0 {
    marked_spellings(time)
  } else {
    unmarked_spellings(time)
  }

  pick(
    edit rng,
    if is_careful and rng.below(4) == 0 { with_day_name(texts, time, weekday) } else { texts },
  )
}

// Each of these has a spelling that's also some other length's.
const common_breaks = [1, 18, 20, 30, 60, 69, 75, 90, 100]

fn random_shift(edit rng: random.Rng, weekday: Int) -> TypedShift {
  var times: List<Int> = [(10 + rng.below(44)) * 30]
  for _ in 0..1 + 2 * rng.below(2) {
    longest = if times.size == 1 and rng.below(2) == 0 { 26 } else { 4 }
    times.push(times[times.size - 1] + 30 * (1 + rng.below(longest)))
  }

  if rng.below(3) == 0 {
    for edit time in times { time += rng.below(30) }
  }

  if times.size == 4 and rng.below(4) == 0 { times[2] = times[1] }

  habit = pick(edit rng, [Habit.careless, :careless, :careful, :careful, :twenty_four_hour])
  var shift = TypedShift { worked: Hours { times }, weekday }
  for time in times {
    shift.times.push(random_spelling(edit rng, time, weekday, habit))
  }

  if times[0] >= 24 * 60 and rng.below(4) == 0 {
    shift.times[0] = pick(edit rng, with_day_name(marked_spellings(times[0]), times[0], weekday))
  } else if times[0] >= 24 * 60 or (times[0] >= 16 * 60 and rng.below(2) == 0) {
    is_overnight = times[times.size - 1] > 24 * 60 and rng.below(2) == 0
    shift.kind = if is_overnight { "overnight" } else { "nights" }
  } else if times[0] < 16 * 60 and rng.below(4) == 0 {
    shift.kind = "days"
  }

  deducted = pick(edit rng, common_breaks)
  if rng.below(2) == 0 and deducted < shift.worked.minutes() {
    shift.worked.deducted = deducted
    shift.less = pick(edit rng, break_spellings(deducted))
  } else if rng.below(4) == 0 {
    shift.no_break = pick(edit rng, ["no lunch", "no break", "less 0"])
  }

  shift
}

// The usual lunch that comes off these times, if they were typed as this shift was.
fn usual_lunch_of(shift: TypedShift, times: [Int], rules: Limits) -> Int {
  if not shift.less.is_empty() or not shift.no_break.is_empty() { return 0 }
  present = Hours { times }.minutes()
  has_gap = present < times[times.size - 1] - times[0]
  if has_gap or present <= rules.usual_lunch.for_shifts_over {
    0
  } else {
    rules.usual_lunch.minutes
  }
}

// Adds leave to a shift or to a day off, unless the amount that it picks comes to nothing.
fn add_random_leave(edit rng: random.Rng, edit shift: TypedShift, rules: Limits) {
  usual = rules.usual_days[shift.weekday % 7]
  has_hours = not shift.times.is_empty()
  length = pick(edit rng, [18, 30, 120, 225, 360, 438, 450, 720])
  (amount, minutes): (Text, Int) = match rng.below(4) {
    0 => (pick(edit rng, ["half day", "1/2 day"]), usual / 2)
    1 if has_hours => ("rest of day", usual - shift.worked.minutes())
    1 => ("", usual)
    else => (pick(edit rng, leave_length_spellings(length)), length)
  }

  if minutes <= 0 { return }
  kind = rng.below(3)
  shift.worked.leave = Taken { kind, minutes }
  shift.amount = amount

  name = pick(edit rng, leave_names()[kind])
  words = pick(edit rng, ["{name} {amount}", "{amount} {name}"])
  between = if has_hours { pick(edit rng, [", ", " and ", " & ", " + ", " then "]) } else { "" }
  if rng.below(2) == 0 { shift.before = words + between } else { shift.after = between + words }
}

fn random_rules(edit rng: random.Rng) -> Limits {
  shortest_break = pick(edit rng, [1, 1, 5])
  Limits {
    ..office,
    unmarked_start: Bounds { least: 5 * 60, most: (17 + rng.below(7)) * 60 + 59 },
    longest_span: pick(edit rng, [14, 15, 16, 17, 24]) * 60,
    worked: Bounds { least: 10, most: 16 * 60 },
    deducted: Bounds { least: shortest_break, most: 2 * 60 },
    shortest_rest: rng.below(9) * 60,
    usual_days: [
      450,
      450,
      450,
      450,
      pick(edit rng, [450, 300, 445]),
      pick(edit rng, [450, 0]),
      450,
    ],
    usual_lunch: UsualLunch {
      minutes: pick(edit rng, [0, 0, 0, 30, 30, 60, shortest_break]),
      for_shifts_over: pick(edit rng, [0, 2, 4, 6]) * 60,
    },
  }
}

fn random_week(edit rng: random.Rng) -> TrueWeek {
  first_day = rng.below(7)
  rules = random_rules(edit rng)
  has_leave = rng.below(2) == 0
  var days = List<TrueDay>()
  for day in 0..7 {
    source = rng.below(7)
    var next = if source < day and rng.below(2) == 0 {
      TrueDay { shift: days[source].shift, repeats: source }
    } else if rng.below(2) == 0 {
      var shift = random_shift(edit rng, first_day + day)
      lunch = usual_lunch_of(shift, shift.worked.times, rules)
      if lunch < shift.worked.minutes() { shift.worked.deducted += lunch }
      TrueDay { shift }
    } else {
      TrueDay { shift: TypedShift { weekday: first_day + day } }
    }

    if has_leave and next.repeats is none and rng.below(2) == 0 {
      add_random_leave(edit rng, edit next.shift, rules)
    }

    if rng.below(4) == 0 {
      next.total = pick(edit rng, total_spellings(pick(edit rng, totals_of([next.shift.worked]))))
    }

    days.push(next)
  }

  true_total = pick(edit rng, totals_of(days.map(day => day.shift.worked)))
  total: Text = match rng.below(6) {
    0 | 1 => ""
    2 => pick(edit rng, total_spellings(true_total + pick(edit rng, [1, 12, 720, 720])))
    else => pick(edit rng, total_spellings(true_total))
  }

  TrueWeek { first_day, days, total, rules }
}

fn TrueWeek.lines(self) -> List<Text> {
  List.filled_by(7, index => {
    day = @days[index]
    var cell = ""
    for i, time in day.shift.times {
      cell.add(if i == 0 { "" } else if i % 2 == 1 { "-" } else { ", " })
      cell.add(time)
    }

    cell.add(" {day.shift.kind}")
    if not day.shift.less.is_empty() { cell.add(" less {day.shift.less}") }
    if not day.shift.no_break.is_empty() { cell.add(" {day.shift.no_break}") }
    cell = day.shift.before + cell + day.shift.after
    if cell.is_blank() { cell = "off" }
    if day.repeats is some(source) {
      is_ditto = source == index - 1 and index % 2 == 0
      cell = if is_ditto { "ditto" } else { "same as {day_name(@first_day + source)}" }
    }

    "{cell} = {day.total}"
  })
}

// Reads the week, with these lines for its days.
fn TrueWeek.read_with(self, lines: [Text]) -> Week {
  read_week(sheet_of(lines.map(line => line[..]), @total, Weekday.all[@first_day]), @rules)
}

fn TrueWeek.read(self) -> Week { @read_with(@lines()) }

// Whether `typed` is one of these spellings of `time`, with or without its day's name.
fn is_among(typed: Str, texts: [Text], time: Int, weekday: Int) -> Bool {
  texts.has(typed) or with_day_name(texts, time, weekday).has(typed)
}

fn could_be_unmarked(typed: Str, time: Int, weekday: Int) -> Bool {
  is_among(typed, unmarked_spellings(time), time, weekday)
}

fn could_be_typed(typed: Str, time: Int, weekday: Int) -> Bool {
  texts = unmarked_spellings(time) + marked_spellings(time)
  is_among(typed, texts, time, weekday) or (typed == "24:00" and time == 1440)
}

// The hours of the times that were typed in a way that only the 24-hour clock explains.
fn telling_hours(shift: TypedShift) -> List<Int> {
  var hours = List<Int>()
  for i, typed in shift.times {
    time = shift.worked.times[i]
    if typed == "24:00" {
      hours.push(24)
    } else if is_among(typed, twenty_four_hour_spellings(time), time, shift.weekday)
        and not could_be_unmarked(typed, time, shift.weekday) {
      hours.push(time / 60 % 24)
    }
  }

  hours
}

// Whether this shift's cell shows that `typed` is `time` on the 24-hour clock.
fn is_on_24_hour_clock(shift: TypedShift, typed: Str, time: Int) -> Bool {
  hours = telling_hours(shift)
  if hours.is_empty() { return false }
  texts = if hours.any(hour => hour > 12) {
    twenty_four_hour_spellings(time)
  } else {
    four_digit_spellings(time)
  }

  is_among(typed, texts, time, shift.weekday)
}

fn could_be_total(typed: Str, totals: [Int]) -> Bool {
  typed.is_empty() or totals.any(minutes => total_spellings(minutes).has(typed))
}

fn can_start_at(shift: TypedShift, start: Int, rules: Limits) -> Bool {
  first = shift.times[0]
  names_its_day = first == "24:00" or first.starts_with(day_name(shift.weekday + start / 1440))
  is_night = shift.kind is "nights" | "overnight"
  if start >= if names_its_day or is_night { 36 * 60 } else { 24 * 60 } { return false }

  if shift.kind == "days" {
    return rules.day_start.least <= start <= rules.day_start.most
  }

  if is_night {
    return rules.night_start.least <= start <= rules.night_start.most
  }

  for i, typed in shift.times {
    if not could_be_unmarked(typed, shift.worked.times[i], shift.weekday) { return true }
  }

  rules.unmarked_start.least <= start <= rules.unmarked_start.most
}

// All the hours that could have been typed in this way, and that the limits on a shift allow.
fn hours_like(shift: TypedShift, rules: Limits) -> List<Hours> {
  if shift.times.is_empty() { return [shift.worked] }

  var lines: List<List<Int>> = [[]]
  for i, typed in shift.times {
    var times = List
      .filled_by(6, half => shift.worked.times[i] % 720 + half * 720)
      .filter(time => could_be_typed(typed, time, shift.weekday))
    on_24_hour_clock = times.filter(time => is_on_24_hour_clock(shift, typed, time))
    if not on_24_hour_clock.is_empty() { times = on_24_hour_clock }
    lines = lines
      .flat_map(line => times.map(time => line + [time]))
      .filter(line => i == 0 or line[i] >= line[i - 1] + i % 2)
  }

  var breaks: List<Int> = if shift.less.is_empty() { [0] } else { [] }
  if not shift.less.is_empty() {
    for minutes in rules.deducted.least..=rules.deducted.most {
      if break_spellings(minutes).has(shift.less) { breaks.push(minutes) }
    }
  }

  hours = lines.flat_map(times => {
    breaks.map(typed => Hours { times, deducted: typed + usual_lunch_of(shift, times, rules) })
  })

  hours.filter(worked => {
    can_start_at(shift, worked.times[0], rules)
      and (worked.deducted == 0 or rules.deducted.least <= worked.deducted <= rules.deducted.most)
      and (shift.kind != "overnight" or worked.times[shift.times.size - 1] > 24 * 60)
      and worked.times[shift.times.size - 1] - worked.times[0] <= rules.longest_span
      and worked.minutes() > 0
  })
}

// Adds each leave that could have been typed in this way. `weekday` is the day's own, which for a
// repeat isn't the one that the shift was typed on.
fn leave_like(shift: TypedShift, hours: [Hours], weekday: Int, rules: Limits) -> List<Hours> {
  taken = shift.worked.leave else return hours
  has_less = not shift.less.is_empty() or shift.no_break == "less 0"
  if has_less and shift.after.words().first() is some("and" | "&") { return [] }

  usual = rules.usual_days[shift.weekday % 7]
  is_length = shift.amount is not "" | "half day" | "1/2 day" | "rest of day"
  if rules.usual_days[weekday % 7] != usual { return [] }

  // Two lengths that look alike have the same hours.
  lengths = List
    .filled_by(60, past => taken.minutes / 60 * 60 + past)
    .filter(minutes => is_length and leave_length_spellings(minutes).has(shift.amount))
  hours.flat_map(worked => {
    List
      .filled_by(1440, minutes => minutes + 1)
      .filter(minutes => match shift.amount {
        "" => minutes == usual
        "half day" | "1/2 day" => minutes + minutes == usual
        "rest of day" => worked.minutes() + minutes == usual
        else => lengths.has(minutes)
      })
      .map(minutes => Hours { ..worked, leave: Taken { ..taken, minutes } })
  })
}

// All that could have been typed in this way, and that the day's own limits and total allow.
fn lookalikes(day: TrueDay, weekday: Int, rules: Limits) -> List<Hours> {
  leave_like(day.shift, hours_like(day.shift, rules), weekday, rules).filter(worked => {
    (worked == Hours {} or rules.worked.least <= worked.with_leave() <= rules.worked.most)
      and could_be_total(day.total, totals_of([worked]))
  })
}

fn solutions(truth: TrueWeek) -> List<List<Hours>> {
  var found: List<List<Hours>> = [[]]
  for index, day in truth.days {
    choices = lookalikes(day, truth.first_day + index, truth.rules)
    found = found.flat_map(week => choices.map(choice => week + [choice])).filter(week => {
      if day.repeats is some(source) and week[source] != week[index] { return false }
      start = week[index].times.first() else return true
      for earlier in 0..index {
        end = week[earlier].times.last() else continue
        if (index - earlier) * 1440 + start - end < truth.rules.shortest_rest { return false }
      }

      true
    })
  }

  sums = Set.of(found.map(week => totals_of(week)))
  agreeing = sums.filter(sum => could_be_total(truth.total, sum))
  found.filter(week => agreeing.has(totals_of(week)))
}

// The minutes of sickness, of holiday and of bank holiday.
fn leave_by_kind(days: [Hours]) -> List<Int> {
  var totals = List.filled(3, 0)
  for day in days {
    if day.leave is some(taken) { totals[taken.kind] += taken.minutes }
  }

  totals
}

fn compare_with_model(truth: TrueWeek) {
  week = truth.read()
  fitting = solutions(truth)
  for index, day in week.days {
    expect day.weekday.short == day_name(truth.first_day + index)
    meanings = Set.of(fitting.map(each => each[index]))
    if day.chosen is some(reading) {
      expect meanings.keys() == [hours_of(reading)]
      expect reading.worked == hours_of(reading).minutes()
    } else {
      expect meanings.size != 1
    }

    left = day.candidates.filter(each => each.verdict == :possible)
    if not fitting.is_empty() {
      expect Set.of(left.map(each => hours_of(each.reading))) == meanings
    }
  }

  // In a week that can be read, each open day is asked about, unless it repeats another.
  if not fitting.is_empty() {
    var open = List<Weekday>()
    for index, day in week.days {
      if day.chosen is none and truth.days[index].repeats is none { open.push(day.weekday) }
    }

    expect week.questions.map(question => (question.day, question.topic))
      == open.map(weekday => (some(weekday), Topic.several_readings))
  }

  expect week.questions.is_empty() == (fitting.size == 1)
  expect week.worked.map(minutes => Int(minutes))
    == if fitting.size == 1 { fitting[0].sum(worked => worked.minutes()) } else { none }
  expect (week.leave is not none) == (fitting.size == 1)
  if week.leave is some(totals) {
    expect leave_by_kind(fitting[0]) == [Int(totals.sick), totals.holiday, totals.bank_holiday]
  }
}

test "a day is chosen exactly when all the weeks that fit agree on it" (seed: u32) {
  var rng = random.new(seed)
  for _ in 0..10 { compare_with_model(random_week(edit rng)) }
}

// Few of the made-up shifts are over 12 hours, or are called something that they can't be.
test "each kind of shift leaves just the hours that it describes" {
  kind = each("", "days", "nights", "overnight")
  rules = each(office, office_with_lunch, anything)
  for from in 1..=12 {
    for to in 1..=12 {
      worked = Hours { times: [from * 60, to * 60] }
      shift = TypedShift { worked, weekday: 0, times: ["{from}", "{to}"], kind }
      var days = List.filled_by(7, weekday => TrueDay { shift: TypedShift { weekday } })
      days[0] = TrueDay { shift }
      compare_with_model(TrueWeek { first_day: 0, days, total: "", rules })
    }
  }
}

// A generator that made only impossible weeks would leave the test above with nothing to compare.
test "the made-up weeks are often settled, often open, and often impossible" {
  var rng = random.new(1)
  var without_leave = [0; 3], with_leave = [0; 3], with_lunch = [0; 3]
  for _ in 0..400 {
    truth = random_week(edit rng)
    has_leave = truth.days.any(day => day.shift.worked.leave is not none)
    edit counts = if has_leave { with_leave } else { without_leave }
    outcome = min(solutions(truth).size, 2)
    counts[outcome] += 1
    if truth.days.any(day => day.shift.less.is_empty() and day.shift.worked.deducted > 0) {
      with_lunch[outcome] += 1
    }
  }

  expect without_leave.all(count => count >= 30) and with_leave.all(count => count >= 30)
  expect with_lunch.all(count => count >= 15)
}

test "what was typed on the 24-hour clock is never moved by twelve hours" (seed: u32) {
  var rng = random.new(seed)
  for _ in 0..20 {
    times = random_shift(edit rng, 0).worked.times

    // Hours that are all from 1000 to 1259 don't show which clock they're on.
    if times.all(time => 10 <= time / 60 % 24 <= 12) { continue }

    // An hour over 12 shows it without any leading zero.
    needs_zeros = times.all(time => time / 60 % 24 <= 12)
    typed = times.map(
      time => pick(
        edit rng,
        if needs_zeros { four_digit_spellings(time) } else { twenty_four_hour_spellings(time) },
      )
    )

    spans = typed.chunks(2).map(pair => pair.join("-")).join(", ")
    kind = pick(edit rng, ["", "days", "nights", "overnight"])
    total = pick(edit rng, total_spellings(Hours { times }.minutes() + rng.below(2) * 720))
    line = "{spans} {kind} = {pick(edit rng, ["", total])}"
    rules = random_rules(edit rng)
    day = read_week(sheet_of([line]), rules).days[0]
    lunch = usual_lunch_of(TypedShift { weekday: 0 }, times, rules)
    expect kind == "overnight" or day.candidates.is_empty() == (lunch >= Hours { times }.minutes())
    for each in day.candidates {
      expect hours_of(each.reading).times.map(time => time % 1440) == times.map(time => time % 1440)
    }
  }
}

fn compare_with_timesheet(truth: TrueWeek) {
  week = truth.read()
  timesheet = write_timesheet(week)
  rows = rows_in(timesheet)
  expect rows.size == 8 and rows[7].label == "Week"
  expect rows[7].worked == week.worked.map(minutes => Int(minutes))
  for index, day in week.days {
    row = rows[index]
    weekday = truth.first_day + index
    expect row.label == day_name(weekday)
    expect row.worked == day.chosen.map(reading => Int(reading.worked))
    if day.chosen is some(reading) {
      expect hours_in(row.details, weekday) == hours_of(reading)
      continue
    }

    // A day that isn't chosen offers just the readings that are left, each with its own length.
    offered = row.notes.filter(note => not note.starts_with("not ")).map(note => {
      (cell, length) = note.trim_prefix("could be ").trim_prefix("on hold: ").cut_text(" (")
      (hours_in(cell, weekday), minutes_in((length else "").trim_suffix(")")))
    })

    left = day.candidates.filter(each => each.verdict == :possible)
    expect offered == left.map(each => (hours_of(each.reading), Int(each.reading.worked)))
  }

  // A settled week's last line has all the leave that its days have.
  paid = leave_by_kind(week.days.filter_map(day => day.chosen.map(reading => hours_of(reading))))
  kinds = List
    .filled_by(3, kind => Taken { kind, minutes: paid[kind] })
    .filter(taken => taken.minutes > 0)
  if week.worked is none or kinds.is_empty() {
    expect rows[7].notes.is_empty()
  } else {
    expect rows[7].notes.size == 1 and rows[7].notes[0].starts_with("plus ")
    expect rows[7].notes[0][5..].split_text(", ").map(text => leave_in(text))
      == kinds.map(taken => some(taken))
  }

  for question in week.questions { expect timesheet.contains("  {question.text}\n") }
  expect timesheet.starts_with("READY") == (week.worked is not none)
}

test "the timesheet's rows say just what was chosen" (seed: u32) {
  var rng = random.new(seed)
  for _ in 0..10 { compare_with_timesheet(random_week(edit rng)) }
}

// What a timesheet should show of one of `TrueWeek.lines`.
fn echo_of(line: Str) -> Text {
  (cell, total) = line.cut('=')
  echo = "typed \"{cell.trim()}\""
  if (total else "").is_blank() { echo } else { "{echo}, total \"{(total else "").trim()}\"" }
}

test "each timesheet of a payroll shows the words that its own hours were read from" (seed: u32) {
  var rng = random.new(seed)
  payroll = List.filled_by(3, _ => random_week(edit rng))
  weeks = payroll.map(truth => truth.read())

  for person, truth in payroll {
    rows = rows_in(write_timesheet(weeks[person]))
    for index, line in truth.lines() {
      row = rows[index]
      expect (if row.worked is none { [row.details] } else { row.notes }) == [echo_of(line)]
    }

    expect rows[7].details
      == if truth.total.is_empty() { "" } else { "typed total \"{truth.total}\"" }
  }
}

// Answers for one open day after another, with any of the readings that are left.
fn answer_until_settled(edit rng: random.Rng, truth: TrueWeek) {
  var lines = truth.lines(), answers = List<Reading>()
  for index in 0..=7 {
    week = truth.read_with(lines)
    if index == 7 {
      expect week.questions.is_empty()
      expect week.days.filter_map(day => day.chosen) == answers
      return
    }

    day = week.days[index]
    answer = pick(edit rng, day.candidates.filter(each => each.verdict == :possible)).reading
    lines[index] = "{explicit_cell(answer, day.weekday)} = {truth.days[index].total}"
    answers.push(answer)
  }
}

test "a week that has a reading is settled by typing explicit cells back into it" (seed: u32) {
  var rng = random.new(seed)
  loop {
    truth = random_week(edit rng)
    if not solutions(truth).is_empty() { return answer_until_settled(edit rng, truth) }
  }
}

// The days that are asked about repeating leave from a different usual day.
fn asked_about_usual_day(week: Week) -> List<Weekday?> {
  week.questions.filter(question => question.topic == :usual_day_differs).map(each => each.day)
}

test "answering for a day's own hours or leave leaves each question about repeating it" (
  seed: u32,
) {
  var rng = random.new(seed)
  for _ in 0..10 {
    truth = random_week(edit rng)
    week = truth.read()
    for index, day in week.days {
      if truth.days[index].repeats is not none or day.candidates.is_empty() { continue }
      var lines = truth.lines()
      lines[index] = explicit_cell(pick(edit rng, day.candidates).reading, day.weekday)
      expect asked_about_usual_day(truth.read_with(lines)) == asked_about_usual_day(week)
    }
  }
}

const odd_lines: [Str; 20] = [
  "",
  "off",
  "9-5",
  "9-5",
  "7-8",
  "7-8 = 1",
  "10-6 nights",
  "ditto",
  "ditto",
  "ditto = 13",
  "same as Mon",
  "as Wed = 8",
  "= 0",
  "9-5 = ?",
  "maternity",
  "9am-5pm less 9h",
  "sick",
  "hol 7.30 hrs",
  "BH 0h",
  "7-8, sick rest of day",
]

test "a week is either settled or has a question" (seed: u32) {
  var rng = random.new(seed)
  for count in 0..=7 {
    lines = List.filled_by(count, _ => odd_lines[rng.below(20)])
    sheet = sheet_of(lines, ["", "", "", "8", "26", "?"][rng.below(6)])
    week = read_week(sheet, office)
    is_settled = week.days.all(day => day.chosen is not none)
    expect week.questions.is_empty() == is_settled and (week.worked is not none) == is_settled
    expect write_timesheet(week).starts_with("READY") == is_settled
  }
}

test "any bytes at all get an answer" (cell: [u8], day_total: [u8], total: [u8]) {
  sheet = Sheet { first_day: :friday, entries: [Entry { cell, total: day_total }; 7], total }
  week = read_week(sheet, office)
  expect write_timesheet(week).starts_with("READY") == (week.worked is not none)
}

test "no total changes a day's readings, or what's taken off them" (seed: u32) {
  var rng = random.new(seed)
  truth = random_week(edit rng)
  without_totals = TrueWeek {
    ..truth,
    total: "",
    days: truth.days.map(day => TrueDay { ..day, total: "" }),
  }

  expect readings_in(truth) == readings_in(without_totals)
}

fn readings_in(truth: TrueWeek) -> List<List<Reading>> {
  truth.read().days.map(day => day.candidates.map(each => each.reading))
}

// Tests of whole weeks. Each makes up the hours that someone really worked, types them carelessly,
// and compares what comes back with a slow model that calls nothing of the library's.

import random
import ./src/samples { office, sheet_of }
import ./src/timesheet { write_timesheet }
import ./src/weeks { read_week }

// `times` has each start and end, in minutes from the day's midnight. It's empty on a day off.
data Worked { times: List<Int> = [], deducted: Int = 0 }

fn Worked.minutes(self) -> Int {
  var total = -@deducted
  for i in 0..@times.size by 2 { total += @times[i + 1] - @times[i] }
  total
}

data TrueDay { worked: Worked, says_nights: Bool = false, repeats: Int? = none, total: Int? = none }

fn random_shift(edit rng: random.Rng) -> TrueDay {
  var times: List<Int> = [(10 + rng.below(44)) * 30]
  for _ in 0..1 + 2 * rng.below(2) {
    longest = if times.size == 1 and rng.below(2) == 0 { 26 } else { 4 }
    times.push(times[times.size - 1] + 30 * (1 + rng.below(longest)))
  }

  TrueDay {
    worked: Worked { times, deducted: if rng.below(3) == 0 { 20 } else { 0 } },
    says_nights: times[0] >= 24 * 60 or (times[0] >= 16 * 60 and rng.below(2) == 0),
  }
}

fn random_week(edit rng: random.Rng) -> List<TrueDay> {
  var days = List<TrueDay>()
  for day in 0..7 {
    source = rng.below(7)
    var next = if source < day and rng.below(2) == 0 {
      TrueDay { ..days[source], repeats: source }
    } else if rng.below(2) == 0 {
      random_shift(edit rng)
    } else {
      TrueDay { worked: Worked {} }
    }

    next.total = if rng.below(4) == 0 { next.worked.minutes() } else { none }
    days.push(next)
  }

  days
}

fn total_text(total: Int?) -> Text {
  total.map(minutes => "{minutes / 60}:{(minutes % 60).zero_pad(2)}") else ""
}

fn typed_line(day: TrueDay) -> Text {
  var cell = ""
  for i, time in day.worked.times {
    cell.add(if i == 0 { "" } else if i % 2 == 1 { "-" } else { ", " })
    cell.add("{(time / 60 + 11) % 12 + 1}{if time % 60 == 0 { "" } else { "30" }}")
  }

  if day.says_nights { cell.add(" nights") }
  if day.worked.deducted > 0 { cell.add(" less {day.worked.deducted}m") }
  if day.worked.times.is_empty() { cell = "off" }
  if day.repeats is some(source) { cell = "same as {Weekday.all[source].name}" }
  "{cell} = {total_text(day.total)}"
}

// All the hours that would have been typed in this way, and that the day's own limits allow.
fn lookalikes(day: TrueDay, rules: Limits) -> List<Worked> {
  typed = day.worked.times
  if typed.is_empty() { return [day.worked] }

  var lines: List<List<Int>> = [[]]
  for i, time in typed {
    lines = lines
      .flat_map(line => List.filled_by(6, half => line + [time % 720 + half * 720]))
      .filter(line => i == 0 or line[i] >= line[i - 1] + i % 2)
  }

  starts = if day.says_nights { rules.night_start } else { rules.unmarked_start }
  lines.map(times => Worked { times, deducted: day.worked.deducted }).filter(worked => {
    starts.least <= worked.times[0] <= starts.most
      and worked.times[typed.size - 1] - worked.times[0] <= rules.longest_span
      and rules.worked.least <= worked.minutes() <= rules.worked.most
      and (day.total is none or day.total == worked.minutes())
  })
}

fn solutions(days: [TrueDay], total: Int?, rules: Limits) -> List<List<Worked>> {
  var found: List<List<Worked>> = [[]]
  for index, day in days {
    choices = lookalikes(day, rules)
    found = found.flat_map(week => choices.map(choice => week + [choice])).filter(week => {
      if day.repeats is some(source) and week[source] != week[index] { return false }
      start = week[index].times.first() else return true
      for earlier in 0..index {
        end = week[earlier].times.last() else continue
        if (index - earlier) * 1440 + start - end < rules.shortest_rest { return false }
      }

      true
    })
  }

  found.filter(week => total is none or total == week.sum(worked => worked.minutes()))
}

fn worked_of(reading: Reading) -> Worked {
  var times = List<Int>()
  for interval in reading.intervals { times.extend([interval.start, interval.end]) }
  Worked { times, deducted: reading.deducted }
}

test "a day is chosen exactly when all the weeks that fit agree on it" (seed: u32) {
  var rng = random.new(seed)
  days = random_week(edit rng)
  true_total = days.sum(day => day.worked.minutes())
  total: Int? = match rng.below(6) {
    0 | 1 => none
    2 => true_total + 720
    else => true_total
  }

  rules = Limits {
    ..office,
    unmarked_start: Bounds { least: 5 * 60, most: (17 + rng.below(7)) * 60 + 59 },
    longest_span: (14 + rng.below(4)) * 60,
    worked: Bounds { least: 10, most: 16 * 60 },
    shortest_rest: rng.below(9) * 60,
  }

  lines = days.map(day => typed_line(day))
  week = read_week(sheet_of(lines.map(line => line[..]), total_text(total)), rules)
  fitting = solutions(days, total, rules)
  for index, day in week.days {
    meanings = Set.of(fitting.map(each => each[index]))
    if day.chosen is some(reading) {
      expect meanings.keys() == [worked_of(reading)]
      expect reading.worked == worked_of(reading).minutes()
    } else {
      expect meanings.size != 1
    }

    left = day.candidates.filter(each => each.verdict == :possible)
    if not fitting.is_empty() {
      expect Set.of(left.map(each => worked_of(each.reading))) == meanings
    }
  }

  expect week.questions.is_empty() == (fitting.size == 1)
  expect week.worked.map(minutes => Int(minutes))
    == if fitting.size == 1 { fitting[0].sum(worked => worked.minutes()) } else { none }
}

const odd_lines: [Str; 16] = [
  "", "off", "9-5", "9-5", "7-8", "7-8 = 1", "10-6 nights", "ditto", "ditto", "ditto = 13",
  "same as Mon", "as Wed = 8", "= 0", "9-5 = ?", "sick", "9am-5pm less 9h",
]

test "a week is either settled or has a question" (seed: u32) {
  var rng = random.new(seed)
  for count in 0..=7 {
    lines = List.filled_by(count, _ => odd_lines[rng.below(16)])
    sheet = sheet_of(lines, ["", "", "", "8", "26", "?"][rng.below(6)])
    week = read_week(sheet, office)
    is_settled = week.days.all(day => day.chosen is not none)
    expect week.questions.is_empty() == is_settled and (week.worked is not none) == is_settled
    expect write_timesheet(sheet, week).starts_with("READY") == is_settled
  }
}

test "any bytes at all get an answer" (cell: [u8], day_total: [u8], total: [u8]) {
  sheet = Sheet { first_day: :friday, entries: [Entry { cell, total: day_total }; 7], total }
  week = read_week(sheet, office)
  expect write_timesheet(sheet, week).starts_with("READY") == (week.worked is not none)
}

// Makes up the hours that someone really worked in a week, and types them carelessly. It calls
// nothing of the library's.

import random
import ./hours { Hours, Taken, totals_of }
import ./limits { Bounds, Limits }
import ./lunch { UsualLunch }
import ./samples { office }
import ./spellings {
  break_spellings, day_name, leave_length_spellings, leave_names, marked_spellings, total_spellings,
  twenty_four_hour_spellings, unmarked_spellings, with_day_name,
}

// Some hours, and the words that were typed for them. `weekday` counts from a Monday.
pub data TypedShift {
  worked: Hours = Hours {},
  weekday: Int,
  times: List<Text> = [],
  kind: Text = "",
  less: Text = "",
  // The words for having worked through, such as "no lunch".
  no_break: Text = "",
  // The leave's amount, and all that was typed for the leave before the hours or after them.
  amount: Text = "",
  before: Text = "",
  after: Text = "",
}

pub data TrueDay { shift: TypedShift, repeats: Int? = none, total: Text = "" }
pub data TrueWeek { first_day: Int, days: List<TrueDay>, total: Text, rules: Limits }

pub fn pick<T: Copy + Owned>(edit rng: random.Rng, choices: [T]) -> T {
  choices[rng.below(choices.size)]
}

// How someone types the times of one shift.
type Habit = careless | careful | twenty_four_hour

fn random_spelling(edit rng: random.Rng, time: Int, weekday: Int, habit: Habit) -> Text {
  is_careful = habit != :careless
  if is_careful and time == 1440 and rng.below(2) == 0 { return "24:00" }
  texts = if habit == :twenty_four_hour {
    twenty_four_hour_spellings(time)
  } else if is_careful and rng.below(2) == 0 {
    marked_spellings(time)
  } else {
    unmarked_spellings(time)
  }

  pick(
    edit rng,
    if is_careful and rng.below(4) == 0 { with_day_name(texts, time, weekday) } else { texts },
  )
}

// Each of these has a spelling that's also some other length's.
const common_breaks = [1, 18, 20, 30, 60, 69, 75, 90, 100]

pub fn random_shift(edit rng: random.Rng, weekday: Int) -> TypedShift {
  var times: List<Int> = [(10 + rng.below(44)) * 30]
  for _ in 0..1 + 2 * rng.below(2) {
    longest = if times.size == 1 and rng.below(2) == 0 { 26 } else { 4 }
    times.push(times[times.size - 1] + 30 * (1 + rng.below(longest)))
  }

  if rng.below(3) == 0 {
    for edit time in times { time += rng.below(30) }
  }

  if times.size == 4 and rng.below(4) == 0 { times[2] = times[1] }

  habit = pick(edit rng, [Habit.careless, :careless, :careful, :careful, :twenty_four_hour])
  var shift = TypedShift { worked: Hours { times }, weekday }
  for time in times {
    shift.times.push(random_spelling(edit rng, time, weekday, habit))
  }

  if times[0] >= 24 * 60 and rng.below(4) == 0 {
    shift.times[0] = pick(edit rng, with_day_name(marked_spellings(times[0]), times[0], weekday))
  } else if times[0] >= 24 * 60 or (times[0] >= 16 * 60 and rng.below(2) == 0) {
    is_overnight = times[times.size - 1] > 24 * 60 and rng.below(2) == 0
    shift.kind = if is_overnight { "overnight" } else { "nights" }
  } else if times[0] < 16 * 60 and rng.below(4) == 0 {
    shift.kind = "days"
  }

  deducted = pick(edit rng, common_breaks)
  if rng.below(2) == 0 and deducted < shift.worked.minutes() {
    shift.worked.deducted = deducted
    shift.less = pick(edit rng, break_spellings(deducted))
  } else if rng.below(4) == 0 {
    shift.no_break = pick(edit rng, ["no lunch", "no break", "less 0"])
  }

  shift
}

// The usual lunch that comes off these times, if they were typed as this shift was.
pub fn usual_lunch_of(shift: TypedShift, times: [Int], rules: Limits) -> Int {
  if not shift.less.is_empty() or not shift.no_break.is_empty() { return 0 }
  present = Hours { times }.minutes()
  has_gap = present < times[times.size - 1] - times[0]
  if has_gap or present <= rules.usual_lunch.for_shifts_over {
    0
  } else {
    rules.usual_lunch.minutes
  }
}

// Adds leave to a shift or to a day off, unless the amount that it picks comes to nothing.
fn add_random_leave(edit rng: random.Rng, edit shift: TypedShift, rules: Limits) {
  usual = rules.usual_days[shift.weekday % 7]
  has_hours = not shift.times.is_empty()
  length = pick(edit rng, [18, 30, 120, 225, 360, 438, 450, 720])
  (amount, minutes): (Text, Int) = match rng.below(4) {
    0 => (pick(edit rng, ["half day", "1/2 day"]), usual / 2)
    1 if has_hours => ("rest of day", usual - shift.worked.minutes())
    1 => ("", usual)
    else => (pick(edit rng, leave_length_spellings(length)), length)
  }

  if minutes <= 0 { return }
  kind = rng.below(3)
  shift.worked.leave = Taken { kind, minutes }
  shift.amount = amount

  name = pick(edit rng, leave_names()[kind])
  words = pick(edit rng, ["{name} {amount}", "{amount} {name}"])
  between = if has_hours { pick(edit rng, [", ", " and ", " & ", " + ", " then "]) } else { "" }
  if rng.below(2) == 0 { shift.before = words + between } else { shift.after = between + words }
}

pub fn random_rules(edit rng: random.Rng) -> Limits {
  shortest_break = pick(edit rng, [1, 1, 5])
  Limits {
    ..office,
    unmarked_start: Bounds { least: 5 * 60, most: (17 + rng.below(7)) * 60 + 59 },
    longest_span: pick(edit rng, [14, 15, 16, 17, 24]) * 60,
    worked: Bounds { least: 10, most: 16 * 60 },
    deducted: Bounds { least: shortest_break, most: 2 * 60 },
    shortest_rest: rng.below(9) * 60,
    usual_days: [
      450,
      450,
      450,
      450,
      pick(edit rng, [450, 300, 445]),
      pick(edit rng, [450, 0]),
      450,
    ],
    usual_lunch: UsualLunch {
      minutes: pick(edit rng, [0, 0, 0, 30, 30, 60, shortest_break]),
      for_shifts_over: pick(edit rng, [0, 2, 4, 6]) * 60,
    },
  }
}

pub fn random_week(edit rng: random.Rng) -> TrueWeek {
  first_day = rng.below(7)
  rules = random_rules(edit rng)
  has_leave = rng.below(2) == 0
  var days = List<TrueDay>()
  for day in 0..7 {
    source = rng.below(7)
    var next = if source < day and rng.below(2) == 0 {
      TrueDay { shift: days[source].shift, repeats: source }
    } else if rng.below(2) == 0 {
      var shift = random_shift(edit rng, first_day + day)
      lunch = usual_lunch_of(shift, shift.worked.times, rules)
      if lunch < shift.worked.minutes() { shift.worked.deducted += lunch }
      TrueDay { shift }
    } else {
      TrueDay { shift: TypedShift { weekday: first_day + day } }
    }

    if has_leave and next.repeats is none and rng.below(2) == 0 {
      add_random_leave(edit rng, edit next.shift, rules)
    }

    if rng.below(4) == 0 {
      next.total = pick(edit rng, total_spellings(pick(edit rng, totals_of([next.shift.worked]))))
    }

    days.push(next)
  }

  true_total = pick(edit rng, totals_of(days.map(day => day.shift.worked)))
  total: Text = match rng.below(6) {
    0 | 1 => ""
    2 => pick(edit rng, total_spellings(true_total + pick(edit rng, [1, 12, 720, 720])))
    else => pick(edit rng, total_spellings(true_total))
  }

  TrueWeek { first_day, days, total, rules }
}

// Each day's cell and total, as `sheet_of` takes them.
pub fn TrueWeek.lines(self) -> List<Text> {
  List.filled_by(7, index => {
    day = @days[index]
    var cell = ""
    for i, time in day.shift.times {
      cell.add(if i == 0 { "" } else if i % 2 == 1 { "-" } else { ", " })
      cell.add(time)
    }

    cell.add(" {day.shift.kind}")
    if not day.shift.less.is_empty() { cell.add(" less {day.shift.less}") }
    if not day.shift.no_break.is_empty() { cell.add(" {day.shift.no_break}") }
    cell = day.shift.before + cell + day.shift.after
    if cell.is_blank() { cell = "off" }
    if day.repeats is some(source) {
      is_ditto = source == index - 1 and index % 2 == 0
      cell = if is_ditto { "ditto" } else { "same as {day_name(@first_day + source)}" }
    }

    "{cell} = {day.total}"
  })
}

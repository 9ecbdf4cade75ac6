// A slow model of reading a week. It tries all the hours that could have been typed as a made-up
// week was, in every combination, and calls nothing of the library's.

import ./hours { Hours, Taken, totals_of }
import ./limits { Limits }
import ./made_up { TrueDay, TrueWeek, TypedShift, usual_lunch_of }
import ./spellings {
  break_spellings, day_name, four_digit_spellings, leave_length_spellings, marked_spellings,
  total_spellings, twenty_four_hour_spellings, unmarked_spellings, with_day_name,
}

// Whether `typed` is one of these spellings of `time`, with or without its day's name.
fn is_among(typed: Str, texts: [Text], time: Int, weekday: Int) -> Bool {
  texts.has(typed) or with_day_name(texts, time, weekday).has(typed)
}

fn could_be_unmarked(typed: Str, time: Int, weekday: Int) -> Bool {
  is_among(typed, unmarked_spellings(time), time, weekday)
}

fn could_be_typed(typed: Str, time: Int, weekday: Int) -> Bool {
  texts = unmarked_spellings(time) + marked_spellings(time)
  is_among(typed, texts, time, weekday) or (typed == "24:00" and time == 1440)
}

// The hours of the times that were typed in a way that only the 24-hour clock explains.
fn telling_hours(shift: TypedShift) -> List<Int> {
  var hours = List<Int>()
  for i, typed in shift.times {
    time = shift.worked.times[i]
    if typed == "24:00" {
      hours.push(24)
    } else if is_among(typed, twenty_four_hour_spellings(time), time, shift.weekday)
        and not could_be_unmarked(typed, time, shift.weekday) {
      hours.push(time / 60 % 24)
    }
  }

  hours
}

// Whether this shift's cell shows that `typed` is `time` on the 24-hour clock.
fn is_on_24_hour_clock(shift: TypedShift, typed: Str, time: Int) -> Bool {
  hours = telling_hours(shift)
  if hours.is_empty() { return false }
  texts = if hours.any(hour => hour > 12) {
    twenty_four_hour_spellings(time)
  } else {
    four_digit_spellings(time)
  }

  is_among(typed, texts, time, shift.weekday)
}

fn could_be_total(typed: Str, totals: [Int]) -> Bool {
  typed.is_empty() or totals.any(minutes => total_spellings(minutes).has(typed))
}

fn can_start_at(shift: TypedShift, start: Int, rules: Limits) -> Bool {
  first = shift.times[0]
  names_its_day = first == "24:00" or first.starts_with(day_name(shift.weekday + start / 1440))
  is_night = shift.kind is "nights" | "overnight"
  if start >= if names_its_day or is_night { 36 * 60 } else { 24 * 60 } { return false }

  if shift.kind == "days" {
    return rules.day_start.least <= start <= rules.day_start.most
  }

  if is_night {
    return rules.night_start.least <= start <= rules.night_start.most
  }

  for i, typed in shift.times {
    if not could_be_unmarked(typed, shift.worked.times[i], shift.weekday) { return true }
  }

  rules.unmarked_start.least <= start <= rules.unmarked_start.most
}

// All the hours that could have been typed in this way, and that the limits on a shift allow.
fn hours_like(shift: TypedShift, rules: Limits) -> List<Hours> {
  if shift.times.is_empty() { return [shift.worked] }

  var lines: List<List<Int>> = [[]]
  for i, typed in shift.times {
    var times = List
      .filled_by(6, half => shift.worked.times[i] % 720 + half * 720)
      .filter(time => could_be_typed(typed, time, shift.weekday))
    on_24_hour_clock = times.filter(time => is_on_24_hour_clock(shift, typed, time))
    if not on_24_hour_clock.is_empty() { times = on_24_hour_clock }
    lines = lines
      .flat_map(line => times.map(time => line + [time]))
      .filter(line => i == 0 or line[i] >= line[i - 1] + i % 2)
  }

  var breaks: List<Int> = if shift.less.is_empty() { [0] } else { [] }
  if not shift.less.is_empty() {
    for minutes in rules.deducted.least..=rules.deducted.most {
      if break_spellings(minutes).has(shift.less) { breaks.push(minutes) }
    }
  }

  hours = lines.flat_map(times => {
    breaks.map(typed => Hours { times, deducted: typed + usual_lunch_of(shift, times, rules) })
  })

  hours.filter(worked => {
    can_start_at(shift, worked.times[0], rules)
      and (worked.deducted == 0 or rules.deducted.least <= worked.deducted <= rules.deducted.most)
      and (shift.kind != "overnight" or worked.times[shift.times.size - 1] > 24 * 60)
      and worked.times[shift.times.size - 1] - worked.times[0] <= rules.longest_span
      and worked.minutes() > 0
  })
}

// Adds each leave that could have been typed in this way. `weekday` is the day's own, which for a
// repeat isn't the one that the shift was typed on.
fn leave_like(shift: TypedShift, hours: [Hours], weekday: Int, rules: Limits) -> List<Hours> {
  taken = shift.worked.leave else return hours
  has_less = not shift.less.is_empty() or shift.no_break == "less 0"
  if has_less and shift.after.words().first() is some("and" | "&") { return [] }

  usual = rules.usual_days[shift.weekday % 7]
  is_length = shift.amount is not "" | "half day" | "1/2 day" | "rest of day"
  if rules.usual_days[weekday % 7] != usual { return [] }

  // Two lengths that look alike have the same hours.
  lengths = List
    .filled_by(60, past => taken.minutes / 60 * 60 + past)
    .filter(minutes => is_length and leave_length_spellings(minutes).has(shift.amount))
  hours.flat_map(worked => {
    List
      .filled_by(1440, minutes => minutes + 1)
      .filter(minutes => match shift.amount {
        "" => minutes == usual
        "half day" | "1/2 day" => minutes + minutes == usual
        "rest of day" => worked.minutes() + minutes == usual
        else => lengths.has(minutes)
      })
      .map(minutes => Hours { ..worked, leave: Taken { ..taken, minutes } })
  })
}

// All that could have been typed in this way, and that the day's own limits and total allow.
fn lookalikes(day: TrueDay, weekday: Int, rules: Limits) -> List<Hours> {
  leave_like(day.shift, hours_like(day.shift, rules), weekday, rules).filter(worked => {
    (worked == Hours {} or rules.worked.least <= worked.with_leave() <= rules.worked.most)
      and could_be_total(day.total, totals_of([worked]))
  })
}

// Each week of hours that could have been typed as this one was, and that its rules allow.
pub fn solutions(truth: TrueWeek) -> List<List<Hours>> {
  var found: List<List<Hours>> = [[]]
  for index, day in truth.days {
    choices = lookalikes(day, truth.first_day + index, truth.rules)
    found = found.flat_map(week => choices.map(choice => week + [choice])).filter(week => {
      if day.repeats is some(source) and week[source] != week[index] { return false }
      start = week[index].times.first() else return true
      for earlier in 0..index {
        end = week[earlier].times.last() else continue
        if (index - earlier) * 1440 + start - end < truth.rules.shortest_rest { return false }
      }

      true
    })
  }

  sums = Set.of(found.map(week => totals_of(week)))
  agreeing = sums.filter(sum => could_be_total(truth.total, sum))
  found.filter(week => agreeing.has(totals_of(week)))
}

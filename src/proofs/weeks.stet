// Why the weeks that satisfy the parsed sheet are just those that fit the typed one, and what
// follows for the days that are returned.

part of weeks

// What `satisfies` asks of one day, apart from its total and its rest.
spec fn satisfies_cell(
  week: StatedWeek,
  limits: Limits,
  day: DayIndex,
  readings: [Reading],
) -> Bool {
  require readings.size == 7

  week.days[day].readings.has(readings[day])
    and obeys(readings[day], week.days[day].starts, [], limits)
    and (if week.days[day].same_as is some(source) { readings[source] == readings[day] })
}

proof fn same_cell(
  sheet: Sheet,
  limits: Limits,
  week: StatedWeek,
  day: DayIndex,
  readings: [Reading],
) {
  require readings.size == 7, is_cell_of(sheet, limits, day, week.days[day])
  require every earlier in 0..day { satisfies_cell(week, limits, earlier, readings) }
  claim fits_cell(sheet, limits, day, readings) == satisfies_cell(week, limits, day, readings)
}

// This goes a day at a time, since a repeat is within the limits only because its source is.
proof fn same_cells(
  sheet: Sheet,
  limits: Limits,
  week: StatedWeek,
  days: Int,
  readings: [Reading],
) {
  require readings.size == 7, 0 <= days <= 7, is_parse_of(sheet, limits, week)
  claim (every day in 0..days { fits_cell(sheet, limits, day, readings) })
    == every day in 0..days { satisfies_cell(week, limits, day, readings) }
  decreases days

  if days > 0 {
    same_cells(sheet, limits, week, days - 1, readings)
    if every day in 0..days - 1 { satisfies_cell(week, limits, day, readings) } {
      same_cell(sheet, limits, week, days - 1, readings)
    }
  }
}

proof fn same_week(sheet: Sheet, limits: Limits, week: StatedWeek, readings: [Reading]) {
  require is_parse_of(sheet, limits, week)
  claim fits_sheet(sheet, limits, readings) == satisfies(week, limits, readings)

  if readings.size == 7 { same_cells(sheet, limits, week, 7, readings) }
}

proof fn same_weeks(sheet: Sheet, limits: Limits, week: StatedWeek) {
  require is_parse_of(sheet, limits, week)
  claim every day in 0..7 {
    every reading: Reading {
      can_fit(sheet, limits, day, reading) == can_satisfy(week, limits, day, reading)
        and alone_fits(sheet, limits, day, reading) == alone_satisfies(week, limits, day, reading)
    }
  }

  prove every readings: List<Reading> {
    fits_sheet(sheet, limits, readings) == satisfies(week, limits, readings)
  } by {
    same_week(sheet, limits, week, readings)
  }
}

// Whether each day lists its stated readings, and has chosen the one that alone satisfies the week.
spec fn are_days_of(week: StatedWeek, limits: Limits, days: [Day]) -> Bool {
  opaque

  days.size == 7 and every day in 0..7 {
    lists(days[day].candidates, week.days[day].readings) and every reading: Reading {
      (days[day].chosen == reading) == alone_satisfies(week, limits, day, reading)
    }
  }
}

// What's known of a day's readings then holds of its candidates, and of the one that's chosen.
proof fn keeps_the_readings(week: StatedWeek, limits: Limits, days: [Day]) {
  require days.size == 7, are_days_of(week, limits, days)
  claim every day in 0..7 {
    every reading: Reading {
      week.days[day].readings.has(reading)
        == any each in days[day].candidates { each.reading == reading }
    }
  }

  claim every day in 0..7 {
    if days[day].chosen is some(reading) { is_allowed(week.days[day], limits, reading) }
  }
}

// If each day is the only one that fits, then together they're the week that fits.
proof fn are_the_week(week: StatedWeek, limits: Limits, days: [Day], readings: [Reading]) {
  require days.size == 7, are_days_of(week, limits, days), satisfies(week, limits, readings)
  claim every day in 0..7 {
    if days[day].chosen is some(reading) { readings[day] == reading }
  }
}

proof fn days_never_overlap(week: StatedWeek, limits: Limits, days: [Day]) {
  require days.size == 7, are_days_of(week, limits, days)
  claim never_overlap(days)

  prove every readings: List<Reading> {
    if satisfies(week, limits, readings) { never_overlap(days) }
  } by {
    are_the_week(week, limits, days, readings)
  }
}

proof fn makes_week_total(week: StatedWeek, limits: Limits, days: [Day]) {
  require days.size == 7
  require every day in 0..7 {
    if days[day].chosen is some(reading) { alone_satisfies(week, limits, day, reading) }
  }

  claim if days.all(day => day.chosen is not none) {
    makes_total(
      week.total.meanings,
      days.sum(day => day.chosen?.worked else 0),
      days.sum(day => day.chosen?.leave?.minutes else 0),
    )
  }
}

// A repeat that can't have its source's leave has no readings, and then nothing is chosen at all.
proof fn repeats_agree(week: StatedWeek, limits: Limits, days: [Day]) {
  require days.size == 7, are_days_of(week, limits, days)
  claim every day in 0..7 {
    every source in 0..day {
      if week.days[day].same_as == source or week.days[day].readings.is_empty() {
        days[day].chosen == days[source].chosen
      }
    }
  } by {
    if week.days[day].same_as == source or week.days[day].readings.is_empty() {
      same_choice(week, limits, day, source)
    }
  }
}

proof fn same_choice(week: StatedWeek, limits: Limits, day: DayIndex, source: DayIndex) {
  require week.days[day].same_as == source or week.days[day].readings.is_empty()
  claim every reading: Reading {
    alone_satisfies(week, limits, day, reading) == alone_satisfies(week, limits, source, reading)
  }
}

proof fn breaks_are_right(sheet: Sheet, limits: Limits, week: StatedWeek, days: [Day]) {
  require days.size == 7, is_parse_of(sheet, limits, week), are_days_of(week, limits, days)
  claim every day in 0..7 {
    if days[day].chosen is some(reading) and cell_on(sheet, day) is some(:shift(shift)) {
      has_just_its_break(shift, limits.usual_lunch, reading)
    }
  } by {
    keeps_the_readings(week, limits, days)
    if days[day].chosen is some(reading) and cell_on(sheet, day) is some(:shift(shift)) {
      takes_just_its_break(shift, limits.usual_lunch, reading)
    }
  }

  claim every day in 0..7 {
    if cell_on(sheet, day) is some(:shift(shift)) and shift.deductions.is_empty() {
      have_allowed_breaks(days[day].candidates, limits)
    }
  } by {
    lunch_is_allowed(sheet, limits, day, week.days[day], days[day].candidates)
  }
}

proof fn takes_just_its_break(shift: Shift, lunch: UsualLunch, reading: Reading) {
  require is_plausible(shift, lunch, reading), accounts_for_each_minute(reading)
  claim has_just_its_break(shift, lunch, reading)

  breaks_are_the_gaps(reading.intervals)
}

// Where no break was typed, only the usual lunch can come off, and Limits keeps that within bounds.
proof fn lunch_is_allowed(
  sheet: Sheet,
  limits: Limits,
  day: DayIndex,
  stated: Stated,
  candidates: [Candidate],
) {
  require is_cell_of(sheet, limits, day, stated), lists(candidates, stated.readings)
  claim if cell_on(sheet, day) is some(:shift(shift)) and shift.deductions.is_empty() {
    have_allowed_breaks(candidates, limits)
  }
}

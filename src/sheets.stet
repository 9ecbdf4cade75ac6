// Parses a whole sheet: its cells, its totals, and the days that repeat another.

import ./cells { parse_cell }
import ./clock { DayIndex, Weekday }
import ./leave { TypedLeave }
import ./lengths { Minutes, parse_total }
import ./limits { Bounds, Limits, start_bounds }
import ./readings {
  Reading, accounts_for_each_minute, are_distinct, day_off, is_plausible, plausible_readings,
  with_leave,
}
import ./rules {
  has_leave_of, has_other_usual_day, repeats, starts_for, usual_day_behind, usual_day_on,
}
import ./tokens { Unreadable }

// One day's cell and stated total, as they were typed, in UTF-8. Either can be empty.
pub data Entry { cell: [u8], total: [u8] = [] }

// Seven days in a row, and the week's stated total, which can be empty.
pub data Sheet { first_day: Weekday, entries: [Entry; 7], total: [u8] = [] }

// Why a cell has no readings to judge.
pub type CellFault = unreadable(Unreadable) | bad_reference | no_leave_length | usual_day_differs

// What a day's cell and total say.
pub data Stated {
  readings: List<Reading> = [],
  starts: Bounds? = none,
  same_as: DayIndex? = none,
  // If there's leave, the usual length of the day on which it was typed. For a repeat, that's an
  // earlier day.
  usual_day_where_typed: Minutes? = none,
  is_blank: Bool = false,
  cell_fault: CellFault? = none,
  total: Total = Total {},
}

// A blank total has no meanings and no fault.
pub data Total { meanings: List<Minutes> = [], fault: Unreadable? = none }

pub data StatedWeek { days: List<Stated>, total: Total }
  where days.size == 7,
    every index, day in days {
      if day.same_as is some(source) {
        source < index
          and day.readings == days[source].readings
          and day.starts == days[source].starts
      }
    }

// Whether `week` says what the sheet does.
pub spec fn is_parse_of(sheet: Sheet, limits: Limits, week: StatedWeek) -> Bool {
  is_total_of(sheet.total, week.total) and every day in 0..7 {
    is_cell_of(sheet, limits, day, week.days[day])
      and is_total_of(sheet.entries[day].total, week.days[day].total)
      and has_sound_readings(week.days[day])
  }
}

pub spec fn has_sound_readings(stated: Stated) -> Bool {
  are_distinct(stated.readings)
    and every reading in stated.readings { accounts_for_each_minute(reading) }
}

pub spec fn is_total_of(typed: [u8], total: Total) -> Bool {
  if parse_total(typed) returns meanings {
    total.fault is none and total.meanings == meanings
  } else {
    total.fault is not none
  }
}

// A repeat's readings and starts are its source's, which StatedWeek sees to.
pub spec fn is_cell_of(sheet: Sheet, limits: Limits, day: DayIndex, stated: Stated) -> Bool {
  (every source in 0..7 {
    (stated.same_as == source)
      == (repeats(sheet, day, source) and not has_other_usual_day(sheet, limits, day))
  })
    and stated.usual_day_where_typed == usual_day_behind(sheet, limits, day)
    and (every reading in stated.readings {
      if reading.leave is not none {
        stated.usual_day_where_typed == usual_day_on(sheet, limits, day)
      }
    })
    and stated.is_blank
      == (parse_cell(sheet.entries[day].cell, sheet.first_day.plus(day)) returns :blank)
    and (if stated.cell_fault is not none { stated.readings.is_empty() })
    and if parse_cell(sheet.entries[day].cell, sheet.first_day.plus(day)) returns cell {
      match cell {
        :blank | :off => stated.readings == [day_off()]
        :shift(shift) => stated.starts == starts_for(shift, limits) and every reading: Reading {
          stated.readings.has(reading)
            == (is_plausible(shift, limits.usual_lunch, reading)
              and has_leave_of(sheet, limits, day, shift.leave, reading))
        }
        :leave(leave) => every reading: Reading {
          stated.readings.has(reading)
            == (reading.intervals.is_empty()
              and reading.breaks.is_empty()
              and has_leave_of(sheet, limits, day, leave, reading))
        }
        :same_as(_) | :ditto => if has_other_usual_day(sheet, limits, day) {
          stated.cell_fault == :usual_day_differs
        } else {
          stated.same_as is not none or stated.cell_fault == :bad_reference
        }
      }
    } else {
      stated.cell_fault is some(:unreadable(_))
    }
}

pub fn parse_sheet(sheet: Sheet, limits: Limits) -> StatedWeek {
  claim is_parse_of(sheet, limits, result)

  var days = List<Stated>()
  for day in 0..7 {
    invariant every index, stated in days {
      if stated.same_as is some(source) {
        source < index
          and stated.readings == days[source].readings
          and stated.starts == days[source].starts
      }
    }

    invariant every done in 0..day {
      is_cell_of(sheet, limits, done, days[done])
        and is_total_of(sheet.entries[done].total, days[done].total)
        and has_sound_readings(days[done])
    }

    days.push(Stated {
      ..parse_day(sheet, day, days, limits),
      total: total_of(sheet.entries[day].total),
    })
  }

  StatedWeek { days, total: total_of(sheet.total) }
}

fn total_of(typed: [u8]) -> Total {
  claim is_total_of(typed, result)

  meanings = parse_total(typed) catch fault { return Total { fault } }
  Total { meanings }
}

fn parse_day(sheet: Sheet, day: DayIndex, earlier: [Stated], limits: Limits) -> Stated {
  proved require earlier.size == day
  proved require every done in 0..day { is_cell_of(sheet, limits, done, earlier[done]) }
  claim is_cell_of(sheet, limits, day, result)
  claim if (every stated in earlier { has_sound_readings(stated) }) { has_sound_readings(result) }

  cell = parse_cell(sheet.entries[day].cell, sheet.first_day.plus(day)) catch fault {
    return Stated { cell_fault: :unreadable(fault) }
  }

  usual_day = limits.usual_day(sheet.first_day.plus(day))
  match cell {
    :blank => Stated { readings: [day_off()], is_blank: true }
    :off => Stated { readings: [day_off()] }
    :shift(shift) => {
      hours = Stated {
        readings: plausible_readings(shift, limits.usual_lunch),
        starts: start_bounds(shift, limits),
      }

      if shift.leave is some(leave) { add_leave(hours, leave, usual_day) } else { hours }
    }
    :leave(leave) => add_leave(Stated { readings: [day_off()] }, leave, usual_day)
    :same_as(weekday) => repeat_of(sheet.first_day.days_until(weekday), earlier, usual_day)
    :ditto => repeat_of(day - 1, earlier, usual_day)
  }
}

fn add_leave(hours: Stated, leave: TypedLeave, usual_day: Minutes) -> Stated {
  proved require are_distinct(hours.readings),
    every reading in hours.readings { reading.leave is none }

  readings = with_leave(hours.readings, leave, usual_day)

  // Times that are impossible anyway get their own question.
  has_no_length = readings.is_empty() and not hours.readings.is_empty()
  Stated {
    readings,
    starts: hours.starts,
    usual_day_where_typed: usual_day,
    cell_fault: if has_no_length { :no_leave_length } else { none },
  }
}

// Monday's "same as Fri" may mean last week's Friday, and a ditto under a blank cell may mean the
// last day worked. So both are asked about.
fn repeat_of(source: Int, earlier: [Stated], own_usual_day: Minutes) -> Stated {
  day = DayIndex.of(source) else return Stated { cell_fault: :bad_reference }
  if day >= earlier.size or earlier[day].is_blank { return Stated { cell_fault: :bad_reference } }

  // Under "sick", a ditto on a shorter day could mean the same minutes, or that day's own. So it
  // could under "sick 7h30m", which is how an explicit cell says "sick".
  repeated = earlier[day]
  if repeated.usual_day_where_typed is some(minutes) and minutes != own_usual_day {
    return Stated { usual_day_where_typed: minutes, cell_fault: :usual_day_differs }
  }

  Stated {
    readings: repeated.readings,
    starts: repeated.starts,
    same_as: day,
    usual_day_where_typed: repeated.usual_day_where_typed,
  }
}

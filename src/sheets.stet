// Parses a whole sheet: its cells, its totals, and the days that repeat another.

import ./cells { parse_cell }
import ./clock { DayIndex, Weekday }
import ./lengths { Minutes, parse_total }
import ./limits { Bounds, Limits, start_bounds }
import ./readings { Reading, day_off, plausible_readings }
import ./tokens { Tokens, Unreadable }

// One day's cell and stated total, as they were typed, in UTF-8. Either can be empty.
pub data Entry { cell: [u8], total: [u8] = [] }

// Seven days in a row, and the week's stated total, which can be empty.
pub data Sheet { first_day: Weekday, entries: [Entry; 7], total: [u8] = [] }

// Why a cell has no readings to judge.
pub type CellFault = unreadable(Unreadable) | bad_reference

// What a day's cell and total say.
pub data Stated {
  readings: List<Reading> = [],
  starts: Bounds? = none,
  same_as: DayIndex? = none,
  cell_fault: CellFault? = none,
  total: Total = Total {},
}

// A blank total has no meanings and no fault.
pub data Total { meanings: List<Minutes> = [], fault: Unreadable? = none }

pub data StatedWeek { days: List<Stated>, total: Total }
  where days.size == 7,
    every index, day in days {
      if day.same_as is some(source) {
        source < index
          and day.readings == days[source].readings
          and day.starts == days[source].starts
      }
    }

pub fn parse_sheet(sheet: Sheet, limits: Limits) -> StatedWeek {
  claim every day in 0..7 {
    if parse_cell(sheet.entries[day].cell, sheet.first_day.plus(day)) returns :shift(shift) {
      result.days[day].readings == plausible_readings(shift)
    }
  }

  var days = List<Stated>()
  for day in 0..7 {
    invariant days.size == day
    invariant every index, stated in days {
      if stated.same_as is some(source) {
        source < index
          and stated.readings == days[source].readings
          and stated.starts == days[source].starts
      }
    }

    days.push(Stated {
      ..parse_day(sheet, day, days, limits),
      total: total_of(sheet.entries[day].total),
    })
  }

  StatedWeek { days, total: total_of(sheet.total) }
}

fn total_of(typed: [u8]) -> Total {
  meanings = parse_total(typed) catch fault { return Total { fault } }
  Total { meanings }
}

fn parse_day(sheet: Sheet, day: DayIndex, earlier: [Stated], limits: Limits) -> Stated {
  cell = parse_cell(sheet.entries[day].cell, sheet.first_day.plus(day)) catch fault {
    return Stated { cell_fault: :unreadable(fault) }
  }

  match cell {
    :blank | :off => Stated { readings: [day_off()] }
    :shift(shift) => Stated {
      readings: plausible_readings(shift),
      starts: start_bounds(shift, limits),
    }
    :same_as(weekday) => repeat_of(sheet.first_day.days_until(weekday), sheet, earlier)
    :ditto => repeat_of(day - 1, sheet, earlier)
  }
}

// Monday's "same as Fri" may mean last week's Friday, and a ditto under a blank cell may mean the
// last day worked. So both are asked about.
fn repeat_of(source: Int, sheet: Sheet, earlier: [Stated]) -> Stated {
  day = DayIndex.of(source) else return Stated { cell_fault: :bad_reference }
  if day >= earlier.size or is_blank(sheet.entries[day].cell) {
    return Stated { cell_fault: :bad_reference }
  }

  Stated { readings: earlier[day].readings, starts: earlier[day].starts, same_as: day }
}

fn is_blank(typed: [u8]) -> Bool { Tokens(typed).is_done() }

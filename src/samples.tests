// Limits and sheets that several files of tests use.

import ./clock { Weekday }
import ./lengths { Minutes }
import ./limits { Bounds, Limits }
import ./lunch { UsualLunch }
import ./sheets { Entry, Sheet }

const usual_days: [Minutes; 7] = [450, 450, 450, 450, 450, 0, 0]
pub const no_usual_lunch = UsualLunch { minutes: 0, for_shifts_over: 0 }
pub const half_hour_lunch = UsualLunch { minutes: 30, for_shifts_over: 6 * 60 }

// A cell with no marks is a shift that starts from 6am up to 6pm.
pub const office = Limits {
  unmarked_start: Bounds { least: 6 * 60, most: 18 * 60 - 1 },
  day_start: Bounds { least: 4 * 60, most: 16 * 60 - 1 },
  night_start: Bounds { least: 16 * 60, most: 28 * 60 - 1 },
  longest_span: 14 * 60,
  worked: Bounds { least: 60, most: 13 * 60 },
  deducted: Bounds { least: 5, most: 2 * 60 },
  shortest_rest: 8 * 60,
  usual_days,
  usual_lunch: no_usual_lunch,
}

pub const office_with_lunch = Limits { ..office, usual_lunch: half_hour_lunch }

const any_minutes = Bounds { least: 0, most: 72 * 60 }

// These rule out nothing but shifts that overlap.
pub const anything = Limits {
  unmarked_start: any_minutes,
  day_start: any_minutes,
  night_start: any_minutes,
  longest_span: 24 * 60,
  worked: any_minutes,
  deducted: any_minutes,
  shortest_rest: 0,
  usual_days,
  usual_lunch: no_usual_lunch,
}

// Each line is a cell, with its total after an = if it has one. It's for the day after the line
// before, unless it has a label, as in "Fri: 9-5 = 8". The rest of the week is blank.
pub fn sheet_of(lines: [Str], total: Str = "", first_day: Weekday = :monday) -> Sheet {
  var entries = [Entry { cell: [] }; 7], day = 0
  for line in lines {
    label = Weekday.all.first_where(weekday => line.starts_with("{weekday.short}: "))
    if label is some(weekday) { day = first_day.days_until(weekday) }
    (cell, day_total) = (if label is none { line } else { line[5..] }).cut('=')
    entries[day] = Entry { cell: cell.bytes, total: (day_total else "").bytes }
    day += 1
  }

  Sheet { first_day, entries, total: total.bytes }
}

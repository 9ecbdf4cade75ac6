// What it means for some hours to fit a sheet, for the claims of `read_week`. It starts from each
// cell and total as it's parsed alone, and uses none of the code that puts the week together.

import ./cells { Cell, Shift, parse_cell }
import ./choosing { are_apart }
import ./clock { DayIndex }
import ./leave { TypedLeave, is_leave_of }
import ./lengths { parse_total }
import ./limits { Bounds, Limits, obeys }
import ./readings { Reading, is_plausible }
import ./sheets { Sheet }

// What the cell on `day` says, or none if it can't be read.
pub spec fn cell_on(sheet: Sheet, day: DayIndex) -> Cell? {
  if parse_cell(sheet.entries[day].cell, sheet.first_day.plus(day)) returns cell {
    cell
  } else {
    none
  }
}

// Whether one reading for each day fits all that was typed, and all the limits.
pub spec fn fits_sheet(sheet: Sheet, limits: Limits, readings: [Reading]) -> Bool {
  opaque

  claim if result { readings.size == 7 }

  readings.size == 7
    and (every day in 0..7 {
      fits_cell(sheet, limits, day, readings)
        and meets_total(
          sheet.entries[day].total,
          readings[day].worked,
          readings[day].leave?.minutes else 0,
        )
        and every earlier in 0..day {
          are_apart(readings[earlier], day - earlier, readings[day], limits.shortest_rest)
        }
    })
    and meets_total(
      sheet.total,
      readings.sum(reading => reading.worked),
      readings.sum(reading => reading.leave?.minutes else 0),
    )
}

// Whether the sheet can be read with `reading` on `day`.
pub spec fn can_fit(sheet: Sheet, limits: Limits, day: DayIndex, reading: Reading) -> Bool {
  any readings: List<Reading> {
    fits_sheet(sheet, limits, readings) and readings[day] == reading
  }
}

// Whether it can be read with `reading` on `day`, and with nothing else there.
pub spec fn alone_fits(sheet: Sheet, limits: Limits, day: DayIndex, reading: Reading) -> Bool {
  can_fit(sheet, limits, day, reading) and every readings: List<Reading> {
    if fits_sheet(sheet, limits, readings) { readings[day] == reading }
  }
}

// Nothing fits a cell that can't be read.
pub spec fn fits_cell(sheet: Sheet, limits: Limits, day: DayIndex, readings: [Reading]) -> Bool {
  require readings.size == 7

  reading = readings[day]
  parse_cell(sheet.entries[day].cell, sheet.first_day.plus(day)) returns cell and match cell {
    :blank | :off =>
      reading.intervals.is_empty() and reading.breaks.is_empty() and reading.leave is none
    :shift(shift) => is_plausible(shift, limits.usual_lunch, reading)
      and has_leave_of(sheet, limits, day, shift.leave, reading)
      and obeys(reading, starts_for(shift, limits), [], limits)
    :leave(leave) => reading.intervals.is_empty()
      and reading.breaks.is_empty()
      and has_leave_of(sheet, limits, day, leave, reading)
      and obeys(reading, none, [], limits)
    :same_as(_) | :ditto => not has_other_usual_day(sheet, limits, day)
      and any source in 0..day { repeats(sheet, day, source) and readings[source] == reading }
  }
}

// Whether a reading on `day` has just the leave that was typed.
pub spec fn has_leave_of(
  sheet: Sheet,
  limits: Limits,
  day: DayIndex,
  typed: TypedLeave?,
  reading: Reading,
) -> Bool {
  is_leave_of(typed, usual_day_on(sheet, limits, day), reading.worked, reading.leave)
}

pub spec fn usual_day_on(sheet: Sheet, limits: Limits, day: DayIndex) -> Int {
  limits.usual_days[(Int(sheet.first_day) + day) % 7]
}

pub spec fn leave_in(cell: Cell) -> TypedLeave? {
  match cell {
    :leave(leave) => leave
    :shift(shift) => shift.leave
    :blank | :off | :same_as(_) | :ditto => none
  }
}

// If `day` has leave, the usual length of the day on which it was typed. For a repeat, that's an
// earlier day.
pub spec fn usual_day_behind(sheet: Sheet, limits: Limits, day: DayIndex) -> Int? {
  decreases day

  if parse_cell(sheet.entries[day].cell, sheet.first_day.plus(day)) returns cell {
    if leave_in(cell) is not none { return usual_day_on(sheet, limits, day) }

    source = match cell {
      :same_as(named) => (Int(named) + 7 - Int(sheet.first_day)) % 7
      :ditto => day - 1
      :blank | :off | :shift(_) | :leave(_) => return none
    }

    if 0 <= source < day { return usual_day_behind(sheet, limits, source) }
  }

  none
}

pub spec fn has_other_usual_day(sheet: Sheet, limits: Limits, day: DayIndex) -> Bool {
  usual_day_behind(sheet, limits, day) is some(minutes)
    and minutes != usual_day_on(sheet, limits, day)
}

// The limit on its start that a cell's words call for.
pub spec fn starts_for(shift: Shift, limits: Limits) -> Bounds? {
  if shift.kind == :days { return limits.day_start }
  if shift.kind is :nights | :overnight { return limits.night_start }
  is_unmarked = every span in shift.spans { not span.from.is_marked and not span.to.is_marked }
  if is_unmarked { limits.unmarked_start } else { none }
}

// Whether the cell on `day` points back to the one on `source`, and that one is filled in.
pub spec fn repeats(sheet: Sheet, day: DayIndex, source: DayIndex) -> Bool {
  source < day
    and not (parse_cell(sheet.entries[source].cell, sheet.first_day.plus(source)) returns :blank)
    and parse_cell(sheet.entries[day].cell, sheet.first_day.plus(day)) returns cell
    and match cell {
      :same_as(named) => named == sheet.first_day.plus(source)
      :ditto => source == day - 1
      :blank | :off | :shift(_) | :leave(_) => false
    }
}

// Anything meets a blank total, and nothing meets one that can't be read. `leave` is all the leave
// that the total covers, which it may count or leave out.
pub spec fn meets_total(typed: [u8], worked: Int, leave: Int) -> Bool {
  parse_total(typed) returns meanings
    and (meanings.is_empty()
      or any meaning in meanings { meaning == worked or meaning == worked + leave })
}

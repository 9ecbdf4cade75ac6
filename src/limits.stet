// Judges one day's reading by the shift limits and that day's stated total.

import ./cells { Shift }
import ./clock { Weekday }
import ./lengths { Minutes }
import ./lunch { UsualLunch }
import ./readings { Reading }

// A range of minutes, which includes both ends.
pub data Bounds { least: Minutes, most: Minutes } where least <= most

fn Bounds.allows(self, minutes: Int) -> Bool { @least <= minutes <= @most }

// What a shift can look like at this workplace, in minutes. Starts count from the midnight that
// begins the cell's day.
pub data Limits {
  // When a shift may start if its cell has no am, pm, 24-hour time or kind of shift.
  unmarked_start: Bounds,
  // When a shift may start if its cell says "days".
  day_start: Bounds,
  // When a shift may start if its cell says "nights" or "overnight". From 1440 on, that's the next
  // morning.
  night_start: Bounds,
  // From a shift's first start to its last end, breaks included.
  longest_span: Minutes,
  // A day's time worked and its leave, together.
  worked: Bounds,
  // The length of a "less …" or of the usual lunch, other than 0.
  deducted: Bounds,
  // From the end of one day's shift to the start of a later day's.
  shortest_rest: Minutes,
  // The employee's usual minutes on each weekday, or 0 for none. Monday's are first, whichever day
  // the sheet begins on.
  usual_days: [Minutes; 7],
  // This comes off a long shift that has no gap, unless its cell states a break. Its minutes have
  // to be 0, or within `deducted`.
  usual_lunch: UsualLunch,
} where usual_lunch.minutes == 0 or deducted.least <= usual_lunch.minutes <= deducted.most

pub fn Limits.usual_day(self, weekday: Weekday) -> Minutes { @usual_days[Int(weekday)] }

// What became of a reading. If it breaks several rules, this is the first of them.
pub type Verdict =
  | possible
  | start_outside_limits
  | span_too_long
  | break_outside_limits
  | worked_outside_limits
  | day_total_differs
  // The week can be read, but not with this reading of this day.
  | clashes_with_week

// Returns the starts that a cell's words allow, or none if the marks on its times are to decide.
pub fn start_bounds(shift: Shift, limits: Limits) -> Bounds? {
  match shift.kind {
    :days => limits.day_start
    :nights | :overnight => limits.night_start
    :unstated => {
      has_mark = shift.spans.any(span => span.from.is_marked or span.to.is_marked)
      if has_mark { none } else { limits.unmarked_start }
    }
  }
}

pub spec fn obeys(reading: Reading, starts: Bounds?, totals: [Minutes], limits: Limits) -> Bool {
  with_leave = reading.worked + (reading.leave?.minutes else 0)
  if not totals.is_empty()
      and not (any total in totals { total == reading.worked or total == with_leave }) {
    return false
  }

  if with_leave > 0 and not (limits.worked.least <= with_leave <= limits.worked.most) {
    return false
  }

  first = reading.intervals.first() else return true
  (if starts is some(bounds) { bounds.least <= first.start <= bounds.most })
    and reading.intervals[reading.intervals.size - 1].end - first.start <= limits.longest_span
    and (reading.deducted == 0 or limits.deducted.least <= reading.deducted <= limits.deducted.most)
}

// `totals` is what the day's stated total can mean, and is empty if there isn't one. The limits are
// for shifts and leave, so a day off only has to agree with its total.
pub fn judge(reading: Reading, starts: Bounds?, totals: [Minutes], limits: Limits) -> Verdict {
  claim (result == :possible) == obeys(reading, starts, totals, limits)

  if not reading.intervals.is_empty() {
    start = reading.intervals[0].start
    end = reading.intervals[reading.intervals.size - 1].end
    if starts is some(bounds) and not bounds.allows(start) { return :start_outside_limits }
    if end - start > limits.longest_span { return :span_too_long }
    if reading.deducted > 0 and not limits.deducted.allows(reading.deducted) {
      return :break_outside_limits
    }
  }

  with_leave = reading.worked + reading.leave_minutes()
  if with_leave > 0 and not limits.worked.allows(with_leave) { return :worked_outside_limits }

  if agrees_with(totals, reading.worked, reading.leave_minutes()) {
    :possible
  } else {
    :day_total_differs
  }
}

// Some people count leave in a total, and some don't.
pub fn agrees_with(totals: [Minutes], worked: Size, leave: Size) -> Bool {
  totals.is_empty() or totals.any(total => total == worked or total == worked + leave)
}

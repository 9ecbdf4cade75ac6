// Days, times and intervals. A time is a count of minutes from the midnight that begins its cell's
// day, so 6am the next morning is 1800, and an overnight interval is a plain subtraction.

pub const minutes_per_day = 1440
pub const half_day = 720

pub table Weekday | short: Str | long: Str {
  monday          | "Mon"      | "Monday"
  tuesday         | "Tue"      | "Tuesday"
  wednesday       | "Wed"      | "Wednesday"
  thursday        | "Thu"      | "Thursday"
  friday          | "Fri"      | "Friday"
  saturday        | "Sat"      | "Saturday"
  sunday          | "Sun"      | "Sunday"
}

pub type DayIndex = Int where 0 <= it < 7

pub fn Weekday.plus(self, days: DayIndex) -> Weekday { Weekday.all[(Int(self) + days) % 7] }

pub fn Weekday.days_until(self, later: Weekday) -> DayIndex {
  (Int(later) - Int(self)).floor_mod(7)
}

// Minutes from the midnight that begins a cell's day. A night shift can start on the next day, and
// so end on the day after that.
pub type Time = Int where 0 <= it < 3 * minutes_per_day

// The minutes from `start` up to, but not including, `end`.
pub data Interval { start: Time, end: Time } where start < end

pub fn Interval.minutes(self) -> Int { @end - @start }

// The part of an interval that's on one calendar day. `day` is 0 for the cell's own day and 1 for
// the next. `start` and `end` count from that day's midnight, so a part that runs up to the next
// midnight ends at 1440.
pub data Piece { day: Int, start: Int, end: Int }

// Cuts an interval at each midnight, for pay rates that depend on the calendar day.
export fn split_at_midnight(interval: Interval) -> List<Piece> {
  // **No minute is lost,** and none is added or moved.
  claim result.sum(piece => piece.end - piece.start) == interval.end - interval.start
  claim every piece in result {
    0 <= piece.start < piece.end <= 1440
      and interval.start <= piece.day * 1440 + piece.start
      and piece.day * 1440 + piece.end <= interval.end
  }

  claim every i in 1..result.size { result[i].day == result[i - 1].day + 1 }

  var pieces = List<Piece>()
  for day in 0..3 {
    midnight = day * minutes_per_day
    start = max(interval.start - midnight, 0)
    end = min(interval.end - midnight, minutes_per_day)
    if start < end { pieces.push(Piece { day, start, end }) }
  }

  pieces
}

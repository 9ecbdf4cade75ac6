import ./spellings {
  break_spellings, day_name, marked_spellings, twenty_four_hour_spellings, unmarked_spellings,
}

// Shows a time that isn't marked with a ?, and a named day with a +.
fn time_text(time: TypedTime) -> Text {
  mark = if time.is_marked { "" } else { "?" }
  day = time.day.map(days => "+{days}") else ""
  "{time.minute / 60}:{(time.minute % 60).zero_pad(2)}{mark}{day}"
}

fn parsed(typed: Str) -> Text {
  cell = parse_cell(typed, :monday) catch e { return "unreadable at {e.near else "the end"}" }
  :shift(shift) = cell else return "{cell}"
  spans = shift.spans.map(span => "{time_text(span.from)}-{time_text(span.to)}").join(" ")
  kind = if shift.kind == :unstated { "" } else { " {shift.kind.name}" }
  less = if shift.deductions.is_empty() { "" } else { " less {shift.deductions}" }
  leave = shift.leave.map(typed_leave => " + {typed_leave.kind.label} {typed_leave.amount}") else ""
  "{spans}{kind}{less}{leave}"
}

test parsed {
  "9-1, 2-530"                    => "9:00?-1:00? 2:00?-5:30?"
  "10-6 nights less 30"           => "10:00?-6:00? nights less [30, 1800]"
  "9 to 12.30 & 1:15 till 5 9-10" => "9:00?-0:30? 1:15?-5:00? 9:00?-10:00?"
  "Day shift 7-3, minus 1h lunch" => "7:00?-3:00? days less [60]"
  "overnight shift 5-8"           => "5:00?-8:00? overnight"
  "10-6 less 45m, nights"         => "10:00?-6:00? nights less [45]"
  "10-6 no lunch, nights"         => "10:00?-6:00? nights less [0]"
  "9-1 and 2-3 + 4-5; 6-7 / 8-9"  => "9:00?-1:00? 2:00?-3:00? 4:00?-5:00? 6:00?-7:00? 8:00?-9:00?"
  "9a-5 P.M."                     => "9:00-17:00"
  "12am-12pm"                     => "0:00-12:00"
  "12 noon-midnight"              => "12:00-0:00"
  "0900-1730"                     => "9:00-17:30"
  "1000-1130"                     => "10:00?-11:30?"
  "0-09:00pm"                     => "0:00-21:00"
  "16:00-24:00"                   => "16:00-0:00+1"
  "Mon 10pm-Tue 6"                => "22:00+0-6:00?+1"
  "Tue 9-Tue 24:00"               => "9:00?+1-0:00+2"
}

fn span_of(typed: Str, today: Weekday = :monday) -> Span {
  :shift(shift) = parse_cell("{typed}-{typed}", today) else panic("not a shift")
  shift.spans[0]
}

test "every minute of the day is read as it was typed, in each of its spellings" {
  for minute in 0..1440 {
    unmarked = TypedTime { minute: minute % 720, is_marked: false }
    for typed in unmarked_spellings(minute) {
      expect span_of(typed) == Span { from: unmarked, to: unmarked }
    }

    marked = TypedTime { minute, is_marked: true }
    for typed in marked_spellings(minute) {
      expect span_of(typed) == Span { from: marked, to: marked }
    }
  }
}

test "every minute of the day has one meaning in a cell that uses the 24-hour clock" {
  for minute in 0..1440 {
    time = time_text(TypedTime { minute, is_marked: true })
    for typed in twenty_four_hour_spellings(minute) {
      expect parsed("{typed}-1300, 0900-{typed}") == "{time}-13:00 9:00-{time}"
    }
  }
}

// What a time shows of its cell's clock. Each shows more than the one before.
type Evidence = nothing | leading_zero | hour_over_12

// Each sort of time, what it shows, and what it means in a cell that shows each of those.
const sorts_of_time: [(Str, Evidence, [Str; 3]); 18] = [
  ("09", :leading_zero, ["", "9:00", "9:00"]),
  ("0:30", :leading_zero, ["", "0:30", "0:30"]),
  ("13", :hour_over_12, ["", "", "13:00"]),
  ("2400", :hour_over_12, ["", "", "0:00+1"]),
  ("1030", :nothing, ["10:30?", "10:30", "10:30"]),
  ("12.00", :nothing, ["0:00?", "12:00", "12:00"]),
  ("Tue 11:15", :nothing, ["11:15?+1", "11:15+1", "11:15+1"]),
  ("930", :nothing, ["9:30?", "9:30?", "9:30"]),
  ("9:30", :nothing, ["9:30?", "9:30?", "9:30"]),
  ("Tue 1.15", :nothing, ["1:15?+1", "1:15?+1", "1:15+1"]),
  ("9", :nothing, ["9:00?"; 3]),
  ("12", :nothing, ["0:00?"; 3]),
  ("530pm", :nothing, ["17:30"; 3]),
  ("1030pm", :nothing, ["22:30"; 3]),
  ("05:30p", :nothing, ["17:30"; 3]),
  ("17:00pm", :nothing, ["17:00"; 3]),
  ("1200 midnight", :nothing, ["0:00"; 3]),
  ("noon", :nothing, ["12:00"; 3]),
]

test "a leading zero marks a cell's four-digit times, and an hour over 12 its three-digit ones too" {
  for first in sorts_of_time {
    for second in sorts_of_time {
      for third in sorts_of_time {
        times = [first, second, third]
        shown = max(Int(first.1), max(Int(second.1), Int(third.1)))
        meant = times.map(time => time.2[shown])

        // A break isn't a time, so it shows nothing.
        for (less, minutes) in [("030m", 30), ("1330m", 1330)] {
          expect parsed("{first.0}-{second.0}, 1-{third.0} less {less}")
            == "{meant[0]}-{meant[1]} 1:00?-{meant[2]} less [{minutes}]"
        }
      }
    }
  }
}

test "each name of a day is that day, in a time and in a repeat" {
  for today in 0..7 {
    for later in 0..7 {
      named = Weekday.all[(today + later) % 7]
      expect span_of("{day_name(today + later)} 9", Weekday.all[today]).from.day == later
      expect span_of("{named.name} 9", Weekday.all[today]).from.day == later
      expect parse_cell("same as {day_name(today + later)}", Weekday.all[today]) == :same_as(named)
    }
  }

  expect ["tues", "weds", "thur", "thurs"].filter_map(parse_weekday)
    == [:tuesday, :wednesday, :thursday, :thursday]
}

test "each word means the same as its plainest form" {
  expect parsed("9 {each("to", "till", "til", "until")} 5") == parsed("9-5")
  expect parsed("9-1 {each(",", ";", "/", "&", "+", "and")} 2-5") == parsed("9-1 2-5")
  expect parsed("9-5 {each("day", "day shift")}") == parsed("9-5 days")
  expect parsed("9-5 {each("night", "night shift")}") == parsed("9-5 nights")
  expect parsed("9-5 minus 30 {each("break", "lunch", "dinner", "tea", "meal")}")
    == parsed("9-5 less 30")
  expect parsed("9-{each("17pm", "17:00pm")}") == parsed("9-5pm")
}

test "cells that have no times" {
  expect parse_cell(" \t", :friday) == :blank
  expect parse_cell(each("OFF", "rest", "-"), :friday) == :off
  expect parse_cell(each("same as Mon", "as monday"), :friday) == :same_as(:monday)
  expect parse_cell(each("ditto", "\"", "same", "same as above", "as yesterday"), :friday) == :ditto
}

test "a stop after a word never changes the break that follows it" {
  word = each("less", "MINUS")
  for minutes in 0..=120 {
    for typed in break_spellings(minutes) {
      expect parsed("9-5 {word}. {typed}") == parsed("9-5 {word} {typed}")
      expect parse_cell("9-5 {word}.{typed}", :monday) fails Unreadable { .. }
    }
  }
}

// Each sort of thing that a cell is made of.
const parts: [Str; 12] = [
  "9-1", "2pm-noon", "nights", "shift", "less 30", "no break", "lunch", "off", "as Mon", ",", "/",
  "&",
]

test "no lunch and no break mean less 0, and go where that does, but never cover leave" {
  words = each("no lunch", "No Break")
  pieces: [Str; 10] = ["", "9-1", "nights", "less 30", "off", "as Mon", "sick 2h", ",", "/", "&"]
  around = pieces.flat_map(first => pieces.map(second => "{first} {second}"))
  for before in around {
    for after in around {
      after_less = after.replace("& sick", ", sick")
      expect cell_in("{before} {words} {after}") == cell_in("{before} less 0h0m {after_less}")
    }
  }
}

fn cell_in(typed: Str) -> Cell? {
  parse_cell(typed, :friday) catch _ { none }
}

test "no cell can end in a sign that says there's more" {
  ending = each(",", ";", "/", "&", "+", "and") + each("", ".", " \r\n")
  var cells: List<Text> = [""]
  for _ in 0..4 {
    cells = cells.flat_map(cell => parts.map(part => "{cell}{part} "))
    for cell in cells {
      expect parse_cell(cell + ending, :friday) fails Unreadable { .. }
    }
  }
}

test "what isn't understood is refused, and never skipped" {
  for (typed, near) in [
    ("maternity", "maternity"),
    ("9", "the end"),
    ("9-5, 6", "the end"),
    ("9-5+", "the end"),
    ("9-1 &", "the end"),
    ("9-1 and 2-3 + 4-5; 6-7 / 8-9,", "the end"),
    ("9-1 and less 30", "less"),
    ("9-5 + nights", "nights"),
    ("9-5 30", "30"),
    ("9-5 1/2", "/"),
    ("9.5-5", "9.5"),
    (".30-5", ".30"),
    ("9-575", "575"),
    ("9-2401", "2401"),
    ("9-13am", "am"),
    ("9-3 noon", "the end"),
    ("9-5 lunch 12-1", "lunch"),
    ("9-5 less lunch", "lunch"),
    ("9-5 less 12-1", "-"),
    ("9-5 less 30 lunch 12-1", "12"),
    ("9-5 less 30 less 15", "less"),
    ("no lunch", "no"),
    ("9-1 no", "no"),
    ("9-1 no dinner", "no"),
    ("9-1 no lunch break", "break"),
    ("9-1 no lunch less 30", "less"),
    ("9-1 less 30 no lunch", "no"),
    ("sick no lunch", "no"),
    ("same as Mon no lunch", "no"),
    ("days 9-5 nights", "nights"),
    ("nights", "the end"),
    ("off 9-5", "9"),
    ("same as Mon less 30", "less"),
    ("same as last week", "last"),
  ] {
    expect parsed(typed) == "unreadable at {near}"
  }
}

const whole_shifts: [Str; 8] = [
  "9-1",
  "9-1, 2-3 and 4-5",
  "1000-1300",
  "nights, 10-2",
  "10-2 night shift",
  "9-1 less 1h",
  "9-1, no lunch",
  "9-1, less 30 lunch, days",
]

test "a leave before or after a whole shift changes nothing else in it, unless a less may cover it" {
  (leave, meant) = each(
    ("sick 2h", "sick length([120])"),
    ("0130 mins B/H", "bank holiday length([130])"),
    ("1/2 day A/L", "holiday half_day"),
    ("rest of day off sick", "sick rest_of_day"),
  )

  for shift in whole_shifts {
    for between in [",", " and", " &", "+", " then"] {
      expect parsed("{shift}{between} {leave}")
        == if shift.contains("less") and between is " and" | " &" {
          "unreadable at {between.trim()}"
        } else {
          "{parsed(shift)} + {meant}"
        }

      expect parsed("{leave}{between} {shift}") == "{parsed(shift)} + {meant}"
    }

    for between in ["", ";", " /", ",,", ", and", ", then"] {
      expect parse_cell("{shift}{between} {leave}", :monday) fails Unreadable { .. }
      expect parse_cell("{leave}{between} {shift}", :monday) fails Unreadable { .. }
    }
  }
}

// A list of things that come off a shift could go on with the leave, if "and" joins it.
test "no leave is read where it may be something else to take off the shift" {
  less = each("less", "MINUS")
  (before, after) = each(
    ("9-1", ""),
    ("9-1 and 2-5,", " lunch"),
    ("10-6", " nights"),
    ("10-6", " tea, night shift"),
  )
  leaves: [Str; 4] = ["2h sick", "hol 90m", "half day B/H", "sick rest of day"]
  for minutes in 0..=120 {
    for length in break_spellings(minutes) {
      shift = "{before} {less} {length}{after}"
      leave = leaves[minutes % 4]
      alone = parsed(shift)
      for joiner in ["and", "&"] {
        expect parsed("{shift} {joiner} {leave}") == "unreadable at {joiner}"
        expect parsed("{leave} {joiner} {shift}").starts_with("{alone} + ")
      }

      for joiner in [",", "+", "then"] {
        expect parsed("{shift} {joiner} {leave}").starts_with("{alone} + ")
      }
    }
  }
}

test "an and after a less is what's asked about, even if the shift can't be read as far as the less" {
  expect parsed("{each("9-5 ish", "9-5 no lunch")} less 30 and 2h sick") == "unreadable at and"
  expect parsed("9-5 ish and 2h sick") == "unreadable at ish"
  expect parsed("9-5 less lunch and 2h sick") == "unreadable at lunch"
}

test "a leave that's out of place, or lacks its amount, is refused" {
  for (typed, near) in [
    ("sick, 9-1", ","),
    ("9-1, sick", "the end"),
    ("9-1, sick 2", "2"),
    ("9-1, sick 2h nights", "nights"),
    ("9-1, sick 2h, less 30", "sick"),
    ("sick 2h, 9-1, hol 2h", "hol"),
    ("sick 2h, 9-1,", "the end"),
    ("sick 2h then", "the end"),
    ("sick 2h, ditto", "ditto"),
    ("off, sick 2h", ","),
    (", sick 2h", "the end"),
    ("9-1 then 2-5", "then"),
    ("9-1, half day", "half"),
    ("9-1, 4h", "h"),
    ("rest of day", "of"),
  ] {
    expect parsed(typed) == "unreadable at {near}"
  }
}

import ./spellings { break_spellings, total_spellings }

fn total(typed: Str) -> Text {
  meanings = parse_total(typed) catch e { return "unreadable at {e.near else "the end"}" }
  meanings.map(minutes => length_text(minutes)).join(" or ")
}

test total {
  "-"              => ""
  " "              => ""
  "8"              => "8h"
  "0"              => "0m"
  "37.5"           => "37h30m"
  "37:30"          => "37h30m"
  "7.75 hrs"       => "7h45m"
  "7h30"           => "7h30m"
  "7 hours 5 mins" => "7h05m"
  "450m"           => "7h30m"
  "8.00"           => "8h"
  "7.30"           => "7h18m or 7h30m"
  "7.50"           => "7h30m or 7h50m"
  "7.33"           => "7h20m or 7h33m"
  "7.01"           => "7h01m"
  "730"            => "7h30m or 12h10m or 730h"
  "7.99"           => "unreadable at 7.99"
  "7:60"           => "unreadable at 7:60"
  "7h75"           => "unreadable at 75"
  "7.5m"           => "unreadable at m"
  "7,5"            => "unreadable at ,"
  "-8"             => "unreadable at 8"
  "8 ish"          => "unreadable at ish"
}

test "each unit's names mean that unit" {
  expect total("8 {each("h", "hr", "hrs", "hour", "hours")}") == "8h"
  expect total("8 {each("m", "min", "mins", "minute", "minutes")}") == "8m"
}

test "a bare break can be in minutes or in hours" {
  var tokens = Tokens("1")
  expect read_length(edit tokens, :break_length) == [1, 60]
}

type WeekMinutes = Int where 0 <= it <= 10_080

test "a written length has one meaning" (minutes: WeekMinutes) {
  expect parse_total(length_text(minutes)) == [minutes]
}

test "every minute can be stated as decimal hours" {
  for minutes in 0..120 {
    expect parse_total((F64(minutes) / 60.0).to_fixed(2)).has(minutes)
  }
}

// Every length up to 30 hours, and so all that a day's total or a break can be.
test "a length means all that could have been typed that way, and nothing else" {
  purpose = each(Purpose.all)
  var meant = Map<Text, List<Int>>()
  for minutes in 0..=1800 {
    spellings = if purpose == :total { total_spellings(minutes) } else { break_spellings(minutes) }
    for typed in spellings { meant.get_or_insert(typed, []).push_unique(minutes) }
  }

  for typed, expected in meant {
    var tokens = Tokens(typed)
    meanings = read_length(edit tokens, purpose).map(minutes => Int(minutes))
    expect tokens.is_done() and meanings.filter(minutes => minutes <= 1800) == expected
  }
}

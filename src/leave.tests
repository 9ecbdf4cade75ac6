import ./spellings { leave_length_spellings, leave_names }

// The leave that the text begins with, and the first word that's left after it.
fn read_from(typed: Str) -> Text {
  var tokens = Tokens(typed)
  leave = read_leave(edit tokens).map(found => "{found.kind.label} {found.amount}") else "no leave"
  if tokens.peek() is some(word) { "{leave}, then {word}" } else { leave }
}

test read_from {
  "Sick"                => "sick usual_day"
  "4h sick"             => "sick length([240])"
  "sick 7.30 hrs"       => "sick length([438, 450])"
  "3h45 hol."           => "holiday length([225])"
  "B/H 90m"             => "bank holiday length([90])"
  "1/2 day A/L"         => "holiday half_day"
  "off sick half day"   => "sick half_day"
  "rest of day sick, 9" => "sick rest_of_day, then ,"
  "half day sick 2h"    => "sick half_day, then 2"
  "holiday 0.5"         => "holiday usual_day, then 0.5"
  "sick 3:30"           => "sick usual_day, then 3:30"
  "sick 7.5m"           => "sick usual_day, then 7.5"
  "sick 7.99h"          => "sick usual_day, then 7.99"
  "2 sick"              => "no leave, then 2"
  "4h"                  => "no leave, then 4"
  "half day"            => "no leave, then half"
  "off"                 => "no leave, then off"
  "bank"                => "no leave, then bank"
  "maternity"           => "no leave, then maternity"
}

test "each name of a kind is that kind, with an amount on either side" {
  for kind, names in leave_names() {
    label = LeaveKind.all[kind].label
    for name in names {
      expect read_from(name) == "{label} usual_day"
      expect read_from("{name} 2h") == "{label} length([120])"
      expect read_from("2h {name}") == "{label} length([120])"
    }
  }
}

test "a length of leave means all that could have been typed that way, and nothing else" {
  var meant = Map<Text, List<Int>>()
  for minutes in 0..=1800 {
    for typed in leave_length_spellings(minutes) {
      meant.get_or_insert(typed, []).push_unique(minutes)
    }
  }

  for typed, expected in meant {
    expect read_from("sick {typed}") == "sick length({expected})"
    expect read_from("{typed} sick") == "sick length({expected})"
  }
}

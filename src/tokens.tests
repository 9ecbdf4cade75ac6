fn words_of(typed: [u8]) -> Text { Tokens(typed).words.join("|") }

test words_of {
  "9-1, 2-530"              => "9|-|1|,|2|-|530"
  "  9:30AM to 5.15 p.m. "  => "9:30|am|to|5.15|pm"
  "9\u{2013}5\u{a0}less.5h" => "9|-|5|less|.5|h"
  "Same as Tues."           => "same|as|tues"
  "9--5."                   => "9|-|-|5"
  "9: 30"                   => "9|:|30"
  ""                        => ""
}

test "a byte that isn't UTF-8 is kept as a sign, so that it's asked about" {
  expect words_of(['9', 0x96, '5']) == "9|\u{fffd}|5"
}

test parse_number {
  "930"                  => some(:bare(930))
  "9:30"                 => some(:colon(9, 30))
  "7.5"                  => some(:tenths(7, 5))
  ".25"                  => some(:hundredths(0, 25))
  "9:3"                  => none
  ":30"                  => none
  "7.125"                => none
  "9:30:00"              => none
  "1.2.3"                => none
  "99999999999999999999" => none
  "am"                   => none
}

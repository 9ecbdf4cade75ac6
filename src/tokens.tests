fn words_of(typed: [u8]) -> Text { Tokens(typed).words.join("|") }

test words_of {
  "9-1, 2-530"              => "9|-|1|,|2|-|530"
  "  9:30AM to 5.15 p.m. "  => "9:30|am|to|5.15|pm"
  "9\u{2013}5\u{a0}less.5h" => "9|-|5|less|.|5|h"
  "less .5h"                => "less|.5|h"
  "Same as Tues."           => "same|as|tues"
  "9--5."                   => "9|-|-|5"
  "9: 30"                   => "9|:|30"
  ""                        => ""
}

test "a byte that isn't UTF-8 is kept as a sign, so that it's asked about" {
  expect words_of(['9', 0x96, '5']) == "9|\u{fffd}|5"
}

test parse_number {
  "930"                  => some(:bare(930))
  "9:30"                 => some(:colon(9, 30))
  "7.5"                  => some(:tenths(7, 5))
  ".25"                  => some(:hundredths(0, 25))
  "9:3"                  => none
  ":30"                  => none
  "7.125"                => none
  "9:30:00"              => none
  "1.2.3"                => none
  "99999999999999999999" => none
  "am"                   => none
}

// Every text of up to five characters, with one character for each way that they're treated.
fn short_texts() -> List<Text> {
  var texts: List<Text> = [""]
  for size in 0..5 {
    longest = texts.filter(text => text.size == size)
    for next in ["9", "p", ".", ":", "-", " "] { texts.append(longest.map(text => text + next)) }
  }

  texts
}

test "nothing is left out but spaces, and the stop that ends a word or a number" {
  for typed in short_texts() {
    kept = Tokens(typed).words.join("")
    expect kept.replace(".", "") == typed.replace(".", "").replace(" ", "")
    expect typed.count(".") - kept.count(".") <= typed.count("p.") + typed.count("9.")
  }
}

test "a stop that joins a word to a digit is never dropped, or made part of the number" {
  for typed in short_texts() {
    lone_stops = Tokens(typed).words.count(word => word == ".")
    expect lone_stops >= typed.count("p.9") + typed.count("p..9")
  }
}

test "space around a text never changes its words" {
  space = each(" ", "\r\n", "\u{a0}")
  for typed in short_texts() { expect words_of("{space}{typed}{space}") == words_of(typed) }
}

import ./samples { anything, office, sheet_of }
import ./sheets { parse_sheet }

// Each day's chosen first start and last end in hours, or a ? if nothing was chosen.
fn chosen(lines: [Str], total: Str = "", limits: Limits = office) -> Text {
  decision = decide(parse_sheet(sheet_of(lines, total), limits), limits)
  decision.days[..lines.size]
    .map(day => {
      outline = outline_of(day.chosen else return "?")
      "{F64(outline.start) / 60.0}-{F64(outline.end) / 60.0}"
    })
    .join(" ")
}

test "the limits settle the spec's examples" {
  expect chosen(["9-1, 2-530", "same as Mon", "10-6 nights less 30"]) == "9-17.5 9-17.5 22-30"
}

test "a total can't tell a day from a night of the same length" {
  expect chosen(["9-1, 2-530 = 7.5"], limits: anything) == "?"
}

test "a day's total settles it" {
  expect chosen(["7-8"]) == "?"
  expect chosen(["7-8 = 1", "7-8 = 13"]) == "7-8 7-20"
}

test "a week's total settles the days only if it can be shared out in one way" {
  expect chosen(["7-8", "6-7", "9-5"], "34") == "7-20 6-19 9-17"
  expect chosen(["7-8", "6-7", "9-5"], "22") == "? ? 9-17"
}

test "a length with two meanings settles a day only if just one of them fits" {
  // The break is 18 or 30 minutes, which leaves 7h30m or 7h18m, and "7.30" can be either.
  expect chosen(["9am-4:48pm less 0.30 = 7.30"]) == "?"
  expect chosen(["9am-4:48pm less 0.30"], "7.30") == "?"
  expect chosen(["9am-4:48pm less 0.30 = 7.30"], each("7:30", "7.3")) == "9-16.8"
  expect chosen(["9am-5pm less 100"]) == "?"
  expect chosen(["9am-5pm less 100"], each("7", "620", "6.33")) == "9-17"
}

test "a total on a repeated day settles its source" {
  expect chosen(["7-8", "ditto", "ditto = 13"]) == "7-20 7-20 7-20"
}

test "the next day's start settles a shift" {
  limits = Limits { ..office, unmarked_start: anything.unmarked_start }
  expect chosen(["10-6", "", "9am-5pm"], limits: limits) == "? 0-0 9-17"
  expect chosen(["10-6", "9am-5pm"], limits: limits) == "10-18 9-17"
}

test "readings that differ only in the middle are still two readings" {
  expect chosen(["6am-7, 8-9, 10-11pm = 15"], limits: anything) == "?"
}

test "nothing is chosen in a week that has no reading" {
  expect chosen(["9am-5pm", "9am-5pm"], each("15:59", "16:01", "lots")) == "? ?"
  expect chosen(["9am-5pm", each("maternity", "9-5 = 7", "9-5 = lots", "= 8", "as Fri")]) == "? ?"
  expect chosen(["10pm-7am", "6am-noon"], limits: anything) == "? ?"
}

test "a reading that the week rules out says so" {
  decision = decide(parse_sheet(sheet_of(["7am-8"], "13"), office), office)
  expect decision.days[0].candidates.map(each => each.verdict) == [:clashes_with_week, :possible]
}

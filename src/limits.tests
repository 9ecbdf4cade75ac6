import ./cells { parse_cell }
import ./readings { day_off, plausible_readings }
import ./samples { office }

fn verdicts(typed: Str, totals: [Minutes] = []) -> List<Verdict> {
  :shift(shift) = parse_cell(typed, :monday) else panic("not a shift")
  starts = start_bounds(shift, office)
  plausible_readings(shift, office.usual_lunch)
    .map(reading => judge(reading, starts, totals, office))
}

test "a cell's words say when it may start" {
  expect verdicts(each("10-6", "10-6 days"))
    == [:possible, :span_too_long, :start_outside_limits, :start_outside_limits]
  expect verdicts("10-6 nights").find(:possible) == 2
  expect verdicts("10pm-6am days") == [:start_outside_limits]
}

test "one mark is enough to allow an unusual start" {
  expect verdicts("10-6am") == [:span_too_long, :possible]
}

test "each limit includes its ends" {
  for (inside, outside, verdict) in [
    ("4am-noon days", "3:59am-noon days", Verdict.start_outside_limits),
    ("3:59pm-8pm days", "4pm-8pm days", :start_outside_limits),
    ("6am-8pm less 2h", "6am-8:01pm less 2h", :span_too_long),
    ("9am-5pm less 5m", "9am-5pm less 4m", :break_outside_limits),
    ("9am-5pm less 2h", "9am-5pm less 121m", :break_outside_limits),
    ("9am-10am", "9am-9:59am", :worked_outside_limits),
    ("6am-7pm", "6am-7:01pm", :worked_outside_limits),
  ] {
    expect verdicts(inside) == [:possible] and verdicts(outside) == [verdict]
  }
}

test "a day's total has to agree to the minute, in one of its meanings" {
  expect verdicts("9am-5pm", [468, 480]) == [:possible]
  expect verdicts("9am-5pm", [each(479, 481)]) == [:day_total_differs]
}

test "a day off needs no shortest shift, but can't have hours" {
  expect judge(day_off(), none, [], office) == :possible
  expect judge(day_off(), none, [0], office) == :possible
  expect judge(day_off(), none, [480], office) == :day_total_differs
}

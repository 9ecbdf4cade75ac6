import ./cells { parse_cell }
import ./hours { times_of }
import ./samples { no_usual_lunch }

fn readings_of(typed: Str) -> List<Reading> {
  :shift(shift) = parse_cell(typed, :monday) else panic("not a shift")
  plausible_readings(shift, no_usual_lunch)
}

// Counts hours on past 24, so that 30 is 6am the next day.
fn hours_text(intervals: [Interval]) -> Text {
  intervals.map(each => "{F64(each.start) / 60.0}-{F64(each.end) / 60.0}").join(" ")
}

fn listed(typed: Str) -> Text {
  readings_of(typed).map(reading => hours_text(reading.intervals)).join(" | ")
}

test listed {
  "9-5"               => "9-17 | 9-29 | 21-29 | 21-41"
  "9-5pm"             => "9-17 | 21-41"
  "10pm-6am"          => "22-30"
  "9-9"               => "9-21 | 9-33 | 21-33 | 21-45"
  "8am-8am"           => "8-32"
  "9am-1, 2-530"      => "9-13 14-17.5 | 9-13 14-29.5 | 9-13 26-29.5 | 9-25 26-29.5"
  "1am-5am"           => "1-5"
  "1am-5am nights"    => "1-5 | 25-29"
  "5pm-8 overnight"   => "17-32"
  "1am-5am overnight" => "25-29"
  "Tue 1am-5am"       => "25-29"
  "24:00-08:00"       => "24-32"
  "Wed 9-5"           => ""
  "9am-5pm, 4pm-6pm"  => ""
}

test "a night shift loses no minute at midnight" {
  [reading] = readings_of("11:59pm-12:01am") else panic("not one reading")
  expect reading.worked == 2
}

test "the gaps are breaks, and intervals that touch have none" {
  [reading] = readings_of("9am-1pm, 2pm-3pm, 3pm-5:30pm") else panic("not one reading")
  expect hours_text(reading.breaks) == "13-14" and reading.worked == 450
}

test "each meaning of a break that leaves some work is a reading" {
  expect readings_of("9am-5pm less 30").map(reading => reading.worked) == [450]
  expect readings_of("9am-5pm less 1").map(reading => reading.worked) == [479, 420]
  expect readings_of("9am-5pm less 8h").is_empty()
}

// Tries each of the typed times in each of six half days.
fn slow_timelines(times: [TypedTime], can_start_next_day: Bool) -> List<List<Int>> {
  var found = List<List<Int>>()
  for code in 0..6.pow(times.size) {
    line = List.filled_by(times.size, i => code / 6.pow(i) % 6 * 720 + times[i].minute % 720)
    var is_good = line[0] < if can_start_next_day { 2160 } else { 1440 }
    for i, time in times {
      if time.is_marked and line[i] % 1440 != time.minute { is_good = false }
      if time.day is some(day) and line[i] / 1440 != day { is_good = false }
      if i > 0 and line[i] < line[i - 1] + i % 2 { is_good = false }
      if line[i] > line[0] + 1440 { is_good = false }
    }

    if is_good { found.push(line) }
  }

  found.sorted()
}

type EvenHour = Int where 0 <= it < 12
type Mark = bare | also_bare | marked | today | tomorrow
data Sample { hour: EvenHour, mark: Mark }
type Samples = List<(Sample, Sample)> where 1 <= it.size <= 2

fn Sample.time(self) -> TypedTime {
  TypedTime {
    minute: if @mark == :marked { @hour * 120 } else { @hour % 6 * 120 },
    is_marked: @mark == :marked,
    day: match @mark {
      :today => 0
      :tomorrow => 1
      else => none
    },
  }
}

test "the readings are those that trying everything finds" (samples: Samples, is_nights: Bool) {
  spans = samples.map(((from, to)) => Span { from: from.time(), to: to.time() })
  shift = Shift { spans, kind: if is_nights { :nights } else { :unstated }, deductions: [] }
  var times = List<TypedTime>()
  for span in spans { times.extend([span.from, span.to]) }

  found = plausible_readings(shift, no_usual_lunch).map(reading => times_of(reading.intervals))
  expect found.sorted() == slow_timelines(times, is_nights or times[0].day is not none)
}

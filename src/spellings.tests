// The ways in which a person might type a time or a length, for the tests to read back. These only
// write, and call nothing of the library's, so they don't share the parsers' mistakes.

const day_names: [Str; 7] = ["Mon", "Tue", "Wed", "Thu", "Fri", "Sat", "Sun"]

// `day` counts from a Monday.
pub fn day_name(day: Int) -> Text { day_names[day % 7] }

// These spellings of `time`, each after the name of its day. `weekday` is its cell's.
pub fn with_day_name(texts: [Text], time: Int, weekday: Int) -> List<Text> {
  texts.map(text => "{day_name(weekday + time / 1440)} {text}")
}

// Ways to type a time that don't say which half of the day it's in.
pub fn unmarked_spellings(time: Int) -> List<Text> {
  hour = (time / 60 + 11) % 12 + 1
  minute = (time % 60).zero_pad(2)
  var texts: List<Text> = ["{hour}{minute}", "{hour}:{minute}", "{hour}.{minute}"]
  if time % 60 == 0 { texts.push("{hour}") }
  texts
}

// Ways to type a time on the 24-hour clock, with four digits.
pub fn four_digit_spellings(time: Int) -> List<Text> {
  hour = (time / 60 % 24).zero_pad(2)
  minute = (time % 60).zero_pad(2)
  ["{hour}{minute}", "{hour}:{minute}", "{hour}.{minute}"]
}

// Ways to type a time on the 24-hour clock, with its minutes, and with or without a leading zero.
pub fn twenty_four_hour_spellings(time: Int) -> List<Text> {
  texts = four_digit_spellings(time)
  texts + texts.filter_map(text => text.strip_prefix("0").map(rest => Text(rest)))
}

// Ways to type a time that say which half of the day it's in, whatever else the cell has.
pub fn marked_spellings(time: Int) -> List<Text> {
  hour = time / 60 % 24
  marks: List<Text> = if hour < 12 { ["am", "a", " A.M."] } else { ["pm", "p", " P.M."] }
  var texts = unmarked_spellings(time).flat_map(digits => marks.map(mark => digits + mark))

  // From 1000 to 1259, the 24-hour clock looks just like a time with no mark.
  if 1 <= hour < 10 or hour > 12 { texts.append(four_digit_spellings(time)) }
  if hour == 0 { texts.append(twenty_four_hour_spellings(time)) }

  if time % 1440 == 0 { texts.extend(["midnight", "12 midnight"]) }
  if time % 1440 == 720 { texts.extend(["noon", "midday", "12 noon"]) }
  texts
}

// Ways to type a total. Many of them are also ways to type some other total.
pub fn total_spellings(minutes: Int) -> List<Text> {
  hours = minutes / 60
  past = (minutes % 60).zero_pad(2)
  decimal = F64(minutes) / 60.0
  var texts: List<Text> = ["{hours}:{past}", "{hours}h{past}", "{minutes}m", "{hours}.{past}"]
  texts.push(decimal.to_fixed(2))
  if minutes % 6 == 0 { texts.push(decimal.to_fixed(1)) }
  if minutes % 60 == 0 { texts.extend(["{hours}", "{hours} hrs"]) }
  if hours > 0 { texts.push("{hours}{past}") }
  if minutes >= 100 { texts.push("{minutes}") }

  // Any of the bare numbers can be filled out with zeros, as a 24-hour time is.
  texts.extend(["{hours.zero_pad(2)}{past}", minutes.zero_pad(4)])
  if minutes % 60 == 0 { texts.push(hours.zero_pad(4)) }
  texts
}

// A break is typed as a total is, except that even a small number can be minutes.
pub fn break_spellings(minutes: Int) -> List<Text> { total_spellings(minutes) + ["{minutes}"] }

// Ways to type a length of leave, which needs its unit.
pub fn leave_length_spellings(minutes: Int) -> List<Text> {
  hours = minutes / 60
  past = (minutes % 60).zero_pad(2)
  decimal = F64(minutes) / 60.0
  var texts: List<Text> = ["{hours}h{past}", "{hours}h {past}m", "{minutes}m", "{minutes} mins"]
  texts.extend(["{hours}:{past} hrs", "{hours}.{past} hrs", "{decimal.to_fixed(2)} hrs"])
  if minutes % 6 == 0 { texts.push("{decimal.to_fixed(1)}h") }
  if minutes % 60 == 0 { texts.push("{hours}h") }
  texts
}

// The names of sickness, of holiday and of a bank holiday. A timesheet uses the first of each.
pub fn leave_names() -> List<List<Text>> {
  [
    ["sick", "off sick"],
    ["holiday", "hol", "hols", "annual leave", "A/L", "AL"],
    ["bank holiday", "bank hol", "public holiday", "B/H", "BH"],
  ]
}

// Why the pieces of a timesheet still say the same once they're put together.

part of timesheet

// Whether the text is free of the marks that a cell is cut at, and of those that name leave.
spec fn is_plain(text: [u8]) -> Bool {
  every byte in text { byte != ',' and byte != 'l' and byte != 'k' and byte != 'y' }
}

spec fn is_time_text(text: [u8], today: Weekday, time: Int) -> Bool {
  time_in(text, today) == time
    and is_plain(text)
    and text.size > 0
    and text.find_or_end('m') == text.size - 1
    and text[text.size - 1] == 'm'
}

spec fn is_interval_text(text: [u8], today: Weekday, interval: Interval) -> Bool {
  says_interval(text, today, interval)
    and is_plain(text)
    and text.size > 0
    and text[text.size - 1] == 'm'
}

proof fn joins_intervals(texts: [[u8]], today: Weekday, intervals: [Interval]) {
  require texts.size == intervals.size, texts.size > 0
  require every i, text in texts { is_interval_text(text, today, intervals[i]) }
  claim says_intervals(texts.join(", "), today, intervals)
  claim not texts.join(", ").has('l') and texts.join(", ").ends_with("m")
  claim not names_leave(texts.join(", "))
  decreases texts.size

  last = texts.size - 1
  if last > 0 { joins_intervals(texts[..last], today, intervals[..last]) }
}

spec fn has_nothing_to_trim(text: [u8]) -> Bool { text.size > 0 and text[text.size - 1] > ' ' }

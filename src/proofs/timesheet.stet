// Why the pieces of a timesheet still say the same once they're put together.

part of timesheet

// Whether the text is free of the marks that a cell is cut at.
spec fn is_plain(text: [u8]) -> Bool {
  every byte in text { byte != ',' and byte != 'l' }
}

spec fn is_time_text(text: [u8], today: Weekday, time: Int) -> Bool {
  time_in(text, today) == time
    and is_plain(text)
    and text.size > 0
    and text.find_or_end('m') == text.size - 1
    and text[text.size - 1] == 'm'
}

spec fn is_interval_text(text: [u8], today: Weekday, interval: Interval) -> Bool {
  says_interval(text, today, interval)
    and is_plain(text)
    and text.size > 0
    and text[text.size - 1] == 'm'
}

proof fn joins_times(start: [u8], end: [u8], today: Weekday, interval: Interval) {
  require is_time_text(start, today, interval.start), is_time_text(end, today, interval.end)
  claim is_interval_text(start + " to " + end, today, interval)

  text = start + " to " + end
  prove text.find_or_end('m') + 1 == start.size
  prove text[..start.size] == start and text[start.size + 4..] == end
}

proof fn joins_intervals(texts: [[u8]], today: Weekday, intervals: [Interval]) {
  require texts.size == intervals.size, texts.size > 0
  require every i, text in texts { is_interval_text(text, today, intervals[i]) }
  claim says_intervals(texts.join(", "), today, intervals)
  claim not texts.join(", ").has('l') and texts.join(", ").ends_with("m")
  decreases texts.size

  last = texts.size - 1
  if last > 0 {
    joins_intervals(texts[..last], today, intervals[..last])
    earlier = texts[..last].join(", ")
    text = texts.join(", ")
    prove text == earlier + ", " + texts[last]
    prove text.find_last(',') == earlier.size
    prove text[..earlier.size] == earlier and text[earlier.size + 2..] == texts[last]
  }
}

proof fn adds_a_break(spans: [u8], length: [u8], today: Weekday, reading: Reading) {
  require says_intervals(spans, today, reading.intervals), not spans.has('l')
  require length_in(length) == reading.deducted
  claim says_reading(spans + " less " + length, today, reading)

  text = spans + " less " + length
  prove text.find('l') == spans.size + 1
  prove text[..spans.size] == spans and text[spans.size + 6..] == length
}

spec fn has_nothing_to_trim(text: [u8]) -> Bool { text.size > 0 and text[text.size - 1] > ' ' }

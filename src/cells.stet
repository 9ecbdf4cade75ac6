// Parses one cell into what it says, without deciding anything that it leaves open.

import ./clock { DayIndex, Weekday, half_day, minutes_per_day }
import ./leave { TypedLeave, read_leave }
import ./lengths { Minutes, read_length }
import ./tokens { Tokens, Unreadable, parse_number }

pub type Cell = blank | off | same_as(Weekday) | ditto | shift(Shift) | leave(TypedLeave)

pub data Shift {
  spans: List<Span>,
  kind: ShiftKind,
  // What a "less …" can mean. This is empty if the cell states no break.
  deductions: List<Minutes>,
  // Leave for another part of the day.
  leave: TypedLeave? = none,
} where spans.size > 0, every i in 0..deductions.size { not deductions[..i].has(deductions[i]) }

// An overnight shift is a night shift that runs past the midnight which ends its cell's day.
pub type ShiftKind = unstated | days | nights | overnight

pub data Span { from: TypedTime, to: TypedTime }

pub type MinuteOfDay = Int where 0 <= it < minutes_per_day

pub data TypedTime {
  // If the time isn't marked, this is its morning meaning.
  minute: MinuteOfDay,
  // Whether it says which half of the day it's in, by am, pm or the 24-hour clock.
  is_marked: Bool,
  // How many days after the cell's own it's said to be, as in "Tue 6am".
  day: Int? = none,
}

// What a joining word can join. `next_interval` is none if it can't go between intervals, and is
// required if it says that there was more work, so that "9-5+" can't be paid as "9-5".
table Joiner  | next_interval: NextInterval? | joins_leave: Bool | continues_a_less: Bool {
  comma       | :optional                    | true              | false
  divider     | :optional                    | false             | false
  plus        | :required                    | true              | false
  conjunction | :required                    | true              | true
  then        | none                         | true              | false
}

type NextInterval = optional | required

table parse_joiner(word: Str) -> Joiner? {
  ","          => :comma
  ";" or "/"   => :divider
  "+"          => :plus
  "and" or "&" => :conjunction
  "then"       => :then
  else         => none
}

fn is_joiner(word: Str) -> Bool { parse_joiner(word) is not none }

fn is_leave_joiner(word: Str) -> Bool { parse_joiner(word)?.joins_leave == true }

// Parses the cell for `today`.
pub fn parse_cell(typed: [u8], today: Weekday) -> Cell fails Unreadable {
  var tokens = Tokens(typed)
  cell = read_cell(edit tokens, today)
  tokens.finish()

  // "9-1," was cut short, and paying it would lose the afternoon.
  if tokens.ends_with(is_joiner) { fail tokens.unreadable() }
  cell
}

fn read_cell(edit tokens: Tokens, today: Weekday) -> Cell fails Unreadable {
  if tokens.is_done() { return :blank }

  // Leave is tried first, since "off sick" and "rest of day" begin as a day off does.
  if read_leave(edit tokens) is some(leave) { return read_after_leave(edit tokens, today, leave) }
  if tokens.accept(["off", "rest", "-"]) { return :off }
  read_repeat(edit tokens) else :shift(read_shift_then_leave(edit tokens, today))
}

fn read_repeat(edit tokens: Tokens) -> Cell? fails Unreadable {
  if tokens.accept(["ditto", "\""]) { return :ditto }

  says_same = tokens.accept(["same"])
  if not tokens.accept(["as"]) {
    return if says_same { :ditto } else { none }
  }

  if tokens.accept(["above", "yesterday"]) { return :ditto }
  :same_as(tokens.next_as(parse_weekday) else fail tokens.unreadable())
}

// Reads the rest of a cell that begins with leave, which is a shift or nothing.
fn read_after_leave(edit tokens: Tokens, today: Weekday, take leave: TypedLeave) -> Cell
    fails Unreadable {
  if leave.amount != :usual_day and tokens.accept_if(is_leave_joiner) {
    (shift, _) = read_shift(edit tokens, today, leave)
    return :shift(shift)
  }

  // With no hours, there's no rest of the day.
  if leave.amount == :rest_of_day { fail tokens.unreadable() }
  :leave(leave)
}

// Reads a shift, and any leave after it. The leave is cut off first, or the 2 in "9-1, 2h sick"
// would begin another interval.
fn read_shift_then_leave(edit tokens: Tokens, today: Weekday) -> Shift fails Unreadable {
  (joiner, leave) = tokens.cut_ending(is_leave_joiner, read_closing_leave)
    else return read_shift(edit tokens, today, none).0
  (shift, wording) = read_shift(edit tokens, today, leave)

  // In "9-5 less 30 and 2h sick", the sickness may come off the shift too. The question names the
  // same word if the shift stops being readable before its "less".
  if parse_joiner(joiner)?.continues_a_less == true
      and (wording == :less or tokens.has_unread(less_words)) {
    fail Unreadable { near: joiner }
  }

  shift
}

// Beside hours, a leave has to state its amount. In "9-1, sick", those might be the hours missed.
fn read_closing_leave(edit tokens: Tokens) -> TypedLeave? fails Unreadable {
  leave = try read_leave(edit tokens)
  if leave.amount == :usual_day { fail tokens.unreadable() }
  leave
}

// The intervals have to come before the break. In "9-5 less 30 lunch 12-1", the "12-1" isn't work.
fn read_shift(edit tokens: Tokens, today: Weekday, take leave: TypedLeave?) -> (Shift, BreakWording)
    fails Unreadable {
  // The kind can be in any one of three places, as in "nights 10-6", "10-6 nights less 30" and
  // "10-6 less 30, nights". Once it's found, a second one is left unread, and so gets a question.
  var kind = read_kind(edit tokens)
  spans = read_spans(edit tokens, today)
  if kind == :unstated { kind = read_kind(edit tokens) }
  (wording, deductions) = read_break(edit tokens)
  if wording != :unstated { _ = tokens.accept([","]) }
  if kind == :unstated { kind = read_kind(edit tokens) }
  (Shift { spans, kind, deductions, leave }, wording)
}

fn read_spans(edit tokens: Tokens, today: Weekday) -> List<Span> fails Unreadable {
  claim if succeeds { result.size > 0 }

  var spans: List<RawSpan> = [read_span(edit tokens, today)]
  while has_next_interval(edit tokens) { spans.push(read_span(edit tokens, today)) }
  on_one_clock(spans)
}

// Moves past any joiner that can go between intervals, and says whether another interval comes
// next.
fn has_next_interval(edit tokens: Tokens) -> Bool {
  tokens.next_as(word => parse_joiner(word)?.next_interval) == :required
    or (tokens.peek() is some(word) and can_begin_time(word))
}

// How a break was typed. "no lunch" means "less 0", but only a "less" can seem to cover leave too.
type BreakWording = unstated | no_lunch | less

const less_words: [Str; 2] = ["less", "minus"]

// Returns how the break that comes next was typed, and each thing that it can mean.
fn read_break(edit tokens: Tokens) -> (BreakWording, List<Minutes>) fails Unreadable {
  claim if succeeds { result.1.all_distinct(minutes => minutes) }

  if tokens.accept_phrase(["no", "lunch"]) or tokens.accept_phrase(["no", "break"]) {
    return (:no_lunch, [0])
  }

  if not tokens.accept(less_words) { return (:unstated, []) }
  meanings = read_length(edit tokens, :break_length)
  _ = tokens.accept(["break", "lunch", "dinner", "tea", "meal"])
  (:less, meanings)
}

fn read_kind(edit tokens: Tokens) -> ShiftKind {
  kind = tokens.next_as(parse_kind) else return :unstated
  _ = tokens.accept(["shift"])
  _ = tokens.accept([","])
  kind
}

table parse_kind(word: Str) -> ShiftKind? {
  "day" or "days"     => :days
  "night" or "nights" => :nights
  "overnight"         => :overnight
  else                => none
}

data RawSpan { from: RawTime, to: RawTime }

// A time before it's known which clock its cell uses.
data RawTime { face: Face, day: DayIndex? }

// A time is in words if it has am, pm, noon or midnight.
type Face = in_words(MinuteOfDay) | bare(Digits)

// What shows that a time is on the 24-hour clock. Each shows more of its cell than the one before.
type ClockSign = nothing | leading_zero | hour_over_12

fn stronger(one: ClockSign, other: ClockSign) -> ClockSign {
  if Int(one) > Int(other) { one } else { other }
}

fn Face.sign(self) -> ClockSign {
  match self {
    :bare(digits) if digits.hour > 12 => :hour_over_12
    :bare(digits) if digits.has_leading_zero => :leading_zero
    :bare(_) | :in_words(_) => :nothing
  }
}

// Whether a bare time is on the 24-hour clock, by its own sign or by the strongest in its cell.
table is_on_24_hour_clock(own: ClockSign, in_cell: ClockSign, digit_count: Size) -> Bool {
  :leading_zero or :hour_over_12 | _                              | _ => true
  // "1000-2330" starts at 10am.
  _                              | :leading_zero or :hour_over_12 | 4 => true
  // "8:00-22:00" starts at 8am, but "08:30-5:00" can end at 5pm.
  _                              | :hour_over_12                  | 3 => true
  _                              | _                              | _ => false
}

fn on_one_clock(spans: [RawSpan]) -> List<Span> {
  var sign = ClockSign.nothing
  for span in spans {
    sign = stronger(sign, stronger(span.from.face.sign(), span.to.face.sign()))
  }

  spans.map(span => Span { from: span.from.in_cell(sign), to: span.to.in_cell(sign) })
}

fn RawTime.in_cell(self, cell_sign: ClockSign) -> TypedTime {
  day = @day.map(days => Int(days))
  match @face {
    :in_words(minute) => TypedTime { minute, is_marked: true, day }

    // 24:00 is the end of its day, and not the beginning.
    :bare(digits) if digits.hour == 24 => TypedTime {
      minute: 0,
      is_marked: true,
      day: (day else 0) + 1,
    }
    :bare(digits) => {
      is_marked = is_on_24_hour_clock(@face.sign(), cell_sign, digits.count)
      minute = digits.hour * 60 + digits.minute
      TypedTime { minute: if is_marked { minute } else { minute % half_day }, is_marked, day }
    }
  }
}

fn read_span(edit tokens: Tokens, today: Weekday) -> RawSpan fails Unreadable {
  from = read_time(edit tokens, today)
  if not tokens.accept(["-", "to", "till", "til", "until"]) { fail tokens.unreadable() }
  RawSpan { from, to: read_time(edit tokens, today) }
}

fn can_begin_time(word: Str) -> Bool {
  parse_digits(word) is not none
    or parse_named_time(word) is not none
    or parse_weekday(word) is not none
}

fn read_time(edit tokens: Tokens, today: Weekday) -> RawTime fails Unreadable {
  day = tokens.next_as(parse_weekday).map(named => today.days_until(named))
  if tokens.next_as(parse_named_time) is some(minute) {
    return RawTime { face: :in_words(minute), day }
  }

  digits = tokens.next_as(parse_digits) else fail tokens.unreadable()
  if tokens.next_as(word => marked_minute(digits, word)) is some(minute) {
    return RawTime { face: :in_words(minute), day }
  }

  RawTime { face: :bare(digits), day }
}

// `count` is how many digits were typed.
data Digits { hour: Size, minute: Size, count: Size, has_leading_zero: Bool }
  where hour <= 24 and minute < 60

// Reads "9", "930", "0930", "9:30" or "9.30". It leaves "9.5", which could be 9:30 or 9:50.
fn parse_digits(word: Str) -> Digits? {
  (hour, minute): (Int, Int) = match try parse_number(word) {
    :bare(n) if word.size <= 2 => (n, 0)
    :bare(n) if word.size <= 4 => (n / 100, n % 100)
    :colon(h, m) | :hundredths(h, m) if not word.starts_with(".") => (h, m)
    else => return none
  }

  if minute >= 60 or hour * 60 + minute > minutes_per_day { return none }
  count = word.bytes.count(byte => byte.is_digit())
  Digits { hour, minute, count, has_leading_zero: word.starts_with("0") }
}

// Returns none unless `mark` is a mark that can follow these digits.
fn marked_minute(digits: Digits, mark: Str) -> MinuteOfDay? {
  in_morning = digits.hour % 12 * 60 + digits.minute
  match mark {
    "am" | "a" if digits.hour <= 12 => in_morning
    "pm" | "p" if 1 <= digits.hour <= 23 => in_morning + half_day
    else => if digits.hour == 12 and digits.minute == 0 { parse_named_time(mark) } else { none }
  }
}

table parse_named_time(word: Str) -> MinuteOfDay? {
  "midnight"         => 0
  "noon" or "midday" => half_day
  else               => none
}

table parse_weekday(word: Str) -> Weekday? {
  "mon" or "monday"                        => :monday
  "tue" or "tues" or "tuesday"             => :tuesday
  "wed" or "weds" or "wednesday"           => :wednesday
  "thu" or "thur" or "thurs" or "thursday" => :thursday
  "fri" or "friday"                        => :friday
  "sat" or "saturday"                      => :saturday
  "sun" or "sunday"                        => :sunday
  else                                     => none
}

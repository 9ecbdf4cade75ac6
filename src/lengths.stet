// Lengths of time, as in "less 30" or a total of "37.5". One typed length can have several
// meanings: "7.30" is seven and a half hours to one person, and 7h18m to another. All of them are
// kept, and the rest of the sheet decides.

import ./tokens { Tokens, TwoDigits, Unreadable, Whole, parse_number, parse_whole }
import ./wording { length_in }

pub type Minutes = Int where 0 <= it <= 6_000_000

// What a length is for. A bare "30" can be minutes in a break, but never in a total.
pub type Purpose = break_length | total

const hour_words: [Str; 5] = ["h", "hr", "hrs", "hour", "hours"]
const minute_words: [Str; 5] = ["m", "min", "mins", "minute", "minutes"]

// Returns each thing that a stated total can mean, or nothing if it's blank or a dash.
pub fn parse_total(typed: [u8]) -> List<Minutes> fails Unreadable {
  var tokens = Tokens(typed)
  is_unstated = tokens.is_done() or tokens.accept(["-"])
  meanings = if is_unstated { List<Minutes>() } else { read_length(edit tokens, :total) }
  tokens.finish()
  meanings
}

// Returns each thing that the next length can mean, shortest first.
pub fn read_length(edit tokens: Tokens, purpose: Purpose) -> List<Minutes> fails Unreadable {
  claim if succeeds { result.size > 0 and result.all_distinct(minutes => minutes) }

  if tokens.next_as(fractional_hours) is some(meanings) {
    _ = tokens.accept(hour_words)
    return meanings
  }

  digits = tokens.peek()?.size else 0
  count = tokens.next_as(parse_whole) else fail tokens.unreadable()
  if tokens.accept(minute_words) { return [count] }
  if not tokens.accept(hour_words) { return without_unit(count, digits, purpose) }

  minutes = tokens.next_as(minutes_past_hour) else return [count * 60]
  _ = tokens.accept(minute_words)
  [count * 60 + minutes]
}

// Moves past the next length if it has its unit, and returns each thing that it can mean.
pub fn read_length_with_unit(edit tokens: Tokens) -> List<Minutes>? {
  is_in_minutes = tokens.has_second(minute_words) and parse_whole(try tokens.peek()) is not none
  if not is_in_minutes and not tokens.has_second(hour_words) { return none }
  read_length(edit tokens, :total) catch _ { none }
}

type MinutesPast = Int where 0 <= it < 60

fn minutes_past_hour(word: Str) -> MinutesPast? { MinutesPast.of(try word.parse_digits(10)) }

// "130" is 130 minutes, 130 hours, or 1:30 typed as the times are, and "030" is read in the same
// ways.
fn without_unit(count: Whole, digits: Size, purpose: Purpose) -> List<Minutes> {
  var meanings: List<Minutes> = [count * 60]
  if digits >= 3 or purpose == :break_length { meanings.push_unique(count) }
  if digits >= 3 and count % 100 < 60 { meanings.push_unique(count / 100 * 60 + count % 100) }
  meanings.sorted()
}

// The meanings of "7:30", "7.5" or "7.30".
fn fractional_hours(word: Str) -> List<Minutes>? {
  var meanings = List<Minutes>()
  match try parse_number(word) {
    :bare(_) => {}
    :colon(hours, minutes) => if minutes < 60 { meanings.push(hours * 60 + minutes) }
    :tenths(hours, tenths) => meanings.push(hours * 60 + tenths * 6)
    :hundredths(hours, digits) => {
      if minutes_rounding_to(digits) is some(minutes) { meanings.push(hours * 60 + minutes) }
      if digits < 60 { meanings.push_unique(hours * 60 + digits) }
    }
  }

  if meanings.is_empty() { none } else { meanings }
}

// People write 20 minutes as 0.33 of an hour. A hundredth is less than a minute, so at most one
// whole minute rounds to any two places.
fn minutes_rounding_to(hundredths: TwoDigits) -> MinutesPast? {
  minutes = (hundredths * 60 + 50) / 100
  if (minutes * 100 + 30) / 60 == hundredths { MinutesPast.of(minutes) } else { none }
}

// Writes a length so that it has only one meaning, as in "7h30m", "8h" or "45m".
pub fn length_text(minutes: Size) -> Text {
  claim length_in(result) == minutes

  proof number_reads_back(minutes / 60, 0)

  // The minutes read back too, though they're padded to two digits.
  proof number_reads_back(minutes % 60, 2)
  if minutes < 60 { return "{minutes}m" }
  if minutes % 60 == 0 { "{minutes / 60}h" } else { "{minutes / 60}h{(minutes % 60).zero_pad(2)}m" }
}

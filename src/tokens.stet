// Cuts typed text into words, numbers and signs, for the parsers of cells and totals.

// The text can't be understood. `near` is the word where reading stopped, or none if the text
// stopped short.
pub data Unreadable { near: Text? }

pub type Tokens { words: List<Text>, at: Size = 0 }

// Takes bytes and not text, so that a cell in the wrong encoding gets a question like any other
// typo.
pub fn Tokens.new(typed: [u8]) -> Tokens {
  chars = typed.utf8_lossy().char_list().map(plain_char)
  last = chars.find_last_where(char => not char.is_space())
  var words = List<Text>(), previous = Kind.space
  for at, char in chars {
    is_before_digit = chars.get(at + 1) is some(next) and next.is_digit()

    // These are the stops in "a.m." and "Tues.", and one after the last number. Any other is kept,
    // since "9am-1pm..." says that there was more.
    if char == '.' and not is_before_digit and chars.get(at - 1) is some(before) {
      if before is 'a'..='z' or (before.is_digit() and last == at) { continue }
    }

    kind = kind_of(char, previous, is_before_digit)
    if kind == :sign or (kind != :space and kind != previous) { words.push("") }
    if kind != :space and edit words.last() is some(word) { word.push_char(char) }
    previous = kind
  }

  Tokens { words }
}

// Undoes capitals, and what a word processor does to dashes, spaces and quotes.
fn plain_char(char: Char) -> Char {
  match char {
    '\u{2010}'..='\u{2015}' | '\u{2212}' => '-'
    '\u{a0}' | '\u{202f}' => ' '
    '\u{201c}' | '\u{201d}' => '"'
    else => char.lower_ascii()
  }
}

type Kind = space | letter | number | sign

fn kind_of(char: Char, previous: Kind, is_before_digit: Bool) -> Kind {
  match char {
    'a'..='z' => :letter
    '0'..='9' => :number
    // The stop in "less.60" could be punctuation or a decimal point, so it's neither.
    '.' if previous == :letter => :sign
    '.' | ':' if is_before_digit => :number
    else => if char.is_space() { :space } else { :sign }
  }
}

pub fn Tokens.is_done(self) -> Bool { @at >= @words.size }

pub fn Tokens.peek(self) -> Text? { @words.get(@at) }

// Whether the word after the next is one of `choices`.
pub fn Tokens.has_second(self, choices: [Str]) -> Bool {
  @words.get(@at + 1) is some(word) and choices.has(word)
}

// Whether any of the words that haven't been read is one of `choices`.
pub fn Tokens.has_unread(self, choices: [Str]) -> Bool {
  not @is_done() and @words[@at..].any(word => choices.has(word))
}

pub fn Tokens.ends_with(self, is_wanted: fn(Str) -> Bool) -> Bool {
  @words.last() is some(word) and is_wanted(word)
}

// Moves past the next word if `meaning` knows it, and returns what it means.
pub fn Tokens.next_as<T: Owned>(edit self, meaning: fn(Str) -> T?) -> T? {
  found = try meaning(try @words.get(@at))
  @at += 1
  found
}

// Moves past the next word if it's wanted.
pub fn Tokens.accept_if(edit self, is_wanted: fn(Str) -> Bool) -> Bool {
  is_next = @words.get(@at) is some(word) and is_wanted(word)
  if is_next { @at += 1 }
  is_next
}

// Moves past the next word if it's one of `choices`.
pub fn Tokens.accept(edit self, choices: [Str]) -> Bool { @accept_if(word => choices.has(word)) }

// Moves past the next words if they're those of `phrase`.
pub fn Tokens.accept_phrase(edit self, phrase: [Str]) -> Bool {
  for offset, expected in phrase {
    if not (@words.get(@at + offset) is some(word) and word == expected) { return false }
  }

  @at += phrase.size
  true
}

// Moves past what `reader` reads, unless it returns none.
pub fn Tokens.attempt<T: Owned>(edit self, reader: fn(edit Tokens) -> T?) -> T? {
  start = @at
  found = reader(edit self)
  if found is none { @at = start }
  found
}

// If `reader` reads something from the words after the last joiner, this returns that joiner and
// what was read, and cuts the text off before them.
pub fn Tokens.cut_ending<T: Owned>(
  edit self,
  is_joiner: fn(Str) -> Bool,
  reader: fn(edit Tokens) -> T? fails Unreadable,
) -> (Text, T)? fails Unreadable {
  last = try @words.find_last_where(word => is_joiner(word))
  var ending = Tokens { words: copy @words[last + 1..] }
  found = try reader(edit ending)
  ending.finish()
  joiner = @words[last]
  @words.truncate(last)
  (joiner, found)
}

pub fn Tokens.unreadable(self) -> Unreadable { Unreadable { near: @peek() } }

// Fails if anything is left, since a word that's ignored could have changed the meaning.
pub fn Tokens.finish(self) fails Unreadable {
  if not @is_done() { fail @unreadable() }
}

// A week has 10,080 minutes, so no time or length needs more than five digits.
pub type Whole = Int where 0 <= it <= 99_999
pub type TwoDigits = Int where 0 <= it <= 99

// A number as it was typed, before it's known to be a time or a length.
pub type Number =
  | bare(Whole)                   // 930
  | colon(Whole, TwoDigits)       // 9:30
  | tenths(Whole, TwoDigits)      // 9.5
  | hundredths(Whole, TwoDigits)  // 9.30

pub fn parse_number(word: Str) -> Number? {
  if word.cut(':') is (before, some(after)) {
    if after.size != 2 { return none }
    return :colon(try parse_whole(before), try TwoDigits.of(try parse_whole(after)))
  }

  (before, some(after)) = word.cut('.') else return :bare(try parse_whole(word))
  whole = if before.is_empty() { 0 } else { try parse_whole(before) }
  fraction = try TwoDigits.of(try parse_whole(after))
  match after.size {
    1 => :tenths(whole, fraction)
    2 => :hundredths(whole, fraction)
    else => none
  }
}

pub fn parse_whole(digits: Str) -> Whole? { Whole.of(try digits.parse_digits(10)) }

// How codes and ranges are written, whether before a note's colon or astray in its text.
import unicode
import ./names

// As in 1AC.3. The speech also gives the side, through the speaking order.
pub data Code { speech: Text, number: Int }

pub Code is Shown {
  fn text(self) -> Text { "{@speech}.{@number}" }
}

// As in 1AC.1-3, which includes both ends. A single code is a span of one.
pub data Span { speech: Text, first: Int, last: Int } where first <= last

// Commas between codes are optional.
pub fn is_separator(c: Char) -> Bool { c.is_space() or c == ',' }

pub fn words(text: Str) -> List<Str> {
  unicode.split_where(text, is_separator).filter(word => not word.is_empty())
}

pub fn parse_span(word: Str) -> Span? {
  (start, end) = word.cut('-')
  code = try parse_code(start)
  last = if end is some(digits) { try digits.parse_digits(10) } else { code.number }
  if last < code.number { return none }
  Span { speech: code.speech, first: code.number, last }
}

pub fn parse_code(word: Str) -> Code? {
  (speech, digits) = word.cut('.')
  if not names.is_valid(speech) { return none }
  Code { speech, number: try (try digits).parse_digits(10) }
}

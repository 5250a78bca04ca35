// Finds a link that was written after a note's colon, where it would be taken for text.
import unicode
import ./names
import ./order { Order }
import ./syntax

// The keys of the names that a flow's links can use.
pub type Names { speeches: Set<Text>, groups: Set<Text> }

pub fn Names.new(order: Order?, groups: [Str]) -> Names {
  var speeches = Set<Text>()
  if order is some(known) {
    speeches.extend(known.speeches.map(speech => names.key(speech.name)))
  }

  Names { speeches, groups: Set.of(groups.map(name => names.key(name))) }
}

const signs = ascii_set(">^")

// Returns the words of a note's text that hold a link.
pub fn Names.find_link(self, text: Str) -> Text? {
  if text.bytes.find_in(signs) is none { return none }

  // The text is also tried as it was written, since a name may have an invisible letter.
  visible = unicode.split_where(text, unicode.is_default_ignorable).join("")
  @find_by_words(text) else @find_by_words(visible) else @find_by_signs(visible)
}

// A sign before a code is always a link. One before a group's name is prose if it follows a word,
// as in "warming > econ", unless a bracket has opened since, as in "no link (> econ)".
fn Names.find_by_signs(self, text: Str) -> Text? {
  var follows_word = false
  for (at, c) in unicode.char_indices(text) {
    if unicode.is_letter(c) or unicode.is_digit(c) { follows_word = true }
    if is_opening_bracket(c) { follows_word = false }
    if c is not '>' | '^' { continue }

    (gap, target) = unicode.split_prefix_where(text[at + 1..], next => {
      next.is_space() or is_opening_bracket(next) or is_quotation_mark(next)
    })

    if @starts_with_code(target) or (not follows_word and @starts_with_group(target)) {
      (_, start) = unicode.split_suffix_where(text[..at], each => not each.is_space())
      (end, _) = unicode.split_prefix_where(target, each => not each.is_space())
      return "{start}{c}{gap}{end}"
    }
  }

  none
}

// Finds what's written as it would be before the colon, even after a word, as in "warming >econ".
fn Names.find_by_words(self, text: Str) -> Text? {
  words = syntax.words(text)
  for at, word in words {
    if looks_like_link(word) { return word }

    pieces = word.split_in(signs)
    for sign in 1..pieces.size {
      is_joined = ends_in_word(pieces[sign - 1])
      if @starts_with_code(pieces[sign]) or (not is_joined and @starts_with_group(pieces[sign])) {
        return word
      }

      if sign == pieces.size - 1 and pieces[sign].is_empty() and words.get(at + 1) is some(next) {
        is_first = at == 0 and not is_joined
        if @starts_with_code(next) or (is_first and @starts_with_group(next)) {
          return "{word} {next}"
        }
      }
    }
  }

  none
}

fn Names.starts_with_code(self, text: Str) -> Bool {
  (name, rest) = unicode.split_prefix_where(text, is_in_name)
  rest.bytes is ['.', '0'..='9', ..] and @speeches.has(names.key(name))
}

fn Names.starts_with_group(self, text: Str) -> Bool {
  @groups.has(names.key(unicode.split_prefix_where(text, is_in_name).0))
}

// The shaft of an arrow counts too, as in "tax->econ".
fn ends_in_word(text: Str) -> Bool {
  text.char_list().last() is some(c) and (is_in_name(c) or c is '-' | '=')
}

fn is_in_name(c: Char) -> Bool {
  c == '_' or not (c.is_space() or unicode.is_punctuation_or_symbol(c))
}

fn is_opening_bracket(c: Char) -> Bool {
  unicode.category(c) is :open_punctuation and not is_quotation_mark(c)
}

// Unicode files these quotation marks with the brackets, or with other marks.
const other_quotation_marks = "\"'`‚„⹂\u{301d}\u{301e}\u{301f}」』﹂﹄\u{ff02}\u{ff07}\u{ff63}"

fn is_quotation_mark(c: Char) -> Bool {
  unicode.category(c) is :initial_punctuation | :final_punctuation
    or other_quotation_marks.chars.has(c)
}

const punctuation = ascii_set(".:;!?()[]")

// Ordinary text, such as >50% or >1.5, isn't taken for a link.
fn looks_like_link(word: Str) -> Bool {
  word.trim_chars(punctuation).split_in(signs) is ["", rest]
    and syntax.parse_span(rest) is some(span)
    and names.has_letter(span.speech)
}

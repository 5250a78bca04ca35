// Finds a link that was written after a note's colon, where it would be taken for text.
import unicode
import ./names
import ./notation { Group }
import ./order { Order }

// The keys of the names that a flow's links can use.
pub type Names { speeches: Set<Text>, groups: Set<Text> }

pub fn Names.new(order: Order?, groups: [Group]) -> Names {
  var speeches = Set<Text>()
  if order is some(known) {
    speeches.extend(known.speeches.map(speech => names.key(speech.name)))
  }

  Names { speeches, groups: Set.of(groups.map(group => names.key(group.name))) }
}

const signs = ascii_set(">^")

// Returns the first link in a note's text, as it was written. A sign before a code is always a
// link. One that stands between a word and a group's name is prose, as in "warming > econ".
pub fn Names.find_link(self, text: Str) -> Text? {
  if text.bytes.find_in(signs) is none { return none }

  words = notation.words(text)
  for at, word in words {
    if notation.looks_like_link(word) { return word }

    pieces = word.split_in(signs)
    for sign in 1..pieces.size {
      is_joined = ends_in_word(pieces[sign - 1])
      if @starts_with_code(pieces[sign]) or (not is_joined and @starts_with_group(pieces[sign])) {
        return word
      }

      if sign == pieces.size - 1 and pieces[sign].is_empty() and words.get(at + 1) is some(next) {
        is_first = at == 0 and not is_joined
        if @starts_with_code(next) or (is_first and @starts_with_group(next)) {
          return "{word} {next}"
        }
      }
    }
  }

  none
}

fn Names.starts_with_code(self, text: Str) -> Bool {
  (name, rest) = unicode.split_prefix_where(text, is_in_name)
  rest.bytes is ['.', '0'..='9', ..] and @speeches.has(names.key(name))
}

fn Names.starts_with_group(self, text: Str) -> Bool {
  @groups.has(names.key(unicode.split_prefix_where(text, is_in_name).0))
}

// The shaft of an arrow counts too, as in "tax->econ".
fn ends_in_word(text: Str) -> Bool {
  text.char_list().last() is some(c) and (is_in_name(c) or c is '-' | '=')
}

fn is_in_name(c: Char) -> Bool { c == '_' or not unicode.is_punctuation_or_symbol(c) }

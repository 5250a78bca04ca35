// Finds a *stray* link: one that's written after a note's colon, where it would be taken for text.
//
// Each > or ^ in the text is judged by what it points at, the gap in between, and what leads up to
// it. `link_form` is the whole rule, and the rest of this file reads those facts from the text.
import unicode
import ./names
import ./order { Order }
import ./syntax

// A plain link is written much as it would be before the colon. Any other is loose.
type Form = plain | loose

type Target =
  | code   // It's in one of the order's speeches, or its whole word has a link's shape.
  | group  // It's a group's name.

type Gap =
  | empty
  | spaces
  | commas    // It has commas, and perhaps spaces.
  | wrappers  // It has opening brackets or quotation marks, and perhaps spaces.
  | mixed     // It has both commas and wrappers.

// Returns none if the sign is just text. The rows are in the order of README.md's list, and the
// last three columns are those of a `Lead`.
table link_form(
  target: Target,
  gap: Gap,
  is_joined: Bool,
  is_in_first_word: Bool,
  is_opening: Bool,
) -> Form? {
  :code  | :empty or :spaces or :commas   | _     | _    | _    => :plain  // no link > 1AC.1
  :code  | :wrappers                      | _     | _    | _    => :loose  // no link >(1AC.1)
  :group | :empty                         | false | _    | _    => :plain  // warming >econ
  :group | :spaces or :commas             | false | true | _    => :plain  // no:> econ
  :group | :empty or :spaces or :wrappers | _     | _    | true => :loose  // no link (> econ)
  _      | _                              | _     | _    | _    => none    // warming > econ
}

// The words that an error quotes.
type Stray { form: Form, words: Text }

// The keys of the names that a flow's links can use.
pub type Names { speeches: Set<Text>, groups: Set<Text> }

pub fn Names.new(order: Order?, groups: [Str]) -> Names {
  var speeches = Set<Text>()
  if order is some(known) {
    speeches.extend(known.speeches.map(speech => names.key(speech.name)))
  }

  Names { speeches, groups: Set.of(groups.map(name => names.key(name))) }
}

const signs = ascii_set(">^")

// Returns the words of a note's text that hold a link.
pub fn Names.find_link(self, text: Str) -> Text? {
  if text.bytes.find_in(signs) is none { return none }

  // Invisible characters are ignored, unless there's a plain link in spite of them. That's quoted
  // as it was written, since a name may have an invisible letter.
  visible = unicode.split_where(text, unicode.is_default_ignorable).join("")
  if visible != text and @plainest_link(text) is some(stray) and stray.form is :plain {
    return stray.words
  }

  @plainest_link(visible)?.words
}

// Returns the first plain link, or else the first loose one.
fn Names.plainest_link(self, text: Str) -> Stray? {
  var lead = Lead {}, first_loose: Stray? = none
  for (at, c) in unicode.char_indices(text) {
    if c is '>' | '^' {
      sign = Sign.at(text, at)
      form = @judge(sign, lead)
      if form == :plain { return Stray { form: :plain, words: sign.plain_quote() } }
      if form == :loose and first_loose is none {
        first_loose = Stray { form: :loose, words: sign.loose_quote() }
      }
    }

    lead.add(c)
  }

  first_loose
}

fn Names.judge(self, sign: Sign, lead: Lead) -> Form? {
  (name, rest) = unicode.split_prefix_where(sign.after, is_in_name)
  is_code =
    rest.bytes is ['.', '0'..='9', ..] and (@speeches.has(names.key(name)) or sign.has_link_shape())
  form = try link_form(
    if is_code { :code } else { :group },
    sign.gap_kind(),
    lead.is_joined(),
    lead.is_in_first_word,
    lead.is_opening,
  )

  // A key is slow to make, so a group's name is only looked up where it would be a link.
  if is_code or @groups.has(names.key(name)) { form } else { none }
}

// What leads up to a sign. It's kept up as the text is read, so that no sign has to search back.
type Lead {
  last: Char = ' ',
  is_in_first_word: Bool = true,
  is_opening: Bool = true,  // There's no letter or digit yet, or none since an opening bracket.
}

fn Lead.add(edit self, c: Char) {
  if syntax.is_separator(c) and not syntax.is_separator(@last) { @is_in_first_word = false }
  if unicode.is_letter(c) or unicode.is_digit(c) {
    @is_opening = false
  } else if is_opening_bracket(c) {
    @is_opening = true
  }

  @last = c
}

// Is the sign joined to a word, or to the shaft of an arrow, as in "tax->econ"?
fn Lead.is_joined(self) -> Bool { is_in_name(@last) or @last is '-' | '=' }

// A note's whole text, cut at one of its signs.
type Sign { before: Str, mark: Str, gap: Str, after: Str }

fn Sign.at(text: Str, at: Int) -> Sign {
  (gap, after) =
    unicode.split_prefix_where(text[at + 1..], c => syntax.is_separator(c) or is_wrapper(c))
  Sign { before: text[..at], mark: text[at..at + 1], gap, after }
}

fn Sign.gap_kind(self) -> Gap {
  if @gap.is_empty() { return :empty }

  match (@gap.has(','), @gap.chars.any(is_wrapper)) {
    (false, false) => :spaces
    (true, false) => :commas
    (false, true) => :wrappers
    (true, true) => :mixed
  }
}

const punctuation = ascii_set(".:;!?()[]")

// Is the sign's word a link and nothing more, but for punctuation around it? Its speech needs a
// letter, so that ordinary text such as >1.5 isn't taken for one.
fn Sign.has_link_shape(self) -> Bool {
  var earlier = @before.trim_end_chars(punctuation)
  if earlier.next_back() is some(c) and not syntax.is_separator(c) { return false }

  @gap.is_empty()
    and syntax.parse_span(first_word(@after).trim_end_chars(punctuation)) is some(span)
    and names.has_letter(span.speech)
}

// Quotes the words of the sign and its target, as they would be read before the colon.
fn Sign.plain_quote(self) -> Text {
  (_, start) = unicode.split_suffix_where(@before, c => not syntax.is_separator(c))
  space = if @gap.is_empty() { "" } else { " " }
  "{start}{@mark}{space}{first_word(@after)}"
}

// Quotes everything from the space before the sign to the one after its target.
fn Sign.loose_quote(self) -> Text {
  (_, start) = unicode.split_suffix_where(@before, c => not c.is_space())
  (end, _) = unicode.split_prefix_where(@after, c => not c.is_space())
  "{start}{@mark}{@gap}{end}"
}

fn first_word(text: Str) -> Str {
  unicode.split_prefix_where(text, c => not syntax.is_separator(c)).0
}

fn is_in_name(c: Char) -> Bool {
  c == '_' or not (c.is_space() or unicode.is_punctuation_or_symbol(c))
}

fn is_wrapper(c: Char) -> Bool { is_opening_bracket(c) or is_quotation_mark(c) }

fn is_opening_bracket(c: Char) -> Bool {
  unicode.category(c) is :open_punctuation and not is_quotation_mark(c)
}

// Unicode files some quotation marks with the brackets, or with other marks.
fn is_quotation_mark(c: Char) -> Bool {
  unicode.category(c) is :initial_punctuation | :final_punctuation
    or c is '"' | '\'' | '`' | '‚' | '„' | '⹂' | '」' | '』' | '﹂' | '﹄'
    or c is '\u{301d}'..='\u{301f}' | '\u{ff02}' | '\u{ff07}' | '\u{ff63}'
}

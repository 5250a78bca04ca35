// These tests put a note's text together from parts, so they know what it is without reading it.
import random
import ./notation

const words: List<Text> = ["no", "link", "é", "税", "7", "٣", "econ"]
const spaces: List<Text> = [" ", "\t", "\u{a0}", "\u{3000}"]
const brackets: List<Text> = ["(", "[", "\{", "（", "【"]
const quotes: List<Text> = ["\"", "'", "“", "”", "‘", "’", "„", "‚", "«", "»", "\u{ff02}", "」"]
const marks: List<Text> = ["-", "=", "—", "*", "_", ",", ".", ":", ")", "]", "→", "👍"]

const invisibles: List<Text> = [
  "\u{200b}",
  "\u{2060}",
  "\u{200d}",
  "\u{200e}",
  "\u{ad}",
  "\u{feff}",
  "\u{fe0f}",
  "\u{3164}",
]

const codes: List<Text> = ["1AC.1", "1ac.1-2", "2AR.10"]
const groups: List<Text> = ["econ", "ECON", "Santé_2"]
const others: List<Text> = ["ecno", "economy", "econ_2", "1AC", "1.5", "50%"]
const tails: List<Text> = ["", " no link", ", so", ".", ")", "]", "\"", "”", "—no", "'s"]

fn one_of(parts: [Text], edit rng: random.Rng) -> Text { parts[rng.below(parts.size)] }

fn some_of(parts: [Text], edit rng: random.Rng) -> Text {
  var text = ""
  for _ in 0..rng.below(4) { text.add(one_of(parts, edit rng)) }
  text
}

fn any_lead(edit rng: random.Rng) -> Text {
  some_of(words + spaces + brackets + quotes + marks, edit rng)
}

// The sign is followed by `gap`, and perhaps by more that should be looked past.
fn signed(gap: Str, targets: [Text], edit rng: random.Rng) -> Text {
  sign = [">", "^"][rng.below(2)]
  more = some_of(spaces + brackets + quotes, edit rng)
  target = one_of(targets, edit rng)
  "{sign}{gap}{more}{target}{one_of(tails, edit rng)}"
}

// Returns the text as it is, and with invisible characters strewn through it.
fn both_forms(text: Str, edit rng: random.Rng) -> List<Text> {
  var strewn = ""
  for c in text.chars {
    if rng.below(3) == 0 { strewn.add(one_of(invisibles, edit rng)) }
    strewn.push_char(c)
  }

  [text, strewn + some_of(invisibles, edit rng)]
}

fn is_refused(text: Str) -> Bool {
  _ = notation.parse("order: ld\n1NC.1: {text}\ngroup econ: 1AC.1\ngroup santé_2: 1AC.1") catch e {
    expect e.all.size == 1 and e.all[0].line == 2
    expect e.all[0].message.ends_with("links go before the colon")
    return true
  }

  false
}

test "a sign before a code is a link, whatever comes earlier" (seed: u64) {
  var rng = random.new(seed)
  lead = any_lead(edit rng)
  text = lead + signed("", codes, edit rng)
  expect both_forms(text, edit rng).filter(form => not is_refused(form)) == []
}

test "a sign before a group is a link, with no word yet or a bracket since the last" (seed: u64) {
  var rng = random.new(seed), text = ""
  if rng.below(2) == 0 {
    text.add(any_lead(edit rng))
    text.add(one_of(brackets, edit rng))
  }

  text.add(some_of(spaces + brackets + quotes + marks, edit rng))
  text.add(signed("", groups, edit rng))
  expect both_forms(text, edit rng).filter(form => not is_refused(form)) == []
}

test "a sign that stands apart between a word and a group is text" (seed: u64) {
  var rng = random.new(seed), text = any_lead(edit rng)
  text.add(one_of(words, edit rng))
  text.add(one_of(spaces, edit rng))
  text.add(some_of(spaces + quotes + marks, edit rng))
  gap = one_of(spaces + brackets + quotes, edit rng)
  text.add(signed(gap, groups, edit rng))
  expect both_forms(text, edit rng).filter(form => is_refused(form)) == []
}

test "a sign before neither a code nor a group is text" (seed: u64) {
  var rng = random.new(seed)
  lead = any_lead(edit rng)
  text = lead + signed("", others, edit rng)
  expect both_forms(text, edit rng).filter(form => is_refused(form)) == []
}

test "a word that is written like a link is one, with or without invisible characters" (seed: u64) {
  var rng = random.new(seed)
  for text in ["warming >econ", "no,^econ", "no/>econ", "no:> econ", ">, 1AC.1", "coal ^PM2.5"] {
    expect both_forms(text, edit rng).filter(form => not is_refused(form)) == []
  }
}

test "a comma after a sign is only looked past in a plain link" {
  expect is_refused(each("no link >, 1AC.1", ">, econ", "no:>,econ"))
  expect not is_refused(each(">, (1AC.1)", ">(, 1AC.1", "->, econ", "no link (>, econ)"))
}

test "a code in an unknown speech is only a link if that's the whole of its word" {
  expect is_refused(each("coal (^PM2.5).", "coal,^PM2.5-10, too"))
  expect not is_refused(each("coal^PM2.5", "^ PM2.5", "^(PM2.5)", "^PM2.5x", "^PM2.5-1", ">2.5"))
}

test "an invisible letter still counts in a name that has one" {
  expect notation.parse("order: ld\ngroup a\u{3164}: 1AC.1\n1NC.1: >a\u{3164}") fails _
}

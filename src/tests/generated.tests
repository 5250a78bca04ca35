// Compares the program with the model, on rounds that the model makes up.
import random
import ../main { ballot_of, report_of }
import ./helpers { mistakes_in }
import ./model

test "the whole report matches the model's" (seed: u64) {
  var rng = random.new(seed)
  made_up = model.make_round(edit rng)
  expect report_of(made_up.file(edit rng)) == made_up.report()
}

test "the model's rounds reach every kind of link and remark" {
  var rng = random.new(1), files = "", reports = ""
  for _ in 0..200 {
    made_up = model.make_round(edit rng)
    file = made_up.file(edit rng)
    expected = made_up.report()
    expect report_of(file) == expected
    files.add(file)
    reports.add(expected)
  }

  for words in [">g", "^G", "> s", ".9-10", ".0-", "\r\n"] { expect files.contains(words) }

  for words in ["(grouped)", "only in part", "answered later", "disallowed:", "last chance", "/S"] {
    expect reports.contains(words)
  }
}

test "the report through each speech matches the model's, and names no later note" (seed: u64) {
  var rng = random.new(seed)
  made_up = model.make_round(edit rng)
  file = made_up.file(edit rng)
  for speech in 0..made_up.speech_count() {
    output = report_of(file, through: "s{speech}")
    expect output == made_up.so_far(speech).report()
    for later in speech + 1..made_up.speech_count() { expect not output.contains("S{later}.") }
  }
}

test "through the last speech, it's the usual report with a line and an empty section" (seed: u64) {
  var rng = random.new(seed)
  made_up = model.make_round(edit rng)
  file = made_up.file(edit rng)
  last = "S{made_up.speech_count() - 1}"
  (order, some(rest)) = report_of(file).cut('\n') else panic("a report has several lines")
  sections = rest.replace("\nNo speech left", "\nStill to answer: 0\n\nNo speech left")
  expect report_of(file, through: last) == "{order}\nThrough: {last}\n{sections}"
}

test "the whole ballot matches the model's" (seed: u64) {
  var rng = random.new(seed)
  made_up = model.make_round(edit rng)
  expect ballot_of(made_up.file(edit rng)) == made_up.ballot()
}

test "the model's rounds reach every section and remark of the ballot" {
  var rng = random.new(1), ballots = ""
  for _ in 0..200 {
    made_up = model.make_round(edit rng)
    expected = made_up.ballot()
    expect ballot_of(made_up.file(edit rng)) == expected
    ballots.add(expected)
  }

  for heading in ["for pro", "for con", "by pro", "by con", "to answer"] {
    expect ballots.contains("{heading}: 2\n")
  }

  for words in ["extended by", "answered earlier", "answered later", "let go in", "/S"] {
    expect ballots.contains(words)
  }
}

test "a random link gets the model's error, on the right line" (seed: u64) {
  var rng = random.new(seed)
  (file, expected) = model.make_round(edit rng).file_with_random_link(edit rng)
  expect mistakes_in(file) == expected
}

test "the model's random links reach every kind of error, and some are sound" {
  var rng = random.new(1), errors = List<Text>()
  for _ in 0..200 {
    (file, expected) = model.make_round(edit rng).file_with_random_link(edit rng)
    expect mistakes_in(file) == expected
    errors.push(expected.first() else "sound")
  }

  for words in ["missing", "later speech", "same speech", "same side", "other side", "sound"] {
    expect errors.any(error => error.contains(words))
  }
}

test "no link is lost in a note's text, however it's written" (seed: u64) {
  var rng = random.new(seed)
  (file, line) = model.make_round(edit rng).file_with_link_in_text(edit rng)
  errors = mistakes_in(file)
  expect errors.size == 1 and errors[0].starts_with("{line}: ")
  expect errors[0].ends_with("is in the note's text: links go before the colon")
}

// Unicode's line breaking algorithm requires a new line after each of these.
const line_breaks: List<Text> = ["\r", "\u{b}", "\u{c}", "\u{85}", "\u{2028}", "\u{2029}"]

test "no kind of line break turns a flow into a different one" (seed: u64) {
  var rng = random.new(seed)
  made_up = model.make_round(edit rng)
  var lines = made_up.lines(edit rng)
  at = rng.below(lines.size - 1)
  next = lines.remove(at + 1)
  is_between_words = not lines[at].is_empty() and not next.is_empty()
  lines[at] += line_breaks[rng.below(line_breaks.size)] + next
  if is_between_words {
    expect mistakes_in(lines.join("\n")).any(error => error.starts_with("{at + 1}: "))
  } else {
    expect report_of(lines.join("\n")) == made_up.report()
  }
}

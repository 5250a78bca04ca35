import ./tests/helpers { shorthand_round }

// Sums up what became of one note of a policy round.
fn outcome(codes: Str, code: Str, through: Str? = none) -> Text {
  var round = shorthand_round("policy", codes)
  if through is some(name) {
    speech = round.order.find(name) else panic("the test names a speech of a policy round")
    round = graph.stop_after(round, speech)
  }

  at = List.filled_by(round.notes.size, at => round.code(at).text()).find(code)
    else panic("the test names a note of its own")
  finding = judge(round)[at]
  var summary = match finding.verdict {
    :covered => "covered"
    :dropped(turn) => "dropped in {round.order.speeches[turn.last].name}"
    :pending(turn) => "pending until {round.order.speeches[turn.last].name}"
    :last_word => "last word"
    :disallowed => "disallowed"
  }

  for other in finding.timely { summary.add(", by {round.code(other)}") }
  for other in finding.late { summary.add(", late {round.code(other)}") }
  for other in finding.flagged { summary.add(", new to {round.code(other)}") }
  summary
}

test "a point is dropped when the next speech doesn't answer it" {
  round = "1AC.1; 1AC.2; 1NC.1 >1AC.1"
  expect outcome(round, "1AC.1") == "covered, by 1NC.1"
  expect outcome(round, "1AC.2") == "dropped in 1NC"
  expect outcome(round, "1NC.1") == "dropped in 2AC"
}

test "a late answer doesn't undo a drop" {
  expect outcome("1AC.1; 2NC.1 >1AC.1", "1AC.1") == "dropped in 1NC, late 2NC.1"
}

test "either speech of the block can answer" {
  round = "2AC.1; 2AC.2; 2AC.3; 2NC.1 >2AC.1; 1NR.1 >2AC.2"
  expect outcome(round, "2AC.1") == "covered, by 2NC.1"
  expect outcome(round, "2AC.2") == "covered, by 1NR.1"
  expect outcome(round, "2AC.3") == "dropped in 1NR"
  expect outcome(round, "2NC.1") == "dropped in 1AR"
}

test "nobody drops a point from the last speech" { expect outcome("2AR.1", "2AR.1") == "last word" }

test "a repeated point has to be answered again" {
  expect outcome("1AC.1; 1NC.1 >1AC.1; 2AC.1 ^1AC.1", "2AC.1") == "dropped in 1NR"
}

test "repeating a point doesn't answer what was said against it" {
  expect outcome("1AC.1; 1NC.1 >1AC.1; 2AC.1 ^1AC.1", "1NC.1") == "dropped in 2AC"
}

test "a repeat is covered by an answer to it, to its original, or a repeat of an old answer" {
  link = each(">2AC.1", ">1AC.1", "^1NC.1")
  expect outcome("1AC.1; 1NC.1 >1AC.1; 2AC.1 ^1AC.1; 1NR.1 {link}", "2AC.1") == "covered, by 1NR.1"
}

test "a neighbor that's left out is dropped, even if it repeats the same point" {
  round = "1AC.1; 1AC.2; 2AC.1 ^1AC.1; 2AC.2 ^1AC.1; 2AC.3 ^1AC.2; 2AC.4; 2NC.1 >2AC.1"
  expect outcome(round, "2AC.1") == "covered, by 2NC.1"
  expect outcome(round, each("2AC.2", "2AC.3", "2AC.4")) == "dropped in 1NR"
}

test "an answer to the original covers each of its repeats" {
  round = "1AC.1; 1NC.1 >1AC.1; 2AC.1 ^1AC.1; 2AC.2 ^1AC.1; 2NC.1 {each(">1AC.1", "^1NC.1")}"
  expect outcome(round, each("2AC.1", "2AC.2")) == "covered, by 2NC.1"
}

test "carrying an answer forward doesn't stretch it to a neighbor" {
  round = "1AC.1; 2AC.1 ^1AC.1; 2AC.2 ^1AC.1; 2NC.1 >2AC.1; 1NR.1 ^2NC.1; 2NR.1 ^2NC.1 >2AC.1-2"
  expect outcome(round, "2AC.1") == "covered, by 2NC.1, by 1NR.1"
  expect outcome(round, "2AC.2") == "dropped in 1NR"
  expect outcome(round, "2NR.1") == "dropped in 2AR, new to 2AC.2"
}

const three_extensions = "1AC.1; 1NC.1 >1AC.1; 2AC.1 ^1AC.1; 2AC.2 ^1AC.1; 2AC.3 ^1AC.1"

test "neither an old answer nor another link reaches a neighbor that was left out" {
  round = "{three_extensions}; 2NC.1 {each("^1NC.1", ">1AC.1")} >2AC.1-2"
  expect outcome(round, each("2AC.1", "2AC.2")) == "covered, by 2NC.1"
  expect outcome(round, "2AC.3") == "dropped in 1NR"
}

test "a repeat of a grouped answer carries only what that did answer" {
  round = "{three_extensions}; 2NC.1 ^1NC.1 >2AC.1-2"
  expect outcome("{round}; 1NR.1 ^2NC.1; 2NR.1 ^1NR.1", "2AC.3") == "dropped in 1NR"
  expect outcome("{round}; 1NR.1 ^2NC.1 ^1NC.1", "2AC.3") == "covered, by 1NR.1"
  expect outcome("{round}; 2NR.1 ^2NC.1 >2AC.3", "2NR.1") == "dropped in 2AR, new to 2AC.3"
}

test "a grouped answer that's carried forward covers a later extension of the neighbor" {
  round = "{three_extensions}; 2NC.1 ^1NC.1 >2AC.1-2; 1AR.1 ^2AC.3; 2NR.1 ^2NC.1"
  expect outcome(round, "2AC.3") == "dropped in 1NR"
  expect outcome(round, "1AR.1") == "covered, by 2NR.1"
}

test "a group still answers a neighbor if it carries a link to that very note" {
  round = "{three_extensions}; 2NC.1 >2AC.3; 1NR.1 ^2NC.1 ^1NC.1 >2AC.1"
  expect outcome(round, "2AC.3") == "covered, by 2NC.1, by 1NR.1"
  expect outcome(round, "2AC.2") == "dropped in 1NR"
}

test "a neighbor is only passed over for the points that it shares" {
  round = "1AC.1; 1AC.2; 1NC.1 >1AC.1-2; 2AC.1 ^1AC.1; 2AC.2 ^1AC.2; 2AC.3 ^1AC.1-2;"
    + "2NC.1 ^1NC.1 >2AC.1"
  expect outcome(round, "2AC.2") == "covered, by 2NC.1"
  expect outcome(round, "2AC.3") == "dropped in 1NR, by 2NC.1"
}

test "a point that's left out is covered by an answer to its repeat in the same turn" {
  expect outcome("2NC.1; 1NR.1 ^2NC.1; 1AR.1 >1NR.1", "2NC.1") == "covered, by 1AR.1"
}

test "answering a repeat doesn't undo the original's drop" {
  round = "1AC.1; 2AC.1 ^1AC.1; 2NC.1 >2AC.1"
  expect outcome(round, "1AC.1") == "dropped in 1NC, late 2NC.1"
  expect outcome(round, "2AC.1") == "covered, by 2NC.1"
}

test "a note that repeats two points needs both answered" {
  round = "1AC.1; 1AC.2; 2AC.1 ^1AC.1 1AC.2; 2NC.1 >1AC.1"
  expect outcome(round, "2AC.1") == "dropped in 1NR, by 2NC.1"
  expect outcome("{round}; 1NR.1 >1AC.2", "2AC.1") == "covered, by 2NC.1, by 1NR.1"
}

test "a note's own point is answered by a link to it, or to a repeat of it" {
  round = "1AC.1; 1NC.1 >1AC.1; 2AC.1 ^1AC.1 >1NC.1; 2NC.1 ^1NC.1 >2AC.1; 1NR.1 ^2NC.1"
  notes = each("2NC.1", "1NR.1")
  expect outcome("{round}; 1AR.1 {each(">2NC.1", ">1NR.1")}", notes) == "covered, by 1AR.1"
  expect outcome("{round}; 1AR.1 {each(">1NC.1", "^2AC.1")}", notes) == "dropped in 1AR, by 1AR.1"
}

test "an extension makes no point of its own when no new response would be allowed" {
  round = "1AC.1; 1NC.1 >1AC.1; 1AR.1 ^1AC.1 >1NC.1; 2NR.1 ^1NC.1 >1AR.1; 2AR.1 ^1AR.1 >2NR.1"
  expect outcome(round, "1AR.1") == "covered, by 2NR.1"
  expect outcome(round, "2NR.1") == "covered, by 2AR.1"
  expect outcome(round, "2AR.1") == "last word"
}

test "a new response in a final speech is disallowed, and rescues nothing" {
  round = "1AC.1; 2AC.1 ^1AC.1; 1AR.1 ^2AC.1; 2NR.1 >1AR.1"
  expect outcome(round, "2NR.1") == "disallowed, new to 1AR.1"
  expect outcome(round, "1AC.1") == "dropped in 1NC"
  expect outcome(round, "1AR.1") == "dropped in 2NR"
  expect outcome("1NC.1; 2AR.1 >1NC.1", "2AR.1") == "disallowed, new to 1NC.1"
}

test "a final speech can carry an answer forward" {
  links = each("^2NC.1", "^1NC.1", "^2NC.1 >1AR.1", "^1NC.1 >1AC.1")
  round = "1AC.1; 1NC.1 >1AC.1; 2AC.1 ^1AC.1 >1NC.1; 2NC.1 ^1NC.1 >2AC.1; 1AR.1 ^2AC.1 >2NC.1;"
    + "2NR.1 {links}; 2AR.1 ^1AR.1 >2NR.1"

  // 1AR.1 repeats 2AC.1's own point, which 2NC.1 answered and 1NC.1 didn't.
  verdict = if links.starts_with("^2NC.1") { "covered" } else { "dropped in 2NR" }
  expect outcome(round, "1AR.1") == "{verdict}, by 2NR.1"
  expect outcome(round, "2NR.1") == "covered, by 2AR.1"
  expect outcome(round, "2AR.1") == "last word"
}

test "an old answer can't smuggle in a response to another point" {
  round = "2AC.1; 2AC.2; 2NC.1 >2AC.1; 1AR.1 ^2AC.1; 1AR.2 ^2AC.2; 2NR.1 ^2NC.1 >1AR.1 1AR.2"
  expect outcome(round, "1AR.1") == "covered, by 2NR.1"
  expect outcome(round, "1AR.2") == "dropped in 2NR"
  expect outcome(round, "2NR.1") == "dropped in 2AR, new to 1AR.2"
}

test "only the final speech's own notes can share out the answers to a note" {
  round = "1NC.1; 1NC.2; 2AC.1 >1NC.1; 1AR.1 >1NC.2; 2NR.1 ^1NC.1-2; 2AR.1 ^2AC.1 >2NR.1"
  expect outcome(round, "2AR.1") == "last word, new to 2NR.1"
  expect outcome("{round}; 2AR.2 >1NC.2", "2AR.1") == "last word, new to 2NR.1"
  expect outcome("{round}; 2AR.2 ^1AR.1", "2AR.1") == "last word"
}

test "a second answer to a point is new, unless it repeats the first" {
  expect outcome("1AC.1; 1NC.1 >1AC.1; 2NR.1 >1AC.1", "2NR.1") == "disallowed, new to 1AC.1"
}

test "a response to a point from the speech just before is new too" {
  round = "1AR.1; 2NR.1 >1AR.1; 2AR.1 >2NR.1"
  expect outcome(round, "1AR.1") == "dropped in 2NR"
  expect outcome(round, "2NR.1") == "disallowed, new to 1AR.1"
  expect outcome(round, "2AR.1") == "disallowed, new to 2NR.1"
}

test "a point isn't dropped before the other side has spoken, and later notes answer nothing" {
  round = "1AC.1; 1AC.2; 1NC.1 >1AC.1; 2NC.1 >1AC.2"
  expect outcome(round, each("1AC.1", "1AC.2"), through: "1AC") == "pending until 1NC"
  expect outcome(round, "1AC.1", through: "1NC") == "covered, by 1NC.1"
  expect outcome(round, "1AC.2", through: each("1NC", "2AC")) == "dropped in 1NC"
  expect outcome(round, "1AC.2", through: "2NC") == "dropped in 1NC, late 2NC.1"
}

test "the block drops nothing until both of its speeches are given" {
  round = "2AC.1; 2AC.2; 2AC.3; 2NC.1 >2AC.1; 1NR.1 >2AC.2"
  expect outcome(round, "2AC.1", through: "2NC") == "covered, by 2NC.1"
  expect outcome(round, each("2AC.2", "2AC.3"), through: "2NC") == "pending until 1NR"
  expect outcome(round, "2AC.2", through: "1NR") == "covered, by 1NR.1"
  expect outcome(round, "2AC.3", through: "1NR") == "dropped in 1NR"
}

test "stopping the round doesn't make a speech final, or a final one ordinary" {
  round = "1AC.1; 1NC.1 >1AC.1; 2NR.1 >1AC.1"
  expect outcome(round, "1NC.1", through: "1NC") == "pending until 2AC"
  expect outcome(round, "2NR.1", through: "2NR") == "disallowed, new to 1AC.1"
}

import ./tests/helpers { shorthand_round }

// Sums up what became of one point of a policy round.
fn outcome(codes: Str, code: Str) -> Text {
  round = shorthand_round("policy", codes)
  histories = of_dropped_points(round)
  history =
    histories.first_where(each => round.code(each.point).text() == code) else return "not dropped"
  var summary = "dropped in"
  for turn in history.dropped_in { summary.add(" {round.order.speeches[turn.last].name}") }
  for other in history.extended_by { summary.add(", extended {round.code(other)}") }
  for other in history.answered_earlier { summary.add(", earlier {round.code(other)}") }
  for other in history.answered_later { summary.add(", later {round.code(other)}") }
  summary
}

test "a point is dropped once in each turn that follows it and doesn't answer it" {
  round = "1NC.1; 2NC.1 ^1NC.1; 1NR.1 ^1NC.1"
  expect outcome(round, "1NC.1") == "dropped in 2AC 1AR, extended 2NC.1, extended 1NR.1"
  expect outcome(round, each("2NC.1", "1NR.1")) == "not dropped"
}

test "a point that's answered, or made in the last speech, isn't dropped" {
  expect outcome("2AC.1; {each("2NC.1", "1NR.1")} >2AC.1", "2AC.1") == "not dropped"
  expect outcome("2AR.1", "2AR.1") == "not dropped"
}

test "a point isn't dropped if it's answered for either of two extensions" {
  round = "1AC.1; 1NC.1 >1AC.1; 2AC.1 ^1AC.1; 2AC.2 ^1AC.1; 2NC.1 {each(">2AC.1", "^1NC.1 >2AC.2")}"
  expect outcome(round, "1AC.1") == "not dropped"
}

test "a note's own point is dropped apart from the one that it repeats" {
  round = "1AC.1; 1NC.1 >1AC.1; 2AC.1 ^1AC.1 >1NC.1; 2NC.1 ^1NC.1"
  expect outcome(round, "1AC.1") == "not dropped"
  expect outcome(round, "2AC.1") == "dropped in 1NR"
}

test "answers come before or after the first drop, and don't undo it" {
  round = "1NC.1; 2AC.1 >1NC.1; 2NC.1 ^1NC.1; 2AR.1 ^2AC.1"
  expect outcome(round, "1NC.1") == "dropped in 1AR, extended 2NC.1, earlier 2AC.1, later 2AR.1"
}

test "a disallowed response is no point, and no answer" {
  round = "1AC.1; 2NR.1 >1AC.1"
  expect outcome(round, "1AC.1") == "dropped in 1NC"
  expect outcome(round, "2NR.1") == "not dropped"
}

test "a note with a disallowed response still extends and answers what it carries" {
  round = "1AC.1; 1AC.2; 2NC.1 >1AC.1; 1AR.1 ^1AC.1-2; 2NR.1 ^2NC.1 >1AR.1"
  expect outcome(round, "2NC.1") == "dropped in 1AR 2AR, extended 2NR.1"
  expect outcome(round, "1AC.1") == "dropped in 1NC, extended 1AR.1, later 2NC.1, later 2NR.1"
  expect outcome(round, "1AC.2") == "dropped in 1NC 2NR, extended 1AR.1"
}

// Says where the first note's point was let go. It's dropped, since the other side is silent.
fn ending(order: Str, codes: Str) -> Text {
  round = shorthand_round(order, codes)
  turn = of_dropped_points(round)[0].let_go_in else return "kept"
  round.order.speeches[turn.first..turn.last + 1].map(speech => speech.name).join("/")
}

test "a point is kept if each later turn of its side makes it" {
  block = each("2NC.1", "1NR.1")
  expect ending("policy", "1NC.1; {block} ^1NC.1; 2NR.1 ^{each("1NC.1", block)}") == "kept"
  expect ending("policy", "2NR.1") == "kept"
}

test "a point is let go in the first turn that lacks it, even if it's brought back" {
  expect ending("policy", each("1NC.1", "1NC.1; 2NR.1 ^1NC.1")) == "2NC/1NR"
  expect ending("policy", "1AC.1; 2AC.1 ^1AC.1; 2AR.1 ^2AC.1") == "1AR"
}

test "a side that closes with two speeches has to make the point in the last" {
  order = "PM=gov LO=opp MG=gov MO=opp LOR=opp PMR=gov"
  expect ending(order, "LO.1") == "MO/LOR"
  expect ending(order, each("LO.1; MO.1 ^LO.1", "MO.1")) == "LOR"
  expect ending(order, each("LO.1; LOR.1 ^LO.1", "LOR.1")) == "kept"
}

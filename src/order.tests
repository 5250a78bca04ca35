test "the two speeches of the negative block are one turn" {
  policy = parse("policy")
  expect policy.next_turn(0) == Turn { first: 1, last: 1 }
  expect policy.next_turn(2) == Turn { first: 3, last: 4 }
  expect policy.next_turn(each(3, 4)) == Turn { first: 5, last: 5 }
  expect policy.next_turn(7) is none
  expect policy.turn_of(each(3, 4)) == Turn { first: 3, last: 4 }
  expect policy.turn_of(7) == Turn { first: 7, last: 7 }
  expect policy.turns().map(turn => turn.first) == [0, 1, 2, 3, 3, 5, 6, 7]
}

test "a side that closes with two speeches is answered in neither" {
  expect parse("PM=gov LO=opp LOR=opp").next_turn(each(1, 2)) is none
}

test "each side has one final speech, even if it closes with two" {
  order = parse("PM=gov LO=opp PMR=gov MO=opp LOR=opp")
  expect List.filled_by(5, speech => order.is_final(speech)) == [false, false, true, false, true]
}

test "names ignore case, and keep their first spelling" {
  order = parse("PM=Gov LO=Opp pmr=GOV")
  expect order.find("PMR") == 2 and order.find("MG") is none
  expect order.speeches[2] == Speech { name: "pmr", side: "Gov" }
  expect parse(" LD ").speeches.map(speech => speech.name).join(" ") == "1AC 1NC 1AR 2NR 2AR"
}

test "a bad order is refused" {
  expect parse("a=x b=y A=x") fails Invalid { message: "the order lists A twice" }
  expect parse("") fails Invalid { message: "the order needs exactly two sides, but has 0" }
  expect parse("a=x b=x") fails Invalid { message: "the order needs exactly two sides, but has 1" }
  expect parse("a=x b=y c=z") fails Invalid {
    message: "the order needs exactly two sides, but has 3",
  }

  expect parse(each("polcy", "a=x b=", "a=x =y", "a=x b.1=y", "a=x b=y=z")) fails Invalid { .. }
}

test "an order that can't be read is blamed on the first word that spoils it" {
  sound = each("", "ld", " LD", "policy", "Policy", "a=x b=y", "ld=x policy=y")
  word = each("#", "round", "3", "(finals)", "polcy", "c=")
  rest = each("", " more", " d=x")
  expect parse("{sound}{each(" ", "\t", "\u{a0}")}{word}{rest}") fails Invalid { message }
    and message.starts_with("can't read '{word}': ")
}

test "nothing may follow a preset, not even a speech or another preset" {
  word = each("PM=gov", "policy", "LD")
  expect parse("ld {word} LO=opp") fails Invalid { message }
    and message.starts_with("can't read '{word}': ")
}

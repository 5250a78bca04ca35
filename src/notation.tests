import ./syntax { Code, Span }
import ./tests/helpers { mistakes_in }

fn note_from(line: Str) -> Note { parse("order: ld\n{line}").notes[0] }

fn refusal(line: Str) -> Text { mistakes_in("order: ld\n{line}").join("\n") }

fn link(relation: Relation, speech: Str, number: Int) -> Link {
  Link { relation, target: :span(Span { speech, first: number, last: number }) }
}

test "a note has a code, links and text" {
  expect note_from("  1AR.2 ^1AC.1 >1NC.3: extend: it's >50%, or >1.5 ") == Note {
    line: 2,
    code: Code { speech: "1AR", number: 2 },
    links: [link(:repeats, "1AC", 1), link(:answers, "1NC", 3)],
    text: "extend: it's >50%, or >1.5",
  }
}

test "a sign applies to every code after it" {
  codes = each(">1AC.1,1AC.3", ">1AC.1 >1AC.3", "> 1AC.1, 1AC.3", ">1AC.1\t1AC.03")
  expect note_from("1NC.1 {codes}:").links == [link(:answers, "1AC", 1), link(:answers, "1AC", 3)]
}

test "comments, blank lines and Windows files are read" {
  flow = parse("\u{feff}# Round 1\r\n\r\n1AC.1: plan #1\r\nOrder: ld\r\n")
  expect flow.notes.map(note => (note.line, note.text)) == [(3, "plan #1")]
}

test "a line break of another kind can't hide a note" {
  above = each("# The 1NC", "1AC.2: plan")
  expect refusal("{above}\r1NC.1: no")
    == "2: this line holds U+000D, which may look like a line break: use a plain one"
  expect refusal("{above}\u{2028}1NC.1: no")
    == "2: this line holds U+2028, which may look like a line break: use a plain one"
}

test "a line that can't be read says why" {
  expect refusal("1AC.1 plan")
    == "2: expected codes, a colon and text, as in '1NC.1 >1AC.2: no link'"
  expect refusal(": plan") == "2: a note starts with its code, such as 1AC.1"
  code = each("1AC", "1AC.", ".1", "1AC.-1", "1AC.1-2", "1AC.99999999999999999999")
  expect refusal("{code}: plan") == "2: can't read '{code}': a note's code looks like 1AC.1"
}

test "a link that can't be read says why" {
  expect refusal("1NC.1 1AC.1: no") == "2: put > (answers) or ^ (repeats) before '1AC.1'"
  target = each("1AC.x", "1AC.3-1", "1AC.1-", "1AC.1-1AC.2", "3")
  expect refusal("1NC.1 >{target}: no")
    == "2: can't read '{target}': a point looks like 1AC.1, and a range like 1AC.1-3"
  expect refusal(each("1NC.1 >: no", "1NC.1 > ^1AC.1: no")) == "2: a > or ^ has no point after it"
  stray = each(">1AC.1", "^1AC.1-2", ">1AC.1:", "(>1AC.1).")
  expect refusal("1NC.1: {stray} no")
    == "2: '{stray}' is in the note's text: links go before the colon"
}

test "a link that slips past the colon is refused, and doesn't pass for a drop" {
  stray = each(">econ", "> econ", "> 1AC.1", `">1AC.1"`, "no>1AC.1", ">1AC.1-1AC.2", ">1AC.1—no")
  expect refusal("1NC.1: {stray} link\ngroup econ: 1AC.1")
    == "2: '{stray}' is in the note's text: links go before the colon"
  expect mistakes_in("order: 1=aff 2=neg\n2.1: >1.1 no link")
    == ["2: '>1.1' is in the note's text: links go before the colon"]
}

test "a comparison or an arrow in a note's text isn't a link" {
  text = each("warming > econ", "warming>econ", "tax->econ", ">economy", "> 1AC", "up > 1.5", "x^2")
  expect note_from("1NC.1: {text}\ngroup econ: 1AC.1").text == text
}

test "a link in a note's text is refused along with other lines, even if it names nothing" {
  expect mistakes_in("1NC.1: >3AC.1\n: plan") == [
    "1: no speaking order: add 'order: policy', say",
    "1: '>3AC.1' is in the note's text: links go before the colon",
    "2: a note starts with its code, such as 1AC.1",
  ]
}

test "a group needs one name and some points" {
  expect refusal(each("group: 1AC.1", "group a b: 1AC.1", "group 3: 1AC.1", "group a:"))
    == "2: a group has a name and its points, as in 'group econ: 1AC.1-3 1AC.5'"
}

test "a flow has one order, and every bad line is reported" {
  expect mistakes_in("") == ["1: no speaking order: add 'order: policy', say"]
  expect mistakes_in("order: a=x\norder: ld\n: plan") == [
    "1: the order needs exactly two sides, but has 1",
    "2: the order is given twice",
    "3: a note starts with its code, such as 1AC.1",
  ]
}

import random
import ./notation
import ./syntax
import ./tests/model

// The proofs end with the outline, so they can't see a remark that's worded as if it were about
// other notes.
test "a remark names just the notes that it stands for, unless it excuses only its own" {
  var rng = random.new(1)
  for _ in 0..500 {
    round = graph.link(notation.parse(model.make_round(edit rng).file(edit rng)))
    codes = List.filled_by(round.notes.size, at => round.code(at).text())
    for listed in outline.of(round).flat_map(each => each.entries) {
      for said in listed.remarks {
        named = syntax.words(remark(round, listed.note, said)).filter_map(word => codes.find(word))
        is_own_excuse = said.topic is :came_too_late and said.notes == [listed.note]
        expected: List<Size> = if is_own_excuse { [] } else { said.notes }
        expect named == expected.map(at => Int(at))
      }
    }
  }
}

test "no report shows a note as grouped by an answer whose links left it out" (seed: u64) {
  var rng = random.new(seed)
  round = graph.link(notation.parse(model.make_round(edit rng).file(edit rng)))
  codes = List.filled_by(round.notes.size, at => round.code(at).text())
  var listed = ""
  for line in render(round, outline.of(round)).lines() {
    words = syntax.words(line)
    for at, word in words {
      if at == 0 and codes.has(word) { listed = word }
      if word == "(grouped)" {
        answer = codes.find(words[at - 1]) else panic("the mark follows a code")
        expect round.notes[answer].answers.map(named => codes[named]).has(listed)
      }
    }
  }
}

test "a round that was stopped says where, and lists what's still to answer" {
  whole = graph.link(notation.parse("order: ld\n1NC.1: Growth\n2NR.1 ^1NC.1: Extend growth"))
  so_far = graph.stop_after(whole, 1)
  expect render(so_far, outline.of(so_far)) == """
    Order: 1AC 1NC 1AR 2NR 2AR
    Through: 1NC
    No notes, so taken as silent: 1AC

    Dropped by aff: 0

    Dropped by neg: 0

    Disallowed: 0

    Covered: 0

    Still to answer: 1
      1NC.1  Growth

    No speech left to answer: 0

    """
}

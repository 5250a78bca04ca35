import ./tests/helpers { mistakes_in }

fn linked(notes: Str) -> Graph { link(notation.parse("order: policy\n{notes}")) }
fn policy_mistakes(notes: Str) -> List<Text> { mistakes_in("order: policy\n{notes}") }

test "notes are put in speaking order, wherever they are in the file" {
  graph = linked("2AC.1 ^1ac.10 >1NC.1:\n1AC.10:\n1NC.1 >1AC.10 1AC.2 1AC.10:\n1ac.2:")
  expect graph.code(0).text() == "1AC.2" and graph.code(1).text() == "1AC.10"
  expect graph.notes[2].answers == Set.of<Size>([0, 1]) and graph.notes[2].repeats.is_empty()
  expect graph.notes[3].answers.keys() == [2] and graph.notes[3].repeats.keys() == [1]
}

test "a reference to a missing point is an error" {
  sign = each(">", "^")
  expect policy_mistakes("1NC.1 {sign}1AC.1:") == ["2: 1AC.1 is missing: no note has that code"]
  expect policy_mistakes("1NC.1 {sign}3AC.1:")
    == ["2: 3AC.1 can't exist: the order has no speech 3AC"]
}

test "a reference to a later point is an error, even if it's higher in the file" {
  expect policy_mistakes("2AC.1:\n1NC.1 >2AC.1:")
    == ["3: 1NC.1 can't answer 2AC.1: it comes in a later speech"]
  expect policy_mistakes("1AC.1 ^2AC.1:\n2AC.1:")
    == ["2: 1AC.1 can't repeat 2AC.1: it comes in a later speech"]
}

test "a note can't link within its own speech" {
  expect policy_mistakes("1AC.1 ^1AC.1:\n1AC.2 ^1AC.1:") == [
    "2: 1AC.1 can't repeat 1AC.1: it's in the same speech",
    "3: 1AC.2 can't repeat 1AC.1: it's in the same speech",
  ]
}

test "a side answers the other's points, and repeats its own" {
  expect policy_mistakes("1AC.1:\n2AC.1 >1AC.1:\n1NC.1 ^1AC.1:") == [
    "3: 2AC.1 can't answer 1AC.1: it's the same side's point (^ repeats it)",
    "4: 1NC.1 can't repeat 1AC.1: it's the other side's point (> answers it)",
  ]
}

test "a note's own code is new, and names a speech" {
  expect policy_mistakes("1AC.1:\n1ac.01:\nCX.1:")
    == ["3: 1ac.1 is already on line 2", "4: CX.1 can't exist: the order has no speech CX"]
}

const five_points = "1AC.1:\n1AC.2:\n1AC.3:\n1AC.4:\n1AC.5:"

test "a group is a list, a range or a name, and holds only what it names" {
  group = each("1AC.1,1AC.2,1AC.4", "1AC.1-2 1AC.4-4", "Econ")
  graph = linked("{five_points}\n1NC.1 >{group}:\ngroup econ: 1AC.1-2, 1AC.4")
  expect graph.notes[5].answers.keys() == [0, 1, 3]
}

test "a range can't skip a missing point" {
  expect policy_mistakes("1AC.1:\n1AC.3:\n1NC.1 >1AC.1-{each(3, Int.max_value())}:")
    == ["4: 1AC.2 is missing: no note has that code"]
}

test "a range can end at the largest number" {
  top = Int.max_value()
  expect linked("1AC.{top}:\n1NC.1 >1AC.{top}-{top}:").notes[1].answers.keys() == [0]
}

test "each bad link gets one error, and the errors are in the file's order" {
  expect policy_mistakes(
    "1NC.1 >1AC.1-9 2AC.1-2 ^1AC.1:\n1AC.1 >x:\ngroup g: 1AC.7 1AC.8\n2AC.1:\n2AC.2:\n2AC.2:"
  )
    == [
      "2: 1AC.2 is missing: no note has that code",
      "2: 1NC.1 can't answer 2AC.1: it comes in a later speech",
      "2: 1NC.1 can't repeat 1AC.1: it's the other side's point (> answers it)",
      "3: 'x' is missing: no group has that name",
      "4: 1AC.7 is missing: no note has that code",
      "4: 1AC.8 is missing: no note has that code",
      "7: 2AC.2 is already on line 6",
    ]
}

test "a named group's points are checked like any others" {
  expect policy_mistakes("group a: 1AC.1 1AC.9\n1AC.1:\n1NC.1 >a:")
    == ["2: 1AC.9 is missing: no note has that code"]
  expect policy_mistakes("group a: 1AC.1 2AC.1\n1AC.1:\n2AC.1:\n1NC.1 >a:")
    == ["5: 1NC.1 can't answer 2AC.1: it comes in a later speech"]
  expect policy_mistakes("1AC.1:\ngroup a: 1AC.1\ngroup A: 1AC.1\n1NC.1 >b:")
    == ["4: there's already a group A", "5: 'b' is missing: no group has that name"]
}

test "a round that's stopped keeps its order, and loses the notes of later speeches" {
  whole = linked("1AR.1 ^2AC.1:\n2AC.1 >1NC.1:\n1NC.1:\n1NC.2:")
  for speech, count in [0, 2, 3, 3, 3, 4, 4, 4] {
    so_far = stop_after(whole, speech)
    expect so_far.notes == whole.notes[..count] and so_far.order.speeches == whole.order.speeches
    expect so_far.is_given(speech) and not so_far.is_given(speech + 1)
    expect whole.is_given(speech)
  }
}

// What becomes of a note that an answer leaves out, while naming others of the same speech.
import ../../coverage { Finding }
import ../../graph { Graph }
import ../../order { Turn }
import ../lemmas
import ../rules
import ./drops { is_dropped_once_over }

// Does `answer` repeat nothing, and link only to other notes of the speech that `note` is in?
spec fn leaves_out(graph: Graph, answer: Int, note: Int) -> Bool {
  0 <= answer < graph.notes.size
    and 0 <= note < graph.notes.size
    and graph.notes[answer].repeats.is_empty()
    and every target in graph.notes[answer].answers {
      target != note and graph.notes[target].speech == graph.notes[note].speech
    }
}

// An answer gets no credit for a note that it left out, whatever that note and its neighbors
// repeat.
pub proof fn an_answer_gets_no_credit_for_a_neighbor(
  graph: Graph,
  answer: Size,
  note: Size,
  finding: Finding,
) {
  require leaves_out(graph, answer, note) and coverage.is_right(graph, note, finding)
  claim if finding.verdict is :covered | :dropped(_) {
    not finding.timely.has(answer) and not finding.late.has(answer)
  }
}

// Any note that the whole of the next turn leaves out is dropped there, unless it's disallowed.
pub proof fn a_neighbor_left_out_is_dropped(
  graph: Graph,
  note: Size,
  turn: Turn,
  finding: Finding,
) {
  require note < graph.notes.size and coverage.is_right(graph, note, finding)
  require graph.order.next_turn(graph.notes[note].speech) == turn
  require every at, answer in graph.notes {
    if turn.first <= answer.speech <= turn.last { leaves_out(graph, at, note) }
  }

  claim finding.verdict is :disallowed or is_dropped_once_over(graph, turn, finding)

  drops.nothing_is_covered_by_nobody(graph, note, finding)
  if finding.timely.first() is some(answer) and finding.verdict is :covered {
    an_answer_gets_no_credit_for_a_neighbor(graph, answer, note, finding)
  }
}

// An answer gets no credit for a note that it left out, if it names a neighbor that makes all of
// that note's points. Nothing else that it links to or repeats can help, except a link to that
// note.
pub proof fn a_group_gets_no_credit_for_a_neighbor(
  graph: Graph,
  answer: Size,
  named: Size,
  note: Size,
  finding: Finding,
) {
  require answer < graph.notes.size and graph.notes[answer].answers.has(named)
  require note < graph.notes.size and graph.notes[note].speech == graph.notes[named].speech
  require not graph.notes[answer].answers.has(note) and not rules.responds_to(graph, answer, note)
  require every point: Size {
    if rules.makes(graph, note, point) { rules.makes(graph, named, point) }
  }

  require coverage.is_right(graph, note, finding)
  claim if finding.verdict is :covered | :dropped(_) {
    not finding.timely.has(answer) and not finding.late.has(answer)
  }
}

// A note is dropped if nothing in the next turn links to it, and all of that turn's notes name a
// neighbor that shares one of its points. That point is left unanswered, whatever they carry.
pub proof fn a_shared_point_left_out_is_dropped(
  graph: Graph,
  note: Size,
  point: Size,
  turn: Turn,
  finding: Finding,
) {
  require rules.makes(graph, note, point) and coverage.is_right(graph, note, finding)
  require graph.order.next_turn(graph.notes[note].speech) == turn
  require every answer in graph.notes {
    if turn.first <= answer.speech <= turn.last {
      not answer.answers.has(note) and any named in answer.answers {
        graph.notes[named].speech == graph.notes[note].speech and rules.makes(graph, named, point)
      }
    }
  }

  claim finding.verdict is :disallowed
    or (is_dropped_once_over(graph, turn, finding) and finding.missed.has(point))

  prove every at, answer in graph.notes {
    if turn.first <= answer.speech <= turn.last { not rules.answers(graph, at, note, point) }
  } by {
    prove rules.passes_over(graph, at, note, point)
    if rules.responds_to(graph, at, note) { lemmas.every_answer_began_in_time(graph, at, note) }
    prove not rules.responds_to(graph, at, note)
  }

  prove not rules.is_answered_in(graph, turn, note, point)
}

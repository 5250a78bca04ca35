// What a final speech may carry forward, and what it can't rescue.
import ../../coverage { Finding }
import ../../graph { Graph }
import ../lemmas
import ../rules
import ./drops { invites_a_response }

// Do the answer's links leave the note out, and name a neighbor that shares a point with it?
spec fn picks_a_neighbor(graph: Graph, answer: Int, note: Int) -> Bool {
  any point: Size {
    rules.makes(graph, note, point) and rules.passes_over(graph, answer, note, point)
  }
}

// An answer from before a final speech still counts when it's carried forward, even into one. It's
// not flagged as new, and it covers an extension of what it answered, if that's due in this turn.
// Unless it links to the extension itself, there are two exceptions. It may not count if it or its
// carrier picks a neighbor instead, and it leaves the extension's own point unanswered, if any.
pub proof fn a_carried_answer_counts(
  graph: Graph,
  carrier: Size,
  answer: Size,
  note: Size,
  extension: Size,
  of_carrier: Finding,
  of_extension: Finding,
) {
  require carrier < graph.notes.size and graph.notes[carrier].repeats.has(answer)
  require graph.notes[answer].answers.has(note)
  require extension < graph.notes.size and graph.notes[extension].repeats.has(note)
  require every other in graph.notes[extension].repeats { other == note }
  require coverage.is_right(graph, carrier, of_carrier)
    and coverage.is_right(graph, extension, of_extension)

  spec is_linked = graph.notes[answer].answers.has(extension)
  spec counts = is_linked
    or not (picks_a_neighbor(graph, answer, extension)
      or picks_a_neighbor(graph, carrier, extension))
  spec covers = is_linked or (counts and not invites_a_response(graph, extension))
  claim not of_carrier.flagged.has(note)
  claim if covers { not of_carrier.flagged.has(extension) }
  claim if counts
      and graph.order.next_turn(graph.notes[extension].speech) is some(turn)
      and turn.first <= graph.notes[carrier].speech <= turn.last {
    of_extension.timely.has(carrier)
      and (every point in of_extension.missed { point == extension })
      and if covers { of_extension.verdict is :covered }
  }

  lemmas.every_note_makes_a_point(graph, note)
  prove not rules.is_final(graph, answer)
  prove rules.responds_to(graph, answer, note) and rules.responds_to(graph, carrier, note)
  prove every point: Size {
    if rules.makes(graph, note, point) {
      rules.makes(graph, extension, point) and rules.answers(graph, carrier, note, point)
    }
  }

  prove every point: Size {
    if counts and rules.makes(graph, note, point) {
      rules.answers(graph, carrier, extension, point)
    }
  } by {
    prove rules.answers(graph, answer, extension, point)
    prove if is_linked {
      rules.responds_to(graph, answer, extension) and rules.responds_to(graph, carrier, extension)
    }
  }

  inviting_makes_a_point(graph, extension)
  prove every point: Size {
    if rules.makes(graph, extension, point) {
      rules.makes(graph, note, point)
        or (point == extension and invites_a_response(graph, extension))
    }
  }

  prove every point: Size {
    if covers and rules.makes(graph, extension, point) {
      rules.answers(graph, carrier, extension, point)
    }
  } by {
    prove if is_linked {
      rules.responds_to(graph, answer, extension) and rules.responds_to(graph, carrier, extension)
    }
  }

  prove rules.replies_to(graph, carrier, note)
    and if counts { rules.replies_to(graph, carrier, extension) }

  turn = graph.order.next_turn(graph.notes[extension].speech) else return
  if not counts or not turn.first <= graph.notes[carrier].speech <= turn.last { return }

  prove coverage.lists_answers(graph, extension, turn, of_extension)
  prove every point in of_extension.missed { point == extension } by {
    prove of_extension.missed.has(point)
  }
}

// In a final speech, a note that carries nothing forward has each of its links flagged, and gets no
// credit for answering anything.
pub proof fn a_last_minute_answer_is_flagged(
  graph: Graph,
  answer: Size,
  note: Size,
  of_answer: Finding,
  of_note: Finding,
) {
  require rules.is_final(graph, answer) and graph.notes[answer].repeats.is_empty()
  require note < graph.notes.size
  require coverage.is_right(graph, answer, of_answer) and coverage.is_right(graph, note, of_note)
  claim of_answer.flagged.has(note) == graph.notes[answer].answers.has(note)
  claim if of_note.verdict is :covered | :dropped(_) {
    not of_note.timely.has(answer) and not of_note.late.has(answer)
  }

  lemmas.every_note_makes_a_point(graph, note)
}

// The flags agree with the verdicts. A link from a final speech to a note that's due in its turn is
// let through exactly when that note is covered, with this answer's help.
pub proof fn a_link_is_flagged_unless_it_helps_to_cover(
  graph: Graph,
  answer: Size,
  note: Size,
  of_answer: Finding,
  of_note: Finding,
) {
  require rules.is_final(graph, answer) and graph.notes[answer].answers.has(note)
  require not rules.is_disallowed(graph, note)
  require graph.order.next_turn(graph.notes[note].speech) is some(turn)
    and turn.first <= graph.notes[answer].speech <= turn.last
  require coverage.is_right(graph, answer, of_answer) and coverage.is_right(graph, note, of_note)
  claim of_answer.flagged.has(note) != (of_note.verdict is :covered and of_note.timely.has(answer))

  spec whole = graph.order.turn_of(graph.notes[answer].speech)
  prove graph.order.next_turn(graph.notes[note].speech) == whole

  // The flag and the verdict are decided in that one turn, by the same two facts.
  prove of_answer.flagged.has(note)
    != (rules.replies_to(graph, answer, note) and rules.is_covered_in(graph, whole, note))
}

// A final speech rescues nothing: each point of a covered note was answered in a speech that
// allowed new responses.
pub proof fn a_final_speech_rescues_nothing(
  graph: Graph,
  note: Size,
  point: Size,
  finding: Finding,
) {
  require rules.makes(graph, note, point) and coverage.is_right(graph, note, finding)
  claim if finding.verdict is :covered {
    any earlier in 0..graph.notes.size {
      not rules.is_final(graph, earlier) and rules.answers(graph, earlier, note, point)
    }
  }

  prove every reply in 0..graph.notes.size {
    if rules.answers(graph, reply, note, point) and rules.is_final(graph, reply) {
      any earlier in graph.notes[reply].repeats {
        not rules.is_final(graph, earlier) and rules.answers(graph, earlier, note, point)
      }
    }
  } by {
    drops.a_repeat_adds_no_answer(graph, reply, note, point)
  }
}

proof fn inviting_makes_a_point(graph: Graph, note: Size) {
  require note < graph.notes.size
  claim rules.has_own_point(graph, note)
    == (graph.notes[note].repeats.is_empty() or invites_a_response(graph, note))
}

// When a note must be dropped or covered, and when it mustn't.
//
// Like the rest of this folder, these claims would catch a slip in rules.stet, which the code's own
// claims would share. They cover every finding that `coverage.judge` returns, since it's proved to
// return only those that are `is_right`.
import ../../coverage { Finding }
import ../../graph { Graph }
import ../../order { Turn }
import ../lemmas
import ../rules

// Nobody is charged with a drop in a turn that wasn't theirs, or that came before the point.
pub proof fn drops_are_charged_to_the_other_side(graph: Graph, note: Size, finding: Finding) {
  require note < graph.notes.size and coverage.is_right(graph, note, finding)
  claim if finding.verdict is :dropped(turn) {
    graph.notes[note].speech < turn.first <= turn.last < graph.order.speeches.size
      and every speech in turn.first..=turn.last {
        graph.order.speeches[speech].side != graph.order.speeches[graph.notes[note].speech].side
      }
  }
}

// Every note that an answer links to, alone or in a group, is covered by that answer. It only has
// to come in the next turn and before a final speech, and the note mustn't be disallowed.
pub proof fn a_timely_answer_gets_the_credit(
  graph: Graph,
  answer: Size,
  note: Size,
  finding: Finding,
) {
  require answer < graph.notes.size and graph.notes[answer].answers.has(note)
  require not rules.is_final(graph, answer) and coverage.is_right(graph, note, finding)
  require graph.order.next_turn(graph.notes[note].speech) is some(turn)
    and graph.notes[answer].speech <= turn.last
  claim finding.verdict is :disallowed
    or (finding.verdict is :covered and finding.timely.has(answer))

  lemmas.a_link_is_a_reply(graph, answer, note)
}

// An answer that links to a dropped note is shown as late, unless it's in a final speech.
pub proof fn a_late_answer_is_shown(graph: Graph, answer: Size, note: Size, finding: Finding) {
  require answer < graph.notes.size and graph.notes[answer].answers.has(note)
  require not rules.is_final(graph, answer) and coverage.is_right(graph, note, finding)
  claim if finding.verdict is :dropped(_) { finding.late.has(answer) }
}

// A note with no `>` links, or in a final speech, answers only what a note that it repeats did.
pub proof fn a_repeat_adds_no_answer(graph: Graph, reply: Size, note: Size, point: Size) {
  require reply < graph.notes.size
  require graph.notes[reply].answers.is_empty() or rules.is_final(graph, reply)
  claim if rules.answers(graph, reply, note, point) {
    any source in graph.notes[reply].repeats { rules.answers(graph, source, note, point) }
  }
}

// Answers that came in time never pass for a late one by being repeated.
pub proof fn a_repeated_answer_is_not_late(
  graph: Graph,
  repeat: Size,
  note: Size,
  finding: Finding,
) {
  require repeat < graph.notes.size and graph.notes[repeat].answers.is_empty()
  require note < graph.notes.size and coverage.is_right(graph, note, finding)
  require every source in graph.notes[repeat].repeats { finding.timely.has(source) }
  claim if finding.verdict is :dropped(_) { not finding.late.has(repeat) }

  :dropped(turn) = finding.verdict else return
  prove every point: Size {
    if rules.answers(graph, repeat, note, point) { rules.is_answered_in(graph, turn, note, point) }
  } by {
    a_repeat_adds_no_answer(graph, repeat, note, point)
  }
}

// A covered note always has an answer to show for it.
pub proof fn nothing_is_covered_by_nobody(graph: Graph, note: Size, finding: Finding) {
  require note < graph.notes.size and coverage.is_right(graph, note, finding)
  claim if finding.verdict is :covered { not finding.timely.is_empty() }

  lemmas.every_note_makes_a_point(graph, note)
}

// Is the note dropped in the turn or, if the round was stopped before that was over, pending there?
// This is what the claims below mean when they say that a note is dropped.
internal spec fn is_dropped_once_over(graph: Graph, turn: Turn, finding: Finding) -> Bool {
  if rules.is_over(graph, turn) {
    finding.verdict == :dropped(turn)
  } else {
    finding.verdict == :pending(turn)
  }
}

// A new point is dropped in the other side's next turn if no link from that turn names it, or only
// one from a final speech does. Answers to its neighbors don't matter, and nor does anything that's
// said later. But it mustn't be repeated before that turn, since the repeat could be answered.
pub proof fn a_point_left_out_is_dropped(graph: Graph, point: Size, turn: Turn, finding: Finding) {
  require point < graph.notes.size and coverage.is_right(graph, point, finding)
  require graph.notes[point].repeats.is_empty() and not rules.is_disallowed(graph, point)
  require graph.order.next_turn(graph.notes[point].speech) == turn
  require every note in graph.notes {
    if note.repeats.has(point) { note.speech > turn.last }
  }

  require every at, note in graph.notes {
    if note.answers.has(point) { note.speech > turn.last or rules.is_final(graph, at) }
  }

  claim is_dropped_once_over(graph, turn, finding) and finding.timely.is_empty()

  prove every at, note in graph.notes {
    if note.speech <= turn.last { not rules.answers(graph, at, point, point) }
  } by {
    lemmas.nobody_answers_until(graph, point, turn.last, at)
  }

  prove if finding.timely.size > 0 { finding.timely.has(finding.timely[0]) }
}

// A new point that nobody repeats is never covered, unless a link from before a final speech names
// it. So neither an answer to its neighbors nor a last-minute one can hide its drop. Unlike the
// claim above, this holds of a disallowed response too, and of a point that has no next turn.
pub proof fn a_point_left_out_is_not_covered(graph: Graph, point: Size, finding: Finding) {
  require point < graph.notes.size and graph.notes[point].repeats.is_empty()
  require coverage.is_right(graph, point, finding)
  require every note in graph.notes { not note.repeats.has(point) }
  require every at, note in graph.notes {
    if note.answers.has(point) { rules.is_final(graph, at) }
  }

  claim finding.verdict is not :covered

  prove every note in 0..graph.notes.size { not rules.answers(graph, note, point, point) } by {
    lemmas.nobody_answers_until(graph, point, graph.order.speeches.size, note)
  }
}

// Does the note answer something, while both of these are true? Its side will speak again, and the
// other side will speak twice, so that it may still give a new response.
internal spec fn invites_a_response(graph: Graph, note: Int) -> Bool {
  0 <= note < graph.notes.size
    and not graph.notes[note].answers.is_empty()
    and not rules.is_final(graph, note)
    and graph.order.next_turn(graph.notes[note].speech) is some(turn)
    and any later in turn.first + 1..graph.order.speeches.size {
      graph.order.speeches[later].side == graph.order.speeches[turn.first].side
    }
}

// A note that gives an answer in time for a response is dropped, whatever it repeats, if the next
// turn only repeats old answers or links to other notes from its speech or before.
pub proof fn old_answers_dont_cover_a_new_one(
  graph: Graph,
  note: Size,
  turn: Turn,
  finding: Finding,
) {
  require invites_a_response(graph, note) and coverage.is_right(graph, note, finding)
  require graph.order.next_turn(graph.notes[note].speech) == turn
  require every reply in graph.notes {
    if turn.first <= reply.speech <= turn.last {
      every target in reply.answers {
        target != note and graph.notes[target].speech <= graph.notes[note].speech
      }
    }
  }

  claim is_dropped_once_over(graph, turn, finding) and finding.missed.has(note)

  prove every at, reply in graph.notes {
    if reply.speech <= turn.last { not rules.answers(graph, at, note, note) }
  } by {
    lemmas.an_answer_has_a_target(graph, at, note, note)
    prove every target: Size {
      if rules.responds_to(graph, at, target) and rules.makes(graph, target, note) {
        rules.are_neighbors(graph, target, note)
      }
    } by {
      lemmas.every_answer_began_in_time(graph, at, target)
    }
  }

  prove not rules.is_answered_in(graph, turn, note, note)
}

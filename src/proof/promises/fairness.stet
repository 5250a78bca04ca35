// What must never happen to a debater. These claims would catch a slip in rules.stet, which the
// code's own claims would share. They cover every finding that `coverage.judge` returns, since it's
// proved to return only those that are `is_right`.
import ../../ballot
import ../../coverage { Finding }
import ../../graph { Graph }
import ../../history { History }
import ../../order { Turn }
import ../../outline { Heading, Section }
import ../disputes
import ../rules

// Nobody is charged with a drop in a turn that wasn't theirs, or that came before the point.
pub proof fn drops_are_charged_to_the_other_side(graph: Graph, note: Size, finding: Finding) {
  require note < graph.notes.size and coverage.is_right(graph, note, finding)
  claim if finding.verdict is :dropped(turn) {
    graph.notes[note].speech < turn.first <= turn.last < graph.order.speeches.size
      and every speech in turn.first..=turn.last {
        graph.order.speeches[speech].side != graph.order.speeches[graph.notes[note].speech].side
      }
  }
}

// Nobody is charged with dropping a note that they answered in that turn, alone or in a group,
// unless they did so in their final speech.
pub proof fn a_timely_answer_counts(graph: Graph, answer: Size, note: Size, finding: Finding) {
  require answer < graph.notes.size and graph.notes[answer].answers.has(note)
  require not rules.is_final(graph, answer) and coverage.is_right(graph, note, finding)
  claim if finding.verdict is :dropped(turn) {
    not turn.first <= graph.notes[answer].speech <= turn.last
  }
}

// Every note that an answer links to, alone or in a group, is covered by that answer. It only has
// to come in the next turn and before a final speech, and the note mustn't be disallowed.
pub proof fn a_timely_answer_gets_the_credit(
  graph: Graph,
  answer: Size,
  note: Size,
  finding: Finding,
) {
  require answer < graph.notes.size and graph.notes[answer].answers.has(note)
  require not rules.is_final(graph, answer) and coverage.is_right(graph, note, finding)
  require graph.order.next_turn(graph.notes[note].speech) is some(turn)
    and graph.notes[answer].speech <= turn.last
  claim finding.verdict is :disallowed
    or (finding.verdict is :covered and finding.timely.has(answer))

  a_link_is_a_reply(graph, answer, note)
}

// An answer that links to a dropped note is shown as late, unless it's in a final speech.
pub proof fn a_late_answer_is_shown(graph: Graph, answer: Size, note: Size, finding: Finding) {
  require answer < graph.notes.size and graph.notes[answer].answers.has(note)
  require not rules.is_final(graph, answer) and coverage.is_right(graph, note, finding)
  claim if finding.verdict is :dropped(_) { finding.late.has(answer) }

  a_link_is_a_reply(graph, answer, note)
}

// Answers that came in time never pass for a late one by being repeated.
pub proof fn a_repeated_answer_is_not_late(
  graph: Graph,
  repeat: Size,
  note: Size,
  finding: Finding,
) {
  require repeat < graph.notes.size and graph.notes[repeat].answers.is_empty()
  require note < graph.notes.size and coverage.is_right(graph, note, finding)
  require every source in graph.notes[repeat].repeats { finding.timely.has(source) }
  claim if finding.verdict is :dropped(_) { not finding.late.has(repeat) }

  :dropped(turn) = finding.verdict else return
  prove every point: Size {
    if rules.answers(graph, repeat, note, point) { rules.is_answered_in(graph, turn, note, point) }
  } by {
    a_repeat_adds_no_answer(graph, repeat, note, point)
  }
}

// A covered note always has an answer to show for it.
pub proof fn nothing_is_covered_by_nobody(graph: Graph, note: Size, finding: Finding) {
  require note < graph.notes.size and coverage.is_right(graph, note, finding)
  claim if finding.verdict is :covered { not finding.timely.is_empty() }

  every_note_makes_a_point(graph, note)
}

// Is the note dropped in the turn or, if the round was stopped before that was over, pending there?
// This is what the claims below mean when they say that a note is dropped.
spec fn is_dropped_once_over(graph: Graph, turn: Turn, finding: Finding) -> Bool {
  if rules.is_over(graph, turn) {
    finding.verdict == :dropped(turn)
  } else {
    finding.verdict == :pending(turn)
  }
}

// A new point is dropped in the other side's next turn if no link from that turn names it, or only
// one from a final speech does. Answers to its neighbors don't matter, and nor does anything that's
// said later. But it mustn't be repeated before that turn, since the repeat could be answered.
pub proof fn a_point_left_out_is_dropped(graph: Graph, point: Size, turn: Turn, finding: Finding) {
  require point < graph.notes.size and coverage.is_right(graph, point, finding)
  require graph.notes[point].repeats.is_empty() and not rules.is_disallowed(graph, point)
  require graph.order.next_turn(graph.notes[point].speech) == turn
  require every note in graph.notes {
    if note.repeats.has(point) { note.speech > turn.last }
  }

  require every at, note in graph.notes {
    if note.answers.has(point) { note.speech > turn.last or rules.is_final(graph, at) }
  }

  claim is_dropped_once_over(graph, turn, finding) and finding.timely.is_empty()

  prove every at, note in graph.notes {
    if note.speech <= turn.last { not rules.answers(graph, at, point, point) }
  } by {
    nobody_answers_until(graph, point, turn.last, at)
  }

  prove if finding.timely.size > 0 { finding.timely.has(finding.timely[0]) }
}

// A new point that nobody repeats is never covered, unless a link from before a final speech names
// it. So neither an answer to its neighbors nor a last-minute one can hide its drop.
pub proof fn a_point_left_out_is_not_covered(graph: Graph, point: Size, finding: Finding) {
  require point < graph.notes.size and graph.notes[point].repeats.is_empty()
  require coverage.is_right(graph, point, finding)
  require every note in graph.notes { not note.repeats.has(point) }
  require every at, note in graph.notes {
    if note.answers.has(point) { rules.is_final(graph, at) }
  }

  claim finding.verdict is not :covered

  prove every note in 0..graph.notes.size { not rules.answers(graph, note, point, point) } by {
    nobody_answers_until(graph, point, graph.order.speeches.size, note)
  }
}

// Does the note answer something, while both of these are true? Its side will speak again, and the
// other side will speak twice, so that it may still give a new response.
spec fn invites_a_response(graph: Graph, note: Int) -> Bool {
  0 <= note < graph.notes.size
    and not graph.notes[note].answers.is_empty()
    and not rules.is_final(graph, note)
    and graph.order.next_turn(graph.notes[note].speech) is some(turn)
    and any later in turn.first + 1..graph.order.speeches.size {
      graph.order.speeches[later].side == graph.order.speeches[turn.first].side
    }
}

// A note that gives an answer in time for a response is dropped, whatever it repeats, if the next
// turn only repeats old answers or links to other notes from its speech or before.
pub proof fn old_answers_dont_cover_a_new_one(
  graph: Graph,
  note: Size,
  turn: Turn,
  finding: Finding,
) {
  require invites_a_response(graph, note) and coverage.is_right(graph, note, finding)
  require graph.order.next_turn(graph.notes[note].speech) == turn
  require every reply in graph.notes {
    if turn.first <= reply.speech <= turn.last {
      every target in reply.answers {
        target != note and graph.notes[target].speech <= graph.notes[note].speech
      }
    }
  }

  claim is_dropped_once_over(graph, turn, finding) and finding.missed.has(note)

  prove every at, reply in graph.notes {
    if reply.speech <= turn.last { not rules.answers(graph, at, note, note) }
  } by {
    rules.an_answer_has_a_target(graph, at, note, note)
    prove every target: Size {
      if rules.responds_to(graph, at, target) and rules.makes(graph, target, note) {
        rules.are_neighbors(graph, target, note)
      }
    } by {
      every_answer_began_in_time(graph, at, target)
    }
  }

  prove not rules.is_answered_in(graph, turn, note, note)
}

// Does `answer` repeat nothing, and link only to other notes of the speech that `note` is in?
spec fn leaves_out(graph: Graph, answer: Int, note: Int) -> Bool {
  0 <= answer < graph.notes.size
    and 0 <= note < graph.notes.size
    and graph.notes[answer].repeats.is_empty()
    and every target in graph.notes[answer].answers {
      target != note and graph.notes[target].speech == graph.notes[note].speech
    }
}

// An answer gets no credit for a note that it left out, whatever that note and its neighbors
// repeat.
pub proof fn an_answer_gets_no_credit_for_a_neighbor(
  graph: Graph,
  answer: Size,
  note: Size,
  finding: Finding,
) {
  require leaves_out(graph, answer, note) and coverage.is_right(graph, note, finding)
  claim if finding.verdict is :covered | :dropped(_) {
    not finding.timely.has(answer) and not finding.late.has(answer)
  }
}

// Any note that the whole of the next turn leaves out is dropped there, unless it's disallowed.
pub proof fn a_neighbor_left_out_is_dropped(
  graph: Graph,
  note: Size,
  turn: Turn,
  finding: Finding,
) {
  require note < graph.notes.size and coverage.is_right(graph, note, finding)
  require graph.order.next_turn(graph.notes[note].speech) == turn
  require every at, answer in graph.notes {
    if turn.first <= answer.speech <= turn.last { leaves_out(graph, at, note) }
  }

  claim finding.verdict is :disallowed or is_dropped_once_over(graph, turn, finding)

  nothing_is_covered_by_nobody(graph, note, finding)
  if finding.timely.first() is some(answer) and finding.verdict is :covered {
    an_answer_gets_no_credit_for_a_neighbor(graph, answer, note, finding)
  }
}

// An answer gets no credit for a note that it left out, if it names a neighbor that makes all of
// that note's points. Nothing else that it links to or repeats can help, except a link to that
// note.
pub proof fn a_group_gets_no_credit_for_a_neighbor(
  graph: Graph,
  answer: Size,
  named: Size,
  note: Size,
  finding: Finding,
) {
  require answer < graph.notes.size and graph.notes[answer].answers.has(named)
  require note < graph.notes.size and graph.notes[note].speech == graph.notes[named].speech
  require not graph.notes[answer].answers.has(note) and not rules.responds_to(graph, answer, note)
  require every point: Size {
    if rules.makes(graph, note, point) { rules.makes(graph, named, point) }
  }

  require coverage.is_right(graph, note, finding)
  claim if finding.verdict is :covered | :dropped(_) {
    not finding.timely.has(answer) and not finding.late.has(answer)
  }
}

// A note is dropped if nothing in the next turn links to it, and all of that turn's notes name a
// neighbor that shares one of its points. That point is left unanswered, whatever they carry.
pub proof fn a_shared_point_left_out_is_dropped(
  graph: Graph,
  note: Size,
  point: Size,
  turn: Turn,
  finding: Finding,
) {
  require rules.makes(graph, note, point) and coverage.is_right(graph, note, finding)
  require graph.order.next_turn(graph.notes[note].speech) == turn
  require every answer in graph.notes {
    if turn.first <= answer.speech <= turn.last {
      not answer.answers.has(note) and any named in answer.answers {
        graph.notes[named].speech == graph.notes[note].speech and rules.makes(graph, named, point)
      }
    }
  }

  claim finding.verdict is :disallowed
    or (is_dropped_once_over(graph, turn, finding) and finding.missed.has(point))

  prove every at, answer in graph.notes {
    if turn.first <= answer.speech <= turn.last { not rules.answers(graph, at, note, point) }
  } by {
    prove rules.passes_over(graph, at, note, point)
    if rules.responds_to(graph, at, note) { every_answer_began_in_time(graph, at, note) }
    prove not rules.responds_to(graph, at, note)
  }

  prove not rules.is_answered_in(graph, turn, note, point)
}

// A drop is listed under the side that gave every speech of the turn, and never under the side
// whose point it was.
pub proof fn a_drop_is_listed_under_its_maker(
  graph: Graph,
  sections: [Section],
  section: Section,
  entry: outline.Entry,
) {
  require outline.is_true_to(graph, sections)
    and sections.has(section)
    and section.entries.has(entry)
  claim if section.heading is :dropped_by(side) {
    side != graph.order.speeches[graph.notes[entry.note].speech].side
      and entry.dropped_in is some(turn)
      and every speech in turn.first..=turn.last { graph.order.speeches[speech].side == side }
  }
}

// A note that gets a timely answer, alone or in a group, is listed under Covered, with that answer
// after "covered by".
pub proof fn the_credit_reaches_the_report(
  graph: Graph,
  sections: [Section],
  answer: Size,
  note: Size,
) {
  require outline.is_true_to(graph, sections)
  require answer < graph.notes.size and graph.notes[answer].answers.has(note)
  require not rules.is_final(graph, answer) and not rules.is_disallowed(graph, note)
  require graph.order.next_turn(graph.notes[note].speech) is some(turn)
    and graph.notes[answer].speech <= turn.last
  claim any section in sections {
    section.heading is :covered and any entry in section.entries {
      entry.note == note
        and any remark in entry.remarks { remark.topic is :covered_by and remark.notes.has(answer) }
    }
  }

  a_link_is_a_reply(graph, answer, note)
  prove outline.belongs(graph, note, :covered)
  prove outline.is_named(graph, note, :covered_by, answer)
  if sections.first_where(section => section.heading is :covered) is some(covered) {
    if covered.entries.first_where(entry => entry.note == note) is some(listed) {
      prove outline.are_right(graph, note, listed.remarks)
    }
  }
}

// No note is left out of the report.
pub proof fn every_note_is_listed(graph: Graph, sections: [Section], note: Size) {
  require outline.is_true_to(graph, sections) and note < graph.notes.size
  claim any section in sections {
    any entry in section.entries { entry.note == note }
  }

  // A disallowed note has no other heading, so it has to have a response to flag.
  if rules.is_disallowed(graph, note) {
    spec target = graph.notes[note].answers.keys()[0]
    every_note_makes_a_point(graph, target)
    prove rules.is_new_response(graph, note, target)
    prove outline.belongs(graph, note, :disallowed)
  }
}

// A note is only under two headings if it's a repeat and one of them is Disallowed.
pub proof fn no_note_has_two_verdicts(graph: Graph, note: Size, one: Heading, other: Heading) {
  require outline.belongs(graph, note, one) and outline.belongs(graph, note, other)
  claim one == other
    or ((one is :disallowed or other is :disallowed) and not graph.notes[note].repeats.is_empty())
}

// A round that was stopped lists every note that had been made by then, and no other. Nor does any
// remark name a later note.
pub proof fn just_the_notes_so_far_appear(
  whole: Graph,
  speech: Size,
  so_far: Graph,
  sections: [Section],
  note: Size,
) {
  require graph.is_stopped_after(whole, speech, so_far) and outline.is_true_to(so_far, sections)

  spec is_made = note < whole.notes.size and whole.notes[note].speech <= speech
  claim is_made == any section in sections {
    any entry in section.entries { entry.note == note }
  }

  claim every section in sections {
    every entry in section.entries {
      every remark in entry.remarks {
        if remark.notes.has(note) { is_made }
      }
    }
  }

  prove is_made == (note < so_far.notes.size)
  if is_made {
    every_note_is_listed(so_far, sections, note)
  } else {
    prove every owner: Size {
      every topic: outline.Topic { not outline.is_named(so_far, owner, topic, note) }
    }
  }
}

// Nobody is charged with a drop while they have a speech of that turn still to give.
pub proof fn no_drop_is_in_a_speech_to_come(graph: Graph, section: Section, entry: outline.Entry) {
  require outline.is_complete(graph, section) and section.entries.has(entry)
  claim if section.heading is :dropped_by(_) and graph.through is some(last) {
    entry.dropped_in is some(turn) and turn.last <= last
  }
}

// If the other side hasn't spoken since a note was made, and has a speech to come, the note is
// still to answer, unless it's only a disallowed response.
pub proof fn a_note_waits_for_the_other_side(graph: Graph, note: Size, last: Size) {
  require note < graph.notes.size and graph.through == last

  spec speeches = graph.order.speeches
  spec side = speeches[graph.notes[note].speech].side

  require every since in graph.notes[note].speech..=last { speeches[since].side == side }

  claim outline.belongs(graph, note, :pending)
    == (not rules.is_disallowed(graph, note)
      and any later in last + 1..speeches.size { speeches[later].side != side })

  every_note_makes_a_point(graph, note)
  turn = graph.order.next_turn(graph.notes[note].speech) else return
  prove turn.first > last and speeches[turn.first].side != side
}

// Do the answer's links leave the note out, and name a neighbor that shares a point with it?
spec fn picks_a_neighbor(graph: Graph, answer: Int, note: Int) -> Bool {
  any point: Size {
    rules.makes(graph, note, point) and rules.passes_over(graph, answer, note, point)
  }
}

// An answer from before a final speech still counts when it's carried forward, even into one. It's
// not flagged as new, and it covers an extension of what it answered, if that's due in this turn.
// Unless it links to the extension itself, there are two exceptions. It may not count if it or its
// carrier picks a neighbor instead, and it leaves the extension's own point unanswered, if any.
pub proof fn a_carried_answer_counts(
  graph: Graph,
  carrier: Size,
  answer: Size,
  note: Size,
  extension: Size,
  of_carrier: Finding,
  of_extension: Finding,
) {
  require carrier < graph.notes.size and graph.notes[carrier].repeats.has(answer)
  require graph.notes[answer].answers.has(note)
  require extension < graph.notes.size and graph.notes[extension].repeats.has(note)
  require every other in graph.notes[extension].repeats { other == note }
  require coverage.is_right(graph, carrier, of_carrier)
    and coverage.is_right(graph, extension, of_extension)

  spec is_linked = graph.notes[answer].answers.has(extension)
  spec counts = is_linked
    or not (picks_a_neighbor(graph, answer, extension)
      or picks_a_neighbor(graph, carrier, extension))
  spec covers = is_linked or (counts and not invites_a_response(graph, extension))
  claim not of_carrier.disallowed.has(note)
  claim if covers { not of_carrier.disallowed.has(extension) }
  claim if counts
      and graph.order.next_turn(graph.notes[extension].speech) is some(turn)
      and turn.first <= graph.notes[carrier].speech <= turn.last {
    of_extension.timely.has(carrier)
      and (every point in of_extension.missed { point == extension })
      and if covers { of_extension.verdict is :covered }
  }

  every_note_makes_a_point(graph, note)
  prove not rules.is_final(graph, answer)
  prove rules.responds_to(graph, answer, note) and rules.responds_to(graph, carrier, note)
  prove every point: Size {
    if rules.makes(graph, note, point) {
      rules.makes(graph, extension, point) and rules.answers(graph, carrier, note, point)
    }
  }

  prove every point: Size {
    if counts and rules.makes(graph, note, point) {
      rules.answers(graph, carrier, extension, point)
    }
  } by {
    prove rules.answers(graph, answer, extension, point)
    prove if is_linked {
      rules.responds_to(graph, answer, extension) and rules.responds_to(graph, carrier, extension)
    }
  }

  inviting_makes_a_point(graph, extension)
  prove every point: Size {
    if rules.makes(graph, extension, point) {
      rules.makes(graph, note, point)
        or (point == extension and invites_a_response(graph, extension))
    }
  }

  prove every point: Size {
    if covers and rules.makes(graph, extension, point) {
      rules.answers(graph, carrier, extension, point)
    }
  } by {
    prove if is_linked {
      rules.responds_to(graph, answer, extension) and rules.responds_to(graph, carrier, extension)
    }
  }

  prove rules.replies_to(graph, carrier, note)
    and if counts { rules.replies_to(graph, carrier, extension) }

  turn = graph.order.next_turn(graph.notes[extension].speech) else return
  if not counts or not turn.first <= graph.notes[carrier].speech <= turn.last { return }

  prove coverage.lists_answers(graph, extension, turn, of_extension)
  prove every point in of_extension.missed { point == extension } by {
    prove of_extension.missed.has(point)
  }
}

// In a final speech, a note that carries nothing forward has each of its links flagged, and gets no
// credit for answering anything.
pub proof fn a_last_minute_answer_is_flagged(
  graph: Graph,
  answer: Size,
  note: Size,
  of_answer: Finding,
  of_note: Finding,
) {
  require rules.is_final(graph, answer) and graph.notes[answer].repeats.is_empty()
  require note < graph.notes.size
  require coverage.is_right(graph, answer, of_answer) and coverage.is_right(graph, note, of_note)
  claim of_answer.disallowed.has(note) == graph.notes[answer].answers.has(note)
  claim if of_note.verdict is :covered | :dropped(_) {
    not of_note.timely.has(answer) and not of_note.late.has(answer)
  }

  every_note_makes_a_point(graph, note)
}

// The flags agree with the verdicts. A link from a final speech to a note that's due in its turn is
// let through exactly when that note is covered, with this answer's help.
pub proof fn a_link_is_flagged_unless_it_helps_to_cover(
  graph: Graph,
  answer: Size,
  note: Size,
  of_answer: Finding,
  of_note: Finding,
) {
  require rules.is_final(graph, answer) and graph.notes[answer].answers.has(note)
  require not rules.is_disallowed(graph, note)
  require graph.order.next_turn(graph.notes[note].speech) is some(turn)
    and turn.first <= graph.notes[answer].speech <= turn.last
  require coverage.is_right(graph, answer, of_answer) and coverage.is_right(graph, note, of_note)
  claim of_answer.disallowed.has(note)
    != (of_note.verdict is :covered and of_note.timely.has(answer))

  spec whole = graph.order.turn_of(graph.notes[answer].speech)
  prove graph.order.next_turn(graph.notes[note].speech) == whole
  prove of_answer.disallowed.has(note)
    != (rules.replies_to(graph, answer, note) and rules.is_covered_in(graph, whole, note))
}

// A note with no `>` links, or in a final speech, answers only what a note that it repeats did.
pub proof fn a_repeat_adds_no_answer(graph: Graph, reply: Size, note: Size, point: Size) {
  require reply < graph.notes.size
  require graph.notes[reply].answers.is_empty() or rules.is_final(graph, reply)
  claim if rules.answers(graph, reply, note, point) {
    any source in graph.notes[reply].repeats { rules.answers(graph, source, note, point) }
  }
}

// A final speech rescues nothing: each point of a covered note was answered in a speech that
// allowed new responses.
pub proof fn a_final_speech_rescues_nothing(
  graph: Graph,
  note: Size,
  point: Size,
  finding: Finding,
) {
  require rules.makes(graph, note, point) and coverage.is_right(graph, note, finding)
  claim if finding.verdict is :covered {
    any earlier in 0..graph.notes.size {
      not rules.is_final(graph, earlier) and rules.answers(graph, earlier, note, point)
    }
  }

  prove every reply in 0..graph.notes.size {
    if rules.answers(graph, reply, note, point) and rules.is_final(graph, reply) {
      any earlier in graph.notes[reply].repeats {
        not rules.is_final(graph, earlier) and rules.answers(graph, earlier, note, point)
      }
    }
  } by {
    a_repeat_adds_no_answer(graph, reply, note, point)
  }
}

// Whatever a final speech answers, its side had named before that speech.
pub proof fn every_answer_began_in_time(graph: Graph, note: Int, target: Size) {
  require rules.responds_to(graph, note, target)
  decreases note
  claim any first in 0..=note {
    graph.notes[first].answers.has(target)
      and not rules.is_final(graph, first)
      and graph.order.speeches[graph.notes[first].speech].side
        == graph.order.speeches[graph.notes[note].speech].side
  }

  if graph.notes[note].repeats.keys().first_where(other => rules.responds_to(graph, other, target))
      is some(source) {
    every_answer_began_in_time(graph, source, target)
  }
}

// Every drop on the ballot is a drop in the report. A note that makes the point is listed there
// as dropped by the other side, in that very turn.
pub proof fn a_drop_on_the_ballot_is_in_the_report(
  graph: Graph,
  listed: History,
  turn: Turn,
  sections: [Section],
) {
  require history.is_right(graph, listed) and listed.dropped_in.has(turn)
  require graph.through is none and outline.is_true_to(graph, sections)
  claim any section in sections {
    section.heading is :dropped_by(side)
      and side != graph.order.speeches[graph.notes[listed.point].speech].side
      and any entry in section.entries {
        entry.dropped_in == turn
          and (entry.note == listed.point or listed.extended_by.has(entry.note))
      }
  }

  prove rules.is_dropped_in(graph, turn, listed.point)

  note = range_list(0, graph.notes.size)
      .first_where(each => rules.is_due_in(graph, turn, each, listed.point))
    else return
  spec side = graph.order.speeches[turn.first].side
  prove outline.belongs(graph, note, :dropped_by(side))
  section =
    sections.first_where(each => each.heading is :dropped_by(name) and name == side) else return
  prove outline.is_complete(graph, section)
  entry = section.entries.first_where(each => each.note == note) else return
  prove outline.is_right(graph, section.heading, entry)
  prove entry.dropped_in == turn
}

// Nobody is charged on the ballot with dropping a point in a turn where they linked to any note
// that makes it, unless they did so in their final speech.
pub proof fn one_answer_keeps_a_drop_off_the_ballot(
  graph: Graph,
  answer: Size,
  note: Size,
  listed: History,
) {
  require answer < graph.notes.size and graph.notes[answer].answers.has(note)
  require not rules.is_final(graph, answer) and history.is_right(graph, listed)
  require note == listed.point or listed.extended_by.has(note)
  claim every turn in listed.dropped_in {
    not turn.first <= graph.notes[answer].speech <= turn.last
  }

  prove listed.dropped_in.has(listed.dropped_in[0])

  disputes.a_drop_is_a_turn_with_no_dispute(graph, listed.dropped_in[0], listed.point)
  prove every maker: Size {
    if rules.makes(graph, maker, listed.point) { rules.makes(graph, listed.point, listed.point) }
  } by {
    history.a_point_makes_itself(graph, maker, listed.point)
  }

  prove rules.answers(graph, answer, note, listed.point)
  disputes.to_dispute_is_to_answer(graph, answer, listed.point)
  prove every turn in listed.dropped_in {
    not turn.first <= graph.notes[answer].speech <= turn.last
  } by {
    prove listed.dropped_in.has(turn)
    disputes.a_drop_is_a_turn_with_no_dispute(graph, turn, listed.point)
  }
}

// A point never stands against a side that had no speech in which to answer it, or for a side that
// didn't make it in its last speech.
pub proof fn what_stands_could_be_answered_and_was_kept(
  graph: Graph,
  section: ballot.Section,
  listed: History,
) {
  require ballot.is_complete(graph, section) and section.entries.has(listed)

  spec speeches = graph.order.speeches
  claim if section.heading is :stands_for(side) {
    side == speeches[graph.notes[listed.point].speech].side
      and (any next in graph.notes[listed.point].speech..speeches.size {
        speeches[next].side != side
          and any later in next + 1..speeches.size { speeches[later].side != side }
      })
      and any note in 0..graph.notes.size {
        (note == listed.point or listed.extended_by.has(note))
          and speeches[graph.notes[note].speech].side == side
          and every later in graph.notes[note].speech + 1..speeches.size {
            speeches[later].side != side
          }
      }
  }

  prove history.is_right(graph, listed) and ballot.belongs(graph, listed.point, section.heading)
}

// A point that was dropped is on the ballot, and under only one heading.
pub proof fn a_dropped_point_is_listed_once(
  graph: Graph,
  sections: [ballot.Section],
  turn: Turn,
  point: Size,
) {
  require ballot.is_true_to(graph, sections) and rules.is_dropped_in(graph, turn, point)
  claim any at, section in sections {
    (any entry in section.entries { entry.point == point }) and every place, other in sections {
      place == at or every entry in other.entries { entry.point != point }
    }
  }

  prove point < graph.notes.size and history.was_dropped(graph, point)

  section = sections.first_where(each => ballot.belongs(graph, point, each.heading)) else return
  prove ballot.is_complete(graph, section)
}

proof fn nobody_answers_until(graph: Graph, point: Size, speech: Int, note: Int) {
  require 0 <= note < graph.notes.size and graph.notes[note].speech <= speech
  require every each in graph.notes {
    if each.repeats.has(point) { each.speech > speech }
  }

  require every at, each in graph.notes {
    if each.answers.has(point) { each.speech > speech or rules.is_final(graph, at) }
  }

  decreases note
  claim every target: Size {
    if rules.responds_to(graph, note, target) { not rules.makes(graph, target, point) }
  }

  claim note == point or not rules.makes(graph, note, point)

  prove every other in graph.notes[note].repeats {
    not rules.makes(graph, other, point) and every target: Size {
      if rules.responds_to(graph, other, target) { not rules.makes(graph, target, point) }
    }
  } by {
    nobody_answers_until(graph, point, speech, other)
  }

  prove every other in graph.notes[note].answers {
    other == point or not rules.makes(graph, other, point)
  } by {
    nobody_answers_until(graph, point, speech, other)
  }
}

proof fn inviting_makes_a_point(graph: Graph, note: Size) {
  require note < graph.notes.size
  claim rules.has_own_point(graph, note)
    == (graph.notes[note].repeats.is_empty() or invites_a_response(graph, note))
}

proof fn a_link_is_a_reply(graph: Graph, answer: Size, note: Size) {
  require answer < graph.notes.size and graph.notes[answer].answers.has(note)
  require not rules.is_final(graph, answer)
  claim rules.replies_to(graph, answer, note)

  every_note_makes_a_point(graph, note)
}

proof fn every_note_makes_a_point(graph: Graph, note: Size) {
  require note < graph.notes.size
  decreases note
  claim any point: Size { rules.makes(graph, note, point) }

  if graph.notes[note].repeats.keys().first() is some(source) {
    every_note_makes_a_point(graph, source)
  }
}

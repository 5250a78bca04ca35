// What --through shows, and that it never tells a coach something that the whole round takes back.
import ../../coverage { Finding }
import ../../graph { Graph }
import ../../order { Turn }
import ../../outline { Section }
import ../lemmas
import ../rules
import ./listings

// A note has the flags and the verdict that it will have at the end, unless it's pending. It's
// only pending in a turn that has a speech to come, so none is once the last speech is given.
pub proof fn a_verdict_so_far_is_never_taken_back(
  whole: Graph,
  speech: Size,
  so_far: Graph,
  note: Size,
  early: Finding,
  at_the_end: Finding,
) {
  require graph.is_stopped_after(whole, speech, so_far) and note < so_far.notes.size
  require coverage.is_right(so_far, note, early) and coverage.is_right(whole, note, at_the_end)
  claim every target: Size { early.flagged.has(target) == at_the_end.flagged.has(target) }

  claim if early.verdict is :pending(turn) {
    speech < turn.last < whole.order.speeches.size
  } else {
    early.verdict == at_the_end.verdict
  }

  prove every target: Size {
    rules.is_new_response(so_far, note, target) == rules.is_new_response(whole, note, target)
  } by {
    the_flags_are_the_same(whole, speech, so_far, note, target)
  }

  prove rules.is_disallowed(so_far, note) == rules.is_disallowed(whole, note)

  turn = whole.order.next_turn(whole.notes[note].speech) else return
  a_cover_is_the_same(whole, speech, so_far, turn, note)
}

// A round that was stopped lists every note that had been made by then, and no other. Nor does any
// remark name a later note.
pub proof fn just_the_notes_so_far_appear(
  whole: Graph,
  speech: Size,
  so_far: Graph,
  sections: [Section],
  note: Size,
) {
  require graph.is_stopped_after(whole, speech, so_far) and outline.is_true_to(so_far, sections)

  spec is_made = note < whole.notes.size and whole.notes[note].speech <= speech
  claim is_made == any section in sections {
    any entry in section.entries { entry.note == note }
  }

  claim every section in sections {
    every entry in section.entries {
      every remark in entry.remarks {
        if remark.notes.has(note) { is_made }
      }
    }
  }

  prove is_made == (note < so_far.notes.size)
  if is_made {
    listings.every_note_is_listed(so_far, sections, note)
  } else {
    prove every owner: Size {
      every topic: outline.Topic { not outline.is_named(so_far, owner, topic, note) }
    }
  }
}

// Nobody is charged with a drop while they have a speech of that turn still to give.
pub proof fn no_drop_is_in_a_speech_to_come(graph: Graph, section: Section, entry: outline.Entry) {
  require outline.is_complete(graph, section) and section.entries.has(entry)
  claim if section.heading is :dropped_by(_) and graph.through is some(last) {
    entry.dropped_in is some(turn) and turn.last <= last
  }
}

// If the other side hasn't spoken since a note was made, and has a speech to come, the note is
// still to answer, unless it's only a disallowed response.
pub proof fn a_note_waits_for_the_other_side(graph: Graph, note: Size, last: Size) {
  require note < graph.notes.size and graph.through == last

  spec speeches = graph.order.speeches
  spec side = speeches[graph.notes[note].speech].side

  require every since in graph.notes[note].speech..=last { speeches[since].side == side }

  claim outline.belongs(graph, note, :pending)
    == (not rules.is_disallowed(graph, note)
      and any later in last + 1..speeches.size { speeches[later].side != side })

  lemmas.every_note_makes_a_point(graph, note)
}

// A final speech ends its turn, so all that a flag depends on has been said.
proof fn the_flags_are_the_same(
  whole: Graph,
  speech: Size,
  so_far: Graph,
  note: Size,
  target: Size,
) {
  require graph.is_stopped_after(whole, speech, so_far) and note < so_far.notes.size
  claim rules.is_new_response(so_far, note, target) == rules.is_new_response(whole, note, target)

  if not rules.is_final(whole, note) or not whole.notes[note].answers.has(target) { return }

  turn = whole.order.turn_of(whole.notes[note].speech)
  prove turn.last <= speech
  a_cover_is_the_same(whole, speech, so_far, turn, target)
  prove every point: Size {
    rules.answers(so_far, note, target, point) == rules.answers(whole, note, target, point)
  } by {
    the_answers_are_the_same(whole, speech, so_far, note, target, point)
  }
}

// Later speeches can add a cover, but only in a turn that isn't over.
proof fn a_cover_is_the_same(whole: Graph, speech: Size, so_far: Graph, turn: Turn, note: Size) {
  require graph.is_stopped_after(whole, speech, so_far) and note < so_far.notes.size
  claim if turn.last <= speech or rules.is_covered_in(so_far, turn, note) {
    rules.is_covered_in(so_far, turn, note) == rules.is_covered_in(whole, turn, note)
  }

  prove every point: Size {
    rules.makes(so_far, note, point) == rules.makes(whole, note, point)
  } by {
    the_points_are_the_same(whole, speech, so_far, note, point)
  }

  prove every point: Size {
    if turn.last <= speech or rules.is_answered_in(so_far, turn, note, point) {
      rules.is_answered_in(so_far, turn, note, point)
        == rules.is_answered_in(whole, turn, note, point)
    }
  } by {
    prove every reply in 0..so_far.notes.size {
      rules.answers(so_far, reply, note, point) == rules.answers(whole, reply, note, point)
    } by {
      the_answers_are_the_same(whole, speech, so_far, reply, note, point)
    }
  }
}

proof fn the_answers_are_the_same(
  whole: Graph,
  speech: Size,
  so_far: Graph,
  reply: Size,
  note: Size,
  point: Size,
) {
  require graph.is_stopped_after(whole, speech, so_far)
  require reply < so_far.notes.size and note < so_far.notes.size
  decreases reply
  claim rules.answers(so_far, reply, note, point) == rules.answers(whole, reply, note, point)

  the_targets_are_the_same(whole, speech, so_far, reply, note)
  prove every other in 0..so_far.notes.size {
    rules.makes(so_far, other, point) == rules.makes(whole, other, point)
  } by {
    the_points_are_the_same(whole, speech, so_far, other, point)
  }

  prove rules.passes_over(so_far, reply, note, point)
    == rules.passes_over(whole, reply, note, point)
  prove every other in whole.notes[reply].repeats {
    rules.answers(so_far, other, note, point) == rules.answers(whole, other, note, point)
  } by {
    the_answers_are_the_same(whole, speech, so_far, other, note, point)
  }
}

proof fn the_points_are_the_same(
  whole: Graph,
  speech: Size,
  so_far: Graph,
  note: Size,
  point: Size,
) {
  require graph.is_stopped_after(whole, speech, so_far) and note < so_far.notes.size
  decreases note
  claim rules.makes(so_far, note, point) == rules.makes(whole, note, point)

  prove every other in whole.notes[note].repeats {
    rules.makes(so_far, other, point) == rules.makes(whole, other, point)
  } by {
    the_points_are_the_same(whole, speech, so_far, other, point)
  }
}

proof fn the_targets_are_the_same(
  whole: Graph,
  speech: Size,
  so_far: Graph,
  reply: Size,
  target: Size,
) {
  require graph.is_stopped_after(whole, speech, so_far) and reply < so_far.notes.size
  decreases reply
  claim rules.responds_to(so_far, reply, target) == rules.responds_to(whole, reply, target)

  prove every other in whole.notes[reply].repeats {
    rules.responds_to(so_far, other, target) == rules.responds_to(whole, other, target)
  } by {
    the_targets_are_the_same(whole, speech, so_far, other, target)
  }
}

// Decides which notes were covered, and which were dropped.
import ./flags
import ./graph { Graph }
import ./lineage { Lineage }
import ./order { Turn }
import ./proof/rules
import ./responses { Responses }

pub type Verdict =
  | covered
  | dropped(Turn)  // The other side passed up this turn.
  | pending(Turn)  // It isn't covered yet, but the round was stopped before this turn was over.
  | last_word      // The other side didn't speak again.
  | disallowed     // It's only a new response in a final speech, so it's owed no answer.

// What became of one note.
pub data Finding {
  verdict: Verdict,
  timely: List<Size> = [],   // The notes that answered it in the other side's next turn.
  late: List<Size> = [],     // The notes that answered one of its missed points after that.
  missed: List<Size> = [],   // The points that it makes, and that went unanswered in that turn.
  flagged: List<Size> = [],  // The notes to which it gives a new response in a final speech.
}

// Does a finding have the verdict, the flags and the answers that the rules call for?
pub spec fn is_right(graph: Graph, note: Int, finding: Finding) -> Bool {
  next = graph.order.next_turn(graph.notes[note].speech)
  is_verdict_right = match finding.verdict {
    :covered => next is some(turn)
      and rules.is_covered_in(graph, turn, note)
      and lists_answers(graph, note, turn, finding)
    :dropped(turn) | :pending(turn) => next == turn
      and (finding.verdict is :dropped(_)) == rules.is_over(graph, turn)
      and not rules.is_covered_in(graph, turn, note)
      and lists_answers(graph, note, turn, finding)
    :last_word => next is none
    :disallowed => true
  }

  is_verdict_right
    and (finding.verdict is :disallowed) == rules.is_disallowed(graph, note)
    and every target: Size {
      finding.flagged.has(target) == rules.is_new_response(graph, note, target)
    }
}

// Does a finding list just the note's answers in `turn`, those after it, and what the turn missed?
pub spec fn lists_answers(graph: Graph, note: Int, turn: Turn, finding: Finding) -> Bool {
  (every reply: Size {
    finding.timely.has(reply) == rules.replies_in(graph, turn, reply, note)
  })
    and (every reply: Size {
      finding.late.has(reply) == rules.replies_late(graph, turn, reply, note)
    })
    and every point: Size {
      finding.missed.has(point)
        == (rules.makes(graph, note, point) and not rules.is_answered_in(graph, turn, note, point))
    }
}

// Returns a finding for each of the graph's notes.
pub fn judge(graph: Graph) -> List<Finding> {
  claim result.size == graph.notes.size
  claim every at, finding in result { is_right(graph, at, finding) }

  lineages = lineage.trace_all(graph)
  given = responses.of(graph, lineages)
  turns = graph.order.turns()
  var findings = List<Finding>()
  for at, flagged in take flags.of(graph, lineages, given) {
    next = turns.get(turns[graph.notes[at].speech].last + 1)
    findings.push(judge_note(graph, lineages, given, at, next, flagged))
  }

  findings
}

// A note that repeats several points is only covered if all of them are answered.
fn judge_note(
  graph: Graph,
  lineages: [Lineage],
  given: Responses,
  at: Size,
  next: Turn?,
  take flagged: List<Size>,
) -> Finding {
  proved require at < graph.notes.size and every target: Size {
    flagged.has(target) == rules.is_new_response(graph, at, target)
  }

  proved require next == graph.order.next_turn(graph.notes[at].speech)
  proved require lineage.are_true_to(graph, lineages) and responses.is_true_to(graph, given)
  claim is_right(graph, at, result)

  if is_disallowed(graph, at) { return Finding { verdict: :disallowed, flagged } }

  turn = next else return Finding { verdict: :last_word, flagged }
  var timely = Set<Size>(), late = Set<Size>(), missed = Set<Size>()
  points = lineages[at].makes
  for point in points {
    invariant every reply: Size {
      timely.has(reply) == any done in points {
        not _rest.has(done)
          and rules.answers(graph, reply, at, done)
          and turn.has(graph.notes[reply].speech)
      }
    }

    invariant every done: Size {
      missed.has(done)
        == (points.has(done)
          and not _rest.has(done)
          and not rules.is_answered_in(graph, turn, at, done))
    }

    invariant every reply: Size {
      late.has(reply) == any done in points {
        not _rest.has(done)
          and rules.answers(graph, reply, at, done)
          and graph.notes[reply].speech > turn.last
          and not rules.is_answered_in(graph, turn, at, done)
      }
    }

    answers = responses.answers_to(graph, lineages, given, at, point)
    in_time = answers.filter(other => turn.has(graph.notes[other].speech))
    prove if in_time.size > 0 { in_time.has(in_time.keys()[0]) }
    prove every reply: Size {
      in_time.has(reply)
        == (rules.answers(graph, reply, at, point) and turn.has(graph.notes[reply].speech))
    }

    prove in_time.is_empty() != rules.is_answered_in(graph, turn, at, point)
    timely.add_all(in_time)
    if in_time.is_empty() {
      missed.add(point)
      late.add_all(answers.filter(other => graph.notes[other].speech > turn.last))
    }
  }

  // These steps keep the proof's search short.
  prove every point: Size { points.has(point) == rules.makes(graph, at, point) }
  prove missed.is_empty() == rules.is_covered_in(graph, turn, at)
  prove every reply: Size {
    timely.has(reply) == rules.replies_in(graph, turn, reply, at)
  }

  prove every reply: Size {
    late.has(reply) == rules.replies_late(graph, turn, reply, at)
  }

  // A side may answer in any speech of its turn, so it drops nothing until the last is given.
  uncovered: Verdict = if graph.is_given(turn.last) { :dropped(turn) } else { :pending(turn) }
  Finding {
    verdict: if missed.is_empty() { :covered } else { uncovered },
    timely: in_speaking_order(timely),
    late: in_speaking_order(late),
    missed: in_speaking_order(missed),
    flagged,
  }
}

// Is the note a new response in a final speech, and nothing else?
pub fn is_disallowed(graph: Graph, at: Size) -> Bool {
  proved require at < graph.notes.size
  claim result == rules.is_disallowed(graph, at)

  note = graph.notes[at]
  note.repeats.is_empty() and not note.answers.is_empty() and graph.order.is_final(note.speech)
}

fn in_speaking_order(notes: Set<Size>) -> List<Size> {
  claim every note: Size { result.has(note) == notes.has(note) }

  notes.keys().sorted()
}

// Was `turn` the first chance to answer a point, and a final speech, which allows no new response?
pub fn came_too_late(graph: Graph, point: Size, turn: Turn) -> Bool {
  claim if any note in 0..graph.notes.size {
    rules.makes(graph, note, point) and graph.order.next_turn(graph.notes[note].speech) == turn
  } {
    result == rules.had_no_way_to_answer(graph, turn, point)
  }

  graph.order.is_final(turn.first) and graph.order.next_turn(graph.notes[point].speech) == turn
}

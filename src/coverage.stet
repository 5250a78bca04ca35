// Decides which notes were covered, and which were dropped.
import ./graph { Graph }
import ./lineage { Lineage }
import ./order { Turn }
import ./rules

pub type Verdict =
  | covered
  | dropped(Turn)  // The other side passed up this turn.
  | last_word      // The other side didn't speak again.
  | disallowed     // It's only a new response in a final speech, so it's owed no answer.

// What became of one note.
pub data Finding {
  verdict: Verdict,
  timely: List<Size> = [],      // The notes that answered it in the other side's next turn.
  late: List<Size> = [],        // The notes that answered it after that.
  missed: List<Size> = [],      // The points that it makes, and that went unanswered in that turn.
  disallowed: List<Size> = [],  // The notes to which it gives a new response in a final speech.
}

// Does a finding have the verdict, the flags and the answers that the rules call for?
pub spec fn is_right(graph: Graph, note: Int, finding: Finding) -> Bool {
  next = graph.order.next_turn(graph.notes[note].speech)
  is_verdict_right = match finding.verdict {
    :covered => next is some(turn)
      and rules.is_covered_in(graph, turn, note)
      and lists_answers(graph, note, turn, finding)
    :dropped(turn) => next == turn
      and not rules.is_covered_in(graph, turn, note)
      and lists_answers(graph, note, turn, finding)
    :last_word => next is none
    :disallowed => true
  }

  is_verdict_right
    and (finding.verdict is :disallowed) == rules.is_disallowed(graph, note)
    and every target: Size {
      finding.disallowed.has(target) == rules.is_new_response(graph, note, target)
    }
}

// Does a finding list just the note's answers in `turn`, those after it, and what the turn missed?
pub spec fn lists_answers(graph: Graph, note: Int, turn: Turn, finding: Finding) -> Bool {
  (every reply: Size {
    finding.timely.has(reply) == rules.replies_in(graph, turn, reply, note)
  })
    and (every reply: Size {
      finding.late.has(reply)
        == (rules.replies_to(graph, reply, note) and graph.notes[reply].speech > turn.last)
    })
    and every point: Size {
      finding.missed.has(point)
        == (rules.makes(graph, note, point) and not rules.is_answered_in(graph, turn, point))
    }
}

spec fn lists_responders(graph: Graph, responders: [List<Size>]) -> Bool {
  responders.size == graph.notes.size and every point in 0..responders.size {
    every note: Size {
      responders[point].has(note) == rules.answers(graph, note, point)
    }
  }
}

// Returns a finding for each of the graph's notes.
pub fn judge(graph: Graph) -> List<Finding> {
  claim result.size == graph.notes.size
  claim every at, finding in result { is_right(graph, at, finding) }

  lineages = lineage.trace_all(graph)
  responders = responders_by_point(lineages)
  List.filled_by(graph.notes.size, at => judge_note(graph, responders, lineages[at], at))
}

// Lists, for each point, the notes that answer it.
fn responders_by_point(lineages: [Lineage]) -> List<List<Size>> {
  claim result.size == lineages.size
  claim every point in 0..result.size {
    every note: Size {
      result[point].has(note) == (note < lineages.size and lineages[note].answers.has(point))
    }
  }

  var responders = List.filled(lineages.size, List<Size>())
  for at, each in lineages {
    for answered in each.answers {
      invariant every point in 0..responders.size {
        every note: Size {
          responders[point].has(note)
            == (note <= at
              and lineages[note].answers.has(point)
              and (note < at or not _rest.has(point)))
        }
      }

      responders[answered].push(at)
    }
  }

  responders
}

// A note that repeats several points is only covered if all of them are answered.
fn judge_note(graph: Graph, responders: [List<Size>], own: Lineage, at: Int) -> Finding {
  proved require 0 <= at < graph.notes.size
  proved require lists_responders(graph, responders) and lineage.is_true_to(graph, at, own)
  claim is_right(graph, at, result)

  note = graph.notes[at]
  disallowed = own.disallowed.sorted()
  if note.repeats.is_empty() and not note.answers.is_empty() and graph.order.is_final(note.speech) {
    return Finding { verdict: :disallowed, disallowed }
  }

  turn = graph.order.next_turn(note.speech) else return Finding { verdict: :last_word, disallowed }
  missed = missed_points(graph, responders, own.makes, turn)
  answers = responders_to(responders, own.makes)
  prove every reply: Size { answers.has(reply) == rules.replies_to(graph, reply, at) }
  prove if missed.size > 0 { rules.makes(graph, at, missed[0]) and missed.has(missed[0]) }
  timely = answers.filter(other => turn.has(graph.notes[other].speech))
  late = answers.filter(other => graph.notes[other].speech > turn.last)

  // These steps keep the proof's search short.
  prove missed.is_empty() == rules.is_covered_in(graph, turn, at)
  prove every reply: Size {
    timely.has(reply) == rules.replies_in(graph, turn, reply, at)
  }

  prove every reply: Size {
    late.has(reply)
      == (rules.replies_to(graph, reply, at) and graph.notes[reply].speech > turn.last)
  }

  Finding {
    verdict: if missed.is_empty() { :covered } else { :dropped(turn) },
    timely,
    late,
    missed,
    disallowed,
  }
}

// Lists the notes that answer any of the points, in speaking order.
fn responders_to(responders: [List<Size>], points: Set<Size>) -> List<Size> {
  require every point in points { point < responders.size }
  claim every note: Size {
    result.has(note) == any point in points { responders[point].has(note) }
  }

  var notes = Set<Size>()
  for point in points {
    invariant every note: Size {
      notes.has(note) == any done in points { not _rest.has(done) and responders[done].has(note) }
    }

    notes.extend(responders[point])
  }

  notes.keys().sorted()
}

fn missed_points(
  graph: Graph,
  responders: [List<Size>],
  points: Set<Size>,
  turn: Turn,
) -> List<Size> {
  require every point in points { point < responders.size }
  proved require lists_responders(graph, responders)
  claim every point: Size {
    result.has(point) == (points.has(point) and not rules.is_answered_in(graph, turn, point))
  }

  var missed = List<Size>()
  for point in points {
    if not has_answer_in(graph, responders, point, turn) { missed.push(point) }
  }

  missed.sorted()
}

fn has_answer_in(graph: Graph, responders: [List<Size>], point: Size, turn: Turn) -> Bool {
  proved require lists_responders(graph, responders) and point < responders.size
  claim result == rules.is_answered_in(graph, turn, point)

  responders[point].any(other => turn.has(graph.notes[other].speech))
}

// Was `turn` the first chance to answer a point, and a final speech, which allows no new response?
pub fn came_too_late(graph: Graph, point: Size, turn: Turn) -> Bool {
  claim if any note in 0..graph.notes.size {
    rules.makes(graph, note, point) and graph.order.next_turn(graph.notes[note].speech) == turn
  } {
    result == rules.had_no_way_to_answer(graph, turn, point)
  }

  graph.order.is_final(turn.first) and graph.order.next_turn(graph.notes[point].speech) == turn
}

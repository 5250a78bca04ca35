// Decides which notes were covered, and which were dropped.
import ./graph { Graph }
import ./lineage { Lineage }
import ./order { Turn }

pub type Verdict =
  | covered
  | dropped(Turn)  // The other side passed up this turn.
  | last_word      // The other side didn't speak again.
  | disallowed     // It's only a new response in a final speech, so it's owed no answer.

// What became of one note.
pub data Finding {
  verdict: Verdict,
  timely: List<Size> = [],      // The notes that answered it in the other side's next turn.
  late: List<Size> = [],        // The notes that answered it after that.
  missed: List<Size> = [],      // The points that it makes, and that went unanswered in that turn.
  disallowed: List<Size> = [],  // The notes to which it gives a new response in a final speech.
}

// Returns a finding for each of the graph's notes.
pub fn judge(graph: Graph) -> List<Finding> {
  lineages = lineage.trace_all(graph)
  responders = responders_by_point(lineages)
  List.filled_by(graph.notes.size, at => judge_note(graph, responders, lineages[at], at))
}

// Lists, for each point, the notes that answer it.
fn responders_by_point(lineages: [Lineage]) -> List<List<Size>> {
  var responders = List.filled(lineages.size, List<Size>())
  for at, each in lineages {
    for point in each.answers { responders[point].push(at) }
  }

  responders
}

// A note that repeats several points is only covered if all of them are answered.
fn judge_note(graph: Graph, responders: [List<Size>], own: Lineage, at: Int) -> Finding {
  note = graph.notes[at]
  disallowed = own.disallowed.sorted()
  if note.repeats.is_empty() and not disallowed.is_empty() {
    return Finding { verdict: :disallowed, disallowed }
  }

  turn = graph.order.next_turn(note.speech) else return Finding { verdict: :last_word, disallowed }
  points = own.makes.keys().sorted()
  missed = points.filter(point => {
    not responders[point].any(other => turn.has(graph.notes[other].speech))
  })

  var others = Set<Size>()
  for point in points { others.extend(responders[point]) }
  answers = others.keys().sorted()
  Finding {
    verdict: if missed.is_empty() { :covered } else { :dropped(turn) },
    timely: answers.filter(other => turn.has(graph.notes[other].speech)),
    late: answers.filter(other => graph.notes[other].speech > turn.last),
    missed,
    disallowed,
  }
}

// Was `turn` the first chance to answer a point, and a final speech, which allows no new response?
pub fn came_too_late(graph: Graph, point: Size, turn: Turn) -> Bool {
  graph.order.is_final(turn.first) and graph.order.next_turn(graph.notes[point].speech) == turn
}

// Follows repeats back, to find what each note says and what it answers.
//
// A repeat makes no point of its own. It makes the same points as the notes that it repeats, and
// carries their answers forward. So a *point* here is always the note that first made it.
import ./graph { Graph, Note }
import ./rules

pub data Lineage {
  makes: Set<Size>,        // The points that the note makes.
  answers: Set<Size>,      // The points that it answers, in its own right or by carrying forward.
  disallowed: List<Size>,  // The notes to which it gives a new response in a final speech.
}

// Does a lineage say just what the rules do about a note?
pub spec fn is_true_to(graph: Graph, note: Int, lineage: Lineage) -> Bool {
  (every point: Size { lineage.makes.has(point) == rules.makes(graph, note, point) })
    and (every point: Size {
      lineage.answers.has(point) == rules.answers(graph, note, point)
    })
    and every target: Size {
      lineage.disallowed.has(target) == rules.is_new_response(graph, note, target)
    }
}

// Returns the lineage of each of the graph's notes.
pub fn trace_all(graph: Graph) -> List<Lineage> {
  claim result.size == graph.notes.size
  claim every at, each in result { is_true_to(graph, at, each) }

  var lineages = List<Lineage>()
  while lineages.size < graph.notes.size { lineages.push(trace_next(graph, lineages)) }

  lineages
}

// A note only links to notes before it, whose lineages are in `earlier`.
fn trace_next(graph: Graph, earlier: [Lineage]) -> Lineage {
  proved require earlier.size < graph.notes.size
  proved require every at, each in earlier { is_true_to(graph, at, each) }
  claim is_true_to(graph, earlier.size, result)

  note = graph.notes[earlier.size]
  makes = if note.repeats.is_empty() {
    Set.of<Size>([earlier.size])
  } else {
    made_by(earlier, note.repeats)
  }

  carried = answered_by(earlier, note.repeats)

  // These steps keep the proof's search short.
  prove every point: Size { makes.has(point) == rules.makes(graph, earlier.size, point) }
  prove graph.order.is_final(note.speech) == rules.is_final(graph, earlier.size)
  if not graph.order.is_final(note.speech) {
    return Lineage { makes, answers: carried.union(made_by(earlier, note.answers)), disallowed: [] }
  }

  // Here a note answers only what it carries forward, whatever else it names.
  prove every point: Size {
    carried.has(point) == rules.answers(graph, earlier.size, point)
  }

  prove every target in note.answers {
    carried.has_all(earlier[target].makes) != rules.is_new_response(graph, earlier.size, target)
  }

  disallowed = note.answers.keys().filter(target => not carried.has_all(earlier[target].makes))
  Lineage { makes, answers: carried, disallowed }
}

fn made_by(lineages: [Lineage], notes: Set<Size>) -> Set<Size> {
  claim every point: Size {
    result.has(point) == any note in notes { lineages[note].makes.has(point) }
  }

  var points = Set<Size>()
  for note in notes { points.add_all(lineages[note].makes) }
  points
}

fn answered_by(lineages: [Lineage], notes: Set<Size>) -> Set<Size> {
  claim every point: Size {
    result.has(point) == any note in notes { lineages[note].answers.has(point) }
  }

  var points = Set<Size>()
  for note in notes { points.add_all(lineages[note].answers) }
  points
}

// Follows repeats back, to find what each note says and what it answers.
//
// A repeat makes no point of its own. It makes the same points as the notes that it repeats, and
// carries their answers forward. So a *point* here is always the note that first made it.
import ./graph { Graph, Note }

pub data Lineage {
  makes: Set<Size>,        // The points that the note makes.
  answers: Set<Size>,      // The points that it answers, in its own right or by carrying forward.
  disallowed: List<Size>,  // The notes to which it gives a new response in a final speech.
}

// Returns the lineage of each of the graph's notes.
pub fn trace_all(graph: Graph) -> List<Lineage> {
  var lineages = List<Lineage>()
  for note in graph.notes {
    lineages.push(trace_next(lineages, note, graph.order.is_final(note.speech)))
  }

  lineages
}

// A note only links to notes before it, whose lineages are in `earlier`.
fn trace_next(earlier: [Lineage], note: Note, is_final: Bool) -> Lineage {
  makes = if note.repeats.is_empty() {
    Set.of<Size>([earlier.size])
  } else {
    made_by(earlier, note.repeats)
  }

  carried = answered_by(earlier, note.repeats)
  if not is_final {
    return Lineage { makes, answers: carried.union(made_by(earlier, note.answers)), disallowed: [] }
  }

  // Here a note answers only what it carries forward, whatever else it names.
  disallowed = note.answers.keys().filter(target => not carried.has_all(earlier[target].makes))
  Lineage { makes, answers: carried, disallowed }
}

fn made_by(lineages: [Lineage], notes: Set<Size>) -> Set<Size> {
  var points = Set<Size>()
  for note in notes { points.add_all(lineages[note].makes) }
  points
}

fn answered_by(lineages: [Lineage], notes: Set<Size>) -> Set<Size> {
  var points = Set<Size>()
  for note in notes { points.add_all(lineages[note].answers) }
  points
}

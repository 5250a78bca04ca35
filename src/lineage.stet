// Follows repeats back, to find what each note says and what it responds to.
//
// A repeat makes the same points as the notes that it repeats, and carries their answers forward.
// If it answers something too, it may add a point of its own. A *point* here is always the note
// that first made it.
import ./graph { Graph, Note }
import ./rules

pub data Lineage {
  makes: Set<Size>,    // The points that the note makes.
  targets: Set<Size>,  // The notes that it responds to, in its own right or by carrying forward.
}

// Does a lineage say just what the rules do about a note?
spec fn is_true_to(graph: Graph, note: Int, lineage: Lineage) -> Bool {
  (every point: Size { lineage.makes.has(point) == rules.makes(graph, note, point) })
    and every target: Size {
      lineage.targets.has(target) == rules.responds_to(graph, note, target)
    }
}

pub spec fn are_true_to(graph: Graph, lineages: [Lineage]) -> Bool {
  lineages.size == graph.notes.size and every at, each in lineages { is_true_to(graph, at, each) }
}

// Returns the lineage of each of the graph's notes.
pub fn trace_all(graph: Graph) -> List<Lineage> {
  claim are_true_to(graph, result)

  var lineages = List<Lineage>()
  while lineages.size < graph.notes.size { lineages.push(trace_next(graph, lineages)) }

  lineages
}

// A note only links to notes before it, whose lineages are in `earlier`.
fn trace_next(graph: Graph, earlier: [Lineage]) -> Lineage {
  proved require earlier.size < graph.notes.size
  proved require every at, each in earlier { is_true_to(graph, at, each) }
  claim is_true_to(graph, earlier.size, result)

  note = graph.notes[earlier.size]
  var makes = made_by(earlier, note.repeats)
  if has_own_point(graph, earlier.size) { makes.add(earlier.size) }
  carried = targets_of(earlier, note.repeats)

  // These steps keep the proof's search short.
  prove every point: Size { makes.has(point) == rules.makes(graph, earlier.size, point) }
  prove graph.order.is_final(note.speech) == rules.is_final(graph, earlier.size)

  // In a final speech, a note responds only to what it carries forward, whatever else it names.
  targets = if graph.order.is_final(note.speech) { carried } else { carried.union(note.answers) }
  Lineage { makes, targets }
}

fn has_own_point(graph: Graph, at: Size) -> Bool {
  proved require at < graph.notes.size
  claim result == rules.has_own_point(graph, at)

  note = graph.notes[at]
  if note.repeats.is_empty() { return true }
  if note.answers.is_empty() or graph.order.is_final(note.speech) { return false }

  graph.order.next_turn(note.speech) is some(turn) and not graph.order.is_final(turn.first)
}

fn made_by(lineages: [Lineage], notes: Set<Size>) -> Set<Size> {
  claim every point: Size {
    result.has(point) == any note in notes { lineages[note].makes.has(point) }
  }

  var points = Set<Size>()
  for note in notes { points.add_all(lineages[note].makes) }
  points
}

fn targets_of(lineages: [Lineage], notes: Set<Size>) -> Set<Size> {
  claim every target: Size {
    result.has(target) == any note in notes { lineages[note].targets.has(target) }
  }

  var targets = Set<Size>()
  for note in notes { targets.add_all(lineages[note].targets) }
  targets
}

// Decides which notes were covered, and which were dropped.
import ./graph { Graph }
import ./order { Turn }

pub type Verdict =
  | covered
  | dropped(Turn)  // The other side passed up this turn.
  | last_word      // The other side didn't speak again.

// What became of one note.
pub data Finding {
  verdict: Verdict,
  timely: List<Size> = [],  // The notes that answered it in the other side's next turn.
  late: List<Size> = [],    // The notes that answered it after that.
}

// Returns a finding for each of the graph's notes.
pub fn judge(graph: Graph) -> List<Finding> {
  var responders = List.filled(graph.notes.size, List<Size>())
  for at, note in graph.notes {
    for target in note.answers { responders[target].push(at) }
  }

  List.filled_by(graph.notes.size, at => judge_note(graph, responders[at], at))
}

fn judge_note(graph: Graph, responders: [Size], at: Int) -> Finding {
  turn = graph.order.next_turn(graph.notes[at].speech) else return Finding { verdict: :last_word }
  timely = responders.filter(other => turn.has(graph.notes[other].speech))
  late = responders.filter(other => graph.notes[other].speech > turn.last)
  Finding { verdict: if timely.is_empty() { :dropped(turn) } else { :covered }, timely, late }
}

// Follows each point through the round, to find where it was dropped and where it was let go.
//
// The report asks whether a point was answered for one note. Here it's enough that it was answered
// for any, and a note does that whenever it disputes the point, even if it leaves out a neighbor.
import ./coverage
import ./graph { Graph }
import ./lineage { Lineage }
import ./order { Turn }

// What became of a point that was dropped. Each list is in speaking order.
pub data History {
  point: Size,
  dropped_in: List<Turn>,
  extended_by: List<Size>,       // The other notes that make it.
  answered_earlier: List<Size>,  // The notes that answer it before its first drop.
  answered_later: List<Size>,    // The notes that answer it after that.
  let_go_in: Turn?,              // A whole turn or just a final speech, or none if it was kept.
}

// The notes that make one point, and those that answer it, in speaking order.
data Exchange { makers: List<Size> = [], replies: List<Size> = [] }

// Returns the history of each point that was dropped, in speaking order.
pub fn of_dropped_points(graph: Graph) -> List<History> {
  turns = graph.order.turns()
  var histories = List<History>()
  for point, exchange in exchanges(lineage.trace_all(graph)) {
    if coverage.is_disallowed(graph, point) { continue }
    if follow(graph, turns, point, exchange) is some(history) { histories.push(history) }
  }

  histories
}

// Returns an exchange for each note. It's empty if the note has no point of its own.
fn exchanges(lineages: [Lineage]) -> List<Exchange> {
  var all = List.filled(lineages.size, Exchange {})
  for note, each in lineages {
    for point in each.makes { all[point].makers.push(note) }
    for point in each.disputes { all[point].replies.push(note) }
  }

  all
}

// Returns none if the point was never dropped.
fn follow(graph: Graph, turns: [Turn], point: Size, exchange: Exchange) -> History? {
  made_in = turns_with(graph, turns, exchange.makers)
  dropped_in = drops(turns, made_in, turns_with(graph, turns, exchange.replies))
  first = try dropped_in.first()
  History {
    point,
    dropped_in,
    extended_by: exchange.makers.filter(note => note != point),
    answered_earlier: exchange.replies.filter(note => graph.notes[note].speech < first.first),
    answered_later: exchange.replies.filter(note => graph.notes[note].speech > first.last),
    let_go_in: first_gap(graph, turns, point, exchange.makers, made_in),
  }
}

// Lists the turns that the notes are in, once each.
fn turns_with(graph: Graph, turns: [Turn], notes: [Size]) -> List<Turn> {
  var found = List<Turn>()
  for note in notes {
    turn = turns[graph.notes[note].speech]
    if found.last() != turn { found.push(turn) }
  }

  found
}

// Lists the turns that come just after one that made a point, and don't answer it.
fn drops(turns: [Turn], made_in: [Turn], answered_in: [Turn]) -> List<Turn> {
  answered = Set.of(answered_in)
  var found = List<Turn>()
  for turn in made_in {
    if turns.get(turn.last + 1) is some(next) and not answered.has(next) { found.push(next) }
  }

  found
}

// Returns the first turn of the point's own side that lacks it, or else its final speech if that
// does.
fn first_gap(graph: Graph, turns: [Turn], point: Size, makers: [Size], made_in: [Turn]) -> Turn? {
  made = Set.of(made_in)
  var turn = turns[graph.notes[point].speech]
  while turns.get(turn.last + 1) is some(theirs) and turns.get(theirs.last + 1) is some(next) {
    if not made.has(next) { return next }
    turn = next
  }

  if makers.any(note => graph.notes[note].speech == turn.last) { return none }

  Turn { first: turn.last, last: turn.last }
}

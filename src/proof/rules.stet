// The rules of the round, as terms for claims. None of this is built into the program.
import ../graph { Graph }
import ../order { Turn }
import ./lemmas

// A note makes the points of the notes that it repeats, and perhaps one of its own.
pub spec fn makes(graph: Graph, note: Int, point: Int) -> Bool {
  decreases note
  claim if result {
    0 <= point <= note < graph.notes.size
      and graph.order.speeches[graph.notes[point].speech].side
        == graph.order.speeches[graph.notes[note].speech].side
  }

  if not 0 <= note < graph.notes.size { return false }
  (point == note and has_own_point(graph, note))
    or any other in graph.notes[note].repeats { makes(graph, other, point) }
}

// A repeat only has a point of its own if it answers something too, outside a final speech, and the
// other side has two speeches left. With fewer, no new response to that point would be allowed.
pub spec fn has_own_point(graph: Graph, note: Int) -> Bool {
  if not 0 <= note < graph.notes.size { return false }
  if graph.notes[note].repeats.is_empty() { return true }

  speeches = graph.order.speeches
  side = speeches[graph.notes[note].speech].side
  not graph.notes[note].answers.is_empty()
    and not is_final(graph, note)
    and any next in graph.notes[note].speech..speeches.size {
      speeches[next].side != side
        and any later in next + 1..speeches.size { speeches[later].side != side }
    }
}

// Is the note in the last speech that its side gives?
pub spec fn is_final(graph: Graph, note: Int) -> Bool {
  0 <= note < graph.notes.size
    and every later in graph.notes[note].speech + 1..graph.order.speeches.size {
      graph.order.speeches[later].side != graph.order.speeches[graph.notes[note].speech].side
    }
}

// A note responds to what it carries forward and, unless it's in a final speech, what it links to.
pub spec fn responds_to(graph: Graph, reply: Int, target: Int) -> Bool {
  decreases reply
  claim if result { 0 <= target < reply < graph.notes.size }

  if not 0 <= reply < graph.notes.size { return false }
  (not is_final(graph, reply) and any other in graph.notes[reply].answers { other == target })
    or any other in graph.notes[reply].repeats { responds_to(graph, other, target) }
}

// Neighbors are different notes of one speech.
pub spec fn are_neighbors(graph: Graph, one: Int, other: Int) -> Bool {
  0 <= one < graph.notes.size
    and 0 <= other < graph.notes.size
    and one != other
    and graph.notes[one].speech == graph.notes[other].speech
}

// Do the reply's own links leave the note out, and name a neighbor that makes the point?
pub spec fn passes_over(graph: Graph, reply: Int, note: Int, point: Int) -> Bool {
  0 <= reply < graph.notes.size
    and (every named in graph.notes[reply].answers { named != note })
    and any named in graph.notes[reply].answers {
      are_neighbors(graph, named, note) and makes(graph, named, point)
    }
}

// Does `reply` answer a point that the note makes? It does if it responds to that very note. Unless
// it passes the note over, it may also link to the same point elsewhere, or repeat an answer to it.
pub spec fn answers(graph: Graph, reply: Int, note: Int, point: Int) -> Bool {
  opaque

  decreases reply
  claim if result { 0 <= reply < graph.notes.size and makes(graph, note, point) }

  if not 0 <= reply < graph.notes.size or not makes(graph, note, point) { return false }
  if responds_to(graph, reply, note) { return true }
  if passes_over(graph, reply, note, point) { return false }

  (not is_final(graph, reply)
      and any named in graph.notes[reply].answers { makes(graph, named, point) })
    or any other in graph.notes[reply].repeats { answers(graph, other, note, point) }
}

// Does `reply` answer at least one of the points that the note makes?
pub spec fn replies_to(graph: Graph, reply: Int, note: Int) -> Bool {
  any point: Size { answers(graph, reply, note, point) }
}

pub spec fn replies_in(graph: Graph, turn: Turn, reply: Int, note: Int) -> Bool {
  replies_to(graph, reply, note) and turn.first <= graph.notes[reply].speech <= turn.last
}

// Does anything in the turn answer this point of the note's?
pub spec fn is_answered_in(graph: Graph, turn: Turn, note: Int, point: Int) -> Bool {
  any reply in 0..graph.notes.size {
    turn.first <= graph.notes[reply].speech <= turn.last and answers(graph, reply, note, point)
  }
}

// Does `reply` come after the turn, and answer a point of the note's that the turn left unanswered?
pub spec fn replies_late(graph: Graph, turn: Turn, reply: Int, note: Int) -> Bool {
  any point: Size {
    answers(graph, reply, note, point)
      and graph.notes[reply].speech > turn.last
      and not is_answered_in(graph, turn, note, point)
  }
}

// Does the turn answer every point that the note makes?
pub spec fn is_covered_in(graph: Graph, turn: Turn, note: Int) -> Bool {
  every point: Size {
    if makes(graph, note, point) { is_answered_in(graph, turn, note, point) }
  }
}

// Has every speech of the turn been given?
pub spec fn is_over(graph: Graph, turn: Turn) -> Bool {
  if graph.through is some(last) { turn.last <= last } else { true }
}

// A link in a final speech is a new response, unless its own note carries an answer to one of the
// target's points, and its turn as a whole answers all of them.
pub spec fn is_new_response(graph: Graph, note: Int, target: Int) -> Bool {
  if not is_final(graph, note) { return false }

  turn = graph.order.turn_of(graph.notes[note].speech)
  (any other in graph.notes[note].answers { other == target })
    and not (replies_to(graph, note, target) and is_covered_in(graph, turn, target))
}

// Is the note a new response in a final speech, and nothing else?
pub spec fn is_disallowed(graph: Graph, note: Int) -> Bool {
  is_final(graph, note)
    and graph.notes[note].repeats.is_empty()
    and not graph.notes[note].answers.is_empty()
}

// Once the point was made, did the side that has `turn` give no speech but its final one?
pub spec fn had_no_way_to_answer(graph: Graph, turn: Turn, point: Int) -> Bool {
  0 <= point < graph.notes.size
    and 0 <= turn.first < graph.order.speeches.size
    and every speech in graph.notes[point].speech..graph.order.speeches.size {
      speech == turn.first
        or graph.order.speeches[speech].side != graph.order.speeches[turn.first].side
    }
}

// Does the note make the point, in the turn just before `turn`?
pub spec fn is_due_in(graph: Graph, turn: Turn, note: Int, point: Int) -> Bool {
  makes(graph, note, point)
    and not is_disallowed(graph, note)
    and graph.order.next_turn(graph.notes[note].speech) == turn
}

// The ballot counts a drop if the point is due, and is left unanswered for each note that makes it.
pub spec fn is_dropped_in(graph: Graph, turn: Turn, point: Int) -> Bool {
  opaque
  (any note in 0..graph.notes.size { is_due_in(graph, turn, note, point) })
    and every note in 0..graph.notes.size {
      if is_due_in(graph, turn, note, point) { not is_answered_in(graph, turn, note, point) }
    }
}

// Does `reply` answer the point, for any note that makes it?
pub spec fn answers_for_any(graph: Graph, reply: Int, point: Int) -> Bool {
  any note: Size { answers(graph, reply, note, point) }
}

pub spec fn is_made_in(graph: Graph, turn: Turn, point: Int) -> Bool {
  any note in 0..graph.notes.size {
    makes(graph, note, point) and turn.first <= graph.notes[note].speech <= turn.last
  }
}

// Does the point's side give this speech after it, in a turn that doesn't make the point?
pub spec fn is_lacking_at(graph: Graph, speech: Int, point: Int) -> Bool {
  0 <= point < graph.notes.size
    and graph.notes[point].speech < speech < graph.order.speeches.size
    and graph.order.speeches[speech].side == graph.order.speeches[graph.notes[point].speech].side
    and not is_made_in(graph, graph.order.turn_of(speech), point)
}

// A point is kept if each later turn of its side makes it, and so does that side's final speech.
pub spec fn is_kept(graph: Graph, point: Int) -> Bool {
  (every speech in 0..graph.order.speeches.size { not is_lacking_at(graph, speech, point) })
    and any note in 0..graph.notes.size { makes(graph, note, point) and is_final(graph, note) }
}

// Otherwise it's let go in the first turn that lacks it or, if none does, in the final speech.
pub spec fn is_let_go_in(graph: Graph, turn: Turn, point: Int) -> Bool {
  speeches = graph.order.speeches
  if not 0 <= point < graph.notes.size or not 0 <= turn.first < speeches.size { return false }
  if any speech in 0..turn.first { is_lacking_at(graph, speech, point) } { return false }
  if is_lacking_at(graph, turn.first, point) { return turn == graph.order.turn_of(turn.first) }

  turn.first == turn.last
    and speeches[turn.first].side == speeches[graph.notes[point].speech].side
    and graph.order.is_final(turn.first)
    and not is_made_in(graph, turn, point)
}

// Once the point was made, did the other side give a speech that allowed new responses?
pub spec fn could_be_answered(graph: Graph, point: Int) -> Bool {
  0 <= point < graph.notes.size
    and any speech in graph.notes[point].speech..graph.order.speeches.size {
      graph.order.speeches[speech].side != graph.order.speeches[graph.notes[point].speech].side
        and not graph.order.is_final(speech)
    }
}

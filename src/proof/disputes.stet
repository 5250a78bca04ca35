// Proves that the ballot needn't ask which of a point's notes were answered. It's enough to know
// who *disputes* the point, by responding to any note that makes it.
import ../graph { Graph }
import ../lineage
import ../order { Turn }
import ./lemmas
import ./rules

pub spec fn is_due(graph: Graph, turn: Turn, point: Int) -> Bool {
  any note in 0..graph.notes.size {
    rules.makes(graph, note, point) and graph.order.next_turn(graph.notes[note].speech) == turn
  }
}

pub spec fn is_disputed_in(graph: Graph, turn: Turn, point: Int) -> Bool {
  any reply in 0..graph.notes.size {
    turn.first <= graph.notes[reply].speech <= turn.last and lineage.disputes(graph, reply, point)
  }
}

pub proof fn a_drop_is_a_turn_with_no_dispute(graph: Graph, turn: Turn, point: Size) {
  claim rules.is_dropped_in(graph, turn, point)
    == (not rules.is_disallowed(graph, point)
      and is_due(graph, turn, point)
      and not is_disputed_in(graph, turn, point))

  prove every note in 0..graph.notes.size {
    if rules.makes(graph, note, point) {
      rules.is_disallowed(graph, note) == rules.is_disallowed(graph, point)
    }
  }

  // The prover can do without the lemma, but only by a long search.
  prove every reply in 0..graph.notes.size {
    lineage.disputes(graph, reply, point) == rules.answers_for_any(graph, reply, point)
  } by {
    to_dispute_is_to_answer(graph, reply, point)
  }

  spec notes = range_list(0, graph.notes.size)
  note = notes.first_where(each => rules.is_due_in(graph, turn, each, point)) else return
  reply = notes.first_where(each => {
    turn.first <= graph.notes[each].speech <= turn.last and lineage.disputes(graph, each, point)
  }) else return

  a_dispute_reaches_each_speech(graph, reply, note, point)
}

pub proof fn to_dispute_is_to_answer(graph: Graph, reply: Int, point: Int) {
  claim lineage.disputes(graph, reply, point) == rules.answers_for_any(graph, reply, point)

  prove every note: Size {
    if rules.answers(graph, reply, note, point) { lineage.disputes(graph, reply, point) }
  } by {
    lemmas.an_answer_has_a_target(graph, reply, note, point)
  }
}

// A note that disputes a point answers it for at least one note of any speech that makes it.
proof fn a_dispute_reaches_each_speech(graph: Graph, reply: Size, note: Size, point: Size) {
  require reply < graph.notes.size and lineage.disputes(graph, reply, point)
  require rules.makes(graph, note, point)
  decreases reply
  claim any other in 0..graph.notes.size {
    graph.notes[other].speech == graph.notes[note].speech
      and rules.answers(graph, reply, other, point)
  }

  lineage.disputes_follow_the_links(graph, reply, point)
  spec picked = graph.notes[reply].answers.keys().first_where(named => {
    rules.are_neighbors(graph, named, note) and rules.makes(graph, named, point)
  }) else note

  prove rules.makes(graph, picked, point) and not rules.passes_over(graph, reply, picked, point)

  source = graph.notes[reply].repeats.keys()
      .first_where(other => lineage.disputes(graph, other, point)) else {
    prove rules.answers(graph, reply, picked, point)
    return
  }

  a_dispute_reaches_each_speech(graph, source, note, point)
  reached = range_list(0, graph.notes.size).first_where(other => {
    graph.notes[other].speech == graph.notes[note].speech
      and rules.answers(graph, source, other, point)
  }) else return

  if rules.responds_to(graph, source, reached) {
    prove rules.answers(graph, reply, reached, point)
  } else {
    an_indirect_answer_picks_no_neighbor(graph, source, reached, picked, point)
    prove rules.answers(graph, reply, picked, point)
  }
}

// An answer that reaches a note with no link to it also reaches the neighbors that share the point.
proof fn an_indirect_answer_picks_no_neighbor(
  graph: Graph,
  reply: Size,
  note: Size,
  neighbor: Size,
  point: Size,
) {
  require rules.answers(graph, reply, note, point) and not rules.responds_to(graph, reply, note)
  require not rules.is_final(graph, reply) and rules.makes(graph, neighbor, point)
  require graph.notes[neighbor].speech == graph.notes[note].speech
  decreases reply
  claim rules.answers(graph, reply, neighbor, point)

  if graph.notes[reply].repeats.keys()
        .first_where(other => rules.answers(graph, other, note, point))
      is some(source) {
    an_indirect_answer_picks_no_neighbor(graph, source, note, neighbor, point)
  }
}

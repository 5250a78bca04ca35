// Proves that a flagged link gains its side nothing, by comparing a round with the same round after
// any of those links have been struck out.
import ../../coverage { Finding }
import ../../graph { Graph }
import ../../lineage
import ../../order { Turn }
import ../disputes
import ../rules

// Is `struck` the same round as `graph`, except that it may lack links that are flagged there?
spec fn lacks_only_flagged_links(graph: Graph, struck: Graph) -> Bool {
  identical(graph.order, struck.order)
    and graph.notes.size == struck.notes.size
    and every at in 0..graph.notes.size {
      graph.notes[at].speech == struck.notes[at].speech
        and identical(graph.notes[at].repeats, struck.notes[at].repeats)
        and (every to in struck.notes[at].answers { graph.notes[at].answers.has(to) })
        and every to in graph.notes[at].answers {
          struck.notes[at].answers.has(to) or rules.is_new_response(graph, at, to)
        }
    }
}

// A note that's covered would still be covered without the flagged links.
pub proof fn a_flagged_link_never_turns_a_drop_into_a_cover(
  graph: Graph,
  struck: Graph,
  note: Size,
  as_given: Finding,
  as_struck: Finding,
) {
  require lacks_only_flagged_links(graph, struck) and note < graph.notes.size
  require coverage.is_right(graph, note, as_given) and coverage.is_right(struck, note, as_struck)
  claim if as_given.verdict is :covered { as_struck.verdict is :covered }

  turn = graph.order.next_turn(graph.notes[note].speech) else return
  if as_given.verdict is not :covered { return }

  prove every point: Size {
    if rules.makes(struck, note, point) { rules.is_answered_in(struck, turn, note, point) }
  } by {
    a_cover_needs_no_flagged_link(graph, struck, turn, note, point)
  }

  prove not rules.is_disallowed(struck, note)
}

// The ballot has the same drops either way. A note that's only a disallowed response is left out,
// since with no links it would be a point.
pub proof fn a_flagged_link_changes_no_drop_on_the_ballot(
  graph: Graph,
  struck: Graph,
  turn: Turn,
  point: Size,
) {
  require lacks_only_flagged_links(graph, struck) and not rules.is_disallowed(graph, point)
  claim rules.is_dropped_in(graph, turn, point) == rules.is_dropped_in(struck, turn, point)

  disputes.a_drop_is_a_turn_with_no_dispute(graph, turn, point)
  disputes.a_drop_is_a_turn_with_no_dispute(struck, turn, point)
  prove not rules.is_disallowed(struck, point)
  prove every note: Size {
    rules.makes(graph, note, point) == rules.makes(struck, note, point)
  } by {
    the_points_are_the_same(graph, struck, note, point)
  }

  prove every reply in 0..graph.notes.size {
    lineage.disputes(graph, reply, point) == lineage.disputes(struck, reply, point)
  } by {
    prove every target: Size {
      rules.responds_to(graph, reply, target) == rules.responds_to(struck, reply, target)
    } by {
      the_targets_are_the_same(graph, struck, reply, target)
    }
  }

  prove disputes.is_due(graph, turn, point) == disputes.is_due(struck, turn, point)
  prove disputes.is_disputed_in(graph, turn, point) == disputes.is_disputed_in(struck, turn, point)
}

proof fn a_cover_needs_no_flagged_link(
  graph: Graph,
  struck: Graph,
  turn: Turn,
  note: Size,
  point: Size,
) {
  require lacks_only_flagged_links(graph, struck) and rules.makes(struck, note, point)
  require graph.order.next_turn(graph.notes[note].speech) == turn
  require rules.is_covered_in(graph, turn, note)
  claim rules.is_answered_in(struck, turn, note, point)

  the_points_are_the_same(graph, struck, note, point)
  reply = range_list(0, graph.notes.size).first_where(each => {
    turn.first <= graph.notes[each].speech <= turn.last and rules.answers(graph, each, note, point)
  }) else return

  // The reply helps to cover the note, so any link between them is allowed.
  prove graph.order.turn_of(graph.notes[reply].speech) == turn
  prove not rules.is_new_response(graph, reply, note)
  an_answer_needs_only_its_own_link(graph, struck, reply, note, point)
}

proof fn an_answer_needs_only_its_own_link(
  graph: Graph,
  struck: Graph,
  reply: Size,
  note: Size,
  point: Size,
) {
  require lacks_only_flagged_links(graph, struck) and rules.answers(graph, reply, note, point)
  require not rules.is_new_response(graph, reply, note)
  decreases reply
  claim rules.answers(struck, reply, note, point)

  the_links_are_the_same_until_the_end(graph, struck, reply)
  the_targets_are_the_same(graph, struck, reply, note)
  prove every other: Size {
    rules.makes(graph, other, point) == rules.makes(struck, other, point)
  } by {
    the_points_are_the_same(graph, struck, other, point)
  }

  if rules.responds_to(graph, reply, note) { return }

  prove not rules.passes_over(struck, reply, note, point)
  if graph.notes[reply].repeats.keys()
        .first_where(other => rules.answers(graph, other, note, point))
      is some(source) {
    prove not rules.is_final(graph, source)
    an_answer_needs_only_its_own_link(graph, struck, source, note, point)
  }
}

proof fn the_links_are_the_same_until_the_end(graph: Graph, struck: Graph, note: Size) {
  require lacks_only_flagged_links(graph, struck) and note < graph.notes.size
  claim rules.is_final(graph, note) == rules.is_final(struck, note)
  claim rules.is_final(graph, note) or every to: Size {
    graph.notes[note].answers.has(to) == struck.notes[note].answers.has(to)
  }
}

proof fn the_points_are_the_same(graph: Graph, struck: Graph, note: Size, point: Size) {
  require lacks_only_flagged_links(graph, struck)
  decreases note
  claim rules.makes(graph, note, point) == rules.makes(struck, note, point)

  if note >= graph.notes.size { return }

  the_links_are_the_same_until_the_end(graph, struck, note)
  prove rules.has_own_point(graph, note) == rules.has_own_point(struck, note)
  prove every other in graph.notes[note].repeats {
    rules.makes(graph, other, point) == rules.makes(struck, other, point)
  } by {
    the_points_are_the_same(graph, struck, other, point)
  }
}

proof fn the_targets_are_the_same(graph: Graph, struck: Graph, reply: Size, target: Size) {
  require lacks_only_flagged_links(graph, struck) and reply < graph.notes.size
  decreases reply
  claim rules.responds_to(graph, reply, target) == rules.responds_to(struck, reply, target)

  prove every other in graph.notes[reply].repeats {
    rules.responds_to(graph, other, target) == rules.responds_to(struck, other, target)
  } by {
    the_targets_are_the_same(graph, struck, other, target)
  }
}

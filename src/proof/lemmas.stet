// Facts about rules.stet that other proofs use as steps. None is a promise to a coach.
import ../graph { Graph }
import ./rules

internal proof fn every_note_makes_a_point(graph: Graph, note: Size) {
  require note < graph.notes.size
  decreases note
  claim any point: Size { rules.makes(graph, note, point) }

  if graph.notes[note].repeats.keys().first() is some(source) {
    every_note_makes_a_point(graph, source)
  }
}

internal proof fn a_link_is_a_reply(graph: Graph, answer: Size, note: Size) {
  require answer < graph.notes.size and graph.notes[answer].answers.has(note)
  require not rules.is_final(graph, answer)
  claim rules.replies_to(graph, answer, note)

  every_note_makes_a_point(graph, note)
}

// Whatever a final speech answers, its side had named before that speech.
internal proof fn every_answer_began_in_time(graph: Graph, note: Int, target: Size) {
  require rules.responds_to(graph, note, target)
  decreases note
  claim any first in 0..=note {
    graph.notes[first].answers.has(target)
      and not rules.is_final(graph, first)
      and graph.order.speeches[graph.notes[first].speech].side
        == graph.order.speeches[graph.notes[note].speech].side
  }

  if graph.notes[note].repeats.keys().first_where(other => rules.responds_to(graph, other, target))
      is some(source) {
    every_answer_began_in_time(graph, source, target)
  }
}

// No other note makes a point or responds to it, until one repeats it or links to it.
internal proof fn nobody_answers_until(graph: Graph, point: Size, speech: Int, note: Int) {
  require 0 <= note < graph.notes.size and graph.notes[note].speech <= speech
  require every each in graph.notes {
    if each.repeats.has(point) { each.speech > speech }
  }

  require every at, each in graph.notes {
    if each.answers.has(point) { each.speech > speech or rules.is_final(graph, at) }
  }

  decreases note
  claim every target: Size {
    if rules.responds_to(graph, note, target) { not rules.makes(graph, target, point) }
  }

  claim note == point or not rules.makes(graph, note, point)

  prove every other in graph.notes[note].repeats {
    not rules.makes(graph, other, point) and every target: Size {
      if rules.responds_to(graph, other, target) { not rules.makes(graph, target, point) }
    }
  } by {
    nobody_answers_until(graph, point, speech, other)
  }

  prove every other in graph.notes[note].answers {
    other == point or not rules.makes(graph, other, point)
  } by {
    nobody_answers_until(graph, point, speech, other)
  }
}

pub proof fn a_point_makes_itself(graph: Graph, note: Size, point: Size) {
  require rules.makes(graph, note, point)
  decreases note
  claim rules.makes(graph, point, point)

  if graph.notes[note].repeats.keys().first_where(other => rules.makes(graph, other, point))
      is some(source) {
    a_point_makes_itself(graph, source, point)
  }
}

// Every answer goes back to a link to the point, which isn't to one of the note's neighbors.
pub proof fn an_answer_has_a_target(graph: Graph, reply: Int, note: Int, point: Int) {
  decreases reply
  claim if rules.answers(graph, reply, note, point) {
    any target: Size {
      rules.responds_to(graph, reply, target)
        and rules.makes(graph, target, point)
        and not rules.are_neighbors(graph, target, note)
    }
  }

  if not rules.answers(graph, reply, note, point) or rules.responds_to(graph, reply, note) {
    return
  }

  if graph.notes[reply].repeats.keys()
        .first_where(other => rules.answers(graph, other, note, point))
      is some(source) {
    an_answer_has_a_target(graph, source, note, point)
  }
}

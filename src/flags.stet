// Flags each link in a final speech that gives a new response.
import ./graph { Graph }
import ./lineage { Lineage }
import ./order { Turn }
import ./proof/rules
import ./responses { Responses }

// For a turn and a target, the notes whose links to it are allowed in that turn's final speech.
// They're found once for each target, since many notes may link to it.
type AllowedLinks = Map<(Turn, Size), Set<Size>>

spec fn is_link_allowed(graph: Graph, turn: Turn, reply: Size, target: Size) -> Bool {
  rules.replies_to(graph, reply, target)
    and graph.notes[reply].answers.has(target)
    and rules.is_covered_in(graph, turn, target)
}

spec fn is_cache_right(graph: Graph, allowed: AllowedLinks) -> Bool {
  every key, replies in allowed {
    every reply: Size {
      replies.has(reply) == is_link_allowed(graph, key.0, reply, key.1)
    }
  }
}

// Returns the targets of each note's flagged links.
pub fn of(graph: Graph, lineages: [Lineage], given: Responses) -> List<List<Size>> {
  proved require lineage.are_true_to(graph, lineages) and responses.is_true_to(graph, given)
  claim result.size == graph.notes.size
  claim every at, targets in result {
    every target: Size {
      targets.has(target) == rules.is_new_response(graph, at, target)
    }
  }

  turns = graph.order.turns()
  var flagged = List<List<Size>>(), allowed: AllowedLinks = Map()
  for at, note in graph.notes {
    invariant flagged.size == at and is_cache_right(graph, allowed)

    flagged.push(new_responses(graph, lineages, given, edit allowed, at, turns[note.speech]))
  }

  flagged
}

// Lists the notes to which the one at `at` gives a new response in a final speech.
fn new_responses(
  graph: Graph,
  lineages: [Lineage],
  given: Responses,
  edit allowed: AllowedLinks,
  at: Size,
  turn: Turn,
) -> List<Size> {
  proved require at < graph.notes.size and turn == graph.order.turn_of(graph.notes[at].speech)
  proved require lineage.are_true_to(graph, lineages) and responses.is_true_to(graph, given)
  proved require is_cache_right(graph, allowed)
  claim is_cache_right(graph, allowed)
  claim every target: Size {
    result.has(target) == rules.is_new_response(graph, at, target)
  }

  note = graph.notes[at]
  if not graph.order.is_final(note.speech) { return [] }

  var targets = List<Size>()
  for linked in note.answers {
    invariant is_cache_right(graph, allowed)
    invariant every target: Size {
      targets.has(target) == (not _rest.has(target) and rules.is_new_response(graph, at, target))
    }

    replies = allowed.get_or_insert_by((turn, linked), () => {
      allowed_links_to(graph, lineages, given, turn, linked)
    })

    if not replies.has(at) { targets.push(linked) }
  }

  targets.sorted()
}

// Finds the notes that link to a note and answer one of its points, if `turn` answers all of them.
fn allowed_links_to(
  graph: Graph,
  lineages: [Lineage],
  given: Responses,
  turn: Turn,
  note: Size,
) -> Set<Size> {
  proved require note < graph.notes.size
  proved require lineage.are_true_to(graph, lineages) and responses.is_true_to(graph, given)
  claim every reply: Size {
    result.has(reply) == is_link_allowed(graph, turn, reply, note)
  }

  var replies = Set<Size>()
  points = lineages[note].makes
  for point in points {
    invariant every reply: Size {
      replies.has(reply) == any done in points {
        not _rest.has(done) and rules.answers(graph, reply, note, done)
      }
    }

    invariant every done in points {
      _rest.has(done) or rules.is_answered_in(graph, turn, note, done)
    }

    answers = responses.answers_to(graph, lineages, given, note, point)
    if not answers.any(other => turn.has(graph.notes[other].speech)) { return Set() }
    replies.add_all(answers)
  }

  prove every reply: Size { replies.has(reply) == rules.replies_to(graph, reply, note) }
  replies.filter(reply => graph.notes[reply].answers.has(note))
}

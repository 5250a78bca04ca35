// Files each response under the points that it goes to, and finds those that count for a note.
import ./graph { Graph }
import ./lineage { Lineage, Mention }
import ./proof/lemmas
import ./proof/rules

// How a note comes to respond to a point.
pub type Route =
  | linked(speech: Size)  // By its own links, to notes of this speech that make the point.
  | carried               // By repeating a note that responded to it.

// A group is one response to a point, however many of its notes in one speech make that point.
pub data Response { reply: Size, route: Route }

pub data Responses {
  to_point: List<List<Response>>,  // For each point, the responses to it, in speaking order.
  to_note: List<List<Size>>,       // For each note, those that link to it outside a final speech.
}

spec fn links_to(graph: Graph, reply: Size, note: Size) -> Bool {
  reply < graph.notes.size
    and graph.notes[reply].answers.has(note)
    and not rules.is_final(graph, reply)
}

spec fn goes_to(graph: Graph, response: Response, point: Int) -> Bool {
  if response.reply >= graph.notes.size { return false }

  reply = graph.notes[response.reply]
  match response.route {
    :linked(speech) => not rules.is_final(graph, response.reply) and any target in reply.answers {
      graph.notes[target].speech == speech and rules.makes(graph, target, point)
    }
    :carried => any other in reply.repeats { lineage.disputes(graph, other, point) }
  }
}

spec fn are_in_order(responses: [Response]) -> Bool {
  every at, response in responses {
    every before in 0..at { responses[before].reply <= response.reply }
  }
}

spec fn are_filed_by_point(graph: Graph, responses: [List<Response>]) -> Bool {
  opaque
  responses.size == graph.notes.size and every point in 0..responses.size {
    are_in_order(responses[point]) and every response: Response {
      responses[point].has(response) == goes_to(graph, response, point)
    }
  }
}

spec fn are_filed_by_note(graph: Graph, replies: [List<Size>]) -> Bool {
  opaque
  replies.size == graph.notes.size and every note in 0..replies.size {
    every reply: Size { replies[note].has(reply) == links_to(graph, reply, note) }
  }
}

pub spec fn is_true_to(graph: Graph, responses: Responses) -> Bool {
  are_filed_by_point(graph, responses.to_point) and are_filed_by_note(graph, responses.to_note)
}

pub fn of(graph: Graph, lineages: [Lineage]) -> Responses {
  proved require lineage.are_true_to(graph, lineages)
  claim is_true_to(graph, result)

  Responses { to_point: by_point(graph, lineages), to_note: by_note(graph) }
}

fn by_note(graph: Graph) -> List<List<Size>> {
  claim are_filed_by_note(graph, result)

  var replies = List.filled(graph.notes.size, List<Size>())
  for at, note in graph.notes {
    invariant replies.size == graph.notes.size
    invariant every target in 0..replies.size {
      every reply: Size {
        replies[target].has(reply) == (reply < at and links_to(graph, reply, target))
      }
    }

    if graph.order.is_final(note.speech) { continue }
    for named in note.answers {
      invariant replies.size == graph.notes.size
      invariant every target in 0..replies.size {
        every reply: Size {
          replies[target].has(reply)
            == ((reply < at or (reply == at and not _rest.has(target)))
              and links_to(graph, reply, target))
        }
      }

      replies[named].push(at)
    }
  }

  replies
}

fn by_point(graph: Graph, lineages: [Lineage]) -> List<List<Response>> {
  proved require lineage.are_true_to(graph, lineages)
  claim are_filed_by_point(graph, result)

  var responses = List.filled(lineages.size, List<Response>())
  for reply in 0..lineages.size {
    invariant responses.size == lineages.size
    invariant every point in 0..responses.size { are_in_order(responses[point]) }
    invariant every point in 0..responses.size {
      every response: Response {
        responses[point].has(response)
          == (response.reply < reply and goes_to(graph, response, point))
      }
    }

    routes = routes_from(graph, lineages, reply)
    for count, (reached, route) in routes {
      invariant responses.size == lineages.size
      invariant every point in 0..responses.size { are_in_order(responses[point]) }
      invariant every point in 0..responses.size {
        every response: Response {
          responses[point].has(response)
            == ((response.reply < reply and goes_to(graph, response, point))
              or (response.reply == reply and routes[..count].has((point, response.route))))
        }
      }

      responses[reached].push(Response { reply, route })
    }
  }

  responses
}

// Lists the points that a note responds to, once for each route by which it does.
fn routes_from(graph: Graph, lineages: [Lineage], reply: Size) -> List<(Size, Route)> {
  proved require lineage.are_true_to(graph, lineages) and reply < graph.notes.size
  claim every point: Size {
    every route: Route {
      result.has((point, route)) == goes_to(graph, Response { reply, route }, point)
    }
  }

  note = graph.notes[reply]
  prove graph.order.is_final(note.speech) == rules.is_final(graph, reply)
  points = lineage.gather(lineages, note.repeats, :disputes)
  carried = points.map(point => (point, Route.carried))
  prove every point: Size {
    every route: Route {
      carried.has((point, route)) == (route is :carried and points.has(point))
    }
  }

  if graph.order.is_final(note.speech) { return carried }

  mentions = lineages[reply].named
  linked = mentions.map(mention => (mention.point, Route.linked(mention.speech)))
  prove every point: Size {
    every route: Route {
      linked.has((point, route))
        == (route is :linked(speech) and mentions.has(Mention { point, speech }))
    }
  }

  carried + linked
}

// Finds the notes that answer one of a note's points. A repeat comes after what it repeats, so one
// pass finds all that's carried forward.
pub fn answers_to(
  graph: Graph,
  lineages: [Lineage],
  responses: Responses,
  note: Size,
  point: Size,
) -> Set<Size> {
  proved require lineage.are_true_to(graph, lineages)
  proved require is_true_to(graph, responses) and rules.makes(graph, note, point)
  claim every reply: Size {
    result.has(reply) == rules.answers(graph, reply, note, point)
  }

  speech = graph.notes[note].speech
  filed = responses.to_point[point]
  var replies = Set.of(responses.to_note[note])
  for count, response in filed {
    invariant every reply: Size {
      replies.has(reply)
        == (rules.answers(graph, reply, note, point)
          and (links_to(graph, reply, note) or any done in filed[..count] {
            done.reply == reply and reaches(graph, done, note, point)
          }))
    }

    reply = response.reply
    prove goes_to(graph, response, point) by { prove filed.has(response) }
    prove every other in graph.notes[reply].repeats {
      replies.has(other) == rules.answers(graph, other, note, point)
    } by {
      an_answer_is_filed(graph, responses.to_point, other, note, point)
    }

    proof a_response_that_reaches_answers(graph, response, note, point)
    reaches_note = match response.route {
      :linked(named) => named != speech  // A link to the note's own speech has to name it.
      :carried => graph.notes[reply].repeats.has_any(replies)
    }

    prove reaches_note == reaches(graph, response, note, point)
    if reaches_note and not is_left_out(graph, lineages, reply, note, point) { replies.add(reply) }
  }

  prove every reply: Size {
    replies.has(reply) == rules.answers(graph, reply, note, point)
  } by {
    an_answer_is_filed(graph, responses.to_point, reply, note, point)
  }

  replies
}

// The neighbor rule: a reply that passes a note over, for a neighbor that makes the same point,
// doesn't answer that point for the note, unless it carries forward a link to that very note.
fn is_left_out(graph: Graph, lineages: [Lineage], reply: Size, note: Size, point: Size) -> Bool {
  proved require lineage.are_true_to(graph, lineages)
  proved require reply < graph.notes.size and note < graph.notes.size
  claim result
    == (rules.passes_over(graph, reply, note, point) and not rules.responds_to(graph, reply, note))

  passes_over(graph, lineages, reply, note, point) and not lineages[reply].targets.has(note)
}

fn passes_over(graph: Graph, lineages: [Lineage], reply: Size, note: Size, point: Size) -> Bool {
  proved require lineage.are_true_to(graph, lineages)
  proved require reply < graph.notes.size and note < graph.notes.size
  claim result == rules.passes_over(graph, reply, note, point)

  lineages[reply].named.has(Mention { point, speech: graph.notes[note].speech })
    and not graph.notes[reply].answers.has(note)
}

// Would the response answer the point for this note, if no other link passed the note over? A link
// to the note's own speech answers only the notes that it names, so it's left to `links_to`.
spec fn reaches(graph: Graph, response: Response, note: Int, point: Int) -> Bool {
  if response.route is :linked(named) {
    return 0 <= note < graph.notes.size and named != graph.notes[note].speech
  }

  response.reply < graph.notes.size and any other in graph.notes[response.reply].repeats {
    rules.answers(graph, other, note, point)
  }
}

proof fn a_response_that_reaches_answers(
  graph: Graph,
  response: Response,
  note: Size,
  point: Size,
) {
  require goes_to(graph, response, point) and rules.makes(graph, note, point)
  claim if reaches(graph, response, note, point) {
    rules.answers(graph, response.reply, note, point)
      == (not rules.passes_over(graph, response.reply, note, point)
        or rules.responds_to(graph, response.reply, note))
  }
}

proof fn an_answer_is_filed(
  graph: Graph,
  responses: [List<Response>],
  reply: Size,
  note: Size,
  point: Size,
) {
  require are_filed_by_point(graph, responses) and point < responses.size
  claim if rules.answers(graph, reply, note, point) and not links_to(graph, reply, note) {
    any response in responses[point] {
      response.reply == reply and reaches(graph, response, note, point)
    }
  }

  if not rules.answers(graph, reply, note, point) or links_to(graph, reply, note) { return }

  spec carried = Response { reply, route: :carried }
  if reaches(graph, carried, note, point) {
    prove every other in graph.notes[reply].repeats {
      if rules.answers(graph, other, note, point) { lineage.disputes(graph, other, point) }
    } by {
      lemmas.an_answer_has_a_target(graph, other, note, point)
    }

    prove responses[point].has(carried)
  } else {
    prove every other in graph.notes[reply].repeats { not rules.responds_to(graph, other, note) }
    prove not rules.is_final(graph, reply)

    prove every named in graph.notes[reply].answers {
      if rules.makes(graph, named, point) {
        responses[point].has(Response { reply, route: :linked(graph.notes[named].speech) })
      }
    }
  }
}

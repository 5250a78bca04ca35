// Files each response under the points that it goes to, and finds those that count for a note.
import ./graph { Graph }
import ./lineage { Lineage, Mention }
import ./rules

// The note `reply` responds by a link of its own to `target`, or else by what it repeats.
pub data Response { reply: Size, target: Size? }

// For each point, the responses that go to it, in speaking order.
pub type Responses = List<List<Response>>

spec fn goes_to(graph: Graph, response: Response, point: Int) -> Bool {
  if response.reply >= graph.notes.size { return false }

  reply = graph.notes[response.reply]
  if response.target is some(target) {
    reply.answers.has(target)
      and not rules.is_final(graph, response.reply)
      and rules.makes(graph, target, point)
  } else {
    not reply.repeats.is_empty() and lineage.disputes(graph, response.reply, point)
  }
}

spec fn are_in_order(responses: [Response]) -> Bool {
  every at, response in responses {
    every before in 0..at { responses[before].reply <= response.reply }
  }
}

pub spec fn is_true_to(graph: Graph, responses: Responses) -> Bool {
  opaque
  responses.size == graph.notes.size and every point in 0..responses.size {
    are_in_order(responses[point]) and every response: Response {
      responses[point].has(response) == goes_to(graph, response, point)
    }
  }
}

pub fn by_point(graph: Graph, lineages: [Lineage]) -> Responses {
  proved require lineage.are_true_to(graph, lineages)
  claim is_true_to(graph, result)

  var responses = List.filled(lineages.size, List<Response>())
  for reply, note in graph.notes {
    invariant responses.size == lineages.size
    invariant every point in 0..responses.size { are_in_order(responses[point]) }
    invariant every point in 0..responses.size {
      every response: Response {
        responses[point].has(response)
          == (response.reply < reply and goes_to(graph, response, point))
      }
    }

    prove graph.order.is_final(note.speech) == rules.is_final(graph, reply)
    if not note.repeats.is_empty() {
      file(edit responses, lineages[reply].disputes, Response { reply, target: none })
    }

    if graph.order.is_final(note.speech) { continue }
    for target in note.answers {
      invariant responses.size == lineages.size
      invariant every point in 0..responses.size { are_in_order(responses[point]) }
      invariant every point in 0..responses.size {
        every response: Response {
          responses[point].has(response)
            == (response.reply <= reply
              and not (response.reply == reply
                and response.target is some(named)
                and _rest.has(named))
              and goes_to(graph, response, point))
        }
      }

      file(edit responses, lineages[target].makes, Response { reply, target })
    }
  }

  responses
}

fn file(edit responses: Responses, points: Set<Size>, new: Response) {
  proved require every point in 0..responses.size {
    are_in_order(responses[point]) and every response: Response {
      if responses[point].has(response) { response.reply <= new.reply }
    }
  }

  claim responses.size == (old responses).size
  claim every point in 0..responses.size { are_in_order(responses[point]) }
  claim every point in 0..responses.size {
    every response: Response {
      responses[point].has(response)
        == ((old responses)[point].has(response) or (response == new and points.has(point)))
    }
  }

  for made in points {
    invariant every point in 0..responses.size {
      every response: Response {
        responses[point].has(response)
          == ((old responses)[point].has(response)
            or (response == new and points.has(point) and not _rest.has(point)))
      }
    }

    responses[made].push(new)
  }
}

// Finds the notes that answer one of a note's points. A repeat comes after what it repeats, so one
// pass finds all that's carried forward.
pub fn answers_to(
  graph: Graph,
  lineages: [Lineage],
  responses: Responses,
  note: Size,
  point: Size,
) -> Set<Size> {
  proved require lineage.are_true_to(graph, lineages)
  proved require is_true_to(graph, responses) and rules.makes(graph, note, point)
  claim every reply: Size {
    result.has(reply) == rules.answers(graph, reply, note, point)
  }

  speech = graph.notes[note].speech
  var replies = Set<Size>()
  for count, response in responses[point] {
    invariant every reply: Size {
      replies.has(reply)
        == (rules.answers(graph, reply, note, point) and any done in responses[point][..count] {
          done.reply == reply and reaches(graph, done, note, point)
        })
    }

    reply = response.reply
    prove goes_to(graph, response, point) by { prove responses[point].has(response) }
    prove every other in graph.notes[reply].repeats {
      replies.has(other) == rules.answers(graph, other, note, point)
    } by {
      an_answer_is_filed(graph, responses, other, note, point)
    }

    proof a_response_that_reaches_answers(graph, response, note, point)
    reaches_note = if response.target is some(named) {
      named == note or graph.notes[named].speech != speech
    } else {
      graph.notes[reply].repeats.has_any(replies)
    }

    prove reaches_note == reaches(graph, response, note, point)
    if reaches_note
        and (not passes_over(graph, lineages, reply, note, point)
          or lineages[reply].targets.has(note)) {
      replies.add(reply)
    }
  }

  prove every reply: Size {
    replies.has(reply) == rules.answers(graph, reply, note, point)
  } by {
    an_answer_is_filed(graph, responses, reply, note, point)
  }

  replies
}

fn passes_over(graph: Graph, lineages: [Lineage], reply: Size, note: Size, point: Size) -> Bool {
  proved require lineage.are_true_to(graph, lineages)
  proved require reply < graph.notes.size and note < graph.notes.size
  claim result == rules.passes_over(graph, reply, note, point)

  lineages[reply].named.has(Mention { point, speech: graph.notes[note].speech })
    and not graph.notes[reply].answers.has(note)
}

// Would the response answer the point for this note, if no other link passed the note over?
spec fn reaches(graph: Graph, response: Response, note: Int, point: Int) -> Bool {
  if response.target is some(named) { return not rules.are_neighbors(graph, named, note) }

  response.reply < graph.notes.size and any other in graph.notes[response.reply].repeats {
    rules.answers(graph, other, note, point)
  }
}

proof fn a_response_that_reaches_answers(
  graph: Graph,
  response: Response,
  note: Size,
  point: Size,
) {
  require goes_to(graph, response, point) and rules.makes(graph, note, point)
  claim if reaches(graph, response, note, point) {
    rules.answers(graph, response.reply, note, point)
      == (not rules.passes_over(graph, response.reply, note, point)
        or rules.responds_to(graph, response.reply, note))
  }
}

proof fn an_answer_is_filed(
  graph: Graph,
  responses: Responses,
  reply: Size,
  note: Size,
  point: Size,
) {
  require is_true_to(graph, responses) and point < responses.size
  claim if rules.answers(graph, reply, note, point) {
    any response in responses[point] {
      response.reply == reply and reaches(graph, response, note, point)
    }
  }

  if not rules.answers(graph, reply, note, point) { return }

  spec carried = Response { reply, target: none }
  if reaches(graph, carried, note, point) {
    rules.an_answer_has_a_target(graph, reply, note, point)
    prove responses[point].has(carried)
  } else {
    prove every other in graph.notes[reply].repeats { not rules.responds_to(graph, other, note) }
    prove not rules.is_final(graph, reply)
    prove any named in graph.notes[reply].answers {
      rules.makes(graph, named, point) and not rules.are_neighbors(graph, named, note)
    }

    prove every named in graph.notes[reply].answers {
      if rules.makes(graph, named, point) {
        responses[point].has(Response { reply, target: named })
      }
    }
  }
}

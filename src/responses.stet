// Files each response under the points that it goes to, and finds those that count for a note.
import ./graph { Graph }
import ./lineage { Lineage, Mention }
import ./rules

// The note `reply` responds by a link of its own to `target`, or else by what it repeats.
pub data Response { reply: Size, target: Size? }

// For each point, the responses that go to it, in speaking order.
pub type Responses = List<List<Response>>

spec fn goes_to(graph: Graph, response: Response, point: Int) -> Bool {
  if response.reply >= graph.notes.size { return false }

  reply = graph.notes[response.reply]
  if response.target is some(target) {
    reply.answers.has(target)
      and not rules.is_final(graph, response.reply)
      and rules.makes(graph, target, point)
  } else {
    not reply.repeats.is_empty() and lineage.disputes(graph, response.reply, point)
  }
}

pub spec fn is_true_to(graph: Graph, responses: Responses) -> Bool {
  responses.size == graph.notes.size and every point in 0..responses.size {
    every response: Response {
      responses[point].has(response) == goes_to(graph, response, point)
    }
  }
}

pub fn by_point(graph: Graph, lineages: [Lineage]) -> Responses {
  proved require lineage.are_true_to(graph, lineages)
  claim is_true_to(graph, result)

  var responses = List.filled(lineages.size, List<Response>())
  for reply, note in graph.notes {
    if not note.repeats.is_empty() {
      file(edit responses, lineages[reply].disputes, Response { reply, target: none })
    }

    if graph.order.is_final(note.speech) { continue }
    for target in note.answers {
      file(edit responses, lineages[target].makes, Response { reply, target })
    }
  }

  responses
}

fn file(edit responses: Responses, points: Set<Size>, new: Response) {
  claim responses.size == (old responses).size
  claim every point in 0..responses.size {
    every response: Response {
      responses[point].has(response)
        == ((old responses)[point].has(response) or (response == new and points.has(point)))
    }
  }

  for made in points {
    invariant every point in 0..responses.size {
      every response: Response {
        responses[point].has(response)
          == ((old responses)[point].has(response)
            or (response == new and points.has(point) and not _rest.has(point)))
      }
    }

    responses[made].push(new)
  }
}

// Finds the notes that answer one of a note's points. A repeat comes after what it repeats, so one
// pass finds all that's carried forward.
pub fn answers_to(
  graph: Graph,
  lineages: [Lineage],
  responses: Responses,
  note: Size,
  point: Size,
) -> Set<Size> {
  proved require lineage.are_true_to(graph, lineages)
  proved require is_true_to(graph, responses) and rules.makes(graph, note, point)
  claim every reply: Size {
    result.has(reply) == rules.answers(graph, reply, note, point)
  }

  speech = graph.notes[note].speech
  var replies = Set<Size>()
  for Response { reply, target } in responses[point] {
    reaches_note = if target is some(named) {
      named == note or graph.notes[named].speech != speech
    } else {
      graph.notes[reply].repeats.has_any(replies)
    }

    if reaches_note
        and (not passes_over(graph, lineages, reply, note, point)
          or lineages[reply].targets.has(note)) {
      replies.add(reply)
    }
  }

  replies
}

fn passes_over(graph: Graph, lineages: [Lineage], reply: Size, note: Size, point: Size) -> Bool {
  proved require lineage.are_true_to(graph, lineages)
  proved require reply < graph.notes.size and note < graph.notes.size
  claim result == rules.passes_over(graph, reply, note, point)

  lineages[reply].named.has(Mention { point, speech: graph.notes[note].speech })
    and not graph.notes[reply].answers.has(note)
}

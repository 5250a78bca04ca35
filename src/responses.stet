// Files each response under the points that it goes to, and finds those that count for a note.
import ./graph { Graph }
import ./lineage { Lineage }
import ./rules

// The note `reply` responds to the note `target`.
pub data Response { reply: Size, target: Size }

// For each point, the responses to the notes that make it.
pub type Responses = List<List<Response>>

pub spec fn is_true_to(graph: Graph, responses: Responses) -> Bool {
  responses.size == graph.notes.size and every point in 0..responses.size {
    every response: Response {
      responses[point].has(response)
        == (rules.responds_to(graph, response.reply, response.target)
          and rules.makes(graph, response.target, point))
    }
  }
}

pub fn by_point(graph: Graph, lineages: [Lineage]) -> Responses {
  proved require lineage.are_true_to(graph, lineages)
  claim is_true_to(graph, result)

  var responses = List.filled(lineages.size, List<Response>())
  for reply, each in lineages {
    invariant responses.size == lineages.size
    invariant every point in 0..responses.size {
      every response: Response {
        responses[point].has(response)
          == (response.reply < reply
            and rules.responds_to(graph, response.reply, response.target)
            and rules.makes(graph, response.target, point))
      }
    }

    for target in each.targets {
      invariant responses.size == lineages.size
      invariant every point in 0..responses.size {
        every response: Response {
          responses[point].has(response)
            == (response.reply <= reply
              and (response.reply < reply or not _rest.has(response.target))
              and rules.responds_to(graph, response.reply, response.target)
              and rules.makes(graph, response.target, point))
        }
      }

      file(edit responses, lineages[target].makes, Response { reply, target })
    }
  }

  responses
}

fn file(edit responses: Responses, points: Set<Size>, new: Response) {
  claim responses.size == (old responses).size
  claim every point in 0..responses.size {
    every response: Response {
      responses[point].has(response)
        == ((old responses)[point].has(response) or (response == new and points.has(point)))
    }
  }

  for made in points {
    invariant every point in 0..responses.size {
      every response: Response {
        responses[point].has(response)
          == ((old responses)[point].has(response)
            or (response == new and points.has(point) and not _rest.has(point)))
      }
    }

    responses[made].push(new)
  }
}

// Lists the notes that answer one of a note's points. A response to a neighbor doesn't count, even
// if that makes the same point, since whoever gave it passed this note over.
pub fn answers_to(graph: Graph, responses: Responses, note: Size, point: Size) -> List<Size> {
  proved require is_true_to(graph, responses) and rules.makes(graph, note, point)
  claim every reply: Size {
    result.has(reply) == rules.answers(graph, reply, note, point)
  }

  speech = graph.notes[note].speech
  var replies = List<Size>()
  for count, response in responses[point] {
    invariant every reply: Size {
      replies.has(reply) == any done in responses[point][..count] {
        done.reply == reply and not rules.are_neighbors(graph, done.target, note)
      }
    }

    if response.target == note or graph.notes[response.target].speech != speech {
      replies.push(response.reply)
    }
  }

  replies
}

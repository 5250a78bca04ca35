// Follows repeats back, to find what each note says and what it responds to.
//
// A repeat makes the same points as the notes that it repeats, and carries their answers forward.
// If it answers something too, it may add a point of its own. A *point* here is always the note
// that first made it.
import ./graph { Graph, Note }
import ./proof/rules

// A point, as it's made in one speech.
pub data Mention { point: Size, speech: Size }

pub data Lineage {
  makes: Set<Size>,     // The points that the note makes.
  targets: Set<Size>,   // The notes that it responds to, in its own right or by carrying forward.
  disputes: Set<Size>,  // The points that those notes make.
  named: Set<Mention>,  // What's made by the notes that its own `>` links name, and where.
}

// The sets in a lineage that a repeat inherits.
pub type Strand = makes | targets | disputes

fn Lineage.get(self, strand: Strand) -> read Set<Size> {
  match strand {
    :makes => @makes
    :targets => @targets
    :disputes => @disputes
  }
}

pub spec fn disputes(graph: Graph, note: Int, point: Int) -> Bool {
  opaque
  any target: Size {
    rules.responds_to(graph, note, target) and rules.makes(graph, target, point)
  }
}

// Does a lineage say just what the rules do about a note?
spec fn is_true_to(graph: Graph, note: Int, lineage: Lineage) -> Bool {
  0 <= note < graph.notes.size
    and (every point: Size { lineage.makes.has(point) == rules.makes(graph, note, point) })
    and (every target: Size {
      lineage.targets.has(target) == rules.responds_to(graph, note, target)
    })
    and (every point: Size { lineage.disputes.has(point) == disputes(graph, note, point) })
    and every mention: Mention {
      lineage.named.has(mention) == any target in graph.notes[note].answers {
        graph.notes[target].speech == mention.speech and rules.makes(graph, target, mention.point)
      }
    }
}

pub spec fn are_true_to(graph: Graph, lineages: [Lineage]) -> Bool {
  lineages.size == graph.notes.size and every at, each in lineages { is_true_to(graph, at, each) }
}

// Returns the lineage of each of the graph's notes.
pub fn trace_all(graph: Graph) -> List<Lineage> {
  claim are_true_to(graph, result)

  var lineages = List<Lineage>()
  while lineages.size < graph.notes.size { lineages.push(trace_next(graph, lineages)) }

  lineages
}

// A note only links to notes before it, whose lineages are in `earlier`.
fn trace_next(graph: Graph, earlier: [Lineage]) -> Lineage {
  proved require earlier.size < graph.notes.size
  proved require every at, each in earlier { is_true_to(graph, at, each) }
  claim is_true_to(graph, earlier.size, result)

  note = graph.notes[earlier.size]
  var makes = gather(earlier, note.repeats, :makes)
  if has_own_point(graph, earlier.size) { makes.add(earlier.size) }
  var targets = gather(earlier, note.repeats, :targets)
  var disputed = gather(earlier, note.repeats, :disputes)

  // These steps keep the proof's search short.
  prove every point: Size { makes.has(point) == rules.makes(graph, earlier.size, point) }
  prove graph.order.is_final(note.speech) == rules.is_final(graph, earlier.size)

  // In a final speech, a note responds only to what it carries forward, whatever else it names.
  if not graph.order.is_final(note.speech) {
    targets.add_all(note.answers)
    disputed.add_all(gather(earlier, note.answers, :makes))
  }

  prove every target: Size {
    targets.has(target) == rules.responds_to(graph, earlier.size, target)
  }

  prove every point: Size { disputed.has(point) == disputes(graph, earlier.size, point) } by {
    disputes_follow_the_links(graph, earlier.size, point)
  }

  Lineage { makes, targets, disputes: disputed, named: mentions_in(graph, earlier, note.answers) }
}

fn has_own_point(graph: Graph, at: Size) -> Bool {
  proved require at < graph.notes.size
  claim result == rules.has_own_point(graph, at)

  note = graph.notes[at]
  if note.repeats.is_empty() { return true }
  if note.answers.is_empty() or graph.order.is_final(note.speech) { return false }

  graph.order.next_turn(note.speech) is some(turn) and not graph.order.is_final(turn.first)
}

// Returns the union of one strand of the notes' lineages.
pub fn gather(lineages: [Lineage], notes: Set<Size>, strand: Strand) -> Set<Size> {
  claim every item: Size {
    result.has(item) == any note in notes { lineages[note].get(strand).has(item) }
  }

  var items = Set<Size>()
  for note in notes { items.add_all(lineages[note].get(strand)) }
  items
}

fn mentions_in(graph: Graph, lineages: [Lineage], notes: Set<Size>) -> Set<Mention> {
  claim every mention: Mention {
    result.has(mention) == any note in notes {
      graph.notes[note].speech == mention.speech and lineages[note].makes.has(mention.point)
    }
  }

  var mentions = Set<Mention>()
  for note in notes {
    invariant every mention: Mention {
      mentions.has(mention) == any done in notes {
        not _rest.has(done)
          and graph.notes[done].speech == mention.speech
          and lineages[done].makes.has(mention.point)
      }
    }

    speech = graph.notes[note].speech
    points = lineages[note].makes
    spec before = mentions
    for point in points {
      invariant every mention: Mention {
        mentions.has(mention)
          == (before.has(mention)
            or (mention.speech == speech
              and points.has(mention.point)
              and not _rest.has(mention.point)))
      }

      mentions.add(Mention { point, speech })
    }
  }

  mentions
}

pub proof fn disputes_follow_the_links(graph: Graph, note: Size, point: Size) {
  require note < graph.notes.size
  claim disputes(graph, note, point)
    == ((not rules.is_final(graph, note)
        and any target in graph.notes[note].answers { rules.makes(graph, target, point) })
      or any other in graph.notes[note].repeats { disputes(graph, other, point) })

  prove every target in graph.notes[note].answers {
    rules.is_final(graph, note) or rules.responds_to(graph, note, target)
  }
}

// Decides what the report lists under each heading. The wording is left to report.stet.
import ./coverage { Finding }
import ./graph { Graph }
import ./order { Turn }
import ./rules

pub type Heading = dropped_by(Text) | disallowed | covered | last_word

pub data Entry { note: Size, dropped_in: Turn? }

pub data Section { heading: Heading, entries: List<Entry> }

// Do the rules put a note under this heading? One that both repeats a point and adds a disallowed
// response belongs under two.
pub spec fn belongs(graph: Graph, note: Int, heading: Heading) -> Bool {
  if not 0 <= note < graph.notes.size { return false }

  next = graph.order.next_turn(graph.notes[note].speech)
  is_allowed = not rules.is_disallowed(graph, note)
  match heading {
    :dropped_by(side) => is_allowed
      and next is some(turn)
      and not rules.is_covered_in(graph, turn, note)
      and graph.order.speeches[turn.first].side == side
    :disallowed => any target: Size { rules.is_new_response(graph, note, target) }
    :covered => is_allowed and next is some(turn) and rules.is_covered_in(graph, turn, note)
    :last_word => is_allowed and next is none
  }
}

// Does a section have just the notes that belong there, once each and in speaking order?
pub spec fn is_complete(graph: Graph, section: Section) -> Bool {
  (every note in 0..graph.notes.size {
    belongs(graph, note, section.heading) == any entry in section.entries { entry.note == note }
  })
    and every at, entry in section.entries {
      is_right(graph, section.heading, entry)
        and every above in 0..at { section.entries[above].note < entry.note }
    }
}

pub spec fn is_right(graph: Graph, heading: Heading, entry: Entry) -> Bool {
  entry.note < graph.notes.size
    and entry.dropped_in
      == if heading is :dropped_by(_) {
        graph.order.next_turn(graph.notes[entry.note].speech)
      } else {
        none
      }
}

// Does the outline have each heading once, with just what belongs under it?
pub spec fn is_true_to(graph: Graph, sections: [Section]) -> Bool {
  (every speech in graph.order.speeches {
    any section in sections { section.heading is :dropped_by(side) and side == speech.side }
  })
    and (any section in sections { section.heading is :disallowed })
    and (any section in sections { section.heading is :covered })
    and (any section in sections { section.heading is :last_word })
    and every at, section in sections {
      is_complete(graph, section)
        and every above in 0..at { sections[above].heading != section.heading }
    }
}

pub fn of(graph: Graph, findings: [Finding]) -> List<Section> {
  proved require findings.size == graph.notes.size
  proved require every at, finding in findings { coverage.is_right(graph, at, finding) }
  claim is_true_to(graph, result)

  var sections = List<Section>()
  sides = graph.order.sides()
  for count, side in sides {
    invariant sections.size == count
    invariant every at, done in sections {
      is_complete(graph, done) and done.heading is :dropped_by(name) and name == sides[at]
    }

    sections.push(section(graph, findings, :dropped_by(side)))
  }

  sections.push(section(graph, findings, :disallowed))
  sections.push(section(graph, findings, :covered))
  sections.push(section(graph, findings, :last_word))
  prove sections[sides.size].heading is :disallowed
    and sections[sides.size + 1].heading is :covered
    and sections[sides.size + 2].heading is :last_word
  sections
}

fn section(graph: Graph, findings: [Finding], heading: Heading) -> Section {
  proved require findings.size == graph.notes.size
  proved require every at, finding in findings { coverage.is_right(graph, at, finding) }
  claim result.heading == heading and is_complete(graph, result)

  var entries = List<Entry>()
  for note, finding in findings {
    invariant every done in 0..note {
      belongs(graph, done, heading) == any entry in entries { entry.note == done }
    }

    invariant every at, entry in entries {
      entry.note < note
        and is_right(graph, heading, entry)
        and every above in 0..at { entries[above].note < entry.note }
    }

    if is_under(graph, note, finding, heading) {
      entries.push(entry_for(graph, note, finding, heading))
    }
  }

  Section { heading, entries }
}

fn is_under(graph: Graph, note: Size, finding: Finding, heading: Heading) -> Bool {
  proved require note < graph.notes.size and coverage.is_right(graph, note, finding)
  claim result == belongs(graph, note, heading)

  prove if finding.disallowed.size > 0 { finding.disallowed.has(finding.disallowed[0]) }
  match heading {
    :dropped_by(side) => finding.verdict is :dropped(turn) and graph.order.side(turn.first) == side
    :disallowed => not finding.disallowed.is_empty()
    :covered => finding.verdict is :covered
    :last_word => finding.verdict is :last_word
  }
}

fn entry_for(graph: Graph, note: Size, finding: Finding, heading: Heading) -> Entry {
  proved require note < graph.notes.size and coverage.is_right(graph, note, finding)
  proved require belongs(graph, note, heading)
  claim result.note == note and is_right(graph, heading, result)

  Entry {
    note,
    dropped_in: if heading is :dropped_by(_) and finding.verdict is :dropped(turn) {
      turn
    } else {
      none
    },
  }
}

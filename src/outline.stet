// Decides what the report lists under each heading. The wording is left to report.stet.
import ./coverage { Finding }
import ./graph { Graph }
import ./order { Turn }
import ./proof/rules

pub type Heading = dropped_by(Text) | disallowed | covered | pending | last_word

pub type Topic =
  | repeats          // The notes that it repeats.
  | new_response_to  // The notes to which it gives a new response in a final speech.
  | covered_by       // The answers that cover it.
  | in_part_by       // The answers that came in time, though they don't cover it.
  | left_unanswered  // The points that those answers missed.
  | later_by         // The answers to its missed points that came after it was dropped.
  | came_too_late    // Its missed points that could only have been answered in a final speech.

// A line below a note, which names at least one other.
pub data Remark { topic: Topic, notes: List<Size> }

pub data Entry { note: Size, dropped_in: Turn?, remarks: List<Remark> }

pub data Section { heading: Heading, entries: List<Entry> }

// Do the rules put a note under this heading? One that both repeats a point and adds a disallowed
// response belongs under two.
pub spec fn belongs(graph: Graph, note: Int, heading: Heading) -> Bool {
  if not 0 <= note < graph.notes.size { return false }

  next = graph.order.next_turn(graph.notes[note].speech)
  is_judged = not rules.is_disallowed(graph, note)
  match heading {
    :dropped_by(side) => is_judged
      and next is some(turn)
      and not rules.is_covered_in(graph, turn, note)
      and rules.is_over(graph, turn)
      and graph.order.speeches[turn.first].side == side
    :disallowed => any target: Size { rules.is_new_response(graph, note, target) }
    :covered => is_judged and next is some(turn) and rules.is_covered_in(graph, turn, note)
    :pending => is_judged
      and next is some(turn)
      and not rules.is_covered_in(graph, turn, note)
      and not rules.is_over(graph, turn)
    :last_word => is_judged and next is none
  }
}

// Do the rules call for a remark on `note` that names `other`?
pub spec fn is_named(graph: Graph, note: Int, topic: Topic, other: Size) -> Bool {
  if not 0 <= note < graph.notes.size { return false }
  if topic is :repeats { return graph.notes[note].repeats.has(other) }
  if topic is :new_response_to { return rules.is_new_response(graph, note, other) }
  if rules.is_disallowed(graph, note) { return false }

  turn = graph.order.next_turn(graph.notes[note].speech) else return false
  is_covered = rules.is_covered_in(graph, turn, note)
  is_timely = rules.replies_in(graph, turn, other, note)
  is_missed = rules.makes(graph, note, other) and not rules.is_answered_in(graph, turn, note, other)
  match topic {
    :covered_by => is_covered and is_timely
    :in_part_by => not is_covered and is_timely
    :left_unanswered => is_missed and any reply: Size { rules.replies_in(graph, turn, reply, note) }
    :later_by => rules.replies_late(graph, turn, other, note)
    :came_too_late =>
      is_missed and rules.is_over(graph, turn) and rules.had_no_way_to_answer(graph, turn, other)
    :repeats | :new_response_to => false
  }
}

// Do the remarks name just the notes that they should?
pub spec fn are_right(graph: Graph, note: Int, remarks: [Remark]) -> Bool {
  (every remark in remarks { not remark.notes.is_empty() }) and every topic: Topic {
    every other: Size {
      is_named(graph, note, topic, other)
        == any remark in remarks { remark.topic == topic and remark.notes.has(other) }
    }
  }
}

// Does a section have just the notes that belong there, once each and in speaking order?
pub spec fn is_complete(graph: Graph, section: Section) -> Bool {
  (every note in 0..graph.notes.size {
    belongs(graph, note, section.heading) == any entry in section.entries { entry.note == note }
  })
    and every at, entry in section.entries {
      is_right(graph, section.heading, entry)
        and every above in 0..at { section.entries[above].note < entry.note }
    }
}

pub spec fn is_right(graph: Graph, heading: Heading, entry: Entry) -> Bool {
  entry.note < graph.notes.size
    and are_right(graph, entry.note, entry.remarks)
    and entry.dropped_in
      == if heading is :dropped_by(_) {
        graph.order.next_turn(graph.notes[entry.note].speech)
      } else {
        none
      }
}

// Does the outline have each heading once, with just what belongs under it? The one for pending
// notes is only there if the round was stopped.
pub spec fn is_true_to(graph: Graph, sections: [Section]) -> Bool {
  (every speech in graph.order.speeches {
    any section in sections { section.heading is :dropped_by(side) and side == speech.side }
  })
    and (any section in sections { section.heading is :disallowed })
    and (any section in sections { section.heading is :covered })
    and (any section in sections { section.heading is :pending }) == (graph.through is not none)
    and (any section in sections { section.heading is :last_word })
    and every at, section in sections {
      is_complete(graph, section)
        and every above in 0..at { sections[above].heading != section.heading }
    }
}

pub fn of(graph: Graph) -> List<Section> {
  claim is_true_to(graph, result)

  findings = coverage.judge(graph)
  var sections = List<Section>()
  sides = graph.order.sides()
  for count, side in sides {
    invariant sections.size == count
    invariant every at, done in sections {
      is_complete(graph, done) and done.heading is :dropped_by(name) and name == sides[at]
    }

    sections.push(section(graph, findings, :dropped_by(side)))
  }

  sections.push(section(graph, findings, :disallowed))
  sections.push(section(graph, findings, :covered))
  if graph.through is not none { sections.push(section(graph, findings, :pending)) }
  sections.push(section(graph, findings, :last_word))
  prove sections[sides.size].heading is :disallowed
    and sections[sides.size + 1].heading is :covered
    and (graph.through is none or sections[sides.size + 2].heading is :pending)
    and sections[sections.size - 1].heading is :last_word
  sections
}

fn section(graph: Graph, findings: [Finding], heading: Heading) -> Section {
  proved require findings.size == graph.notes.size
  proved require every at, finding in findings { coverage.is_right(graph, at, finding) }
  claim result.heading == heading and is_complete(graph, result)

  var entries = List<Entry>()
  for note, finding in findings {
    invariant every done in 0..note {
      belongs(graph, done, heading) == any entry in entries { entry.note == done }
    }

    invariant every at, entry in entries {
      entry.note < note
        and is_right(graph, heading, entry)
        and every above in 0..at { entries[above].note < entry.note }
    }

    if is_under(graph, note, finding, heading) {
      entries.push(entry_for(graph, note, finding, heading))
    }
  }

  Section { heading, entries }
}

fn is_under(graph: Graph, note: Size, finding: Finding, heading: Heading) -> Bool {
  proved require note < graph.notes.size and coverage.is_right(graph, note, finding)
  claim result == belongs(graph, note, heading)

  prove if finding.flagged.size > 0 { finding.flagged.has(finding.flagged[0]) }
  match heading {
    :dropped_by(side) => finding.verdict is :dropped(turn) and graph.order.side(turn.first) == side
    :disallowed => not finding.flagged.is_empty()
    :covered => finding.verdict is :covered
    :pending => finding.verdict is :pending(_)
    :last_word => finding.verdict is :last_word
  }
}

fn entry_for(graph: Graph, note: Size, finding: Finding, heading: Heading) -> Entry {
  proved require note < graph.notes.size and coverage.is_right(graph, note, finding)
  proved require belongs(graph, note, heading)
  claim result.note == note and is_right(graph, heading, result)

  dropped_in: Turn? = if heading is :dropped_by(_) and finding.verdict is :dropped(turn) {
    turn
  } else {
    none
  }

  Entry { note, dropped_in, remarks: remarks_on(graph, note, finding) }
}

fn remarks_on(graph: Graph, note: Size, finding: Finding) -> List<Remark> {
  proved require note < graph.notes.size and coverage.is_right(graph, note, finding)
  claim are_right(graph, note, result)

  var remarks = List<Remark>()
  for count, topic in Topic.all {
    invariant every each: Topic {
      every other: Size {
        (Int(each) < count and is_named(graph, note, each, other))
          == any remark in remarks { remark.topic == each and remark.notes.has(other) }
      }
    }

    notes = named_by(graph, note, finding, topic)
    if not notes.is_empty() { remarks.push(Remark { topic, notes }) }
  }

  remarks
}

fn named_by(graph: Graph, note: Size, finding: Finding, topic: Topic) -> List<Size> {
  proved require note < graph.notes.size and coverage.is_right(graph, note, finding)
  claim every other: Size { result.has(other) == is_named(graph, note, topic, other) }

  prove if finding.timely.size > 0 { finding.timely.has(finding.timely[0]) }
  match (topic, finding.verdict) {
    (:repeats, _) => graph.notes[note].repeats.keys().sorted()
    (:new_response_to, _) => finding.flagged
    (:covered_by, :covered) | (:in_part_by, :dropped(_) | :pending(_)) => finding.timely
    (:left_unanswered, :dropped(_) | :pending(_)) if not finding.timely.is_empty() => finding.missed
    (:later_by, :dropped(_)) => finding.late
    (:came_too_late, :dropped(turn)) =>
      finding.missed.filter(point => coverage.came_too_late(graph, point, turn))
    else => []
  }
}

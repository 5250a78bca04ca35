// Where the report's outline lists each note.
import ../../graph { Graph }
import ../../outline { Heading, Section }
import ../lemmas
import ../rules

// A drop is listed under the side that gave every speech of the turn, and never under the side
// whose point it was.
pub proof fn a_drop_is_listed_under_its_maker(
  graph: Graph,
  sections: [Section],
  section: Section,
  entry: outline.Entry,
) {
  require outline.is_true_to(graph, sections)
    and sections.has(section)
    and section.entries.has(entry)
  claim if section.heading is :dropped_by(side) {
    side != graph.order.speeches[graph.notes[entry.note].speech].side
      and entry.dropped_in is some(turn)
      and every speech in turn.first..=turn.last { graph.order.speeches[speech].side == side }
  }
}

// A note that gets a timely answer, alone or in a group, is listed under Covered, with that answer
// after "covered by".
pub proof fn the_credit_reaches_the_report(
  graph: Graph,
  sections: [Section],
  answer: Size,
  note: Size,
) {
  require outline.is_true_to(graph, sections)
  require answer < graph.notes.size and graph.notes[answer].answers.has(note)
  require not rules.is_final(graph, answer) and not rules.is_disallowed(graph, note)
  require graph.order.next_turn(graph.notes[note].speech) is some(turn)
    and graph.notes[answer].speech <= turn.last
  claim any section in sections {
    section.heading is :covered and any entry in section.entries {
      entry.note == note
        and any remark in entry.remarks { remark.topic is :covered_by and remark.notes.has(answer) }
    }
  }

  lemmas.a_link_is_a_reply(graph, answer, note)
  prove outline.belongs(graph, note, :covered)
  prove outline.is_named(graph, note, :covered_by, answer)
  if sections.first_where(section => section.heading is :covered) is some(covered) {
    if covered.entries.first_where(entry => entry.note == note) is some(listed) {
      prove outline.are_right(graph, note, listed.remarks)
    }
  }
}

// No note is left out of the report.
pub proof fn every_note_is_listed(graph: Graph, sections: [Section], note: Size) {
  require outline.is_true_to(graph, sections) and note < graph.notes.size
  claim any section in sections {
    any entry in section.entries { entry.note == note }
  }

  // A disallowed note has no other heading, so it has to have a response to flag.
  if rules.is_disallowed(graph, note) {
    spec target = graph.notes[note].answers.keys()[0]
    lemmas.every_note_makes_a_point(graph, target)
    prove rules.is_new_response(graph, note, target)
    prove outline.belongs(graph, note, :disallowed)
  }
}

// A note is only under two headings if it's a repeat and one of them is Disallowed.
pub proof fn no_note_has_two_verdicts(graph: Graph, note: Size, one: Heading, other: Heading) {
  require outline.belongs(graph, note, one) and outline.belongs(graph, note, other)
  claim one == other
    or ((one is :disallowed or other is :disallowed) and not graph.notes[note].repeats.is_empty())
}

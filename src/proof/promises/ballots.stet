// What the ballot may charge a side with, and how that agrees with the report.
import ../../ballot
import ../../graph { Graph }
import ../../history { History }
import ../../order { Turn }
import ../../outline { Section }
import ../disputes
import ../lemmas
import ../rules

// Every drop on the ballot is a drop in the report. A note that makes the point is listed there
// as dropped by the other side, in that very turn.
pub proof fn a_drop_on_the_ballot_is_in_the_report(
  graph: Graph,
  listed: History,
  turn: Turn,
  sections: [Section],
) {
  require history.is_right(graph, listed) and listed.dropped_in.has(turn)
  require graph.through is none and outline.is_true_to(graph, sections)
  claim any section in sections {
    section.heading is :dropped_by(side)
      and side != graph.order.speeches[graph.notes[listed.point].speech].side
      and any entry in section.entries {
        entry.dropped_in == turn
          and (entry.note == listed.point or listed.extended_by.has(entry.note))
      }
  }

  prove rules.is_dropped_in(graph, turn, listed.point)

  note = range_list(0, graph.notes.size)
      .first_where(each => rules.is_due_in(graph, turn, each, listed.point))
    else return
  spec side = graph.order.speeches[turn.first].side
  prove outline.belongs(graph, note, :dropped_by(side))
  section =
    sections.first_where(each => each.heading is :dropped_by(name) and name == side) else return
  prove outline.is_complete(graph, section)
  entry = section.entries.first_where(each => each.note == note) else return
  prove outline.is_right(graph, section.heading, entry)
  prove entry.dropped_in == turn
}

// Nobody is charged on the ballot with dropping a point in a turn where they linked to any note
// that makes it, unless they did so in their final speech.
pub proof fn one_answer_keeps_a_drop_off_the_ballot(
  graph: Graph,
  answer: Size,
  note: Size,
  listed: History,
) {
  require answer < graph.notes.size and graph.notes[answer].answers.has(note)
  require not rules.is_final(graph, answer) and history.is_right(graph, listed)
  require note == listed.point or listed.extended_by.has(note)
  claim every turn in listed.dropped_in {
    not turn.first <= graph.notes[answer].speech <= turn.last
  }

  prove listed.dropped_in.has(listed.dropped_in[0])

  disputes.a_drop_is_a_turn_with_no_dispute(graph, listed.dropped_in[0], listed.point)
  prove every maker: Size {
    if rules.makes(graph, maker, listed.point) { rules.makes(graph, listed.point, listed.point) }
  } by {
    lemmas.a_point_makes_itself(graph, maker, listed.point)
  }

  prove rules.answers(graph, answer, note, listed.point)
  disputes.to_dispute_is_to_answer(graph, answer, listed.point)
  prove every turn in listed.dropped_in {
    not turn.first <= graph.notes[answer].speech <= turn.last
  } by {
    prove listed.dropped_in.has(turn)
    disputes.a_drop_is_a_turn_with_no_dispute(graph, turn, listed.point)
  }
}

// A point never stands against a side that had no speech in which to answer it, or for a side that
// didn't make it in its last speech.
pub proof fn what_stands_could_be_answered_and_was_kept(
  graph: Graph,
  section: ballot.Section,
  listed: History,
) {
  require ballot.is_complete(graph, section) and section.entries.has(listed)

  spec speeches = graph.order.speeches
  claim if section.heading is :stands_for(side) {
    side == speeches[graph.notes[listed.point].speech].side
      and (any next in graph.notes[listed.point].speech..speeches.size {
        speeches[next].side != side
          and any later in next + 1..speeches.size { speeches[later].side != side }
      })
      and any note in 0..graph.notes.size {
        (note == listed.point or listed.extended_by.has(note))
          and speeches[graph.notes[note].speech].side == side
          and every later in graph.notes[note].speech + 1..speeches.size {
            speeches[later].side != side
          }
      }
  }

  prove history.is_right(graph, listed) and ballot.belongs(graph, listed.point, section.heading)
}

// A point that was dropped is on the ballot, and under only one heading.
pub proof fn a_dropped_point_is_listed_once(
  graph: Graph,
  sections: [ballot.Section],
  turn: Turn,
  point: Size,
) {
  require ballot.is_true_to(graph, sections) and rules.is_dropped_in(graph, turn, point)
  claim any at, section in sections {
    (any entry in section.entries { entry.point == point }) and every place, other in sections {
      place == at or every entry in other.entries { entry.point != point }
    }
  }

  prove point < graph.notes.size and history.was_dropped(graph, point)

  section = sections.first_where(each => ballot.belongs(graph, point, each.heading)) else return
  prove ballot.is_complete(graph, section)
}

// Writes the outline or the ballot out for a coach to read.
import printf
import ./ballot
import ./graph { Graph }
import ./history { History }
import ./order { Order, Turn }
import ./outline { Entry, Heading, Remark, Section }

pub fn render(graph: Graph, sections: [Section]) -> Text {
  proved require outline.is_true_to(graph, sections)

  var parts: List<Text> = [overview(graph)]
  for each in sections { parts.push(section(graph, each)) }
  parts.join("\n")
}

pub fn render_ballot(graph: Graph, sections: [ballot.Section]) -> Text {
  proved require ballot.is_true_to(graph, sections)

  var parts: List<Text> = [overview(graph)]
  for each in sections { parts.push(ballot_section(graph, each)) }
  parts.join("\n")
}

fn overview(graph: Graph) -> Text {
  speeches = graph.order.speeches
  var text = "Order: {speeches.map(speech => speech.name).join(" ")}\n"
  if graph.through is some(last) { text.add("Through: {speeches[last].name}\n") }

  // An unfinished flow would otherwise look like a string of drops, with no hint of the cause.
  noted = Set.of(graph.notes.map(note => note.speech))
  var silent = List<Str>()
  for at, speech in speeches {
    if graph.is_given(at) and not noted.has(at) { silent.push(speech.name) }
  }

  if not silent.is_empty() {
    text.add("No notes, so taken as silent: {silent.join(" ")}\n")
  }

  text
}

// Drops go under the turn in which they were made.
fn section(graph: Graph, listed: Section) -> Text {
  var text = "{heading(listed.heading)}: {listed.entries.size}\n", previous: Turn? = none
  for each in listed.entries {
    if each.dropped_in is some(turn) and previous != turn {
      text.add("  in {turn_name(graph.order, turn)}\n")
    }

    previous = each.dropped_in
    text.add(entry(graph, each))
  }

  text
}

fn heading(kind: Heading) -> Text {
  match kind {
    :dropped_by(side) => "Dropped by {side}"
    :disallowed => "Disallowed"
    :covered => "Covered"
    :pending => "Still to answer"
    :last_word => "No speech left to answer"
  }
}

fn turn_name(order: Order, turn: Turn) -> Text {
  order.speeches[turn.first..turn.last + 1].map(speech => speech.name).join("/")
}

fn entry(graph: Graph, listed: Entry) -> Text {
  indent = if listed.dropped_in is none { "  " } else { "    " }
  var text = "{indent}{title(graph, listed.note)}\n"
  for each in listed.remarks { text.add("{indent}    {remark(graph, listed.note, each)}\n") }
  text
}

fn title(graph: Graph, at: Int) -> Text {
  text = printf.replace_control_chars(graph.notes[at].text.replace("\t", " "))
  if text.is_empty() { "{graph.code(at)}" } else { "{graph.code(at)}  {text}" }
}

fn remark(graph: Graph, note: Size, said: Remark) -> Text {
  match said.topic {
    :repeats => "repeats {codes(graph, said.notes)}"
    :new_response_to => "disallowed: new response to {codes(graph, said.notes)} in a final speech"
    :covered_by => "covered by {codes_marked_if_grouped(graph, note, said.notes)}"
    :in_part_by => "answered only in part by {codes(graph, said.notes)}"
    :left_unanswered => "left unanswered: {codes(graph, said.notes)}"
    :later_by => "answered later by {codes(graph, said.notes)}"
    :came_too_late => {
      turn =
        graph.order.next_turn(graph.notes[note].speech) else panic("a dropped note had a next turn")
      excuse = "first made after {graph.order.side(turn.first)}'s last chance for a new response"
      if said.notes == [note] { excuse } else { "{excuse}: {codes(graph, said.notes)}" }
    }
  }
}

fn codes(graph: Graph, notes: [Size]) -> Text { notes.map(at => graph.code(at).text()).join(", ") }

// An answer may cover a note that its group leaves out, as by an old answer that it carries.
fn codes_marked_if_grouped(graph: Graph, covered: Size, notes: [Size]) -> Text {
  notes
    .map(at => {
      named = graph.notes[at].answers
      if named.has(covered) and named.size > 1 {
        "{graph.code(at)} (grouped)"
      } else {
        "{graph.code(at)}"
      }
    })
    .join(", ")
}

fn ballot_section(graph: Graph, listed: ballot.Section) -> Text {
  var text = "{ballot_heading(listed.heading)}: {listed.entries.size}\n"
  for each in listed.entries {
    text.add("  {title(graph, each.point)}\n")
    for said in ballot_remarks(graph, each) { text.add("      {said}\n") }
  }

  text
}

fn ballot_heading(kind: ballot.Heading) -> Text {
  match kind {
    :stands_for(side) => "Stands for {side}"
    :let_go_by(side) => "Let go by {side}"
    :too_late => "Too late to answer"
  }
}

fn ballot_remarks(graph: Graph, listed: History) -> List<Text> {
  turns = listed.dropped_in.map(turn => turn_name(graph.order, turn))
  var remarks: List<Text> = ["dropped in {turns.join(", ")}"]
  if not listed.extended_by.is_empty() {
    remarks.push("extended by {codes(graph, listed.extended_by)}")
  }

  if not listed.answered_earlier.is_empty() {
    remarks.push("answered earlier by {codes(graph, listed.answered_earlier)}")
  }

  if not listed.answered_later.is_empty() {
    remarks.push("answered later by {codes(graph, listed.answered_later)}")
  }

  if listed.let_go_in is some(turn) { remarks.push("let go in {turn_name(graph.order, turn)}") }
  remarks
}

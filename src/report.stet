// Writes the findings out for a coach to read.
import printf
import ./coverage { Finding }
import ./graph { Graph }
import ./order { Order, Turn }
import ./outline { Heading, Section }

pub fn render(graph: Graph, findings: [Finding], sections: [Section]) -> Text {
  var parts: List<Text> = [overview(graph)]
  for each in sections { parts.push(section(graph, findings, each)) }
  parts.join("\n")
}

fn overview(graph: Graph) -> Text {
  speeches = graph.order.speeches
  var text = "Order: {speeches.map(speech => speech.name).join(" ")}\n"

  // An unfinished flow would otherwise look like a string of drops, with no hint of the cause.
  noted = Set.of(graph.notes.map(note => note.speech))
  var silent = List<Str>()
  for at, speech in speeches {
    if not noted.has(at) { silent.push(speech.name) }
  }

  if not silent.is_empty() {
    text.add("No notes, so taken as silent: {silent.join(" ")}\n")
  }

  text
}

// Drops go under the turn in which they were made.
fn section(graph: Graph, findings: [Finding], listed: Section) -> Text {
  var text = "{heading(listed.heading)}: {listed.entries.size}\n", previous: Turn? = none
  for each in listed.entries {
    if each.dropped_in is some(turn) and previous != turn {
      text.add("  in {turn_name(graph.order, turn)}\n")
    }

    previous = each.dropped_in
    indent = if each.dropped_in is none { "  " } else { "    " }
    text.add(entry(graph, findings[each.note], each.note, indent))
  }

  text
}

fn heading(kind: Heading) -> Text {
  match kind {
    :dropped_by(side) => "Dropped by {side}"
    :disallowed => "Disallowed"
    :covered => "Covered"
    :last_word => "No speech left to answer"
  }
}

fn turn_name(order: Order, turn: Turn) -> Text {
  order.speeches[turn.first..turn.last + 1].map(speech => speech.name).join("/")
}

fn entry(graph: Graph, finding: Finding, at: Int, indent: Str) -> Text {
  var text = "{indent}{title(graph, at)}\n"
  for remark in remarks(graph, finding, at) { text.add("{indent}    {remark}\n") }
  text
}

fn title(graph: Graph, at: Int) -> Text {
  text = printf.replace_control_chars(graph.notes[at].text.replace("\t", " "))
  if text.is_empty() { "{graph.code(at)}" } else { "{graph.code(at)}  {text}" }
}

fn remarks(graph: Graph, finding: Finding, at: Int) -> List<Text> {
  var lines = List<Text>()
  repeats = graph.notes[at].repeats.keys().sorted()
  if not repeats.is_empty() { lines.push("repeats {codes(graph, repeats)}") }
  if not finding.disallowed.is_empty() {
    lines.push("disallowed: new response to {codes(graph, finding.disallowed)} in a final speech")
  }

  if finding.verdict is :covered { lines.push("covered by {responses(graph, finding.timely)}") }
  if finding.verdict is :dropped(turn) {
    if not finding.timely.is_empty() {
      lines.push("answered only in part by {codes(graph, finding.timely)}")
      lines.push("left unanswered: {codes(graph, finding.missed)}")
    }

    if not finding.late.is_empty() { lines.push("answered later by {codes(graph, finding.late)}") }
    if finding.missed.any(point => coverage.came_too_late(graph, point, turn)) {
      lines.push("first made after {graph.order.side(turn.first)}'s last chance for a new response")
    }
  }

  lines
}

fn codes(graph: Graph, notes: [Size]) -> Text { notes.map(at => graph.code(at).text()).join(", ") }

fn responses(graph: Graph, notes: [Size]) -> Text {
  notes
    .map(at => {
      if graph.notes[at].answers.size > 1 {
        "{graph.code(at)} (grouped)"
      } else {
        "{graph.code(at)}"
      }
    })
    .join(", ")
}

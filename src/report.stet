// Writes the findings out for a coach to read.
import printf
import ./coverage { Finding }
import ./graph { Graph }
import ./order { Order, Turn }

// Every note is listed under the heading for its verdict. One that both repeats a point and adds a
// disallowed response is listed under Disallowed too.
pub fn render(graph: Graph, findings: [Finding]) -> Text {
  var sections: List<Text> = [overview(graph)]
  for side in graph.order.sides() { sections.push(drops(graph, findings, side)) }
  sections.push(section("Disallowed", graph, findings, each => not each.disallowed.is_empty()))
  sections.push(section("Covered", graph, findings, each => each.verdict is :covered))
  sections.push(section("No speech left to answer", graph, findings, each => {
    each.verdict is :last_word
  }))

  sections.join("\n")
}

fn overview(graph: Graph) -> Text {
  speeches = graph.order.speeches
  var text = "Order: {speeches.map(speech => speech.name).join(" ")}\n"

  // An unfinished flow would otherwise look like a string of drops, with no hint of the cause.
  noted = Set.of(graph.notes.map(note => note.speech))
  var silent = List<Str>()
  for at, speech in speeches {
    if not noted.has(at) { silent.push(speech.name) }
  }

  if not silent.is_empty() {
    text.add("No notes, so taken as silent: {silent.join(" ")}\n")
  }

  text
}

// Lists what one side dropped, under the turn in which it did so.
fn drops(graph: Graph, findings: [Finding], side: Str) -> Text {
  var body = "", count = 0, previous: Turn? = none
  for at, finding in findings {
    :dropped(turn) = finding.verdict else continue
    if graph.order.side(turn.first) != side { continue }

    if previous != turn { body.add("  in {turn_name(graph.order, turn)}\n") }
    previous = turn
    body.add(entry(graph, finding, at, indent: "    "))
    count += 1
  }

  "Dropped by {side}: {count}\n{body}"
}

fn turn_name(order: Order, turn: Turn) -> Text {
  order.speeches[turn.first..turn.last + 1].map(speech => speech.name).join("/")
}

fn section(
  heading: Str,
  graph: Graph,
  findings: [Finding],
  is_listed: fn(Finding) -> Bool,
) -> Text {
  var entries = List<Text>()
  for at, finding in findings {
    if is_listed(finding) { entries.push(entry(graph, finding, at, indent: "  ")) }
  }

  "{heading}: {entries.size}\n{entries.join("")}"
}

fn entry(graph: Graph, finding: Finding, at: Int, indent: Str) -> Text {
  var text = "{indent}{title(graph, at)}\n"
  for remark in remarks(graph, finding, at) { text.add("{indent}    {remark}\n") }
  text
}

fn title(graph: Graph, at: Int) -> Text {
  text = printf.replace_control_chars(graph.notes[at].text.replace("\t", " "))
  if text.is_empty() { "{graph.code(at)}" } else { "{graph.code(at)}  {text}" }
}

fn remarks(graph: Graph, finding: Finding, at: Int) -> List<Text> {
  var lines = List<Text>()
  repeats = graph.notes[at].repeats.keys().sorted()
  if not repeats.is_empty() { lines.push("repeats {codes(graph, repeats)}") }
  if not finding.disallowed.is_empty() {
    lines.push("disallowed: new response to {codes(graph, finding.disallowed)} in a final speech")
  }

  if finding.verdict is :covered { lines.push("covered by {responses(graph, finding.timely)}") }
  if finding.verdict is :dropped(turn) {
    if not finding.timely.is_empty() {
      lines.push("answered only in part by {codes(graph, finding.timely)}")
      lines.push("left unanswered: {codes(graph, finding.missed)}")
    }

    if not finding.late.is_empty() { lines.push("answered later by {codes(graph, finding.late)}") }
    if finding.missed.any(point => coverage.came_too_late(graph, point, turn)) {
      lines.push("first made after {graph.order.side(turn.first)}'s last chance for a new response")
    }
  }

  lines
}

fn codes(graph: Graph, notes: [Size]) -> Text { notes.map(at => graph.code(at).text()).join(", ") }

fn responses(graph: Graph, notes: [Size]) -> Text {
  notes
    .map(at => {
      if graph.notes[at].answers.size > 1 {
        "{graph.code(at)} (grouped)"
      } else {
        "{graph.code(at)}"
      }
    })
    .join(", ")
}

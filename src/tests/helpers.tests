// What the tests of several modules share. Those that need main's own names are in main.tests.
import ../graph { Graph }
import ../main { report_of }
import ../mistakes { Mistakes }
import ../notation

// Links a round whose notes have no text, and are written as in "1AC.1; 1NC.1 >1AC.1".
pub fn shorthand_round(order: Str, codes: Str) -> Graph {
  graph.link(notation.parse("order: {order}\n{codes.replace(";", ":\n")}:"))
}

// Lists a file's mistakes as "LINE: message". There are none if it gets a report.
pub fn mistakes_in(file: Str) -> List<Text> {
  _ = report_of(file) catch Mistakes(e) {
    return e.all.map(mistake => "{mistake.line}: {mistake.message}")
  }

  []
}

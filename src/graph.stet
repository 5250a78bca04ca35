// The argument graph: a flow's notes, with every link resolved and checked.
import ./mistakes { Invalid, Mistake, Mistakes }
import ./notation { Code, Flow, Relation }
import ./order { Order }

// Elsewhere, a note is identified by its position in `Graph.notes`.
pub data Note {
  speech: Size,
  number: Int,
  text: Text,
  answers: Set<Size> = Set(),
  repeats: Set<Size> = Set(),
}

// The notes are in speaking order, and then in the order of their numbers.
pub type Graph { pub readonly order: Order, pub readonly notes: List<Note> }

// Finds a note by its speech and its number.
type Index = Map<(Size, Int), Size>

pub table LinkFault | reason: Str {
  later             | "it comes in a later speech"
  same_speech       | "it's in the same speech"
  own_side          | "it's the same side's point (^ repeats it)"
  other_side        | "it's the other side's point (> answers it)"
}

pub fn link(flow: Flow) -> Graph {
  var mistakes = List<Mistake>()
  written = in_speaking_order(flow, edit mistakes)
  var graph = Graph { order: flow.order, notes: [] }, index = Index()
  for (speech, note) in written {
    index[(speech, note.code.number)] = graph.notes.size
    graph.notes.push(Note { speech, number: note.code.number, text: note.text })
  }

  for from, (_, note) in written {
    for each in note.links {
      graph.connect(from, each.relation, find(flow.order, index, each.target)) catch e {
        mistakes.push(Mistake { line: note.line, message: e.message })
      }
    }
  }

  if not mistakes.is_empty() {
    fail Mistakes { all: mistakes.sorted_by(mistake => mistake.line) }
  }

  graph
}

// Pairs each note with its speech. A note whose own code is wrong is left out, as a mistake.
fn in_speaking_order(flow: Flow, edit mistakes: List<Mistake>) -> List<(Size, notation.Note)> {
  var placed = List<(Size, notation.Note)>(), lines = Map<(Size, Int), Int>()
  for note in flow.notes {
    {
      speech = find_speech(flow.order, note.code)
      if lines.get((speech, note.code.number)) is some(line) {
        fail Invalid { message: "{note.code} is already on line {line}" }
      }

      lines[(speech, note.code.number)] = note.line
      placed.push((speech, note))
    } catch e {
      mistakes.push(Mistake { line: note.line, message: e.message })
    }
  }

  placed.sort_by(((speech, note)) => (speech, note.code.number))
  placed
}

fn find_speech(order: Order, code: Code) -> Size {
  order.find(code.speech)
    else fail Invalid { message: "{code} can't exist: the order has no speech {code.speech}" }
}

fn find(order: Order, index: Index, code: Code) -> Size {
  index.get((find_speech(order, code), code.number))
    else fail Invalid { message: "{code} is missing: no note has that code" }
}

// Returns why a note in the speech `from` can't link to one in the speech `to`, or none if it can.
fn link_fault(order: Order, from: Size, relation: Relation, to: Size) -> LinkFault? {
  if to > from { return :later }
  if to == from { return :same_speech }

  is_own_side = order.side(to) == order.side(from)
  match relation {
    :answers => if is_own_side { :own_side } else { none }
    :repeats => if is_own_side { none } else { :other_side }
  }
}

fn Graph.connect(edit self, from: Size, relation: Relation, to: Size) {
  if link_fault(@order, @notes[from].speech, relation, @notes[to].speech) is some(fault) {
    fail Invalid { message: "{@code(from)} can't {relation.verb} {@code(to)}: {fault.reason}" }
  }

  match relation {
    :answers => @notes[from].answers.add(to)
    :repeats => @notes[from].repeats.add(to)
  }
}

// Returns a note's code, with its speech spelled as in the order.
pub fn Graph.code(self, note: Int) -> Code {
  Code { speech: @order.speeches[@notes[note].speech].name, number: @notes[note].number }
}

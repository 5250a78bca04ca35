// The argument graph: a flow's notes, with every link resolved and checked.
import ./catalog
import ./groups
import ./mistakes { Invalid, Mistake, Mistakes }
import ./notation { Code, Flow, Relation }
import ./order { Order }

// Elsewhere, a note is identified by its position in `Graph.notes`.
pub data Note {
  speech: Size,
  number: Int,
  text: Text,
  answers: Set<Size> = Set(),
  repeats: Set<Size> = Set(),
}

// The notes are in speaking order, and then in the order of their numbers.
pub type Graph { pub readonly order: Order, pub readonly notes: List<Note> }
  claim every note in @notes { note.speech < @order.speeches.size }

  // An answer goes to a note that exists, in an earlier speech by the other side.
  claim every at, note in @notes {
    every to in note.answers {
      to < at
        and @notes[to].speech < note.speech
        and @order.side(@notes[to].speech) != @order.side(note.speech)
    }
  }

  // A repeat goes to a note that exists, in an earlier speech by the same side.
  claim every at, note in @notes {
    every to in note.repeats {
      to < at
        and @notes[to].speech < note.speech
        and @order.side(@notes[to].speech) == @order.side(note.speech)
    }
  }

pub table LinkFault | reason: Str {
  later             | "it comes in a later speech"
  same_speech       | "it's in the same speech"
  own_side          | "it's the same side's point (^ repeats it)"
  other_side        | "it's the other side's point (> answers it)"
}

pub fn link(flow: Flow) -> Graph {
  var mistakes = List<Mistake>()
  index = catalog.of(flow, edit mistakes)
  var graph = Graph { order: flow.order, notes: [] }
  for entry in index.entries {
    graph.add(entry.speech, entry.number, flow.notes[entry.source].text)
  }

  named = groups.of(flow, index, edit mistakes)
  for from, entry in index.entries {
    note = flow.notes[entry.source]
    for each in note.links {
      {
        for to in groups.find_target(flow, index, named, each.target) {
          graph.connect(from, each.relation, to)
        }
      } catch e {
        mistakes.push(Mistake { line: note.line, message: e.message })
      }
    }
  }

  if not mistakes.is_empty() {
    fail Mistakes { all: mistakes.sorted_by(mistake => mistake.line) }
  }

  graph
}

// Returns why a note in the speech `from` can't link to one in the speech `to`, or none if it can.
fn link_fault(order: Order, from: Size, relation: Relation, to: Size) -> LinkFault? {
  if to > from { return :later }
  if to == from { return :same_speech }

  is_own_side = order.side(to) == order.side(from)
  match relation {
    :answers => if is_own_side { :own_side } else { none }
    :repeats => if is_own_side { none } else { :other_side }
  }
}

fn Graph.add(edit self, speech: Size, number: Int, text: Str) {
  require speech < @order.speeches.size

  @notes.push(Note { speech, number, text })
}

fn Graph.connect(edit self, from: Size, relation: Relation, to: Size) {
  if link_fault(@order, @notes[from].speech, relation, @notes[to].speech) is some(fault) {
    fail Invalid { message: "{@code(from)} can't {relation.verb} {@code(to)}: {fault.reason}" }
  }

  if to >= from { panic("the notes are in speaking order") }
  match relation {
    :answers => @notes[from].answers.add(to)
    :repeats => @notes[from].repeats.add(to)
  }
}

// Returns a note's code, with its speech spelled as in the order.
pub fn Graph.code(self, note: Int) -> Code {
  Code { speech: @order.speeches[@notes[note].speech].name, number: @notes[note].number }
}

// The argument graph: a flow's notes, with every link resolved and checked.
import ./catalog { Entry }
import ./groups
import ./links
import ./mistakes { Mistake, Mistakes }
import ./notation { Code, Flow }
import ./order { Order }
import ./references

// Elsewhere, a note is identified by its position in `Graph.notes`.
pub data Note { speech: Size, number: Int, text: Text, answers: Set<Size>, repeats: Set<Size> }

pub type Graph { pub readonly order: Order, pub readonly notes: List<Note> }
  claim every note in @notes { note.speech < @order.speeches.size }

  // The notes are in speaking order, and then in the order of their numbers.
  claim every at, note in @notes {
    every before in 0..at {
      @notes[before].speech < note.speech
        or (@notes[before].speech == note.speech and @notes[before].number < note.number)
    }
  }

  // An answer goes to a note that exists, in an earlier speech by the other side.
  claim every at, note in @notes {
    every to in note.answers {
      to < at
        and @notes[to].speech < note.speech
        and @order.speeches[@notes[to].speech].side != @order.speeches[note.speech].side
    }
  }

  // A repeat goes to a note that exists, in an earlier speech by the same side.
  claim every at, note in @notes {
    every to in note.repeats {
      to < at
        and @notes[to].speech < note.speech
        and @order.speeches[@notes[to].speech].side == @order.speeches[note.speech].side
    }
  }

// Does the graph have just the flow's notes, each with its own text and just the links it names?
pub spec fn is_true_to(flow: Flow, graph: Graph) -> Bool {
  graph.order.speeches == flow.order.speeches
    and (every written in flow.notes {
      any note in graph.notes { references.has_code(flow, written, note.speech, note.number) }
    })
    and every note in graph.notes {
      any written in flow.notes {
        references.has_code(flow, written, note.speech, note.number)
          and note.text == written.text
          and every to, other in graph.notes {
            note.answers.has(to)
                == references.links_to(flow, written, :answers, other.speech, other.number)
              and note.repeats.has(to)
                == references.links_to(flow, written, :repeats, other.speech, other.number)
          }
      }
    }
}

pub fn link(flow: Flow) -> Graph {
  claim succeeds == references.is_valid(flow)
  claim if succeeds { is_true_to(flow, result) }
  claim if fails Mistakes { all } { not all.is_empty() }

  var mistakes = List<Mistake>()
  index = catalog.of(flow, edit mistakes)
  named = groups.of(flow, index, edit mistakes)
  var notes = List<Note>()
  for from, entry in index.entries {
    invariant notes.size == from
    invariant mistakes.is_empty()
      == (references.are_codes_valid(flow)
        and references.are_groups_valid(flow)
        and every done in 0..from {
          references.are_links_valid(flow, flow.notes[index.entries[done].source])
        })

    invariant if mistakes.is_empty() {
      every done, note in notes { is_linked(flow, index.entries, done, note) }
    }

    written = flow.notes[entry.source]
    (answers, repeats) = links.resolve(flow, index, named, entry, edit mistakes)
    notes.push(Note {
      speech: entry.speech,
      number: entry.number,
      text: written.text,
      answers,
      repeats,
    })
  }

  prove if references.are_codes_valid(flow) {
    every source in 0..flow.notes.size {
      any entry in index.entries { entry.source == source }
    }
  }

  if not mistakes.is_empty() {
    fail Mistakes { all: mistakes.sorted_by(mistake => mistake.line) }
  }

  Graph { order: flow.order, notes }
}

// Is `note` what the flow gives for the entry at `from`?
spec fn is_linked(flow: Flow, entries: [Entry], from: Int, note: Note) -> Bool {
  entries.get(from) is some(entry)
    and flow.notes.get(entry.source) is some(written)
    and note.speech == entry.speech
    and note.number == entry.number
    and note.text == written.text
    and links.lists(note.answers, flow, entries, written.links, :answers)
    and links.lists(note.repeats, flow, entries, written.links, :repeats)
    and links.are_allowed(note.answers, flow, entries, entry.speech, :answers)
    and links.are_allowed(note.repeats, flow, entries, entry.speech, :repeats)
}

// Returns a note's code, with its speech spelled as in the order.
pub fn Graph.code(self, note: Int) -> Code {
  Code { speech: @order.speeches[@notes[note].speech].name, number: @notes[note].number }
}

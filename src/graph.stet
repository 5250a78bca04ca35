// The argument graph: a flow's notes, with every link resolved and checked.
import ./catalog { Entry }
import ./groups
import ./links
import ./mistakes { Mistake, Mistakes }
import ./notation { Flow }
import ./order { Order }
import ./proof/references
import ./syntax { Code }

// Elsewhere, a note is identified by its position in `Graph.notes`.
pub data Note { speech: Size, number: Int, text: Text, answers: Set<Size>, repeats: Set<Size> }

pub type Graph {
  pub readonly order: Order,  // The whole order, with any speeches that are still to come.
  pub readonly notes: List<Note>,
  pub readonly through: Size? = none,  // The speech after which the round was stopped, if it was.
}
  claim every note in @notes { note.speech < @order.speeches.size }

  // A round that was stopped has no note from a later speech.
  claim if @through is some(last) {
    last < @order.speeches.size and every note in @notes { note.speech <= last }
  }

  // The notes are in speaking order, and then in the order of their numbers.
  claim every at, note in @notes {
    every before in 0..at {
      @notes[before].speech < note.speech
        or (@notes[before].speech == note.speech and @notes[before].number < note.number)
    }
  }

  // An answer goes to a note that exists, in an earlier speech by the other side.
  claim every at, note in @notes {
    every to in note.answers {
      to < at
        and @notes[to].speech < note.speech
        and @order.speeches[@notes[to].speech].side != @order.speeches[note.speech].side
    }
  }

  // A repeat goes to a note that exists, in an earlier speech by the same side.
  claim every at, note in @notes {
    every to in note.repeats {
      to < at
        and @notes[to].speech < note.speech
        and @order.speeches[@notes[to].speech].side == @order.speeches[note.speech].side
    }
  }

// Does the graph have just the flow's notes, each with its own text and just the links it names?
pub spec fn is_true_to(flow: Flow, graph: Graph) -> Bool {
  graph.order.speeches == flow.order.speeches
    and graph.through is none
    and (every written in flow.notes {
      any note in graph.notes { references.has_code(flow, written, note.speech, note.number) }
    })
    and every note in graph.notes {
      any written in flow.notes {
        references.has_code(flow, written, note.speech, note.number)
          and note.text == written.text
          and every to, other in graph.notes {
            note.answers.has(to)
                == references.links_to(flow, written, :answers, other.speech, other.number)
              and note.repeats.has(to)
                == references.links_to(flow, written, :repeats, other.speech, other.number)
          }
      }
    }
}

pub fn link(flow: Flow) -> Graph {
  claim succeeds == references.is_valid(flow)
  claim if succeeds { is_true_to(flow, result) }
  claim if fails Mistakes { all } { not all.is_empty() }

  var mistakes = List<Mistake>()
  index = catalog.of(flow, edit mistakes)
  named = groups.of(flow, index, edit mistakes)
  var notes = List<Note>()
  for from, entry in index.entries {
    invariant notes.size == from
    invariant mistakes.is_empty()
      == (references.are_codes_valid(flow)
        and references.are_groups_valid(flow)
        and every done in 0..from {
          references.are_links_valid(flow, flow.notes[index.entries[done].source])
        })

    invariant if mistakes.is_empty() {
      every done, note in notes { is_linked(flow, index.entries, done, note) }
    }

    written = flow.notes[entry.source]
    (answers, repeats) = links.resolve(flow, index, named, entry, edit mistakes)
    notes.push(Note {
      speech: entry.speech,
      number: entry.number,
      text: written.text,
      answers,
      repeats,
    })
  }

  prove if references.are_codes_valid(flow) {
    every source in 0..flow.notes.size {
      any entry in index.entries { entry.source == source }
    }
  }

  if not mistakes.is_empty() {
    fail Mistakes { all: mistakes.sorted_by(mistake => mistake.line) }
  }

  Graph { order: flow.order, notes }
}

// Is `note` what the flow gives for the entry at `from`?
spec fn is_linked(flow: Flow, entries: [Entry], from: Int, note: Note) -> Bool {
  entries.get(from) is some(entry)
    and flow.notes.get(entry.source) is some(written)
    and note.speech == entry.speech
    and note.number == entry.number
    and note.text == written.text
    and links.lists(note.answers, flow, entries, written.links, :answers)
    and links.lists(note.repeats, flow, entries, written.links, :repeats)
    and links.are_allowed(note.answers, flow, entries, entry.speech, :answers)
    and links.are_allowed(note.repeats, flow, entries, entry.speech, :repeats)
}

// Does `so_far` have just the whole round's notes up to the end of `speech`, unchanged?
pub spec fn is_stopped_after(whole: Graph, speech: Int, so_far: Graph) -> Bool {
  whole.through is none
    and so_far.through is some(last)
    and last == speech
    and identical(so_far.order, whole.order)
    and so_far.notes.size <= whole.notes.size
    and (every at, note in so_far.notes { identical(note, whole.notes[at]) })
    and every at in so_far.notes.size..whole.notes.size { whole.notes[at].speech > speech }
}

// Returns the round as it stood when `speech` ended. Links only go back, so none is left dangling.
pub fn stop_after(take whole: Graph, speech: Size) -> Graph {
  proved require whole.through is none and speech < whole.order.speeches.size
  claim is_stopped_after(old whole, speech, result)

  var notes = take whole.notes
  if notes.find_where(note => note.speech > speech) is some(later) { notes.truncate(later) }
  Graph { order: whole.order, notes, through: speech }
}

pub fn Graph.is_given(self, speech: Int) -> Bool { not (@through is some(last) and speech > last) }

// Returns a note's code, with its speech spelled as in the order.
pub fn Graph.code(self, note: Int) -> Code {
  Code { speech: @order.speeches[@notes[note].speech].name, number: @notes[note].number }
}

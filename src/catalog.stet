// Puts a flow's notes in speaking order, and finds them by their codes.
import ./mistakes { Invalid, Mistake }
import ./notation { Flow }
import ./order { Order }
import ./proof/references
import ./syntax { Code, Span }

// A note's speech and number, and its position in `Flow.notes`.
pub data Entry { speech: Size, number: Int, source: Size }

pub type Catalog { pub readonly entries: List<Entry>, positions: Map<(Size, Int), Size> }
  claim is_ascending(@entries)
  claim every at, entry in @entries { @positions.get((entry.speech, entry.number)) == at }
  claim every (speech, number), at in @positions {
    at < @entries.size and @entries[at].speech == speech and @entries[at].number == number
  }

pub spec fn is_ascending(entries: [Entry]) -> Bool {
  every at, entry in entries {
    every before in 0..at {
      entries[before].speech < entry.speech
        or (entries[before].speech == entry.speech and entries[before].number < entry.number)
    }
  }
}

// Is each entry a note of the flow, and is there an entry for each code that the flow has?
pub spec fn lists(entries: [Entry], flow: Flow) -> Bool {
  (every entry in entries {
    entry.source < flow.notes.size
      and references.has_code(flow, flow.notes[entry.source], entry.speech, entry.number)
  })
    and every note in flow.notes {
      if flow.order.find(note.code.speech) is some(speech) {
        any entry in entries { entry.speech == speech and entry.number == note.code.number }
      }
    }
}

// A note whose own code is wrong is left out, as a mistake.
pub fn of(flow: Flow, edit mistakes: List<Mistake>) -> Catalog {
  claim lists(result.entries, flow)
  claim mistakes.is_empty() == ((old mistakes).is_empty() and references.are_codes_valid(flow))

  var entries = entries_in(flow, edit mistakes)
  entries.sort_by(entry => (entry.speech, entry.number))
  var positions = Map<(Size, Int), Size>()
  for at, entry in entries { positions[(entry.speech, entry.number)] = at }

  Catalog { entries, positions }
}

fn entries_in(flow: Flow, edit mistakes: List<Mistake>) -> List<Entry> {
  claim lists(result, flow)
  claim every at, entry in result {
    every before in 0..at {
      result[before].speech != entry.speech or result[before].number != entry.number
    }
  }

  claim mistakes.is_empty() == ((old mistakes).is_empty() and references.are_codes_valid(flow))

  var entries = List<Entry>(), lines = Map<(Size, Int), Int>()
  for source, note in flow.notes {
    invariant every entry in entries {
      entry.source < source
        and references.has_code(flow, flow.notes[entry.source], entry.speech, entry.number)
        and lines.has((entry.speech, entry.number))
    }

    invariant every (speech, number), _ in lines {
      any entry in entries { entry.speech == speech and entry.number == number }
    }

    invariant every done in 0..source {
      if flow.order.find(flow.notes[done].code.speech) is some(speech) {
        lines.has((speech, flow.notes[done].code.number))
      }
    }

    invariant mistakes.is_empty()
      == ((old mistakes).is_empty()
        and every done in 0..source { references.is_code_valid(flow, done) })

    {
      speech = find_speech(flow.order, note.code)
      if lines.get((speech, note.code.number)) is some(line) {
        fail Invalid { message: "{note.code} is already on line {line}" }
      }

      lines[(speech, note.code.number)] = note.line
      entries.push(Entry { speech, number: note.code.number, source })
    } catch e {
      mistakes.push(Mistake { line: note.line, message: e.message })
    }
  }

  entries
}

// Every number in the span has to exist, so even a huge one stops at its first gap.
pub fn Catalog.find_span(self, flow: Flow, span: Span) -> List<Size> {
  proved require lists(@entries, flow)
  claim succeeds == references.span_exists(flow, span)
  claim if succeeds {
    every at: Size {
      result.has(at)
        == (at < @entries.size
          and references.span_has(flow, span, @entries[at].speech, @entries[at].number))
    }
  }

  var found = List<Size>()
  for number in span.first..=span.last {
    invariant number == span.first
      or (flow.order.find(span.speech) is some(speech)
        and every done in span.first..number { references.exists(flow, speech, done) })
    invariant every at: Size {
      found.has(at)
        == (at < @entries.size
          and references.span_has(flow, span, @entries[at].speech, @entries[at].number)
          and @entries[at].number < number)
    }

    found.push(@find(flow, Code { speech: span.speech, number }))
  }

  found
}

fn Catalog.find(self, flow: Flow, code: Code) -> Size {
  proved require lists(@entries, flow)
  claim succeeds
    == (flow.order.find(code.speech) is some(speech)
      and references.exists(flow, speech, code.number))
  claim if succeeds {
    result < @entries.size
      and flow.order.find(code.speech) == @entries[result].speech
      and @entries[result].number == code.number
  }

  @positions.get((find_speech(flow.order, code), code.number))
    else fail Invalid { message: "{code} is missing: no note has that code" }
}

fn find_speech(order: Order, code: Code) -> Size {
  order.find(code.speech)
    else fail Invalid { message: "{code} can't exist: the order has no speech {code.speech}" }
}

// Follows one note's links, and refuses those that the rules don't allow.
import ./catalog { Catalog, Entry }
import ./groups { Groups }
import ./mistakes { Invalid, Mistake }
import ./notation { Flow, Link, Relation }
import ./order { Order }
import ./proof/references
import ./syntax { Code }

table LinkFault | reason: Str {
  later         | "it comes in a later speech"
  same_speech   | "it's in the same speech"
  own_side      | "it's the same side's point (^ repeats it)"
  other_side    | "it's the other side's point (> answers it)"
}

// Does `found` have just the entries that the links of one relation stand for?
pub spec fn lists(
  found: Set<Size>,
  flow: Flow,
  entries: [Entry],
  links: [Link],
  relation: Relation,
) -> Bool {
  every to: Size {
    found.has(to) == any link in links {
      link.relation == relation and groups.stands_for(flow, entries, link.target, to)
    }
  }
}

pub spec fn are_allowed(
  found: Set<Size>,
  flow: Flow,
  entries: [Entry],
  from: Int,
  relation: Relation,
) -> Bool {
  every to in found {
    to < entries.size and references.may_link(flow, from, relation, entries[to].speech)
  }
}

// Returns the notes that `from` answers, and those that it repeats, as positions in the catalog.
pub fn resolve(
  flow: Flow,
  notes: Catalog,
  named: Groups,
  from: Entry,
  edit mistakes: List<Mistake>,
) -> (Set<Size>, Set<Size>) {
  proved require catalog.lists(notes.entries, flow) and notes.entries.has(from)
  proved require if mistakes.is_empty() {
    groups.lists(named, flow, notes.entries, flow.groups.size)
  }

  claim mistakes.is_empty()
    == ((old mistakes).is_empty() and references.are_links_valid(flow, flow.notes[from.source]))
  claim if mistakes.is_empty() {
    lists(result.0, flow, notes.entries, flow.notes[from.source].links, :answers)
      and lists(result.1, flow, notes.entries, flow.notes[from.source].links, :repeats)
      and are_allowed(result.0, flow, notes.entries, from.speech, :answers)
      and are_allowed(result.1, flow, notes.entries, from.speech, :repeats)
  }

  written = flow.notes[from.source]
  var answers = Set<Size>(), repeats = Set<Size>()
  for count, link in written.links {
    invariant mistakes.is_empty()
      == ((old mistakes).is_empty() and every done in 0..count {
        references.is_link_valid(flow, from.speech, written.links[done])
      })

    invariant if mistakes.is_empty() {
      lists(answers, flow, notes.entries, written.links[..count], :answers)
        and lists(repeats, flow, notes.entries, written.links[..count], :repeats)
        and are_allowed(answers, flow, notes.entries, from.speech, :answers)
        and are_allowed(repeats, flow, notes.entries, from.speech, :repeats)
    }

    {
      targets = follow(flow, notes, named, from, link)
      match link.relation {
        :answers => answers.extend(targets)
        :repeats => repeats.extend(targets)
      }
    } catch e {
      mistakes.push(Mistake { line: written.line, message: e.message })
    }
  }

  (answers, repeats)
}

// Returns the notes that a link goes to, or fails at its first fault.
fn follow(flow: Flow, notes: Catalog, named: Groups, from: Entry, link: Link) -> List<Size> {
  proved require catalog.lists(notes.entries, flow) and from.speech < flow.order.speeches.size
  spec has_groups = groups.lists(named, flow, notes.entries, flow.groups.size)
  claim if has_groups {
    succeeds == references.is_link_valid(flow, from.speech, link)
  }

  claim if succeeds and has_groups {
    every to: Size {
      result.has(to) == groups.stands_for(flow, notes.entries, link.target, to)
    }
  }

  claim if succeeds and has_groups {
    every to in result {
      references.may_link(flow, from.speech, link.relation, notes.entries[to].speech)
    }
  }

  targets = groups.find_target(flow, notes, named, link.target)
  for count, at in targets {
    invariant if has_groups {
      every to in targets[..count] {
        references.may_link(flow, from.speech, link.relation, notes.entries[to].speech)
      }
    }

    to = notes.entries[at]
    if link_fault(flow.order, from.speech, link.relation, to.speech) is some(fault) {
      fail Invalid {
        message: "{code(flow, from)} can't {link.relation.verb} {code(flow, to)}: {fault.reason}",
      }
    }
  }

  targets
}

// Returns why a note in the speech `from` can't link to one in the speech `to`, or none if it can.
fn link_fault(order: Order, from: Size, relation: Relation, to: Size) -> LinkFault? {
  if to > from { return :later }
  if to == from { return :same_speech }

  is_own_side = order.side(to) == order.side(from)
  match relation {
    :answers => if is_own_side { :own_side } else { none }
    :repeats => if is_own_side { none } else { :other_side }
  }
}

// The speech is spelled as in the order.
fn code(flow: Flow, entry: Entry) -> Code {
  Code { speech: flow.order.speeches[entry.speech].name, number: entry.number }
}

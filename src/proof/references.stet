// What the codes in a flow refer to, as terms for claims. None of this is built into the program.
//
// Here a note is known by its speech's position in the order, and its number in that speech.
import ../names
import ../notation { Flow, Group, Link, Note, Relation, Target }
import ../syntax { Span }

pub spec fn has_code(flow: Flow, note: Note, speech: Int, number: Int) -> Bool {
  flow.order.find(note.code.speech) is some(found)
    and found == speech
    and note.code.number == number
}

pub spec fn exists(flow: Flow, speech: Int, number: Int) -> Bool {
  any note in flow.notes { has_code(flow, note, speech, number) }
}

// Is a note in a speech that the order lists, with a code that no note above it has?
pub spec fn is_code_valid(flow: Flow, at: Int) -> Bool {
  0 <= at < flow.notes.size
    and flow.order.find(flow.notes[at].code.speech) is some(speech)
    and every above in 0..at {
      not has_code(flow, flow.notes[above], speech, flow.notes[at].code.number)
    }
}

pub spec fn are_codes_valid(flow: Flow) -> Bool {
  every at in 0..flow.notes.size { is_code_valid(flow, at) }
}

// A span takes in both of its ends and the numbers between, in its own speech.
pub spec fn span_has(flow: Flow, span: Span, speech: Int, number: Int) -> Bool {
  flow.order.find(span.speech) is some(found)
    and found == speech
    and span.first <= number <= span.last
}

// Is there a note for every number in the span?
pub spec fn span_exists(flow: Flow, span: Span) -> Bool {
  flow.order.find(span.speech) is some(speech)
    and every number in span.first..=span.last { exists(flow, speech, number) }
}

pub spec fn is_named(group: Group, name: Str) -> Bool { names.key(group.name) == names.key(name) }

// Does a link's target take in the note with this code, by itself, in a range or in a group?
pub spec fn target_has(flow: Flow, target: Target, speech: Int, number: Int) -> Bool {
  match target {
    :span(span) => span_has(flow, span, speech, number)
    :group(name) => any group in flow.groups {
      is_named(group, name) and group_has(flow, group, speech, number)
    }
  }
}

pub spec fn group_has(flow: Flow, group: Group, speech: Int, number: Int) -> Bool {
  any span in group.members { span_has(flow, span, speech, number) }
}

pub spec fn target_exists(flow: Flow, target: Target) -> Bool {
  match target {
    :span(span) => span_exists(flow, span)
    :group(name) => any group in flow.groups { is_named(group, name) }
  }
}

// Does a group have only notes that exist, and a name that no group above it has?
pub spec fn is_group_valid(flow: Flow, at: Int) -> Bool {
  0 <= at < flow.groups.size
    and (every span in flow.groups[at].members { span_exists(flow, span) })
    and every above in 0..at { not is_named(flow.groups[above], flow.groups[at].name) }
}

pub spec fn are_groups_valid(flow: Flow) -> Bool {
  every at in 0..flow.groups.size { is_group_valid(flow, at) }
}

// Does one of the note's > or ^ links take in the note with this code?
pub spec fn links_to(flow: Flow, note: Note, relation: Relation, speech: Int, number: Int) -> Bool {
  any link in note.links {
    link.relation == relation and target_has(flow, link.target, speech, number)
  }
}

// An answer goes to an earlier speech of the other side's, and a repeat to one of its own side's.
pub spec fn may_link(flow: Flow, from: Int, relation: Relation, to: Int) -> Bool {
  0 <= to < from < flow.order.speeches.size
    and (flow.order.speeches[to].side == flow.order.speeches[from].side) == (relation is :repeats)
}

// Does a link from the speech `from` name only notes that exist, and that it may link to?
pub spec fn is_link_valid(flow: Flow, from: Int, link: Link) -> Bool {
  target_exists(flow, link.target) and every other in flow.notes {
    if flow.order.find(other.code.speech) is some(to)
        and target_has(flow, link.target, to, other.code.number) {
      may_link(flow, from, link.relation, to)
    }
  }
}

pub spec fn are_links_valid(flow: Flow, note: Note) -> Bool {
  flow.order.find(note.code.speech) is some(from)
    and every link in note.links { is_link_valid(flow, from, link) }
}

// Is the flow free of mistakes?
pub spec fn is_valid(flow: Flow) -> Bool {
  are_codes_valid(flow)
    and are_groups_valid(flow)
    and every note in flow.notes { are_links_valid(flow, note) }
}

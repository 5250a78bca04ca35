// What must never get past linking. These claims are worded without references.stet, so they would
// catch a slip there, which the code's own claims would share.
import ../../graph
import ../../names
import ../../notation { Flow, Link, Note }
import ../../syntax { Span }
import ../references

// Is the span written in the link, or in a group that the link names?
spec fn cites(flow: Flow, link: Link, span: Span) -> Bool {
  match link.target {
    :span(written) => written == span
    :group(name) => any group in flow.groups {
      names.key(group.name) == names.key(name) and group.members.has(span)
    }
  }
}

// A flow is only accepted if every number in every range has a note.
pub proof fn no_missing_point_is_accepted(
  flow: Flow,
  note: Note,
  link: Link,
  span: Span,
  number: Int,
) {
  require flow.notes.has(note)
    and note.links.has(link)
    and cites(flow, link, span)
    and span.first <= number <= span.last
  claim if graph.link(flow) returns _ {
    any other in flow.notes {
      other.code.number == number and names.key(other.code.speech) == names.key(span.speech)
    }
  }

  if references.is_valid(flow) {
    prove flow.order.find(span.speech) is some(speech) and references.exists(flow, speech, number)
  }
}

// A flow is only accepted if each note cites nothing but speeches before its own.
pub proof fn no_later_point_is_accepted(
  flow: Flow,
  note: Note,
  link: Link,
  span: Span,
  from: Size,
  to: Size,
) {
  require flow.notes.has(note) and note.links.has(link) and cites(flow, link, span)
  require from < flow.order.speeches.size and to < flow.order.speeches.size
  require names.key(flow.order.speeches[from].name) == names.key(note.code.speech)
  require names.key(flow.order.speeches[to].name) == names.key(span.speech)
  claim if graph.link(flow) returns _ { to < from }

  if references.is_valid(flow) {
    a_cited_span_exists(flow, note, link, span)
    prove flow.order.find(span.speech) == to and flow.order.find(note.code.speech) == from
    prove references.exists(flow, to, span.first)
    prove references.target_has(flow, link.target, to, span.first)
    prove references.is_link_valid(flow, from, link)
    prove to < from
  }
}

proof fn a_cited_span_exists(flow: Flow, note: Note, link: Link, span: Span) {
  require references.is_valid(flow)
    and flow.notes.has(note)
    and note.links.has(link)
    and cites(flow, link, span)
  claim references.span_exists(flow, span) and references.are_links_valid(flow, note)

  prove references.are_links_valid(flow, note)
}

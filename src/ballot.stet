// Decides what the ballot lists under each heading. The wording is left to report.stet.
import ./coverage
import ./graph { Graph }
import ./history { History }
import ./proof/rules

pub type Heading = stands_for(Text) | let_go_by(Text) | too_late

pub data Section { heading: Heading, entries: List<History> }

// Do the rules put a point under this heading?
pub spec fn belongs(graph: Graph, point: Int, heading: Heading) -> Bool {
  if not 0 <= point < graph.notes.size or not history.was_dropped(graph, point) { return false }

  owner = graph.order.speeches[graph.notes[point].speech].side
  was_in_time = rules.could_be_answered(graph, point)
  match heading {
    :stands_for(side) => side == owner and was_in_time and rules.is_kept(graph, point)
    :let_go_by(side) => side == owner and was_in_time and not rules.is_kept(graph, point)
    :too_late => not was_in_time
  }
}

// Does a section have just the points that belong there, once each and in speaking order?
pub spec fn is_complete(graph: Graph, section: Section) -> Bool {
  (every point in 0..graph.notes.size {
    belongs(graph, point, section.heading) == any entry in section.entries { entry.point == point }
  })
    and every at, entry in section.entries {
      history.is_right(graph, entry)
        and every above in 0..at { section.entries[above].point < entry.point }
    }
}

// Does the ballot have each heading once, with just what belongs under it?
pub spec fn is_true_to(graph: Graph, sections: [Section]) -> Bool {
  (every speech in graph.order.speeches {
    (any section in sections { section.heading is :stands_for(side) and side == speech.side })
      and any section in sections { section.heading is :let_go_by(side) and side == speech.side }
  })
    and (any section in sections { section.heading is :too_late })
    and every at, section in sections {
      is_complete(graph, section)
        and every above in 0..at { sections[above].heading != section.heading }
    }
}

pub fn of(graph: Graph) -> List<Section> {
  proved require graph.through is none  // A ballot needs a finished round.
  claim is_true_to(graph, result)

  histories = history.of_dropped_points(graph)
  sides = graph.order.sides()
  headings = sides.map(side => Heading.stands_for(side))
    + sides.map(side => Heading.let_go_by(side))
    + [Heading.too_late]
  sections = headings.map(heading => section(graph, histories, heading))
  prove every at, side in sides {
    sections[at].heading == :stands_for(side)
      and sections[sides.size + at].heading == :let_go_by(side)
  }

  prove sections[2 * sides.size].heading is :too_late
  sections
}

fn section(graph: Graph, histories: [History], heading: Heading) -> Section {
  proved require history.are_complete(graph, histories)
  claim result.heading == heading and is_complete(graph, result)

  Section { heading, entries: histories.filter(each => heading_for(graph, each) == heading) }
}

fn heading_for(graph: Graph, dropped: History) -> Heading {
  proved require history.is_right(graph, dropped)
  claim every heading: Heading {
    belongs(graph, dropped.point, heading) == (heading == result)
  }

  // A point that came too late could only be dropped in one turn.
  first = dropped.dropped_in[0]
  prove rules.is_dropped_in(graph, first, dropped.point) by { prove dropped.dropped_in.has(first) }
  if coverage.came_too_late(graph, dropped.point, first) { return :too_late }

  side = graph.order.side(graph.notes[dropped.point].speech)
  if dropped.let_go_in is none { :stands_for(side) } else { :let_go_by(side) }
}

// Decides what the ballot lists under each heading. The wording is left to report.stet.
import ./coverage
import ./graph { Graph }
import ./history { History }

pub type Heading = stands_for(Text) | let_go_by(Text) | too_late

pub data Section { heading: Heading, entries: List<History> }

pub fn of(graph: Graph) -> List<Section> {
  histories = history.of_dropped_points(graph)
  sides = graph.order.sides()
  headings = sides.map(side => Heading.stands_for(side))
    + sides.map(side => Heading.let_go_by(side))
    + [Heading.too_late]
  headings.map(heading => Section {
    heading,
    entries: histories.filter(each => heading_for(graph, each) == heading),
  })
}

fn heading_for(graph: Graph, dropped: History) -> Heading {
  // A point that came too late could only be dropped in one turn.
  if coverage.came_too_late(graph, dropped.point, dropped.dropped_in[0]) { return :too_late }

  side = graph.order.side(graph.notes[dropped.point].speech)
  if dropped.let_go_in is none { :stands_for(side) } else { :let_go_by(side) }
}

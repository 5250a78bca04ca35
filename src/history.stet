// Follows each point through the round, to find where it was dropped and where it was let go.
//
// The report asks whether a point was answered for one note. Here it's enough that it was answered
// for any, and a note does that whenever it disputes the point, even if it leaves out a neighbor.
// proof/disputes.stet has the proof.
import ./coverage
import ./graph { Graph }
import ./lineage
import ./order { Turn }
import ./proof/disputes
import ./proof/lemmas
import ./proof/rules

// What became of a point that was dropped. Each list is in speaking order.
pub data History {
  point: Size,
  dropped_in: List<Turn>,
  extended_by: List<Size>,       // The other notes that make it.
  answered_earlier: List<Size>,  // The notes that answer it before its first drop.
  answered_later: List<Size>,    // The notes that answer it after that.
  let_go_in: Turn?,              // A whole turn or just a final speech, or none if it was kept.
}

// The notes that make one point, and those that answer it, in speaking order.
data Exchange { makers: List<Size> = [], replies: List<Size> = [] }

// Does a history say just what the rules do about its point?
pub spec fn is_right(graph: Graph, history: History) -> Bool {
  point = history.point
  first = history.dropped_in.first() else return false
  point < graph.notes.size
    and (every turn: Turn {
      history.dropped_in.has(turn) == rules.is_dropped_in(graph, turn, point)
    })
    and are_in_order(history.dropped_in)
    and (every note: Size {
      history.extended_by.has(note) == (note != point and rules.makes(graph, note, point))
    })
    and (every note: Size {
      history.answered_earlier.has(note)
        == (rules.answers_for_any(graph, note, point) and graph.notes[note].speech < first.first)
    })
    and (every note: Size {
      history.answered_later.has(note)
        == (rules.answers_for_any(graph, note, point) and graph.notes[note].speech > first.last)
    })
    and (history.let_go_in is none) == rules.is_kept(graph, point)
    and if history.let_go_in is some(turn) { rules.is_let_go_in(graph, turn, point) }
}

spec fn are_in_order(turns: [Turn]) -> Bool {
  every at, turn in turns {
    every before in 0..at { turns[before].last < turn.first }
  }
}

pub spec fn was_dropped(graph: Graph, point: Int) -> Bool {
  any turn: Turn { rules.is_dropped_in(graph, turn, point) }
}

// Do the histories cover just the points that were dropped, once each and in speaking order?
pub spec fn are_complete(graph: Graph, histories: [History]) -> Bool {
  (every point in 0..graph.notes.size {
    was_dropped(graph, point) == any each in histories { each.point == point }
  })
    and every at, each in histories {
      is_right(graph, each) and every above in 0..at { histories[above].point < each.point }
    }
}

spec fn is_true_to(graph: Graph, point: Int, exchange: Exchange) -> Bool {
  exchange.makers.is_sorted()
    and exchange.replies.is_sorted()
    and (every note: Size { exchange.makers.has(note) == rules.makes(graph, note, point) })
    and every note: Size {
      exchange.replies.has(note) == lineage.disputes(graph, note, point)
    }
}

// Returns the history of each point that was dropped, in speaking order.
pub fn of_dropped_points(graph: Graph) -> List<History> {
  claim are_complete(graph, result)

  turns = graph.order.turns()
  var histories = List<History>()
  for point, exchange in exchanges(graph) {
    invariant every at, each in histories {
      each.point < point
        and is_right(graph, each)
        and every above in 0..at { histories[above].point < each.point }
    }

    if follow(graph, turns, point, exchange) is some(history) { histories.push(history) }
  }

  histories
}

// Returns an exchange for each note. It's empty if the note has no point of its own.
fn exchanges(graph: Graph) -> List<Exchange> {
  claim result.size == graph.notes.size
  claim every point, exchange in result { is_true_to(graph, point, exchange) }

  lineages = lineage.trace_all(graph)
  var all = List.filled(lineages.size, Exchange {})
  for note, each in lineages {
    invariant all.size == lineages.size
    invariant every exchange in all { exchange.makers.is_sorted() and exchange.replies.is_sorted() }
    invariant every point, exchange in all {
      every other: Size {
        exchange.makers.has(other) == (other < note and lineages[other].makes.has(point))
          and exchange.replies.has(other) == (other < note and lineages[other].disputes.has(point))
      }
    }

    for made in each.makes {
      invariant every exchange in all { exchange.makers.is_sorted() }
      invariant every point, exchange in all {
        every other: Size {
          exchange.makers.has(other)
            == (other <= note
              and lineages[other].makes.has(point)
              and not (other == note and _rest.has(point)))
        }
      }

      all[made].makers.push(note)
    }

    for disputed in each.disputes {
      invariant every exchange in all { exchange.replies.is_sorted() }
      invariant every point, exchange in all {
        every other: Size {
          exchange.replies.has(other)
            == (other <= note
              and lineages[other].disputes.has(point)
              and not (other == note and _rest.has(point)))
        }
      }

      all[disputed].replies.push(note)
    }
  }

  all
}

// Returns none if the point was never dropped.
fn follow(graph: Graph, turns: [Turn], point: Size, exchange: Exchange) -> History? {
  proved require point < graph.notes.size
  proved require graph.order.has_turns(turns) and is_true_to(graph, point, exchange)
  claim (result is not none) == was_dropped(graph, point)
  claim if result is some(history) { history.point == point and is_right(graph, history) }

  made_in = turns_with(graph, turns, exchange.makers)
  dropped_in = drops(graph, turns, point, made_in, exchange.replies)
  first = try dropped_in.first()
  prove every note: Size {
    exchange.replies.has(note) == rules.answers_for_any(graph, note, point)
  } by {
    disputes.to_dispute_is_to_answer(graph, note, point)
  }

  History {
    point,
    dropped_in,
    extended_by: exchange.makers.filter(note => note != point),
    answered_earlier: exchange.replies.filter(note => graph.notes[note].speech < first.first),
    answered_later: exchange.replies.filter(note => graph.notes[note].speech > first.last),
    let_go_in: first_gap(graph, turns, point, exchange.makers, made_in),
  }
}

spec fn lists_turns(graph: Graph, turns: [Turn], notes: [Size], found: [Turn]) -> Bool {
  every turn: Turn {
    found.has(turn) == any note in notes {
      graph.notes.get(note) is some(each) and turns.get(each.speech) == turn
    }
  }
}

// Lists the turns that the notes are in, once each.
fn turns_with(graph: Graph, turns: [Turn], notes: [Size]) -> List<Turn> {
  proved require graph.order.has_turns(turns) and notes.is_sorted()
  proved require every note in notes { note < graph.notes.size }
  claim are_in_order(result) and lists_turns(graph, turns, notes, result)

  var found = List<Turn>()
  for count, note in notes {
    invariant are_in_order(found) and lists_turns(graph, turns, notes[..count], found)
    invariant if count > 0 { found.last() == turns[graph.notes[notes[count - 1]].speech] }

    turn = turns[graph.notes[note].speech]
    if found.last() != turn { found.push(turn) }
  }

  found
}

// Does `made_in` have just the turns that make the point?
spec fn lists_making(graph: Graph, turns: [Turn], point: Int, made_in: [Turn]) -> Bool {
  every turn: Turn {
    made_in.has(turn) == (turns.get(turn.first) == turn and rules.is_made_in(graph, turn, point))
  }
}

// Lists the turns that come just after one that made the point, and don't answer it.
fn drops(graph: Graph, turns: [Turn], point: Size, made_in: [Turn], replies: [Size]) -> List<Turn> {
  proved require point < graph.notes.size and graph.order.has_turns(turns)
  proved require are_in_order(made_in) and lists_making(graph, turns, point, made_in)
  proved require replies.is_sorted()
  proved require every note: Size { replies.has(note) == lineage.disputes(graph, note, point) }
  claim are_in_order(result)
  claim every turn: Turn { result.has(turn) == rules.is_dropped_in(graph, turn, point) }

  if coverage.is_disallowed(graph, point) {
    prove every turn: Turn { not rules.is_dropped_in(graph, turn, point) } by {
      disputes.a_drop_is_a_turn_with_no_dispute(graph, turn, point)
    }

    return []
  }

  answered = Set.of(turns_with(graph, turns, replies))
  var found = List<Turn>()
  for count, turn in made_in {
    invariant are_in_order(found)
    invariant every each: Turn {
      found.has(each)
        == (not answered.has(each)
          and any done in made_in[..count] { turns.get(done.last + 1) == each })
    }

    if turns.get(turn.last + 1) is some(next) and not answered.has(next) { found.push(next) }
  }

  prove every turn: Turn { found.has(turn) == rules.is_dropped_in(graph, turn, point) } by {
    // This is why it's enough to look at who disputes the point.
    disputes.a_drop_is_a_turn_with_no_dispute(graph, turn, point)
    a_point_is_due_after_each_turn_that_makes_it(graph, turns, point, made_in, turn)
    prove if disputes.is_due(graph, turn, point) {
      answered.has(turn) == disputes.is_disputed_in(graph, turn, point)
    }
  }

  found
}

// Returns the first turn of the point's own side that lacks it, or else its final speech if that
// does.
fn first_gap(graph: Graph, turns: [Turn], point: Size, makers: [Size], made_in: [Turn]) -> Turn? {
  proved require point < graph.notes.size and graph.order.has_turns(turns)
  proved require was_dropped(graph, point) and lists_making(graph, turns, point, made_in)
  proved require every note: Size { makers.has(note) == rules.makes(graph, note, point) }
  claim (result is none) == rules.is_kept(graph, point)
  claim if result is some(turn) { rules.is_let_go_in(graph, turn, point) }

  prove every note: Size {
    if rules.makes(graph, note, point) { rules.makes(graph, point, point) }
  } by {
    lemmas.a_point_makes_itself(graph, note, point)
  }

  made = Set.of(made_in)
  var turn = turns[graph.notes[point].speech]
  while turns.get(turn.last + 1) is some(theirs) and turns.get(theirs.last + 1) is some(next) {
    invariant graph.notes[point].speech <= turn.last and turns.get(turn.last) == turn
    invariant graph.order.side(turn.last) == graph.order.side(graph.notes[point].speech)
    invariant every speech in 0..=turn.last { not rules.is_lacking_at(graph, speech, point) }

    prove next.first == theirs.last + 1
      and graph.order.side(next.first) == graph.order.side(turn.last)
    prove every speech in turn.last + 1..next.first {
      not rules.is_lacking_at(graph, speech, point)
    }

    prove every speech in next.first..=next.last {
      rules.is_lacking_at(graph, speech, point) != made.has(next)
    }

    if not made.has(next) { return next }
    turn = next
  }

  prove graph.order.is_final(turn.last)
  if makers.any(note => graph.notes[note].speech == turn.last) { return none }

  Turn { first: turn.last, last: turn.last }
}

proof fn a_point_is_due_after_each_turn_that_makes_it(
  graph: Graph,
  turns: [Turn],
  point: Size,
  made_in: [Turn],
  turn: Turn,
) {
  require graph.order.has_turns(turns) and lists_making(graph, turns, point, made_in)
  claim disputes.is_due(graph, turn, point)
    == any made in made_in { turns.get(made.last + 1) == turn }

  prove every at, note in graph.notes {
    if rules.makes(graph, at, point) { made_in.has(turns[note.speech]) }
  }
}

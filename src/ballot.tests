import ./notation
import ./tests/helpers { shorthand_round }

// Lists the codes under each heading, for an LD round.
fn listed(codes: Str) -> List<Text> {
  round = shorthand_round("ld", codes)
  of(round).map(section => section.entries.map(each => round.code(each.point).text()).join(" "))
}

test "there are five sections, even with no notes" {
  expect of(graph.link(notation.parse("order: LO=opp PM=gov"))).map(section => section.heading)
    == [:stands_for("opp"), :stands_for("gov"), :let_go_by("opp"), :let_go_by("gov"), :too_late]
}

test "a dropped point stands for its own side if it's kept, and is otherwise let go" {
  expect listed("1AC.1; 1AC.2; 1NC.1; 1NC.2; 1AR.1 ^1AC.2; 2NR.1 ^1NC.1; 2AR.1 ^1AR.1")
    == ["1AC.2", "1NC.1", "1AC.1", "1NC.2", ""]
}

test "a point that came too late is listed only as that, kept or not" {
  expect listed("1AR.1; 1AR.2; 2NR.1; 2AR.1 ^1AR.1") == ["", "", "", "", "1AR.1 1AR.2 2NR.1"]
}

test "a point that could have been answered stands, even if only a final speech dropped it" {
  expect listed("1AC.1; 1NC.1 >1AC.1; 1AR.1 ^1AC.1; 2AR.1 ^1AR.1") == ["1AC.1", "", "", "1NC.1", ""]
}

// Which flows are refused, and what the errors say.
import server/scenarios { CommandResult, run_command, write_file }
import ../main { expect_through, with_tool }
import ./helpers { mistakes_in }

test "a flow with mistakes gets a line for each, and no report" with scenarios {
  with_tool(() => {
    expect run_command("", input: "order: ld\n1AC.1 >1NC.1:\n1NC.1 >1AC.2:") == CommandResult {
      exit_code: 1,
      stderr: "-:2: 1AC.1 can't answer 1NC.1: it comes in a later speech\n"
        + "-:3: 1AC.2 is missing: no note has that code\n",
    }

    expect run_command("bad").stderr.starts_with("bad:2: expected codes")
    expect run_command("", input: concat(["order: ld\n1AC.1: caf", [0xe9]]))
      == CommandResult { exit_code: 1, stderr: "-:2: this line isn't UTF-8 text\n" }
  })
}

test "a link to a later point is blamed on its own file and line" with scenarios {
  with_tool(() => {
    write_file("round.flow", "order: ld\n1AR.1: A border fee\n1NC.1 >1AR.1: The fee is illegal\n")
    expect run_command("round.flow") == CommandResult {
      exit_code: 1,
      stderr: "round.flow:3: 1NC.1 can't answer 1AR.1: it comes in a later speech\n",
    }
  })
}

const econ_case = "order: ld\n1AC.1: The tax helps growth\ngroup econ: 1AC.1\n"

test "a link after the colon gets an error, behind an arrow, a bracket or a quote" with scenarios {
  with_tool(() => {
    for (text, quoted) in [
      ("-> econ no link", "-> econ"),
      ("=> econ", "=> econ"),
      ("- > econ", "> econ"),
      (`>"econ"`, `>"econ"`),
      (">(1AC.1)", ">(1AC.1)"),
      ("no link >(1AC.1)", ">(1AC.1)"),
      ("no link (> econ)", "(> econ)"),
      ("extend [^ econ]", "[^ econ]"),
      (">\u{200b}1AC.1 no link", ">1AC.1"),
      (">\u{2060}1AC.1 no link", ">1AC.1"),
    ] {
      expect run_command("", input: "{econ_case}1NC.1: {text}\n") == CommandResult {
        exit_code: 1,
        stderr: "-:4: '{quoted}' is in the note's text: links go before the colon\n",
      }
    }

    extended = "{econ_case}1AR.1 ^econ: extend\n2AR.1: extend (^ econ)\n"
    expect run_command("--ballot", input: extended) == CommandResult {
      exit_code: 1,
      stderr: "-:5: '(^ econ)' is in the note's text: links go before the colon\n",
    }
  })
}

test "the error quotes a plain link ahead of a loose one, and otherwise the first" {
  for (text, quoted) in [
    ("coal ^PM2.5", "^PM2.5"),
    ("no link >(1AC.1) and warming >econ", ">econ"),
    ("no link >(1AC.1) or ^[1AC.2]", ">(1AC.1)"),
    ("warming >econ or >1AC.1", ">econ"),
    ("no,>, 1AC.1,so", "> 1AC.1"),
    ("no,>  (1AC.1),so", "no,>  (1AC.1),so"),
    // A plain link keeps its invisible characters, and comes first, if they don't hide it.
    (">\u{200b}1AC.1 or \u{200b}>1AC.2", "\u{200b}>1AC.2"),
    (">(1AC.1) or >\u{200b}1AC.2", ">1AC.2"),
    (">(1AC.1)\u{200b}", ">(1AC.1)"),
  ] {
    expect mistakes_in("{econ_case}1NC.1: {text}\n")
      == ["4: '{quoted}' is in the note's text: links go before the colon"]
  }
}

test "a sign between a word and a group's name is text" with scenarios {
  notes = """
    1NC.1 >econ: warming > econ
    1NC.2: (warming) > "econ"
    1NC.3: tax->econ
    1NC.4: weigh it (warming > econ)
    """
  expect_through("1NC", econ_case + notes, """
    Order: 1AC 1NC 1AR 2NR 2AR
    Through: 1NC

    Dropped by aff: 0

    Dropped by neg: 0

    Disallowed: 0

    Covered: 1
      1AC.1  The tax helps growth
          covered by 1NC.1

    Still to answer: 4
      1NC.1  warming > econ
      1NC.2  (warming) > "econ"
      1NC.3  tax->econ
      1NC.4  weigh it (warming > econ)

    No speech left to answer: 0

    """)
}

test "a comment after the order is blamed, and not the order" with scenarios {
  with_tool(() => {
    expect run_command("", input: "order: ld # round 3\n1AC.1: Growth\n") == CommandResult {
      exit_code: 1,
      stderr: "-:1: can't read '#': the order is policy, ld, or a list like PM=gov LO=opp\n",
    }
  })
}

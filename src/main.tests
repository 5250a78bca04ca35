// These tests run the real main on a simulated machine.
import random
import tasks
import server/scenarios { CommandResult, run_command, start_command, write_file }
import ./model

const round = """
  order: policy
  1AC.1: Warming is real
  1AC.2: The plan cuts emissions
  1NC.1 >1AC.1: The models are wrong
  2AC.1: Jobs add-on
  2NC.1 >1AC.2: Emissions move abroad
  1AR.1: Emissions stay home
  2NR.1 >2AC.1: No jobs
  2AR.1:
  """

fn with_tool(scene: fn()) {
  scenarios.run(main, autostart: false, files: [("round", round), ("bad", "order: ld\nx")], scene)
}

test "the report says what each side dropped, and where" with scenarios {
  expected = """
    Order: 1AC 1NC 2AC 2NC 1NR 1AR 2NR 2AR
    No notes, so taken as silent: 1NR

    Dropped by aff: 2
      in 2AC
        1NC.1  The models are wrong
      in 1AR
        2NC.1  Emissions move abroad

    Dropped by neg: 3
      in 1NC
        1AC.2  The plan cuts emissions
            answered later by 2NC.1
      in 2NC/1NR
        2AC.1  Jobs add-on
      in 2NR
        1AR.1  Emissions stay home
            first made after neg's last chance for a new response

    Disallowed: 1
      2NR.1  No jobs
          disallowed: new response to 2AC.1 in a final speech

    Covered: 1
      1AC.1  Warming is real
          covered by 1NC.1

    No speech left to answer: 1
      2AR.1

    """
  with_tool(() => {
    expect run_command("round") == CommandResult { stdout: expected }
    expect run_command("", input: round) == CommandResult { stdout: expected }
    expect run_command("-", input: round) == CommandResult { stdout: expected }
  })
}

test "a grouped answer covers its group, and not the point between" {
  output = report_on("order: ld\n1AC.1:\n1AC.2:\n1AC.3:\n1AC.4:\n1NC.1 >1AC.1-2,1AC.4:")
  expect output.contains("Dropped by neg: 1\n  in 1NC\n    1AC.3\n\n")
  expect output.contains("""
    Covered: 3
      1AC.1
          covered by 1NC.1 (grouped)
      1AC.2
          covered by 1NC.1 (grouped)
      1AC.4
          covered by 1NC.1 (grouped)

    """)
}

test "a group doesn't cover a neighbor that defends the same point" {
  output = report_on("""
    order: policy
    1AC.1: Warming is real
    1NC.1 >1AC.1: The models are wrong
    1NC.2 >1AC.1: We can adapt
    1NC.3 >1AC.1: It's too late
    2AC.1 ^1AC.1 >1NC.1: The models have held up
    2AC.2 ^1AC.1 >1NC.2: The poor can't adapt
    2AC.3 ^1AC.1 >1NC.3: There's still time
    2NC.1 >2AC.1-2: Group their first two
    """)
  expect output.contains("""
    Dropped by neg: 1
      in 2NC/1NR
        2AC.3  There's still time
            repeats 1AC.1

    """)
}

test "a group doesn't cover a neighbor by the old answer that it carries" {
  output = report_on("""
    order: policy
    1AC.1: A carbon tax cuts emissions
    1NC.1 >1AC.1: Industry moves abroad
    2AC.1 ^1AC.1: It worked in Sweden
    2AC.2 ^1AC.1: It worked in Canada
    2AC.3 ^1AC.1: It worked in Britain
    2NC.1 ^1NC.1 >2AC.1-2: Both lost their factories
    """)
  expect output == """
    Order: 1AC 1NC 2AC 2NC 1NR 1AR 2NR 2AR
    No notes, so taken as silent: 1NR 1AR 2NR 2AR

    Dropped by aff: 2
      in 2AC
        1NC.1  Industry moves abroad
      in 1AR
        2NC.1  Both lost their factories
            repeats 1NC.1

    Dropped by neg: 1
      in 2NC/1NR
        2AC.3  It worked in Britain
            repeats 1AC.1

    Disallowed: 0

    Covered: 3
      1AC.1  A carbon tax cuts emissions
          covered by 1NC.1
      2AC.1  It worked in Sweden
          repeats 1AC.1
          covered by 2NC.1 (grouped)
      2AC.2  It worked in Canada
          repeats 1AC.1
          covered by 2NC.1 (grouped)

    No speech left to answer: 0

    """
}

test "a note that a group left out isn't called grouped, though an old answer covers it" {
  output = report_on("""
    order: policy
    1AC.1: Emissions
    1AC.2: Rebates
    1AC.3: Clean air
    1NC.1 >1AC.1-3: Industry moves abroad
    2AC.1 ^1AC.1: Extend emissions
    2AC.2 ^1AC.2: Extend rebates
    2AC.3 ^1AC.3: Extend clean air
    2NC.1 ^1NC.1 >2AC.1-2: It still moves abroad
    """)
  expect output == """
    Order: 1AC 1NC 2AC 2NC 1NR 1AR 2NR 2AR
    No notes, so taken as silent: 1NR 1AR 2NR 2AR

    Dropped by aff: 2
      in 2AC
        1NC.1  Industry moves abroad
      in 1AR
        2NC.1  It still moves abroad
            repeats 1NC.1

    Dropped by neg: 0

    Disallowed: 0

    Covered: 6
      1AC.1  Emissions
          covered by 1NC.1 (grouped)
      1AC.2  Rebates
          covered by 1NC.1 (grouped)
      1AC.3  Clean air
          covered by 1NC.1 (grouped)
      2AC.1  Extend emissions
          repeats 1AC.1
          covered by 2NC.1 (grouped)
      2AC.2  Extend rebates
          repeats 1AC.2
          covered by 2NC.1 (grouped)
      2AC.3  Extend clean air
          repeats 1AC.3
          covered by 2NC.1

    No speech left to answer: 0

    """
}

test "a group in a final speech doesn't cover a neighbor either" {
  output = report_on("""
    order: ld
    1AC.1: A carbon tax cuts emissions
    1NC.1 >1AC.1: Industry moves abroad
    1AR.1 ^1AC.1: It worked in Sweden
    1AR.2 ^1AC.1: It worked in Canada
    1AR.3 ^1AC.1: It worked in Britain
    2NR.1 ^1NC.1 >1AR.1-2: Both lost their factories
    """)
  expect output == """
    Order: 1AC 1NC 1AR 2NR 2AR
    No notes, so taken as silent: 2AR

    Dropped by aff: 2
      in 1AR
        1NC.1  Industry moves abroad
      in 2AR
        2NR.1  Both lost their factories
            repeats 1NC.1

    Dropped by neg: 1
      in 2NR
        1AR.3  It worked in Britain
            repeats 1AC.1

    Disallowed: 0

    Covered: 3
      1AC.1  A carbon tax cuts emissions
          covered by 1NC.1
      1AR.1  It worked in Sweden
          repeats 1AC.1
          covered by 2NR.1 (grouped)
      1AR.2  It worked in Canada
          repeats 1AC.1
          covered by 2NR.1 (grouped)

    No speech left to answer: 0

    """
}

test "repeating an old answer doesn't cover the extension that answered it" {
  output = report_on("""
    order: policy
    1AC.1: A carbon tax cuts emissions
    1NC.1 >1AC.1: Industry moves abroad
    2AC.1 ^1AC.1 >1NC.1: A border fee stops that
    2NC.1 ^1NC.1: Industry moves abroad
    """)
  expect output == """
    Order: 1AC 1NC 2AC 2NC 1NR 1AR 2NR 2AR
    No notes, so taken as silent: 1NR 1AR 2NR 2AR

    Dropped by aff: 1
      in 1AR
        2NC.1  Industry moves abroad
            repeats 1NC.1

    Dropped by neg: 1
      in 2NC/1NR
        2AC.1  A border fee stops that
            repeats 1AC.1
            answered only in part by 2NC.1
            left unanswered: 2AC.1

    Disallowed: 0

    Covered: 2
      1AC.1  A carbon tax cuts emissions
          covered by 1NC.1
      1NC.1  Industry moves abroad
          covered by 2AC.1

    No speech left to answer: 0

    """
}

test "an old answer that's repeated once more is no late answer to the new point" {
  output = report_on("""
    order: policy
    1AC.1: A carbon tax cuts emissions
    1NC.1 >1AC.1: Industry moves abroad
    2AC.1 ^1AC.1 >1NC.1: A border fee stops that
    2NC.1 ^1NC.1: Industry moves abroad
    1AR.1 ^2AC.1 >2NC.1: They dropped the border fee
    2NR.1 ^2NC.1 >1AR.1: The fee is illegal
    2AR.1 ^1AR.1: Extend the border fee
    """)
  expect output == """
    Order: 1AC 1NC 2AC 2NC 1NR 1AR 2NR 2AR
    No notes, so taken as silent: 1NR

    Dropped by aff: 0

    Dropped by neg: 2
      in 2NC/1NR
        2AC.1  A border fee stops that
            repeats 1AC.1
            answered only in part by 2NC.1
            left unanswered: 2AC.1
      in 2NR
        1AR.1  They dropped the border fee
            repeats 2AC.1
            answered only in part by 2NR.1
            left unanswered: 2AC.1

    Disallowed: 1
      2NR.1  The fee is illegal
          repeats 2NC.1
          disallowed: new response to 1AR.1 in a final speech
          covered by 2AR.1

    Covered: 4
      1AC.1  A carbon tax cuts emissions
          covered by 1NC.1
      1NC.1  Industry moves abroad
          covered by 2AC.1
      2NC.1  Industry moves abroad
          repeats 1NC.1
          covered by 1AR.1
      2NR.1  The fee is illegal
          repeats 2NC.1
          disallowed: new response to 1AR.1 in a final speech
          covered by 2AR.1

    No speech left to answer: 1
      2AR.1  Extend the border fee
          repeats 1AR.1

    """
}

test "a new point that's answered in time can be argued to the end" {
  output = report_on("""
    order: policy
    1AC.1: A carbon tax cuts emissions
    1NC.1 >1AC.1: Industry moves abroad
    2AC.1 ^1AC.1 >1NC.1: A border fee stops that
    1NR.1 ^1NC.1 >2AC.1: The fee is illegal
    1AR.1 ^2AC.1 >1NR.1: Trade law has an exception
    2NR.1 ^1NR.1: The fee is illegal
    2AR.1 ^1AR.1 >2NR.1: The exception applies
    """)
  expect output == """
    Order: 1AC 1NC 2AC 2NC 1NR 1AR 2NR 2AR
    No notes, so taken as silent: 2NC

    Dropped by aff: 0

    Dropped by neg: 0

    Disallowed: 0

    Covered: 6
      1AC.1  A carbon tax cuts emissions
          covered by 1NC.1
      1NC.1  Industry moves abroad
          covered by 2AC.1
      2AC.1  A border fee stops that
          repeats 1AC.1
          covered by 1NR.1
      1NR.1  The fee is illegal
          repeats 1NC.1
          covered by 1AR.1
      1AR.1  Trade law has an exception
          repeats 2AC.1
          covered by 2NR.1
      2NR.1  The fee is illegal
          repeats 1NR.1
          covered by 2AR.1

    No speech left to answer: 1
      2AR.1  The exception applies
          repeats 1AR.1

    """
}

test "a new point needs an answer of its own, even where the old one is answered again" {
  output = report_on("""
    order: policy
    1AC.1: A carbon tax cuts emissions
    1NC.1 >1AC.1: Industry moves abroad
    2AC.1 ^1AC.1: Extend emissions
    2AC.2 >1NC.1: A border fee stops that
    2AC.3 ^1AC.1 >1NC.1: Few firms can move
    2NC.1 ^1NC.1 >2AC.2: The fee is illegal
    1AR.1 >1NC.1: Wages matter more than taxes
    """)
  expect output == """
    Order: 1AC 1NC 2AC 2NC 1NR 1AR 2NR 2AR
    No notes, so taken as silent: 1NR 2NR 2AR

    Dropped by aff: 1
      in 1AR
        2NC.1  The fee is illegal
            repeats 1NC.1
            answered only in part by 1AR.1
            left unanswered: 2NC.1

    Dropped by neg: 2
      in 2NC/1NR
        2AC.3  Few firms can move
            repeats 1AC.1
            answered only in part by 2NC.1
            left unanswered: 2AC.3
      in 2NR
        1AR.1  Wages matter more than taxes
            first made after neg's last chance for a new response

    Disallowed: 0

    Covered: 4
      1AC.1  A carbon tax cuts emissions
          covered by 1NC.1
      1NC.1  Industry moves abroad
          covered by 2AC.2, 2AC.3
      2AC.1  Extend emissions
          repeats 1AC.1
          covered by 2NC.1
      2AC.2  A border fee stops that
          covered by 2NC.1

    No speech left to answer: 0

    """
}

test "a final speech may share out its old answers to one note" {
  output = report_on("""
    order: ld
    1NC.1: Growth is high
    1NC.2: The tax kills growth
    1AR.1 >1NC.1: A recession is coming
    1AR.2 >1NC.2: Green jobs grow
    2NR.1 ^1NC.1-2: Extend the economy
    2AR.1 ^1AR.1 >2NR.1: Extend the recession
    2AR.2 ^1AR.2 >2NR.1: Extend green jobs
    2AR.3 >2NR.1: Growth is bad anyway
    """)
  expect output == """
    Order: 1AC 1NC 1AR 2NR 2AR
    No notes, so taken as silent: 1AC

    Dropped by aff: 0

    Dropped by neg: 2
      in 2NR
        1AR.1  A recession is coming
            first made after neg's last chance for a new response
        1AR.2  Green jobs grow
            first made after neg's last chance for a new response

    Disallowed: 1
      2AR.3  Growth is bad anyway
          disallowed: new response to 2NR.1 in a final speech

    Covered: 3
      1NC.1  Growth is high
          covered by 1AR.1
      1NC.2  The tax kills growth
          covered by 1AR.2
      2NR.1  Extend the economy
          repeats 1NC.1, 1NC.2
          covered by 2AR.1, 2AR.2

    No speech left to answer: 2
      2AR.1  Extend the recession
          repeats 1AR.1
      2AR.2  Extend green jobs
          repeats 1AR.2

    """
}

test "a final speech is flagged if it carries answers to only some of a note's points" {
  output = report_on("""
    order: ld
    1NC.1: Growth is high
    1NC.2: The tax kills growth
    1AR.1 >1NC.1: A recession is coming
    2NR.1 ^1NC.1-2: Extend the economy
    2AR.1 ^1AR.1 >2NR.1: A recession is coming, and green jobs grow
    """)
  expect output == """
    Order: 1AC 1NC 1AR 2NR 2AR
    No notes, so taken as silent: 1AC

    Dropped by aff: 2
      in 1AR
        1NC.2  The tax kills growth
      in 2AR
        2NR.1  Extend the economy
            repeats 1NC.1, 1NC.2
            answered only in part by 2AR.1
            left unanswered: 1NC.2

    Dropped by neg: 1
      in 2NR
        1AR.1  A recession is coming
            first made after neg's last chance for a new response

    Disallowed: 1
      2AR.1  A recession is coming, and green jobs grow
          repeats 1AR.1
          disallowed: new response to 2NR.1 in a final speech

    Covered: 1
      1NC.1  Growth is high
          covered by 1AR.1

    No speech left to answer: 1
      2AR.1  A recession is coming, and green jobs grow
          repeats 1AR.1
          disallowed: new response to 2NR.1 in a final speech

    """
}

test "a final speech may share out the answers to a note with the speech before it in its turn" {
  output = report_on("""
    order: PM=gov LO=opp MG=gov MO=opp LOR=opp PMR=gov
    PM.1: Buses cut traffic
    PM.2: Buses help the poor
    LO.1 >PM.1: Drivers won't switch
    MG.1 ^PM.1: Extend traffic
    MG.2 ^PM.1-2: Extend the whole case
    MO.1 >PM.2: Fares are already low
    LOR.1 ^LO.1 >MG.1-2: Drivers still won't switch
    """)
  expect output == """
    Order: PM LO MG MO LOR PMR
    No notes, so taken as silent: PMR

    Dropped by gov: 3
      in MG
        LO.1  Drivers won't switch
      in PMR
        MO.1  Fares are already low
            first made after gov's last chance for a new response
        LOR.1  Drivers still won't switch
            repeats LO.1

    Dropped by opp: 1
      in LO
        PM.2  Buses help the poor
            answered later by MO.1

    Disallowed: 0

    Covered: 3
      PM.1  Buses cut traffic
          covered by LO.1
      MG.1  Extend traffic
          repeats PM.1
          covered by LOR.1 (grouped)
      MG.2  Extend the whole case
          repeats PM.1, PM.2
          covered by MO.1, LOR.1 (grouped)

    No speech left to answer: 0

    """
}

test "a link that helps to cover a note isn't flagged" {
  output = report_on("""
    order: A1=a N1=n A2=a N2=n N3=n
    A1.1:
    A1.2:
    N1.1 >A1.1:
    A2.1 ^A1.1:
    A2.2 ^A1.1-2:
    N2.1 >A1.2:
    N3.1 ^N1.1 >A2.1-2:
    """)
  expect output.contains("Disallowed: 0\n")
  expect output.contains(
    "  A2.2\n      repeats A1.1, A1.2\n      covered by N2.1, N3.1 (grouped)\n"
  )
}

test "a note that a flagged link names isn't left out, so a carried answer counts in part" {
  output = report_on("""
    order: A1=a N1=n A2=a N2=n N3=n
    A1.1:
    A1.2:
    N1.1 >A1.1:
    A2.1 ^A1.1:
    A2.2 ^A1.1-2:
    N3.1 ^N1.1 >A2.1-2:
    """)
  expect output.contains("disallowed: new response to A2.2 in a final speech\n")
  expect output.contains("answered only in part by N3.1\n        left unanswered: A1.2\n")
}

test "a final link is flagged if only the rest of its turn answers the target, or an earlier turn" {
  start = "order: A1=a N1=n A2=a N2=n N3=n\nA1.1:\nA1.2:\nN1.1 >A1.1:\nA2.1 ^A1.1-2:"
  notes = each("N2.1 >A2.1:\nN3.1 >A2.1:", "N1.2 >A1.2:\nN3.1 ^N1.1 >A2.1:")
  expect report_on("{start}\n{notes}").contains("new response to A2.1 in a final speech\n")
}

test "a repeat that's answered in part shows what was left" {
  output = report_on("order: policy\n1AC.1:\n1AC.2:\n2AC.1 ^1AC.1,1AC.2: both\n1NR.1 >1AC.1:")
  expect output.contains("""
      in 2NC/1NR
        2AC.1  both
            repeats 1AC.1, 1AC.2
            answered only in part by 1NR.1
            left unanswered: 1AC.2

    """)
}

test "a later answer is only shown if it's to a point that was left unanswered" {
  output = report_on("""
    order: policy
    1AC.1: A carbon tax cuts emissions
    1AC.2: Its revenue funds rebates
    2AC.1 ^1AC.1-2: Extend both
    2NC.1 >1AC.1: Industry moves abroad
    2NR.1 ^2NC.1: Industry still moves abroad
    """)
  expect output.contains("""
        2AC.1  Extend both
            repeats 1AC.1, 1AC.2
            answered only in part by 2NC.1
            left unanswered: 1AC.2

    Disallowed: 0
    """)
}

test "only the point that came too late is excused" {
  output = report_on("order: A1=a N1=n A2=a A3=a N2=n\nA1.1:\nA2.1:\nA3.1 ^A1.1 A2.1: both")
  expect output.contains("""
        A2.1
            first made after n's last chance for a new response
        A3.1  both
            repeats A1.1, A2.1
            first made after n's last chance for a new response: A2.1

    """)
}

fn ballot_on(flow: Str) -> Text { report_on(flow, as_ballot: true) }

test "the ballot lists each dropped point once, under the note that first made it" {
  output = ballot_on("""
    order: policy
    1AC.1: Warming is real
    1AC.2: Warming causes extinction
    1NC.1 >1AC.2: Adaptation checks
    1NC.2: A tax is not a regulation
    2AC.1 ^1AC.2 >1NC.1: Too fast to adapt
    2AC.2 >1NC.2: We meet
    2NC.1: States counterplan
    1AR.1 ^2AC.1: Extend too fast to adapt
    2NR.1 ^2NC.1: Extend the counterplan
    2NR.2: The plan is also unpopular
    2AR.1 ^1AR.1: Extinction outweighs
    """)
  expect output == """
    Order: 1AC 1NC 2AC 2NC 1NR 1AR 2NR 2AR
    No notes, so taken as silent: 1NR

    Stands for aff: 2
      1AC.2  Warming causes extinction
          dropped in 2NC/1NR, 2NR
          extended by 2AC.1, 1AR.1, 2AR.1
          answered earlier by 1NC.1
      2AC.1  Too fast to adapt
          dropped in 2NC/1NR, 2NR
          extended by 1AR.1, 2AR.1

    Stands for neg: 1
      2NC.1  States counterplan
          dropped in 1AR, 2AR
          extended by 2NR.1

    Let go by aff: 2
      1AC.1  Warming is real
          dropped in 1NC
          let go in 2AC
      2AC.2  We meet
          dropped in 2NC/1NR
          let go in 1AR

    Let go by neg: 0

    Too late to answer: 1
      2NR.2  The plan is also unpopular
          dropped in 2AR

    """
}

test "a disallowed response isn't on the ballot, and the point that it missed may be too late"
    with scenarios {
  flow = """
    order: ld
    1AC.1: A carbon tax cuts emissions
    1AC.2: Cleaner air saves lives
    1NC.1 >1AC.1: Industry moves abroad
    1AR.1 >1NC.1: A border fee stops that
    1AR.2 ^1AC.2: Extend clean air
    2NR.1 >1AR.2: The air study is flawed
    2AR.1 ^1AR.1-2: The fee and clean air
    """
  expected = """
    Order: 1AC 1NC 1AR 2NR 2AR

    Stands for aff: 1
      1AC.2  Cleaner air saves lives
          dropped in 1NC, 2NR
          extended by 1AR.2, 2AR.1

    Stands for neg: 0

    Let go by aff: 0

    Let go by neg: 0

    Too late to answer: 1
      1AR.1  A border fee stops that
          dropped in 2NR
          extended by 2AR.1

    """
  with_tool(() => {
    expect run_command("--ballot", input: flow) == CommandResult { stdout: expected }
    write_file("ld", flow)
    expect run_command("--ballot ld") == CommandResult { stdout: expected }
  })
}

test "a point that's brought back is still let go" {
  output = ballot_on("""
    order: policy
    1AC.1: The grid is fragile
    1NC.1: The tax kills growth
    1NC.2: The tax costs the election
    2AC.1 >1NC.1: Green jobs
    1NR.1 ^1NC.2: Extend the election
    1AR.1 ^1AC.1: Back to the grid
    2NR.1 ^1NC.1: Back to growth
    2NR.2 ^1NR.1: The election decides it
    2AR.1 ^1AR.1: The grid
    """)
  expect output == """
    Order: 1AC 1NC 2AC 2NC 1NR 1AR 2NR 2AR
    No notes, so taken as silent: 2NC

    Stands for aff: 0

    Stands for neg: 1
      1NC.2  The tax costs the election
          dropped in 2AC, 1AR, 2AR
          extended by 1NR.1, 2NR.2

    Let go by aff: 2
      1AC.1  The grid is fragile
          dropped in 1NC, 2NR
          extended by 1AR.1, 2AR.1
          let go in 2AC
      2AC.1  Green jobs
          dropped in 2NC/1NR
          let go in 1AR

    Let go by neg: 1
      1NC.1  The tax kills growth
          dropped in 2AR
          extended by 2NR.1
          answered earlier by 2AC.1
          let go in 2NC/1NR

    Too late to answer: 0

    """
}

test "a point that's answered for one of its extensions isn't on the ballot" {
  output = ballot_on("""
    order: policy
    1AC.1: A carbon tax cuts emissions
    1NC.1 >1AC.1: Industry moves abroad
    1NC.2 >1AC.1: Demand doesn't fall
    2AC.1 ^1AC.1 >1NC.1: A border fee stops that
    2AC.2 ^1AC.1 >1NC.2: It fell in Sweden
    2NC.1 >2AC.1: The fee is illegal
    1AR.1 ^2AC.2: Extend Sweden
    2NR.1 ^2NC.1: The fee is illegal
    2AR.1 ^1AR.1: Sweden
    """)
  expect output == """
    Order: 1AC 1NC 2AC 2NC 1NR 1AR 2NR 2AR
    No notes, so taken as silent: 1NR

    Stands for aff: 1
      2AC.2  It fell in Sweden
          dropped in 2NC/1NR, 2NR
          extended by 1AR.1, 2AR.1

    Stands for neg: 1
      2NC.1  The fee is illegal
          dropped in 1AR, 2AR
          extended by 2NR.1

    Let go by aff: 0

    Let go by neg: 0

    Too late to answer: 0

    """
}

test "a point stands though it's answered later" {
  output = ballot_on("""
    order: policy
    1NC.1: Decline causes war
    2NC.1 ^1NC.1: They dropped the impact
    1AR.1 >2NC.1: 2008 disproves it
    2NR.1 ^2NC.1 >1AR.1: 2008 is no test
    2AR.1 >2NR.1: Trade keeps the peace
    """)
  expect output == """
    Order: 1AC 1NC 2AC 2NC 1NR 1AR 2NR 2AR
    No notes, so taken as silent: 1AC 2AC 1NR

    Stands for aff: 0

    Stands for neg: 1
      1NC.1  Decline causes war
          dropped in 2AC, 2AR
          extended by 2NC.1, 2NR.1
          answered later by 1AR.1

    Let go by aff: 0

    Let go by neg: 0

    Too late to answer: 1
      1AR.1  2008 disproves it
          dropped in 2NR
          let go in 2AR

    """
}

test "a point has to be kept in the final speech itself" {
  output = ballot_on("""
    order: PM=gov LO=opp MG=gov MO=opp LOR=opp PMR=gov
    LO.1: It costs too much
    LO.2: It harms the poor
    LO.3: It can't be enforced
    MO.1 ^LO.1: Extend cost
    LOR.1 ^LO.2: The poor matter most
    """)
  expect output == """
    Order: PM LO MG MO LOR PMR
    No notes, so taken as silent: PM MG PMR

    Stands for gov: 0

    Stands for opp: 1
      LO.2  It harms the poor
          dropped in MG, PMR
          extended by LOR.1

    Let go by gov: 0

    Let go by opp: 2
      LO.1  It costs too much
          dropped in MG, PMR
          extended by MO.1
          let go in LOR
      LO.3  It can't be enforced
          dropped in MG
          let go in MO/LOR

    Too late to answer: 0

    """
}

test "the ballot has the report's errors and exit codes, and is in the help" with scenarios {
  with_tool(() => {
    write_file(
      "broken",
      "order: ld\n1AC.1: A carbon tax cuts emissions\n1AR.1 ^1AC.2: Extend clean air\n",
    )
    expect run_command("--ballot broken") == CommandResult {
      exit_code: 1,
      stderr: "broken:3: 1AC.2 is missing: no note has that code\n",
    }

    for file in ["bad", "missing"] { expect run_command("--ballot {file}") == run_command(file) }
    expect run_command("--help").stdout.contains("--ballot")
  })
}

// Runs the tool with --through, on a file and on standard input.
fn expect_through(speech: Str, flow: Str, expected: Str) {
  with_tool(() => {
    write_file("round.flow", flow)
    expect run_command("--through {speech} round.flow") == CommandResult { stdout: expected }
    expect run_command("--through {speech}", input: flow) == CommandResult { stdout: expected }
  })
}

test "a flow that stops after the 2AC has the 2AC still to answer" with scenarios {
  flow = """
    order: policy
    1AC.1: A carbon tax cuts emissions
    1AC.2: Warming causes extinction
    1AC.3: The grid is fragile
    1NC.1 >1AC.1-2: Industry just moves abroad
    1NC.2: The tax kills growth
    2AC.1 ^1AC.1 >1NC.1: A border fee stops the flight
    2AC.2 ^1AC.3: Extend the grid
    """
  expected = """
    Order: 1AC 1NC 2AC 2NC 1NR 1AR 2NR 2AR
    Through: 2AC

    Dropped by aff: 1
      in 2AC
        1NC.2  The tax kills growth

    Dropped by neg: 1
      in 1NC
        1AC.3  The grid is fragile

    Disallowed: 0

    Covered: 3
      1AC.1  A carbon tax cuts emissions
          covered by 1NC.1 (grouped)
      1AC.2  Warming causes extinction
          covered by 1NC.1 (grouped)
      1NC.1  Industry just moves abroad
          covered by 2AC.1

    Still to answer: 2
      2AC.1  A border fee stops the flight
          repeats 1AC.1
      2AC.2  Extend the grid
          repeats 1AC.3

    No speech left to answer: 0

    """
  expect_through("2AC", flow, expected)
}

test "later speeches are left out, and the speech's name ignores case" with scenarios {
  flow = """
    order: policy
    1AC.1: A carbon tax cuts emissions
    1AC.2: Warming causes extinction
    1AC.3: The grid is fragile
    1NC.1 >1AC.1-2: Industry just moves abroad
    1NC.2: The tax kills growth
    2AC.1 ^1AC.1 >1NC.1: A border fee stops the flight
    2AC.2 ^1AC.3: Extend the grid
    2NC.1 >2AC.1: The WTO strikes the fee
    1NR.1 ^1NC.2: Extend growth
    1AR.1 >1NC.2: Green jobs make up for it
    2NR.1 >2AC.2: The grid is resilient
    """
  expected = """
    Order: 1AC 1NC 2AC 2NC 1NR 1AR 2NR 2AR
    Through: 1NR

    Dropped by aff: 1
      in 2AC
        1NC.2  The tax kills growth

    Dropped by neg: 2
      in 1NC
        1AC.3  The grid is fragile
      in 2NC/1NR
        2AC.2  Extend the grid
            repeats 1AC.3

    Disallowed: 0

    Covered: 4
      1AC.1  A carbon tax cuts emissions
          covered by 1NC.1 (grouped)
      1AC.2  Warming causes extinction
          covered by 1NC.1 (grouped)
      1NC.1  Industry just moves abroad
          covered by 2AC.1
      2AC.1  A border fee stops the flight
          repeats 1AC.1
          covered by 2NC.1

    Still to answer: 2
      2NC.1  The WTO strikes the fee
      1NR.1  Extend growth
          repeats 1NC.2

    No speech left to answer: 0

    """
  expect_through("1nr", flow, expected)
}

const finished_round = """
  order: ld
  1AC.1: A carbon tax cuts emissions
  1AC.2: Cleaner air saves lives
  1NC.1 >1AC.1: Industry just moves abroad
  1AR.1 ^1AC.1 >1NC.1: A border fee stops the flight
  1AR.2 ^1AC.2: Extend clean air
  2NR.1 ^1NC.1 >1AR.1: Industry still moves abroad
  2NR.2 >1AR.2: The air study is flawed
  2NR.3 ^1NC.1 >1AR.2: The pollution moves abroad too
  2AR.1 ^1AR.1: The border fee answers that
  """

test "a note that's only a disallowed response isn't still to answer" with scenarios {
  expected = """
    Order: 1AC 1NC 1AR 2NR 2AR
    Through: 2NR

    Dropped by aff: 0

    Dropped by neg: 2
      in 1NC
        1AC.2  Cleaner air saves lives
      in 2NR
        1AR.2  Extend clean air
            repeats 1AC.2

    Disallowed: 2
      2NR.2  The air study is flawed
          disallowed: new response to 1AR.2 in a final speech
      2NR.3  The pollution moves abroad too
          repeats 1NC.1
          disallowed: new response to 1AR.2 in a final speech

    Covered: 3
      1AC.1  A carbon tax cuts emissions
          covered by 1NC.1
      1NC.1  Industry just moves abroad
          covered by 1AR.1
      1AR.1  A border fee stops the flight
          repeats 1AC.1
          covered by 2NR.1, 2NR.3

    Still to answer: 2
      2NR.1  Industry still moves abroad
          repeats 1NC.1
      2NR.3  The pollution moves abroad too
          repeats 1NC.1
          disallowed: new response to 1AR.2 in a final speech

    No speech left to answer: 0

    """
  expect_through("2NR", finished_round, expected)
}

test "through the last speech, nothing is still to answer" with scenarios {
  expected = """
    Order: 1AC 1NC 1AR 2NR 2AR
    Through: 2AR

    Dropped by aff: 0

    Dropped by neg: 2
      in 1NC
        1AC.2  Cleaner air saves lives
      in 2NR
        1AR.2  Extend clean air
            repeats 1AC.2

    Disallowed: 2
      2NR.2  The air study is flawed
          disallowed: new response to 1AR.2 in a final speech
      2NR.3  The pollution moves abroad too
          repeats 1NC.1
          disallowed: new response to 1AR.2 in a final speech
          covered by 2AR.1

    Covered: 5
      1AC.1  A carbon tax cuts emissions
          covered by 1NC.1
      1NC.1  Industry just moves abroad
          covered by 1AR.1
      1AR.1  A border fee stops the flight
          repeats 1AC.1
          covered by 2NR.1, 2NR.3
      2NR.1  Industry still moves abroad
          repeats 1NC.1
          covered by 2AR.1
      2NR.3  The pollution moves abroad too
          repeats 1NC.1
          disallowed: new response to 1AR.2 in a final speech
          covered by 2AR.1

    Still to answer: 0

    No speech left to answer: 1
      2AR.1  The border fee answers that
          repeats 1AR.1

    """
  expect_through("2AR", finished_round, expected)
}

test "only a speech that was given can be silent" with scenarios {
  flow = """
    order: PM=gov LO=opp MG=gov MO=opp LOR=opp PMR=gov
    PM.1: Voting should be compulsory
    MG.1 ^PM.1: Extend compulsory voting
    PMR.1 ^MG.1: Turnout decides the round
    """
  expected = """
    Order: PM LO MG MO LOR PMR
    Through: LO
    No notes, so taken as silent: LO

    Dropped by gov: 0

    Dropped by opp: 1
      in LO
        PM.1  Voting should be compulsory

    Disallowed: 0

    Covered: 0

    Still to answer: 0

    No speech left to answer: 0

    """
  expect_through("LO", flow, expected)
}

test "a group may name notes that are left out" with scenarios {
  flow = """
    order: ld
    group econ: 1NC.1-2
    1AC.1: A carbon tax cuts emissions
    1NC.1: Growth is high
    1NC.2: The tax kills growth
    1AR.1 >econ: Green jobs make up for it
    """
  expected = """
    Order: 1AC 1NC 1AR 2NR 2AR
    Through: 1AC

    Dropped by aff: 0

    Dropped by neg: 0

    Disallowed: 0

    Covered: 0

    Still to answer: 1
      1AC.1  A carbon tax cuts emissions

    No speech left to answer: 0

    """
  expect_through("1AC", flow, expected)
}

test "half of a turn drops nothing, since the other half may still answer" with scenarios {
  flow = """
    order: policy
    1AC.1: Warming is real
    1AC.2: The grid is fragile
    2AC.1: Jobs add-on
    2AC.2: Health add-on
    2AC.3 ^1AC.1-2: Extend the case
    2NC.1 >2AC.1: No jobs
    2NC.2 >1AC.1: The models are wrong
    1NR.1 >2AC.2: No health gain
    """
  expected = """
    Order: 1AC 1NC 2AC 2NC 1NR 1AR 2NR 2AR
    Through: 2NC
    No notes, so taken as silent: 1NC

    Dropped by aff: 0

    Dropped by neg: 2
      in 1NC
        1AC.1  Warming is real
            answered later by 2NC.2
        1AC.2  The grid is fragile

    Disallowed: 0

    Covered: 1
      2AC.1  Jobs add-on
          covered by 2NC.1

    Still to answer: 4
      2AC.2  Health add-on
      2AC.3  Extend the case
          repeats 1AC.1, 1AC.2
          answered only in part by 2NC.2
          left unanswered: 1AC.2
      2NC.1  No jobs
      2NC.2  The models are wrong

    No speech left to answer: 0

    """
  expect_through("2NC", flow, expected)
}

test "half of a turn shows what it has left of a note, going by what's been said" with scenarios {
  flow = """
    order: policy
    1AC.1: Emissions
    1AC.2: Rebates
    1NC.1 >1AC.1: Industry moves abroad
    2AC.1 ^1AC.1-2: Extend the case
    2AC.2 >1NC.1: A border fee stops that
    2NC.1 ^1NC.1: It still moves abroad
    1NR.1 >2AC.1: Rebates come too late
    """
  expected = """
    Order: 1AC 1NC 2AC 2NC 1NR 1AR 2NR 2AR
    Through: 2NC

    Dropped by aff: 0

    Dropped by neg: 1
      in 1NC
        1AC.2  Rebates

    Disallowed: 0

    Covered: 2
      1AC.1  Emissions
          covered by 1NC.1
      1NC.1  Industry moves abroad
          covered by 2AC.2

    Still to answer: 3
      2AC.1  Extend the case
          repeats 1AC.1, 1AC.2
          answered only in part by 2NC.1
          left unanswered: 1AC.2
      2AC.2  A border fee stops that
      2NC.1  It still moves abroad
          repeats 1NC.1

    No speech left to answer: 0

    """
  expect_through("2NC", flow, expected)
}

test "a note isn't still to answer if only its own side has a speech to come" {
  expect report_on("order: PM=gov LO=opp LOR=opp\nLO.1:", through: "LO")
    .ends_with("Still to answer: 0\n\nNo speech left to answer: 1\n  LO.1\n")
}

test "a speech that isn't in the order is a wrong option" with scenarios {
  with_tool(() => {
    for name in ["2AC", "", "1AC.1"] {
      expect run_command("--through={name}", input: finished_round) == CommandResult {
        exit_code: 2,
        stderr: "debateflow: --through: the order has no speech '{name}'\n",
      }
    }

    expect run_command("--help").stdout.contains("--through SPEECH")
  })
}

test "--through with --ballot is refused, whatever the speech and the flow" with scenarios {
  with_tool(() => {
    write_file("round.flow", finished_round)
    for rest in ["2AR round.flow", "1AC round.flow", "2AC round.flow", "2AR bad", "2AR missing"] {
      expect run_command("--ballot --through {rest}") == CommandResult {
        exit_code: 2,
        stderr: "debateflow: --ballot needs a finished round, so it can't go with --through (see --help)\n",
      }
    }
  })
}

test "a mistake is still an error if it's in a speech that's left out" with scenarios {
  with_tool(() => {
    for speech in ["1AC", "2AC"] {
      expect run_command("--through {speech}", input: "order: ld\n1AC.1:\n1NC.1 >1AC.2:")
        == CommandResult { exit_code: 1, stderr: "-:3: 1AC.2 is missing: no note has that code\n" }
    }
  })
}

test "a flow with mistakes gets a line for each, and no report" with scenarios {
  with_tool(() => {
    expect run_command("", input: "order: ld\n1AC.1 >1NC.1:\n1NC.1 >1AC.2:") == CommandResult {
      exit_code: 1,
      stderr: "-:2: 1AC.1 can't answer 1NC.1: it comes in a later speech\n"
        + "-:3: 1AC.2 is missing: no note has that code\n",
    }

    expect run_command("bad").stderr.starts_with("bad:2: expected codes")
    expect run_command("", input: concat(["order: ld\n1AC.1: caf", [0xe9]]))
      == CommandResult { exit_code: 1, stderr: "-:2: this line isn't UTF-8 text\n" }
  })
}

const econ_case = "order: ld\n1AC.1: The tax helps growth\ngroup econ: 1AC.1\n"

test "a link after the colon gets an error, behind an arrow, a bracket or a quote" with scenarios {
  with_tool(() => {
    for (text, quoted) in [
      ("-> econ no link", "-> econ"),
      ("=> econ", "=> econ"),
      ("- > econ", "> econ"),
      (`>"econ"`, `>"econ"`),
      (">(1AC.1)", ">(1AC.1)"),
      ("no link >(1AC.1)", ">(1AC.1)"),
      ("no link (> econ)", "(> econ)"),
      ("extend [^ econ]", "[^ econ]"),
      (">\u{200b}1AC.1 no link", ">1AC.1"),
      (">\u{2060}1AC.1 no link", ">1AC.1"),
    ] {
      expect run_command("", input: "{econ_case}1NC.1: {text}\n") == CommandResult {
        exit_code: 1,
        stderr: "-:4: '{quoted}' is in the note's text: links go before the colon\n",
      }
    }

    extended = "{econ_case}1AR.1 ^econ: extend\n2AR.1: extend (^ econ)\n"
    expect run_command("--ballot", input: extended) == CommandResult {
      exit_code: 1,
      stderr: "-:5: '(^ econ)' is in the note's text: links go before the colon\n",
    }
  })
}

test "a sign between a word and a group's name is text" with scenarios {
  notes = """
    1NC.1 >econ: warming > econ
    1NC.2: (warming) > "econ"
    1NC.3: tax->econ
    1NC.4: weigh it (warming > econ)
    """
  expect_through("1NC", econ_case + notes, """
    Order: 1AC 1NC 1AR 2NR 2AR
    Through: 1NC

    Dropped by aff: 0

    Dropped by neg: 0

    Disallowed: 0

    Covered: 1
      1AC.1  The tax helps growth
          covered by 1NC.1

    Still to answer: 4
      1NC.1  warming > econ
      1NC.2  (warming) > "econ"
      1NC.3  tax->econ
      1NC.4  weigh it (warming > econ)

    No speech left to answer: 0

    """)
}

test "a comment after the order is blamed, and not the order" with scenarios {
  with_tool(() => {
    expect run_command("", input: "order: ld # round 3\n1AC.1: Growth\n") == CommandResult {
      exit_code: 1,
      stderr: "-:1: can't read '#': the order is policy, ld, or a list like PM=gov LO=opp\n",
    }
  })
}

test "a missing file or a wrong option exits with 2" with scenarios {
  with_tool(() => {
    expect run_command("x")
      == CommandResult { exit_code: 2, stderr: "debateflow: \"x\": no such file or folder\n" }
    expect run_command("--fast").exit_code == 2
    expect run_command("--help").stdout.contains("order: policy")
  })
}

test "the whole report matches the model's" (seed: u64) {
  var rng = random.new(seed)
  made_up = model.make_round(edit rng)
  expect report_on(made_up.file(edit rng)) == made_up.report()
}

test "the model's rounds reach every kind of link and remark" {
  var rng = random.new(1), files = "", reports = ""
  for _ in 0..200 {
    made_up = model.make_round(edit rng)
    file = made_up.file(edit rng)
    expected = made_up.report()
    expect report_on(file) == expected
    files.add(file)
    reports.add(expected)
  }

  for words in [">g", "^G", "> s", ".9-10", ".0-", "\r\n"] { expect files.contains(words) }

  for words in ["(grouped)", "only in part", "answered later", "disallowed:", "last chance", "/S"] {
    expect reports.contains(words)
  }
}

test "the report through each speech matches the model's, and names no later note" (seed: u64) {
  var rng = random.new(seed)
  made_up = model.make_round(edit rng)
  file = made_up.file(edit rng)
  for speech in 0..made_up.speech_count() {
    output = report_on(file, through: "s{speech}")
    expect output == made_up.so_far(speech).report()
    for later in speech + 1..made_up.speech_count() { expect not output.contains("S{later}.") }
  }
}

test "through the last speech, it's the usual report with a line and an empty section" (seed: u64) {
  var rng = random.new(seed)
  made_up = model.make_round(edit rng)
  file = made_up.file(edit rng)
  last = "S{made_up.speech_count() - 1}"
  (order, some(rest)) = report_on(file).cut('\n') else panic("a report has several lines")
  sections = rest.replace("\nNo speech left", "\nStill to answer: 0\n\nNo speech left")
  expect report_on(file, through: last) == "{order}\nThrough: {last}\n{sections}"
}

test "the whole ballot matches the model's" (seed: u64) {
  var rng = random.new(seed)
  made_up = model.make_round(edit rng)
  expect ballot_on(made_up.file(edit rng)) == made_up.ballot()
}

test "the model's rounds reach every section and remark of the ballot" {
  var rng = random.new(1), ballots = ""
  for _ in 0..200 {
    made_up = model.make_round(edit rng)
    expected = made_up.ballot()
    expect ballot_on(made_up.file(edit rng)) == expected
    ballots.add(expected)
  }

  for heading in ["for pro", "for con", "by pro", "by con", "to answer"] {
    expect ballots.contains("{heading}: 2\n")
  }

  for words in ["extended by", "answered earlier", "answered later", "let go in", "/S"] {
    expect ballots.contains(words)
  }
}

fn errors_in(file: Str) -> List<Text> {
  _ = report_on(file) catch Mistakes(e) {
    return e.all.map(mistake => "{mistake.line}: {mistake.message}")
  }

  []
}

test "a stray link gets the model's error, on the right line" (seed: u64) {
  var rng = random.new(seed)
  (file, expected) = model.make_round(edit rng).file_with_stray_link(edit rng)
  expect errors_in(file) == expected
}

test "the model's stray links reach every kind of error, and some are sound" {
  var rng = random.new(1), errors = List<Text>()
  for _ in 0..200 {
    (file, expected) = model.make_round(edit rng).file_with_stray_link(edit rng)
    expect errors_in(file) == expected
    errors.push(expected.first() else "sound")
  }

  for words in ["missing", "later speech", "same speech", "same side", "other side", "sound"] {
    expect errors.any(error => error.contains(words))
  }
}

test "no link is lost in a note's text, however it's written" (seed: u64) {
  var rng = random.new(seed)
  (file, line) = model.make_round(edit rng).file_with_link_in_text(edit rng)
  errors = errors_in(file)
  expect errors.size == 1 and errors[0].starts_with("{line}: ")
  expect errors[0].ends_with("is in the note's text: links go before the colon")
}

// Unicode's line breaking algorithm requires a new line after each of these.
const line_breaks: List<Text> = ["\r", "\u{b}", "\u{c}", "\u{85}", "\u{2028}", "\u{2029}"]

test "no kind of line break turns a flow into a different one" (seed: u64) {
  var rng = random.new(seed)
  made_up = model.make_round(edit rng)
  var lines = made_up.lines(edit rng)
  at = rng.below(lines.size - 1)
  next = lines.remove(at + 1)
  is_between_words = not lines[at].is_empty() and not next.is_empty()
  lines[at] += line_breaks[rng.below(line_breaks.size)] + next
  if is_between_words {
    expect errors_in(lines.join("\n")).any(error => error.starts_with("{at + 1}: "))
  } else {
    expect report_on(lines.join("\n")) == made_up.report()
  }
}

test "a note's text can't control the terminal" {
  expect report_on("order: ld\n1AC.1: a\tb\u{1b}[2J").contains("1AC.1  a b\u{fffd}[2J\n")
  expect ballot_on("order: ld\n1AC.1: a\tb\u{1b}[2J").contains("1AC.1  a b\u{fffd}[2J\n")
}

test "damaged input gets a report or mistakes" (position: u16, new_byte: u8?) {
  var input = copy round.bytes
  index = Int(position) % input.size
  if new_byte is some(byte) { input[index] = byte } else { input.truncate(index) }
  expect tasks.isolated(limits: tasks.Limits { cpu: :total(1s), memory: 1 << 28 }, () => {
    output = report_on(input) catch Mistakes(mistakes) { return not mistakes.all.is_empty() }
    output.starts_with("Order: ")
  })
}

test "a reader that goes away ends the tool with 141" with scenarios {
  with_tool(() => {
    process = start_command("round")
    process.close_output()
    expect process.wait_for_exit(1m) == 141
  })
}

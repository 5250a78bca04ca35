// What --through prints.
import server/scenarios { CommandResult, run_command, write_file }
import ../main { expect_through, report_of, with_tool }

test "a flow that stops after the 2AC has the 2AC still to answer" with scenarios {
  flow = """
    order: policy
    1AC.1: A carbon tax cuts emissions
    1AC.2: Warming causes extinction
    1AC.3: The grid is fragile
    1NC.1 >1AC.1-2: Industry just moves abroad
    1NC.2: The tax kills growth
    2AC.1 ^1AC.1 >1NC.1: A border fee stops the flight
    2AC.2 ^1AC.3: Extend the grid
    """
  expected = """
    Order: 1AC 1NC 2AC 2NC 1NR 1AR 2NR 2AR
    Through: 2AC

    Dropped by aff: 1
      in 2AC
        1NC.2  The tax kills growth

    Dropped by neg: 1
      in 1NC
        1AC.3  The grid is fragile

    Disallowed: 0

    Covered: 3
      1AC.1  A carbon tax cuts emissions
          covered by 1NC.1 (grouped)
      1AC.2  Warming causes extinction
          covered by 1NC.1 (grouped)
      1NC.1  Industry just moves abroad
          covered by 2AC.1

    Still to answer: 2
      2AC.1  A border fee stops the flight
          repeats 1AC.1
      2AC.2  Extend the grid
          repeats 1AC.3

    No speech left to answer: 0

    """
  expect_through("2AC", flow, expected)
}

test "later speeches are left out, and the speech's name ignores case" with scenarios {
  flow = """
    order: policy
    1AC.1: A carbon tax cuts emissions
    1AC.2: Warming causes extinction
    1AC.3: The grid is fragile
    1NC.1 >1AC.1-2: Industry just moves abroad
    1NC.2: The tax kills growth
    2AC.1 ^1AC.1 >1NC.1: A border fee stops the flight
    2AC.2 ^1AC.3: Extend the grid
    2NC.1 >2AC.1: The WTO strikes the fee
    1NR.1 ^1NC.2: Extend growth
    1AR.1 >1NC.2: Green jobs make up for it
    2NR.1 >2AC.2: The grid is resilient
    """
  expected = """
    Order: 1AC 1NC 2AC 2NC 1NR 1AR 2NR 2AR
    Through: 1NR

    Dropped by aff: 1
      in 2AC
        1NC.2  The tax kills growth

    Dropped by neg: 2
      in 1NC
        1AC.3  The grid is fragile
      in 2NC/1NR
        2AC.2  Extend the grid
            repeats 1AC.3

    Disallowed: 0

    Covered: 4
      1AC.1  A carbon tax cuts emissions
          covered by 1NC.1 (grouped)
      1AC.2  Warming causes extinction
          covered by 1NC.1 (grouped)
      1NC.1  Industry just moves abroad
          covered by 2AC.1
      2AC.1  A border fee stops the flight
          repeats 1AC.1
          covered by 2NC.1

    Still to answer: 2
      2NC.1  The WTO strikes the fee
      1NR.1  Extend growth
          repeats 1NC.2

    No speech left to answer: 0

    """
  expect_through("1nr", flow, expected)
}

const finished_round = """
  order: ld
  1AC.1: A carbon tax cuts emissions
  1AC.2: Cleaner air saves lives
  1NC.1 >1AC.1: Industry just moves abroad
  1AR.1 ^1AC.1 >1NC.1: A border fee stops the flight
  1AR.2 ^1AC.2: Extend clean air
  2NR.1 ^1NC.1 >1AR.1: Industry still moves abroad
  2NR.2 >1AR.2: The air study is flawed
  2NR.3 ^1NC.1 >1AR.2: The pollution moves abroad too
  2AR.1 ^1AR.1: The border fee answers that
  """

test "a note that's only a disallowed response isn't still to answer" with scenarios {
  expected = """
    Order: 1AC 1NC 1AR 2NR 2AR
    Through: 2NR

    Dropped by aff: 0

    Dropped by neg: 2
      in 1NC
        1AC.2  Cleaner air saves lives
      in 2NR
        1AR.2  Extend clean air
            repeats 1AC.2

    Disallowed: 2
      2NR.2  The air study is flawed
          disallowed: new response to 1AR.2 in a final speech
      2NR.3  The pollution moves abroad too
          repeats 1NC.1
          disallowed: new response to 1AR.2 in a final speech

    Covered: 3
      1AC.1  A carbon tax cuts emissions
          covered by 1NC.1
      1NC.1  Industry just moves abroad
          covered by 1AR.1
      1AR.1  A border fee stops the flight
          repeats 1AC.1
          covered by 2NR.1, 2NR.3

    Still to answer: 2
      2NR.1  Industry still moves abroad
          repeats 1NC.1
      2NR.3  The pollution moves abroad too
          repeats 1NC.1
          disallowed: new response to 1AR.2 in a final speech

    No speech left to answer: 0

    """
  expect_through("2NR", finished_round, expected)
}

test "through the last speech, nothing is still to answer" with scenarios {
  expected = """
    Order: 1AC 1NC 1AR 2NR 2AR
    Through: 2AR

    Dropped by aff: 0

    Dropped by neg: 2
      in 1NC
        1AC.2  Cleaner air saves lives
      in 2NR
        1AR.2  Extend clean air
            repeats 1AC.2

    Disallowed: 2
      2NR.2  The air study is flawed
          disallowed: new response to 1AR.2 in a final speech
      2NR.3  The pollution moves abroad too
          repeats 1NC.1
          disallowed: new response to 1AR.2 in a final speech
          covered by 2AR.1

    Covered: 5
      1AC.1  A carbon tax cuts emissions
          covered by 1NC.1
      1NC.1  Industry just moves abroad
          covered by 1AR.1
      1AR.1  A border fee stops the flight
          repeats 1AC.1
          covered by 2NR.1, 2NR.3
      2NR.1  Industry still moves abroad
          repeats 1NC.1
          covered by 2AR.1
      2NR.3  The pollution moves abroad too
          repeats 1NC.1
          disallowed: new response to 1AR.2 in a final speech
          covered by 2AR.1

    Still to answer: 0

    No speech left to answer: 1
      2AR.1  The border fee answers that
          repeats 1AR.1

    """
  expect_through("2AR", finished_round, expected)
}

test "only a speech that was given can be silent" with scenarios {
  flow = """
    order: PM=gov LO=opp MG=gov MO=opp LOR=opp PMR=gov
    PM.1: Voting should be compulsory
    MG.1 ^PM.1: Extend compulsory voting
    PMR.1 ^MG.1: Turnout decides the round
    """
  expected = """
    Order: PM LO MG MO LOR PMR
    Through: LO
    No notes, so taken as silent: LO

    Dropped by gov: 0

    Dropped by opp: 1
      in LO
        PM.1  Voting should be compulsory

    Disallowed: 0

    Covered: 0

    Still to answer: 0

    No speech left to answer: 0

    """
  expect_through("LO", flow, expected)
}

test "a group may name notes that are left out" with scenarios {
  flow = """
    order: ld
    group econ: 1NC.1-2
    1AC.1: A carbon tax cuts emissions
    1NC.1: Growth is high
    1NC.2: The tax kills growth
    1AR.1 >econ: Green jobs make up for it
    """
  expected = """
    Order: 1AC 1NC 1AR 2NR 2AR
    Through: 1AC

    Dropped by aff: 0

    Dropped by neg: 0

    Disallowed: 0

    Covered: 0

    Still to answer: 1
      1AC.1  A carbon tax cuts emissions

    No speech left to answer: 0

    """
  expect_through("1AC", flow, expected)
}

test "half of a turn drops nothing, since the other half may still answer" with scenarios {
  flow = """
    order: policy
    1AC.1: Warming is real
    1AC.2: The grid is fragile
    2AC.1: Jobs add-on
    2AC.2: Health add-on
    2AC.3 ^1AC.1-2: Extend the case
    2NC.1 >2AC.1: No jobs
    2NC.2 >1AC.1: The models are wrong
    1NR.1 >2AC.2: No health gain
    """
  expected = """
    Order: 1AC 1NC 2AC 2NC 1NR 1AR 2NR 2AR
    Through: 2NC
    No notes, so taken as silent: 1NC

    Dropped by aff: 0

    Dropped by neg: 2
      in 1NC
        1AC.1  Warming is real
            answered later by 2NC.2
        1AC.2  The grid is fragile

    Disallowed: 0

    Covered: 1
      2AC.1  Jobs add-on
          covered by 2NC.1

    Still to answer: 4
      2AC.2  Health add-on
      2AC.3  Extend the case
          repeats 1AC.1, 1AC.2
          answered only in part by 2NC.2
          left unanswered: 1AC.2
      2NC.1  No jobs
      2NC.2  The models are wrong

    No speech left to answer: 0

    """
  expect_through("2NC", flow, expected)
}

test "half of a turn shows what it has left of a note, going by what's been said" with scenarios {
  flow = """
    order: policy
    1AC.1: Emissions
    1AC.2: Rebates
    1NC.1 >1AC.1: Industry moves abroad
    2AC.1 ^1AC.1-2: Extend the case
    2AC.2 >1NC.1: A border fee stops that
    2NC.1 ^1NC.1: It still moves abroad
    1NR.1 >2AC.1: Rebates come too late
    """
  expected = """
    Order: 1AC 1NC 2AC 2NC 1NR 1AR 2NR 2AR
    Through: 2NC

    Dropped by aff: 0

    Dropped by neg: 1
      in 1NC
        1AC.2  Rebates

    Disallowed: 0

    Covered: 2
      1AC.1  Emissions
          covered by 1NC.1
      1NC.1  Industry moves abroad
          covered by 2AC.2

    Still to answer: 3
      2AC.1  Extend the case
          repeats 1AC.1, 1AC.2
          answered only in part by 2NC.1
          left unanswered: 1AC.2
      2AC.2  A border fee stops that
      2NC.1  It still moves abroad
          repeats 1NC.1

    No speech left to answer: 0

    """
  expect_through("2NC", flow, expected)
}

test "a note isn't still to answer if only its own side has a speech to come" {
  expect report_of("order: PM=gov LO=opp LOR=opp\nLO.1:", through: "LO")
    .ends_with("Still to answer: 0\n\nNo speech left to answer: 1\n  LO.1\n")
}

test "a speech that isn't in the order is a wrong option" with scenarios {
  with_tool(() => {
    for name in ["2AC", "", "1AC.1"] {
      expect run_command("--through={name}", input: finished_round) == CommandResult {
        exit_code: 2,
        stderr: "debateflow: --through: the order has no speech '{name}'\n",
      }
    }

    expect run_command("--help").stdout.contains("--through SPEECH")
  })
}

test "--through with --ballot is refused, whatever the speech and the flow" with scenarios {
  with_tool(() => {
    write_file("round.flow", finished_round)
    for rest in ["2AR round.flow", "1AC round.flow", "2AC round.flow", "2AR bad", "2AR missing"] {
      expect run_command("--ballot --through {rest}") == CommandResult {
        exit_code: 2,
        stderr: "debateflow: --ballot needs a finished round, so it can't go with --through (see --help)\n",
      }
    }
  })
}

test "a mistake is still an error if it's in a speech that's left out" with scenarios {
  with_tool(() => {
    for speech in ["1AC", "2AC"] {
      expect run_command("--through {speech}", input: "order: ld\n1AC.1:\n1NC.1 >1AC.2:")
        == CommandResult { exit_code: 1, stderr: "-:3: 1AC.2 is missing: no note has that code\n" }
    }
  })
}

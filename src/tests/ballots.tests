// What --ballot prints.
import server/scenarios { CommandResult, run_command, write_file }
import ../main { ballot_of, with_tool }

test "the ballot lists each dropped point once, under the note that first made it" {
  output = ballot_of("""
    order: policy
    1AC.1: Warming is real
    1AC.2: Warming causes extinction
    1NC.1 >1AC.2: Adaptation checks
    1NC.2: A tax is not a regulation
    2AC.1 ^1AC.2 >1NC.1: Too fast to adapt
    2AC.2 >1NC.2: We meet
    2NC.1: States counterplan
    1AR.1 ^2AC.1: Extend too fast to adapt
    2NR.1 ^2NC.1: Extend the counterplan
    2NR.2: The plan is also unpopular
    2AR.1 ^1AR.1: Extinction outweighs
    """)
  expect output == """
    Order: 1AC 1NC 2AC 2NC 1NR 1AR 2NR 2AR
    No notes, so taken as silent: 1NR

    Stands for aff: 2
      1AC.2  Warming causes extinction
          dropped in 2NC/1NR, 2NR
          extended by 2AC.1, 1AR.1, 2AR.1
          answered earlier by 1NC.1
      2AC.1  Too fast to adapt
          dropped in 2NC/1NR, 2NR
          extended by 1AR.1, 2AR.1

    Stands for neg: 1
      2NC.1  States counterplan
          dropped in 1AR, 2AR
          extended by 2NR.1

    Let go by aff: 2
      1AC.1  Warming is real
          dropped in 1NC
          let go in 2AC
      2AC.2  We meet
          dropped in 2NC/1NR
          let go in 1AR

    Let go by neg: 0

    Too late to answer: 1
      2NR.2  The plan is also unpopular
          dropped in 2AR

    """
}

test "a disallowed response isn't on the ballot, and the point that it missed may be too late"
    with scenarios {
  flow = """
    order: ld
    1AC.1: A carbon tax cuts emissions
    1AC.2: Cleaner air saves lives
    1NC.1 >1AC.1: Industry moves abroad
    1AR.1 >1NC.1: A border fee stops that
    1AR.2 ^1AC.2: Extend clean air
    2NR.1 >1AR.2: The air study is flawed
    2AR.1 ^1AR.1-2: The fee and clean air
    """
  expected = """
    Order: 1AC 1NC 1AR 2NR 2AR

    Stands for aff: 1
      1AC.2  Cleaner air saves lives
          dropped in 1NC, 2NR
          extended by 1AR.2, 2AR.1

    Stands for neg: 0

    Let go by aff: 0

    Let go by neg: 0

    Too late to answer: 1
      1AR.1  A border fee stops that
          dropped in 2NR
          extended by 2AR.1

    """
  with_tool(() => {
    expect run_command("--ballot", input: flow) == CommandResult { stdout: expected }
    write_file("ld", flow)
    expect run_command("--ballot ld") == CommandResult { stdout: expected }
  })
}

test "a point that's brought back is still let go" {
  output = ballot_of("""
    order: policy
    1AC.1: The grid is fragile
    1NC.1: The tax kills growth
    1NC.2: The tax costs the election
    2AC.1 >1NC.1: Green jobs
    1NR.1 ^1NC.2: Extend the election
    1AR.1 ^1AC.1: Back to the grid
    2NR.1 ^1NC.1: Back to growth
    2NR.2 ^1NR.1: The election decides it
    2AR.1 ^1AR.1: The grid
    """)
  expect output == """
    Order: 1AC 1NC 2AC 2NC 1NR 1AR 2NR 2AR
    No notes, so taken as silent: 2NC

    Stands for aff: 0

    Stands for neg: 1
      1NC.2  The tax costs the election
          dropped in 2AC, 1AR, 2AR
          extended by 1NR.1, 2NR.2

    Let go by aff: 2
      1AC.1  The grid is fragile
          dropped in 1NC, 2NR
          extended by 1AR.1, 2AR.1
          let go in 2AC
      2AC.1  Green jobs
          dropped in 2NC/1NR
          let go in 1AR

    Let go by neg: 1
      1NC.1  The tax kills growth
          dropped in 2AR
          extended by 2NR.1
          answered earlier by 2AC.1
          let go in 2NC/1NR

    Too late to answer: 0

    """
}

test "a point that's answered for one of its extensions isn't on the ballot" {
  output = ballot_of("""
    order: policy
    1AC.1: A carbon tax cuts emissions
    1NC.1 >1AC.1: Industry moves abroad
    1NC.2 >1AC.1: Demand doesn't fall
    2AC.1 ^1AC.1 >1NC.1: A border fee stops that
    2AC.2 ^1AC.1 >1NC.2: It fell in Sweden
    2NC.1 >2AC.1: The fee is illegal
    1AR.1 ^2AC.2: Extend Sweden
    2NR.1 ^2NC.1: The fee is illegal
    2AR.1 ^1AR.1: Sweden
    """)
  expect output == """
    Order: 1AC 1NC 2AC 2NC 1NR 1AR 2NR 2AR
    No notes, so taken as silent: 1NR

    Stands for aff: 1
      2AC.2  It fell in Sweden
          dropped in 2NC/1NR, 2NR
          extended by 1AR.1, 2AR.1

    Stands for neg: 1
      2NC.1  The fee is illegal
          dropped in 1AR, 2AR
          extended by 2NR.1

    Let go by aff: 0

    Let go by neg: 0

    Too late to answer: 0

    """
}

test "a point stands though it's answered later" {
  output = ballot_of("""
    order: policy
    1NC.1: Decline causes war
    2NC.1 ^1NC.1: They dropped the impact
    1AR.1 >2NC.1: 2008 disproves it
    2NR.1 ^2NC.1 >1AR.1: 2008 is no test
    2AR.1 >2NR.1: Trade keeps the peace
    """)
  expect output == """
    Order: 1AC 1NC 2AC 2NC 1NR 1AR 2NR 2AR
    No notes, so taken as silent: 1AC 2AC 1NR

    Stands for aff: 0

    Stands for neg: 1
      1NC.1  Decline causes war
          dropped in 2AC, 2AR
          extended by 2NC.1, 2NR.1
          answered later by 1AR.1

    Let go by aff: 0

    Let go by neg: 0

    Too late to answer: 1
      1AR.1  2008 disproves it
          dropped in 2NR
          let go in 2AR

    """
}

test "a point has to be kept in the final speech itself" {
  output = ballot_of("""
    order: PM=gov LO=opp MG=gov MO=opp LOR=opp PMR=gov
    LO.1: It costs too much
    LO.2: It harms the poor
    LO.3: It can't be enforced
    MO.1 ^LO.1: Extend cost
    LOR.1 ^LO.2: The poor matter most
    """)
  expect output == """
    Order: PM LO MG MO LOR PMR
    No notes, so taken as silent: PM MG PMR

    Stands for gov: 0

    Stands for opp: 1
      LO.2  It harms the poor
          dropped in MG, PMR
          extended by LOR.1

    Let go by gov: 0

    Let go by opp: 2
      LO.1  It costs too much
          dropped in MG, PMR
          extended by MO.1
          let go in LOR
      LO.3  It can't be enforced
          dropped in MG
          let go in MO/LOR

    Too late to answer: 0

    """
}

test "the ballot has the report's errors and exit codes, and is in the help" with scenarios {
  with_tool(() => {
    write_file(
      "broken",
      "order: ld\n1AC.1: A carbon tax cuts emissions\n1AR.1 ^1AC.2: Extend clean air\n",
    )
    expect run_command("--ballot broken") == CommandResult {
      exit_code: 1,
      stderr: "broken:3: 1AC.2 is missing: no note has that code\n",
    }

    for file in ["bad", "missing"] { expect run_command("--ballot {file}") == run_command(file) }
    expect run_command("--help").stdout.contains("--ballot")
  })
}

test "the ballot takes the rest of an unfinished flow as silent" {
  output = ballot_of("""
    order: ld
    1AC.1: Cleaner air saves lives
    1NC.1: The tax hurts the poor
    1AR.1 ^1AC.1: Extend clean air
    """)
  expect output == """
    Order: 1AC 1NC 1AR 2NR 2AR
    No notes, so taken as silent: 2NR 2AR

    Stands for aff: 0

    Stands for neg: 0

    Let go by aff: 1
      1AC.1  Cleaner air saves lives
          dropped in 1NC, 2NR
          extended by 1AR.1
          let go in 2AR

    Let go by neg: 1
      1NC.1  The tax hurts the poor
          dropped in 1AR
          let go in 2NR

    Too late to answer: 0

    """
}

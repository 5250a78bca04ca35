// What the report says of a grouped answer, and of a neighbor that it leaves out.
import ../main { report_of }

test "a grouped answer covers its group, and not the point between" {
  output = report_of("order: ld\n1AC.1:\n1AC.2:\n1AC.3:\n1AC.4:\n1NC.1 >1AC.1-2,1AC.4:")
  expect output.contains("Dropped by neg: 1\n  in 1NC\n    1AC.3\n\n")
  expect output.contains("""
    Covered: 3
      1AC.1
          covered by 1NC.1 (grouped)
      1AC.2
          covered by 1NC.1 (grouped)
      1AC.4
          covered by 1NC.1 (grouped)

    """)
}

test "a group doesn't cover a neighbor that defends the same point" {
  output = report_of("""
    order: policy
    1AC.1: Warming is real
    1NC.1 >1AC.1: The models are wrong
    1NC.2 >1AC.1: We can adapt
    1NC.3 >1AC.1: It's too late
    2AC.1 ^1AC.1 >1NC.1: The models have held up
    2AC.2 ^1AC.1 >1NC.2: The poor can't adapt
    2AC.3 ^1AC.1 >1NC.3: There's still time
    2NC.1 >2AC.1-2: Group their first two
    """)
  expect output.contains("""
    Dropped by neg: 1
      in 2NC/1NR
        2AC.3  There's still time
            repeats 1AC.1

    """)
}

test "a group doesn't cover a neighbor by the old answer that it carries" {
  output = report_of("""
    order: policy
    1AC.1: A carbon tax cuts emissions
    1NC.1 >1AC.1: Industry moves abroad
    2AC.1 ^1AC.1: It worked in Sweden
    2AC.2 ^1AC.1: It worked in Canada
    2AC.3 ^1AC.1: It worked in Britain
    2NC.1 ^1NC.1 >2AC.1-2: Both lost their factories
    """)
  expect output == """
    Order: 1AC 1NC 2AC 2NC 1NR 1AR 2NR 2AR
    No notes, so taken as silent: 1NR 1AR 2NR 2AR

    Dropped by aff: 2
      in 2AC
        1NC.1  Industry moves abroad
      in 1AR
        2NC.1  Both lost their factories
            repeats 1NC.1

    Dropped by neg: 1
      in 2NC/1NR
        2AC.3  It worked in Britain
            repeats 1AC.1

    Disallowed: 0

    Covered: 3
      1AC.1  A carbon tax cuts emissions
          covered by 1NC.1
      2AC.1  It worked in Sweden
          repeats 1AC.1
          covered by 2NC.1 (grouped)
      2AC.2  It worked in Canada
          repeats 1AC.1
          covered by 2NC.1 (grouped)

    No speech left to answer: 0

    """
}

test "a note that a group left out isn't called grouped, though an old answer covers it" {
  output = report_of("""
    order: policy
    1AC.1: Emissions
    1AC.2: Rebates
    1AC.3: Clean air
    1NC.1 >1AC.1-3: Industry moves abroad
    2AC.1 ^1AC.1: Extend emissions
    2AC.2 ^1AC.2: Extend rebates
    2AC.3 ^1AC.3: Extend clean air
    2NC.1 ^1NC.1 >2AC.1-2: It still moves abroad
    """)
  expect output == """
    Order: 1AC 1NC 2AC 2NC 1NR 1AR 2NR 2AR
    No notes, so taken as silent: 1NR 1AR 2NR 2AR

    Dropped by aff: 2
      in 2AC
        1NC.1  Industry moves abroad
      in 1AR
        2NC.1  It still moves abroad
            repeats 1NC.1

    Dropped by neg: 0

    Disallowed: 0

    Covered: 6
      1AC.1  Emissions
          covered by 1NC.1 (grouped)
      1AC.2  Rebates
          covered by 1NC.1 (grouped)
      1AC.3  Clean air
          covered by 1NC.1 (grouped)
      2AC.1  Extend emissions
          repeats 1AC.1
          covered by 2NC.1 (grouped)
      2AC.2  Extend rebates
          repeats 1AC.2
          covered by 2NC.1 (grouped)
      2AC.3  Extend clean air
          repeats 1AC.3
          covered by 2NC.1

    No speech left to answer: 0

    """
}

test "a group in a final speech doesn't cover a neighbor either" {
  output = report_of("""
    order: ld
    1AC.1: A carbon tax cuts emissions
    1NC.1 >1AC.1: Industry moves abroad
    1AR.1 ^1AC.1: It worked in Sweden
    1AR.2 ^1AC.1: It worked in Canada
    1AR.3 ^1AC.1: It worked in Britain
    2NR.1 ^1NC.1 >1AR.1-2: Both lost their factories
    """)
  expect output == """
    Order: 1AC 1NC 1AR 2NR 2AR
    No notes, so taken as silent: 2AR

    Dropped by aff: 2
      in 1AR
        1NC.1  Industry moves abroad
      in 2AR
        2NR.1  Both lost their factories
            repeats 1NC.1

    Dropped by neg: 1
      in 2NR
        1AR.3  It worked in Britain
            repeats 1AC.1

    Disallowed: 0

    Covered: 3
      1AC.1  A carbon tax cuts emissions
          covered by 1NC.1
      1AR.1  It worked in Sweden
          repeats 1AC.1
          covered by 2NR.1 (grouped)
      1AR.2  It worked in Canada
          repeats 1AC.1
          covered by 2NR.1 (grouped)

    No speech left to answer: 0

    """
}

test "a named group is covered whatever the case, the order and the ends of the lines" {
  flow = """
    # Round 3
    1nc.1 >ECON: No link
    1AC.10: Jobs

    1ac.2: Growth
    1AC.9: Clean air
    group econ: 1AC.2, 1AC.10
    Order: LD

    """
  output = report_of(flow.replace("\n", "\r\n"))
  expect output == """
    Order: 1AC 1NC 1AR 2NR 2AR
    No notes, so taken as silent: 1AR 2NR 2AR

    Dropped by aff: 1
      in 1AR
        1NC.1  No link

    Dropped by neg: 1
      in 1NC
        1AC.9  Clean air

    Disallowed: 0

    Covered: 2
      1AC.2  Growth
          covered by 1NC.1 (grouped)
      1AC.10  Jobs
          covered by 1NC.1 (grouped)

    No speech left to answer: 0

    """
}

// What the report allows and flags in a final speech.
import ../main { report_of }

test "a final speech may share out its old answers to one note" {
  output = report_of("""
    order: ld
    1NC.1: Growth is high
    1NC.2: The tax kills growth
    1AR.1 >1NC.1: A recession is coming
    1AR.2 >1NC.2: Green jobs grow
    2NR.1 ^1NC.1-2: Extend the economy
    2AR.1 ^1AR.1 >2NR.1: Extend the recession
    2AR.2 ^1AR.2 >2NR.1: Extend green jobs
    2AR.3 >2NR.1: Growth is bad anyway
    """)
  expect output == """
    Order: 1AC 1NC 1AR 2NR 2AR
    No notes, so taken as silent: 1AC

    Dropped by aff: 0

    Dropped by neg: 2
      in 2NR
        1AR.1  A recession is coming
            first made after neg's last chance for a new response
        1AR.2  Green jobs grow
            first made after neg's last chance for a new response

    Disallowed: 1
      2AR.3  Growth is bad anyway
          disallowed: new response to 2NR.1 in a final speech

    Covered: 3
      1NC.1  Growth is high
          covered by 1AR.1
      1NC.2  The tax kills growth
          covered by 1AR.2
      2NR.1  Extend the economy
          repeats 1NC.1, 1NC.2
          covered by 2AR.1, 2AR.2

    No speech left to answer: 2
      2AR.1  Extend the recession
          repeats 1AR.1
      2AR.2  Extend green jobs
          repeats 1AR.2

    """
}

test "a final speech is flagged if it carries answers to only some of a note's points" {
  output = report_of("""
    order: ld
    1NC.1: Growth is high
    1NC.2: The tax kills growth
    1AR.1 >1NC.1: A recession is coming
    2NR.1 ^1NC.1-2: Extend the economy
    2AR.1 ^1AR.1 >2NR.1: A recession is coming, and green jobs grow
    """)
  expect output == """
    Order: 1AC 1NC 1AR 2NR 2AR
    No notes, so taken as silent: 1AC

    Dropped by aff: 2
      in 1AR
        1NC.2  The tax kills growth
      in 2AR
        2NR.1  Extend the economy
            repeats 1NC.1, 1NC.2
            answered only in part by 2AR.1
            left unanswered: 1NC.2

    Dropped by neg: 1
      in 2NR
        1AR.1  A recession is coming
            first made after neg's last chance for a new response

    Disallowed: 1
      2AR.1  A recession is coming, and green jobs grow
          repeats 1AR.1
          disallowed: new response to 2NR.1 in a final speech

    Covered: 1
      1NC.1  Growth is high
          covered by 1AR.1

    No speech left to answer: 1
      2AR.1  A recession is coming, and green jobs grow
          repeats 1AR.1
          disallowed: new response to 2NR.1 in a final speech

    """
}

test "a final speech may share out the answers to a note with the speech before it in its turn" {
  output = report_of("""
    order: PM=gov LO=opp MG=gov MO=opp LOR=opp PMR=gov
    PM.1: Buses cut traffic
    PM.2: Buses help the poor
    LO.1 >PM.1: Drivers won't switch
    MG.1 ^PM.1: Extend traffic
    MG.2 ^PM.1-2: Extend the whole case
    MO.1 >PM.2: Fares are already low
    LOR.1 ^LO.1 >MG.1-2: Drivers still won't switch
    """)
  expect output == """
    Order: PM LO MG MO LOR PMR
    No notes, so taken as silent: PMR

    Dropped by gov: 3
      in MG
        LO.1  Drivers won't switch
      in PMR
        MO.1  Fares are already low
            first made after gov's last chance for a new response
        LOR.1  Drivers still won't switch
            repeats LO.1

    Dropped by opp: 1
      in LO
        PM.2  Buses help the poor
            answered later by MO.1

    Disallowed: 0

    Covered: 3
      PM.1  Buses cut traffic
          covered by LO.1
      MG.1  Extend traffic
          repeats PM.1
          covered by LOR.1 (grouped)
      MG.2  Extend the whole case
          repeats PM.1, PM.2
          covered by MO.1, LOR.1 (grouped)

    No speech left to answer: 0

    """
}

test "a link that helps to cover a note isn't flagged" {
  output = report_of("""
    order: A1=a N1=n A2=a N2=n N3=n
    A1.1:
    A1.2:
    N1.1 >A1.1:
    A2.1 ^A1.1:
    A2.2 ^A1.1-2:
    N2.1 >A1.2:
    N3.1 ^N1.1 >A2.1-2:
    """)
  expect output.contains("Disallowed: 0\n")
  expect output.contains(
    "  A2.2\n      repeats A1.1, A1.2\n      covered by N2.1, N3.1 (grouped)\n"
  )
}

test "a note that a flagged link names isn't left out, so a carried answer counts in part" {
  output = report_of("""
    order: A1=a N1=n A2=a N2=n N3=n
    A1.1:
    A1.2:
    N1.1 >A1.1:
    A2.1 ^A1.1:
    A2.2 ^A1.1-2:
    N3.1 ^N1.1 >A2.1-2:
    """)
  expect output.contains("disallowed: new response to A2.2 in a final speech\n")
  expect output.contains("answered only in part by N3.1\n        left unanswered: A1.2\n")
}

test "a final link is flagged if only the rest of its turn answers the target, or an earlier turn" {
  start = "order: A1=a N1=n A2=a N2=n N3=n\nA1.1:\nA1.2:\nN1.1 >A1.1:\nA2.1 ^A1.1-2:"
  notes = each("N2.1 >A2.1:\nN3.1 >A2.1:", "N1.2 >A1.2:\nN3.1 ^N1.1 >A2.1:")
  expect report_of("{start}\n{notes}").contains("new response to A2.1 in a final speech\n")
}

test "only the point that came too late is excused" {
  output = report_of("order: A1=a N1=n A2=a A3=a N2=n\nA1.1:\nA2.1:\nA3.1 ^A1.1 A2.1: both")
  expect output.contains("""
        A2.1
            first made after n's last chance for a new response
        A3.1  both
            repeats A1.1, A2.1
            first made after n's last chance for a new response: A2.1

    """)
}

test "a flagged link can leave a neighbor out, and so turn its cover into a drop" {
  output = report_of("""
    order: ld
    1AC.1: Emissions
    1AC.2: Rebates
    1NC.1 >1AC.1: Industry moves abroad
    1AR.1 ^1AC.1: Extend emissions
    1AR.2 ^1AC.1-2: Extend the case
    2NR.1 ^1NC.1 >1AR.2: It still moves abroad
    """)
  expect output == """
    Order: 1AC 1NC 1AR 2NR 2AR
    No notes, so taken as silent: 2AR

    Dropped by aff: 2
      in 1AR
        1NC.1  Industry moves abroad
      in 2AR
        2NR.1  It still moves abroad
            repeats 1NC.1
            disallowed: new response to 1AR.2 in a final speech

    Dropped by neg: 3
      in 1NC
        1AC.2  Rebates
      in 2NR
        1AR.1  Extend emissions
            repeats 1AC.1
        1AR.2  Extend the case
            repeats 1AC.1, 1AC.2
            answered only in part by 2NR.1
            left unanswered: 1AC.2

    Disallowed: 1
      2NR.1  It still moves abroad
          repeats 1NC.1
          disallowed: new response to 1AR.2 in a final speech

    Covered: 1
      1AC.1  Emissions
          covered by 1NC.1

    No speech left to answer: 0

    """
}

test "a side with only one speech can't respond at all" {
  output = report_of("""
    order: A=aff N=neg R=aff
    A.1: The tax cuts emissions
    N.1 >A.1: Industry moves abroad
    R.1 ^A.1: Extend emissions
    """)
  expect output == """
    Order: A N R

    Dropped by aff: 0

    Dropped by neg: 1
      in N
        A.1  The tax cuts emissions
            first made after neg's last chance for a new response

    Disallowed: 1
      N.1  Industry moves abroad
          disallowed: new response to A.1 in a final speech

    Covered: 0

    No speech left to answer: 1
      R.1  Extend emissions
          repeats A.1

    """
}
